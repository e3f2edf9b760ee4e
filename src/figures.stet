// All that the screen says about one language.
import ./ranking { Job }
import ./story { Story }
import ./survey { Survey }
import ./translation { Translation }

// Whatever is playable is finished too.
pub data Tally { playable: Size = 0, finished: Size = 0, total: Size = 0 }
  where playable <= finished <= total

pub data Figures {
  lines: Tally,
  scenes: Tally,
  // The lines of the scenes that are 0, 1, 2… choices from the start, by the shortest way.
  by_distance: List<Tally>,
  // Lines that are written, but have lost or gained a placeholder.
  damaged_lines: Size,
  // Lines that are the same as the original. They count as finished.
  copied_lines: Size,
  // Ids that the map doesn't have, which are often misspelled ones.
  unknown_ids: List<Text>,
  // The unfinished scenes, with the one that opens the most first.
  jobs: List<Job>,
}

pub fn Figures.of(story: Story, translation: Translation) -> Figures {
  survey = Survey.of(story, translation)
  is_playable = survey.playable_flags()
  var lines = Tally {}, by_distance = List<Tally>()
  for number, scene in story.scenes {
    finished = survey.finished_lines(story, number)
    tally = Tally {
      playable: if is_playable[number] { finished } else { 0 },
      finished,
      total: scene.lines.size,
    }

    lines = lines.plus(tally)
    if story.distances[number] is some(distance) {
      by_distance.grow_to(distance + 1, Tally {})
      by_distance[distance] = by_distance[distance].plus(tally)
    }
  }

  Figures {
    lines,
    scenes: Tally {
      playable: survey.playable.size,
      finished: survey.is_finished.count(is_finished => is_finished),
      total: story.scenes.size,
    },
    by_distance,
    damaged_lines: survey.unfinished.sum(each => each.count(line => line.flaw is :placeholders(_))),
    copied_lines: count_copies(story, translation),
    unknown_ids: unknown_ids(story, translation),
    jobs: ranking.rank(story, survey),
  }
}

pub fn Tally.plus(self, other: Tally) -> Tally {
  Tally {
    playable: @playable + other.playable,
    finished: @finished + other.finished,
    total: @total + other.total,
  }
}

fn count_copies(story: Story, translation: Translation) -> Size {
  story.scenes.sum(scene => scene.lines.count(line => {
    not line.original.is_empty() and translation.text_of(line.id) == line.original
  }))
}

fn unknown_ids(story: Story, translation: Translation) -> List<Text> {
  translation.texts.filter_map((id, _) => if story.line_ids.has(id) { none } else { id })
}
