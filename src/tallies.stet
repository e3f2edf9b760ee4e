// Counts the lines and the scenes that are playable, that are finished, and in all.
import ./counting { sum_of_members }
import ./story { Story }
import ./survey { Survey, finished_in, is_playable, is_scene_finished }
import ./translation { Translation }

// Whatever is playable is finished too.
pub data Tally { playable: Size = 0, finished: Size = 0, total: Size = 0 }
  where playable <= finished <= total

pub fn Tally.plus(self, other: Tally) -> Tally {
  Tally {
    playable: @playable + other.playable,
    finished: @finished + other.finished,
    total: @total + other.total,
  }
}

pub fn tally_scenes(story: Story, survey: Survey, translation: ProofOnly<Translation>) -> Tally {
  proved require survey.is_true_to(story, translation)
  claim result.counts_scenes_in(story, translation)

  proof sum_of_members(
    survey.playable,
    story.scenes.size,
    number => is_playable(story, translation, number),
    _ => 1,
  )
  Tally {
    playable: survey.playable.size,
    finished: survey.is_finished.count(is_finished => is_finished),
    total: story.scenes.size,
  }
}

// Returns the tally of all the lines, and that of the lines at each distance from the start.
pub fn tally_lines(
  story: Story,
  survey: Survey,
  translation: ProofOnly<Translation>,
) -> (Tally, List<Tally>) {
  proved require survey.is_true_to(story, translation)
  claim are_line_tallies(result.0, result.1, story, translation)

  playable_flags = survey.playable_flags()
  var lines = Tally {}, by_distance = List<Tally>()
  for number, scene in story.scenes {
    invariant lines.counts_lines_in(range_list(0, number), story, translation)
    invariant every distance, sum in by_distance {
      sum.counts_lines_in(at_distance(story, range_list(0, number), distance), story, translation)
    }

    // There's a tally for each distance that has been met.
    invariant every earlier in 0..number {
      if story.distances[earlier] is some(distance) { distance < by_distance.size }
    }

    finished = survey.finished_lines(story, number)
    tally = Tally {
      playable: if playable_flags[number] { finished } else { 0 },
      finished,
      total: scene.lines.size,
    }

    prove tally.playable == playable_in(story, translation, number)
    prove tally.finished == finished_in(story, translation, number)
    proof one_more_at_distance(story, number)
    lines = lines.plus(tally)
    if story.distances[number] is some(distance) {
      prove every far: Int {
        if far >= by_distance.size { at_distance(story, range_list(0, number), far) == [] }
      }

      by_distance.grow_to(distance + 1, Tally {})
      by_distance[distance] = by_distance[distance].plus(tally)
    }
  }

  (lines, by_distance)
}

pub spec fn Tally.counts_scenes_in(self, story: Story, translation: Translation) -> Bool {
  @total == story.scenes.size
    and @finished == story.scenes.count(scene => is_scene_finished(scene, translation, story.style))
    and @playable == story.numbers().count(number => is_playable(story, translation, number))
}

// Each tally is exact, and those by distance go as far as the story does.
pub spec fn are_line_tallies(
  lines: Tally,
  by_distance: [Tally],
  story: Story,
  translation: Translation,
) -> Bool {
  lines.counts_lines_in(story.numbers(), story, translation)
    and (every distance, tally in by_distance {
      tally.counts_lines_in(at_distance(story, story.numbers(), distance), story, translation)
    })
    and every found in story.distances {
      if found is some(distance) { distance < by_distance.size }
    }
}

// The tally is that of the lines in the scenes with these numbers.
spec fn Tally.counts_lines_in(
  self,
  numbers: [Int],
  story: Story,
  translation: Translation,
) -> Bool {
  @total == numbers.sum(number => story.size_of(number))
    and @finished == numbers.sum(number => finished_in(story, translation, number))
    and @playable == numbers.sum(number => playable_in(story, translation, number))
}

spec fn playable_in(story: Story, translation: Translation, number: Int) -> Int {
  opaque
  if is_playable(story, translation, number) { story.size_of(number) } else { 0 }
}

spec fn at_distance(story: Story, numbers: [Int], distance: Int) -> [Int] {
  opaque
  numbers.filter(number => story.distances.get(number) is some(some(found)) and found == distance)
}

proof fn one_more_at_distance(story: Story, number: Size) {
  require number < story.scenes.size
  claim every distance: Int {
    before = at_distance(story, range_list(0, number), distance)
    at_distance(story, range_list(0, number + 1), distance)
      == if story.distances[number] == distance { before + [number] } else { before }
  }
}
