// All that the screen says about one language.
import ./counting { sum_of_members }
import ./endings { Ending, is_listing }
import ./plans { Planner, Step }
import ./ranking { Gap, is_most_first, lists_each_once }
import ./story { Story }
import ./survey {
  Survey, count_finished, is_playable, is_scene_finished, lists_unfinished, finished_flags,
}
import ./translation { Translation }
import ./ways { free_means_playable }

// Whatever is playable is finished too.
pub data Tally { playable: Size = 0, finished: Size = 0, total: Size = 0 }
  where playable <= finished <= total

pub type Figures {
  pub readonly lines: Tally,
  pub readonly scenes: Tally,
  // The lines of the scenes that are 0, 1, 2… choices from the start, by the shortest way.
  pub readonly by_distance: List<Tally>,
  // Lines that are written, but have lost or gained a placeholder.
  pub readonly damaged_lines: Size,
  // Lines that are the same as the original. They count as finished.
  pub readonly copied_lines: Size,
  // Ids that the map doesn't have, which are often misspelled ones.
  pub readonly unknown_ids: List<Text>,
  // The unfinished scenes, with the one that opens the most first.
  pub readonly gaps: List<Gap>,
  pub readonly endings: List<Ending>,
  pub readonly planner: Planner,
  // Where each scene is among the gaps, if it's unfinished.
  gap_positions: List<Size?>,
}
  claim are_positions_in(@gap_positions, @gaps)

// A step of a plan, with its scene's name and unfinished lines. `opens_lines` is the step's figure,
// whereas the gap's own is for finishing it with no steps before it.
pub data PlannedGap { gap: read Gap, opens_lines: Size }

pub fn Figures.of(story: Story, translation: Translation) -> Figures {
  claim result.lines.counts_lines_in(story.numbers(), story, translation)
  claim every distance, tally in result.by_distance {
    tally.counts_lines_in(at_distance(story, story.numbers(), distance), story, translation)
  }

  // The chart goes as far as the story does.
  claim every found in story.distances {
    if found is some(distance) { distance < result.by_distance.size }
  }

  claim result.scenes.total == story.scenes.size
  claim result.scenes.finished
    == story.scenes.count(scene => is_scene_finished(scene, translation, story.style))
  claim result.scenes.playable
    == story.numbers().count(number => is_playable(story, translation, number))

  // The ranking has each unfinished scene once, with its own lines and what it would really open.
  claim lists_each_once(result.gaps, finished_flags(story, translation)), is_most_first(result.gaps)
  claim every gap in result.gaps {
    story.scenes.get(gap.scene) is some(scene)
      and gap.name == scene.name
      and lists_unfinished(gap.lines, scene, translation, story.style)
      and gap.opens_as_said(
        story,
        finished_flags(story, translation),
        finished_in_each(story, translation),
      )
  }

  // The plans are for this story and this translation, and each ending is listed with its plan's
  // figures.
  claim plans_for(result.planner, story, translation),
    is_listing(result.endings, story, result.planner.ways)
  claim every ending in result.endings {
    (ending.outlook is :playable) == is_playable(story, translation, ending.scene)
  }

  survey = Survey.of(story, translation)
  prove survey.finished_counts(story) == finished_in_each(story, translation)
  proof sum_of_members(
    survey.playable,
    story.scenes.size,
    number => is_playable(story, translation, number),
    _ => 1,
  )
  playable_flags = survey.playable_flags()
  var lines = Tally {}, by_distance = List<Tally>()
  for number, scene in story.scenes {
    invariant lines.counts_lines_in(range_list(0, number), story, translation)
    invariant every distance, sum in by_distance {
      sum.counts_lines_in(at_distance(story, range_list(0, number), distance), story, translation)
    }

    invariant every earlier in 0..number {
      if story.distances[earlier] is some(distance) { distance < by_distance.size }
    }

    finished = survey.finished_lines(story, number)
    tally = Tally {
      playable: if playable_flags[number] { finished } else { 0 },
      finished,
      total: scene.lines.size,
    }

    prove tally.playable == playable_in(story, translation, number)
    prove tally.finished == finished_in(story, translation, number)
    prove tally.total == story.size_of(number)
    proof one_more_at_distance(story, number)
    lines = lines.plus(tally)
    if story.distances[number] is some(distance) {
      prove every far: Int {
        if far >= by_distance.size { at_distance(story, range_list(0, number), far) == [] }
      }

      by_distance.grow_to(distance + 1, Tally {})
      by_distance[distance] = by_distance[distance].plus(tally)
    }
  }

  planner = Planner.of(story, survey)
  prove every scene in 0..story.scenes.size {
    (planner.ways[scene]?.cost == 0) == is_playable(story, translation, scene)
  } by {
    free_means_playable(planner.ways, story.routes, planner.to_do, planner.is_finished, scene)
  }

  gaps = ranking.rank(story, survey)
  Figures {
    lines,
    scenes: Tally {
      playable: survey.playable.size,
      finished: survey.is_finished.count(is_finished => is_finished),
      total: story.scenes.size,
    },
    by_distance,
    damaged_lines: survey.unfinished.sum(each => each.count(line => line.flaw is :placeholders(_))),
    copied_lines: count_copies(story, translation),
    unknown_ids: unknown_ids(story, translation),
    gap_positions: positions_in(gaps, story.scenes.size),
    gaps,
    endings: endings.list(story, planner.ways),
    planner,
  }
}

// Returns the ending's steps, in order. The plan's panel and its sheet both set out this one list,
// so that they can't disagree. The panel asks at every key, so no gap is searched for or copied.
pub fn Figures.plan_for(self, ending: Ending) -> List<PlannedGap> {
  from self
  claim joins(result, @planner.steps_to(ending.scene), @gaps)

  @planner.steps_to(ending.scene).map(step => {
    at = @gap_positions[step.scene] else panic("each unfinished scene is ranked")
    PlannedGap { gap: @gaps[at], opens_lines: step.opens_lines }
  })
}

pub spec fn joins(plan: [PlannedGap], steps: [Step], gaps: [Gap]) -> Bool {
  plan.size == steps.size and every at, step in steps {
    plan[at].opens_lines == step.opens_lines
      and plan[at].gap.scene == step.scene
      and any gap in gaps { identical(gap, plan[at].gap) }
  }
}

fn positions_in(gaps: [Gap], scene_count: Size) -> List<Size?> {
  claim are_positions_in(result, gaps)

  var positions = List<Size?>.filled(scene_count, none)
  for at, gap in gaps {
    invariant are_positions_in(positions, gaps)

    positions[gap.scene] = at
  }

  positions
}

spec fn are_positions_in(positions: [Size?], gaps: [Gap]) -> Bool {
  every scene, found in positions {
    if found is some(at) { gaps.get(at)?.scene == scene }
  }
}

// The tally is that of the lines in the scenes with these numbers.
spec fn Tally.counts_lines_in(
  self,
  numbers: [Int],
  story: Story,
  translation: Translation,
) -> Bool {
  @total == numbers.sum(number => story.size_of(number))
    and @finished == numbers.sum(number => finished_in(story, translation, number))
    and @playable == numbers.sum(number => playable_in(story, translation, number))
}

spec fn plans_for(planner: Planner, story: Story, translation: Translation) -> Bool {
  planner.routes == story.routes
    and planner.is_finished == finished_flags(story, translation)
    and every number in 0..story.scenes.size {
      finished = finished_in(story, translation, number)
      planner.finished_counts[number] == finished
        and planner.to_do[number] == story.size_of(number) - finished
    }
}

spec fn finished_in(story: Story, translation: Translation, number: Int) -> Int {
  if story.scenes.get(number) is some(scene) {
    count_finished(scene, translation, story.style)
  } else {
    0
  }
}

spec fn finished_in_each(story: Story, translation: Translation) -> [Int] {
  story.numbers().map(number => finished_in(story, translation, number))
}

spec fn playable_in(story: Story, translation: Translation, number: Int) -> Int {
  opaque
  if is_playable(story, translation, number) { story.size_of(number) } else { 0 }
}

spec fn at_distance(story: Story, numbers: [Int], distance: Int) -> [Int] {
  opaque
  numbers.filter(number => story.distances.get(number) is some(some(found)) and found == distance)
}

pub fn Tally.plus(self, other: Tally) -> Tally {
  Tally {
    playable: @playable + other.playable,
    finished: @finished + other.finished,
    total: @total + other.total,
  }
}

fn count_copies(story: Story, translation: Translation) -> Size {
  story.scenes.sum(scene => scene.lines.count(line => {
    not line.original.is_empty() and translation.text_of(line.id) == line.original
  }))
}

fn unknown_ids(story: Story, translation: Translation) -> List<Text> {
  translation.texts.filter_map((id, _) => if story.line_ids.has(id) { none } else { id })
}

proof fn one_more_at_distance(story: Story, number: Size) {
  require number < story.scenes.size
  claim every distance: Int {
    before = at_distance(story, range_list(0, number), distance)
    at_distance(story, range_list(0, number + 1), distance)
      == if story.distances[number] == distance { before + [number] } else { before }
  }
}
