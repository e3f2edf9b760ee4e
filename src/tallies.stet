// Counts the lines and the scenes that are playable, that are finished, and in all.
import ./counting { sum_of_members }
import ./story { Story }
import ./survey { Survey }

// Whatever is playable is finished too.
pub data Tally { playable: Size = 0, finished: Size = 0, total: Size = 0 }
  where playable <= finished <= total

pub fn Tally.plus(self, other: Tally) -> Tally {
  Tally {
    playable: @playable + other.playable,
    finished: @finished + other.finished,
    total: @total + other.total,
  }
}

pub fn tally_scenes(story: Story, survey: Survey) -> Tally {
  proved require survey.fits(story) and survey.playable.all_distinct(number => number)
  claim result.counts_scenes_in(story, survey.is_finished)

  proof sum_of_members(
    survey.playable,
    story.scenes.size,
    number => story.routes.can_play(number, survey.is_finished),
    _ => 1,
  )
  Tally {
    playable: survey.playable.size,
    finished: survey.is_finished.count(is_finished => is_finished),
    total: story.scenes.size,
  }
}

// Returns the tally of all the lines, and that of the lines at each distance from the start.
pub fn tally_lines(story: Story, survey: Survey) -> (Tally, List<Tally>) {
  proved require survey.fits(story)
  claim are_line_tallies(
    result.0,
    result.1,
    story,
    survey.is_finished,
    survey.finished_counts(story),
  )

  spec is_finished = survey.is_finished
  spec counts = survey.finished_counts(story)
  playable_flags = survey.playable_flags()
  var lines = Tally {}, by_distance = List<Tally>()
  for number, scene in story.scenes {
    invariant lines.counts_lines_in(range_list(0, number), story, is_finished, counts)
    invariant every distance, sum in by_distance {
      sum.counts_lines_in(
        at_distance(story, range_list(0, number), distance),
        story,
        is_finished,
        counts,
      )
    }

    // There's a tally for each distance that has been met.
    invariant every earlier in 0..number {
      if story.distances[earlier] is some(distance) { distance < by_distance.size }
    }

    finished = survey.finished_lines(story, number)
    tally = Tally {
      playable: if playable_flags[number] { finished } else { 0 },
      finished,
      total: scene.lines.size,
    }

    prove tally.playable == playable_in(story, is_finished, number)
    prove tally.finished == counts[number]
    proof one_more_at_distance(story, number)
    lines = lines.plus(tally)
    if story.distances[number] is some(distance) {
      prove every far: Int {
        if far >= by_distance.size { at_distance(story, range_list(0, number), far) == [] }
      }

      by_distance.grow_to(distance + 1, Tally {})
      by_distance[distance] = by_distance[distance].plus(tally)
    }
  }

  (lines, by_distance)
}

pub spec fn Tally.counts_scenes_in(self, story: Story, is_finished: [Bool]) -> Bool {
  @total == story.scenes.size
    and @finished == is_finished.count(flag => flag)
    and @playable == story.numbers().count(number => story.routes.can_play(number, is_finished))
}

// Each tally is exact, and those by distance go as far as the story does. `finished_counts` has the
// number of finished lines in each scene.
pub spec fn are_line_tallies(
  lines: Tally,
  by_distance: [Tally],
  story: Story,
  is_finished: [Bool],
  finished_counts: [Int],
) -> Bool {
  lines.counts_lines_in(story.numbers(), story, is_finished, finished_counts)
    and (every distance, tally in by_distance {
      numbers = at_distance(story, story.numbers(), distance)
      tally.counts_lines_in(numbers, story, is_finished, finished_counts)
    })
    and every found in story.distances {
      if found is some(distance) { distance < by_distance.size }
    }
}

// The tally is that of the lines in the scenes with these numbers.
spec fn Tally.counts_lines_in(
  self,
  numbers: [Int],
  story: Story,
  is_finished: [Bool],
  finished_counts: [Int],
) -> Bool {
  @total == numbers.sum(number => story.size_of(number))
    and @finished == numbers.sum(number => finished_counts.get(number) else 0)
    and @playable == numbers.sum(number => playable_in(story, is_finished, number))
}

spec fn playable_in(story: Story, is_finished: [Bool], number: Int) -> Int {
  opaque
  if story.routes.can_play(number, is_finished) { story.size_of(number) } else { 0 }
}

spec fn at_distance(story: Story, numbers: [Int], distance: Int) -> [Int] {
  opaque
  numbers.filter(number => story.distances.get(number) is some(some(found)) and found == distance)
}

proof fn one_more_at_distance(story: Story, number: Size) {
  require number < story.scenes.size
  claim every distance: Int {
    before = at_distance(story, range_list(0, number), distance)
    at_distance(story, range_list(0, number + 1), distance)
      == if story.distances[number] == distance { before + [number] } else { before }
  }
}
