import ./model { Model }
import ./samples { ferry, translation_without }

test "one choice's label in the opening keeps all the rest from being played" {
  figures = Figures.of(ferry(), translation_without(["q2"]))
  expect figures.lines == Tally { playable: 0, finished: 11, total: 12 }
  expect figures.scenes == Tally { playable: 0, finished: 6, total: 7 }
}

test "a lost placeholder blocks the way, as a missing line does" {
  figures = Figures.of(ferry(), translation_without([], [("f1", "Paga.")]))
  expect figures.lines == Tally { playable: 4, finished: 11, total: 12 }
  expect figures.scenes.playable == 3 and figures.damaged_lines == 1
  expect figures.by_distance.map(tally => (tally.playable, tally.finished, tally.total))
    == [(2, 2, 2), (1, 2, 3), (1, 3, 3), (0, 3, 3)]
}

test "a scene that nothing leads to is never playable" {
  figures = Figures.of(ferry(), translation_without([]))
  expect figures.lines == Tally { playable: 11, finished: 12, total: 12 }
}

test "a copied line is finished, a misspelled id is not, and both are pointed out" {
  figures = Figures.of(ferry(), translation_without(["c1"], [("m1", "Eels!"), ("cl", "Oscuro.")]))
  expect figures.lines.finished == 11 and figures.damaged_lines == 0
  expect figures.copied_lines == 1 and figures.unknown_ids == ["cl"]
}

fn counts(tally: Tally) -> (Int, Int, Int) { (tally.playable, tally.finished, tally.total) }

fn figures_from_files(drawn: Model) -> Figures {
  Figures.of(Story.parse(drawn.map_file()), Translation.parse(drawn.translation_file()))
}

test "the counts agree with trying every way" (drawn: Model) {
  figures = figures_from_files(drawn)
  expect counts(figures.scenes) == drawn.scene_counts()
  expect counts(figures.lines) == drawn.line_counts()
  expect figures.by_distance.map(counts) == drawn.counts_by_distance()
  expect figures.damaged_lines == drawn.count_lines([:lost_name, :extra_name])
  expect figures.copied_lines == drawn.count_lines([:copied])
  expect figures.unknown_ids == drawn.unknown_ids()
}

test "the ranking agrees with trying every way, down to the order of ties" (drawn: Model) {
  gaps = figures_from_files(drawn).gaps
  ranked = drawn.ranking()
  expect gaps.map(gap => gap.name) == ranked.map(gap => gap.name)
  for at, gap in gaps {
    expected = ranked[at]
    expect "s{gap.scene}" == expected.name
    expect gap.lines.map(line => line.id) == expected.line_ids
    expect gap.opens_lines == expected.opens_lines and gap.opens_scenes == expected.opens_scenes
    expect (gap.standing == :in_the_way) == expected.is_in_the_way
    expect (gap.standing == :cut_off) == (expected.distance is none)
  }
}

test "the list of endings agrees with trying every way" (drawn: Model) {
  listed = figures_from_files(drawn).endings
  expected = drawn.list_of_endings()
  expect listed.map(ending => ending.name) == expected.map(ending => ending.name)
  for at, ending in expected {
    expect "s{listed[at].scene}" == ending.name
    match listed[at].outlook {
      :work(cost, steps) => expect cost == ending.cost and steps == ending.steps.size and steps > 0
      :playable => expect ending.is_playable
      :no_way_in => expect ending.cost is none
    }
  }
}

test "each ending's steps agree with trying every way, and finishing them in turn" (drawn: Model) {
  figures = figures_from_files(drawn)
  for at, ending in drawn.list_of_endings() {
    steps = figures.planner.steps_to(figures.endings[at].scene)
    expect steps.map(step => ("s{step.scene}", Int(step.to_do), Int(step.opens_lines)))
      == ending.steps.map(step => (step.name, Int(step.line_ids.size), step.opens_lines))
  }
}
