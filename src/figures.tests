import ./samples { ferry, translation_without }

test "one choice's label in the opening keeps all the rest from being played" {
  figures = Figures.of(ferry(), translation_without(["q2"]))
  expect figures.lines == Tally { playable: 0, finished: 11, total: 12 }
  expect figures.scenes == Tally { playable: 0, finished: 6, total: 7 }
}

test "a lost placeholder blocks the way, as a missing line does" {
  figures = Figures.of(ferry(), translation_without([], [("f1", "Paga.")]))
  expect figures.lines == Tally { playable: 4, finished: 11, total: 12 }
  expect figures.scenes.playable == 3 and figures.damaged_lines == 1
}

test "a scene that nothing leads to is never playable" {
  figures = Figures.of(ferry(), translation_without([]))
  expect figures.lines == Tally { playable: 11, finished: 12, total: 12 }
}

test "a copied line is finished, a misspelled id is not, and both are pointed out" {
  figures = Figures.of(ferry(), translation_without(["c1"], [("m1", "Eels!"), ("cl", "Oscuro.")]))
  expect figures.lines.finished == 11 and figures.damaged_lines == 0
  expect figures.copied_lines == 1 and figures.unknown_ids == ["cl"]
}
