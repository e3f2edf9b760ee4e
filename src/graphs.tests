fn bar(playable: Size, finished: Size, total: Size) -> Text {
  var frame = Frame.new((10, 1))
  draw_bar(edit frame, Tally { playable, finished, total }, is_old: false)
  copy frame.text().trim()
}

test "a bar shows what's playable, then what's locked away, then the rest" {
  expect bar(20, 70, 100) == "██▒▒▒▒▒···"
  expect bar(0, 0, 100) == "··········"
  expect bar(7, 7, 7) == "██████████"
}

test "a little progress shows, and so does a little that's left" {
  expect bar(1, 999, 1000) == "█▒▒▒▒▒▒▒▒·"
  expect percent(1, 1000) == "<1%" and percent(999, 1000) == "99%"
  expect percent(0, 1000) == "0%" and percent(1000, 1000) == "100%"
}

test "a story with no lines has nothing left to do" { expect percent(0, 0) == "100%" }

fn chart(size: (Int, Int), draw: fn(edit Frame)) -> List<Text> {
  var frame = Frame.new(size)
  draw(edit frame)
  frame.text().lines().map(line => copy line.trim_end())
}

fn of_eight(playable: Size, finished: Size) -> Tally { Tally { playable, finished, total: 8 } }

test "the story's chart has a bar for each distance from the opening" {
  stretches = [of_eight(8, 8), of_eight(2, 8), of_eight(0, 4)]
  expect chart((21, 3), (edit frame) => draw_distances(edit frame, stretches, is_old: false))
    == ["██████ ▒▒▒▒▒▒ ······", "██████ ▄▄▄▄▄▄ ▒▒▒▒▒▒", "opening  2 choices in"]
}

test "a long story is squeezed, so that its end still shows" {
  stretches = List.filled(90, of_eight(8, 8)) + List.filled(10, of_eight(0, 0))
  rows = chart((10, 2), (edit frame) => draw_distances(edit frame, stretches, is_old: false))
  expect rows[0] == "█████████·"
}

test "the history shows the latest saves that fit" {
  history = List.filled(30, of_eight(0, 0)) + List.filled(22, of_eight(1, 8)) + [of_eight(7, 8)]
  expect chart((23, 2), (edit frame) => draw_history(edit frame, history, is_old: false))
    == ["▁▁▁▁▁▁▁▁▁▁▁▁▁▁▁▁▁▁▁▁▁▁▇", "playable lines: 1 → 7"]
}
