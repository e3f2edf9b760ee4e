fn bar(playable: Size, finished: Size, total: Size) -> Text {
  var frame = Frame.new((10, 1))
  draw_bar(edit frame, Tally { playable, finished, total }, is_old: false)
  copy frame.text().trim()
}

test "a bar shows what's playable, then what's locked away, then the rest" {
  expect bar(20, 70, 100) == "██▒▒▒▒▒···"
  expect bar(0, 0, 100) == "··········"
  expect bar(7, 7, 7) == "██████████"
}

test "a little progress shows, and so does a little that's left" {
  expect bar(1, 999, 1000) == "█▒▒▒▒▒▒▒▒·"
  expect percent(1, 1000) == "<1%" and percent(999, 1000) == "99%"
  expect percent(0, 1000) == "0%" and percent(1000, 1000) == "100%"
}

test "a story with no lines has nothing left to do" { expect percent(0, 0) == "100%" }
