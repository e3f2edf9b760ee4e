// These go through the view.
import ./json_file { Problem }
import ./keys { down }
import ./screens { Screen }

test "each language has its playable and finished shares, its endings and a bar" {
  var screen = Screen.new()
  expect screen.row_with("Ferry").starts_with("Ferry: 7 scenes, 12 lines")
  expect screen.row_with("│Language") == "Language Playable Finished Endings Lines"
  expect screen.row_with("│es").starts_with("es 16% 83% 0/3 ██████▒")
  expect screen.row_with("│fr").starts_with("fr 0% 91% 0/3 ▒")
}

test "old figures stay, and are marked, whichever language is selected" {
  var screen = Screen.new()
  screen.board.update_language("fr", :bad(Problem { message: "it's empty" }))
  expect screen.row_with("│fr").starts_with("fr OLD 0% 91% 0/3 ▒")
  expect not screen.row_with("│es").contains("OLD")
  expect screen.after(down).contains("OLD: can't read fr.json: it's empty")

  screen.board.update_story(:bad(Problem { message: "it's missing" }))
  expect screen.row_with("│es").starts_with("es OLD 16% 83% 0/3 █")
  expect screen.after().contains("OLD: can't read the map: it's missing")
}

test "a file that has never been read has no figures, rather than zeros" {
  var screen = Screen.new()
  screen.board.update_language("de", :bad(Problem { message: "it's empty" }))
  expect screen.row_with("│de") == "de no figures yet"
}
