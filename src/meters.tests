// Helpers for the tests that run the real main on a simulated machine.
import extra/tui
import server/scenarios { HostProcess, becomes_true, read_file, start_command, wait, write_file }
import ./demo { demo_languages, demo_map, german_with_ferry_mended }
import ./main
import ./samples { ferry_map, file_without }

pub fn on_machine(steps: fn()) { scenarios.run(main.main, autostart: false, steps) }

pub fn start_meter(arguments: Str = "story.json languages") -> HostProcess {
  start_command(arguments, has_terminal: true)
}

pub fn start_ferry() -> HostProcess {
  write_file("story.json", ferry_map)
  write_file("languages/es.json", file_without(["f1"]))
  meter = start_meter()
  expect comes_to_show(meter, "es: 3 of 7 scenes playable")
  meter
}

pub fn write_demo() {
  write_file("story.json", demo_map)
  for (name, contents) in demo_languages { write_file("languages/{name}", contents) }
}

pub fn start_demo() -> HostProcess {
  write_demo()
  meter = start_meter()
  expect comes_to_show(meter, "de: 2 of 10 scenes playable") and comes_to_show(meter, "│fr ")
  meter
}

pub fn restart(meter: HostProcess, map: Str = "story.json") -> HostProcess {
  meter.type_text("q")
  expect meter.wait_for_exit(1s) == 0
  next = start_meter("{map} languages")
  wait(1s)
  next
}

pub fn screen(meter: HostProcess, columns: Int = 80) -> Text {
  var pane = tui.Pane.new(columns, 24, 0)
  _ = pane.push(meter.terminal_output().bytes)
  pane.frame(0).text()
}

pub fn comes_to_show(meter: HostProcess, text: Str) -> Bool {
  becomes_true(1s, () => screen(meter).contains(text))
}

// Returns the words of a language's row, without its bar.
pub fn row_of(meter: HostProcess, language: Str) -> Text {
  row = screen(meter).lines().first_where(line => line.starts_with("│{language} ")) else ""
  row.replace("│", " ").words().filter(word => word.is_ascii()).join(" ")
}

pub fn press(meter: HostProcess, keys: Str, expected: Str) {
  meter.type_text(keys)
  expect comes_to_show(meter, expected)
}

pub fn edit_file(path: Str, was: Str, now: Str) -> Text {
  text = read_file(path) else panic("there's no file to edit")
  expect text.contains(was)
  write_file(path, text.replace(was, now))
  text.replace(was, now)
}

pub fn mend_german_ferry() {
  write_file("languages/de.json", german_with_ferry_mended())
  wait(1s)
}
