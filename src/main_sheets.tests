// The whole meter, as it writes work sheets.
import io
import server/scenarios { HostProcess, main_host, read_file, wait, write_file }
import ./demo { demo_file }
import ./keys { down, left, right, tab, up }
import ./maps { MapScene, map_of, one_line_map }
import ./meters {
  comes_to_show, edit_file, mend_german_ferry, on_machine, press, restart, screen, start_demo,
  start_meter, write_demo,
}
import ./saves { move }
import ./sheet_samples { without_mark }

const dawn_file = "languages/de-dawn.txt"

const dawn_sheet = """
  de: plan for dawn, 2 lines to do

  1. ferry: 1 line to do, opens 10
  ferry.1: missing \{name}
    That's \{fare} coins, \{name}.
    → Das macht \{fare} Münzen.

  2. dawn: 1 line to do, opens 1
  dawn.2: not translated
    The boats come home, \{name}.

  """

const later_dawn_sheet = """
  de: plan for dawn, 1 line to do

  1. dawn: 1 line to do, opens 1
  dawn.2: not translated
    The boats come home, \{name}.

  """

// Teams have sheets on their disks that end like this, so no byte of these rows may change.
const dawn_mark = "Meter's mark: bcd609b3a0c8d1e843be669499b00bdb-35e8627eed108524c21e8158f2b8f371"

const later_dawn_mark =
  "Meter's mark: bcd609b3a0c8d1e843be669499b00bdb-7eed6497efe1f87da551a41db8b5585d"

// Returns what a sheet has above its mark.
fn read_sheet(path: Str) -> Text? { without_mark(try read_file(path)) }

fn files_in(folder: Path) -> List<Text>? {
  main_host().run_function(() => io.list_names(folder) catch _ { return none })
}

// Writing a new sheet

test "w writes the selected plan, which adds no language and changes no figure" with scenarios {
  on_machine(() => {
    meter = start_demo()
    press(meter, "e{tab}{down}", "Plan for dawn")
    before = screen(meter)
    press(meter, "w", "Wrote de-dawn.txt")
    expect read_sheet("languages/de-dawn.txt") == dawn_sheet

    meter.type_text("z")
    wait(3s)
    expect screen(meter) == before
  })
}

test "a sheet's file is exactly its text, an empty row and its mark" with scenarios {
  on_machine(() => {
    press(start_demo(), "e{tab}{down}w", "Wrote de-dawn.txt")
    expect read_file(dawn_file) == "{dawn_sheet}\n{dawn_mark}\n"
  })
}

test "w works from the languages, and the sheet is there even if q follows at once" with scenarios {
  on_machine(() => {
    meter = start_demo()
    meter.type_text("{down}ewq")
    expect meter.wait_for_exit(1s) == 0
    expect read_sheet("languages/es-dark.txt") == """
      es: plan for dark, 5 lines to do

      1. lighthouse: 4 lines to do, opens 0
      lighthouse.1: not translated
        The stairs have \{steps} steps.
      lighthouse.2: not translated
        The great lamp is cold.
      lighthouse.to_dawn: not translated
        Light it
      lighthouse.to_dark: not translated
        Leave it

      2. dark: 1 line to do, opens 0
      dark.1: not translated
        You are the keeper now.

      """
  })
}

test "the sheet for a file that's cut off is the last good plan, marked as old" with scenarios {
  on_machine(() => {
    meter = start_demo()
    french = demo_file("fr")
    write_file("languages/fr.json", french.first_bytes(french.size / 2))
    expect comes_to_show(meter, "OLD")
    press(meter, "{left}ew", "Wrote fr-dawn.txt")
    expect read_sheet("languages/fr-dawn.txt") == """
      fr: plan for dawn, 1 line to do (OLD)

      1. quay: 1 line to do, opens 27
      quay.2: missing \{coins}, extra \{pièces}
        You have \{coins} coins.
        → Tu as \{pièces} pièces.

      """
  })
}

test "an ending's name is made safe for its file, but not changed in the sheet" with scenarios {
  on_machine(() => {
    write_file("story.json", one_line_map("One\nTwo", scene: "acte 2/fin_é", id: "x"))
    write_file("languages/fr.json", `{}`)
    meter = start_meter()
    expect comes_to_show(meter, "fr: 0 of 1")
    press(meter, "ew", "Wrote fr-acte_2_fin_é.txt")
    expect read_sheet("languages/fr-acte_2_fin_é.txt")
      == "fr: plan for acte 2/fin_é, 1 line to do\n\n1. acte 2/fin_é: 1 line to do, opens 0\n"
        + "x: not translated\n  One\n  Two\n"
  })
}

test "w makes no file on the ranking, or for an ending that's playable" with scenarios {
  on_machine(() => {
    meter = start_demo()
    press(meter, "w", "No sheet was written: press e first")
    mend_german_ferry()
    press(meter, "e", "Plan for dawn")
    expect not screen(meter).contains("No sheet")
    press(meter, "{tab}{down}w", "No sheet was written: dark is playable")
    expect files_in("languages") == ["de.json", "es.json", "fr.json"]
  })
}

test "while the folder is away, w fails without making it, and the meter carries on"
    with scenarios {
  on_machine(() => {
    meter = start_demo()
    press(meter, "e", "Plan for dark")
    move("languages", "away")
    press(meter, "w", "The sheet couldn't be written: no such file or folder")
    press(meter, right, "es: ")
    expect files_in("languages") is none and files_in("away") == ["de.json", "es.json", "fr.json"]

    move("away", "languages")
    press(meter, "w", "Wrote es-dark.txt")
  })
}

// Replacing a sheet, unless someone has worked in it

// Writes de's sheet for dawn, and lets people work. Returns a meter that has that plan selected,
// which is either the same one or one that was started afterwards.
fn after_dawn_sheet(restarts: Bool, work: fn()) -> HostProcess {
  meter = start_demo()
  press(meter, "e{tab}{down}w", "Wrote de-dawn.txt")
  meter.type_text("z")
  work()
  wait(1s)
  if not restarts { return meter }

  next = restart(meter)
  press(next, "e{tab}", "Plan for ")
  if not screen(next).contains("Plan for dawn") { press(next, down, "Plan for dawn") }
  next
}

test "a sheet that a team already has is replaced" with scenarios {
  on_machine(() => {
    write_demo()
    write_file(dawn_file, "{dawn_sheet}\n{dawn_mark}\n")
    mend_german_ferry()
    meter = start_meter()
    expect comes_to_show(meter, "de: ")
    press(meter, "ew", "Wrote de-dawn.txt")
    expect read_file(dawn_file) == "{later_dawn_sheet}\n{later_dawn_mark}\n"
  })
}

test "an untouched sheet is replaced once the lines that it quotes are reworded" with scenarios {
  restarts = each(false, true)
  on_machine(() => {
    meter = after_dawn_sheet(restarts, () => {
      _ = edit_file("story.json", "The boats come", "Boats come")
      _ = edit_file("languages/de.json", `Das macht {fare} Münzen.`, `Macht {fare}.`)
    })

    press(meter, "w", "Wrote de-dawn.txt")
    expect read_sheet(dawn_file) == dawn_sheet
      .replace("The boats come", "Boats come")
      .replace(`Das macht {fare} Münzen.`, `Macht {fare}.`)
  })
}

test "a teammate's meter brings a sheet up to date, but not once it's been written in"
    with scenarios {
  on_machine(() => {
    meter = start_demo()
    teammate = start_meter()
    press(meter, "e{tab}{down}w", "Wrote de-dawn.txt")
    mend_german_ferry()
    press(teammate, "ew", "Wrote de-dawn.txt")
    expect read_sheet("languages/de-dawn.txt") == later_dawn_sheet

    draft = edit_file(dawn_file, `home, {name}.`, `home, {name}.` + "\n  Die Boote kommen heim.")
    for each_meter in [meter, teammate] { press(each_meter, "w", "might replace someone's work") }
    expect read_file("languages/de-dawn.txt") == draft

    move("languages/de-dawn.txt", "languages/anna.txt")
    press(meter, "w", "Wrote de-dawn.txt")
    expect read_sheet("languages/de-dawn.txt") == later_dawn_sheet
  })
}

test "a note below a damaged line is kept once the line is mended" with scenarios {
  restarts = each(false, true)
  on_machine(() => {
    var edited = ""
    meter = after_dawn_sheet(restarts, () => {
      edited = edit_file(dawn_file, "Münzen.\n", "Münzen.\n  Ask about the currency.\n")
      mend_german_ferry()
    })

    press(meter, "w", "Move de-dawn.txt away")
    expect read_file(dawn_file) == edited

    move(dawn_file, "languages/anna.txt")
    press(meter, "w", "Wrote de-dawn.txt")
    expect read_sheet(dawn_file) == later_dawn_sheet
  })
}

test "notes that are saved in a sheet while a slow disk is writing its next one are kept"
    with scenarios {
  on_machine(() => {
    meter = start_demo()
    press(meter, "e{tab}{down}w", "Wrote de-dawn.txt")
    mend_german_ferry()
    scenarios.set_disk_fault(:slow(2s))
    meter.type_text("w")
    wait(1s)
    write_file("languages/de-dawn.txt", "Ask Anna.")
    wait(10s)
    expect screen(meter).contains("might replace someone's work")
    expect read_file("languages/de-dawn.txt") == "Ask Anna."
  })
}

type SheetEdit = note_on_row | opens | remove_step | add_row | remove_last_row | line_breaks

fn SheetEdit.apply(self, text: Str) -> Text {
  match self {
    :note_on_row => text.replace("Münzen.\n", "Münzen. <- mine\n")
    :opens => text.replace("opens 10", "opens 11")
    :remove_step => text
      .replace(dawn_sheet[dawn_sheet.cut_text("\n2. dawn").0.size..], "")
      .replace("2 lines", "1 line")
    :add_row => text + "Anna has this.\n"
    :remove_last_row => "{text.trim_suffix("\n").cut_last('\n').0}\n"
    :line_breaks => text.replace("\n", "\r\n")
  }
}

test "an edit to a sheet is kept, even one that looks like a meter's work" with scenarios {
  (restarts, change) = (each(false, true), each(SheetEdit.all))
  on_machine(() => {
    var edited = ""
    meter = after_dawn_sheet(restarts, () => {
      edited = change.apply(read_file(dawn_file) else panic("it was written"))
      write_file(dawn_file, edited)
      if change == :note_on_row { mend_german_ferry() }
    })

    press(meter, "w", "Move de-dawn.txt away")
    expect read_file(dawn_file) == edited
  })
}

// Two plans whose sheets have one name

// The start has no lines, and leads to two endings of one line each. Nothing is translated.
fn start_with_endings(first: Str, second: Str, languages: [Str]) -> HostProcess {
  write_file("story.json", map_of([
    MapScene { name: "start", exits: [first, second] },
    MapScene { name: first, lines: [("a", "One")] },
    MapScene { name: second, lines: [("b", "Two")] },
  ]))

  for name in languages { write_file("languages/{name}.json", `{}`) }
  meter = start_meter()
  wait(1s)
  meter
}

fn is_refused_as_another_plans(meter: HostProcess, file_name: Str) -> Bool {
  said = screen(meter).words().list().join(" ")
  said.contains("another plan's sheet. Move {file_name} away")
}

test "a sheet isn't replaced by that of another ending whose file has the same name"
    with scenarios {
  restarts = each(false, true)
  on_machine(() => {
    var meter = start_with_endings("end?", "end!", ["fr"])
    press(meter, "e{tab}w", "Wrote fr-end_.txt")
    first = read_file("languages/fr-end_.txt")
    if restarts {
      meter = restart(meter)
      meter.type_text("e{tab}")
    }

    press(meter, "{down}w", "No sheet was written")
    expect is_refused_as_another_plans(meter, "fr-end_.txt")
    expect read_file("languages/fr-end_.txt") == first
    press(meter, "{up}w", "Wrote fr-end_.txt")
  })
}

test "a sheet isn't replaced by another language's whose file has the same name" with scenarios {
  on_machine(() => {
    meter = start_with_endings("BR-dawn", "dawn", ["pt", "pt-BR"])
    press(meter, "e{tab}w", "Wrote pt-BR-dawn.txt")
    press(meter, "{right}{down}w", "No sheet was written")
    expect is_refused_as_another_plans(meter, "pt-BR-dawn.txt")
    expect read_file("languages/pt-BR-dawn.txt")?.lines().first()
      == "pt: plan for BR-dawn, 1 line to do"
  })
}
