// These tests run the real main on a simulated machine.
import server/scenarios {
  CommandResult, HostProcess, main_host, read_file, remove_file, run_command, wait, write_file,
}
import ./demo { demo_file, german_with_ferry_mended }
import ./keys { ctrl_c, down, end, home, left, right, tab, up }
import ./maps { MapScene, map_of, one_line_file, one_line_map }
import ./meters {
  comes_to_show, edit_file, mend_german_ferry, on_machine, press, restart, row_of, screen,
  start_demo, start_ferry, start_meter, write_demo,
}
import ./samples { ferry_map, file_without }
import ./saves { Event, File, Memory, link, move }
import ./sheet_samples { without_mark }
import ./sketches { sketch_map, sketch_translation }

test "the screen follows a slow save with no key pressed, and q quits" with scenarios {
  on_machine(() => {
    meter = start_ferry()
    write_file("languages/es.json", file_without([])[..40])
    expect comes_to_show(meter, "OLD: can't read es.json")
    expect screen(meter).contains("es: 3 of 7 scenes playable")

    write_file("languages/es.json", file_without([]))
    expect comes_to_show(meter, "es: 6 of 7 scenes playable") and not screen(meter).contains("OLD")

    meter.type_text("q")
    expect meter.wait_for_exit(1s) == 0
  })
}

test "a file that's caught in a save just as the meter wakes up keeps its figures" with scenarios {
  on_machine(() => {
    meter = start_ferry()
    main_host().pause(1m)
    wait(59s)
    remove_file("languages/es.json")
    wait(2s)
    expect screen(meter).contains("OLD: can't read es.json")
    expect screen(meter).contains("es: 3 of 7 scenes playable")
  })
}

test "Ctrl-C isn't a success" with scenarios {
  on_machine(() => {
    meter = start_ferry()
    meter.type_text(ctrl_c)
    expect meter.wait_for_exit(1s) == 130
  })
}

test "the map may be among the translations, and half saved at the start" with scenarios {
  on_machine(() => {
    write_file("game/story.json", ferry_map[..40])
    write_file("game/es.json", file_without(["f1"]))
    meter = start_meter("game/story.json game")
    expect comes_to_show(meter, "Waiting for the map")

    write_file("game/story.json", ferry_map)
    expect comes_to_show(meter, "es: 3 of 7") and not screen(meter).contains("│story")
  })
}

test "a link to the map among the translations doesn't keep the meter from starting"
    with scenarios {
  on_machine(() => {
    write_file("languages/es.json", "")
    link("languages/story.json", to: "../story.json")
    _ = start_ferry()
  })
}

test "a map that's given by a link with another name isn't taken for a language" with scenarios {
  on_machine(() => {
    write_file("game/story.json", ferry_map)
    write_file("game/es.json", file_without(["f1"]))
    link("map.json", to: "game/story.json")
    meter = start_meter("map.json game")
    expect comes_to_show(meter, "es: 3 of 7")
    wait(1s)
    expect not screen(meter).contains("│story")
  })
}

// Where a link among the translations leads, and by what way.
type Target =
  | map
  | map_by_link_outside
  | map_by_link_inside
  | map_by_linked_folder
  | translation
  | outside
  | outside_by_link_inside
  | copy_of_map
  | nowhere
  | itself

test "however the map is named and whatever is linked, the languages are the other files"
    with scenarios {
  (map, map_from_folder) = each(("game/tale.json", "tale.json"), ("tale.json", "../tale.json"))
  target = each(Target.all)
  is_map = target is :map | :map_by_link_outside | :map_by_link_inside | :map_by_linked_folder
  named =
    each(map, "story.json", "alias.json", if is_map { "game/story.json" } else { "game/.map" })
  on_machine(() => {
    write_file(map, ferry_map)
    write_file("game/es.json", file_without(["f1"]))
    write_file("outside.json", file_without([]))
    write_file("copy.json", ferry_map)
    link("story.json", to: map)
    link("alias.json", to: map)
    link("game/.map", to: map_from_folder)
    link("game/.outside", to: "../outside.json")
    link("game/up", to: "..")
    link("game/story.json", to: match target {
      :map => map_from_folder
      :map_by_link_outside => "../alias.json"
      :map_by_link_inside => ".map"
      :map_by_linked_folder => "up/alias.json"
      :translation => "es.json"
      :outside => "../outside.json"
      :outside_by_link_inside => ".outside"
      :copy_of_map => "../copy.json"
      :nowhere => "gone.json"
      :itself => "story.json"
    })

    meter = start_meter("{named} game")
    wait(1s)
    expect row_of(meter, "es") == "es 33% 91% 1/3" and row_of(meter, "tale") == ""
    expect row_of(meter, "story") == match target {
      _ if is_map => ""
      :translation => "story 33% 91% 1/3"
      else => "story no figures yet"
    }

    write_file(map, File.map.text(:third))
    wait(1s)
    expect row_of(meter, "es") == "es 41% 91% 1/3"
  })
}

test "a mistyped name, or having no terminal, ends it with a message" with scenarios {
  on_machine(() => {
    write_file("story.json", ferry_map)
    write_file("languages/es.json", file_without([]))
    expect run_command("tale.json languages", has_terminal: false)
      == CommandResult { exit_code: 1, stderr: "meter: \"tale.json\": no such file or folder\n" }
    expect run_command("story.json tongues")
      == CommandResult { exit_code: 1, stderr: "meter: \"tongues\": no such file or folder\n" }

    without_terminal = run_command("story.json languages")
    expect without_terminal.exit_code == 1
    expect without_terminal.stderr.starts_with("meter: can't use the terminal")
  })
}

test "every language follows the style of the last good map, with no save of its own"
    with scenarios {
  on_machine(() => {
    write_file("story.json", one_line_map("Hi %s"))
    write_file("languages/de.json", one_line_file("Hallo"))
    write_file("languages/fr.json", one_line_file("Hallo"))
    meter = start_meter()
    wait(3s)
    expect row_of(meter, "de") == "de 100% 100% 1/1" and row_of(meter, "fr") == "fr 100% 100% 1/1"

    for (style, shown) in [
      ("percent", "0% 0% 0/1"),
      ("printf", "OLD 0% 0% 0/1"),
      ("braces", "100% 100% 1/1"),
    ] {
      write_file("story.json", one_line_map("Hi %s", :percent).replace("percent", style))
      wait(3s)
      expect row_of(meter, "de") == "de {shown}" and row_of(meter, "fr") == "fr {shown}"
      expect screen(meter).contains("OLD: can't read the map: line 1: placeholders")
        == (style == "printf")
    }
  })
}

// Returns the rows of the list of endings and of the plan, from left to right and then downward.
// Untranslated lines are left out.
fn plan_rows(meter: HostProcess) -> List<Text> {
  below = screen(meter).cut_text("Steps").1 else return []
  cells = below.split_text("│").map(cell => cell.words().list().join(" "))
  cells.filter(cell => cell.is_ascii() and cell.contains(" ") and not cell.ends_with("translated"))
}

const ring = "a 0 → b, b 1 → c, c 1 → a"

test "plans follow the map's list of endings, and stay as old ones while it's wrong"
    with scenarios {
  on_machine(() => {
    write_file("story.json", sketch_map(ring))
    write_file("languages/de.json", sketch_translation(ring))
    meter = start_meter()
    expect comes_to_show(meter, "de: 1 of 3") and row_of(meter, "de") == "de 33% 86% 0/0"
    meter.type_text("e{tab}")
    expect comes_to_show(meter, "The map has no endings.")

    first_step = "1. b: 1 line to do, opens 4"
    write_file("story.json", sketch_map(ring, ["c", "b"]))
    wait(3s)
    expect row_of(meter, "de") == "de 33% 86% 0/2"
    expect plan_rows(meter) == [first_step, "b 1 1", "c 2 2"]
    meter.type_text("{tab}{down}")
    wait(1s)
    plans: List<Text> = [first_step, "b 1 1", "c 2 2", "2. c: 1 line to do, opens 4"]
    expect plan_rows(meter) == plans

    for (name, problem) in [("nowhere", `ends at "nowhere"`), ("b", `names the ending "b" twice`)] {
      write_file("story.json", sketch_map(ring, ["b", name]))
      wait(3s)
      expect screen(meter).contains("OLD: can't read the map: it {problem}")
      expect row_of(meter, "de") == "de OLD 33% 86% 0/2" and plan_rows(meter) == plans
    }

    write_file("story.json", sketch_map(ring, ["a"]))
    wait(3s)
    expect row_of(meter, "de") == "de 33% 86% 1/1" and plan_rows(meter).has("a playable")
    expect not screen(meter).contains("OLD")
  })
}

test "a plan judges lines in the map's style" with scenarios {
  on_machine(() => {
    write_file("story.json", one_line_map("Hi %s"))
    write_file("languages/de.json", one_line_file("Hallo"))
    meter = start_meter()
    meter.type_text("e")
    wait(3s)
    expect plan_rows(meter).has("only playable")

    write_file("story.json", one_line_map("Hi %s", :percent))
    wait(3s)
    expect plan_rows(meter)[..3] == ["1. only: 1 line to do, opens 0", "only 1 1", "a: missing %s"]
  })
}

// A few events, close enough together that the meter may not look in between, and then a rest.
data Burst { events: [(Event, u8)?; 3], is_rest_long: Bool }

// These take under 30 s unless a rest is long, so no language is dropped at any other time.
type Bursts = List<Burst> where it.size <= 7

test "after any mix of saves, half saves, renames and deletions, the screen follows the files" (
  bursts: Bursts,
) with scenarios {
  on_machine(() => {
    for file in File.all { write_file("{file.path}~", file.text(:second)) }
    for file in [File.map, :es] { write_file(file.path, file.text(:first)) }
    meter = start_meter()
    expect comes_to_show(meter, "es: 3 of 7 scenes playable")

    var memory = Memory.new()
    for burst in bursts {
      for (event, pause_ms) in burst.events.filter_map(timed => timed) {
        event.happen()
        wait(1ms * Int(pause_ms))
        memory.may_have_looked()
      }

      wait(if burst.is_rest_long { 31s } else { 3s })
      memory.has_looked(has_forgotten: burst.is_rest_long)
      for language in [File.es, :fr] {
        expect memory.rows(language).has(row_of(meter, language.name))
      }
    }
  })
}

type Whereabouts = in_place | file_aside | folder_aside

fn Whereabouts.paths(self) -> (Str, Str)? {
  match self {
    :in_place => none
    :file_aside => ("languages/es.json", "languages/es.json~")
    :folder_aside => ("languages", "away")
  }
}

// The meter is held up while the file is moved, and then watches it for a multiple of 7 s.
data Spell { whereabouts: Whereabouts, held_up_seconds: u8, sevens: Sevens }
type Sevens = Int where 1 <= it <= 5
type Spells = List<Spell> where it.size <= 5

test "a language is dropped just when the meter has watched its file stay away for 30 s" (
  spells: Spells,
) with scenarios {
  on_machine(() => {
    meter = start_ferry()
    var was = Whereabouts.in_place, seen_missing = 0s
    for spell in spells {
      held_up = 1s * Int(spell.held_up_seconds) + 100ms
      main_host().pause(held_up)
      if was.paths() is some((place, aside)) { move(aside, place) }
      if spell.whereabouts.paths() is some((place, aside)) { move(place, aside) }
      was = spell.whereabouts
      wait(held_up + 7s * spell.sevens)

      if was == :in_place { seen_missing = 0s }
      if was == :file_aside { seen_missing += 7s * spell.sevens }
      mark = if was == :in_place { "" } else { " OLD" }
      expect row_of(meter, "es") == if seen_missing > 30s { "" } else { "es{mark} 33% 91% 1/3" }
    }
  })
}

fn files_in(folder: Path) -> List<Text>? {
  main_host().run_function(() => io.list_names(folder) catch _ { return none })
}

// Returns what a sheet has above its mark.
fn read_sheet(path: Str) -> Text? { without_mark(try read_file(path)) }

const dawn_sheet = """
  de: plan for dawn, 2 lines to do

  1. ferry: 1 line to do, opens 10
  ferry.1: missing \{name}
    That's \{fare} coins, \{name}.
    → Das macht \{fare} Münzen.

  2. dawn: 1 line to do, opens 1
  dawn.2: not translated
    The boats come home, \{name}.

  """

const later_dawn_sheet = """
  de: plan for dawn, 1 line to do

  1. dawn: 1 line to do, opens 1
  dawn.2: not translated
    The boats come home, \{name}.

  """

test "w writes the selected plan, which adds no language and changes no figure" with scenarios {
  on_machine(() => {
    meter = start_demo()
    press(meter, "e{tab}{down}", "Plan for dawn")
    before = screen(meter)
    press(meter, "w", "Wrote de-dawn.txt")
    expect read_sheet("languages/de-dawn.txt") == dawn_sheet

    meter.type_text("z")
    wait(3s)
    expect screen(meter) == before
  })
}

test "w works from the languages, and the sheet is there even if q follows at once" with scenarios {
  on_machine(() => {
    meter = start_demo()
    meter.type_text("{down}ewq")
    expect meter.wait_for_exit(1s) == 0
    expect read_sheet("languages/es-dark.txt") == """
      es: plan for dark, 5 lines to do

      1. lighthouse: 4 lines to do, opens 0
      lighthouse.1: not translated
        The stairs have \{steps} steps.
      lighthouse.2: not translated
        The great lamp is cold.
      lighthouse.to_dawn: not translated
        Light it
      lighthouse.to_dark: not translated
        Leave it

      2. dark: 1 line to do, opens 0
      dark.1: not translated
        You are the keeper now.

      """
  })
}

test "the sheet for a file that's cut off is the last good plan, marked as old" with scenarios {
  on_machine(() => {
    meter = start_demo()
    french = demo_file("fr")
    write_file("languages/fr.json", french.first_bytes(french.size / 2))
    expect comes_to_show(meter, "OLD")
    press(meter, "{left}ew", "Wrote fr-dawn.txt")
    expect read_sheet("languages/fr-dawn.txt") == """
      fr: plan for dawn, 1 line to do (OLD)

      1. quay: 1 line to do, opens 27
      quay.2: missing \{coins}, extra \{pièces}
        You have \{coins} coins.
        → Tu as \{pièces} pièces.

      """
  })
}

test "w makes no file on the ranking, or for an ending that's playable" with scenarios {
  on_machine(() => {
    meter = start_demo()
    press(meter, "w", "No sheet was written: press e first")
    mend_german_ferry()
    press(meter, "e", "Plan for dawn")
    expect not screen(meter).contains("No sheet")
    press(meter, "{tab}{down}w", "No sheet was written: dark is playable")
    expect files_in("languages") == ["de.json", "es.json", "fr.json"]
  })
}

test "while the folder is away, w fails without making it, and the meter carries on"
    with scenarios {
  on_machine(() => {
    meter = start_demo()
    press(meter, "e", "Plan for dark")
    move("languages", "away")
    press(meter, "w", "The sheet couldn't be written: no such file or folder")
    press(meter, right, "es: ")
    expect files_in("languages") is none and files_in("away") == ["de.json", "es.json", "fr.json"]

    move("away", "languages")
    press(meter, "w", "Wrote es-dark.txt")
  })
}

test "an ending's name is made safe for its file, but not changed in the sheet" with scenarios {
  on_machine(() => {
    write_file("story.json", one_line_map("One\nTwo", scene: "acte 2/fin_é", id: "x"))
    write_file("languages/fr.json", `{}`)
    meter = start_meter()
    expect comes_to_show(meter, "fr: 0 of 1")
    press(meter, "ew", "Wrote fr-acte_2_fin_é.txt")
    expect read_sheet("languages/fr-acte_2_fin_é.txt")
      == "fr: plan for acte 2/fin_é, 1 line to do\n\n1. acte 2/fin_é: 1 line to do, opens 0\n"
        + "x: not translated\n  One\n  Two\n"
  })
}

test "a teammate's meter brings a sheet up to date, but not once it's been written in"
    with scenarios {
  on_machine(() => {
    meter = start_demo()
    teammate = start_meter()
    press(meter, "e{tab}{down}w", "Wrote de-dawn.txt")
    mend_german_ferry()
    press(teammate, "ew", "Wrote de-dawn.txt")
    expect read_sheet("languages/de-dawn.txt") == later_dawn_sheet

    draft = edit_file(dawn_file, `home, {name}.`, `home, {name}.` + "\n  Die Boote kommen heim.")
    for each_meter in [meter, teammate] { press(each_meter, "w", "might replace someone's work") }
    expect read_file("languages/de-dawn.txt") == draft

    move("languages/de-dawn.txt", "languages/anna.txt")
    press(meter, "w", "Wrote de-dawn.txt")
    expect read_sheet("languages/de-dawn.txt") == later_dawn_sheet
  })
}

test "notes that are saved in a sheet while a slow disk is writing its next one are kept"
    with scenarios {
  on_machine(() => {
    meter = start_demo()
    press(meter, "e{tab}{down}w", "Wrote de-dawn.txt")
    mend_german_ferry()
    scenarios.set_disk_fault(:slow(2s))
    meter.type_text("w")
    wait(1s)
    write_file("languages/de-dawn.txt", "Ask Anna.")
    wait(10s)
    expect screen(meter).contains("might replace someone's work")
    expect read_file("languages/de-dawn.txt") == "Ask Anna."
  })
}

const dawn_file = "languages/de-dawn.txt"

// Writes de's sheet for dawn, and lets people work. Returns a meter that has that plan selected,
// which is either the same one or one that was started afterwards.
fn after_dawn_sheet(restarts: Bool, work: fn()) -> HostProcess {
  meter = start_demo()
  press(meter, "e{tab}{down}w", "Wrote de-dawn.txt")
  meter.type_text("z")
  work()
  wait(1s)
  if not restarts { return meter }

  next = restart(meter)
  press(next, "e{tab}", "Plan for ")
  if not screen(next).contains("Plan for dawn") { press(next, down, "Plan for dawn") }
  next
}

test "a note below a damaged line is kept once the line is mended" with scenarios {
  restarts = each(false, true)
  on_machine(() => {
    var edited = ""
    meter = after_dawn_sheet(restarts, () => {
      edited = edit_file(dawn_file, "Münzen.\n", "Münzen.\n  Ask about the currency.\n")
      mend_german_ferry()
    })

    press(meter, "w", "Move de-dawn.txt away")
    expect read_file(dawn_file) == edited

    move(dawn_file, "languages/anna.txt")
    press(meter, "w", "Wrote de-dawn.txt")
    expect read_sheet(dawn_file) == later_dawn_sheet
  })
}

type SheetEdit = note_on_row | opens | remove_step | add_row | remove_last_row | line_breaks

fn SheetEdit.apply(self, text: Str) -> Text {
  match self {
    :note_on_row => text.replace("Münzen.\n", "Münzen. <- mine\n")
    :opens => text.replace("opens 10", "opens 11")
    :remove_step => text
      .replace(dawn_sheet[dawn_sheet.cut_text("\n2. dawn").0.size..], "")
      .replace("2 lines", "1 line")
    :add_row => text + "Anna has this.\n"
    :remove_last_row => "{text.trim_suffix("\n").cut_last('\n').0}\n"
    :line_breaks => text.replace("\n", "\r\n")
  }
}

test "an edit to a sheet is kept, even one that looks like a meter's work" with scenarios {
  (restarts, change) = (each(false, true), each(SheetEdit.all))
  on_machine(() => {
    var edited = ""
    meter = after_dawn_sheet(restarts, () => {
      edited = change.apply(read_file(dawn_file) else panic("it was written"))
      write_file(dawn_file, edited)
      if change == :note_on_row { mend_german_ferry() }
    })

    press(meter, "w", "Move de-dawn.txt away")
    expect read_file(dawn_file) == edited
  })
}

test "an untouched sheet is replaced once the lines that it quotes are reworded" with scenarios {
  restarts = each(false, true)
  on_machine(() => {
    meter = after_dawn_sheet(restarts, () => {
      _ = edit_file("story.json", "The boats come", "Boats come")
      _ = edit_file("languages/de.json", `Das macht {fare} Münzen.`, `Macht {fare}.`)
    })

    press(meter, "w", "Wrote de-dawn.txt")
    expect read_sheet(dawn_file) == dawn_sheet
      .replace("The boats come", "Boats come")
      .replace(`Das macht {fare} Münzen.`, `Macht {fare}.`)
  })
}

// The start has no lines, and leads to two endings of one line each. Nothing is translated.
fn start_with_endings(first: Str, second: Str, languages: [Str]) -> HostProcess {
  write_file("story.json", map_of([
    MapScene { name: "start", exits: [first, second] },
    MapScene { name: first, lines: [("a", "One")] },
    MapScene { name: second, lines: [("b", "Two")] },
  ]))

  for name in languages { write_file("languages/{name}.json", `{}`) }
  meter = start_meter()
  wait(1s)
  meter
}

fn is_refused_as_another_plans(meter: HostProcess, file_name: Str) -> Bool {
  said = screen(meter).words().list().join(" ")
  said.contains("another plan's sheet. Move {file_name} away")
}

test "a sheet isn't replaced by that of another ending whose file has the same name"
    with scenarios {
  restarts = each(false, true)
  on_machine(() => {
    var meter = start_with_endings("end?", "end!", ["fr"])
    press(meter, "e{tab}w", "Wrote fr-end_.txt")
    first = read_file("languages/fr-end_.txt")
    if restarts {
      meter = restart(meter)
      meter.type_text("e{tab}")
    }

    press(meter, "{down}w", "No sheet was written")
    expect is_refused_as_another_plans(meter, "fr-end_.txt")
    expect read_file("languages/fr-end_.txt") == first
    press(meter, "{up}w", "Wrote fr-end_.txt")
  })
}

test "a sheet isn't replaced by another language's whose file has the same name" with scenarios {
  on_machine(() => {
    meter = start_with_endings("BR-dawn", "dawn", ["pt", "pt-BR"])
    press(meter, "e{tab}w", "Wrote pt-BR-dawn.txt")
    press(meter, "{right}{down}w", "No sheet was written")
    expect is_refused_as_another_plans(meter, "pt-BR-dawn.txt")
    expect read_file("languages/pt-BR-dawn.txt")?.lines().first()
      == "pt: plan for BR-dawn, 1 line to do"
  })
}

// Returns the names in the table of languages. It only has room for three, so this scrolls it.
fn languages_on(meter: HostProcess) -> List<Text> {
  var names = Set<Text>()
  for end_or_home in [end, home] {
    meter.type_text(end_or_home)
    wait(100ms)
    rows = screen(meter).cut_text("╰").0.lines().filter(row => row.starts_with("│"))
    for row in rows[1..] { names.add(row.trim_prefix("│").cut(' ').0) }
  }

  names.keys().sorted()
}

test "links to a map outside the folder aren't languages, and the map may be named by one"
    with scenarios {
  named = each("story.json", "languages/story.json")
  on_machine(() => {
    write_demo()
    link("languages/story.json", to: "../story.json")
    link("languages/adventure.json", to: "../story.json")
    meter = start_meter("{named} languages")
    wait(1s)
    expect languages_on(meter) == ["de", "es", "fr"] and row_of(meter, "de").starts_with("de 27% ")

    _ = edit_file("story.json", `"quay.1":`, `"quay.0": "Night falls.", "quay.1":`)
    wait(1s)
    expect languages_on(meter) == ["de", "es", "fr"] and row_of(meter, "de").starts_with("de 0% ")

    move("languages/fr.json", "fr.json")
    link("languages/fr.json", to: "../fr.json")
    next = restart(meter, named)
    expect languages_on(next) == ["de", "es", "fr"] and row_of(next, "fr") == "fr no figures yet"
    press(next, left, "Can't read fr.json")
  })
}

test "a chosen scene is forgotten when a save finishes the whole language" with scenarios {
  on_machine(() => {
    meter = start_demo()
    press(meter, "{tab}{end}", "dawn.2: not translated")

    finished = german_with_ferry_mended()
      .replace(`"dawn.2": ""`, `"dawn.2": "Die Boote kommen heim, {name}."`)
      .replace(`"chapel.1": ""`, `"chapel.1": "{count} Kerzen brennen."`)
      .replace(`""`, `"Ja."`)
    write_file("languages/de.json", finished)
    expect comes_to_show(meter, "Every line is finished.")

    write_file("languages/de.json", demo_file("de"))
    expect comes_to_show(meter, `ferry.1: missing {name}`) and not screen(meter).contains("dawn.2")
  })
}
