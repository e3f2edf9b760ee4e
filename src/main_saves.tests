// The whole meter, as it follows what people do to the map and the translations.
import server/scenarios { HostProcess, main_host, remove_file, wait, write_file }
import ./demo { demo_file, german_with_ferry_mended }
import ./keys { down, end, tab }
import ./maps { one_line_file, one_line_map }
import ./meters {
  comes_to_show, on_machine, press, row_of, screen, start_demo, start_ferry, start_meter,
  write_demo,
}
import ./saves { Event, File, Memory, move }
import ./sketches { sketch_map, sketch_translation }

// Saves of a translation

test "a file that's caught in a save just as the meter wakes up keeps its figures" with scenarios {
  on_machine(() => {
    meter = start_ferry()
    main_host().pause(1m)
    wait(59s)
    remove_file("languages/es.json")
    wait(2s)
    expect screen(meter).contains("OLD: can't read es.json")
    expect screen(meter).contains("es: 3 of 7 scenes playable")
  })
}

test "a chosen scene is forgotten when a save finishes the whole language" with scenarios {
  on_machine(() => {
    meter = start_demo()
    press(meter, "{tab}{end}", "dawn.2: not translated")

    finished = german_with_ferry_mended()
      .replace(`"dawn.2": ""`, `"dawn.2": "Die Boote kommen heim, {name}."`)
      .replace(`"chapel.1": ""`, `"chapel.1": "{count} Kerzen brennen."`)
      .replace(`""`, `"Ja."`)
    write_file("languages/de.json", finished)
    expect comes_to_show(meter, "Every line is finished.")

    write_file("languages/de.json", demo_file("de"))
    expect comes_to_show(meter, `ferry.1: missing {name}`) and not screen(meter).contains("dawn.2")
  })
}

// Changes to the folder

test "an empty folder asks for a translation, and the first one shows with no key pressed"
    with scenarios {
  on_machine(() => {
    write_demo()
    for name in ["de", "es", "fr"] { move("languages/{name}.json", "{name}.json") }
    meter = start_meter()
    meter.resize(100, 24)
    wait(1s)
    expect screen(meter, columns: 100).contains(
      "There are no translations yet. Save one in the folder, with a name such as fr.json."
    )

    move("fr.json", "languages/fr.json")
    wait(1s)
    shown = screen(meter, columns: 100)
    expect shown.contains("fr: 0 of 10 scenes playable. The opening, quay, is unfinished.")
    expect not shown.contains("no translations")
  })
}

test "while the folder is away, the screen says so, and every language keeps its figures as old"
    with scenarios {
  on_machine(() => {
    meter = start_demo()
    shares = [("de", "27%"), ("es", "55%"), ("fr", "0%")]
    move("languages", "away")
    wait(1s)
    expect screen(meter).contains("Can't look for translations: languages: no such file or folder")
    for (name, share) in shares {
      expect row_of(meter, name).starts_with("{name} OLD {share} ")
    }

    move("away", "languages")
    wait(1s)
    expect not screen(meter).contains("Can't look") and not screen(meter).contains("OLD")
    for (name, share) in shares { expect row_of(meter, name).starts_with("{name} {share} ") }
  })
}

// Saves of the map

test "every language follows the style of the last good map, with no save of its own"
    with scenarios {
  on_machine(() => {
    write_file("story.json", one_line_map("Hi %s"))
    write_file("languages/de.json", one_line_file("Hallo"))
    write_file("languages/fr.json", one_line_file("Hallo"))
    meter = start_meter()
    wait(3s)
    expect row_of(meter, "de") == "de 100% 100% 1/1" and row_of(meter, "fr") == "fr 100% 100% 1/1"

    for (style, shown) in [
      ("percent", "0% 0% 0/1"),
      ("printf", "OLD 0% 0% 0/1"),
      ("braces", "100% 100% 1/1"),
    ] {
      write_file("story.json", one_line_map("Hi %s", :percent).replace("percent", style))
      wait(3s)
      expect row_of(meter, "de") == "de {shown}" and row_of(meter, "fr") == "fr {shown}"
      expect screen(meter).contains("OLD: can't read the map: line 1: placeholders")
        == (style == "printf")
    }
  })
}

// Returns the rows of the list of endings and of the plan, from left to right and then downward.
// Untranslated lines are left out.
fn plan_rows(meter: HostProcess) -> List<Text> {
  below = screen(meter).cut_text("Steps").1 else return []
  cells = below.split_text("│").map(cell => cell.words().list().join(" "))
  cells.filter(cell => cell.is_ascii() and cell.contains(" ") and not cell.ends_with("translated"))
}

test "a plan judges lines in the map's style" with scenarios {
  on_machine(() => {
    write_file("story.json", one_line_map("Hi %s"))
    write_file("languages/de.json", one_line_file("Hallo"))
    meter = start_meter()
    meter.type_text("e")
    wait(3s)
    expect plan_rows(meter).has("only playable")

    write_file("story.json", one_line_map("Hi %s", :percent))
    wait(3s)
    expect plan_rows(meter)[..3] == ["1. only: 1 line to do, opens 0", "only 1 1", "a: missing %s"]
  })
}

const ring = "a 0 → b, b 1 → c, c 1 → a"

test "plans follow the map's list of endings, and stay as old ones while it's wrong"
    with scenarios {
  on_machine(() => {
    write_file("story.json", sketch_map(ring))
    write_file("languages/de.json", sketch_translation(ring))
    meter = start_meter()
    expect comes_to_show(meter, "de: 1 of 3") and row_of(meter, "de") == "de 33% 86% 0/0"
    meter.type_text("e{tab}")
    expect comes_to_show(meter, "The map has no endings.")

    first_step = "1. b: 1 line to do, opens 4"
    write_file("story.json", sketch_map(ring, ["c", "b"]))
    wait(3s)
    expect row_of(meter, "de") == "de 33% 86% 0/2"
    expect plan_rows(meter) == [first_step, "b 1 1", "c 2 2"]
    meter.type_text("{tab}{down}")
    wait(1s)
    plans: List<Text> = [first_step, "b 1 1", "c 2 2", "2. c: 1 line to do, opens 4"]
    expect plan_rows(meter) == plans

    for (name, problem) in [("nowhere", `ends at "nowhere"`), ("b", `names the ending "b" twice`)] {
      write_file("story.json", sketch_map(ring, ["b", name]))
      wait(3s)
      expect screen(meter).contains("OLD: can't read the map: it {problem}")
      expect row_of(meter, "de") == "de OLD 33% 86% 0/2" and plan_rows(meter) == plans
    }

    write_file("story.json", sketch_map(ring, ["a"]))
    wait(3s)
    expect row_of(meter, "de") == "de 33% 86% 1/1" and plan_rows(meter).has("a playable")
    expect not screen(meter).contains("OLD")
  })
}

// Generated mixes of events

// A few events, close enough together that the meter may not look in between, and then a rest.
data Burst { events: [(Event, u8)?; 3], is_rest_long: Bool }

// These take under 30 s unless a rest is long, so no language is dropped at any other time.
type Bursts = List<Burst> where it.size <= 7

test "after any mix of saves, half saves, renames and deletions, the screen follows the files" (
  bursts: Bursts,
) with scenarios {
  on_machine(() => {
    for file in File.all { write_file("{file.path}~", file.text(:second)) }
    for file in [File.map, :es] { write_file(file.path, file.text(:first)) }
    meter = start_meter()
    expect comes_to_show(meter, "es: 3 of 7 scenes playable")

    var memory = Memory.new()
    for burst in bursts {
      for (event, pause_ms) in burst.events.filter_map(timed => timed) {
        event.happen()
        wait(1ms * Int(pause_ms))
        memory.may_have_looked()
      }

      wait(if burst.is_rest_long { 31s } else { 3s })
      memory.has_looked(has_forgotten: burst.is_rest_long)
      for language in [File.es, :fr] {
        expect memory.rows(language).has(row_of(meter, language.name))
      }
    }
  })
}

type Whereabouts = in_place | file_aside | folder_aside

fn Whereabouts.paths(self) -> (Str, Str)? {
  match self {
    :in_place => none
    :file_aside => ("languages/es.json", "languages/es.json~")
    :folder_aside => ("languages", "away")
  }
}

// The meter is held up while the file is moved, and then watches it for a multiple of 7 s.
data Spell { whereabouts: Whereabouts, held_up_seconds: u8, sevens: Sevens }
type Sevens = Int where 1 <= it <= 5
type Spells = List<Spell> where it.size <= 5

test "a language is dropped just when the meter has watched its file stay away for 30 s" (
  spells: Spells,
) with scenarios {
  on_machine(() => {
    meter = start_ferry()
    var was = Whereabouts.in_place, seen_missing = 0s
    for spell in spells {
      held_up = 1s * Int(spell.held_up_seconds) + 100ms
      main_host().pause(held_up)
      if was.paths() is some((place, aside)) { move(aside, place) }
      if spell.whereabouts.paths() is some((place, aside)) { move(place, aside) }
      was = spell.whereabouts
      wait(held_up + 7s * spell.sevens)

      if was == :in_place { seen_missing = 0s }
      if was == :file_aside { seen_missing += 7s * spell.sevens }
      mark = if was == :in_place { "" } else { " OLD" }
      expect row_of(meter, "es") == if seen_missing > 30s { "" } else { "es{mark} 33% 91% 1/3" }
    }
  })
}
