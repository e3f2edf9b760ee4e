// The whole meter, as it tells the map from the languages, however they are named and linked.
import server/scenarios { HostProcess, wait, write_file }
import ./keys { end, home, left }
import ./meters {
  comes_to_show, edit_file, on_machine, press, restart, row_of, screen, start_ferry, start_meter,
  write_demo,
}
import ./samples { ferry_map, file_without }
import ./saves { File, link, move }

// Returns the names in the table of languages. It only has room for three, so this scrolls it.
fn languages_on(meter: HostProcess) -> List<Text> {
  var names = Set<Text>()
  for end_or_home in [end, home] {
    meter.type_text(end_or_home)
    wait(100ms)
    rows = screen(meter).cut_text("╰").0.lines().filter(row => row.starts_with("│"))
    for row in rows[1..] { names.add(row.trim_prefix("│").cut(' ').0) }
  }

  names.keys().sorted()
}

test "the map may be among the translations, and half saved at the start" with scenarios {
  on_machine(() => {
    write_file("game/story.json", ferry_map[..40])
    write_file("game/es.json", file_without(["f1"]))
    meter = start_meter("game/story.json game")
    expect comes_to_show(meter, "Waiting for the map")

    write_file("game/story.json", ferry_map)
    expect comes_to_show(meter, "es: 3 of 7") and not screen(meter).contains("│story")
  })
}

test "a link to the map among the translations doesn't keep the meter from starting"
    with scenarios {
  on_machine(() => {
    write_file("languages/es.json", "")
    link("languages/story.json", to: "../story.json")
    _ = start_ferry()
  })
}

test "a map that's given by a link with another name isn't taken for a language" with scenarios {
  on_machine(() => {
    write_file("game/story.json", ferry_map)
    write_file("game/es.json", file_without(["f1"]))
    link("map.json", to: "game/story.json")
    meter = start_meter("map.json game")
    expect comes_to_show(meter, "es: 3 of 7")
    wait(1s)
    expect not screen(meter).contains("│story")
  })
}

test "links to a map outside the folder aren't languages, and the map may be named by one"
    with scenarios {
  named = each("story.json", "languages/story.json")
  on_machine(() => {
    write_demo()
    link("languages/story.json", to: "../story.json")
    link("languages/adventure.json", to: "../story.json")
    meter = start_meter("{named} languages")
    wait(1s)
    expect languages_on(meter) == ["de", "es", "fr"] and row_of(meter, "de").starts_with("de 27% ")

    _ = edit_file("story.json", `"quay.1":`, `"quay.0": "Night falls.", "quay.1":`)
    wait(1s)
    expect languages_on(meter) == ["de", "es", "fr"] and row_of(meter, "de").starts_with("de 0% ")

    move("languages/fr.json", "fr.json")
    link("languages/fr.json", to: "../fr.json")
    next = restart(meter, named)
    expect languages_on(next) == ["de", "es", "fr"] and row_of(next, "fr") == "fr no figures yet"
    press(next, left, "Can't read fr.json")
  })
}

// Where a link among the translations leads, and by what way.
type Target =
  | map
  | map_by_link_outside
  | map_by_link_inside
  | map_by_linked_folder
  | translation
  | outside
  | outside_by_link_inside
  | copy_of_map
  | nowhere
  | itself

test "however the map is named and whatever is linked, the languages are the other files"
    with scenarios {
  (map, map_from_folder) = each(("game/tale.json", "tale.json"), ("tale.json", "../tale.json"))
  target = each(Target.all)
  is_map = target is :map | :map_by_link_outside | :map_by_link_inside | :map_by_linked_folder
  named =
    each(map, "story.json", "alias.json", if is_map { "game/story.json" } else { "game/.map" })
  on_machine(() => {
    write_file(map, ferry_map)
    write_file("game/es.json", file_without(["f1"]))
    write_file("outside.json", file_without([]))
    write_file("copy.json", ferry_map)
    link("story.json", to: map)
    link("alias.json", to: map)
    link("game/.map", to: map_from_folder)
    link("game/.outside", to: "../outside.json")
    link("game/up", to: "..")
    link("game/story.json", to: match target {
      :map => map_from_folder
      :map_by_link_outside => "../alias.json"
      :map_by_link_inside => ".map"
      :map_by_linked_folder => "up/alias.json"
      :translation => "es.json"
      :outside => "../outside.json"
      :outside_by_link_inside => ".outside"
      :copy_of_map => "../copy.json"
      :nowhere => "gone.json"
      :itself => "story.json"
    })

    meter = start_meter("{named} game")
    wait(1s)
    expect row_of(meter, "es") == "es 33% 91% 1/3" and row_of(meter, "tale") == ""
    expect row_of(meter, "story") == match target {
      _ if is_map => ""
      :translation => "story 33% 91% 1/3"
      else => "story no figures yet"
    }

    write_file(map, File.map.text(:third))
    wait(1s)
    expect row_of(meter, "es") == "es 41% 91% 1/3"
  })
}
