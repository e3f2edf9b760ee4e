// How the whole meter starts and ends. The main_*.tests files have the rest of what it does.
import server/scenarios { CommandResult, run_command, write_file }
import ./keys { ctrl_c }
import ./meters { comes_to_show, on_machine, screen, start_ferry, write_demo }
import ./samples { ferry_map, file_without }

test "the screen follows a slow save with no key pressed, and q quits" with scenarios {
  on_machine(() => {
    meter = start_ferry()
    write_file("languages/es.json", file_without([])[..40])
    expect comes_to_show(meter, "OLD: can't read es.json")
    expect screen(meter).contains("es: 3 of 7 scenes playable")

    write_file("languages/es.json", file_without([]))
    expect comes_to_show(meter, "es: 6 of 7 scenes playable") and not screen(meter).contains("OLD")

    meter.type_text("q")
    expect meter.wait_for_exit(1s) == 0
  })
}

test "Ctrl-C isn't a success" with scenarios {
  on_machine(() => {
    meter = start_ferry()
    meter.type_text(ctrl_c)
    expect meter.wait_for_exit(1s) == 130
  })
}

test "a mistyped name, or having no terminal, ends it with a message" with scenarios {
  on_machine(() => {
    write_file("story.json", ferry_map)
    write_file("languages/es.json", file_without([]))
    expect run_command("tale.json languages", has_terminal: false)
      == CommandResult { exit_code: 1, stderr: "meter: \"tale.json\": no such file or folder\n" }
    expect run_command("story.json tongues")
      == CommandResult { exit_code: 1, stderr: "meter: \"tongues\": no such file or folder\n" }

    without_terminal = run_command("story.json languages")
    expect without_terminal.exit_code == 1
    expect without_terminal.stderr.starts_with("meter: can't use the terminal")
  })
}

test "a file that's given as the folder, or a folder as the map, ends it with a message"
    with scenarios {
  on_machine(() => {
    write_demo()
    expect run_command("story.json story.json")
      == CommandResult { exit_code: 1, stderr: "meter: \"story.json\": it isn't a folder\n" }

    folder_as_map = run_command("languages languages")
    expect folder_as_map.exit_code == 1 and folder_as_map.stderr.starts_with(`meter: "languages": `)
  })
}
