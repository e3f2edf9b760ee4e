// meter MAP
//
// Shows how far a player can get in each translation of a branching story.
import cli
import io
import screen_io { ScreenIo }
import terminal
import extra/term_ui as ui
import ./story { Story }
import ./view

// Shows how far a player can get in each translation.
data Options {
  map: cli.File,  // the developer's map of scenes and choices
}

Options is cli.Cli { map as "MAP" }

// How long the program has to finish after a signal such as SIGTERM.
const time_to_stop = 5s

// Takes over the terminal, runs the view until it ends, and then puts the terminal back.
fn run_on_screen(story: Story) -> ui.Ending {
  (ending, received) = terminal.full_screen(time_to_stop, screen => with ScreenIo = screen.io() {
    ui.run_without_undo((edit provider) => with ui.View = edit provider { view.show(story) })
  })

  // If a signal stopped the program, it exits by that signal once main has returned.
  if received is some(signal) { Signals.exit_with_signal(signal) }
  ending
}

fn main() -> u8 {
  options = cli.read<Options>("meter") catch e { return cli.report(e) }
  bytes = io.read(options.map.path()) catch e { return io.report(1, "meter: {e}") }
  story = Story.parse(bytes) catch e { return io.report(1, "meter: {e.message}") }
  ending = run_on_screen(story) catch e {
    return io.report(1, "meter: can't use the terminal: {e}")
  }

  match ending {
    :quit => 0
    :interrupted => 130  // as a shell reports Ctrl-C
  }
}
