// What `w` does, and what it says about it.
import extra/tui { Style }
import ./board { Board }
import ./looks { alarm, bold, warning }
import ./selection { Selection }
import ./sheet_writer { Outcome }
import ./sheets { Sheet }

pub data Notice { text: Text, style: Style = warning }

// Has the selected plan's sheet written, if there's a plan with steps.
pub fn press(
  board: Board,
  selection: Selection,
  shows_endings: Bool,
  write: fn(Sheet) -> Outcome,
) -> Notice {
  if not shows_endings { return no_sheet("press e first, and choose an ending") }
  name = selection.language_on(board) else return no_sheet("there are no translations yet")
  language = board.languages[name]
  figures = language.figures else return no_sheet("{name} has no figures yet")

  ending = figures.endings.get(selection.ending_among(figures.endings))
    else return no_sheet("the map has no endings")

  match ending.outlook {
    :playable => no_sheet("{ending.name} is playable, so there's nothing to do")
    :no_way_in => no_sheet("no way leads to {ending.name} from the start")
    :work(_, _) => {
      sheet = Sheet.of(name, board.is_old(language), figures, ending)
      report(write(sheet), sheet.file_name())
    }
  }
}

fn no_sheet(reason: Str) -> Notice { Notice { text: "No sheet was written: {reason}." } }

// The reason comes before the name, which may be too long to show.
fn report(outcome: Outcome, file_name: Str) -> Notice {
  match outcome {
    :written => Notice { text: "Wrote {file_name}", style: bold }
    :in_the_way(obstacle) => {
      harm = match obstacle {
        :someones_work => "might replace someone's work"
        :another_plan => "would replace another plan's sheet"
      }

      no_sheet("it {harm}. Move {file_name} away, and press w again")
    }
    :failed(reason) => Notice {
      text: "The sheet couldn't be written: {reason} ({file_name})",
      style: alarm,
    }
  }
}
