// Makes sheets and their files, for the tests of several modules.
import ./figures { Figures }
import ./marks { marked }
import ./sheets { Sheet }
import ./story { Story }
import ./translation { Translation }

// Returns the sheet for the ending at this position in the list.
pub fn sheet_from(map: Str, translation: Str, at: Size = 0) -> Sheet {
  figures = Figures.of(Story.parse(map), Translation.parse(translation))
  Sheet.of("fr", false, figures, figures.endings[at])
}

pub fn file_for(sheet: Sheet) -> Text { marked(sheet).into_text() else panic("a sheet is UTF-8") }

// Returns a file's text without the empty row and the mark, or none if it doesn't end with those.
pub fn without_mark(contents: Str) -> Text? {
  (above, last_row) = (try contents.strip_suffix("\n")).cut_last('\n')
  if last_row?.starts_with("Meter's mark: ") == true and above.ends_with("\n") {
    above
  } else {
    none
  }
}
