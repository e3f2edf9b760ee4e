// Which language, scene and ending the user has selected. The panels and `w` all ask here.
import ./board { Board }
import ./endings { Ending }
import ./ranking { Gap }

// It goes by names, since a save can move things up and down their lists. While a name is none,
// the selection follows the top of its list.
pub type Selection { language: Text? = none, scene: Text? = none, ending: Text? = none }

pub fn Selection.new() -> Selection { Selection {} }

// Returns none if the board has no languages.
pub fn Selection.language_on(self, board: Board) -> Text? {
  if @language is some(name) and board.languages.has(name) { return name }
  board.language_names().first()
}

// Each of these two returns a position in the list.
pub fn Selection.gap_among(self, ranked: [Gap]) -> Size {
  ranked.find_where(gap => gap.name == @scene) else 0
}

pub fn Selection.ending_among(self, listed: [Ending]) -> Size {
  listed.find_where(ending => ending.name == @ending) else 0
}

// Another language has other gaps, so it starts at its best one. It has the same endings.
pub fn Selection.choose_language(edit self, name: Str) {
  if @language != name { @scene = none }
  @language = name
}

// A move to the top goes back to following the best gap.
pub fn Selection.choose_gap(edit self, ranked: [Gap], at: Size) {
  @scene = if at == 0 { none } else { ranked[at].name }
}

pub fn Selection.choose_ending(edit self, ending: Ending) { @ending = ending.name }

// A save can finish the chosen scene, or take the chosen ending away, while its list is empty or
// out of sight. So this is done before anything is drawn, and not by the lists.
pub fn Selection.forget_what_is_gone(edit self, board: Board) {
  @forget_finished_scene(board)
  @forget_lost_ending(board)
}

fn Selection.forget_finished_scene(edit self, board: Board) {
  (some(language), some(name)) = (@language, @scene) else return
  figures = board.languages.get(language)?.figures else return
  if not figures.gaps.any(gap => gap.name == name) { @scene = none }
}

fn Selection.forget_lost_ending(edit self, board: Board) {
  (some(story), some(name)) = (board.story, @ending) else return
  if not story.scenes.any(scene => scene.is_ending and scene.name == name) { @ending = none }
}
