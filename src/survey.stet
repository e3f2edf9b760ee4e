// Sets a translation beside the story, to find which lines are unfinished and which scenes can be
// played.
import ./story { Scene, Story }
import ./translation { Flaw, Translation, find_flaw }

pub data UnfinishedLine { id: Text, original: Text, translated: Text, flaw: Flaw }

// `unfinished` and `is_finished` have an item for each scene.
pub data Survey {
  unfinished: List<List<UnfinishedLine>>,
  is_finished: List<Bool>,
  playable: List<Size>,
}

pub fn Survey.of(story: Story, translation: Translation) -> Survey {
  claim result.unfinished.size == result.is_finished.size == story.scenes.size
  claim every number, scene in story.scenes {
    result.is_finished[number] == is_translated(scene, translation)
  }

  claim every number: Size {
    result.playable.has(number)
      == (result.is_finished[story.routes.start]
        and story.routes.can_walk(story.routes.start, number, result.is_finished))
  }

  // A player who keeps to the playable scenes never meets an unfinished line.
  claim every number in result.playable { is_translated(story.scenes[number], translation) }

  unfinished = story.scenes.map(scene => unfinished_lines(scene, translation))
  is_finished = unfinished.map(lines => lines.is_empty())
  playable = story.routes.playable(is_finished)
  Survey { unfinished, is_finished, playable }
}

spec fn is_translated(scene: Scene, translation: Translation) -> Bool {
  every line in scene.lines {
    find_flaw(line.original, translation.text_of(line.id)) is none
  }
}

fn unfinished_lines(scene: Scene, translation: Translation) -> List<UnfinishedLine> {
  claim result.is_empty() == is_translated(scene, translation)

  var unfinished = List<UnfinishedLine>()
  for line in scene.lines {
    translated = translation.text_of(line.id)
    if find_flaw(line.original, translated) is some(flaw) {
      unfinished.push(UnfinishedLine { id: line.id, original: line.original, translated, flaw })
    }
  }

  unfinished
}

// Returns a flag for each scene.
pub fn Survey.playable_flags(self) -> List<Bool> {
  var is_playable = List.filled(@is_finished.size, false)
  for scene in @playable { is_playable[scene] = true }
  is_playable
}

pub fn Survey.finished_lines(self, story: Story, scene: Size) -> Size {
  story.scenes[scene].lines.size - @unfinished[scene].size
}
