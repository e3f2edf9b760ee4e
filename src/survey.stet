// Sets a translation beside the story, to find which lines are unfinished and which scenes can be
// played.
import ./markup { PlaceholderStyle }
import ./story { Line, Scene, Story }
import ./translation { Flaw, Translation, find_flaw }

pub data UnfinishedLine { id: Text, original: Text, translated: Text, flaw: Flaw }

// `unfinished` and `is_finished` have an item for each scene.
pub data Survey {
  unfinished: List<List<UnfinishedLine>>,
  is_finished: List<Bool>,
  playable: List<Size>,
}

pub fn Survey.of(story: Story, translation: Translation) -> Survey {
  claim result.fits(story)
  claim result.is_finished == finished_flags(story, translation)
  claim result.playable.all_distinct(number => number)
  claim every number, scene in story.scenes {
    lists_unfinished(result.unfinished[number], scene, translation, story.style)
      and result.unfinished[number].size
        == scene.lines.size - count_finished(scene, translation, story.style)
  }

  // A player who keeps to the playable scenes never meets an unfinished line.
  claim every number in result.playable {
    is_scene_finished(story.scenes[number], translation, story.style)
  }

  unfinished = story.scenes.map(scene => unfinished_lines(scene, translation, story.style))
  is_finished = unfinished.map(lines => lines.is_empty())
  playable = story.routes.playable(is_finished)
  Survey { unfinished, is_finished, playable }
}

// The survey's parts agree with each other, and with the story.
pub spec fn Survey.fits(self, story: Story) -> Bool {
  @unfinished.size == @is_finished.size == story.scenes.size
    and (every number, lines in @unfinished {
      @is_finished[number] == lines.is_empty() and lines.size <= story.scenes[number].lines.size
    })
    and (every number in @playable { number < story.scenes.size })
    and every number: Size {
      @playable.has(number) == story.routes.can_play(number, @is_finished)
    }
}

// How many lines are finished in each scene.
pub spec fn Survey.finished_counts(self, story: Story) -> [Int] {
  story.numbers().map(number => story.size_of(number) - (@unfinished.get(number)?.size else 0))
}

pub spec fn flaw_in(line: Line, translation: Translation, style: PlaceholderStyle) -> Flaw? {
  find_flaw(line.original, translation.text_of(line.id), style)
}

pub spec fn is_scene_finished(
  scene: Scene,
  translation: Translation,
  style: PlaceholderStyle,
) -> Bool {
  every line in scene.lines { flaw_in(line, translation, style) is none }
}

pub spec fn count_finished(scene: Scene, translation: Translation, style: PlaceholderStyle) -> Int {
  scene.lines.count(line => flaw_in(line, translation, style) is none)
}

pub spec fn finished_in(story: Story, translation: Translation, number: Int) -> Int {
  if story.scenes.get(number) is some(scene) {
    count_finished(scene, translation, story.style)
  } else {
    0
  }
}

pub spec fn finished_in_each(story: Story, translation: Translation) -> [Int] {
  story.numbers().map(number => finished_in(story, translation, number))
}

pub spec fn finished_flags(story: Story, translation: Translation) -> [Bool] {
  story.scenes.map(scene => is_scene_finished(scene, translation, story.style))
}

pub spec fn is_playable(story: Story, translation: Translation, number: Int) -> Bool {
  story.routes.can_play(number, finished_flags(story, translation))
}

// The list has just the scene's unfinished lines, in order, each with its own texts and flaw.
pub spec fn lists_unfinished(
  list: [UnfinishedLine],
  scene: Scene,
  translation: Translation,
  style: PlaceholderStyle,
) -> Bool {
  flawed = scene.lines.filter(line => flaw_in(line, translation, style) is not none)
  list.size == flawed.size
    and every at, item in list { item.describes(flawed[at], translation, style) }
}

spec fn UnfinishedLine.describes(
  self,
  line: Line,
  translation: Translation,
  style: PlaceholderStyle,
) -> Bool {
  @id == line.id
    and @original == line.original
    and @translated == translation.text_of(line.id)
    and flaw_in(line, translation, style) == @flaw
}

fn unfinished_lines(
  scene: Scene,
  translation: Translation,
  style: PlaceholderStyle,
) -> List<UnfinishedLine> {
  claim result.is_empty() == is_scene_finished(scene, translation, style)
  claim result.size == scene.lines.size - count_finished(scene, translation, style)
  claim lists_unfinished(result, scene, translation, style)

  var unfinished = List<UnfinishedLine>()
  for line in scene.lines {
    translated = translation.text_of(line.id)
    if find_flaw(line.original, translated, style) is some(flaw) {
      unfinished.push(UnfinishedLine { id: line.id, original: line.original, translated, flaw })
    }
  }

  unfinished
}

// Returns a flag for each scene.
pub fn Survey.playable_flags(self) -> List<Bool> {
  claim result.size == @is_finished.size
  claim every scene, flag in result { flag == @playable.has(scene) }

  var flags = List.filled(@is_finished.size, false)
  for scene in @playable { flags[scene] = true }
  flags
}

// Marks the scenes that are finished, but can't be played yet.
pub fn Survey.waiting_flags(self) -> List<Bool> {
  claim result.size == @is_finished.size
  claim every scene, is_waiting in result {
    is_waiting == (@is_finished[scene] and not @playable.has(scene))
  }

  var flags = copy @is_finished
  for scene in @playable { flags[scene] = false }
  flags
}

pub fn Survey.finished_lines(self, story: Story, scene: Size) -> Size {
  story.scenes[scene].lines.size - @unfinished[scene].size
}
