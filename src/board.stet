// The last good copy of each file, and the figures that follow from them.
import ./figures { Figures }
import ./json_file { Problem }
import ./story { Story }
import ./tallies { Tally }
import ./translation { Translation }

// What came of reading a file.
pub type Reading<T: Owned> = good(Frozen<T>) | bad(Problem)

pub data Language {
  translation: Frozen<Translation>? = none,
  // This is none until both the map and the translation have been read.
  figures: Frozen<Figures>? = none,
  // Why the latest reading of the file was bad.
  problem: Problem? = none,
  // The count of lines after each save that changed it, oldest first.
  history: List<Tally> = [],
}

// The large parts are frozen, so that the screen can be handed a copy cheaply.
pub type Board {
  pub readonly story: Frozen<Story>? = none,
  pub readonly story_problem: Problem? = none,
  // Why the folder can't be listed, so that a new language wouldn't be noticed.
  pub readonly folder_problem: Problem? = none,
  pub readonly languages: Map<Text, Language> = Map(),
}
  // The figures are always those of the last good map and the last good translation.
  claim every _, language in @languages {
    language.figures == measure(@story, language.translation)
  }

pub fn Board.new() -> Board { Board {} }

// They're in the order that the screen lists them.
pub fn Board.language_names(self) -> List<Text> { @languages.keys().sorted() }

// A language's figures are old while its own file or the map can't be read.
pub fn Board.is_old(self, language: Language) -> Bool {
  claim result == not (language.problem is none and @story_problem is none)

  language.problem is not none or @story_problem is not none
}

pub fn Board.update_story(edit self, take reading: Reading<Story>) {
  claim match reading {
    :good(story) => identical(@story, story)
      and @story_problem is none
      and every _, language in @languages { @is_old(language) == (language.problem is not none) }
    :bad(problem) => @story_problem == problem
      and identical(@story, old @story)
      and identical(@languages, old @languages)
      and every _, language in @languages { @is_old(language) }
  }

  // A new map doesn't add or lose a translation, or make an old one look fresh.
  claim @languages.size == (old @languages).size
  claim every name, was in old @languages {
    @languages.get(name) is some(now)
      and identical(now.translation, was.translation)
      and now.problem == was.problem
  }

  match reading {
    :good(story) => {
      @story = story
      @story_problem = none
      for _, edit language in @languages { language.refresh(@story) }
    }
    :bad(problem) => @story_problem = problem
  }
}

pub fn Board.update_language(edit self, name: Str, take reading: Reading<Translation>) {
  claim @languages.get(name) is some(now) and match reading {
    :good(translation) => identical(now.translation, translation)
      and now.problem is none
      and @is_old(now) == (@story_problem is not none)
    :bad(problem) => now.problem == problem
      and @is_old(now)
      and if (old @languages).get(name) is some(was) {
        identical(now.translation, was.translation)
          and now.figures == was.figures
          and now.history == was.history
      } else {
        now.figures is none
      }
  }

  // One translator's file never affects another's figures.
  claim @differs_only_in(name, old self)

  edit language = @languages.get_or_insert(name, Language {})
  match reading {
    :good(translation) => {
      language.translation = translation
      language.problem = none
      language.refresh(@story)
    }
    :bad(problem) => language.problem = problem
  }
}

pub fn Board.set_folder_problem(edit self, take problem: Problem?) {
  claim @folder_problem == problem and @story_problem == old @story_problem
  claim identical(@story, old @story) and identical(@languages, old @languages)

  @folder_problem = problem
}

pub fn Board.forget_language(edit self, name: Str) {
  claim not @languages.has(name)

  // The other languages stay as they were, and are just as old or as fresh.
  claim @differs_only_in(name, old self)

  @languages.swap_remove(name)
}

spec fn Board.differs_only_in(self, name: Str, before: Board) -> Bool {
  identical(@story, before.story) and @story_problem == before.story_problem and every other: Text {
    if other != name {
      identical(@languages.get(other), before.languages.get(other))
    }
  }
}

fn Language.refresh(edit self, story: Frozen<Story>?) {
  @figures = measure(story, @translation)
  if @figures is some(figures) and @history.last() != figures.lines { @history.push(figures.lines) }
}

fn measure(story: Frozen<Story>?, translation: Frozen<Translation>?) -> Frozen<Figures>? {
  // The board's claim calls this too, so it needs one of its own.
  claim match (story, translation) {
    (some(map), some(texts)) => result == Frozen.of(Figures.of(map, texts))
    else => result is none
  }

  Frozen.of(Figures.of(try story, try translation))
}
