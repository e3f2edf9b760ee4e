import ./samples { ferry, translation_without }

test "one choice's label in the opening keeps all the rest from being played" {
  figures = Figures.of(ferry(), translation_without(["q2"]))
  expect figures.lines == Tally { playable: 0, finished: 11, total: 12 }
  expect figures.scenes == Tally { playable: 0, finished: 6, total: 7 }
}

test "a lost placeholder blocks the way, as a missing line does" {
  figures = Figures.of(ferry(), translation_without([], [("f1", "Paga.")]))
  expect figures.lines == Tally { playable: 4, finished: 11, total: 12 }
  expect figures.scenes.playable == 3 and figures.damaged_lines == 1
  expect figures.by_distance.map(tally => (tally.playable, tally.finished, tally.total))
    == [(2, 2, 2), (1, 2, 3), (1, 3, 3), (0, 3, 3)]
}

test "a scene that nothing leads to is never playable" {
  figures = Figures.of(ferry(), translation_without([]))
  expect figures.lines == Tally { playable: 11, finished: 12, total: 12 }
}

test "a copied line is finished, a misspelled id is not, and both are pointed out" {
  figures = Figures.of(ferry(), translation_without(["c1"], [("m1", "Eels!"), ("cl", "Oscuro.")]))
  expect figures.lines.finished == 11 and figures.damaged_lines == 0
  expect figures.copied_lines == 1 and figures.unknown_ids == ["cl"]
}

// A slow model of the figures, written from the spec. It calls nothing of the code's.
type Place = Int where 0 <= it < 7
type LineState = done | absent | blank | lost_name | extra_name
data ModelScene { lines: List<LineState>, is_all_done: Bool, exits: [Place?; 3] }

fn ModelScene.states(self) -> List<LineState> {
  @lines.first_items(3).map(state => if @is_all_done { LineState.done } else { state })
}

fn ModelScene.done_lines(self) -> Int { @states().count(state => state == :done) }

// Tries every way through the story, turning back at a scene that isn't passable.
fn can_play(scenes: [ModelScene], passable: [Bool], path: [Int], goal: Int) -> Bool {
  here = path[path.size - 1]
  if not passable[here] { return false }
  here == goal or scenes[here].exits.any(exit => {
    exit is some(next) and not path.has(next) and can_play(scenes, passable, path + [next], goal)
  })
}

fn playable_in(scenes: [ModelScene], passable: [Bool], start: Int) -> List<Int> {
  List.filled_by(scenes.size, n => Int(n)).filter(goal => can_play(scenes, passable, [start], goal))
}

fn figures_from_files(scenes: [ModelScene], start: Int) -> Figures {
  var entries = List<Text>(), texts = List<Text>()
  for number, scene in scenes {
    var lines = List<Text>()
    for at, state in scene.states() {
      id = "\"{number}.{at}\""
      lines.push(id + `: "Hi {name}"`)
      match state {
        :done => texts.push(id + `: "{name}, salut"`)
        :absent => {}
        :blank => texts.push(id + `: " "`)
        :lost_name => texts.push(id + `: "Salut"`)
        :extra_name => texts.push(id + `: "{name} {n}"`)
      }
    }

    choices = scene.exits.filter_map(exit => "\{\"to\": \"s{try exit}\"}")
    entries.push(
      "\"s{number}\": \{\"lines\": \{{lines.join(",")}}, \"choices\": [{choices.join(",")}]}"
    )
  }

  story = Story.parse("\{\"start\": \"s{start}\", \"scenes\": \{{entries.join(",")}}}")
  Figures.of(story, Translation.parse("\{{texts.join(",")}}"))
}

test "the figures and the ranking agree with trying every way" (
  scenes: [ModelScene; 7],
  start: Place,
) {
  figures = figures_from_files(scenes, start)
  passable = scenes.map(scene => scene.done_lines() == scene.states().size)
  playable = playable_in(scenes, passable, start)
  expect figures.scenes
    == Tally { playable: playable.size, finished: passable.count(it => it), total: 7 }
  expect figures.lines == Tally {
    playable: playable.sum(number => scenes[number].done_lines()),
    finished: scenes.sum(scene => scene.done_lines()),
    total: scenes.sum(scene => scene.states().size),
  }

  unfinished = List.filled_by(7, n => n).filter(number => not passable[number])
  expect figures.jobs.map(job => job.scene).sorted() == unfinished
  for job in figures.jobs {
    var with_job_done = copy passable
    with_job_done[job.scene] = true
    opened = playable_in(scenes, with_job_done, start).filter(number => not playable.has(number))
    expect job.opens_lines == opened.sum(number => scenes[number].done_lines())
    expect job.opens_scenes == opened.count(number => number != job.scene)
    expect (job.standing == :in_the_way) == opened.has(job.scene)
    expect (job.standing == :cut_off) == not can_play(scenes, [true; 7], [start], job.scene)
  }
}
