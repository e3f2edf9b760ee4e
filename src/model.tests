// A slow model of a story and one translation of it, written from SPEC.md and NOTES.md. It tries
// every way through the story, and calls nothing of the code's.
pub type Place = Int where 0 <= it < 7
pub type LineState = done | copied | absent | blank | misspelled_id | lost_name | extra_name
pub data ModelScene { lines: List<LineState>, is_all_done: Bool, exits: [Place?; 3] }
pub data Model { scenes: [ModelScene; 7], start: Place, named_endings: [Bool; 7]? }

pub data ModelGap {
  name: Text,
  line_ids: List<Text>,
  is_in_the_way: Bool,
  distance: Int?,
  opens_lines: Int,
  opens_scenes: Int,
}

const places: List<Int> = [0, 1, 2, 3, 4, 5, 6]

fn Model.states(self, place: Int) -> List<LineState> {
  scene = @scenes[place]
  scene.lines.first_items(3).map(state => if scene.is_all_done { LineState.done } else { state })
}

pub fn Model.map_file(self) -> Text {
  entries = places.map(place => {
    lines = List.filled_by(@states(place).size, at => "\"{place}.{at}\"" + `: "Hi {name}"`)
    choices = @scenes[place].exits.filter_map(exit => "\{\"to\": \"s{try exit}\"}")
    "\"s{place}\": \{\"lines\": \{{lines.join(",")}}, \"choices\": [{choices.join(",")}]}"
  })

  // The list is backward, since its order mustn't matter.
  names = @endings().reversed().map(place => "\"s{place}\"")
  endings = if @named_endings is none { "" } else { "\"endings\": [{names.join(",")}], " }
  "\{\"start\": \"s{@start}\", {endings}\"scenes\": \{{entries.join(",")}}}"
}

pub fn Model.translation_file(self) -> Text {
  var texts = List<Text>()
  for place in places {
    for at, state in @states(place) {
      id = "\"{place}.{at}\""
      match state {
        :done => texts.push(id + `: "{name}, salut"`)
        :copied => texts.push(id + `: "Hi {name}"`)
        :absent => {}
        :blank => texts.push(id + `: " "`)
        :misspelled_id => texts.push(id.replace(".", ",") + `: "{name}, salut"`)
        :lost_name => texts.push(id + `: "Salut"`)
        :extra_name => texts.push(id + `: "{name} {n}"`)
      }
    }
  }

  "\{{texts.join(",")}}"
}

fn Model.ids_in(self, place: Int, is_wanted: fn(LineState) -> Bool) -> List<Text> {
  var ids = List<Text>()
  for at, state in @states(place) {
    if is_wanted(state) { ids.push("{place}.{at}") }
  }

  ids
}

pub fn Model.count_lines(self, states: [LineState]) -> Int {
  places.sum(place => @states(place).count(state => states.has(state)))
}

pub fn Model.unknown_ids(self) -> List<Text> {
  ids = places.flat_map(place => @ids_in(place, state => state == :misspelled_id))
  ids.map(id => id.replace(".", ","))
}

fn Model.to_do(self, place: Int) -> List<Text> {
  @ids_in(place, state => state is not :done | :copied)
}

fn Model.done_lines(self, place: Int) -> Int { @states(place).size - @to_do(place).size }

fn Model.finished(self) -> List<Int> { places.filter(place => @to_do(place).is_empty()) }

// Returns `way`, and each way that goes on from it without visiting a scene twice.
fn Model.ways_from(self, way: [Int]) -> List<List<Int>> {
  var ways: List<List<Int>> = [copy way]
  for next in places {
    if @scenes[way[way.size - 1]].exits.any(exit => exit == next) and not way.has(next) {
      ways += @ways_from(way + [next])
    }
  }

  ways
}

fn Model.ways_to(self, goal: Int) -> List<List<Int>> {
  @ways_from([@start]).filter(way => way.last() == goal)
}

fn Model.playable(self, finished: [Int]) -> List<Int> {
  places.filter(goal => @ways_to(goal).any(way => way.all(place => finished.has(place))))
}

fn Model.distance(self, goal: Int) -> Int? { @ways_to(goal).map(way => way.size - 1).min() }

// These return the numbers that are playable, that are finished, and in all.
pub fn Model.scene_counts(self) -> (Int, Int, Int) {
  (@playable(@finished()).size, @finished().size, places.size)
}

pub fn Model.line_counts(self, among: [Int] = places) -> (Int, Int, Int) {
  playable = @playable(@finished()).filter(place => among.has(place))
  (
    playable.sum(place => @states(place).size),
    among.sum(place => @done_lines(place)),
    among.sum(place => @states(place).size),
  )
}

pub fn Model.counts_by_distance(self) -> List<(Int, Int, Int)> {
  rings = places.map(choices => places.filter(place => @distance(place) == choices))
  rings.filter(ring => not ring.is_empty()).map(ring => @line_counts(ring))
}

// Returns the fewest choices after which a player first meets an unfinished line, and the scenes
// where that can happen.
pub fn Model.nearest_gaps(self) -> (Int, List<Text>)? {
  finished = @finished()
  stopped = @ways_from([@start]).filter(way => {
    way.find_where(place => not finished.has(place)) == way.size - 1
  })

  choices = try stopped.map(way => way.size - 1).min()
  (choices, stopped.filter(way => way.size - 1 == choices).map(way => "s{way[choices]}"))
}

fn Model.gap(self, place: Int) -> ModelGap {
  before = @playable(@finished())
  opened = @playable(@finished() + [place]).filter(other => not before.has(other))
  ModelGap {
    name: "s{place}",
    line_ids: @to_do(place),
    is_in_the_way: opened.has(place),
    distance: @distance(place),
    opens_lines: opened.sum(other => @done_lines(other)),
    opens_scenes: opened.count(other => other != place),
  }
}

fn ModelGap.beats(self, other: ModelGap) -> Bool {
  if @opens_lines != other.opens_lines { return @opens_lines > other.opens_lines }
  if @is_in_the_way != other.is_in_the_way { return @is_in_the_way }
  if @distance != other.distance {
    return (@distance else places.size) < (other.distance else places.size)
  }

  if @line_ids.size != other.line_ids.size { return @line_ids.size < other.line_ids.size }
  @name < other.name
}

pub fn Model.ranking(self) -> List<ModelGap> {
  gaps = places.filter(place => not @finished().has(place)).map(place => @gap(place))
  gaps.sorted_by(gap => gaps.count(other => other.beats(gap)))
}

fn Model.endings(self) -> List<Int> {
  named = @named_endings
    else return places.filter(place => @scenes[place].exits.all(exit => exit is none))
  places.filter(place => named[place])
}

fn Model.cost(self, scenes: [Int]) -> Int { scenes.sum(place => @to_do(place).size) }

// Returns which choice the way takes in each scene.
fn Model.choices_on(self, way: [Int]) -> List<Int> {
  List.filled_by(way.size - 1, at => {
    @scenes[way[at]].exits.find_where(exit => exit == way[at + 1]) else panic("it isn't a way")
  })
}

fn Model.best_way(self, goal: Int) -> List<Int>? {
  @ways_to(goal).min_by(way => (@cost(way), way.size, @choices_on(way)))
}

// `cost` is none if there's no way in.
pub data ModelEnding { name: Text, is_playable: Bool, cost: Int?, steps: List<ModelStep> }
pub data ModelStep { name: Text, line_ids: List<Text>, opens_lines: Int }

fn Model.ending(self, place: Int) -> ModelEnding {
  way = @best_way(place)
  var finished = @finished(), steps = List<ModelStep>()
  for scene in way else [] {
    if finished.has(scene) { continue }
    before = @playable(finished)
    finished.push(scene)
    opened = @playable(finished).filter(other => not before.has(other))
    opens_lines = opened.sum(other => @done_lines(other))
    steps.push(ModelStep { name: "s{scene}", line_ids: @to_do(scene), opens_lines })
  }

  is_playable = @playable(@finished()).has(place)
  ModelEnding { name: "s{place}", is_playable, cost: way.map(scenes => @cost(scenes)), steps }
}

pub fn Model.list_of_endings(self) -> List<ModelEnding> {
  all = @endings().map(place => @ending(place))
  all.filter(ending => not ending.steps.is_empty()).sorted_by(ending => ending.cost else 0)
    + all.filter(ending => ending.is_playable)
    + all.filter(ending => ending.cost is none)
}

// Returns the French work sheet for an ending that has steps.
pub fn Model.sheet(self, ending: ModelEnding) -> Text {
  cost = ending.cost else panic("there's no way in")
  var text = "fr: plan for {ending.name}, {cost.with_noun("line", "lines")} to do\n"
  for before, step in ending.steps {
    to_do = step.line_ids.size.with_noun("line", "lines")
    text.add("\n{before + 1}. {step.name}: {to_do} to do, opens {step.opens_lines}\n")
    for id in step.line_ids {
      text.add(
        id + match @states(id[0] - '0')[id[2] - '0'] {
          :lost_name => ": missing \{name}\n  Hi \{name}\n  → Salut\n"
          :extra_name => ": extra \{n}\n  Hi \{name}\n  → \{name} \{n}\n"
          else => ": not translated\n  Hi \{name}\n"
        }
      )
    }
  }

  text
}
