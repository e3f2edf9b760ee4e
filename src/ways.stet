// The cheapest way from the start to every scene. A scene costs the lines that it has to do.
import ./routes { Routes, Walk, walk_extends, walk_starts }

part ways_lemmas

// A scene's way is that of the scene before it, `from`, and then one more choice.
pub data Way { from: Size?, choices: Size, cost: Size, steps: Size }

// Some scenes that might be finished one day, with a flag for each scene.
pub spec data Effort { is_finished: List<Bool> }

// How many lines it would take to finish them.
pub spec fn Effort.lines(self, to_do: [Size]) -> Int {
  range_list(0, to_do.size).sum(scene => {
    if @is_finished.get(scene) == true { to_do.get(scene) else 0 } else { 0 }
  })
}

// The ways are real ones, and none can be bettered by a last choice. So none can be bettered at
// all, as `no_effort_is_less` shows.
pub spec fn are_cheapest(ways: [Way?], routes: Routes, to_do: [Size]) -> Bool {
  are_real(ways, routes, to_do)
    and every scene in 0..ways.size { is_no_shortcut(scene, ways, routes, to_do) }
}

spec fn are_real(ways: [Way?], routes: Routes, to_do: [Size]) -> Bool {
  ways.size == to_do.size == routes.exits.size
    and ways[routes.start] is some(opening)
    and opening.from is none
    and every scene, found in ways {
      if found is some(way) { way.leads_to(scene, ways, routes, to_do) }
    }
}

spec fn Way.leads_to(self, scene: Size, ways: [Way?], routes: Routes, to_do: [Size]) -> Bool {
  lines = to_do.get(scene) else return false
  own_step = if lines > 0 { 1 } else { 0 }
  from = @from
    else return scene == routes.start and @choices == 0 and @cost == lines and @steps == own_step
  ways.get(from) is some(some(before))
    and from < routes.exits.size
    and routes.exits[from].has(scene)
    and @choices == before.choices + 1
    and @cost == before.cost + lines
    and @steps == before.steps + own_step
}

// Returns the way to each scene that has one. Ties go to the way with fewer choices, and then to
// the one that takes the earlier choice where they part.
pub fn find_cheapest(routes: Routes, to_do: [Size]) -> List<Way?> {
  require to_do.size == routes.exits.size
  claim are_cheapest(result, routes, to_do)

  // Once the least costs are known, a breadth-first search of the choices that keep to them comes
  // to each scene first by the way that wins the tie.
  cost_before = routes.least_costs(scene => u32(to_do[scene]))
  var ways = List<Way?>.filled(to_do.size, none), found: List<Size> = [routes.start], done: Size = 0
  opening = to_do[routes.start]
  ways[routes.start] = Way { from: none, choices: 0, cost: opening, steps: min(opening, 1) }
  while done < found.size {
    here = found[done]
    way = ways[here] else panic("a scene is found with its way")
    for target in routes.exits[here] {
      invariant are_real(ways, routes, to_do), ways[here] == way

      if ways[target] is none and cost_before[target] == way.cost {
        ways[target] = Way {
          from: here,
          choices: way.choices + 1,
          cost: way.cost + to_do[target],
          steps: way.steps + min(to_do[target], 1),
        }

        found.push(target)
      }
    }

    done += 1
  }

  // The least costs come from a library, whose proof leaves out loops that cost nothing.
  for scene in 0..ways.size {
    if not is_no_shortcut(scene, ways, routes, to_do) { panic("the least costs were wrong") }
  }

  ways
}

// Wherever the scene leads has a way, and one that's no dearer than going through the scene.
fn is_no_shortcut(scene: Size, ways: [Way?], routes: Routes, to_do: [Size]) -> Bool {
  way = ways[scene] else return true
  routes.exits[scene].all(
    target => ways[target] is some(next) and next.cost - to_do[target] <= way.cost
  )
}

pub spec fn counts_choices(ways: [Way?]) -> Bool {
  every found in ways {
    if found is some(way) and way.from is some(from) {
      ways.get(from) is some(some(before)) and way.choices == before.choices + 1
    }
  }
}

// Returns the scenes on the way to this one, from the start. It's empty if there's no way.
pub fn route_to(ways: [Way?], scene: Size) -> List<Size> {
  claim match ways[scene] {
    some(way) => result.size == way.choices + 1 and result[way.choices] == scene
    none => result.is_empty()
  }

  claim every at in 1..result.size { ways[result[at]]?.from == result[at - 1] }
  claim if counts_choices(ways) {
    every at, each in result { ways.get(each) is some(some(way)) and way.choices == at }
  }

  last = ways[scene] else return []
  var route = List.filled(last.choices + 1, scene)
  for at in reverse 0..last.choices {
    invariant if counts_choices(ways) {
      every done in at..route.size {
        ways.get(route[done]) is some(some(way)) and way.choices == done
      }
    }

    route[at] = ways[route[at + 1]]?.from else panic("only the opening has no scene before it")
  }

  route
}
