// The cheapest way from the start to every scene. A scene costs the lines that it has to do.
import ./routes { Routes }

// A scene's way is that of the scene before it, `from`, and then one more choice.
pub data Way { from: Size?, choices: Size, cost: Size, steps: Size }

// Returns the way to each scene that has one. Ties go to the way with fewer choices, and then to
// the one that takes the earlier choice where they part.
pub fn find_cheapest(routes: Routes, to_do: [Size]) -> List<Way?> {
  require to_do.size == routes.exits.size

  // Once the least costs are known, a breadth-first search of the choices that keep to them comes
  // to each scene first by the way that wins the tie.
  cost_before = routes.least_costs(scene => u32(to_do[scene]))
  var ways = List<Way?>.filled(to_do.size, none), found: List<Size> = [routes.start], done: Size = 0
  opening = to_do[routes.start]
  ways[routes.start] = Way { from: none, choices: 0, cost: opening, steps: min(opening, 1) }
  while done < found.size {
    here = found[done]
    way = ways[here] else panic("a scene is found with its way")
    for target in routes.exits[here] {
      if ways[target] is none and cost_before[target] == way.cost {
        ways[target] = Way {
          from: here,
          choices: way.choices + 1,
          cost: way.cost + to_do[target],
          steps: way.steps + min(to_do[target], 1),
        }

        found.push(target)
      }
    }

    done += 1
  }

  ways
}

// Returns the scenes on the way to this one, from the start. It's empty if there's no way.
pub fn route_to(ways: [Way?], scene: Size) -> List<Size> {
  last = ways[scene] else return []
  var route = List.filled(last.choices + 1, scene)
  for at in reverse 0..last.choices {
    route[at] = ways[route[at + 1]]?.from else panic("only the opening has no scene before it")
  }

  route
}
