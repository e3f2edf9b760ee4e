fn best_route(exits: List<List<Size>>, to_do: [Size], goal: Size) -> List<Size> {
  route_to(find_cheapest(Routes { start: 0, exits }, to_do), goal)
}

test "a way counts the lines and the unfinished scenes on it, the first and last included" {
  ways = find_cheapest(Routes { start: 1, exits: [[2], [0], [1], [1]] }, [0, 2, 3, 1])
  expect ways[1] == Way { from: none, choices: 0, cost: 2, steps: 1 }
  expect ways[2] == Way { from: 0, choices: 2, cost: 5, steps: 2 }
  expect route_to(ways, 2) == [1, 0, 2] and route_to(ways, 1) == [1]
  expect ways[3] is none and route_to(ways, 3) == []
}

test "the cheaper way wins however long it is, and then the shorter" {
  exits: List<List<Size>> = [[1, 3], [2], [4], [4], []]
  expect best_route(exits, [0, 1, 1, 3, 0], 4) == [0, 1, 2, 4]
  expect best_route(exits, [0, 1, 1, 2, 0], 4) == [0, 3, 4]
}

test "the earlier choice wins where the ways first part, whichever is cheaper halfway" {
  to_do: List<Size> = each([0, 2, 0, 0, 2, 0], [0, 0, 2, 2, 0, 0], [0, 0, 0, 0, 0, 0])
  expect best_route([[1, 2], [3], [4], [5], [5], []], to_do, 5) == [0, 1, 3, 5]
  expect best_route([[2, 1], [3], [4], [5], [5], []], to_do, 5) == [0, 2, 4, 5]
}

test "loops that cost nothing, and repeated choices, are never taken" {
  expect best_route([[0, 1, 1], [0, 1, 2], [1, 3], []], [0, 0, 0, 1], 3) == [0, 1, 2, 3]
}

// Each scene leads to some of the next layer's, so many ways are equally long and equally cheap.
type Below3 = Int where 0 <= it < 3
data Layer { to_do: [Below3; 3], exits: [[Below3; 2]; 3] }

test "of all the ways through layers of scenes, it's the first of the cheapest" (
  layers: [Layer; 5],
) {
  var exits = List<List<Size>>(), to_do = List<Size>()
  for depth, layer in layers {
    for at in 0..3 {
      exits.push(layer.exits[at].map(exit => Size(3 * (depth + 1) + exit)))
      to_do.push(layer.to_do[at])
    }
  }

  // These stay in the order of their choices.
  var all: List<List<Size>> = [[0]]
  for _ in layers {
    all = all.flat_map(route => exits[route[route.size - 1]].map(next => route + [next]))
  }

  exits.grow_by(3, [])
  to_do.grow_by(3, 0)
  for goal in 15..18 {
    ending_here = all.filter(route => route.last() == goal)
    least = ending_here.map(route => route.sum(scene => to_do[scene])).min()
    first = ending_here.first_where(route => route.sum(scene => to_do[scene]) == least)
    expect best_route(exits, to_do, goal) == (first else [])
  }
}

test "the check finds a way that's dearer than it need be, and a scene that was missed" {
  routes = Routes { start: 0, exits: [[1, 2], [2], []] }
  to_do: List<Size> = [0, 1, 0]
  var ways = find_cheapest(routes, to_do)
  expect is_no_shortcut(0, ways, routes, to_do)
  ways[2] = each(none, Way { from: 1, choices: 2, cost: 1, steps: 1 })
  expect not is_no_shortcut(0, ways, routes, to_do)
}
