test "nothing is playable while the opening is unfinished" {
  routes = Routes { start: 1, exits: [[], [0, 2], []] }
  expect routes.playable([true, false, true]) == []
}

test "a finished scene behind an unfinished one isn't playable, unless there's a way round" {
  is_finished = [true, false, true, true]
  expect Routes { start: 0, exits: [[1], [2], [3], []] }.playable(is_finished) == [0]
  expect Routes { start: 0, exits: [[1, 3], [2], [], [2]] }.playable(is_finished) == [0, 3, 2]
}

test "loops and repeated choices count a scene once, and choices only lead one way" {
  routes = Routes { start: 0, exits: [[0, 1, 1], [0], [0]] }
  expect routes.playable([true, true, true]) == [0, 1]
}

test "exploring starts from a scene whether or not it's open" {
  routes = Routes { start: 0, exits: [[1], [2], [1, 3], []] }
  expect routes.explore(1, [true, false, true, false]) == [1, 2]
}

test "a scene's distance is that of the shortest way to it" {
  routes = Routes { start: 1, exits: [[1], [2, 3], [3], [4, 1], []] }
  expect routes.distances() == [none, 0, 1, 1, 2]
}

test "a search that closes what it finds leaves the rest for the next" {
  routes = Routes { start: 0, exits: [[1, 2], [0], [1, 3], []] }
  var is_open: List<Bool> = [false, true, false, true]
  expect routes.explore_and_close(0, edit is_open) == [0, 1]
  expect routes.explore_and_close(2, edit is_open) == [2, 3]
}
