// Why a scene's cheapest way says how many lines it takes to make the scene playable.
part of ways

// Whichever scenes are finished to make the goal playable, they take as many lines as its way does.
pub proof fn no_effort_is_less(ways: [Way?], routes: Routes, to_do: [Size], goal: Size) {
  require are_cheapest(ways, routes, to_do), goal < ways.size
  claim every effort: Effort {
    if routes.can_play(goal, effort.is_finished) {
      ways[goal] is some(way) and way.cost <= effort.lines(to_do)
    }
  } by {
    prove every walk: Walk {
      if routes.is_walk(walk.scenes, routes.start, goal, effort.is_finished) {
        ways[goal] is some(way) and way.cost <= effort.lines(to_do)
      }
    } by {
      no_walk_is_cheaper(ways, routes, to_do, walk.scenes, goal, effort)
    }
  }
}

// A walk may come to a scene twice, but the scene only has to be finished once.
proof fn no_walk_is_cheaper(
  ways: [Way?],
  routes: Routes,
  to_do: [Size],
  walk: [Size],
  goal: Size,
  effort: Effort,
) {
  require are_cheapest(ways, routes, to_do), goal < ways.size
  require routes.is_walk(walk, routes.start, goal, effort.is_finished)
  require effort.is_finished.get(routes.start) == true
  claim ways[goal] is some(way) and way.cost <= effort.lines(to_do)
  decreases walk.size

  before = walk[..walk.size - 1]
  if before.find(goal) is some(first) {
    no_walk_is_cheaper(ways, routes, to_do, walk[..first + 1], goal, effort)
  } else {
    less = Effort { is_finished: effort.is_finished.with_item_at(goal, false) }
    one_scene_less(effort, less, to_do, goal)
    if before.last() is some(last) { no_walk_is_cheaper(ways, routes, to_do, before, last, less) }
  }
}

proof fn one_scene_less(effort: Effort, less: Effort, to_do: [Size], scene: Size) {
  require scene < to_do.size, effort.is_finished.get(scene) == true
  require less.is_finished == effort.is_finished.with_item_at(scene, false)
  claim effort.lines(to_do) == less.lines(to_do) + to_do[scene], less.lines(to_do) >= 0

  sum_differs_at(
    range_list(0, to_do.size),
    scene,
    other => if effort.is_finished.get(other) == true { to_do.get(other) else 0 } else { 0 },
    other => if less.is_finished.get(other) == true { to_do.get(other) else 0 } else { 0 },
  )
}

// A scene's way costs nothing exactly when the scene is playable.
pub proof fn free_means_playable(
  ways: [Way?],
  routes: Routes,
  to_do: [Size],
  is_finished: [Bool],
  goal: Size,
) {
  require are_cheapest(ways, routes, to_do), goal < ways.size, is_finished.size == to_do.size
  require every scene, lines in to_do { is_finished[scene] == (lines == 0) }
  claim (ways[goal]?.cost == 0) == routes.can_play(goal, is_finished)
  decreases ways[goal]?.choices else 0

  no_effort_is_less(ways, routes, to_do, goal)
  if ways[goal] is some(way) and way.cost == 0 {
    if way.from is some(from) {
      free_means_playable(ways, routes, to_do, is_finished, from)
      walk_extends(routes, routes.start, from, goal, is_finished)
    } else {
      walk_starts(routes, goal, is_finished)
    }
  }
}
