// Lemmas about walks, and why one search from an unfinished scene finds all that it would open.
part of routes

pub proof fn walk_extends(routes: Routes, from: Size, last: Size, next: Size, is_open: [Bool]) {
  require routes.can_walk(from, last, is_open), routes.can_step(last, next, is_open)
  claim routes.can_walk(from, next, is_open)

  prove every walk: Walk {
    if routes.is_walk(walk.scenes, from, last, is_open) {
      routes.is_walk(Walk { scenes: walk.scenes + [next] }.scenes, from, next, is_open)
    }
  }
}

pub proof fn walk_starts(routes: Routes, from: Size, is_open: [Bool]) {
  claim routes.can_walk(from, from, is_open)

  prove routes.is_walk(Walk { scenes: [from] }.scenes, from, from, is_open)
}

proof fn walks_extend(routes: Routes, from: Size, is_open: [Bool]) {
  claim every last: Size {
    every next: Size {
      if routes.can_walk(from, last, is_open) and routes.can_step(last, next, is_open) {
        routes.can_walk(from, next, is_open)
      }
    }
  } by {
    walk_extends(routes, from, last, next, is_open)
  }
}

// If no step leaves a set of scenes, no walk does.
proof fn walk_stays(routes: Routes, from: Size, is_open: [Bool], is_inside: fn(Int) -> Bool) {
  require is_inside(from)
  require every here: Size {
    every next: Size {
      if is_inside(here) and routes.can_step(here, next, is_open) { is_inside(next) }
    }
  }

  claim every to: Size {
    if routes.can_walk(from, to, is_open) { is_inside(to) }
  }

  prove every to: Size {
    every walk: Walk {
      if routes.is_walk(walk.scenes, from, to, is_open) { is_inside(to) }
    }
  } by {
    if walk.scenes.find_where(scene => not is_inside(scene)) is some(first) {
      prove routes.can_step(walk.scenes[first - 1], walk.scenes[first], is_open)
    }
  }
}

pub proof fn gap_opens_what_waits(
  routes: Routes,
  gap: Size,
  is_finished: [Bool],
  is_waiting: [Bool],
) {
  require gap < routes.exits.size, routes.exits.size == is_finished.size
  require not is_finished[gap], routes.can_meet(gap, is_finished)
  require routes.marks_waiting(is_waiting, is_finished)
  claim every scene: Size {
    routes.would_open(gap, scene, is_finished) == routes.can_walk(gap, scene, is_waiting)
  }

  claim routes.would_open(gap, gap, is_finished)

  after = is_finished.with_item_at(gap, true)
  walk_starts(routes, gap, is_waiting)
  walks_extend(routes, routes.start, after)

  // What's playable now is finished, and would stay playable.
  if is_finished[routes.start] {
    walk_stays(
      routes,
      routes.start,
      is_finished,
      scene => scene != gap and routes.can_play(scene, after),
    )
  }

  // The search finds only what would open, and then all of it.
  walk_stays(routes, gap, is_waiting, scene => routes.would_open(gap, scene, is_finished))
  walk_stays(routes, routes.start, after, scene => {
    routes.can_play(scene, is_finished) or routes.can_walk(gap, scene, is_waiting)
  })
}

// Finishing a scene never makes another unplayable.
pub proof fn finishing_keeps_playable(routes: Routes, gap: Size, is_finished: [Bool]) {
  require gap < is_finished.size
  claim every scene: Size {
    if routes.can_play(scene, is_finished) {
      routes.can_play(scene, is_finished.with_item_at(gap, true))
    }
  }
}

pub proof fn unmet_gap_opens_nothing(routes: Routes, gap: Size, is_finished: [Bool]) {
  require gap < routes.exits.size, routes.exits.size == is_finished.size
  require not routes.can_meet(gap, is_finished)
  claim every scene: Size { not routes.would_open(gap, scene, is_finished) }

  if is_finished[routes.start] {
    walk_starts(routes, routes.start, is_finished)
    walks_extend(routes, routes.start, is_finished)
    after = is_finished.with_item_at(gap, true)
    walk_stays(routes, routes.start, after, scene => routes.can_play(scene, is_finished))
  }
}

pub proof fn met_and_finished_is_playable(routes: Routes, scene: Size, is_finished: [Bool]) {
  require routes.can_meet(scene, is_finished), is_finished.get(scene) == true
  claim routes.can_play(scene, is_finished)

  walk_starts(routes, routes.start, is_finished)
  walks_extend(routes, routes.start, is_finished)
}
