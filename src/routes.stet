// Where a story's choices lead. Scenes are just numbers here, and a gap is an unfinished one.
import graph { Network }

part routes_lemmas

// `exits[scene]` lists the scenes that its choices lead to.
pub data Routes { start: Size, exits: List<List<Size>> }
  where start < exits.size,
    every targets in exits {
      every target in targets { target < exits.size }
    }

// Returns the fewest choices that take a player from the start to each scene, if any do.
pub fn Routes.distances(self) -> List<Int?> { @least_costs(_ => 1) }

// Returns the least that it costs to get from the start to each scene, if a player can.
pub fn Routes.least_costs(self, cost_to_leave: fn(Size) -> u32) -> List<Int?> {
  var edges = List<(Int, Int)>(), costs = List<u32>()
  for scene, targets in @exits {
    for target in targets { edges.push((scene, target)) }
    costs.grow_by(targets.size, cost_to_leave(scene))
  }

  network = Network.from_edges(@exits.size, edges) else panic("a map can't hold 2^30 choices")
  paths = network.shortest_paths([@start], costs)
  List.filled_by(@exits.size, scene => paths.cost(scene))
}

// A series of scenes, each of which has a choice that leads to the next.
pub spec data Walk { scenes: List<Size> }

// The walk goes from `from` to `to`, and only enters scenes that are open.
pub spec fn Routes.is_walk(self, walk: [Size], from: Int, to: Int, is_open: [Bool]) -> Bool {
  walk.size > 0
    and walk[0] == from
    and walk[walk.size - 1] == to
    and every step in 1..walk.size { @can_step(walk[step - 1], walk[step], is_open) }
}

pub spec fn Routes.can_step(self, from: Int, to: Size, is_open: [Bool]) -> Bool {
  0 <= from < @exits.size and @exits[from].has(to) and to < is_open.size and is_open[to]
}

pub spec fn Routes.can_walk(self, from: Int, to: Int, is_open: [Bool]) -> Bool {
  any walk: Walk { @is_walk(walk.scenes, from, to, is_open) }
}

// A player can get to the scene from the start, and through it, by finished scenes alone.
pub spec fn Routes.can_play(self, scene: Int, is_finished: [Bool]) -> Bool {
  @start < is_finished.size and is_finished[@start] and @can_walk(@start, scene, is_finished)
}

// The scene isn't playable, but would be if `gap` alone were finished.
pub spec fn Routes.would_open(self, gap: Size, scene: Int, is_finished: [Bool]) -> Bool {
  gap < is_finished.size
    and @can_play(scene, is_finished.with_item_at(gap, true))
    and not @can_play(scene, is_finished)
}

// It's the opening, or a playable scene leads to it.
pub spec fn Routes.can_meet(self, gap: Size, is_finished: [Bool]) -> Bool {
  gap == @start
    or any scene in 0..@exits.size { @can_play(scene, is_finished) and @exits[scene].has(gap) }
}

// `is_waiting` marks the scenes that are finished, but can't be played yet.
pub spec fn Routes.marks_waiting(self, is_waiting: [Bool], is_finished: [Bool]) -> Bool {
  is_waiting.size == is_finished.size and every scene in 0..is_waiting.size {
    is_waiting[scene] == (is_finished[scene] and not @can_play(scene, is_finished))
  }
}

// Returns the scenes that a player can reach and get through without meeting an unfinished line.
pub fn Routes.playable(self, is_finished: [Bool]) -> List<Size> {
  require is_finished.size == @exits.size
  claim every scene: Size { result.has(scene) == @can_play(scene, is_finished) }

  // No playable scene has an unfinished line, and none is counted twice.
  claim every scene in result { scene < is_finished.size and is_finished[scene] }
  claim result.all_distinct(scene => scene)

  if is_finished[@start] { @explore(@start, is_finished) } else { [] }
}

// Returns `from`, and each scene that can be reached from it by entering only open ones.
pub fn Routes.explore(self, from: Size, is_open: [Bool]) -> List<Size> {
  require from < @exits.size, is_open.size == @exits.size
  claim every scene: Size { result.has(scene) == @can_walk(from, scene, is_open) }
  claim every scene in result { scene < is_open.size and (scene == from or is_open[scene]) }
  claim result.all_distinct(scene => scene)

  var is_left = copy is_open
  @explore_and_close(from, edit is_left)
}

// It also closes the scenes that it returns, so that a later search only takes time for what's new.
pub fn Routes.explore_and_close(self, from: Size, edit is_left: [Bool]) -> List<Size> {
  require from < @exits.size, is_left.size == @exits.size
  claim every scene: Size { result.has(scene) == @can_walk(from, scene, old is_left) }
  claim @is_partial_search(from, old is_left, result, is_left)

  spec is_open = is_left
  var found: List<Size> = [from], done: Size = 0
  is_left[from] = false
  prove @is_walk(Walk { scenes: [from] }.scenes, from, from, is_open)
  while done < found.size {
    invariant @is_partial_search(from, is_open, found, is_left)

    // So at the end no walk can leave `found`, and no scene has been missed.
    invariant every earlier in 0..done { @leads_only_to(found[earlier], found, is_open) }

    here = found[done]
    for tried, target in @exits[here] {
      invariant every exit in 0..tried { not is_left[@exits[here][exit]] }

      if is_left[target] {
        proof walk_extends(self, from, here, target, is_open)
        is_left[target] = false
        found.push(target)
      }
    }

    done += 1
  }

  found
}

// Each scene in `found` can be reached, and `is_left` marks the open ones that aren't there yet.
pub spec fn Routes.is_partial_search(
  self,
  from: Size,
  is_open: [Bool],
  found: [Size],
  is_left: [Bool],
) -> Bool {
  is_left.size == is_open.size
    and found.all_distinct(scene => scene)
    and (every scene in found {
      scene < is_open.size and (scene == from or is_open[scene]) and @can_walk(from, scene, is_open)
    })
    and every scene in 0..is_open.size {
      is_left[scene] == (is_open[scene] and not found.has(scene))
    }
}

spec fn Routes.leads_only_to(self, scene: Int, scenes: [Size], is_open: [Bool]) -> Bool {
  every target: Size {
    if @can_step(scene, target, is_open) { scenes.has(target) }
  }
}
