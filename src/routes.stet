// Where a story's choices lead. Scenes are just numbers here.

// `exits[scene]` lists the scenes that its choices lead to.
pub data Routes { start: Size, exits: List<List<Size>> }
  where start < exits.size,
    every targets in exits {
      every target in targets { target < exits.size }
    }
