// The steps that would make a scene playable for the fewest lines, and what each of them opens up.
import ./counting { sum_of_members }
import ./routes {
  Routes, finishing_keeps_playable, gap_opens_what_waits, met_and_finished_is_playable,
}
import ./story { Story }
import ./survey { Survey }
import ./ways { Effort, Way, are_cheapest, find_cheapest, no_effort_is_less, route_to }

// `opens_lines` counts the finished lines that this step would make playable, once the steps before
// it are done.
pub data Step { scene: Size, to_do: Size, opens_lines: Size }

// Thousands of endings can each have thousands of steps. So this keeps just the way to each scene,
// and a plan is worked out when it's asked for, in one pass over the story.
pub type Planner {
  pub readonly routes: Routes,
  // These have an item for each scene.
  pub readonly to_do: List<Size>,
  pub readonly is_finished: List<Bool>,
  pub readonly finished_counts: List<Size>,
  pub readonly ways: List<Way?>,
  is_waiting: List<Bool>,
}
  claim @to_do.size == @is_finished.size == @finished_counts.size
  claim every scene, lines in @to_do { @is_finished.get(scene) == (lines == 0) }
  claim are_cheapest(@ways, @routes, @to_do)
  claim @routes.marks_waiting(@is_waiting, @is_finished)

// Which scenes would be finished once these steps were done.
pub spec fn Planner.after(self, steps: [Step]) -> [Bool] {
  claim result.size == @is_finished.size

  last = steps.last() else return @is_finished
  before = @after(steps[..steps.size - 1])
  if last.scene < before.size { before.with_item_at(last.scene, true) } else { before }
}

// The step is still to do after the earlier ones, and would then open what it says.
pub spec fn Planner.is_true_step(self, step: Step, earlier: [Step]) -> Bool {
  opaque
  is_finished = @after(earlier)
  scenes = range_list(0, is_finished.size)
  opened = scenes.filter(other => @routes.would_open(step.scene, other, is_finished))
  is_finished.get(step.scene) == false
    and @to_do.get(step.scene) == step.to_do
    and @routes.would_open(step.scene, step.scene, is_finished)
    and step.opens_lines == opened.sum(other => @finished_counts.get(other) else 0)
}

pub fn Planner.of(story: Story, survey: Survey) -> Planner {
  proved require survey.fits(story)
  claim result.routes == story.routes and result.is_finished == survey.is_finished
  claim every scene, lines in survey.unfinished {
    result.to_do[scene] == lines.size
      and result.finished_counts[scene] == story.size_of(scene) - lines.size
  }

  to_do: List<Size> = survey.unfinished.map(lines => lines.size)
  Planner {
    routes: story.routes,
    is_finished: survey.is_finished,
    finished_counts: List.filled_by(to_do.size, scene => survey.finished_lines(story, scene)),
    ways: find_cheapest(story.routes, to_do),
    is_waiting: survey.waiting_flags(),
    to_do,
  }
}

// Returns the unfinished scenes on the cheapest way to this one, in the order that they're played.
pub fn Planner.steps_to(self, goal: Size) -> List<Step> {
  require goal < @ways.size

  // Finishing the steps makes the goal playable, and they add up to the figures of its way.
  claim match @ways[goal] {
    some(way) => @routes.can_play(goal, @after(result)) and add_up_to(result, way)
    none => result.is_empty()
  }

  // No smaller number of lines would do, and none at all would if it has no way.
  claim every effort: Effort {
    if @routes.can_play(goal, effort.is_finished) {
      @ways[goal] is not none and result.sum(step => step.to_do) <= effort.lines(@to_do)
    }
  }

  claim every at, step in result { @is_true_step(step, result[..at]) }

  proof no_effort_is_less(@ways, @routes, @to_do, goal)
  route = route_to(@ways, goal)
  var steps = List<Step>(), is_waiting = copy @is_waiting
  steps.reserve(route.size)
  for passed, scene in route {
    // What a step opens is no longer waiting, so no line is counted twice.
    invariant @routes.marks_waiting(is_waiting, @after(steps))

    // The route is playable this far.
    invariant if passed == 0 {
      steps.is_empty()
    } else {
      @routes.can_play(route[passed - 1], @after(steps))
        and @ways[route[passed - 1]] is some(way)
        and add_up_to(steps, way)
    }

    // The scenes that are further on are as they were.
    invariant every other, found in @ways {
      if found is some(way) and way.choices >= passed {
        @after(steps)[other] == @is_finished[other]
      }
    }

    prove @routes.can_meet(scene, @after(steps))
    if @to_do[scene] == 0 {
      proof met_and_finished_is_playable(@routes, scene, @after(steps))
      continue
    }

    step = @take_step(scene, edit is_waiting, proof_only(steps))
    steps.push(step)
  }

  steps
}

pub spec fn add_up_to(steps: [Step], way: Way) -> Bool {
  steps.size == way.steps and steps.sum(step => step.to_do) == way.cost
}

// Counts what the scene opens after the `earlier` steps. Those scenes are then no longer waiting.
fn Planner.take_step(
  self,
  scene: Size,
  edit is_waiting: [Bool],
  earlier: ProofOnly<List<Step>>,
) -> Step {
  proved require scene < @to_do.size and @routes.marks_waiting(is_waiting, @after(earlier))
  proved require not @after(earlier)[scene] and @routes.can_meet(scene, @after(earlier))
  claim result.scene == scene and result.to_do == @to_do[scene] and @is_true_step(result, earlier)
  claim @routes.can_play(scene, @after(earlier).with_item_at(scene, true))
  claim @routes.marks_waiting(is_waiting, @after(earlier).with_item_at(scene, true))

  spec is_finished = @after(earlier)
  proof gap_opens_what_waits(@routes, scene, is_finished, is_waiting)
  proof finishing_keeps_playable(@routes, scene, is_finished)
  opened = @routes.explore_and_close(scene, edit is_waiting)
  proof sum_of_members(
    opened,
    is_finished.size,
    other => @routes.would_open(scene, other, is_finished),
    other => @finished_counts.get(other) else 0,
  )
  Step { scene, to_do: @to_do[scene], opens_lines: opened.sum(each => @finished_counts[each]) }
}
