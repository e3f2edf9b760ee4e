// The steps that would make a scene playable for the fewest lines, and what each of them opens up.
import ./routes { Routes }
import ./story { Story }
import ./survey { Survey }
import ./ways { Way, find_cheapest, route_to }

// `opens_lines` counts the finished lines that this step would make playable, once the steps before
// it are done.
pub data Step { scene: Size, to_do: Size, opens_lines: Size }

// Thousands of endings can each have thousands of steps. So this keeps just the way to each scene,
// and a plan is worked out when it's asked for, in one pass over the story.
pub type Planner {
  pub readonly routes: Routes,
  // These have an item for each scene.
  pub readonly to_do: List<Size>,
  pub readonly finished_counts: List<Size>,
  pub readonly ways: List<Way?>,
  is_waiting: List<Bool>,
}

pub fn Planner.of(story: Story, survey: Survey) -> Planner {
  to_do: List<Size> = survey.unfinished.map(lines => lines.size)
  Planner {
    routes: story.routes,
    finished_counts: List.filled_by(to_do.size, scene => survey.finished_lines(story, scene)),
    ways: find_cheapest(story.routes, to_do),
    is_waiting: survey.waiting_flags(),
    to_do,
  }
}

// Returns the unfinished scenes on the cheapest way to this one, in the order that they're played.
pub fn Planner.steps_to(self, goal: Size) -> List<Step> {
  var steps = List<Step>(), is_waiting = copy @is_waiting
  for scene in route_to(@ways, goal) {
    if @to_do[scene] == 0 { continue }
    opened = @routes.explore_and_close(scene, edit is_waiting)
    opens_lines = opened.sum(each => @finished_counts[each])
    steps.push(Step { scene, to_do: @to_do[scene], opens_lines })
  }

  steps
}
