// Lists the story's endings, with what it takes to make each one playable.
import ./story { Story }
import ./ways { Way }

pub type Outlook = work(cost: Size, steps: Size) | playable | no_way_in

pub data Ending { scene: Size, name: Text, outlook: Outlook }

// The list has each of the story's endings once, with the figures of its way, and in order.
pub spec fn is_listing(endings: [Ending], story: Story, ways: [Way?]) -> Bool {
  has_each_once(endings, story, story.scenes.size, ways)
    and every later in 1..endings.size { endings[later - 1].is_above(endings[later]) }
}

// It has the endings that are among the first `count` scenes.
spec fn has_each_once(endings: [Ending], story: Story, count: Int, ways: [Way?]) -> Bool {
  endings.all_distinct(ending => ending.scene)
    and (every ending in endings { ending.scene < count and ending.is_true_to(story, ways) })
    and every number, scene in story.scenes {
      if number < count and scene.is_ending {
        any ending in endings { ending.scene == number }
      }
    }
}

spec fn Ending.is_true_to(self, story: Story, ways: [Way?]) -> Bool {
  (some(scene), some(found)) = (story.scenes.get(@scene), ways.get(@scene)) else return false
  scene.is_ending and @name == scene.name and match @outlook {
    :work(cost, steps) =>
      found is some(way) and cost == way.cost and cost > 0 and steps == way.steps
    :playable => found?.cost == 0
    :no_way_in => found is none
  }
}

spec fn Ending.is_above(self, other: Ending) -> Bool {
  match (@outlook, other.outlook) {
    (:work(cost, _), :work(other_cost, _)) if cost != other_cost => cost < other_cost
    (:work(_, _), :playable | :no_way_in) | (:playable, :no_way_in) => true
    (:playable | :no_way_in, :work(_, _)) | (:no_way_in, :playable) => false
    else => @scene < other.scene
  }
}

// Those with work left are first, from the cheapest. Ties go by the map's order.
pub fn list(story: Story, ways: [Way?]) -> List<Ending> {
  claim is_listing(result, story, ways)

  var endings = List<Ending>()
  for number, scene in story.scenes {
    invariant has_each_once(endings, story, number, ways)
    invariant every later in 0..endings.size {
      every earlier in 0..later { endings[earlier].scene < endings[later].scene }
    }

    if scene.is_ending {
      endings.push(Ending { scene: number, name: scene.name, outlook: outlook_of(ways[number]) })
    }
  }

  endings.sort_by(ending => ending.outlook.place())
  endings
}

fn outlook_of(cheapest: Way?) -> Outlook {
  way = cheapest else return :no_way_in
  if way.cost == 0 { :playable } else { :work(way.cost, way.steps) }
}

fn Outlook.place(self) -> (Int, Int) {
  match self {
    :work(cost, _) => (0, cost)
    :playable => (1, 0)
    :no_way_in => (2, 0)
  }
}
