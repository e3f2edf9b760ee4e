// Lists the story's endings, with what it takes to make each one playable.
import ./story { Story }
import ./ways { Way }

pub type Outlook = work(cost: Size, steps: Size) | playable | no_way_in

pub data Ending { scene: Size, name: Text, outlook: Outlook }

// Those with work left are first, from the cheapest. Ties go by the map's order.
pub fn list(story: Story, ways: [Way?]) -> List<Ending> {
  var endings = List<Ending>()
  for number, scene in story.scenes {
    if scene.is_ending {
      endings.push(Ending { scene: number, name: scene.name, outlook: outlook_of(ways[number]) })
    }
  }

  endings.sort_by(ending => ending.outlook.place())
  endings
}

fn outlook_of(cheapest: Way?) -> Outlook {
  way = cheapest else return :no_way_in
  if way.cost == 0 { :playable } else { :work(way.cost, way.steps) }
}

fn Outlook.place(self) -> (Int, Int) {
  match self {
    :work(cost, _) => (0, cost)
    :playable => (1, 0)
    :no_way_in => (2, 0)
  }
}
