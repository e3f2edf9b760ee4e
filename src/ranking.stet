// Ranks the unfinished scenes by how much finished material each would open up.
import ./story { Story }
import ./survey { Survey, UnfinishedLine }

// Where an unfinished scene stands for a player. Ties in the ranking are broken in this order.
pub type Standing =
  | in_the_way  // It's the opening, or a playable scene leads to it.
  | behind      // Every way to it goes through another unfinished scene.
  | cut_off     // Even the original has no way to it.

// An unfinished scene, and what would become playable if it alone were finished.
pub data Job {
  scene: Size,
  name: Text,
  standing: Standing,
  lines: List<UnfinishedLine>,
  // Lines that are finished already, in this scene and in those that it opens.
  opens_lines: Size = 0,
  // Other scenes, which are finished already.
  opens_scenes: Size = 0,
}

pub fn rank(story: Story, survey: Survey) -> List<Job> {
  // No scene is ranked below one that opens less.
  claim every later in 1..result.size { result[later - 1].opens_lines >= result[later].opens_lines }

  var jobs = list_jobs(story, survey)
  jobs.sort_by(job => {
    (-job.opens_lines, Int(job.standing), story.distances[job.scene] else 0, job.lines.size)
  })

  jobs
}

// Each scene that's in the way takes a search of the finished scenes that are waiting behind it.
fn list_jobs(story: Story, survey: Survey) -> List<Job> {
  var is_met = List.filled(story.scenes.size, false), is_waiting = copy survey.is_finished
  is_met[story.routes.start] = true
  for scene in survey.playable {
    is_waiting[scene] = false
    for target in story.routes.exits[scene] { is_met[target] = true }
  }

  var jobs = List<Job>()
  for scene, lines in survey.unfinished {
    if lines.is_empty() { continue }
    standing = standing_of(is_met[scene], story.distances[scene] is not none)
    var job = Job { scene, name: story.scenes[scene].name, standing, lines }
    if standing is :in_the_way {
      opened = story.routes.explore(scene, is_waiting)
      job.opens_lines = opened.sum(each => survey.finished_lines(story, each))
      job.opens_scenes = opened.size - 1
    }

    jobs.push(job)
  }

  jobs
}

table standing_of(is_met: Bool, has_route: Bool) -> Standing {
  true  | _     => :in_the_way
  false | true  => :behind
  false | false => :cut_off
}
