// Ranks the unfinished scenes by how much finished material each would open up.
import ./counting { sum_of_members }
import ./routes { gap_opens_what_waits, unmet_gap_opens_nothing }
import ./story { Story }
import ./survey { Survey, UnfinishedLine }

// Where an unfinished scene stands for a player. Ties in the ranking are broken in this order.
pub type Standing =
  | in_the_way  // It's the opening, or a playable scene leads to it.
  | behind      // Every way to it goes through another unfinished scene.
  | cut_off     // Even the original has no way to it.

// An unfinished scene, and what would become playable if it alone were finished.
pub data Job {
  scene: Size,
  name: Text,
  standing: Standing,
  lines: List<UnfinishedLine>,
  // Lines that are finished already, in this scene and in those that it opens.
  opens_lines: Size = 0,
  // Other scenes, which are finished already.
  opens_scenes: Size = 0,
}

// Each unfinished scene has one job, and no other scene has any.
pub spec fn lists_each_once(jobs: [Job], is_finished: [Bool]) -> Bool {
  jobs.all_distinct(job => job.scene)
    and (every job in jobs { job.scene < is_finished.size and not is_finished[job.scene] })
    and every scene in 0..is_finished.size {
      is_finished[scene] or any job in jobs { job.scene == scene }
    }
}

pub spec fn is_most_first(jobs: [Job]) -> Bool {
  every later in 1..jobs.size { jobs[later - 1].opens_lines >= jobs[later].opens_lines }
}

spec fn Job.wins_tie(self, other: Job, story: Story) -> Bool {
  if @standing != other.standing {
    return @standing == :in_the_way or other.standing == :cut_off
  }

  if @distance(story) != other.distance(story) { return @distance(story) < other.distance(story) }
  if @lines.size != other.lines.size { return @lines.size < other.lines.size }
  @scene < other.scene
}

spec fn Job.distance(self, story: Story) -> Int {
  if story.distances.get(@scene) is some(some(choices)) { choices } else { 0 }
}

// What the job is said to open is what would become playable if its scene alone were finished.
// `finished_counts` has the number of finished lines in each scene.
pub spec fn Job.opens_as_said(
  self,
  story: Story,
  is_finished: [Bool],
  finished_counts: [Int],
) -> Bool {
  opaque
  opened = story.numbers().filter(other => story.routes.would_open(@scene, other, is_finished))
  @opens_lines == opened.sum(other => finished_counts.get(other) else 0)
    and @opens_scenes == opened.size - if @standing == :in_the_way { 1 } else { 0 }
    and (@standing == :in_the_way) == story.routes.would_open(@scene, @scene, is_finished)
}

spec fn Job.is_true_to(self, story: Story, survey: Survey) -> Bool {
  story.scenes.get(@scene)?.name == @name
    and survey.unfinished.get(@scene) == @lines
    and @opens_as_said(story, survey.is_finished, survey.finished_counts(story))
}

pub fn rank(story: Story, survey: Survey) -> List<Job> {
  proved require survey.fits(story)
  claim lists_each_once(result, survey.is_finished)
  claim every job in result { job.is_true_to(story, survey) }

  // No scene is ranked below one that opens less.
  claim is_most_first(result)
  claim every later in 1..result.size {
    if result[later - 1].opens_lines == result[later].opens_lines {
      result[later - 1].wins_tie(result[later], story)
    }
  }

  var jobs = list_jobs(story, survey)
  jobs.sort_by(job => {
    (-job.opens_lines, Int(job.standing), story.distances[job.scene] else 0, job.lines.size)
  })

  jobs
}

// Each scene that's in the way takes a search of the finished scenes that are waiting behind it.
fn list_jobs(story: Story, survey: Survey) -> List<Job> {
  proved require survey.fits(story)
  claim lists_each_once(result, survey.is_finished)
  claim every job in result { job.is_true_to(story, survey) }
  claim is_in_map_order(result)

  is_met = met_flags(story, survey)
  is_waiting = survey.waiting_flags()
  var jobs = List<Job>()
  for scene, lines in survey.unfinished {
    invariant lists_each_once(jobs, survey.is_finished[..scene]), is_in_map_order(jobs)

    if lines.is_empty() { continue }
    standing = standing_of(is_met[scene], story.distances[scene] is not none)
    var job = Job { scene, name: story.scenes[scene].name, standing, lines }
    if standing is :in_the_way {
      opened = story.routes.explore(scene, is_waiting)
      job.opens_lines = opened.sum(each => survey.finished_lines(story, each))
      job.opens_scenes = opened.size - 1

      // The search skips the playable scenes, and still finds all that this one would open.
      proof gap_opens_what_waits(story.routes, scene, survey.is_finished, is_waiting)
      proof amounts_add_up(job, opened, story, survey.is_finished, survey.finished_counts(story))
    } else {
      // Finishing a scene that no player can get to opens nothing, so its amounts stay at 0.
      proof unmet_gap_opens_nothing(story.routes, scene, survey.is_finished)
      proof amounts_add_up(job, [], story, survey.is_finished, survey.finished_counts(story))
    }

    jobs.push(job)
  }

  jobs
}

spec fn is_in_map_order(jobs: [Job]) -> Bool {
  every later in 0..jobs.size {
    every earlier in 0..later { jobs[earlier].scene < jobs[later].scene }
  }
}

fn met_flags(story: Story, survey: Survey) -> List<Bool> {
  proved require survey.fits(story)
  claim result.size == story.scenes.size
  claim every scene, is_met in result { is_met == story.routes.can_meet(scene, survey.is_finished) }

  var flags = List.filled(story.scenes.size, false)
  flags[story.routes.start] = true
  for done, scene in survey.playable {
    invariant flags[story.routes.start]
    invariant every other, is_met in flags {
      if is_met { story.routes.can_meet(other, survey.is_finished) }
    }

    invariant every earlier in 0..done {
      every target in story.routes.exits[survey.playable[earlier]] { flags[target] }
    }

    for target in story.routes.exits[scene] { flags[target] = true }
  }

  flags
}

table standing_of(is_met: Bool, has_route: Bool) -> Standing {
  true  | _     => :in_the_way
  false | true  => :behind
  false | false => :cut_off
}

// The amounts can be added up from a list of the opened scenes, in whatever order they were found.
proof fn amounts_add_up(
  job: Job,
  opened: [Size],
  story: Story,
  is_finished: [Bool],
  finished_counts: [Int],
) {
  require job.scene < story.scenes.size
  require opened.all_distinct(scene => scene), every scene in opened { scene < story.scenes.size }
  require every scene: Size {
    opened.has(scene) == story.routes.would_open(job.scene, scene, is_finished)
  }

  require job.opens_lines == opened.sum(scene => finished_counts.get(scene) else 0)
  require job.opens_scenes == opened.size - if opened.has(job.scene) { 1 } else { 0 }
  require (job.standing == :in_the_way) == opened.has(job.scene)
  claim job.opens_as_said(story, is_finished, finished_counts)

  sum_of_members(
    opened,
    story.scenes.size,
    scene => story.routes.would_open(job.scene, scene, is_finished),
    scene => finished_counts.get(scene) else 0,
  )
  sum_of_members(
    opened,
    story.scenes.size,
    scene => story.routes.would_open(job.scene, scene, is_finished),
    _ => 1,
  )
}
