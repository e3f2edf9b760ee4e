// Ranks the unfinished scenes by how much finished material each would open up.
import ./counting { sum_of_members }
import ./routes { gap_opens_what_waits, unmet_gap_opens_nothing }
import ./story { Story }
import ./survey { Survey, UnfinishedLine }

// Where an unfinished scene stands for a player. Ties in the ranking are broken in this order.
pub type Standing =
  | in_the_way  // It's the opening, or a playable scene leads to it.
  | behind      // Every way to it goes through another unfinished scene.
  | cut_off     // Even the original has no way to it.

// A gap is an unfinished scene. This has what would become playable if it alone were finished.
pub data Gap {
  scene: Size,
  name: Text,
  standing: Standing,
  lines: List<UnfinishedLine>,
  // Lines that are finished already, in this scene and in those that it opens.
  opens_lines: Size = 0,
  // Other scenes, which are finished already.
  opens_scenes: Size = 0,
}

// Each unfinished scene is listed once, and no other scene is.
pub spec fn lists_each_once(gaps: [Gap], is_finished: [Bool]) -> Bool {
  gaps.all_distinct(gap => gap.scene)
    and (every gap in gaps { gap.scene < is_finished.size and not is_finished[gap.scene] })
    and every scene in 0..is_finished.size {
      is_finished[scene] or any gap in gaps { gap.scene == scene }
    }
}

pub spec fn is_most_first(gaps: [Gap]) -> Bool {
  every later in 1..gaps.size { gaps[later - 1].opens_lines >= gaps[later].opens_lines }
}

spec fn Gap.wins_tie(self, other: Gap, story: Story) -> Bool {
  if @standing != other.standing {
    return @standing == :in_the_way or other.standing == :cut_off
  }

  if @distance(story) != other.distance(story) { return @distance(story) < other.distance(story) }
  if @lines.size != other.lines.size { return @lines.size < other.lines.size }
  @scene < other.scene
}

spec fn Gap.distance(self, story: Story) -> Int {
  if story.distances.get(@scene) is some(some(choices)) { choices } else { 0 }
}

// What the gap is said to open is what would become playable if it alone were finished.
// `finished_counts` has the number of finished lines in each scene.
pub spec fn Gap.opens_as_said(
  self,
  story: Story,
  is_finished: [Bool],
  finished_counts: [Int],
) -> Bool {
  opaque
  opened = story.numbers().filter(other => story.routes.would_open(@scene, other, is_finished))
  @opens_lines == opened.sum(other => finished_counts.get(other) else 0)
    and @opens_scenes == opened.size - if @standing == :in_the_way { 1 } else { 0 }
    and (@standing == :in_the_way) == story.routes.would_open(@scene, @scene, is_finished)
}

spec fn Gap.is_true_to(self, story: Story, survey: Survey) -> Bool {
  story.scenes.get(@scene)?.name == @name
    and survey.unfinished.get(@scene) == @lines
    and @opens_as_said(story, survey.is_finished, survey.finished_counts(story))
}

pub fn rank(story: Story, survey: Survey) -> List<Gap> {
  proved require survey.fits(story)
  claim lists_each_once(result, survey.is_finished)
  claim every gap in result { gap.is_true_to(story, survey) }

  // No scene is ranked below one that opens less.
  claim is_most_first(result)
  claim every later in 1..result.size {
    if result[later - 1].opens_lines == result[later].opens_lines {
      result[later - 1].wins_tie(result[later], story)
    }
  }

  var gaps = list_gaps(story, survey)
  gaps.sort_by(gap => {
    (-gap.opens_lines, Int(gap.standing), story.distances[gap.scene] else 0, gap.lines.size)
  })

  gaps
}

// Each scene that's in the way takes a search of the finished scenes that are waiting behind it.
fn list_gaps(story: Story, survey: Survey) -> List<Gap> {
  proved require survey.fits(story)
  claim lists_each_once(result, survey.is_finished)
  claim every gap in result { gap.is_true_to(story, survey) }
  claim is_in_map_order(result)

  is_met = met_flags(story, survey)
  is_waiting = survey.waiting_flags()
  var gaps = List<Gap>()
  for scene, lines in survey.unfinished {
    invariant lists_each_once(gaps, survey.is_finished[..scene]), is_in_map_order(gaps)

    if lines.is_empty() { continue }
    standing = standing_of(is_met[scene], story.distances[scene] is not none)
    var gap = Gap { scene, name: story.scenes[scene].name, standing, lines }
    if standing is :in_the_way {
      opened = story.routes.explore(scene, is_waiting)
      gap.opens_lines = opened.sum(each => survey.finished_lines(story, each))
      gap.opens_scenes = opened.size - 1

      // The search skips the playable scenes, and still finds all that this one would open.
      proof gap_opens_what_waits(story.routes, scene, survey.is_finished, is_waiting)
      proof amounts_add_up(gap, opened, story, survey.is_finished, survey.finished_counts(story))
    } else {
      // Finishing a scene that no player can get to opens nothing, so its amounts stay at 0.
      proof unmet_gap_opens_nothing(story.routes, scene, survey.is_finished)
      proof amounts_add_up(gap, [], story, survey.is_finished, survey.finished_counts(story))
    }

    gaps.push(gap)
  }

  gaps
}

spec fn is_in_map_order(gaps: [Gap]) -> Bool {
  every later in 0..gaps.size {
    every earlier in 0..later { gaps[earlier].scene < gaps[later].scene }
  }
}

fn met_flags(story: Story, survey: Survey) -> List<Bool> {
  proved require survey.fits(story)
  claim result.size == story.scenes.size
  claim every scene, is_met in result { is_met == story.routes.can_meet(scene, survey.is_finished) }

  var flags = List.filled(story.scenes.size, false)
  flags[story.routes.start] = true
  for done, scene in survey.playable {
    invariant flags[story.routes.start]
    invariant every other, is_met in flags {
      if is_met { story.routes.can_meet(other, survey.is_finished) }
    }

    invariant every earlier in 0..done {
      every target in story.routes.exits[survey.playable[earlier]] { flags[target] }
    }

    for target in story.routes.exits[scene] { flags[target] = true }
  }

  flags
}

table standing_of(is_met: Bool, has_route: Bool) -> Standing {
  true  | _     => :in_the_way
  false | true  => :behind
  false | false => :cut_off
}

// The amounts can be added up from a list of the opened scenes, in whatever order they were found.
proof fn amounts_add_up(
  gap: Gap,
  opened: [Size],
  story: Story,
  is_finished: [Bool],
  finished_counts: [Int],
) {
  require gap.scene < story.scenes.size
  require opened.all_distinct(scene => scene), every scene in opened { scene < story.scenes.size }
  require every scene: Size {
    opened.has(scene) == story.routes.would_open(gap.scene, scene, is_finished)
  }

  require gap.opens_lines == opened.sum(scene => finished_counts.get(scene) else 0)
  require gap.opens_scenes == opened.size - if opened.has(gap.scene) { 1 } else { 0 }
  require (gap.standing == :in_the_way) == opened.has(gap.scene)
  claim gap.opens_as_said(story, is_finished, finished_counts)

  sum_of_members(
    opened,
    story.scenes.size,
    scene => story.routes.would_open(gap.scene, scene, is_finished),
    scene => finished_counts.get(scene) else 0,
  )
  sum_of_members(
    opened,
    story.scenes.size,
    scene => story.routes.would_open(gap.scene, scene, is_finished),
    _ => 1,
  )
}
