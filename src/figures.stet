// All that the screen says about one language.
import ./endings { Ending, is_listing }
import ./plans { Planner, Step }
import ./ranking { Gap, is_most_first, lists_each_once }
import ./story { Story }
import ./survey {
  Survey, finished_flags, finished_in, finished_in_each, is_playable, lists_unfinished,
}
import ./tallies { Tally, are_line_tallies, tally_lines, tally_scenes }
import ./translation { Translation }
import ./ways { free_means_playable }

pub type Figures {
  pub readonly lines: Tally,
  pub readonly scenes: Tally,
  // The lines of the scenes that are 0, 1, 2… choices from the start, by the shortest way.
  pub readonly by_distance: List<Tally>,
  // Lines that are written, but have lost or gained a placeholder.
  pub readonly damaged_lines: Size,
  // Lines that are the same as the original. They count as finished.
  pub readonly copied_lines: Size,
  // Ids that the map doesn't have, which are often misspelled ones.
  pub readonly unknown_ids: List<Text>,
  // The unfinished scenes, with the one that opens the most first.
  pub readonly gaps: List<Gap>,
  pub readonly endings: List<Ending>,
  pub readonly planner: Planner,
  // Where each scene is among the gaps, if it's unfinished.
  gap_positions: List<Size?>,
}
  claim are_positions_in(@gap_positions, @gaps)

// A step of a plan, with its scene's name and unfinished lines. `opens_lines` is the step's figure,
// whereas the gap's own is for finishing it with no steps before it.
pub data PlannedGap { gap: read Gap, opens_lines: Size }

pub fn Figures.of(story: Story, translation: Translation) -> Figures {
  claim are_line_tallies(
    result.lines,
    result.by_distance,
    story,
    finished_flags(story, translation),
    finished_in_each(story, translation),
  )
  claim result.scenes.counts_scenes_in(story, finished_flags(story, translation))

  // The ranking has each unfinished scene once, with its own lines and what it would really open.
  claim lists_each_once(result.gaps, finished_flags(story, translation)), is_most_first(result.gaps)
  claim every gap in result.gaps {
    story.scenes.get(gap.scene) is some(scene)
      and gap.name == scene.name
      and lists_unfinished(gap.lines, scene, translation, story.style)
      and gap.opens_as_said(
        story,
        finished_flags(story, translation),
        finished_in_each(story, translation),
      )
  }

  // The plans are for this story and this translation, and each ending is listed with its plan's
  // figures.
  claim plans_for(result.planner, story, translation),
    is_listing(result.endings, story, result.planner.ways)
  claim every ending in result.endings {
    (ending.outlook is :playable) == is_playable(story, translation, ending.scene)
  }

  survey = Survey.of(story, translation)
  (lines, by_distance) = tally_lines(story, survey)
  planner = Planner.of(story, survey)
  gaps = ranking.rank(story, survey)

  prove survey.finished_counts(story) == finished_in_each(story, translation)
  prove every scene in 0..story.scenes.size {
    (planner.ways[scene]?.cost == 0) == is_playable(story, translation, scene)
  } by {
    free_means_playable(planner.ways, story.routes, planner.to_do, planner.is_finished, scene)
  }

  Figures {
    lines,
    scenes: tally_scenes(story, survey),
    by_distance,
    damaged_lines: survey.unfinished.sum(each => each.count(line => line.flaw is :placeholders(_))),
    copied_lines: count_copies(story, translation),
    unknown_ids: unknown_ids(story, translation),
    gap_positions: positions_in(gaps, story.scenes.size),
    gaps,
    endings: endings.list(story, planner.ways),
    planner,
  }
}

spec fn plans_for(planner: Planner, story: Story, translation: Translation) -> Bool {
  planner.routes == story.routes
    and planner.is_finished == finished_flags(story, translation)
    and every number in 0..story.scenes.size {
      finished = finished_in(story, translation, number)
      planner.finished_counts[number] == finished
        and planner.to_do[number] == story.size_of(number) - finished
    }
}

fn count_copies(story: Story, translation: Translation) -> Size {
  story.scenes.sum(scene => scene.lines.count(line => {
    not line.original.is_empty() and translation.text_of(line.id) == line.original
  }))
}

fn unknown_ids(story: Story, translation: Translation) -> List<Text> {
  translation.texts.filter_map((id, _) => if story.line_ids.has(id) { none } else { id })
}

fn positions_in(gaps: [Gap], scene_count: Size) -> List<Size?> {
  claim are_positions_in(result, gaps)

  var positions = List<Size?>.filled(scene_count, none)
  for at, gap in gaps { positions[gap.scene] = at }
  positions
}

spec fn are_positions_in(positions: [Size?], gaps: [Gap]) -> Bool {
  every scene, found in positions {
    if found is some(at) { gaps.get(at)?.scene == scene }
  }
}

// Returns the ending's steps, in order. The plan's panel and its sheet both set out this one list,
// so that they can't disagree. The panel asks at every key, so no gap is searched for or copied.
pub fn Figures.plan_for(self, ending: Ending) -> List<PlannedGap> {
  from self
  claim joins(result, @planner.steps_to(ending.scene), @gaps)

  @planner.steps_to(ending.scene).map(step => {
    at = @gap_positions[step.scene] else panic("each unfinished scene is ranked")
    PlannedGap { gap: @gaps[at], opens_lines: step.opens_lines }
  })
}

// The plan has just these steps, in order, each with its own scene's gap.
pub spec fn joins(plan: [PlannedGap], steps: [Step], gaps: [Gap]) -> Bool {
  plan.size == steps.size and every at, step in steps {
    plan[at].opens_lines == step.opens_lines
      and plan[at].gap.scene == step.scene
      and any gap in gaps { identical(gap, plan[at].gap) }
  }
}
