// Gathers all that the report says about one profile.
import ./circles { Cause, Tangle }
import ./obstacles { Obstacle }
import ./office { Document, Profile, Waiver }
import ./rules { Application }
import ./verdicts { Remedy }

// `held` is all that the applicant starts with or can obtain.
pub data Findings { profile: Profile, held: Set<Size>, goals: List<Goal> }
pub data Goal { document: Size, status: Status }
pub type Status = obtainable(List<Application>) | blocked(Blockage)

pub data Blockage {
  cause: Cause,
  obstacles: List<Obstacle>,
  outside_papers: List<Size>,  // These would help, but the office doesn't issue them.
  remedies: List<Remedy>,
}

// The findings cover just the profile's goals, and are right about each.
pub spec fn are_right(documents: [Document], found: Findings) -> Bool {
  rules.is_all_within_reach(documents, found.profile, found.held)
    and (every goal in found.goals { is_right(documents, found.profile, goal) })
    and every id: Size {
      rules.is_goal(documents, found.profile, id) == any goal in found.goals { goal.document == id }
    }
}

pub spec fn is_right(documents: [Document], profile: Profile, goal: Goal) -> Bool {
  match goal.status {
    :obtainable(order) => verdicts.is_right(documents, profile, goal.document, :obtainable(order))
    :blocked(blockage) =>
      verdicts.is_right(documents, profile, goal.document, :blocked(blockage.remedies))
  }
}

pub fn examine(documents: [Document], profile: Profile) -> Findings {
  claim identical(result.profile, profile) and are_right(documents, result)

  assessment = verdicts.assess(documents, profile, profile.goals(documents))
  all_obstacles = obstacles.find_all(documents, profile, assessment.held)
  tangle = Tangle(documents, profile, assessment.held, all_obstacles)
  var goals = List<Goal>()
  for outcome in take assessment.outcomes {
    status: Status = match take outcome.verdict {
      :obtainable(order) => :obtainable(order)
      :blocked(remedies) => {
        behind = obstacles.blocked_behind(all_obstacles, outcome.goal)
        :blocked(Blockage {
          cause: tangle.cause(outcome.goal),
          obstacles: behind.flat_map(id => all_obstacles[id]),
          outside_papers: behind.filter(id => documents[id].ways.is_empty()),
          remedies,
        })
      }
    }

    goals.push(Goal { document: outcome.goal, status })
  }

  Findings { profile, held: assessment.held, goals }
}

pub fn Findings.is_blocked(self) -> Bool {
  claim every documents: List<Document> {
    if are_right(documents, self) { result != rules.is_free(documents, @profile, none) }
  }

  @goals.any(goal => goal.status is :blocked(_))
}

// The waivers that would each, alone, let the applicant obtain every goal that's blocked.
pub fn Findings.freeing_waivers(self) -> Set<Waiver> {
  var common: Set<Waiver>? = none
  for goal in @goals {
    :blocked(blockage) = goal.status else continue
    waivers = Set.of(blockage.remedies.map(remedy => remedy.waiver))
    common = if common is some(so_far) { so_far.intersection(waivers) } else { waivers }
  }

  common else Set()
}

// A waiver, and the names of the profiles that it frees completely.
pub data Exception { waiver: Waiver, frees: List<Text> }

// The waivers that free any profile completely, with those that free the most first.
pub fn rank_exceptions(all: [Findings]) -> List<Exception> {
  var by_waiver = Map<Waiver, Exception>()
  for found in all {
    for waiver in found.freeing_waivers() {
      by_waiver.get_or_insert(waiver, Exception { waiver, frees: [] }).frees
        .push(found.profile.name)
    }
  }

  by_waiver.values().sorted_by(exception => (-exception.frees.size, exception.waiver.line))
}
