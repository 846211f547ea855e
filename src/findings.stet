// Gathers all that the report says about one profile.
import ./circles { Cause, Tangle }
import ./obstacles { Obstacle }
import ./office { Document, Profile, Waiver }
import ./planning
import ./remedies { Opening, Remedy }
import ./rules { Application }

// `held` is all that the applicant starts with or can obtain.
pub data Findings { profile: Profile, held: Set<Size>, goals: List<Goal> }
pub data Goal { document: Size, verdict: Verdict }

// The order is empty if the applicant starts with the goal.
pub type Verdict = obtainable(List<Application>) | blocked(Blockage)

pub data Blockage {
  cause: Cause,
  obstacles: List<Obstacle>,
  outside_papers: List<Size>,  // These would help, but the office doesn't issue them.
  remedies: List<Remedy>,
}

// The findings cover just the profile's goals, and are right about each.
pub spec fn are_right(documents: [Document], found: Findings) -> Bool {
  rules.is_all_within_reach(documents, found.profile, found.held)
    and (every goal in found.goals { is_right(documents, found.profile, found.held, goal) })
    and every id: Size {
      rules.is_goal(documents, found.profile, id) == any goal in found.goals { goal.document == id }
    }
}

pub spec fn is_right(documents: [Document], profile: Profile, held: Set<Size>, goal: Goal) -> Bool {
  match goal.verdict {
    :obtainable(order) => rules.leads_to(documents, profile, [], order, goal.document)
      and rules.is_never_circular(order)
    :blocked(blockage) => rules.is_out_of_reach(documents, profile, [], goal.document)
      and (every remedy in blockage.remedies {
        remedies.works(documents, profile, goal.document, remedy)
      })
      and remedies.leaves_none_out(documents, profile, goal.document, blockage.remedies)
      and is_explained(documents, profile, held, goal.document, blockage)
  }
}

// The reasons that are given for a blocked goal are real, and none is left out for the goal or for
// any other document that they cite.
pub spec fn is_explained(
  documents: [Document],
  profile: Profile,
  held: Set<Size>,
  goal: Size,
  blockage: Blockage,
) -> Bool {
  opaque
  blockage.cause.has_dead_end != rules.could_be_vouched_for(documents, profile, held, goal)
    and (every circle in blockage.cause.circles {
      circles.is_real(documents, profile, held, circle)
    })
    and obstacles.leaves_none_out(documents, profile, held, goal, blockage.obstacles)
    and every obstacle in blockage.obstacles {
      obstacles.is_real(documents, profile, held, obstacle.document, obstacle)
        and obstacles.leaves_none_out(
          documents, profile, held, obstacle.document, blockage.obstacles,
        )
    }
}

pub fn examine(documents: [Document], profile: Profile) -> Findings {
  claim identical(result.profile, profile) and are_right(documents, result)
  claim result.goals.map(goal => goal.document) == profile.goals(documents)

  // The search for waivers is slow, so it's only made for someone who needs one.
  claim if rules.is_free(documents, profile, []) { remedies.find_openings never called }

  wanted = profile.goals(documents)
  progress = planning.reach(documents, profile, [])
  held = progress.held
  openings: List<Opening> = if wanted.all(goal => held.has(goal)) {
    []
  } else {
    remedies.find_openings(documents, profile, progress)
  }

  all_obstacles = obstacles.find_all(documents, profile, held)
  tangle = Tangle(documents, profile, held, all_obstacles)
  var goals = List<Goal>()
  for at, document in wanted {
    invariant goals.size == at and every done, goal in goals {
      goal.document == wanted[done] and is_right(documents, profile, held, goal)
    }

    verdict: Verdict = if held.has(document) {
      :obtainable(planning.order_for(documents, profile, [], progress, [document]))
    } else {
      found = remedies.for_goal(documents, profile, held, openings, document)
      :blocked(explain(documents, all_obstacles, tangle, document, found))
    }

    goals.push(Goal { document, verdict })
  }

  Findings { profile, held, goals }
}

fn explain(
  documents: [Document],
  all_obstacles: [List<Obstacle>],
  tangle: Tangle,
  goal: Size,
  take its_remedies: List<Remedy>,
) -> Blockage {
  claim identical(result.remedies, old its_remedies)
  claim every profile: Profile {
    every held: Set<Size> {
      if obstacles.are_real(documents, profile, held, all_obstacles)
          and obstacles.are_complete(documents, profile, held, all_obstacles)
          and tangle.describes(documents, profile, held) {
        is_explained(documents, profile, held, goal, result)
      }
    }
  }

  behind = obstacles.blocked_behind(all_obstacles, goal)
  cited = behind.flat_map(id => all_obstacles[id])
  prove every id in behind {
    id < all_obstacles.size and every obstacle in all_obstacles[id] { cited.has(obstacle) }
  }

  prove every obstacle in cited {
    any id in behind { all_obstacles[id].has(obstacle) }
  }

  Blockage {
    cause: tangle.cause(goal),
    obstacles: cited,
    outside_papers: behind.filter(id => documents[id].ways.is_empty()),
    remedies: its_remedies,
  }
}

// Here and below, `documents` is only there for the claims.
pub fn Findings.is_blocked(self, documents: [Document]) -> Bool {
  proved require are_right(documents, self)
  claim result != rules.is_free(documents, @profile, [])

  @goals.any(goal => goal.verdict is :blocked(_))
}

// The waivers that would each, alone, let the applicant obtain every goal that's blocked.
pub fn Findings.freeing_waivers(self, documents: [Document]) -> Set<Waiver> {
  proved require are_right(documents, self)
  claim every waiver: Waiver {
    result.has(waiver) == rules.frees(documents, @profile, waiver)
  }

  var common: Set<Waiver>? = none
  for at, goal in @goals {
    invariant (common is none) == every done in @goals[..at] { done.verdict is :obtainable(_) }
    invariant if common is some(so_far) {
      every waiver: Waiver {
        so_far.has(waiver) == every done in @goals[..at] { is_met_with(done, waiver) }
      }
    }

    :blocked(blockage) = goal.verdict else continue
    waivers = Set.of(blockage.remedies.map(remedy => remedy.waiver))
    common = if common is some(so_far) { so_far.intersection(waivers) } else { waivers }
  }

  prove every waiver: Waiver {
    is_common_remedy(@goals, waiver) == rules.frees(documents, @profile, waiver)
  } by {
    a_common_remedy_frees(documents, self, waiver)
  }

  common else Set()
}

spec fn is_met_with(goal: Goal, waiver: Waiver) -> Bool {
  match goal.verdict {
    :obtainable(_) => true
    :blocked(blockage) => any remedy in blockage.remedies { remedy.waiver == waiver }
  }
}

spec fn is_common_remedy(goals: [Goal], waiver: Waiver) -> Bool {
  (any goal in goals { goal.verdict is :blocked(_) })
    and every goal in goals { is_met_with(goal, waiver) }
}

// A waiver that's suggested for every blocked goal costs the applicant none of the others.
proof fn a_common_remedy_frees(documents: [Document], found: Findings, waiver: Waiver) {
  require are_right(documents, found)
  claim is_common_remedy(found.goals, waiver) == rules.frees(documents, found.profile, waiver)

  prove every goal in found.goals {
    is_met_with(goal, waiver)
      != rules.is_out_of_reach(documents, found.profile, [waiver], goal.document)
  } by {
    if goal.verdict is :obtainable(order) {
      prove rules.leads_to(documents, found.profile, [waiver], order, goal.document)
    }
  }
}

// A waiver, and the names of the profiles that it frees completely.
pub data Exception { waiver: Waiver, frees: List<Text> }

// The waivers that free any profile completely, with those that free the most first.
pub fn rank_exceptions(documents: [Document], all: [Findings]) -> List<Exception> {
  proved require every found in all { are_right(documents, found) }
  claim every exception in result { is_accurate(documents, all, exception) }
  claim every waiver: Waiver {
    freed_by(documents, all, waiver).size == 0
      or any exception in result { exception.waiver == waiver }
  }

  claim every later in 0..result.size {
    every at in 0..later {
      result[at].frees.size >= result[later].frees.size
        and result[at].waiver != result[later].waiver
    }
  }

  var by_waiver = Map<Waiver, Exception>()
  for at, found in all {
    invariant every waiver: Waiver {
      is_tallied(by_waiver, waiver, freed_by(documents, all[..at], waiver))
    }

    waivers = found.freeing_waivers(documents).keys()
    for done, waiver in waivers {
      invariant every other: Waiver {
        counted = if waivers[..done].has(other) { at + 1 } else { at }
        is_tallied(by_waiver, other, freed_by(documents, all[..counted], other))
      }

      by_waiver.get_or_insert(waiver, Exception { waiver, frees: [] }).frees
        .push(found.profile.name)
    }
  }

  by_waiver.values().sorted_by(exception => (-exception.frees.size, exception.waiver.line))
}

// The names of the profiles that this waiver frees.
pub spec fn freed_by(documents: [Document], all: [Findings], waiver: Waiver) -> [Text] {
  all
    .filter(found => rules.frees(documents, found.profile, waiver))
    .map(found => found.profile.name)
}

pub spec fn is_accurate(documents: [Document], all: [Findings], exception: Exception) -> Bool {
  exception.frees.size > 0 and exception.frees == freed_by(documents, all, exception.waiver)
}

spec fn is_tallied(by_waiver: Map<Waiver, Exception>, waiver: Waiver, names: [Text]) -> Bool {
  if by_waiver.get(waiver) is some(exception) {
    exception.waiver == waiver and names.size > 0 and exception.frees == names
  } else {
    names.size == 0
  }
}
