// Gathers all that the report says about one profile.
import ./circles { Cause, Tangle }
import ./obstacles { Obstacle }
import ./office { Document, Profile }
import ./rules { Application }
import ./verdicts { Remedy }

// `held` is all that the applicant starts with or can obtain.
pub data Findings { profile: Profile, held: Set<Size>, goals: List<Goal> }
pub data Goal { document: Size, status: Status }
pub type Status = obtainable(List<Application>) | blocked(Blockage)

pub data Blockage {
  cause: Cause,
  obstacles: List<Obstacle>,
  outside_papers: List<Size>,  // These would help, but the office doesn't issue them.
  remedies: List<Remedy>,
}

pub fn examine(documents: [Document], profile: Profile) -> Findings {
  assessment = verdicts.assess(documents, profile, profile.goals(documents))
  all_obstacles = obstacles.find_all(documents, profile, assessment.held)
  tangle = Tangle(documents, profile, assessment.held, all_obstacles)
  var goals = List<Goal>()
  for outcome in take assessment.outcomes {
    status: Status = match take outcome.verdict {
      :obtainable(order) => :obtainable(order)
      :blocked(remedies) => {
        behind = obstacles.blocked_behind(all_obstacles, outcome.goal)
        :blocked(Blockage {
          cause: tangle.cause(outcome.goal),
          obstacles: behind.flat_map(id => all_obstacles[id]),
          outside_papers: behind.filter(id => documents[id].ways.is_empty()),
          remedies,
        })
      }
    }

    goals.push(Goal { document: outcome.goal, status })
  }

  Findings { profile, held: assessment.held, goals }
}

pub fn Findings.is_blocked(self) -> Bool { @goals.any(goal => goal.status is :blocked(_)) }
