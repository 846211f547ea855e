// Decides how few waivers would let a profile obtain all of its goals together.
import ./office { Document, Profile, Waiver }
import ./planning { Progress }
import ./rules { Application }
import ./search
import ./verdicts

// Beyond this many waivers, the smallest sets aren't searched for.
pub const max_searched = 4

// Some waivers, and one order that reaches every goal with them.
pub data Choice { waivers: List<Waiver>, order: List<Application> }

pub type Fewest =
  | zero
  | exactly(size: Size, choices: List<Choice>, unlisted: Int)
  | many(Choice)
  | hopeless(goals: List<Size>)

pub fn find(documents: [Document], profile: Profile) -> Fewest {
  goals = profile.goals(documents)
  held = reach(documents, profile, []).held
  if goals.all(goal => held.has(goal)) { return :zero }

  allowed = verdicts.all_waivers(documents).keys().sorted()
  at_most = reach(documents, profile, allowed).held
  hopeless = goals.filter(goal => not at_most.has(goal))
  if not hopeless.is_empty() { return :hopeless(hopeless) }

  for size in 1..max_searched + 1 {
    tally = search.find(documents, profile, held, size)
    if tally.first.is_empty() { continue }
    choices = tally.first.map(waivers => plan(documents, profile, waivers))
    return :exactly(size, choices, tally.count - choices.size)
  }

  :many(plan(documents, profile, without_spares(documents, profile, allowed)))
}

// All that can be obtained with these waivers.
fn reach(documents: [Document], profile: Profile, waivers: [Waiver]) -> Progress {
  planning.obtain_all(documents, profile, waivers, planning.start(profile))
}

fn plan(documents: [Document], profile: Profile, waivers: [Waiver]) -> Choice {
  goals = profile.goals(documents)
  progress = reach(documents, profile, waivers)
  if goals.any(goal => not progress.held.has(goal)) { panic("a choice frees the profile") }
  Choice { waivers, order: planning.order_for(documents, profile, waivers, progress, goals) }
}

// Drops each waiver in turn if the others are enough.
fn without_spares(documents: [Document], profile: Profile, enough: [Waiver]) -> List<Waiver> {
  goals = profile.goals(documents)
  var kept = copy enough
  for spare in enough {
    others = kept.filter(waiver => waiver != spare)
    held = reach(documents, profile, others).held
    if goals.all(goal => held.has(goal)) { kept = others }
  }

  kept
}
