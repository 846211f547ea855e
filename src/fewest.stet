// Decides how few waivers would let a profile obtain all of its goals together.
import ./hurdles
import ./office { Document, Profile, Waiver }
import ./planning
import ./remedies
import ./rules { Application }
import ./search { Search }

// Beyond this many waivers, the smallest sets aren't searched for.
pub const max_searched = 4

// Some waivers, and one order that reaches every goal with them.
pub data Choice { waivers: List<Waiver>, order: List<Application> }

pub type Fewest =
  | zero
  | exactly(size: Size, choices: List<Choice>, unlisted: Int)
  | many(Choice)
  | hopeless(goals: List<Size>)

pub spec fn is_right(documents: [Document], profile: Profile, found: Fewest) -> Bool {
  (found is :zero) == rules.is_free(documents, profile, []) and match found {
    :zero => true
    :exactly(size, choices, _) => rules.takes_more_than(documents, profile, size - 1)
      and choices.size > 0
      and every choice in choices {
        choice.waivers.size == size and works(documents, profile, choice)
      }
    :many(choice) =>
      rules.takes_more_than(documents, profile, 4) and works(documents, profile, choice)
    :hopeless(goals) => goals.size > 0 and every id: Size {
      goals.has(id)
        == (rules.is_goal(documents, profile, id) and rules.is_hopeless(documents, profile, id))
    }
  }
}

// Each waiver is allowed and needed, and with just these the order gets every goal.
pub spec fn works(documents: [Document], profile: Profile, choice: Choice) -> Bool {
  Choice { waivers, order } = choice
  (every waiver in waivers { rules.is_allowed(documents, waiver) })
    and rules.has_no_spare(documents, profile, waivers)
    and rules.is_workable(documents, profile, waivers, order)
    and rules.is_never_circular(order)
    and rules.repeats_nothing(order)
    and every goal: Size {
      if rules.is_goal(documents, profile, goal) {
        rules.has_after(profile, order, order.size, goal)
      }
    }
}

pub fn find(documents: [Document], profile: Profile) -> Fewest {
  claim is_right(documents, profile, result)

  goals = profile.goals(documents)
  held = planning.reach(documents, profile, []).held
  if goals.all(goal => held.has(goal)) { return :zero }

  allowed = remedies.all_waivers(documents).keys().sorted()
  at_most = planning.reach(documents, profile, allowed).held
  hopeless = goals.filter(goal => not at_most.has(goal))
  prove every goal: Size {
    every waivers: List<Waiver> {
      if not at_most.has(goal) { rules.is_out_of_reach(documents, profile, waivers, goal) }
    }
  } by {
    more_waivers_never_hurt(documents, profile, waivers, allowed)
  }

  if not hopeless.is_empty() { return :hopeless(hopeless) }

  search = Search(documents, profile, held)
  for size in 1..max_searched + 1 {
    invariant rules.takes_more_than(documents, profile, size - 1)

    tally = search.find(size)
    if tally.first.is_empty() { continue }
    choices = tally.first.map(waivers => choice_of(documents, profile, waivers))
    return :exactly(size, choices, tally.count - choices.size)
  }

  :many(choice_of(documents, profile, without_spares(documents, profile, allowed)))
}

// Finds the order that goes with these waivers.
fn choice_of(documents: [Document], profile: Profile, waivers: [Waiver]) -> Choice {
  proved require rules.has_no_spare(documents, profile, waivers)
  claim result.waivers == waivers and works(documents, profile, result)
  claim rules.is_free(documents, profile, result.waivers)

  goals = profile.goals(documents)
  progress = planning.reach(documents, profile, waivers)

  // The search isn't proved to find only sets that work, so the proof rests on this check.
  if goals.any(goal => not progress.held.has(goal)) { panic("a choice frees the profile") }
  prove every spare in waivers { rules.is_allowed(documents, spare) } by {
    if not rules.is_allowed(documents, spare) {
      more_waivers_never_hurt(
        documents,
        profile,
        waivers,
        waivers.filter(waiver => waiver != spare),
      )
    }
  }

  Choice { waivers, order: planning.order_for(documents, profile, waivers, progress, goals) }
}

// Drops each waiver in turn if the others are enough.
fn without_spares(documents: [Document], profile: Profile, enough: [Waiver]) -> List<Waiver> {
  proved require rules.is_free(documents, profile, enough)
  claim rules.is_free(documents, profile, result) and rules.has_no_spare(documents, profile, result)

  goals = profile.goals(documents)
  var kept = copy enough
  for at, spare in enough {
    invariant rules.is_free(documents, profile, kept)
    invariant every waiver in kept {
      enough[at..].has(waiver) or is_needed(documents, profile, kept, waiver)
    }

    others = kept.filter(waiver => waiver != spare)
    held = planning.reach(documents, profile, others).held
    if goals.all(goal => held.has(goal)) {
      kept = others
    } else {
      prove every fewer: List<Waiver> {
        if hurdles.includes(kept, fewer) and not fewer.has(spare) {
          not rules.is_free(documents, profile, fewer)
        }
      } by {
        more_waivers_never_hurt(documents, profile, fewer, others)
      }
    }
  }

  kept
}

// None of the sets within `kept` frees the profile without this waiver.
spec fn is_needed(documents: [Document], profile: Profile, kept: [Waiver], waiver: Waiver) -> Bool {
  every fewer: List<Waiver> {
    if hurdles.includes(kept, fewer) and not fewer.has(waiver) {
      not rules.is_free(documents, profile, fewer)
    }
  }
}

proof fn more_waivers_never_hurt(
  documents: [Document],
  profile: Profile,
  fewer: [Waiver],
  more: [Waiver],
) {
  require every waiver in fewer { more.has(waiver) or not rules.is_allowed(documents, waiver) }
  claim every goal: Size {
    if rules.is_out_of_reach(documents, profile, more, goal) {
      rules.is_out_of_reach(documents, profile, fewer, goal)
    }
  }
}
