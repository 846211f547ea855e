// What a clerk would accept. The claims elsewhere are stated in these terms, so nothing here calls
// the code that searches for an answer.
import ./matching { Evidence, Pick, counts_nothing_twice }
import ./office { Criteria, Demand, Document, Item, Person, Profile, Requirement, Waiver, Way }

// One application, with an answer for each requirement of the way that it uses.
pub data Application { document: Size, way: Size, answers: List<Answer> }

pub type Answer = not_asked | waived | shown(alternative: Size, picks: List<Pick>)

pub spec fn qualifies(person: Person, criteria: Criteria) -> Bool {
  every group in criteria.groups {
    any trait in group {
      match trait {
        :condition(condition) => person.conditions.has(condition)
        :not_condition(condition) => not person.conditions.has(condition)
        :holds(paper) => person.papers.has(paper)
      }
    }
  }
}

pub spec fn is_witness(profile: Profile, criteria: Criteria, evidence: Evidence) -> Bool {
  evidence is :witness(at)
    and at < profile.witnesses.size
    and qualifies(profile.witnesses[at].person, criteria)
}

pub spec fn accepts(profile: Profile, item: Item, evidence: Evidence) -> Bool {
  match item {
    :paper(paper) => evidence == :paper(paper)
    :witness(criteria) => is_witness(profile, criteria, evidence)
  }
}

// A demand for witnesses has an entry for each witness in the profile.
pub spec fn fits(profile: Profile, demand: Demand, entry: Size, evidence: Evidence) -> Bool {
  match demand {
    :paper(paper) => entry == 0 and evidence == :paper(paper)
    :witnesses(_, criteria) =>
      evidence == :witness(entry) and is_witness(profile, criteria, evidence)
    :list(_, entries) => entry < entries.size
      and any item in entries[entry] { accepts(profile, item, evidence) }
  }
}

pub spec fn satisfies(profile: Profile, demand: Demand, picks: [Pick]) -> Bool {
  count = match demand {
    :paper(_) => 1
    :witnesses(count, _) | :list(count, _) => count
  }

  picks.size >= count
    and counts_nothing_twice(picks)
    and every pick in picks { fits(profile, demand, pick.entry, pick.evidence) }
}

pub spec fn is_accepted(
  profile: Profile,
  requirement: Requirement,
  is_waived: Bool,
  answer: Answer,
) -> Bool {
  match answer {
    :not_asked => not qualifies(profile.applicant, requirement.asked_of)
    :waived => match requirement.force {
      :waivable => is_waived
      :strict => false
      :waived => true
    }
    :shown(alternative, picks) => alternative < requirement.alternatives.size
      and satisfies(profile, requirement.alternatives[alternative], picks)
  }
}

pub spec fn waives(waivers: [Waiver], document: Size, requirement: Requirement) -> Bool {
  waivers.has(Waiver { document, line: requirement.line })
}

pub spec fn has_waivable_line(document: Document, line: Int) -> Bool {
  any way in document.ways {
    any requirement in way.requirements {
      requirement.line == line and requirement.force is :waivable
    }
  }
}

// The waiver is of a `needs` line that isn't strict, and hasn't been granted already.
pub spec fn is_allowed(documents: [Document], waiver: Waiver) -> Bool {
  waiver.document < documents.size and has_waivable_line(documents[waiver.document], waiver.line)
}

pub spec fn may_use(profile: Profile, way: Way) -> Bool {
  every restriction in way.restrictions { qualifies(profile.applicant, restriction.criteria) }
}

pub spec fn follows_way(
  profile: Profile,
  waivers: [Waiver],
  document: Size,
  way: Way,
  answers: [Answer],
) -> Bool {
  may_use(profile, way)
    and answers.size == way.requirements.size
    and every at, requirement in way.requirements {
      is_accepted(profile, requirement, waives(waivers, document, requirement), answers[at])
    }
}

// The office would grant this application, if the applicant really has the papers that it shows.
pub spec fn is_in_order(
  documents: [Document],
  profile: Profile,
  waivers: [Waiver],
  application: Application,
) -> Bool {
  Application { document, way, answers } = application
  document < documents.size
    and way < documents[document].ways.size
    and follows_way(profile, waivers, document, documents[document].ways[way], answers)
}

pub spec fn is_at_hand(held: Set<Size>, evidence: Evidence) -> Bool {
  if evidence is :paper(paper) { held.has(paper) } else { true }
}

pub spec fn shows_only(held: Set<Size>, answer: Answer) -> Bool {
  if answer is :shown(_, picks) {
    every pick in picks { is_at_hand(held, pick.evidence) }
  } else {
    true
  }
}

// The office would grant this application to someone who holds these papers.
pub spec fn is_granted(
  documents: [Document],
  profile: Profile,
  waivers: [Waiver],
  held: Set<Size>,
  application: Application,
) -> Bool {
  is_in_order(documents, profile, waivers, application)
    and every answer in application.answers { shows_only(held, answer) }
}

pub spec fn shows(application: Application, paper: Size) -> Bool {
  any answer in application.answers {
    answer is :shown(_, picks) and any pick in picks { pick.evidence == :paper(paper) }
  }
}

// The applicant has this paper once the first `done` applications have been granted.
pub spec fn has_after(profile: Profile, order: [Application], done: Int, paper: Size) -> Bool {
  profile.applicant.papers.has(paper)
    or any at in 0..order.size { at < done and order[at].document == paper }
}

// Each application is in order, and shows only papers that the applicant has by then.
pub spec fn is_workable(
  documents: [Document],
  profile: Profile,
  waivers: [Waiver],
  order: [Application],
) -> Bool {
  every at, application in order {
    is_in_order(documents, profile, waivers, application) and every paper: Size {
      if shows(application, paper) { has_after(profile, order, at, paper) }
    }
  }
}

// No document is shown in its own application, or in any that comes before that.
pub spec fn is_never_circular(order: [Application]) -> Bool {
  every later in 0..order.size {
    every at in 0..later + 1 { not shows(order[at], order[later].document) }
  }
}

pub spec fn repeats_nothing(order: [Application]) -> Bool {
  every later in 0..order.size {
    every at in 0..later { order[at].document != order[later].document }
  }
}

pub spec fn leads_to(
  documents: [Document],
  profile: Profile,
  waivers: [Waiver],
  order: [Application],
  goal: Size,
) -> Bool {
  is_workable(documents, profile, waivers, order) and has_after(profile, order, order.size, goal)
}

// One order gets all of these goals, and applies for no document twice.
pub spec fn leads_to_all(
  documents: [Document],
  profile: Profile,
  waivers: [Waiver],
  order: [Application],
  goals: [Size],
) -> Bool {
  is_workable(documents, profile, waivers, order)
    and is_never_circular(order)
    and repeats_nothing(order)
    and every goal in goals { has_after(profile, order, order.size, goal) }
}

// No order of applications, however long, gets this document.
pub spec fn is_out_of_reach(
  documents: [Document],
  profile: Profile,
  waivers: [Waiver],
  goal: Size,
) -> Bool {
  every order: List<Application> { not leads_to(documents, profile, waivers, order, goal) }
}

// `held` is just what the applicant starts with or can obtain without a waiver.
pub spec fn is_all_within_reach(documents: [Document], profile: Profile, held: Set<Size>) -> Bool {
  every paper: Size {
    held.has(paper) != is_out_of_reach(documents, profile, [], paper)
  }
}

// A profile that names no goals wants each document that it lacks and may apply for.
pub spec fn is_goal(documents: [Document], profile: Profile, paper: Size) -> Bool {
  if not profile.wants.is_empty() { return profile.wants.has(paper) }
  paper < documents.size
    and not profile.applicant.papers.has(paper)
    and any way in documents[paper].ways { may_use(profile, way) }
}

// Every one of the profile's goals can be obtained.
pub spec fn is_free(documents: [Document], profile: Profile, waivers: [Waiver]) -> Bool {
  every goal: Size {
    if is_goal(documents, profile, goal) { not is_out_of_reach(documents, profile, waivers, goal) }
  }
}

// The profile is blocked, and with this one waiver it can obtain every one of its goals.
pub spec fn frees(documents: [Document], profile: Profile, waiver: Waiver) -> Bool {
  not is_free(documents, profile, []) and is_free(documents, profile, [waiver])
}

// No set of this many waivers, or of fewer, would free the profile.
pub spec fn takes_more_than(documents: [Document], profile: Profile, count: Int) -> Bool {
  every waivers: List<Waiver> {
    if waivers.size <= count { not is_free(documents, profile, waivers) }
  }
}

// Without any one of these waivers, the others wouldn't free the profile.
pub spec fn has_no_spare(documents: [Document], profile: Profile, waivers: [Waiver]) -> Bool {
  every spare in waivers {
    not is_free(documents, profile, waivers.filter(waiver => waiver != spare))
  }
}

// No waivers at all would get this document.
pub spec fn is_hopeless(documents: [Document], profile: Profile, goal: Size) -> Bool {
  every waivers: List<Waiver> { is_out_of_reach(documents, profile, waivers, goal) }
}

// These picks all count toward the demand, whether or not they're enough.
pub spec fn counts_toward(profile: Profile, demand: Demand, picks: [Pick]) -> Bool {
  counts_nothing_twice(picks)
    and every pick in picks { fits(profile, demand, pick.entry, pick.evidence) }
}

pub spec fn can_show(profile: Profile, held: Set<Size>, demand: Demand, picks: [Pick]) -> Bool {
  counts_toward(profile, demand, picks) and every pick in picks { is_at_hand(held, pick.evidence) }
}

// Whoever holds these papers can show fewer than `count` things toward the demand.
pub spec fn shows_fewer(profile: Profile, held: Set<Size>, demand: Demand, count: Int) -> Bool {
  every picks: List<Pick> {
    if can_show(profile, held, demand, picks) { picks.size < count }
  }
}

// With this one paper more, the applicant could show more toward the demand than they can now.
pub spec fn would_help(profile: Profile, held: Set<Size>, demand: Demand, paper: Size) -> Bool {
  not held.has(paper) and any picks: List<Pick> {
    counts_toward(profile, demand, picks)
      and (every pick in picks {
        is_at_hand(held, pick.evidence) or pick.evidence == :paper(paper)
      })
      and shows_fewer(profile, held, demand, picks.size)
  }
}

// The requirement is asked of the applicant, and nothing that they could show would meet it.
pub spec fn is_unmet(profile: Profile, held: Set<Size>, requirement: Requirement) -> Bool {
  every answer: Answer {
    not (is_accepted(profile, requirement, false, answer) and shows_only(held, answer))
  }
}

pub spec fn lacks(
  profile: Profile,
  held: Set<Size>,
  requirement: Requirement,
  paper: Size,
) -> Bool {
  is_unmet(profile, held, requirement)
    and any demand in requirement.alternatives { would_help(profile, held, demand, paper) }
}

// The applicant can't meet this line of the document, on a way that they may use, and the paper
// would count toward it.
pub spec fn waits_for(
  profile: Profile,
  held: Set<Size>,
  document: Document,
  line: Int,
  paper: Size,
) -> Bool {
  any way in document.ways {
    may_use(profile, way) and any requirement in way.requirements {
      requirement.line == line and lacks(profile, held, requirement, paper)
    }
  }
}

// This line of the document closes a way to the applicant, or can't be met on a way that's open.
pub spec fn is_in_the_way(
  profile: Profile,
  held: Set<Size>,
  document: Document,
  line: Int,
) -> Bool {
  any way in document.ways {
    if may_use(profile, way) {
      any requirement in way.requirements {
        requirement.line == line and is_unmet(profile, held, requirement)
      }
    } else {
      any restriction in way.restrictions {
        restriction.line == line and not qualifies(profile.applicant, restriction.criteria)
      }
    }
  }
}

// Each of these documents is held, or would be granted to someone who had them all.
pub spec fn vouch_for_each_other(
  documents: [Document],
  profile: Profile,
  held: Set<Size>,
  group: Set<Size>,
) -> Bool {
  every id in group {
    id < documents.size
      and (held.has(id) or any application: Application {
        application.document == id and is_granted(documents, profile, [], group, application)
      })
  }
}

// The goal could be had if documents were allowed to vouch for each other.
pub spec fn could_be_vouched_for(
  documents: [Document],
  profile: Profile,
  held: Set<Size>,
  goal: Size,
) -> Bool {
  any group: Set<Size> {
    group.has(goal) and vouch_for_each_other(documents, profile, held, group)
  }
}
