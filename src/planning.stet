// Finds what an applicant can eventually obtain, and in what order. It starts from the papers that
// they hold and only ever adds a document that those papers earn, so a circle can't support itself.
import ./counter
import ./office { Document, Profile, Requirement, Waiver }
import ./rules { Application }

// The applications made so far, and the papers that the applicant then holds.
pub data Progress { order: List<Application>, held: Set<Size> }

pub spec fn is_honest(
  documents: [Document],
  profile: Profile,
  waivers: [Waiver],
  progress: Progress,
) -> Bool {
  rules.is_workable(documents, profile, waivers, progress.order)
    and rules.is_never_circular(progress.order)
    and rules.repeats_nothing(progress.order)
    and every paper: Size {
      progress.held.has(paper)
        == rules.has_after(profile, progress.order, progress.order.size, paper)
    }
}

// Nothing more can be obtained.
pub spec fn is_settled(
  documents: [Document],
  profile: Profile,
  waivers: [Waiver],
  held: Set<Size>,
) -> Bool {
  (every paper in profile.applicant.papers { held.has(paper) })
    and every document in 0..documents.size {
      held.has(document) or counter.is_refused(documents, profile, waivers, held, document)
    }
}

// The progress is honest, and has just those papers that some order would get with these waivers.
pub spec fn is_full_reach(
  documents: [Document],
  profile: Profile,
  waivers: [Waiver],
  progress: Progress,
) -> Bool {
  is_honest(documents, profile, waivers, progress)
    and is_settled(documents, profile, waivers, progress.held)
    and every paper: Size {
      progress.held.has(paper) != rules.is_out_of_reach(documents, profile, waivers, paper)
    }
}

// All that can be obtained with these waivers.
pub fn reach(documents: [Document], profile: Profile, waivers: [Waiver]) -> Progress {
  claim is_full_reach(documents, profile, waivers, result)

  reach_from(documents, profile, waivers, start(profile))
}

fn start(profile: Profile) -> Progress { Progress { order: [], held: profile.applicant.papers } }

// The same, but carries on from `progress`.
pub fn reach_from(
  documents: [Document],
  profile: Profile,
  waivers: [Waiver],
  take progress: Progress,
) -> Progress {
  proved require is_honest(documents, profile, waivers, progress)
  claim is_full_reach(documents, profile, waivers, result)

  everything = office.ids(documents)
  obtain(documents, profile, waivers, everything, edit progress)
  proof stays_out_of_reach(documents, profile, waivers, progress.held)
  progress
}

// Applies for the candidates, again and again, until none of those that are left is granted.
fn obtain(
  documents: [Document],
  profile: Profile,
  waivers: [Waiver],
  candidates: [Size],
  edit progress: Progress,
) {
  proved require is_honest(documents, profile, waivers, progress)
  claim is_honest(documents, profile, waivers, progress)
  claim every document in candidates {
    progress.held.has(document)
      or counter.is_refused(documents, profile, waivers, progress.held, document)
  }

  loop {
    var has_gained = false
    for at, document in candidates {
      invariant has_gained or every done in candidates[..at] {
        progress.held.has(done)
          or counter.is_refused(documents, profile, waivers, progress.held, done)
      }

      if progress.held.has(document) { continue }
      application =
        counter.apply(documents, profile, waivers, progress.held, document) else continue
      record(documents, profile, waivers, application, edit progress)
      has_gained = true
    }

    if not has_gained { return }
  }
}

fn record(
  documents: [Document],
  profile: Profile,
  waivers: [Waiver],
  take application: Application,
  edit progress: Progress,
) {
  proved require is_honest(documents, profile, waivers, progress)
  proved require rules.is_granted(documents, profile, waivers, progress.held, application)
  proved require not progress.held.has(application.document)
  claim is_honest(documents, profile, waivers, progress)

  progress.held.add(application.document)
  progress.order.push(application)
}

// Cuts an order that reaches the goals down to one from which no application can be left out.
pub fn order_for(
  documents: [Document],
  profile: Profile,
  waivers: [Waiver],
  progress: Progress,
  goals: [Size],
) -> List<Application> {
  proved require is_honest(documents, profile, waivers, progress)
  proved require every goal in goals { progress.held.has(goal) }
  claim rules.leads_to_all(documents, profile, waivers, result, goals)

  used = documents_behind(progress.order, goals)
  var best = order_among(documents, profile, waivers, used, goals)
    else panic("the documents behind a goal are enough to obtain it")
  for spare in reverse used {
    others = best.map(application => application.document).filter(document => document != spare)
    if order_among(documents, profile, waivers, others, goals) is some(shorter) { best = shorter }
  }

  best
}

// An order that reaches the goals by applying only for the candidates.
fn order_among(
  documents: [Document],
  profile: Profile,
  waivers: [Waiver],
  candidates: [Size],
  goals: [Size],
) -> List<Application>? {
  claim if result is some(order) {
    rules.leads_to_all(documents, profile, waivers, order, goals)
  }

  var progress = start(profile)
  obtain(documents, profile, waivers, candidates, edit progress)
  if goals.all(goal => progress.held.has(goal)) { progress.order } else { none }
}

// The goals and each document that was applied for on their account, in the order of applying.
fn documents_behind(order: [Application], goals: [Size]) -> List<Size> {
  var needed = Set.of(goals)
  for application in reverse order {
    if not needed.has(application.document) { continue }
    for answer in application.answers {
      :shown(_, picks) = answer else continue
      for pick in picks {
        if pick.evidence is :paper(paper) { needed.add(paper) }
      }
    }
  }

  order.map(application => application.document).filter(document => needed.has(document))
}

// What's missing once nothing more can be obtained is missing after every workable order.
pub proof fn stays_out_of_reach(
  documents: [Document],
  profile: Profile,
  waivers: [Waiver],
  held: Set<Size>,
) {
  require is_settled(documents, profile, waivers, held)
  claim every goal: Size {
    if not held.has(goal) { rules.is_out_of_reach(documents, profile, waivers, goal) }
  }

  prove every order: List<Application> {
    if rules.is_workable(documents, profile, waivers, order) {
      every at in 0..order.size { held.has(order[at].document) }
    }
  } by {
    stays_within(documents, profile, waivers, held, order, order.size)
  }
}

proof fn stays_within(
  documents: [Document],
  profile: Profile,
  waivers: [Waiver],
  held: Set<Size>,
  order: [Application],
  done: Int,
) {
  require is_settled(documents, profile, waivers, held), 0 <= done <= order.size
  require rules.is_workable(documents, profile, waivers, order)
  claim every at in 0..done { held.has(order[at].document) }
  decreases done

  if done == 0 { return }
  stays_within(documents, profile, waivers, held, order, done - 1)
  prove every paper: Size {
    if rules.shows(order[done - 1], paper) { held.has(paper) }
  }

  prove not counter.is_refused(documents, profile, waivers, held, order[done - 1].document)
}

// This proves rule 2 in NOTES.md, so it needs no caller. Documents that each need another of their
// number, whichever way is tried, are never obtained by someone who starts with none of them.
pub proof fn no_document_establishes_its_own_prerequisites(
  documents: [Document],
  profile: Profile,
  circle: Set<Size>,
  order: [Application],
) {
  require every id in circle {
    id < documents.size
      and not profile.applicant.papers.has(id)
      and every way in documents[id].ways {
        any requirement in way.requirements { always_needs_one_of(circle, requirement) }
      }
  }

  require rules.is_workable(documents, profile, [], order)
  claim every application in order { not circle.has(application.document) }

  prove every at in 0..order.size { not circle.has(order[at].document) }
}

pub spec fn always_needs_one_of(circle: Set<Size>, requirement: Requirement) -> Bool {
  requirement.asked_of.groups.is_empty()
    and requirement.force is not :waived
    and every demand in requirement.alternatives { demand is :paper(paper) and circle.has(paper) }
}

// This proves rule 8 in NOTES.md, so it needs no caller. Whatever waivers there are, a workable
// order shows something for each strict line that's asked.
pub proof fn a_strict_line_is_never_waived(
  documents: [Document],
  profile: Profile,
  waivers: [Waiver],
  order: [Application],
) {
  require rules.is_workable(documents, profile, waivers, order)
  claim every step in order {
    every at, requirement in documents[step.document].ways[step.way].requirements {
      if requirement.force is :strict {
        step.answers[at] is :shown(_, _)
          or (step.answers[at] is :not_asked
            and not rules.qualifies(profile.applicant, requirement.asked_of))
      }
    }
  }
}
