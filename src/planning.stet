// Finds what an applicant can eventually obtain, and in what order. It starts from the papers that
// they hold and only ever adds a document that those papers earn, so a circle can't support itself.
import ./counter
import ./office { Document, Profile, Requirement, Waiver }
import ./rules { Application }

// The applications made so far, and the papers that the applicant then holds.
pub data Progress { order: List<Application>, held: Set<Size> }

pub spec fn is_honest(
  documents: [Document],
  profile: Profile,
  waiver: Waiver?,
  progress: Progress,
) -> Bool {
  rules.is_workable(documents, profile, waiver, progress.order)
    and rules.is_never_circular(progress.order)
    and every paper: Size {
      progress.held.has(paper)
        == rules.has_after(profile, progress.order, progress.order.size, paper)
    }
}

// Nothing more can be obtained.
pub spec fn is_settled(
  documents: [Document],
  profile: Profile,
  waiver: Waiver?,
  held: Set<Size>,
) -> Bool {
  (every paper in profile.applicant.papers { held.has(paper) })
    and every document in 0..documents.size {
      held.has(document) or counter.is_refused(documents, profile, waiver, held, document)
    }
}

pub fn start(profile: Profile) -> Progress {
  Progress { order: [], held: profile.applicant.papers }
}

// Carries on from `progress` until nothing more can be obtained.
pub fn obtain_all(
  documents: [Document],
  profile: Profile,
  waiver: Waiver?,
  take progress: Progress,
) -> Progress {
  proved require is_honest(documents, profile, waiver, progress)
  claim is_honest(documents, profile, waiver, result)
  claim is_settled(documents, profile, waiver, result.held)

  everything = office.ids(documents)
  obtain(documents, profile, waiver, everything, edit progress)
  progress
}

// Applies for the candidates, again and again, until none of those that are left is granted.
fn obtain(
  documents: [Document],
  profile: Profile,
  waiver: Waiver?,
  candidates: [Size],
  edit progress: Progress,
) {
  proved require is_honest(documents, profile, waiver, progress)
  claim is_honest(documents, profile, waiver, progress)
  claim every document in candidates {
    progress.held.has(document)
      or counter.is_refused(documents, profile, waiver, progress.held, document)
  }

  loop {
    var has_gained = false
    for at, document in candidates {
      invariant has_gained or every done in candidates[..at] {
        progress.held.has(done)
          or counter.is_refused(documents, profile, waiver, progress.held, done)
      }

      if progress.held.has(document) { continue }
      application = counter.apply(documents, profile, waiver, progress.held, document) else continue
      record(documents, profile, waiver, application, edit progress)
      has_gained = true
    }

    if not has_gained { return }
  }
}

fn record(
  documents: [Document],
  profile: Profile,
  waiver: Waiver?,
  take application: Application,
  edit progress: Progress,
) {
  proved require is_honest(documents, profile, waiver, progress)
  proved require rules.is_granted(documents, profile, waiver, progress.held, application)
  proved require not progress.held.has(application.document)
  claim is_honest(documents, profile, waiver, progress)

  progress.held.add(application.document)
  progress.order.push(application)
}

// Cuts an order that reaches the goal down to one from which no application can be left out.
pub fn order_for(
  documents: [Document],
  profile: Profile,
  waiver: Waiver?,
  progress: Progress,
  goal: Size,
) -> List<Application> {
  proved require is_honest(documents, profile, waiver, progress) and progress.held.has(goal)
  claim rules.leads_to(documents, profile, waiver, result, goal) and rules.is_never_circular(result)

  used = documents_behind(progress.order, goal)
  var best = reach_by(documents, profile, waiver, used, goal)
    else panic("the documents behind a goal are enough to obtain it")
  for spare in reverse used {
    others = best.map(application => application.document).filter(document => document != spare)
    if reach_by(documents, profile, waiver, others, goal) is some(shorter) { best = shorter }
  }

  best
}

// An order that reaches the goal by applying only for the candidates.
fn reach_by(
  documents: [Document],
  profile: Profile,
  waiver: Waiver?,
  candidates: [Size],
  goal: Size,
) -> List<Application>? {
  claim if result is some(order) {
    rules.leads_to(documents, profile, waiver, order, goal) and rules.is_never_circular(order)
  }

  var progress = start(profile)
  obtain(documents, profile, waiver, candidates, edit progress)
  if progress.held.has(goal) { progress.order } else { none }
}

// The goal and each document that was applied for on its account, in the order of applying.
fn documents_behind(order: [Application], goal: Size) -> List<Size> {
  var needed = Set.of([goal])
  for application in reverse order {
    if not needed.has(application.document) { continue }
    for answer in application.answers {
      :shown(_, picks) = answer else continue
      for pick in picks {
        if pick.evidence is :paper(paper) { needed.add(paper) }
      }
    }
  }

  order.map(application => application.document).filter(document => needed.has(document))
}

// What's missing once nothing more can be obtained is missing after every workable order.
pub proof fn stays_out_of_reach(
  documents: [Document],
  profile: Profile,
  waiver: Waiver?,
  held: Set<Size>,
  goal: Size,
) {
  require is_settled(documents, profile, waiver, held), not held.has(goal)
  claim rules.is_out_of_reach(documents, profile, waiver, goal)

  prove every order: List<Application> {
    if rules.is_workable(documents, profile, waiver, order) {
      not rules.has_after(profile, order, order.size, goal)
    }
  } by {
    stays_within(documents, profile, waiver, held, order, order.size)
  }
}

proof fn stays_within(
  documents: [Document],
  profile: Profile,
  waiver: Waiver?,
  held: Set<Size>,
  order: [Application],
  done: Int,
) {
  require is_settled(documents, profile, waiver, held), 0 <= done <= order.size
  require rules.is_workable(documents, profile, waiver, order)
  claim every at in 0..done { held.has(order[at].document) }
  decreases done

  if done == 0 { return }
  stays_within(documents, profile, waiver, held, order, done - 1)
  prove every paper: Size {
    if rules.shows(order[done - 1], paper) { held.has(paper) }
  }

  prove not counter.is_refused(documents, profile, waiver, held, order[done - 1].document)
}

// Documents that each need another of their number, whichever way is tried, are never obtained by
// someone who starts with none of them.
pub proof fn a_closed_circle_stays_closed(
  documents: [Document],
  profile: Profile,
  circle: Set<Size>,
  order: [Application],
) {
  require every id in circle {
    id < documents.size
      and not profile.applicant.papers.has(id)
      and every way in documents[id].ways {
        any requirement in way.requirements { always_needs_one_of(circle, requirement) }
      }
  }

  require rules.is_workable(documents, profile, none, order)
  claim every application in order { not circle.has(application.document) }

  prove every at in 0..order.size { not circle.has(order[at].document) }
}

pub spec fn always_needs_one_of(circle: Set<Size>, requirement: Requirement) -> Bool {
  requirement.asked_of.groups.is_empty()
    and requirement.force is not :waived
    and every demand in requirement.alternatives { demand is :paper(paper) and circle.has(paper) }
}
