// Finds every single waiver that would get a blocked goal, and the order that each makes workable.
import ./counter
import ./office { Document, Profile, Waiver }
import ./planning { Progress }
import ./rules { Application }

// A waiver, and the order that it makes workable.
pub data Remedy { waiver: Waiver, order: List<Application> }

// A waiver that frees something, and all that can be obtained with it.
pub type Opening { waiver: Waiver, progress: Progress }

pub spec fn works(documents: [Document], profile: Profile, goal: Size, remedy: Remedy) -> Bool {
  rules.leads_to(documents, profile, [remedy.waiver], remedy.order, goal)
    and rules.is_never_circular(remedy.order)
    and rules.is_allowed(documents, remedy.waiver)
}

pub spec fn leaves_none_out(
  documents: [Document],
  profile: Profile,
  goal: Size,
  remedies: [Remedy],
) -> Bool {
  every waiver: Waiver {
    (any remedy in remedies { remedy.waiver == waiver })
      or rules.is_out_of_reach(documents, profile, [waiver], goal)
  }
}

// `held` is all that can be obtained without a waiver.
pub fn for_goal(
  documents: [Document],
  profile: Profile,
  held: Set<Size>,
  openings: [Opening],
  goal: Size,
) -> List<Remedy> {
  proved require not held.has(goal) and are_all_openings(documents, profile, held, openings)
  claim every remedy in result { works(documents, profile, goal, remedy) }
  claim leaves_none_out(documents, profile, goal, result)

  var remedies = List<Remedy>()
  for at, opening in openings {
    invariant every done in openings[..at] {
      (any remedy in remedies { remedy.waiver == done.waiver })
        or rules.is_out_of_reach(documents, profile, [done.waiver], goal)
    }

    if opening.progress.held.has(goal) {
      order = planning.order_for(documents, profile, [opening.waiver], opening.progress, [goal])
      remedies.push(Remedy { waiver: opening.waiver, order })
    }
  }

  prove every waiver: Waiver {
    if planning.is_settled(documents, profile, [waiver], held) {
      rules.is_out_of_reach(documents, profile, [waiver], goal)
    }
  } by {
    planning.stays_out_of_reach(documents, profile, [waiver], held)
  }

  remedies
}

spec fn is_opening(documents: [Document], profile: Profile, opening: Opening) -> Bool {
  planning.is_full_reach(documents, profile, [opening.waiver], opening.progress)
    and rules.is_allowed(documents, opening.waiver)
}

// Any waiver that isn't among the openings frees nothing.
pub spec fn are_all_openings(
  documents: [Document],
  profile: Profile,
  held: Set<Size>,
  openings: [Opening],
) -> Bool {
  (every opening in openings { is_opening(documents, profile, opening) }) and every waiver: Waiver {
    (any opening in openings { opening.waiver == waiver })
      or planning.is_settled(documents, profile, [waiver], held)
  }
}

// Tries each waiver once for the profile, so that its goals can share the work.
pub fn find_openings(documents: [Document], profile: Profile, progress: Progress) -> List<Opening> {
  proved require planning.is_full_reach(documents, profile, [], progress)
  claim are_all_openings(documents, profile, progress.held, result)

  waivers = all_waivers(documents).keys()
  var openings = List<Opening>()
  for at, waiver in waivers {
    invariant every done in waivers[..at] {
      (any opening in openings { opening.waiver == done })
        or planning.is_settled(documents, profile, [done], progress.held)
    }

    // A waiver can only help if it first frees its own document.
    if progress.held.has(waiver.document)
        or counter.apply(documents, profile, [waiver], progress.held, waiver.document) is none {
      continue
    }

    openings.push(Opening {
      waiver,
      progress: planning.reach_from(documents, profile, [waiver], progress),
    })
  }

  openings
}

// Each waiver that could still be granted. It's a Set because a line that several ways share is one
// waiver.
pub fn all_waivers(documents: [Document]) -> Set<Waiver> {
  claim every waiver: Waiver { result.has(waiver) == rules.is_allowed(documents, waiver) }

  var waivers = Set<Waiver>()
  for document in 0..documents.size {
    lines = lines_of(documents[document])
    waivers.extend(lines.map(line => Waiver { document, line }))
  }

  waivers
}

fn lines_of(document: Document) -> List<Int> {
  claim every line: Int { result.has(line) == rules.has_waivable_line(document, line) }

  document.ways.flat_map(way => way.requirements.filter_map(requirement => {
    if requirement.force is :waivable { requirement.line } else { none }
  }))
}
