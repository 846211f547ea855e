// Searches for the smallest sets of waivers that free a profile. It picks a blocked document,
// waives the unmet lines of one of its ways, obtains whatever follows, and goes on from there. What
// follows doesn't depend on which way was taken, so the work grows with the documents and not their
// lines.
import ./counter
import ./obstacles
import ./office { Document, Profile, Waiver, Way }

const max_listed = 10

// How many sets of waivers were found, and the first few in the order of their lines.
pub data Tally { count: Int = 0, first: List<List<Waiver>> = [] }

// Finds the sets of `size` waivers that get the goals for someone who holds these papers. The tally
// is only right if no smaller set would do.
pub fn find(
  documents: [Document],
  profile: Profile,
  goals: [Size],
  take held: Set<Size>,
  size: Size,
) -> Tally {
  // A document that no goal waits for makes no difference. Calling it held keeps it from being
  // tried.
  all_obstacles = obstacles.find_all(documents, profile, held)
  behind = Set.of(goals.flat_map(goal => obstacles.blocked_behind(all_obstacles, goal)))
  held.extend(office.ids(documents).filter(id => not behind.has(id)))
  explore(documents, profile, goals, held, size, Set())
}

// A set that includes one of those in `tried` has been counted already, so it's passed over.
fn explore(
  documents: [Document],
  profile: Profile,
  goals: [Size],
  take at_first: Set<Size>,
  budget: Size,
  tried_above: Set<List<Waiver>>,
) -> Tally {
  held = settle(documents, profile, at_first)
  if goals.all(goal => held.has(goal)) { return Tally { count: 1, first: [[]] } }
  if budget == 0 { return Tally {} }

  var tally = Tally {}, tried = copy tried_above
  for document in 0..documents.size {
    if held.has(document) { continue }
    shortfalls = documents[document].ways.filter_map(way => shortfall(profile, held, document, way))
    for size in 1..budget + 1 {
      options =
        Set.of(shortfalls.filter(lines => lines.size == size and not tried.has(lines))).keys()
      if options.is_empty() { continue }
      var more = copy held
      more.add(document)
      tally.add(options, explore(documents, profile, goals, more, budget - size, tried))
      tried.extend(options)
    }
  }

  tally
}

// The waivers that this way would take now, unless it's closed or a strict line is unmet.
fn shortfall(profile: Profile, held: Set<Size>, document: Size, way: Way) -> List<Waiver>? {
  if not way.is_open_to(profile.applicant) { return none }
  var waivers = List<Waiver>()
  for requirement in way.requirements {
    if counter.meet(profile, held, requirement) is not none { continue }
    if requirement.force is :strict { return none }
    waivers.push_unique(Waiver { document, line: requirement.line })
  }

  waivers
}

// Adds all that can be obtained with these papers.
fn settle(documents: [Document], profile: Profile, take held: Set<Size>) -> Set<Size> {
  loop {
    var has_gained = false
    for document in 0..documents.size {
      if held.has(document) { continue }
      if counter.apply(documents, profile, [], held, document) is none { continue }
      held.add(document)
      has_gained = true
    }

    if not has_gained { return held }
  }
}

// Counts each of the options together with each set in `rest`.
fn Tally.add(edit self, options: [List<Waiver>], rest: Tally) {
  if rest.first.is_empty() { return }
  @count += options.size * rest.count
  for option in options {
    for others in rest.first {
      @first.push((option + others).sorted_by(waiver => waiver.line))
    }
  }

  @first.sort_by(waivers => waivers.map(waiver => waiver.line))
  @first.truncate(max_listed)
}
