// Searches for the smallest sets of waivers that free a profile. It picks a blocked document,
// waives the unmet lines of one of its ways, obtains whatever follows, and goes on from there. What
// follows doesn't depend on which way was taken, so the work grows with the documents and not their
// lines.
import ./hurdles { Holdings, Route }
import ./obstacles
import ./office { Document, Profile, Waiver }

const max_listed = 10

// How many sets of waivers were found, and the first few in the order of their lines.
pub data Tally { count: Int = 0, first: List<List<Waiver>> = [] }

// `routes` has an item for each document.
data Search { profile: read Profile, goals: [Size], routes: List<List<Route>> }

// Finds the sets of `size` waivers that get the goals for someone who holds these papers. The tally
// is only right if no smaller set would do.
pub fn find(
  documents: [Document],
  profile: Profile,
  goals: [Size],
  take held: Set<Size>,
  size: Size,
) -> Tally {
  // A document that no goal waits for makes no difference. Calling it held keeps it from being
  // tried.
  all_obstacles = obstacles.find_all(documents, profile, held)
  behind = Set.of(goals.flat_map(goal => obstacles.blocked_behind(all_obstacles, goal)))
  held.extend(office.ids(documents).filter(id => not behind.has(id)))
  routes = documents.map(document => hurdles.routes_to(profile, held, document))
  var enough = Set<List<Size>>()
  Search { profile, goals, routes }.explore(Holdings { held }, size, Set(), edit enough)
}

// A set that includes one of those in `tried_above` has been counted already, so it's passed over.
// `enough` remembers the groups of documents that have led to every goal.
fn Search.explore(
  self,
  at_first: Holdings,
  budget: Size,
  tried_above: Set<List<Waiver>>,
  edit enough: Set<List<Size>>,
) -> Tally {
  holdings = @settle(at_first, enough) else {
    enough.put(at_first.gained.sorted())
    return Tally { count: 1, first: [[]] }
  }

  if budget == 0 { return Tally {} }

  var tally = Tally {}, tried = copy tried_above
  for document, routes in @routes {
    if holdings.held.has(document) { continue }
    shortfalls = routes.filter_map(route => route.shortfall(@profile, holdings, document))
    for shortfall in shortfalls {
      if shortfall.size > budget or tried.has(shortfall) { continue }
      var more = copy holdings
      more.add(document)
      rest = @explore(more, budget - shortfall.size, tried, edit enough)
      for other in shortfalls {
        if other.size == shortfall.size and tried.add(other) { tally.add(other, rest) }
      }
    }
  }

  tally
}

// Adds all that can be obtained with these papers, or returns none if that gets every goal.
fn Search.settle(self, take holdings: Holdings, enough: Set<List<Size>>) -> Holdings? {
  var similar = copy holdings.gained
  _ = similar.pop()
  loop {
    var has_gained = false
    for document, routes in @routes {
      if holdings.held.has(document) { continue }
      if not routes.any(route => route.is_clear(@profile, holdings)) { continue }

      // With millions of choices, this one has often been tried in place of the last that was
      // picked.
      if not enough.is_empty() and enough.has((copy similar + [document]).sorted()) { return none }
      holdings.add(document)
      has_gained = true
    }

    if @goals.all(goal => holdings.held.has(goal)) { return none }
    if not has_gained { return holdings }
  }
}

// Counts these waivers together with each set in `rest`.
fn Tally.add(edit self, waivers: [Waiver], rest: Tally) {
  @count += rest.count
  for others in rest.first { @first.push((waivers + others).sorted()) }
  @first.sort()
  @first.truncate(max_listed)
}
