// Searches for the smallest sets of waivers that free a profile. It picks a blocked document,
// waives the unmet lines of one of its ways, obtains whatever follows, and goes on from there. What
// follows doesn't depend on which way was taken, so the work grows with the documents and not their
// lines.
import ./hurdles { Holdings, Route }
import ./obstacles
import ./office { Document, Profile, Waiver }

const max_listed = 10

// How many sets of waivers were found, and the first few in the order of their lines.
pub data Tally { count: Int = 0, first: List<List<Waiver>> = [] }

// `routes` has an item for each document.
data Search { profile: read Profile, goals: [Size], routes: List<List<Route>> }

// Finds the sets of `size` waivers that get the goals for someone who holds these papers. The tally
// is only right if no smaller set would do.
pub fn find(
  documents: [Document],
  profile: Profile,
  goals: [Size],
  take held: Set<Size>,
  size: Size,
) -> Tally {
  // A document that no goal waits for makes no difference. Calling it held keeps it from being
  // tried.
  all_obstacles = obstacles.find_all(documents, profile, held)
  behind = Set.of(goals.flat_map(goal => obstacles.blocked_behind(all_obstacles, goal)))
  held.extend(office.ids(documents).filter(id => not behind.has(id)))
  routes = documents.map(document => hurdles.routes_to(profile, held, document))
  Search { profile, goals, routes }.explore(Holdings { held }, size, Set())
}

// A set that includes one of those in `tried_above` has been counted already, so it's passed over.
fn Search.explore(
  self,
  take at_first: Holdings,
  budget: Size,
  tried_above: Set<List<Waiver>>,
) -> Tally {
  holdings = @settle(at_first)
  if @goals.all(goal => holdings.held.has(goal)) { return Tally { count: 1, first: [[]] } }
  if budget == 0 { return Tally {} }

  var tally = Tally {}, tried = copy tried_above
  for document, routes in @routes {
    if holdings.held.has(document) { continue }
    shortfalls = routes.filter_map(route => route.shortfall(@profile, holdings, document))
    for shortfall in shortfalls {
      if shortfall.size > budget or tried.has(shortfall) { continue }
      var more = copy holdings
      more.add(document)
      rest = @explore(more, budget - shortfall.size, tried)
      for other in shortfalls {
        if other.size == shortfall.size and tried.add(other) { tally.add(other, rest) }
      }
    }
  }

  tally
}

// Adds all that can be obtained with these papers.
fn Search.settle(self, take holdings: Holdings) -> Holdings {
  loop {
    var has_gained = false
    for document, routes in @routes {
      if holdings.held.has(document) { continue }
      if routes.any(route => route.is_clear(@profile, holdings)) {
        holdings.add(document)
        has_gained = true
      }
    }

    if not has_gained { return holdings }
  }
}

// Counts these waivers together with each set in `rest`.
fn Tally.add(edit self, waivers: [Waiver], rest: Tally) {
  if rest.first.is_empty() { return }
  @count += rest.count
  for others in rest.first {
    @first.push((waivers + others).sorted_by(waiver => waiver.line))
  }

  @first.sort_by(set => set.map(waiver => waiver.line))
  @first.truncate(max_listed)
}
