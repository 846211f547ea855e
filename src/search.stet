// Searches for the smallest sets of waivers that free a profile. It picks a blocked document,
// waives the unmet lines of one of its ways, obtains whatever follows, and goes on from there. What
// follows doesn't depend on the way, so ways that take as many waivers share that work. It
// turns back once the waivers that are left to try couldn't get every goal.
import ./counter
import ./hurdles { Holdings, Route, includes }
import ./obstacles
import ./office { Document, Profile, Waiver }
import ./planning
import ./rules

const max_listed = 10

// How many sets of waivers were found, and the first few in the order of their lines.
pub data Tally { count: Int = 0, first: List<List<Waiver>> = [] }

// Each document's routes, for an applicant who is taken to have the `assumed` papers. Those are all
// that they can obtain without a waiver, and all that no goal waits for.
pub type Search {
  pub readonly documents: [Document],
  pub readonly profile: read Profile,
  goals: List<Size>,
  assumed: Set<Size>,
  routes: List<List<Route>>,
}
  claim @routes.size == @documents.size and every id, document in @documents {
    hurdles.cover(@routes[id], @profile, @assumed, document)
  }
  claim every paper in @profile.applicant.papers { @assumed.has(paper) }
  claim every goal in @goals { rules.is_goal(@documents, @profile, goal) }

// `held` is all that the profile can obtain without any waiver.
pub fn Search.new(documents: [Document], profile: Profile, held: Set<Size>) -> Search {
  proved require every paper in profile.applicant.papers { held.has(paper) }
  claim identical(result.documents, documents) and identical(result.profile, profile)

  // A paper that no goal waits for makes no difference. Assuming it keeps it from being tried.
  goals = profile.goals(documents)
  all_obstacles = obstacles.find_all(documents, profile, held)
  behind = Set.of(goals.flat_map(goal => obstacles.blocked_behind(all_obstacles, goal)))
  var assumed = copy held
  assumed.extend(office.ids(documents).filter(id => not behind.has(id)))

  routes = documents.map(document => hurdles.routes_to(profile, assumed, document))
  Search { documents, profile, goals, assumed, routes }
}

// Finds the sets of `size` waivers that free the profile. The tally is only right if no smaller set
// would do.
pub fn Search.find(self, size: Size) -> Tally {
  claim every waivers in result.first { waivers.size <= size }
  claim if result.first.is_empty() { rules.takes_more_than(@documents, @profile, size) }

  var enough = Set<List<Size>>()
  tally = @explore(Holdings { papers: @assumed }, size, Set(), edit enough)
  prove every waivers: List<Waiver> {
    if @misses_goal(@assumed, waivers) { not rules.is_free(@documents, @profile, waivers) }
  } by {
    a_miss_leaves_the_profile_blocked(self, waivers)
  }

  tally
}

// Counts the sets of up to `budget` more waivers that get every goal from here. A set that includes
// one of the shortfalls in `tried_above` has been counted already, so it's passed over. `enough`
// remembers the groups of picked documents that have led to every goal.
fn Search.explore(
  self,
  at_first: Holdings,
  budget: Size,
  tried_above: Set<List<Waiver>>,
  edit enough: Set<List<Size>>,
) -> Tally {
  proved require at_first.grew_from(@assumed)
  claim every waivers in result.first { waivers.size <= budget }
  claim if result.first.is_empty() { @all_candidates_miss(at_first.papers, budget, tried_above) }

  // First obtain all that takes no further waiver.
  holdings = @advance(at_first, budget: 0, tried: Set(), enough) else {
    enough.put(at_first.gained.sorted())
    return Tally { count: 1, first: [[]] }
  }

  if budget == 0 { return Tally {} }
  prove every waivers: List<Waiver> {
    if @misses_goal(holdings.papers, waivers) { @misses_goal(at_first.papers, waivers) }
  }

  // Turn back if a goal would be missing even if every document had the whole budget to itself.
  // With one waiver left, trying each is about as quick as looking ahead.
  if budget > 1 and @advance(holdings, budget, tried_above, enough: Set()) is not none {
    return Tally {}
  }

  var tally = Tally {}, tried = copy tried_above
  for document in 0..@documents.size {
    invariant if tally.first.is_empty() {
      @former_candidates_miss(holdings.papers, budget, tried_above, tried)
    }

    if holdings.papers.has(document) { continue }
    @try_document(document, holdings, budget, edit tally, edit tried, edit enough)
  }

  // A set that's still a candidate gets no document at all.
  prove every waivers: List<Waiver> {
    if is_candidate(waivers, budget, tried) { @stops_at(holdings.papers, at_first.papers, waivers) }
  }

  tally
}

// Counts the untried sets that get this document next.
fn Search.try_document(
  self,
  document: Size,
  holdings: Holdings,
  budget: Size,
  edit tally: Tally,
  edit tried: Set<List<Waiver>>,
  edit enough: Set<List<Size>>,
) {
  proved require holdings.grew_from(@assumed) and document < @documents.size
  proved require every waivers in tally.first { waivers.size <= budget }
  claim every waivers in tally.first { waivers.size <= budget }
  claim every part: List<Waiver> {
    if (old tried).has(part) { tried.has(part) }
  }

  claim if tally.first.is_empty() {
    (old tally).first.is_empty()
      and @former_candidates_miss(holdings.papers, budget, old tried, tried)
  }

  claim every waivers: List<Waiver> {
    if is_candidate(waivers, budget, tried) { @is_barred(document, holdings.papers, waivers) }
  }

  shortfalls = @shortfalls(holdings, document)
  for at, shortfall in shortfalls {
    invariant if tally.first.is_empty() {
      (old tally).first.is_empty()
        and @former_candidates_miss(holdings.papers, budget, old tried, tried)
    }

    invariant every done in shortfalls[..at] { done.size > budget or tried.has(done) }

    if not is_worth_trying(shortfall, budget, tried) { continue }
    var more = copy holdings
    more.add(document)
    rest = @explore(more, budget - shortfall.size, tried, edit enough)
    prove every other in shortfalls {
      if rest.first.is_empty() and other.size == shortfall.size {
        @candidates_with_shortfall_miss(other, holdings.papers, budget, tried)
      }
    } by {
      a_shortfall_does_no_more_than_its_document(
        self, holdings.papers, more.papers, document, other, budget, tried,
      )
    }

    tally.add(shortfalls, shortfall.size, rest, edit tried)
  }
}

// Each of the document's ways has a shortfall, which is the waivers that it would take now.
fn Search.shortfalls(self, holdings: Holdings, document: Size) -> List<List<Waiver>> {
  proved require holdings.grew_from(@assumed) and document < @documents.size
  claim every shortfall in result { hurdles.is_for(document, shortfall) }
  claim every waivers: List<Waiver> {
    (any shortfall in result {
      includes(waivers, shortfall) and shortfall.size <= waivers.size
    }) or @is_barred(document, holdings.papers, waivers)
  }

  shortfalls = @routes[document].filter_map(route => route.shortfall(@profile, holdings, document))
  prove every waivers: List<Waiver> {
    every shortfall in shortfalls {
      if includes(waivers, shortfall) { shortfall.size <= waivers.size }
    }
  } by {
    pigeonhole(shortfall, waiver => waiver, waivers)
  }

  shortfalls
}

// Adds each document that can be obtained in turn, if each may have `budget` untried waivers of its
// own. Returns none if that gets every goal. It's inline so that the usual call, with a budget of
// 0, gets a loop of its own.
inline fn Search.advance(
  self,
  at_first: Holdings,
  budget: Size,
  tried: Set<List<Waiver>>,
  enough: Set<List<Size>>,
) -> Holdings? {
  proved require at_first.grew_from(@assumed)
  claim if result is some(limit) {
    limit.grew_from(@assumed)
      and (every paper in at_first.papers { limit.papers.has(paper) })
      and (any goal in @goals { not limit.papers.has(goal) })
      and every waivers: List<Waiver> {
        if is_candidate(waivers, budget, tried) {
          @stops_at(limit.papers, at_first.papers, waivers)
        }
      }
  }

  var holdings = copy at_first
  loop {
    var has_gained = false
    for document in 0..@documents.size {
      invariant holdings.grew_from(@assumed)
        and every paper in at_first.papers { holdings.papers.has(paper) }
      invariant has_gained or every waivers: List<Waiver> {
        if is_candidate(waivers, budget, tried) {
          every done in 0..document {
            holdings.papers.has(done) or @is_barred(done, holdings.papers, waivers)
          }
        }
      }

      if holdings.papers.has(document) { continue }
      if not @can_obtain(document, holdings, budget, tried) { continue }
      if was_enough_instead(enough, at_first.gained, document) { return none }
      holdings.add(document)
      has_gained = true
    }

    if @goals.all(goal => holdings.papers.has(goal)) { return none }
    if not has_gained { return holdings }
  }
}

inline fn Search.can_obtain(
  self,
  document: Size,
  holdings: Holdings,
  budget: Size,
  tried: Set<List<Waiver>>,
) -> Bool {
  proved require holdings.grew_from(@assumed) and document < @documents.size
  claim result or every waivers: List<Waiver> {
    if is_candidate(waivers, budget, tried) { @is_barred(document, holdings.papers, waivers) }
  }

  // With no waivers, a way fails at its first unmet line, so the others needn't be looked at.
  if budget == 0 {
    return @routes[document].any(route => route.is_clear(@profile, holdings))
  }

  @shortfalls(holdings, document).any(shortfall => is_worth_trying(shortfall, budget, tried))
}

fn is_worth_trying(shortfall: List<Waiver>, budget: Size, tried: Set<List<Waiver>>) -> Bool {
  shortfall.size <= budget and not tried.has(shortfall)
}

// Whether this document has led to every goal in place of the last one that was picked. Where there
// are millions of choices it usually has, which saves following each of them to its end.
fn was_enough_instead(enough: Set<List<Size>>, picked: [Size], document: Size) -> Bool {
  if enough.is_empty() { return false }
  var similar = copy picked
  _ = similar.pop()
  similar.push(document)
  similar.sort()
  enough.has(similar)
}

// Counts each untried shortfall of this size together with each set in `rest`.
fn Tally.add(
  edit self,
  shortfalls: [List<Waiver>],
  size: Size,
  rest: Tally,
  edit tried: Set<List<Waiver>>,
) {
  claim every part: List<Waiver> {
    tried.has(part) == ((old tried).has(part) or (shortfalls.has(part) and part.size == size))
  }

  claim if @first.is_empty() {
    (old @first).is_empty() and (rest.first.is_empty() or identical(tried, old tried))
  }

  claim every waivers in @first {
    (old @first).has(waivers) or any others in rest.first { waivers.size == size + others.size }
  }

  for shortfall in shortfalls {
    if shortfall.size != size or not tried.add(shortfall) { continue }
    @count += rest.count
    @first.append(rest.first.map(others => (shortfall + others).sorted()))
  }

  @first.sort()
  @first.truncate(max_listed)
}

// The rest is only for the proof that when no set is found, there is none. Its main term is that a
// set of waivers misses a goal, for someone who has the papers in `start`.
spec fn Search.misses_goal(self, start: Set<Size>, waivers: [Waiver]) -> Bool {
  opaque
  any limit: Set<Size> { @stops_at(limit, start, waivers) }
}

// With these waivers they never get beyond `limit`, and it lacks a goal.
spec fn Search.stops_at(self, limit: Set<Size>, start: Set<Size>, waivers: [Waiver]) -> Bool {
  (every paper in start { limit.has(paper) })
    and (any goal in @goals { not limit.has(goal) })
    and every id in 0..@documents.size { limit.has(id) or @is_barred(id, limit, waivers) }
}

spec fn Search.is_barred(self, id: Size, papers: Set<Size>, waivers: [Waiver]) -> Bool {
  opaque
  id < @documents.size and hurdles.is_barred(@profile, waivers, papers, id, @documents[id])
}

// The set is still to be searched: it's within the budget, and includes no shortfall that's been
// tried.
spec fn is_candidate(waivers: [Waiver], budget: Int, tried: Set<List<Waiver>>) -> Bool {
  waivers.size <= budget and every part: List<Waiver> {
    if tried.has(part) { not includes(waivers, part) }
  }
}

// The next three each say that some of the candidates miss a goal. Here it's all of them.
spec fn Search.all_candidates_miss(
  self,
  start: Set<Size>,
  budget: Int,
  tried: Set<List<Waiver>>,
) -> Bool {
  every waivers: List<Waiver> {
    if is_candidate(waivers, budget, tried) { @misses_goal(start, waivers) }
  }
}

// Here it's those that include this shortfall.
spec fn Search.candidates_with_shortfall_miss(
  self,
  shortfall: [Waiver],
  start: Set<Size>,
  budget: Int,
  tried: Set<List<Waiver>>,
) -> Bool {
  every waivers: List<Waiver> {
    if is_candidate(waivers, budget, tried) and includes(waivers, shortfall) {
      @misses_goal(start, waivers)
    }
  }
}

// Here it's those that were candidates `before`, and no longer are.
spec fn Search.former_candidates_miss(
  self,
  start: Set<Size>,
  budget: Int,
  before: Set<List<Waiver>>,
  tried: Set<List<Waiver>>,
) -> Bool {
  every waivers: List<Waiver> {
    if is_candidate(waivers, budget, before) {
      is_candidate(waivers, budget, tried) or @misses_goal(start, waivers)
    }
  }
}

proof fn a_miss_leaves_the_profile_blocked(search: Search, waivers: [Waiver]) {
  require search.misses_goal(search.assumed, waivers)
  claim not rules.is_free(search.documents, search.profile, waivers)

  (documents, profile) = (search.documents, search.profile)
  prove every limit: Set<Size> {
    if search.stops_at(limit, search.assumed, waivers) {
      not rules.is_free(documents, profile, waivers)
    }
  } by {
    prove every id in 0..documents.size {
      if not limit.has(id) { counter.is_refused(documents, profile, waivers, limit, id) }
    } by {
      hurdles.a_barred_document_is_refused(documents, profile, waivers, limit, id)
    }

    planning.stays_out_of_reach(documents, profile, waivers, limit)
  }
}

// One document's waivers can do no more than being given that document would.
proof fn a_shortfall_does_no_more_than_its_document(
  search: Search,
  start: Set<Size>,
  more: Set<Size>,
  document: Size,
  shortfall: [Waiver],
  budget: Int,
  tried: Set<List<Waiver>>,
) {
  require more.has(document), every paper in start { more.has(paper) }
  require hurdles.is_for(document, shortfall),
    search.all_candidates_miss(more, budget - shortfall.size, tried)
  claim search.candidates_with_shortfall_miss(shortfall, start, budget, tried)

  prove every waivers: List<Waiver> {
    if is_candidate(waivers, budget, tried) and includes(waivers, shortfall) {
      search.misses_goal(start, waivers)
    }
  } by {
    others = waivers.filter(waiver => waiver.document != document)
    pigeonhole(shortfall, waiver => waiver, waivers.filter(waiver => waiver.document == document))
    prove every limit: Set<Size> {
      if search.stops_at(limit, more, others) { search.stops_at(limit, start, waivers) }
    }
  }
}
