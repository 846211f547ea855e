// Decides whether a list can be met, quickly enough for a search that asks millions of times. Each
// entry is a seat, and each paper or witness takes one that it fits. Unlike src/matching.stet, this
// keeps a bit for each entry, and doesn't say what to show.
import ./counter
import ./matching { Evidence, Pick }
import ./office { Demand, Item, Profile }
import ./rules

// Some of a list's entries, with a bit for each.
type Seats = u64

const max_entries = 64

// The seats that each paper and witness fits. `at_hand` has the witnesses, and the papers that the
// search assumes from its start.
pub type Seating {
  count: Size,
  by_paper: List<Seats> = [],
  by_witness: List<Seats> = [],
  at_hand: List<Evidence> = [],
}

// It leaves out nothing that fits the demand, in a search that starts from the `assumed` papers.
pub spec fn Seating.describes(self, profile: Profile, assumed: Set<Size>, demand: Demand) -> Bool {
  demand.count() == @count and every entry: Size {
    every evidence: Evidence {
      if rules.fits(profile, demand, entry, evidence) {
        @offers(evidence, entry)
          and (@at_hand.has(evidence) or not rules.is_at_hand(assumed, evidence))
      }
    }
  }
}

spec fn Seating.offers(self, evidence: Evidence, entry: Int) -> Bool {
  0 <= entry < max_entries and has_bit(@seats_for(evidence), entry)
}

// Returns none unless the demand is a list that has a bit for each entry.
pub fn Seating.of(profile: Profile, assumed: Set<Size>, demand: Demand) -> Seating? {
  claim if result is some(seating) { seating.describes(profile, assumed, demand) }

  :list(count, entries) = demand else return none
  if entries.size > max_entries { return none }
  var seating = Seating { count }
  for entry, items in entries {
    for item in items {
      invariant every done in 0..entry {
        every other in entries[done] { seating.covers(profile, done, other) }
      }

      seating.add_item(profile, entry, item)
    }
  }

  Seating { ..seating, at_hand: seating.fitting(assumed) }
}

// The witnesses, and those of these papers, that fit any seat.
fn Seating.fitting(self, papers: Set<Size>) -> List<Evidence> {
  claim every evidence: Evidence {
    if @seats_for(evidence) != 0 and rules.is_at_hand(papers, evidence) { result.has(evidence) }
  }

  var found = List<Evidence>()
  for at, seats in @by_witness {
    invariant every done in 0..at { @by_witness[done] == 0 or found.has(:witness(done)) }

    if seats != 0 { found.push(:witness(at)) }
  }

  for paper, seats in @by_paper {
    if seats != 0 and papers.has(paper) { found.push(:paper(paper)) }
  }

  found
}

spec fn Seating.covers(self, profile: Profile, entry: Int, item: Item) -> Bool {
  every evidence: Evidence {
    if rules.accepts(profile, item, evidence) { @offers(evidence, entry) }
  }
}

fn Seating.add_item(edit self, profile: Profile, entry: Size, item: Item) {
  proved require entry < max_entries
  claim @covers(profile, entry, item) and @count == old @count
  claim every evidence: Evidence {
    every other: Size {
      if (old self).offers(evidence, other) { @offers(evidence, other) }
    }
  }

  match item {
    :paper(paper) => add_seat(edit @by_paper, paper, entry)
    :witness(criteria) => for at, witness in profile.witnesses {
      invariant every done in 0..at {
        if rules.qualifies(profile.witnesses[done].person, criteria) {
          @offers(:witness(done), entry)
        }
      }

      if witness.person.meets(criteria) { add_seat(edit @by_witness, at, entry) }
    }
  }
}

fn add_seat(edit all: List<Seats>, at: Size, entry: Size) {
  proved require entry < max_entries
  claim at < all.size and has_bit(all[at], entry)
  claim every other, seats in old all {
    other < all.size and every bit in 0..max_entries {
      if has_bit(seats, bit) { has_bit(all[other], bit) }
    }
  }

  all.grow_to(at + 1, 0)
  all[at] |= Seats(1) << entry
}

// Whatever the list doesn't name fits no seat.
fn Seating.seats_for(self, evidence: Evidence) -> Seats {
  match evidence {
    :paper(paper) => @by_paper.get(paper) else 0
    :witness(at) => @by_witness.get(at) else 0
  }
}

// Whether the applicant can meet the list once they've gained these papers.
pub fn Seating.is_met(self, gained: [Size]) -> Bool {
  claim result or @is_short(gained)

  var arrangement = Arrangement {}
  for evidence in @at_hand { arrangement.add(@seats_for(evidence)) }
  for paper in gained {
    arrangement.add(@seats_for(:paper(paper)))
    if arrangement.taken.count_ones() >= @count { return true }
  }

  // The arrangement isn't proved to be the fullest, so the proof rests on this check.
  if @most_seated(gained, arrangement.crowded) >= @count { panic("no arrangement is fuller") }
  false
}

pub spec fn Seating.is_short(self, gained: [Size]) -> Bool {
  any crowded: Seats { @most_seated(gained, crowded) < @count }
}

// Whichever seats are called crowded, no arrangement fills more than those, and one other for each
// paper or witness that fits another.
fn Seating.most_seated(self, gained: [Size], crowded: Seats) -> Int {
  crowded.count_ones()
    + @at_hand.count(evidence => has_other(@seats_for(evidence), crowded))
    + gained.count(paper => has_other(@seats_for(:paper(paper)), crowded))
}

fn has_other(seats: Seats, than: Seats) -> Bool { seats & ~than != 0 }

// Whoever sits in a seat is known just by the seats that they fit. Nobody in a crowded seat can
// move out of those.
data Arrangement {
  sitters: [Seats; max_entries] = [0; max_entries],
  taken: Seats = 0,
  crowded: Seats = 0,
}

// Seats one more paper or witness, if there's any way to.
fn Arrangement.add(edit self, fits: Seats) {
  var tried = @crowded
  if has_other(fits, tried) and not @seat(fits, edit tried) { @crowded = tried }
}

// Takes a free seat, or else one that hasn't been tried and whose sitter can move in turn.
fn Arrangement.seat(edit self, fits: Seats, edit tried: Seats) -> Bool {
  if has_other(fits, @taken) {
    entry = (fits & ~@taken).trailing_zeros()
    @taken |= Seats(1) << entry
    @sitters[entry] = fits
    return true
  }

  while has_other(fits, tried) {
    entry = (fits & ~tried).trailing_zeros()
    tried |= Seats(1) << entry
    if @seat(@sitters[entry], edit tried) {
      @sitters[entry] = fits
      return true
    }
  }

  false
}

pub proof fn Seating.cannot_be_met(
  self,
  profile: Profile,
  assumed: Set<Size>,
  demand: Demand,
  held: Set<Size>,
  gained: [Size],
) {
  require @describes(profile, assumed, demand), @is_short(gained)
  require every paper in held { assumed.has(paper) or gained.has(paper) }
  claim counter.is_beyond(profile, held, demand)

  prove every crowded: Seats {
    if @most_seated(gained, crowded) < @count { counter.is_beyond(profile, held, demand) }
  } by {
    @falls_short(profile, assumed, demand, held, gained, crowded)
  }
}

// Each pick has a different crowded seat, or is a different paper or witness that fits another.
proof fn Seating.falls_short(
  self,
  profile: Profile,
  assumed: Set<Size>,
  demand: Demand,
  held: Set<Size>,
  gained: [Size],
  crowded: Seats,
) {
  require @describes(profile, assumed, demand), @most_seated(gained, crowded) < @count
  require every paper in held { assumed.has(paper) or gained.has(paper) }
  claim counter.is_beyond(profile, held, demand)

  prove every picks: List<Pick> {
    if rules.can_show(profile, held, demand, picks) { picks.size < @count }
  } by {
    inside = picks.filter(pick => has_bit(crowded, pick.entry))
    outside = picks.filter(pick => not has_bit(crowded, pick.entry))
    prove matching.counts_nothing_twice(inside)
    prove every pick in picks { @offers(pick.evidence, pick.entry) }
    one_pick_a_seat(inside, crowded)
    prove every pick in outside { has_other(@seats_for(pick.evidence), crowded) } by {
      fits_outside(@seats_for(pick.evidence), crowded, pick.entry)
    }

    prove matching.counts_nothing_twice(outside)
    prove every pick in picks { @is_brought(pick.evidence, gained) }
    @one_seat_a_pick(outside, gained, crowded)
  }
}

spec fn Seating.is_brought(self, evidence: Evidence, gained: [Size]) -> Bool {
  @at_hand.has(evidence) or (evidence is :paper(paper) and gained.has(paper))
}

proof fn Seating.one_seat_a_pick(self, picks: [Pick], gained: [Size], crowded: Seats) {
  require matching.counts_nothing_twice(picks)
  require every pick in picks {
    @is_brought(pick.evidence, gained) and has_other(@seats_for(pick.evidence), crowded)
  }

  claim picks.size <= @most_seated(gained, crowded) - crowded.count_ones()

  earlier = @at_hand.filter(evidence => has_other(@seats_for(evidence), crowded))
  later = gained.filter(paper => has_other(@seats_for(:paper(paper)), crowded))
  pigeonhole(picks, pick => pick.evidence, earlier + later.map(paper => Evidence.paper(paper)))
}

proof fn fits_outside(fits: Seats, crowded: Seats, entry: Size) {
  require entry < max_entries, has_bit(fits, entry), not has_bit(crowded, entry)
  claim has_other(fits, crowded)
}

proof fn one_pick_a_seat(picks: [Pick], seats: Seats) {
  require matching.counts_nothing_twice(picks)
  require every pick in picks { pick.entry < max_entries and has_bit(seats, pick.entry) }
  claim picks.size <= seats.count_ones()
  decreases picks.size

  last = picks.last() else return
  rest = seats & ~(Seats(1) << last.entry)
  without_seat(seats, last.entry)
  one_pick_a_seat(picks[..picks.size - 1], rest)
}

proof fn without_seat(seats: Seats, entry: Size) {
  require entry < max_entries, has_bit(seats, entry)
  claim (seats & ~(Seats(1) << entry)).count_ones() == seats.count_ones() - 1
  claim every other in 0..64 {
    if other != entry and has_bit(seats, other) { has_bit(seats & ~(Seats(1) << entry), other) }
  }
}
