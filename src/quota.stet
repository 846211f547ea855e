// Rules out most of the lists that a search asks about, more quickly than a matching could. Each
// paper fills at most one entry, so a list stays unmet until enough of those that it names are
// gained. That many may still not fill it.
import ./counter
import ./matching { Pick }
import ./obstacles
import ./office { Demand, Profile }
import ./rules

// It would take at least `size` more of the named papers. They're marked by position, since looking
// them up in a Set took half of a search's time.
pub type Quota { pub readonly size: Int, is_named: List<Bool> } where is_named.size > 0

// The demand can't be met with the `assumed` papers and any gains that don't reach the quota.
pub spec fn Quota.describes(self, profile: Profile, assumed: Set<Size>, demand: Demand) -> Bool {
  every papers: Set<Size> {
    every gained: List<Size> {
      if is_among(papers, assumed, gained) and @count_named(gained) < @size {
        counter.is_beyond(profile, papers, demand)
      }
    }
  }
}

spec fn is_among(papers: Set<Size>, assumed: Set<Size>, gained: [Size]) -> Bool {
  every paper in papers { assumed.has(paper) or gained.has(paper) }
}

pub fn Quota.of(profile: Profile, assumed: Set<Size>, demand: Demand) -> Quota {
  claim result.describes(profile, assumed, demand)

  shown = counter.gather(profile, assumed, demand).size
  named = obstacles.papers_in(demand)
  is_named = List.filled_by((named.max() else 0) + 2, paper => named.has(paper))
  quota = Quota { size: demand.count() - shown, is_named }
  prove every papers: Set<Size> {
    every gained: List<Size> {
      if is_among(papers, assumed, gained) and quota.count_named(gained) < quota.size {
        rules.shows_fewer(profile, papers, demand, demand.count())
      }
    }
  } by {
    prove every picks: List<Pick> {
      if rules.can_show(profile, papers, demand, picks) { picks.size < demand.count() }
    } by {
      each_paper_adds_at_most_one(profile, assumed, demand, shown, quota, papers, gained, picks)
    }
  }

  quota
}

pub fn Quota.is_reached(self, gained: [Size]) -> Bool {
  // If too few papers have been gained at all, that saves counting the named ones.
  gained.size >= @size and @count_named(gained) >= @size
}

fn Quota.count_named(self, gained: [Size]) -> Int { gained.count(paper => @names(paper)) }

// The last mark is false, and serves for all later papers, since a branch here is hard to predict.
fn Quota.names(self, paper: Size) -> Bool { @is_named[min(paper, @is_named.size - 1)] }

// Each pick was at hand before, or is a different one of the named papers that have been gained.
proof fn each_paper_adds_at_most_one(
  profile: Profile,
  assumed: Set<Size>,
  demand: Demand,
  shown: Int,
  quota: Quota,
  papers: Set<Size>,
  gained: [Size],
  picks: [Pick],
) {
  require rules.shows_fewer(profile, assumed, demand, shown + 1), is_among(papers, assumed, gained)
  require rules.can_show(profile, papers, demand, picks)
  require every pick in picks {
    if pick.evidence is :paper(paper) { quota.names(paper) }
  }

  claim picks.size <= shown + gained.count(paper => quota.names(paper))

  earlier = picks.filter(pick => rules.is_at_hand(assumed, pick.evidence))
  later = picks.filter(pick => not rules.is_at_hand(assumed, pick.evidence))
  prove rules.can_show(profile, assumed, demand, earlier)
  prove earlier.size <= shown
  prove matching.counts_nothing_twice(later)
  pigeonhole(
    later,
    pick => match pick.evidence {
      :paper(id) | :witness(id) => id
    },
    gained.filter(paper => quota.names(paper)),
  )
}
