// Fills the entries of a list such as "any 2 of" so that no paper or witness counts twice. Entries
// may accept the same paper, so this is a maximum matching, found by augmenting paths.

// Something that an applicant brings to the counter: a paper by its position among the office's
// documents, or a witness by their position in the profile.
pub type Evidence = paper(Size) | witness(Size)

// One piece of evidence, and the position of the entry that it counts for.
pub data Pick { entry: Size, evidence: Evidence }

// No entry is filled twice, and no paper or witness counts twice.
pub spec fn counts_nothing_twice(picks: [Pick]) -> Bool {
  every i in 0..picks.size {
    every j in 0..picks.size {
      if i != j {
        picks[i].entry != picks[j].entry and picks[i].evidence != picks[j].evidence
      }
    }
  }
}

// `offers` has the evidence that could fill each entry.
pub spec fn is_matching(offers: [List<Evidence>], picks: [Pick]) -> Bool {
  counts_nothing_twice(picks) and every pick in picks {
    pick.entry < offers.size and offers[pick.entry].has(pick.evidence)
  }
}

// Fills as many entries as it can, up to `wanted`.
pub fn fill(offers: [List<Evidence>], wanted: Size) -> List<Pick> {
  claim is_matching(offers, result) and result.size <= wanted
  claim if result.size < wanted { is_largest(offers, result.size) }

  var picks = List<Pick>()
  while picks.size < wanted {
    if not fill_one_more(offers, edit picks) { return picks }
  }

  picks
}

pub spec fn is_largest(offers: [List<Evidence>], size: Int) -> Bool {
  every other: List<Pick> {
    if is_matching(offers, other) { other.size <= size }
  }
}

fn fill_one_more(offers: [List<Evidence>], edit picks: List<Pick>) -> Bool {
  proved require is_matching(offers, picks)
  claim is_matching(offers, picks)
  claim if result { picks.size == (old picks).size + 1 } else { picks == old picks }
  claim if not result { is_largest(offers, picks.size) }

  var tried = Set<Evidence>()
  for entry, offered in offers {
    invariant picks == old picks

    if picks.any(pick => pick.entry == entry) { continue }
    for at, evidence in offered {
      invariant every done in 0..entry { is_filled(picks, done) or has_all(tried, offers[done]) }
      invariant has_all(tried, offered[..at])

      if release(offers, evidence, edit picks, edit tried) {
        picks.push(Pick { entry, evidence })
        return true
      }
    }
  }

  prove every other: List<Pick> {
    if is_matching(offers, other) { other.size <= picks.size }
  } by {
    none_is_larger(offers, picks, tried, other)
  }

  false
}

// Tries to leave this evidence unused, by filling its entry with something else, which may have to
// be released in turn. Evidence that was already tried is left where it is.
fn release(
  offers: [List<Evidence>],
  evidence: Evidence,
  edit picks: List<Pick>,
  edit tried: Set<Evidence>,
) -> Bool {
  proved require is_matching(offers, picks)
  claim is_matching(offers, picks) and picks.size == (old picks).size
  claim every i in 0..picks.size { picks[i].entry == (old picks)[i].entry }
  claim every i in 0..picks.size {
    if (old tried).has((old picks)[i].evidence) { picks[i] == (old picks)[i] }
  }

  claim if result {
    every pick in picks { pick.evidence != evidence }
  }

  claim if not result { picks == old picks and tried.has(evidence) }
  claim every other in old tried { tried.has(other) }
  claim if not result {
    every other in tried {
      (old tried).has(other) or is_stuck(offers, picks, tried, other)
    }
  }

  if not tried.add(evidence) { return false }
  user = picks.find_where(pick => pick.evidence == evidence) else return true
  entry = picks[user].entry
  for at, substitute in offers[entry] {
    invariant picks == old picks and tried.has(evidence)
    invariant every other in old tried { tried.has(other) }
    invariant has_all(tried, offers[entry][..at])
    invariant every other in tried {
      other == evidence or (old tried).has(other) or is_stuck(offers, picks, tried, other)
    }

    if release(offers, substitute, edit picks, edit tried) {
      picks[user].evidence = substitute
      return true
    }
  }

  false
}

spec fn has_all(tried: Set<Evidence>, offered: [Evidence]) -> Bool {
  every evidence in offered { tried.has(evidence) }
}

spec fn is_filled(picks: [Pick], entry: Int) -> Bool {
  any pick in picks { pick.entry == entry }
}

// The evidence is in use, and everything that could stand in for it has been tried.
spec fn is_stuck(
  offers: [List<Evidence>],
  picks: [Pick],
  tried: Set<Evidence>,
  evidence: Evidence,
) -> Bool {
  any pick in picks {
    pick.evidence == evidence and pick.entry < offers.size and has_all(tried, offers[pick.entry])
  }
}

// Which of our picks stands against a rival's: the one with the same evidence if that was tried,
// and otherwise the one for the same entry.
spec fn counterpart(picks: [Pick], tried: Set<Evidence>, rival: Pick) -> Int {
  if tried.has(rival.evidence) {
    picks.find_where(pick => pick.evidence == rival.evidence) else -1
  } else {
    picks.find_where(pick => pick.entry == rival.entry) else -1
  }
}

// König's argument: after a failed search, each pick of a rival matching has its own counterpart.
proof fn none_is_larger(
  offers: [List<Evidence>],
  picks: [Pick],
  tried: Set<Evidence>,
  other: [Pick],
) {
  require is_matching(offers, picks), is_matching(offers, other)
  require every evidence in tried { is_stuck(offers, picks, tried, evidence) }
  require every entry in 0..offers.size { is_filled(picks, entry) or has_all(tried, offers[entry]) }
  claim other.size <= picks.size

  // So a rival with tried evidence never shares its counterpart with one whose evidence wasn't.
  prove every rival in other {
    tried.has(picks[counterpart(picks, tried, rival)].evidence) == tried.has(rival.evidence)
  }

  pigeonhole_in_range(other, rival => counterpart(picks, tried, rival), 0, picks.size)
}
