import ./model { District }
import ./parser

// The count, and the lines of each set that's listed.
fn tally_of(documents: [Document], profile: Profile, size: Size) -> (Int, List<List<Int>>) {
  tally = Search(documents, profile, profile.applicant.papers).find(size)
  (tally.count, tally.first.map(waivers => waivers.map(waiver => waiver.line)))
}

fn tally_in(text: Str, size: Size) -> (Int, List<List<Int>>) {
  parsed = parser.parse("{text}\npaper Lost\npaper Form\nprofile P\nholds Form")
  tally_of(parsed.documents, parsed.profiles[0], size)
}

test "a set is counted once, whichever order or way it's used in" {
  text =
    "document A\nneeds Lost\nway one\n needs Form\nway two\n needs Form\ndocument B\nneeds Lost"
  expect tally_in(text, 1) == (0, [])
  expect tally_in(text, 2) == (1, [[2, 8]])
}

test "a document that was passed over is tried again once another of its ways is cheap enough" {
  text = "document A\nway one\n needs Lost\nway two\n needs Lost\n needs B\ndocument B\nneeds Lost"
  expect tally_in(text, 2) == (2, [[3, 8], [5, 8]])
}

fn check(district: District) {
  parsed = parser.parse(district.text)
  for at, world in district.worlds {
    for size in 0..=4 {
      sets = world.freeing_sets(size)
      expect tally_of(parsed.documents, parsed.profiles[at], size)
        == (sets.size, copy sets.first_items(10))
      if not sets.is_empty() { break }
    }
  }
}

test "the search finds what trying every set does" (seed: u64) {
  check(model.random_district(seed))
  check(model.random_district(seed, is_harsh: true))
}

test "a list is searched alike, however many entries it has" {
  lost = "\n - Lost".repeat(each(1, 62, 63, 100))
  text = "document A\nneeds Lost\ndocument B\nneeds Lost\ndocument C\nstrictly needs any 2 of{lost}\n - A or B\n - A"
  expect tally_in(text, 1) == (0, [])
  expect tally_in(text, 2) == (1, [[2, 4]])
}

test "a document that was passed over may still follow from those that weren't" {
  text = "document A\nneeds D\ndocument B\nneeds Lost\ndocument C\nneeds Lost\ndocument D\nneeds B\nneeds C\nneeds Lost"
  expect tally_in(text, 2) == (0, [])
  expect tally_in(text, 3) == (1, [[4, 6, 10]])
  circle =
    "document A\nneeds D\ndocument B\nneeds Lost\ndocument C\nneeds Lost\ndocument D\nneeds A"
  expect tally_in(circle, 3) == (2, [[2, 4, 6], [4, 6, 8]])
}
