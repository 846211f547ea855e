import ./parser

// Whether the first document meets a dead end, and the lines of each circle. It's for a profile
// that can't obtain anything.
fn cause_in(text: Str) -> (Bool, List<List<Int>>) {
  parsed = parser.parse("{text}\npaper Lost\nprofile P")
  profile = parsed.profiles[0]
  all_obstacles = obstacles.find_all(parsed.documents, profile, Set())
  cause = Tangle(parsed.documents, profile, Set(), all_obstacles).cause(0)
  (cause.has_dead_end, cause.circles.map(circle => circle.links.map(link => link.line)))
}

test "a document that needs itself is a circle" {
  expect cause_in("document A\nneeds A or Lost") == (false, [[2]])
}

test "a circle is found behind a goal that isn't on it" {
  expect cause_in("document A\nneeds B\ndocument B\nneeds C\ndocument C\nneeds B")
    == (false, [[4, 6]])
}

test "circles that share a document are each shown" {
  expect cause_in("document A\nneeds B\nneeds C\ndocument B\nneeds A\ndocument C\nneeds A")
    == (false, [[2, 5], [3, 7]])
}

test "a missing paper is a dead end, with or without a circle" {
  expect cause_in("document A\nneeds Lost") == (true, [])
  expect cause_in("document A\nneeds Lost\nneeds A") == (true, [[3]])
}

test "a circle on a hopeless route doesn't distract from the real one" {
  expect cause_in("document A\nneeds B or A\ndocument B\nneeds A\nneeds Lost") == (false, [[2]])
}

test "a circle that the goal doesn't wait for isn't shown" {
  expect cause_in("document A\nneeds Lost\ndocument B\nneeds B") == (true, [])
}
