import ./parser

// The obstacles of the first document, for a profile that can't obtain anything.
fn first_obstacles(text: Str) -> List<Obstacle> {
  parsed = parser.parse(text)
  profile = parsed.profiles[0]
  find_all(parsed.documents, profile, profile.applicant.papers)[0]
}

test "a list doesn't wait for a paper whose entry is already filled" {
  text = """
    document Goal
      needs any 2 of
        - A or B
        - C
    paper A
    paper B
    paper C
    profile P
      holds A
    """
  expect first_obstacles(text)
    == [Obstacle { document: 0, line: 2, has_only: [:paper(1)], waits_for: [3] }]
}

test "a shared line is listed once, and a closed way only for why it's closed" {
  text = """
    document Goal
      needs A
      way one
        only if not married
      way two
        only if not married
      way three
        only if married
        needs B
    paper A
    paper B
    condition married
    profile P
    """
  expect first_obstacles(text)
    == [Obstacle { document: 0, line: 2, waits_for: [1] }, Obstacle { document: 0, line: 8 }]
}
