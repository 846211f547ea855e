// How a file's lines make up its documents and profiles. Names and stand-ins have tests of their
// own, in names.tests, rule_words.tests and stand_ins.tests.
import server/scenarios
import ./command { expect_refused }
import ./model

const sample = """
  document Citizenship
    only if adult
    needs Photo
    way by descent
      if not adult, needs any 1 of
        - Photo or Citizenship
        - a witness
    way by birth, or otherwise
      only if adult

  paper Photo
  condition adult

  profile Widow who lost every paper
    is adult
    holds photo
    witness Hari who is adult and holds Citizenship
    witness Gita
    wants Citizenship, Photo, citizenship
  """

test "each way has the common lines, and then its own" {
  [citizenship, photo] = parse(sample).documents else panic("two were declared")
  expect photo == Document { name: "Photo", ways: [] }
  expect citizenship.ways.map(way => way.name else "") == ["by descent", "by birth, or otherwise"]
  expect citizenship.ways.map(way => way.restrictions.map(each => each.line)) == [[2], [2, 9]]
  expect citizenship.ways.map(way => way.requirements.map(each => each.line)) == [[3, 5], [3]]
  expect citizenship.ways[0].requirements[1] == Requirement {
    line: 5,
    text: "if not adult, needs any 1 of [Photo or Citizenship; a witness]",
    asked_of: Criteria { groups: [[:not_condition(0)]] },
    alternatives: [:list(1, [[:paper(1), :paper(0)], [:witness(Criteria {})]])],
  }
}

test "a profile has an applicant, witnesses and goals" {
  hari = Person { conditions: Set.of([0]), papers: Set.of([0]) }
  expect parse(sample).profiles[0] == Profile {
    name: "Widow who lost every paper",
    applicant: Person { conditions: Set.of([0]), papers: Set.of([1]) },
    witnesses: [
      Witness { name: "Hari", person: hari },
      Witness { name: "Gita", person: Person {} },
    ],
    wants: [0, 1],
  }
}

// The line and message of the file's first mistake, or "none".
pub fn mistake_in(text: Str) -> Text {
  _ = parse(text) catch e { return "{e.line}: {e.message}" }
  "none"
}

test "a line that's out of place is refused" {
  expect mistake_in("needs A").starts_with("1: expected 'document'")
  expect mistake_in("paper A\n needs A").starts_with("2: expected 'document'")
  expect mistake_in("document A\n wants A").starts_with("2: expected 'needs'")
  expect mistake_in("document A\n - A").starts_with("2: expected 'needs'")
  expect mistake_in("document A\n way one\n  - A").starts_with("3: an entry has to follow")
  expect mistake_in("document A\nprofile P\n needs A").starts_with("3: expected 'is'")
}

test "a line with a part missing or left over is refused" {
  expect mistake_in("profile") == "1: expected a name at the end of the line"
  expect mistake_in("paper A, B") == "1: expected the end of the line, but found ','"
  expect mistake_in("condition c\ndocument A\n if c")
    == "3: expected ', needs' at the end of the line"
}

test "a line after the ways doesn't silently join the last one" {
  expect mistake_in("document A\n way one\n  needs A\n needs A").starts_with("4: indent this")
}

test "the command refuses a line that isn't indented under the way above it" with scenarios {
  text = """
    paper Photo
    paper Birth record
    document Citizenship
      way by birth
        needs Birth record
      needs Photo
    profile Student
    """
  expect_refused(
    text,
    6,
    "indent this under its way, or move it above the first way if all need it",
  )
}

test "a way inside another doesn't silently drop the outer one's lines" {
  expect mistake_in("document A\n way one\n  needs A\n  way two").starts_with("4: a way can't be")
}

test "a way that hasn't been filled in is refused" with scenarios {
  text = """
    paper Application form
    paper Father's citizenship
    document Citizenship
      needs Application form
      way by descent
        needs Father's citizenship
      way by marriage
        # ask the registrar what this takes

    profile Orphan
      holds Application form
    """
  expect_refused(text, 7, "this way has no line of its own, so fill it in or remove it")
}

test "whichever way loses all of its lines, the file is refused at that way" (seed: u64) {
  district = model.random_district(seed, is_harsh: seed % 3 == 0, has_stand_ins: seed % 2 == 0)
  all = district.text.lines().map(line => "{line}")
  for at, heading in all {
    if not heading.starts_with(" way ") { continue }
    (above, below) = (all[..at + 1].join("\n"), all[at + 1..])
    end = below.find_where(line => not line.starts_with("  ")) else panic("profiles come last")
    rest = below[end..].join("\n")
    for filler in ["", "\n", "  # needs A\n"] {
      expect mistake_in("{above}\n{filler}{rest}").starts_with("{at + 1}: this way has no line")
    }

    for line in ["only if local", "needs A", "if local, strictly needs A"] {
      expect mistake_in("{above}\n  {line}\n{rest}") == "none"
    }
  }
}

test "the first empty way is named, even at the file's end, but a document may have no lines" {
  expect mistake_in("document A\n way one{each("", "\n way two")}")
    .starts_with("2: this way has no")
  expect parse("document A").documents[0].ways
    == [Way { name: none, restrictions: [], requirements: [] }]
}

test "a document's ways have different names, but another document may use them too" {
  expect mistake_in("document A\n way one\n  needs A\n way One") == "4: 'One' is declared twice"
  expect mistake_in("document A\n way one\n  needs B\ndocument B\n way one\n  needs A") == "none"
}

test "a paper indented under a witness doesn't silently go to the applicant" {
  expect mistake_in("paper A\nprofile P\n witness Hari\n  holds A").starts_with("4: describe a")
}

test "a tab or a no-break space doesn't hide what a line is indented under" {
  witness = "paper A\nprofile P\n  witness Hari\n"
  expect mistake_in(witness + "\tholds A")
    == "4: indent this with the same tabs or spaces as line 3"
  expect mistake_in(witness + "  \u{a0}holds A").starts_with("4: describe a")
  expect mistake_in("document A\n\tway one\n  needs A").starts_with("3: indent this with the same")
  expect mistake_in("document A\n\tway one\n\t{each("\t", " ", "\u{a0}")}needs A") == "none"
}

test "a line isn't read as the equal of the one that it's indented under" {
  list = "paper X\npaper Y\ndocument A\n needs any 2 of\n  - X\n    - Y\n  - a witness"
  expect mistake_in(list) == "6: this is indented under line 5, but can't be part of it"
  expect mistake_in("document A\n condition adult").starts_with("2: this is indented under line 1")
  expect mistake_in("condition c\ndocument A\n if c, needs A\n  needs a witness").starts_with("4: ")
}

// Every kind of line, with its depth.
const outline: List<(Int, Text)> = [
  (0, "condition c"),
  (0, "paper X"),
  (1, "stands in for A"),
  (1, "stands in for B"),
  (0, "document A"),
  (1, "only if c"),
  (1, "stands in for X"),
  (1, "needs any 1 of"),
  (2, "- X"),
  (2, "- A"),
  (1, "if c, needs X"),
  (1, "way one"),
  (2, "needs any 1 of"),
  (3, "- X"),
  (3, "- a witness"),
  (2, "needs X"),
  (2, "only if c"),
  (1, "way two"),
  (2, "needs A"),
  (0, "document B"),
  (0, "profile P"),
  (1, "is c"),
  (1, "witness Hari"),
  (1, "holds X"),
  (1, "wants A"),
  (0, "paper Y"),
  (0, "condition d"),
]

// The lines that a reader would take this one to be part of.
fn owners(indents: [Int], at: Int) -> List<Int> {
  List
    .filled_by(at, above => Int(above))
    .filter(above => indents[above + 1..at + 1].all(indent => indent > indents[above]))
}

test "however a file is indented, it's refused unless it means what it looks like" {
  tidy = outline.map(((depth, _)) => 2 * depth)
  shift = each(-6, -2, -1, 1, 2, 3, 7)
  for first in 0..outline.size {
    for last in first..outline.size {
      var indents = copy tidy, text = "", is_clear = true
      for at in first..=last { indents[at] = max(tidy[at] + shift, 0) }
      for at, (_, words) in outline {
        text.add("{" ".repeat(indents[at])}{words}\n")
        (real, apparent) = (owners(tidy, at), owners(indents, at))
        ways = real.filter(owner => outline[owner].1.starts_with("way "))
        if apparent.any(owner => not real.has(owner)) or ways.any(way => not apparent.has(way)) {
          is_clear = false
        }
      }

      expect (text, mistake_in(text) == "none") == (text, is_clear)
    }
  }
}

test "a line that begins with a capital is told of the keyword that it should have" {
  all = outline.map(((depth, words)) => "{" ".repeat(2 * depth)}{words}")
  for at, (depth, words) in outline {
    if depth == 0 or words.starts_with("-") { continue }
    keyword = words.cut(' ').0
    var damaged = copy all
    damaged[at] = all[at].replace(keyword, keyword.upper_ascii())
    mistake = mistake_in(damaged.join("\n"))
    expect mistake.starts_with("{at + 1}: ")

    // Whatever follows a way, and isn't indented under it, is refused for that first.
    expect mistake.contains(if words == "way two" { "indent this" } else { "'{keyword}" })
  }
}

test "a remark at the end of a line never changes what the file means" {
  remark = each("#", "# a remark", "#\ta remark", "## a remark")
  all = sample.lines().map(line => "{line}")
  for at in 0..all.size {
    for gap in ["", " ", "\t"] {
      var remarked = copy all
      remarked[at] += "{gap}{remark}"
      text = remarked.join("\n")
      if gap == "" and mistake_in(text) != "none" { continue }
      expect parse(text) == parse(sample)
    }
  }
}

test "a damaged file is read or refused, without a panic" (position: u16, new_byte: u8?) {
  var input = copy sample.bytes
  index = Int(position) % input.size
  if new_byte is some(byte) { input[index] = byte } else { input.truncate(index) }
  _ = mistake_in(input.utf8_lossy())
}

test "'strictly' stands only before 'needs', and may still be part of a name" {
  above = "condition c\npaper strictly private\ndocument A\n"
  text = each("strictly needs A", "if c, strictly needs strictly private")
  requirement = parse(above + text).documents[1].ways[0].requirements[0]
  expect requirement.force == :strict and requirement.text == text
  expect parse(above + "needs strictly private").documents[1].ways[0].requirements[0].force
    == :waivable
  for wrong in [
    "strictly",
    "strictly A",
    "strictly only if c",
    "strictly if c, needs A",
    "if c strictly, needs A",
  ] {
    expect mistake_in(above + wrong).starts_with("4: ")
  }
}
