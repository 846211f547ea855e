// Stand-ins: how they widen a line, how they're declared, and what the command then prints.
import server/scenarios
import ./command { expect_report, refusal, run_on }
import ./parser { mistake_in }
import ./samples { needing, outside_paper }

// In each pair, the first paper stands in for the second.
fn standing(pairs: [(Size, Size)]) -> StandIns {
  var all = StandIns()
  for (paper, named) in pairs { expect all.add(paper, named) }
  all
}

test "the named paper comes first, then its stand-ins, then the next alternative" {
  expect standing([(3, 1), (4, 1)]).widen([needing([[1, 2], [2]]), outside_paper()])
    == [needing([[1, 3, 4, 2], [2]]), outside_paper()]
}

test "standing in works one way, and doesn't chain" {
  expect standing([(2, 1), (3, 2)]).widen([needing([[1], [2], [3]])])
    == [needing([[1, 2], [2, 3], [3]])]
}

test "two papers may each stand in for the other, but only once" {
  var both = standing([(1, 2), (2, 1)])
  expect not both.add(1, 2)
  expect both.widen([needing([[1], [2]])]) == [needing([[1, 2], [2, 1]])]
}

fn holder_of(papers: [Size]) -> Criteria {
  Criteria { groups: [[:condition(1)], papers.map(paper => Trait.holds(paper))] }
}

test "in its own lines, a document stands in only in a witness's hands" {
  own = standing([(0, 1)])
  expect own.widen([needing([[1], [0]]), needing([[1]])])
    == [needing([[1], [0]]), needing([[1, 0]])]
  expect own.widen_demand(0, :witnesses(2, holder_of([1]))) == [:witnesses(2, holder_of([1, 0]))]
  expect own.widen_demand(0, :list(1, [[:paper(1), :witness(holder_of([1]))]]))
    == [:list(1, [[:paper(1), :witness(holder_of([1, 0]))]])]
}

test "a stand-in is for declared papers other than itself, each named once" {
  above = "paper A\npaper B\ncondition c\n{each("paper", "document")} ID\n stands in for A\n"
  expect mistake_in(above + " stands in for B, Later\npaper Later") == "none"
  for (names, message) in [
    ("B, Gone", "no document or paper is named 'Gone'"),
    ("c", "no document or paper is named 'c'"),
    ("B, id", "'id' can't stand in for itself"),
    ("a", "'ID' already stands in for 'a'"),
    ("B, \"B\"", "'ID' already stands in for '\"B\"'"),
    ("", "expected a name at the end of the line"),
    ("B,", "expected a name at the end of the line"),
  ] {
    expect mistake_in("{above} stands in for {names}") == "6: {message}"
  }

  for wrong in [
    "stands for B",
    "stands in for B or A",
    "stands in for B and A",
    "if c, stands in for B",
    "- B",
  ] {
    expect mistake_in("{above} {wrong}").starts_with("6: ")
  }
}

test "only a whole document or paper stands in" {
  line = "{each("", " ", "  ")}stands in for A"
  expect mistake_in("paper A\ndocument B\n way one\n{line}")
    == "4: this is about the whole document, so move it above the first way"
  expect mistake_in("paper A\nprofile P\n{line}").starts_with("3: expected 'is'")
  expect mistake_in("paper A\ncondition c\n{line}").starts_with("3: expected 'document'")
  expect mistake_in("{line}\npaper A").starts_with("1: expected 'document'")
}

test "a document can't stand in for itself" with scenarios {
  text = """
    paper Citizenship

    document National ID
      stands in for Citizenship, national id

    profile Student
      wants National ID
    """
  expect run_on(text) == refusal("in:4: 'national id' can't stand in for itself")
}

test "the refusal of 'Stands in for' says that 'stands in for' may go there" with scenarios {
  text = "paper Citizenship\n{each("document", "paper")} ID\n  Stands in for Citizenship\nprofile P"
  outcome = run_on(text)
  expect outcome.exit_code == 2 and outcome.stdout == ""
  expect outcome.stderr.starts_with("kagaj: in:3: ") and outcome.stderr.contains("'stands in for'")
}

test "a stand-in meets a strict line, but isn't the document itself" with scenarios {
  text = """
    paper Birth record
    paper Father's citizenship

    document Citizenship
      needs Father's citizenship

    document National ID
      stands in for Citizenship
      needs Birth record

    document Passport
      strictly needs Citizenship

    profile Student
      holds Birth record
      wants Passport, Citizenship
    """
  stdout = """
    Profile: Student
      Starts with: Birth record
      Can obtain: National ID, Passport
      Cannot obtain: Citizenship

      Passport: obtainable
        1. Apply for National ID, with Birth record
        2. Apply for Passport, with National ID

      Citizenship: BLOCKED by a dead end
        In the way:
          line 5, Citizenship: needs Father's citizenship
          Father's citizenship: not held, and not issued here
        Any one of these waivers makes it obtainable:
          Waive line 5, Citizenship: needs Father's citizenship
            1. Apply for Citizenship, with the waiver of line 5

    Summary
      Student: BLOCKED by a dead end for Citizenship

    Single waivers that free a whole profile
      line 5, Citizenship: needs Father's citizenship
        frees: Student

    """
  expect_report(text, "", exit_code: 1, stdout)
}

test "a stand-in counts in a list, and in a witness's hands" with scenarios {
  text = """
    paper Citizenship
    paper Electricity bill
    paper Rent agreement
    paper Water bill
      stands in for electricity bill
    paper Old passport
      stands in for Citizenship

    document Ward letter
      needs any 2 of
        - Electricity bill
        - Rent agreement
        - a witness who holds Citizenship

    profile Tenant
      holds Water bill
      witness Hari who holds Old passport
      wants Ward letter

    profile Newcomer
      holds Water bill
      wants Ward letter
    """
  stdout = """
    Profile: Tenant
      Starts with: Water bill
      Can obtain: Ward letter

      Ward letter: obtainable
        1. Apply for Ward letter, with Water bill, witness Hari

    Profile: Newcomer
      Starts with: Water bill
      Can obtain: nothing
      Cannot obtain: Ward letter

      Ward letter: BLOCKED by a dead end
        In the way:
          line 10, Ward letter: needs any 2 of [Electricity bill; Rent agreement; a witness who holds Citizenship] (has only Water bill)
          Rent agreement: not held, and not issued here
        Any one of these waivers makes it obtainable:
          Waive line 10, Ward letter: needs any 2 of [Electricity bill; Rent agreement; a witness who holds Citizenship]
            1. Apply for Ward letter, with the waiver of line 10

    Summary
      Tenant: can obtain every goal
      Newcomer: BLOCKED by a dead end for Ward letter

    Single waivers that free a whole profile
      line 10, Ward letter: needs any 2 of [Electricity bill; Rent agreement; a witness who holds Citizenship]
        frees: Newcomer

    """
  expect_report(text, "", exit_code: 1, stdout)
}

test "a stand-in for two entries of a list fills only one of them" with scenarios {
  text = """
    paper Citizenship
    paper Voter card
    paper National ID
      stands in for Citizenship, Voter card
    document Loan
      needs any 2 of
        - Citizenship
        - Voter card
        - National ID
      needs a witness who holds Citizenship and holds Voter card
    profile One
      holds National ID
      witness Hari who holds National ID
    profile Two
      holds National ID, Citizenship
      witness Hari who holds National ID
    """
  one = run_on(text, "-p One")
  expect one.exit_code == 1 and one.stdout.contains("] (has only National ID)\n")
  expect run_on(text, "-p Two").stdout
    .contains("1. Apply for Loan, with Citizenship, National ID, witness Hari\n")
}

test "a stand-in works one way, and doesn't chain" with scenarios {
  text = """
    paper Citizenship
    paper National ID
      stands in for Citizenship
    paper Enrolment slip
      stands in for National ID

    document Passport
      strictly needs Citizenship

    document SIM card
      strictly needs National ID

    profile Has the slip
      holds Enrolment slip

    profile Has citizenship
      holds Citizenship

    profile Has the card
      holds National ID
    """
  stdout = """
    Profile: Has the slip
      No waivers are enough for: Passport

    Profile: Has citizenship
      No waivers are enough for: SIM card

    Profile: Has the card
      Fewest waivers: 0

    """
  expect_report(text, "--fewest", exit_code: 1, stdout)
}

test "a step names the first paper that's taken, with stand-ins in the order declared"
    with scenarios {
  text = """
    paper Citizenship
    paper School certificate
    paper Photo
    paper Voter card
    paper Old passport
      stands in for Voter card, Citizenship
    paper National ID
      stands in for Photo
      stands in for Citizenship

    document Bank account
      needs Citizenship or School certificate

    profile Has them all
      holds National ID, Old passport, Citizenship

    profile Has two stand-ins
      holds National ID, Old passport

    profile Student
      holds School certificate, National ID
    """
  stdout = """
    Profile: Has them all
      Starts with: Citizenship, Old passport, National ID
      Can obtain: Bank account

      Bank account: obtainable
        1. Apply for Bank account, with Citizenship

    Profile: Has two stand-ins
      Starts with: Old passport, National ID
      Can obtain: Bank account

      Bank account: obtainable
        1. Apply for Bank account, with Old passport

    Profile: Student
      Starts with: School certificate, National ID
      Can obtain: Bank account

      Bank account: obtainable
        1. Apply for Bank account, with National ID

    Summary
      Has them all: can obtain every goal
      Has two stand-ins: can obtain every goal
      Student: can obtain every goal

    """
  expect_report(text, "", exit_code: 0, stdout)
}

test "a circle may run through a stand-in" with scenarios {
  text = """
    paper Citizenship

    document National ID
      stands in for Citizenship
      needs Ward letter

    document Ward letter
      needs Citizenship

    profile Lost every paper
      wants Ward letter
    """
  stdout = """
    Profile: Lost every paper
      Starts with: nothing
      Can obtain: nothing
      Cannot obtain: National ID, Ward letter

      Ward letter: TRAPPED in a circle
        Circle: Ward letter -> National ID -> Ward letter
          line 8, Ward letter: needs Citizenship
          line 5, National ID: needs Ward letter
        Also in the way:
          Citizenship: not held, and not issued here
        Any one of these waivers makes it obtainable:
          Waive line 5, National ID: needs Ward letter (breaks a circle)
            1. Apply for National ID, with the waiver of line 5
            2. Apply for Ward letter, with National ID
          Waive line 8, Ward letter: needs Citizenship (breaks a circle)
            1. Apply for Ward letter, with the waiver of line 8

    Summary
      Lost every paper: TRAPPED in a circle for Ward letter

    Single waivers that free a whole profile
      line 5, National ID: needs Ward letter
        frees: Lost every paper
      line 8, Ward letter: needs Citizenship
        frees: Lost every paper

    """
  expect_report(text, "", exit_code: 1, stdout)
}

test "in its own lines, a document stands in only for a witness" with scenarios {
  text = """
    paper Citizenship

    document National ID
      stands in for Citizenship
      needs Citizenship
      needs a witness who holds Citizenship

    profile Lost every paper
      witness Hari who holds National ID
      wants National ID
    """
  stdout = """
    Profile: Lost every paper
      Starts with: nothing
      Can obtain: nothing
      Cannot obtain: National ID

      National ID: BLOCKED by a dead end
        In the way:
          line 5, National ID: needs Citizenship
          Citizenship: not held, and not issued here
        Any one of these waivers makes it obtainable:
          Waive line 5, National ID: needs Citizenship
            1. Apply for National ID, with the waiver of line 5, witness Hari

    Summary
      Lost every paper: BLOCKED by a dead end for National ID

    Single waivers that free a whole profile
      line 5, National ID: needs Citizenship
        frees: Lost every paper

    """
  expect_report(text, "", exit_code: 1, stdout)
}

test "--fewest and --waive reach a goal through a stand-in" with scenarios {
  text = """
    paper Citizenship
    paper Birth record
    paper Photo

    document National ID
      stands in for Citizenship
      needs Birth record
      needs Photo

    document Passport
      strictly needs Citizenship

    document Bank account
      needs Citizenship

    profile Flood survivor
      wants Passport, Bank account
    """
  stdout = """
    Profile: Flood survivor
      Fewest waivers: 1
      Choice 1:
        Waive line 7, National ID: needs Birth record
          1. Apply for National ID, with the waiver of line 7, the waiver of line 8
          2. Apply for Passport, with National ID
          3. Apply for Bank account, with National ID

    """
  expect_report(text, "--fewest --waive 8", exit_code: 1, stdout)
}

test "--fewest counts a stand-in for only one entry of a list" with scenarios {
  text = """
    paper Citizenship
    paper Photo
    document National ID
      stands in for Citizenship, Voter card
      needs Photo
    document Voter card
      needs Photo
    document Loan
      strictly needs any 2 of
        - Citizenship
        - Voter card
    profile Farmer
      wants Loan
    """
  stdout = """
    Profile: Farmer
      Fewest waivers: 2
      Choice 1:
        Waive line 5, National ID: needs Photo
        Waive line 7, Voter card: needs Photo
          1. Apply for National ID, with the waiver of line 5
          2. Apply for Voter card, with the waiver of line 7
          3. Apply for Loan, with National ID, Voter card

    """
  expect_report(text, "--fewest", exit_code: 1, stdout)
}
