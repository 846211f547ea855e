// These tests run the real main on a simulated machine.
import random
import server/scenarios { CommandResult, run_command, write_file }
import ./clerk
import ./command { expect_refused, expect_report, refusal, run_on, with_file }
import ./model { World }
import ./samples { two_documents }

// Has the clerk check both reports on these worlds, and checks their exit codes.
fn expect_agreement(options: Str, worlds: [World]) {
  is_anyone_blocked = worlds.any(world => not world.blocked_goals().is_empty())
  (usual, fewest_only) = (run_command("in {options}"), run_command("in --fewest {options}"))
  clerk.check(worlds, usual.stdout)
  clerk.check_fewest(worlds, fewest_only.stdout)
  for outcome in [usual, fewest_only] {
    expect outcome.exit_code == (if is_anyone_blocked { 1 } else { 0 }) and outcome.stderr == ""
  }
}

test "both reports agree with the model, with any options" (seed: u64) with scenarios {
  var district =
    model.random_district(seed, is_harsh: each(false, true), has_stand_ins: each(false, true))
  with_file(copy district.text, () => {
    for is_waiving in [false, true] {
      granted: List<Int> = if is_waiving { district.grant_some(seed) } else { [] }
      list = granted.map(line => "{line}").join(",")
      option = if list.is_empty() { "" } else { "--waive {list}" }
      expect_agreement(option, district.worlds)
      for world in district.worlds { expect_agreement("{option} -p {world.name}", [world]) }
    }
  })
}

test "names are printed and chosen as they were written" with scenarios {
  text = """
    paper Deed
    paper "Deed or lease"
    paper "witness Hari"
    document A
      needs "Deed or lease"
      needs "witness Hari"
      needs a witness
    profile Earns under 50,000
      holds Deed, "witness Hari"
      witness Hari
    """
  stdout = run_on(text).stdout
  expect stdout.contains(`line 5, A: needs "Deed or lease"`)
  expect stdout.contains(`with the waiver of line 5, "witness Hari", witness Hari`)
  expect stdout.starts_with("Profile: Earns under 50,000\n")
  expect run_on(text, "-p 'Earns under 50,000'").stdout == stdout
}

const awkward_parts: List<Text> = [",", ", ", " ,", " or ", " and ", " witness ", " #", " is ", " "]

test "renaming a paper and a profile changes only their names" (seed: u64) with scenarios {
  var rng = random.new(seed), name = "1"
  for _ in 0..=rng.below(3) { name.add("{awkward_parts[rng.below(awkward_parts.size)]}क") }
  paper = "\"{name}\""
  profile = "{name.replace("#", "")} {paper}"
  text = model.random_district(seed).text.replace("profile P", "profile Someone")
  with_file(text, () => {
    plain = run_command("in -p Someone")
    stdout = plain.stdout.replace("Outside", paper).replace("Someone", profile)
    write_file("in", text.replace("Outside", paper).replace("Someone", profile))
    expect run_command("in -p '{profile}'") == CommandResult { exit_code: plain.exit_code, stdout }
  })
}

test "input that can't be used exits with 2" with scenarios {
  with_file(two_documents, () => {
    expect run_command("gone") == refusal("gone: no such file or folder")
    expect run_command("in -p Nobody") == refusal("no profile is named 'Nobody'")
    write_file("in", "document A\n  needs B\n")
    expect run_command("in") == refusal("in:2: no document or paper is named 'B'")
    write_file("in", "")
    expect run_command("in") == refusal("the file has no profile to check")
    expect run_command("").exit_code == 2
  })
}

test "a second --profile doesn't silently replace the first" with scenarios {
  outcome = run_on(two_documents, "-p Alone --profile 'Has neighbours'")
  expect outcome.exit_code == 2 and outcome.stdout == ""
}

test "a stand-in meets a strict line, but isn't the document itself" with scenarios {
  text = """
    paper Birth record
    paper Father's citizenship

    document Citizenship
      needs Father's citizenship

    document National ID
      stands in for Citizenship
      needs Birth record

    document Passport
      strictly needs Citizenship

    profile Student
      holds Birth record
      wants Passport, Citizenship
    """
  stdout = """
    Profile: Student
      Starts with: Birth record
      Can obtain: National ID, Passport
      Cannot obtain: Citizenship

      Passport: obtainable
        1. Apply for National ID, with Birth record
        2. Apply for Passport, with National ID

      Citizenship: BLOCKED by a dead end
        In the way:
          line 5, Citizenship: needs Father's citizenship
          Father's citizenship: not held, and not issued here
        Any one of these waivers makes it obtainable:
          Waive line 5, Citizenship: needs Father's citizenship
            1. Apply for Citizenship, with the waiver of line 5

    Summary
      Student: BLOCKED by a dead end for Citizenship

    Single waivers that free a whole profile
      line 5, Citizenship: needs Father's citizenship
        frees: Student

    """
  expect_report(text, "", exit_code: 1, stdout)
}

test "a document can't stand in for itself" with scenarios {
  text = """
    paper Citizenship

    document National ID
      stands in for Citizenship, national id

    profile Student
      wants National ID
    """
  expect run_on(text) == refusal("in:4: 'national id' can't stand in for itself")
}

test "a stand-in counts in a list, and in a witness's hands" with scenarios {
  text = """
    paper Citizenship
    paper Electricity bill
    paper Rent agreement
    paper Water bill
      stands in for electricity bill
    paper Old passport
      stands in for Citizenship

    document Ward letter
      needs any 2 of
        - Electricity bill
        - Rent agreement
        - a witness who holds Citizenship

    profile Tenant
      holds Water bill
      witness Hari who holds Old passport
      wants Ward letter

    profile Newcomer
      holds Water bill
      wants Ward letter
    """
  stdout = """
    Profile: Tenant
      Starts with: Water bill
      Can obtain: Ward letter

      Ward letter: obtainable
        1. Apply for Ward letter, with Water bill, witness Hari

    Profile: Newcomer
      Starts with: Water bill
      Can obtain: nothing
      Cannot obtain: Ward letter

      Ward letter: BLOCKED by a dead end
        In the way:
          line 10, Ward letter: needs any 2 of [Electricity bill; Rent agreement; a witness who holds Citizenship] (has only Water bill)
          Rent agreement: not held, and not issued here
        Any one of these waivers makes it obtainable:
          Waive line 10, Ward letter: needs any 2 of [Electricity bill; Rent agreement; a witness who holds Citizenship]
            1. Apply for Ward letter, with the waiver of line 10

    Summary
      Tenant: can obtain every goal
      Newcomer: BLOCKED by a dead end for Ward letter

    Single waivers that free a whole profile
      line 10, Ward letter: needs any 2 of [Electricity bill; Rent agreement; a witness who holds Citizenship]
        frees: Newcomer

    """
  expect_report(text, "", exit_code: 1, stdout)
}

test "a stand-in works one way, and doesn't chain" with scenarios {
  text = """
    paper Citizenship
    paper National ID
      stands in for Citizenship
    paper Enrolment slip
      stands in for National ID

    document Passport
      strictly needs Citizenship

    document SIM card
      strictly needs National ID

    profile Has the slip
      holds Enrolment slip

    profile Has citizenship
      holds Citizenship

    profile Has the card
      holds National ID
    """
  stdout = """
    Profile: Has the slip
      No waivers are enough for: Passport

    Profile: Has citizenship
      No waivers are enough for: SIM card

    Profile: Has the card
      Fewest waivers: 0

    """
  expect_report(text, "--fewest", exit_code: 1, stdout)
}

test "a step names the first paper that's taken, with stand-ins in the order declared"
    with scenarios {
  text = """
    paper Citizenship
    paper School certificate
    paper Photo
    paper Voter card
    paper Old passport
      stands in for Voter card, Citizenship
    paper National ID
      stands in for Photo
      stands in for Citizenship

    document Bank account
      needs Citizenship or School certificate

    profile Has them all
      holds National ID, Old passport, Citizenship

    profile Has two stand-ins
      holds National ID, Old passport

    profile Student
      holds School certificate, National ID
    """
  stdout = """
    Profile: Has them all
      Starts with: Citizenship, Old passport, National ID
      Can obtain: Bank account

      Bank account: obtainable
        1. Apply for Bank account, with Citizenship

    Profile: Has two stand-ins
      Starts with: Old passport, National ID
      Can obtain: Bank account

      Bank account: obtainable
        1. Apply for Bank account, with Old passport

    Profile: Student
      Starts with: School certificate, National ID
      Can obtain: Bank account

      Bank account: obtainable
        1. Apply for Bank account, with National ID

    Summary
      Has them all: can obtain every goal
      Has two stand-ins: can obtain every goal
      Student: can obtain every goal

    """
  expect_report(text, "", exit_code: 0, stdout)
}

test "a circle may run through a stand-in" with scenarios {
  text = """
    paper Citizenship

    document National ID
      stands in for Citizenship
      needs Ward letter

    document Ward letter
      needs Citizenship

    profile Lost every paper
      wants Ward letter
    """
  stdout = """
    Profile: Lost every paper
      Starts with: nothing
      Can obtain: nothing
      Cannot obtain: National ID, Ward letter

      Ward letter: TRAPPED in a circle
        Circle: Ward letter -> National ID -> Ward letter
          line 8, Ward letter: needs Citizenship
          line 5, National ID: needs Ward letter
        Also in the way:
          Citizenship: not held, and not issued here
        Any one of these waivers makes it obtainable:
          Waive line 5, National ID: needs Ward letter (breaks a circle)
            1. Apply for National ID, with the waiver of line 5
            2. Apply for Ward letter, with National ID
          Waive line 8, Ward letter: needs Citizenship (breaks a circle)
            1. Apply for Ward letter, with the waiver of line 8

    Summary
      Lost every paper: TRAPPED in a circle for Ward letter

    Single waivers that free a whole profile
      line 5, National ID: needs Ward letter
        frees: Lost every paper
      line 8, Ward letter: needs Citizenship
        frees: Lost every paper

    """
  expect_report(text, "", exit_code: 1, stdout)
}

test "in its own lines, a document stands in only for a witness" with scenarios {
  text = """
    paper Citizenship

    document National ID
      stands in for Citizenship
      needs Citizenship
      needs a witness who holds Citizenship

    profile Lost every paper
      witness Hari who holds National ID
      wants National ID
    """
  stdout = """
    Profile: Lost every paper
      Starts with: nothing
      Can obtain: nothing
      Cannot obtain: National ID

      National ID: BLOCKED by a dead end
        In the way:
          line 5, National ID: needs Citizenship
          Citizenship: not held, and not issued here
        Any one of these waivers makes it obtainable:
          Waive line 5, National ID: needs Citizenship
            1. Apply for National ID, with the waiver of line 5, witness Hari

    Summary
      Lost every paper: BLOCKED by a dead end for National ID

    Single waivers that free a whole profile
      line 5, National ID: needs Citizenship
        frees: Lost every paper

    """
  expect_report(text, "", exit_code: 1, stdout)
}

test "--fewest and --waive reach a goal through a stand-in" with scenarios {
  text = """
    paper Citizenship
    paper Birth record
    paper Photo

    document National ID
      stands in for Citizenship
      needs Birth record
      needs Photo

    document Passport
      strictly needs Citizenship

    document Bank account
      needs Citizenship

    profile Flood survivor
      wants Passport, Bank account
    """
  stdout = """
    Profile: Flood survivor
      Fewest waivers: 1
      Choice 1:
        Waive line 7, National ID: needs Birth record
          1. Apply for National ID, with the waiver of line 7, the waiver of line 8
          2. Apply for Passport, with National ID
          3. Apply for Bank account, with National ID

    """
  expect_report(text, "--fewest --waive 8", exit_code: 1, stdout)
}

test "a stand-in for two entries of a list fills only one of them" with scenarios {
  text = """
    paper Citizenship
    paper Voter card
    paper National ID
      stands in for Citizenship, Voter card
    document Loan
      needs any 2 of
        - Citizenship
        - Voter card
        - National ID
      needs a witness who holds Citizenship and holds Voter card
    profile One
      holds National ID
      witness Hari who holds National ID
    profile Two
      holds National ID, Citizenship
      witness Hari who holds National ID
    """
  one = run_on(text, "-p One")
  expect one.exit_code == 1 and one.stdout.contains("] (has only National ID)\n")
  expect run_on(text, "-p Two").stdout
    .contains("1. Apply for Loan, with Citizenship, National ID, witness Hari\n")
}

fn or_quote(advice: Str, words: Str) -> Text {
  "{advice}, or put the name in quotes if '{words}' is part of it"
}

test "a condition in brackets isn't lost in a way's name" with scenarios {
  text = """
    condition married
    paper Spouse's citizenship
    paper Father's citizenship
    document Citizenship
      way by descent
        needs Father's citizenship
      way by marriage{each(" (if married)", " [if married]", ":if married")}
        needs Spouse's citizenship
    profile Unmarried partner
      holds Spouse's citizenship
    """
  expect_refused(text, 7, or_quote("start a new line for the rule", "if"))
}

test "a paper in brackets isn't lost in a witness's name" with scenarios {
  text = """
    paper Citizenship
    document Ward letter
      needs a witness who holds Citizenship
    profile Tenant
      witness Hari {each("[Holds Citizenship]", "(holds Citizenship)")}
    """
  expect_refused(text, 5, or_quote("describe the witness after 'who'", "holds"))
}

test "a capital or a bracket doesn't hide a rule in a document's name" with scenarios {
  rule = each("Needs Citizenship", "(needs Citizenship)")
  text = "paper Citizenship\ndocument Passport {rule}\nprofile Lost every paper\n"
  expect_refused(text, 2, or_quote("start a new line for the rule", "needs"))
}

test "a stand-in isn't lost in the name of its document or paper" with scenarios {
  text = """
    paper Citizenship
    {each("document", "paper")} National ID stands in for Citizenship
    document Passport
      needs Citizenship
    profile Student
      wants Passport
    """
  expect_refused(text, 2, or_quote("start a new line for the stand-in", "stands in for"))
}

test "a rule's words are fine in quotes, in a longer word or in a profile's name" with scenarios {
  text = """
    condition adult
    paper Tax receipt (certified copy)
    paper Gift-deed
    document Certificate form
    document "Special Needs Card"
      needs Certificate form
      way in person (adults only)
        only if adult
      way "by post (if abroad)"
        needs Tax receipt (certified copy)
        needs 2 witnesses who hold Gift-deed
    profile Child (needs help if abroad)
      holds Tax receipt (certified copy)
      witness Iswari Holdsworth who holds Gift-deed
      witness Isá who holds Gift-deed
      wants Special Needs Card
    """
  stdout = """
    Profile: Child (needs help if abroad)
      Starts with: Tax receipt (certified copy)
      Can obtain: Certificate form, "Special Needs Card"

      "Special Needs Card": obtainable
        1. Apply for Certificate form
        2. Apply for "Special Needs Card" ("by post (if abroad)"), with Certificate form, Tax receipt (certified copy), witness Iswari Holdsworth, witness Isá

    Summary
      Child (needs help if abroad): can obtain every goal

    """
  expect_report(text, "", exit_code: 0, stdout)
}

test "the refusal of 'Stands in for' says that 'stands in for' may go there" with scenarios {
  text = "paper Citizenship\n{each("document", "paper")} ID\n  Stands in for Citizenship\nprofile P"
  outcome = run_on(text)
  expect outcome.exit_code == 2 and outcome.stdout == ""
  expect outcome.stderr.starts_with("kagaj: in:3: ") and outcome.stderr.contains("'stands in for'")
}

test "a way that hasn't been filled in is refused" with scenarios {
  text = """
    paper Application form
    paper Father's citizenship
    document Citizenship
      needs Application form
      way by descent
        needs Father's citizenship
      way by marriage
        # ask the registrar what this takes

    profile Orphan
      holds Application form
    """
  expect_refused(text, 7, "this way has no line of its own, so fill it in or remove it")
}
