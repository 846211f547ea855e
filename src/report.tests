// The usual report: first as the command prints it, and then against the model.
import server/scenarios
import ./clerk
import ./command { expect_report, run_on }
import ./model { District }
import ./parser
import ./samples { two_documents }

test "a workable order is printed" with scenarios {
  stdout = """
    Profile: Has neighbours
      Starts with: Photo
      Can obtain: Citizenship, Recommendation

      Citizenship: obtainable
        1. Apply for Recommendation (by inquiry), with Photo, witness Hari, witness Gita
        2. Apply for Citizenship, with Recommendation

      Photo: already held

    Summary
      Has neighbours: can obtain every goal

    """
  expect_report(two_documents, "--profile 'has neighbours'", exit_code: 0, stdout)
}

test "a trapped goal is printed with its circle and its waivers" with scenarios {
  stdout = """
    Profile: Alone
      Starts with: Photo
      Can obtain: nothing
      Cannot obtain: Citizenship, Recommendation

      Citizenship: TRAPPED in a circle
        Circle: Citizenship -> Recommendation -> Citizenship
          line 5, Citizenship: needs Recommendation
          line 8, Recommendation (by record): needs Citizenship
        Also in the way:
          line 11, Recommendation (by inquiry): needs 2 witnesses
        Any one of these waivers makes it obtainable:
          Waive line 5, Citizenship: needs Recommendation (breaks a circle)
            1. Apply for Citizenship, with the waiver of line 5
          Waive line 8, Recommendation (by record): needs Citizenship (breaks a circle)
            1. Apply for Recommendation (by record), with the waiver of line 8
            2. Apply for Citizenship, with Recommendation
          Waive line 11, Recommendation (by inquiry): needs 2 witnesses
            1. Apply for Recommendation (by inquiry), with Photo, the waiver of line 11
            2. Apply for Citizenship, with Recommendation

    Summary
      Alone: TRAPPED in a circle for Citizenship

    Single waivers that free a whole profile
      line 5, Citizenship: needs Recommendation
        frees: Alone
      line 8, Recommendation (by record): needs Citizenship
        frees: Alone
      line 11, Recommendation (by inquiry): needs 2 witnesses
        frees: Alone

    """
  expect_report(two_documents, "-p Alone", exit_code: 1, stdout)
  expect run_on(two_documents).exit_code == 1
}

test "a dead end is printed with its reasons" with scenarios {
  text = """
    condition adult
    paper Photo
    paper Old card
    document Card
      way as an adult
        only if adult
      way as a child
        needs Old card
        needs any 2 of
          - Photo
          - Photo or Old card
    profile Child
      holds Photo
    """
  reasons = """
      Card: BLOCKED by a dead end
        In the way:
          line 6, Card (as an adult): only if adult
          line 8, Card (as a child): needs Old card
          line 9, Card (as a child): needs any 2 of [Photo; Photo or Old card] (has only Photo)
          Old card: not held, and not issued here
        No single waiver makes it obtainable.
    """
  expect run_on(text).stdout.contains(reasons)
}

test "a goal may have no single waiver, and a profile may have nothing to apply for"
    with scenarios {
  text = """
    condition adult
    paper Photo
    paper School certificate
    paper Guardian's letter
    document Identity card
      way as an adult
        only if adult
        needs Photo
      way as a child
        needs School certificate
        needs Guardian's letter
    profile Child
      holds Photo
      wants Photo, Identity card
    profile Card holder
      holds Identity card
    """
  stdout = """
    Profile: Child
      Starts with: Photo
      Can obtain: nothing
      Cannot obtain: Identity card

      Photo: already held

      Identity card: BLOCKED by a dead end
        In the way:
          line 7, Identity card (as an adult): only if adult
          line 10, Identity card (as a child): needs School certificate
          line 11, Identity card (as a child): needs Guardian's letter
          School certificate: not held, and not issued here
          Guardian's letter: not held, and not issued here
        No single waiver makes it obtainable.

    Profile: Card holder
      Starts with: Identity card
      Can obtain: nothing

    Summary
      Child: BLOCKED by a dead end for Identity card; no single waiver is enough
      Card holder: has nothing to apply for

    """
  expect_report(text, "", exit_code: 1, stdout)
}

test "one profile may meet a dead end and a circle where another is only trapped" with scenarios {
  text = """
    paper Photo
    document Citizenship
      needs Ward letter
    document Ward letter
      needs Citizenship
      needs Photo
    profile Lost every paper
      wants Citizenship
    profile Kept a photo
      holds Photo
      wants Ward letter
    """
  stdout = """
    Profile: Lost every paper
      Starts with: nothing
      Can obtain: nothing
      Cannot obtain: Citizenship, Ward letter

      Citizenship: BLOCKED by a dead end and a circle
        Circle: Citizenship -> Ward letter -> Citizenship
          line 3, Citizenship: needs Ward letter
          line 5, Ward letter: needs Citizenship
        Also in the way:
          line 6, Ward letter: needs Photo
          Photo: not held, and not issued here
        Any one of these waivers makes it obtainable:
          Waive line 3, Citizenship: needs Ward letter (breaks a circle)
            1. Apply for Citizenship, with the waiver of line 3

    Profile: Kept a photo
      Starts with: Photo
      Can obtain: nothing
      Cannot obtain: Citizenship, Ward letter

      Ward letter: TRAPPED in a circle
        Circle: Ward letter -> Citizenship -> Ward letter
          line 5, Ward letter: needs Citizenship
          line 3, Citizenship: needs Ward letter
        Any one of these waivers makes it obtainable:
          Waive line 3, Citizenship: needs Ward letter (breaks a circle)
            1. Apply for Citizenship, with the waiver of line 3
            2. Apply for Ward letter, with Citizenship, Photo
          Waive line 5, Ward letter: needs Citizenship (breaks a circle)
            1. Apply for Ward letter, with the waiver of line 5, Photo

    Summary
      Lost every paper: BLOCKED by a dead end and a circle for Citizenship
      Kept a photo: TRAPPED in a circle for Ward letter

    Single waivers that free a whole profile
      line 3, Citizenship: needs Ward letter
        frees: Lost every paper; Kept a photo
      line 5, Ward letter: needs Citizenship
        frees: Kept a photo

    """
  expect_report(text, "", exit_code: 1, stdout)
}

test "only the witnesses who qualify are counted" with scenarios {
  text = """
    condition related
    paper Citizenship
    paper Voter card
    document Ward letter
      needs 2 witnesses who are not related and hold Citizenship or Voter card
    profile Newcomer
      holds Voter card
      witness Uncle who is related and holds Citizenship
      witness Hari who holds Voter card
      witness Gita
    profile Resident
      witness Hari who holds Voter card
      witness Sita who holds Citizenship
    """
  stdout = """
    Profile: Newcomer
      Starts with: Voter card
      Can obtain: nothing
      Cannot obtain: Ward letter

      Ward letter: BLOCKED by a dead end
        In the way:
          line 5, Ward letter: needs 2 witnesses who are not related and hold Citizenship or Voter card (has only witness Hari)
        Any one of these waivers makes it obtainable:
          Waive line 5, Ward letter: needs 2 witnesses who are not related and hold Citizenship or Voter card
            1. Apply for Ward letter, with the waiver of line 5

    Profile: Resident
      Starts with: nothing
      Can obtain: Ward letter

      Ward letter: obtainable
        1. Apply for Ward letter, with witness Hari, witness Sita

    Summary
      Newcomer: BLOCKED by a dead end for Ward letter
      Resident: can obtain every goal

    Single waivers that free a whole profile
      line 5, Ward letter: needs 2 witnesses who are not related and hold Citizenship or Voter card
        frees: Newcomer

    """
  expect_report(text, "", exit_code: 1, stdout)
}

test "a strict line is never suggested, but those of the document that it names are"
    with scenarios {
  text = "document A\n strictly needs B\ndocument B\n needs A\nprofile P\n wants A"
  stdout = run_on(text).stdout
  expect stdout.count("line 2") == 1 and stdout.contains("  line 2, A: strictly needs B\n")
  expect stdout.contains("Waive line 4, B: needs A (breaks a circle)")
}

test "the summary ranks waivers by how many profiles they free completely" with scenarios {
  text = """
    paper Lost
    document A
      needs B
    document B
      needs A
    document C
      needs Lost
    profile Wants A
      wants A
    profile Wants both
      wants A, B
    profile Wants A and C
      wants A, C
    profile Has it all
      holds A, B, C
    profile Wants C
      wants C
    """
  summary = """
    Summary
      Wants A: TRAPPED in a circle for A
      Wants both: TRAPPED in a circle for A, B
      Wants A and C: TRAPPED in a circle for A; BLOCKED by a dead end for C; no single waiver is enough
      Has it all: has nothing to apply for
      Wants C: BLOCKED by a dead end for C

    Single waivers that free a whole profile
      line 3, A: needs B
        frees: Wants A; Wants both
      line 5, B: needs A
        frees: Wants A; Wants both
      line 7, C: needs Lost
        frees: Wants C

    """
  expect run_on(text).stdout.ends_with(summary)
}

test "a profile with no goals is checked for all that it may apply for" with scenarios {
  text = two_documents + "\nprofile Child"
  stdout = run_on(text, "-p Child").stdout
  expect stdout.contains("\n  Recommendation: ") and not stdout.contains("\n  Citizenship: ")
}

// Has the clerk check the report, and returns it.
fn check(district: District) -> Text {
  parsed = parser.parse(district.text) catch e {
    panic("line {e.line}: {e.message}\n{district.text}")
  }

  all = parsed.profiles.map(profile => findings.examine(parsed.documents, profile))
  parts = all.map(found => for_profile(parsed.documents, found)) + [summary(parsed.documents, all)]
  report = parts.join("\n")
  clerk.check(district.worlds, report)
  report
}

test "the report agrees with the model" (seed: u64) { _ = check(model.random_district(seed)) }

const kinds_of_line: List<Text> = [
  ": already held\n",
  ": obtainable\n",
  ": TRAPPED in a circle\n",
  ": BLOCKED by a dead end\n",
  ": BLOCKED by a dead end and a circle\n",
  "Can obtain: nothing",
  "Cannot obtain: ",
  "In the way:",
  "Also in the way:",
  ": only if ",
  ": strictly needs ",
  ", strictly needs ",
  "(has only ",
  "not issued here",
  "(breaks a circle)",
  "No single waiver makes",
  "can obtain every goal",
  "has nothing to apply for",
  "no single waiver is enough",
  "; TRAPPED in a circle for ",
  "frees: P; ",
]

test "the model's offices lead to every kind of line" {
  set_time_limit(120s)
  var reports = ""
  for seed in 0..1500 { reports.add(check(model.random_district(u64(seed)))) }
  expect kinds_of_line.filter(kind => reports.count(kind) < 50) == []
}

test "offices with stand-ins lead to every kind of line, and each agrees with the model" {
  set_time_limit(120s)
  var reports = ""
  for seed in 0..1000 {
    reports.add(check(model.random_district(u64(seed), has_stand_ins: true)))
  }

  expect kinds_of_line.filter(kind => reports.count(kind) < 10) == []
}
