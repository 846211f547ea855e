// These tests run the real main on a simulated machine.
import server/scenarios { CommandResult, run_command, write_file }
import ./clerk
import ./command { expect_refused, expect_report, refusal, run_on, with_file }
import ./model { World }
import ./samples { two_documents }

// Has the clerk check both reports on these worlds, and checks their exit codes.
fn expect_agreement(options: Str, worlds: [World]) {
  is_anyone_blocked = worlds.any(world => not world.blocked_goals().is_empty())
  (usual, fewest_only) = (run_command("in {options}"), run_command("in --fewest {options}"))
  clerk.check(worlds, usual.stdout)
  clerk.check_fewest(worlds, fewest_only.stdout)
  for outcome in [usual, fewest_only] {
    expect outcome.exit_code == (if is_anyone_blocked { 1 } else { 0 }) and outcome.stderr == ""
  }
}

test "both reports agree with the model, with any options" (seed: u64) with scenarios {
  var district =
    model.random_district(seed, is_harsh: each(false, true), has_stand_ins: each(false, true))
  with_file(copy district.text, () => {
    for is_waiving in [false, true] {
      granted: List<Int> = if is_waiving { district.grant_some(seed) } else { [] }
      list = granted.map(line => "{line}").join(",")
      option = if list.is_empty() { "" } else { "--waive {list}" }
      expect_agreement(option, district.worlds)
      for world in district.worlds { expect_agreement("{option} -p {world.name}", [world]) }
    }
  })
}

test "input that can't be used exits with 2" with scenarios {
  with_file(two_documents, () => {
    expect run_command("gone") == refusal("gone: no such file or folder")
    expect run_command("in -p Nobody") == refusal("no profile is named 'Nobody'")
    write_file("in", "document A\n  needs B\n")
    expect run_command("in") == refusal("in:2: no document or paper is named 'B'")
    write_file("in", "")
    expect run_command("in") == refusal("the file has no profile to check")
    expect run_command("").exit_code == 2
  })
}

test "a second --profile doesn't silently replace the first" with scenarios {
  outcome = run_on(two_documents, "-p Alone --profile 'Has neighbours'")
  expect outcome.exit_code == 2 and outcome.stdout == ""
}

fn or_quote(advice: Str, words: Str) -> Text {
  "{advice}, or put the name in quotes if '{words}' is part of it"
}

test "a condition in brackets isn't lost in a way's name" with scenarios {
  text = """
    condition married
    paper Spouse's citizenship
    paper Father's citizenship
    document Citizenship
      way by descent
        needs Father's citizenship
      way by marriage{each(" (if married)", " [if married]", ":if married")}
        needs Spouse's citizenship
    profile Unmarried partner
      holds Spouse's citizenship
    """
  expect_refused(text, 7, or_quote("start a new line for the rule", "if"))
}

test "a paper in brackets isn't lost in a witness's name" with scenarios {
  text = """
    paper Citizenship
    document Ward letter
      needs a witness who holds Citizenship
    profile Tenant
      witness Hari {each("[Holds Citizenship]", "(holds Citizenship)")}
    """
  expect_refused(text, 5, or_quote("describe the witness after 'who'", "holds"))
}

test "a capital or a bracket doesn't hide a rule in a document's name" with scenarios {
  rule = each("Needs Citizenship", "(needs Citizenship)")
  text = "paper Citizenship\ndocument Passport {rule}\nprofile Lost every paper\n"
  expect_refused(text, 2, or_quote("start a new line for the rule", "needs"))
}

test "a stand-in isn't lost in the name of its document or paper" with scenarios {
  text = """
    paper Citizenship
    {each("document", "paper")} National ID stands in for Citizenship
    document Passport
      needs Citizenship
    profile Student
      wants Passport
    """
  expect_refused(text, 2, or_quote("start a new line for the stand-in", "stands in for"))
}

test "a rule's words are fine in quotes, in a longer word or in a profile's name" with scenarios {
  text = """
    condition adult
    paper Tax receipt (certified copy)
    paper Gift-deed
    document Certificate form
    document "Special Needs Card"
      needs Certificate form
      way in person (adults only)
        only if adult
      way "by post (if abroad)"
        needs Tax receipt (certified copy)
        needs 2 witnesses who hold Gift-deed
    profile Child (needs help if abroad)
      holds Tax receipt (certified copy)
      witness Iswari Holdsworth who holds Gift-deed
      witness Isá who holds Gift-deed
      wants Special Needs Card
    """
  stdout = """
    Profile: Child (needs help if abroad)
      Starts with: Tax receipt (certified copy)
      Can obtain: Certificate form, "Special Needs Card"

      "Special Needs Card": obtainable
        1. Apply for Certificate form
        2. Apply for "Special Needs Card" ("by post (if abroad)"), with Certificate form, Tax receipt (certified copy), witness Iswari Holdsworth, witness Isá

    Summary
      Child (needs help if abroad): can obtain every goal

    """
  expect_report(text, "", exit_code: 0, stdout)
}
