// The command as a whole: its options, its exit codes, and its agreement with the model.
import server/scenarios { run_command, write_file }
import ./clerk
import ./command { refusal, run_on, with_file }
import ./model { World }
import ./samples { two_documents }

// Has the clerk check both reports on these worlds, and checks their exit codes.
fn expect_agreement(options: Str, worlds: [World]) {
  is_anyone_blocked = worlds.any(world => not world.blocked_goals().is_empty())
  (usual, fewest_only) = (run_command("in {options}"), run_command("in --fewest {options}"))
  clerk.check(worlds, usual.stdout)
  clerk.check_fewest(worlds, fewest_only.stdout)
  for outcome in [usual, fewest_only] {
    expect outcome.exit_code == (if is_anyone_blocked { 1 } else { 0 }) and outcome.stderr == ""
  }
}

test "both reports agree with the model, with any options" (seed: u64) with scenarios {
  var district =
    model.random_district(seed, is_harsh: each(false, true), has_stand_ins: each(false, true))
  with_file(copy district.text, () => {
    for is_waiving in [false, true] {
      granted: List<Int> = if is_waiving { district.grant_some(seed) } else { [] }
      list = granted.map(line => "{line}").join(",")
      option = if list.is_empty() { "" } else { "--waive {list}" }
      expect_agreement(option, district.worlds)
      for world in district.worlds { expect_agreement("{option} -p {world.name}", [world]) }
    }
  })
}

test "input that can't be used exits with 2" with scenarios {
  with_file(two_documents, () => {
    expect run_command("gone") == refusal("gone: no such file or folder")
    expect run_command("in -p Nobody") == refusal("no profile is named 'Nobody'")
    write_file("in", "document A\n  needs B\n")
    expect run_command("in") == refusal("in:2: no document or paper is named 'B'")
    write_file("in", "")
    expect run_command("in") == refusal("the file has no profile to check")
    expect run_command("").exit_code == 2
  })
}

test "a second --profile doesn't silently replace the first" with scenarios {
  outcome = run_on(two_documents, "-p Alone --profile 'Has neighbours'")
  expect outcome.exit_code == 2 and outcome.stdout == ""
}
