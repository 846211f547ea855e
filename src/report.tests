import ./clerk
import ./model { District }
import ./parser

// Has the clerk check the report on each profile, and returns the verdicts.
fn check(district: District) -> List<Text> {
  parsed = parser.parse(district.text) catch e {
    panic("line {e.line}: {e.message}\n{district.text}")
  }

  expect parsed.profiles.size == district.worlds.size
  var verdicts = List<Text>()
  for at, profile in parsed.profiles {
    text = for_profile(parsed.documents, findings.examine(parsed.documents, profile))
    verdicts.append(clerk.check_profile(district.worlds[at], text))
  }

  verdicts
}

test "the report agrees with the model" (seed: u64) { _ = check(model.random_district(seed)) }

test "the model's offices lead to every kind of verdict" {
  var counts = Map<Text, Int>()
  for seed in 0..300 {
    for verdict in check(model.random_district(u64(seed))) { counts.increment(verdict) }
  }

  expect counts.size == 5 and counts.all((_, count) => count >= 50)
}
