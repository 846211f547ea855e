import ./clerk
import ./model { District }
import ./parser

// Has the clerk check the report, and returns it.
fn check(district: District) -> Text {
  parsed = parser.parse(district.text) catch e {
    panic("line {e.line}: {e.message}\n{district.text}")
  }

  expect parsed.profiles.size == district.worlds.size
  var report = ""
  for at, profile in parsed.profiles {
    text = for_profile(parsed.documents, findings.examine(parsed.documents, profile))
    clerk.check_profile(district.worlds[at], text)
    report.add(text)
  }

  report
}

test "the report agrees with the model" (seed: u64) { _ = check(model.random_district(seed)) }

const kinds_of_line: List<Text> = [
  ": already held\n",
  ": obtainable\n",
  ": TRAPPED in a circle\n",
  ": BLOCKED by a dead end\n",
  ": BLOCKED by a dead end and a circle\n",
  "Can obtain: nothing",
  "Cannot obtain: ",
  "In the way:",
  "Also in the way:",
  ": only if ",
  "(has only ",
  "not issued here",
  "(breaks a circle)",
  "No single waiver makes",
]

test "the model's offices lead to every kind of line" {
  var reports = ""
  for seed in 0..300 { reports.add(check(model.random_district(u64(seed)))) }
  expect kinds_of_line.filter(kind => reports.count(kind) < 50) == []
}
