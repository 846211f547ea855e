import ./clerk
import ./model { District }
import ./parser

// Has the clerk check the report, and returns it.
fn check(district: District) -> Text {
  parsed = parser.parse(district.text) catch e {
    panic("line {e.line}: {e.message}\n{district.text}")
  }

  all = parsed.profiles.map(profile => findings.examine(parsed.documents, profile))
  parts = all.map(found => for_profile(parsed.documents, found)) + [summary(parsed.documents, all)]
  report = parts.join("\n")
  clerk.check(district.worlds, report)
  report
}

test "the report agrees with the model" (seed: u64) { _ = check(model.random_district(seed)) }

const kinds_of_line: List<Text> = [
  ": already held\n",
  ": obtainable\n",
  ": TRAPPED in a circle\n",
  ": BLOCKED by a dead end\n",
  ": BLOCKED by a dead end and a circle\n",
  "Can obtain: nothing",
  "Cannot obtain: ",
  "In the way:",
  "Also in the way:",
  ": only if ",
  ": strictly needs ",
  ", strictly needs ",
  "(has only ",
  "not issued here",
  "(breaks a circle)",
  "No single waiver makes",
  "can obtain every goal",
  "has nothing to apply for",
  "no single waiver is enough",
  "; TRAPPED in a circle for ",
  "frees: P; ",
]

test "the model's offices lead to every kind of line" {
  set_time_limit(120s)
  var reports = ""
  for seed in 0..1500 { reports.add(check(model.random_district(u64(seed)))) }
  expect kinds_of_line.filter(kind => reports.count(kind) < 50) == []
}

test "harsh offices lead to every answer on the fewest waivers, and each agrees with the model" {
  set_time_limit(120s)
  var reports = ""
  for seed in 0..600 {
    district = model.random_district(u64(seed), is_harsh: true)
    parsed = parser.parse(district.text)
    for at, profile in parsed.profiles {
      report = for_fewest(parsed.documents, profile, fewest.find(parsed.documents, profile))
      clerk.check_fewest([district.worlds[at]], report)
      reports.add(report)
    }
  }

  sizes = ["0", "1", "2", "3", "4", "more than 4"].map(size => "Fewest waivers: {size}\n")
  kinds = sizes + ["No waivers are enough", "Choice 2:", " more.\n"]
  expect kinds.filter(kind => reports.count(kind) < 20) == []
}

test "offices with stand-ins lead to every kind of line, and each agrees with the model" {
  set_time_limit(120s)
  var reports = ""
  for seed in 0..1000 {
    reports.add(check(model.random_district(u64(seed), has_stand_ins: true)))
  }

  expect kinds_of_line.filter(kind => reports.count(kind) < 10) == []
}
