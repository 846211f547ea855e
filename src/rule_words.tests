import random
import unicode
import server/scenarios
import ./command { expect_refused, expect_report }
import ./model
import ./parser { mistake_in }

// Each kind of declaration, with NAME on line 2, and the words that its name can't have.
const declarations: List<(Text, List<Text>)> = [
  ("\ndocument NAME", ["needs", "if", "stands in for"]),
  ("\npaper NAME", ["stands in for"]),
  ("document A\n way NAME\n  needs A", ["needs", "if"]),
  ("profile P\n witness NAME", ["is", "are", "holds", "hold", "wants"]),
  ("\ncondition NAME", []),
  ("\nprofile NAME", []),
]

fn message_for(words: Str) -> Text {
  advice = match words {
    "needs" | "if" => "start a new line for the rule"
    "stands in for" => "start a new line for the stand-in"
    "wants" => "start a new line for the goals"
    else => "describe the witness after 'who'"
  }

  "{advice}, or put the name in quotes if '{words}' is part of it"
}

// Whether the name is refused. If it is, that has to be for having these words.
fn is_refused_for(words: Str, declaration: Str, name: Str) -> Bool {
  mistake = mistake_in(declaration.replace("NAME", name))
  expect mistake == "none" or mistake == "2: {message_for(words)}"
  mistake != "none"
}

test "the command refuses a rule in a name, whatever punctuation or case hides it" with scenarios {
  marriage = """
    condition married
    paper Spouse's citizenship
    paper Father's citizenship
    document Citizenship
      way by descent
        needs Father's citizenship
      way by marriageRULE
        needs Spouse's citizenship
    profile Unmarried partner
      holds Spouse's citizenship
    """
  tenant = """
    paper Citizenship
    document Ward letter
      needs a witness who holds Citizenship
    profile Tenant
      witness Hari RULE
    """
  passport = "paper Citizenship\ndocument Passport RULE\nprofile Lost every paper\n"
  national_id = """
    paper Citizenship
    KIND National ID stands in for Citizenship
    document Passport
      needs Citizenship
    profile Student
      wants Passport
    """
  (text, line, words) = each(
    (marriage.replace("RULE", " (if married)"), 7, "if"),
    (marriage.replace("RULE", " [if married]"), 7, "if"),
    (marriage.replace("RULE", ":if married"), 7, "if"),
    (tenant.replace("RULE", "[Holds Citizenship]"), 5, "holds"),
    (tenant.replace("RULE", "(holds Citizenship)"), 5, "holds"),
    (passport.replace("RULE", "Needs Citizenship"), 2, "needs"),
    (passport.replace("RULE", "(needs Citizenship)"), 2, "needs"),
    (national_id.replace("KIND", "document"), 2, "stands in for"),
    (national_id.replace("KIND", "paper"), 2, "stands in for"),
    ("document A\n way by descent, needs A", 2, "needs"),
    ("document A needs B\ndocument B needs A", 1, "needs"),
    ("condition related\nprofile P\n witness Hari is related", 3, "is"),
  )
  expect_refused(text, line, message_for(words))
}

test "a name is refused for just its own kind's words, in any case, unless it's quoted" (
  seed: u64,
) {
  var rng = random.new(seed)
  for (declaration, refused) in declarations {
    for words in declarations.flat_map(each => each.1) {
      var spelling = ""
      for char in words.chars {
        spelling.push_char(if rng.below(2) == 0 { char } else { unicode.upper_char(char) })
        if rng.below(9) == 0 { spelling.push_char('\u{200d}') }
      }

      for name in [copy spelling, "X {spelling}", "{spelling} Y", "X {spelling} Y"] {
        expect is_refused_for(words, declaration, name) == refused.has(words)
        expect not is_refused_for(words, declaration, "\"{name}\"")
      }
    }
  }
}

test "only a letter, a mark or a number, of any script, makes a rule's word part of a longer one" {
  cases = declarations.flat_map(((declaration, refused)) => {
    refused.map(words => (copy declaration, copy words))
  })

  for code in 0..=0x10ffff {
    char = Char.of(u32(code)) else continue
    kind = unicode.category(char).label
    if kind.starts_with("C") or char.is_unsafe_to_print() or char is '"' { continue }
    if unicode.is_default_ignorable(char) { continue }
    is_apart = not ["L", "M", "N"].any(letter => kind.starts_with(letter))

    // The rarer characters take turns at the cases.
    at = code % cases.size
    for (declaration, words) in if code < 0x1000 { cases[..] } else { cases[at..at + 1] } {
      for name in [
        "X{char}{words} Y",
        "X {words}{char}Y",
        "X {words.replace(" ", "{char}")}{char}Y",
      ] {
        expect (name, is_refused_for(words, declaration, name)) == (name, is_apart)
      }
    }
  }
}

test "the advice is the same if the rule follows quotes, or has a comma or a reserved word" {
  (document, witness) = ("\ndocument NAME", "profile P\n witness NAME")
  expect is_refused_for("stands in for", document, "\"ID\" stands in for A")
  expect is_refused_for("stands in for", document, "ID stands in for A, B")
  expect is_refused_for("needs", document, "ID (needs A or B)")
  expect is_refused_for("is", witness, "\"Hari\" is local")
  expect is_refused_for("is", witness, "Hari (who is local)")
}

const rule_openings: List<Text> = [
  "needs", "strictly", "if", "only", "stands", "is", "holds", "wants",
]

test "no rule is lost along with a line break or a 'who'" (seed: u64) {
  district = model.random_district(seed, has_stand_ins: seed % 2 == 0)
  all = district.text.lines().map(line => "{line}")
  for at in 1..all.size {
    // A profile's name is a description, which may well have such words.
    if all[at - 1].starts_with("profile ") { continue }
    keyword = all[at].words().first() else continue
    if not rule_openings.has(keyword) { continue }
    (above, rule, below) = (all[..at].join("\n"), all[at].trim(), all[at + 1..].join("\n"))
    for joined in [
      " {rule}",
      ", {rule}",
      ": {rule}",
      ":{rule}",
      " ({rule})",
      " {rule.upper_ascii()}",
    ] {
      expect mistake_in("{above}{joined}\n{below}") != "none"
    }
  }

  for at, line in all {
    if not line.contains(" who ") { continue }
    for gap in [" ", ", ", " Who ", " that ", " (", "-"] {
      var damaged = copy all
      damaged[at] = line.replace(" who ", gap)
      expect mistake_in(damaged.join("\n")).starts_with("{at + 1}: ")
    }
  }
}

test "a rule's words are fine in quotes, in a longer word or in a profile's name" with scenarios {
  text = """
    condition adult
    paper Tax receipt (certified copy)
    paper Gift-deed
    document Certificate form
    document "Special Needs Card"
      needs Certificate form
      way in person (adults only)
        only if adult
      way "by post (if abroad)"
        needs Tax receipt (certified copy)
        needs 2 witnesses who hold Gift-deed
    profile Child (needs help if abroad)
      holds Tax receipt (certified copy)
      witness Iswari Holdsworth who holds Gift-deed
      witness Isá who holds Gift-deed
      wants Special Needs Card
    """
  stdout = """
    Profile: Child (needs help if abroad)
      Starts with: Tax receipt (certified copy)
      Can obtain: Certificate form, "Special Needs Card"

      "Special Needs Card": obtainable
        1. Apply for Certificate form
        2. Apply for "Special Needs Card" ("by post (if abroad)"), with Certificate form, Tax receipt (certified copy), witness Iswari Holdsworth, witness Isá

    Summary
      Child (needs help if abroad): can obtain every goal

    """
  expect_report(text, "", exit_code: 0, stdout)
}

test "'stands in for' may be part of a name, which needs quotes only where it's declared" {
  text = "paper \"stands in for A\"\ndocument B\n needs any 1 of\n  - stands in for A"
  expect parser.parse(text).documents[1].ways[0].requirements[0].alternatives
    == [:list(1, [[:paper(0)]])]
}
