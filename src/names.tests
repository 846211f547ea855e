// Which spellings are one name, which need quotes, and how a name is printed. The words that could
// hide a rule in a name are in rule_words.tests.
import random
import unicode
import server/scenarios
import ./command { expect_report, run_on }
import ./model
import ./parser { mistake_in }

test "a paper or a witness can't be declared twice under two spellings" {
  expect mistake_in("paper Voter card\ndocument voter  CARD") == "2: 'voter CARD' is declared twice"
  expect mistake_in("paper \u{929}\npaper \u{928}\u{93c}").starts_with("2: ")
  expect mistake_in("profile P\nwitness Hari\nwitness hari") == "3: 'hari' is declared twice"
  expect mistake_in("profile P\nprofile p") == "2: 'p' is declared twice"
}

test "a character that can't be seen doesn't make one witness into two" {
  expect mistake_in("profile P\nwitness सूर्य\nwitness सूर्\u{200d}य").ends_with("declared twice")
  expect mistake_in("profile P\nwitness Hari Lal\nwitness \"Hari\u{a0}Lal\"").starts_with("3: ")
  expect mistake_in("profile P\nwitness \u{200b}") == "2: this name has nothing that can be seen"
}

// "Hari Lal" with each of Unicode's spaces and invisible characters that a file may have.
fn look_alikes() -> List<Text> {
  var spellings = List<Text>()
  for code in 0..=0x10ffff {
    char = Char.of(u32(code)) else continue
    if char.is_unsafe_to_print() { continue }
    if char.is_space() {
      spellings.extend(["Hari{char}Lal", "{char}Hari {char}Lal{char}"])
    }

    if unicode.is_default_ignorable(char) {
      spellings.extend(["Ha{char}ri Lal", "{char} Hari {char} Lal{char}"])
    }
  }

  spellings + spellings.map(spelling => "\"{spelling}\"")
}

test "names that look the same are one name, wherever they're declared or used" {
  for spelling in look_alikes() {
    for (above, keyword, body) in [
      ("", "paper", ""),
      ("", "condition", ""),
      ("", "profile", ""),
      ("profile P", "witness", ""),
      ("document A", "way", "\n needs A"),
    ] {
      second = "{keyword} {spelling}{body}"
      expect mistake_in("{above}\n{keyword} Hari Lal{body}\n{second}").ends_with("twice")
      expect mistake_in("{above}\n{keyword} Hari Pal{body}\n{second}") == "none"
    }

    declared = "paper Hari Lal\ncondition Hari Lal\nprofile P"
    expect mistake_in("{declared}\nis {spelling} and holds {spelling}") == "none"
  }
}

test "look-alike letters make different names, and counts keep to the digits 0 to 9" {
  expect mistake_in("paper A\npaper \u{410}\npaper \u{906}\npaper \u{905}\u{93e}") == "none"
  expect mistake_in("document A\n needs २ witnesses") == "2: expected a number, but found '२'"
}

test "a missing space, or curly quotes, make a different name" {
  expect mistake_in("profile P\nwitness राम बहादुर\nwitness रामबहादुर\nwitness Hari\nwitness “Hari”")
    == "none"
}

test "a reserved word in a name needs quotes" {
  expect mistake_in("paper Land and house tax").contains("put the name in quotes")
  expect mistake_in("paper \"Land and house tax\"") == "none"
}

test "a '#' doesn't silently cut a name short, or join a remark to it" {
  expect mistake_in("paper Form #2\nprofile P\n holds Form #1")
    == "1: put a space on each side of a comment's '#', or put the name in quotes"
  expect mistake_in("profile P\n witness Hari# next door\n witness Hari").starts_with("2: put a")
  expect mistake_in("paper Bill\nprofile P\n holds Bill #, Bill").starts_with("3: put a")
}

test "papers with different numbers are never taken for each other" {
  (form, quote) = ("Form{each("", " ", "\t", "\u{a0}")}#", each("", "\""))
  (one, two) = each(("1", "2"), ("१", "२"), ("A", "B"), ("क", "ख"))
  declared = "paper {quote}{form}{one}{quote}\nprofile P"
  expect mistake_in("{declared}\n holds {quote}{form}{two}{quote}") != "none"
  if quote != "" {
    expect mistake_in("{declared}\n holds \"{form}{one}\"") == "none"
  }
}

test "names are printed and chosen as they were written" with scenarios {
  text = """
    paper Deed
    paper "Deed or lease"
    paper "witness Hari"
    document A
      needs "Deed or lease"
      needs "witness Hari"
      needs a witness
    profile Earns under 50,000
      holds Deed, "witness Hari"
      witness Hari
    """
  stdout = run_on(text).stdout
  expect stdout.contains(`line 5, A: needs "Deed or lease"`)
  expect stdout.contains(`with the waiver of line 5, "witness Hari", witness Hari`)
  expect stdout.starts_with("Profile: Earns under 50,000\n")
  expect run_on(text, "-p 'Earns under 50,000'").stdout == stdout
}

test "Nepali names are read from a file with a byte-order mark, tabs and CR LF" with scenarios {
  text = [
    "\u{feff}# वडा कार्यालय",
    "paper बिजुलीको बिल",
    "document नागरिकता",
    "\tneeds सिफारिस # वडाबाट",
    "document सिफारिस",
    "\tneeds नागरिकता or बिजुलीको   बिल",
    "profile राम",
    "profile सीता",
    "\tholds बिजुलीको बिल",
    "\twants नागरिकता",
    "",
  ].join("\r\n")
  stdout = """
    Profile: सीता
      Starts with: बिजुलीको बिल
      Can obtain: नागरिकता, सिफारिस

      नागरिकता: obtainable
        1. Apply for सिफारिस, with बिजुलीको बिल
        2. Apply for नागरिकता, with सिफारिस

    Summary
      सीता: can obtain every goal

    """
  expect_report(text, "-p सीता", exit_code: 0, stdout)
}

const awkward_parts: List<Text> = [",", ", ", " ,", " or ", " and ", " witness ", " #", " is ", " "]

test "renaming a paper and a profile changes only their names" (seed: u64) with scenarios {
  var rng = random.new(seed), name = "1"
  for _ in 0..=rng.below(3) { name.add("{awkward_parts[rng.below(awkward_parts.size)]}क") }
  paper = "\"{name}\""
  profile = "{name.replace("#", "")} {paper}"
  text = model.random_district(seed).text.replace("profile P", "profile Someone")
  plain = run_on(text, "-p Someone")
  renamed = text.replace("Outside", paper).replace("Someone", profile)
  stdout = plain.stdout.replace("Outside", paper).replace("Someone", profile)
  expect_report(renamed, "-p '{profile}'", plain.exit_code, stdout)
}
