// The option --fewest. test/fewest.sh times it.
import server/scenarios
import ./clerk
import ./command { expect_report }
import ./model
import ./parser
import ./report
import ./samples { passport_office }

test "--fewest prints each smallest choice, with its order" with scenarios {
  stdout = """
    Profile: Lost every paper
      Fewest waivers: 2
      Choice 1:
        Waive line 4, Ward letter: needs any 2 of [Citizenship; Electricity bill; a witness]
        Waive line 10, Citizenship: needs Hospital record
          1. Apply for Ward letter, with the waiver of line 4
          2. Apply for Citizenship, with Ward letter, the waiver of line 10
          3. Apply for Passport, with Citizenship
      Choice 2:
        Waive line 9, Citizenship: needs Ward letter
        Waive line 10, Citizenship: needs Hospital record
          1. Apply for Citizenship, with the waiver of line 9, the waiver of line 10
          2. Apply for Passport, with Citizenship

    Profile: Householder
      Fewest waivers: 0

    """
  expect_report(passport_office, "--fewest", exit_code: 1, stdout)
}

test "--fewest counts only further waivers, for all of the goals together" with scenarios {
  text = """
    condition married
    paper Photo
    paper Birth record
    paper Parent's citizenship
    paper Marriage certificate
    document Citizenship
      needs Photo
      way by descent
        needs Birth record
        needs Parent's citizenship
      way through marriage
        only if married
        needs Marriage certificate
    document Bank account
      needs Citizenship
    profile Orphan
      wants Bank account, Citizenship
    profile Trader
      wants Bank account
    """
  stdout = """
    Profile: Orphan
      Fewest waivers: 2
      Choice 1:
        Waive line 9, Citizenship (by descent): needs Birth record
        Waive line 10, Citizenship (by descent): needs Parent's citizenship
          1. Apply for Citizenship (by descent), with the waiver of line 7, the waiver of line 9, the waiver of line 10
          2. Apply for Bank account, with Citizenship

    Profile: Trader
      Fewest waivers: 1
      Choice 1:
        Waive line 15, Bank account: needs Citizenship
          1. Apply for Bank account, with the waiver of line 15

    """
  expect_report(text, "--fewest --waive 7", exit_code: 1, stdout)
}

test "--fewest names the goals that no waivers would reach" with scenarios {
  text = """
    condition married
    condition elderly
    paper Photo
    document Citizenship
      if married, strictly needs Marriage registration
    document Marriage registration
      strictly needs Citizenship
    document Pension card
      only if elderly
    document Library card
      needs Photo
    profile Young wife
      is married
      wants Citizenship, Pension card, Library card
    profile Student
      wants Citizenship
    """
  stdout = """
    Profile: Young wife
      No waivers are enough for: Citizenship, Pension card

    Profile: Student
      Fewest waivers: 0

    """
  expect_report(text, "--fewest", exit_code: 1, stdout)
}

test "--fewest gives one choice if it takes more than 4 waivers" with scenarios {
  text = """
    paper Deed
    paper Map
    paper Photo
    paper Tax receipt
    paper Survey
    document Land certificate
      needs Deed
      needs Map
      needs Photo
      needs Tax receipt
      needs Survey
    profile Lost every paper
    profile Kept a photo
      holds Photo
    """
  stdout = """
    Profile: Lost every paper
      Fewest waivers: more than 4
      Choice 1:
        Waive line 7, Land certificate: needs Deed
        Waive line 8, Land certificate: needs Map
        Waive line 9, Land certificate: needs Photo
        Waive line 10, Land certificate: needs Tax receipt
        Waive line 11, Land certificate: needs Survey
          1. Apply for Land certificate, with the waiver of line 7, the waiver of line 8, the waiver of line 9, the waiver of line 10, the waiver of line 11

    Profile: Kept a photo
      Fewest waivers: 4
      Choice 1:
        Waive line 7, Land certificate: needs Deed
        Waive line 8, Land certificate: needs Map
        Waive line 10, Land certificate: needs Tax receipt
        Waive line 11, Land certificate: needs Survey
          1. Apply for Land certificate, with the waiver of line 7, the waiver of line 8, Photo, the waiver of line 10, the waiver of line 11

    """
  expect_report(text, "--fewest", exit_code: 1, stdout)
}

test "--fewest prints ten choices, and counts the others" with scenarios {
  text = """
    document Card
      strictly needs Letter A or Letter B or Letter C or Letter D or Letter E or Letter F or Letter G or Letter H or Letter I or Letter J or Letter K
    document Letter A
      needs Card
    document Letter B
      needs Card
    document Letter C
      needs Card
    document Letter D
      needs Card
    document Letter E
      needs Card
    document Letter F
      needs Card
    document Letter G
      needs Card
    document Letter H
      needs Card
    document Letter I
      needs Card
    document Letter J
      needs Card
    document Letter K
      needs Card
    profile Newcomer
      wants Card
    profile Resident
      holds Card
    """
  stdout = """
    Profile: Newcomer
      Fewest waivers: 1
      Choice 1:
        Waive line 4, Letter A: needs Card
          1. Apply for Letter A, with the waiver of line 4
          2. Apply for Card, with Letter A
      Choice 2:
        Waive line 6, Letter B: needs Card
          1. Apply for Letter B, with the waiver of line 6
          2. Apply for Card, with Letter B
      Choice 3:
        Waive line 8, Letter C: needs Card
          1. Apply for Letter C, with the waiver of line 8
          2. Apply for Card, with Letter C
      Choice 4:
        Waive line 10, Letter D: needs Card
          1. Apply for Letter D, with the waiver of line 10
          2. Apply for Card, with Letter D
      Choice 5:
        Waive line 12, Letter E: needs Card
          1. Apply for Letter E, with the waiver of line 12
          2. Apply for Card, with Letter E
      Choice 6:
        Waive line 14, Letter F: needs Card
          1. Apply for Letter F, with the waiver of line 14
          2. Apply for Card, with Letter F
      Choice 7:
        Waive line 16, Letter G: needs Card
          1. Apply for Letter G, with the waiver of line 16
          2. Apply for Card, with Letter G
      Choice 8:
        Waive line 18, Letter H: needs Card
          1. Apply for Letter H, with the waiver of line 18
          2. Apply for Card, with Letter H
      Choice 9:
        Waive line 20, Letter I: needs Card
          1. Apply for Letter I, with the waiver of line 20
          2. Apply for Card, with Letter I
      Choice 10:
        Waive line 22, Letter J: needs Card
          1. Apply for Letter J, with the waiver of line 22
          2. Apply for Card, with Letter J
      And 1 more.

    """
  expect_report(text, "--profile Newcomer --fewest", exit_code: 1, stdout)
}

test "--fewest answers alike for lists of 64 and 65 entries" with scenarios {
  deed = "\n    - Deed"
  text = """
    paper Deed
    document Survey
      needs Deed
    document Map
      needs Deed
    document Loan
      strictly needs any 2 of{deed.repeat(62)}
        - Survey or Map
        - Map
    document Grant
      strictly needs any 2 of{deed.repeat(63)}
        - Survey or Map
        - Map
    profile Trader
      wants Loan
    profile Farmer
      wants Grant
    """
  stdout = """
    Profile: Trader
      Fewest waivers: 2
      Choice 1:
        Waive line 3, Survey: needs Deed
        Waive line 5, Map: needs Deed
          1. Apply for Survey, with the waiver of line 3
          2. Apply for Map, with the waiver of line 5
          3. Apply for Loan, with Survey, Map

    Profile: Farmer
      Fewest waivers: 2
      Choice 1:
        Waive line 3, Survey: needs Deed
        Waive line 5, Map: needs Deed
          1. Apply for Survey, with the waiver of line 3
          2. Apply for Map, with the waiver of line 5
          3. Apply for Grant, with Survey, Map

    """
  expect_report(text, "--fewest", exit_code: 1, stdout)
}

test "harsh offices lead to every answer on the fewest waivers, and each agrees with the model" {
  set_time_limit(120s)
  var reports = ""
  for seed in 0..600 {
    district = model.random_district(u64(seed), is_harsh: true)
    parsed = parser.parse(district.text)
    for at, profile in parsed.profiles {
      printed = report.for_fewest(parsed.documents, profile, find(parsed.documents, profile))
      clerk.check_fewest([district.worlds[at]], printed)
      reports.add(printed)
    }
  }

  sizes = ["0", "1", "2", "3", "4", "more than 4"].map(size => "Fewest waivers: {size}\n")
  kinds = sizes + ["No waivers are enough", "Choice 2:", " more.\n"]
  expect kinds.filter(kind => reports.count(kind) < 20) == []
}
