// The option --waive.
import server/scenarios { run_command, write_file }
import ./command { expect_report, refusal, with_file }
import ./samples { passport_office, two_documents }

test "a suggested waiver is a further one, beside those granted" with scenarios {
  stdout = """
    Profile: Lost every paper
      Starts with: nothing
      Can obtain: nothing
      Cannot obtain: Ward letter, Citizenship, Passport

      Passport: TRAPPED in a circle
        Circle: Citizenship -> Ward letter -> Citizenship
          line 9, Citizenship: needs Ward letter
          line 4, Ward letter: needs any 2 of [Citizenship; Electricity bill; a witness] (has only witness Hari)
        Also in the way:
          line 12, Passport: strictly needs Citizenship
          Electricity bill: not held, and not issued here
        Any one of these waivers makes it obtainable:
          Waive line 4, Ward letter: needs any 2 of [Citizenship; Electricity bill; a witness] (breaks a circle)
            1. Apply for Ward letter, with the waiver of line 4
            2. Apply for Citizenship, with Ward letter, the waiver of line 10
            3. Apply for Passport, with Citizenship
          Waive line 9, Citizenship: needs Ward letter (breaks a circle)
            1. Apply for Citizenship, with the waiver of line 9, the waiver of line 10
            2. Apply for Passport, with Citizenship

    Summary
      Lost every paper: TRAPPED in a circle for Passport

    Single waivers that free a whole profile
      line 4, Ward letter: needs any 2 of [Citizenship; Electricity bill; a witness]
        frees: Lost every paper
      line 9, Citizenship: needs Ward letter
        frees: Lost every paper

    """
  expect_report(passport_office, "--waive 10 --profile 'Lost every paper'", exit_code: 1, stdout)
}

test "a step names each granted line that's asked, even if it could be met" with scenarios {
  text = """
    condition married
    paper Photo
    paper Marriage certificate
    document Identity card
      needs Photo
      if married, needs Marriage certificate
    profile Wife
      is married
      wants Identity card
    profile Student
      holds Photo
      wants Identity card
    """
  stdout = """
    Profile: Wife
      Starts with: nothing
      Can obtain: Identity card

      Identity card: obtainable
        1. Apply for Identity card, with the waiver of line 5, the waiver of line 6

    Profile: Student
      Starts with: Photo
      Can obtain: Identity card

      Identity card: obtainable
        1. Apply for Identity card, with the waiver of line 5

    Summary
      Wife: can obtain every goal
      Student: can obtain every goal

    """
  expect_report(text, "--waive 6,5", exit_code: 0, stdout)
}

test "--waive refuses all but different lines that may be waived" with scenarios {
  with_file(passport_office, () => {
    for (list, message) in [
      ("9,12", "line 12 is strict, and can't be waived"),
      ("9,4,9", "line 9 is given twice"),
      ("9,09", "line 09 is given twice"),
      ("", "the list of lines is empty"),
      ("4,", "'4,' has an empty item"),
      ("4,,9", "'4,,9' has an empty item"),
    ] {
      expect run_command("in --waive '{list}'") == refusal("--waive: {message}")
    }

    for line in [0, 1, 3, 5, 15, 99] {
      expect run_command("in --waive 4,{line}")
        == refusal("--waive: line {line} isn't a 'needs' line")
    }

    for item in ["x", "-4", "+4", " 4", "4.0", "4-9", "४", "99999999999999999999"] {
      expect run_command("in --waive '{item}'") == refusal("--waive: '{item}' isn't a line number")
    }

    second = run_command("in --waive 4 --waive 9")
    expect second.exit_code == 2 and second.stdout == ""
    expect second.stderr.contains("--waive was given twice")
    write_file("in", two_documents)  // Its line 4 is an `only if`.
    expect run_command("in --waive 4") == refusal("--waive: line 4 isn't a 'needs' line")
  })
}
