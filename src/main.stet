// kagaj FILE [--profile NAME] [--waive LINES] [--fewest]
import cli
import io
import system
import ./fewest
import ./findings
import ./grants
import ./lines
import ./office { Document, Office, Profile }
import ./parser
import ./report
import ./rules

// Checks whether each kind of applicant can obtain the documents that they want. Exits with 0 if
// they all can, 1 if any is blocked, 2 if the input can't be used, and 3 if output was lost.
data Options {
  file: cli.File,  // the office's documents and profiles
  profile: Text?,  // check only this profile
  waive: Text?,    // grant the waivers of these lines, as in 4,10
  fewest: Bool,    // print only the fewest waivers that would free each profile
}

Options is cli.Cli {
  file as "FILE", profile as "-p --profile NAME", waive as "--waive LINES"
}

data BadInput { message: Text }

fn load(file: cli.File) -> Office {
  text = io.read_text(file.path()) catch e { fail BadInput { message: e.unquoted() } }
  parser.parse(text) catch e {
    fail BadInput { message: "{file.text()}:{e.line}: {e.message}" }
  }
}

fn choose_profiles(office: Office, name: Text?) -> List<Profile> {
  if office.profiles.is_empty() {
    fail BadInput { message: "the file has no profile to check" }
  }

  wanted = name else return office.profiles
  key = lines.name_key(wanted)
  profile = office.profiles.first_where(each => lines.name_key(each.name) == key)
    else fail BadInput { message: "no profile is named '{wanted}'" }
  [profile]
}

fn with_waivers(take documents: List<Document>, list: Text?) -> List<Document> {
  given = list else return documents
  granted = grants.read_lines(documents, given) catch e {
    fail BadInput { message: "--waive: {e.message}" }
  }

  grants.grant(documents, granted)
}

// Prints the report, and returns whether every goal can be obtained.
fn check(documents: [Document], profiles: [Profile]) -> Bool {
  claim if succeeds {
    result == every profile in profiles { rules.is_free(documents, profile, []) }
  }

  all = profiles.map(profile => findings.examine(documents, profile))
  io.with_stdout(add => {
    for found in all { add("{report.for_profile(documents, found)}\n") }
    add("{report.summary(documents, all)}\n")
  })

  not all.any(found => found.is_blocked(documents))
}

// The same, for the report on the fewest waivers.
fn check_fewest(documents: [Document], profiles: [Profile]) -> Bool {
  claim if succeeds {
    result == every profile in profiles { rules.is_free(documents, profile, []) }
  }

  all = profiles.map(profile => fewest.find(documents, profile))
  io.with_stdout(add => {
    for at, profile in profiles {
      if at > 0 { add("\n") }
      add(report.for_fewest(documents, profile, all[at]))
    }
  })

  all.all(found => found is :zero)
}

fn run(options: Options) -> Bool {
  office = load(options.file)
  profiles = choose_profiles(office, options.profile)
  documents = with_waivers(office.documents, options.waive)
  if options.fewest { check_fewest(documents, profiles) } else { check(documents, profiles) }
}

fn main() -> u8 {
  options = cli.read<Options>("kagaj", reject_repeats: true) catch e { return cli.report(e) }
  is_all_obtainable = run(options) catch e {
    return match e {
      BadInput(bad) => io.report(2, "kagaj: {system.unquoted_line(bad.message)}")
      io.Error(lost) => io.report(3, "kagaj: the report is incomplete: {lost}")
    }
  }

  if is_all_obtainable { 0 } else { 1 }
}
