// Reads a procedures file, whose format README.md describes. It stops at the first mistake.
import ./lines { Line }
import ./office {
  Criteria, Document, Force, Office, Person, Profile, Requirement, Restriction, Way, Witness,
}
import ./phrases { Names }
import ./rule_words
import ./stand_ins { StandIns }

type Kind = condition | paper | document | profile

// A declaration, and the lines below it.
data Section { kind: Kind, name: Text, heading: Line, body: List<Line> = [] }

pub fn parse(text: Str) -> Office {
  sections = into_sections(lines.split(text))

  // Names are gathered first, since a document may need one that's declared further down.
  var names = Names {}, profile_names = Map<Text, Size>()
  for section in sections {
    match section.kind {
      :condition => declare(edit names.conditions, section.name, section.heading)
      :paper | :document => declare(edit names.documents, section.name, section.heading)
      :profile => declare(edit profile_names, section.name, section.heading)
    }
  }

  var documents = List<Document>(), profiles = List<Profile>(), stand_ins = StandIns()
  for section in sections {
    match section.kind {
      :condition => refuse_body(section)
      :paper => {
        read_paper(names, section, edit stand_ins)
        documents.push(Document { name: section.name, ways: [] })
      }
      :document => {
        ways = read_ways(names, section, edit stand_ins)
        documents.push(Document { name: section.name, ways })
      }
      :profile => profiles.push(read_profile(names, section))
    }
  }

  Office { documents: stand_ins.widen(documents), profiles }
}

fn into_sections(take all: List<Line>) -> List<Section> {
  var sections = List<Section>()
  for edit line in all {
    if Kind.all.first_where(kind => line.peek() == kind.name) is some(kind) {
      line.refuse_nesting(none)
      line.skip(kind.name)
      if kind is :document { rule_words.refuse_in_name(line, :document) }
      if kind is :paper { rule_words.refuse_in_name(line, :paper) }
      name = if kind is :profile { line.title() } else { declared_name(edit line) }
      sections.push(Section { kind, name, heading: line })
    } else {
      edit section = sections.last() else fail expected_declaration(line)
      section.body.push(line)
    }
  }

  sections
}

fn expected_declaration(line: Line) -> lines.Mistake {
  line.expected("'document', 'paper', 'condition' or 'profile'")
}

fn refuse_body(section: Section) {
  if section.body.first() is some(line) { fail expected_declaration(line) }
}

fn declared_name(edit line: Line) -> Text {
  name = line.name()
  line.finish()
  name
}

// Refuses a second spelling of a name too, which would let one paper or person count twice.
fn declare(edit positions: Map<Text, Size>, name: Str, line: Line) {
  key = lines.name_key(name)
  if key.is_empty() { fail line.mistake("this name has nothing that can be seen") }
  if positions.has(key) { fail line.mistake("'{name}' is declared twice") }
  positions[key] = positions.size
}

fn read_paper(names: Names, section: Section, edit stand_ins: StandIns) {
  for line in section.body {
    if line.peek() != "stands" {
      fail line.expected("'document', 'paper', 'condition', 'profile' or 'stands in for'")
    }

    add_stand_in(names, section, line, edit stand_ins)
  }
}

// Reads "stands in for A, B".
fn add_stand_in(names: Names, section: Section, take line: Line, edit stand_ins: StandIns) {
  line.refuse_nesting(section.heading)
  for keyword in ["stands", "in", "for"] { line.skip(keyword) }
  paper = names.document_named(section.name, section.heading)
  loop {
    name = line.name()
    named = names.document_named(name, line)
    if named == paper { fail line.mistake("'{name}' can't stand in for itself") }
    if not stand_ins.add(paper, named) {
      fail line.mistake("'{section.name}' already stands in for '{name}'")
    }

    if not line.eat_comma() { return line.finish() }
  }
}

fn read_ways(names: Names, section: Section, edit stand_ins: StandIns) -> List<Way> {
  var common = Way { name: none, restrictions: [], requirements: [] }
  var ways = List<Way>(), way_names = Map<Text, Size>(), headings = List<Line>()
  for (line, entries) in with_entries(section.body) {
    if line.peek() == "way" {
      phrases.refuse_entries(entries)
      if headings.last() is some(above) and line.is_under(above) {
        fail line.mistake("a way can't be inside another, so give each route all of its lines")
      }

      line.refuse_nesting(section.heading)
      var heading = copy line
      heading.skip("way")
      rule_words.refuse_in_name(heading, :way)
      name = heading.title()
      declare(edit way_names, name, line)  // An order says which way to take by its name alone.
      ways.push(Way { ..common, name })
      headings.push(line)
    } else if line.peek() == "stands" {
      if not ways.is_empty() {
        fail line.mistake("this is about the whole document, so move it above the first way")
      }

      add_stand_in(names, section, line, edit stand_ins)
      phrases.refuse_entries(entries)
    } else if headings.last() is some(heading) {
      refuse_outside_way(line, heading)
      for entry in entries { refuse_outside_way(entry, heading) }
      line.refuse_nesting(heading)
      add_rule(names, line, entries, edit ways[ways.size - 1])
    } else {
      line.refuse_nesting(section.heading)
      add_rule(names, line, entries, edit common)
    }
  }

  for at, way in ways {
    if way.restrictions == common.restrictions and way.requirements == common.requirements {
      fail headings[at].mistake("this way has no line of its own, so fill it in or remove it")
    }
  }

  if ways.is_empty() { [common] } else { ways }
}

fn refuse_outside_way(line: Line, heading: Line) {
  if not line.is_under(heading) {
    fail line.mistake("indent this under its way, or move it above the first way if all need it")
  }
}

// Pairs each line with the list entries that follow it, from which the dashes are removed.
fn with_entries(take body: List<Line>) -> List<(Line, List<Line>)> {
  var statements = List<(Line, List<Line>)>()
  for edit line in body {
    if not statements.is_empty() and line.eat("-") {
      statements[statements.size - 1].1.push(line)
    } else {
      statements.push((line, []))
    }
  }

  statements
}

fn add_rule(names: Names, take line: Line, entries: [Line], edit way: Way) {
  for entry in entries { entry.refuse_nesting(line) }
  text = if entries.is_empty() {
    line.rest()
  } else {
    "{line.rest()} [{entries.map(entry => entry.rest()).join("; ")}]"
  }

  if line.eat("only") {
    line.skip("if")
    criteria = phrases.conditions(names, edit line)
    line.finish()
    phrases.refuse_entries(entries)
    way.restrictions.push(Restriction { line: line.number, text, criteria })
    return
  }

  var asked_of = Criteria {}
  if line.eat("if") {
    asked_of = phrases.conditions(names, edit line)
    if not line.eat_comma() { fail line.expected("', needs'") }
  } else if line.peek() is not some("needs" | "strictly") {
    fail line.expected("'needs', 'if', 'only if', 'way' or, above any way, 'stands in for'")
  }

  force: Force = if line.eat("strictly") { :strict } else { :waivable }
  line.skip("needs")
  alternatives = phrases.demands(names, edit line, entries)
  way.requirements.push(Requirement { line: line.number, text, asked_of, alternatives, force })
}

fn read_profile(names: Names, take section: Section) -> Profile {
  var profile = Profile { name: section.name, applicant: Person {}, witnesses: [], wants: [] }
  var witness_names = Map<Text, Size>(), witness_above: Line? = none
  for edit line in section.body {
    // Such a line would look as if it were about the witness, and be taken for the applicant.
    if witness_above is some(above) and line.is_under(above) {
      fail line.mistake("describe a witness on one line, as in 'witness Hari who is A and holds B'")
    }

    line.refuse_nesting(section.heading)
    witness_above = if line.peek() == "witness" { line } else { none }
    if line.eat("wants") {
      profile.wants.push_unique(names.document(edit line))
      while line.eat_comma() { profile.wants.push_unique(names.document(edit line)) }
    } else if line.eat("witness") {
      rule_words.refuse_in_name(line, :witness)
      var witness = Witness { name: line.name(), person: Person {} }
      declare(edit witness_names, witness.name, line)
      if line.eat("who") { phrases.describe(names, edit line, edit witness.person) }
      profile.witnesses.push(witness)
    } else if line.peek() is some("is" | "holds") {
      phrases.describe(names, edit line, edit profile.applicant)
    } else {
      fail line.expected("'is', 'holds', 'witness' or 'wants'")
    }

    line.finish()
  }

  profile
}
