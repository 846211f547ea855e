// Reads a procedures file, whose format README.md describes. It stops at the first mistake.
import ./lines { Line }
import ./office {
  Criteria, Document, Force, Office, Person, Profile, Requirement, Restriction, Way, Witness,
}
import ./phrases { Names }
import ./rule_words
import ./stand_ins { StandIns }

type Kind = condition | paper | document | profile

// A declaration, and the lines below it.
data Section { kind: Kind, name: Text, heading: Line, body: List<Line> = [] }

// One of a document's lines, and the list entries that follow it, without their dashes.
data Statement { line: Line, entries: List<Line> = [] }

// A `way` line, and the statements from there to the next one.
data WaySection { heading: Statement, body: List<Statement> = [] }

pub fn parse(text: Str) -> Office {
  sections = into_sections(lines.split(text))

  // Names are gathered first, since a document may need one that's declared further down.
  var names = Names {}, profile_names = Map<Text, Size>()
  for section in sections {
    match section.kind {
      :condition => declare(edit names.conditions, section.name, section.heading)
      :paper | :document => declare(edit names.documents, section.name, section.heading)
      :profile => declare(edit profile_names, section.name, section.heading)
    }
  }

  var documents = List<Document>(), profiles = List<Profile>(), stand_ins = StandIns()
  for section in sections {
    match section.kind {
      :condition => refuse_body(section)
      :paper => documents.push(read_paper(names, section, edit stand_ins))
      :document => documents.push(read_document(names, section, edit stand_ins))
      :profile => profiles.push(read_profile(names, section))
    }
  }

  Office { documents: stand_ins.widen(documents), profiles }
}

fn into_sections(take all: List<Line>) -> List<Section> {
  var sections = List<Section>()
  for edit line in all {
    if Kind.all.first_where(kind => line.peek() == kind.name) is some(kind) {
      line.refuse_nesting(none)
      line.skip(kind.name)
      if kind is :document { rule_words.refuse_in_name(line, :document) }
      if kind is :paper { rule_words.refuse_in_name(line, :paper) }
      name = if kind is :profile { line.title() } else { declared_name(edit line) }
      sections.push(Section { kind, name, heading: line })
    } else {
      edit section = sections.last() else fail expected_declaration(line)
      section.body.push(line)
    }
  }

  sections
}

fn expected_declaration(line: Line) -> lines.Mistake {
  line.expected("'document', 'paper', 'condition' or 'profile'")
}

fn refuse_body(section: Section) {
  if section.body.first() is some(line) { fail expected_declaration(line) }
}

fn declared_name(edit line: Line) -> Text {
  name = line.name()
  line.finish()
  name
}

// Refuses a second spelling of a name too, which would let one paper or person count twice.
fn declare(edit positions: Map<Text, Size>, name: Str, line: Line) {
  key = lines.name_key(name)
  if key.is_empty() { fail line.mistake("this name has nothing that can be seen") }
  if positions.has(key) { fail line.mistake("'{name}' is declared twice") }
  positions[key] = positions.size
}

fn read_paper(names: Names, section: Section, edit stand_ins: StandIns) -> Document {
  for line in section.body {
    if line.peek() != "stands" {
      fail line.expected("'document', 'paper', 'condition', 'profile' or 'stands in for'")
    }

    add_stand_in(names, section, line, edit stand_ins)
  }

  Document { name: section.name, ways: [] }
}

// Reads "stands in for A, B".
fn add_stand_in(names: Names, section: Section, take line: Line, edit stand_ins: StandIns) {
  line.refuse_nesting(section.heading)
  for keyword in ["stands", "in", "for"] { line.skip(keyword) }
  paper = names.document_named(section.name, section.heading)
  loop {
    name = line.name()
    named = names.document_named(name, line)
    if named == paper { fail line.mistake("'{name}' can't stand in for itself") }
    if not stand_ins.add(paper, named) {
      fail line.mistake("'{section.name}' already stands in for '{name}'")
    }

    if not line.eat_comma() { return line.finish() }
  }
}

fn read_document(names: Names, section: Section, edit stand_ins: StandIns) -> Document {
  (above_ways, way_sections) = split_at_ways(into_statements(section.body))
  common = read_common_lines(names, section, above_ways, edit stand_ins)
  if way_sections.is_empty() { return Document { name: section.name, ways: [common] } }

  var ways = List<Way>(), way_names = Map<Text, Size>()
  for at, way_section in way_sections {
    heading = way_section.heading.line
    refuse_misplaced_way(way_section.heading, section, way_sections[..at])
    name = way_name(heading)
    declare(edit way_names, name, heading)  // An order says which way to take by its name alone.
    ways.push(read_way(names, way_section, Way { ..common, name }))
  }

  refuse_empty_ways(way_sections)
  Document { name: section.name, ways }
}

fn into_statements(take body: List<Line>) -> List<Statement> {
  var statements = List<Statement>()
  for edit line in body {
    if not statements.is_empty() and line.eat("-") {
      statements[statements.size - 1].entries.push(line)
    } else {
      statements.push(Statement { line })
    }
  }

  statements
}

// Returns the statements above the first way, and then each way with its own.
fn split_at_ways(take statements: List<Statement>) -> (List<Statement>, List<WaySection>) {
  var above_ways = List<Statement>(), way_sections = List<WaySection>()
  for statement in take statements {
    if statement.line.peek() == "way" {
      way_sections.push(WaySection { heading: statement })
    } else if edit way_sections.last() is some(way_section) {
      way_section.body.push(statement)
    } else {
      above_ways.push(statement)
    }
  }

  (above_ways, way_sections)
}

// Reads the lines above the first way. They're all that a document with no ways asks for, so they
// make a way with no name.
fn read_common_lines(
  names: Names,
  section: Section,
  statements: [Statement],
  edit stand_ins: StandIns,
) -> Way {
  var common = Way { name: none, restrictions: [], requirements: [] }
  for statement in statements {
    if statement.line.peek() == "stands" {
      add_stand_in(names, section, statement.line, edit stand_ins)
      phrases.refuse_entries(statement.entries)
    } else {
      statement.line.refuse_nesting(section.heading)
      add_rule(names, statement.line, statement.entries, edit common)
    }
  }

  common
}

fn refuse_misplaced_way(heading: Statement, document: Section, earlier: [WaySection]) {
  phrases.refuse_entries(heading.entries)
  if earlier.last() is some(above) and heading.line.is_under(above.heading.line) {
    fail heading.line.mistake("a way can't be inside another, so give each route all of its lines")
  }

  heading.line.refuse_nesting(document.heading)
}

fn way_name(take heading: Line) -> Text {
  heading.skip("way")
  rule_words.refuse_in_name(heading, :way)
  heading.title()
}

// Adds a way's own lines to those that it starts with.
fn read_way(names: Names, section: WaySection, take way: Way) -> Way {
  heading = section.heading.line
  for statement in section.body {
    Statement { line, entries } = statement
    if line.peek() == "stands" {
      fail line.mistake("this is about the whole document, so move it above the first way")
    }

    refuse_outside_way(line, heading)
    for entry in entries { refuse_outside_way(entry, heading) }
    line.refuse_nesting(heading)
    add_rule(names, line, entries, edit way)
  }

  way
}

fn refuse_outside_way(line: Line, heading: Line) {
  if not line.is_under(heading) {
    fail line.mistake("indent this under its way, or move it above the first way if all need it")
  }
}

// A way that nobody has filled in would give the document to all who meet the common lines. This is
// looked for last, since a mistake further down, such as a nested way, may be why it's empty.
fn refuse_empty_ways(sections: [WaySection]) {
  if sections.first_where(section => section.body.is_empty()) is some(empty) {
    fail empty.heading.line.mistake("this way has no line of its own, so fill it in or remove it")
  }
}

fn add_rule(names: Names, take line: Line, entries: [Line], edit way: Way) {
  for entry in entries { entry.refuse_nesting(line) }
  text = if entries.is_empty() {
    line.rest()
  } else {
    "{line.rest()} [{entries.map(entry => entry.rest()).join("; ")}]"
  }

  if line.eat("only") {
    line.skip("if")
    criteria = phrases.conditions(names, edit line)
    line.finish()
    phrases.refuse_entries(entries)
    way.restrictions.push(Restriction { line: line.number, text, criteria })
    return
  }

  var asked_of = Criteria {}
  if line.eat("if") {
    asked_of = phrases.conditions(names, edit line)
    if not line.eat_comma() { fail line.expected("', needs'") }
  } else if line.peek() is not some("needs" | "strictly") {
    fail line.expected("'needs', 'if', 'only if', 'way' or, above any way, 'stands in for'")
  }

  force: Force = if line.eat("strictly") { :strict } else { :waivable }
  line.skip("needs")
  alternatives = phrases.demands(names, edit line, entries)
  way.requirements.push(Requirement { line: line.number, text, asked_of, alternatives, force })
}

fn read_profile(names: Names, take section: Section) -> Profile {
  var profile = Profile { name: section.name, applicant: Person {}, witnesses: [], wants: [] }
  var witness_names = Map<Text, Size>(), witness_above: Line? = none
  for edit line in section.body {
    // Such a line would look as if it were about the witness, and be taken for the applicant.
    if witness_above is some(above) and line.is_under(above) {
      fail line.mistake("describe a witness on one line, as in 'witness Hari who is A and holds B'")
    }

    line.refuse_nesting(section.heading)
    witness_above = if line.peek() == "witness" { line } else { none }
    if line.eat("wants") {
      profile.wants.push_unique(names.document(edit line))
      while line.eat_comma() { profile.wants.push_unique(names.document(edit line)) }
    } else if line.eat("witness") {
      rule_words.refuse_in_name(line, :witness)
      var witness = Witness { name: line.name(), person: Person {} }
      declare(edit witness_names, witness.name, line)
      if line.eat("who") { phrases.describe(names, edit line, edit witness.person) }
      profile.witnesses.push(witness)
    } else if line.peek() is some("is" | "holds") {
      phrases.describe(names, edit line, edit profile.applicant)
    } else {
      fail line.expected("'is', 'holds', 'witness' or 'wants'")
    }

    line.finish()
  }

  profile
}
