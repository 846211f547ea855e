// Reads the phrases within a line: what's demanded, who it's demanded of, and what a person has.
// Wherever staff could take a phrase to mean two things, it's refused.
import ./lines { Line }
import ./office { Criteria, Demand, Item, Person, Trait }

// The position of each declared name, by its `lines.name_key`.
pub data Names { documents: Map<Text, Size> = Map(), conditions: Map<Text, Size> = Map() }

pub fn Names.document(self, edit line: Line) -> Size {
  name = line.name()
  @document_named(name, line)
}

pub fn Names.document_named(self, name: Str, line: Line) -> Size {
  @documents.get(lines.name_key(name))
    else fail line.mistake("no document or paper is named '{name}'")
}

fn Names.condition(self, edit line: Line) -> Size {
  name = line.name()
  @conditions.get(lines.name_key(name)) else fail line.mistake("no condition is named '{name}'")
}

// Reads "A or 2 witnesses or any 2 of". A list has to end the line, and takes `entries` as its own.
pub fn demands(names: Names, edit line: Line, entries: [Line]) -> List<Demand> {
  var found = List<Demand>()
  loop {
    if line.eat("any") {
      found.push(list(names, edit line, entries))
      return found
    }

    found.push(paper_or_witnesses(names, edit line))
    if not line.eat("or") { break }
  }

  if line.peek() == "and" or line.eat_comma() {
    fail line.mistake("give each thing that's needed its own 'needs' line")
  }

  line.finish()
  refuse_entries(entries)
  found
}

pub fn refuse_entries(entries: [Line]) {
  if entries.first() is some(entry) {
    fail entry.mistake("an entry has to follow a line that ends like 'any 2 of'")
  }
}

fn list(names: Names, edit line: Line, entries: [Line]) -> Demand {
  count = line.count()
  line.skip("of")
  if not line.is_finished() {
    fail line.mistake("put each entry of the list on its own line, after '- '")
  }

  if entries.size < count {
    fail line.mistake(
      "the list asks for {count}, but has {entries.size.with_noun("entry", "entries")}"
    )
  }

  :list(count, entries.map(entry => items(names, entry)))
}

fn items(names: Names, take line: Line) -> List<Item> {
  var found = List<Item>()
  loop {
    found.push(match paper_or_witnesses(names, edit line) {
      :paper(paper) => :paper(paper)
      :witnesses(1, criteria) => :witness(criteria)
      else => fail line.mistake("an entry counts as one, so give each witness an entry")
    })

    if not line.eat("or") { break }
  }

  line.finish()
  found
}

fn paper_or_witnesses(names: Names, edit line: Line) -> Demand {
  if not is_at_witnesses(line, 0) { return :paper(names.document(edit line)) }
  count = if line.peek() == "witness" or line.eat("a") { 1 } else { line.count() }
  if not line.eat("witness") { line.skip("witnesses") }
  :witnesses(count, if line.eat("who") { witness_criteria(names, edit line) } else { Criteria {} })
}

// Whether "witness", "a witness" or "3 witnesses" begins so many words ahead.
fn is_at_witnesses(line: Line, ahead: Size) -> Bool {
  line.peek(ahead) is some("witness" | "witnesses")
    or (line.peek(ahead) != "or" and line.peek(ahead + 1) is some("witness" | "witnesses"))
}

// Reads "is A or B and holds C". An "or" is still about the witness, unless more witnesses or a
// list follow it.
fn witness_criteria(names: Names, edit line: Line) -> Criteria {
  var groups = List<List<Trait>>()
  loop {
    verb = read_verb(edit line)
    var group: List<Trait> = [trait(names, edit line, verb)]
    while line.peek() == "or" and line.peek(1) != "any" and not is_at_witnesses(line, 1) {
      line.skip("or")
      group.push(trait(names, edit line, verb))
    }

    refuse_unclear_not(line, group)
    groups.push(group)
    if not line.eat("and") { return Criteria { groups } }
  }
}

// Reads "A and not B", or "A or B".
pub fn conditions(names: Names, edit line: Line) -> Criteria {
  var traits: List<Trait> = [trait(names, edit line, :condition)]
  joiner = if line.peek() == "or" { "or" } else { "and" }
  while line.eat(joiner) { traits.push(trait(names, edit line, :condition)) }
  if line.peek() is some("and" | "or") {
    fail line.mistake("conditions can be joined by 'and' or by 'or', but not by both")
  }

  if joiner == "and" { return Criteria { groups: traits.map(trait => [trait]) } }
  refuse_unclear_not(line, traits)
  Criteria { groups: [traits] }
}

// "not A or B" could mean "neither", so a "not" is only allowed on the last alternative.
fn refuse_unclear_not(line: Line, alternatives: [Trait]) {
  if alternatives[..alternatives.size - 1].any(trait => trait is :not_condition(_)) {
    fail line.mistake("'not' before 'or' is unclear: join with 'and', or put the 'not' last")
  }
}

// What follows a verb: conditions after "is", and papers after "holds".
type Verb = condition | paper

fn read_verb(edit line: Line) -> Verb {
  if line.eat("is") or line.eat("are") { return :condition }
  if line.eat("holds") or line.eat("hold") { return :paper }
  fail line.expected("'is' or 'holds'")
}

fn trait(names: Names, edit line: Line, verb: Verb) -> Trait {
  match verb {
    :paper => :holds(names.document(edit line))
    :condition if line.eat("not") => :not_condition(names.condition(edit line))
    :condition => :condition(names.condition(edit line))
  }
}

// Reads "is A, B and holds C, D" into what's known of a person.
pub fn describe(names: Names, edit line: Line, edit person: Person) {
  loop {
    verb = read_verb(edit line)
    loop {
      match verb {
        :condition => person.conditions.add(names.condition(edit line))
        :paper => person.papers.add(names.document(edit line))
      }

      if not line.eat_comma() { break }
    }

    if not line.eat("and") { return }
  }
}
