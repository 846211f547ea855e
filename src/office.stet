// What the staff write: the office's documents, and the kinds of applicant to check. A document or
// a condition is known by its position among those that were declared.
import ./rules

pub data Office { documents: List<Document>, profiles: List<Profile> }

// A document that has no ways is a paper from elsewhere, which an applicant can only start with.
pub data Document { name: Text, ways: List<Way> }

// One route to a document. It includes the lines that all of the document's ways share.
pub data Way { name: Text?, restrictions: List<Restriction>, requirements: List<Requirement> }

// An `only if` line, which says who may use a way.
pub data Restriction { line: Int, text: Text, criteria: Criteria }

// A `needs` line. It's only asked of applicants who meet `asked_of`, and one alternative is enough.
// Once the file is read, the alternatives include any stand-ins, but `text` stays as written.
pub data Requirement {
  line: Int,
  text: Text,
  asked_of: Criteria,
  alternatives: List<Demand>,
  force: Force = :waivable,
}

pub type Force =
  | waivable
  | strict  // No office may waive it.
  | waived  // Its waiver has been granted to everyone.

pub type Demand =
  | paper(Size)
  | witnesses(count: Size, Criteria)
  | list(count: Size, entries: List<List<Item>>)  // Any one of an entry's items fills it.

pub type Item = paper(Size) | witness(Criteria)

// A person meets these by having at least one trait from each group.
pub data Criteria { groups: List<List<Trait>> = [] }

pub type Trait = condition(Size) | not_condition(Size) | holds(Size)

pub data Profile { name: Text, applicant: Person, witnesses: List<Witness>, wants: List<Size> }
pub data Witness { name: Text, person: Person }
pub data Person { conditions: Set<Size> = Set(), papers: Set<Size> = Set() }

// An exception that drops one `needs` line of one document.
pub data Waiver { line: Int, document: Size }

pub Waiver is Ordered  // By line.

pub fn Person.meets(self, criteria: Criteria) -> Bool {
  criteria.groups.all(group => group.any(trait => @has(trait)))
}

fn Person.has(self, trait: Trait) -> Bool {
  match trait {
    :condition(condition) => @conditions.has(condition)
    :not_condition(condition) => not @conditions.has(condition)
    :holds(paper) => @papers.has(paper)
  }
}

pub fn Way.is_open_to(self, applicant: Person) -> Bool {
  @restrictions.all(restriction => applicant.meets(restriction.criteria))
}

// The wording of a line, if it's one of this way's.
pub fn Way.text_of(self, line: Int) -> Text? {
  @requirements.first_where(requirement => requirement.line == line)?.text
    else @restrictions.first_where(restriction => restriction.line == line)?.text
}

// How many papers or witnesses are demanded.
pub fn Demand.count(self) -> Size {
  match self {
    :paper(_) => 1
    :witnesses(count, _) | :list(count, _) => count
  }
}

// A profile that names no goals is checked for each document that it lacks and may apply for.
pub fn Profile.goals(self, documents: [Document]) -> List<Size> {
  claim every id: Size { result.has(id) == rules.is_goal(documents, self, id) }

  if not @wants.is_empty() { return @wants }
  ids(documents).filter(id => {
    not @applicant.papers.has(id) and documents[id].ways.any(way => way.is_open_to(@applicant))
  })
}

pub fn ids(documents: [Document]) -> List<Size> {
  claim every id: Size { result.has(id) == (id < documents.size) }

  List.filled_by(documents.size, id => Size(id))
}
