// Small offices for tests, built without the parser.
import ./office { Criteria, Demand, Document, Person, Profile, Requirement, Way }

// A document with one way. Each requirement is a list of alternative papers, and its line is its
// position, counted from 1.
pub fn needing(requirements: [List<Size>]) -> Document {
  lines = List.filled_by(requirements.size, at => Requirement {
    line: at + 1,
    text: "",
    asked_of: Criteria {},
    alternatives: requirements[at].map(paper => Demand.paper(paper)),
  })

  Document { name: "", ways: [Way { name: none, restrictions: [], requirements: lines }] }
}

pub fn outside_paper() -> Document { Document { name: "", ways: [] } }

pub fn holding(papers: [Size]) -> Profile {
  Profile { name: "", applicant: Person { papers: Set.of(papers) }, witnesses: [], wants: [] }
}
