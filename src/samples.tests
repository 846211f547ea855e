// Small offices that several tests share. Those at the top are built without the parser.
import ./office { Criteria, Demand, Document, Person, Profile, Requirement, Way }

// A document with one way. Each requirement is a list of alternative papers, and its line is its
// position, counted from 1.
pub fn needing(requirements: [List<Size>]) -> Document {
  lines = List.filled_by(requirements.size, at => Requirement {
    line: at + 1,
    text: "",
    asked_of: Criteria {},
    alternatives: requirements[at].map(paper => Demand.paper(paper)),
  })

  Document { name: "", ways: [Way { name: none, restrictions: [], requirements: lines }] }
}

pub fn outside_paper() -> Document { Document { name: "", ways: [] } }

pub fn holding(papers: [Size]) -> Profile {
  Profile { name: "", applicant: Person { papers: Set.of(papers) }, witnesses: [], wants: [] }
}

pub const two_documents = """
  condition adult
  paper Photo
  document Citizenship
    only if adult
    needs Recommendation
  document Recommendation
    way by record
      needs Citizenship
    way by inquiry
      needs Photo
      needs 2 witnesses
  profile Has neighbours
    is adult
    holds Photo
    witness Hari
    witness Gita
    wants Citizenship, Photo
  profile Alone
    is adult
    holds Photo
    wants Citizenship
  """

pub const passport_office = """
  paper Electricity bill
  paper Hospital record
  document Ward letter
    needs any 2 of
      - Citizenship
      - Electricity bill
      - a witness
  document Citizenship
    needs Ward letter
    needs Hospital record
  document Passport
    strictly needs Citizenship
  profile Lost every paper
    witness Hari
    wants Passport
  profile Householder
    holds Electricity bill, Hospital record
    witness Hari
    wants Passport
  """
