// Grants the waivers that `--waive` lists. They're marked on the office's lines, so everything
// that's worked out afterward takes those lines as met.
import ./office { Document, Requirement, Way }

pub data Refusal { message: Text }

// Reads a list such as "4,10", of lines that may be waived.
pub fn read_lines(documents: [Document], list: Str) -> Set<Int> {
  if list.is_empty() { fail Refusal { message: "the list of lines is empty" } }
  requirements = documents.flat_map(document => document.ways.flat_map(way => way.requirements))
  forces = Map.of(requirements, requirement => (requirement.line, requirement.force))
  var lines = Set<Int>()
  for item in list.split(',') {
    if item.is_empty() { fail Refusal { message: "'{list}' has an empty item" } }
    line = item.parse_digits(10) else fail Refusal { message: "'{item}' isn't a line number" }
    force = forces.get(line) else fail Refusal { message: "line {item} isn't a 'needs' line" }
    if force is :strict {
      fail Refusal { message: "line {item} is strict, and can't be waived" }
    }

    if not lines.add(line) { fail Refusal { message: "line {item} is given twice" } }
  }

  lines
}

pub fn grant(documents: [Document], lines: Set<Int>) -> List<Document> {
  claim result.size == documents.size and every id, document in documents {
    result[id].name == document.name
      and result[id].ways.size == document.ways.size
      and every at, way in document.ways { is_granted_in(way, lines, result[id].ways[at]) }
  }

  documents.map(document => Document {
    name: document.name,
    ways: document.ways.map(way => grant_in(way, lines)),
  })
}

// Just these lines have been waived, but never a strict one, and nothing else has changed.
pub spec fn is_granted_in(way: Way, lines: Set<Int>, changed: Way) -> Bool {
  changed.name == way.name
    and changed.restrictions == way.restrictions
    and changed.requirements.size == way.requirements.size
    and every at, requirement in way.requirements {
      if requirement.force is :strict or not lines.has(requirement.line) {
        changed.requirements[at] == requirement
      } else {
        changed.requirements[at] == Requirement { ..requirement, force: :waived }
      }
    }
}

fn grant_in(way: Way, lines: Set<Int>) -> Way {
  claim is_granted_in(way, lines, result)

  requirements = way.requirements.map(requirement => {
    is_granted = requirement.force is :waivable and lines.has(requirement.line)
    if is_granted { Requirement { ..requirement, force: :waived } } else { requirement }
  })

  Way { ..way, requirements }
}
