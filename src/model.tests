// A slow and obvious model of the spec, and small random offices to try it on. It uses names where
// the program uses positions, and calls none of the program's code.
import random { Rng }

pub const issued: List<Text> = ["A", "B", "C", "D", "E"]
const papers: List<Text> = ["A", "B", "C", "D", "E", "Outside"]

// A line is met if `count` entries of one alternative can each have a different paper or witness.
pub data Choice { count: Int, entries: List<List<Text>> }

pub data Need { line: Int, is_asked: Bool, choices: List<Choice> }
pub data Route { document: Text, name: Text, is_open: Bool, needs: List<Need> }

// `text` is the procedures file, and the rest is what it means for its one profile.
pub data World { text: Text, routes: List<Route>, holds: List<Text>, witnesses: List<Text> }

fn can_fill(count: Int, entries: [List<Text>], things: [Text]) -> Bool {
  if count == 0 { return true }
  [first, ..] = entries else return false
  can_fill(count, entries[1..], things) or first.any(thing => {
    things.has(thing) and can_fill(count - 1, entries[1..], things.filter(other => other != thing))
  })
}

pub fn Need.is_met(self, things: [Text]) -> Bool {
  not @is_asked or @choices.any(choice => can_fill(choice.count, choice.entries, things))
}

pub fn Route.works(self, things: [Text], waived: Int?) -> Bool {
  @is_open and @needs.all(need => need.line == waived or need.is_met(things))
}

fn World.grants(self, document: Str, things: [Text], waived: Int?) -> Bool {
  @routes.any(route => route.document == document and route.works(things, waived))
}

// All the papers and witnesses that the applicant ends up with, applying only for `allowed`.
pub fn World.reach(self, allowed: [Text], waived: Int?) -> List<Text> {
  var things = @holds + @witnesses
  for _ in allowed {
    for document in allowed {
      if @grants(document, things, waived) { things.push_unique(document) }
    }
  }

  things
}

// Whether some set of documents that includes this one would all vouch for each other.
pub fn World.could_vouch_for(self, goal: Str) -> Bool {
  for bits in 0..(1 << issued.size) {
    var club = List<Text>()
    for at, document in issued {
      if (bits >> at) % 2 == 1 { club.push(document) }
    }

    things = club + @holds + @witnesses
    if club.has(goal) and club.all(document => @grants(document, things, none)) { return true }
  }

  false
}

// The witnesses are the same in every world, apart from which of them are there.
const witness_lines: List<(Text, Text)> = [
  ("witness Hari", "who is local and holds A"),
  ("witness Gita", "who is local, married"),
  ("witness Ram", "who holds B"),
]

const witness_kinds: List<(Text, List<Text>)> = [
  ("", ["witness Hari", "witness Gita", "witness Ram"]),
  (" who are local", ["witness Hari", "witness Gita"]),
  (" who are not married and hold A or B", ["witness Hari", "witness Ram"]),
]

// Conditions, and whether the applicant meets them. The applicant is local, and isn't married.
const tests_of_applicant: List<(Text, Bool)> = [
  ("local", true),
  ("married", false),
  ("not married", true),
  ("married or local", true),
  ("local and married", false),
]

type Builder { rng: Rng, lines: List<Text> }

pub fn random_world(seed: u64) -> World {
  var builder = Builder {
    rng: random.new(seed),
    lines: ["condition local", "condition married", "paper Outside"],
  }

  var routes = List<Route>()
  for document in issued {
    builder.lines.push("document {document}")
    common = builder.extend(Route { document, name: document, is_open: true, needs: [] })
    if builder.rng.below(3) > 0 {
      routes.push(common)
      continue
    }

    for way in ["one", "two"] {
      builder.lines.push(" way {way}")
      routes.push(builder.extend(Route { ..common, name: "{document} ({way})" }))
    }
  }

  builder.lines.extend(["profile P", "is local", "wants {issued.join(", ")}"])
  holds = papers.filter(_ => builder.rng.below(6) == 0)
  for paper in holds { builder.lines.push("holds {paper}") }
  present = witness_lines.filter(_ => builder.rng.below(2) == 0)
  for (name, description) in present { builder.lines.push("{name} {description}") }
  World { text: builder.lines.join("\n"), routes, holds, witnesses: present.map(each => each.0) }
}

fn Builder.pick<T: Copy>(edit self, from: [T]) -> T { from[@rng.below(from.size)] }

// Adds a few random lines to the file, and to the route.
fn Builder.extend(edit self, take route: Route) -> Route {
  if @rng.below(6) == 0 {
    (words, is_met) = @pick(tests_of_applicant)
    @lines.push("  only if {words}")
    route.is_open = route.is_open and is_met
  }

  for _ in 0..@pick([0, 1, 1, 1, 2, 2]) { route.needs.push(@need()) }
  route
}

fn Builder.need(edit self) -> Need {
  var prefix = "", is_asked = true
  if @rng.below(5) == 0 {
    (words, is_met) = @pick(tests_of_applicant)
    prefix = "if {words}, "
    is_asked = is_met
  }

  shape = @rng.below(6)
  var words = List<Text>(), choices = List<Choice>(), entry_lines = List<Text>()
  for _ in 0..@rng.below(2) + if shape < 3 { 1 } else { 0 } {
    paper = @pick(papers)
    words.push(paper)
    choices.push(Choice { count: 1, entries: [[paper]] })
  }

  if shape == 3 {
    count = 1 + @rng.below(2)
    (description, who) = @pick(witness_kinds)
    words.push("{count} witnesses{description}")
    choices.push(Choice { count, entries: List.filled(count, who) })
  } else if shape > 3 {
    var list = Choice { count: 2 + @rng.below(2), entries: [] }
    words.push("any {list.count} of")
    for _ in 0..list.count + @rng.below(2) {
      (line, entry) = @entry()
      entry_lines.push(line)
      list.entries.push(entry)
    }

    choices.push(list)
  }

  @lines.push("  {prefix}needs {words.join(" or ")}")
  line = @lines.size
  @lines.append(entry_lines)
  Need { line, is_asked, choices }
}

// A list's line, and all that could fill it.
fn Builder.entry(edit self) -> (Text, List<Text>) {
  named = List.filled_by(1 + @rng.below(3), _ => @pick(papers))
  if @rng.below(3) > 0 { return ("   - {named.join(" or ")}", named) }
  (description, who) = @pick(witness_kinds)
  ("   - {named.join(" or ")} or witness{description}", named + who)
}
