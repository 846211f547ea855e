// A slow and obvious model of the spec, and small random offices to try it on. It uses names where
// the program uses positions, and calls none of the program's code.
import random { Rng }

pub const issued: List<Text> = ["A", "B", "C", "D", "E"]
pub const papers: List<Text> = ["Outside", "A", "B", "C", "D", "E"]  // As they're declared.

// A line is met if `count` entries of one alternative can each have a different paper or witness.
pub data Alternative { count: Int, entries: List<List<Text>> }

// `quote` is how a report should cite the line.
pub data Need {
  line: Int,
  quote: Text,
  is_asked: Bool,
  is_strict: Bool,
  alternatives: List<Alternative>,
  is_granted: Bool = false,
}

// `bars` cites each `only if` line that the applicant doesn't meet.
pub data Route { document: Text, name: Text, bars: List<Text>, needs: List<Need> }

// An unmet line of a blocked document, and a missing paper that would count toward it.
pub data Wait { document: Text, line: Int, paper: Text }

// A procedures file, and what it means for each of its profiles.
pub data District { text: Text, worlds: List<World> }

pub data World {
  name: Text,
  routes: List<Route>,
  holds: List<Text>,
  witnesses: List<Text>,
  wants: List<Text>,
}

fn can_fill(count: Int, entries: [List<Text>], things: [Text]) -> Bool {
  if count == 0 { return true }
  [first, ..] = entries else return false
  can_fill(count, entries[1..], things) or first.any(thing => {
    things.has(thing) and can_fill(count - 1, entries[1..], things.filter(other => other != thing))
  })
}

// How many of its entries these things can fill, up to the number that's asked for.
pub fn Alternative.filled_by(self, things: [Text]) -> Int {
  var count = @count
  while not can_fill(count, @entries, things) { count -= 1 }
  count
}

fn Alternative.is_met(self, things: [Text]) -> Bool { can_fill(@count, @entries, things) }

pub fn Need.is_met(self, things: [Text]) -> Bool {
  not @is_asked or @is_granted or @alternatives.any(alternative => alternative.is_met(things))
}

pub fn Route.is_open(self) -> Bool { @bars.is_empty() }

pub fn Route.works(self, things: [Text], waived: [Int]) -> Bool {
  @is_open() and @needs.all(need => waived.has(need.line) or need.is_met(things))
}

fn World.grants(self, document: Str, things: [Text], waived: [Int]) -> Bool {
  @routes.any(route => route.document == document and route.works(things, waived))
}

// All the papers and witnesses that the applicant ends up with, applying only for `allowed`.
pub fn World.reach(self, allowed: [Text], waived: [Int]) -> List<Text> {
  var things = @holds + @witnesses
  for _ in allowed {
    for document in allowed {
      if @grants(document, things, waived) { things.push_unique(document) }
    }
  }

  things
}

pub fn World.goals(self) -> List<Text> {
  if not @wants.is_empty() { return @wants }
  issued.filter(document => {
    not @holds.has(document)
      and @routes.any(route => route.document == document and route.is_open())
  })
}

pub fn World.blocked_goals(self) -> List<Text> {
  things = @reach(issued, [])
  @goals().filter(goal => not things.has(goal))
}

// The `needs` line with this number.
pub fn World.need(self, line: Int) -> Need {
  @routes.flat_map(route => route.needs).first_where(need => need.line == line)
    else panic("line {line} needs nothing")
}

// The lines that a report may suggest waiving, in ascending order.
pub fn World.waivable_lines(self) -> List<Int> {
  needs =
    @routes.flat_map(route => route.needs).filter(need => not (need.is_strict or need.is_granted))
  Set.of(needs.map(need => need.line)).keys().sorted()
}

// The lines whose waiver would leave none of these goals blocked.
pub fn World.waivers_for(self, goals: [Text]) -> List<Int> {
  @waivable_lines().filter(line => {
    things = @reach(issued, [line])
    goals.all(goal => things.has(goal))
  })
}

pub fn World.is_freed_by(self, waived: [Int]) -> Bool {
  things = @reach(issued, waived)
  @goals().all(goal => things.has(goal))
}

// Each set of so many waivers that gets every goal, sorted by their lines.
pub fn World.freeing_sets(self, size: Int) -> List<List<Int>> {
  subsets(@waivable_lines(), size).filter(lines => @is_freed_by(lines))
}

fn subsets(lines: [Int], size: Int) -> List<List<Int>> {
  if size == 0 { return [[]] }
  var found = List<List<Int>>()
  for at, line in lines {
    for rest in subsets(lines[at + 1..], size - 1) { found.push([line] + rest) }
  }

  found
}

// Whether some set of documents that includes this one would all vouch for each other.
pub fn World.could_vouch_for(self, goal: Str) -> Bool {
  for bits in 0..(1 << issued.size) {
    var club = List<Text>()
    for at, document in issued {
      if (bits >> at) % 2 == 1 { club.push(document) }
    }

    things = club + @holds + @witnesses
    if club.has(goal) and club.all(document => @grants(document, things, [])) { return true }
  }

  false
}

// Every wait. Given all that could be had on trust, it's just those of the routes, alternatives
// and papers that would then work.
pub fn World.waits(self, trusted: List<Text>? = none) -> List<Wait> {
  things = @reach(issued, [])
  var found = List<Wait>()
  for route in @routes {
    if things.has(route.document) or not route.is_open() { continue }
    for need in route.needs.filter(need => not need.is_met(things)) {
      for alternative in need.alternatives {
        for paper in papers {
          if alternative.filled_by(things + [copy paper]) == alternative.filled_by(things) {
            continue
          }

          is_hopeless = trusted is some(all)
            and not (route.works(all, []) and alternative.is_met(all) and all.has(paper))
          if not is_hopeless {
            found.push(Wait { document: route.document, line: need.line, paper })
          }
        }
      }
    }
  }

  found
}

// The fewest waits that lead from one paper to another, if any do.
pub fn distance(waits: [Wait], from: Str, to: Str) -> Int? {
  var ends: List<Text> = [copy from]
  for steps in 0..papers.size {
    if ends.has(to) { return steps }
    ends =
      papers.filter(paper => waits.any(wait => ends.has(wait.document) and wait.paper == paper))
  }

  none
}

// The witnesses are the same in every world, apart from which of them are there.
const witness_lines: List<(Text, Text)> = [
  ("witness Hari", "who is local and holds A"),
  ("witness Gita", "who is local, married"),
  ("witness Ram", "who holds B"),
]

const witness_kinds: List<(Text, List<Text>)> = [
  ("", ["witness Hari", "witness Gita", "witness Ram"]),
  (" who are local", ["witness Hari", "witness Gita"]),
  (" who are not married and hold A or B", ["witness Hari", "witness Ram"]),
]

data Applicant { is_local: Bool, is_married: Bool }

// Writes the documents, and works out what they mean for one applicant.
type Builder {
  rng: Rng,
  applicant: Applicant,
  is_harsh: Bool,
  lines: List<Text>,
  stands_in_for: Map<Text, List<Text>> = Map(),
}

// A harsh office has more ways and asks more for an outside paper, so that it often takes several
// waivers.
pub fn random_district(seed: u64, is_harsh: Bool = false, has_stand_ins: Bool = false) -> District {
  var rng = random.new(seed), documents = List<Text>(), profiles = List<Text>()
  var worlds = List<World>()
  documents_seed = u64(rng.below(1 << 40))
  for name in ["P", "Q", "R", "S"].first_items(1 + rng.below(4)) {
    applicant = Applicant { is_local: rng.below(2) == 0, is_married: rng.below(2) == 0 }

    // The seed is the same each time, and so are the lines.
    var builder = Builder { rng: random.new(documents_seed), applicant, is_harsh, lines: [] }
    if has_stand_ins { builder.choose_stand_ins() }
    routes = builder.documents()
    documents = builder.lines

    profiles.push("profile {name}")
    if applicant.is_local { profiles.push("is local") }
    if applicant.is_married { profiles.push("is married") }
    sixths_held = if rng.below(6) == 0 { 5 } else { 1 }
    holds = papers.filter(_ => rng.below(6) < sixths_held)
    for paper in holds { profiles.push("holds {paper}") }
    present = witness_lines.filter(_ => rng.below(2) == 0)
    for (witness, description) in present { profiles.push("{witness} {description}") }
    wants = if is_harsh and rng.below(2) == 0 { copy issued } else { random_wants(edit rng) }
    if not wants.is_empty() { profiles.push("wants {wants.join(", ")}") }
    worlds.push(World { name, routes, holds, witnesses: present.map(each => each.0), wants })
  }

  District { text: (documents + profiles).join("\n"), worlds }
}

// Grants a few random waivers to every profile, and returns their lines, in any order.
pub fn District.grant_some(edit self, seed: u64) -> List<Int> {
  var rng = random.new(~seed), lines = @worlds[0].waivable_lines()
  rng.shuffle(edit lines)
  lines.truncate(1 + rng.below(3))
  for edit world in @worlds {
    for edit route in world.routes {
      for edit need in route.needs { need.is_granted = lines.has(need.line) }
    }
  }

  lines
}

// No goals, every document, or a few papers in any order.
fn random_wants(edit rng: Rng) -> List<Text> {
  match rng.below(3) {
    0 => []
    1 => issued
    else => {
      var wants = copy papers
      rng.shuffle(edit wants)
      wants.truncate(1 + rng.below(3))
      wants
    }
  }
}

fn Builder.choose_stand_ins(edit self) {
  for paper in papers {
    var others = papers.filter(other => other != paper)
    @rng.shuffle(edit others)
    others.truncate(@pick([0, 0, 0, 1, 1, 2, 3]))
    @stands_in_for[paper] = others
  }
}

// Says what this paper stands in for, with up to two names on each line.
fn Builder.write_stand_ins(edit self, paper: Text) {
  named = @stands_in_for.get(paper) else return
  for names in named.chunks(2) { @lines.push("  stands in for {names.join(", ")}") }
}

// Whoever has the paper passes for having the named one.
fn Builder.passes(self, paper: Text, named: Text) -> Bool {
  paper == named or (@stands_in_for.get(paper) is some(others) and others.has(named))
}

// All that an applicant for this document could show for the named paper, in the order of trying.
fn Builder.accepted(self, document: Text, named: Text) -> List<Text> {
  [named] + papers.filter(paper => paper != named and paper != document and @passes(paper, named))
}

// What's asked of a witness, and those who would do.
fn Builder.witness_kind(edit self) -> (Text, List<Text>) {
  if @stands_in_for.is_empty() or @rng.below(2) == 0 { return @pick(witness_kinds) }
  (first, second) = (@pick(papers), @pick(papers))
  is_either = @rng.below(3) > 0
  holders: List<(Text, Text)> = [("witness Hari", "A"), ("witness Ram", "B")]
  who = holders.filter(((_, paper)) => {
    [first, second].count(named => @passes(paper, named)) >= if is_either { 1 } else { 2 }
  })

  (
    " who hold {first} {if is_either { "or" } else { "and hold" }} {second}",
    who.map(each => each.0),
  )
}

fn Builder.documents(edit self) -> List<Route> {
  @lines.extend(["condition local", "condition married", "paper Outside"])
  @write_stand_ins("Outside")
  var routes = List<Route>()
  for document in issued {
    @lines.push("document {document}")
    @write_stand_ins(document)
    var common = Route { document, name: document, bars: [], needs: [] }
    if not @is_harsh or @rng.below(8) == 0 { common = @extend(common) }
    if not @is_harsh and @rng.below(3) > 0 {
      routes.push(common)
      continue
    }

    for way in ["one", "two", "three"].first_items(if @is_harsh { 3 } else { 2 }) {
      @lines.push(" way {way}")
      var route = Route { ..common, name: "{document} ({way})" }
      heading = @lines.size
      while @lines.size == heading { route = @extend(route) }  // A way has to have a line.
      routes.push(route)
    }
  }

  routes
}

// A condition, and whether the applicant meets it.
fn Builder.condition(edit self) -> (Text, Bool) {
  Applicant { is_local, is_married } = @applicant
  conditions: List<(Text, Bool)> = [
    ("local", is_local),
    ("married", is_married),
    ("not married", not is_married),
    ("married or local", is_married or is_local),
    ("local and married", is_local and is_married),
    ("local or not married", is_local or not is_married),
    ("not local and married", not is_local and is_married),
  ]

  @pick(conditions)
}

fn Builder.pick<T: Copy>(edit self, from: [T]) -> T { from[@rng.below(from.size)] }

fn Builder.paper(edit self) -> Text {
  if @is_harsh and @rng.below(3) > 0 { "Outside" } else { @pick(papers) }
}

// Adds a few random lines to the file, and to the route.
fn Builder.extend(edit self, take route: Route) -> Route {
  if @rng.below(6) == 0 {
    (words, is_met) = @condition()
    @lines.push("  only if {words}")
    if not is_met {
      route.bars.push("line {@lines.size}, {route.name}: only if {words}")
    }
  }

  count = if @is_harsh { @pick([1, 1, 1, 2]) } else { @pick([0, 1, 1, 1, 2, 2]) }
  for _ in 0..count { route.needs.push(@need(route.document, route.name)) }
  route
}

fn Builder.need(edit self, document: Text, title: Str) -> Need {
  var prefix = "", is_asked = true
  if @rng.below(if @is_harsh { 20 } else { 5 }) == 0 {
    (words, is_met) = @condition()
    prefix = "if {words}, "
    is_asked = is_met
  }

  shape = @rng.below(6)
  var words = List<Text>(), alternatives = List<Alternative>(), entries = List<Text>()
  for _ in 0..@rng.below(2) + if shape < 3 { 1 } else { 0 } {
    paper = @paper()
    words.push(paper)
    alternatives.push(Alternative { count: 1, entries: [@accepted(document, paper)] })
  }

  if shape == 3 {
    count = 1 + @rng.below(2)
    (description, who) = @witness_kind()
    words.push("{count} witnesses{description}")
    alternatives.push(Alternative { count, entries: List.filled(count, who) })
  } else if shape > 3 {
    var list = Alternative { count: 2 + @rng.below(2), entries: [] }
    words.push("any {list.count} of")
    for _ in 0..list.count + @rng.below(2) {
      (written, entry) = @entry(document)
      entries.push(written)
      list.entries.push(entry)
    }

    alternatives.push(list)
  }

  is_strict = @rng.below(5) == 0
  if is_strict { prefix.add("strictly ") }
  text = "{prefix}needs {words.join(" or ")}"
  @lines.push("  {text}")
  line = @lines.size
  for entry in entries { @lines.push("   - {entry}") }
  listed = if entries.is_empty() { "" } else { " [{entries.join("; ")}]" }
  Need { line, quote: "line {line}, {title}: {text}{listed}", is_asked, is_strict, alternatives }
}

// A list's entry as it's written, and all that could fill it.
fn Builder.entry(edit self, document: Text) -> (Text, List<Text>) {
  named = List.filled_by(1 + @rng.below(3), _ => @paper())
  accepted = named.flat_map(paper => @accepted(document, paper))
  if @rng.below(3) > 0 { return (named.join(" or "), accepted) }
  (description, who) = @witness_kind()
  ("{named.join(" or ")} or witness{description}", accepted + who)
}
