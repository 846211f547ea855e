// Reads the printed report back as a clerk would, and holds every line of it against the model.
import ./model { Need, Wait, World, distance, issued, papers }

// The lines that are still to be read, with their indentation.
type Page { lines: List<Text> }

// Reads the next line if it begins so, and returns the rest of it.
fn Page.after(edit self, prefix: Str) -> Text? {
  rest: Text = try (try @lines.first()).strip_prefix(prefix)
  @lines.remove(0)
  rest
}

fn Page.skip(edit self, line: Str) {
  expect @lines.first() == line
  @lines.remove(0)
}

// Checks a whole report on these profiles.
pub fn check(worlds: [World], report: Str) {
  var page = Page { lines: report.lines().map(line => "{line}") }
  for world in worlds {
    page.profile(world)
    page.skip("")
  }

  page.skip("Summary")
  for world in worlds { page.skip("  {world.name}: {standing(world)}") }
  page.ranking(worlds)
  expect page.lines == []
}

fn Page.profile(edit self, world: World) {
  @skip("Profile: {world.name}")
  @holdings(world)
  for goal in world.goals() {
    @skip("")
    @goal(world, goal)
  }
}

fn listed(names: [Text]) -> Text {
  if names.is_empty() { "nothing" } else { names.join(", ") }
}

fn Page.holdings(edit self, world: World) {
  things = world.reach(issued, [])
  gained = issued.filter(document => things.has(document) and not world.holds.has(document))
  missing = issued.filter(document => not things.has(document))
  @skip("  Starts with: {listed(world.holds)}")
  @skip("  Can obtain: {listed(gained)}")
  if not missing.is_empty() { @skip("  Cannot obtain: {listed(missing)}") }
}

fn Page.goal(edit self, world: World, goal: Text) {
  if world.holds.has(goal) { return @skip("  {goal}: already held") }
  if world.reach(issued, []).has(goal) {
    @skip("  {goal}: obtainable")
    return @order("    ", world, [goal], [])
  }

  @skip("  {goal}: {headline(world, goal)}")
  circle_lines = @circles(world, goal)
  @obstacles(world, goal, circle_lines)
  @waivers(world, goal, circle_lines)
}

// What a blocked goal should be called.
fn headline(world: World, goal: Str) -> Text {
  has_circle = not lines_on_circles(waits_behind(world, goal)).is_empty()
  if world.could_vouch_for(goal) {
    expect has_circle
    return "TRAPPED in a circle"
  }

  "BLOCKED by a dead end{if has_circle { " and a circle" } else { "" }}"
}

// Follows the numbered steps, bringing only what each says to bring. Each takes the first way that
// works, and names each waiver that applies to it.
fn Page.order(edit self, indent: Str, world: World, goals: [Text], waived: [Int]) {
  var things = world.holds + world.witnesses, obtained = List<Text>()
  while @after("{indent}{obtained.size + 1}. Apply for ") is some(step) {
    (title, list) = step.cut_text(", with ")
    brought = split_names(list else "")
    route = world.routes.first_where(route => route.name == title) else panic("no way is {title}")
    excused =
      route.needs.filter(need => need.is_asked and (need.is_granted or waived.has(need.line)))
    expect brought.filter(thing => not things.has(thing))
      == excused.map(need => "the waiver of line {need.line}")
    expect route.works(brought, waived)
    for need in route.needs {
      if need.is_asked and not excused.has(need) { check_first_taken(need, things, brought) }
    }

    expect not things.has(route.document)
    ways = world.routes.filter(other => other.document == route.document)
    expect ways.first_where(way => way.works(things, waived))?.name == title
    things.push(route.document)
    obtained.push(route.document)
  }

  expect goals.all(goal => things.has(goal)) and goals.any(goal => obtained.last() == goal)
  for spare in obtained {
    without = world.reach(obtained.filter(document => document != spare), waived)
    expect goals.any(goal => not without.has(goal))
  }
}

// The first alternative that works is taken, and for a single entry, the first thing that fills it.
fn check_first_taken(need: Need, things: [Text], brought: [Text]) {
  first = need.alternatives.first_where(
    alternative => alternative.filled_by(things) == alternative.count
  ) else panic("line {need.line} isn't met")
  expect first.filled_by(brought) == first.count
  if first.entries is [entry] and entry.first_where(thing => things.has(thing)) is some(thing) {
    expect brought.has(thing)
  }
}

fn split_names(list: Str) -> List<Text> {
  list.split_text(", ").filter(name => not name.is_empty()).map(name => "{name}")
}

// The waits that a goal leads to. If it's trapped, those on hopeless routes don't count.
fn waits_behind(world: World, goal: Str) -> List<Wait> {
  waits = if world.could_vouch_for(goal) {
    vouched = issued.filter(document => world.could_vouch_for(document))
    world.waits(trusted: world.holds + world.witnesses + vouched)
  } else {
    world.waits()
  }

  waits.filter(wait => distance(waits, goal, wait.document) is not none)
}

fn lines_on_circles(waits: [Wait]) -> Set<Int> {
  circular = waits.filter(wait => distance(waits, wait.paper, wait.document) is not none)
  Set.of(circular.map(wait => wait.line))
}

// Each circle is real, and the shortest through its first link. Together they show each line that's
// on any circle, and each shows a new one. Returns those lines.
fn Page.circles(edit self, world: World, goal: Str) -> Set<Int> {
  waits = waits_behind(world, goal)
  var shown = Set<Int>()
  while @after("    Circle: ") is some(trace) {
    stops = trace.split_text(" -> ").map(stop => "{stop}")
    expect stops.size >= 2 and stops.first() == stops.last()
    expect distance(waits, stops[1], stops[0]) == stops.size - 2
    shown_before = shown.size
    for at in 1..stops.size {
      quote = @obstacle(world) else panic("a circle's line is missing")
      line = line_of(quote)
      expect quote == world.need(line).quote
      expect waits.has(Wait { document: stops[at - 1], line, paper: stops[at] })
      shown.add(line)
    }

    expect shown.size > shown_before
  }

  expect shown == lines_on_circles(waits)
  shown
}

// All else that's unmet behind the goal is listed, once.
fn Page.obstacles(edit self, world: World, goal: Str, circle_lines: Set<Int>) {
  things = world.reach(issued, [])
  waits = world.waits()
  behind = papers.filter(paper => distance(waits, goal, paper) is not none)
  var expected = Set<Text>()
  if behind.has("Outside") { expected.add("Outside: not held, and not issued here") }
  for route in world.routes.filter(route => behind.has(route.document)) {
    expected.extend(route.bars)
    if not route.is_open() { continue }
    for need in route.needs {
      if not need.is_met(things) and not circle_lines.has(need.line) { expected.add(need.quote) }
    }
  }

  if expected.is_empty() { return }
  @skip(if circle_lines.is_empty() { "    In the way:" } else { "    Also in the way:" })
  var printed = List<Text>()
  while @obstacle(world) is some(quote) { printed.push(quote) }
  expect printed.sorted() == expected.keys().sorted()
}

// Reads a line that's in the way, checks its "(has only ...)", and returns the rest.
fn Page.obstacle(edit self, world: World) -> Text? {
  printed = try @after("      ")
  if not printed.contains("needs ") { return printed }
  (quote, rest) = printed.cut_text(" (has only ")
  has_only = if rest is some(list) { split_names(try list.strip_suffix(")")) } else { [] }
  check_has_only(world, world.need(line_of(quote)), has_only)
  quote
}

// The applicant has those things, they all count toward one alternative, and none takes more.
fn check_has_only(world: World, need: Need, has_only: [Text]) {
  things = world.reach(issued, [])
  expect has_only.all(thing => things.has(thing))
  expect need.alternatives.any(alternative => alternative.filled_by(has_only) == has_only.size)
  expect need.alternatives.all(alternative => alternative.filled_by(things) <= has_only.size)
}

fn line_of(quote: Str) -> Int {
  quote.trim_prefix("line ").cut(',').0.to_int() else panic("'{quote}' cites no line")
}

// Each waiver that works is given, and those on a circle come first and say so.
fn Page.waivers(edit self, world: World, goal: Text, circle_lines: Set<Int>) {
  lines = world.waivers_for([goal])
  if lines.is_empty() { return @skip("    No single waiver makes it obtainable.") }
  @skip("    Any one of these waivers makes it obtainable:")
  for line in lines.sorted_by(line => not circle_lines.has(line)) {
    mark = if circle_lines.has(line) { " (breaks a circle)" } else { "" }
    @skip("      Waive {world.need(line).quote}{mark}")
    @order("        ", world, [goal], [line])
  }
}

// What the summary should say of one profile.
fn standing(world: World) -> Text {
  if world.goals().is_empty() { return "has nothing to apply for" }
  blocked = world.blocked_goals()
  if blocked.is_empty() { return "can obtain every goal" }
  var parts = Set.of(blocked.map(goal => headline(world, goal))).map(words => {
    "{words} for {listed(blocked.filter(goal => headline(world, goal) == words))}"
  })

  if freeing_lines(world).is_empty() { parts.push("no single waiver is enough") }
  parts.join("; ")
}

// The lines whose waiver gets a blocked profile all of its goals, blocked or not.
fn freeing_lines(world: World) -> List<Int> {
  if world.blocked_goals().is_empty() { [] } else { world.waivers_for(world.goals()) }
}

// Each waiver that frees anyone is given with all whom it frees, and those that free most are
// first.
fn Page.ranking(edit self, worlds: [World]) {
  var freed = Map<Int, List<Text>>()
  for world in worlds {
    for line in freeing_lines(world) { freed.get_or_insert(line, []).push(world.name) }
  }

  if freed.is_empty() { return }
  @skip("")
  @skip("Single waivers that free a whole profile")
  for count in reverse 1..=worlds.size {
    for line in freed.keys().sorted().filter(line => freed[line].size == count) {
      @skip("  {worlds[0].need(line).quote}")
      @skip("    frees: {freed[line].join("; ")}")
    }
  }
}

// Checks a whole report on the fewest waivers.
pub fn check_fewest(worlds: [World], report: Str) {
  var page = Page { lines: report.lines().map(line => "{line}") }
  for at, world in worlds {
    if at > 0 { page.skip("") }
    page.skip("Profile: {world.name}")
    page.fewest(world)
  }

  expect page.lines == []
}

fn Page.fewest(edit self, world: World) {
  if world.blocked_goals().is_empty() { return @skip("  Fewest waivers: 0") }
  at_most = world.reach(issued, world.waivable_lines())
  hopeless = world.goals().filter(goal => not at_most.has(goal))
  if not hopeless.is_empty() {
    return @skip("  No waivers are enough for: {listed(hopeless)}")
  }

  for size in 1..=4 {
    sets = world.freeing_sets(size)
    if sets.is_empty() { continue }
    @skip("  Fewest waivers: {size}")
    for at, lines in sets.first_items(10) { expect @choice(world, at + 1) == lines }
    if sets.size > 10 { @skip("  And {sets.size - 10} more.") }
    return
  }

  @skip("  Fewest waivers: more than 4")
  lines = @choice(world, 1)
  expect lines == world.waivable_lines().filter(line => lines.has(line))
  for spare in lines {
    expect not world.is_freed_by(lines.filter(line => line != spare))
  }
}

// Follows a choice's order, and returns the lines that it waives.
fn Page.choice(edit self, world: World, number: Int) -> List<Int> {
  @skip("  Choice {number}:")
  var lines = List<Int>()
  while @after("    Waive ") is some(quote) {
    expect quote == world.need(line_of(quote)).quote
    lines.push(line_of(quote))
  }

  @order("      ", world, world.goals(), lines)
  lines
}
