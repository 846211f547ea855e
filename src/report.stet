// Words the findings for the staff.
import ./circles { Cause, Circle }
import ./fewest { Choice, Fewest }
import ./findings { Blockage, Findings, Goal }
import ./matching { Evidence }
import ./obstacles { Obstacle }
import ./office { Document, Profile, Waiver }
import ./remedies { Remedy }
import ./rules { Application }

// Writes about one profile.
data Writer { documents: [Document], profile: read Profile, text: Text = "" }

pub fn for_profile(documents: [Document], found: Findings) -> Text {
  proved require findings.are_right(documents, found)

  var writer = Writer { documents, profile: found.profile }
  writer.line(0, "Profile: {found.profile.name}")
  writer.holdings(found.held)
  for goal in found.goals { writer.goal(goal) }
  writer.text
}

pub fn for_fewest(documents: [Document], profile: Profile, found: Fewest) -> Text {
  proved require fewest.is_right(documents, profile, found)

  var writer = Writer { documents, profile }
  writer.line(0, "Profile: {profile.name}")
  match found {
    :zero => writer.line(1, "Fewest waivers: 0")
    :exactly(size, choices, unlisted) => {
      writer.line(1, "Fewest waivers: {size}")
      for at, choice in choices { writer.choice(at + 1, choice) }
      if unlisted > 0 { writer.line(1, "And {unlisted} more.") }
    }
    :many(choice) => {
      writer.line(1, "Fewest waivers: more than {fewest.max_searched}")
      writer.choice(1, choice)
    }
    :hopeless(goals) => writer.line(1, "No waivers are enough for: {names(documents, goals)}")
  }

  writer.text
}

// Says who is blocked, and which single exception would free them.
pub fn summary(documents: [Document], all: [Findings]) -> Text {
  proved require every found in all { findings.are_right(documents, found) }

  var lines: List<Text> = ["Summary"]
  for found in all {
    lines.push("  {found.profile.name}: {standing(documents, found)}")
  }

  exceptions = findings.rank_exceptions(documents, all)
  if not exceptions.is_empty() {
    lines.extend(["", "Single waivers that free a whole profile"])
  }

  for exception in exceptions {
    lines.push("  {cite(documents[exception.waiver.document], exception.waiver.line)}")
    lines.push("    frees: {exception.frees.join("; ")}")
  }

  lines.join("\n")
}

fn standing(documents: [Document], found: Findings) -> Text {
  proved require findings.are_right(documents, found)

  if found.goals.is_empty() { return "has nothing to apply for" }
  if not found.is_blocked(documents) { return "can obtain every goal" }
  var by_headline = Map<Text, List<Size>>()
  for goal in found.goals {
    :blocked(blockage) = goal.verdict else continue
    by_headline.get_or_insert(headline(blockage.cause), []).push(goal.document)
  }

  var parts = by_headline.map((words, goals) => "{words} for {names(documents, goals)}")
  if found.freeing_waivers(documents).is_empty() { parts.push("no single waiver is enough") }
  parts.join("; ")
}

fn Writer.line(edit self, depth: Size, line: Str) { @text.add("{"  ".repeat(depth)}{line}\n") }

fn Writer.holdings(edit self, held: Set<Size>) {
  all = office.ids(@documents)
  at_first = @profile.applicant.papers
  gained = all.filter(id => held.has(id) and not at_first.has(id))
  missing = all.filter(id => not held.has(id) and not @documents[id].ways.is_empty())
  @line(1, "Starts with: {names(@documents, all.filter(id => at_first.has(id)))}")
  @line(1, "Can obtain: {names(@documents, gained)}")
  if not missing.is_empty() { @line(1, "Cannot obtain: {names(@documents, missing)}") }
}

fn Writer.goal(edit self, goal: Goal) {
  name = @documents[goal.document].name
  @line(0, "")
  match goal.verdict {
    :obtainable([]) => @line(1, "{name}: already held")
    :obtainable(order) => {
      @line(1, "{name}: obtainable")
      @order(2, order)
    }
    :blocked(blockage) => {
      @line(1, "{name}: {headline(blockage.cause)}")
      @blockage(blockage)
      @remedies(blockage.remedies, blockage.cause)
    }
  }
}

fn headline(cause: Cause) -> Str {
  if not cause.has_dead_end { return "TRAPPED in a circle" }
  if cause.circles.is_empty() {
    "BLOCKED by a dead end"
  } else {
    "BLOCKED by a dead end and a circle"
  }
}

fn Writer.blockage(edit self, blockage: Blockage) {
  by_line = Map.of(blockage.obstacles, obstacle => (obstacle.line, obstacle))
  for circle in blockage.cause.circles {
    @line(2, "Circle: {@trace(circle)}")
    for link in circle.links {
      @obstacle(by_line.get(link.line) else panic("a circle's lines are obstacles"))
    }
  }

  others = blockage.obstacles.filter(obstacle => not blockage.cause.is_on_circle(obstacle.line))
  if others.is_empty() and blockage.outside_papers.is_empty() { return }
  @line(2, if blockage.cause.circles.is_empty() { "In the way:" } else { "Also in the way:" })
  for obstacle in others { @obstacle(obstacle) }
  for id in blockage.outside_papers {
    @line(3, "{@documents[id].name}: not held, and not issued here")
  }
}

fn Writer.trace(self, circle: Circle) -> Text {
  stops = [circle.links[0].document] + circle.links.map(link => link.waits_for)
  stops.map(id => @documents[id].name).join(" -> ")
}

fn Writer.obstacle(edit self, obstacle: Obstacle) {
  brought = obstacle.has_only.map(evidence => @name_of(evidence)).join(", ")
  shortfall = if brought.is_empty() { "" } else { " (has only {brought})" }
  @line(3, "{cite(@documents[obstacle.document], obstacle.line)}{shortfall}")
}

fn Writer.remedies(edit self, remedies: [Remedy], cause: Cause) {
  if remedies.is_empty() { return @line(2, "No single waiver makes it obtainable.") }
  @line(2, "Any one of these waivers makes it obtainable:")
  for is_on_circle in [true, false] {
    for remedy in remedies {
      Waiver { document, line } = remedy.waiver
      if cause.is_on_circle(line) != is_on_circle { continue }
      note = if is_on_circle { " (breaks a circle)" } else { "" }
      @line(3, "Waive {cite(@documents[document], line)}{note}")
      @order(4, remedy.order)
    }
  }
}

fn Writer.choice(edit self, number: Int, choice: Choice) {
  @line(1, "Choice {number}:")
  for waiver in choice.waivers {
    @line(2, "Waive {cite(@documents[waiver.document], waiver.line)}")
  }

  @order(3, choice.order)
}

fn Writer.order(edit self, depth: Size, order: [Application]) {
  for at, application in order { @line(depth, "{at + 1}. Apply for {@describe(application)}") }
}

fn Writer.describe(self, application: Application) -> Text {
  document = @documents[application.document]
  way = document.ways[application.way]
  var brought = List<Text>()
  for at, answer in application.answers {
    match answer {
      :not_asked => {}
      :waived => brought.push("the waiver of line {way.requirements[at].line}")
      :shown(_, picks) => for pick in picks { brought.push_unique(@name_of(pick.evidence)) }
    }
  }

  title = with_way(document, way.name)
  if brought.is_empty() { title } else { "{title}, with {brought.join(", ")}" }
}

fn Writer.name_of(self, evidence: Evidence) -> Text {
  match evidence {
    :paper(id) => @documents[id].name
    :witness(at) => "witness {@profile.witnesses[at].name}"
  }
}

// Quotes one of a document's lines, and names the way if the line belongs to just one.
fn cite(document: Document, line: Int) -> Text {
  found = document.ways.filter_map(way => (way.name, try way.text_of(line)))
  (way_name, text) = found[0]
  "line {line}, {with_way(document, if found.size == 1 { way_name } else { none })}: {text}"
}

fn with_way(document: Document, way_name: Text?) -> Text {
  if way_name is some(name) { "{document.name} ({name})" } else { document.name }
}

fn names(documents: [Document], ids: [Size]) -> Text {
  if ids.is_empty() { "nothing" } else { ids.map(id => documents[id].name).join(", ") }
}
