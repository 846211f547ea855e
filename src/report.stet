// Words the findings for the staff.
import ./matching { Evidence }
import ./obstacles { Obstacle }
import ./office { Document, Profile, Waiver }
import ./rules { Application }
import ./verdicts { Assessment, Outcome, Remedy }

// Writes about one profile.
data Writer { documents: [Document], profile: read Profile, text: Text = "" }

pub fn for_profile(documents: [Document], profile: Profile, assessment: Assessment) -> Text {
  var writer = Writer { documents, profile }
  writer.line(0, "Profile: {profile.name}")
  writer.holdings(assessment.held)
  all_obstacles = obstacles.find_all(documents, profile, assessment.held)
  for outcome in assessment.outcomes { writer.outcome(outcome, all_obstacles) }
  writer.text
}

fn Writer.line(edit self, depth: Size, line: Str) { @text.add("{"  ".repeat(depth)}{line}\n") }

fn Writer.holdings(edit self, held: Set<Size>) {
  all = office.ids(@documents)
  at_first = @profile.applicant.papers
  gained = all.filter(id => held.has(id) and not at_first.has(id))
  missing = all.filter(id => not held.has(id) and not @documents[id].ways.is_empty())
  @line(1, "Starts with: {names(@documents, all.filter(id => at_first.has(id)))}")
  @line(1, "Can obtain: {names(@documents, gained)}")
  if not missing.is_empty() { @line(1, "Cannot obtain: {names(@documents, missing)}") }
}

fn Writer.outcome(edit self, outcome: Outcome, all_obstacles: [List<Obstacle>]) {
  goal = @documents[outcome.goal].name
  @line(0, "")
  match outcome.verdict {
    :obtainable([]) => @line(1, "{goal}: already held")
    :obtainable(order) => {
      @line(1, "{goal}: obtainable")
      @order(2, order)
    }
    :blocked(remedies) => {
      @line(1, "{goal}: BLOCKED")
      @line(2, "In the way:")
      for id in obstacles.blocked_behind(all_obstacles, outcome.goal) {
        if @documents[id].ways.is_empty() {
          @line(3, "{@documents[id].name}: not held, and not issued here")
        }

        for obstacle in all_obstacles[id] { @obstacle(obstacle) }
      }

      @remedies(remedies)
    }
  }
}

fn Writer.obstacle(edit self, obstacle: Obstacle) {
  brought = obstacle.has_only.map(evidence => @name_of(evidence)).join(", ")
  shortfall = if brought.is_empty() { "" } else { " (has only {brought})" }
  @line(3, "{cite(@documents[obstacle.document], obstacle.line)}{shortfall}")
}

fn Writer.remedies(edit self, remedies: [Remedy]) {
  if remedies.is_empty() { return @line(2, "No single waiver makes it obtainable.") }
  @line(2, "Any one of these waivers makes it obtainable:")
  for remedy in remedies {
    @line(3, "Waive {cite(@documents[remedy.waiver.document], remedy.waiver.line)}")
    @order(4, remedy.order)
  }
}

fn Writer.order(edit self, depth: Size, order: [Application]) {
  for at, application in order { @line(depth, "{at + 1}. Apply for {@describe(application)}") }
}

fn Writer.describe(self, application: Application) -> Text {
  document = @documents[application.document]
  way = document.ways[application.way]
  var brought = List<Text>()
  for at, answer in application.answers {
    match answer {
      :not_asked => {}
      :waived => brought.push("the waiver of line {way.requirements[at].line}")
      :shown(_, picks) => for pick in picks { brought.push_unique(@name_of(pick.evidence)) }
    }
  }

  title = with_way(document, way.name)
  if brought.is_empty() { title } else { "{title}, with {brought.join(", ")}" }
}

fn Writer.name_of(self, evidence: Evidence) -> Text {
  match evidence {
    :paper(id) => @documents[id].name
    :witness(at) => "witness {@profile.witnesses[at].name}"
  }
}

// Quotes one of a document's lines, and names the way if the line belongs to just one.
fn cite(document: Document, line: Int) -> Text {
  found = document.ways.filter_map(way => (way.name, try way.text_of(line)))
  (way_name, text) = found[0]
  "line {line}, {with_way(document, if found.size == 1 { way_name } else { none })}: {text}"
}

fn with_way(document: Document, way_name: Text?) -> Text {
  if way_name is some(name) { "{document.name} ({name})" } else { document.name }
}

fn names(documents: [Document], ids: [Size]) -> Text {
  if ids.is_empty() { "nothing" } else { ids.map(id => documents[id].name).join(", ") }
}
