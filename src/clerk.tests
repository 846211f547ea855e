// Reads the printed report back as a clerk would, and holds it against the model.
import ./model { World, issued }

fn line_number_after(prefix: Str, text: Str) -> Int? {
  (try text.strip_prefix(prefix)).cut(',').0.to_int()
}

// Follows the numbered steps at the start of `lines`, bringing only what each says to bring.
fn follow_order(world: World, lines: [Text], goal: Str, waived: Int?) {
  var things = world.holds + world.witnesses, obtained = List<Text>()
  for at, line in lines {
    step = line.strip_prefix("{at + 1}. Apply for ") else break
    (title, list) = step.cut_text(", with ")
    brought =
      (list else "").split_text(", ").filter(thing => not thing.is_empty()).map(thing => "{thing}")
    expect brought.all(
      thing => things.has(thing)
        or line_number_after("the waiver of line ", thing) == (waived else 0)
    )
    route = world.routes.first_where(route => route.name == title) else panic("no way is {title}")
    expect route.works(brought, waived) and not things.has(route.document)
    things.push(route.document)
    obtained.push(route.document)
  }

  expect obtained.last() == goal
  for spare in obtained {
    expect not world.reach(obtained.filter(document => document != spare), waived).has(goal)
  }
}

fn check_waivers(world: World, lines: [Text], goal: Str) {
  var printed = List<Int>()
  for at, line in lines {
    waived = line_number_after("Waive line ", line) else continue
    follow_order(world, lines[at + 1..], goal, waived)
    printed.push(waived)
  }

  expect printed.sorted() == world.waivers_for([copy goal])
}

// Each document on a circle is blocked, and has an open way with an unmet line that names the next.
fn check_circles(world: World, lines: [Text]) {
  things = world.reach(issued, none)
  for at, line in lines {
    stops = (line.strip_prefix("Circle: ") else continue).split_text(" -> ").list()
    expect stops.size >= 2 and stops.first() == stops.last()
    for link in 1..stops.size {
      number = line_number_after("line ", lines[at + link])
      expect not things.has(stops[link])
      expect world.routes.any(route => {
        route.document == stops[link - 1] and route.is_open and route.needs.any(need => {
          need.line == number
            and not need.is_met(things)
            and need.choices.any(choice => choice.entries.any(entry => entry.has(stops[link])))
        })
      })
    }
  }
}

// Checks all that's printed about each goal, and returns the verdicts.
pub fn check_profile(world: World, text: Str) -> List<Text> {
  paragraphs = text.split_text("\n\n").map(part => part.lines().map(line => "{line.trim()}"))
  expect paragraphs.size == 1 + world.goals().size
  var seen = List<Text>()
  for at, goal in world.goals() {
    lines = paragraphs[1 + at]
    has_circle = lines.any(line => line.starts_with("Circle: "))
    var verdict = "BLOCKED by a dead end{if has_circle { " and a circle" } else { "" }}"
    if world.holds.has(goal) {
      verdict = "already held"
    } else if world.reach(issued, none).has(goal) {
      verdict = "obtainable"
      follow_order(world, lines[1..], goal, none)
    } else {
      check_waivers(world, lines, goal)
      check_circles(world, lines)
      if world.could_vouch_for(goal) {
        verdict = "TRAPPED in a circle"
        expect has_circle
      }
    }

    expect lines[0] == "{goal}: {verdict}"
    seen.push(verdict)
  }

  seen
}
