// Refuses a name that may have swallowed a rule, as `way by marriage (if married)` has. README.md
// gives the staff the same table.
import ./lines { Line }

// What's being named. The name of a condition or a profile may have any words.
pub type Named = document | paper | way | witness

// Words that such names may have only in quotes, and how to write the rule that they suggest.
data RuleWords { names_of: List<Named>, phrases: List<Text>, advice: Text }

const all_rule_words: List<RuleWords> = [
  RuleWords {
    names_of: [:document, :way],
    phrases: ["needs", "if"],
    advice: "start a new line for the rule",
  },
  RuleWords {
    names_of: [:document, :paper],
    phrases: ["stands in for"],
    advice: "start a new line for the stand-in",
  },
  RuleWords {
    names_of: [:witness],
    phrases: ["is", "are", "holds", "hold"],
    advice: "describe the witness after 'who'",
  },
  RuleWords { names_of: [:witness], phrases: ["wants"], advice: "start a new line for the goals" },
]

// Refuses the name that comes next on the line, for the first of those words that it has.
pub fn refuse_in_name(line: Line, named: Named) {
  // What follows a witness's "who" is a rule, and is read as one.
  words = line.bare_words(until: if named is :witness { "who" } else { none })
  for row in all_rule_words {
    if not row.names_of.has(named) { continue }
    found = row.phrases.first_where(phrase => words.contains(" {phrase} ")) else continue
    fail line.mistake("{row.advice}, or put the name in quotes if '{found}' is part of it")
  }
}
