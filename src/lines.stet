// Splits a procedures file into lines of words, which are then read from left to right.
import scan
import unicode

pub data Mistake { line: Int, message: Text }

// `text` is as it was written, with any quotes.
data Token { kind: Kind, text: Text, follows_space: Bool }
type Kind = word | quoted | comma

pub type Line {
  pub readonly number: Int,
  indent: Text,
  under: Int? = none,  // The number of the nearest line above that's indented less.
  tokens: List<Token>,
  at: Size,
} where at <= tokens.size

// These end a name, so a name that has one of them has to be quoted.
const reserved: List<Text> = ["and", "any", "not", "or", "who", "witness", "witnesses"]

// Two spellings are the same name if they have the same key. Case, extra spaces and straight
// quotes don't count. Nor do invisible characters, since keyboards differ over Nepali's joiners.
pub fn name_key(name: Str) -> Text {
  var visible = ""
  for char in name.chars {
    if char != '"' and not unicode.is_default_ignorable(char) { visible.push_char(char) }
  }

  unicode.name_key(unicode.words(visible).join(" "))
}

// Leaves out comments and blank lines.
pub fn split(text: Str) -> List<Line> {
  var lines = List<Line>(), enclosing = List<Line>()
  for index, source in text.trim_prefix("\u{feff}").lines() {
    number = index + 1
    tokens = tokenize(source, number)
    if tokens.is_empty() { continue }
    var input = scan.new(source)
    indent: Text = input.eat_chars_while(char => char.is_space())
    var line = Line { number, indent, tokens, at: 0 }
    while enclosing.last() is some(above) and not line.is_under(above) { _ = enclosing.pop() }
    line.under = enclosing.last()?.number
    enclosing.push(line)
    lines.push(line)
  }

  lines
}

fn tokenize(source: Str, line: Int) -> List<Token> {
  // Names are printed as they're written, so they mustn't be able to control a terminal.
  if source.char_list().any(char => char != '\t' and char.is_unsafe_to_print()) {
    fail Mistake { line, message: "this line has a control character" }
  }

  var input = scan.new(source), tokens = List<Token>()
  loop {
    follows_space = not input.eat_chars_while(char => char.is_space()).is_empty()
    if input.is_at_end() or (tokens.is_empty() and input.eat("#")) { return tokens }
    if input.eat(",") {
      tokens.push(Token { kind: :comma, text: ",", follows_space })
    } else if input.eat("\"") {
      name = unicode.words(input.eat_until('"')).join(" ")
      if not input.eat("\"") { fail Mistake { line, message: "a quote isn't closed" } }
      if name.is_empty() {
        fail Mistake { line, message: "there's no name between the quotes" }
      }

      tokens.push(Token { kind: :quoted, text: "\"{name}\"", follows_space })
    } else {
      word = input.eat_chars_while(char => not (char.is_space() or char is ',' | '"'))
      if word.trim_chars("#").is_empty() and input.peek() is not some(',' | '"') { return tokens }
      if word.starts_with("#") or word.ends_with("#") {
        message = "put a space on each side of a comment's '#', or put the name in quotes"
        fail Mistake { line, message }
      }

      tokens.push(Token { kind: :word, text: word, follows_space })
    }
  }
}

pub fn Line.mistake(self, message: Str) -> Mistake { Mistake { line: @number, message } }

// The mistake of finding something else where `wanted` should come.
pub fn Line.expected(self, wanted: Str) -> Mistake {
  found = @tokens.get(@at) else return @mistake("expected {wanted} at the end of the line")
  @mistake("expected {wanted}, but found '{found.text}'")
}

// Whether this line is indented further than the heading. Editors differ on how wide a tab is, so
// one indentation has to begin with the other.
pub fn Line.is_under(self, heading: Line) -> Bool {
  if heading.indent.starts_with(@indent) { return false }
  if @indent.starts_with(heading.indent) { return true }
  fail @mistake("indent this with the same tabs or spaces as line {heading.number}")
}

// Refuses this line if it looks like part of one that it doesn't belong to. `owner` is the line
// that it does belong to, and a declaration has none.
pub fn Line.refuse_nesting(self, owner: read Line?) {
  under = @under else return
  if owner is some(heading) and under <= heading.number { return }
  fail @mistake("this is indented under line {under}, but can't be part of it")
}

// Returns an unquoted word that's still to be read, where 0 is the next one.
pub fn Line.peek(self, ahead: Size = 0) -> Str? {
  token = try @tokens.get(@at + ahead)
  if token.kind is :word { token.text } else { none }
}

pub fn Line.eat(edit self, keyword: Str) -> Bool {
  if @peek() != keyword { return false }
  @at += 1
  true
}

pub fn Line.eat_comma(edit self) -> Bool {
  if @tokens.get(@at)?.kind is not some(:comma) { return false }
  @at += 1
  true
}

pub fn Line.skip(edit self, keyword: Str) {
  if not @eat(keyword) { fail @expected("'{keyword}'") }
}

pub fn Line.is_finished(self) -> Bool { @at == @tokens.size }

pub fn Line.finish(self) {
  if @peek() is some(word) and reserved.has(word) {
    fail @mistake("didn't expect '{word}' here; if it's part of a name, put the name in quotes")
  }

  if not @is_finished() { fail @expected("the end of the line") }
}

// Reads a name in quotes, or else the words up to a comma or a reserved word. The quotes are kept,
// since a report would be as unclear without them as the file.
pub fn Line.name(edit self) -> Text {
  if @tokens.get(@at) is some(token) and token.kind is :quoted {
    @at += 1
    return token.text
  }

  var words = List<Text>()
  while @peek() is some(word) and not reserved.has(word) {
    words.push(word)
    @at += 1
  }

  if words.is_empty() { fail @expected("a name") }
  words.join(" ")
}

// Reads the rest of the line as a name. No other line refers to a profile or a way, so reserved
// words needn't end theirs.
pub fn Line.title(edit self) -> Text {
  if @is_finished() { fail @expected("a name") }
  title = @rest()
  @at = @tokens.size
  title
}

// The words outside quotes in the rest of the line, or up to the keyword `until`. Each is given by
// its `name_key`, with no punctuation, and has a space on each side.
pub fn Line.bare_words(self, until: Str?) -> Text {
  var words = " "
  for token in @tokens[@at..] {
    if token.kind is not :word { continue }
    if until == token.text { break }
    for word in unicode.split_where(token.text, unicode.is_punctuation_or_symbol) {
      key = name_key(word)
      if not key.is_empty() { words.add("{key} ") }
    }
  }

  words
}

pub fn Line.count(edit self) -> Size {
  number = @peek()?.to_int() else fail @expected("a number")
  count = Size.of(number) else fail @mistake("{number} can't be a count")
  if count == 0 { fail @mistake("a count has to be at least 1") }
  @at += 1
  count
}

// The words that are still to be read, as they were written, but with single spaces.
pub fn Line.rest(self) -> Text {
  var text = ""
  for token in @tokens[@at..] {
    if not text.is_empty() and token.follows_space { text.push(' ') }
    text.add(token.text)
  }

  text
}
