// Reads the words of one line of a world file.
import unicode

// A mistake in a world file. Lines count from 1, and a mistake in the file as a whole has none.
pub data Mistake { line: Int?, message: Text }

// These end a name, so a name may have spaces and needs no quotes.
const reserved: List<Text> = [
  "and", "or", "to", "needs", "spends", "forbids", "only", "in", "(", ")", ",",
]

// Inside a name, any of a rule's `spellings` is taken for a slip.
table Rule | words: Str | spellings: Str                | lines: Str {
  needs    | "needs"    | "need,needs,require,requires" | "a chest, a door or the goal"
  forbids  | "forbids"  | "forbid,forbids"              | "a chest"
  only_in  | "only in"  | "only in"                     | "an item or a key"
}

pub type Line { number: Int, words: List<Text>, at: Size = 0 }

// A name takes in any word that isn't reserved, so a line has to be read as it looks. Otherwise a
// rule could become part of a name, and be dropped without warning.
pub fn Line.new(number: Int, text: Str) -> Line {
  (code, _comment) = text.cut('#')
  spaced = code.replace("(", " ( ").replace(")", " ) ").replace(",", " , ")
  var line = Line { number, words: [] }
  for word in unicode.words(spaced) { line.words.push(word) }
  if text.trim().chars.any(c => is_line_break(c)) {
    fail line.mistake("a line has to end with LF or CR LF")
  }

  if line.words.any(word => word.chars.any(c => c.is_unsafe_to_print())) {
    fail line.mistake("there's a control character in this line")
  }

  if line.words.any(word => is_disguised(word)) {
    fail line.mistake("there's an invisible character in this line")
  }

  if not line.is_at_end()
      and unicode.words(text).first_where(word => word.has('#')) is some(word)
      and word != "#" {
    advice = "for a comment, write a space on each side of the '#', or else leave it out"
    fail line.mistake("'{word}' would hide the rest of the line: {advice}")
  }

  line
}

fn is_line_break(c: Char) -> Bool { c is '\n'..='\r' | '\u{85}' | '\u{2028}' | '\u{2029}' }

// Says whether a word looks like a reserved word, a count or nothing at all, but isn't.
fn is_disguised(word: Str) -> Bool {
  visible = visible_part(word)
  visible != word and (visible.is_empty() or is_number(visible) or reserved.has(visible))
}

fn visible_part(word: Str) -> Text {
  var visible = ""
  for c in word.chars {
    if not unicode.is_default_ignorable(c) { visible.push_char(c) }
  }

  visible
}

pub fn Line.is_at_end(self) -> Bool { @at >= @words.size }

pub fn Line.is_at_number(self) -> Bool { not @is_at_end() and is_number(@words[@at]) }

// Moves past the next word if it's the given one.
pub fn Line.eat(edit self, word: Str) -> Bool {
  if @is_at_end() or @words[@at] != word { return false }
  @at += 1
  true
}

pub fn Line.expect_word(edit self, word: Str) {
  if not @eat(word) { fail @expected("'{word}'") }
}

pub fn Line.expect_end(self) {
  if not @is_at_end() { fail @expected("the end of the line") }
}

// Reads the number before an item's name, which is 1 if it's left out.
pub fn Line.count(edit self) -> Size {
  if not @is_at_number() { return 1 }
  word = @words[@at]
  count = Size.of(word.to_int() else fail @mistake("{word} is too large a count"))
    else fail @mistake("{word} is too large a count")
  if count == 0 { fail @mistake("a count has to be at least 1") }
  @at += 1
  count
}

pub fn Line.name(edit self) -> Text {
  first = @at
  if @is_at_number() { fail @expected("a name") }
  while not @is_at_end() and not reserved.has(@words[@at]) { @at += 1 }
  if @at == first { fail @expected("a name") }
  @words[first..@at].join(" ")
}

// Reads a name that the line declares. Any other has to match one of these, so a rule that's
// mistyped there is noticed anyway.
pub fn Line.declared_name(edit self) -> Text {
  first = @at
  name = @name()
  for start in first + 1..@at {
    for rule in Rule.all {
      typed = @spelling_of(rule, start) else continue
      advice = "write '{rule.words}' for a rule on {rule.lines}, or else change the name"
      fail @mistake("'{typed}' looks like a mistyped rule: {advice}")
    }
  }

  name
}

// Returns the words from `start` that spell this rule, if they're followed by what it could be
// about.
fn Line.spelling_of(self, rule: Rule, start: Size) -> Text? {
  end = start + rule.words.words().count()
  next = try @words.get(end)
  if next != "(" and reserved.has(next) { return none }
  typed = @words[start..end]
  plain = typed.map(word => visible_part(word).trim_suffix(":").lower_ascii()).join(" ")
  if rule.spellings.split(',').has(plain) { typed.join(" ") } else { none }
}

pub fn Line.mistake(self, message: Str) -> Mistake { Mistake { line: @number, message } }

pub fn Line.expected(self, what: Str) -> Mistake {
  word = @words.get(@at) else return @mistake("expected {what} at the end of the line")
  @mistake("expected {what}, but found '{word}'")
}

fn is_number(word: Str) -> Bool { word.bytes.all(byte => byte.is_digit()) }
