// Splits the lines that a coach writes, in a layout or a list of limits, into tokens.
import scan

// This bounds how deep an expression can nest.
const max_tokens = 200

const digits = ascii_set("0123456789")
const name_letters = ascii_set_where(c => c is 'a'..='z' | 'A'..='Z' | '0'..='9' | '_')
const blanks = ascii_set(" \t\r")

// Limits get pasted from a task's statement, so its typography is understood too.
const symbols: List<(Text, Text)> = [
  ("<=", "<="), (">=", ">="), ("!=", "!="), ("==", "="), ("..", ".."), ("**", "^"),
  ("≤", "<="), ("⩽", "<="), ("≥", ">="), ("⩾", ">="), ("≠", "!="),
  ("·", "*"), ("⋅", "*"), ("×", "*"), ("−", "-"), ("–", "-"),
]

// Lines count from 1, and `start` and `end` are offsets in the line's bytes.
pub data Mistake { line: Size, start: Size, end: Size, message: Text }

pub type TokenKind = number | name | quoted | symbol
pub data Token { kind: TokenKind, text: Text, start: Size, end: Size }

// One line's tokens, and how many of them have been read.
pub type Line {
  pub readonly number: Size,
  pub readonly indent: Size,
  source: Text,
  tokens: List<Token>,
  pub readonly position: Size = 0,
}

// Returns the lines that hold more than blanks and a comment.
pub fn split(text: Str) -> List<Line> fails Mistake {
  var lines = List<Line>()
  for index, source in text.lines() {
    number = index + 1
    tokens = tokens_of(source, number)
    first = tokens.first() else continue
    line = Line { number, indent: first.start, source, tokens }
    if tokens.size > max_tokens { fail line.mistake_in_all("This line is too long.") }
    lines.push(line)
  }

  lines
}

fn tokens_of(source: Str, line: Size) -> List<Token> fails Mistake {
  var input = scan.new(source), tokens = List<Token>()
  loop {
    input.skip_while(blanks)
    if input.eat("\u{a0}") { continue }
    if input.is_at_end() or input.peek_byte() == '#' { return tokens }
    start = input.offset()
    (kind, text) = next_token(edit input)
      else fail Mistake { line, start, end: source.size, message: "This quote is never closed." }

    tokens.push(Token { kind, text, start, end: input.offset() })
  }
}

fn next_token(edit input: scan.Scanner) -> (TokenKind, Text)? {
  if input.peek_byte() is some(byte) and byte.is_digit() { return (:number, number(edit input)) }
  name = input.eat_while(name_letters)
  if not name.is_empty() { return (:name, name) }
  if input.eat("\"") {
    quoted = input.eat_until('"')
    return if input.eat("\"") { (:quoted, quoted) } else { none }
  }

  for (written, meant) in symbols {
    if input.eat(written) { return (:symbol, meant) }
  }

  (:symbol, "{try input.next()}")
}

// Reads 200000, 200_000, 200 000 or 2e5, and drops the separators.
fn number(edit input: scan.Scanner) -> Text {
  var text: Text = input.eat_while(digits)
  while eat_digits_after(edit input, ["_", " ", "\u{a0}", "\u{202f}"], exactly: 3) is some(group) {
    text.add(group)
  }

  if eat_digits_after(edit input, ["e", "E"]) is some(exponent) { text.add("e{exponent}") }
  text
}

fn eat_digits_after(edit input: scan.Scanner, prefixes: [Str], exactly: Int? = none) -> Text? {
  var ahead = copy input
  if not prefixes.any(prefix => ahead.eat(prefix)) { return none }
  run: Text = ahead.eat_while(digits)
  if run.is_empty() or run.size != (exactly else run.size) { return none }
  input = ahead
  run
}

pub fn Line.peek(self, ahead: Size = 0) -> Token? { @tokens.get(@position + ahead) }

pub fn Line.is_at_end(self) -> Bool { @position >= @tokens.size }

pub fn Line.has(self, symbol: Str) -> Bool {
  @tokens.any(token => token.kind == :symbol and token.text == symbol)
}

// Reads the next token if it's this word or symbol.
pub fn Line.eat(edit self, text: Str) -> Bool {
  token = @peek() else return false
  if token.kind == :quoted or token.text != text { return false }
  @position += 1
  true
}

pub fn Line.eat_kind(edit self, kind: TokenKind) -> Text? {
  token = try @peek()
  if token.kind != kind { return none }
  @position += 1
  token.text
}

pub fn Line.demand(edit self, text: Str) fails Mistake {
  if not @eat(text) { fail @mistake("Expected “{text}” here.") }
}

// What the coach wrote from the token at `from` up to the next one to read.
pub fn Line.text_since(self, from: Size) -> Text {
  @source[@tokens[from].start..@tokens[@position - 1].end]
}

// A mistake in the next token, or in the last one if the line has ended.
pub fn Line.mistake(self, message: Str) -> Mistake {
  token = @tokens[min(@position, @tokens.size - 1)]
  Mistake { line: @number, start: token.start, end: token.end, message }
}

pub fn Line.mistake_since(self, from: Size, message: Str) -> Mistake {
  Mistake { line: @number, start: @tokens[from].start, end: @tokens[@position - 1].end, message }
}

pub fn Line.mistake_in_all(self, message: Str) -> Mistake {
  Mistake { line: @number, start: @indent, end: @tokens[@tokens.size - 1].end, message }
}
