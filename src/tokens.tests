// Shows each entry as its line and its tokens, with `>` if it's indented.
fn shown(text: Str) -> List<Text> {
  entries(text).map(entry => {
    words = entry.tokens.map(token => {
      if token.is_quoted { "<{token.text.utf8_lossy()}>" } else { token.text.utf8_lossy() }
    })

    "{entry.line}{if entry.is_indented { ">" } else { ":" }} {words.join("|")}"
  })
}

test "comments and blank lines are left out" {
  expect shown("a  b;c\n\n  ; d\n\te\r\n") == ["1: a|b", "4> e"]
  expect shown("\u{feff}a") == ["1: a"]
}

test "parentheses join lines" {
  expect shown("a (b ; c)\nd\n  e)f\ng") == ["1: a|b|d|e|f", "4: g"]
}

test "quotes and escapes keep a token together" {
  expect shown(`a "b ;(c" "" "d\"e\\" f\ g\;`) == [`1: a|<b ;(c>|<>|<d\"e\\>|f\ g\;`]
}

test "an unbalanced quote or parenthesis is reported with its line" {
  expect shown("a\nb \"c\nd\"") fails Mistake { line: 2, message: "a quote is never closed" }
  expect shown("a\nb (c\nd") fails Mistake { line: 2, message: "a parenthesis is never closed" }
  expect shown("a\nb )") fails Mistake { line: 2, message: "unexpected parenthesis" }
  expect shown("a (\n(b))") fails Mistake { line: 2, message: "unexpected parenthesis" }
}

test "an escape is one character or three digits" {
  expect unescape(`a\.\\\0651\255`) == ['a', '.', '\\', 'A', '1', 255]
  expect unescape(each(`a\`, `\25`, `\256`, `\1x1`)) is none
}

table Piece | text: Str {
  word      | "a"
  blank     | " "
  quote     | "\""
  escape    | "\\"
  comment   | ";"
  open      | "("
  close     | ")"
  newline   | "\n"
}

type Pieces = List<Piece> where it.size <= 12

fn text_of(pieces: Pieces) -> Text { pieces.map(piece => piece.text).join("") }

fn outcome(text: Str) -> List<Text> {
  shown(text) catch e { ["{e.line}: {e.message}"] }
}

test "a file means the same with either kind of line ending" (pieces: Pieces) {
  text = text_of(pieces)
  expect outcome(text.replace("\n", "\r\n")) == outcome(text)
}

test "a carriage return in the middle of a line is always a mistake" (
  before: Pieces,
  after: Pieces,
) {
  expect shown("{text_of(before)}\ra{text_of(after)}") fails Mistake { .. }
}
