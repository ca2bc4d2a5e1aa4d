// Splits a zone file into entries, and those into tokens (RFC 1035, section 5.1).

// What's wrong with a zone file, for the person who wrote it.
pub data Mistake { line: Int, message: Text }

// `text` still has its escapes, since `\.` and `.` differ in a name.
pub data Token { text: [u8], is_quoted: Bool = false }

// One line, or several that are joined by parentheses. `line` is the number of the first.
pub data Entry { line: Int, is_indented: Bool, tokens: List<Token> = [] }

const byte_order_mark = "\u{feff}"
const blank = ascii_set(" \t")
const word_end = ascii_set(" \t;()\"")
const quote = ascii_set("\"")

pub spec fn has_line(text: [u8], line: Int) -> Bool { 1 <= line <= text.count_of('\n') + 1 }

proof fn one_more_line_than_breaks(text: [u8]) {
  claim text.parts('\n').size == text.count_of('\n') + 1
}

// Leaves out comments and blank lines.
pub fn entries(text: [u8]) -> List<Entry> fails Mistake {
  claim if fails mistake { has_line(text, mistake.line) }
  claim if succeeds {
    every entry in result { has_line(text, entry.line) }
  }

  var found = List<Entry>(), line = 0, is_open = false
  var entry = Entry { line: 1, is_indented: false }
  lines = text.strip_prefix(byte_order_mark) else text
  proof one_more_line_than_breaks(lines)
  for raw_line in lines.split('\n') {
    invariant line + _rest.remaining().size <= text.count_of('\n') + 1

    line += 1
    bytes = raw_line.trim_end_chars("\r")

    // An editor may show what follows one as another line.
    if bytes.has('\r') {
      fail Mistake { line, message: "a carriage return (\\013) isn't at the end of its line" }
    }

    if not is_open {
      entry = Entry { line, is_indented: bytes.skip(0, blank) > 0 }
    }

    read_line(bytes, line, edit entry.tokens, edit is_open)
    if not is_open and not entry.tokens.is_empty() { found.push(entry) }
  }

  if is_open {
    fail Mistake { line: entry.line, message: "a parenthesis is never closed" }
  }

  found
}

// `is_open` says whether a parenthesis is waiting to be closed.
fn read_line(bytes: [u8], line: Int, edit tokens: List<Token>, edit is_open: Bool) {
  from bytes
  claim if fails mistake { mistake.line == line }

  var at = bytes.skip(0, blank)
  while at < bytes.size and bytes[at] != ';' {
    match bytes[at] {
      '(' | ')' => {
        if is_open == (bytes[at] == '(') {
          fail Mistake { line, message: "unexpected parenthesis" }
        }

        is_open = not is_open
        at += 1
      }
      '"' => {
        end = find_unescaped(bytes, at + 1, quote)
        if end == bytes.size { fail Mistake { line, message: "a quote is never closed" } }
        tokens.push(Token { text: bytes[at + 1..end], is_quoted: true })
        at = end + 1
      }
      else => {
        end = find_unescaped(bytes, at, word_end)
        tokens.push(Token { text: bytes[at..end] })
        at = end
      }
    }

    at = bytes.skip(at, blank)
  }
}

// Returns the position of the first byte in `wanted` that isn't escaped, or else the size.
pub fn find_unescaped(bytes: [u8], from: Size, wanted: AsciiSet) -> Size {
  var is_escaped = false
  for at in from..bytes.size {
    if not is_escaped and wanted.has(bytes[at]) { return at }
    is_escaped = not is_escaped and bytes[at] == '\\'
  }

  bytes.size
}

// Whether `text` has this byte written as `\DDD`.
pub spec fn has_escape(text: [u8], byte: u8) -> Bool {
  any at in 0..text.size - 3 {
    text[at] == '\\' and text[at + 1..at + 4].parse_digits(10) is some(code) and code == byte
  }
}

// Replaces each `\DDD` with the byte that has that decimal value, and any other `\X` with X.
// Returns none if an escape is incomplete or out of range.
pub fn unescape(text: [u8]) -> List<u8>? {
  claim if result is some(bytes) {
    every byte in bytes { text.has(byte) or has_escape(text, byte) }
  }

  var bytes = List<u8>(), at = 0
  while at < text.size {
    if text[at] != '\\' {
      bytes.push(text[at])
      at += 1
    } else if (try text.get(at + 1)).is_digit() {
      digits = try text.slice(at + 1, at + 4)
      bytes.push(try u8.of(try digits.parse_digits(10)))
      at += 4
    } else {
      bytes.push(text[at + 1])
      at += 2
    }
  }

  bytes
}
