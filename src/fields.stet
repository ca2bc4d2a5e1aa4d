// Reads the fields of one entry in a zone file: names, numbers, times and records' values.
import addr
import ./name { Label, Name, max_name_size, wire_size }
import ./record { Kind, Seconds, ShortString, Soa, Strings, Value }
import ./tokens { Entry, Mistake, Token, find_unescaped, has_escape, unescape }

const dot = ascii_set(".")
const digits = ascii_set("0123456789")

// A value's length is sent in 16 bits, so a longer one isn't a record at all, and is refused as
// it's read. Only TXT can be so long. `record.max_set_size` is lower, but is a zone's rule about
// whole sets, which has its own message and is checked later, when the record is added.
const max_value_size = 0xffff

// `origin` is what `@` stands for, and what's added to a name that doesn't end in a dot.
pub type Fields { pub readonly line: Int, rest: [Token], origin: Name? }

pub fn new(entry: Entry, take origin: Name?) -> Fields {
  Fields { line: entry.line, rest: entry.tokens, origin }
}

pub fn Fields.mistake(self, take message: Text) -> Mistake { Mistake { line: @line, message } }

fn Fields.invalid(self, text: [u8], what: Str) -> Mistake {
  @mistake("`{text.utf8_lossy()}` isn't {what}")
}

// Returns the next field's text without moving past it.
pub fn Fields.peek(self) -> [u8]? { @rest.first()?.text }

// Whether the next field is exactly this word, without quotes.
pub fn Fields.is_at(self, word: Str) -> Bool {
  @rest.first() is some(token) and not token.is_quoted and token.text == word
}

// `what` says which field is expected, as in "a name".
pub fn Fields.word(edit self, what: Str) -> [u8] {
  token = @rest.first() else fail @mistake("{what} is missing")
  if token.is_quoted { fail @mistake("{what} can't be in quotes") }
  @rest = @rest[1..]
  token.text
}

pub fn Fields.finish(self) {
  if @peek() is some(text) { fail @invalid(text, "expected here") }
}

// Whether each of the label's bytes can be seen in `text`, as itself or as `\DDD`.
spec fn is_visible(label: [u8], text: [u8]) -> Bool {
  every byte in label { 32 <= byte <= 126 or has_escape(text, byte) }
}

pub fn Fields.name(edit self) -> Name {
  claim if succeeds { wire_size(result) <= max_name_size }

  // Promise: each of the name's bytes can be seen in the field, or is the origin's.
  claim if succeeds {
    every label in result {
      is_visible(label, (old @rest)[0].text) or (@origin is some(origin) and origin.has(label))
    }
  }

  text = @word("a name")
  if text.first_where(byte => byte is not ' '..='~') is some(byte) {
    fail @mistake("a name has the byte \\{Int(byte).zero_pad(3)}, which isn't printable ASCII")
  }

  if text == "." { return [] }

  var labels = Name(), at = 0
  while text != "@" and at < text.size {
    end = find_unescaped(text, at, dot)
    bytes = unescape(text[at..end]) else fail @invalid(text, "a name")
    labels.push(Label.of(bytes.lower_ascii()) else fail @invalid(text, "a name"))
    at = end + 1
  }

  ends_in_dot = at == text.size
  if not ends_in_dot {
    labels += @origin else fail @mistake("a relative name needs an $ORIGIN")
  }

  if wire_size(labels) > max_name_size { fail @invalid(text, "short enough for a name") }
  labels
}

fn Fields.number(edit self, limit: u32) -> u32 {
  text = @word("a number")
  if text.parse_digits(10) is some(number) and 0 <= number <= limit { return u32(number) }
  fail @invalid(text, "a number from 0 to {limit}")
}

fn Fields.short_number(edit self) -> u16 { u16(@number(0xffff)) }

pub fn Fields.seconds(edit self) -> Seconds {
  text = @word("a time")
  parse_seconds(text) else fail @invalid(text, "a time from 0 to 2147483647 seconds")
}

table seconds_in(unit: u8) -> Int? {
  's'  => 1
  'm'  => 60
  'h'  => 3600
  'd'  => 86_400
  'w'  => 604_800
  else => none
}

// Reads a number of seconds, or numbers with units, as in 1h30m.
fn parse_seconds(text: [u8]) -> Seconds? {
  if text.parse_digits(10) is some(number) { return Seconds.of(number) }

  var total: Seconds = 0, at = 0
  while at < text.size {
    end = text.skip(at, digits)
    count = try Seconds.of(try text[at..end].parse_digits(10))
    unit = try seconds_in((try text.get(end)).lower_ascii())
    total = try Seconds.of(unit * count + total)
    at = end + 1
  }

  total
}

// Reads all the remaining fields, of which there has to be one at least.
fn Fields.strings(edit self) -> Strings {
  if @rest.is_empty() { fail @mistake("a string is missing") }
  strings = @rest.map(token => {
    bytes = unescape(token.text) else fail @invalid(token.text, "escaped properly")
    ShortString.of(bytes) else fail @mistake("a string is over 255 bytes, so split it into several")
  })

  if strings.sum(string => string.size + 1) > max_value_size {
    fail @mistake("a record is over {max_value_size} bytes")
  }

  @rest = []
  strings
}

pub fn Fields.value(edit self, kind: Kind) -> Value {
  claim if fails mistake { mistake.line == @line }
  claim if succeeds and result is :soa(soa) { soa.has_valid_names() }

  match kind {
    :a => {
      text = @word("an address")
      if addr.parse(text) is some(:v4(bits)) { return :a(bits) }
      fail @invalid(text, "an IPv4 address")
    }
    :aaaa => {
      text = @word("an address")
      if addr.parse(text) is some(:v6(high, low)) { return :aaaa(high, low) }
      fail @invalid(text, "an IPv6 address")
    }
    :ns => :ns(@name())
    :cname => :cname(@name())
    :ptr => :ptr(@name())
    :mx => :mx(@short_number(), @name())
    :srv => :srv(@short_number(), @short_number(), @short_number(), @name())
    :txt => :txt(@strings())
    :soa => :soa(Box.of(Soa {
      primary: @name(),
      mailbox: @name(),
      serial: @number(0xffff_ffff),
      refresh: @seconds(),
      retry: @seconds(),
      expire: @seconds(),
      negative_ttl: @seconds(),
    }))
  }
}
