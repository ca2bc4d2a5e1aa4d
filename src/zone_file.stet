// Builds a zone from the text of its file (RFC 1035, section 5).
import ./fields { Fields }
import ./name { Name }
import ./record { Kind, Record, Seconds }
import ./tokens { Entry, Mistake, has_line }
import ./zone { Zone }

// What an entry takes from earlier ones.
type Context {
  origin: Name? = none,
  default_ttl: Seconds? = none,
  last_ttl: Seconds? = none,
  last_owner: Name? = none,
}

pub fn parse(text: [u8]) -> Zone fails Mistake {
  // Promise: any text gives a zone, or a mistake with one of its lines.
  claim never panics
  claim terminates
  claim if fails mistake { has_line(text, mistake.line) }

  // Promise: no entry's mistake, and no conflict between records, is passed over.
  claim if succeeds { Context.read_entry never failed and Zone.add never failed }

  var context = Context {}, built: Zone? = none
  for entry in tokens.entries(text) {
    record = context.read_entry(entry) else continue
    if edit built is some(zone) {
      zone.add(record) catch conflict {
        fail Mistake { line: entry.line, message: conflict.message }
      }
    } else {
      :soa(soa) = record.value else fail missing_soa(entry.line)
      built = Zone.new(record.owner, record.ttl, soa)
    }
  }

  built else fail missing_soa(1)
}

fn missing_soa(line: Int) -> Mistake {
  Mistake { line, message: "a zone begins with its SOA record" }
}

// Returns none for a directive.
fn Context.read_entry(edit self, entry: Entry) -> Record? {
  claim if fails mistake { mistake.line == entry.line }
  claim if succeeds and result?.value is some(:soa(soa)) { soa.has_valid_names() }

  var input = fields.new(entry, @origin), record: Record? = none
  if input.peek() is some(text) and text.starts_with("$") {
    @read_directive(edit input)
  } else {
    if not entry.is_indented { @last_owner = input.name() }
    record = @read_record(edit input)
  }

  input.finish()
  record
}

fn Context.read_directive(edit self, edit input: Fields) {
  directive = input.word("a directive").utf8_lossy()
  match directive.upper_ascii() {
    "$ORIGIN" => @origin = input.name()
    "$TTL" => @default_ttl = input.seconds()
    else => fail input.mistake("`{directive}` isn't a supported directive")
  }
}

// Reads what follows the owner. The TTL and the class are optional, and can be in either order.
fn Context.read_record(edit self, edit input: Fields) -> Record {
  claim input.line == old input.line
  claim if fails mistake { mistake.line == input.line }
  claim if succeeds and result.value is :soa(soa) { soa.has_valid_names() }

  owner = @last_owner else fail input.mistake("the first record needs a name, and no indent")
  var stated_ttl = read_ttl(edit input), word = input.word("a record type")
  if word.equals_no_case_ascii("IN") {
    stated_ttl = stated_ttl else read_ttl(edit input)
    word = input.word("a record type")
  }

  kind = supported_kind(word, input)
  @last_ttl = stated_ttl else @last_ttl
  ttl = stated_ttl
    else @default_ttl
    else @last_ttl
    else fail input.mistake("the record needs a TTL, or a $TTL line above it")
  Record { owner, ttl, value: input.value(kind) }
}

// `word` is a record's type, and `input` is at its value.
inline fn supported_kind(word: [u8], input: Fields) -> Kind {
  // RFC 3597's form can follow any type, even one that's written as a number, like TYPE16. It's
  // looked for first, so that it gets the same message whether or not we know the type.
  if input.is_at(`\#`) {
    fail input.mistake("the `\\#` form of a value (RFC 3597) isn't supported")
  }

  Kind.from_name(word.utf8_lossy().lower_ascii())
    else fail input.mistake("`{word.utf8_lossy()}` isn't a supported record type")
}

fn read_ttl(edit input: Fields) -> Seconds? {
  if input.peek()?.first() is some('0'..='9') { input.seconds() } else { none }
}
