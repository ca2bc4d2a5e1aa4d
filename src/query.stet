// Reads a query from a message (RFC 1035, section 4.1).
import cursor { Cursor }
import ./name { Label, Name, max_name_size }
import ./server_id
import ./terms/wire { full_name_end, has_labels, labels_size }

pub const header_size = 12
pub const opt_type: u16 = 41

const response_flag: u16 = 0x8000

pub data Header { id: u16, flags: u16 }

// `bytes` is the question as it arrived. A reply repeats it exactly, since callers vary the case of
// its letters to detect forged replies.
pub type Question {
  pub readonly name: Name,
  pub readonly type_code: u16,
  pub readonly class: u16,
  pub readonly bytes: QuestionBytes,
}
  // Promise: the name, the type and the class are what the bytes say, with the name in lower case.
  claim full_name_end(@bytes, 0, @name) == @bytes.size - 4
  claim @bytes.be16(@bytes.size - 4) == @type_code and @bytes.be16(@bytes.size - 2) == @class
  claim every label in @name {
    every byte in label { byte == byte.lower_ascii() }
  }

pub type QuestionBytes = List<u8> where it.size <= max_name_size + 4

// What a caller says about itself in an OPT record (RFC 6891).
pub data Edns { max_size: u16, version: u8, flags: u16, asks_for_id: Bool }

// `question` is none unless the message is well formed and has exactly one.
pub data Query { header: Header, question: Question? = none, edns: Edns? = none }

data Malformed {}

// What comes before a record's value.
data RecordHead { is_at_root: Bool, type_code: u16, class: u16, ttl: u32 }

// All that we take from an OPT record's options.
data KnownOptions { has_id: Bool = false }

pub fn Header.is_standard_query(self) -> Bool { (@flags >> 11) & 0xf == 0 }

// Returns none for a message that must get no reply. That includes a response, since two servers
// that replied to each other's replies would never stop.
pub fn parse(message: [u8]) -> Query? {
  // Promise: the header and the question that a reply goes by are the caller's own.
  claim if result is some(asked) {
    message.be16(0) == asked.header.id and message.be16(2) == asked.header.flags
  }

  claim if result?.question is some(question) { appears_at(message, question.bytes, header_size) }

  if message.size < header_size { return none }
  header = Header { id: try message.be16(0), flags: try message.be16(2) }
  if header.flags & response_flag != 0 { return none }

  var edns: Edns? = none
  question: Question? = read_sections(message[4..], edit edns) catch _ { none }
  Query { header, question, edns }
}

// `bytes` begins with the header's four counts. `edns` keeps what was read even if this fails, so
// that the error's reply doesn't look like one from a server without EDNS.
fn read_sections(bytes: [u8], edit edns: Edns?) -> Question {
  claim if succeeds { appears_at(bytes, result.bytes, 8) }

  var input = cursor.new(bytes)
  question_count = input.be16()
  other_count = Int(input.be16()) + input.be16()
  additional_count = input.be16()

  // The question is judged last, so that an OPT record is found even after a bad one.
  var question_input = copy input
  for _ in 0..question_count {
    skip_name(edit input)
    _type_and_class = input.be32()
  }

  read_records(edit input, other_count, additional_count, edit edns)
  if question_count != 1 or not input.is_at_end() { fail Malformed {} }
  read_question(edit question_input)
}

// Skips every record but an OPT. The last of those that's reached sets `edns`, even if it's bad.
fn read_records(edit input: Cursor, other_count: Int, additional_count: Int, edit edns: Edns?) {
  for index in 0..other_count + additional_count {
    head = read_record_head(edit input)
    if head.type_code != opt_type {
      _ = read_value(edit input)
      continue
    }

    // A query can have one, under the root's name, in its additional section.
    is_allowed = edns is none and head.is_at_root and index >= other_count
    (found, is_good) = read_opt(edit input, head, is_allowed)
    edns = found
    if not is_good { fail Malformed {} }
  }
}

// Reads the rest of an OPT record, and says whether it's good. A bad one asks for nothing.
fn read_opt(edit input: Cursor, head: RecordHead, is_allowed: Bool) -> (Edns, Bool) {
  // Its fields are in place of a class and a TTL (RFC 6891, section 6.1.3).
  [_extended_status, version, flags_high, flags_low] = head.ttl.be_bytes()
  flags = u16(flags_high) << 8 | flags_low
  asking_nothing = Edns { max_size: head.class, version, flags, asks_for_id: false }

  if not is_allowed { return (asking_nothing, false) }
  options = read_options(edit input, version) catch _ { return (asking_nothing, false) }
  (Edns { ..asking_nothing, asks_for_id: options.has_id }, true)
}

// Reads an OPT record's value, which has to be whole options, whatever those mean.
fn read_options(edit input: Cursor, version: u8) -> KnownOptions {
  var value = cursor.new(read_value(edit input)), options = KnownOptions {}
  if version > 0 { return options }  // A later version may lay them out in another way.

  while not value.is_at_end() {
    if value.be16() == server_id.option_code { options.has_id = true }
    _ = read_value(edit value)
  }

  options
}

// The name can't be compressed, since there's no earlier one for it to point to.
fn read_question(edit input: Cursor) -> Question {
  claim if succeeds { (old input.rest).starts_with(result.bytes) }

  start = input.rest
  var name = Name()
  loop {
    invariant start.ends_with(input.rest)
    invariant has_labels(start, 0, name) and labels_size(name) == start.size - input.rest.size

    size = input.u8()
    if size == 0 { break }
    name.push(Label.of(input.bytes(size).lower_ascii()) else fail Malformed {})

    // Over TCP, a name could otherwise go on for 32,000 labels.
    if start.size - input.remaining() > max_name_size { fail Malformed {} }
  }

  type_code = input.be16()
  class = input.be16()
  bytes = QuestionBytes.of(copy start[..start.size - input.remaining()]) else fail Malformed {}
  Question { name, type_code, class, bytes }
}

fn read_record_head(edit input: Cursor) -> RecordHead {
  is_at_root = input.rest.starts_with([0])
  skip_name(edit input)
  RecordHead { is_at_root, type_code: input.be16(), class: input.be16(), ttl: input.be32() }
}

// A record's value follows its length, and so does an option's.
fn read_value(edit input: Cursor) -> [u8] { input.bytes(input.be16()) }

// A compression pointer ends a name, and is never followed.
fn skip_name(edit input: Cursor) {
  loop {
    size = input.u8()
    match size {
      0 => return
      1..=63 => _ = input.bytes(size)
      0xc0..=0xff => {
        _ = input.u8()
        return
      }
      else => fail Malformed {}
    }
  }
}
