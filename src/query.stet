// Reads a query from a message (RFC 1035, section 4.1).
import cursor { Cursor }
import ./name { Label, Name, max_name_size }
import ./server_id
import ./terms/wire { full_name_end, has_labels, labels_size }

pub const header_size = 12
pub const opt_type: u16 = 41

const response_flag: u16 = 0x8000

pub data Header { id: u16, flags: u16 }

// `bytes` is the question as it arrived. A reply repeats it exactly, since callers vary the case of
// its letters to detect forged replies.
pub type Question {
  pub readonly name: Name,
  pub readonly type_code: u16,
  pub readonly class: u16,
  pub readonly bytes: QuestionBytes,
}
  claim full_name_end(@bytes, 0, @name) == @bytes.size - 4
  claim @bytes.be16(@bytes.size - 4) == @type_code and @bytes.be16(@bytes.size - 2) == @class
  claim every label in @name {
    every byte in label { byte == byte.lower_ascii() }
  }

pub type QuestionBytes = List<u8> where it.size <= max_name_size + 4

// What a caller says about itself in an OPT record (RFC 6891).
pub data Edns { max_size: u16, version: u8, flags: u16, asks_for_id: Bool = false }

// `question` is none unless the message is well formed and has exactly one.
pub data Query { header: Header, question: Question? = none, edns: Edns? = none }

data Malformed {}

pub fn Header.is_standard_query(self) -> Bool { (@flags >> 11) & 0xf == 0 }

// Returns none for a message that must get no reply. That includes a response, since two servers
// that replied to each other's replies would never stop.
pub fn parse(message: [u8]) -> Query? {
  claim if result is some(asked) {
    message.be16(0) == asked.header.id and message.be16(2) == asked.header.flags
  }

  claim if result?.question is some(question) { appears_at(message, question.bytes, header_size) }

  if message.size < header_size { return none }
  header = Header { id: try message.be16(0), flags: try message.be16(2) }
  if header.flags & response_flag != 0 { return none }

  var edns: Edns? = none
  question: Question? = read_sections(message[4..], edit edns) catch _ { none }
  Query { header, question, edns }
}

// `bytes` begins with the header's four counts. `edns` keeps what was read even if this fails, so
// that the error's reply doesn't look like one from a server without EDNS.
fn read_sections(bytes: [u8], edit edns: Edns?) -> Question {
  claim if succeeds { appears_at(bytes, result.bytes, 8) }

  var input = cursor.new(bytes)
  question_count = input.be16()
  other_count = Int(input.be16()) + input.be16()
  additional_count = input.be16()

  // The question is judged last, so that an OPT record is found even after a bad one.
  var question_input = copy input
  for _ in 0..question_count {
    skip_name(edit input)
    _type_and_class = input.be32()
  }

  for index in 0..other_count + additional_count {
    is_at_root = input.rest.starts_with([0])
    found = read_record_head(edit input)
    if found is not none {
      is_repeated = edns is not none
      edns = found
      if is_repeated or not is_at_root or index < other_count { fail Malformed {} }
    }

    value = input.bytes(input.be16())
    if found is some(opt) and opt.version == 0 {
      edns = Edns { ..opt, asks_for_id: has_id_option(value) }
    }
  }

  if question_count != 1 or not input.is_at_end() { fail Malformed {} }
  read_question(edit question_input)
}

// The name can't be compressed, since there's no earlier one for it to point to.
fn read_question(edit input: Cursor) -> Question {
  claim if succeeds { (old input.rest).starts_with(result.bytes) }

  start = input.rest
  var name = Name()
  loop {
    invariant start.ends_with(input.rest)
    invariant has_labels(start, 0, name) and labels_size(name) == start.size - input.rest.size

    size = input.u8()
    if size == 0 { break }
    name.push(Label.of(input.bytes(size).lower_ascii()) else fail Malformed {})

    // Over TCP, a name could otherwise go on for 32,000 labels.
    if start.size - input.remaining() > max_name_size { fail Malformed {} }
  }

  type_code = input.be16()
  class = input.be16()
  bytes = QuestionBytes.of(copy start[..start.size - input.remaining()]) else fail Malformed {}
  Question { name, type_code, class, bytes }
}

// Reads as far as the value's length. Returns none for any record but an OPT, which has its fields
// in place of a class and a TTL.
fn read_record_head(edit input: Cursor) -> Edns? {
  skip_name(edit input)
  type_code = input.be16()
  max_size = input.be16()
  _extended_status = input.u8()
  version = input.u8()
  flags = input.be16()
  if type_code == opt_type { Edns { max_size, version, flags } } else { none }
}

// Fails unless the bytes are whole options, whatever those mean.
fn has_id_option(bytes: [u8]) -> Bool {
  var input = cursor.new(bytes), is_found = false
  while not input.is_at_end() {
    if input.be16() == server_id.option_code { is_found = true }
    _value = input.bytes(input.be16())
  }

  is_found
}

// A compression pointer ends a name, and is never followed.
fn skip_name(edit input: Cursor) {
  loop {
    size = input.u8()
    match size {
      0 => return
      1..=63 => _ = input.bytes(size)
      0xc0..=0xff => {
        _ = input.u8()
        return
      }
      else => fail Malformed {}
    }
  }
}
