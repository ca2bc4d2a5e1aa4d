// Reads a query from a datagram (RFC 1035, section 4.1).
import cursor { Cursor }
import ./name { Label, Name, max_name_size }

pub const header_size = 12

const response_flag: u16 = 0x8000

pub data Header { id: u16, flags: u16 }

// `bytes` is the question as it arrived. A reply repeats it exactly, since callers vary the case of
// its letters to detect forged replies.
pub data Question { name: Name, type_code: u16, class: u16, bytes: QuestionBytes }
pub type QuestionBytes = List<u8> where it.size <= max_name_size + 4

// `question` is none unless the message is well formed and has exactly one.
pub data Query { header: Header, question: Question? = none }

data Malformed {}

pub fn Header.is_standard_query(self) -> Bool { (@flags >> 11) & 0xf == 0 }

// Returns none for a datagram that must get no reply. That includes a response, since two servers
// that replied to each other's replies would never stop.
pub fn parse(datagram: [u8]) -> Query? {
  if datagram.size < header_size { return none }
  header = Header { id: try datagram.be16(0), flags: try datagram.be16(2) }
  if header.flags & response_flag != 0 { return none }
  read_sections(header, datagram[4..]) catch _ { Query { header } }
}

// `bytes` begins with the header's four counts.
fn read_sections(header: Header, bytes: [u8]) -> Query {
  var input = cursor.new(bytes)
  question_count = input.be16()
  record_count = Int(input.be16()) + input.be16() + input.be16()
  if question_count != 1 { fail Malformed {} }

  question = read_question(edit input)
  for _ in 0..record_count { skip_record(edit input) }
  if not input.is_at_end() { fail Malformed {} }
  Query { header, question }
}

// The name can't be compressed, since there's no earlier one for it to point to.
fn read_question(edit input: Cursor) -> Question {
  start = input.rest
  var name = Name()
  loop {
    size = input.u8()
    if size == 0 { break }
    name.push(Label.of(input.bytes(size).lower_ascii()) else fail Malformed {})
  }

  type_code = input.be16()
  class = input.be16()
  bytes = QuestionBytes.of(copy start[..start.size - input.remaining()]) else fail Malformed {}
  Question { name, type_code, class, bytes }
}

fn skip_record(edit input: Cursor) {
  skip_name(edit input)
  _ = input.bytes(8)  // its type, class and TTL
  _ = input.bytes(input.be16())
}

// A compression pointer ends a name, and is never followed.
fn skip_name(edit input: Cursor) {
  loop {
    size = input.u8()
    match size {
      0 => return
      1..=63 => _ = input.bytes(size)
      0xc0..=0xff => {
        _ = input.u8()
        return
      }
      else => fail Malformed {}
    }
  }
}
