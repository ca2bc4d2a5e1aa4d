// What a reply says, and how it's written as a datagram.
import ./query { Query }

pub table Status  | code: u16 {
  format_error    | 1
  not_implemented | 4
  refused         | 5
}

pub data Reply { status: Status }

const response_flag: u16 = 0x8000

// A reply repeats the query's opcode, and its "recursion desired" and "checking disabled" flags.
const repeated_flags: u16 = 0x7910

pub fn encode(query: Query, reply: Reply) -> List<u8> {
  var bytes = List<u8>()
  bytes.put_be16(query.header.id)
  bytes.put_be16(response_flag | (query.header.flags & repeated_flags) | reply.status.code)
  bytes.put_be16(if query.question is none { 0 } else { 1 })
  for _ in 0..3 { bytes.put_be16(0) }
  if query.question is some(question) { bytes.extend(question.bytes) }
  bytes
}
