// What a reply says, and how it's written as a datagram.
import ./query { Query }
import ./writer { NamedSet, Writer }

pub table Status  | code: u16 {
  no_error        | 0
  format_error    | 1
  no_such_name    | 3
  not_implemented | 4
  refused         | 5
}

pub data Reply {
  status: Status,
  is_authoritative: Bool = false,
  answers: List<NamedSet> = [],
  authority: List<NamedSet> = [],
}

const plain_size = 512  // Every caller accepts this much.

const response_flag: u16 = 0x8000
const authoritative_flag: u16 = 0x0400
const truncated_flag: u16 = 0x0200

// A reply repeats the query's opcode, and its "recursion desired" and "checking disabled" flags.
const repeated_flags: u16 = 0x7910

pub fn encode(query: Query, reply: Reply) -> List<u8> {
  var writer = Writer.new(plain_size, query.question)
  answer_count = writer.add_required(reply.answers)
  authority_count = writer.add_required(reply.authority)

  var flags = response_flag | (query.header.flags & repeated_flags) | reply.status.code
  if reply.is_authoritative { flags |= authoritative_flag }
  if writer.is_truncated { flags |= truncated_flag }

  var bytes = List<u8>()
  bytes.put_be16(query.header.id)
  bytes.put_be16(flags)
  bytes.put_be16(if query.question is none { 0 } else { 1 })
  bytes.put_be16(u16(answer_count))
  bytes.put_be16(u16(authority_count))
  bytes.put_be16(0)
  bytes.extend(writer.body)
  bytes
}
