// What a reply says, and how it's written as a datagram.
import ./query { Edns, Query, opt_type }
import ./record { NamedSet, record_count }
import ./writer { Writer, is_whole_sets }

pub table Status  | code: u16 {
  no_error        | 0
  format_error    | 1
  server_failure  | 2
  no_such_name    | 3
  not_implemented | 4
  refused         | 5
  bad_version     | 16
}

pub data Reply {
  status: Status,
  is_authoritative: Bool = false,
  answers: List<NamedSet> = [],
  authority: List<NamedSet> = [],
  glue: List<NamedSet> = [],    // addresses that a referral is useless without
  extras: List<NamedSet> = [],  // addresses that are only sent if there's room
}

const plain_size = 512     // Every caller accepts this much.
pub const max_size = 4096  // of a query or a reply, as is announced to callers
const opt_size = 11

const response_flag: u16 = 0x8000
const authoritative_flag: u16 = 0x0400
const truncated_flag: u16 = 0x0200
const dnssec_ok_flag: u16 = 0x8000

// A reply repeats the query's opcode, and its "recursion desired" and "checking disabled" flags.
const repeated_flags: u16 = 0x7910

// A size under 512 counts as 512 (RFC 6891, section 6.2.5).
fn size_limit(query: Query) -> Int {
  edns = query.edns else return plain_size
  Int(edns.max_size).clamp(plain_size, max_size)
}

// For the claims, these read a header as a caller does (RFC 1035, section 4.1.1).
pub spec fn says_truncated(bytes: [u8]) -> Bool { (bytes.be16(2) else 0) / 512 % 2 == 1 }
pub spec fn says_no_such_name(bytes: [u8]) -> Bool { (bytes.be16(2) else 0) % 16 == 3 }
pub spec fn answers_in(bytes: [u8]) -> Int { bytes.be16(6) else 0 }
spec fn authority_in(bytes: [u8]) -> Int { bytes.be16(8) else 0 }
spec fn additional_in(bytes: [u8]) -> Int { bytes.be16(10) else 0 }

pub spec fn is_acceptable(size: Int, query: Query) -> Bool {
  size <= 512 or (query.edns is some(edns) and size <= edns.max_size)
}

pub fn encode(query: Query, reply: Reply) -> List<u8> {
  claim is_acceptable(result.size, query)

  // No set is sent in part, and nothing that's required is left out without saying so.
  claim is_whole_sets(answers_in(result), reply.answers)
  claim is_whole_sets(authority_in(result), reply.authority)
  claim if not says_truncated(result) {
    answers_in(result) == record_count(reply.answers)
      and authority_in(result) == record_count(reply.authority)
      and additional_in(result)
        >= record_count(reply.glue) + (if query.edns is none { 0 } else { 1 })
  }

  // "No such name" never comes without the aliases that show which name is meant.
  claim if says_no_such_name(result) {
    reply.status == :no_such_name and answers_in(result) == record_count(reply.answers)
  }

  // The OPT record comes last, and even a truncated reply has it.
  opt_count = if query.edns is none { 0 } else { 1 }
  var writer = Writer.new(size_limit(query) - opt_count * opt_size, query.question)
  answer_count = writer.add_required(reply.answers)

  // After aliases, "no such name" is about the last one's target. If any were left out, it would
  // seem to be about an alias, which does exist.
  status = if writer.is_truncated and reply.status == :no_such_name {
    Status.no_error
  } else {
    reply.status
  }

  authority_count = writer.add_required(reply.authority)
  glue_count = writer.add_required(reply.glue)
  extra_count = writer.add_optional(reply.extras)

  var flags = response_flag | (query.header.flags & repeated_flags) | (status.code & 0xf)
  if reply.is_authoritative { flags |= authoritative_flag }
  if writer.is_truncated { flags |= truncated_flag }

  var bytes = List<u8>()
  bytes.put_be16(query.header.id)
  bytes.put_be16(flags)
  bytes.put_be16(if query.question is none { 0 } else { 1 })
  bytes.put_be16(u16(answer_count))
  bytes.put_be16(u16(authority_count))
  bytes.put_be16(u16(glue_count + extra_count + opt_count))
  bytes.extend(writer.body)
  if query.edns is some(edns) { put_opt(edit bytes, edns, status) }
  bytes
}

fn put_opt(edit bytes: List<u8>, edns: Edns, status: Status) {
  bytes.push(0)  // Its name is the root.
  bytes.put_be16(opt_type)
  bytes.put_be16(max_size)
  bytes.push(u8(status.code >> 4))             // The header only has room for the low four bits.
  bytes.push(0)                                // the version
  bytes.put_be16(edns.flags & dnssec_ok_flag)  // RFC 3225 has this flag repeated.
  bytes.put_be16(0)                            // There are no options.
}
