// How a caller reads a whole message, and whether that conveys a Reply.
import ../query { Query }
import ../record { record_count }
import ../reply { Reply, Status }
import ../server_id { ServerId }
import ../transport { Transport }
import ./wire { bytes_end, first_sets_end, has_some_sets }

// These read a header as a caller does (RFC 1035, section 4.1.1).
pub spec fn says_truncated(bytes: [u8]) -> Bool { (bytes.be16(2) else 0) / 512 % 2 == 1 }
pub spec fn says_authoritative(bytes: [u8]) -> Bool { (bytes.be16(2) else 0) / 1024 % 2 == 1 }
pub spec fn says_no_such_name(bytes: [u8]) -> Bool { code_in(bytes) == 3 }
pub spec fn code_in(bytes: [u8]) -> Int { (bytes.be16(2) else 0) % 16 }
pub spec fn answers_in(bytes: [u8]) -> Int { bytes.be16(6) else 0 }
pub spec fn authority_in(bytes: [u8]) -> Int { bytes.be16(8) else 0 }
pub spec fn additional_in(bytes: [u8]) -> Int { bytes.be16(10) else 0 }

pub spec fn is_acceptable(size: Int, query: Query, transport: Transport) -> Bool {
  match transport {
    :udp => size <= 512 or (query.edns is some(edns) and size <= min(edns.max_size, 4096))
    :tcp => size <= 65_535
  }
}

// Whether the header is that of a response to the query, with the reply's flag and code. Only a
// missing alias changes the code.
pub spec fn has_header(bytes: [u8], query: Query, reply: Reply) -> Bool {
  is_cut_short = answers_in(bytes) < record_count(reply.answers)
  status = if is_cut_short and reply.status == :no_such_name {
    Status.no_error
  } else {
    reply.status
  }

  bytes.be16(0) == query.header.id
    and (bytes.be16(2) else 0) >= 0x8000
    and says_authoritative(bytes) == reply.is_authoritative
    and code_in(bytes) == status.code % 16
    and bytes.be16(4) == (if query.question is none { 0 } else { 1 })
}

// Whether the bytes from the header to `end` are the question, and then this many records in each
// section. Those have to be whole sets from the reply, and the glue comes before any extras.
pub spec fn has_sections(
  bytes: [u8],
  end: Int,
  answers: Int,
  authority: Int,
  additional: Int,
  query: Query,
  reply: Reply,
) -> Bool {
  opaque

  glue = min(additional, record_count(reply.glue))
  bytes_end(bytes, 12, query.question?.bytes else []) is some(answers_at)
    and first_sets_end(bytes, answers_at, answers, reply.answers) is some(authority_at)
    and first_sets_end(bytes, authority_at, authority, reply.authority) is some(glue_at)
    and first_sets_end(bytes, glue_at, glue, reply.glue) is some(extras_at)
    and has_some_sets(bytes, extras_at, end, additional - glue, reply.extras)
}

// Whether the header is followed by the records that it counts, and nothing else. If the query had
// an OPT record, the last of them is one, and has just these options.
pub spec fn has_body(bytes: [u8], query: Query, reply: Reply, options: [u8]) -> Bool {
  opt_count = if query.edns is none { 0 } else { 1 }
  end = bytes.size - opt_count * 11 - options.size
  has_sections(
    bytes,
    end,
    answers_in(bytes),
    authority_in(bytes),
    additional_in(bytes) - opt_count,
    query,
    reply,
  )
    and (opt_count == 0
      or (appears_at(bytes, [0, 0, 41], end)
        and bytes.be16(end + 9) == options.size
        and bytes.ends_with(options)))
}

pub spec fn asks_for_id(query: Query) -> Bool { query.edns is some(edns) and edns.asks_for_id }

// The option that tells a caller the ID (RFC 5001, section 2.3).
pub spec fn id_bytes(id: ServerId) -> [u8] { [0, 3, 0, u8(id.size)] + id }

// Whether the header counts every record that's required.
spec fn is_complete(bytes: [u8], query: Query, reply: Reply) -> Bool {
  answers_in(bytes) == record_count(reply.answers)
    and authority_in(bytes) == record_count(reply.authority)
    and additional_in(bytes) >= record_count(reply.glue) + (if query.edns is none { 0 } else { 1 })
}

// Whether a caller who reads the bytes gets the reply, or else whole sets of it and is told so.
// The only option that they can have is the ID, for a caller who asked.
pub spec fn conveys(bytes: [u8], query: Query, reply: Reply, id: ServerId?) -> Bool {
  has_header(bytes, query, reply)
    and (has_body(bytes, query, reply, [])
      or (asks_for_id(query)
        and id is some(text)
        and has_body(bytes, query, reply, id_bytes(text))))
    and (says_truncated(bytes) or is_complete(bytes, query, reply))
}

// Whether all that the reply requires is one set, under the name that was asked for.
pub spec fn is_one_set(query: Query, reply: Reply) -> Bool {
  reply.answers is [named]
    and query.question is some(question)
    and named.owner == question.name
    and reply.authority.is_empty()
    and reply.glue.is_empty()
}
