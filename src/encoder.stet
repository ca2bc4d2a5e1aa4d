// Writes a Reply as a message, within the size that the caller can accept.
// The claims here are steps toward the promises in responder.stet.
import ./query { Edns, Query, opt_type }
import ./record { NamedSet, record_count }
import ./reply { Reply, Status }
import ./server_id { ServerId }
import ./terms/message {
  additional_in, answers_in, asks_for_id, authority_in, conveys, has_body, has_header, has_sections,
  id_bytes, is_acceptable, is_one_set, says_no_such_name, says_truncated,
}
import ./transport { Transport }
import ./writer { Limit, Writer, min_record_size }

const plain_size = 512  // Every caller accepts this much.
const opt_size = 11     // an OPT record with no options

const response_flag: u16 = 0x8000
const authoritative_flag: u16 = 0x0400
const truncated_flag: u16 = 0x0200
const dnssec_ok_flag: u16 = 0x8000

// A reply repeats the query's opcode, and its "recursion desired" and "checking disabled" flags.
const repeated_flags: u16 = 0x7910

pub fn encode(query: Query, reply: Reply, transport: Transport, id: ServerId?) -> List<u8> {
  claim is_acceptable(result.size, query, transport)

  // No set is sent in part, and nothing that's required is left out without saying so.
  claim conveys(result, query, reply, id)
  claim if transport == :tcp and is_one_set(query, reply) { not says_truncated(result) }

  // This is why a search can stop at a certain number of records.
  claim 12 + (answers_in(result) + authority_in(result)) * min_record_size
    <= result.size
    <= transport.max_size

  // "No such name" never comes without the aliases that show which name is meant.
  claim if says_no_such_name(result) {
    reply.status == :no_such_name and answers_in(result) == record_count(reply.answers)
  }

  // The OPT record comes last, and even a truncated reply has it.
  opt_count = if query.edns is none { 0 } else { 1 }
  limit = size_limit(query, transport)
  body = write_body(query, reply, limit - opt_count * opt_size)

  // After aliases, "no such name" is about the last one's target. If any were left out, it would
  // seem to be about an alias, which does exist.
  status = if not body.has_all_answers and reply.status == :no_such_name {
    Status.no_error
  } else {
    reply.status
  }

  var bytes = List<u8>()
  bytes.put_be16(query.header.id)
  bytes.put_be16(flags_for(query, status, reply.is_authoritative, body.is_truncated))
  bytes.put_be16(if query.question is none { 0 } else { 1 })
  bytes.put_be16(u16(body.answer_count))
  bytes.put_be16(u16(body.authority_count))
  bytes.put_be16(u16(body.additional_count + opt_count))
  bytes.extend(body.bytes)
  if query.edns is some(edns) {
    room = limit - bytes.size - opt_size
    put_opt(edit bytes, edns, status, server_id.to_send(id, edns.asks_for_id, status, room))
  }

  prove appears_at(bytes, body.bytes, 12)
  prove answers_in(bytes) == body.answer_count
    and authority_in(bytes) == body.authority_count
    and additional_in(bytes) == body.additional_count + opt_count
  prove says_truncated(bytes) == body.is_truncated
  prove has_header(bytes, query, reply)
  spec options = bytes[12 + body.bytes.size + opt_count * 11..]
  prove options.is_empty()
    or (asks_for_id(query) and id is some(text) and options == id_bytes(text))
  prove has_body(bytes, query, reply, options)
  bytes
}

// The caller's size is only about UDP, and one under 512 counts as 512 (RFC 6891, section 6.2.5).
fn size_limit(query: Query, transport: Transport) -> Int {
  if transport == :tcp { return transport.max_size }
  edns = query.edns else return plain_size
  Int(edns.max_size).clamp(plain_size, transport.max_size)
}

// The question, and the records that fit after it.
data Body {
  bytes: List<u8>,
  answer_count: Int,
  authority_count: Int,
  additional_count: Int,
  has_all_answers: Bool,
  is_truncated: Bool,
}

fn write_body(query: Query, reply: Reply, limit: Limit) -> Body {
  claim 12 + result.bytes.size <= limit
  claim result.answer_count >= 0
    and result.authority_count >= 0
    and 0 <= result.additional_count <= result.bytes.size
  claim (result.answer_count + result.authority_count) * min_record_size <= result.bytes.size
  claim result.answer_count <= record_count(reply.answers)
  claim if limit >= 65_535 - opt_size and is_one_set(query, reply) { not result.is_truncated }
  claim result.has_all_answers == (result.answer_count == record_count(reply.answers))
  claim result.is_truncated
    or (result.has_all_answers
      and result.authority_count == record_count(reply.authority)
      and result.additional_count >= record_count(reply.glue))
  claim every message: List<u8> {
    if appears_at(message, result.bytes, 12) {
      has_sections(
        message,
        12 + result.bytes.size,
        result.answer_count,
        result.authority_count,
        result.additional_count,
        query,
        reply,
      )
    }
  }

  var writer = Writer.new(limit, query.question)
  answer_count = writer.add_required(reply.answers)
  has_all_answers = not writer.is_truncated
  authority_count = writer.add_required(reply.authority)
  glue_count = writer.add_required(reply.glue)
  additional_count = glue_count + writer.add_optional(reply.extras)
  is_truncated = writer.is_truncated
  Body {
    bytes: writer.body,
    answer_count,
    authority_count,
    additional_count,
    has_all_answers,
    is_truncated,
  }
}

fn flags_for(query: Query, status: Status, is_authoritative: Bool, is_truncated: Bool) -> u16 {
  claim result >= 0x8000 and result % 16 == status.code % 16
  claim (result / 1024 % 2 == 1) == is_authoritative and (result / 512 % 2 == 1) == is_truncated

  var flags = response_flag | (query.header.flags & repeated_flags) | (status.code & 0xf)
  if is_authoritative { flags |= authoritative_flag }
  if is_truncated { flags |= truncated_flag }
  flags
}

fn put_opt(edit bytes: List<u8>, edns: Edns, status: Status, id: read ServerId?) {
  bytes.push(0)  // Its name is the root.
  bytes.put_be16(opt_type)
  bytes.put_be16(Transport.udp.max_size)
  bytes.push(u8(status.code >> 4))             // The header only has room for the low four bits.
  bytes.push(0)                                // the version
  bytes.put_be16(edns.flags & dnssec_ok_flag)  // RFC 3225 has this flag repeated.

  if id is some(text) {
    bytes.put_be16(u16(server_id.option_size(text)))
    server_id.put_option(edit bytes, text)
  } else {
    bytes.put_be16(0)  // There are no options.
  }
}
