// Turns a datagram into its reply.
import ./catalog { Catalog }
import ./lookup
import ./query { Query }
import ./record { internet_class }
import ./reply { Reply, answers_in, is_acceptable, says_no_such_name }

const any_class: u16 = 255

// Returns none if the datagram gets no reply.
pub fn respond(catalog: Catalog, datagram: [u8]) -> List<u8>? {
  claim never panics
  claim terminates
  claim (result is none) == (datagram.size < 12 or datagram[2] >= 0x80)
  claim if result is some(bytes) and query.parse(datagram) is some(asked) {
    is_acceptable(bytes.size, asked)
  }

  // If the name exists, the reply only says "no such name" of the target of an alias that it shows.
  claim if result is some(bytes) and query.parse(datagram)?.question is some(question) {
    if catalog.has(question.name) and says_no_such_name(bytes) { answers_in(bytes) > 0 }
  }

  request = try query.parse(datagram)
  reply.encode(request, reply_to(catalog, request))
}

fn reply_to(catalog: Catalog, request: Query) -> Reply {
  if request.edns is some(edns) and edns.version > 0 { return Reply { status: :bad_version } }
  if not request.header.is_standard_query() { return Reply { status: :not_implemented } }
  question = request.question else return Reply { status: :format_error }
  if question.class != internet_class and question.class != any_class {
    return Reply { status: :refused }
  }

  // These ask for a zone transfer, or for the obsolete groups of mail records.
  if question.type_code is 251..=254 { return Reply { status: :not_implemented } }
  lookup.answer(catalog, question.name, question.type_code)
}
