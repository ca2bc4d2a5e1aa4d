// Turns a message into its reply. The promises about what a reply says are all made here, of the
// very bytes that are sent.
import ./catalog { Catalog }
import ./encoder
import ./lemmas
import ./lookup
import ./query { Query }
import ./record { internet_class }
import ./reply { Reply, Status }
import ./server_id { ServerId }
import ./terms/exchange {
  are_alike, does_no_harm, fetches_whole, is_error, is_owed_id, ordinary_question, with_id,
}
import ./terms/message { answers_in, conveys, is_acceptable, says_no_such_name, says_truncated }
import ./terms/rules { denies_truly, is_right, is_too_long }
import ./transport { Transport }

const any_class: u16 = 255

// Returns none if the message gets no reply.
pub fn respond(catalog: Catalog, message: [u8], transport: Transport, id: ServerId?) -> List<u8>? {
  // Promise: any message is dealt with, and only a response or part of a header gets no reply.
  claim never panics
  claim terminates
  claim (result is none) == (message.size < 12 or message[2] >= 0x80)

  // Promise: the reply is no larger than the caller can accept.
  claim if result is some(bytes) and query.parse(message) is some(asked) {
    is_acceptable(bytes.size, asked, transport)
  }

  // Promise: if the name exists, the reply only says "no such name" after an alias that it shows.
  claim if result is some(bytes) and query.parse(message)?.question is some(question) {
    if catalog.has(question.name) and says_no_such_name(bytes) { answers_in(bytes) > 0 }
  }

  // Promise: an ordinary query gets a reply that keeps all the rules and does no harm, or else
  // whole sets of it marked truncated. Any other query gets an error with no records.
  claim if result is some(bytes) and query.parse(message) is some(asked) {
    if ordinary_question(asked) is some(question) {
      answer = lookup.answer(catalog, question.name, question.type_code, transport)
      conveys(bytes, asked, answer, id)
        and is_right(catalog, question.name, question.type_code, transport, answer)
        and denies_truly(catalog, question.name, answer)
        and (says_truncated(bytes) or not is_too_long(answer, transport))
        and does_no_harm(bytes, catalog, question)
    } else {
      any status: Status {
        is_error(status) and conveys(bytes, asked, Reply { status }, id)
      }
    }
  }

  // Promise: over TCP, a query for any set that we answer with gets all of it, untruncated.
  claim if transport == :tcp and result is some(bytes) and query.parse(message) is some(asked) {
    fetches_whole(bytes, catalog, asked)
  }

  request = try query.parse(message)
  chosen = reply_to(catalog, request, transport)
  encoded = encoder.encode(request, chosen, transport, id)
  proof lemmas.too_long_has_many_records(chosen, transport)
  proof lemmas.right_reply_is_harmless(encoded, catalog, request, transport, chosen, id)
  proof if transport == :tcp { lemmas.set_is_fetched(encoded, catalog, request, chosen, id) }
  encoded
}

fn reply_to(catalog: Catalog, request: Query, transport: Transport) -> Reply {
  claim if ordinary_question(request) is some(question) {
    identical(result, lookup.answer(catalog, question.name, question.type_code, transport))
  } else {
    is_error(result.status) and identical(result, Reply { status: result.status })
  }

  if request.edns is some(edns) and edns.version > 0 { return Reply { status: :bad_version } }
  if not request.header.is_standard_query() { return Reply { status: :not_implemented } }
  question = request.question else return Reply { status: :format_error }
  if question.class != internet_class and question.class != any_class {
    return Reply { status: :refused }
  }

  // These ask for a zone transfer, or for the obsolete groups of mail records.
  if question.type_code is 251..=254 { return Reply { status: :not_implemented } }
  lookup.answer(catalog, question.name, question.type_code, transport)
}

// ## Asking for the ID

// Promise: a server with an ID sends the same bytes as one without, apart from that option where
// it's owed.
pub proof fn id_is_all_that_differs(
  catalog: Catalog,
  message: [u8],
  transport: Transport,
  id: ServerId,
) {
  claim if respond(catalog, message, transport, none) is some(plain)
      and query.parse(message) is some(asked) {
    respond(catalog, message, transport, id) is some(bytes)
      and bytes == if is_owed_id(plain, asked, transport, id) { with_id(plain, id) } else { plain }
  }

  asked = query.parse(message) else return
  lemmas.id_is_appended(asked, reply_to(catalog, asked, transport), transport, id)
}

// Promise: a server without an ID sends the same bytes whether or not it's asked.
pub proof fn asking_changes_no_answer(
  catalog: Catalog,
  one: [u8],
  other: [u8],
  transport: Transport,
) {
  require query.parse(one) is some(first)
    and query.parse(other) is some(second)
    and are_alike(first, second)
  claim respond(catalog, one, transport, none) == respond(catalog, other, transport, none)

  first = query.parse(one) else return
  second = query.parse(other) else return
  lemmas.asking_is_ignored(first, second, reply_to(catalog, first, transport), transport)
}
