// Turns a message into its reply.
import ./catalog { Catalog }
import ./lookup
import ./query { Query, Question }
import ./record { NamedSet, internet_class, record_count }
import ./reply {
  Reply, ServerId, Status, Transport, answers_in, authority_in, code_in, conveys, is_acceptable,
  is_one_set, says_authoritative, says_no_such_name, says_truncated,
}
import ./rules { gives_own, is_right, is_too_long, must_refer, published_set }
import ./wire { set_end }
import ./zone { Zone }

const any_class: u16 = 255

// Returns none if the message gets no reply.
pub fn respond(catalog: Catalog, message: [u8], transport: Transport, id: ServerId?) -> List<u8>? {
  claim never panics
  claim terminates
  claim (result is none) == (message.size < 12 or message[2] >= 0x80)
  claim if result is some(bytes) and query.parse(message) is some(asked) {
    is_acceptable(bytes.size, asked, transport)
  }

  // If the name exists, the reply only says "no such name" of the target of an alias that it shows.
  claim if result is some(bytes) and query.parse(message)?.question is some(question) {
    if catalog.has(question.name) and says_no_such_name(bytes) { answers_in(bytes) > 0 }
  }

  claim if result is some(bytes) and query.parse(message) is some(asked) {
    if ordinary_question(asked) is some(question) {
      // The bytes convey a reply that keeps all the rules.
      answer = lookup.answer(catalog, question.name, question.type_code, transport)
      conveys(bytes, asked, answer, id)
        and is_right(catalog, question.name, question.type_code, transport, answer)
        and (says_truncated(bytes) or not is_too_long(answer, transport))
        and does_no_harm(bytes, catalog, question)
    } else {
      any status: Status {
        is_error(status) and conveys(bytes, asked, Reply { status }, id)
      }
    }
  }

  // Over TCP, a query for any set that we answer with gets all of it, and is never truncated.
  claim if transport == :tcp and result is some(bytes) and query.parse(message) is some(asked) {
    fetches_whole(bytes, catalog, asked)
  }

  request = try query.parse(message)
  chosen = reply_to(catalog, request, transport)
  encoded = reply.encode(request, chosen, transport, id)
  proof rules.too_long_has_many_records(chosen, transport)
  proof keeps_rules(encoded, catalog, request, transport, chosen, id)
  proof if transport == :tcp { set_is_fetched(encoded, catalog, request, chosen, id) }
  encoded
}

fn reply_to(catalog: Catalog, request: Query, transport: Transport) -> Reply {
  claim if ordinary_question(request) is some(question) {
    identical(result, lookup.answer(catalog, question.name, question.type_code, transport))
  } else {
    is_error(result.status) and identical(result, Reply { status: result.status })
  }

  if request.edns is some(edns) and edns.version > 0 { return Reply { status: :bad_version } }
  if not request.header.is_standard_query() { return Reply { status: :not_implemented } }
  question = request.question else return Reply { status: :format_error }
  if question.class != internet_class and question.class != any_class {
    return Reply { status: :refused }
  }

  // These ask for a zone transfer, or for the obsolete groups of mail records.
  if question.type_code is 251..=254 { return Reply { status: :not_implemented } }
  lookup.answer(catalog, question.name, question.type_code, transport)
}

// ## Terms and lemmas for the claims

// The question, if it's an ordinary one that the zones have to answer.
spec fn ordinary_question(asked: Query) -> Question? {
  question = try asked.question
  is_ordinary = asked.header.flags / 2048 % 16 == 0
    and (asked.edns?.version else 0) == 0
    and question.class is 1 | 255
    and question.type_code is not 251..=254
  if is_ordinary { question } else { none }
}

spec fn is_error(status: Status) -> Bool {
  status is :format_error | :not_implemented | :refused | :bad_version
}

// Going by the bytes alone, we don't answer for a delegated name, and no wildcard overrides a name.
spec fn does_no_harm(bytes: [u8], catalog: Catalog, question: Question) -> Bool {
  opaque

  zone = catalog.zone_for(question.name) else return true
  if must_refer(zone, question.name, question.type_code) { return shows_referral(bytes) }
  if zone.delegates(question.name) { return answers_in(bytes) == 0 }
  not zone.has(question.name) or shows_own(bytes, zone, question)
}

spec fn shows_referral(bytes: [u8]) -> Bool {
  code_in(bytes) == 0
    and not says_authoritative(bytes)
    and answers_in(bytes) == 0
    and (says_truncated(bytes) or authority_in(bytes) > 0)
}

// This is `rules.gives_own`, as the caller sees it.
spec fn shows_own(bytes: [u8], zone: Zone, question: Question) -> Bool {
  sets = zone.own_sets(question.name)
  if sets.first_where(set => set.kind.code == question.type_code) is some(set) {
    named = NamedSet { owner: question.name, set }
    return says_truncated(bytes)
      or (answers_in(bytes) == set.values.size
        and set_end(bytes, 12 + question.bytes.size, named) is not none)
  }

  question.type_code == 255
    or sets.any(set => set.kind == :cname)
    or (answers_in(bytes) == 0 and code_in(bytes) == 0)
}

spec fn fetches_whole(bytes: [u8], catalog: Catalog, asked: Query) -> Bool {
  opaque

  question = ordinary_question(asked) else return true
  set = published_set(catalog, question.name, question.type_code) else return true
  not says_truncated(bytes)
    and code_in(bytes) == 0
    and answers_in(bytes) == set.values.size
    and set_end(bytes, 12 + question.bytes.size, NamedSet { owner: question.name, set }) is not none
}

proof fn set_is_fetched(bytes: [u8], catalog: Catalog, asked: Query, given: Reply, id: ServerId?) {
  require identical(given, reply_to(catalog, asked, :tcp)), conveys(bytes, asked, given, id)
  require not (is_one_set(asked, given) and says_truncated(bytes))
  claim fetches_whole(bytes, catalog, asked)

  question = ordinary_question(asked) else return
  set = published_set(catalog, question.name, question.type_code) else return
  lookup.answer_is_right(catalog, question.name, question.type_code, :tcp, given)
  rules.published_set_stands_alone(catalog, question.name, question.type_code, :tcp, given, set)
}

proof fn own_set_is_shown(
  bytes: [u8],
  zone: Zone,
  asked: Query,
  question: Question,
  given: Reply,
  id: ServerId?,
) {
  require asked.question == question, conveys(bytes, asked, given, id)
  require gives_own(zone, question.name, question.type_code, given)
  claim shows_own(bytes, zone, question)
}

proof fn keeps_rules(
  bytes: [u8],
  catalog: Catalog,
  asked: Query,
  transport: Transport,
  given: Reply,
  id: ServerId?,
) {
  require identical(given, reply_to(catalog, asked, transport)), conveys(bytes, asked, given, id)
  claim if ordinary_question(asked) is some(question) {
    is_right(catalog, question.name, question.type_code, transport, given)
      and does_no_harm(bytes, catalog, question)
  }

  question = ordinary_question(asked) else return
  lookup.answer_is_right(catalog, question.name, question.type_code, transport, given)
  zone = catalog.zone_for(question.name) else return
  if must_refer(zone, question.name, question.type_code) {
    prove record_count(given.authority) > 0 and given.answers.is_empty()
    prove shows_referral(bytes)
  } else if zone.delegates(question.name) {
    prove given.answers.is_empty() by {
      prove given.answers.is_empty() or given.answers[0].owner == question.name
    }
  } else if zone.has(question.name) {
    rules.no_wildcard_overrides(catalog, zone, question.name, question.type_code, transport, given)
    own_set_is_shown(bytes, zone, asked, question, given, id)
  }
}

// ## Asking for the ID

// A server with an ID sends the same bytes as one without, apart from that option where it's owed.
pub proof fn id_is_all_that_differs(
  catalog: Catalog,
  message: [u8],
  transport: Transport,
  id: ServerId,
) {
  claim if respond(catalog, message, transport, none) is some(plain)
      and query.parse(message) is some(asked) {
    respond(catalog, message, transport, id) is some(bytes)
      and bytes
        == if reply.is_owed_id(plain, asked, transport, id) {
          reply.with_id(plain, id)
        } else {
          plain
        }
  }

  asked = query.parse(message) else return
  reply.id_is_appended(asked, reply_to(catalog, asked, transport), transport, id)
}

// And one without an ID sends the same bytes whether or not it's asked.
pub proof fn asking_changes_no_answer(
  catalog: Catalog,
  one: [u8],
  other: [u8],
  transport: Transport,
) {
  require query.parse(one) is some(first)
    and query.parse(other) is some(second)
    and reply.are_alike(first, second)
  claim respond(catalog, one, transport, none) == respond(catalog, other, transport, none)

  first = query.parse(one) else return
  second = query.parse(other) else return
  reply.asking_is_ignored(first, second, reply_to(catalog, first, transport), transport)
}
