// Steps of the proofs. None of these is a promise, so change them as the proofs need.
import ./catalog { Catalog }
import ./encoder { encode }
import ./name { Label }
import ./query { Query, Question }
import ./record { RecordSet, record_count }
import ./reply { Reply }
import ./server_id { ServerId }
import ./terms/exchange {
  are_alike, does_no_harm, fetches_whole, is_owed_id, ordinary_question, shows_own, shows_referral,
  with_id,
}
import ./terms/message { conveys, is_one_set, says_truncated }
import ./terms/rules {
  gives_own, is_bare, is_right, is_too_long, is_wanted, must_refer, published_set, too_many,
}
import ./terms/wire { full_name_end, labels_size, name_end }
import ./transport { Transport }
import ./zone { Zone, is_well_grouped }

// ## What follows from the rules

pub proof fn too_long_has_many_records(reply: Reply, transport: Transport) {
  claim if is_too_long(reply, transport) {
    record_count(reply.answers) + record_count(reply.authority) >= too_many(transport)
  }
}

proof fn no_wildcard_overrides(
  catalog: Catalog,
  zone: Zone,
  name: [Label],
  type_code: u16,
  transport: Transport,
  reply: Reply,
) {
  require is_right(catalog, name, type_code, transport, reply)
  require catalog.zone_for(name) is some(closest) and identical(closest, zone)
  require zone.has(name) and not zone.delegates(name)
  claim gives_own(zone, name, type_code, reply)

  sets = zone.own_sets(name)
  if reply.answers.first() is some(first) {
    prove first.owner == name and sets.has(first.set)
    if reply.answers.size > 1 and is_wanted(first.set, type_code) {
      // A second answer would be the same name's, and of another type, so only ANY can have one.
      second = reply.answers[1]
      prove second.owner == name and sets.has(second.set) and second.set.kind != first.set.kind
    }
  }
}

proof fn published_set_stands_alone(
  catalog: Catalog,
  name: [Label],
  type_code: u16,
  transport: Transport,
  reply: Reply,
  set: RecordSet,
) {
  require is_right(catalog, name, type_code, transport, reply)
  require published_set(catalog, name, type_code) == set
  claim reply.answers is [named] and named.owner == name and named.set == set
  claim is_bare(reply, :no_error) and reply.glue.is_empty()

  zone = catalog.zone_for(name) else return
  sets = zone.sets_for(name) else return
  prove is_well_grouped(sets)
  if reply.answers.first() is some(first) {
    prove first.owner == name and sets.has(first.set)
    prove first.set == set
    if reply.answers.size > 1 {
      second = reply.answers[1]
      prove second.owner == name and sets.has(second.set) and second.set.kind != first.set.kind
    }
  }
}

// ## From a right reply to its bytes

pub proof fn set_is_fetched(
  bytes: [u8],
  catalog: Catalog,
  asked: Query,
  given: Reply,
  id: ServerId?,
) {
  require if ordinary_question(asked) is some(question) {
    is_right(catalog, question.name, question.type_code, :tcp, given)
  }

  require conveys(bytes, asked, given, id)
  require not (is_one_set(asked, given) and says_truncated(bytes))
  claim fetches_whole(bytes, catalog, asked)

  question = ordinary_question(asked) else return
  set = published_set(catalog, question.name, question.type_code) else return
  published_set_stands_alone(catalog, question.name, question.type_code, :tcp, given, set)
}

proof fn own_set_is_shown(
  bytes: [u8],
  zone: Zone,
  asked: Query,
  question: Question,
  given: Reply,
  id: ServerId?,
) {
  require asked.question == question, conveys(bytes, asked, given, id)
  require gives_own(zone, question.name, question.type_code, given)
  claim shows_own(bytes, zone, question)
}

pub proof fn right_reply_is_harmless(
  bytes: [u8],
  catalog: Catalog,
  asked: Query,
  transport: Transport,
  given: Reply,
  id: ServerId?,
) {
  require if ordinary_question(asked) is some(question) {
    is_right(catalog, question.name, question.type_code, transport, given)
  }

  require conveys(bytes, asked, given, id)
  claim if ordinary_question(asked) is some(question) { does_no_harm(bytes, catalog, question) }

  question = ordinary_question(asked) else return
  zone = catalog.zone_for(question.name) else return
  if zone.delegates(question.name) {
    prove given.answers.is_empty() by {
      prove given.answers.is_empty() or given.answers[0].owner == question.name
    }

    if must_refer(zone, question.name, question.type_code) {
      prove record_count(given.authority) > 0
      prove shows_referral(bytes)
    }
  } else if zone.has(question.name) {
    no_wildcard_overrides(catalog, zone, question.name, question.type_code, transport, given)
    own_set_is_shown(bytes, zone, asked, question, given, id)
  }
}

// ## Writing names and the ID

// A name that's written in full is also there for a caller who follows pointers, as is each ending.
pub proof fn full_name_has_endings(message: [u8], at: Int, name: [Label], start: Int) {
  require full_name_end(message, at, name) is not none, 0 <= start <= name.size
  decreases name.size - start
  claim name_end(message, at + labels_size(name[..start]), name[start..])
    == full_name_end(message, at, name)

  if start < name.size { full_name_has_endings(message, at, name, start + 1) }
}

pub proof fn id_is_appended(query: Query, reply: Reply, transport: Transport, id: ServerId) {
  spec plain = encode(query, reply, transport, none)
  claim encode(query, reply, transport, id)
    == if is_owed_id(plain, query, transport, id) { with_id(plain, id) } else { plain }
}

pub proof fn asking_is_ignored(one: Query, other: Query, reply: Reply, transport: Transport) {
  require are_alike(one, other)
  claim encode(one, reply, transport, none) == encode(other, reply, transport, none)
}
