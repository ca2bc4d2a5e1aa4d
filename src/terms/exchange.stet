// What the bytes of a reply have to say, given the query and the zones.
import ../catalog { Catalog }
import ../query { Query, Question }
import ../record { NamedSet }
import ../reply { Status }
import ../server_id { ServerId }
import ../transport { Transport }
import ../zone { Zone }
import ./message {
  answers_in, asks_for_id, authority_in, code_in, id_bytes, is_acceptable, says_authoritative,
  says_truncated,
}
import ./rules { must_refer, published_set }
import ./wire { set_end }

// The question, if it's an ordinary one that the zones have to answer.
pub spec fn ordinary_question(asked: Query) -> Question? {
  question = try asked.question
  is_ordinary = asked.header.flags / 2048 % 16 == 0
    and (asked.edns?.version else 0) == 0
    and question.class is 1 | 255
    and question.type_code is not 251..=254
  if is_ordinary { question } else { none }
}

pub spec fn is_error(status: Status) -> Bool {
  status is :format_error | :not_implemented | :refused | :bad_version
}

// Going by the bytes alone, we don't answer for a delegated name, and no wildcard overrides a name.
pub spec fn does_no_harm(bytes: [u8], catalog: Catalog, question: Question) -> Bool {
  opaque

  zone = catalog.zone_for(question.name) else return true
  if must_refer(zone, question.name, question.type_code) { return shows_referral(bytes) }
  if zone.delegates(question.name) { return answers_in(bytes) == 0 }
  not zone.has(question.name) or shows_own(bytes, zone, question)
}

pub spec fn shows_referral(bytes: [u8]) -> Bool {
  code_in(bytes) == 0
    and not says_authoritative(bytes)
    and answers_in(bytes) == 0
    and (says_truncated(bytes) or authority_in(bytes) > 0)
}

// This is `rules.gives_own`, as the caller sees it.
pub spec fn shows_own(bytes: [u8], zone: Zone, question: Question) -> Bool {
  sets = zone.own_sets(question.name)
  if sets.first_where(set => set.kind.code == question.type_code) is some(set) {
    named = NamedSet { owner: question.name, set }
    return says_truncated(bytes)
      or (answers_in(bytes) == set.values.size
        and set_end(bytes, 12 + question.bytes.size, named) is not none)
  }

  question.type_code == 255
    or sets.any(set => set.kind == :cname)
    or (answers_in(bytes) == 0 and code_in(bytes) == 0)
}

pub spec fn fetches_whole(bytes: [u8], catalog: Catalog, asked: Query) -> Bool {
  opaque

  question = ordinary_question(asked) else return true
  set = published_set(catalog, question.name, question.type_code) else return true
  not says_truncated(bytes)
    and code_in(bytes) == 0
    and answers_in(bytes) == set.values.size
    and set_end(bytes, 12 + question.bytes.size, NamedSet { owner: question.name, set }) is not none
}

// ## What asking for the ID changes

// Whether a caller is owed the ID, going by the reply that it would get without one. That mustn't
// say FORMERR or BADVERS, whose high bits are in the OPT record, and it has to leave room.
pub spec fn is_owed_id(plain: [u8], query: Query, transport: Transport, id: ServerId) -> Bool {
  asks_for_id(query)
    and code_in(plain) != 1
    and plain.get(plain.size - 6) == 0
    and is_acceptable(plain.size + 4 + id.size, query, transport)
}

// The same reply, with the ID in the empty OPT record at its end.
pub spec fn with_id(plain: [u8], id: ServerId) -> [u8] {
  plain[..max(plain.size - 2, 0)] + big_endian_bytes(4 + id.size, 2) + id_bytes(id)
}

// Whether two queries say the same, apart from whether they ask for the ID.
pub spec fn are_alike(one: Query, other: Query) -> Bool {
  one.header == other.header
    and one.question == other.question
    and one.edns?.max_size == other.edns?.max_size
    and one.edns?.version == other.edns?.version
    and one.edns?.flags == other.edns?.flags
}
