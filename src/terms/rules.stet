// What makes a Reply right. None of this is run, and it mustn't call the code in lookup.stet.
import ../catalog { Catalog }
import ../name { Label, Name, is_within }
import ../record { NamedSet, RecordSet, Value }
import ../reply { Reply, Status }
import ../transport { Transport }
import ../zone { Zone }

const ds_type: u16 = 43
const any_type: u16 = 255

// No reply has room for this many records.
pub spec fn too_many(transport: Transport) -> Int {
  if transport == :udp { 341 } else { 5461 }
}

// Whether the reply keeps every rule. `too_many` only excuses one that can't be sent whole.
pub spec fn is_right(
  catalog: Catalog,
  name: [Label],
  type_code: u16,
  transport: Transport,
  reply: Reply,
) -> Bool {
  (every named in reply.answers { is_rightful(catalog, named) })
    and is_referred(catalog, name, type_code, transport, reply)
    and has_no_repeats(reply.answers)
    and is_chain(catalog, name, type_code, reply.answers)
    and (reply.answers.size >= too_many(transport)
      or concludes(catalog, final_name(name, type_code, reply.answers), type_code, reply))
    and reply.is_authoritative == is_ours(catalog, name, type_code)
    and are_addresses(catalog, reply.glue)
    and are_addresses(catalog, reply.extras)
    and has_no_strays(catalog, reply)
    and has_needed_glue(catalog, transport, reply)
}

pub spec fn is_too_long(reply: Reply, transport: Transport) -> Bool {
  reply.answers.size >= too_many(transport)
    or reply.authority.any(named => named.set.values.size >= too_many(transport))
}

// ## What a reply may hold

// Whether the set is ours to give under that name: the name isn't delegated, and if it exists, the
// set is its own and not a wildcard's.
pub spec fn is_rightful(catalog: Catalog, named: NamedSet) -> Bool {
  zone = catalog.zone_for(named.owner) else return false
  not zone.delegates(named.owner)
    and (not zone.has(named.owner) or zone.own_sets(named.owner).has(named.set))
}

// Only a DS query for the very top of a delegated subdomain is the parent's to answer.
pub spec fn must_refer(zone: Zone, name: [Label], type_code: u16) -> Bool {
  zone.delegates(name) and (type_code != ds_type or not zone.is_cut(name))
}

// Whether the reply is a referral, if its aliases lead into a delegated subdomain.
pub spec fn is_referred(
  catalog: Catalog,
  name: [Label],
  type_code: u16,
  transport: Transport,
  reply: Reply,
) -> Bool {
  end = final_name(name, type_code, reply.answers)
  zone = catalog.zone_for(end) else return true
  reply.answers.size >= too_many(transport)
    or not must_refer(zone, end, type_code)
    or is_referral(reply, zone, end)
}

pub spec fn has_no_repeats(section: [NamedSet]) -> Bool {
  every i, named in section {
    every earlier in 0..i {
      section[earlier].owner != named.owner or section[earlier].set.kind != named.set.kind
    }
  }
}

// ## What a reply has to say

pub spec fn is_wanted(set: RecordSet, type_code: u16) -> Bool {
  type_code == any_type or type_code == set.kind.code
}

// Whether we're the authority on the question.
pub spec fn is_ours(catalog: Catalog, name: [Label], type_code: u16) -> Bool {
  catalog.zone_for(name) is some(zone) and not must_refer(zone, name, type_code)
}

// The name that's left to answer for after these sets.
pub spec fn final_name(name: [Label], type_code: u16, answers: [NamedSet]) -> [Label] {
  last = answers.last() else return name
  if not is_wanted(last.set, type_code) and last.set.values[0] is :cname(target) {
    target
  } else {
    last.owner
  }
}

// Whether each answer is a set of the name that those before it lead to, from the name itself or
// its wildcard, and is an alias or of the type that was asked for.
pub spec fn is_chain(catalog: Catalog, name: [Label], type_code: u16, answers: [NamedSet]) -> Bool {
  every i, named in answers {
    named.owner == final_name(name, type_code, answers[..i])
      and catalog.zone_for(named.owner)?.sets_for(named.owner) is some(sets)
      and sets.has(named.set)
      and (is_wanted(named.set, type_code) or named.set.kind == :cname)
  }
}

// Whether the reply says the right thing about `end`, which is where its aliases lead.
pub spec fn concludes(catalog: Catalog, end: [Label], type_code: u16, reply: Reply) -> Bool {
  if reply.answers.any(named => named.owner == end and not is_wanted(named.set, type_code)) {
    return is_bare(reply, :server_failure)
  }

  if type_code == ds_type and zone_above(catalog, end) is some(parent) {
    return is_negative(reply, :no_error, parent)
  }

  zone = catalog.zone_for(end)
    else return is_bare(reply, if reply.answers.is_empty() { :refused } else { :no_error })
  if zone.delegates(end) { return is_referral(reply, zone, end) }

  sets = zone.sets_for(end) else return is_negative(reply, :no_such_name, zone)
  if not sets.any(set => is_wanted(set, type_code)) {
    return is_negative(reply, :no_error, zone) and not sets.any(set => set.kind == :cname)
  }

  is_bare(reply, :no_error) and every set in sets {
    not is_wanted(set, type_code) or includes(reply.answers, end, set)
  }
}

pub spec fn includes(section: [NamedSet], owner: [Label], set: RecordSet) -> Bool {
  section.any(named => named.owner == owner and named.set == set)
}

// Our zone that answers for the name's parent, if the name itself is in another zone.
pub spec fn zone_above(catalog: Catalog, name: [Label]) -> read Zone? {
  if name.is_empty() { return none }
  parent = try catalog.zone_for(name[1..])
  is_apex = catalog.zone_for(name) is some(zone) and zone.apex == name
  if not parent.delegates(name[1..]) and (is_apex or parent.delegates(name)) {
    parent
  } else {
    none
  }
}

pub spec fn is_bare(reply: Reply, status: Status) -> Bool {
  reply.status == status and reply.authority.is_empty()
}

spec fn is_negative(reply: Reply, status: Status, zone: Zone) -> Bool {
  reply.status == status
    and reply.authority is [soa]
    and soa.owner == zone.apex
    and soa.set == zone.negative_soa
}

// The authoritative flag is about the name that was asked for, which is ours only if it's an alias.
pub spec fn is_referral(reply: Reply, zone: Zone, name: [Label]) -> Bool {
  reply.status == :no_error
    and reply.is_authoritative == (reply.answers.size > 0)
    and reply.authority is [servers]
    and zone.refers(name, servers.owner, servers.set)
}

// ## Addresses

// A host's A and AAAA sets. Below a delegation, those are the ones that the parent lists for it.
pub spec fn addresses(catalog: Catalog, host: [Label]) -> [RecordSet] {
  zone = catalog.zone_for(host) else return []
  sets = if zone.delegates(host) { zone.own_sets(host) } else { zone.sets_for(host) else [] }
  sets.filter(set => set.kind is :a | :aaaa)
}

pub spec fn are_addresses(catalog: Catalog, section: [NamedSet]) -> Bool {
  every named in section { addresses(catalog, named.owner).has(named.set) }
}

// Whether each address is for a host that the reply names. Only those of servers that are inside a
// delegated subdomain are required, so no others can make a reply truncated.
pub spec fn has_no_strays(catalog: Catalog, reply: Reply) -> Bool {
  (every named in reply.glue {
    any servers in reply.authority {
      names_server(servers.set, named.owner) and is_within(named.owner, servers.owner)
    }
  })
    and every named in reply.extras {
      calls_for(catalog, reply.answers, named.owner)
        or calls_for(catalog, reply.authority, named.owner)
    }
}

pub spec fn names_server(set: RecordSet, host: [Label]) -> Bool {
  any value in set.values { value is :ns(server) and server == host }
}

// Whether one of these records names the host. If the host is in a delegated subdomain, its address
// isn't ours to give, except to help a caller find a name server.
pub spec fn calls_for(catalog: Catalog, section: [NamedSet], host: [Label]) -> Bool {
  any named in section {
    names_server(named.set, host)
      or (not is_delegated(catalog, host) and any value in named.set.values {
        value is :mx(_, target) | :srv(_, _, _, target) and target == host
      })
  }
}

pub spec fn is_delegated(catalog: Catalog, name: [Label]) -> Bool {
  catalog.zone_for(name) is some(zone) and zone.delegates(name)
}

// Whether a referral has all the addresses that it needs, unless it has too many servers to send.
spec fn has_needed_glue(catalog: Catalog, transport: Transport, reply: Reply) -> Bool {
  every servers in reply.authority {
    servers.set.values.size >= too_many(transport)
      or has_glue(catalog, servers.owner, servers.set.values, reply.glue)
  }
}

// Whether the glue has every address of each of these servers that's inside the subdomain.
pub spec fn has_glue(
  catalog: Catalog,
  domain: [Label],
  servers: [Value],
  glue: [NamedSet],
) -> Bool {
  every server in servers {
    if server is :ns(host) and is_within(host, domain) {
      every set in addresses(catalog, host) { includes(glue, host, set) }
    }
  }
}

// ## Harms, in their own words
// These aren't part of `is_right`. They're proved beside it, so that a slip in it would show.

// "No such name" is never said of a name that exists, whether it was asked for or is a target.
pub spec fn denies_truly(catalog: Catalog, name: [Label], reply: Reply) -> Bool {
  reply.status != :no_such_name or every end: Name {
    if leads_to(name, reply.answers, end) { not catalog.has(end) }
  }
}

// Whether `end` is the target of the last of these aliases, or `name` itself if there are none.
pub spec fn leads_to(name: [Label], aliases: [NamedSet], end: [Label]) -> Bool {
  last = aliases.last() else return end == name
  last.set.values.first() is some(:cname(target)) and target == end
}

// Whether a name that exists gets just its own set of the type that was asked for. If it has no
// such set and no alias, it gets no answers and no error, whatever a wildcard has.
pub spec fn gives_own(zone: Zone, name: [Label], type_code: u16, reply: Reply) -> Bool {
  sets = zone.own_sets(name)
  if sets.first_where(set => set.kind.code == type_code) is some(set) {
    return reply.answers is [named] and named.owner == name and named.set == set
  }

  type_code == any_type
    or sets.any(set => set.kind == :cname)
    or (reply.answers.is_empty() and reply.status == :no_error)
}

// The set that we answer with for this name and type, which is the name's own or a wildcard's.
pub spec fn published_set(catalog: Catalog, name: [Label], type_code: u16) -> RecordSet? {
  zone = try catalog.zone_for(name)
  if zone.delegates(name) { return none }
  try (try zone.sets_for(name)).first_where(set => set.kind.code == type_code)
}
