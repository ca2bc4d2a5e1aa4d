// Finds the records that answer a question (RFC 1034, section 4.3.2).
// The claims here are steps toward the promises in responder.stet.
import ./catalog { Catalog }
import ./name { Label, Name, is_within }
import ./record { Kind, NamedSet, RecordSet, record_count }
import ./reply { Reply }
import ./terms/rules {
  are_addresses, calls_for, denies_truly, final_name, has_glue, has_no_repeats, has_no_strays,
  includes, is_chain, is_delegated, is_referral, is_right, is_rightful, is_wanted, leads_to,
  must_refer, too_many, zone_above,
}
import ./transport { Transport }
import ./zone { Delegation, Zone, is_well_grouped }

const ds_type: u16 = 43
const any_type: u16 = 255

// A record takes 12 bytes at least, so a reply with this many is sure to be truncated, and looking
// for more couldn't change it.
fn max_records(transport: Transport) -> Int { transport.max_size / 12 }

pub fn answer(catalog: Catalog, name: [Label], type_code: u16, transport: Transport) -> Reply {
  claim is_right(catalog, name, type_code, transport, result)

  // Whatever those rules say, a name that exists isn't denied, and a delegated one is referred.
  claim denies_truly(catalog, name, result)
  claim if result.status == :no_such_name and catalog.has(name) { record_count(result.answers) > 0 }
  claim if catalog.zone_for(name) is some(zone) and must_refer(zone, name, type_code) {
    result.answers.is_empty() and is_referral(result, zone, name)
  }

  if catalog.zone_for(name) is none { return Reply { status: :refused } }

  var reply = Reply { status: :no_error, is_authoritative: true }, current = name
  for step in 0..max_records(transport) {
    invariant reply.answers.size == step and leads_to(name, reply.answers, current)
    invariant step == 0 or (catalog.zone_for(name) is some(first) and not first.delegates(name))
    invariant every named in reply.answers { is_rightful(catalog, named) }
    invariant is_chain(catalog, name, type_code, reply.answers)
    invariant has_no_repeats(reply.answers)
    invariant current == final_name(name, type_code, reply.answers)
    invariant every named in reply.answers {
      named.owner != current and not is_wanted(named.set, type_code)
    }

    // Except at a zone's top, a name and its parent are in one zone, so both see one delegation.
    proof catalog.same_zone_as_parent(current)

    // A validating resolver asks for a subdomain's DS records to learn whether it's signed. Our
    // zones have none, but it's for the parent to say so (RFC 4035, section 3.1.4.1).
    if type_code == ds_type and parent_zone(catalog, current) is some(parent) {
      return Reply { ..reply, authority: [negative_soa(parent)] }
    }

    // The caller has to follow an alias that leads out of our zones.
    zone = catalog.zone_for(current) else break
    match zone.search(current) {
      :exact(sets) | :wildcard(sets) => {
        wanted = sets_of_type(current, sets, type_code)
        if not wanted.is_empty() {
          extras = helpful_addresses(catalog, wanted, transport)
          return Reply { ..reply, answers: reply.answers + wanted, extras }
        }

        target = alias_target(sets) else return Reply { ..reply, authority: [negative_soa(zone)] }

        reply.answers.push(NamedSet { owner: current, set: sets[0] })
        is_loop = reply.answers.any(alias => alias.owner == target)
        if is_loop { return Reply { ..reply, status: :server_failure } }
        current = target
      }
      :delegated(delegation) => return referral(catalog, reply.answers, delegation, transport)
      :missing => return Reply { ..reply, status: :no_such_name, authority: [negative_soa(zone)] }
    }
  }

  reply
}

// If another zone begins at this name, whether or not it's ours, returns our zone that ends there.
fn parent_zone(catalog: Catalog, name: [Label]) -> read Zone? {
  claim identical(result, zone_above(catalog, name))

  parent = try catalog.zone_for(try name.slice(1, name.size))
  is_boundary = if parent.search(name) is :delegated(delegation) {
    delegation.domain == name
  } else {
    (try catalog.zone_for(name)).apex == name
  }

  if is_boundary { parent } else { none }
}

// The authoritative flag is about the name that was asked for, which is ours only if it's an alias.
fn referral(
  catalog: Catalog,
  take aliases: List<NamedSet>,
  delegation: Delegation,
  transport: Transport,
) -> Reply {
  proved require delegation.servers.kind == :ns
  claim result.status == :no_error and result.is_authoritative == (aliases.size > 0)
  claim identical(result.answers, aliases)
  claim result.authority is [servers]
    and servers.owner == delegation.domain
    and servers.set == delegation.servers
  claim are_addresses(catalog, result.glue) and are_addresses(catalog, result.extras)
  claim has_no_strays(catalog, result)
  claim has_glue(
    catalog,
    delegation.domain,
    delegation.servers.values.first_items(too_many(transport)),
    result.glue,
  )

  var reply = Reply {
    status: :no_error,
    is_authoritative: not aliases.is_empty(),
    answers: aliases,
    authority: [NamedSet { owner: delegation.domain, set: delegation.servers }],
  }

  // A caller has no other way to find a server that's inside the subdomain (RFC 9471).
  for value in delegation.servers.values.first_items(max_records(transport)) {
    host = value.host() else continue
    addresses = addresses_of(catalog, host, may_use_glue: true)
    if is_within(host, delegation.domain) {
      reply.glue += addresses
    } else {
      reply.extras += addresses
    }
  }

  reply
}

// The addresses of the hosts that the answers name, which save the caller another query.
fn helpful_addresses(
  catalog: Catalog,
  take answers: List<NamedSet>,
  transport: Transport,
) -> List<NamedSet> {
  claim are_addresses(catalog, result)
  claim every named in result { calls_for(catalog, old answers, named.owner) }

  var addresses = List<NamedSet>(), seen = Set<Name>()
  for answer in answers {
    if answer.set.kind is :a | :aaaa { _ = seen.add(copy answer.owner) }
  }

  for answer in answers {
    for value in answer.set.values.first_items(max_records(transport)) {
      host = value.host() else continue
      if seen.has(host) { continue }

      // If a delegation hides a host's addresses, a later NS record may still bring them.
      found = addresses_of(catalog, host, may_use_glue: value is :ns(_))
      if not found.is_empty() { _ = seen.add(copy host) }
      addresses += found
    }
  }

  addresses
}

fn addresses_of(catalog: Catalog, host: [Label], may_use_glue: Bool) -> List<NamedSet> {
  claim are_addresses(catalog, result)
  claim every named in result { named.owner == host }
  claim if not may_use_glue and is_delegated(catalog, host) { result.is_empty() }
  claim if may_use_glue {
    every set in rules.addresses(catalog, host) { includes(result, host, set) }
  }

  zone = catalog.zone_for(host) else return []
  sets = match zone.search(host) {
    :exact(own) | :wildcard(own) => own
    :delegated(_) if may_use_glue => zone.glue(host)
    :delegated(_) | :missing => return []
  }

  sets_of_type(host, sets, Kind.a.code) + sets_of_type(host, sets, Kind.aaaa.code)
}

// An alias is always its name's only record.
fn alias_target(sets: [RecordSet]) -> [Label]? {
  if (try sets.first()).values.first() is some(:cname(target)) { target } else { none }
}

fn sets_of_type(owner: [Label], sets: [RecordSet], type_code: u16) -> List<NamedSet> {
  claim every named in result {
    named.owner == owner and sets.has(named.set) and is_wanted(named.set, type_code)
  }

  claim every set in sets {
    not is_wanted(set, type_code) or includes(result, owner, set)
  }

  claim if is_well_grouped(sets) { has_no_repeats(result) }

  var wanted = List<NamedSet>()
  for at, set in sets {
    invariant every named in wanted { sets[..at].has(named.set) }

    if type_code == any_type or type_code == set.kind.code { wanted.push(NamedSet { owner, set }) }
  }

  wanted
}

fn negative_soa(zone: Zone) -> NamedSet {
  claim result.set.values is [:soa(_)]  // It names no server, so it needs no glue.

  NamedSet { owner: zone.apex, set: zone.negative_soa }
}
