// The records for one domain, and the search for a name among them.
import ./name { Label, Name, is_within }
import ./record { Record, RecordSet, Seconds, Soa }

const wildcard_label: Label = ['*']

pub type Zone {
  pub readonly apex: Name,

  // The SOA as it's sent with a negative answer, whose TTL it sets (RFC 2308, section 3).
  pub readonly negative_soa: RecordSet,

  // Every name that exists. One that only has records below it is here too, with no sets.
  nodes: Map<Name, List<RecordSet>>,
}
  claim every name, _ in @nodes {
    every start in 0..=name.size { @nodes.has(name[start..]) }
  }

// Why a record can't be added.
pub table Conflict | message: Str {
  outside_zone     | "the name is outside the zone"
  second_soa       | "a zone has only one SOA record"
  beside_alias     | "a name with a CNAME record can't have any other"
  wildcard_ns      | "a wildcard can't be delegated"
}

// A subdomain that other servers answer for, with the NS records that name them.
pub data Delegation { domain: [Label], servers: read RecordSet }

pub type Search = exact([RecordSet]) | wildcard([RecordSet]) | delegated(Delegation) | missing

pub spec fn Zone.has(self, name: [Label]) -> Bool { @nodes.has(name) }

pub spec fn Zone.own_sets(self, name: [Label]) -> [RecordSet] { @nodes.get(name) else [] }

// Whether the zone has NS records for a subdomain that the name is within.
pub spec fn Zone.delegates(self, name: [Label]) -> Bool {
  any start in 0..name.size - @apex.size {
    @nodes.get(name[start..]) is some(sets) and sets.any(set => set.kind == :ns)
  }
}

pub fn Zone.new(apex: Name, ttl: Seconds, soa: Soa) -> Zone {
  claim result.apex == apex and result.has(apex)

  set = RecordSet { kind: :soa, ttl, values: [:soa(Box.of(soa))] }
  negative_soa = RecordSet { ..set, ttl: min(ttl, soa.negative_ttl) }
  var zone = Zone { apex, negative_soa, nodes: Map() }
  zone.add_name(apex)
  zone.nodes[apex] = [set]
  zone
}

proof fn has_ancestors(zone: Zone, name: [Label]) {
  require zone.has(name)
  claim every other: Name { not is_within(name, other) or zone.has(other) }
}

// Makes a name exist, along with its ancestors.
pub fn Zone.add_name(edit self, name: [Label]) {
  claim terminates
  claim every other: Name {
    @has(other) == ((old self).has(other) or is_within(name, other))
  }

  var missing = 0
  while missing <= name.size and not @nodes.has(name[missing..]) { missing += 1 }

  if missing <= name.size {
    proof has_ancestors(self, name[missing..])
  }

  for start in reverse 0..missing {
    invariant every other: Name {
      @nodes.has(other)
        == ((old @nodes).has(other) or (is_within(name, other) and other.size <= name.size - start))
    }

    @nodes[name[start..]] = []
  }
}

// A repeated record counts once, and a set has the lowest of its TTLs (RFC 2181, section 5).
pub fn Zone.add(edit self, record: Record) fails Conflict {
  // The record's name and its ancestors now exist, and no other name appears or disappears.
  claim if succeeds {
    every name: Name {
      @has(name) == ((old self).has(name) or is_within(record.owner, name))
    }
  }

  if @conflict(record) is some(conflict) { fail conflict }

  @add_name(record.owner)
  edit sets = @nodes[record.owner]
  kind = record.value.kind()
  if edit sets.first_where(set => set.kind == kind) is some(set) {
    set.ttl = min(set.ttl, record.ttl)
    set.values.push_unique(record.value)
  } else {
    sets.push(RecordSet { kind, ttl: record.ttl, values: [record.value] })
  }
}

fn Zone.conflict(self, record: Record) -> Conflict? {
  if not is_within(record.owner, @apex) { return :outside_zone }
  if record.value is :soa(_) { return :second_soa }
  if record.value is :ns(_) and record.owner.first() == wildcard_label { return :wildcard_ns }

  for set in try @nodes.get(record.owner) {
    involves_alias = set.kind == :cname or record.value is :cname(_)
    if involves_alias and not set.values.has(record.value) { return :beside_alias }
  }

  none
}

// `name` has to be within the zone.
pub fn Zone.search(self, name: [Label]) -> Search {
  claim (result is :delegated(_)) == @delegates(name)

  // A name that exists gets its own records. It's never missing, and never gets a wildcard's.
  claim if @has(name) and not @delegates(name) {
    result is :exact(sets) and sets == @own_sets(name)
  }

  // Nor does a wildcard reach past a name that exists, to those below it.
  claim if result is :wildcard(sets) {
    any start in 1..=name.size {
      @nodes.get([wildcard_label] + name[start..]) is some(source)
        and sets == source
        and every closer in 0..start { not @has(name[closer..]) }
    }
  }

  if @delegation_for(name) is some(delegation) { return :delegated(delegation) }
  if @nodes.get(name) is some(sets) { return :exact(sets) }
  if @wildcard_for(name) is some(sets) { :wildcard(sets) } else { :missing }
}

// The delegation that's nearest to the apex hides everything at or below it, including others.
fn Zone.delegation_for(self, name: [Label]) -> Delegation? {
  for start in reverse 0..name.size - @apex.size {
    domain = name[start..]
    servers = @nodes.get(domain)?.first_where(set => set.kind == :ns) else continue
    return Delegation { domain, servers }
  }

  none
}

// Only the wildcard directly below the closest ancestor that exists can apply (RFC 4592).
fn Zone.wildcard_for(self, name: [Label]) -> [RecordSet]? {
  for start in 1..name.size + 1 {
    invariant every closer in 1..start { not @has(name[closer..]) }

    if @nodes.has(name[start..]) { return try @nodes.get([wildcard_label] + name[start..]) }
  }

  none
}

// A name's sets even if a delegation hides them, for the addresses that go with a referral.
pub fn Zone.glue(self, name: [Label]) -> [RecordSet] {
  from self

  @nodes.get(name) else []
}
