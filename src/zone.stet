// The records for one domain, and the search for a name among them.
import ./name { Label, Name, is_within }
import ./record { Record, RecordSet, Seconds, Soa, Value, max_set_size }
import ./terms/wire { counted_size }

const wildcard_label: Label = ['*']

pub type Zone {
  pub readonly apex: Name,

  // The SOA as it's sent with a negative answer, whose TTL it sets (RFC 2308, section 3).
  pub readonly negative_soa: RecordSet,

  // Every name that exists. One that only has records below it is here too, with no sets.
  nodes: Map<Name, List<RecordSet>>,
}
  claim every name, _ in @nodes {
    every start in 0..=name.size { @nodes.has(name[start..]) }
  }

  claim every _, sets in @nodes { is_well_grouped(sets) }

  // Promise: a negative answer has the apex's own SOA, and is remembered no longer than it allows.
  claim @nodes.get(@apex) is some([soa_set, ..])
    and soa_set.values is [:soa(soa)]
    and @negative_soa.values == soa_set.values
    and @negative_soa.ttl == min(soa_set.ttl, soa.negative_ttl)

// Why a record can't be added.
pub table Conflict | message: Str {
  outside_zone     | "the name is outside the zone"
  second_soa       | "a zone has only one SOA record"
  beside_alias     | "a name with a CNAME record can't have any other"
  wildcard_ns      | "a wildcard can't be delegated"
  set_too_large    | "the name's records of this type come to over 65000 bytes"
}

// A subdomain that other servers answer for, with the NS records that name them.
pub data Delegation { domain: [Label], servers: read RecordSet }

pub type Search = exact([RecordSet]) | wildcard([RecordSet]) | delegated(Delegation) | missing

pub spec fn Zone.has(self, name: [Label]) -> Bool { @nodes.has(name) }

pub spec fn Zone.own_sets(self, name: [Label]) -> [RecordSet] { @nodes.get(name) else [] }

// Whether a name has one set of each kind at most, and nothing beside an alias.
pub spec fn is_well_grouped(sets: [RecordSet]) -> Bool {
  every i, set in sets {
    (set.kind != :cname or (sets.size == 1 and set.values.size == 1))
      and every earlier in 0..i { sets[earlier].kind != set.kind }
  }
}

spec fn holds(sets: [RecordSet], value: Value) -> Bool {
  any set in sets { set.values.has(value) }
}

// Whether the value would put an alias and some other record on one name.
spec fn clashes(sets: [RecordSet], value: Value) -> Bool {
  not holds(sets, value) and any set in sets { set.kind == :cname or value is :cname(_) }
}

// Whether the value is new, and would take its set over 65,000 bytes.
spec fn overfills(sets: [RecordSet], value: Value) -> Bool {
  others = sets.first_where(set => set.kind == value.kind())?.values else []
  not others.has(value) and others.sum(other => counted_size(other)) + counted_size(value) > 65_000
}

// Whether `after` is `before` with the record in the set of its kind, and no other change.
spec fn is_added(record: Record, before: [RecordSet], after: [RecordSet]) -> Bool {
  kind = record.value.kind()
  at = before.find_where(set => set.kind == kind)
    else return after.size == before.size + 1
      and after[..before.size] == before
      and after[before.size].ttl == record.ttl
      and after[before.size].values == [record.value]

  values = before[at].values
  after.size == before.size
    and after == before.with_item_at(at, after[at])
    and after[at].ttl == min(before[at].ttl, record.ttl)
    and after[at].values == if values.has(record.value) { values } else { values + [record.value] }
}

// Whether the zone has NS records for a subdomain that the name is within.
pub spec fn Zone.delegates(self, name: [Label]) -> Bool {
  any start in 0..name.size - @apex.size {
    @nodes.get(name[start..]) is some(sets) and sets.any(set => set.kind == :ns)
  }
}

// Whether the name is the top of a delegated subdomain, and isn't hidden by a larger one.
pub spec fn Zone.is_cut(self, name: [Label]) -> Bool {
  name.size > 0 and @delegates(name) and not @delegates(name[1..])
}

// Whether these are the NS records that a caller who asks about the name is referred to.
pub spec fn Zone.refers(self, name: [Label], domain: [Label], servers: RecordSet) -> Bool {
  is_within(name, domain)
    and @is_cut(domain)
    and servers.kind == :ns
    and @own_sets(domain).has(servers)
}

// A name's own sets if it exists, or else those of the wildcard that covers it, if there is one.
pub spec fn Zone.sets_for(self, name: [Label]) -> [RecordSet]? {
  if @has(name) { @own_sets(name) } else { @wildcard_sets(name) }
}

spec fn Zone.wildcard_sets(self, name: [Label]) -> [RecordSet]? {
  if name.is_empty() { return none }
  parent = name[1..]
  if not @has(parent) { return @wildcard_sets(parent) }
  try @nodes.get([wildcard_label] + parent)
}

pub fn Zone.new(apex: Name, ttl: Seconds, soa: Soa) -> Zone {
  proved require soa.has_valid_names()

  // Promise: a zone begins with just its SOA record.
  claim result.apex == apex
  claim every name: Name { result.has(name) == is_within(apex, name) }
  claim result.own_sets(apex) is [set]
    and set.ttl == ttl
    and set.values is [:soa(held)]
    and held == soa
  claim every name: Name { name == apex or result.own_sets(name).is_empty() }

  var nodes = Map<Name, List<RecordSet>>()
  for start in reverse 1..apex.size + 1 {
    invariant every other: Name {
      nodes.has(other) == (is_within(apex, other) and other.size <= apex.size - start)
    }

    invariant every _, sets in nodes { sets.is_empty() }

    nodes[apex[start..]] = []
  }

  nodes[apex] = [RecordSet(ttl, :soa(Box.of(soa)))]
  negative_soa = RecordSet(min(ttl, soa.negative_ttl), :soa(Box.of(soa)))
  Zone { apex, negative_soa, nodes }
}

proof fn has_ancestors(zone: Zone, name: [Label]) {
  require zone.has(name)
  claim every other: Name { not is_within(name, other) or zone.has(other) }
}

// Makes a name exist, along with its ancestors.
pub fn Zone.add_name(edit self, name: [Label]) {
  claim terminates
  claim every other: Name {
    @has(other) == ((old self).has(other) or is_within(name, other))
      and @own_sets(other) == (old self).own_sets(other)
  }

  var missing = 0
  while missing <= name.size and not @nodes.has(name[missing..]) {
    invariant every start in 0..missing { not @nodes.has(name[start..]) }

    missing += 1
  }

  if missing <= name.size {
    proof has_ancestors(self, name[missing..])
  }

  for start in reverse 0..missing {
    invariant every other: Name {
      @nodes.has(other)
        == ((old @nodes).has(other) or (is_within(name, other) and other.size <= name.size - start))
    }

    invariant every other: Name {
      (@nodes.get(other) else []) == ((old @nodes).get(other) else [])
    }

    @nodes[name[start..]] = []
  }
}

pub fn Zone.add(edit self, record: Record) fails Conflict {
  // Promise: the record's name and its ancestors now exist, and no other name comes or goes.
  claim if succeeds {
    every name: Name {
      @has(name) == ((old self).has(name) or is_within(record.owner, name))
    }
  }

  // Promise: the record joins its name's set of that kind, and every other record stays as it was.
  claim if succeeds {
    is_added(record, (old self).own_sets(record.owner), @own_sets(record.owner))
  }

  claim every other: Name {
    other == record.owner or @own_sets(other) == (old self).own_sets(other)
  }

  // Promise: it's refused exactly if it breaks one of the zone's rules, and then changes nothing.
  claim if fails { identical(self, old self) }
  claim succeeds == (old self).accepts(record)

  if @conflict(record) is some(conflict) { fail conflict }

  @add_name(record.owner)
  add_to_sets(edit @nodes[record.owner], record)
}

fn add_to_sets(edit sets: List<RecordSet>, record: Record) {
  proved require is_well_grouped(sets) and not clashes(sets, record.value)
  proved require not overfills(sets, record.value)
  claim is_well_grouped(sets) and is_added(record, old sets, sets)

  kind = record.value.kind()
  if sets.find_where(set => set.kind == kind) is some(at) {
    sets[at].add(record.ttl, record.value)
  } else {
    sets.push(RecordSet(record.ttl, record.value))
  }
}

spec fn Zone.accepts(self, record: Record) -> Bool {
  is_within(record.owner, @apex)
    and record.value is not :soa(_)
    and (record.value is not :ns(_) or record.owner.first() != wildcard_label)
    and not clashes(@own_sets(record.owner), record.value)
    and not overfills(@own_sets(record.owner), record.value)
}

fn Zone.conflict(self, record: Record) -> Conflict? {
  claim (result is none) == @accepts(record)

  if not is_within(record.owner, @apex) { return :outside_zone }
  if record.value is :soa(_) { return :second_soa }
  if record.value is :ns(_) and record.owner.first() == wildcard_label { return :wildcard_ns }

  sets: [RecordSet] = @nodes.get(record.owner) else []
  for set in sets {
    involves_alias = set.kind == :cname or record.value is :cname(_)
    if involves_alias and not set.values.has(record.value) { return :beside_alias }
  }

  if has_room(sets, record.value) { none } else { :set_too_large }
}

// A repeated record takes no room.
fn has_room(sets: [RecordSet], value: Value) -> Bool {
  claim result == not overfills(sets, value)

  size = value.record_size()
  set = sets.first_where(set => set.kind == value.kind()) else return size <= max_set_size
  size <= max_set_size - set.size or set.values.has(value)
}

// `name` has to be within the zone.
pub fn Zone.search(self, name: [Label]) -> Search {
  claim (result is :delegated(_)) == @delegates(name)
  claim match result {
    :exact(sets) | :wildcard(sets) => @sets_for(name) == some(sets) and is_well_grouped(sets)
    :delegated(delegation) => @refers(name, delegation.domain, delegation.servers)
    :missing => @sets_for(name) is none
  }

  // A name that exists gets its own records. It's never missing, and never gets a wildcard's.
  claim if @has(name) and not @delegates(name) {
    result is :exact(sets) and sets == @own_sets(name)
  }

  // Nor does a wildcard reach past a name that exists, to those below it.
  claim if result is :wildcard(sets) {
    any start in 1..=name.size {
      @nodes.get([wildcard_label] + name[start..]) is some(source)
        and sets == source
        and every closer in 0..start { not @has(name[closer..]) }
    }
  }

  if @delegation_for(name) is some(delegation) { return :delegated(delegation) }
  if @nodes.get(name) is some(sets) { return :exact(sets) }
  if @wildcard_for(name) is some(sets) { :wildcard(sets) } else { :missing }
}

// The delegation that's nearest to the apex hides everything at or below it, including others.
fn Zone.delegation_for(self, name: [Label]) -> Delegation? {
  for start in reverse 0..name.size - @apex.size {
    domain = name[start..]
    servers = @nodes.get(domain)?.first_where(set => set.kind == :ns) else continue
    return Delegation { domain, servers }
  }

  none
}

// Only the wildcard directly below the closest ancestor that exists can apply (RFC 4592).
fn Zone.wildcard_for(self, name: [Label]) -> [RecordSet]? {
  for start in 1..name.size + 1 {
    invariant every closer in 1..start { not @has(name[closer..]) }
    invariant @wildcard_sets(name) == @wildcard_sets(name[start - 1..])

    if @nodes.has(name[start..]) { return try @nodes.get([wildcard_label] + name[start..]) }
  }

  none
}

// A name's sets even if a delegation hides them, for the addresses that go with a referral.
pub fn Zone.glue(self, name: [Label]) -> [RecordSet] {
  from self

  @nodes.get(name) else []
}
