// The records that a zone can hold.
import ./name { Label, Name, max_name_size, wire_size }
import ./terms/wire { counted_size }

pub const internet_class: u16 = 1  // the class of every record

// A record's type, with its number in a message.
pub table Kind | code: u16 {
  a            | 1
  ns           | 2
  cname        | 5
  soa          | 6
  ptr          | 12
  mx           | 15
  txt          | 16
  aaaa         | 28
  srv          | 33
}

pub type Seconds = u32 where it <= 0x7fff_ffff  // RFC 2181, section 8
pub type ShortString = List<u8> where it.size <= 255
pub type Strings = List<ShortString> where it.size >= 1

pub data Soa {
  primary: Name,
  mailbox: Name,
  serial: u32,
  refresh: Seconds,
  retry: Seconds,
  expire: Seconds,
  negative_ttl: Seconds,  // how long a caller may remember that something is missing
}

pub spec fn Soa.has_valid_names(self) -> Bool {
  wire_size(@primary) <= max_name_size and wire_size(@mailbox) <= max_name_size
}

pub type Value =
  | a(u32)
  | ns(Name)
  | cname(Name)
  | soa(Box<Soa>)
  | ptr(Name)
  | mx(preference: u16, host: Name)
  | txt(Strings)
  | aaaa(high: u64, low: u64)
  | srv(priority: u16, weight: u16, port: u16, host: Name)

pub data Record { owner: Name, ttl: Seconds, value: Value }

// A set of this size fits in a TCP reply, along with a header, any question and an OPT record.
pub const max_set_size = 65_000

type SetSize = u16 where it <= max_set_size

// All of one name's records of one kind. They're sent together or not at all.
pub type RecordSet {
  pub readonly kind: Kind,
  pub readonly ttl: Seconds,
  pub readonly values: List<Value>,
  pub readonly size: SetSize,
}
  claim @size == @values.sum(value => counted_size(value)) and @size <= 65_000
  claim @values.size > 0 and every value in @values { value.kind() == @kind }
  claim every i, value in @values { not @values[..i].has(value) }

pub fn RecordSet.new(ttl: Seconds, take value: Value) -> RecordSet {
  proved require counted_size(value) <= max_set_size
  claim result.kind == (old value).kind() and result.ttl == ttl and result.values == [old value]

  RecordSet { kind: value.kind(), ttl, size: u16(value.record_size()), values: [value] }
}

// A repeated record counts once, and a set has the lowest of its TTLs (RFC 2181, section 5).
pub fn RecordSet.add(edit self, ttl: Seconds, value: Value) {
  proved require value.kind() == @kind
  proved require @values.has(value) or @size + counted_size(value) <= max_set_size
  claim @kind == old @kind and @ttl == min(old @ttl, ttl)
  claim @values == if (old @values).has(value) { old @values } else { old @values + [value] }

  @ttl = min(@ttl, ttl)
  if @values.has(value) { return }
  @values.push(value)
  @size += u16(value.record_size())
}

pub fn Value.kind(self) -> Kind {
  match self {
    :a(_) => :a
    :ns(_) => :ns
    :cname(_) => :cname
    :soa(_) => :soa
    :ptr(_) => :ptr
    :mx(_, _) => :mx
    :txt(_) => :txt
    :aaaa(_, _) => :aaaa
    :srv(_, _, _, _) => :srv
  }
}

// The most that a record takes in a reply, if its owner's name is a pointer.
pub fn Value.record_size(self) -> Int {
  claim result == counted_size(self)

  value_size = match self {
    :a(_) => 4
    :aaaa(_, _) => 16
    :ns(name) | :cname(name) | :ptr(name) => wire_size(name)
    :mx(_, host) => 2 + wire_size(host)
    :srv(_, _, _, host) => 6 + wire_size(host)
    :txt(strings) => strings.sum(string => string.size + 1)
    :soa(soa) => wire_size(soa.primary) + wire_size(soa.mailbox) + 20
  }

  12 + value_size
}

// The host that a caller will want to connect to next.
pub fn Value.host(self) -> [Label]? {
  match self {
    :ns(host) | :mx(_, host) | :srv(_, _, _, host) => host
    :a(_) | :aaaa(_, _) | :cname(_) | :soa(_) | :ptr(_) | :txt(_) => none
  }
}

// A set, with the name that it's sent under.
pub data NamedSet { owner: [Label], set: read RecordSet }

pub spec fn record_count(sets: [NamedSet]) -> Int { sets.sum(named => named.set.values.size) }
