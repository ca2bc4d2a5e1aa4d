// The records that a zone can hold.
import ./name { Label, Name }

pub const internet_class: u16 = 1  // the class of every record

// A record's type, with its number in a message.
pub table Kind | code: u16 {
  a            | 1
  ns           | 2
  cname        | 5
  soa          | 6
  ptr          | 12
  mx           | 15
  txt          | 16
  aaaa         | 28
  srv          | 33
}

pub type Seconds = u32 where it <= 0x7fff_ffff  // RFC 2181, section 8
pub type ShortString = List<u8> where it.size <= 255
pub type Strings = List<ShortString> where it.size >= 1

pub data Soa {
  primary: Name,
  mailbox: Name,
  serial: u32,
  refresh: Seconds,
  retry: Seconds,
  expire: Seconds,
  negative_ttl: Seconds,  // how long a caller may remember that something is missing
}

pub type Value =
  | a(u32)
  | ns(Name)
  | cname(Name)
  | soa(Box<Soa>)
  | ptr(Name)
  | mx(preference: u16, host: Name)
  | txt(Strings)
  | aaaa(high: u64, low: u64)
  | srv(priority: u16, weight: u16, port: u16, host: Name)

pub data Record { owner: Name, ttl: Seconds, value: Value }

// All of one name's records of one kind. They're sent together or not at all.
pub type RecordSet {
  pub readonly kind: Kind,
  pub readonly ttl: Seconds,
  pub readonly values: List<Value>,
}
  claim @values.size > 0 and every value in @values { value.kind() == @kind }
  claim every i, value in @values { not @values[..i].has(value) }

pub fn RecordSet.new(ttl: Seconds, take value: Value) -> RecordSet {
  claim result.kind == (old value).kind() and result.ttl == ttl and result.values == [old value]

  RecordSet { kind: value.kind(), ttl, values: [value] }
}

// A repeated record counts once, and a set has the lowest of its TTLs (RFC 2181, section 5).
pub fn RecordSet.add(edit self, ttl: Seconds, value: Value) {
  proved require value.kind() == @kind
  claim @kind == old @kind and @ttl == min(old @ttl, ttl)
  claim @values == if (old @values).has(value) { old @values } else { old @values + [value] }

  @ttl = min(@ttl, ttl)
  @values.push_unique(value)
}

pub fn Value.kind(self) -> Kind {
  match self {
    :a(_) => :a
    :ns(_) => :ns
    :cname(_) => :cname
    :soa(_) => :soa
    :ptr(_) => :ptr
    :mx(_, _) => :mx
    :txt(_) => :txt
    :aaaa(_, _) => :aaaa
    :srv(_, _, _, _) => :srv
  }
}

// The host that a caller will want to connect to next.
pub fn Value.host(self) -> [Label]? {
  match self {
    :ns(host) | :mx(_, host) | :srv(_, _, _, host) => host
    :a(_) | :aaaa(_, _) | :cname(_) | :soa(_) | :ptr(_) | :txt(_) => none
  }
}

// A set, with the name that it's sent under.
pub data NamedSet { owner: [Label], set: read RecordSet }

pub spec fn record_count(sets: [NamedSet]) -> Int { sets.sum(named => named.set.values.size) }
