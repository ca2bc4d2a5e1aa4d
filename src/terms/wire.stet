// How a caller reads a message (RFC 1035, section 4.1), for the claims. Each function is told what
// to expect at a position. One whose name has `end` returns where that ends, or none if something
// else is there.
import ../name { Label }
import ../record { NamedSet, ShortString, Value }

pub spec fn labels_size(labels: [Label]) -> Int {
  claim result >= 0

  labels.sum(label => 1 + label.size)
}

// Names match in either case.
pub spec fn has_label(message: [u8], at: Int, label: Label) -> Bool {
  0 <= at
    and at + label.size < message.size
    and message[at] == label.size
    and every i, byte in label { message[at + 1 + i].lower_ascii() == byte.lower_ascii() }
}

pub spec fn has_labels(message: [u8], at: Int, labels: [Label]) -> Bool {
  every i, label in labels { has_label(message, at + labels_size(labels[..i]), label) }
}

// A name that's written in full.
pub spec fn full_name_end(message: [u8], at: Int, name: [Label]) -> Int? {
  root = at + labels_size(name)
  if has_labels(message, at, name) and appears_at(message, [0], root) { root + 1 } else { none }
}

// A name that may end in a pointer. That has to lead backward, and not into the header.
pub spec fn name_end(message: [u8], at: Int, name: [Label]) -> Int? {
  decreases (name.size, max(at, 0))

  if at < 0 or at >= message.size { return none }
  label = name.first() else return if message[at] == 0 { at + 1 } else { none }
  if has_label(message, at, label) { return name_end(message, at + 1 + label.size, name[1..]) }

  target = (try message.be16(at)) - 0xc000
  if 12 <= target < at and name_end(message, target, name) is not none { at + 2 } else { none }
}

pub spec fn bytes_end(message: [u8], at: Int, bytes: [u8]) -> Int? {
  if appears_at(message, bytes, at) { at + bytes.size } else { none }
}

spec fn be16(number: u16) -> [u8] { big_endian_bytes(number, 2) }
spec fn be32(number: u32) -> [u8] { big_endian_bytes(number, 4) }

pub spec fn strings_bytes(strings: [ShortString]) -> [u8] {
  strings.flat_map(string => [u8(string.size)] + string)
}

pub spec fn value_end(message: [u8], at: Int, value: Value) -> Int? {
  match value {
    :a(bits) => bytes_end(message, at, be32(bits))
    :aaaa(high, low) => bytes_end(message, at, big_endian_bytes(high, 8) + big_endian_bytes(low, 8))
    :ns(name) | :cname(name) | :ptr(name) => name_end(message, at, name)
    :mx(preference, host) => name_end(message, try bytes_end(message, at, be16(preference)), host)
    :srv(priority, weight, port, host) => {
      numbers = be16(priority) + be16(weight) + be16(port)
      full_name_end(message, try bytes_end(message, at, numbers), host)
    }
    :txt(strings) => bytes_end(message, at, strings_bytes(strings))
    :soa(soa) => {
      names_end = try name_end(message, try name_end(message, at, soa.primary), soa.mailbox)
      times = be32(soa.refresh) + be32(soa.retry) + be32(soa.expire) + be32(soa.negative_ttl)
      bytes_end(message, names_end, be32(soa.serial) + times)
    }
  }
}

// A value's size as it's sent, with any names in full.
pub spec fn full_size(value: Value) -> Int {
  claim result >= 0

  match value {
    :a(_) => 4
    :aaaa(_, _) => 8 + 8
    :ns(name) | :cname(name) | :ptr(name) => labels_size(name) + 1
    :mx(_, host) => 2 + labels_size(host) + 1
    :srv(_, _, _, host) => 3 * 2 + labels_size(host) + 1
    :txt(strings) => strings.sum(string => 1 + string.size)
    :soa(soa) => labels_size(soa.primary) + 1 + labels_size(soa.mailbox) + 1 + 5 * 4
  }
}

// What a record counts for, toward the limit on a set's size.
pub spec fn counted_size(value: Value) -> Int { 12 + full_size(value) }

// A record is its name, type, class and TTL, and then its value's length and the value.
pub spec fn record_end(message: [u8], at: Int, owner: [Label], ttl: u32, value: Value) -> Int? {
  fields = be16(value.kind().code) + be16(1) + be32(ttl)
  length_at = try bytes_end(message, try name_end(message, at, owner), fields)
  end = try value_end(message, length_at + 2, value)
  if (try message.be16(length_at)) == end - (length_at + 2) { end } else { none }
}

// The first `count` records of a set.
pub spec fn records_end(message: [u8], at: Int, named: NamedSet, count: Int) -> Int? {
  if count <= 0 { return at }
  value = try named.set.values.get(count - 1)
  record_end(
    message,
    try records_end(message, at, named, count - 1),
    named.owner,
    named.set.ttl,
    value,
  )
}

pub spec fn set_end(message: [u8], at: Int, named: NamedSet) -> Int? {
  records_end(message, at, named, named.set.values.size)
}

// `count` records, which have to be the first few of these sets, with no part of the next.
pub spec fn first_sets_end(message: [u8], at: Int, count: Int, sets: [NamedSet]) -> Int? {
  if count == 0 { return at }
  named = try sets.first()
  first_sets_end(message, try set_end(message, at, named), count - named.set.values.size, sets[1..])
}

// Whether `at..end` has `count` records, which are some of these sets, each of them whole.
pub spec fn has_some_sets(message: [u8], at: Int, end: Int, count: Int, sets: [NamedSet]) -> Bool {
  named = sets.last() else return count == 0 and at == end
  earlier = sets[..sets.size - 1]
  has_some_sets(message, at, end, count, earlier) or any start in at..=end {
    set_end(message, start, named) == end
      and has_some_sets(message, at, start, count - named.set.values.size, earlier)
  }
}
