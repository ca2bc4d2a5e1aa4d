// A DNS client for the tests. It's written from the RFCs, and shares no code with the server.

pub const type_codes: Map<Text, u16> = Map.of_pairs([
  ("A", 1),
  ("NS", 2),
  ("CNAME", 5),
  ("SOA", 6),
  ("PTR", 12),
  ("MX", 15),
  ("TXT", 16),
  ("AAAA", 28),
  ("SRV", 33),
  ("DS", 43),
  ("IXFR", 251),
  ("AXFR", 252),
  ("ANY", 255),
])

// The id is always 0x1234. `counts` has the number of entries in each of the four sections.
pub fn message(flags: u16, counts: [u16], body: [u8]) -> List<u8> {
  var bytes: List<u8> = [0x12, 0x34]
  bytes.put_be16(flags)
  for count in counts { bytes.put_be16(count) }
  bytes + body
}

pub fn question(name: Str, type_name: Str, class: u16 = 1) -> List<u8> {
  var bytes = List<u8>()
  for label in name.split('.') {
    if label.is_empty() { continue }
    bytes.push(u8(label.size))
    bytes.extend(label)
  }

  bytes.push(0)
  bytes.put_be16(type_codes[type_name])
  bytes.put_be16(class)
  bytes
}

pub fn query(name: Str, type_name: Str) -> List<u8> {
  message(0, [1, 0, 0, 0], question(name, type_name))
}
