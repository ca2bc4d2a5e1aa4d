// A DNS client for the tests. It's written from the RFCs, and shares no code with the server.
import addr
import cursor { Cursor }

pub const type_codes: Map<Text, u16> = Map.of_pairs([
  ("A", 1),
  ("NS", 2),
  ("CNAME", 5),
  ("SOA", 6),
  ("PTR", 12),
  ("MX", 15),
  ("TXT", 16),
  ("AAAA", 28),
  ("SRV", 33),
  ("DS", 43),
  ("IXFR", 251),
  ("AXFR", 252),
  ("MAILB", 253),
  ("MAILA", 254),
  ("ANY", 255),
])

const opt_start: [u8] = [0, 0, 41]  // the root's name, and the type OPT

// The id is always 0x1234. `counts` has the number of entries in each of the four sections.
pub fn message(flags: u16, counts: [u16], body: [u8]) -> List<u8> {
  var bytes: List<u8> = [0x12, 0x34]
  bytes.put_be16(flags)
  for count in counts { bytes.put_be16(count) }
  bytes + body
}

pub fn question(name: Str, type_name: Str, class: u16 = 1) -> List<u8> {
  var bytes = List<u8>()
  for label in name.split('.') {
    if label.is_empty() { continue }
    bytes.push(u8(label.size))
    bytes.extend(label)
  }

  bytes.push(0)
  bytes.put_be16(type_codes[type_name])
  bytes.put_be16(class)
  bytes
}

pub fn query(name: Str, type_name: Str) -> List<u8> {
  message(0, [1, 0, 0, 0], question(name, type_name))
}

pub fn option(code: u16, content: [u8] = []) -> List<u8> {
  concat([code.be_bytes(), u16(content.size).be_bytes(), content])
}

// An OPT record (RFC 6891, section 6.1.2). Its length counts `missing` bytes that aren't there.
pub fn opt(
  options: [u8] = [],
  size: u16 = 1232,
  version: u8 = 0,
  flags: u16 = 0,
  missing: Int = 0,
) -> List<u8> {
  length = u16(options.size + missing)
  concat([opt_start, size.be_bytes(), [0, version], flags.be_bytes(), length.be_bytes(), options])
}

pub fn edns_query(name: Str, type_name: Str, size: u16, options: [u8] = []) -> List<u8> {
  message(0, [1, 0, 0, 1], question(name, type_name) + opt(options, size))
}

// Over TCP, each message follows its length.
pub fn framed(bytes: [u8]) -> List<u8> { [u8(bytes.size / 256), u8(bytes.size % 256)] + bytes }

// Fails the test unless the stream is whole messages.
pub fn unframed(stream: [u8]) -> List<List<u8>> {
  var input = cursor.new(stream), messages = List<List<u8>>()
  while not input.is_at_end() { messages.push(copy input.bytes(input.be16())) }
  messages
}

const status_names: Map<Int, Text> = Map.of_pairs([
  (0, "NOERROR"),
  (1, "FORMERR"),
  (2, "SERVFAIL"),
  (3, "NXDOMAIN"),
  (4, "NOTIMP"),
  (5, "REFUSED"),
  (16, "BADVERS"),
])

// `status` has the flags too, as in "NOERROR aa tc edns". Each record is written as in a zone file.
pub data Response {
  status: Text,
  answers: List<Text> = [],
  authority: List<Text> = [],
  additional: List<Text> = [],
  server_id: Text? = none,
}

type Labels = List<List<u8>>

// Every ending of the names that have been read from a reply, if a pointer can reach it.
type Endings = Set<Labels>

// Fails the test unless the bytes are exactly one well-formed reply, with its names compressed.
pub fn decode(bytes: [u8]) -> Response {
  var input = cursor.new(bytes), seen = Endings()
  expect input.be16() == 0x1234
  flags = input.be16()
  expect flags & 0x80c0 == 0x8000  // It's a response, and doesn't offer recursion.
  counts = [input.be16(), input.be16(), input.be16(), input.be16()]
  for _ in 0..counts[0] {
    _ = read_name(bytes, edit input, edit seen)
    _ = input.be32()
  }

  var response = Response { status: "" }, high_code: Int? = none
  for _ in 0..counts[1] {
    response.answers.push(read_record(bytes, edit input, edit seen))
  }

  for _ in 0..counts[2] {
    response.authority.push(read_record(bytes, edit input, edit seen))
  }

  for _ in 0..counts[3] {
    if input.rest.starts_with(opt_start) {
      expect high_code is none
      _start_and_size = input.bytes(opt_start.size + 2)
      high_code = input.u8()
      _version_and_flags = input.bytes(3)
      response.server_id = read_server_id(input.bytes(input.be16()))
    } else {
      response.additional.push(read_record(bytes, edit input, edit seen))
    }
  }

  expect input.is_at_end()

  response.status = status_names[(high_code else 0) * 16 + (flags & 0xf)]
  if flags & 0x400 != 0 { response.status += " aa" }
  if flags & 0x200 != 0 { response.status += " tc" }
  if high_code is not none { response.status += " edns" }
  response
}

// A reply in brief, with its size in bytes and its number of answers.
pub data Outline { size: Int, status: Text, answers: Int = 0, server_id: Text? = none }

pub fn outline(bytes: [u8]) -> Outline {
  Response { status, answers, server_id, .. } = decode(bytes)
  Outline { size: bytes.size, status, answers: answers.size, server_id }
}

// Fails the test if there's any option but one NSID (RFC 5001).
fn read_server_id(options: [u8]) -> Text? {
  if options.is_empty() { return none }
  expect options == option(3, options[4..])
  options[4..].utf8_lossy()
}

fn read_record(bytes: [u8], edit input: Cursor, edit seen: Endings) -> Text {
  owner = read_name(bytes, edit input, edit seen)
  code = input.be16()
  type_name = type_codes.keys().filter(key => type_codes[key] == code)[0]
  expect input.be16() == 1
  ttl = input.be32()
  end = input.be16() + input.position()

  var words = [owner, "{ttl}", type_name].list()
  match type_name {
    "A" | "AAAA" =>
      words.push("{addr.from_bytes(input.bytes(end - input.position())) else panic("bad address")}")
    "TXT" => while input.position() < end { words.push(input.bytes(input.u8()).utf8_lossy()) }
    "MX" => words += ["{input.be16()}", read_name(bytes, edit input, edit seen)]
    "SRV" => {
      for _ in 0..3 { words.push("{input.be16()}") }
      words.push(read_name(bytes, edit input, edit seen, is_in_full: true))
    }
    "SOA" => {
      for _ in 0..2 { words.push(read_name(bytes, edit input, edit seen)) }
      for _ in 0..5 { words.push("{input.be32()}") }
    }
    else => words.push(read_name(bytes, edit input, edit seen))
  }

  expect input.position() == end
  words.join(" ")
}

// Fails the test unless the longest ending that has been seen is a pointer, or else `is_in_full`
// and there's no pointer.
fn read_name(
  bytes: [u8],
  edit input: Cursor,
  edit seen: Endings,
  is_in_full: Bool = false,
) -> Text {
  start = input.position()
  labels = read_labels(bytes, edit input)
  endings = List.filled_by(labels.size, i => copy labels[i..])
  spelled = endings.find_where(ending => seen.has(ending) and not is_in_full) else labels.size
  last_size = if spelled < labels.size { 2 } else { 1 }
  expect input.position() - start == labels[..spelled].sum(label => 1 + label.size) + last_size

  var offset = start
  for i, label in labels[..spelled] {
    if offset < 16_384 { _ = seen.add(endings[i]) }
    offset += 1 + label.size
  }

  labels.map(label => "{label.utf8_lossy()}.").join("")
}

fn read_labels(bytes: [u8], edit input: Cursor) -> Labels {
  size = input.u8()
  if size == 0 { return [] }
  if size >= 0xc0 {
    // Reading from just the earlier bytes rules out a pointer that leads forward or in a circle.
    offset = Int(size - 0xc0) * 256 + input.u8()
    earlier = bytes[..input.position() - 2]
    expect offset >= 12
    var target = cursor.new(earlier)
    _ = target.bytes(offset)
    return read_labels(earlier, edit target)
  }

  expect size <= 63
  [input.bytes(size).lower_ascii()] + read_labels(bytes, edit input)
}
