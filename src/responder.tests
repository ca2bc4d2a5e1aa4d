import ./client { Outline, message, opt, option, outline, question }
import ./samples { alias_lines, ask, lan, name_server, send }

// Fails the test unless both transports give the same reply.
fn reply_for(datagram: [u8]) -> List<u8>? {
  bytes = respond(lan(""), datagram, :udp, none)
  expect respond(lan(""), datagram, :tcp, none) == bytes
  bytes
}

fn format_error() -> List<u8> { message(0x8001, [0, 0, 0, 0], []) }

test "a reply repeats the id, the question's exact letters and the caller's flags" {
  asked = question("wWw.Example.ORG", "A")
  expect reply_for(message(0x0130, [1, 0, 0, 0], asked)) == message(0x8115, [1, 0, 0, 0], asked)
}

test "a response, or less than a header, gets no reply" {
  expect reply_for(message(0x8000, [1, 0, 0, 0], question("example.org", "A"))) is none
  expect reply_for(client.query("example.org", "A")[..each(0..12)]) is none
}

test "an update isn't implemented" {
  asked = question("example.org", "SOA")
  expect reply_for(message(0x2800, [1, 0, 0, 0], asked)) == message(0xa804, [1, 0, 0, 0], asked)
}

test "a query that's cut short or has bytes left over is a format error" {
  whole = client.query("example.org", "A")
  for size in 12..whole.size { expect reply_for(whole[..size]) == format_error() }
  expect reply_for(whole + [0]) == format_error()
}

test "a query needs exactly one question" {
  asked = question("example.org", "A")
  expect reply_for(message(0, [0, 0, 0, 0], [])) == format_error()
  expect reply_for(message(0, [2, 0, 0, 0], asked + asked)) == format_error()
}

test "a label can have 63 bytes, and a name 255" {
  three = "{"a".repeat(63)}.".repeat(3)
  expect reply_for(client.query(three + "b".repeat(61), "A")) != format_error()
  expect reply_for(client.query(three + "b".repeat(62), "A")) == format_error()
  expect reply_for(client.query("a".repeat(64), "A")) == format_error()
}

test "a question that points to itself is a format error" {
  expect reply_for(message(0, [1, 0, 0, 0], [0xc0, 12, 0, 1, 0, 1])) == format_error()
}

test "records that come with a query are ignored" {
  asked = question("example.org", "A")
  record: List<u8> = [1, 'x', 0xc0, 12, 0, 16, 0, 1, 0, 0, 0, 0, 0, 1, 0]
  expect reply_for(message(0, [1, 0, 1, 0], asked + record)) == message(0x8005, [1, 0, 0, 0], asked)
}

test "a zone transfer isn't implemented" {
  expect ask(lan(""), "lan", each("AXFR", "IXFR")).status == "NOTIMP"
}

test "transfers and groups of mail records get NOTIMP in any zone, unless the class is refused" {
  (asked, size, status) = each(
    (question("lan", "MAILA"), 21, "NOTIMP"),
    (question("lan", "MAILB"), 21, "NOTIMP"),
    (question("lan", "AXFR", class: 3), 21, "REFUSED"),
    (question("example.org", "AXFR"), 29, "NOTIMP"),
  )
  bytes = send(lan(name_server), message(0, [1, 0, 0, 0], asked), each(:udp, :tcp))
  expect outline(bytes) == Outline { size, status }
}

test "only the Internet class is served" {
  (class, status) = each((1, "NOERROR aa"), (255, "NOERROR aa"), (3, "REFUSED"))
  asked = message(0, [1, 0, 0, 0], question("lan", "SOA", u16(class)))
  expect client.decode(send(lan(""), asked)).status == status
}

test "an OPT record is answered with our own size, and none of the caller's options" {
  asked = question("example.org", "A")
  with_cookie = opt(option(10, [1, 2, 3, 4, 5, 6, 7, 8]), flags: 0xff00)
  expect reply_for(message(0, [1, 0, 0, 1], asked + with_cookie))
    == message(0x8005, [1, 0, 0, 1], asked + opt(size: 4096, flags: 0x8000))
}

test "a later version of EDNS is refused" {
  asked = message(0, [1, 0, 0, 1], question("lan", "SOA") + opt(size: 512, version: 1))
  expect client.decode(send(lan(""), asked)) == client.Response { status: "BADVERS edns" }
}

test "an update with EDNS gets NOTIMP, unless its version is refused" {
  (version, status) = each((0, "NOTIMP edns"), (1, "BADVERS edns"))
  update = message(0x2800, [1, 0, 0, 1], question("lan", "SOA") + opt(version: u8(version)))
  expect outline(send(lan(name_server), update, each(:udp, :tcp))) == Outline { size: 32, status }
}

test "a caller with EDNS gets an OPT record with its format error" {
  asked = question("lan", "SOA")
  datagram = each(
    message(0, [1, 0, 0, 2], asked + opt(size: 512) + opt(size: 512)),
    message(0, [1, 0, 0, 1], asked + [1, 'x'] + opt(size: 512)),
    message(0, [1, 1, 0, 0], asked + opt(size: 512)),
    message(0, [0, 0, 0, 1], opt(size: 512)),
    message(0, [2, 0, 0, 1], asked + asked + opt(size: 512)),
    message(0, [1, 0, 0, 1], question("a.".repeat(128), "A") + opt(size: 512)),
    message(0, [1, 0, 0, 1], asked + opt(size: 512, missing: 4)),
  )
  expect reply_for(datagram) == message(0x8001, [0, 0, 0, 1], opt(size: 4096))
}

test "an option that runs past the end of its OPT record is a format error" {
  cut_cookie = opt(option(10, [1, 2, 3, 4, 5, 6, 7, 8])[..5], size: 512)
  expect reply_for(message(0, [1, 0, 0, 1], question("lan", "SOA") + cut_cookie))
    == message(0x8001, [0, 0, 0, 1], opt(size: 4096))
}

test "a reply can fill the size that the caller gives, from 512 to 4096, but not exceed it" {
  (stated, limit) =
    each((0, 512), (512, 512), (513, 513), (1232, 1232), (4096, 4096), (65_535, 4096))
  asked = client.edns_query("lan", "TXT", u16(stated))

  // The reply is the query and one record, which has 12 bytes and then its empty strings.
  filling = `@ TXT ` + `"" `.repeat(limit - asked.size - 12)
  full = send(lan(filling), asked)
  expect full.size == limit and client.decode(full).status == "NOERROR aa edns"
  expect client.decode(send(lan(filling + `""`), asked))
    == client.Response { status: "NOERROR aa tc edns" }
}

// A record that a caller may send along with its query.
data OtherRecord { is_compressed: Bool, type_code: u16, value: Short }
type Short = List<u8> where it.size <= 20
type OtherRecords = List<OtherRecord> where it.size <= 3

fn OtherRecord.bytes(self) -> List<u8> {
  var bytes: List<u8> = if @is_compressed { [1, 'x', 0xc0, 12] } else { [0] }
  bytes.put_be16(if @type_code == 41 { 250 } else { @type_code })  // It isn't an OPT record.
  bytes.extend([0x10, 0, 0, 0, 0, 0])  // Its class is where an OPT record would say 4096.
  bytes.put_be16(u16(@value.size))
  bytes + @value
}

test "the caller's size is read from its OPT record, whatever records are around it" (
  before: OtherRecords,
  after: OtherRecords,
  size: u16?,
) {
  records = concat([
    before.flat_map(record => record.bytes()),
    if size is some(stated) { opt(size: stated) } else { List<u8>() },
    after.flat_map(record => record.bytes()),
  ])
  count = before.size + after.size + (if size is none { 0 } else { 1 })
  asked = message(0, [1, 0, 0, u16(count)], question("n1.lan", "A") + records)

  // Each alias takes 19 bytes at most, and the chain is too long for any reply.
  bytes = send(lan(alias_lines("n", 230, "end")), asked)
  limit = Int(size else 512).clamp(512, 4096)
  expect limit - 19 < bytes.size <= limit
  expect client.decode(bytes).status
    == if size is none { "NOERROR aa tc" } else { "NOERROR aa tc edns" }
}

type QuestionForm = plain | too_long | compressed
type QuestionForms = List<QuestionForm> where it.size <= 3
type Options = List<(u16, Short)> where it.size <= 3

// `short_option` leaves the record's own length right, and `short_record` doesn't.
type Flaw = short_option | short_record | extra_byte | missing_record | second_opt

fn QuestionForm.bytes(self) -> List<u8> {
  match self {
    :plain => question("lan", "SOA")
    :too_long => question("a.".repeat(128), "SOA")
    :compressed => [1, 'x', 0xc0, 12, 0, 6, 0, 1]
  }
}

// If `is_short`, the last option lacks its last byte, or is only one byte if there were none.
fn option_bytes(options: Options, is_short: Bool) -> List<u8> {
  var bytes = options.flat_map(((code, content)) => option(code, content))
  if is_short {
    if bytes.pop() is none { bytes.push(0) }
  }

  bytes
}

test "a query with EDNS is answered just if it's well formed, and always gets an OPT record" (
  forms: QuestionForms?,
  others: OtherRecords,
  options: Options,
  flaw: Flaw?,
  is_later_version: Bool,
) {
  questions = forms else [:plain]
  version: u8 = if is_later_version { 1 } else { 0 }
  var body = questions.flat_map(form => form.bytes()), count = others.size + 1
  body += others.flat_map(record => record.bytes())
  missing = if flaw is some(:short_record) { 1 } else { 0 }
  body += opt(option_bytes(options, flaw is some(:short_option)), 512, version, missing: missing)
  if flaw is some(:extra_byte) { body.push(0) }
  if flaw is some(:second_opt) { body += opt(size: 512, version: version) }
  if flaw is some(:second_opt | :missing_record) { count += 1 }

  bytes = send(lan(""), message(0, [u16(questions.size), 0, 0, u16(count)], body))
  expect client.decode(bytes).status
    == if is_later_version {
      "BADVERS edns"
    } else if questions is [:plain] and flaw is none {
      "NOERROR aa edns"
    } else {
      "FORMERR edns"
    }
}

test "a damaged query gets a well-formed reply, or none" (changes: List<(u8, u8)>) {
  var datagram = client.edns_query("www.lan", "MX", 1232)
  for (position, byte) in changes.first_items(3) {
    datagram[2 + Int(position) % (datagram.size - 2)] = byte
  }

  match respond(lan("* MX 1 mail\n A 10.0.0.1"), datagram, each(:udp, :tcp), none) {
    some(bytes) => _ = client.decode(bytes)
    none => expect datagram[2] >= 0x80
  }
}
