import ./client { message, question }
import ./samples { ask, lan, send }

fn reply_for(datagram: [u8]) -> List<u8>? { respond(lan(""), datagram) }

fn format_error() -> List<u8> { message(0x8001, [0, 0, 0, 0], []) }

test "a reply repeats the id, the question's exact letters and the caller's flags" {
  asked = question("wWw.Example.ORG", "A")
  expect reply_for(message(0x0130, [1, 0, 0, 0], asked)) == message(0x8115, [1, 0, 0, 0], asked)
}

test "a response, or less than a header, gets no reply" {
  expect reply_for(message(0x8000, [1, 0, 0, 0], question("example.org", "A"))) is none
  expect reply_for(client.query("example.org", "A")[..each(0..12)]) is none
}

test "an update isn't implemented" {
  asked = question("example.org", "SOA")
  expect reply_for(message(0x2800, [1, 0, 0, 0], asked)) == message(0xa804, [1, 0, 0, 0], asked)
}

test "a query that's cut short or has bytes left over is a format error" {
  whole = client.query("example.org", "A")
  for size in 12..whole.size { expect reply_for(whole[..size]) == format_error() }
  expect reply_for(whole + [0]) == format_error()
}

test "a query needs exactly one question" {
  asked = question("example.org", "A")
  expect reply_for(message(0, [0, 0, 0, 0], [])) == format_error()
  expect reply_for(message(0, [2, 0, 0, 0], asked + asked)) == format_error()
}

test "a label can have 63 bytes, and a name 255" {
  three = "{"a".repeat(63)}.".repeat(3)
  expect reply_for(client.query(three + "b".repeat(61), "A")) != format_error()
  expect reply_for(client.query(three + "b".repeat(62), "A")) == format_error()
  expect reply_for(client.query("a".repeat(64), "A")) == format_error()
}

test "a question that points to itself is a format error" {
  expect reply_for(message(0, [1, 0, 0, 0], [0xc0, 12, 0, 1, 0, 1])) == format_error()
}

test "records that come with a query are ignored" {
  asked = question("example.org", "A")
  record: List<u8> = [1, 'x', 0xc0, 12, 0, 16, 0, 1, 0, 0, 0, 0, 0, 1, 0]
  expect reply_for(message(0, [1, 0, 1, 0], asked + record)) == message(0x8005, [1, 0, 0, 0], asked)
}

test "a zone transfer isn't implemented" {
  expect ask(lan(""), "lan", each("AXFR", "IXFR")).status == "NOTIMP"
}

test "only the Internet class is served" {
  (class, status) = each((1, "NOERROR aa"), (255, "NOERROR aa"), (3, "REFUSED"))
  asked = message(0, [1, 0, 0, 0], question("lan", "SOA", u16(class)))
  expect client.decode(send(lan(""), asked)).status == status
}
