import ./client { message, question }

fn format_error() -> List<u8> { message(0x8001, [0, 0, 0, 0], []) }

test "a reply repeats the id, the question's exact letters and the caller's flags" {
  asked = question("wWw.Example.ORG", "A")
  expect respond(message(0x0130, [1, 0, 0, 0], asked)) == message(0x8115, [1, 0, 0, 0], asked)
}

test "a response, or less than a header, gets no reply" {
  expect respond(message(0x8000, [1, 0, 0, 0], question("example.org", "A"))) is none
  expect respond(client.query("example.org", "A")[..each(0..12)]) is none
}

test "an update isn't implemented" {
  asked = question("example.org", "SOA")
  expect respond(message(0x2800, [1, 0, 0, 0], asked)) == message(0xa804, [1, 0, 0, 0], asked)
}

test "a query that's cut short or has bytes left over is a format error" {
  whole = client.query("example.org", "A")
  for size in 12..whole.size { expect respond(whole[..size]) == format_error() }
  expect respond(whole + [0]) == format_error()
}

test "a query needs exactly one question" {
  asked = question("example.org", "A")
  expect respond(message(0, [0, 0, 0, 0], [])) == format_error()
  expect respond(message(0, [2, 0, 0, 0], asked + asked)) == format_error()
}

test "a label can have 63 bytes, and a name 255" {
  three = "{"a".repeat(63)}.".repeat(3)
  expect respond(client.query(three + "b".repeat(61), "A")) != format_error()
  expect respond(client.query(three + "b".repeat(62), "A")) == format_error()
  expect respond(client.query("a".repeat(64), "A")) == format_error()
}

test "a question that points to itself is a format error" {
  expect respond(message(0, [1, 0, 0, 0], [0xc0, 12, 0, 1, 0, 1])) == format_error()
}

test "records that come with a query are ignored" {
  asked = question("example.org", "A")
  record: List<u8> = [1, 'x', 0xc0, 12, 0, 16, 0, 1, 0, 0, 0, 0, 0, 1, 0]
  expect respond(message(0, [1, 0, 1, 0], asked + record)) == message(0x8005, [1, 0, 0, 0], asked)
}
