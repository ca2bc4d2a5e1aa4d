// Replies to callers who ask for the server's ID, and how they compare with the others.
import ./catalog { Catalog }
import ./client { Outline, Response, edns_query, message, opt, option, outline, question }
import ./samples { address_lines, lan, name_server, send }
import ./transport { Transport }

const east: ServerId = copy "ns-east".bytes

fn letters(count: Int) -> ServerId { List.filled(count, u8('x')) }

fn sample() -> Catalog {
  lan(name_server + "lab NS s.lab\ns.lab A 10.0.0.2\nloop CNAME loop\n" + address_lines("pool", 80))
}

fn asking(name: Str, type_name: Str, size: u16 = 1232) -> List<u8> {
  edns_query(name, type_name, size, option(3))
}

test "a caller who asks gets the ID after its answer, over either transport" {
  bytes = send(sample(), asking("ns.lan", "A"), each(:udp, :tcp), east)
  expect bytes.size == 62 and bytes.ends_with(concat([[0, 11, 0, 3, 0, 7], "ns-east"]))
  expect client.decode(bytes).answers == ["ns.lan. 60 A 10.0.0.1"]
}

test "there's no ID unless the caller asks and the server has one" {
  expect outline(send(sample(), edns_query("ns.lan", "A", 1232), id: east))
    == Outline { size: 51, status: "NOERROR aa edns", answers: 1 }
  expect outline(send(sample(), client.query("ns.lan", "A"), id: east))
    == Outline { size: 40, status: "NOERROR aa", answers: 1 }
  expect outline(send(sample(), asking("ns.lan", "A")))
    == Outline { size: 51, status: "NOERROR aa edns", answers: 1 }
}

test "asking twice, with data or among other options, is the same as asking once" {
  options = option(10, "a cookie") + option(3, "abc") + option(3)
  expect send(sample(), edns_query("ns.lan", "A", 1232, options), id: east)
    == send(sample(), asking("ns.lan", "A"), id: east)
}

test "another option's data doesn't ask for the ID" {
  asked = edns_query("ns.lan", "A", 1232, option(10, [0, 3, 0, 0, 0, 3, 0, 0]))
  expect outline(send(sample(), asked, id: east))
    == Outline { size: 51, status: "NOERROR aa edns", answers: 1 }
}

test "negative answers, referrals and errors have the ID" {
  (name, type_name, size, status, answers) = each(
    ("nope.lan", "A", 93, "NXDOMAIN aa edns", 0),
    ("ns.lan", "MX", 88, "NOERROR aa edns", 0),
    ("x.lab.lan", "A", 81, "NOERROR edns", 0),
    ("loop.lan", "A", 62, "SERVFAIL aa edns", 1),
    ("example.org", "A", 51, "REFUSED edns", 0),
    ("lan", "AXFR", 43, "NOTIMP edns", 0),
  )
  expect outline(send(sample(), asking(name, type_name), each(:udp, :tcp), east))
    == Outline { size, status, answers, server_id: "ns-east" }
}

test "another operation gets the ID with its NOTIMP, even if it has no question" {
  asked = message(0x1000, [0, 0, 0, 1], opt(option(3)))
  expect outline(send(sample(), asked, id: east))
    == Outline { size: 34, status: "NOTIMP edns", server_id: "ns-east" }
}

test "a truncated reply has the ID, and so does the whole one over TCP" {
  asked = asking("pool.lan", "A")
  expect outline(send(sample(), asked, :udp, east))
    == Outline { size: 48, status: "NOERROR aa tc edns", server_id: "ns-east" }
  expect outline(send(sample(), asked, :tcp, east))
    == Outline { size: 1328, status: "NOERROR aa edns", answers: 80, server_id: "ns-east" }
}

test "a query that isn't understood gets no ID" {
  (record, size, status) = each(
    (opt(option(3), version: 1), 35, "BADVERS edns"),
    (opt(option(3, "abcd")[..6]), 23, "FORMERR edns"),
    (opt(option(3)) + [0], 23, "FORMERR edns"),
  )
  asked = message(0, [1, 0, 0, 1], question("ns.lan", "A") + record)
  expect outline(send(sample(), asked, each(:udp, :tcp), east)) == Outline { size, status }
}

test "the ID can fill a reply to its limit, and is left out if it needs one more byte" {
  (transport, stated, limit) = each(
    (Transport.udp, 0, 512),
    (Transport.udp, 1232, 1232),
    (Transport.udp, 65_535, 4096),
    (Transport.tcp, 512, 65_535),
  )

  // The reply has 34 bytes, some addresses and a TXT record, and then room for an ID of 100.
  count = limit / 64
  filling = `"" `.repeat(limit - 34 - count * 16 - 12 - (4 + 100))
  catalog = lan(address_lines("x", count) + "x TXT {filling}")
  asked = asking("x.lan", "ANY", u16(stated))
  expect outline(send(catalog, asked, transport, letters(100))) == Outline {
    size: limit,
    status: "NOERROR aa edns",
    answers: count + 1,
    server_id: "x".repeat(100),
  }

  expect send(catalog, asked, transport, letters(101)) == send(catalog, asked, transport)
}

test "the largest set is whole over TCP, even if that leaves no room for the ID" {
  name = "{"a".repeat(63)}.".repeat(3) + "b".repeat(57) + ".lan"
  catalog = lan("* TXT " + `"" `.repeat(65_000 - 12))
  expect outline(send(catalog, asking(name, "TXT"), :tcp, letters(255)))
    == Outline { size: 65_282, status: "NOERROR aa edns", answers: 1 }
}

type Count = Int where 1 <= it <= 40
type IdSize = Int where 1 <= it <= 255
type Extra = Int where 0 <= it <= 600

// These replies run out of room in an answer, in a referral's addresses and in optional addresses.
test "asking changes no code, flag or record, and gets the ID just if there's room" (
  counts: [Count; 2],
  id_size: IdSize,
  extra: Extra,
) {
  catalog = lan(
    "www CNAME a\n@ MX 1 a\n MX 2 b\nlab NS a.lab\n NS b.lab\n"
      + address_lines("a", counts[0])
      + address_lines("a.lab", counts[0])
      + address_lines("b", counts[1])
      + address_lines("b.lab", counts[1])
  )
  id = letters(id_size)
  size = u16(512 + extra)
  for (name, type_name) in [("www.lan", "A"), ("lab.lan", "A"), ("lan", "MX")] {
    for (transport, limit) in [(Transport.udp, size), (Transport.tcp, u16(65_535))] {
      plain = send(catalog, edns_query(name, type_name, size), transport)
      expect send(catalog, edns_query(name, type_name, size), transport, id) == plain

      bytes = send(catalog, asking(name, type_name, size), transport, id)
      server_id: Text? = if plain.size + 4 + id_size <= limit { "x".repeat(id_size) } else { none }
      expect bytes.size <= limit
      expect client.decode(bytes) == Response { ..client.decode(plain), server_id }
    }
  }
}

test "a damaged query gets the same answer whether or not the server has an ID" (
  changes: List<(u8, u8)>,
) {
  var asked = asking("ns.lan", "A")
  for (position, byte) in changes.first_items(3) {
    asked[3 + Int(position) % (asked.size - 3)] = byte
  }

  catalog = lan("ns A 10.0.0.1")
  response = client.decode(send(catalog, asked, id: east))
  expect Response { ..response, server_id: none } == client.decode(send(catalog, asked))
}
