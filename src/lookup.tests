import ./client { Response }
import ./samples {
  address_lines, alias_lines, ask, catalog_of, found, lan, name_server, no_data, no_such_name,
  zone_text,
}

test "each kind of record reaches the caller as it was written" {
  (type_name, value) = each(
    ("A", "10.0.0.1"),
    ("AAAA", "fd00::1:2"),
    ("NS", "ns.example."),
    ("PTR", "host.example."),
    ("MX", "10 mail.example."),
    ("TXT", "Two strings"),
    ("SRV", "1 2 5060 sip.example."),
  )
  expect ask(lan("@ 70000 {type_name} {value}"), "lan", type_name)
    == found(["lan. 70000 {type_name} {value}"])
}

test "a query gets all the records of its type, or of every type for ANY" {
  catalog = lan("www A 10.0.0.1\n TXT hi\n A 10.0.0.2")
  addresses: List<Text> = ["www.lan. 60 A 10.0.0.1", "www.lan. 60 A 10.0.0.2"]
  expect ask(catalog, "www.lan", "A") == found(addresses)
  expect ask(catalog, "www.lan", "ANY") == found(addresses + ["www.lan. 60 TXT hi"])
  expect ask(catalog, "lan", "SOA") == found(["lan. 60 SOA ns.lan. admin.lan. 1 2 3 4 5"])
}

test "a name that exists without the type is not reported as nonexistent" {
  catalog = lan("a.b A 10.0.0.1")
  expect ask(catalog, each("a.b.lan", "A.B.Lan", "b.lan", "lan"), "AAAA") == no_data()
  expect ask(catalog, "b.lan", "ANY") == no_data()
  expect ask(catalog, each("a.lan", "c.b.lan", "c.a.b.lan"), "A") == no_such_name()
}

test "the closest zone answers, and a name outside them all is refused" {
  catalog = catalog_of([zone_text("lan", "x.lab A 10.0.0.1"), zone_text("lab.lan", "x A 10.0.0.2")])
  expect ask(catalog, "x.lab.lan", "A") == found(["x.lab.lan. 60 A 10.0.0.2"])
  expect ask(catalog, each("example.org", "wlan", "lan.org", "."), "A")
    == Response { status: "REFUSED" }
}

test "a wildcard answers for missing names at any depth, under the name that was asked for" {
  catalog = lan("* A 10.0.0.9")
  name = each("x.lan", "x.y.lan", "*.lan", "*.y.lan")
  expect ask(catalog, name, "A") == found(["{name}. 60 A 10.0.0.9"])
  expect ask(catalog, name, "TXT") == no_data()
}

test "a wildcard doesn't override a name that exists, or reach below one" {
  catalog = lan("* A 10.0.0.9\nnote TXT hi\nhost.floor A 10.0.0.1")
  expect ask(catalog, each("note.lan", "floor.lan", "lan"), "A") == no_data()
  expect ask(catalog, each("x.note.lan", "x.floor.lan", "x.*.lan"), "A") == no_such_name()
}

test "a star is a wildcard only as a whole first label" {
  catalog = lan("a*.one A 10.0.0.1\nsub.*.two A 10.0.0.2")
  expect ask(catalog, "ab.one.lan", "A") == no_such_name()
  expect ask(catalog, "sub.*.two.lan", "A") == found(["sub.*.two.lan. 60 A 10.0.0.2"])

  // The name *.two exists, so it's a wildcard that has no records.
  expect ask(catalog, "sub.x.two.lan", "A") == no_data()
}

test "aliases are followed, through wildcards and into other zones" {
  catalog = catalog_of([
    zone_text("lan", "www CNAME x.any\n*.any CNAME host.lab."),
    zone_text("lab", "host A 10.0.0.1"),
  ])
  expect ask(catalog, "www.lan", "A") == found([
    "www.lan. 60 CNAME x.any.lan.",
    "x.any.lan. 60 CNAME host.lab.",
    "host.lab. 60 A 10.0.0.1",
  ])
}

test "an alias isn't followed if it's what was asked for, or leads out of our zones" {
  catalog = lan("www CNAME out\nout CNAME example.org.")
  expect ask(catalog, "www.lan", each("CNAME", "ANY")) == found(["www.lan. 60 CNAME out.lan."])
  expect ask(catalog, "out.lan", "A") == found(["out.lan. 60 CNAME example.org."])
}

test "a negative answer after an alias is about its target, and has the SOA of the target's zone" {
  catalog = catalog_of([
    zone_text("lab", "a CNAME host.lan.\nb CNAME gone.lan."),
    zone_text("lan", "host TXT hi"),
  ])
  expect ask(catalog, "a.lab", "A")
    == Response { ..no_data(), answers: ["a.lab. 60 CNAME host.lan."] }
  expect ask(catalog, "b.lab", "A")
    == Response { ..no_such_name(), answers: ["b.lab. 60 CNAME gone.lan."] }
}

test "an alias to a missing name isn't reported as nonexistent when it doesn't fit" {
  alias = "{"a".repeat(60)}.".repeat(4) + "lan"
  target = "{"b".repeat(60)}.".repeat(4) + "lan"
  expect ask(lan("{alias}. CNAME {target}."), alias, "A") == Response { status: "NOERROR aa tc" }
}

test "a loop of aliases is a server failure, which shows each once" {
  expect ask(lan("a CNAME b\n* CNAME c\nc CNAME b"), "a.lan", "A") == Response {
    status: "SERVFAIL aa",
    answers: ["a.lan. 60 CNAME b.lan.", "b.lan. 60 CNAME c.lan.", "c.lan. 60 CNAME b.lan."],
  }
}

test "a long chain of aliases is followed to its end, or else truncated" {
  catalog = lan(alias_lines("n", 400, "n401") + "n401 A 10.0.0.1")
  short = client.decode(samples.send(catalog, client.edns_query("n201.lan", "A", 4096)))
  expect short.status == "NOERROR aa edns" and short.answers.last() == "n401.lan. 60 A 10.0.0.1"
  long = client.decode(samples.send(catalog, client.edns_query("n1.lan", "A", 4096)))
  expect long.status == "NOERROR aa tc edns"
}

const delegating = """
  @ NS ns
  * A 10.0.0.9
  lab NS ns.lab
  lab NS ns.example.
  lab TXT hidden
  ns.lab A 10.0.1.1
  ns.lab AAAA fd00::1
  *.lab A 10.0.1.9
  deep.lab NS ns.deep.lab
  www CNAME www.lab
  """

fn lab_referral() -> Response {
  Response {
    status: "NOERROR",
    authority: ["lab.lan. 60 NS ns.lab.lan.", "lab.lan. 60 NS ns.example."],
    additional: ["ns.lab.lan. 60 A 10.0.1.1", "ns.lab.lan. 60 AAAA fd00::1"],
  }
}

test "every query at or below a delegation is referred onward, whatever records are there" {
  name = each("lab.lan", "ns.lab.lan", "x.lab.lan", "x.deep.lab.lan")
  expect ask(lan(delegating), name, each("A", "NS", "TXT", "ANY")) == lab_referral()
}

test "an alias into a delegated subdomain comes with the referral" {
  expect ask(lan(delegating), "www.lan", "A") == Response {
    ..lab_referral(),
    status: "NOERROR aa",
    answers: ["www.lan. 60 CNAME www.lab.lan."],
  }
}

test "a referral is truncated if the addresses that it needs don't fit" {
  expect ask(lan(address_lines("ns.lab", 31) + "lab NS ns.lab"), "lab.lan", "A")
    == Response { status: "NOERROR tc", authority: ["lab.lan. 60 NS ns.lab.lan."] }
}

test "the names that lead down to an inner zone exist, whichever zone was loaded first" {
  var zones = [zone_text("lan", "* A 10.0.0.9"), zone_text("lab.east.lan", "")]
  if each(false, true) { zones.reverse() }
  expect ask(catalog_of(zones), "east.lan", "A") == no_data()
}

test "a delegated subdomain that we serve too is answered from its own zone" {
  catalog = catalog_of([zone_text("lan", delegating), zone_text("lab.lan", "www A 10.0.1.2")])
  expect ask(catalog, "www.lan", "A")
    == found(["www.lan. 60 CNAME www.lab.lan.", "www.lab.lan. 60 A 10.0.1.2"])
}

test "the parent says that a subdomain has no DS records" {
  catalog = catalog_of([zone_text("lan", delegating), zone_text("own.lan", "")])
  expect ask(catalog, each("lab.lan", "own.lan", "lan"), "DS") == no_data()
  expect ask(catalog, "deep.lab.lan", "DS") == lab_referral()
}

test "the addresses of the hosts in an answer come with it, once each" {
  catalog = lan("@ NS host\n MX 1 host\n MX 2 host\n SRV 1 1 1 host\nhost A 10.0.0.1\n AAAA ::1")
  expect ask(catalog, "lan", each("NS", "MX", "SRV", "ANY")).additional
    == ["host.lan. 60 A 10.0.0.1", "host.lan. 60 AAAA ::1"]
  expect ask(lan("@ A 10.0.0.1\n MX 1 @"), "lan", "ANY").additional == []
}

test "an address below a delegation is only given out for a name server" {
  catalog = lan(delegating + "\n@ MX 1 ns.lab\nshop NS ns.lab")
  expect ask(catalog, "lan", "MX").additional == []
  expect ask(catalog, "shop.lan", "A").additional == lab_referral().additional
}

test "a name server's address is given out even if it's a mail host too" {
  records = each("@ MX 1 ns.lab\n NS ns.lab", "@ NS ns.lab\n MX 1 ns.lab")
  catalog = lan("{records}\nlab NS ns.lab\nns.lab A 10.0.1.1")
  expect ask(catalog, "lan", "ANY").additional == ["ns.lab.lan. 60 A 10.0.1.1"]
}

test "optional addresses that don't fit are left out whole, and the reply isn't truncated" {
  many = address_lines("big", 31)
  catalog = lan(many + "small A 10.0.0.1\n@ MX 1 big\n MX 2 small\nlab NS big\n NS small")
  (name, status) = each(("lan", "NOERROR aa"), ("lab.lan", "NOERROR"))
  response = ask(catalog, name, "MX")
  expect response.status == status and response.additional == ["small.lan. 60 A 10.0.0.1"]
}

test "a DS query doesn't follow a parent's alias that an inner zone hides" {
  catalog = catalog_of([zone_text("lan", "own CNAME gone"), zone_text("own.lan", "")])
  expect ask(catalog, "own.lan", "DS") == no_data()
}

test "the root zone answers for names outside the others, and for their DS records" {
  root = "$ORIGIN .\n$TTL 60\n@ SOA ns.lan. admin.lan. 1 2 3 4 60\n* A 10.0.0.9"
  catalog = catalog_of([zone_text("lan", name_server), root])

  // The client shows the root's name as nothing.
  root_soa = " 60 SOA ns.lan. admin.lan. 1 2 3 4 60"
  (name, type_name, size, response) = each(
    ("example.org", "A", 45, found(["example.org. 60 A 10.0.0.9"])),
    ("nope.lan", "A", 71, no_such_name()),
    ("lan", "DS", 65, Response { status: "NOERROR aa", authority: [root_soa] }),
  )
  bytes = samples.send(catalog, client.query(name, type_name), each(:udp, :tcp))
  expect bytes.size == size and client.decode(bytes) == response
}
