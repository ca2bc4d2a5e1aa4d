fn labels(texts: [Str]) -> Name { texts.map(text => copy text.bytes) }

// Reads a value, with example.org as the origin.
fn value_of(kind: Kind, text: Str) -> Value {
  entries = tokens.entries(text)
  var fields = new(entries[0], labels(["example", "org"]))
  value = fields.value(kind)
  fields.finish()
  value
}

fn complaint(kind: Kind, text: Str) -> Text {
  _ = value_of(kind, text) catch e { return e.message }
  "none"
}

test "a name is relative unless it ends in a dot" {
  expect value_of(:ns, "WWW") == :ns(labels(["www", "example", "org"]))
  expect value_of(:ns, "a.B.") == :ns(labels(["a", "b"]))
  expect value_of(:ns, "@") == :ns(labels(["example", "org"]))
  expect value_of(:ns, ".") == :ns([])
  expect value_of(:ns, `a\.b.\067\.`) == :ns(labels(["a.b", "c.", "example", "org"]))
}

test "a label has 1 to 63 bytes, and a name at most 255 with its origin" {
  expect complaint(:ns, "a..b") == "`a..b` isn't a name"
  expect complaint(:ns, ".a") == "`.a` isn't a name"
  expect complaint(:ns, "a".repeat(64)).ends_with("isn't a name")

  three = "{"a".repeat(63)}.".repeat(3)
  expect complaint(:ns, three + "b".repeat(49)) == "none"
  expect complaint(:ns, three + "b".repeat(50)).ends_with("isn't short enough for a name")
}

test "a time is in seconds, or has units" {
  expect parse_seconds("0") == 0
  expect parse_seconds("2147483647") == 2_147_483_647
  expect parse_seconds("1W2d3h4m5s") == 788_645
  expect parse_seconds(each("2147483648", "99999999999999999999", "4000w", "1h5", "h", "1y"))
    is none
}

test "each kind of value is read" {
  host = labels(["host"])
  expect value_of(:a, "10.0.0.1") == :a(0x0a00_0001)
  expect value_of(:aaaa, "fd00::1") == :aaaa(0xfd00 << 48, 1)
  expect value_of(:cname, "host.") == :cname(host)
  expect value_of(:ptr, "host.") == :ptr(host)
  expect value_of(:mx, "65535 host.") == :mx(65_535, host)
  expect value_of(:srv, "1 2 3 host.") == :srv(1, 2, 3, host)
  expect value_of(:txt, `"A b" C\" ""`) == :txt([['A', ' ', 'b'], ['C', '"'], []])
  expect value_of(:soa, "host. . 4294967295 2 3 4 5m") == :soa(Box.of(Soa {
    primary: host,
    mailbox: [],
    serial: 4_294_967_295,
    refresh: 2,
    retry: 3,
    expire: 4,
    negative_ttl: 300,
  }))
}

test "a bad value is explained" {
  expect complaint(:a, "10.0.0.256") == "`10.0.0.256` isn't an IPv4 address"
  expect complaint(:a, "::1") == "`::1` isn't an IPv4 address"
  expect complaint(:aaaa, "10.0.0.1") == "`10.0.0.1` isn't an IPv6 address"
  expect complaint(:a, "10.0.0.1 10.0.0.2") == "`10.0.0.2` isn't expected here"
  expect complaint(:mx, "65536 mail") == "`65536` isn't a number from 0 to 65535"
  expect complaint(:mx, "10") == "a name is missing"
  expect complaint(:ns, `a\1`) == "`a\\1` isn't a name"
  expect complaint(:soa, ". . 1 2 3 4 soon") == "`soon` isn't a time from 0 to 2147483647 seconds"
  expect complaint(:ns, `"ns"`) == "a name can't be in quotes"
  expect complaint(:txt, `"\256"`) == "`\\256` isn't escaped properly"
  expect complaint(:txt, "a".repeat(256)) == "a string is over 255 bytes, so split it into several"
  expect complaint(:txt, "{"a".repeat(255)} ".repeat(256)) == "a record is over 65535 bytes"
}
