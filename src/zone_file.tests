const head = "$ORIGIN example.org.\n@ 60 IN SOA ns admin 1 2 3 4 5\n"

// Shows each set that a name has, as its kind, its TTL and its number of records.
fn sets_at(text: Str, name: Str) -> List<Text> {
  zone = parse(text)
  labels: Name = name.split('.').map(label => copy label.bytes)
  :exact(sets) = zone.search(labels) else return ["missing"]
  sets.map(set => "{set.kind.name} {set.ttl} x{set.values.size}")
}

fn complaint(text: Str) -> Text {
  _ = parse(text) catch e { return "{e.line}: {e.message}" }
  "none"
}

test "an indented record belongs to the last name, even after the origin has changed" {
  text = head + "WWW A 10.0.0.1\n$origin lab\n  txt hello\nwww A 10.0.0.2"
  expect sets_at(text, "www.example.org") == ["a 60 x1", "txt 60 x1"]
  expect sets_at(text, "www.lab.example.org") == ["a 60 x1"]
}

test "the TTL and the class can be in either order, or left out" {
  middle = each("1m", "60 IN", "in 60", "IN", "")
  expect sets_at(head + "www {middle} A 10.0.0.1", "www.example.org") == ["a 60 x1"]
}

test "a record without a TTL takes $TTL's, or else the last one stated" {
  text = head + "www 7 A 10.0.0.1\n TXT a\n$TTL 8\n 9 AAAA ::1\n MX 1 www"
  expect sets_at(text, "www.example.org") == ["a 7 x1", "txt 7 x1", "aaaa 9 x1", "mx 8 x1"]
}

test "a set has each record once, and the lowest of their TTLs" {
  text = head + "www 9 A 10.0.0.1\nftp CNAME www\nwww 7 A 10.0.0.2\nwww 8 A 10.0.0.1\nftp CNAME WWW"
  expect sets_at(text, "www.example.org") == ["a 7 x2"]
  expect sets_at(text, "ftp.example.org") == ["cname 8 x1"]
}

test "a name exists if one below it does" {
  text = head + "a.b.c A 10.0.0.1"
  expect sets_at(text, each("b.c.example.org", "c.example.org")) == []
  expect sets_at(text, each("a.c.example.org", "z.a.b.c.example.org")) == ["missing"]
}

test complaint {
  "; nothing"                       => "1: a zone begins with its SOA record"
  "\nwww.org. 1 A 10.0.0.1"         => "2: a zone begins with its SOA record"
  "@ 1 SOA . . 1 2 3 4 5"           => "1: a relative name needs an $ORIGIN"
  " 1 SOA . . 1 2 3 4 5"            => "1: the first record needs a name, and no indent"
  "org. SOA . . 1 2 3 4 5"          => "1: the record needs a TTL, or a $TTL line above it"
  head + "$INCLUDE other"           => "3: `$INCLUDE` isn't a supported directive"
  head + "$TTL 1 2"                 => "3: `2` isn't expected here"
  head + "www"                      => "3: a record type is missing"
  head + "www TXT"                  => "3: a string is missing"
  head + "www CH A 10.0.0.1"        => "3: `CH` isn't a supported record type"
  head + "org. A 10.0.0.1"          => "3: the name is outside the zone"
  head + "xexample.org. TXT a"      => "3: the name is outside the zone"
  head + "a SOA . . 1 2 3 4 5"      => "3: a zone has only one SOA record"
  head + "@ CNAME www"              => "3: a name with a CNAME record can't have any other"
  head + "www CNAME a\nwww TXT a"   => "4: a name with a CNAME record can't have any other"
  head + "www CNAME a\nwww CNAME b" => "4: a name with a CNAME record can't have any other"
  head + "*.a NS ns"                => "3: a wildcard can't be delegated"
}
