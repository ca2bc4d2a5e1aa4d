import codec
import ./client
import ./samples { address_lines, ask, catalog_of, found, lan, name_server, zone_text }

const head = "$ORIGIN example.org.\n@ 60 IN SOA ns admin 1 2 3 4 5\n"

// Shows each set that a name has, as its kind, its TTL and its number of records.
fn sets_at(text: Str, name: Str) -> List<Text> {
  zone = parse(text)
  labels: Name = name.split('.').map(label => copy label.bytes)
  :exact(sets) = zone.search(labels) else return ["missing"]
  sets.map(set => "{set.kind.name} {set.ttl} x{set.values.size}")
}

fn complaint(text: [u8]) -> Text {
  _ = parse(text) catch e { return "{e.line}: {e.message}" }
  "none"
}

test "an indented record belongs to the last name, even after the origin has changed" {
  text = head + "WWW A 10.0.0.1\n$origin lab\n  txt hello\nwww A 10.0.0.2"
  expect sets_at(text, "www.example.org") == ["a 60 x1", "txt 60 x1"]
  expect sets_at(text, "www.lab.example.org") == ["a 60 x1"]
}

test "the TTL and the class can be in either order, or left out" {
  middle = each("1m", "60 IN", "in 60", "IN", "")
  expect sets_at(head + "www {middle} A 10.0.0.1", "www.example.org") == ["a 60 x1"]
}

test "a record without a TTL takes $TTL's, or else the last one stated" {
  text = head + "www 7 A 10.0.0.1\n TXT a\n$TTL 8\n 9 AAAA ::1\n MX 1 www"
  expect sets_at(text, "www.example.org") == ["a 7 x1", "txt 7 x1", "aaaa 9 x1", "mx 8 x1"]
}

test "a set has each record once, and the lowest of their TTLs" {
  text = head + "www 9 A 10.0.0.1\nftp CNAME www\nwww 7 A 10.0.0.2\nwww 8 A 10.0.0.1\nftp CNAME WWW"
  expect sets_at(text, "www.example.org") == ["a 7 x2"]
  expect sets_at(text, "ftp.example.org") == ["cname 8 x1"]
}

test "a name exists if one below it does" {
  text = head + "a.b.c A 10.0.0.1"
  expect sets_at(text, each("b.c.example.org", "c.example.org")) == []
  expect sets_at(text, each("a.c.example.org", "z.a.b.c.example.org")) == ["missing"]
}

test complaint {
  "; nothing"                       => "1: a zone begins with its SOA record"
  "\nwww.org. 1 A 10.0.0.1"         => "2: a zone begins with its SOA record"
  "@ 1 SOA . . 1 2 3 4 5"           => "1: a relative name needs an $ORIGIN"
  " 1 SOA . . 1 2 3 4 5"            => "1: the first record needs a name, and no indent"
  "org. SOA . . 1 2 3 4 5"          => "1: the record needs a TTL, or a $TTL line above it"
  head + "$INCLUDE other"           => "3: `$INCLUDE` isn't a supported directive"
  head + "$TTL 1 2"                 => "3: `2` isn't expected here"
  head + "www"                      => "3: a record type is missing"
  head + "www TXT"                  => "3: a string is missing"
  head + "www CH A 10.0.0.1"        => "3: `CH` isn't a supported record type"
  head + "org. A 10.0.0.1"          => "3: the name is outside the zone"
  head + "xexample.org. TXT a"      => "3: the name is outside the zone"
  head + "a SOA . . 1 2 3 4 5"      => "3: a zone has only one SOA record"
  head + "@ CNAME www"              => "3: a name with a CNAME record can't have any other"
  head + "www CNAME a\nwww TXT a"   => "4: a name with a CNAME record can't have any other"
  head + "www CNAME a\nwww CNAME b" => "4: a name with a CNAME record can't have any other"
  head + "*.a NS ns"                => "3: a wildcard can't be delegated"
}

test "a carriage return doesn't hide a record, or end up in one" {
  line = each("x TXT a ; old\ry A 10.0.0.1\n", "x TXT a\ry A 10.0.0.1\n", "x TXT a\\\r\n")
  expect complaint(head + line).starts_with("3: ")
}

test "an escape puts a carriage return in a string" {
  catalog = lan(name_server + `t TXT "a\013b"`)
  bytes = samples.send(catalog, client.query("t.lan", "TXT"), each(:udp, :tcp))
  expect bytes.size == 39 and bytes.ends_with([0, 4, 3, 97, 13, 98])
  expect client.decode(bytes) == found(["t.lan. 60 TXT a\rb"])
}

fn unprintable(line: Int, escape: Str) -> Text {
  "{line}: a name has the byte {escape}, which isn't printable ASCII"
}

test "a pasted character in a name is a mistake, which gives its first byte" {
  (line, escape) = each(
    ("web\u{a0} A 10.0.0.5", `\194`),
    ("web\u{200b} A 10.0.0.5", `\226`),
    ("\u{feff}web A 10.0.0.5", `\239`),
    ("\u{0}web A 10.0.0.5", `\000`),
    ("my\u{2013}web A 10.0.0.5", `\226`),
    ("café A 10.0.0.5", `\195`),
    (`caf\é A 10.0.0.5`, `\195`),
    ("www CNAME café", `\195`),
    ("@ MX 10 café", `\195`),
    ("$ORIGIN café.lan.", `\195`),
    ("\u{feff}$ORIGIN lan.", `\239`),
    ("a..{"é".repeat(200)} A 10.0.0.5", `\195`),
  )
  expect complaint(zone_text("lan", name_server + line)) == unprintable(6, escape)
}

test "an escape still puts any byte in a name, and strings and comments may have any" {
  records = [`caf\195\169 A 10.0.0.5`, `my\ printer A 10.0.0.6`, `t TXT "café" é ; naïve`]
  catalog = catalog_of(["\u{feff}" + zone_text("lan", name_server + records.join("\n"))])
  (name, type_name, value, size) = each(
    ("café.lan", "A", "10.0.0.5", 43),
    ("my printer.lan", "A", "10.0.0.6", 48),
    ("t.lan", "TXT", "café é", 44),
  )
  expect ask(catalog, name, type_name) == found(["{name}. 60 {type_name} {value}"])
  expect samples.send(catalog, client.query(name, type_name)).size == size
}

// Every place where a name can be written, with % for one of its bytes.
table Place | text: Str {
  owner     | "a%b 1 SOA . . 1 2 3 4 5"
  origin    | "$ORIGIN a%b."
  primary   | "@ 1 SOA a%b . 1 2 3 4 5"
  mailbox   | "@ 1 SOA . a%b 1 2 3 4 5"
  ns        | "@ 1 SOA . . 1 2 3 4 5\n@ NS a%b"
  cname     | "@ 1 SOA . . 1 2 3 4 5\nx CNAME x.a%b."
  ptr       | "@ 1 SOA . . 1 2 3 4 5\nx PTR ( a%b )"
  mx        | "@ 1 SOA . . 1 2 3 4 5\nx MX 1 a%b.x"
  srv       | "@ 1 SOA . . 1 2 3 4 5\nx SRV 1 2 3 a%b"
}

// Gives the file's mistake, if it has one, when the place's byte is written this way.
fn complaint_at(place: Place, written: [u8]) -> Text {
  ending = if place is :origin { "\n@ 1 SOA . . 1 2 3 4 5" } else { "" }
  complaint("$ORIGIN lan.\n{place.text}{ending}".bytes.replace("%", written))
}

test "wherever a name is, a byte that isn't printable ASCII is only accepted as an escape" {
  place = each(Place.all)
  line = 2 + place.text.count("\n")
  for code in 0..256 {
    byte = u8(code)
    escape = `\` + code.zero_pad(3)
    expect complaint_at(place, escape) == "none"
    if byte.is_digit() or byte == '\n' { continue }

    escaped = complaint_at(place, ['\\', byte])
    if 32 <= code <= 126 {
      expect escaped == "none"
      continue
    }

    expect escaped.starts_with("{line}: ") and escaped.contains(escape)
    if byte != '\t' { expect complaint_at(place, [byte]) == escaped }  // A tab ends the name.
  }
}

const generic_form = "the `\\#` form of a value (RFC 3597) isn't supported"

test "a value in RFC 3597's form is a mistake" {
  line = each(`x TXT \# 4 03616263`, `x TXT ( \# 4 03616263 )`, `x CNAME \#`, `x A \# 4 0a000001`)
  expect complaint(zone_text("lan", name_server + line)) == "6: {generic_form}"
}

test "a value may have an escaped # in quotes, in a longer word or after its first word" {
  (written, strings) = each<(Str, List<Text>)>(
    (`"\#" 4 03616263`, ["#", "4", "03616263"]),
    (`a \# b`, ["a", "#", "b"]),
    (`\#4 b`, ["#4", "b"]),
    (`\035 4`, ["#", "4"]),
  )
  catalog = lan(name_server + `\# TXT ` + written)
  expect samples.send(catalog, client.query("#.lan", "TXT"))
    .ends_with(strings.flat_map(string => [u8(string.size)] + string.bytes))
  expect ask(catalog, "#.lan", "TXT") == found(["#.lan. 60 TXT {strings.join(" ")}"])
}

const too_large = "the name's records of this type come to over 65000 bytes"

test "a name can have 4,062 addresses, however often they're repeated, but not 4,063" {
  full = head + address_lines("big", 4062) + "big 9 A 10.1.0.0\nbig 60 TXT other\n"
  expect sets_at(full, "big.example.org") == ["a 9 x4062", "txt 60 x1"]
  expect complaint(full + "www A 10.0.0.1\nbig A 10.0.0.1\nbig A 10.0.0.2") == "4068: {too_large}"
}

// The strings of a TXT record that counts as this many bytes.
fn strings_counting(size: Int) -> Text {
  "{"x".repeat(99)} ".repeat((size - 12) / 100) + `"" `.repeat((size - 12) % 100)
}

test "a set can have exactly 65,000 bytes, in one record or in several, even if it's hidden" {
  owner = each("www", "*", "hidden.lab")
  start = head + "lab NS ns\n"
  expect complaint(start + "{owner} TXT {strings_counting(65_000)}") == "none"
  expect complaint(start + "{owner} TXT {strings_counting(65_001)}") == "4: {too_large}"

  first = start + "{owner} TXT {strings_counting(40_000)}\n"
  expect complaint(first + " TXT {strings_counting(25_000)}") == "none"
  expect complaint(first + " TXT (\n{strings_counting(25_001)} )") == "5: {too_large}"
}

test "a value that no message could hold is refused as such, before any other conflict" {
  owner = each("www", "outside.")
  expect complaint(head + "{owner} TXT {strings_counting(12 + 65_536)}")
    == "3: a record is over 65535 bytes"
  expect complaint(head + "www TXT {strings_counting(12 + 65_535)}") == "3: {too_large}"
}

test "a record counts as 12 bytes and its value, with its names in full" {
  // With four digits in place of the #, a host's name takes 82 bytes.
  host = "#.{"h".repeat(63)}"
  (record, size) = each(
    ("AAAA ::#", 28),
    ("NS {host}", 94),
    ("PTR {host}", 94),
    ("MX 1 {host}", 96),
    ("SRV 1 2 3 {host}", 100),
  )
  count = 65_000 / size + 1
  lines = List.filled_by(count, i => "www {record.replace("#", "{1000 + i}")}\n")
  expect complaint(head + lines.join("")) == "{2 + count}: {too_large}"
}

// A value as it's written in a file, and as a caller is shown it.
table Sample | type_name: Str | written: Str       | shown: Str {
  a          | "A"            | "10.0.0.1"         | "10.0.0.1"
  aaaa       | "AAAA"         | "FD00:0::1"        | "fd00::1"
  cname      | "CNAME"        | "@"                | "lan."
  mx         | "MX"           | "10 Mail"          | "10 mail.lan."
  ptr        | "PTR"          | `\104ost.example.` | "host.example."
  srv        | "SRV"          | "1 2 3 ."          | "1 2 3 "
  txt        | "TXT"          | `"a;(" b\"`        | `a;( b"`
}

// Each is a way to write a record whose TTL is 60.
type Layout = short | in_full | class_first | commented | split | after_blanks | windows
type Drafts = List<(Sample, Layout)> where it.size <= 8

fn entry_text(owner: Str, type_name: Str, value: Str, layout: Layout) -> Text {
  record = "{type_name} {value}"
  match layout {
    :short => "{owner} {record}\n"
    :in_full => "{owner}.lan. 60 IN {record}\n"
    :class_first => "{owner.upper_ascii()}\tin\t1m\t{record}\n"
    :commented => "; \"(\n{owner} {record};)\n"
    :split => "{owner} ( ; one\n\n{type_name}\n  {value})\n"
    :after_blanks => "\n \t\n{owner} {record} \n"
    :windows => "\r\n{owner} {record}\r\n"
  }
}

fn entries_text(prefix: Str, drafts: Drafts) -> Text {
  entries = List.filled_by(drafts.size, i => {
    (sample, layout) = drafts[i]
    entry_text("{prefix}{i}", sample.type_name, sample.written, layout)
  })

  entries.join("")
}

test "a record is served as it was written, in any layout" (drafts: Drafts) {
  catalog = lan(entries_text("n", drafts))
  for i, (sample, _) in drafts {
    expect ask(catalog, "n{i}.lan", "ANY")
      == found(["n{i}.lan. 60 {sample.type_name} {sample.shown}"])
  }
}

test "a value in RFC 3597's form is refused as such, for any type, data and layout" (
  before: Drafts,
  content: List<u8>,
  layout: Layout,
) {
  start = zone_text("lan", entries_text("m", before))
  for type_name in client.type_codes.keys() + ["TYPE16"] {
    for value in [`\#`, `\# ` + "{content.size} {codec.hex(content)}"] {
      expect complaint(start + entry_text("x", type_name, value, layout)).ends_with(generic_form)
    }
  }
}

table Fault   | text: Str {
  address     | "x A 10.0.0"
  number      | "x MX 65536 mail"
  time        | "x 1y A 10.0.0.1"
  name        | "x..y A 10.0.0.1"
  escape      | `x TXT \256`
  type_name   | "x LOC 1"
  directive   | "$INCLUDE other"
  too_few     | "x SRV 1 2 3"
  too_many    | "x NS a b"
  split       | "x (\n A\n 10.0.0 )"
  open_quote  | `x TXT "a`
  extra_close | "x TXT a )"
  outside     | "example.org. TXT a"
  second_soa  | "@ SOA . . 1 2 3 4 5"
  apex_alias  | "@ CNAME x"
  wildcard_ns | "* NS x"
}

test "a faulty entry among good ones is reported with its own line" (
  before: Drafts,
  fault: Fault,
  after: Drafts,
) {
  start = zone_text("lan", entries_text("m", before))
  reported = complaint("{start}{fault.text}\n{entries_text("n", after)}")
  expect reported.starts_with("{start.count("\n") + 1}: ")
}

type Damage = replace(u8) | insert(u8) | delete | cut_off

test "a damaged file is refused at or after the damage, or else gives well-formed replies" (
  before: Drafts,
  after: Drafts,
  damages: List<(u16, Damage)>,
) {
  start = zone_text("lan", entries_text("m", before))
  var rest = entries_text("n", after).into_bytes()
  for (position, damage) in damages.first_items(4) {
    if rest.is_empty() { break }
    at = Int(position) % rest.size
    match damage {
      :replace(byte) => rest[at] = byte
      :insert(byte) => rest.insert(at, byte)
      :delete => _ = rest.remove(at)
      :cut_off => rest.truncate(at)
    }
  }

  zone = parse(concat([start, rest])) catch mistake {
    expect 0 < mistake.line - start.count("\n") <= rest.count(byte => byte == '\n') + 1
    expect not mistake.message.is_empty()
    return
  }

  var catalog = catalog_of([])
  expect catalog.add(zone)

  // Damage can leave a valid file that says something else, but each reply still has to decode.
  for i in 0..after.size { _ = ask(catalog, "n{i}.lan", "ANY") }
}
