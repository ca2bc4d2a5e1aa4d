// Compares the server with a slow model, which is written from RFC 1034 and RFC 4592, and searches
// a flat list of records whose names are text.
import ./client { Response }
import ./responder
import ./samples { ask, lan, send }

// With so few labels, generated names often overlap.
table Word | text: Str {
  a        | "a"
  b        | "b"
  star     | "*"
}

type Words = List<Word> where it.size <= 3
type Content = address(Bool) | text | alias(Words) | server(Words)
type Drafts = List<(Words, Content)> where it.size <= 12

data Line { owner: Text, type_name: Text, value: Text }

fn Line.text(self) -> Text { "{@owner} 60 {@type_name} {@value}" }

fn name_of(words: [Word]) -> Text { words.map(word => "{word.text}.").join("") + "lan." }

// Leaves out the drafts that a zone file isn't allowed to have, and repeats.
fn lines_of(drafts: Drafts) -> List<Line> {
  var lines: List<Line> = []
  for (words, content) in drafts {
    owner = name_of(words)
    line = match content {
      :address(is_first) => Line {
        owner,
        type_name: "A",
        value: if is_first { "1.1.1.1" } else { "2.2.2.2" },
      }
      :text => Line { owner, type_name: "TXT", value: "hi" }
      :alias(target) => Line { owner, type_name: "CNAME", value: name_of(target) }
      :server(host) => Line { owner, type_name: "NS", value: name_of(host) }
    }

    has_neighbor = owner == "lan." or lines.any(other => other.owner == owner)
    if content is :alias(_) and has_neighbor { continue }
    if content is :server(_) and owner.starts_with("*") { continue }
    if records(lines, owner, "CNAME").is_empty() { lines.push_unique(line) }
  }

  lines
}

fn records(lines: [Line], owner: Str, type_name: Str) -> List<Line> {
  lines.filter(line => line.owner == owner and line.type_name == type_name)
}

fn is_under(name: Str, domain: Str) -> Bool { ".{name}".ends_with(".{domain}") }

fn exists(lines: [Line], name: Str) -> Bool {
  name == "lan." or lines.any(line => is_under(line.owner, name))
}

// The name whose records answer for this one: itself, or a wildcard that may not exist.
fn source_of(lines: [Line], name: Str) -> Text {
  if exists(lines, name) { return name }
  parent = name[2..]
  if exists(lines, parent) { "*.{parent}" } else { source_of(lines, parent) }
}

// Leaves out the additional section. `visited` has the aliases that led here.
fn expected(lines: [Line], name: Str, type_name: Str, visited: [Text] = []) -> Response {
  if visited.has(name) { return Response { status: "SERVFAIL aa" } }

  cuts = lines.filter(
    line => line.type_name == "NS" and line.owner != "lan." and is_under(name, line.owner)
  )
  if cuts.min_by(line => line.owner.size) is some(cut) {
    return Response {
      status: if visited.is_empty() { "NOERROR" } else { "NOERROR aa" },
      authority: records(lines, cut.owner, "NS").map(line => line.text()),
    }
  }

  source = source_of(lines, name)
  if not exists(lines, source) { return samples.no_such_name() }

  wanted = records(lines, source, type_name).map(line => Line { ..line, owner: name }.text())
  if not wanted.is_empty() { return samples.found(wanted) }

  [alias] = records(lines, source, "CNAME") else return samples.no_data()
  rest = expected(lines, alias.value, type_name, visited + [name])
  Response { ..rest, answers: [Line { ..alias, owner: name }.text()] + rest.answers }
}

fn all_names(depth: Int) -> List<Text> {
  if depth == 0 { return ["lan."] }
  ["lan."]
    + all_names(depth - 1).flat_map(parent => ["a", "b", "*"].map(label => "{label}.{parent}"))
}

test "every short name gets the model's answer" (drafts: Drafts) {
  lines = lines_of(drafts)
  catalog = lan(lines.map(line => line.text()).join("\n"))
  for name in all_names(3) + ["c.lan.", "c.a.lan.", "a.a.a.a.lan."] {
    for type_name in ["A", "NS", "CNAME"] {
      response = ask(catalog, name, type_name)
      expect Response { ..response, additional: [] } == expected(lines, name, type_name)
    }
  }
}

type Count = Int where 1 <= it <= 40
type Extra = Int where 0 <= it <= 1500

// The reply's sets are an alias, the NS records, and then the addresses of each server.
test "a smaller size keeps whole sets in order, and says if any are missing" (
  has_alias: Bool,
  counts: [Count; 3],
  extra: Extra,
) {
  var sets: List<List<Text>> = [List.filled_by(3, i => "lab.lan. 60 NS n{i}.lab.lan.")]
  for i, count in counts {
    sets.push(List.filled_by(count, n => "n{i}.lab.lan. 60 A 10.0.0.{n}"))
  }

  if has_alias { sets.insert(0, ["www.lan. 60 CNAME lab.lan."]) }

  name = if has_alias { "www.lan" } else { "lab.lan" }
  catalog = lan(sets.flatten().join("\n"))
  bytes = send(catalog, client.edns_query(name, "A", u16(512 + extra)))
  response = client.decode(bytes)
  received = response.answers + response.authority + response.additional
  expect bytes.size <= 512 + extra
  expect List.filled_by(sets.size + 1, kept => sets[..kept].flatten()).has(received)
  expect response.status.contains("tc") == (received != sets.flatten())

  whole_size = send(catalog, client.edns_query(name, "A", 4096)).size
  expect response.status.contains("tc") == (whole_size > 512 + extra)
}

test "a damaged query gets a well-formed reply, or none" (changes: List<(u8, u8)>) {
  var datagram = client.edns_query("www.lan", "MX", 1232)
  for (position, byte) in changes.first_items(3) {
    datagram[2 + Int(position) % (datagram.size - 2)] = byte
  }

  match responder.respond(lan("* MX 1 mail\n A 10.0.0.1"), datagram) {
    some(bytes) => _ = client.decode(bytes)
    none => expect datagram[2] >= 0x80
  }
}
