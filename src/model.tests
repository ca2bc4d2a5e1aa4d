// Compares the server with a slow model, which is written from RFC 1034, RFC 4592 and NOTES.md, and
// searches flat lists of records whose names are text.
import ./client { Response }
import ./samples { catalog_of, send, zone_text }

// With so few labels, generated names often overlap.
table Word | text: Str {
  a        | "a"
  b        | "b"
  star     | "*"
}

type Words = List<Word> where it.size <= 3

// A name is generated as some words below the origin of one of the zones.
data Place { zone: u8, words: Words }

type Content =
  | address(Bool)
  | long_address
  | text
  | alias(Place)
  | alias_elsewhere
  | server(Place)
  | mail(Place)
  | service(Place)
  | pointer(Place)

type Drafts = List<(Place, Content)> where it.size <= 24

data Line { owner: Text, type_name: Text, value: Text }
data File { origin: Text, lines: List<Line> }

fn Line.text(self) -> Text { "{@owner} 60 {@type_name} {@value}" }

fn texts(lines: [Line]) -> List<Text> { lines.map(line => line.text()) }

fn name_of(words: [Word], origin: Str) -> Text {
  words.map(word => "{word.text}.").join("") + origin
}

fn Place.file_number(self, files: [File]) -> Int { Int(@zone) % files.size }

fn Place.name(self, files: [File]) -> Text { name_of(@words, files[@file_number(files)].origin) }

fn line_of(files: [File], owner: Str, content: Content) -> Line {
  (type_name, value): (Text, Text) = match content {
    :address(is_first) => ("A", if is_first { "1.1.1.1" } else { "2.2.2.2" })
    :long_address => ("AAAA", "fd00::1")
    :text => ("TXT", "hi")
    :alias(target) => ("CNAME", target.name(files))
    :alias_elsewhere => ("CNAME", "example.org.")
    :server(host) => ("NS", host.name(files))
    :mail(host) => ("MX", "1 {host.name(files)}")
    :service(host) => ("SRV", "1 2 3 {host.name(files)}")
    :pointer(target) => ("PTR", target.name(files))
  }

  Line { owner, type_name, value }
}

// Leaves out the drafts that a zone file isn't allowed to have, and repeats.
fn files_of(origins: [Text], drafts: [(Place, Content)]) -> List<File> {
  var files = List<File>()
  for origin in origins {
    soa = Line { owner: origin, type_name: "SOA", value: "ns.{origin} admin.{origin} 1 2 3 4 5" }
    files.push_unique(File { origin, lines: [soa] })
  }

  for (place, content) in drafts {
    line = line_of(files, place.name(files), content)
    number = place.file_number(files)
    edit lines = files[number].lines
    if line.type_name == "CNAME" and lines.any(other => other.owner == line.owner) { continue }
    if line.type_name == "NS" and line.owner.starts_with("*") { continue }
    if records(lines, line.owner, "CNAME").is_empty() { lines.push_unique(line) }
  }

  files
}

fn records(lines: [Line], owner: Str, type_name: Str) -> List<Line> {
  lines.filter(line => line.owner == owner and (line.type_name == type_name or type_name == "ANY"))
}

fn is_under(name: Str, domain: Str) -> Bool { ".{name}".ends_with(".{domain}") }

fn parent_of(name: Str) -> Str { name.cut('.').1 else "" }

fn file_for(files: [File], name: Str) -> read File? {
  from files

  if name.is_empty() { return none }
  files.first_where(file => file.origin == name) else file_for(files, parent_of(name))
}

fn exists(files: [File], file: File, name: Str) -> Bool {
  file.lines.any(line => is_under(line.owner, name))
    or files.any(inner => is_under(inner.origin, name))
}

// The name whose records answer for this one: itself, or a wildcard that may not exist.
fn source_of(files: [File], file: File, name: Str) -> Text {
  if exists(files, file, name) { return name }
  parent = parent_of(name)
  if exists(files, file, parent) { "*.{parent}" } else { source_of(files, file, parent) }
}

fn records_for(files: [File], file: File, name: Str, type_name: Str) -> List<Line> {
  records(file.lines, source_of(files, file, name), type_name)
    .map(line => Line { ..line, owner: name })
}

// The largest of the file's delegated subdomains that the name is in.
fn cut_for(file: File, name: Str) -> Text? {
  cuts = file.lines.filter(
    line => line.type_name == "NS" and line.owner != file.origin and is_under(name, line.owner)
  )
  copy (try cuts.min_by(line => line.owner.size)).owner
}

// The addresses of the hosts that these records name, apart from any that are among them.
fn addresses(files: [File], lines: [Line]) -> List<Text> {
  var found = List<Line>()
  for line in lines {
    if line.type_name is not "NS" | "MX" | "SRV" { continue }
    host = line.value.words().last() else panic("a value isn't empty")
    file = file_for(files, host) else continue
    for type_name in ["A", "AAAA"] {
      if cut_for(file, host) is none {
        found += records_for(files, file, host, type_name)
      } else if line.type_name == "NS" {
        found += records(file.lines, host, type_name)
      }
    }
  }

  Set.of(texts(found.filter(line => not lines.has(line)))).keys()
}

fn negative(status: Str, file: File) -> Response {
  Response { status, authority: ["{file.origin} 5 SOA {file.lines[0].value}"] }
}

// `visited` has the aliases that led here.
fn expected(files: [File], name: Str, type_name: Str, visited: [Text] = []) -> Response {
  if visited.has(name) { return Response { status: "SERVFAIL aa" } }

  file = file_for(files, name)
    else return Response { status: if visited.is_empty() { "REFUSED" } else { "NOERROR aa" } }

  if type_name == "DS" and file_for(files, parent_of(name)) is some(parent) {
    if (cut_for(parent, name) else file.origin) == name { return negative("NOERROR aa", parent) }
  }

  if cut_for(file, name) is some(cut) {
    servers = records(file.lines, cut, "NS")
    return Response {
      status: if visited.is_empty() { "NOERROR" } else { "NOERROR aa" },
      authority: texts(servers),
      additional: addresses(files, servers),
    }
  }

  if not exists(files, file, source_of(files, file, name)) { return negative("NXDOMAIN aa", file) }

  wanted = records_for(files, file, name, type_name)
  if not wanted.is_empty() {
    // The records of a set stay together, in the order of the file.
    sets =
      wanted.sorted_by(line => wanted.find_where(first => first.type_name == line.type_name) else 0)
    return Response { ..samples.found(texts(sets)), additional: addresses(files, wanted) }
  }

  [alias] = records_for(files, file, name, "CNAME") else return negative("NOERROR aa", file)
  rest = expected(files, alias.value, type_name, visited + [name])
  Response { ..rest, answers: [alias.text()] + rest.answers }
}

const type_names = ["A", "AAAA", "NS", "CNAME", "SOA", "PTR", "MX", "TXT", "SRV", "DS", "ANY"]

// The additional section may be in any order, and nothing is too large for the size that's asked.
fn expect_model_answers(files: [File], names: [Text]) {
  catalog = catalog_of(files.map(file => {
    zone_text(file.origin.trim_suffix("."), texts(file.lines[1..]).join("\n"))
  }))

  for name in Set.of(names) {
    for type_name in type_names {
      bytes = send(catalog, client.edns_query(name, type_name, 4096))
      expect send(catalog, client.edns_query(name, type_name, 512), :tcp) == bytes

      var response = client.decode(bytes)
      var model = expected(files, name, type_name)
      response.additional.sort()
      model.additional.sort()
      model.status += " edns"
      expect (name, type_name, response) == (name, type_name, model)
    }
  }
}

fn all_names(origin: Str, depth: Int) -> List<Text> {
  if depth == 0 { return [origin] }
  [origin] + all_names(origin, depth - 1)
    .flat_map(parent => ["a", "b", "*"].map(label => "{label}.{parent}"))
}

test "every short name gets the model's answer" (drafts: Drafts) {
  names = all_names("lan.", 3) + ["c.lan.", "c.a.lan.", "a.a.a.a.lan."]
  expect_model_answers(files_of(["lan."], drafts), names)
}

type Origins = List<(Words, Bool)> where it.size <= 3

// The zones are loaded in any order. Some are inside others, and some are side by side.
test "several zones give the model's answers" (others: Origins, position: u8, drafts: Drafts) {
  var origins =
    others.map(((words, is_apart)) => name_of(words, if is_apart { "lab." } else { "lan." }))
  origins.insert(Int(position) % (origins.size + 1), "lan.")
  files = files_of(origins, drafts)

  owners = files.flat_map(file => file.lines.map(line => copy line.owner))
  names = owners.flat_map(owner => [owner, "a.{owner}", "c.{owner}", parent_of(owner)])
  expect_model_answers(files, names)
}
