// Builds zones for the tests, and asks about them as a caller would.
import ./catalog { Catalog }
import ./client { Response }
import ./responder
import ./server_id { ServerId }
import ./transport { Transport }
import ./zone_file

// The SOA of the zone "lan", as it comes with a negative answer.
pub const lan_soa = "lan. 5 SOA ns.lan. admin.lan. 1 2 3 4 5"

// A zone's file, whose records begin on line 4.
pub fn zone_text(origin: Str, records: Str) -> Text {
  "$ORIGIN {origin}.\n$TTL 60\n@ SOA ns admin 1 2 3 4 5\n{records}"
}

// Two lines that give a zone its name server. If they come first, the next record is on line 6.
pub const name_server = "@ NS ns\nns A 10.0.0.1\n"

// Lines that give the name this many different addresses.
pub fn address_lines(owner: Str, count: Int) -> Text {
  List.filled_by(count, i => "{owner} A 10.1.{i / 256}.{i % 256}\n").join("")
}

// Lines that lead from `prefix`1 through this many aliases to `end`.
pub fn alias_lines(prefix: Str, count: Int, end: Str) -> Text {
  List.filled_by(count - 1, i => "{prefix}{i + 1} CNAME {prefix}{i + 2}\n").join("")
    + "{prefix}{count} CNAME {end}\n"
}

// Loads zones from the texts of their files.
pub fn catalog_of(files: [Text]) -> Catalog {
  var catalog = Catalog.new()
  for text in files { expect catalog.add(zone_file.parse(text)) }
  catalog
}

pub fn lan(records: Str) -> Catalog { catalog_of([zone_text("lan", records)]) }

pub fn send(
  catalog: Catalog,
  message: [u8],
  transport: Transport = :udp,
  id: ServerId? = none,
) -> List<u8> {
  responder.respond(catalog, message, transport, id) else panic("there was no reply")
}

pub fn ask(catalog: Catalog, name: Str, type_name: Str, transport: Transport = :udp) -> Response {
  client.decode(send(catalog, client.query(name, type_name), transport))
}

pub fn found(answers: [Text]) -> Response { Response { status: "NOERROR aa", answers } }

pub fn no_data() -> Response { Response { status: "NOERROR aa", authority: [lan_soa] } }

pub fn no_such_name() -> Response { Response { status: "NXDOMAIN aa", authority: [lan_soa] } }
