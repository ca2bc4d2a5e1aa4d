// Builds zones for the tests, and asks about them as a caller would.
import ./catalog { Catalog }
import ./client { Response }
import ./reply { ServerId, Transport }
import ./responder
import ./zone_file

// The SOA of the zone "lan", as it comes with a negative answer.
pub const lan_soa = "lan. 5 SOA ns.lan. admin.lan. 1 2 3 4 5"

pub fn zone_text(origin: Str, records: Str) -> Text {
  "$ORIGIN {origin}.\n$TTL 60\n@ SOA ns admin 1 2 3 4 5\n{records}"
}

// Lines that give the name this many different addresses.
pub fn address_lines(owner: Str, count: Int) -> Text {
  List.filled_by(count, i => "{owner} A 10.1.{i / 256}.{i % 256}\n").join("")
}

// Each zone is an origin, and the records that follow its SOA.
pub fn catalog_of(zones: [(Str, Str)]) -> Catalog {
  var catalog = Catalog.new()
  for (origin, records) in zones {
    expect catalog.add(zone_file.parse(zone_text(origin, records)))
  }

  catalog
}

pub fn lan(records: Str) -> Catalog { catalog_of([("lan", records)]) }

pub fn send(
  catalog: Catalog,
  message: [u8],
  transport: Transport = :udp,
  id: ServerId? = none,
) -> List<u8> {
  responder.respond(catalog, message, transport, id) else panic("there was no reply")
}

pub fn ask(catalog: Catalog, name: Str, type_name: Str, transport: Transport = :udp) -> Response {
  client.decode(send(catalog, client.query(name, type_name), transport))
}

pub fn found(answers: [Text]) -> Response { Response { status: "NOERROR aa", answers } }

pub fn no_data() -> Response { Response { status: "NOERROR aa", authority: [lan_soa] } }

pub fn no_such_name() -> Response { Response { status: "NXDOMAIN aa", authority: [lan_soa] } }
