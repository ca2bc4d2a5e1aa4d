// Runs the real main on a simulated network and clock, and calls it as a client would.
import addr
import net
import sockets
import server/scenarios { udp_connect_to, write_bytes }
import ./client { framed, unframed }
import ./main
import ./samples { address_lines, name_server, zone_text }

// The simulated network shows a caller's address only in its key. So this makes one up from that,
// and puts them all in one subnet.
type CallerAddresses {}

CallerAddresses is sockets.Sockets {
  fn peer_address(self, c: net.Conn) -> sockets.SocketAddress? {
    key = try Net.peer_key(c)
    :ip(addr.Endpoint { address: :v6(0xfd00 << 48, key.subnet), port: 50_000 }, 0)
  }

  forward open,
    pair,
    set_option,
    get_option,
    bind,
    listen,
    connect,
    local_address,
    original_destination,
    peer_credentials,
    peer_namespaces,
    set_permissions,
    send_descriptors,
    receive_descriptors,
    inherited,
    inherited_input,
    interfaces
}

pub fn with_server(scenario: fn()) {
  scenarios.run(
    () => with sockets.Sockets = CallerAddresses {} { main.main() },
    settings: ["--listen", "127.0.0.1:8090", "--zone", "lan.zone", "--zone", "lab.zone"],
    files: [
      ("lan.zone", zone_text("lan", name_server + "www A 10.0.0.1\n" + address_lines("pool", 80))),
      ("lab.zone", zone_text("lab", "www A 10.0.0.2")),
    ],
    scenario,
  )
}

// Sends a datagram from the named caller, and returns the reply, which is empty if there's none.
pub fn send(caller: Str, bytes: [u8]) -> List<u8> {
  udp_connect_to(caller, 8090)
  write_bytes(caller, bytes, 1s).bytes()
}

// Sends bytes on the named TCP connection, and returns the messages that come back.
pub fn send_tcp(caller: Str, bytes: [u8]) -> List<List<u8>> {
  unframed(write_bytes(caller, bytes, 200ms).bytes())
}

pub fn www_query() -> List<u8> { framed(client.query("www.lan", "A")) }

// Whether the next bytes on the connection are the answer to `www_query`.
pub fn gets_answer(connection: net.Conn) -> Bool {
  var bytes = List<u8>()
  Net.read(connection, edit bytes, 65_537) is :ok(_) and bytes.ends_with([10, 0, 0, 1])
}
