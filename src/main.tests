// These tests run the real main on a simulated network and clock.
import server/scenarios { checkpoint, send_sigterm, udp_connect_to, write_bytes }
import ./client

with scenarios

fn with_server(scenario: fn()) {
  scenarios.run(main, settings: ["--listen", "127.0.0.1:8090"], scenario)
}

// Sends a datagram from the named caller, and returns the reply, which is empty if there's none.
fn send(caller: Str, bytes: [u8]) -> List<u8> {
  udp_connect_to(caller, 8090)
  write_bytes(caller, bytes, 1s).bytes()
}

test "the server ignores noise, and goes on to reply to a query" {
  with_server(() => {
    expect send("ann", "noise").is_empty()
    expect send("ann", client.query("example.org", "A")).starts_with([0x12, 0x34, 0x80, 5])
  })
}

test "the server stops promptly when it's told to" {
  with_server(() => {
    since = checkpoint()
    send_sigterm()
    expect since.exit_codes() == [0] and checkpoint().at - since.at < 1000
  })
}
