// These tests run the real main on a simulated network and clock.
import codec
import tasks
import server/scenarios { checkpoint, run_command, send_sigterm, udp_connect_to, write_bytes }
import ./client
import ./samples { found, zone_text }

with scenarios

fn with_server(scenario: fn()) {
  scenarios.run(
    main,
    settings: ["--listen", "127.0.0.1:8090", "--zone", "lan.zone", "--zone", "lab.zone"],
    files: [
      ("lan.zone", zone_text("lan", "www A 10.0.0.1")),
      ("lab.zone", zone_text("lab", "www A 10.0.0.2")),
    ],
    scenario,
  )
}

// Sends a datagram from the named caller, and returns the reply, which is empty if there's none.
fn send(caller: Str, bytes: [u8]) -> List<u8> {
  udp_connect_to(caller, 8090)
  write_bytes(caller, bytes, 1s).bytes()
}

test "the server ignores noise, and goes on to reply to a query" {
  with_server(() => {
    expect send("ann", "noise").is_empty()
    expect send("ann", client.query("example.org", "A")).starts_with([0x12, 0x34, 0x80, 5])
  })
}

test "the server stops promptly when it's told to" {
  with_server(() => {
    since = checkpoint()
    send_sigterm()
    expect since.exit_codes() == [0] and checkpoint().at - since.at < 1000
  })
}

test "callers who ask at once each get their own answer" {
  with_server(() => {
    names = ["www.lan", "www.lab", "www.lan"]
    replies = simulate(only: [], () => {
      tasks.map_index(3, i => send("caller-{i}", client.query(names[i], "A")))
    })

    for i, last_byte in [1, 2, 1] {
      expect client.decode(replies[i]) == found(["{names[i]}. 60 A 10.0.0.{last_byte}"])
    }
  })
}

test "the server doesn't start unless all its zones are good" {
  (zones, complaint) = each(
    ("", "give at least one --zone"),
    ("--zone good --zone bad", "bad:4: `10.0.0` isn't an IPv4 address"),
    ("--zone good --zone good", "good: an earlier file has the same zone"),
    ("--zone absent", "absent"),
  )
  scenarios.run(
    main,
    autostart: false,
    files: [("good", zone_text("lan", "")), ("bad", zone_text("lab", "www A 10.0.0"))],
    () => {
      outcome = run_command("--listen 127.0.0.1:8090 {zones}")
      expect outcome.exit_code == 2 and outcome.stdout == ""
      expect outcome.stderr.contains(complaint)
    },
  )
}

const sample_zone: Str = embed "../zones/example.test.zone"

test "the sample zone answers a real resolver's query" {
  // Go's resolver sent this for _http._tcp.example.test. Only its id was changed.
  captured = "123401000001000000000001055f68747470045f746370076578616d706c6504746573740000210001"
    + "00002904d0000000000000"
  scenarios.run(
    main,
    settings: ["--listen", "127.0.0.1:8090", "--zone", "sample"],
    files: [("sample", sample_zone)],
    () => {
      reply_bytes = send("ann", codec.from_hex(captured) else panic("it's hex"))
      expect client.decode(reply_bytes) == client.Response {
        status: "NOERROR aa edns",
        answers: ["_http._tcp.example.test. 3600 SRV 0 0 80 web.example.test."],
        additional: [
          "web.example.test. 3600 A 192.0.2.3",
          "web.example.test. 3600 AAAA 2001:db8::3",
        ],
      }
    },
  )
}
