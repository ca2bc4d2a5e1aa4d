// These tests run the real main on a simulated network and clock.
import addr
import codec
import fake_net
import sockets
import tasks
import server/scenarios {
  checkpoint, listen_at, reload_config, run_command, send_sigterm, start, start_command,
  udp_connect_to, udp_listen_at, wait, write_bytes,
}
import ./client { framed, unframed }
import ./samples { address_lines, found, zone_text }

// The simulated network shows a caller's address only in its key. So this makes one up from that,
// and puts them all in one subnet.
type CallerAddresses {}

CallerAddresses is sockets.Sockets {
  fn peer_address(self, c: net.Conn) -> sockets.SocketAddress? {
    key = try Net.peer_key(c)
    :ip(addr.Endpoint { address: :v6(0xfd00 << 48, key.subnet), port: 50_000 }, 0)
  }

  forward open,
    pair,
    set_option,
    get_option,
    bind,
    listen,
    connect,
    local_address,
    original_destination,
    peer_credentials,
    peer_namespaces,
    set_permissions,
    send_descriptors,
    receive_descriptors,
    inherited,
    inherited_input,
    interfaces
}

with scenarios

fn with_server(scenario: fn()) {
  scenarios.run(
    () => with sockets.Sockets = CallerAddresses {} { main() },
    settings: ["--listen", "127.0.0.1:8090", "--zone", "lan.zone", "--zone", "lab.zone"],
    files: [
      ("lan.zone", zone_text("lan", "www A 10.0.0.1\n" + address_lines("pool", 80))),
      ("lab.zone", zone_text("lab", "www A 10.0.0.2")),
    ],
    scenario,
  )
}

// Sends a datagram from the named caller, and returns the reply, which is empty if there's none.
fn send(caller: Str, bytes: [u8]) -> List<u8> {
  udp_connect_to(caller, 8090)
  write_bytes(caller, bytes, 1s).bytes()
}

// Sends bytes on the named TCP connection, and returns the messages that come back.
fn send_tcp(caller: Str, bytes: [u8]) -> List<List<u8>> {
  unframed(write_bytes(caller, bytes, 200ms).bytes())
}

fn is_closed(caller: Str) -> Bool { write_bytes(caller, [], 10ms).is_closed() }

fn www_query() -> List<u8> { framed(client.query("www.lan", "A")) }

// Whether the next bytes on the connection are the answer to `www_query`.
fn gets_answer(connection: net.Conn) -> Bool {
  var bytes = List<u8>()
  Net.read(connection, edit bytes, 65_537) is :ok(_) and bytes.ends_with([10, 0, 0, 1])
}

test "the server ignores noise, and goes on to reply to a query" {
  with_server(() => {
    expect send("ann", "noise").is_empty()
    expect send("ann", client.query("example.org", "A")).starts_with([0x12, 0x34, 0x80, 5])
  })
}

test "the server stops promptly when it's told to" {
  with_server(() => {
    since = checkpoint()
    send_sigterm()
    expect since.exit_codes() == [0] and checkpoint().at - since.at < 1000
  })
}

test "the server stops in time whatever connections are open, and can start again" {
  with_server(() => {
    _ = send_tcp("silent", [])
    _ = send_tcp("idle", www_query())
    _ = send_tcp("halfway", www_query()[..9])
    since = checkpoint()
    send_sigterm()
    expect since.exit_codes() == [0] and checkpoint().at - since.at < 3000

    start([])
    expect send_tcp("ann", www_query()).size == 1
  })
}

type Step = sighup | open_connection | send_half_a_query | pause
type Steps = List<Step> where it.size <= 6

test "whenever SIGHUP comes, it's logged, and every caller is answered as before" (steps: Steps) {
  with_server(() => {
    since = checkpoint()
    var callers = List<(net.Conn, List<u8>)>()  // each with what it has yet to send
    for step in steps {
      match step {
        :sighup => {
          reload_config([("lan.zone", zone_text("lan", "www A 10.0.0.7"))])
          wait(10ms)
        }
        :open_connection => callers.push((net.connect("127.0.0.1", 8090), www_query()))
        :send_half_a_query => {
          connection = net.connect("127.0.0.1", 8090)
          _ = Net.write(connection, www_query()[..9])
          callers.push((connection, copy www_query()[9..]))
        }
        :pause => wait(500ms)
      }
    }

    expect since.exit_codes() == []
    expect since.log_lines().count(line => line.contains("restart"))
      == steps.count(step => step is :sighup)
    for (connection, rest) in callers {
      _ = Net.write(connection, rest)
      expect gets_answer(connection)
    }

    expect send("ann", client.query("www.lan", "A")).ends_with([10, 0, 0, 1])
    send_sigterm()
    expect since.exit_codes() == [0]
  })
}

test "a reply that's truncated over UDP is whole over TCP, on the same port" {
  with_server(() => {
    asked = client.query("pool.lan", "A")
    expect send("ann", asked).size == 26
    expect send_tcp("bob", framed(asked)).map(bytes => bytes.size) == [1306]
  })
}

test "a connection's replies come in order, however its bytes are split" {
  question = client.question("www.lan", "A")
  var messages = [
    client.query("www.lan", "A"),
    [],
    client.message(0, [2, 0, 0, 0], question + question),
    client.message(0x8000, [1, 0, 0, 0], question),
    client.query("lan", "AXFR"),
    client.query("lan", "A")[..11],
    client.query("nope.lan", "A"),
  ].list()
  for i, edit message in messages {
    if not message.is_empty() { message[1] = u8(i) }
  }

  stream = messages.flat_map(message => framed(message)) + www_query()[..13]
  piece_size = each(1, 7, 1000)
  with_server(() => {
    var received = List<u8>()
    for piece in stream.chunks(piece_size) { received += write_bytes("ann", piece, 5ms).bytes() }
    replies = unframed(received + write_bytes("ann", [], 200ms).bytes())
    expect replies.map(bytes => (Int(bytes[1]), Int(bytes[3]))) == [(0, 0), (2, 1), (4, 4), (6, 3)]
    expect send_tcp("ann", www_query()[13..]).size == 1
  })
}

test "a connection is closed after five seconds of silence" {
  opening = each([], www_query(), framed([]))
  with_server(() => {
    _ = send_tcp("ann", opening)
    wait(4500ms)
    expect not is_closed("ann")
    wait(600ms)
    expect is_closed("ann")
  })
}

test "a connection is closed if a message takes five seconds, however it trickles in" {
  with_server(() => {
    for at in 0..5 {
      expect not write_bytes("ann", www_query()[at..at + 1], 950ms).is_closed()
    }

    expect write_bytes("ann", www_query()[5..6], 500ms).is_closed()
  })
}

test "each message has five seconds of its own, even after a pause or one that got no reply" {
  with_server(() => {
    _ = send_tcp("ann", [])
    for message in [framed("noise"), framed("noise"), www_query(), www_query()] {
      wait(4s)
      expect send_tcp("ann", message[..1]).is_empty()
      wait(4s)
      expect send_tcp("ann", message[1..]).size == if message == www_query() { 1 } else { 0 }
    }
  })
}

fn connections_from(address: Str, count: Int) -> List<net.Conn> {
  fake_net.at(address)
  List.filled_by(count, _ => net.connect("127.0.0.1", 8090))
}

// Asks on all the connections at once, and returns how many get the answer.
fn count_answered(connections: [net.Conn]) -> Int {
  for connection in connections { _ = Net.write(connection, www_query()) }
  connections.count(gets_answer)
}

table Network | greedy: Str          | neighbor: Str {
  loopback    | "127.0.0.1"          | "127.0.0.2"
  private     | "10.0.0.7"           | "10.0.0.8"
  public      | "93.184.216.7"       | "93.184.216.8"
  private_v6  | "fd00:0:0:7::1"      | "fd00:0:0:8::1"
  public_v6   | "2606:2800:220:7::1" | "2606:2800:220:8::1"
}

test "a busy address keeps 256 connections, and leaves room for the next address" {
  network = each(Network.all)
  with_server(() => {
    held = connections_from(network.greedy, 600)
    expect count_answered(held) >= 256
    expect count_answered(connections_from(network.neighbor, 64)) == 64
    expect count_answered(held[..256]) == 256
  })
}

test "an address has 320 connections, the next 128, and the last 64 go eight to an address" {
  with_server(() => {
    var held = List<net.Conn>()
    for i, share in [320, 128, 8, 8, 8, 8, 8, 8, 8, 8, 0] {
      opened = connections_from("10.0.1.{i}", share + 1)
      expect count_answered(opened) == share
      held.append(opened)
    }

    // Closing them gives each address its share back.
    held.clear()
    wait(100ms)
    expect count_answered(connections_from("10.0.1.0", 321)) == 320
  })
}

test "the addresses of one IPv6 network have 448 connections in all" {
  with_server(() => {
    var held = List<net.Conn>()
    for i in 1..=3 { held.append(connections_from("fd00:0:0:{i}::1", 150)) }
    expect count_answered(held) == 448
    expect count_answered(connections_from("fd01::1", 1)) == 1
  })
}

test "a full server only replaces a connection that has yet to ask if there are four such" {
  silent_count = each(1..=5)
  with_server(() => {
    var held = List<net.Conn>()
    for i in 0..512 { held.append(connections_from("10.0.1.{i / 4}", 1)) }
    expect count_answered(held[silent_count..]) == 512 - silent_count
    expect count_answered(connections_from("10.0.2.1", 1)) == if silent_count >= 4 { 1 } else { 0 }
  })
}

type Sending = queries | empty_messages | one_byte | nothing
type Burst = u16 where it <= 600
type Rounds = List<(Burst, Sending)> where it.size <= 4

fn bytes_for(sending: Sending) -> List<u8> {
  match sending {
    :queries => www_query()
    :empty_messages => framed([])
    :one_byte => [0]
    :nothing => []
  }
}

test "whatever one address opens and sends, a caller at the next one is answered" (
  network: Network,
  rounds: Rounds,
) {
  set_time_limit(120s)
  with_server(() => {
    var held = List<net.Conn>()
    for (burst, sending) in rounds {
      held.append(connections_from(network.greedy, burst))
      for connection in held { _ = Net.write(connection, bytes_for(sending)) }
      expect count_answered(connections_from(network.neighbor, 8)) == 8
      wait(2s)
      expect count_answered(connections_from(network.neighbor, 8)) == 8
    }
  })
}

test "the server doesn't start unless it gets its port for both TCP and UDP" {
  is_tcp_taken = each(true, false)
  scenarios.run(main, autostart: false, files: [("good", zone_text("lan", ""))], () => {
    if is_tcp_taken { listen_at("other", 8090) } else { udp_listen_at("other", 8090) }
    outcome = run_command("--listen 127.0.0.1:8090 --zone good")
    expect outcome.exit_code == 1 and outcome.stdout == ""
  })
}

test "callers who ask at once each get their own answer" {
  with_server(() => {
    names = ["www.lan", "www.lab", "www.lan", "www.lab", "www.lan"]
    replies = simulate(only: [], () => {
      tasks.map_index(5, i => {
        asked = client.query(names[i], "A")
        if i < 3 { send("caller-{i}", asked) } else { send_tcp("caller-{i}", framed(asked))[0] }
      })
    })

    for i, last_byte in [1, 2, 1, 2, 1] {
      expect client.decode(replies[i]) == found(["{names[i]}. 60 A 10.0.0.{last_byte}"])
    }
  })
}

test "the server doesn't start unless all its zones are good" {
  (zones, complaint) = each(
    ("", "give at least one --zone"),
    ("--zone good --zone bad", "bad:4: `10.0.0` isn't an IPv4 address"),
    ("--zone good --zone good", "good: an earlier file has the same zone"),
    ("--zone absent", "absent"),
  )
  scenarios.run(
    main,
    autostart: false,
    files: [("good", zone_text("lan", "")), ("bad", zone_text("lab", "www A 10.0.0"))],
    () => {
      outcome = run_command("--listen 127.0.0.1:8090 {zones}")
      expect outcome.exit_code == 2 and outcome.stdout == ""
      expect outcome.stderr.contains(complaint)
    },
  )
}

test "the server doesn't start if --listen or --id is given twice" {
  (options, repeated) = each(
    ("--listen 127.0.0.1:0 --listen 127.0.0.2:0", "--listen"),
    ("--listen=127.0.0.1:8090 --id a --listen 127.0.0.1:8090", "--listen"),
    ("--listen 127.0.0.1:8090 --id a --id a", "--id"),
    ("--id=a --listen 127.0.0.1:8090 --id=b", "--id"),
  )
  scenarios.run(main, autostart: false, files: [("good", zone_text("lan", ""))], () => {
    server = start_command("{options} --zone good")
    expect server.wait_for_exit(1s) == 2 and server.stdout() == ""
    expect server.stderr().lines()[0].contains(repeated)
  })
}

fn id_query() -> List<u8> { client.edns_query("ns.lan", "A", 1232, client.option(3)) }

test "the server tells a caller who asks exactly the text of --id, over UDP and TCP" {
  (id, size) = each<(Text, Int)>(
    ("ns-east", 62),
    ("Rack 2, East", 67),
    ("x".repeat(255), 310),
    (" ", 56),
    ("--help~", 62),
  )
  scenarios.run(
    main,
    settings: ["--listen", "127.0.0.1:8090", "--id", id, "--zone", "lan.zone"],
    files: [("lan.zone", zone_text("lan", "ns A 10.0.0.1"))],
    () => {
      bytes = send("ann", id_query())
      expect bytes.size == size and client.decode(bytes).server_id == id
      expect send_tcp("bob", framed(id_query())) == [bytes]
      expect send("ann", client.edns_query("ns.lan", "A", 1232)).size == 51
    },
  )
}

test "a server without --id has no ID" {
  with_server(() => {
    expect client.decode(send("ann", id_query())).server_id is none
    expect client.decode(send_tcp("bob", framed(id_query()))[0]).server_id is none
  })
}

test "the server doesn't start with an ID that's empty, too long or not printable ASCII" {
  id: Text = each("x".repeat(256), "", "a\tb", "café", "\u{1f}", "\u{7f}")
  scenarios.run(main, autostart: false, files: [("good", zone_text("lan", ""))], () => {
    outcome = run_command("--listen 127.0.0.1:8090 --zone good --id '{id}'")
    expect outcome.exit_code == 2 and outcome.stdout == ""
    expect outcome.stderr.contains("--id has to be 1 to 255 printable ASCII characters")
  })
}

const sample_zone: Str = embed "../zones/example.test.zone"

test "the sample zone answers a real resolver's query" {
  // Go's resolver sent this for _http._tcp.example.test. Only its id was changed.
  captured = "123401000001000000000001055f68747470045f746370076578616d706c6504746573740000210001"
    + "00002904d0000000000000"
  scenarios.run(
    main,
    settings: ["--listen", "127.0.0.1:8090", "--zone", "sample"],
    files: [("sample", sample_zone)],
    () => {
      reply_bytes = send("ann", codec.from_hex(captured) else panic("it's hex"))
      expect client.decode(reply_bytes) == client.Response {
        status: "NOERROR aa edns",
        answers: ["_http._tcp.example.test. 3600 SRV 0 0 80 web.example.test."],
        additional: [
          "web.example.test. 3600 A 192.0.2.3",
          "web.example.test. 3600 AAAA 2001:db8::3",
        ],
      }
    },
  )
}
