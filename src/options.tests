// What the server makes of its options, and what stops it from starting.
import server/scenarios { listen_at, run_command, start_command, udp_listen_at }
import ./client { framed }
import ./main
import ./samples { name_server, zone_text }
import ./scenes { send, send_tcp, with_server }

with scenarios

test "the server doesn't start unless it gets its port for both TCP and UDP" {
  is_tcp_taken = each(true, false)
  scenarios.run(main.main, autostart: false, files: [("good", zone_text("lan", ""))], () => {
    if is_tcp_taken { listen_at("other", 8090) } else { udp_listen_at("other", 8090) }
    outcome = run_command("--listen 127.0.0.1:8090 --zone good")
    expect outcome.exit_code == 1 and outcome.stdout == ""
  })
}

test "the server doesn't start unless all its zones are good" {
  (zones, complaint) = each(
    ("", "give at least one --zone"),
    ("--zone good --zone bad", "bad:4: `10.0.0` isn't an IPv4 address"),
    ("--zone good --zone good", "good: an earlier file has the same zone"),
    ("--zone absent", "absent"),
  )
  scenarios.run(
    main.main,
    autostart: false,
    files: [("good", zone_text("lan", "")), ("bad", zone_text("lab", "www A 10.0.0"))],
    () => {
      outcome = run_command("--listen 127.0.0.1:8090 {zones}")
      expect outcome.exit_code == 2 and outcome.stdout == ""
      expect outcome.stderr.contains(complaint)
    },
  )
}

test "the server reports one mistake with its line, even if another zone would hide it" {
  (records, complaint) = each(
    (zone_text("lan", "").lines()[2], "6: a zone has only one SOA record"),
    ("a.lab A 10.0.0.9\na.lab CNAME ns", "7: a name with a CNAME record can't have any other"),
    ("x A 10.0.0\ny MX mail", "6: `10.0.0` isn't an IPv4 address"),
    ("x A 10.0.0\ny TXT \"a", "7: a quote is never closed"),
  )
  zones = each("--zone outer", "--zone outer --zone inner", "--zone inner --zone outer")
  scenarios.run(
    main.main,
    autostart: false,
    files: [
      ("outer", zone_text("lan", name_server + records)),
      ("inner", zone_text("lab.lan", "")),
    ],
    () => {
      outcome = run_command("--listen 127.0.0.1:8090 {zones}")
      expect outcome.exit_code == 2 and outcome.stdout == ""
      expect outcome.stderr.lines() == ["nameserver: outer:{complaint}"]
    },
  )
}

test "the server doesn't start if --listen or --id is given twice" {
  (options, repeated) = each(
    ("--listen 127.0.0.1:0 --listen 127.0.0.2:0", "--listen"),
    ("--listen=127.0.0.1:8090 --id a --listen 127.0.0.1:8090", "--listen"),
    ("--listen 127.0.0.1:8090 --id a --id a", "--id"),
    ("--id=a --listen 127.0.0.1:8090 --id=b", "--id"),
  )
  scenarios.run(main.main, autostart: false, files: [("good", zone_text("lan", ""))], () => {
    server = start_command("{options} --zone good")
    expect server.wait_for_exit(1s) == 2 and server.stdout() == ""
    expect server.stderr().lines()[0].contains(repeated)
  })
}

fn id_query() -> List<u8> { client.edns_query("ns.lan", "A", 1232, client.option(3)) }

test "the server tells a caller who asks exactly the text of --id, over UDP and TCP" {
  (id, size) = each<(Text, Int)>(
    ("ns-east", 62),
    ("Rack 2, East", 67),
    ("x".repeat(255), 310),
    (" ", 56),
    ("--help~", 62),
  )
  scenarios.run(
    main.main,
    settings: ["--listen", "127.0.0.1:8090", "--id", id, "--zone", "lan.zone"],
    files: [("lan.zone", zone_text("lan", "ns A 10.0.0.1"))],
    () => {
      bytes = send("ann", id_query())
      expect bytes.size == size and client.decode(bytes).server_id == id
      expect send_tcp("bob", framed(id_query())) == [bytes]
      expect send("ann", client.edns_query("ns.lan", "A", 1232)).size == 51
    },
  )
}

test "a server without --id has no ID" {
  with_server(() => {
    expect client.decode(send("ann", id_query())).server_id is none
    expect client.decode(send_tcp("bob", framed(id_query()))[0]).server_id is none
  })
}

test "the server doesn't start with an ID that's empty, too long or not printable ASCII" {
  id: Text = each("x".repeat(256), "", "a\tb", "café", "\u{1f}", "\u{7f}")
  scenarios.run(main.main, autostart: false, files: [("good", zone_text("lan", ""))], () => {
    outcome = run_command("--listen 127.0.0.1:8090 --zone good --id '{id}'")
    expect outcome.exit_code == 2 and outcome.stdout == ""
    expect outcome.stderr.contains("--id has to be 1 to 255 printable ASCII characters")
  })
}
