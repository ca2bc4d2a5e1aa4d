// The real main answers over both transports, on a simulated network and clock.
import codec
import tasks
import server/scenarios
import ./client { framed }
import ./samples { found }
import ./scenes { send, send_tcp, with_server }

with scenarios

test "the server ignores noise, and goes on to reply to a query" {
  with_server(() => {
    expect send("ann", "noise").is_empty()
    expect send("ann", client.query("example.org", "A")).starts_with([0x12, 0x34, 0x80, 5])
  })
}

test "a query of 4,097 bytes gets no reply over UDP, and is answered over TCP" {
  long = client.edns_query("ns.lan", "A", 1232, client.option(12, List.filled(4058, u8(0))))
  expect long.size == 4097
  with_server(() => {
    expect send("ann", long).is_empty()
    plain = send("ann", client.query("ns.lan", "A"))
    expect plain.size == 40 and client.decode(plain) == found(["ns.lan. 60 A 10.0.0.1"])

    replies = send_tcp("bob", framed(long))
    expect replies.map(bytes => bytes.size) == [51]
    expect client.decode(replies[0]).answers == ["ns.lan. 60 A 10.0.0.1"]
  })
}

test "a reply that's truncated over UDP is whole over TCP, on the same port" {
  with_server(() => {
    asked = client.query("pool.lan", "A")
    expect send("ann", asked).size == 26
    expect send_tcp("bob", framed(asked)).map(bytes => bytes.size) == [1306]
  })
}

test "callers who ask at once each get their own answer" {
  with_server(() => {
    names = ["www.lan", "www.lab", "www.lan", "www.lab", "www.lan"]
    replies = simulate(only: [], () => {
      tasks.map_index(5, i => {
        asked = client.query(names[i], "A")
        if i < 3 { send("caller-{i}", asked) } else { send_tcp("caller-{i}", framed(asked))[0] }
      })
    })

    for i, last_byte in [1, 2, 1, 2, 1] {
      expect client.decode(replies[i]) == found(["{names[i]}. 60 A 10.0.0.{last_byte}"])
    }
  })
}

const sample_zone: Str = embed "../zones/example.test.zone"

test "the sample zone answers a real resolver's query" {
  // Go's resolver sent this for _http._tcp.example.test. Only its id was changed.
  captured = "123401000001000000000001055f68747470045f746370076578616d706c6504746573740000210001"
    + "00002904d0000000000000"
  scenarios.run(
    main,
    settings: ["--listen", "127.0.0.1:8090", "--zone", "sample"],
    files: [("sample", sample_zone)],
    () => {
      reply_bytes = send("ann", codec.from_hex(captured) else panic("it's hex"))
      expect client.decode(reply_bytes) == client.Response {
        status: "NOERROR aa edns",
        answers: ["_http._tcp.example.test. 3600 SRV 0 0 80 web.example.test."],
        additional: [
          "web.example.test. 3600 A 192.0.2.3",
          "web.example.test. 3600 AAAA 2001:db8::3",
        ],
      }
    },
  )
}
