// How one connection's messages are framed and timed.
import server/scenarios { wait, write_bytes }
import ./client { unframed }
import ./scenes { send_tcp, with_server, www_query }

with scenarios

fn is_closed(caller: Str) -> Bool { write_bytes(caller, [], 10ms).is_closed() }

test "a connection's replies come in order, however its bytes are split" {
  question = client.question("www.lan", "A")
  var messages = [
    client.query("www.lan", "A"),
    [],
    client.message(0, [2, 0, 0, 0], question + question),
    client.message(0x8000, [1, 0, 0, 0], question),
    client.query("lan", "AXFR"),
    client.query("lan", "A")[..11],
    client.query("nope.lan", "A"),
  ].list()
  for i, edit message in messages {
    if not message.is_empty() { message[1] = u8(i) }
  }

  stream = messages.flat_map(message => client.framed(message)) + www_query()[..13]
  piece_size = each(1, 7, 1000)
  with_server(() => {
    var received = List<u8>()
    for piece in stream.chunks(piece_size) { received += write_bytes("ann", piece, 5ms).bytes() }
    replies = unframed(received + write_bytes("ann", [], 200ms).bytes())
    expect replies.map(bytes => (Int(bytes[1]), Int(bytes[3]))) == [(0, 0), (2, 1), (4, 4), (6, 3)]
    expect send_tcp("ann", www_query()[13..]).size == 1
  })
}

test "a connection is closed after five seconds of silence" {
  opening = each([], www_query(), client.framed([]))
  with_server(() => {
    _ = send_tcp("ann", opening)
    wait(4500ms)
    expect not is_closed("ann")
    wait(600ms)
    expect is_closed("ann")
  })
}

test "a connection is closed if a message takes five seconds, however it trickles in" {
  with_server(() => {
    for at in 0..5 {
      expect not write_bytes("ann", www_query()[at..at + 1], 950ms).is_closed()
    }

    expect write_bytes("ann", www_query()[5..6], 500ms).is_closed()
  })
}

test "each message has five seconds of its own, even after a pause or one that got no reply" {
  with_server(() => {
    _ = send_tcp("ann", [])
    for message in [client.framed("noise"), client.framed("noise"), www_query(), www_query()] {
      wait(4s)
      expect send_tcp("ann", message[..1]).is_empty()
      wait(4s)
      expect send_tcp("ann", message[1..]).size == if message == www_query() { 1 } else { 0 }
    }
  })
}
