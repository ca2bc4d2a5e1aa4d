// How the running server shares its connections among addresses.
import fake_net
import server/scenarios { wait }
import ./client { framed }
import ./scenes { gets_answer, with_server, www_query }

with scenarios

fn connections_from(address: Str, count: Int) -> List<net.Conn> {
  fake_net.at(address)
  List.filled_by(count, _ => net.connect("127.0.0.1", 8090))
}

// Asks on all the connections at once, and returns how many get the answer.
fn count_answered(connections: [net.Conn]) -> Int {
  for connection in connections { _ = Net.write(connection, www_query()) }
  connections.count(gets_answer)
}

table Network | greedy: Str          | neighbor: Str {
  loopback    | "127.0.0.1"          | "127.0.0.2"
  private     | "10.0.0.7"           | "10.0.0.8"
  public      | "93.184.216.7"       | "93.184.216.8"
  private_v6  | "fd00:0:0:7::1"      | "fd00:0:0:8::1"
  public_v6   | "2606:2800:220:7::1" | "2606:2800:220:8::1"
}

test "a busy address keeps 256 connections, and leaves room for the next address" {
  network = each(Network.all)
  with_server(() => {
    held = connections_from(network.greedy, 600)
    expect count_answered(held) >= 256
    expect count_answered(connections_from(network.neighbor, 64)) == 64
    expect count_answered(held[..256]) == 256
  })
}

test "an address has 320 connections, the next 128, and the last 64 go eight to an address" {
  with_server(() => {
    var held = List<net.Conn>()
    for i, share in [320, 128, 8, 8, 8, 8, 8, 8, 8, 8, 0] {
      opened = connections_from("10.0.1.{i}", share + 1)
      expect count_answered(opened) == share
      held.append(opened)
    }

    // Closing them gives each address its share back.
    held.clear()
    wait(100ms)
    expect count_answered(connections_from("10.0.1.0", 321)) == 320
  })
}

test "the addresses of one IPv6 network have 448 connections in all" {
  with_server(() => {
    var held = List<net.Conn>()
    for i in 1..=3 { held.append(connections_from("fd00:0:0:{i}::1", 150)) }
    expect count_answered(held) == 448
    expect count_answered(connections_from("fd01::1", 1)) == 1
  })
}

test "a full server only replaces a connection that has yet to ask if there are four such" {
  silent_count = each(1..=5)
  with_server(() => {
    var held = List<net.Conn>()
    for i in 0..512 { held.append(connections_from("10.0.1.{i / 4}", 1)) }
    expect count_answered(held[silent_count..]) == 512 - silent_count
    expect count_answered(connections_from("10.0.2.1", 1)) == if silent_count >= 4 { 1 } else { 0 }
  })
}

type Sending = queries | empty_messages | one_byte | nothing
type Burst = u16 where it <= 600
type Rounds = List<(Burst, Sending)> where it.size <= 4

fn bytes_for(sending: Sending) -> List<u8> {
  match sending {
    :queries => www_query()
    :empty_messages => framed([])
    :one_byte => [0]
    :nothing => []
  }
}

test "whatever one address opens and sends, a caller at the next one is answered" (
  network: Network,
  rounds: Rounds,
) {
  set_time_limit(120s)
  with_server(() => {
    var held = List<net.Conn>()
    for (burst, sending) in rounds {
      held.append(connections_from(network.greedy, burst))
      for connection in held { _ = Net.write(connection, bytes_for(sending)) }
      expect count_answered(connections_from(network.neighbor, 8)) == 8
      wait(2s)
      expect count_answered(connections_from(network.neighbor, 8)) == 8
    }
  })
}
