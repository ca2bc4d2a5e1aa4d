// nameserver --listen HOST:PORT
//
// An authoritative DNS server over UDP.
import cli
import io
import net
import serving
import tasks
import ./responder

const max_query_size = 4096  // A longer datagram is dropped.

data Options is cli.Cli {
  listen: net.Address,  // where queries arrive
}

data Datagram { sender: net.Peer, bytes: List<u8> }

fn next_datagram(socket: net.Socket) -> tasks.Next<Datagram> {
  var bytes = List<u8>()
  match Udp.receive(socket, edit bytes, max_query_size) {
    :ok(_, sender) => :ok(Datagram { sender, bytes })
    :refused | :timed_out => :not_yet
    :closed | :canceled | :malformed => :done
  }
}

fn answer(socket: net.Socket, datagram: Datagram) {
  bytes = responder.respond(datagram.bytes) else return
  _ = Udp.reply(socket, datagram.sender, bytes)  // If it's lost, the caller asks again.
}

// Returns true if it was told to stop, and false if the socket failed.
fn serve(socket: net.Socket) -> Bool {
  tasks.workers<Datagram>(
    limits: tasks.request_limits,
    () => next_datagram(socket),
    datagram => answer(socket, datagram),
  )
  tasks.is_canceled()
}

fn main() -> u8 {
  Options { listen: address } = cli.read<Options>("nameserver") catch e { return cli.report(e) }
  _serving = serving.begin()
  socket = net.listen_udp(address.host, address.port) catch e {
    return io.report(1, "nameserver: {e}")
  }

  port = LocalPort.of_socket(socket) else panic("an open UDP socket has a port")
  Console.line("listening on {address.line_with_port(port)}")
  was_told_to_stop = tasks.cancel_when(() => serve(socket), () => { _ = Signal.wait_for_term() })
  if was_told_to_stop { 0 } else { io.report(1, "nameserver: the socket failed") }
}
