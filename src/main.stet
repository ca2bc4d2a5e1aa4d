// nameserver --listen HOST:PORT --zone FILE [--zone FILE ...]
//
// An authoritative DNS server over UDP.
import cli
import io
import net
import serving
import system
import tasks
import ./catalog { Catalog }
import ./reply { Transport }
import ./responder
import ./zone_file

data Options {
  listen: net.Address,   // where queries arrive
  zone: List<cli.File>,  // a zone file to answer from
}

Options is cli.Cli { zone as "--zone" }

data BadZone { reason: LogLine }

data Datagram { sender: net.Peer, bytes: List<u8> }

// The server doesn't listen unless every zone file was read, and none had a mistake.
claim before net.listen_udp { load_zones returned _ }

fn load_zones(files: [cli.File]) -> Catalog fails BadZone {
  claim if succeeds {
    zone_file.parse.calls.size == files.size
      and zone_file.parse never failed
      and Catalog.add.calls.size == files.size
      and every Catalog.add returned is_added { is_added }
  }

  if files.is_empty() { fail BadZone { reason: "give at least one --zone" } }

  var catalog = Catalog.new()
  for file in files {
    text = io.read(file.path()) catch e { fail BadZone { reason: "{e}" } }
    zone = zone_file.parse(text) catch e {
      fail BadZone { reason: system.unquoted_line("{file.text()}:{e.line}: {e.message}") }
    }

    if not catalog.add(zone) {
      fail BadZone {
        reason: system.unquoted_line("{file.text()}: an earlier file has the same zone"),
      }
    }
  }

  catalog
}

// All that's ever sent is the reply that `respond` has just made, with its claims.
claim before Udp.reply(_, _, sent) inside answer {
  last responder.respond returned some(bytes) and bytes == sent
}

claim never uses Udp except [Udp.listen, Udp.receive, Udp.reply]

fn next_datagram(socket: net.Socket) -> tasks.Next<Datagram> {
  var bytes = List<u8>()

  // A longer datagram is dropped.
  match Udp.receive(socket, edit bytes, Transport.udp.max_size) {
    :ok(_, sender) => :ok(Datagram { sender, bytes })
    :refused | :timed_out => :not_yet
    :closed | :canceled | :malformed => :done
  }
}

fn answer(socket: net.Socket, catalog: Catalog, datagram: Datagram) {
  // The reply is to this datagram, goes to its sender, and is sent once.
  claim before Udp.reply(_, receiver, _) { receiver == datagram.sender }
  claim before responder.respond(zones, asked, transport) {
    identical(zones, catalog) and asked == datagram.bytes and transport == :udp
  }

  claim responder.respond called
  claim Udp.reply.calls.size == if responder.respond returned some(_) { 1 } else { 0 }

  bytes = responder.respond(catalog, datagram.bytes, :udp) else return
  _ = Udp.reply(socket, datagram.sender, bytes)  // If it's lost, the caller asks again.
}

// Returns true if it was told to stop, and false if the socket failed.
fn serve(socket: net.Socket, catalog: Catalog) -> Bool {
  tasks.workers<Datagram>(
    limits: tasks.request_limits,
    () => next_datagram(socket),
    datagram => answer(socket, catalog, datagram),
  )
  tasks.is_canceled()
}

fn main() -> u8 {
  options = cli.read<Options>("nameserver") catch e { return cli.report(e) }
  catalog = load_zones(options.zone) catch e { return io.report(2, "nameserver: {e.reason}") }

  _serving = serving.begin()
  socket = net.listen_udp(options.listen.host, options.listen.port) catch e {
    return io.report(1, "nameserver: {e}")
  }

  port = LocalPort.of_socket(socket) else panic("an open UDP socket has a port")
  Console.line("listening on {options.listen.line_with_port(port)}")
  was_told_to_stop =
    tasks.cancel_when(() => serve(socket, catalog), () => { _ = Signal.wait_for_term() })
  if was_told_to_stop { 0 } else { io.report(1, "nameserver: the socket failed") }
}
