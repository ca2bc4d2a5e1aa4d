// nameserver --listen HOST:PORT --zone FILE [--zone FILE ...] [--id TEXT]
//
// An authoritative DNS server over UDP and TCP.
import cli
import io
import net
import serving
import system
import tasks
import server/listener
import ./catalog { Catalog }
import ./responder
import ./server_id { ServerId }
import ./tcp
import ./transport { Transport }
import ./zone_file

data Options {
  listen: net.Address,   // where queries arrive
  zone: List<cli.File>,  // a zone file to answer from
  id: cli.AnyText?,      // what to tell a caller who asks which server this is
}

Options is cli.Cli { zone as "--zone", id as "--id TEXT" }

data BadZone { reason: LogLine }

// The two sockets on the server's one port.
data OpenPort { tcp: net.Conn, udp: net.Socket }

data Datagram { sender: net.Peer, bytes: List<u8> }

// Promise: the server doesn't listen unless every zone file was read, and none had a mistake.
claim before Net.listen { load_zones returned _ }
claim before Udp.listen { load_zones returned _ }

fn load_zones(files: [cli.File]) -> Catalog fails BadZone {
  // Promise: every file is parsed and added, and no mistake or repeated zone is passed over.
  claim if succeeds {
    zone_file.parse.calls.size == files.size
      and zone_file.parse never failed
      and Catalog.add.calls.size == files.size
      and every Catalog.add returned is_added { is_added }
  }

  if files.is_empty() { fail BadZone { reason: "give at least one --zone" } }

  var catalog = Catalog.new()
  for file in files {
    text = io.read(file.path()) catch e { fail BadZone { reason: "{e}" } }
    zone = zone_file.parse(text) catch e {
      fail BadZone { reason: system.unquoted_line("{file.text()}:{e.line}: {e.message}") }
    }

    if not catalog.add(zone) {
      fail BadZone {
        reason: system.unquoted_line("{file.text()}: an earlier file has the same zone"),
      }
    }
  }

  catalog
}

fn read_id(given: cli.AnyText?) -> ServerId? fails cli.Error {
  text = (try given).text()
  ServerId.of(text.into_bytes())
    else fail cli.invalid("nameserver", "--id has to be 1 to 255 printable ASCII characters")
}

// Promise: all that's ever sent is the reply that `respond` has just made, with its claims.
claim before Udp.reply(_, _, sent) inside answer {
  last responder.respond returned some(bytes) and bytes == sent
}

// Promise: there's no other way to send anything.
claim never uses Udp except [Udp.listen, Udp.receive, Udp.reply]
claim never uses Net.write except [listener.serve_on, tcp.answer_next]

fn next_datagram(socket: net.Socket) -> tasks.Next<Datagram> {
  var bytes = List<u8>()

  // A longer datagram is dropped.
  match Udp.receive(socket, edit bytes, Transport.udp.max_size) {
    :ok(_, sender) => :ok(Datagram { sender, bytes })
    :refused | :timed_out => :not_yet
    :closed | :canceled | :malformed => :done
  }
}

fn answer(socket: net.Socket, catalog: Catalog, id: ServerId?, datagram: Datagram) {
  // Promise: the reply is to this datagram, goes to its sender, and is sent once.
  claim before Udp.reply(_, receiver, _) { receiver == datagram.sender }
  claim before responder.respond(zones, asked, transport, told) {
    identical(zones, catalog) and asked == datagram.bytes and transport == :udp and told == id
  }

  claim responder.respond called
  claim Udp.reply.calls.size == if responder.respond returned some(_) { 1 } else { 0 }

  bytes = responder.respond(catalog, datagram.bytes, :udp, id) else return
  _ = Udp.reply(socket, datagram.sender, bytes)  // If it's lost, the caller asks again.
}

// Returns once the socket has failed, or the task is canceled.
fn serve_udp(socket: net.Socket, catalog: Catalog, id: ServerId?) {
  tasks.workers<Datagram>(
    limits: tasks.request_limits,
    () => next_datagram(socket),
    datagram => answer(socket, catalog, id, datagram),
  )
}

// With port 0, the system picks a port that's free for TCP, and it may be taken for UDP.
const max_port_picks = 100

fn open_port(address: net.Address) -> OpenPort {
  var picks_left = if address.port.number() == 0 { max_port_picks } else { 1 }
  loop {
    stream = net.listen(address.host, address.port)
    port = net.Port.of(local_port(stream)) else panic("a socket's port is in range")
    picks_left -= 1
    datagrams = net.listen_udp(address.host, port) catch e {
      if picks_left == 0 { fail e }
      continue
    }

    return OpenPort { tcp: stream, udp: datagrams }
  }
}

fn local_port(socket: net.Conn) -> Int {
  LocalPort.of_conn(socket) else panic("an open TCP socket has a port")
}

// Other name servers reload on SIGHUP. Since this waits for it, `serving.begin` catches it.
fn log_hangups() {
  var seen = 0
  while Reload.wait(seen) is :again(total) {
    seen = total
    Log.line("SIGHUP is ignored: the zone files are only read at the start, so a restart is needed")
  }
}

fn main() -> u8 {
  options = cli.read<Options>("nameserver", reject_repeats: true) catch e { return cli.report(e) }
  id = read_id(options.id) catch e { return cli.report(e) }
  catalog = load_zones(options.zone) catch e { return io.report(2, "nameserver: {e.reason}") }

  _serving = serving.begin()
  port = open_port(options.listen) catch e { return io.report(1, "nameserver: {e}") }
  Console.line("listening on {options.listen.line_with_port(local_port(port.tcp))}")

  // Whichever ends first cancels the others. SIGTERM ends `tcp.serve`, and a socket's failure ends
  // its own loop. `log_hangups` only ends when it's canceled.
  _ = tasks.race(
    () => serve_udp(port.udp, catalog, id),
    log_hangups,
    () => tcp.serve(port.tcp, catalog, id),
  )
  if listener.is_stopping() { 0 } else { io.report(1, "nameserver: a socket failed") }
}
