// Answers queries over TCP, where each message follows its length (RFC 1035, section 4.2.2).
import cores
import net
import sockets { Sockets }
import server/listener { Connection }
import ./catalog { Catalog }
import ./responder
import ./seats { Ledger, Seats }
import ./server_id { ServerId }

const patience = 5s

const options: listener.Options = listener.Options {
  ..seats.options,
  idle_timeout: patience,
  request_read_timeout: patience,
  write_timeout: patience,
  shutdown_timeout: 1s,
  http: true,  // A query's length and id can be any bytes, even those that begin HTTP or TLS.
}

// Returns once the socket has closed, or the server has been told to stop.
pub fn serve(socket: net.Conn, catalog: Catalog, id: ServerId?) {
  // The listener can't see a reply that waits in the system's buffer, so the system times that, on
  // each connection. It drops one without telling the caller, so the listener gets to act first.
  if Sockets.set_option(socket, :user_timeout, :time(patience + 1s)) is :failed(reason) {
    Log.line("a caller that doesn't read is only timed once its buffer is full: {reason}")
  }

  with Seats = Ledger.new(options.effective_max_connections()) {
    listener.serve_on(
      socket,
      options,
      () => seats.accept(socket),
      connection => converse(edit connection, catalog, id),
      end_silently,
    )
  }
}

// The listener offers a last word to a caller that's turned away or cut off. DNS has none to send,
// since its only messages from a server are replies.
fn end_silently(_socket: net.Conn, _reason: listener.EndReason) {}

fn converse(edit connection: Connection, catalog: Catalog, id: ServerId?) {
  loop {
    connection.mark_idle()
    answer_next(edit connection, catalog, id)
  }
}

spec fn framed(message: [u8]) -> [u8] { big_endian_bytes(message.size, 2) + message }

fn answer_next(edit connection: Connection, catalog: Catalog, id: ServerId?) {
  // Promise: it takes exactly one message from the stream, and sends that message's reply once.
  claim before responder.respond(zones, _, transport, told) {
    identical(zones, catalog) and transport == :tcp and told == id
  }

  claim if succeeds {
    any responder.respond(_, asked, _, _) returned _ {
      connection.consumed == old connection.consumed + framed(asked)
    }
  }

  claim before Connection.send(_, sent) {
    any responder.respond returned outcome { outcome is some(bytes) and sent == framed(bytes) }
  }

  claim responder.respond.calls.size <= 1
  claim if succeeds {
    Connection.send.calls.size == if responder.respond returned some(_) { 1 } else { 0 }
  }

  size = connection.read_exact(2).be16(0) else panic("two bytes were read")
  message = connection.read_exact(size)

  // A large reply takes a while, so another thread works it out while this one answers datagrams.
  outcome = cores.compute(() => responder.respond(catalog, message, :tcp, id))
    else fail listener.EndReason.aborted
  bytes = outcome else return
  connection.send(concat([u16(bytes.size).be_bytes(), bytes]))
}
