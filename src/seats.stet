// Who gets a TCP connection. A new one is turned away if:
// 1. its address already has its share, which is 320 of the 512 seats;
// 2. only the reserve of 64 is left, and its address has eight or more; or
// 3. every seat is taken, and the listener finds no unused connection to replace.
//
// The listener applies rules 2 and 3, and the eight is its own number. It takes a whole IPv6 /48
// for one address, and that's usually every machine on the network, so it can't apply rule 1.
// `accept` does that, before the listener sees the connection.
must only panic explicitly

import addr { Addr }
import net
import sockets { Sockets }
import server/listener

// The listener lowers this if the machine lacks the descriptors or the memory. The share and the
// reserve then shrink in step.
const max_seats = 512

// One address is owed 256. It gets more, since a connection that it has just closed still counts
// until the server notices.
const address_share = 320

// The listener has no setting for a reserve. It keeps an eighth of the seats whenever its
// `max_per_address` is half of them or more, so that's set to all the seats outside the reserve.
const reserve = max_seats / 8

// The listener's part of the rules above.
pub const options: listener.Options = listener.Options {
  max_connections: max_seats,
  max_per_address: max_seats - reserve,
  evict_when_full: :unused,

  // These decide how many seats fit. A connection opens no file but its socket, and the default of
  // one would leave too few of the usual 1,024 descriptors for 512 seats.
  files_per_connection: 0,
  memory_per_connection: 256 << 10,  // the largest query and reply, and a buffer for each

  // A connection that waits in line isn't read, so it keeps its seat after its caller closes it.
  queues_new_callers: false,
}

pub shared port Seats = Ledger { admit }

data Seat { address: Addr, connection: net.ConnId }

pub type Ledger { share: Int, seats: List<Seat> = [] }

// `seat_count` is how many seats the listener has on this machine.
pub fn Ledger.new(seat_count: Int) -> Ledger {
  share = seat_count.mul_div(address_share, max_seats, :ceiling)
    else panic("a share is less than the whole")
  Ledger { share }
}

// Returns false if the address already has its share. A seat is free once its connection closes.
fn Ledger.admit(edit self, address: Addr, connection: net.ConnId) -> Bool {
  @seats.retain(seat => Net.is_open(seat.connection))
  if @seats.count(seat => seat.address == address) >= @share { return false }
  @seats.push(Seat { address, connection })
  true
}

// Like `Net.accept`, but closes and skips each connection that's beyond its address's share.
pub fn accept(socket: net.Conn) -> Net.accept {
  loop {
    outcome = Net.accept(socket)
    :ok(connection) = outcome else return outcome

    // It has no address if the caller has already reset it.
    if Sockets.peer_address(connection) is some(:ip(peer, _))
        and Seats.admit(peer.address, connection.id()) {
      return outcome
    }

    _ = take outcome  // Dropping a connection closes it.
  }
}
