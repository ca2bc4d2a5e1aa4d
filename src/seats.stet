// Shares the TCP connections among callers' addresses, so that one can't take them all.
//
// The listener has such a limit too, but takes a whole IPv6 /48 for one address, and that's usually
// every machine on the network.
must only panic explicitly

import addr { Addr }
import net
import sockets { Sockets }

pub shared port Seats = Ledger { admit }

data Seat { address: Addr, connection: net.ConnId }

pub type Ledger { max_per_address: Int, seats: List<Seat> = [] }

pub fn Ledger.new(max_per_address: Int) -> Ledger { Ledger { max_per_address } }

// Returns false if the address already has its share. A seat is free once its connection closes.
fn Ledger.admit(edit self, address: Addr, connection: net.ConnId) -> Bool {
  @seats.retain(seat => Net.is_open(seat.connection))
  if @seats.count(seat => seat.address == address) >= @max_per_address { return false }
  @seats.push(Seat { address, connection })
  true
}

// Like `Net.accept`, but closes and skips each connection that's beyond its address's share.
pub fn accept(socket: net.Conn) -> Net.accept {
  loop {
    outcome = Net.accept(socket)
    :ok(connection) = outcome else return outcome

    // It has no address if the caller has already reset it.
    if Sockets.peer_address(connection) is some(:ip(peer, _))
        and Seats.admit(peer.address, connection.id()) {
      return outcome
    }
  }
}
