// The server's one loop. It owns all of the state, so requests take effect one after another.
import codec
import error
import keys
import net
import ./player { Name }
import ./protocol
import ./seats { Refusal, Seats }

// With a key this long, no reply to a `join` is larger than the request. So a forged sender's
// address can't be used to flood someone else.
pub const min_key_size = 32

type Server { socket: read net.Socket, family_key: read keys.Key, seats: Seats = Seats() }

// Serves until it's canceled.
pub fn run(socket: net.Socket, family_key: keys.Key) {
  var server = Server { socket, family_key }
  loop {
    var datagram = List<u8>()
    match Udp.receive(server.socket, edit datagram, protocol.max_datagram_size) {
      :ok(_, sender) => server.handle(datagram, sender)
      :refused | :timed_out => {}
      :canceled => return
      :closed | :malformed => fail error.other("the socket failed")
    }
  }
}

fn Server.handle(edit self, datagram: [u8], sender: net.Peer) {
  // Anything else gets no reply, since two servers could go on refusing each other forever.
  request = protocol.parse(datagram) else return
  match request {
    :join(name, key) => @join(name, key, sender)
  }
}

fn Server.join(edit self, name: Name, key: Str, sender: net.Peer) {
  if key.size < min_key_size { return }
  matched = keys.equal(@family_key, key) catch e {
    return Log.line("couldn't check a player's key: {e}")
  }

  if matched is none { return @refuse(sender, :wrong_key) }
  token = @seats.join(name, sender, codec.hex(Random.bytes(16))) catch refusal {
    return @refuse(sender, refusal)
  }

  @send(sender, "seat {token}\n")
}

fn Server.refuse(self, peer: net.Peer, refusal: Refusal) { @send(peer, "refused {refusal.name}\n") }

// A datagram that can't be sent is no worse than one that's lost, which the protocol allows for.
fn Server.send(self, peer: net.Peer, datagram: Str) { _ = Udp.reply(@socket, peer, datagram) }
