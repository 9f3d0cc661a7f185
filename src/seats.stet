// Who is at the table, and at which address.
import net
import sha256
import ./hand
import ./help
import ./player { Name }
import ./refusals { Refusal }
import ./tremor { Shake }

pub const max_players = 16

// A seat is given up after this much silence.
const seat_timeout = 10s

// So a name isn't free for someone else until its last grace period is over.
claim every shake: Shake { hand.max_silence + help.grace(shake) < seat_timeout }

pub type Token = Text where it.size == 32

// A token that moves a seat to `peer`, if it comes back from there.
pub data Offer { peer: net.Peer, token: Token }

pub data Seat {
  name: Name,
  peer: net.Peer,
  token: Token,
  heard_at: Duration,

  // The revision that the client has. It's none until the token comes back, which shows that the
  // address isn't forged, and nothing is streamed to it before then.
  seen: Int? = none,

  // The answer to a `join` that came after play began. That may be a restarted client, or only the
  // network repeating itself, so nothing changes unless this token comes back.
  next_token: Token? = none,

  // The answer to the latest `play` from another address, which may be forged or a straggler.
  offer: Offer? = none,
}

pub spec fn Seat.accepts(self, peer: net.Peer, token: Token) -> Bool {
  (@peer == peer and (@token == token or @next_token == token)) or @offer == Offer { peer, token }
}

// What a `play` says about its client, by which of the seat's tokens it has.
pub type Change = unchanged | restarted | moved

pub data Sender { name: Name, change: Change }

// The longest seated comes first.
pub type Seats { pub readonly all: List<Seat> = [] }
  claim @all.size <= max_players

  // A piece belongs to a name, so no two seats share one.
  claim every later in 0..@all.size {
    every earlier in 0..later { @all[earlier].name != @all[later].name }
  }

  claim every pub method except [remove_silent] {
    every at, was in old @all { @all.get(at)?.name == was.name }
  }

  // Only a `play` that's accepted can move a seat.
  claim every pub method except [hear_from, remove_silent] {
    every at, was in old @all { @all.get(at)?.peer == was.peer }
  }

pub fn Seats.new() -> Seats { Seats {} }

pub spec fn Seats.accept(self, peer: net.Peer, token: Token) -> Bool {
  any seat in @all { seat.accepts(peer, token) }
}

pub spec fn Seats.stream_to(self, peer: net.Peer) -> Bool {
  any seat in @all { seat.peer == peer and seat.seen is not none }
}

// Returns a token for the seat. A client whose reply was lost asks again, and gets the same one.
pub fn Seats.join(edit self, name: Name, peer: net.Peer, new_token: Token, now: Duration) -> Token
    fails Refusal {
  // Nobody's token stops working.
  claim every at, was in old @all { @all.get(at)?.token == was.token }

  if edit @all.first_where(seat => seat.name == name) is some(seat) {
    // Otherwise, anyone could take a player's piece by taking their name.
    if seat.peer != peer { fail :name_in_use }
    seat.heard_at = now
    if seat.seen is none { return seat.token }
    token = seat.next_token else new_token
    seat.next_token = token
    return token
  }

  if @all.size >= max_players { fail :full }
  @all.push(Seat { name, peer, token: new_token, heard_at: now })
  new_token
}

// Notes that a client is still there and what it has seen, and returns who it is.
pub fn Seats.hear_from(
  edit self,
  peer: net.Peer,
  token: Token,
  seen: Int,
  now: Duration,
) -> Sender? {
  // Only a seat's own token can play in its name, and only from the address that it was sent to.
  claim if result is some(sender) {
    any seat in old @all {
      seat.name == sender.name and match sender.change {
        :unchanged => seat.peer == peer and seat.token == token
        :restarted => seat.peer == peer and seat.next_token == token
        :moved => seat.offer == Offer { peer, token }
      }
    }
  }

  claim every seat in old @all {
    if (seat.peer == peer and seat.token == token) or seat.offer == Offer { peer, token } {
      result is not none
    }
  }

  // That ends the seat's silence, and no other seat changes.
  claim every at, seat in @all {
    if result?.name == seat.name { seat.heard_at == now } else { (old @all).get(at) == seat }
  }

  // The seat is then at this address, and a restart or a move leaves it no other token.
  claim every seat in @all {
    if result is some(sender) and sender.name == seat.name {
      seat.peer == peer
        and seat.token == token
        and (sender.change is :unchanged or (seat.next_token is none and seat.offer is none))
    }
  }

  edit seat = @all.first_where(seat => seat.recognize(peer, token) is not none) else return none
  change = try seat.recognize(peer, token)
  if change is not :unchanged { seat = Seat { name: seat.name, peer, token, heard_at: now } }
  seat.heard_at = now
  seat.seen = seen
  Sender { name: seat.name, change }
}

// Returns none unless the seat accepts this token from this address.
fn Seat.recognize(self, peer: net.Peer, token: Token) -> Change? {
  if peer == @peer and matches(token, @token) { return :unchanged }
  if peer == @peer and matches(token, @next_token) { return :restarted }
  if @offer is some(offer) and peer == offer.peer and matches(token, offer.token) { return :moved }
  none
}

// Returns the seat whose current token this is, if it has been played with from this address.
pub fn Seats.find_active(self, peer: net.Peer, token: Token) -> read Seat? {
  @all.first_where(seat => seat.seen is not none and seat.recognize(peer, token) == :unchanged)
}

// If `token` is the current token of a seat at another address, returns one that would move the
// seat to `peer`. A client whose reply was lost asks again, and gets the same one.
pub fn Seats.offer_move(edit self, peer: net.Peer, token: Token, new_token: Token) -> Token? {
  claim (result is not none) == any seat in old @all { seat.token == token and seat.peer != peer }
  claim if result is some(offered) {
    any seat in @all {
      seat.token == token and seat.offer == Offer { peer, token: offered }
    }
  }

  // Nothing else happens yet, and that includes ending the seat's silence.
  claim every at, seat in @all {
    (old @all).get(at) is some(was) and seat == Seat { ..was, offer: seat.offer }
  }

  edit seat =
    @all.first_where(seat => seat.peer != peer and matches(token, seat.token)) else return none
  if seat.offer is some(offer) and offer.peer == peer { return offer.token }
  seat.offer = Offer { peer, token: new_token }
  new_token
}

fn matches(token: Token, issued: Token?) -> Bool {
  issued is some(expected) and sha256.constant_time_eq(expected, token)
}

// Returns the names of those who lost their seats.
pub fn Seats.remove_silent(edit self, now: Duration) -> List<Name> {
  claim every seat in old @all {
    is_silent = now - seat.heard_at > seat_timeout
    result.has(seat.name) == is_silent and @all.has(seat) == not is_silent
  }

  silent = @all.filter(seat => now - seat.heard_at > seat_timeout).map(seat => seat.name)
  @all.retain(seat => not silent.has(seat.name))
  silent
}
