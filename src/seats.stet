// Who is at the table, and at which address.
import net
import sha256
import ./hand
import ./help
import ./player { Name }
import ./tremor { Shake }

pub const max_players = 16

// A seat is given up after this much silence.
const seat_timeout = 10s

// So a name isn't free for someone else until its last grace period is over.
claim every shake: Shake { hand.max_silence + help.grace(shake) < seat_timeout }

pub type Token = Text where it.size == 32
pub type Refusal = wrong_key | name_in_use | full | no_seat

pub data Seat {
  name: Name,
  peer: net.Peer,
  token: Token,
  heard_at: Duration,

  // The revision that the client has. It's none until the token comes back, which shows that the
  // address isn't forged, and nothing is streamed to it before then.
  seen: Int? = none,

  // The answer to a `join` that came after play began. That may be a restarted client, or only the
  // network repeating itself, so nothing changes unless this token comes back.
  next_token: Token? = none,
}

pub data Sender { name: Name, has_restarted: Bool }

pub type Seats { pub readonly all: List<Seat> = [] }
  claim @all.size <= max_players

  // A piece belongs to a name, so no two seats share one, and a name stays at its address.
  claim every later in 0..@all.size {
    every earlier in 0..later { @all[earlier].name != @all[later].name }
  }

  claim every pub method except [remove_silent] {
    every at, was in old @all {
      @all.get(at) is some(seat) and seat.name == was.name and seat.peer == was.peer
    }
  }

pub fn Seats.new() -> Seats { Seats {} }

// Returns a token for the seat. A client whose reply was lost asks again, and gets the same one.
pub fn Seats.join(edit self, name: Name, peer: net.Peer, new_token: Token, now: Duration) -> Token
    fails Refusal {
  // Nobody's token stops working.
  claim every at, was in old @all { @all.get(at)?.token == was.token }

  if edit @all.first_where(seat => seat.name == name) is some(seat) {
    // Otherwise, anyone could take a player's piece by taking their name.
    if seat.peer != peer { fail :name_in_use }
    seat.heard_at = now
    if seat.seen is none { return seat.token }
    token = seat.next_token else new_token
    seat.next_token = token
    return token
  }

  if @all.size >= max_players { fail :full }
  @all.push(Seat { name, peer, token: new_token, heard_at: now })
  new_token
}

// Notes that a client is still there and what it has seen, and returns who it is.
pub fn Seats.hear_from(
  edit self,
  peer: net.Peer,
  token: Token,
  seen: Int,
  now: Duration,
) -> Sender? {
  // Only a seat's own address and token can play in its name.
  claim if result is some(sender) {
    any seat in old @all {
      seat.name == sender.name
        and seat.peer == peer
        and if sender.has_restarted { seat.next_token == token } else { seat.token == token }
    }
  }

  claim every seat in old @all {
    if seat.peer == peer and seat.token == token { result is not none }
  }

  // That ends the seat's silence, and no other seat changes.
  claim every at, seat in @all {
    if result?.name == seat.name { seat.heard_at == now } else { (old @all).get(at) == seat }
  }

  edit seat = @all.first_where(
    seat => seat.peer == peer and (matches(token, seat.token) or matches(token, seat.next_token))
  ) else return none
  has_restarted = matches(token, seat.next_token)
  if has_restarted { (seat.token, seat.next_token) = (token, none) }
  seat.heard_at = now
  seat.seen = seen
  Sender { name: seat.name, has_restarted }
}

fn matches(token: Token, issued: Token?) -> Bool {
  issued is some(expected) and sha256.constant_time_eq(expected, token)
}

// Returns the names of those who lost their seats.
pub fn Seats.remove_silent(edit self, now: Duration) -> List<Name> {
  claim every seat in old @all {
    is_silent = now - seat.heard_at > seat_timeout
    result.has(seat.name) == is_silent and @all.has(seat) == not is_silent
  }

  silent = @all.filter(seat => now - seat.heard_at > seat_timeout).map(seat => seat.name)
  @all.retain(seat => not silent.has(seat.name))
  silent
}
