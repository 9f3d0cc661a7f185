// Who is at the table, and at which address.
import net
import ./player { Name }

pub const max_players = 16

pub type Refusal = wrong_key | name_in_use | full

pub data Seat { name: Name, peer: net.Peer, token: Text }

pub type Seats { pub readonly all: List<Seat> = [] }

pub fn Seats.new() -> Seats { Seats {} }

// Returns the seat's token. A client whose reply was lost asks again, and gets the same one.
pub fn Seats.join(edit self, name: Name, peer: net.Peer, new_token: Str) -> Text fails Refusal {
  if @all.first_where(seat => seat.name == name) is some(seat) {
    // Otherwise, anyone could take a player's piece by taking their name.
    if seat.peer != peer { fail :name_in_use }
    return seat.token
  }

  if @all.size >= max_players { fail :full }
  @all.push(Seat { name, peer, token: new_token })
  new_token
}
