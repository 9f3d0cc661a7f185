// People who sit at the table and keep sending, for a scene about what they do there.
import server/scenarios { checkpoint, wait }
import ./client { Client, SeenHand, SeenTable, hands_of, is_reply, number, sit_down, tag_of }
import ./rhythm { Rhythm }

pub const gran_tremor: List<Rhythm> = [Rhythm(40, 5.0)]

// Clients that keep sending. A pointer is the `X Y BUTTON` of a sample, or "" for a watcher.
pub data Room {
  clients: Map<Text, Client> = Map(),
  pointers: Map<Text, Text> = Map(),
  tremors: Map<Text, List<Rhythm>> = Map(),  // along x, for each hand that isn't steady
}

pub const bare_table = "9000 9000 up"

pub fn Room.new(names: [Str] = ["gran", "kid"]) -> Room {
  var room = Room {}
  for name in names { room.enter(name, bare_table) }
  room
}

pub fn Room.enter(edit self, name: Str, pointer: Str) {
  @clients[name] = sit_down(name)
  @point(name, pointer)
}

// They send nothing more until they point again.
pub fn Room.go_silent(edit self, name: Str) { _ = @pointers.swap_remove(name) }

// They send from this client from now on. Returns their old one, which is still listening.
pub fn Room.switch_to(edit self, take client: Client) -> Client {
  name = copy client.name
  replace(edit @clients[name], client)
}

// Their seat moves to a new address with their next `play`.
pub fn Room.move(edit self, name: Str) {
  var client = @clients[name].elsewhere()
  client.token = client.ask_to_move()
  _ = @switch_to(client)
}

// Everyone who isn't silent sends a `play` in each tick. Returns the lines that they get meanwhile.
pub fn Room.play(self, time: Duration, seen: Int = 999999) -> Map<Text, List<Text>> {
  var received = Map<Text, List<Text>>()
  for _, client in @clients { _ = client.unread() }
  for _ in 0..time / 20ms {
    now = checkpoint().at
    for name, _ in @pointers {
      @clients[name].send("play {@clients[name].token} {seen}\n{@samples(name, now)}")
    }

    wait(20ms)
    for name, _ in @pointers {
      received.get_or_insert(name, []).append(@clients[name].unread())
    }
  }

  received
}

// A hand with a tremor takes 60 samples a second, and sends the last two.
fn Room.samples(self, name: Str, now: Int) -> Text {
  [x, y, button] = @pointers[name].words().list()[..] else return ""
  rhythms = @tremors.get(name) else return "{now} {x} {y} {button}"
  latest = now * 60 / 1000
  samples = [latest - 1, latest].map(i => {
    stray = rhythms.sum(rhythm => rhythm.at(F64(i) / 60.0))
    "{i * 1000 / 60} {number(x) + stray.round().to_int_clamped(-9000, 9000)} {y} {button}"
  })

  samples.join("\n")
}

// ## Hands

pub fn Room.point(edit self, name: Str, pointer: Str) {
  @pointers[name] = pointer
  _ = @play(40ms)
}

// A hand with a tremor first hovers there until that's measured, and the smoothing has caught up.
pub fn Room.pick_up(edit self, name: Str, piece: Int) {
  (x, y) = @places(after: 40ms)[piece]
  @point(name, "{x} {y} up")
  if @tremors.has(name) { _ = @play(4s) }
  @point(name, "{x} {y} down")
  expect @hand(name).activity == "carrying {piece}"
}

// Picks up a piece, and holds it at a place until it has glided there.
pub fn Room.carry(edit self, name: Str, piece: Int, place: Str) {
  @pick_up(name, piece)
  @point(name, "{place} down")
  _ = @play(if @tremors.has(name) { 4s } else { 200ms })
}

// Lets go, and plays on for this long.
pub fn Room.let_go(edit self, name: Str, time: Duration) {
  @pointers[name] = @pointers[name].replace("down", "up")
  _ = @play(time)
}

// Carries a piece to a place, sets it down, and lets its grace period pass.
pub fn Room.put(edit self, name: Str, piece: Int, place: Str) {
  @carry(name, piece, place)
  @let_go(name, 600ms + 50ms * @hand(name).shake)
}

// Joins piece 0 to piece 1, and lets the grace period pass.
pub fn Room.gran_joins_two(edit self) {
  @put("gran", 1, "350 225")
  @put("gran", 0, "250 225")
}

// Clicks at a place in every other tick, for up to this long. Returns whether that got a piece.
pub fn Room.snatches(edit self, name: Str, place: Str, time: Duration) -> Bool {
  for tick in 0..time / 20ms {
    @pointers[name] = "{place} {if tick % 2 == 0 { "up" } else { "down" }}"
    if @hand(name).activity.starts_with("carrying") { return true }
  }

  false
}

// ## Requests

// Sends a request, with the sender's token after its first word, and returns any refusal.
pub fn Room.ask(self, name: Str, request: Str) -> Text {
  client = @clients[name]
  (verb, rest) = request.cut(' ')
  client.send("{verb} {client.token} {rest else ""}")
  wait(20ms)
  client.unread().filter(is_reply).join("\n")
}

pub fn Room.change_to(self, jigsaw: Str, n: Int) {
  expect @ask("kid", "propose {n} {jigsaw}") == "" and @ask("gran", "agree {n}") == ""
}

// Spreads in round 1, and returns the moves that everyone then sees.
pub fn Room.spread(self, name: Str = "gran") -> List<Placed> {
  before = @places()
  expect @ask(name, "spread 1") == ""
  moves = @moves_since(before)
  for _, client in @clients {
    for (piece, x, y) in moves { expect client.sees("at {piece}") == "{x} {y}" }
  }

  moves
}

// ## Looking

// Plays a tick, and returns this player's hand.
pub fn Room.hand(self, name: Str) -> SeenHand {
  hands_of(name, @play(20ms)[name]).last() else panic("{name} has no hand")
}

// Whether there are frames, and each shows Gran doing this with a shake of 40, give or take 2.
pub fn gran_is(activity: Str, lines: [Text]) -> Bool {
  frames = lines.count(line => line.starts_with("frame "))
  matching =
    hands_of("gran", lines).count(hand => hand.activity == activity and 38 <= hand.shake <= 42)
  frames > 0 and matching == frames
}

// Plays on, and returns the `table` datagram that everyone then gets, from ROUND up to the tag.
pub fn Room.status(self, after: Duration = 20ms) -> Text {
  statuses = @play(after).map((name, lines) => {
    frame = lines.last_where(line => line.starts_with("frame ")) else panic("there's no frame")
    prefix = "table {frame.words().list()[1]} "
    from = lines.find_where(line => line.starts_with(prefix)) else panic("there's no table")
    expect lines.last() == tag_of(@clients[name].token)
    copy lines[from..lines.size - 1].join(", ").trim_prefix(prefix)
  })

  expect statuses.all(status => status == statuses[0])
  statuses[0]
}

// Plays on, and returns where each piece is then drawn.
pub fn Room.places(self, after: Duration = 200ms) -> List<(Int, Int)> {
  seen = SeenTable(@play(after, seen: 0)[@pointers.keys()[0]])
  List.filled_by(seen.rows.size, piece => seen.place(piece))
}

// A piece, and the x and y of its center.
pub type Placed = (Int, Int, Int)

pub fn Room.moves_since(self, before: [(Int, Int)]) -> List<Placed> {
  var moves = List<Placed>()
  for piece, (x, y) in @places() {
    if (x, y) != before[piece] { moves.push((piece, x, y)) }
  }

  moves
}

// ## Rooms to start from

// Gran and the kid, ten seconds after she set these pieces down.
pub fn room_with(pieces: [Placed]) -> Room {
  var room = Room()
  for (piece, x, y) in pieces { room.put("gran", piece, "{x} {y}") }
  _ = room.play(10s)
  places = room.places()
  for (piece, x, y) in pieces { expect places[piece] == (x, y) }
  room
}

// The same, but Gran then has her tremor, and holds piece 0 at about this place.
pub fn room_with_gran_carrying(place: Str, pieces: [Placed] = []) -> Room {
  var room = room_with(pieces)
  room.tremors["gran"] = gran_tremor
  room.carry("gran", 0, place)
  expect gran_is("carrying 0", room.play(100ms)["gran"])
  room
}

// The shelf has `first`, which is on the table, then the finished `done`, and then p0 to p17.
pub fn room_with_full_shelf(first: Str) -> Room {
  var room = Room([])
  room.enter("watcher", "")
  jigsaws = ["done 1 1"] + List.filled_by(18, i => "p{i} 2 2") + ["first {first}"]
  for i, jigsaw in jigsaws { expect room.ask("watcher", "propose {i + 1} {jigsaw}") == "" }
  for name in ["gran", "kid"] { room.enter(name, "") }
  room
}
