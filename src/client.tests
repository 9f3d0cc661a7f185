// One client's socket, for a scene that says exactly which datagrams are sent, and from where.
import net
import tasks
import server/scenarios { udp_connect_to, write_bytes }

pub const key = "0123456789abcdef0123456789abcdef"

// Sends a datagram from the named socket, and returns the next one to arrive, or "" for silence.
// It can't keep up with the stream, so anyone who plays needs a Client.
pub fn ask(socket: Str, datagram: [u8]) -> Text {
  udp_connect_to(socket, 8090)
  write_bytes(socket, datagram, 100ms).bytes().utf8_lossy()
}

pub data Client { name: Text, socket: net.Socket, token: Text = "" }

// Each one has a new address.
pub fn Client.new(name: Str, token: Str = "") -> Client {
  :ok(socket) = Udp.connect("127.0.0.1", 8090) else panic("{name} has no socket")
  Client { name, socket, token }
}

pub fn sit_down(name: Str) -> Client {
  var client = Client(name)
  [reply] = client.exchange("join {name} {key}")[..] else panic("{name} didn't get one reply")
  client.token = reply.strip_prefix("seat ") else panic("{name} has no seat")
  client
}

// The same name and token, at a new address.
pub fn Client.elsewhere(self) -> Client { Client(@name, @token) }

// ## Sending and receiving

pub fn Client.send(self, datagram: Str) { expect Udp.write(@socket, datagram) is :sent }

// Returns the lines that have arrived and haven't been read yet.
pub fn Client.unread(self) -> List<Text> {
  var received = List<u8>()
  while Udp.receive_now(@socket, edit received, 1200) is :ok(_, _) {}
  received.utf8_lossy().lines().map(line => copy line)
}

// Sends a datagram, and returns the lines that arrive in the next 200 ms. Each of the methods below
// takes that long.
pub fn Client.exchange(self, datagram: Str) -> List<Text> {
  @send(datagram)
  var received = List<u8>()
  tasks.limit_waits(200ms, () => {
    while Udp.receive(@socket, edit received, 1200) is :ok(_, _) {}
  })

  received.utf8_lossy().lines().map(line => copy line)
}

// ## Requests

// SEEN is 0, so the lines that it returns have the whole table.
pub fn Client.play(self, samples: Str = "") -> List<Text> {
  @exchange("play {@token} 0\n{samples}")
}

// Returns the rest of the latest line that begins with these words, or "" if there's none.
pub fn Client.sees(self, words: Str) -> Text {
  line = @play().last_where(line => line.starts_with("{words} ")) else return ""
  line.trim_prefix("{words} ")
}

pub fn Client.revision(self) -> Int { number(@sees("frame").words().list()[1]) }

// Returns the `box` lines of the reply to `shelf`, without that word.
pub fn Client.boxes(self) -> List<Text> {
  lines = @exchange("shelf {@token}")
  rest = lines[(lines.find("shelf") else panic("{@name} got no shelf")) + 1..]
  end = rest.find(tag_of(@token)) else panic("the shelf has no tag")
  rest[..end].map(line => copy line.strip_prefix("box ") else panic("{line} isn't a box"))
}

// Returns the token in the reply.
pub fn Client.join_again(self) -> Text {
  lines = @exchange("join {@name} {key}")
  reply = lines.first_where(line => line.starts_with("seat ")) else panic("{@name} has no seat")
  reply.trim_prefix("seat ")
}

// Plays from an address that isn't the seat's, and returns the token that's offered.
pub fn Client.ask_to_move(self, samples: Str = "") -> Text {
  lines = @play(samples)
  expect lines.size == 1 and lines[0].starts_with("moved ")
  lines[0].trim_prefix("moved ")
}

pub fn Client.is_refused(self, token: Str) -> Bool {
  @exchange("play {token} 0").filter(is_reply) == ["refused no_seat"]
}

// ## Reading lines

pub fn number(word: Str) -> Int { word.to_int() else panic("{word} isn't a number") }

pub fn is_reply(line: Str) -> Bool { line.cut(' ').0 is "seat" | "moved" | "refused" }
pub fn is_join(line: Str) -> Bool { line.starts_with("joined ") }

pub fn tag_of(token: Str) -> Text { "for {token.first_bytes(8)}" }

// The lines that end frames and pages, without repeats.
pub fn tags(lines: [Text]) -> List<Text> {
  Set.of(lines.filter(line => line.starts_with("for "))).keys()
}

// A `hand` line of a frame. `activity` is the words after SHAKE, such as "carrying 0".
pub data SeenHand { x: Int, y: Int, shake: Int, activity: Text }

// Returns this player's hand in each frame that shows it.
pub fn hands_of(name: Str, lines: [Text]) -> List<SeenHand> {
  lines.filter(line => line.starts_with("hand {name} ")).map(line => {
    words = line.words().list()
    [_, _, x, y, shake, ..] = words[..] else panic("{line} isn't a hand")
    SeenHand { x: number(x), y: number(y), shake: number(shake), activity: words[5..].join(" ") }
  })
}

pub fn least_shake(name: Str, lines: [Text]) -> Int {
  hands_of(name, lines).map(hand => hand.shake).min() else panic("no frame shows {name}")
}

// A row is a piece's `at` or `joined` line.
pub data SeenTable { columns: Int, rows: List<Text> }

// Reads the latest row of every piece in the latest frame's jigsaw. A `play` with a SEEN of 0 only
// gets all of them if there are at most 200.
pub fn SeenTable.new(lines: [Text]) -> SeenTable {
  jigsaw = lines.last_where(line => line.starts_with("jigsaw ")) else panic("there's no frame")
  [_, columns, rows, ..] = jigsaw.words().list()[..] else panic("{jigsaw} has no sides")
  SeenTable {
    columns: number(columns),
    rows: List.filled_by(number(columns) * number(rows), piece => {
      starts = ["at {piece} ", "joined {piece} "]
      copy lines.last_where(line => starts.any(start => line.starts_with(start)))
        else panic("piece {piece} has no row")
    }),
  }
}

// Where a piece is drawn, by the rule in README.md.
pub fn SeenTable.place(self, piece: Int) -> (Int, Int) {
  words = @rows[piece].words().list()
  if words[0] == "at" { return (number(words[2]), number(words[3])) }

  other = number(words[2])
  (x, y) = @place(other)
  (across, down) = (piece % @columns - other % @columns, piece / @columns - other / @columns)
  (x + 100 * across, y + 100 * down)
}
