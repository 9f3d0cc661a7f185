// A full table of players fills the shelf with the largest jigsaws, finishes one and spreads
// another out from a single pile, on the built server and over real sockets.
import exec
import net
import settings
import tasks

const key = "our family loves jigsaws on sunday afternoons"
const player_count = 16
const side = 40
const piece_count = side * side
const corner = 2175  // Where piece 0 goes, for the picture to be in the middle of the table.
const middle = 4125

type Row = at(x: Int, y: Int) | joined(Int)

type Client {
  socket: net.Socket,
  token: Text,
  time: Int = 0,
  round: Int = 0,
  seen: Int = 0,
  rows: Map<Int, Row> = Map(),
  frame_at: MonotonicTime? = none,
  longest_gap: Duration = 0s,  // between frames
}

fn number(word: Str) -> Int { word.to_int() else panic("{word} isn't a number") }

fn send(socket: net.Socket, text: Str) {
  if Udp.write(socket, text) is not :sent { panic("the server has gone") }
}

// Sends a request from a new socket, and takes the token that follows `word` in the reply.
fn connect(port: net.Port, request: Str, word: Str) -> Client {
  :ok(socket) = Udp.connect("127.0.0.1", port) else panic("there's no socket")
  send(socket, request)
  var reply = List<u8>()
  _ = tasks.limit_waits(10s, () => Udp.receive(socket, edit reply, 1200))
  token = reply.trim().strip_prefix("{word} ") else panic("the reply wasn't `{word}`")
  Client { socket, token: token.utf8_lossy() }
}

fn Client.new(port: net.Port, name: Str) -> Client { connect(port, "join {name} {key}", "seat") }

fn Client.move(edit self, port: net.Port) {
  self = Client { ..connect(port, "play {@token} {@seen}", "moved"), time: @time }
}

fn Client.read_datagram(edit self, text: Str) {
  body = text.strip_suffix("for {@token.first_bytes(8)}\n") else return
  lines = body.lines()
  if lines[0].starts_with("frame ") {
    now = Clock.monotonic()
    @longest_gap = max(@longest_gap, now - (@frame_at else now))
    @frame_at = now
    latest = number(lines[1].words().list()[5])
    if latest > @round { (@round, @seen, @rows) = (latest, 0, Map()) }
  }

  ["pieces", from, to, round] = lines[0].words().list()[..] else return
  if number(round) != @round or not (number(from) <= @seen < number(to)) { return }
  @seen = number(to)
  for line in lines[1..] {
    match line.words().list() {
      ["at", piece, x, y] => @rows[number(piece)] = :at(number(x), number(y))
      ["joined", piece, other] => @rows[number(piece)] = :joined(number(other))
      else => panic("{line} isn't a row")
    }
  }
}

fn Client.catch_up(edit self) {
  var datagram = List<u8>()
  while Udp.receive_now(@socket, edit datagram, 1200) is :ok(_, _) {
    @read_datagram(datagram.utf8_lossy())
    datagram.clear()
  }

  send(@socket, "play {@token} {@seen}")
}

// Sends a whole drag in one datagram, so that the jigsaw takes seconds instead of days.
fn Client.place(edit self, piece: Int, target: Str) {
  :at(x, y) = @rows[piece] else panic("piece {piece} was joined before anyone moved it")
  var text = "play {@token} {@seen}\n"
  for sample in ["{x} {y} down", "{target} down", "{target} up", "{target} up"] {
    @time += 300
    text.add("{@time} {sample}\n")
  }

  send(@socket, text)
}

fn Client.has_every_piece(self) -> Bool { @rows.size == piece_count }

fn Client.sees_it_finished(self) -> Bool {
  @has_every_piece() and @rows.count((_, row) => row is :at(_, _)) == 1
}

fn wait_until(edit clients: [Client], what: Str, is_ready: fn(Client) -> Bool) {
  began = Clock.monotonic()
  while not clients.all(is_ready) {
    if Clock.monotonic() - began > 40s { panic("timed out before {what}") }
    for edit client in clients { client.catch_up() }
    _ = tasks.sleep(20ms)
  }

  Console.print("{what} after {Clock.monotonic() - began}")
}

// Nobody has a hand yet, so the proposal passes at once, and N keeps up with ROUND.
fn change_jigsaw(edit clients: [Client], picture: Int) {
  round = clients[0].round
  request = "propose {clients[0].token} {round} {picture.zero_pad(32)} {side} {side}"
  send(clients[0].socket, request)
  wait_until(
    edit clients,
    "everyone had jigsaw {picture}",
    client => client.round == round + 1 and client.has_every_piece(),
  )
}

fn Client.pile_size(self) -> Size { @rows.count((_, row) => row == :at(middle, middle)) }

// Everyone's pointer stays over the pile, which makes each frame as costly as it can be.
fn pile_up(edit clients: [Client]) {
  for round in 0..piece_count / player_count {
    for i, edit client in clients {
      client.place(round * player_count + i, "{middle} {middle}")
      client.catch_up()
    }

    _ = tasks.sleep(20ms)
  }

  wait_until(edit clients, "everyone had the pile", client => client.pile_size() == piece_count)
  piled_at = Clock.monotonic()
  wait_until(edit clients, "the grace periods were over", _ => Clock.monotonic() - piled_at > 10s)
}

fn spread_pile(edit clients: [Client]) {
  clients[0].longest_gap = 0s
  for client in clients { send(client.socket, "spread {client.token} {client.round}") }
  wait_until(edit clients, "everyone had it spread out", client => client.pile_size() == 1)

  rows = clients[0].rows
  if clients.any(client => client.rows != rows) { panic("the tables differ") }
  spots = rows.values().filter(row => row is :at(x, y) and x % 150 == 75 and y % 150 == 75)
  if Set.of(spots).size != piece_count { panic("a piece has no spot of its own") }
  for (piece, x, y) in [(0, 4125, 3975), (1, 3975, 4125), (4, 3975, 3975), (1599, 4125, 4125)] {
    if rows[piece] != :at(x, y) { panic("piece {piece} went to the wrong spot") }
  }

  gap = clients[0].longest_gap
  Console.print("the longest gap between frames was {gap}")
  if gap >= 500ms { panic("the frames stopped") }
}

fn start_server(port: net.Port) -> exec.Child {
  program = Env.get("PROGRAM") else panic("PROGRAM isn't set")
  command = exec.any_program(program, [
    "--listen",
    "127.0.0.1:{port}",
    "--columns",
    "{side}",
    "--rows",
    "{side}",
  ])
  options = exec.Start {
    output: :pipe,
    error: :inherit,
    settings: [exec.EnvVar { name: "FAMILY_KEY", value: key }],
  }

  :started(server) = exec.start(command, options) else panic("the server didn't start")
  if Exec.stream(server, :output)?.next() is none { panic("the server didn't start") }
  server
}

fn main() {
  port = settings.port("PORT") else panic("PORT isn't set")
  server = start_server(port)
  var clients = List.filled_by(player_count, i => Client(port, "player{i}"))
  wait_until(edit clients, "everyone had the table", Client.has_every_piece)
  for picture in 1..20 { change_jigsaw(edit clients, picture) }

  for round in 0..piece_count / player_count {
    if round == 50 {
      for edit client in clients { client.move(port) }
      wait_until(edit clients, "everyone had the table at a new port", Client.has_every_piece)
    }

    for i, edit client in clients {
      // This stride visits every piece, and makes many islands that have to join up later.
      piece = (round * player_count + i) * 777 % piece_count
      client.place(piece, "{corner + piece % side * 100} {corner + piece / side * 100}")
      client.catch_up()
    }

    _ = tasks.sleep(20ms)
  }

  wait_until(edit clients, "the last join was seen", Client.sees_it_finished)
  if clients.any(client => client.rows != clients[0].rows) { panic("the tables differ") }

  _ = exec.stop(server, :kill, 10s)
  restarted = start_server(port)
  clients = [Client(port, "gran")]
  wait_until(edit clients, "the finished jigsaw came back", Client.sees_it_finished)
  for picture in [1, 19] { change_jigsaw(edit clients, picture) }
  if not clients[0].sees_it_finished() { panic("the shelf took the jigsaw apart") }
  change_jigsaw(edit clients, 20)

  for i in 1..player_count { clients.push(Client(port, "player{i}")) }
  wait_until(edit clients, "everyone was back", Client.has_every_piece)
  pile_up(edit clients)
  spread_pile(edit clients)
  if exec.stop(restarted, :term, 10s) is not :exited(0) { panic("the server didn't stop cleanly") }
}
