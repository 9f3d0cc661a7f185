// A client that keeps its own table, for a scene about lost, repeated and late datagrams.
import random
import server/scenarios { wait }
import ./client { Client, key, number, sit_down }

// A client that follows README.md, on a network that loses, repeats and reorders datagrams.
pub data FarClient {
  client: Client,
  sent: List<Text>,
  received: List<Text> = [],
  round: Int = 0,
  seen: Int = 0,
  rows: Map<Text, Text> = Map(),  // each piece's line
  frame_time: Int = -1,
  hands: List<Text> = [],
}

pub fn FarClient.new(name: Str) -> FarClient {
  FarClient { client: sit_down(name), sent: ["join {name} {key}"] }
}

// Returns what arrives when a datagram is sent, which with some chance is any earlier one instead.
fn deliver(datagram: Str, edit earlier: List<Text>, loss: F64, edit rng: random.Rng) -> Text {
  earlier.push(datagram)
  if rng.chance(loss) { earlier[rng.below(earlier.size)] } else { datagram }
}

pub fn FarClient.play(edit self, samples: [Text], loss: F64, edit rng: random.Rng) {
  request = if @client.token.is_empty() {
    "join {@client.name} {key}"
  } else {
    "play {@client.token} {@seen}\n{samples.join("\n")}"
  }

  @client.send(deliver(request, edit @sent, loss, edit rng))

  var datagram = List<u8>()
  while Udp.receive_now(@client.socket, edit datagram, 1200) is :ok(_, _) {
    text = deliver(datagram.utf8_lossy(), edit @received, loss, edit rng)
    @read(text)
    datagram.clear()
  }
}

// Plays on a perfect network.
pub fn FarClient.settle(edit self, samples: [Text] = []) {
  var rng = random.new(0)
  for _ in 0..20 {
    @play(samples, 0.0, edit rng)
    wait(20ms)
  }
}

pub fn FarClient.read(edit self, datagram: Str) {
  body = datagram.strip_suffix("for {@client.token.first_bytes(8)}\n")
  is_mine = body is not none
  lines = (body else datagram).lines()
  match lines[0].words().list() {
    ["refused", "no_seat"] => @client.token = ""
    ["seat", token] if @client.token.is_empty() => {
      @client.token = token
      (@round, @seen, @rows, @frame_time) = (0, 0, Map(), -1)
    }
    ["frame", time, _] if is_mine and number(time) > @frame_time => {
      @frame_time = number(time)
      @hands = lines[2..].map(line => copy line)
      round = number(lines[1].words().list()[5])
      if round != @round { (@round, @seen, @rows) = (round, 0, Map()) }
    }
    ["pieces", from, to, round] if is_mine and number(from) <= @seen < number(to) => {
      if number(round) != @round { return }
      @seen = number(to)
      for line in lines[1..] { @rows[line.words().list()[1]] = line }
    }
    else => {}
  }
}

// The samples of a whole drag, for a bad network. Room sends each sample once or twice, but any of
// these can be repeated until it gets through.
pub fn FarClient.samples_to_put(self, piece: Int, place: Str, time: Int = 0) -> List<Text> {
  from = @rows["{piece}"].trim_prefix("at {piece} ")
  [
    "{time} {from} down",
    "{time + 300} {place} down",
    "{time + 600} {place} up",
    "{time + 900} {place} up",
  ]
}
