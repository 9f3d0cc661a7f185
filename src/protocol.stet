// The text of the datagrams, which README.md describes.
import unicode
import ./cutting { Cut, Side }
import ./feed { Page }
import ./game { Game }
import ./geometry { Coordinate, Point }
import ./hand { Activity, Sample }
import ./player { Name }
import ./proposals { Choice, Proposals }
import ./refusals { Refusal }
import ./seats { Seats, Token }
import ./shelf { JigsawId, Picture, Shelf }

// Small enough to cross the internet without being split into fragments.
pub const max_datagram_size = 1200

// Any count of milliseconds from a real clock is in this range, and so is exact as a Duration.
type Milliseconds = Int where 0 <= it <= 1_000_000_000_000_000

pub type Request =
  | join(name: Name, key: Text)
  | play(token: Token, seen: Int, samples: List<Sample>)
  | shelf(token: Token)
  | choose(token: Token, number: Int, choice: Choice)
  | spread(token: Token, round: Int)

pub fn parse(datagram: [u8]) -> Request? {
  lines = (try datagram.utf8()).lines()
  first_line = try lines.first()
  words = first_line.words().list()
  match words {
    ["join", name, _, ..] if lines.size == 1 => {
      key = unicode.trim(after_first_word(after_first_word(first_line)))
      :join(try Name.of(name), key)
    }
    ["play", token, seen] => {
      var samples = List<Sample>()
      for line in lines[1..] { samples.push(try parse_sample(line)) }
      :play(try Token.of(token), try seen.parse_digits(10), samples)
    }
    ["shelf", token] if lines.size == 1 => :shelf(try Token.of(token))
    ["spread", token, round] if lines.size == 1 => {
      :spread(try Token.of(token), try round.parse_digits(10))
    }
    [verb, token, number, ..] if lines.size == 1 => {
      choice = try parse_choice(verb, words[3..])
      :choose(try Token.of(token), try number.parse_digits(10), choice)
    }
    else => none
  }
}

fn parse_choice(verb: Str, details: [Str]) -> Choice? {
  match details {
    [picture, columns, rows] if verb == "propose" => {
      cut = Cut { columns: try parse_side(columns), rows: try parse_side(rows) }
      :propose(JigsawId { picture: try Picture.of(picture), cut })
    }
    [] if verb == "agree" => :agree
    [] if verb == "decline" => :decline
    else => none
  }
}

fn parse_side(word: Str) -> Side? { Side.of(try word.parse_digits(10)) }

fn after_first_word(text: Str) -> Str {
  word = text.words().first() else return ""
  text.trim_start().trim_prefix(word)
}

fn parse_sample(line: Str) -> Sample? {
  [time, x, y, button] = line.words().list()[..] else return none
  if button is not "down" | "up" { return none }
  Sample {
    time: Duration.from_ms(try Milliseconds.of(try time.parse_digits(10))),
    position: Point { x: try parse_coordinate(x), y: try parse_coordinate(y) },
    is_pressed: button == "down",
  }
}

// A shaky hand on a piece at the edge strays off the table, and that mustn't lose its sample. So
// the pointer stops at the edge of the coordinates, as it would at the edge of a screen.
fn parse_coordinate(word: Str) -> Coordinate? {
  (try word.to_int()).clamp(0, geometry.max_coordinate)
}

pub fn seat(token: Token) -> Text { "seat {token}\n" }
pub fn moved(token: Token) -> Text { "moved {token}\n" }
pub fn refusal(reason: Refusal) -> Text { "refused {reason.name}\n" }

// Ends a datagram by saying which seat it's for. Times and revisions start again when the
// server does, but so do seats, so a client can tell a late one from an earlier run. Most of the
// token is left out, since the address may have passed to someone else.
pub fn for_seat(token: Token, text: Str) -> Text { "{text}for {token.first_bytes(8)}\n" }

pub fn frame(game: Game, revision: Int, round: Int) -> Text {
  cut = game.board.cut
  var text = "frame {game.board.now.ms()} {revision}\n"
  text.add("jigsaw {cut.columns} {cut.rows} {cut.table_width()} {cut.table_height()} {round}\n")
  for name, hand in game.hands {
    activity = describe(hand.activity(game.board))
    text.add("hand {name} {hand.pointer.x} {hand.pointer.y} {hand.shake()} {activity}\n")
  }

  text
}

fn describe(activity: Activity) -> Text {
  match activity {
    :idle => "idle"
    :aiming(piece) => "aiming {piece}"
    :carrying(piece) => "carrying {piece}"
    :slipped(piece) => "slipped {piece}"
  }
}

pub fn pieces(page: Page) -> Text {
  var text = "pieces {page.from} {page.to} {page.round}\n"
  for entry in page.entries {
    text.add(match entry.row {
      :at(center) => "at {entry.piece} {center.x} {center.y}\n"
      :joined(other) => "joined {entry.piece} {other}\n"
    })
  }

  text
}

pub fn table_status(
  game: Game,
  round: Int,
  picture: Picture,
  proposals: Proposals,
  seats: Seats,
) -> Text {
  board = game.board
  var text = "table {board.now.ms()} {round} {picture} {board.cluster_count()} {proposals.number}\n"
  proposal = proposals.open else return text
  text.add("proposal {proposal.proposer} {describe_jigsaw(proposal.jigsaw)}\n")
  for seat in seats.all {
    if game.hands.has(seat.name) and proposal.waits_for(seat.name, board) {
      text.add("waiting {seat.name}\n")
    }
  }

  text
}

pub fn boxes(shelf: Shelf) -> Text {
  var text = "shelf\n"
  for jigsaw in shelf.jigsaws {
    text.add("box {describe_jigsaw(jigsaw.id())} {jigsaw.layout.cluster_count()}\n")
  }

  text
}

fn describe_jigsaw(id: JigsawId) -> Text { "{id.picture} {id.cut.columns} {id.cut.rows}" }
