// The text of the datagrams, which README.md describes.
import unicode
import ./feed { Page }
import ./game { Game }
import ./geometry { Coordinate, Point }
import ./hand { Activity, Sample }
import ./player { Name }
import ./seats { Refusal, Token }
import ./shelf { JigsawId, Shelf }

// Small enough to cross the internet without being split into fragments.
pub const max_datagram_size = 1200

// Any count of milliseconds from a real clock is in this range, and so is exact as a Duration.
type Milliseconds = Int where 0 <= it <= 1_000_000_000_000_000

pub type Request =
  | join(name: Name, key: Text)
  | play(token: Token, seen: Int, samples: List<Sample>)
  | shelf(token: Token)

pub fn parse(datagram: [u8]) -> Request? {
  lines = (try datagram.utf8()).lines()
  first_line = try lines.first()
  match first_line.words().list() {
    ["join", name, _, ..] if lines.size == 1 => {
      key = unicode.trim(after_first_word(after_first_word(first_line)))
      :join(try Name.of(name), key)
    }
    ["play", token, seen] => {
      var samples = List<Sample>()
      for line in lines[1..] { samples.push(try parse_sample(line)) }
      :play(try Token.of(token), try seen.parse_digits(10), samples)
    }
    ["shelf", token] if lines.size == 1 => :shelf(try Token.of(token))
    else => none
  }
}

fn after_first_word(text: Str) -> Str {
  word = text.words().first() else return ""
  text.trim_start().trim_prefix(word)
}

fn parse_sample(line: Str) -> Sample? {
  [time, x, y, button] = line.words().list()[..] else return none
  if button is not "down" | "up" { return none }
  Sample {
    time: Duration.from_ms(try Milliseconds.of(try time.parse_digits(10))),
    position: Point { x: try parse_coordinate(x), y: try parse_coordinate(y) },
    is_pressed: button == "down",
  }
}

// A shaky hand on a piece at the edge strays off the table, and that mustn't lose its sample. So
// the pointer stops at the edge of the coordinates, as it would at the edge of a screen.
fn parse_coordinate(word: Str) -> Coordinate? {
  (try word.to_int()).clamp(0, geometry.max_coordinate)
}

pub fn seat(token: Token) -> Text { "seat {token}\n" }
pub fn moved(token: Token) -> Text { "moved {token}\n" }
pub fn refusal(reason: Refusal) -> Text { "refused {reason.name}\n" }

// Ends a frame or a page by saying which seat it's for. Times and revisions start again when the
// server does, but so do seats, so a client can tell a late one from an earlier run. Most of the
// token is left out, since the address may have passed to someone else.
pub fn for_seat(token: Token, text: Str) -> Text { "{text}for {token.first_bytes(8)}\n" }

pub fn frame(game: Game, revision: Int, round: Int) -> Text {
  cut = game.board.cut
  var text = "frame {game.board.now.ms()} {revision}\n"
  text.add("jigsaw {cut.columns} {cut.rows} {cut.table_width()} {cut.table_height()} {round}\n")
  for name, hand in game.hands {
    activity = describe(hand.activity(game.board))
    text.add("hand {name} {hand.pointer.x} {hand.pointer.y} {hand.shake()} {activity}\n")
  }

  text
}

fn describe(activity: Activity) -> Text {
  match activity {
    :idle => "idle"
    :aiming(piece) => "aiming {piece}"
    :carrying(piece) => "carrying {piece}"
    :slipped(piece) => "slipped {piece}"
  }
}

pub fn pieces(page: Page) -> Text {
  var text = "pieces {page.from} {page.to} {page.round}\n"
  for entry in page.entries {
    text.add(match entry.row {
      :at(center) => "at {entry.piece} {center.x} {center.y}\n"
      :joined(other) => "joined {entry.piece} {other}\n"
    })
  }

  text
}

pub fn boxes(shelf: Shelf) -> Text {
  var text = "shelf\n"
  for jigsaw in shelf.jigsaws {
    text.add("box {describe_jigsaw(jigsaw.id())} {jigsaw.layout.cluster_count()}\n")
  }

  text
}

fn describe_jigsaw(id: JigsawId) -> Text { "{id.picture} {id.cut.columns} {id.cut.rows}" }
