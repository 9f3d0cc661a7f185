import ./board { Board }
import ./cutting { Cut }

const token = "0123456789abcdef0123456789abcdef"

test "a play has any number of samples, and they may stray off the table" {
  expect parse("play {token} 7") == :play(token, 7, [])
  expect parse("play {token} 0\n16 5 6 up\n32 -9 20000 down\n") == :play(token, 0, [
    Sample { time: 16ms, position: Point { x: 5, y: 6 }, is_pressed: false },
    Sample { time: 32ms, position: Point { x: 0, y: 10_000 }, is_pressed: true },
  ])
}

test "one bad line spoils a datagram" {
  line = each("1 2 3", "1 2 3 held", "-1 2 3 up", "1 2.5 3 up", "9000000000000000000 2 3 up")
  expect parse("play {token} 0\n0 1 1 up\n{line}") is none
}

expect parse("") is none
expect parse("play short 0") is none
expect parse("play {token} -1") is none

test "a proposal has a picture and two sides" {
  jigsaw = JigsawId { picture: "猫", cut: Cut { columns: 40, rows: 1 } }
  expect parse("propose {token} 3 猫 40 1\n") == :choose(token, 3, :propose(jigsaw))
}

test "a request about the shelf has just its own words, each in range" {
  request = each(
    "propose T 1 cats 0 2",
    "propose T 1 cats 2 41",
    "propose T 1 cats 2",
    "propose T 1 cats 2 2 2",
    "propose T 1 Tx 2 2",
    "propose T 1",
    "agree T",
    "agree T x",
    "agree T 1 cats 2 2",
    "agree T 1\nmore",
    "decline T 1 1",
    "decline short 1",
    "shelf T 1",
    "shelf T\nmore",
  )
  expect parse(request.replace("T", token)) is none
}

test "a spread has a token, a round and nothing else" {
  expect parse("spread {token} 3\n") == :spread(token, 3)
  request = each("spread T", "spread T -1", "spread T 1 1", "spread T 1\nmore", "spread short 1")
  expect parse(request.replace("T", token)) is none
}

test "a frame has the time, the revision and what each hand is doing" {
  center = Point { x: 200, y: 150 }
  var game = Game(Board(Cut { columns: 1, rows: 1 }, [center]))
  game.add_sample("gran", Sample { time: 0ms, position: center, is_pressed: true })
  game.add_sample("gran", Sample { time: 16ms, position: center, is_pressed: false })
  game.tick()
  expect frame(game, 7, 3) == "frame 20 7\njigsaw 1 1 450 450 3\nhand gran 200 150 0 slipped 0\n"
}

test "the largest frame and page fit in a datagram" {
  cut = Cut { columns: 40, rows: 40 }
  var board = Board(cut, List.filled_by(1600, piece => cut.home(piece)))
  board.pass_time(24h * 365_000)

  var game = Game(board)
  for i in 0..seats.max_players {
    sample = Sample { time: 0s, position: cut.home(1580 + i), is_pressed: true }
    game.add_sample(i.zero_pad(player.max_name_size), sample)
  }

  // Each hand could have another digit in x and in y, and two more in its shake.
  text = for_seat(token, frame(game, Int.max_value(), Int.max_value()))
  expect text.count("50 3950 0 carrying 15") == seats.max_players
  expect text.size + 4 * seats.max_players <= max_datagram_size

  entry = feed.Entry { piece: 1599, row: :at(Point { x: 10_000, y: 10_000 }), revision: 0 }
  entries = List.filled(feed.rows_per_page, entry)
  page = Page { round: Int.max_value(), from: Int.max_value(), to: Int.max_value(), entries }
  expect for_seat(token, pieces(page)).size <= max_datagram_size
}

test "the largest shelf fits in a datagram" {
  cut = Cut { columns: 40, rows: 40 }
  full = Shelf(List.filled_by(20, i => shelf.Jigsaw(JigsawId { picture: i.zero_pad(32), cut }, i)))
  text = for_seat(token, boxes(full))
  expect text.count(" 40 40 1600\n") == 20 and text.size <= max_datagram_size
}
