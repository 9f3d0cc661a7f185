// These scenes run the real main on a simulated network and clock. There are three ways to take
// part:
// - A Room has people who keep sending. Use it for anything that a hand does: `tremors` makes one
//   shake, `carry` and `put` drag a piece, and `hand`, `places` and `status` say what's then seen.
// - A Client is one socket. Use it where the exact datagrams, tokens or addresses matter.
// - A FarClient keeps its own table. Use it where datagrams are lost, repeated or late.
import io
import random
import tasks
import server/scenarios { checkpoint, power_loss, send_sigterm, set_disk_fault, start, wait }
import ./client {
  Client, SeenTable, ask, hands_of, is_join, is_reply, key, least_shake, number, sit_down, tag_of,
  tags,
}
import ./far_client { FarClient }
import ./rhythm { Rhythm }
import ./room {
  Placed, Room, bare_table, gran_is, gran_tremor, room_with, room_with_full_shelf,
  room_with_gran_carrying,
}
import ./room_model { ModelRoom, clusters_in }
import ./seat_model { ModelPlay, ModelSeat }
import ./seats

with scenarios

// ## Starting the server

fn with_server(scene: fn()) { with_jigsaw(3, 1, scene) }

fn with_jigsaw(columns: Int, rows: Int, scene: fn()) { with_settings(key, columns, rows, scene) }

fn with_settings(family_key: Str, columns: Int, rows: Int, scene: fn()) {
  scenarios.run(
    main,
    settings: [
      "FAMILY_KEY={family_key}",
      "--listen",
      "127.0.0.1:8090",
      "--columns",
      "{columns}",
      "--rows",
      "{rows}",
    ],
    scene,
  )
}

const harbor_settings: List<Text> = [
  "FAMILY_KEY={key}",
  "--listen=127.0.0.1:8090",
  "--picture=harbor",
  "--columns=4",
  "--rows=3",
]

// The last build without a shelf wrote this, with pieces 0 and 1 joined in a jigsaw of 4 by 3.
const folder_before_shelf = embed "golden/before_shelf/"

fn with_old_folder(scene: fn()) {
  scenarios.run(main, autostart: false, settings: harbor_settings, () => {
    for (name, bytes) in folder_before_shelf { scenarios.write_file("data/{name}", bytes) }
    start([])
    scene()
  })
}

// ## Sitting down

test "a player who asks twice gets the same seat, and nobody else can have their name" {
  with_server(() => {
    seat = ask("gran", "join 奶奶 {key}")
    expect seat.starts_with("seat ")
    expect ask("gran", "join 奶奶 {key}\n") == seat
    expect ask("kid", "join 奶奶 {key}") == "refused name_in_use\n"
  })
}

test "a stranger gets no seat, and nonsense gets no reply" {
  with_server(() => {
    expect ask("stranger", "join eve {"x".repeat(32)}") == "refused wrong_key\n"
    expect ask("stranger", "join eve x") == ""
    expect ask("stranger", "join {"e".repeat(33)} {key}") == ""
    expect ask("stranger", "refused wrong_key\n") == ""
    expect ask("stranger", [0xff, 0]) == ""
  })
}

test "the key may be a phrase" {
  phrase = "our family loves jigsaws on sunday afternoons"
  with_settings(phrase, 4, 3, () => {
    for end in ["", " ", "\r\n"] {
      expect ask("gran", "join gran {phrase}{end}").starts_with("seat ")
    }

    for wrong in [phrase.replace("our ", "our  "), phrase.replace("sunday", "monday")] {
      expect ask("gran", "join gran {wrong}") == "refused wrong_key\n"
    }

    expect ask("gran", "join gran our family") == ""
  })
}

test "a key's length is counted in bytes" {
  pieces = "🧩".repeat(8)
  with_settings(pieces, 1, 1, () => {
    expect ask("gran", "join gran {pieces}").starts_with("seat ")
  })
}

// Returns a line that's long enough to be a key, with no white space at its ends.
fn draw_key(edit rng: random.Rng) -> Text {
  words = ["join", "gran", "a", "Tea,", "it's", "4=2+2", "#1", "奶奶", "café"]
  gaps = ["", " ", " ", "  ", "\t", "\u{a0}"]
  var phrase: Text = words[rng.below(words.size)]
  while phrase.size < 32 or rng.chance(0.5) {
    phrase.add("{gaps[rng.below(gaps.size)]}{words[rng.below(words.size)]}")
  }

  phrase
}

test "any key of one line lets the family in, and nothing else does" (seed: u32) {
  var rng = random.new(seed)
  phrase = draw_key(edit rng)
  name = ["gran", "join", "o", "奶奶"][rng.below(4)]
  padding = ["", " ", "\t ", "\r", "\u{3000}"][rng.below(5)]
  near_misses = [
    phrase.replace(" ", "  "),
    phrase.replace(" ", "\t"),
    phrase.upper_ascii(),
    "{phrase} a",
    "a {phrase}",
  ]

  with_settings(phrase, 1, 1, () => {
    expect ask("gran", " join\t{name} {padding}{phrase}{padding}").starts_with("seat ")
    for wrong in near_misses.filter(text => text != phrase) {
      expect ask("gran", "join {name} {wrong}") == "refused wrong_key\n"
    }

    // Only the spaces inside a key count toward its length.
    expect ask("gran", "join {name} a{" ".repeat(30)}z") == "refused wrong_key\n"
    expect ask("gran", "join {name} {padding}{phrase.first_bytes(31)}{padding}") == ""
    expect ask("gran", "join {name} {phrase}\nmore") == ""
  })
}

test "the shortest join is no smaller than its reply" {
  with_server(() => {
    request = "join a {key}"
    expect 0 < ask("a", request).size <= request.size
  })
}

test "a full table turns the next player away" {
  with_server(() => {
    for i in 0..seats.max_players { expect ask("p{i}", "join p{i} {key}").starts_with("seat ") }
    expect ask("late", "join late {key}") == "refused full\n"
  })
}

test "a shutdown doesn't wait for the players" {
  with_server(() => {
    _ = ask("gran", "join gran {key}")
    since = checkpoint()
    send_sigterm()
    expect since.exit_codes() == [0] and checkpoint().at - since.at < 1000
  })
}

test "the server doesn't start, or make a folder, with a short key or none" {
  (setting, message) = each(
    ("FAMILY_NAME=gran", "FAMILY_KEY isn't set"),
    ("FAMILY_KEY=biscuit", "FAMILY_KEY needs at least 32 bytes"),
    ("FAMILY_KEY={"k".repeat(31)}", "FAMILY_KEY needs at least 32 bytes"),
  )
  scenarios.run(main, autostart: false, settings: [setting], () => {
    ended = scenarios.run_command("--listen 127.0.0.1:8090 --data jigsaws")
    expect ended.exit_code == 2 and ended.stderr.contains(message)
    expect not io.exists("jigsaws")
  })
}

test "nothing is streamed until the token comes back from the address that it was sent to" {
  with_server(() => {
    gran = sit_down("gran")
    request = "play {gran.token} 0"
    reply = ask("kid", request)
    expect reply.starts_with("moved ") and reply.size <= request.size
    expect gran.exchange("play {"0".repeat(32)} 0") == ["refused no_seat"]
    expect gran.sees("jigsaw") == "3 1 750 450 1"
  })
}

// ## Sharing a table

test "everyone sees the same hand carry the same piece, even a latecomer" {
  with_server(() => {
    var room = Room(["gran"])
    room.carry("gran", 0, "300 225")
    room.enter("kid", "")
    for _, client in room.clients {
      _ = room.play(20ms)  // A second without a sample would be a slip.
      expect client.sees("at 0") == "300 225"
      expect client.sees("hand gran") == "300 225 0 carrying 0"
    }
  })
}

test "a dropped piece can be taken only after its grace period" {
  with_server(() => {
    var room = Room()
    room.carry("gran", 0, "300 225")
    room.let_go("gran", 200ms)
    room.point("kid", "300 225 down")
    _ = room.play(400ms)
    expect room.clients["kid"].sees("hand kid") == "300 225 0 aiming 0"
    for pointer in ["300 225 up", "300 225 down"] { room.point("kid", pointer) }
    expect room.clients["gran"].sees("hand kid") == "300 225 0 carrying 0"
  })
}

test "of those who grab a piece at once, exactly one gets it" {
  with_server(() => {
    players = ["ann", "bo", "cy"].map(name => sit_down(name))
    place = players[0].sees("at 1")
    _ = simulate(only: [], () => tasks.map(players, player => player.play("0 {place} down")))
    hands = players.map(player => hands_of(player.name, player.play()))
    expect hands.count(frames => frames.last()?.activity == "carrying 1") == 1
  })
}

test "three players who join their pieces at once make one cluster" {
  with_server(() => {
    names = ["ann", "bo", "cy"]
    places = ["270 225", "375 225", "480 225"]
    var room = Room([])
    for piece, name in names {
      room.enter(name, bare_table)
      room.carry(name, piece, places[piece])
    }

    _ = simulate(only: [], () => tasks.map_index(3, i => {
      for _ in 0..2 {
        _ = room.clients[names[i]].play("{checkpoint().at} {places[i]} up")
      }
    }))

    wait(500ms)  // Each join waits for a neighbor's grace period.

    tables = names.map(name => SeenTable(room.clients[name].play()).rows)
    expect tables.all(rows => rows == tables[0])
    expect tables[0].count(is_join) == 2
  })
}

test "a join draws in any other neighbor that's within its placer's tolerance" {
  (placer, clusters, x) = each(("gran", 9, 575), ("kid", 10, 610))
  with_jigsaw(4, 3, () => {
    var room = room_with([(0, 375, 275), (1, 475, 275), (2, 610, 275)])
    room.tremors["gran"] = gran_tremor
    room.put(placer, 4, "375 375")
    places = room.places()
    expect room.status() == "1 first {clusters} 1"
    expect places[4] == (375, 375) and places[2] == (x, 275)
  })
}

test "a gap that hides a release carries the drag on to the next press" {
  with_jigsaw(4, 3, () => {
    var room = room_with_gran_carrying("375 375", [(7, 700, 375)])
    room.go_silent("gran")
    _ = room.play(2s)
    room.point("gran", "700 375 down")

    places = room.places(after: 3s)
    (x, y) = places[0]
    expect room.hand("gran").activity == "carrying 0"
    expect (x - 700).abs() <= 10 and y == 375 and places[7] == (700, 375)
  })
}

// ## Joining again, and going silent

test "a client that restarts at the same address can start its clock again" {
  with_server(() => {
    var gran = sit_down("gran")
    _ = gran.play("{checkpoint().at} 300 225 up")
    straggler = "play {gran.token} 0\n9000000 300 225 up"
    gran.token = gran.join_again()
    expect gran.join_again() == gran.token
    _ = gran.play("0 400 225 up")
    expect gran.sees("hand gran") == "400 225 0 idle"

    // A late sample from the old clock would make all of the new ones look stale.
    _ = gran.exchange(straggler)
    _ = gran.play("900 350 225 up")
    expect gran.sees("hand gran") == "350 225 0 idle"
  })
}

test "a repeated join costs Gran neither her shake, her piece nor her grace period" {
  heeds_second_reply = each(false, true)
  with_jigsaw(4, 3, () => {
    var room = room_with_gran_carrying("500 375")
    edit gran = room.clients["gran"]
    token = gran.join_again()
    if heeds_second_reply { gran.token = token }
    _ = room.play(200ms)
    hand = room.hand("gran")
    expect hand.shake == 40 and hand.activity == "carrying 0"

    room.let_go("gran", 20ms)
    expect not room.snatches("kid", "500 375", 2400ms)
    expect room.snatches("kid", "500 375", 200ms) and room.hand("kid").activity == "carrying 0"
  })
}

test "a repeated join doesn't let old samples be played again" {
  with_server(() => {
    var room = Room([])
    room.enter("gran", "")
    first_sample = "0 600 225 up"
    _ = room.clients["gran"].play(first_sample)
    room.carry("gran", 0, "300 225")

    gran = room.clients["gran"]
    _ = gran.join_again()
    _ = gran.play(first_sample)
    expect gran.sees("hand gran") == "300 225 0 carrying 0"
  })
}

test "a player who keeps playing keeps her seat and her piece" {
  with_jigsaw(4, 3, () => {
    room = room_with_gran_carrying("500 375")
    _ = room.play(12s)
    expect ask("elsewhere", "join gran {key}") == "refused name_in_use\n"
    hand = room.hand("gran")
    expect hand.shake == 40 and hand.activity == "carrying 0"
  })
}

test "a silent player's seat and piece are freed" {
  with_server(() => {
    var room = Room(["gran"])
    room.carry("gran", 0, "300 225")
    room.go_silent("gran")
    wait(11s)
    room.enter("kid", bare_table)
    room.carry("kid", 0, "400 225")
    kid = room.clients["kid"]
    expect kid.sees("at 0") == "400 225" and kid.sees("hand gran") == ""
    expect ask("tablet", "join gran {key}").starts_with("seat ")
  })
}

// ## Saving

test "a join that anyone has seen outlasts a crash, a bad disk or a power cut" {
  with_server(() => {
    var room = Room(["gran"])
    room.put("gran", 0, "270 225")
    room.carry("gran", 1, "375 225")
    now = checkpoint().at
    release = "{now} 375 225 up\n{now + 100} 375 225 up"
    was_seen = simulate(() => room.clients["gran"].play(release)).any(is_join)
    power_loss()
    start([])
    rows = SeenTable(sit_down("kid").play()).rows
    expect rows.size == 3 and (rows.any(is_join) or not was_seen)
  })
}

test "a join that can't be saved isn't shown, and stops the server" {
  with_server(() => {
    var room = Room(["gran"])
    room.put("gran", 0, "270 225")
    room.carry("gran", 1, "375 225")
    room.let_go("gran", 20ms)
    since = checkpoint()
    set_disk_fault(:error)
    expect not room.play(300ms, seen: 0)["gran"].any(is_join)
    wait(5s)  // The store spends a few seconds on the bad disk before it closes.
    expect since.exit_codes() == [1]
  })
}

test "a move is saved by a shutdown, or within five seconds" {
  with_server(() => {
    var room = Room(["gran"])
    room.carry("gran", 0, "300 225")
    send_sigterm()
    start([])
    room = Room(["gran"])
    expect room.places()[0] == (300, 225)

    room.carry("gran", 0, "400 225")
    wait(5s)
    power_loss()
    start([])
    expect Room(["gran"]).places()[0] == (400, 225)
  })
}

// ## A bad network

test "players on a bad network make their joins, and end up with the same table" (seed: u32) {
  with_jigsaw(16, 14, () => {
    var rng = random.new(seed), players = ["ann", "bo", "cy"].map(name => FarClient(name))
    var near = FarClient("dee")  // Nothing of hers is lost.
    while near.rows.size < 16 * 14 {
      near.play([], 0.0, edit rng)
      wait(20ms)
    }

    // Each drags a piece of the top row to the middle, and repeats the whole drag so far.
    drags = List.filled_by(3, piece => near.samples_to_put(piece, "{1500 + 100 * piece} 1500"))
    for step in 0..100 {
      for i, edit player in players {
        samples = drags[i].first_items(1 + step / 5)
        player.play(samples, if step < 90 { 0.4 } else { 0.0 }, edit rng)
      }

      near.play([], 0.0, edit rng)
      wait(20ms)
    }

    expect players.all(player => player.rows == near.rows and player.seen == near.seen)
    expect near.rows.count((_, line) => is_join(line)) == 2
    for piece in 0..3 {
      row = near.rows["{piece}"]
      expect is_join(row) or row == "at {piece} {1500 + 100 * piece} 1500"
    }
  })
}

test "a page from before the server restarted doesn't hide a later move" {
  with_server(() => {
    var gran = FarClient("gran")
    gran.settle()
    gran.settle(gran.samples_to_put(0, "300 225"))
    gran.seen = 0
    gran.settle()
    delayed = gran.received.last_where(text => text.starts_with("pieces 0 ")) else panic("no page")

    send_sigterm()
    start([])
    gran = FarClient { ..FarClient("gran"), round: 1 }  // so that only its tag can keep it out
    gran.read(delayed)
    gran.settle()
    gran.settle(gran.samples_to_put(0, "400 225"))
    expect gran.rows["0"] == "at 0 400 225"
  })
}

test "whatever arrives late from before a restart, everyone sees the same table and hands" (
  seed: u32,
) {
  kind = each("pieces ", "frame ", "seat ", "refused ")
  has_rejoined = each(true, false)
  with_jigsaw(1, 1, () => {
    var rng = random.new(seed), far = FarClient("gran"), near = FarClient("kid")
    _ = Udp.write(far.client.socket, "join gran {key}")
    far.settle()
    near.settle()
    for turn in 0..4 {
      near.settle(near.samples_to_put(0, "{100 + rng.below(300)} 100", 1000 * turn))
      far.settle()
    }

    power_loss()
    start([])
    while not far.client.token.is_empty() {
      far.play([], 0.0, edit rng)
      wait(20ms)
    }

    of_kind = far.received.filter(text => text.starts_with(kind))
    if has_rejoined { far.settle() }
    far.read(of_kind[rng.below(of_kind.size)])
    near.settle()
    near.settle(near.samples_to_put(0, "225 300"))
    far.settle()

    far.play([], 0.0, edit rng)
    near.play([], 0.0, edit rng)
    expect far.rows["0"] == "at 0 225 300" and far.hands == ["hand kid 225 300 0 aiming 0"]
    expect far.seen == near.seen and far.frame_time == near.frame_time
  })
}

// ## Moving to a new address

test "Gran's seat, piece and shake follow her to a new address" {
  with_jigsaw(4, 3, () => {
    var room = room_with_gran_carrying("500 375"), b = room.clients["gran"].elsewhere()
    offered = b.ask_to_move()
    expect b.ask_to_move() == offered
    expect gran_is("carrying 0", room.clients["gran"].unread())

    b.token = offered
    a = room.switch_to(b)
    room.pointers["gran"] = "600 375 down"
    lines = room.play(2s)["gran"]
    expect gran_is("carrying 0", lines) and tags(lines) == [tag_of(offered)]
    expect a.unread() == []

    (x, y) = room.places()[0]
    expect 597 <= x <= 603 and y == 375
  })
}

test "an offer that's never used picks nothing up, and doesn't keep the seat" {
  with_jigsaw(4, 3, () => {
    a = sit_down("gran")
    b = a.elsewhere()
    offered = b.ask_to_move("0 {a.sees("at 0")} down")
    expect a.sees("hand gran") == ""

    last_played = checkpoint().at
    _ = a.play("{last_played} {bare_table}")
    while checkpoint().at - last_played < 10_000 { expect b.ask_to_move() == offered }
    wait(40ms)
    for token in [a.token, offered] { expect b.is_refused(token) }
  })
}

test "a move after two seconds of silence carries on from the slip, whatever a child does" {
  with_jigsaw(4, 3, () => {
    var room = room_with_gran_carrying("500 375"), lines = List<Text>()
    room.go_silent("gran")
    for tick in 0..250 {
      if tick == 100 {
        room.move("gran")
        room.pointers["gran"] = "500 375 down"
        lines.append(room.clients["kid"].unread())
      }

      room.pointers["kid"] = "500 375 {if tick % 2 == 0 { "up" } else { "down" }}"
      lines.extend(room.play(20ms)["kid"])
    }

    var activities = hands_of("gran", lines).map(hand => hand.activity)
    activities.dedup()
    expect activities == ["carrying 0", "slipped 0", "carrying 0"]
    expect hands_of("kid", lines).all(hand => hand.activity != "carrying 0")
  })
}

test "an offer to a third address replaces the first, and a move retires the old token" {
  with_jigsaw(4, 3, () => {
    room = room_with_gran_carrying("500 375")
    a = room.clients["gran"]
    (b, c) = (a.elsewhere(), a.elsewhere())
    (replaced, offered) = (b.ask_to_move(), c.ask_to_move())
    expect b.is_refused(replaced) and b.is_refused(offered) and a.is_refused(offered)
    expect not c.is_refused(offered)

    expect a.is_refused(a.token) and c.is_refused(a.token)
    expect a.exchange("join gran {key}") == ["refused name_in_use"]
    expect tags(c.unread()) == [tag_of(offered)]
  })
}

test "a token for a restart can't move a seat, and a move retires it" {
  with_jigsaw(4, 3, () => {
    room = room_with_gran_carrying("500 375")
    a = room.clients["gran"]
    b = a.elsewhere()
    for_restart = a.join_again()
    expect b.is_refused(for_restart)
    expect not b.is_refused(b.ask_to_move())
    expect a.is_refused(for_restart) and b.is_refused(for_restart)
  })
}

test "a move doesn't shorten a grace period" {
  with_jigsaw(4, 3, () => {
    var room = room_with_gran_carrying("500 375")
    room.let_go("gran", 200ms)
    room.move("gran")
    expect not room.snatches("kid", "500 375", 2040ms)  // He last presses 2.42 s after the release.
    expect room.snatches("kid", "500 375", 200ms) and room.hand("kid").activity == "carrying 0"
  })
}

test "players who take each other's addresses at once keep their own pieces" {
  with_server(() => {
    players = ["ann", "bo", "cy"].map(name => sit_down(name))
    places = [0, 1, 2].map(piece => players[0].sees("at {piece}"))
    _ = tasks.map_index(3, i => players[i].play("{checkpoint().at} {places[i]} down"))
    _ = simulate(only: [], () => tasks.map_index(3, i => {
      other = players[(i + 1) % 3]
      reply = other.exchange("play {players[i].token} 0").filter(is_reply).join("\n")
      other.exchange(
        "play {reply.trim_prefix("moved ")} 0\n{checkpoint().at} {100 + 250 * i} 225 down"
      )
    }))

    lines = players[0].exchange("")
    for i, player in players {
      expect lines.has("hand {player.name} {100 + 250 * i} 225 0 carrying {i}")
    }
  })
}

test "the samples that a quick move loses don't lower Gran's shake" {
  with_jigsaw(4, 3, () => {
    var room = room_with_gran_carrying("500 375"), b = room.clients["gran"].elsewhere()
    b.token = b.ask_to_move()
    _ = room.play(2s)

    // The gap begins just after a peak, and hides the opposite one.
    while not (100 <= checkpoint().at % 200 < 120) { _ = room.play(20ms) }
    wait(100ms)
    _ = room.switch_to(b)
    expect least_shake("gran", room.play(1s)["gran"]) >= 38
  })
}

test "wherever in a tremor it comes, a move or a restart keeps the shake and the piece" (
  seed: u32,
) {
  with_jigsaw(4, 3, () => {
    var rng = random.new(seed), room = room_with_gran_carrying("500 375")
    room.tremors["gran"] = [Rhythm(40, F64(3 + rng.below(10)))]
    _ = room.play(2s)
    for _ in 0..8 {
      is_restart = rng.chance(0.3)
      elsewhere = room.clients["gran"].elsewhere()
      token = if is_restart { room.clients["gran"].join_again() } else { elsewhere.ask_to_move() }
      _ = room.play(1s + 20ms * rng.below(16))
      shake = least_shake("gran", room.play(300ms)["gran"])

      wait(10ms * rng.below(if rng.chance(0.8) { 25 } else { 95 }))
      if not is_restart { _ = room.switch_to(elsewhere) }
      room.clients["gran"].token = token
      lines = room.play(1s)["gran"]
      expect least_shake("gran", lines) >= shake - 1  // It's rounded.
      expect hands_of("gran", lines).all(hand => hand.activity == "carrying 0")
    }
  })
}

test "whichever tokens come from whichever addresses, a seat does as README.md says" (seed: u32) {
  with_jigsaw(1, 1, () => {
    var rng = random.new(seed), seat = ModelSeat {}, issued: List<Text> = ["0".repeat(32)]
    sockets = List.filled_by(3, _ => Client("gran"))
    for step in 0..60 {
      if rng.chance(0.08) {
        wait(6s)
        for socket in sockets { _ = socket.unread() }
        seat.silence += 6s
        if seat.silence > 10s { seat = ModelSeat {} }
      }

      tokens = [
        seat.token,
        seat.restart_token,
        seat.offered_token,
        issued[rng.below(issued.size)],
      ].filter(token => not token.is_empty())
      play = ModelPlay {
        from: rng.below(3),
        token: tokens[rng.below(tokens.size)],
        time: if rng.chance(0.3) { 0 } else { step * 1000 },
        x: if seat.pointer == 0 { 1 } else { 0 },  // so that the next frame shows if it counted
      }

      is_joining = rng.chance(0.25)
      request = "play {play.token} 0\n{play.time} {play.x} 9000 up"
      sockets[play.from].send(if is_joining { "join gran {key}" } else { request })
      wait(20ms)

      received = sockets.map(socket => socket.unread())
      reply = received[play.from].filter(is_reply).join("\n")
      if is_joining {
        seat.join(play.from, reply, edit issued)
      } else {
        seat.play(play, reply, edit issued)
      }

      for to, lines in received {
        seat.expect_stream(to, lines.filter(line => to != play.from or not is_reply(line)))
      }
    }
  })
}

// ## The shelf

test "a new folder's picture is the one that's asked for, and a restart keeps it" {
  scenarios.run(main, settings: harbor_settings, () => {
    expect sit_down("gran").sees("jigsaw") != ""
    start(["--listen=127.0.0.1:8090", "--picture=cats"])
    gran = sit_down("gran")
    _ = gran.play("0 0 0 up")
    expect gran.boxes() == ["harbor 4 3 12"]
  })
}

test "a folder from before the shelf opens intact, as `first`" {
  with_old_folder(() => {
    gran = sit_down("gran")
    expect gran.sees("at 1") == "600 375" and gran.sees("joined 0") == "1"
    expect gran.sees("at 11") == "975 525" and gran.boxes() == ["first 4 3 11"]
  })
}

test "only a seat's current token, already played with, is heeded from its address" {
  request = each(
    "shelf TOKEN",
    "propose TOKEN 1 cats 2 2",
    "agree TOKEN 1",
    "decline TOKEN 1",
    "spread TOKEN 1",
    "spread TOKEN 2",
  )
  with_server(() => {
    gran = sit_down("gran")
    expect gran.exchange(request.replace("TOKEN", gran.token)) == ["refused no_seat"]

    _ = gran.play("0 0 0 up")
    elsewhere = gran.elsewhere()
    for token in [gran.token, gran.join_again(), elsewhere.ask_to_move()] {
      datagram = request.replace("TOKEN", token)
      expect elsewhere.exchange(datagram) == ["refused no_seat"]
      expect gran.exchange(datagram).has("refused no_seat") == (token != gran.token)
    }
  })
}

// ## Choosing

test "a choice gets the first refusal that applies, and a late one doesn't count" {
  with_jigsaw(4, 3, () => {
    room = Room()
    for request in ["agree 1", "decline 1", "propose 2 cats 2 2", "propose 0 first 4 3"] {
      expect room.ask("kid", request) == "refused stale"
    }

    expect room.ask("kid", "propose 1 first 4 3") == "refused on_table"
    expect room.ask("kid", "propose 1 cats 41 2") == "" and room.status() == "1 first 12 1"
    expect room.ask("kid", "propose 1 first 3 4") == ""
    for jigsaw in ["dogs 2 2", "first 4 3", "first 3 4"] {
      expect room.ask("gran", "propose 1 {jigsaw}") == "refused busy"
    }

    token = room.clients["gran"].token
    for request in ["agree {token} 1", "agree {token} 2", "shelf {token}"] {
      expect ask("elsewhere", request) == "refused no_seat\n"
    }

    expect room.status() == "1 first 12 1, proposal kid first 3 4, waiting gran"
    expect room.ask("gran", "decline 1") == "" and room.status() == "1 first 12 2"

    expect room.ask("kid", "propose 2 cats 2 2") == ""
    for request in ["agree 1", "decline 1"] { expect room.ask("gran", request) == "refused stale" }
    expect room.ask("kid", "propose 1 first 3 4") == "refused stale"
    expect room.status() == "1 first 12 2, proposal kid cats 2 2, waiting gran"
  })
}

test "a proposal that Gran never answers closes at 60 seconds" {
  with_jigsaw(4, 3, () => {
    room = Room()
    expect room.ask("kid", "propose 1 cats 2 2") == ""
    expect room.status(after: 59_960ms) == "1 first 12 1, proposal kid cats 2 2, waiting gran"
    expect room.status() == "1 first 12 2"
  })
}

test "a player who goes back to watching is still waited for, and a watcher may decline" {
  with_jigsaw(4, 3, () => {
    var room = Room()
    room.enter("watcher", "")
    room.tremors["gran"] = gran_tremor
    _ = room.play(4s)
    room.point("gran", "")
    _ = room.play(15s)

    expect room.ask("kid", "propose 1 cats 2 2") == ""
    expect room.status(after: 25s) == "1 first 12 1, proposal kid cats 2 2, waiting gran"
    expect room.ask("watcher", "decline 1") == "" and room.status() == "1 first 12 2"
  })
}

test "a proposal closes with its proposer's seat, which none of the four requests keeps" {
  with_jigsaw(4, 3, () => {
    var room = Room()
    room.go_silent("kid")
    for _ in 0..10 {
      for request in ["propose 1 cats 2 2", "shelf", "agree 1", "decline 2"] {
        expect room.ask("kid", request) != "refused no_seat"
      }

      expect room.status(after: 900ms) == "1 first 12 1, proposal kid cats 2 2, waiting gran"
    }

    expect room.status(after: 300ms) == "1 first 12 2"
    expect room.ask("kid", "shelf") == "refused no_seat"
  })
}

// ## Changing

test "the players change to another jigsaw, and come back to Gran's as she left it" {
  scenarios.run(main, settings: harbor_settings, () => {
    var room = Room()
    room.enter("watcher", "")
    expect room.status() == "1 harbor 12 1"
    room.gran_joins_two()
    room.put("gran", 5, "600 400")  // Nothing but the change saves this in time.
    places = room.places()

    expect room.ask("kid", "propose 1 cats 2 2") == ""
    expect room.status() == "1 harbor 11 1, proposal kid cats 2 2, waiting gran"
    expect room.ask("gran", "agree 1") == "" and room.status() == "2 cats 4 2"
    expect room.clients["gran"].sees("jigsaw") == "2 2 600 600 2"
    expect room.clients["gran"].boxes() == ["harbor 4 3 11", "cats 2 2 4"]

    expect room.ask("gran", "propose 2 harbor 4 3") == "" and room.ask("kid", "agree 2") == ""
    expect room.status() == "3 harbor 11 3" and room.places() == places
  })
}

test "a change waits for Gran's hold and grace period, and keeps her join and her shake" {
  with_jigsaw(4, 3, () => {
    var room = room_with_gran_carrying("500 375", [(1, 620, 375)])
    room.point("kid", "9000 9000 down")
    room.change_to("cats 2 2", 1)
    for time in [20ms, 5s] {
      expect room.status(after: time) == "1 first 12 1, proposal kid cats 2 2"
    }

    // Her grace period lasts 125 frames, and the very next shows the change. They're counted, since
    // a save delays them, and one from before the release may still be on its way.
    room.pointers["gran"] = "500 375 up"
    lines = room.play(2600ms)["gran"]
    earlier = hands_of("gran", lines).count(hand => hand.activity == "carrying 0")
    jigsaws = lines.filter(line => line.starts_with("jigsaw "))
    expect earlier <= 1 and jigsaws.find("jigsaw 2 2 600 600 2") == earlier + 125
    expect least_shake("gran", lines) == 40
    expect room.clients["gran"].boxes() == ["first 4 3 11", "cats 2 2 4"]

    (x, y) = room.places()[0]
    for (button, activity) in [("down", "aiming 0"), ("up", "aiming 0"), ("down", "carrying 0")] {
      room.point("kid", "{x} {y} {button}")
      expect room.hand("kid").activity == activity
    }
  })
}

test "silence agrees to put a finished jigsaw away after 20 seconds, and a decline doesn't" {
  declines = each(false, true)
  with_jigsaw(2, 1, () => {
    var room = Room()
    room.gran_joins_two()
    expect room.ask("kid", "propose 1 cats 2 2") == ""
    expect room.status(after: 19_960ms) == "1 first 1 1, proposal kid cats 2 2, waiting gran"
    if declines { expect room.ask("gran", "decline 1") == "" }
    expect room.status() == if declines { "1 first 1 2" } else { "2 cats 4 2" }
  })
}

test "a proposal that's already 20 seconds old passes once the jigsaw is finished and at rest" {
  with_jigsaw(2, 1, () => {
    var room = Room()
    room.tremors["gran"] = gran_tremor
    expect room.ask("kid", "propose 1 cats 2 2") == ""
    expect room.status(after: 25s) == "1 first 2 1, proposal kid cats 2 2, waiting gran"

    room.put("gran", 1, "350 225")
    room.carry("gran", 0, "250 225")
    room.let_go("gran", 2400ms)
    expect room.status() == "1 first 1 1, proposal kid cats 2 2"
    expect room.status(after: 200ms) == "2 cats 4 2"
    expect room.clients["kid"].boxes() == ["first 2 1 1", "cats 2 2 4"]
  })
}

test "agreement survives a move or a restart, and a newcomer is waited for until he leaves" {
  moves = each(true, false)
  with_jigsaw(4, 3, () => {
    var room = Room()
    expect room.ask("kid", "propose 1 cats 2 2") == ""
    edit kid = room.clients["kid"]
    if moves { kid = kid.elsewhere() }
    kid.token = if moves { kid.ask_to_move() } else { kid.join_again() }

    room.enter("tom", bare_table)
    expect room.status() == "1 first 12 1, proposal kid cats 2 2, waiting gran, waiting tom"
    expect room.ask("gran", "agree 1") == ""
    room.go_silent("tom")
    expect room.status(after: 9900ms) == "1 first 12 1, proposal kid cats 2 2, waiting tom"
    expect room.status(after: 200ms) == "2 cats 4 2"
  })
}

test "agreement is lost with a seat, and the longest seated is listed first" {
  with_jigsaw(4, 3, () => {
    var room = Room()
    room.enter("tom", "")
    room.enter("ann", bare_table)
    room.point("tom", bare_table)
    room.change_to("cats 2 2", 1)

    room.go_silent("gran")
    _ = room.play(11s)
    room.enter("gran", bare_table)
    expect room.status().ends_with("cats 2 2, waiting tom, waiting ann, waiting gran")
  })
}

test "a full shelf takes a new jigsaw only in place of the earliest finished one" {
  with_jigsaw(4, 3, () => {
    var room = Room(["gran"])
    token = room.clients["gran"].token
    for n in 1..=19 { room.clients["gran"].send("propose {token} {n} p{n} 2 1") }
    expect room.status(after: 1s) == "20 p19 2 20"
    expect room.ask("gran", "propose 20 p20 2 1") == "refused shelf_full"

    for request in ["propose 20 p7 2 1", "propose 21 p3 2 1"] {
      expect room.ask("gran", request) == ""
      room.gran_joins_two()
    }

    expect room.ask("gran", "propose 22 p20 2 1") == ""
    var expected: List<Text> = ["first 4 3 12", "p1 2 1 2", "p2 2 1 2"]
    for n in 4..=20 { expected.push("p{n} 2 1 {if n == 7 { 1 } else { 2 }}") }
    expect room.clients["gran"].boxes() == expected

    power_loss()
    start([])
    room = Room(["gran"])
    expect room.status() == "1 p20 2 1" and room.clients["gran"].boxes() == expected
  })
}

test "a jigsaw that has been displaced is cut afresh" {
  with_jigsaw(2, 1, () => {
    var room = Room(["kid"])
    room.put("kid", 1, "350 225")
    room.put("kid", 0, "250 225")
    expect room.status() == "1 first 1 1"

    pictures = List.filled_by(18, i => "p{i}") + ["cats"]
    jigsaws = ["done 1 1"] + pictures.map(picture => "{picture} 2 2") + ["first 2 1"]
    for i, jigsaw in jigsaws { expect room.ask("kid", "propose {i + 1} {jigsaw}") == "" }
    expect room.status() == "22 first 2 22"
    expect room.clients["kid"].boxes()
      == pictures.map(picture => "{picture} 2 2 4") + ["first 2 1 2"]
  })
}

fn Room.expect_cats_to_displace_first(self) {
  since = checkpoint()
  _ = @play(2s)
  expect since.exit_codes() == [] and @status() == "22 cats 9 22"

  boxes = ["done 1 1 1"] + List.filled_by(18, i => "p{i} 2 2 4") + ["cats 3 3 9"]
  expect @clients["kid"].boxes() == boxes
  power_loss()
  start([])
  expect Room().clients["kid"].boxes() == boxes
}

test "a jigsaw that a waiting join finishes can make way for the next at once" {
  with_jigsaw(2, 1, () => {
    var room = room_with_full_shelf("2 1")
    room.tremors["gran"] = gran_tremor
    room.carry("kid", 1, "350 225")
    room.carry("gran", 0, "225 225")
    room.let_go("gran", 3s)
    room.change_to("cats 3 3", 21)
    expect room.status() == "21 first 2 21, proposal kid cats 3 3"

    room.let_go("kid", 20ms)
    room.expect_cats_to_displace_first()
  })
}

test "a jigsaw that a silent hand finishes can make way for the next at once" {
  with_jigsaw(4, 3, () => {
    var room = room_with_full_shelf("4 3")
    for piece in 0..12 {
      room.carry("kid", piece, "{375 + piece % 4 * 100} {275 + piece / 4 * 100}")
      if piece < 11 { room.let_go("kid", 600ms) }
    }

    expect room.ask("kid", "propose 21 cats 3 3") == ""
    expect room.status() == "21 first 2 21, proposal kid cats 3 3"

    room.point("kid", "")
    room.expect_cats_to_displace_first()
  })
}

test "a client that misses the first frames of a round never mixes two jigsaws" {
  with_jigsaw(4, 3, () => {
    room = Room()
    var far = FarClient("watcher")
    far.settle()
    (old_rows, old_datagrams) = (far.rows, far.received)
    expect old_rows.size == 12

    room.change_to("cats 2 2", 1)
    wait(100ms)
    var arrived = List<Text>(), bytes = List<u8>()
    while Udp.receive_now(far.client.socket, edit bytes, 1200) is :ok(_, _) {
      arrived.push(bytes.utf8_lossy())
      bytes.clear()
    }

    expect arrived.any(text => text.starts_with("pieces {far.seen} "))
    for text in arrived.filter(text => not text.starts_with("frame ")) { far.read(text) }
    expect far.rows == old_rows

    far.read(arrived.last_where(text => text.starts_with("frame ")) else panic("there's no frame"))
    for datagram in old_datagrams { far.read(datagram) }
    expect far.rows.is_empty()

    far.settle()
    for datagram in old_datagrams { far.read(datagram) }
    expect far.rows.size == 4
    for piece, (x, y) in room.places() { expect far.rows["{piece}"] == "at {piece} {x} {y}" }
  })
}

test "a crash just after a change keeps the shelf and the table, but no proposal" {
  with_old_folder(() => {
    var room = Room()
    expect room.status() == "1 first 11 1"
    places = room.places()
    room.change_to("cats 2 2", 1)
    expect room.status() == "2 cats 4 2" and room.ask("kid", "propose 2 dogs 2 2") == ""

    scenarios.kill()
    start([])
    room = Room()
    expect room.status() == "1 cats 4 1"
    room.change_to("first 4 3", 1)
    expect room.status() == "2 first 11 2" and room.places() == places
  })
}

test "a change that anyone has seen outlasts a crash, a bad disk or a power cut" {
  with_old_folder(() => {
    var room = Room(["gran"])
    places = room.places()
    gran = room.clients["gran"]
    lines = simulate(() => {
      _ = Udp.write(gran.socket, "propose {gran.token} 1 cats 2 2")
      gran.exchange("shelf {gran.token}")
    })

    was_seen = lines.any(
      line => line.starts_with("box cats")
        or line.starts_with("jigsaw 2 2")
        or line.contains("2 cats")
    )

    power_loss()
    start([])
    room = Room(["gran"])
    if was_seen or room.status() != "1 first 11 1" {
      expect room.status() == "1 cats 4 1" and room.ask("gran", "propose 1 first 4 3") == ""
      expect room.status() == "2 first 11 2"
    }

    expect room.places() == places
  })
}

test "a change that can't be saved isn't shown, and stops the server" {
  with_server(() => {
    room = Room(["gran"])
    gran = room.clients["gran"]
    since = checkpoint()
    set_disk_fault(:error)
    gran.send("propose {gran.token} 1 cats 2 2")
    expect gran.exchange("shelf {gran.token}") == []
    wait(5s)
    expect since.exit_codes() == [1]
  })
}

test "of those who propose at once, one is heard, and the rest still have to agree" {
  with_jigsaw(4, 3, () => {
    names = ["ann", "bo", "cy"]
    room = Room(names)
    replies = simulate(only: [], () => tasks.map(names, name => {
      player = room.clients[name]
      player.exchange("propose {player.token} 1 {name} 2 2").filter(is_reply).join("\n")
    }))

    expect replies.sorted() == ["", "refused busy", "refused busy"]

    first = names[replies.find("") else panic("nobody was heard")]
    waiting = names.filter(name => name != first).join(", waiting ")

    // A simulation makes ticks late, so they need a moment to be regular again.
    expect room.status(100ms) == "1 first 12 1, proposal {first} {first} 2 2, waiting {waiting}"
    _ = simulate(only: [], () => tasks.map(names, name => room.ask(name, "agree 1")))
    expect room.status(100ms) == "2 {first} 4 2"
  })
}

test "with 16 players and the longest names, the shelf and a proposal each fit in a datagram" {
  with_jigsaw(4, 3, () => {
    names = List.filled_by(16, i => i.zero_pad(32))
    var room = Room([names[0]])
    for n in 1..=19 {
      expect room.ask(names[0], "propose {n} {n.zero_pad(32)} 10 10") == ""
    }

    for name in names[1..] { room.enter(name, bare_table) }
    expect room.ask(names[0], "propose 20 {1.zero_pad(32)} 10 10") == ""

    // Both of these look for the tag, which a datagram of over 1,200 bytes would lose.
    expect room.status().count("waiting") == 15 and room.clients[names[0]].boxes().size == 20
  })
}

// Someone sits down, starts to play, goes silent for good or sends a choice.
fn draw_action(edit room: Room, edit model: ModelRoom, edit rng: random.Rng) {
  name = ["ann", "bo", "cy"][rng.below(3)]
  if not room.clients.has(name) or (not model.seated.has(name) and rng.chance(0.8)) {
    is_watching = rng.chance(0.3)
    room.enter(name, if is_watching { "" } else { bare_table })
    model.seated.push(name)
    if not is_watching { model.players.push(name) }
    _ = model.seconds_silent.swap_remove(name)
  } else if room.pointers.get(name) == "" and rng.chance(0.3) {
    room.point(name, bare_table)
    model.players.push(name)
  } else if room.pointers.has(name) and rng.chance(0.1) {
    room.go_silent(name)
    model.seconds_silent[name] = 0
  } else {
    verb = ["propose", "propose", "propose", "agree", "agree", "agree", "decline"][rng.below(7)]
    n = model.n + [0, 0, 0, 0, -1, 1][rng.below(6)]
    jigsaw = ["first 2 1", "first 1 1", "cats 1 1"][rng.below(3)]
    _ = room.clients[name].unread()
    reply = room.ask(name, "{verb} {n} {if verb == "propose" { jigsaw } else { "" }}")
    expect reply == model.reply(name, verb, n, jigsaw)
  }
}

test "whoever comes, goes and answers, proposals pass and close as README.md says" (seed: u32) {
  with_jigsaw(2, 1, () => {
    var rng = random.new(seed), room = Room([]), model = ModelRoom {}
    room.enter("watcher", "")

    // Actions come in the first second of every seven, so no two time limits end in one second.
    for _ in 0..16 {
      began = checkpoint().at
      for _ in 0..rng.below(4) {
        draw_action(edit room, edit model, edit rng)
        expect room.status(after: 40ms) == model.status()
      }

      wait(6960ms - Duration.from_ms(checkpoint().at - began))
      for _ in 0..7 { model.pass_a_second() }
      expect room.status(after: 40ms) == model.status()
    }

    expect room.clients["watcher"].boxes() == model.shelf.map(box => "{box} {clusters_in(box)}")
  })
}

// ## Spreading

const pile: List<Placed> = [(0, 525, 375), (5, 525, 375), (10, 525, 375)]
const pile_moves: List<Placed> = [(0, 525, 225), (5, 375, 375)]
const joined_pair: List<Placed> = [(0, 475, 375), (1, 575, 375)]

test "a pile is spread to the nearest spots, and a repeat changes nothing" {
  with_jigsaw(4, 3, () => {
    room = room_with(pile)
    expect room.spread() == pile_moves
    revision = room.clients["kid"].revision()
    expect room.spread() == [] and room.clients["kid"].revision() == revision
  })
}

test "spreading starts no grace period" {
  with_jigsaw(4, 3, () => {
    var room = room_with(pile)
    room.point("kid", "525 225 up")
    expect room.hand("kid").activity == "idle"
    expect room.ask("gran", "spread 1") == ""
    room.point("kid", "525 225 down")
    expect room.clients["kid"].sees("hand kid") == "525 225 0 carrying 0"
  })
}

test "pieces are spread if they're 99 apart, and not if they're 100" {
  x = each(499, 500)
  with_jigsaw(4, 3, () => {
    moves = room_with([(0, 400, 375), (5, x, 375)]).spread()
    if x == 499 { expect moves == [(0, 375, 375)] } else { expect moves == [] }
  })
}

test "a loose piece is spread off a cluster, and another cluster isn't" {
  is_loose = each(true, false)
  with_jigsaw(4, 3, () => {
    var pieces = joined_pair + [(11, 530, 390)]
    if not is_loose { pieces.push((10, 430, 390)) }
    moves = room_with(pieces).spread()
    if is_loose { expect moves == [(11, 525, 525)] } else { expect moves == [] }
  })
}

test "a piece that's spread to beside its neighbor only joins it when it's set down there" {
  with_jigsaw(4, 3, () => {
    var room = room_with(joined_pair + [(2, 580, 375)])
    expect room.spread() == [(2, 675, 375)] and room.status(after: 5s) == "1 first 11 1"
    room.put("gran", 2, "675 375")
    expect room.status() == "1 first 10 1"
  })
}

test "a piece that's spread to beside one in a hand joins it when that's set down" {
  with_jigsaw(4, 3, () => {
    var room = room_with([(1, 700, 380), (11, 775, 380)])
    room.carry("kid", 0, "575 375")
    expect room.spread() == [(1, 675, 375)] and room.status() == "1 first 12 1"

    before = room.places()
    room.let_go("kid", 600ms)
    expect room.status() == "1 first 11 1" and room.moves_since(before) == []
    expect SeenTable(room.clients["kid"].play()).rows[0] == "joined 0 1"
  })
}

test "a spread that's refused or malformed moves nothing, and a watcher may spread" {
  with_jigsaw(4, 3, () => {
    var room = room_with(pile)
    before = room.places()
    expect room.ask("gran", "spread 2") == "refused stale" and room.ask("gran", "spread") == ""
    for round in [1, 2] {
      expect ask("elsewhere", "spread {room.clients["gran"].token} {round}") == "refused no_seat\n"
    }

    expect room.places() == before
    room.enter("watcher", "")
    expect room.spread("watcher") == pile_moves
  })
}

test "spreading leaves a proposal open, and its moves go to the shelf" {
  with_jigsaw(4, 3, () => {
    var room = room_with(pile)
    before = room.places()
    expect room.ask("kid", "propose 1 cats 2 2") == "" and room.spread("kid") == pile_moves
    expect room.status() == "1 first 12 1, proposal kid cats 2 2, waiting gran"
    expect room.ask("gran", "agree 1") == "" and room.ask("kid", "spread 1") == "refused stale"

    send_sigterm()
    start([])
    room = Room()
    room.change_to("first 4 3", 1)
    expect room.status() == "2 first 12 2" and room.moves_since(before) == pile_moves
  })
}

test "a pile stays if no spot is clear" {
  with_jigsaw(5, 5, () => {
    pieces = List.filled_by(25, piece => {
      point = if piece < 16 { piece } else { 0 }
      (piece, 150 + point % 4 * 300, 150 + point / 4 * 300)
    })

    expect room_with(pieces).spread() == []
  })
}

test "a spread is saved within five seconds" {
  with_jigsaw(4, 3, () => {
    room = room_with(pile)
    before = room.places()
    expect room.ask("gran", "spread 1") == ""
    wait(5s)
    power_loss()
    start([])
    expect Room().moves_since(before) == pile_moves
  })
}

test "spreading doesn't keep a seat" {
  with_jigsaw(4, 3, () => {
    room = Room(["gran"])
    for _ in 0..10 {
      expect room.ask("gran", "spread 1") == ""
      wait(1s)
    }

    expect room.ask("gran", "spread 1") == "refused no_seat"
  })
}

test "when everyone spreads at once, the piece that Gran holds or has just let go stays hers" {
  button = each("down", "up")
  with_jigsaw(4, 3, () => {
    var room = room_with(pile[1..])
    room.enter("watcher", "")
    room.carry("gran", 0, "525 375")
    before = room.places()
    room.point("gran", "525 375 {button}")

    names = room.clients.keys()
    replies = simulate(only: [], () => tasks.map(names, name => room.ask(name, "spread 1")))
    expect replies == ["", "", ""] and before[0] == (525, 375)
    expect room.moves_since(before) == [(5, 525, 225), (10, 375, 375)]
  })
}

// Returns the moves that the kid's `spread` makes, apart from the sway of the piece in Gran's hand.
fn Room.spread_around_gran(self, before: [(Int, Int)]) -> List<Placed> {
  expect @ask("kid", "spread 1") == ""
  @moves_since(before).filter(((piece, x, _)) => piece != 0 or (x - before[0].0).abs() > 4)
}

test "spreading leaves the neighbor that Gran has lined her piece up with" {
  has_let_go = each(false, true)
  with_jigsaw(4, 3, () => {
    var room = room_with_gran_carrying("510 375", [(1, 600, 375), (11, 600, 375)])
    before = room.places()
    if has_let_go { room.let_go("gran", 200ms) }
    expect room.spread_around_gran(before) == [(11, 525, 225)]

    room.let_go("gran", 1s)
    expect room.status() == "1 first 11 1" and room.places()[0] == (500, 375)
  })
}

test "a neighbor that's outside Gran's tolerance is still spread" {
  with_jigsaw(4, 3, () => {
    room = room_with_gran_carrying("555 375", [(1, 600, 375)])
    expect room.spread_around_gran(room.places()) == [(1, 675, 375)]
  })
}

test "spreading leaves Gran's piece while it waits to join the kid's" {
  with_jigsaw(4, 3, () => {
    var room = Room()
    room.tremors["gran"] = gran_tremor
    room.carry("kid", 0, "450 375")
    room.carry("gran", 1, "525 375")
    room.let_go("gran", 3s)
    expect room.spread("kid") == []

    room.let_go("kid", 600ms)
    expect room.status() == "1 first 11 1"
  })
}

// ## Tremors that vary

test "two calmer seconds don't let the kid take Gran's piece early" {
  (usual, calmer, least) = each((20, 5, 20), (15, 4, 15), (40, 6, 30))
  with_jigsaw(4, 3, () => {
    var room = room_with([(0, 450, 375)])
    room.tremors["gran"] = [Rhythm(usual, 5.0)]
    room.pick_up("gran", 0)
    room.tremors["gran"] = [Rhythm(calmer, 5.0)]
    _ = room.play(2s)
    expect least <= room.hand("gran").shake <= usual
    room.let_go("gran", 20ms)
    expect not room.snatches("kid", "450 375", 1200ms)
  })
}

test "a tremor that shrinks to rest keeps its shake, but a new seat is measured afresh" {
  with_jigsaw(4, 3, () => {
    var room = Room()
    room.tremors["gran"] = gran_tremor
    _ = room.play(4s)
    room.tremors["gran"] = [Rhythm(5, 5.0)]
    _ = room.play(1m)
    expect room.hand("gran").shake == 40

    room.go_silent("gran")
    _ = room.play(11s)
    gran = room.clients["gran"]
    _ = gran.unread()
    expect gran.is_refused(gran.token)

    _ = room.tremors.swap_remove("gran")
    room.enter("gran", bare_table)
    _ = room.play(2s)
    expect room.hand("gran").shake == 0
  })
}

test "with two rhythms, Gran's piece is calm and she keeps her help" {
  (slow, quick) = each(
    (Rhythm(40, 3.0), Rhythm(25, 11.0)),
    (Rhythm(40, 3.0), Rhythm(20, 10.0)),
    (Rhythm(40, 3.5), Rhythm(25, 11.0)),
  )
  with_jigsaw(4, 3, () => {
    var room = room_with([(0, 450, 375)]), xs = List<Int>()
    room.tremors["gran"] = [slow, quick]
    room.pick_up("gran", 0)
    for _ in 0..6s / 20ms {
      lines = room.play(20ms, seen: 0)["kid"]
      xs.push(SeenTable(lines).place(0).0)
      expect least_shake("gran", lines) >= 40
    }

    xs.sort()
    expect xs[xs.size - 1] - xs[0] <= 14
    room.let_go("gran", 20ms)
    expect not room.snatches("kid", "450 375", 2400ms)
  })
}
