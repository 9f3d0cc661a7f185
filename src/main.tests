// These tests run the real main on a simulated network and clock.
import server/scenarios { checkpoint, send_sigterm, start, udp_connect_to, write_bytes }
import ./seats

with scenarios

const key = "0123456789abcdef0123456789abcdef"

fn with_server(scene: fn()) {
  scenarios.run(main, settings: ["FAMILY_KEY={key}", "--listen", "127.0.0.1:8090"], scene)
}

// Sends a datagram from the named socket, and returns the next one to arrive, or "" for silence.
fn ask(socket: Str, datagram: [u8]) -> Text {
  udp_connect_to(socket, 8090)
  write_bytes(socket, datagram, 100ms).bytes().utf8_lossy()
}

test "a player who asks twice gets the same seat, and nobody else can have their name" {
  with_server(() => {
    seat = ask("gran", "join 奶奶 {key}")
    expect seat.starts_with("seat ")
    expect ask("gran", "join 奶奶 {key}\n") == seat
    expect ask("kid", "join 奶奶 {key}") == "refused name_in_use\n"
  })
}

test "a stranger gets no seat, and nonsense gets no reply" {
  with_server(() => {
    expect ask("stranger", "join eve {"x".repeat(32)}") == "refused wrong_key\n"
    expect ask("stranger", "join eve x") == ""
    expect ask("stranger", "join {"e".repeat(33)} {key}") == ""
    expect ask("stranger", "refused wrong_key\n") == ""
    expect ask("stranger", [0xff, 0]) == ""
  })
}

test "the shortest join is no smaller than its reply" {
  with_server(() => {
    request = "join a {key}"
    expect 0 < ask("a", request).size <= request.size
  })
}

test "a full table turns the next player away" {
  with_server(() => {
    for i in 0..seats.max_players { expect ask("p{i}", "join p{i} {key}").starts_with("seat ") }
    expect ask("late", "join late {key}") == "refused full\n"
  })
}

test "a shutdown doesn't wait for the players" {
  with_server(() => {
    _ = ask("gran", "join gran {key}")
    since = checkpoint()
    send_sigterm()
    expect since.exit_codes() == [0] and checkpoint().at - since.at < 1000
  })
}

test "the server doesn't start with a short key" {
  scenarios.run(main, autostart: false, settings: ["FAMILY_KEY=biscuit"], () => {
    expect scenarios.run_command("--listen 127.0.0.1:8090").exit_code == 2
  })
}
