// A plain account of one seat, from README.md. It shares no code with the server.
import ./client { tag_of, tags }

// An address is a position in a list of sockets.
pub data ModelSeat {
  address: Int = -1,
  token: Text = "",
  restart_token: Text = "",
  offered_to: Int = -1,
  offered_token: Text = "",
  silence: Duration = 0s,
  clock: Int = -1,
  pointer: Int? = none,  // It's none until she plays.
}

// Expects a reply with this token, or with one that has never been issued if this one is empty.
fn expect_token(reply: Str, word: Str, edit token: Text, edit issued: List<Text>) {
  if token.is_empty() {
    token = reply.last_bytes(32)
    expect not issued.has(token)
    issued.push(token)
  }

  expect reply == "{word} {token}"
}

pub fn ModelSeat.join(edit self, from: Int, reply: Str, edit issued: List<Text>) {
  if not @token.is_empty() and from != @address {
    expect reply == "refused name_in_use"
    return
  }

  (@address, @silence) = (from, 0s)
  edit token = if @pointer is none { @token } else { @restart_token }
  expect_token(reply, "seat", edit token, edit issued)
}

pub data ModelPlay { from: Int, token: Text, time: Int, x: Int }

pub fn ModelSeat.play(edit self, play: ModelPlay, reply: Str, edit issued: List<Text>) {
  if play.token == @token and play.from != @address {
    if play.from != @offered_to { (@offered_to, @offered_token) = (play.from, "") }
    return expect_token(reply, "moved", edit @offered_token, edit issued)
  }

  if play.token == @offered_token and play.from == @offered_to {
    self = ModelSeat { address: play.from, token: play.token, clock: @clock, pointer: @pointer }
  } else if play.token == @restart_token and play.from == @address {
    self = ModelSeat { address: play.from, token: play.token }
  } else if play.token != @token {
    expect reply == "refused no_seat"
    return
  }

  expect reply == ""
  @silence = 0s
  if play.time > @clock { (@clock, @pointer) = (play.time, play.x) }
}

pub fn ModelSeat.expect_stream(self, to: Int, lines: [Text]) {
  if to == @address and @pointer is some(x) {
    expect tags(lines) == [tag_of(@token)]
    expect lines.has("hand gran {x} 9000 0 idle")
  } else {
    expect lines == []
  }
}
