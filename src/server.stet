// The server's one loop. It owns all of the state, so requests take effect one after another.
import codec
import error
import keys
import net
import tasks
import ./board { only_spreads }
import ./connected { includes_joins, is_one_cluster }
import ./feed { Feed }
import ./game { Game }
import ./hand { Sample }
import ./layouts { Layout }
import ./player { Name }
import ./proposals { Choice, Proposals }
import ./protocol
import ./refusals { Refusal }
import ./saving
import ./seats { Seat, Seats, Token }
import ./shelf { Shelf }

// With a key this long, no reply to a `join` is larger than the request. So a forged sender's
// address can't be used to flood someone else.
pub const min_key_size = 32

// A crash may undo this much moving of pieces, but never a join.
const save_interval = 5s
const save_timeout = 30s

type Server {
  socket: read net.Socket,
  family_key: read keys.Key,
  feed: Feed,
  game: Game,
  saved: Shelf,
  saved_at: Duration = 0s,
  seats: Seats = Seats(),
  proposals: Proposals = Proposals(),
}
  claim @saved.on_table().layout.cut == @game.board.cut
  claim includes_joins(@saved.on_table().layout.leaders, @game.board.leaders)
  claim if @proposals.open is some(proposal) { @saved.has_room_for(proposal.jigsaw) }
  claim @feed.can_follow(@game.board)
  claim every method { @feed.comes_after(old @feed) }

  // `saved` only changes to a shelf that has reached the disk.
  claim every method {
    @saved == old @saved or any saving.save(shelf) returned _ { shelf == @saved }
  }

// Serves until it's canceled.
pub fn run(socket: net.Socket, family_key: keys.Key, saved: Shelf) {
  // All that's sent is a reply to a request, or the stream.
  claim never uses Udp.reply except [Server.handle, Server.broadcast]

  // There's one way to agree, and one way for a jigsaw to leave the table.
  claim never uses Proposals.choose except [Server.choose]
  claim never uses Shelf.put_on_table except [Server.change_jigsaw_if_agreed]
  claim never uses Game.with_board except [Server.change_jigsaw_if_agreed]

  // Every save has to be one that the store will accept.
  claim never uses saving.save except [replace_saved]

  board = saved.on_table().layout.to_board()
  var server = Server { socket, family_key, feed: Feed(board), game: Game(board), saved }

  // A late tick isn't made up for, so a stall of the server doesn't use up anyone's grace period.
  while not tasks.is_canceled() {
    server.receive_until(Clock.monotonic() + game.tick_length)
    server.tick()
  }

  server.save()
}

fn Server.receive_until(edit self, deadline: MonotonicTime) {
  proved require @has_saved_every_join()
  claim @has_saved_every_join()

  loop {
    time_left = deadline - Clock.monotonic()
    if time_left <= 0s { return }

    var datagram = List<u8>()
    received = tasks.limit_waits(
      time_left,
      () => Udp.receive(@socket, edit datagram, protocol.max_datagram_size),
    )
    match received {
      :ok(_, sender) => @handle(datagram, sender)
      :refused => {}
      :timed_out | :canceled => return
      :closed | :malformed => fail error.other("the socket failed")
    }
  }
}

fn Server.tick(edit self) {
  claim if succeeds { @has_saved_every_join() }
  claim every seat in @seats.all { (old @seats.all).has(seat) }

  for name in @seats.remove_silent(@game.board.now) {
    @game.remove_player(name)
    @proposals.forget(name)
  }

  @game.tick()
  @proposals.expire(@game.board.now)

  // Nobody sees a join until it's on disk, and until then it can't finish a jigsaw that's
  // displaced.
  if @has_unsaved_joins() { @save() }
  @change_jigsaw_if_agreed()
  if @game.board.now - @saved_at >= save_interval { @save() }
  @broadcast()
}

// The two lists can differ with no new join, since a jigsaw comes off the shelf with new leaders.
fn Server.has_unsaved_joins(self) -> Bool {
  claim result == not @has_saved_every_join()

  on_disk = @saved.on_table().layout.leaders
  any piece, leader in @game.board.leaders { on_disk[piece] != on_disk[leader] }
}

spec fn Server.has_saved_every_join(self) -> Bool {
  includes_joins(@game.board.leaders, @saved.on_table().layout.leaders)
}

fn Server.save(edit self) {
  layout = Layout(@game.board)
  if layout != @saved.on_table().layout { replace_saved(edit @saved, @saved.with_layout(layout)) }
  @saved_at = @game.board.now
}

// A failure stops the server, since play would otherwise go on with joins that could come apart.
fn replace_saved(edit saved: Shelf, take shelf: Shelf) {
  proved require saving.may_replace(saved, shelf)
  claim if succeeds { saved == old shelf } else { saved == old saved }
  claim saved == old saved or any saving.save(written) returned _ { written == saved }

  tasks.uncanceled(save_timeout, () => saving.save(shelf))
  saved = shelf
}

fn Server.change_jigsaw_if_agreed(edit self) {
  proved require @has_saved_every_join()
  claim @has_saved_every_join()
  claim identical(@seats, old @seats)
  claim if @feed.round == old @feed.round { identical(self, old self) }

  // No jigsaw leaves during anyone's hold or grace period, and no unfinished one without the
  // agreement of every player.
  claim if @feed.round != old @feed.round {
    (old @game.board).is_unheld() and every name, _ in old @game.hands {
      (old @proposals).has_agreed(name) or is_one_cluster(old @game.board.leaders)
    }
  }

  // It's saved just as it lay, and no other unfinished one changes.
  claim if @feed.round != old @feed.round {
    is_one_cluster(old @game.board.leaders) or any jigsaw in @saved.jigsaws {
      jigsaw.id() == (old @saved).on_table().id() and jigsaw.layout.describes(old @game.board)
    }
  }

  claim every index, was in old @saved.jigsaws {
    index == old @saved.table_index or @saved.jigsaws.has(was) or is_one_cluster(was.layout.leaders)
  }

  // The one that was proposed is then on the table, just as it's saved.
  claim if @feed.round != old @feed.round {
    @saved.on_table().id() == (old @proposals.open)?.jigsaw
      and @saved.on_table().layout.describes(@game.board)
      and @proposals.open is none
  }

  proposal = @proposals.open else return
  if not proposal.passes(@game) { return }

  var shelf = @saved.with_layout(Layout(@game.board))
  shelf.put_on_table(proposal.jigsaw, new_seed())
  replace_saved(edit @saved, shelf)

  @game = @game.with_board(@saved.on_table().layout.to_board())
  @feed.start_round(@game.board)
  @proposals.close()
}

fn Server.broadcast(edit self) {
  proved require @has_saved_every_join()
  claim @feed.shows(@game.board)
  claim every protocol.pieces(page) returned _ { page.is_true_of(@feed) }
  claim before Udp.reply(_, to, _) { (old @seats).stream_to(to) }

  @feed.update(@game.board)
  frame = protocol.frame(@game, @feed.revision, @feed.round)
  status = protocol.table_status(@game, @feed.round, @saved.on_table().picture, @proposals, @seats)
  for seat in @seats.all {
    seen = seat.seen else continue
    for page in @feed.pages_after(seen) { @stream(seat, protocol.pieces(page)) }
    @stream(seat, frame)
    @stream(seat, status)
  }
}

fn Server.stream(self, seat: Seat, text: Str) {
  @send(seat.peer, protocol.for_seat(seat.token, text))
}

fn Server.handle(edit self, datagram: [u8], sender: net.Peer) {
  proved require @has_saved_every_join()
  claim @has_saved_every_join()
  claim before Udp.reply(_, to, _) { to == sender }
  claim Udp.reply.calls.size <= 1

  // Anything else gets no reply, since two servers could go on refusing each other forever.
  request = protocol.parse(datagram) else return
  match request {
    :join(name, key) => @join(name, key, sender)
    :play(token, seen, samples) => @play(token, seen, samples, sender)
    :shelf(token) => @list_shelf(token, sender)
    :choose(token, number, choice) => @choose(token, number, choice, sender)
    :spread(token, round) => @spread(token, round, sender)
  }
}

fn Server.join(edit self, name: Name, key: Str, sender: net.Peer) {
  claim Udp.reply.calls.size <= 1

  // The network may repeat a `join` at any time, so it mustn't disturb play.
  claim identical(@game, old @game)

  // It doesn't touch a seat at another address, or give away its token.
  claim every at, was in old @seats.all { was.peer == sender or @seats.all.get(at) == was }
  claim every protocol.seat(given) returned _ { @seats.accept(sender, given) }

  // It starts no stream, and a token only works from the address that it's sent to.
  claim every peer: net.Peer {
    if @seats.stream_to(peer) { (old @seats).stream_to(peer) }
  }

  claim every peer: net.Peer, given: Token {
    if @seats.accept(peer, given) and not (old @seats).accept(peer, given) {
      peer == sender and protocol.seat(given) called
    }
  }

  if key.size < min_key_size { return }
  matched = keys.equal(@family_key, key) catch e {
    return Log.line("couldn't check a player's key: {e}")
  }

  if matched is none { return @refuse(sender, :wrong_key) }
  token = @seats.join(name, sender, new_token(), @game.board.now) catch refusal {
    return @refuse(sender, refusal)
  }

  @send(sender, protocol.seat(token))
}

fn Server.play(edit self, token: Token, seen: Int, samples: [Sample], sender: net.Peer) {
  claim Udp.reply.calls.size <= 1

  // Nobody can play in my name, or change anything about my seat, without my token.
  claim before Game.add_sample(_, name, _) {
    any seat in old @seats.all { seat.name == name and seat.accepts(sender, token) }
  }

  claim (old @seats).accept(sender, token) or identical(@game, old @game)
  claim every at, was in old @seats.all {
    was.token == token or was.accepts(sender, token) or @seats.all.get(at) == was
  }

  // A move isn't a restart, and by itself it changes no piece, grace period or shake.
  claim before Game.restart_clock(_, name) {
    any seat in old @seats.all {
      seat.name == name and seat.peer == sender and seat.next_token == token
    }
  }

  claim if samples.is_empty() and Game.restart_clock never called {
    @game.carries_on_from(old @game)
  }

  // A stream only starts when a token comes back from the address that it was sent to.
  claim every peer: net.Peer {
    if @seats.stream_to(peer) and not (old @seats).stream_to(peer) {
      peer == sender and (old @seats).accept(sender, token)
    }
  }

  claim every peer: net.Peer, given: Token {
    if @seats.accept(peer, given) and not (old @seats).accept(peer, given) {
      peer == sender and protocol.moved(given) called
    }
  }

  player =
    @seats.hear_from(sender, token, seen, @game.board.now) else return @offer_move(token, sender)
  match player.change {
    :unchanged => {}
    :restarted => @game.restart_clock(player.name)
    :moved => @game.note_gap(player.name)
  }

  for sample in samples { @game.add_sample(player.name, sample) }
}

// The sender's address may be forged, so all that it gets is a reply no larger than its request.
fn Server.offer_move(edit self, token: Token, sender: net.Peer) {
  offered = @seats.offer_move(sender, token, new_token()) else return @refuse(sender, :no_seat)
  @send(sender, protocol.moved(offered))
}

fn Server.list_shelf(self, token: Token, sender: net.Peer) {
  // The list is larger than the request, so it's only for an address that's known not to be forged.
  claim before protocol.boxes(_) { @seats.stream_to(sender) }

  seat = @seats.find_active(sender, token) else return @refuse(sender, :no_seat)
  @stream(seat, protocol.boxes(@saved))
}

fn Server.choose(edit self, token: Token, number: Int, choice: Choice, sender: net.Peer) {
  proved require @has_saved_every_join()
  claim @has_saved_every_join()
  claim Udp.reply.calls.size <= 1

  // Nobody can answer in my name without my current token, or from another address.
  claim before Proposals.choose(_, name, its_number, its_choice, _, _) {
    its_number == number and its_choice == choice and any seat in old @seats.all {
      seat.name == name and seat.token == token and seat.peer == sender
    }
  }

  name = @seats.find_active(sender, token)?.name else return @refuse(sender, :no_seat)
  @proposals.choose(name, number, choice, @saved, @game.board.now) catch refusal {
    return @refuse(sender, refusal)
  }

  @change_jigsaw_if_agreed()
}

fn Server.spread(edit self, token: Token, round: Int, sender: net.Peer) {
  claim only_spreads(old @game.board, @game.board)
  claim identical(@seats, old @seats) and identical(@proposals, old @proposals)
  claim @feed.round == old @feed.round

  // It takes a seat's current token and address, and a late one can't disturb the next jigsaw.
  claim identical(@game, old @game)
    or (round == @feed.round
      and any seat in @seats.all { seat.token == token and seat.peer == sender })

  if @seats.find_active(sender, token) is none { return @refuse(sender, :no_seat) }
  if round != @feed.round { return @refuse(sender, :stale) }
  @game.spread()
}

pub fn new_seed() -> Int { Random.below(1 << 32) }

fn new_token() -> Token { codec.hex(Random.bytes(16)) }

fn Server.refuse(self, peer: net.Peer, refusal: Refusal) { @send(peer, protocol.refusal(refusal)) }

// A datagram that can't be sent is no worse than one that's lost, which the protocol allows for.
fn Server.send(self, peer: net.Peer, datagram: Str) { _ = Udp.reply(@socket, peer, datagram) }
