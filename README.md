# Steady Family Jigsaw

This is a server for a family who do a jigsaw together from different homes. It lets a grandparent
with tremors play alongside quick grandchildren, without dropping pieces or losing them to faster
hands.

It measures the shake in each player's pointer, smooths it away, and works out which piece they mean.
It forgives brief releases, and snaps pieces together from further away for a shakier hand. There's
nothing to calibrate, and a steady hand isn't slowed down.

The server only keeps the table. Each player needs a client, which draws the picture and talks to the
server over UDP, as [the protocol](#the-protocol) describes. Apart from the small example below, no
client is included.

## Running it

Build the server and start it:

    stet build
    export FAMILY_KEY='our family loves jigsaws on sunday afternoons'
    tmp/main --listen 127.0.0.1:9000 --picture harbor --columns 8 --rows 6

After some notes about its new data folder and about backups, it prints this, and runs until you press
Ctrl-C:

    serving a jigsaw of 8 by 6 on 127.0.0.1:9000

Now save this client as `drag.py`. It sits down as Gran, drags piece 0 to the middle of the table, and
prints what the server says her hand is doing.

```python
import os, socket, sys

server = socket.socket(socket.AF_INET, socket.SOCK_DGRAM)
server.connect(("127.0.0.1", 9000))

def ask(request, start):
    server.send(request.encode())
    while True:
        for line in server.recv(1200).decode().splitlines():
            if line.startswith("refused "):
                sys.exit(line)
            if line.startswith(start):
                return line.removeprefix(start)

token = ask(f"join gran {os.environ['FAMILY_KEY']}", "seat ")
place = ask(f"play {token} 0", "at 0 ")
drag = f"play {token} 0\n0 {place} down\n500 900 675 down"
print(ask(drag, "hand gran 900 675 0 "))
```

Leave the server running, and open a second terminal. The client needs the same key there:

    export FAMILY_KEY='our family loves jigsaws on sunday afternoons'
    python3 drag.py

It prints:

    carrying 0

If you run it again within 10 seconds, it prints `refused name_in_use`, since Gran still has her seat.

For your own family, choose a key that's hard to guess, and give it to each of them. It needs at least
32 bytes, counting the spaces inside it. With a shorter key or none, the server says so and exits with
code 2. To let other computers in, give `--listen` an address that they can reach.

The server keeps a shelf of jigsaws in `--data FOLDER` (`data` by default), and the players choose
together which is on the table. A restart carries on with the same shelf and table, so `--picture`
(`first` by default), `--columns` and `--rows` only describe a new folder's jigsaw.

## The help that a player gets

A piece is 100 units across. *Shake* is how far a pointer strays to either side, in those units.

| Shake | 0 | 20 | 40 | 100 |
|-|-|-|-|-|
| A press may miss a piece by | 10 | 30 | 50 | 110 |
| A piece snaps from as far as | 12 | 27 | 42 | 87 |
| After a release, a press anywhere resumes the drag for | 80 ms | 380 ms | 680 ms | 800 ms |
| Nobody else can take the piece for (the grace period) | 0.5 s | 1.5 s | 2.5 s | 5.5 s |

A calm moment costs little help. With a shake of 15 or more, a wobble of up to 10 from end to end is
rest, which doesn't lower it, and nothing else lowers it by over a quarter in two seconds. If a tremor
stays smaller but is still wider than rest, the shake comes down to about its new size within a minute.

A tremor may have one rhythm or two, each from 3 to 12 Hz. Once two have been measured, a held piece
varies by at most 14 units, or by a sixth of their two sizes together if that's more. The shake is
usually near that sum, and no less than the larger rhythm would earn alone. The exceptions are under
[Limits](#limits).

## The protocol

A datagram is up to 1,200 bytes of UTF-8 lines, and numbers are integers. x runs right and y runs
down. Pieces are numbered from 0, row by row in the finished picture. A malformed datagram is ignored.

**To sit down,** send `join NAME KEY` until you get `seat TOKEN`, or `refused` and one of `wrong_key`,
`name_in_use` and `full`. A name is one word of up to 32 bytes. KEY is the rest of the line, less any
white space at its two ends, and has to match exactly. One of under 32 bytes gets no reply.

A `join` that's repeated during play changes nothing, but its reply has a new token. Playing with that
one says that your client has restarted, with a new clock, and retires the old one.

**To play,** send this about 60 times a second, even if the pointer is still:

    play TOKEN SEEN
    TIME X Y down|up

There's a line for each raw sample, oldest first, or none if you're only watching. TIME is in
milliseconds on your own clock, and has to rise. Repeat your last few samples, so that a lost datagram
loses nothing. After 10 seconds of silence or a restart of the server, you get `refused no_seat`.
Then join again. Whenever you take a new token, forget the table and the latest frame.

**If your address or port changes,** a `play` with your current token gets `moved NEWTOKEN`. Nothing
else happens yet: its samples are ignored, it doesn't end your silence, and the old address still
works. A repeat gets the same NEWTOKEN, until an offer to a third address replaces it or your client's
restart withdraws it.

Play with NEWTOKEN from the address that it was sent to, and your seat moves there. Keep your clock
running, since your shake, drag and grace periods carry on. A second with no new sample is still a
slip. Frames and pieces then go only to the new address, and your other tokens are retired. A retired,
replaced or withdrawn token gets `refused no_seat`, and so does an offered one from the wrong address.

Keep your old token until a frame has the new one's tag. If your address changes again before then,
only the old one can get you another offer. A late `play` with a retired token is refused too, so
don't join again while frames with your tag are still arriving.

**`frame`, `pieces`, `table` and `shelf` datagrams** end with the line `for TAG`. Ignore any whose TAG
isn't the first 8 characters of your token, since it may be from before the server restarted.

**Every 20 ms or so,** everyone is sent the same frame. Ignore one whose TIME isn't the latest.

    frame TIME REVISION
    jigsaw COLUMNS ROWS TABLE_WIDTH TABLE_HEIGHT ROUND
    hand NAME X Y SHAKE idle|aiming PIECE|carrying PIECE|slipped PIECE

Draw each `hand`, including your own in place of the raw pointer. `aiming` is what a press would pick
up.

ROUND starts at 1 in each run of the server, and rises by one when the jigsaw changes. When your latest
frame has a new ROUND, forget your rows and set SEEN to 0. Ignore `pieces` and `table` datagrams of any
other round.

**While SEEN is behind REVISION,** you're also sent the pieces that have changed:

    pieces FROM TO ROUND
    at PIECE X Y
    joined PIECE OTHER

SEEN starts at 0. If FROM ≤ SEEN < TO, keep each line as that piece's row, and set SEEN to TO.
Otherwise ignore the datagram. `at` gives a piece's center. A `joined` piece lies where the picture
puts it relative to OTHER, which may be `joined` itself, or still on its way while you catch up. Draw
carried clusters on top, and then smaller ones above larger. The jigsaw is finished when you've caught
up and only one row is `at`.

### Spreading out piles

Any seat may send this, to uncover pieces that lie on top of each other:

    spread TOKEN ROUND

Success gets no reply, even if nothing moves. It gets `refused no_seat` unless it has a seat's current
token, already played with, from its address, or else `refused stale` if ROUND isn't the table's. It
doesn't end your silence.

- A *loose* piece is joined to no other.
- Two pieces *overlap* if their centers are less than 100 apart in both x and y.
- A *spot* is a point on the table whose x and y are each one of 75, 225, 375 and so on.
- Two true neighbors are *lined up* if a join between them is waiting, or if one is carried or has
  slipped and isn't yet set down, alone or in a cluster, and they fit within its player's tolerance.

The loose pieces are taken in order of number, lowest first. One that overlaps another when its turn
comes moves to the nearest spot where it would overlap no other, or stays if there's none. Nearest is
by straight line, and ties go to the least y, and then the least x. A piece that's carried, in its
grace period or lined up stays, even if it's your own, and the others keep clear of it.

A move by spreading starts no grace period, and makes no join, even beside a true neighbor. The moves
come in `pieces`, and are saved like any others. ROUND, N and an open proposal are unchanged.

### Choosing a jigsaw

A jigsaw is known by its PICTURE, COLUMNS and ROWS together. PICTURE has the form of a player's name,
and tells a client what to draw. A jigsaw with one cluster is finished.

**To see the shelf,** send `shelf TOKEN`. The reply has a `box` for each jigsaw in the order that they
were cut, including the one on the table:

    shelf
    box PICTURE COLUMNS ROWS CLUSTERS

**After each frame** comes this, with the same TIME:

    table TIME ROUND PICTURE CLUSTERS N
    proposal NAME PICTURE COLUMNS ROWS
    waiting NAME

The last two only appear while a proposal is open. There's a `waiting` for each player who hasn't
agreed, longest seated first. A *player* is anyone with a `hand` in frames, so watchers aren't waited
for. N starts at 1 in each run, and rises by one whenever a proposal closes.

**To choose,** any seat may send these, where each side is from 1 to 40:

    propose TOKEN N PICTURE COLUMNS ROWS
    agree TOKEN N
    decline TOKEN N

Neither these nor `shelf` end your silence. Success gets no reply, so repeat a request, with the same
N, until `table` shows it or N has risen. A failure gets `refused`, and the first of these that applies:

| | |
|-|-|
| `no_seat` | It's not a seat's current token, already played with, from its address. This covers `shelf` too |
| `stale` | N is wrong, or there's no proposal to answer |
| `busy` | A proposal is already open, which may be your own |
| `on_table` | That jigsaw is on the table |
| `shelf_full` | It would be new, and there are 20, all unfinished |

Proposing is agreeing. Agreement survives a move or your client's restart, but not a lost seat, and
newcomers have to agree too. A proposal passes as soon as every player has agreed, and no piece is
carried, in its grace period or waiting to snap. If the table's jigsaw is finished and the proposal is
20 seconds old, silence counts as agreeing. It closes without passing on any `decline`, when its
proposer loses their seat, at 60 seconds, or when the server restarts. Play goes on meanwhile.

When it passes, the old jigsaw is shelved, and the chosen one returns as it was left or is newly cut.
A 21st displaces the finished one that was cut earliest. Seats, tokens, pointers and shakes carry on,
and a button that's already down picks up nothing until it's pressed again.

## Limits

**Picking up and putting down**
- Nothing protects a piece until it's picked up.
- A press or a release that's made just as the hand arrives goes by the smoothed pointer, which lags. So
  a press may get the piece that was just left, and a released piece may land short.
- A gap in the connection can hide a release. If the button is down when the samples return within the
  grace period, the drag carries on to where that next press is.
- Carrying has no time limit, even for the main cluster.

**Tremors**
- A tremor that's much slower than 3 Hz may get no help.
- Each new seat is measured afresh, which takes about a second.
- A tremor with uneven swings is measured by its wider ones. If it's also quick, it may get a little
  more lag.
- At 30 samples a second, or with many lost, a very quick tremor can be taken for two rhythms, and get
  more lag.
- If the smaller of two rhythms is about 1.5 or 3 times as quick as the larger, it can flatten the
  larger's peaks. The shake may then be up to a sixth less than the larger would earn alone. Other mixes
  may fall 1 or 2 short, depending on which peaks the samples catch.
- Rhythms that are under half a hertz apart are one tremor that waxes and wanes. Until it has waxed,
  or if it wanes for many seconds, the shake may be much less.
- Waving the pointer counts as a tremor, since the server can't tell them apart. However wide it is, it
  leaves at most a shake of 100, and the lag of a tremor of 100 at the same rate. That falls to 40 or
  less after a minute of steady movement in any direction, and takes two or three minutes to fade away,
  or longer with only short, quick moves. It doesn't fade while the pointer rests.

**Choosing a jigsaw**
- A proposal that's already 20 seconds old can replace a picture as soon as it's finished and at rest.
- A player who goes back to watching is still waited for.
- The shelf holds 20 jigsaws. If all of them are unfinished, the only way to make room is to finish one.

**The server**
- A table seats 16, and a jigsaw is at most 40 by 40.
- `spread` has no rate limit. On a jigsaw of 40 by 40, some hundreds of them a second delay everyone's
  pointers by seconds.
- Nothing is encrypted, so anyone who can watch the traffic can learn the key.
- A key with a line break, or with white space at either end, lets nobody in. The server can't warn you
  of that, since it never reads the key's text.
- A key that begins with `hex:` or `base64:` is taken as encoded, which can stop the server from
  starting.
- A folder from before there was a shelf opens as `first`. Once it's saved again, older servers can't
  open it.

## What's proved, and what's only tested

What's *proved* holds for every input, and `stet prove --thorough` checks it. What's *only tested* has
been tried on chosen and random cases, which `stet test --thorough --scripts` runs.

**Clusters.** These are proved of every operation on the board, which no other code can change:
- Every piece is in exactly one cluster, and all of it is on the table.
- Joined pieces never come apart.
- Two clusters join only at pieces that share an edge in the picture, and they end up exactly in line.

**Slips.** These are proved of every sample, tick, client restart and departure:
- However a carried piece leaves a hand, it gets the whole grace period that the hand's measured
  shake earns. A release starts one, and so does a second of silence.
- While a piece is carried or in its grace period, it stays its owner's. Nothing done in another
  player's name picks it up, moves it or joins anything to it. Nothing shortens a grace period, unless
  its owner picks the piece up again.
- A press soon after a release carries on with the same piece, if it reaches the server within the
  grace period. The piece joins nothing while the release can still be forgiven.
- A piece only counts as carried while it's in the hand of someone at the table.

These count time in ticks, and that a tick lasts 20 ms is only tested. So is that a piece ends up
just where its owner put it.

**Snapping.** It's proved that each join in play is of a cluster that someone set down, and is within
the tolerance that they had when they set it down, whoever placed the other piece. That a piece which
fits does snap, even when several players join clusters at once, is only tested.

**Spreading.** It's proved that:
- It only moves a loose piece that overlapped another, and that isn't carried or in its grace period.
- It never moves either of two pieces that are lined up. That they go on to join is only tested.
- Each piece that it moves ends up on a spot, clear of every other piece.
- It joins nothing, and changes no hold, grace period, hand, seat, proposal or ROUND.
- It does nothing without a seat's current token and address, and the table's ROUND.
- The spot that's chosen for a piece in a pile is the nearest clear one whenever there is one, with
  ties settled as above.
- It takes each piece that it moves out of every join that's waiting.

It's only tested that piles do get spread, with each piece moving to its chosen spot in turn, and that
a moved piece stays out of waiting joins until someone sets it down. The refusals, and that frames keep
coming, are only tested too.

**The same table.** It's proved that a client which follows the rules for ROUND and `pieces` has the
server's places and clusters whenever it has reached the server's ROUND and REVISION, whichever pages
were lost, repeated or reordered. It never has rows from two rounds. For a client that's behind there's
always a page that takes it further, and a table at rest has no new revisions. The text of pages and
frames, and sending each client its pages, are only tested. The proof is for one run of the server, and
that `for TAG` keeps out the datagrams of an earlier run is only tested.

**Saving.** It's proved that nobody is shown a join or a change of jigsaw until its save has finished,
and that a jigsaw which is rebuilt from what was saved has exactly its joins and places. Writing the
shelf to disk and reading it back are only tested. So it's only tested that your jigsaws survive a
restart or a crash, that moves are saved within five seconds, and that older folders open.

Every save is checked at run time for an undone join or a lost unfinished jigsaw.

**Changing jigsaws.** It's proved that:
- No jigsaw leaves the table during anyone's hold or grace period, and no unfinished one unless every
  player has agreed.
- An answer only counts with its seat's current token and address, and only toward the proposal with
  its N. No two proposals in a run have the same N.
- While the server runs, a jigsaw comes back from the shelf with exactly its joins and places, and an
  unfinished one is never thrown away.
- Seats, pointers and shakes carry on.

It's only tested that a proposal does pass or close when it should, that it waits for a snap, that
agreement is lost with a seat, and that a button that's already down picks up nothing. The refusals,
which finished jigsaw is displaced, and the text of `table` and `shelf` are only tested too.

**Seats.** It's proved that no two seats share a name, that a seat only accepts its own tokens, each
from its own address, that it's only lost by silence, and that a `join` changes nothing in the game.
Checking the key, reading datagrams and passing each sample to its sender's hand are only tested.

**A new address.** These are proved of every `join` and `play`:
- While you have a seat, nobody at another address can play in your name, or move your seat, without
  one of its tokens.
- Moving your seat doesn't by itself change any piece, grace period, drag, clock or shake.
- Nothing is streamed to an address until a token that was issued to it has come back from it. A
  request gets at most one reply, which goes to its sender.

That tokens aren't reused, that a repeat gets the same offer, that a move's own samples count as usual,
and that those lost on the way don't lower your shake are only tested.

**Shake.** It's proved that more measured shake never gets less of any help in the table above, and
that the grace period is always longer than a forgiven release. The table's numbers, choosing the
intended piece, and measuring and smoothing shake are only tested, on simulated tremors of 3 to 12 Hz
with noise, edges, second rhythms, calm moments and waving, and not on real people.

**Crashes.** It's proved that no input makes the server's own code index out of range or overflow,
short of counting to 2^63, and that no sample, snap or choice of jigsaw fails one of its `panic`
checks. It's also proved that each save keeps every jigsaw of the save before, with all of its joins,
unless the shelf is full and that jigsaw was already saved as finished. That the check on a save then
passes, and so that the server keeps running, is only tested. All of the proofs assume that Stet's
libraries work as they say.

## Where things are

| In src/ | |
|-|-|
| board, connected, cutting, geometry | The pieces and their rules |
| swings, tremor, help, aim, hand | From a shaky pointer to what was meant |
| snapping, game, ticking | Joining what's set down, and each tick of play |
| spreading | Where piled pieces go |
| layouts, shelf, proposals | The jigsaws that are kept, and choosing among them |
| feed, protocol, refusals, seats, player | What's sent, and to whom |
| main, server, saving | The socket, the clock and the disk |
| viewer | A client's table, and the proof that it's the server's |
| referee.tests | A plain account of the rules, which checks each step of random games |
| main.tests | Scenes that run the whole server on a simulated network. Its opening says which helper to use |
| room.tests, client.tests, far_client.tests, rhythm.tests | Those helpers |
| seat_model.tests, room_model.tests | Plain accounts of a seat and of choosing, which random scenes are checked against |

test/run.stet plays the largest jigsaws with a full table, on the built server.
