# Steady Family Jigsaw

A UDP server for a shared jigsaw, where a grandparent with tremors can play alongside quick
grandchildren. It measures the shake in each player's pointer, smooths it away, infers the piece that
they mean, forgives brief releases and snaps pieces together within a personal tolerance. There's
nothing to calibrate, and a steady hand isn't slowed down.

## Running it

    stet build
    export FAMILY_KEY=$(od -An -N16 -tx1 /dev/urandom | tr -d ' ')
    tmp/main --listen 127.0.0.1:9000 --columns 8 --rows 6

Give the key to the family. It needs at least 32 characters, and no spaces. Nothing is encrypted, so
anyone who can watch the traffic can learn it. A table seats 16, and a jigsaw is at most 40 by 40.

The jigsaw is kept in `--data FOLDER` (`data` by default), and a restart carries on with it. For a new
one, name a new folder.

The picture and the drawing are a client's job. This one, in Python, drags piece 0 to the middle:

```python
import os, socket

server = socket.socket(socket.AF_INET, socket.SOCK_DGRAM)
server.connect(("127.0.0.1", 9000))

def ask(request, start):
    server.send(request.encode())
    while True:
        for line in server.recv(1200).decode().splitlines():
            if line.startswith(start):
                return line.removeprefix(start)

token = ask(f"join gran {os.environ['FAMILY_KEY']}", "seat ")
place = ask(f"play {token} 0", "at 0 ")
drag = f"play {token} 0\n0 {place} down\n500 900 675 down"
print(ask(drag, "hand gran 900 675 0 "))  # carrying 0
```

## The help that a player gets

A piece is 100 units across. *Shake* is how far a pointer strays to either side, in those units.

| Shake | 0 | 20 | 40 | 100 |
|-|-|-|-|-|
| A press may miss a piece by | 10 | 30 | 50 | 110 |
| A piece snaps from as far as | 12 | 27 | 42 | 87 |
| After a release, a press anywhere resumes the drag for | 80 ms | 380 ms | 680 ms | 800 ms |
| Nobody else can take the piece for (the grace period) | 0.5 s | 1.5 s | 2.5 s | 5.5 s |

## The protocol

A datagram is up to 1,200 bytes of UTF-8 lines, and numbers are integers. x runs right and y runs
down. Pieces are numbered from 0, row by row in the finished picture. A malformed datagram is ignored.

**To sit down,** send `join NAME KEY` until you get `seat TOKEN`, or `refused` and one of `wrong_key`,
`name_in_use` and `full`. A name is one word of up to 32 bytes. A `join` that's repeated during play
changes nothing, but its reply has a new token. Playing with that one says that your client has
restarted, with a new clock, and retires the old one.

**To play,** send this about 60 times a second from the same socket, even if the pointer is still:

    play TOKEN SEEN
    TIME X Y down|up

There's a line for each raw sample, oldest first, or none if you're only watching. TIME is in
milliseconds on your own clock, and has to rise. Repeat your last few samples, so that a lost datagram
loses nothing. After 10 seconds of silence or a restart of the server, you get `refused no_seat`.
Then forget the table, and join again.

**Every 20 ms or so,** everyone is sent the same frame. Ignore one whose TIME isn't the latest.

    frame TIME REVISION
    jigsaw COLUMNS ROWS TABLE_WIDTH TABLE_HEIGHT
    hand NAME X Y SHAKE idle|aiming PIECE|carrying PIECE|slipped PIECE

Draw each `hand`, including your own in place of the raw pointer. `aiming` is what a press would pick
up.

**While SEEN is behind REVISION,** you're also sent the pieces that have changed:

    pieces FROM TO
    at PIECE X Y
    joined PIECE OTHER

SEEN starts at 0. If FROM ≤ SEEN < TO, keep each line as that piece's row, and set SEEN to TO.
Otherwise ignore the datagram. `at` gives a piece's center. A `joined` piece lies where the picture
puts it relative to OTHER, which may be `joined` itself, or still on its way while you catch up. Draw
carried clusters on top, and then smaller ones above larger. The jigsaw is finished when you've caught
up and only one row is `at`.

## What's proved, and what's only tested

Proved of every operation on the board, which no other code can change:
- Every piece is in exactly one cluster, and all of it is on the table.
- Joined pieces never come apart.
- Two clusters join only at pieces that share an edge in the picture, and they end up exactly in line.
- While a piece is carried or in its grace period, it stays its owner's. Nothing done in another
  player's name picks it up, moves it or joins anything to it.

Also proved:
- No pointer sample from one player changes a piece that's another's.
- More shake never gets less of any help in the table above, and the grace period is always longer
  than a forgiven release.
- No input makes this project's code index out of range or overflow, short of counting to 2^63. The
  few things that it assumes are written as `panic`, and checked at run time.

Checked on every save: no saved join is undone.

Only tested:
- Measuring and smoothing shake (on simulated tremors of 3 to 12 Hz, and not on real people), and
  choosing the intended piece.
- That each release or lost connection starts that player's grace period, that brief ones are
  forgiven, and that a piece snaps within its placer's tolerance and no further.
- That players who join clusters at once all get their joins.
- That everyone ends up with the same table despite lost, repeated and reordered datagrams.
- Keys, seats and whose sample is whose, and that a join that anyone has seen outlasts a crash.

## Where things are

| In src/ | |
|-|-|
| board, cutting, geometry | The pieces and their rules |
| tremor, help, aim, hand | From a shaky pointer to what was meant |
| snapping, game | Joining what's set down, and each tick of play |
| feed, protocol, seats, player | What's sent, and to whom |
| main, server, saving | The socket, the clock and the disk |
