# Reviews

## 2027-01-08, at 45918ce

Two bugs, neither in spreading. Everything below was seen on the built server, over loopback. Gran's
tremor is a sine along x, at 5 Hz with a shake of 40 unless it says otherwise, sampled 60 times a
second. Kid's hand is steady.

### Bug 1: finishing a jigsaw while a change is agreed can stop the server, and loses the last join

1. Start on a new folder with `--columns 2 --rows 1`. A lone watcher proposes `done 1 1`, then
   `p0 2 2` to `p17 2 2`, and then `first 2 1`. The shelf now has 20, of which one is finished, and
   the one on the table was cut before that one.
2. Gran and kid sit down. She carries piece 0 to (225, 225), and he carries piece 1 to (350, 225).
   That's 25 out of line, which is within her tolerance and not his.
3. Gran lets go, so her join waits for his piece. Three seconds later, kid proposes `cats 3 3`, and
   she agrees.
4. Kid lets go.

**Right:** when his grace period ends, the pieces join, the proposal passes and `cats` comes to the
table, displacing the finished jigsaw that was cut earliest. README.md says that a proposal passes
once everyone has agreed and no piece is carried, in its grace period or waiting to snap. Every
request was allowed, and the disk was sound.

**Seen:** half a second after step 4, the server exits with code 1, ending everyone's game:

    saved_state: State.rules rejected a change: only a finished jigsaw is thrown away, and only to make room

After a restart, `first` is on the table with 2 clusters, and there's no `cats`.

One player can cause it too. With the same shelf and a `first` of 4 by 3, a steady player holds the
last piece in its place, agrees to `cats 3 3`, and goes silent. The server exits 1.6 seconds later,
and after a restart that piece is back where it was scattered.

The change succeeds with 19 on the shelf, and when both players simply set their pieces down in line.

### Bug 2 (minor): a wobble that should count as rest wipes out a shake of 20 or less

Gran has a measured shake of 20, and carries piece 0. For two seconds her hand settles to a wobble of
5 to either side, which is 10 from end to end. She lets go, and kid presses on the piece 1.1 seconds
later.

**Right:** her shake is still 20, so the piece is hers for 1.5 seconds. NOTES.md says that shake
doesn't fade with rest, and that "for a shaky hand, a wobble of up to 10 units counts as rest". I take
20 as shaky, since it has a column in README.md's table of help. If it isn't meant to be, then it's
that line of NOTES.md that's wrong.

**Seen:** her shake is 6 after one second and 5 after two, and kid takes the piece. A shake of 15
with a wobble of 4 to either side falls to 4, with the same result. Shakes of 21 and 40 survive the
wobble of 5 to either side.

### For the owner to decide

These break no stated rule, but could hurt a player.

1. **Should spreading spare a join that's about to be made?** Gran lets piece 1 go at (540, 375),
   beside loose piece 0 at (450, 375). A `spread` 0.2 seconds later moves piece 0 away, and nothing
   joins. If kid is holding piece 0, a `spread` after her grace period moves her waiting piece to
   (675, 375) instead, as NOTES.md's third question says. Either way, she has to drag it again.
2. **Should a piece that's let go finish its journey?** With a 3 Hz tremor, Gran drags a piece 400
   units in 1.5 seconds, to just beside its neighbor. If she lets go on arrival it lands 110 short,
   and after 0.2 seconds 66 short, and doesn't snap. It snaps after half a second's wait, or at once
   at 5 or 8 Hz. A press allows for the smoothed pointer's lag, but a release doesn't.
3. **Should two calm seconds cost nearly all of the help?** A wobble of 6 to either side takes a shake
   of 40 to 7 in two seconds, and kid can then take her piece 1.1 seconds after a slip. With a still
   hand she keeps it. README.md only speaks of shake fading over minutes.
4. **Lost samples lower a shake,** as README.md warns. Gaps of 150 ms took 40 to 29. With 30% of
   samples lost and not repeated, it fell as far as 23 at 12 Hz.
5. **Carrying has no time limit.** Kid kept a piece from Gran for over a minute by leaving his button
   down, and a proposal that both had agreed to expired.
6. **`spread` has no rate limit.** On 40 by 40, 240 a second did no harm. At 1,000 a second from one
   seat, Gran's pointer lagged by over four seconds, though frames kept coming.
7. **Whose tolerance applies to a bystander's piece?** Kid left piece 2 lying 35 out of line with
   joined pieces 0 and 1. When Gran added piece 4 under piece 0, piece 2 snapped too. NOTES.md's
   "other rules" allow it, but its rule 2 can be read as ruling it out.

### Tried, with no fault found

- 80 drawn tables with piles and clusters, among jigsaws of up to 7 by 7, 40 by 1 and 1 by 40. Each
  spread matched a model written from the ticket. Places and cluster counts survived shelving and
  eight restarts.
- All 1,600 pieces piled in the middle, with 16 players, and then in a corner. Each got a place of
  its own, and frames were never more than 27 ms apart.
- A wrong key, a token from another address, odd names, empty and oversized datagrams, and extreme
  numbers.
- Tremors of 3 to 12 Hz and 5 to 150 units, straight, circular and during drags, at 30 to 1,000
  samples a second.
- A kill, a second server on the same folder, and a folder reached through a link or replaced while
  in use. With either journal file cut short or removed, the server kept its joins or refused to start.

## 2027-01-08, at 0fc940d

A second look, where the first didn't go. It found three more bugs, of which two are minor. The code
hasn't changed, so bugs 1 and 2 are still open, and the numbers carry on from above. Everything was
seen on the built server, over loopback, with the same Gran and kid unless it says otherwise.

### Bug 3: a tremor with two rhythms shakes the piece, and gets less help than its slow part alone

Gran's x strays by `40 sin(2π·3t) + 25 sin(2π·11t)`, with t in seconds. Both rhythms are within
README.md's 3 to 12 Hz. After four seconds she picks up piece 0, and holds it in one place for six.
She lets go, and kid presses on it 2.2 seconds later.

**Right:** the piece is calm, her shake is at least 40, and the piece is hers for 2.5 seconds. Rule 6
of NOTES.md is "My shake doesn't shake the piece, and shaking more never gets me less help". With the
3 Hz part alone, the piece stays within 2 of its place, her shake is 40, and kid gets nothing.

**Seen:** everyone sees the piece swing between x = 419 and 455 for as long as she holds it. Her
shake stays between 21 and 29, and kid takes the piece.

Her pointer swings about as far with 20 at 10 Hz on top of 40 at 3 Hz, or with 25 at 11 Hz on top of
40 at 3.5 Hz, and her shake dips to 21 and 18. A quick part of 15 or less did no harm.

### Bug 4 (minor): wide waving leaves more lag, for longer, than README.md says

On the default table, kid waves 800 to either side at 4 Hz for one second, and rests for ten. He
moves 400 units in 0.2 seconds, and then moves steadily for a minute, in one-second strokes of 600.

**Right:** README.md says that this "earns a shake of 100, and the lag that goes with it", which
"falls to between 10 and 40 after a minute of steady movement". With a real 4 Hz tremor of 100, the
pointer takes 1.6 seconds after that move to come within 12 of its end.

**Seen:** it takes 3.9 seconds, and his shake is still 78 after the minute. On 40 by 40, where the
same wave of a hand may be 2,000 to either side, it's still 100. Waves of up to 400 faded as described.

### Bug 5 (minor): a key of 8 characters is accepted

Start with `FAMILY_KEY='🧩🧩🧩🧩🧩🧩🧩🧩'`, or `'бабушка любит пазлы'`, which has 19.

**Right:** the server refuses to start. README.md and its own error message say that a key needs at
least 32 characters. If bytes are meant, it's those two that need mending.

**Seen:** it starts and serves. Seven of those emoji are refused.

### For the owner to decide

The stated rules allow these, but they could hurt a player.

8. **Should a press in the middle of a piece pick up the one beside it?** Loose pieces 0 and 3 are at
   (450, 375) and (600, 375), as far apart as scattered ones. Gran moves from 0 to 3 in half a second,
   and presses on arrival. At 8 of 12 phases of her tremor she got piece 0, even with her raw pointer
   exactly on piece 3's center, and it slid nearly 80 units, on top of piece 3. After a pause of 0.2
   seconds she always got piece 3, but it slid about 35 while she held her place.
9. **Should a drag survive a gap that could hide a release?** Gran lines piece 1 up beside piece 0,
   and her connection drops for 2.2 seconds. Meanwhile she lets go, and presses on piece 7, about 300
   away. When her samples return, piece 1 is pulled away onto piece 7, and nothing joins.
10. **Should the 20 seconds to object start when a jigsaw is finished?** Kid proposes `cats 3 3`, and
    Gran, who's still playing, doesn't answer. Over 20 seconds later she places the last piece. She
    sees the finished picture for under two seconds before `cats` replaces it.
11. **Should there be a way to discard an unfinished jigsaw?** Alone at the table, kid filled the
    shelf with 19 jigsaws of 40 by 40 in two seconds, under made-up picture names. Every new one then
    gets `shelf_full` until something is finished, and no request takes one off the shelf.
12. **Should a player who goes back to watching still be waited for?** Gran played for a moment, and
    then sent only empty `play`s. She was still `waiting` 24 seconds later, even after restarting her
    client as a watcher. So a screen that's left on can block every change of an unfinished jigsaw.

To add to point 3, a tremor that dies away gradually loses its help too. Winding down from 40 to a
still hand over two seconds left a shake of 13 at 5 Hz, and of 8 at 8 Hz.

### Tried, with no fault found

- A whole 40 by 40, finished in a random order across 22 kills. No join that had been shown was lost.
- 2,400 changes among jigsaws of 40 by 40. Memory stayed at 11 MB, and frames at most 24 ms apart.
- 15 shaky hands hovering and pressing on a pile of 1,600. Frames were at most 37 ms apart.
- A stranger's wrong keys and tokens, at about 240,000 a second for five seconds. Gran kept her piece,
  though the tokens took her shake as low as 29.
- A 12-second stall of the server during a drag, SIGTERM and SIGINT just after a move, IPv6, relative
  and odd folder names, keys with punctuation, names in emoji and Persian, and README.md's client.
- Tremors with uneven swings, that wax and wane, or that change direction. The pointer stayed within
  7 of its place.
