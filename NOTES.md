# Notes

## Rules that must always hold
1. Nobody can take or move my piece, or any of its cluster, while I hold it or during the grace period
   that follows every release or slip, even if I've picked up another piece since.
2. Only true neighbors snap together, and only within the tolerance of whoever placed them.
3. Joined pieces never come apart, even across a restart.
4. Every piece is in exactly one cluster, even when two of us join clusters at once.
5. Even if the network loses, repeats or reorders datagrams, we all see the same table, it never mixes
   two jigsaws, and my answer never counts toward another proposal.
6. My shake doesn't shake the piece, and neither shaking more nor a calm moment takes my help away.
7. No piece is lost off the edge of the table.
8. While I have a seat, nobody at another address can play in my name, or move my seat, without my
   token.
9. Moving to a new address never costs me my piece, any of my grace period, or my measured shake.
10. Nothing is streamed to an address until a token that was sent there has come back from it.
11. A jigsaw comes back from the shelf with exactly its joins and places, and an unfinished one is
    never thrown away.
12. No jigsaw leaves the table during my hold or grace period, and no unfinished one without my
    agreement while I'm a player.
13. Spreading only moves a loose piece that overlaps another, and lands it clear of every other piece.
    It never makes a join, or costs me one that I've lined up.
14. No order of allowed play and requests stops the server, so long as the disk is sound.

## Other rules

### Pieces
- A press is aimed by the smoothed pointer, unless that's more than twice the shake plus 20 units
  behind, as after a tap or a dash. Then it's aimed where it was made, and so is `aiming`.
- A press prefers the piece that its player just dropped to a nearer one, while that's theirs and in
  reach. On someone else's piece it picks up nothing, not even what's beneath. If it gets no piece, it
  keeps trying for as long as a release would be forgiven.
- In a join, the smaller cluster moves to the larger. Any other neighbor that then fits joins too,
  within the same placer's tolerance.
- A piece that's set down beside one in someone else's hold or grace period waits, and joins it once
  that's free. The join is forgotten if the waiting cluster is picked up, or if it no longer fits.
- Spreading judges a piece that's still gliding by where everyone sees it, and not by where it's
  heading. A piece that's spread to beside a true neighbor in someone's hand joins it as usual if
  that's then set down there, even if it had already `slipped`.

### Shake
- A wobble in any direction is rest if it's up to 10 from end to end in both x and y. So a tremor that
  shrinks to that for good keeps a shake of 15 or more, which then only fades with steady movement.
- A client that restarts in its seat keeps its shake, and the restart counts as a slip. After a restart
  or a move to a new address, measuring pauses for a few swings.
- A pointer outside 0 to 10,000 counts as being at that edge.

### Seats
- A server is for one family, who are trusted to give their own names, and not to fake a tremor.
- The white space that's dropped from the ends of KEY includes Unicode's, such as a no-break space.
- A `join` from another address can't have a name until its seat has been silent for 10 seconds.
- An offer to move has no time limit of its own. Playing on at the old address, or repeating a
  `join` there, doesn't withdraw it.

### Changing jigsaws
- A proposal's age is counted in the frames' TIME, which runs a few percent slower than a clock, and
  stops while the server stalls. One that could first pass at exactly 60 seconds closes without passing.
- A silent player isn't `waiting` once silence counts as agreeing.
- The jigsaw that's leaving the table can be the finished one that a 21st displaces. One that has
  been displaced is cut afresh if it's chosen again.
- REVISION doesn't start again in a new round, so it only rises within a run.
- A press that's made on the old jigsaw, and arrives after a change, counts on the new one.

### Saving
- A restart of the server frees every piece.
- If a jigsaw or a change of jigsaw can't be saved, the server stops with exit code 1.
