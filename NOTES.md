# Notes

## Open questions
- **Is a piece lined up while it's still gliding to its place?** Taken as going by where everyone
  sees it when the `spread` arrives, and not by where it's heading.
- **Is a slanting wobble rest?** Taken as yes if it's up to 10 from end to end in both x and y.
- **Does a tremor that shrinks for good to a wobble of up to 10 come down?** Taken as no, since that's
  rest. The shake then only fades with steady movement.

## Rules that must always hold
1. Nobody can take or move my piece while I hold it, or during my grace period after a slip.
2. Only true neighbors snap together, and only within the tolerance of whoever placed them.
3. Joined pieces never come apart, even across a restart.
4. Every piece is in exactly one cluster, even when two of us join clusters at once.
5. We all see the same table, even if the network loses, repeats or reorders datagrams.
6. My shake doesn't shake the piece, and neither shaking more nor a calm moment takes my help away.
7. No piece is lost off the edge of the table.
8. While I have a seat, nobody at another address can play in my name, or move my seat, without my
   token.
9. Moving to a new address never costs me my piece, any of my grace period, or my measured shake.
10. Nothing is streamed to an address until a token that was sent there has come back from it.
11. A jigsaw comes back from the shelf with exactly its joins and places, and an unfinished one is
    never thrown away.
12. No jigsaw leaves the table during my hold or grace period, and no unfinished one without my
    agreement while I'm a player.
13. Lost, late or repeated datagrams never mix two jigsaws on my table, or count my answer toward
    another proposal.
14. Spreading never joins pieces, and never moves a joined piece or one that overlaps nothing.
15. A piece that's moved by spreading lands clear of every other piece.
16. Spreading never costs me a join that I've lined up.
17. No order of allowed play and requests stops the server, so long as the disk is sound.

## Other rules
- A server is for one family, who share one key. They're trusted to give their own names, and not to
  fake a tremor.
- Every release starts a grace period, since the server can't know which are slips.
- A piece that's put beside one in someone else's hold or grace period joins it once that's free.
- A hold and its grace period cover the whole cluster, and carry on if the player picks up another.
- A piece snaps only once its release has lasted too long to be forgiven, so a slip joins nothing.
  Nor does anything join it meanwhile, even its owner's other pieces.
- In a join, the smaller cluster moves to the larger. Any other neighbor that then fits joins too,
  within the same placer's tolerance.
- A join that's waiting is forgotten if its cluster is picked up, or if it no longer fits.
- A join that's waiting leaves out any piece that's spread meanwhile, until someone sets that down.
- A piece that's spread to beside a true neighbor in someone's hand joins it as usual if that's then
  set down there, even if it had already `slipped`.
- A second with no new sample is a slip. If the button is still down when the samples return within
  the grace period, the drag goes on.
- A press is aimed by the smoothed pointer, unless that's more than twice the shake plus 20 units
  behind, as after a tap or a dash. Then it's aimed where it was made, and so is `aiming`.
- A press that finds no piece keeps trying for as long as a release would be forgiven.
- The piece that a player just dropped is preferred to a nearer one, while it's theirs and in reach.
- A press on someone else's piece picks up nothing, not even what's beneath it.
- Shake is measured afresh for each new seat, which takes about a second.
- A client that restarts in its seat keeps its shake, and the restart counts as a slip.
- After a move or a restart, measuring shake pauses for a few swings.
- A pointer outside 0 to 10,000 counts as being at that edge.
- The white space that's dropped from the ends of KEY includes Unicode's, such as a no-break space.
- A `join` from another address can't have a name until its seat has been silent for 10 seconds.
- An offer to move has no time limit of its own. Playing on at the old address, or repeating a
  `join` there, doesn't withdraw it.
- A restart frees every piece, and a crash may undo the last five seconds of moves.
- If a jigsaw or a change of jigsaw can't be saved, the server stops with exit code 1.
- A `decline` closes a proposal even if it's from a watcher, the proposer or someone who has agreed.
- With no players at the table, a watcher's proposal passes at once.
- A proposal's age is counted in the frames' TIME, which runs a few percent slower than a clock, and
  stops while the server stalls.
- The jigsaw that's leaving the table can be the finished one that a 21st displaces. One that has
  been displaced is cut afresh if it's chosen again.
- A silent player isn't `waiting` once silence counts as agreeing, but can still decline.
- A proposal that could first pass at exactly 60 seconds closes without passing.
- REVISION doesn't start again in a new round, so it only rises within a run.
- A press that's made on the old jigsaw, and arrives after a change, counts on the new one.
