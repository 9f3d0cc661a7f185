# Notes

## Open questions
- **Does "never come apart" outlast a restart?** Taken as yes, so the jigsaw is saved. No player can
  reset it. The next jigsaw needs a new data folder.
- **Who may play?** Taken as one family for each server, with one key that they share. They're
  trusted to give their own names, and not to fake a tremor.
- **Which releases are slips?** The server can't know, so every release starts a grace period, and
  so does a connection that goes quiet.
- **What if a piece is put beside one that's in someone else's grace period?** Joining them would
  take that piece, so the join waits until it's free.
- **Is a second `join` a restarted client, or the network repeating itself?** The server can't know,
  so it only offers a new token. A client that restarts has to play with the token in the reply.
- **Should samples that are lost at the same address lower a shake?** A gap that hides a peak can
  take 40 to about 27 for a few swings. A move or a restart is exempt. Other gaps are left as they
  were, since the server can't tell them from a client that samples unevenly.

## Rules that must always hold
1. Nobody can take or move my piece while I hold it, or during my grace period after a slip.
2. Only true neighbors snap together, and only within the tolerance of whoever placed them.
3. Joined pieces never come apart.
4. Every piece is in exactly one cluster, even when two of us join clusters at once.
5. We all see the same table, even if the network loses, repeats or reorders datagrams.
6. My shake doesn't shake the piece, and shaking more never gets me less help.
7. No piece is lost off the edge of the table.
8. While I have a seat, nobody at another address can play in my name, or move my seat, without my
   token.
9. Moving to a new address never costs me my piece, any of my grace period, or my measured shake.
10. Nothing is streamed to an address until a token that was sent there has come back from it.

## Other rules
- A hold and its grace period cover the whole cluster, and carry on if the player picks up another.
- A piece snaps only once its release has lasted too long to be forgiven, so a slip joins nothing.
  Nor does anything join it meanwhile, even its owner's other pieces.
- In a join, the smaller cluster moves to the larger. Any other neighbor that then fits joins too,
  within the same placer's tolerance.
- A join that's waiting is forgotten if its cluster is picked up, or if it no longer fits.
- A second with no new sample is a slip. If the button is still down when the samples return within
  the grace period, the drag goes on.
- A press is aimed by the smoothed pointer, unless that's more than twice the shake plus 20 units
  behind, as after a tap or a dash. Then it's aimed where it was made, and so is `aiming`.
- A press that finds no piece keeps trying for as long as a release would be forgiven.
- The piece that a player just dropped is preferred to a nearer one, while it's theirs and in reach.
- A press on someone else's piece picks up nothing, not even what's beneath it.
- Shake is measured afresh for each new seat, which takes about a second. It fades with steady
  movement, but not with rest. For a shaky hand, a wobble of up to 10 units counts as rest.
- A client that restarts in its seat keeps its shake, and the restart counts as a slip.
- After a move or a restart, measuring shake pauses for a few swings.
- A pointer outside 0 to 10,000 counts as being at that edge.
- The white space that's dropped from the ends of KEY includes Unicode's, such as a no-break space.
- A `join` from another address can't have a name until its seat has been silent for 10 seconds.
- An offer to move has no time limit of its own. Playing on at the old address, or repeating a
  `join` there, doesn't withdraw it.
- A restart frees every piece, and a crash may undo the last five seconds of moves.
- If the jigsaw can't be saved, the server stops with exit code 1.
