# Notes

## Open questions
- **Does "never come apart" outlast a restart?** Taken as yes, so the jigsaw is saved. No player can
  reset it. The next jigsaw needs a new data folder.
- **Who may play?** Taken as one family for each server, with one key that they share. They're
  trusted to give their own names, and not to fake a tremor.
- **Which releases are slips?** The server can't know, so every release starts a grace period, and
  so does a connection that goes quiet.
- **What if a piece is put beside one that's in someone else's grace period?** Joining them would
  take that piece, so the join waits until it's free.

## Rules that must always hold
1. Nobody can take or move my piece while I hold it, or during my grace period after a slip.
2. Only true neighbors snap together, and only within the tolerance of whoever placed them.
3. Joined pieces never come apart.
4. Every piece is in exactly one cluster, even when two of us join clusters at once.
5. We all see the same table, even if the network loses, repeats or reorders datagrams.
6. My shake doesn't shake the piece, and shaking more never gets me less help.
7. No piece is lost off the edge of the table.
