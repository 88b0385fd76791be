# Notes

## Open questions about the spec
- **Is it one trip through groups, lines and words, or several?** Removing a word can free a group
  or a line that had to stay before. So the three stages are repeated, in that order, until a whole
  round removes nothing.
- **Does submitting a text confirm it?** It's taken not to. The first offer is the submitted text
  itself, and if that doesn't show the failure, the session ends with no example.
- **How far does "never offered again" reach?** It covers one session, since another session may be
  about another failure. An offer that has no verdict yet isn't judged, so resuming shows it again.

## Rules that must always hold
1. The example that I end up with is one that I said shows the original failure, and I confirmed
   none that's smaller.
2. I'm never asked about a text that I've already judged.
3. Whatever I'm offered is my own text with parts left out. The other bytes are intact and in order.
4. My verdict counts only for the offer that it names, and only once, even if I send it twice or
   from two connections.
5. Once the server has answered my verdict, no lost connection, restart or power failure loses it.
6. Nobody can see or change my session without its token.
