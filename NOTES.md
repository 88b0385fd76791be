# Notes

## Open questions about the spec
- **Is it one trip through groups, lines and words, or several?** Removing a word can free a group
  or a line that had to stay before. So the three stages are repeated, in that order, until a whole
  round removes nothing.
- **Does submitting a text confirm it?** It's taken not to. The first offer is the submitted text
  itself, and if that doesn't show the failure, the session ends with no example.
- **How far does "never offered again" reach?** It covers one session, since another session may be
  about another failure. An offer that has no verdict yet isn't judged, so resuming shows it again.
- **May the quotas tell reporters who share an address about each other?** It's taken that they may,
  coarsely, since any shared limit does. By seeing what's refused, one can learn how many sessions
  the address has, and how many whole MiB their examples count for. Behind a tunnel or a proxy,
  everyone shares an address. Hiding that too would take accounts, or no quotas.

## Rules that must always hold
1. The example that I end up with is one that I said shows the original failure, and I confirmed
   none that's smaller.
2. I'm never asked about a text that I've already judged.
3. Whatever I'm offered is my own text with parts left out. The other bytes are intact and in order.
4. My verdict counts only for the offer that it names, and only once, even if I send it twice or
   from two connections.
5. Once the server has answered my verdict, no lost connection, restart or power failure loses it.
6. Nobody can see or change my session without its token.

## Other rules
- `DIFFERENT` and `WORKS` are both recorded, and both mean that the removal is undone.
- The brackets are `()`, `[]` and `{}`. Quotes and comments aren't understood, so a bracket inside
  one counts. A stray bracket is in no group, and can go with its line or its word.
- Groups are tried from the outside in, in three ways: with the label before them and a comma or
  semicolon after, as in `"key": [1],`; alone; and keeping the brackets but not what's between them.
  A label reaches back to the previous bracket, comma, semicolon or LF. A pair of brackets is never
  stripped from around its contents in one step.
- After 16 levels of a nest, the search tries emptying the groups that are inside 32 others, then 64,
  and so on. Then it goes on level by level.
- A word ends after white space, commas and semicolons. The words stage then tries smaller pieces:
  runs of letters and digits, of blanks and of line endings, and single symbols. An underscore or a
  character outside ASCII counts as a letter.
- No offer divides a UTF-8 character or a CR LF.
- The empty text may be submitted, may be offered, and may be the final example.
- A connection is closed after an hour's silence, or a minute's if it has never had a session. One
  request may take ten minutes to arrive.
- Resuming doesn't extend a session's 30 days, and expired sessions are removed once an hour. A
  finished session counts toward the quotas until it's forgotten or expires.
- For the quotas, an address is one IPv4 address or one IPv6 /48. It's saved with the session, so
  the quotas outlast a restart.
- A deleted session's text can stay in the server's files for up to a day.
