# Notes

## Rules that must always hold
1. My example is always a text that I said shows the original failure, and I confirmed none that's
   smaller. Once I have one, whatever I suggest or answer, it only gives way to a smaller one that I
   confirm.
2. I'm never asked about a text that I've already judged.
3. Whatever I'm offered is my own text with parts left out. The other bytes are intact and in order.
4. My verdict counts only for the offer that it names, and only once, even if I send it twice or
   from two connections.
5. Once the server has answered my verdict, no lost connection, restart or power failure loses it.
6. Nobody can see or change my session without its token.
7. A session in which I've confirmed a text lasts 30 days from my latest verdict, unless I forget it.
8. Another reporter's slow search doesn't make me wait, while memory can hold both.
9. An offer of the `structure` stage never removes one end of a string, comment, tag, group or
   element and leaves the other.
10. When my failure needs just one line, and any others can go, they don't use up my verdicts.
11. Having no room to search never keeps me from fetching my example or forgetting my session.

All but rule 9 hold whatever format I name, even the wrong one.

## Other rules
These are the ones that neither SPEC.md nor README.md gives.

### The search
- The stages are repeated, in order, until a whole round removes nothing.
- Groups have the first turn, but `structure` and `brackets` needn't finish before lines have one.
  After every 48 of their tries, lines get up to 16, and each then goes on from where it was. A try
  whose text has been judged is skipped, but counts. The round's own `lines` stage still follows.
- "Never offered again" covers one session. An offer that has no verdict yet isn't judged, so
  resuming shows it again.
- `DIFFERENT` and `WORKS` are both recorded, and both mean that the removal is undone.
- The brackets are `()`, `[]` and `{}`. A stray bracket is in no group, and can go with its line or
  its word.
- Groups are tried from the outside in, in three ways: with the label before them and a comma or
  semicolon after, as in `"key": [1],`; alone; and keeping the brackets but not what's between them.
  A label reaches back to the previous bracket, comma, semicolon or LF.
- After 16 levels of a nest, the search tries emptying the groups that are inside 32 others, then 64,
  and so on. Then it goes on level by level.
- After every 16 levels, it also tries replacing the largest group of that level with one far inside
  it. The way down is through the largest group at each level, and the distances are the powers of
  two, greatest first. So needless levels don't cost an offer each.
- Each group that's left is then tried in two more ways, from the inside out: replaced by a group
  that's directly inside it, and without its two brackets. In a complete example, neither works for
  any group.
- Brackets that touch letters or digits on the outside are first tried along with those, so that
  `call(x)` becomes `x` where it can, and not `callx`.
- A word ends after white space, commas and semicolons. The words stage then tries smaller pieces:
  runs of letters and digits, of blanks and of line endings, and single symbols. An underscore or a
  character outside ASCII counts as a letter.
- A run of letters and digits is long if it has more than 32 bytes. Last of all, the words stage
  tries removing characters from long runs, many at a time and then one at a time. No single
  character can go from a long run of a complete example. The search never divides a shorter run.
- A byte that's in no valid UTF-8 character counts as a letter, and as a character by itself.
- The empty text may be submitted, may be offered, and may be the final example.
- An unfinished session whose round began in a build with fewer kinds of try goes on from its open
  offer, and isn't complete until it has had a whole round of today's search. That begins at once,
  unless it had come to lines or words.

### Sessions
- Only the verdict on a suggestion counts toward the session's limit and extends its time. Any but
  `SAME` makes the session complete again at once, even if that verdict was its last.
- A session whose next offer is still being chosen isn't complete, so a suggestion doesn't wait for
  that search, and gets `ERR not_complete`.
- A search goes on if the connection is lost, and resuming waits for its result.
- A server accepts a text even if it has no room to search it. An offer may wait up to a minute for
  the memory to send it, or a second if saved sessions fill that, and then gets `ERR busy`.
- `RESUME` waits for any verdict that's still being saved, and gets `ERR down` while the disk can't
  say whether it was. `BEST` works even then, and only counts the verdicts that are surely saved.
- Resuming doesn't extend a session's time, and expired sessions are removed once an hour.
- For the quotas, an address is one IPv4 address or one IPv6 /48. It's saved with the session, so
  the quotas outlast a restart.
- Reporters who share an address may learn its count of sessions and its total in MiB, by seeing
  what's refused. Behind a tunnel or a proxy, everyone shares an address.

### The `structure` stage
- Each offer is chosen by reading the current example from its start. In a complete example, none of
  the stage's tries works.
- Removals go from the outside in, many at a time before one at a time. The order is blocks, groups,
  comments and strings, or for `tags`, elements and attributes.
- Unwrapping a block or an element is tried one at a time and from the inside out, as for a group.
- Whatever opens a string, comment or tag that never ends is ordinary text, and reading goes on after
  all of it, such as all three quotes of `"""`. Such a text isn't slow to read.
- A line ends with LF or CR LF. The end of the text also ends a `//` or `#` comment. An opener shares
  no byte with its closer, so `/*/` and `<!-->` don't end themselves.

**`braces`**
- A string is in `"` or `'`, on one line. A backslash in it escapes the next byte, but doesn't carry
  it onto another line. A comment runs from `//` up to the line ending, or from `/*` to `*/`.
- Inside a string or comment, nothing starts another, counts as a bracket or bounds a label.
- Each group is tried in all the ways above, each comment removed, and each string emptied.

**`indented`** is like `braces`, except:
- A comment runs only from `#` up to the line ending. Strings in `"""` or `'''` may span lines, and
  a backslash escapes the next byte in those too.
- A statement is a line that has more than spaces, tabs and a comment, with further lines while one
  of its groups or strings is open. A stray bracket is in no group, so it joins no lines.
- A block is a statement and everything up to the next statement that's indented no deeper, counting
  bytes of spaces and tabs. Each block is tried removed.
- A block with others inside is then tried without its first statement and with the rest moved left,
  in one offer. They move by the extra indent of the first of them, or as far as they can. Each loses
  the bytes in the columns of that extra indent, or the last ones if its own indent is shorter. Blank
  lines, comment lines and a statement's further lines don't move.

**`tags`**
- A tag runs from `<` and a letter, `/`, `!` or `?` to the next `>` outside quotes, which are `"` or
  `'` and may span lines. A quote that's never closed makes a tag that never ends. `<!--` runs to
  `-->`, and `<![CDATA[` to `]]>`. Brackets and backslashes mean nothing.
- A start tag begins with `<` and a letter. A tag's name runs up to white space, a quote, `/` or `>`.
- An end tag closes the nearest open start tag with exactly its name, making an element. Start tags
  still open between them stay unpaired. A tag ending in `/>` opens nothing. Every unpaired tag is an
  element by itself.
- Each element is tried removed, emptied, replaced by one directly inside it, and without its two
  tags. The search looks ahead in a nest of elements, and lifts from it, as in one of groups.
- Each attribute is tried removed, with its value and the white space before it. Only start tags have
  attributes, including those that end in `/>`. White space outside quotes divides them, unless it's
  beside an attribute's `=`.
