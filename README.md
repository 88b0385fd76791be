# Shrink My Bug Report

A TCP server that turns an enormous sample file into a small one that shows the same bug. You submit
the text. The server offers smaller versions, you try each on your own machine, and you say what
happened. It removes balanced bracket groups or just their brackets, then lines, then words and the
characters of long words, and returns the smallest text that you confirmed. Where groups take many
offers, lines get turns in between. If you name the sample's format, it first goes by that format's
structure. If you can see a smaller example at the end, you can suggest it. Sessions are saved, so
you can stop and resume.

    stet build
    tmp/main --listen 127.0.0.1:7000 --data data

## A session
Lines with `>` are yours. This failure occurs whenever the text contains `BUG`.

    > SUBMIT 12
    > f(1) the BUG
    SESSION 0190bbb3baf097f6425daa677ae95845
    TRY 1 original 12
    f(1) the BUG
    > SAME 1
    TRY 2 brackets 8
     the BUG
    > SAME 2
    TRY 3 lines 0

    > WORKS 3
    TRY 4 words 1
     
    > WORKS 4
    TRY 5 words 7
    the BUG
    > SAME 5
    TRY 6 words 4
    the 
    > DIFFERENT 6
    TRY 7 words 3
    BUG
    > SAME 7
    DONE complete 3
    BUG

One bad line in 16 MiB takes about 50 offers, and so does a bad word in 100,000 pairs of brackets. A
format that breaks easily takes more: a few hundred for a strict log or 8 MB of JSON, and about a
thousand for 100 KB of Python, unless you name it (see Formats). So let a script answer. This one
shrinks sample.txt, and `judge` is where you'd run the parser. If a reply is incomplete, it stops
with an error, and saves and sends nothing more, so that you can `RESUME`:

```python
import socket

def judge(text):
    return b"SAME" if b"BUG" in text else b"WORKS"  # or b"DIFFERENT"

def receive(size=None):  # a line, or else that many bytes and the LF after them
    got = replies.readline() if size is None else replies.read(size + 1)
    if not got.endswith(b"\n") or (size is not None and len(got) <= size):
        raise SystemExit("the connection was lost before a whole reply had arrived")
    return got[:-1]

connection = socket.create_connection(("127.0.0.1", 7000))
replies = connection.makefile("rb")
sample = open("sample.txt", "rb").read()
connection.sendall(b"SUBMIT %d\n%s\n" % (len(sample), sample))
print(receive().decode(), flush=True)  # the token, for RESUME
while (words := receive().split())[0] == b"TRY":
    connection.sendall(b"%s %s\n" % (judge(receive(int(words[-1]))), words[1]))
if words[0] == b"DONE":
    example = receive(int(words[-1]))
    with open("smallest.txt", "wb") as file:
        file.write(example)
if words[0] in (b"DONE", b"UNCONFIRMED"):
    connection.sendall(b"FORGET\n")  # or it counts toward your quota until it expires
    receive()
if words[0] != b"DONE":
    raise SystemExit(f"no example: {words}")
```

## Formats
Name a format after the size, as in `SUBMIT 105782 braces`, and each round begins with a `structure`
stage. With a `":)"` in each record, 106 KB of JSON then takes 66 offers and not 8,693. One needed
line in 100 KB of Python takes about 50 and not 1,000. The other stages follow as usual, so the
wrong format costs offers, but the example is still complete. NOTES.md says just how each is read.

| Format | Suits | The stage tries |
|-|-|-|
| `braces` | JSON, C, Java, JavaScript, Go, Rust, CSS and most other source code | Groups, passing over the brackets in strings and comments. Removing comments, and emptying strings |
| `indented` | Python, and YAML fairly well | Removing a block, or putting its body in its place. Then the same as `braces` |
| `tags` | XML, HTML and SVG | Removing, emptying and unwrapping elements. Removing attributes |

What each misreads:
- **`braces`** takes two apostrophes on a line for a string, as in Rust's lifetimes, and an unquoted
  `//` for a comment, as in CSS's `url(http://…)`. It doesn't know `#` or `--` comments, nested
  comments, regular expressions, backticks, raw strings or strings of several lines.
- **`indented`** takes any unquoted `#` for a comment, as in YAML's `a#b`. It doesn't know that a
  backslash continues a line, that `else:` belongs to its `if` or a decorator to its function, or
  that YAML's block text is only text and its list items needn't be indented. A tab counts as one
  space, and a quote inside an f-string's braces may end the string.
- **`tags`** finds tags inside `<script>` and `<style>`, as in `a<b`. It doesn't pair `<P>` with
  `</p>`, or know which end tags HTML lets you leave out, so an unclosed `<li>` has no contents. A
  lone apostrophe in a tag, as in `<a title=it's>`, opens a quote, and a `<!DOCTYPE` with
  declarations inside ends with the first of them.

## Suggesting the last step
If you can see a smaller example when the search is complete, suggest it. Here it has left `xxBUGxx`,
since it doesn't divide short words:

    > SUGGEST 3
    > xxB
    TRY 3 suggested 3
    xxB
    > WORKS 3
    DONE complete 7
    xxBUGxx
    > SUGGEST 3
    > BUG
    TRY 4 suggested 3
    BUG
    > SAME 4
    DONE complete 3
    BUG

After `SAME`, it's your example, and the search goes on from it with a new round. After any other
verdict, you keep the example that you had. Like every offer, a suggestion has to be your example
with bytes left out, and a text that you haven't judged. It may divide words, characters and line
endings. To try a text with bytes changed or added, submit it as a new session.

## The protocol
A request is one line, ending in LF or CR LF. A line that gives a *size* is followed by exactly that
many bytes, of any kind, and then a line ending that isn't part of them.

| Request | Meaning | Reply |
|-|-|-|
| `SUBMIT size` | Start a session on this text | `SESSION token`, and then the status |
| `SUBMIT size format` | The same, for a text in `braces`, `indented` or `tags`. The session keeps that format for life | The same |
| `RESUME token` | Go on with a session | The status |
| `SAME n` | Offer n shows the original failure | The status |
| `DIFFERENT n` | It fails in some other way | The status |
| `WORKS n` | It doesn't fail | The status |
| `SUGGEST size` | Make this text the next offer, in a session that's `DONE complete` | The status |
| `BEST` | Fetch the smallest text confirmed so far | `BEST size` |
| `FORGET` | Delete the session | `FORGOTTEN` |

All but `SUBMIT` and `RESUME` are about the session that the connection last submitted or resumed.

| Status | Meaning |
|-|-|
| `TRY n stage size` | Please judge offer n. The stage is `original`, `structure`, `brackets`, `lines`, `words` or `suggested` |
| `DONE complete size` | This is your example, and the search has nothing left to try |
| `DONE cut_short size` | This is your example, but the session ran out of verdicts. Submitting it starts the search over, which only helps if it has shrunk |
| `UNCONFIRMED` | You said that the submitted text doesn't show the failure, so there's no example |

| `ERR` and | Meaning | Closes the connection |
|-|-|-|
| `stale` | That offer isn't the open one. `RESUME` shows where the session is | no |
| `no_session` | Submit or resume first | no |
| `unconfirmed` | Nothing has been confirmed, so there's no `BEST` | no |
| `not_complete` | You can only suggest a text when the status is `DONE complete` | no |
| `unsuitable` | The suggestion is no smaller than your example, isn't that example with bytes left out, or has been judged already. Or the session has no verdicts left | no |
| `down` | A save failed, because of the disk or because memory is full, and the request may or may not have counted. `RESUME` shows whether a verdict or a suggestion did, once saving works again | no |
| `busy`, in place of a status | There's no room to search, or to build the offer (see Memory). Your request has counted, `BEST` and `FORGET` work, and `RESUME` goes on once there's room | no |
| `unknown` | No session has that token | yes |
| `syntax` | That isn't a request or a format, or a text didn't end where its size said | yes |
| `too_large`, `quota` | See the limits below | yes |
| `busy`, as you connect or send a text | The server has no room for that at the moment, and nothing has changed | yes |

A text may have 16 MiB, and a session 100,000 verdicts. One address may have 100 sessions, with
256 MiB of text among them, where each text is rounded up to a whole MiB, and counts for at least
one. An `UNCONFIRMED` session's text is dropped, so it counts for just one. A session is deleted
30 days after its latest verdict, once you've answered `SAME 1`. Without that, it's deleted 24 hours
after its submission or its verdict, whichever is later.

There are three more limits:
- A session that was cut short can't go on. A new session on its example starts over.
- Outside the `structure` stage, brackets in quotes and comments count like any others.
- Verdicts don't count toward the size quota. Each takes about 100 bytes of memory, so one address's
  sessions could hold about 1 GB besides their texts. Nor does the open offer count. One that moves a
  block's statements left takes 16 bytes for each, or at most 90 MB. A suggestion takes its own size.

Anyone who can connect may submit, and anyone who has a token may use its session. There's no
encryption, so use a tunnel for a confidential sample.

## Memory
The server's limit is `STET_MEMORY`, such as `1G`, or else the container's or the machine's memory.
The *room* for searching is three quarters of that, less what the saved sessions take.

A search goes a step at a time, one for each text that it offers or skips. A step sets aside the
most that it could need, which is 32 bytes for each byte of the example, up to three quarters of the
room. Steps run at once while those amounts fit in the room together. Otherwise they take turns, so
a search waits for others' steps, and never for a whole search.

| Limit | Room, with nothing saved | With just two sessions, the largest example that never waits for one of 16 MiB |
|-|-|-|
| 512 MiB | 384 MiB | 2 MiB |
| 1 GiB | 768 MiB | 7 MiB |
| 2 GiB | 1,536 MiB | 16 MiB |

A search only gets `ERR busy` if a step really takes more than three quarters of the room, or if
other requests have filled the memory meanwhile. Removing lines from 16 MiB of short ones takes
under 60 MiB, and removing characters from one word of 16 MiB takes about 300 MiB.

Sending an offer sets aside twice the example's size, and can get `ERR busy` once that and the saved
sessions come to about 70% of the limit. Sending an example sets aside nothing.

## What's proved
The numbers are those of the rules in NOTES.md. The proofs know a judged text by its SHA-256 hash,
and take the store's word for how its tables behave and when a change is on disk.

**Over a session's whole life,** for every change to the saved sessions, including any added later:
1. The final example, like the answer to `BEST`, is a text whose verdict was `SAME`, and no text that
   you confirmed is smaller. Only a text that was on offer can get a verdict.
2. An offer is never a text that has a verdict in its session, and no two offers have the same text.
3. An offer is the submitted text with bytes left out, and the rest intact and in order. It can also
   be made in that way from each text that you've confirmed so far.
4. An offer's number stands for one text. The offer stays open until it has a verdict, that verdict
   stands, and the number is never used again.

Those hold in any format and for suggestions too, and a session's format never changes. The rest of
rule 1 is proved in the same way: once you have an example, you have one for as long as the session
lasts, and it only gives way to a text whose verdict was `SAME`.

**Of the requests that there are today:**
- Rule 4: a session accepts a verdict exactly when it names the open offer, and records it for that
  text and no other. The number and verdict are those parsed from your line, and they go to your
  connection's own session.
- A session accepts a suggestion exactly when it's complete and has a verdict left, and the text is
  smaller, unjudged and the example with bytes left out. The text that you sent is then the next
  offer. Otherwise you get `not_complete` or `unsuitable`, and nothing changes. Suggesting never
  changes an example, a verdict or the session's time.
- After `SAME` on a suggestion, the search starts over from it, as it would in a new session. After
  any other verdict, the session is complete, with the example that it had.
- Rules 2 and 5: a status is only sent once your request's change, and all earlier ones, are on disk.
  That goes for `RESUME` too.
- Rule 6: a connection only gets a session by submitting it, or by giving a token with the hash that
  was saved for it. A change to one session leaves all others as they were. A session's status, its
  best example, and what a verdict, a suggestion or `FORGET` does to it, refusals included, don't
  depend on any other session.
- Rule 7: only `FORGET` and expiry delete a session. Expiry spares one with a confirmed text for
  30 days from its latest verdict, and any other for 24 hours, and deletes it if it runs after that.
  That it runs each hour, and that the times come from the clock, is only tested.
- A session that becomes `UNCONFIRMED` drops its text. But a dropped or forgotten text can stay in
  the server's files for up to a day, and that it goes from there is only tested.
- The text after `TRY`, `DONE` or `BEST` comes from the saved session, and `TRY` has that offer's
  number.
- A session's format is the one that was parsed from its `SUBMIT`.
- The search never proposes a cut inside a valid UTF-8 character or a CR LF.
- Part of rule 9, in `braces` and `indented`: when the `structure` stage tries groups, it takes all
  or none of each string and comment that it found. Finding them, and the rest of rule 9, including
  all of it for `tags`, are only tested.
- Part of rule 8: a connection waits its turn before it searches, and only shares those turns with
  its own session's connections. It then only searches if none of them has chosen the offer. That
  they get one turn at a time is only tested. Memory for searching is asked for by the step, and a
  step makes one try at most.
- Part of rule 11: `BEST` never asks to have memory set aside for it.

**Where the proofs stop:**
- Rule 8, that another reporter's slow search doesn't make you wait, is otherwise only tested. So is
  the rest of rule 11, that having no room leaves you your connection, your example and `FORGET`.
  The amounts under Memory were measured by hand.
- The proofs say what a request does once it reaches the saved sessions. They'd also hold if the
  server refused it before that. So it's only tested that requests get through, that `SUBMIT` is
  accepted within the quotas, and when you get `ERR no_session`.
- "The submitted text" is the one that `SUBMIT` saved. That it's exactly the bytes that you sent is
  only tested.
- Whether `SUBMIT` gets `ERR quota` does depend on other sessions. It's proved to depend only on the
  address's count of sessions and their total size. Working those out, in whole MiB, is only tested.
- Timing, `ERR busy` and `ERR down` can show that the server is loaded.
- The claims about sending end at `send_text`. The bytes that it writes, and the replies that carry
  no text, are only tested. So is the loop in `handle_connection` that keeps a connection's session.
- Nothing is proved of a call that panics.

**Checked as the server runs,** as well as proved: no change is saved that alters a verdict, replaces
or withdraws an open offer, reuses or skips a number, changes an example without a verdict, or
changes a session's format.

**Only tested:**
- Finding groups, lines and words, trying them in that order, and coming to an end.
- That no single group, line, word or character of a long run can go from a complete example, and
  none of its groups can lose its brackets or give way to one inside it.
- That the search uses the session's format, and how each format is read. That the `structure` stage
  makes each of its tries, that none works on a complete example, and that malformed text is read
  quickly.
- Rule 10: that groups and lines take turns, so that one bad line among many is found in few offers.
- That the search never divides a short run of letters and digits.
- That a deep nest or a wide group is cut down in few offers, that a bad word comes out of a deep
  nest in few, and that a refused verdict is cheap.
- That the choice of the next offer ignores other sessions, and that tokens differ and are never
  saved or logged.
- Reading requests and texts, quotas, time limits, and several connections acting at once.
- That the script above acts only on whole replies, wherever the connection drops.
- That an answered verdict or suggestion survives a crash, a power failure or a failing disk.

## The code
- **talk.stet** handles a connection, and **protocol.stet** parses its lines. **room.stet** shares
  out the memory for searching.
- **state.stet** has the saved sessions and their rules, and **expiry.stet** removes old ones.
  Its parts **history.stet** and **privacy.stet** hold only proofs.
- **search.stet** proposes what to remove, from the units in **brackets.stet** and **prose.stet**. The
  first six rules hold whatever it proposes. The tests judge it by the plain model in **model.tests**.
- **formats.stet** names the formats, and **literals.stet** (strings and comments), **blocks.stet**
  and **tags.stet** read them. Their plain models are **source_model.tests** and
  **markup_model.tests**.
- **cuts.stet** does the removing, and checks that a suggestion only removes.
