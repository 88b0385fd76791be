# Shrink My Bug Report

This TCP server turns an enormous sample file into a small one that shows the same bug. You submit
the sample, and the server offers you smaller versions of it. You try each one on your own machine,
and say whether it failed in the same way, failed differently or worked. At the end, you get the
smallest text that you confirmed. Sessions are saved, so you can stop and resume.

The server removes balanced bracket groups or just their brackets, then lines, then words and the
characters of long words. One bad line in 16 MiB takes about 50 offers to find, and so does a bad
word in 100,000 pairs of brackets. A format that breaks easily takes more. A strict log or 8 MB of
JSON takes a few hundred, and 100 KB of Python about a thousand, unless you name its format.

## Shrinking a file
You need `stet` and Python 3.8 or later. In this folder, build the server and start it. It keeps
its sessions in the folder `data`, and runs until you press Ctrl-C.

```sh
stet build
tmp/main --listen 127.0.0.1:7000 --data data
```

Once it says that it's listening, open a second terminal, and make a sample there:

```sh
printf 'f(1) the BUG' > sample.txt
```

Save this script beside the sample, as `shrink.py`. It submits sample.txt, answers each offer, and
writes the result to smallest.txt.

```python
import socket

def judge(text):
    return b"SAME" if b"BUG" in text else b"WORKS"  # or b"DIFFERENT"

def receive(size=None):  # a line, or else that many bytes and the LF after them
    got = replies.readline() if size is None else replies.read(size + 1)
    if not got.endswith(b"\n") or (size is not None and len(got) <= size):
        raise SystemExit("the connection was lost before a whole reply had arrived")
    return got[:-1]

connection = socket.create_connection(("127.0.0.1", 7000))
replies = connection.makefile("rb")
sample = open("sample.txt", "rb").read()
connection.sendall(b"SUBMIT %d\n%s\n" % (len(sample), sample))
print(receive().decode(), flush=True)  # the token, for RESUME
while (words := receive().split())[0] == b"TRY":
    connection.sendall(b"%s %s\n" % (judge(receive(int(words[-1]))), words[1]))
if words[0] == b"DONE":
    example = receive(int(words[-1]))
    with open("smallest.txt", "wb") as file:
        file.write(example)
if words[0] in (b"DONE", b"UNCONFIRMED"):
    connection.sendall(b"FORGET\n")  # or it counts toward your quota until it expires
    receive()
if words[0] != b"DONE":
    raise SystemExit(f"no example: {words}")
```

Run the script, and read the result:

```sh
python3 shrink.py
cat smallest.txt
```

The script prints `SESSION` and your session's token, and smallest.txt contains `BUG`.

For a bug of your own, copy your file to sample.txt, and change `judge` so that it runs your parser
on `text`. If the connection drops, the script stops with an error, and saves and sends nothing
more. Your session is still on the server, and `RESUME` with its token goes on with it.

## What the script and the server say
This is the same sample, judged by hand. The lines that begin with `>` are yours. Offer 1 is always
the text that you submitted, so that you can confirm that it shows the failure.

    > SUBMIT 12
    > f(1) the BUG
    SESSION 0190bbb3baf097f6425daa677ae95845
    TRY 1 original 12
    f(1) the BUG
    > SAME 1
    TRY 2 brackets 8
     the BUG
    > SAME 2
    TRY 3 lines 0

    > WORKS 3
    TRY 4 words 1
     
    > WORKS 4
    TRY 5 words 7
    the BUG
    > SAME 5
    TRY 6 words 4
    the 
    > DIFFERENT 6
    TRY 7 words 3
    BUG
    > SAME 7
    DONE complete 3
    BUG

## Formats
Name a format after the size, as in `SUBMIT 105782 braces`, and each round begins with a `structure`
stage. With a `":)"` in each record, 106 KB of JSON then takes 66 offers and not 8,693. One needed
line in 100 KB of Python takes about 50 and not 1,000. The other stages follow as usual, so the
wrong format costs offers, but the example is still complete. NOTES.md says just how each is read.

| Format | Suits | The stage tries |
|-|-|-|
| `braces` | JSON, C, Java, JavaScript, Go, Rust, CSS and most other source code | Groups, passing over the brackets in strings and comments. Removing comments, and emptying strings |
| `indented` | Python, and YAML fairly well | Removing a block, or putting its body in its place. Then the same as `braces` |
| `tags` | XML, HTML and SVG | Removing, emptying and unwrapping elements. Removing attributes |

Each format misreads some things:
- **`braces`** takes two apostrophes on a line for a string, as in Rust's lifetimes, and an unquoted
  `//` for a comment, as in CSS's `url(http://…)`. It doesn't know `#` or `--` comments, nested
  comments, regular expressions, backticks, raw strings or strings of several lines.
- **`indented`** takes any unquoted `#` for a comment, as in YAML's `a#b`. It doesn't know that a
  backslash continues a line, that `else:` belongs to its `if` or a decorator to its function, or
  that YAML's block text is only text and its list items needn't be indented. A tab counts as one
  space, and a quote inside an f-string's braces may end the string.
- **`tags`** finds tags inside `<script>` and `<style>`, as in `a<b`. It doesn't pair `<P>` with
  `</p>`, or know which end tags HTML lets you leave out, so an unclosed `<li>` has no contents. A
  lone apostrophe in a tag, as in `<a title=it's>`, opens a quote, and a `<!DOCTYPE` with
  declarations inside ends with the first of them.

## Suggesting the last step
If you can see a smaller example when the search is complete, suggest it. Here it has left `xxBUGxx`,
since it doesn't divide short words:

    > SUGGEST 3
    > xxB
    TRY 3 suggested 3
    xxB
    > WORKS 3
    DONE complete 7
    xxBUGxx
    > SUGGEST 3
    > BUG
    TRY 4 suggested 3
    BUG
    > SAME 4
    DONE complete 3
    BUG

After `SAME`, it's your example, and the search goes on from it with a new round. After any other
verdict, you keep the example that you had. Like every offer, a suggestion has to be your current
example with bytes left out, and a text that you haven't judged. It may divide words, characters and
line endings. To try a text with bytes changed or added, submit it as a new session.

## The protocol
A request is one line, ending in LF or CR LF. A line that gives a *size* is followed by exactly that
many bytes, of any kind, and then a line ending that isn't part of them.

| Request | Meaning | Reply |
|-|-|-|
| `SUBMIT size` | Start a session on this text | `SESSION token`, and then the status |
| `SUBMIT size format` | The same, for a text in `braces`, `indented` or `tags`. The session keeps that format for life | The same |
| `RESUME token` | Go on with a session | The status |
| `SAME n` | Offer n shows the original failure | The status |
| `DIFFERENT n` | It fails in some other way | The status |
| `WORKS n` | It doesn't fail | The status |
| `SUGGEST size` | Make this text the next offer, in a session that's `DONE complete` | The status |
| `BEST` | Fetch the smallest text confirmed so far | `BEST size` |
| `FORGET` | Delete the session | `FORGOTTEN` |

All but `SUBMIT` and `RESUME` are about the session that the connection last submitted or resumed.

| Status | Meaning |
|-|-|
| `TRY n stage size` | Please judge offer n. The stage is `original`, `structure`, `brackets`, `lines`, `words` or `suggested` |
| `DONE complete size` | This is your example, and the search has nothing left to try |
| `DONE cut_short size` | This is your example, but the session ran out of verdicts. Submitting it starts the search over, which only helps if it has shrunk |
| `UNCONFIRMED` | You said that the submitted text doesn't show the failure, so there's no example |

| `ERR` and | Meaning | Closes the connection |
|-|-|-|
| `stale` | That offer isn't the open one. `RESUME` shows where the session is | no |
| `no_session` | Submit or resume first | no |
| `unconfirmed` | Nothing has been confirmed, so there's no `BEST` | no |
| `not_complete` | You can only suggest a text when the status is `DONE complete` | no |
| `unsuitable` | The suggestion is no smaller than your example, isn't that example with bytes left out, or has been judged already. Or the session has no verdicts left | no |
| `down` | A save failed, because of the disk or because memory is full, and the request may or may not have counted. `RESUME` shows whether a verdict or a suggestion did, once saving works again | no |
| `busy`, in place of a status | There's no room to search, or to build the offer (see Memory). Your request has counted, `BEST` and `FORGET` work, and `RESUME` goes on once there's room | no |
| `unknown` | No session has that token | yes |
| `syntax` | That isn't a request or a format, or a text didn't end where its size said | yes |
| `too_large`, `quota` | The text is over 16 MiB, or your address has used up a quota (see Limits) | yes |
| `busy`, as you connect or send a text | The server has no room for that at the moment, and nothing has changed | yes |

## Limits
**Sizes and quotas**
- A text may have 16 MiB, and a session may have 100,000 verdicts. A session that was cut short by
  that limit can't go on, and a new one on its example starts over.
- One address may have 100 sessions, with 256 MiB of text among them. Each text is rounded up to a
  whole MiB, and counts for at least one. An `UNCONFIRMED` session's text is dropped, so it counts
  for just one. A finished session counts until you forget it or it expires.
- Verdicts don't count toward the size quota. Each takes about 100 bytes of memory, so one address's
  sessions could hold about 1 GB besides their texts. Nor does the open offer count. One that moves a
  block's statements left takes 16 bytes for each, or at most 90 MB. A suggestion takes its own size.

**Time**
- Once you've answered `SAME 1`, a session is deleted 30 days after its latest verdict. Otherwise
  it's deleted 24 hours after its submission or its verdict, whichever is later.
- A connection is closed after an hour's silence, or after a minute's if it has never had a session.
  One request may take ten minutes to arrive.
- A reply can take minutes, when the search has many judged texts to skip.

**Privacy**
- Anyone who can connect may submit, and anyone who has a token may use its session. There's no
  encryption, so use a tunnel for a confidential sample.
- A text that's deleted or dropped can stay in the server's files for up to a day. On a nearly full
  disk, it may stay for more than a day.
- The timing of replies, `ERR busy` and `ERR down` can show a reporter that the server is loaded.

**Other limits**
- Outside the `structure` stage, brackets in quotes and comments count like any others.
- With memory nearly full, a large `SUBMIT` may be reset with no reply, and so may a large `SUGGEST`.
- An earlier build can't read this one's data, so going back needs a backup.

### Memory
The server's limit is `STET_MEMORY`, such as `1G`, or else the container's or the machine's memory.
The *room* for searching is three quarters of that, less what the saved sessions take.

A search goes a step at a time, one for each text that it offers or skips. A step sets aside the
most that it could need, which is 32 bytes for each byte of the example, up to three quarters of the
room. Steps run at once while those amounts fit in the room together. Otherwise they take turns, so
a search waits for others' steps, and never for a whole search.

| Limit | Room, with nothing saved | With just two sessions, the largest example that never waits for one of 16 MiB |
|-|-|-|
| 512 MiB | 384 MiB | 2 MiB |
| 1 GiB | 768 MiB | 7 MiB |
| 2 GiB | 1,536 MiB | 16 MiB |

A search only gets `ERR busy` if a step really takes more than three quarters of the room, or if
other requests have filled the memory meanwhile. Removing lines from 16 MiB of short ones takes
under 60 MiB, and removing characters from one word of 16 MiB takes about 300 MiB.

Sending an offer sets aside twice the example's size, and can get `ERR busy` once that and the saved
sessions come to about 70% of the limit. Sending an example sets aside nothing.

## What's proved and what's only tested
`stet prove` checks the proofs, and `stet test --scripts` runs the tests. The proofs trust the store
to keep its tables and to say when a change is on disk, and they know a judged text by its SHA-256
hash. They say nothing of a call that panics.

These things are proved, in any format and for suggestions too:
- **Your example is a text that you confirmed,** and none that you confirmed is smaller. Once you
  have one, it stays for as long as the session does, unless you confirm a smaller one.
- **You're never offered a text that you've judged** in that session.
- **An offer only leaves bytes out** of the text that the session saved. The rest are intact and in
  order. The search's own cuts never divide a UTF-8 character or a CR LF.
- **A verdict counts once, and only for the offer that it names.** A session accepts it exactly when
  that offer is open, and an offer's number always stands for the same text.
- **A status is only sent once your change is on disk.**
- **A session takes a suggestion exactly when it should:** it's complete and has a verdict left, and
  the text is unjudged and is the example with some bytes left out. Otherwise nothing changes.
- **A connection only gets a session by submitting it or giving its token.** Your saved status and
  example, and what a verdict, a suggestion or `FORGET` does to them, depend on no other session.
- **Expiry never deletes a session early,** given the times that were saved.

One more is proved for `braces` and `indented`. When the `structure` stage tries a group, it takes
all or none of each string and comment that it found. Finding those is only tested.

These things are only tested:
- The search finds the groups, lines and words, reads each format correctly, and comes to an end in
  few offers. No single group, line or word can go from a complete example. The choice of the next
  offer doesn't depend on other sessions.
- The server reads requests and texts correctly, accepts the valid ones, remembers each connection's
  session, and writes the right bytes. The proofs say what a request does once it reaches a session,
  and would also hold if none did.
- Sessions survive a crash, a power failure or a failing disk, and several connections can act at
  once.
- The quotas and time limits apply, expiry runs every hour, and a deleted text leaves the files.
  Tokens differ, and are never saved or logged.
- Another reporter's slow search doesn't make you wait. When there's no room to search, you keep
  your connection, and can still fetch your example or forget your session. The amounts under Memory
  were measured by hand.
- The script above works as shown, and acts only on whole replies, wherever the connection drops.

## The code
NOTES.md has the rules that must always hold, and the details of the search. The program is in src/.
- **talk.stet** handles a connection, **protocol.stet** parses its lines, and **rejection.stet** lists
  the refusals. **room.stet** shares out the memory, and says what happens when it runs short.
- **state.stet** has the saved sessions and their rules, and **expiry.stet** removes old ones.
  **history.stet** and **privacy.stet** hold only proofs.
- **search.stet** proposes what to remove, from the units that **brackets.stet** and **prose.stet**
  find. **cuts.stet** does the removing, and checks that a suggestion only removes.
- **formats.stet** names the formats, and **literals.stet** (strings and comments), **blocks.stet**
  and **tags.stet** read them.
- **main.tests** runs the whole server on a simulated network, disk and clock. **model.tests**,
  **source_model.tests** and **markup_model.tests** are slow, plain models that the tests judge the
  search by. **dialogue.tests**, **parsers.tests** and **spans.tests** hold what the tests share.

Each file directly in test/ is a script that checks one thing on the built server, and their helpers
are in test/support/. The script in slow/ takes over a minute, so it's run by hand.
