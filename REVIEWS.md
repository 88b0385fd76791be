# Reviews

## 2027-01-09, at 9818374
Two bugs, both on a server whose memory is limited. The first also shows on a large one under load.
I found no wrong example, no repeated offer and no answered verdict lost in a crash.

### Bugs
**1. Another reporter's slow search makes me wait, and then ends my connection.**
- Input: run with `STET_MEMORY=1G`. Reporter A submits 16 MiB with no format: the numbers 0 to 511,
  each padded with zeros to 32,767 digits and followed by LF. A answers `SAME 1`, and `WORKS` to
  offers 2 to 1024. The last reply takes 84 s. Reporter B, at another address, has submitted the
  first 3,000 bytes of `line 0\nline 1\n…` and answered `SAME 1`. During A's wait, B sends `WORKS 2`.
- Right answer: `TRY 3 lines 710` at once. Rule 8 in NOTES.md has no exception, and the server was
  using under 60 MB.
- What it did: B waited 30 s, got `ERR busy` and was disconnected. `RESUME` worked after A's search.
  A text of 2,000 bytes got its reply at once, and so did B with `STET_MEMORY=2G`.
- With more memory it takes more searches. With 24 GiB and no limit, two addresses each had 16 such
  sessions of 32 lines, and sent `WORKS 64` in all of them. B waited 11 s, with under 700 MB in use.

**2. A stranger's submissions can lock me out of my session, including `BEST` and `FORGET`.**
- Input: run with `STET_MEMORY=1G`. I submit 16 MiB (the numbers 0 to 2,097,151, each padded to 7
  digits and followed by LF), and `SAME 1` gets `TRY 2`. Another address submits 16 texts of 16 MiB,
  which is within its quota, and answers nothing. I send `WORKS 2`. Then I send `RESUME` and `BEST`
  on a new connection, and `RESUME` and `FORGET` on another.
- Right answer: offer 3, since this server could search my text a moment before, and has under 350 MB
  in use. If it must refuse, I should still be able to fetch what I confirmed and delete my sample.
  NOTES.md only warns of `ERR busy` for the second offer, where the limit is too low for the text.
- What it did: the verdict and each `RESUME` waited 30 s, got `ERR busy` and closed the connection,
  so `BEST` and `FORGET` never ran. A restart didn't help, but one with more memory did. The
  stranger's sessions last a day, or 30 days after `SAME 1`.

### Known gaps that could hurt, for the owner to decide
- **Too little memory for a text.** With `STET_MEMORY=512M`, a 16 MiB text is accepted, and `SAME 1`
  gets `ERR busy` after 30 s, as NOTES.md says. So does each `RESUME`, so that session can't be
  forgotten, and stays in the quota for 30 days.
- **A bad word at the bottom of a deep nest.** `BUG` inside 100,000 pairs of `[]` used all 100,000
  verdicts in 7 minutes, and ended `cut_short` with no byte removed. Suggesting `BUG` then gets
  `ERR not_complete`, as the ticket asks, so the reporter can't take the obvious step.
- **Slow replies.** With 3,000 lines of 1,000 bytes that are all needed, the reply to `WORKS 6000`
  took 69 s on a busy machine, with nothing sent meanwhile. A client's timeout could end that.
- **Suggestions that the ticket doesn't refuse** (the open question in NOTES.md). `f(x) xxBUGxx`
  shrank to `xxBUGxx`, and suggesting `f(x)` got `ERR unsuitable`. So did a text that I had judged,
  so a mistaken `WORKS` can only be undone in a new session. The reply doesn't say which cause it is.
- **A deleted sample stays on disk,** for up to a day by NOTES.md. After `FORGOTTEN` and after
  `UNCONFIRMED`, I could still read the text in the data folder.

### What else I tried, through the built server
- 23,887 random sessions from 16 callers at once, in every format, with 2.6 million offers and 29,183
  accepted suggestions. The texts mixed brackets, quotes, tags, CR LF and bad UTF-8. My client checked
  rules 1 to 4, 10 and 11, which suggestions are refused, and that each line of an example was tried.
- Real parsers as judges: Python source (also with tabs, CR LF and a BOM), JSON and XML, and nests
  that overflow the stack. Also CSV and 16 MiB of random bytes. All were complete within seconds.
  JSON in UTF-16, and XML named as `indented`, had hardly shrunk when I stopped at 1,100 and 1,400
  offers.
- The ticket's cases 1, 2, 3 and 6, README.md's script, malformed and oversized requests, the empty
  text, and pipelined requests on a half-closed connection.
- Two callers suggesting or judging at once, 150 submissions racing for one quota, and 16 slow
  searches of 2 MiB beside a small session, which didn't wait.
- 80 kills and restarts under load, 60 sessions saved by the build from 9aae828, and a second server
  on the same data.
- A data folder reached through a link works, and a damaged or missing log is refused. A log that I
  cut in half was taken for a torn write: the server logged that, and went back to an earlier offer.

I didn't try expiry, the connection's time limits or a failing disk, which the simulated tests cover.

## 2027-01-09, at 97ab09c
A second review of the same code, looking where the first didn't. I found two more bugs: one in the
search, and one in README.md's script. I didn't retry the two above.

### Bugs
**1. One bad line in an ordinary log uses all 100,000 verdicts, and nothing is removed.**
- Input: with no format, 20,000 lines (1.4 MB) of
  `10.0.0.1 - - [09/Jan/2027:03:00:00 +0000] "GET /N HTTP/1.1" 200 512`, with N from 0 to 19,999.
  The last has `-` in place of `512`. The parser matches each line in turn against
  `(\S+) \S+ \S+ \[([^]]+)\] "([^"]*)" (\d+) (\S+)`, and stops at its first error. A size of `-` is
  `SAME`, any other error is `DIFFERENT`, and no error is `WORKS`.
- Right answer: one short line, within seconds. Any other line can go. README.md says that one bad
  line in 16 MiB takes about 50 offers, and a format that breaks easily a few hundred or thousand.
  SPEC.md puts groups before lines, but it also promises a compact report.
- What it did: `DONE cut_short 1428888`, the whole text, after 18 minutes and 133 GiB of offers. All
  but the first were `brackets`, so it never came to the lines. `SUGGEST` with the bad line got
  `ERR not_complete`, and a new session would start over on the same text. The cost is 7 offers for
  each line: 100 lines took 814, and 1,000 took 7,120, or 14,100 as `braces`.
- JSON Lines does it too, as `braces`, which README.md gives for JSON. I sent 11,999 lines of
  `{"id":N,"n":1}` and then `{"id":0,"n":1e999}` (217 KB). The parser was Python's
  `int(json.loads(line)["n"])` on each line, with `OverflowError` as `SAME`. It ended as
  `DONE cut_short 200888`.
- Named as `indented`, those two were complete in 120 and 75 offers. Nothing tells a reporter that.

**2. README.md's script saves a text that was never confirmed, and reports success.**
- Input: run the script on `f(1) the BUG`, through a tunnel that closes after passing on
  `DONE complete 3`, its LF and `BU`. I changed only the script's port.
- Right answer: an error and no smallest.txt, so that the reporter resumes. SPEC.md says that the
  final example is always a confirmed one, and README.md tells reporters to let this script answer.
- What it did: it wrote `B` to smallest.txt, printed only the token, and exited with 0. The server
  was right, and `RESUME` still gave `BUG`. Killing the server as it sent an example of 10,000,000
  bytes likewise left a file of 767,999, and exit code 0.

### Known gaps that could hurt, for the owner to decide
- **On a nearly full disk, a forgotten text stays for more than a day.** With 4.5 MB of other texts
  and 2 MB free, I could still read it in the data folder 99 hours after `FORGOTTEN`, while the
  server went on accepting texts. It logged that erasing had failed, and erased it once there was
  room. NOTES.md and README.md say "up to a day", with no exception.
- **Full memory is reported as a failing disk.** With `STET_MEMORY=1G`, once other addresses had
  submitted 757 MiB, a verdict on my 11 bytes got `ERR down`, for which README.md says to wait for
  the disk. `BEST` worked. With 256M and with 1G, the 16 MiB `SUBMIT` that no longer fitted had its
  connection reset with no reply, and not `ERR busy`.

### What else I tried, through the built server
The disk's faults and the jumps of the clock were made by changing the results of its system calls.
- **A failing disk:** 2,455 sessions from 8 callers, through 70 spells of failed syncs or writes and
  24 kills. No answered verdict was lost, no offer changed or came twice, and each example was right.
  A restart, `RESUME`, `BEST` and `FORGET` work on a full disk. A data folder that's removed or
  replaced while in use gives `ERR down`.
- **Expiry,** both while running and across restarts: sessions went after 24 hours or 30 days, as
  they should, and their texts then left the files within a day.
- **Time limits,** in real time: a minute's silence with no session, 700 s over a verdict, requests
  that took 550 s and 650 s, and 16 MiB sent and read slowly. I didn't wait out the full hour.
- **Quotas:** IPv4 callers on an IPv6 socket are kept apart, and resetting the connection doesn't
  get around a quota.
- **The largest texts:** the first 12 to 40 offers for nine awkward texts of 16 MiB, in all formats.
  Memory peaked at about 340 MB, and a neighbor's replies took about 0.3 s at worst. A server with
  full memory restarts, and a session with 100,000 verdicts is forgotten in 0.2 s.
- **Other real parsers:** Go source, Go's XML and its JSON depth limit, and SQLite, which all shrank
  well. Against that limit, 50,000 of `[{"":` was down to 25,001 bytes when I stopped at 37,000
  offers. With no format, 61 KB of TOML had lost 17 bytes when I stopped at 2,284, all `brackets`
  as in bug 1.
- Samples that look like HTTP, TLS or this protocol, a sample of 500 MiB, and 20,000 wrong tokens.
