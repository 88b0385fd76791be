// These tests run the real main on a simulated network, disk and clock. They talk to it through
// dialogue.tests.
import runtime
import sim
import tasks
import server/scenarios {
  checkpoint, close, count_files_containing, count_writes_containing, day, move_clock, power_loss,
  send_sigterm, set_disk_fault, start, wait, write_bytes,
}
import ./dialogue {
  Answer, begin_session, complete_session, expect_dialogue, Interruption, offer_in, Reporter, send,
  submit,
}
import ./formats { Format }
import ./model
import ./parsers { has_bad_section, is_bad_array }

with scenarios

fn with_server(scenario: fn()) {
  scenarios.run(main, settings: ["--listen", "127.0.0.1:8090"], scenario)
}

// ## The dialogue

test "a dialogue removes groups, then lines, then words, and returns what was confirmed last" {
  with_server(() => {
    reply = send("ann", "SUBMIT 17\nf(1)\nok\nthe BUG x\n")
    expect reply.cut('\n').1 == "TRY 1 original 17\nf(1)\nok\nthe BUG x\n"
    expect_dialogue("ann", [
      ("SAME 1", "TRY 2 brackets 13\n\nok\nthe BUG x"),
      ("SAME 2", "TRY 3 lines 0\n"),
      ("WORKS 3", "TRY 4 lines 1\n\n"),
      ("WORKS 4", "TRY 5 lines 12\nok\nthe BUG x"),
      ("SAME 5", "TRY 6 lines 3\nok\n"),
      ("DIFFERENT 6", "TRY 7 lines 9\nthe BUG x"),
      ("SAME 7", "TRY 8 words 4\nthe "),
      ("WORKS 8", "TRY 9 words 5\nBUG x"),
      ("SAME 9", "TRY 10 words 4\nBUG "),
      ("SAME 10", "TRY 11 words 3\nBUG"),
      ("SAME 11", "DONE complete 3\nBUG"),
      ("SAME 12", "ERR stale"),
    ])
  })
}

test "a text that doesn't show the failure gives no example" {
  with_server(() => {
    _ = submit("ann", "a b")
    expect_dialogue("ann", [("{each("WORKS", "DIFFERENT")} 1", "UNCONFIRMED")])
  })
}

test "a verdict needs a session and the open offer's number, and can then be sent again" {
  with_server(() => {
    expect_dialogue("ann", [("SAME 1", "ERR no_session")])
    _ = submit("ann", "a")
    expect_dialogue("ann", [
      ("SAME 2", "ERR stale"),
      ("SAME 1\r", "TRY 2 lines 0\n"),
      ("SAME 1", "ERR stale"),
      ("WORKS 2", "DONE complete 1\na"),
    ])
  })
}

test "the empty text can be submitted, and is then the example" {
  with_server(() => {
    expect Reporter("ann", "").last_reply() == "TRY 1 original 0\n\n"
    expect_dialogue("ann", [
      ("SAME 1", "DONE complete 0\n"),
      ("BEST", "BEST 0\n"),
      ("SUGGEST 0\n", "ERR unsuitable"),
    ])
  })
}

test "a request is about the session that the connection last submitted or resumed" {
  with_server(() => {
    first = submit("ann", "a b")
    expect_dialogue("ann", [("SAME 1", "TRY 2 lines 0\n")])
    second = submit("ann", "c")
    expect_dialogue("ann", [
      ("BEST", "ERR unconfirmed"),
      ("RESUME {first}", "TRY 2 lines 0\n"),
      ("FORGET", "FORGOTTEN"),
      ("BEST", "ERR no_session"),
      ("RESUME {second}", "TRY 1 original 1\nc"),
    ])
  })
}

test "bytes that aren't text come back unchanged" {
  with_server(() => {
    text: List<u8> = [0xff, 0, '\r', '\n', '\r']
    reply = write_bytes("ann", concat(["SUBMIT 5\r\n", text, "\r\n"]), 10s)
    expect reply.bytes().ends_with(concat(["\nTRY 1 original 5\n", text, "\n"]))
  })
}

test "a malformed request closes the connection, and the lines after it aren't run" {
  with_server(() => {
    for at, (request, rejection) in [
      ("HELLO", "syntax"),
      ("", "syntax"),
      ("SUBMIT", "syntax"),
      ("SUBMIT -1", "syntax"),
      ("SUBMIT 2\nabc", "syntax"),
      ("SUBMIT 16777217", "too_large"),
      ("SUBMIT 16777217 tags", "too_large"),
      ("SUBMIT {"0".repeat(200)}"[..], "syntax"),
      ("SUGGEST", "syntax"),
      ("SUGGEST -1", "syntax"),
      ("SUGGEST 1 braces\na", "syntax"),
      ("SUGGEST 2\nabc", "syntax"),
      ("SUGGEST 16777217", "too_large"),
    ] {
      reply = write_bytes("client-{at}", "{request}\nSUBMIT 1\na\n", 10s)
      expect reply.bytes() == "ERR {rejection}\n"
      expect reply.is_closed()
    }
  })
}

test "a submission with anything but one known format starts no session" {
  with_server(() => {
    words = each("yaml", "tags x", "TAGS", "none")
    reply = write_bytes("ann", "SUBMIT 3 {words}\nBUG\n", 10s)
    expect reply.bytes() == "ERR syntax\n" and reply.is_closed()
    expect count_writes_containing("BUG") == 0
  })
}

test "the best example so far is only ever a confirmed one, and asking for it changes nothing" {
  with_server(() => {
    expect_dialogue("ann", [("BEST", "ERR no_session")])
    _ = submit("ann", "a b")
    expect_dialogue("ann", [
      ("BEST", "ERR unconfirmed"),
      ("SAME 1", "TRY 2 lines 0\n"),
      ("DIFFERENT 2", "TRY 3 words 2\na "),
      ("BEST", "BEST 3\na b"),
      ("SAME 3", "TRY 4 words 1\na"),
      ("BEST", "BEST 2\na "),
    ])

    _ = submit("ann", "c")
    expect_dialogue("ann", [("WORKS 1", "UNCONFIRMED"), ("BEST", "ERR unconfirmed")])
  })
}

test "as tags, minified XML shrinks in few offers, and a restart changes none of them" {
  items = List.filled_by(500, i => {
    price = if i == 321 { "<![CDATA[x]]>" } else { "{i}" }
    "<item id=\"{i}\"><name>Thing {i}</name><price cur=\"EUR\">{price}</price></item>"
  })

  text = `<?xml version="1.0"?><shop><items>` + items.join("") + "</items></shop>"
  with_server(() => {
    var ann = Reporter("ann", text, "tags")
    ann.answer(:same)
    ann.judge_offers(has_bad_section)
    expect ann.number <= 300
    expect ann.last_reply() == "DONE complete 26\n<shop><![CDATA[x]]></shop>\n"

    var again = Reporter("ann", text, "tags")
    again.answer(:same)
    again.judge_offers(has_bad_section, until: 5)
    again.resume_after(:power_failure)
    again.judge_offers(has_bad_section)
    expect again.replies == ann.replies
  })
}

test "a bad word comes out of 40 levels in 37 offers" {
  with_server(() => {
    var ann = Reporter("ann", "[".repeat(40) + "BUG" + "]".repeat(40))
    while ann.offer() is some(offer) {
      if not model.is_balanced(offer.text.bytes) {
        ann.answer(:different)
      } else {
        ann.answer(if offer.text.contains("BUG") { :same } else { :works })
      }
    }

    expect ann.number == 37 and ann.last_reply() == "DONE complete 3\nBUG\n"
  })
}

// ## Any verdicts

// Plays a whole session. The verdicts needn't make sense, as with a failure that comes and goes.
// After the listed turns, every text works.
fn expect_rules_hold(original: Str, turns: [(Answer, Interruption?)], format: Str = "") {
  var ann = Reporter("ann", original, format), best = copy original, judged = Set.of([best])
  ann.answer(:same)
  while ann.offer() is some(offer) {
    (answer, interruption) = turns.get(judged.size - 1) else (:works, none)
    expect judged.add(offer.text) and offer.number == judged.size
    expect offer.text.size < best.size and model.leaves_out_whole_characters(offer.text.bytes, best)
    if answer is :same { best = offer.text }

    ann.answer(answer)
    if interruption is some(kind) {
      ann.resume_after(kind)
      expect send("ann", "BEST\n") == "BEST {best.size}\n{best}\n"
    }
  }

  expect ann.last_reply() == "DONE complete {best.size}\n{best}\n"
  for smaller in model.single_removals(best) { expect judged.has(smaller) }
}

type Piece = open | close | letter | space | newline

// With so few kinds of byte, many different cuts give the same text.
test "the rules hold for any verdicts and interruptions" (
  pieces: [Piece; 8],
  turns: List<(Answer, Interruption?)>,
) {
  var text = ""
  for piece in pieces { text.push("()a \n"[Int(piece)]) }

  with_server(() => expect_rules_hold(text, turns))
}

test "the rules hold for a text with a CR LF and characters of several bytes" (
  pieces: [model.Piece; 6],
  turns: List<(Answer, Interruption?)>,
) {
  text =
    "{model.text_of(pieces[..2])}é{model.text_of(pieces[2..4])}\r\n{model.text_of(pieces[4..])}"
  with_server(() => expect_rules_hold(text, turns))
}

// Each format has several tries here, and misreads what's meant for the others.
test "the rules hold in any format, for any verdicts and interruptions" (
  format: Format,
  turns: List<(Answer, Interruption?)>,
) {
  with_server(() => expect_rules_hold("<a k='é'>(#\r\n [a]//)\n</a>", turns, format.name))
}

// ## Resuming

test "a session goes on from its open offer, after a lost connection or a power failure" {
  with_server(() => {
    token = begin_session("first")
    close("first")
    expect_dialogue("second", [
      ("RESUME {token}", "TRY 3 words 2\na "),
      ("WORKS 3", "TRY 4 words 1\nb"),
    ])

    power_loss()
    start([])

    // The empty text was judged before the restart, and isn't offered again.
    expect_dialogue("third", [
      ("RESUME {token}", "TRY 4 words 1\nb"),
      ("SAME 4", "DONE complete 1\nb"),
    ])
    expect_dialogue("fourth", [("RESUME {token}", "DONE complete 1\nb")])
  })
}

test "a session's format outlasts a power failure, even one before the first verdict" {
  with_server(() => {
    token = submit("first", "f(')')", "braces")
    power_loss()
    start([])
    expect_dialogue("second", [
      ("RESUME {token}", "TRY 1 original 6\nf(')')"),
      ("SAME 1", "TRY 2 structure 0\n"),
      ("WORKS 2", "TRY 3 structure 1\nf"),
    ])
  })
}

test "a session that's killed in a turn on lines goes on as it would have" {
  text = List.filled_by(100, i => "({i})\n").join("")
  with_server(() => {
    var ann = Reporter("ann", text, "braces")
    ann.answer(:same)
    ann.judge_offers(_ => false, until: 100)
    expect ann.replies[1..].map(reply => offer_in(reply)?.stage else "")
      == List<Text>.filled(46, "structure")
        + List<Text>.filled(15, "lines")
        + List<Text>.filled(38, "structure")

    var again = Reporter("again", text, "braces")
    again.answer(:same)
    again.judge_offers(_ => false, until: 55)
    again.resume_after(:crash)
    again.judge_offers(_ => false, until: 100)
    expect again.replies == ann.replies
  })
}

test "an offer isn't shown again while its verdict is still being saved" {
  with_server(() => {
    token = begin_session("first")
    set_disk_fault(:slow(700ms))
    expect write_bytes("first", "SAME 3\n", 200ms).bytes().is_empty()
    close("first")
    expect_dialogue("second", [("RESUME {token}", "TRY 4 words 1\na")])
  })
}

// ## Suggestions

test "a suggestion takes the last step that the search couldn't" {
  with_server(() => {
    var ann = Reporter("ann", `["a",1e999,"b"]`, "braces")
    ann.answer(:same)
    ann.judge_offers(is_bad_array)
    expect ann.number == 23 and ann.last_reply() == "DONE complete 13\n[\"\",1e999,\"\"]\n"

    ann.ask("SUGGEST 7\n[1e999]")
    expect ann.last_reply() == "TRY 24 suggested 7\n[1e999]\n"
    ann.answer(:same)
    ann.judge_offers(is_bad_array)
    expect ann.last_reply() == "DONE complete 7\n[1e999]\n"
  })
}

test "a wrong suggestion costs nothing, and I can suggest again after a wrong or a right one" {
  with_server(() => {
    _ = complete_session("ann")
    expect_dialogue("ann", [
      ("SUGGEST 3\nxxB", "TRY 3 suggested 3\nxxB"),
      ("WORKS 3", "DONE complete 7\nxxBUGxx"),
      ("SUGGEST 4\nBUGx", "TRY 4 suggested 4\nBUGx"),
      ("SAME 4", "DONE complete 4\nBUGx"),
      ("SUGGEST 3\nBUG", "TRY 5 suggested 3\nBUG"),
      ("SAME 5", "DONE complete 3\nBUG"),
    ])
  })
}

test "the search goes on from a confirmed suggestion, in the session's format" {
  with_server(() => {
    var ann = Reporter("ann", "xBUG(a)", "braces")
    ann.answer(:same)
    ann.judge_offers(text => text.contains("BUG") and not text.contains("x"))
    expect ann.number == 11 and ann.last_reply() == "DONE complete 7\nxBUG(a)\n"

    expect_dialogue("ann", [
      ("SUGGEST 6\nBUG(a)", "TRY 12 suggested 6\nBUG(a)"),
      ("SAME 12", "TRY 13 structure 3\nBUG"),
      ("SAME 13", "DONE complete 3\nBUG"),
    ])
  })
}

test "a suggestion is refused after its text is read, and the session goes on as it was" {
  with_server(() => {
    expect_dialogue("ann", [("SUGGEST 3\nBUG", "ERR no_session")])
    _ = submit("ann", "xxBUGxx")
    expect_dialogue("ann", [
      ("SUGGEST 3\nBUG", "ERR not_complete"),
      ("SAME 1", "TRY 2 lines 0\n"),
      ("SUGGEST 3\nBUG", "ERR not_complete"),
      ("WORKS 2", "DONE complete 7\nxxBUGxx"),
      ("SUGGEST 8\nxxBUGxxx", "ERR unsuitable"),
      ("SUGGEST 7\nFORGET\n", "ERR unsuitable"),
      ("BEST", "BEST 7\nxxBUGxx"),
    ])

    _ = submit("ann", "xxBUGxx")
    expect_dialogue("ann", [("WORKS 1", "UNCONFIRMED"), ("SUGGEST 3\nBUG", "ERR not_complete")])
  })
}

test "a suggestion can't get me asked about a judged text, or one that isn't from my example" {
  with_server(() => {
    _ = complete_session("ann")
    expect_dialogue("ann", [
      ("SUGGEST 0\n", "ERR unsuitable"),
      ("SUGGEST 3\nGUB", "ERR unsuitable"),
      ("SUGGEST 3\nbug", "ERR unsuitable"),
      ("SUGGEST 3\nxxB", "TRY 3 suggested 3\nxxB"),
      ("DIFFERENT 3", "DONE complete 7\nxxBUGxx"),
      ("SUGGEST 3\nxxB", "ERR unsuitable"),
    ])
  })
}

test "a suggestion may divide a character and a CR LF" {
  with_server(() => {
    var ann = Reporter("ann", "é\r\n")
    ann.answer(:same)
    ann.judge_offers(_ => false)
    expect ann.number == 4

    text: List<u8> = [0xc3, '\r']
    reply = write_bytes("ann", concat(["SUGGEST 2\n", text, "\n"]), 10s)
    expect reply.bytes() == concat(["TRY 5 suggested 2\n", text, "\n"])
  })
}

test "a suggestion outlasts a restart, and isn't the example meanwhile" {
  with_server(() => {
    token = complete_session("first")
    expect_dialogue("first", [("SUGGEST 3\nBUG", "TRY 3 suggested 3\nBUG")])
    if each(true, false) { power_loss() } else { send_sigterm() }
    start([])
    expect_dialogue("second", [
      ("RESUME {token}", "TRY 3 suggested 3\nBUG"),
      ("BEST", "BEST 7\nxxBUGxx"),
      ("SUGGEST 4\nBUGx", "ERR not_complete"),
      ("DIFFERENT 3", "DONE complete 7\nxxBUGxx"),
      ("SAME 3", "ERR stale"),
    ])
  })
}

// Each idea keeps the marked bytes of the submitted text. So it may be too large, have been judged,
// or need bytes that the example has lost.
test "the rules hold for any suggestions, and any verdicts on them and on the search after them" (
  format: Format?,
  ideas: [([Bool; 6], Answer); 5],
  search_answers: [Bool; 16],
) {
  with_server(() => {
    original = "aab(a)"
    var best = copy original, judged = Set.of([best])
    var ann = Reporter("ann", original, format?.name else "")
    ann.answer(:same)
    for (marks, answer) in ideas {
      ann.judge_offers(offer => {
        expect judged.add(offer) and model.leaves_out_whole_characters(offer.bytes, best)
        is_same = judged.size % 4 == 0 and search_answers[judged.size / 4 % 16]
        if is_same { best = offer }
        is_same
      })

      complete = "DONE complete {best.size}\n{best}\n"
      expect ann.last_reply() == complete
      for smaller in model.single_removals(best) { expect judged.has(smaller) }

      var idea = ""
      for at, is_kept in marks {
        if is_kept { idea.push(original[at]) }
      }

      offered = send("ann", "SUGGEST {idea.size}\n{idea}\n")
      expect send("ann", "BEST\n") == "BEST {best.size}\n{best}\n"
      if not (model.leaves_out_whole_characters(idea.bytes, best) and judged.add(idea)) {
        expect offered == "ERR unsuitable\n"
        continue
      }

      expect offered == "TRY {judged.size} suggested {idea.size}\n{idea}\n"
      ann.ask(answer.on(judged.size))
      if answer is :same { best = idea } else { expect ann.last_reply() == complete }
    }
  })
}

// ## Several connections to one session

test "when two connections judge one offer at once, exactly one verdict counts" {
  with_server(() => {
    token = begin_session("left")
    for name in ["right", "watcher"] { _ = send(name, "RESUME {token}\n") }

    (same, works, watched) = simulate(
      only: [],
      () => tasks.all(
        () => send("left", "SAME 3\n"),
        () => send("right", "WORKS 3\n"),
        () => send("watcher", "RESUME {token}\n"),
      ),
    )
    next = send("watcher", "RESUME {token}\n")
    expect (same, works, next) is ("TRY 4 words 1\na\n", "ERR stale\n", "TRY 4 words 1\na\n")
      | ("ERR stale\n", "TRY 4 words 1\nb\n", "TRY 4 words 1\nb\n")
    expect watched == "TRY 3 words 2\na \n" or watched == next
  })
}

test "when two connections suggest at once, exactly one text is offered" {
  with_server(() => {
    token = complete_session("left")
    _ = send("right", "RESUME {token}\n")
    (left, right) = simulate(only: [], () => {
      tasks.all(() => send("left", "SUGGEST 3\nBUG\n"), () => send("right", "SUGGEST 3\nxxB\n"))
    })

    expect (left, right, send("later", "RESUME {token}\n")) is (
      "TRY 3 suggested 3\nBUG\n",
      "ERR not_complete\n",
      "TRY 3 suggested 3\nBUG\n",
    ) | ("ERR not_complete\n", "TRY 3 suggested 3\nxxB\n", "TRY 3 suggested 3\nxxB\n")
  })
}

test "a suggestion is checked against the session as it is once the whole text has arrived" {
  with_server(() => {
    token = complete_session("slow")
    expect write_bytes("slow", "SUGGEST 3\nxx", 1s).bytes().is_empty()
    expect_dialogue("quick", [
      ("RESUME {token}", "DONE complete 7\nxxBUGxx"),
      ("SUGGEST 4\nBUGx", "TRY 3 suggested 4\nBUGx"),
      ("SAME 3", "DONE complete 4\nBUGx"),
    ])

    expect_dialogue("slow", [("B", "ERR unsuitable"), ("BEST", "BEST 4\nBUGx")])
  })
}

test "a forgotten session is gone for every connection, even one that is judging it" {
  with_server(() => {
    token = begin_session("ann")
    _ = send("other", "RESUME {token}\n")
    (forgotten, judged) = simulate(only: [], () => {
      tasks.all(() => send("ann", "FORGET\n"), () => send("other", "SAME 3\n"))
    })

    expect forgotten == "FORGOTTEN\n"
    expect judged is "TRY 4 words 1\na\n" | "ERR unknown\n"
    expect_dialogue("ann", [("FORGET", "ERR no_session"), ("RESUME {token}", "ERR unknown")])
  })
}

// ## Keeping sessions apart

test "each submission gets a token of its own" {
  with_server(() => {
    (first, second) = (submit("ann", "a b"), submit("ann", "a b"))
    expect first.size == 32 and second.size == 32 and first != second
  })
}

test "a wrong token reaches no session, and closes the connection" {
  with_server(() => {
    token = begin_session("ann")
    guess = each("0".repeat(32), copy token[..31], "{token}0", state.session_id(token))
    reply = write_bytes("eve", "RESUME {guess}\nSAME 3\n", 10s)
    expect reply.bytes() == "ERR unknown\n" and reply.is_closed()
    expect_dialogue("ann", [("RESUME {token}", "TRY 3 words 2\na ")])
  })
}

type Request = same | different | works | repeated | best | resume | forget

fn make_request(edit reporter: Reporter, request: Request) {
  match request {
    :same => reporter.answer(:same)
    :different => reporter.answer(:different)
    :works => reporter.answer(:works)
    :repeated => reporter.ask("SAME {reporter.number - 1}")
    :best => reporter.ask("BEST")
    :resume => reporter.ask("RESUME {reporter.token}")
    :forget => reporter.ask("FORGET")
  }

  if reporter.last_reply() == "ERR unknown\n" { close(reporter.name) }
}

// server/two_worlds only compares HTTP replies, so this plays both worlds itself. Bob often has
// Ann's very text, and so is asked about the same offers under the same numbers.
test "a reporter is told the same, whatever another submits and answers meanwhile" (
  pieces: [model.Piece; 4],
  bob_pieces: [model.Piece; 4]?,
  turns: [(Request, Request); 8],
) {
  with_server(() => {
    text = "a {model.text_of(pieces)} b"
    var alone = Reporter("alone", text)
    make_request(edit alone, :same)
    for (request, _) in turns { make_request(edit alone, request) }
    make_request(edit alone, :forget)

    var bob = Reporter("bob", "a {model.text_of(bob_pieces else pieces)} b")
    make_request(edit bob, :same)
    var ann = Reporter("ann", text)
    make_request(edit ann, :same)
    for (request, bob_request) in turns {
      make_request(edit bob, bob_request)
      make_request(edit ann, request)
    }

    make_request(edit ann, :forget)
    expect ann.replies == alone.replies
  })
}

test "reporters who answer at the same moment each get their own offers" {
  with_server(() => {
    for name in ["ann", "bob", "cy"] { _ = begin_session(name) }
    replies = simulate(
      only: [],
      () => tasks.all(
        () => send("ann", "SAME 3\n"),
        () => send("bob", "WORKS 3\n"),
        () => send("cy", "FORGET\n"),
      ),
    )

    expect replies == ("TRY 4 words 1\na\n", "TRY 4 words 1\nb\n", "FORGOTTEN\n")
    expect_dialogue("ann", [("BEST", "BEST 2\na ")])
    expect_dialogue("bob", [("BEST", "BEST 3\na b")])
  })
}

test "a token is never saved or logged, and a text is never logged, even when a save fails" {
  with_server(() => {
    since = checkpoint()
    token = submit("ann", "private words")
    _ = send("ann", "RESUME {token}\n")
    _ = send("eve", "RESUME {token} private words\n")
    set_disk_fault(:full)
    expect_dialogue("ann", [("SAME 1", "ERR down")])

    expect count_writes_containing("private words") > 0 and count_writes_containing(token) == 0
    expect since.was_logged("can't save")
    expect not since.was_logged("private words") and not since.was_logged(token)
  })
}

// ## Failing disks and crashes

test "a verdict that can't be saved doesn't count" {
  with_server(() => {
    token = begin_session("ann")
    set_disk_fault(:full)
    expect_dialogue("ann", [("SAME 3", "ERR down")])
    expect_dialogue("again", [("RESUME {token}", "TRY 3 words 2\na ")])

    set_disk_fault(:ok)
    expect_dialogue("again", [("SAME 3", "TRY 4 words 1\na")])
  })
}

test "with the disk full, a reporter can still fetch the best example" {
  with_server(() => {
    _ = begin_session("ann")
    set_disk_fault(:full)
    expect_dialogue("ann", [("SAME 3", "ERR down"), ("BEST", "BEST 3\na b")])
  })
}

// After a failed sync, nobody knows whether the verdict is on disk, so no status would be sure.
test "while syncs are failing, a new connection gets no status, but can fetch the best example" {
  with_server(() => {
    token = begin_session("first")
    set_disk_fault(:error)
    expect_dialogue("first", [("WORKS 3", "ERR down")])
    expect_dialogue("second", [("RESUME {token}", "ERR down"), ("BEST", "BEST 3\na b")])

    set_disk_fault(:ok)
    wait(1m)
    expect_dialogue("second", [("RESUME {token}", "TRY 3 words 2\na ")])
  })
}

test "a verdict after a submission that failed doesn't count for the previous session" {
  with_server(() => {
    _ = submit("ann", "a")
    set_disk_fault(:full)
    expect_dialogue("ann", [("SUBMIT 1\nb", "ERR down")])

    set_disk_fault(:ok)
    expect_dialogue("ann", [("SAME 1", "ERR no_session")])
  })
}

// This runs many times, each with a different fault inside `simulate`: a crash, a power loss, a
// full disk or a failed sync, at each write and sync in turn.
test "whatever fails, a verdict is saved whole or not at all, and an answered one is kept" {
  with_server(() => {
    token = begin_session("before")
    reply = simulate(() => send("before", "SAME 3\n"))

    resumed = send("after", "RESUME {token}\n")
    if resumed == "TRY 3 words 2\na \n" {
      expect not reply.starts_with("TRY")
      expect_dialogue("after", [("SAME 3", "TRY 4 words 1\na")])
    } else {
      expect resumed == "TRY 4 words 1\na\n"
    }

    expect_dialogue("after", [("WORKS 4", "TRY 5 words 1\n "), ("WORKS 5", "DONE complete 2\na ")])
  })
}

// A verdict that ends a session is saved in another way than one that leads to an offer.
test "whatever fails, an ending that was announced stands, even if the power then fails too" {
  with_server(() => {
    token = submit("before", "a")
    (verdict, offer, ending) = each(
      ("WORKS 1\n", "TRY 1 original 1\na\n", "UNCONFIRMED\n"),
      ("DIFFERENT 2\n", "TRY 2 lines 0\n\n", "DONE complete 1\na\n"),
    )

    if offer.starts_with("TRY 2") { expect send("before", "SAME 1\n") == offer }
    reply = simulate(() => send("before", verdict))
    power_loss()
    start([])

    resumed = send("after", "RESUME {token}\n")
    expect resumed == ending or (resumed == offer and reply is "" | "ERR down\n")
  })
}

test "whatever fails, a token that was sent can be resumed" {
  with_server(() => {
    reply = simulate(() => send("before", "SUBMIT 3\na b\n"))
    power_loss()
    start([])

    if reply.cut('\n').0.strip_prefix("SESSION ") is some(token) {
      expect_dialogue("after", [("RESUME {token}", "TRY 1 original 3\na b")])
    } else {
      expect reply is "" | "ERR down\n"
    }
  })
}

test "whatever fails, an answered suggestion or its verdict is kept, and so is the example" {
  with_server(() => {
    token = complete_session("before")
    (complete, offer) = ("DONE complete 7\nxxBUGxx\n", "TRY 3 suggested 3\nxxB\n")
    (request, was, next) =
      each(("SUGGEST 3\nxxB\n", complete, offer), ("WORKS 3\n", offer, complete))
    if was == offer { expect send("before", "SUGGEST 3\nxxB\n") == offer }
    reply = simulate(() => send("before", request))
    power_loss()
    start([])

    resumed = send("after", "RESUME {token}\n")
    expect resumed == next or (resumed == was and reply is "" | "ERR down\n")
    expect_dialogue("after", [("BEST", "BEST 7\nxxBUGxx")])
  })
}

// ## Running short of memory

// The memory fills up while `SAME 1` is being saved, so the verdict counts, but the search that
// follows doesn't fit. Returns the token.
fn run_out_of_room(connection: Str, text: Str) -> Text {
  sim.allow_panics(2)  // This search and a resumed one are stopped for their memory.
  token = submit(connection, text)
  set_disk_fault(:slow(700ms))
  expect write_bytes(connection, "SAME 1\n", 200ms).bytes().is_empty()
  runtime.simulate_memory_shortage(true)
  expect send(connection, "") == "ERR busy\n"
  set_disk_fault(:ok)
  token
}

test "with no room to search, my verdict stands, and I can fetch my example and go on later" {
  with_server(() => {
    text = "\n".repeat(500_000)
    token = run_out_of_room("ann", text)
    expect_dialogue("ann", [("BEST", "BEST 500000\n{text}"), ("SAME 1", "ERR stale")])
    expect_dialogue("again", [("RESUME {token}", "ERR busy"), ("BEST", "BEST 500000\n{text}")])

    if each(true, false) {
      expect_dialogue("again", [("FORGET", "FORGOTTEN")])
    } else {
      runtime.simulate_memory_shortage(false)
      expect_dialogue("again", [("RESUME {token}", "TRY 2 lines 0\n")])
    }
  })
}

// ## Quotas

test "an address may have 100 sessions, and forgetting one makes room" {
  with_server(() => {
    for _ in 0..100 { _ = submit("ann", "a") }
    reply = write_bytes("more", "SUBMIT 1\na\n", 10s)
    expect reply.bytes() == "ERR quota\n" and reply.is_closed()

    expect_dialogue("ann", [("FORGET", "FORGOTTEN")])
    _ = submit("again", "a")
  })
}

// ## Expiry and erasing

test "a session is removed 30 days after its latest verdict" {
  with_server(() => {
    (left, active) = (begin_session("left"), begin_session("active"))
    move_clock(day * 29)
    expect_dialogue("active", [("WORKS 3", "TRY 4 words 1\nb")])
    wait(2h)
    expect_dialogue("early", [("RESUME {left}", "TRY 3 words 2\na ")])

    move_clock(day)
    wait(2h)
    expect_dialogue("late", [
      ("RESUME {active}", "TRY 4 words 1\nb"),
      ("RESUME {left}", "ERR unknown"),
    ])
  })
}

test "a session with no confirmed text is removed after a day, and one with any lasts 30" {
  with_server(() => {
    (silent, broken, sound) = (submit("silent", "a"), submit("broken", "a"), submit("sound", "a"))
    expect_dialogue("broken", [("WORKS 1", "UNCONFIRMED")])
    expect_dialogue("sound", [("SAME 1", "TRY 2 lines 0\n")])
    wait(23h)
    expect_dialogue("early", [
      ("RESUME {silent}", "TRY 1 original 1\na"),
      ("RESUME {broken}", "UNCONFIRMED"),
      ("RESUME {sound}", "TRY 2 lines 0\n"),
    ])

    wait(3h)
    for token in [silent, broken] { expect_dialogue(token, [("RESUME {token}", "ERR unknown")]) }

    move_clock(day * 28)
    wait(2h)
    expect_dialogue("late", [("RESUME {sound}", "TRY 2 lines 0\n")])
  })
}

type Hours = Int where 0 <= it <= 23

test "whatever the verdicts and their times, a session lasts as long as it should, and no longer" (
  turns: [(Hours, Answer)?; 2],
) {
  with_server(() => {
    token = submit("ann", "a b")
    var number = 1, lifetime = day
    for (hours, answer) in turns.filter_map(turn => turn) {
      if number > 1 and lifetime == day { break }
      move_clock(1h * hours)
      expect not send("ann", "{answer.on(number)}\n").starts_with("ERR")
      if answer is :same { lifetime = day * 30 }
      number += 1
    }

    // Each wait includes one of the hourly removals.
    move_clock(lifetime - 65m)
    wait(61m)
    expect not send("early", "RESUME {token}\n").starts_with("ERR")
    wait(66m)
    expect_dialogue("late", [("RESUME {token}", "ERR unknown")])
  })
}

test "a suggestion doesn't extend a session's time or shorten it, and its verdict extends it" {
  with_server(() => {
    (left, active) = (complete_session("left"), complete_session("active"))
    move_clock(day * 29)
    for name in ["left", "active"] {
      expect_dialogue(name, [("SUGGEST 3\nxxB", "TRY 3 suggested 3\nxxB")])
    }

    expect_dialogue("active", [("WORKS 3", "DONE complete 7\nxxBUGxx")])
    wait(2h)
    expect_dialogue("early", [("RESUME {left}", "TRY 3 suggested 3\nxxB")])

    move_clock(day)
    wait(2h)
    expect_dialogue("late", [
      ("RESUME {active}", "DONE complete 7\nxxBUGxx"),
      ("RESUME {left}", "ERR unknown"),
    ])
  })
}

test "a forgotten session's text leaves the server's files within a day" {
  with_server(() => {
    _ = submit("ann", "private words")
    expect count_files_containing("private words") > 0
    expect_dialogue("ann", [("FORGET", "FORGOTTEN")])
    wait(day)
    expect count_files_containing("private words") == 0
  })
}

// ## A connection's time limits

test "a connection that never had a session is closed after a minute's silence" {
  with_server(() => {
    expect not write_bytes("idle", "", 55s).is_closed()
    expect write_bytes("idle", "", 10s).is_closed()
  })
}

test "a reporter may take most of an hour over a verdict, and resume after longer" {
  with_server(() => {
    token = begin_session("ann")
    wait(55m)
    expect_dialogue("ann", [("WORKS 3", "TRY 4 words 1\nb")])
    wait(65m)
    expect write_bytes("ann", "", 1s).is_closed()
    expect_dialogue("later", [("RESUME {token}", "TRY 4 words 1\nb")])
  })
}

test "a request may take ten minutes to arrive, and no longer" {
  with_server(() => {
    expect not write_bytes("slow", "SUBMIT 100\n", 30s).is_closed()
    for _ in 0..18 { expect not write_bytes("slow", "a", 30s).is_closed() }
    _ = write_bytes("slow", "a", 20s)
    expect write_bytes("slow", "a", 30s).is_closed()
  })
}

// ## Shutting down

test "a shutdown doesn't wait for an idle client" {
  with_server(() => {
    _ = submit("ann", "a b")
    since = checkpoint()
    send_sigterm()
    expect since.exit_codes() == [0]
    elapsed_ms = checkpoint().at - since.at
    expect elapsed_ms < 1000
  })
}
