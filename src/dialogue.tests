// How the scenes in main.tests talk to the server. Each connection goes by a name, and is opened by
// the first write to it.
import server/scenarios { close, kill, power_loss, start, write_bytes }

// Sends text on the named connection, which stays open. Returns the reply, which is empty if there
// wasn't one.
pub fn send(connection: Str, text: Str) -> Text {
  write_bytes(connection, text, 10s).bytes().utf8_lossy()
}

// Sends each request in turn, and expects the reply beside it.
pub fn expect_dialogue(connection: Str, turns: [(Str, Str)]) {
  for (request, reply) in turns { expect send(connection, "{request}\n") == "{reply}\n" }
}

// ## Starting a session

// Starts a session, and returns its token.
pub fn submit(connection: Str, text: Str, format: Str = "") -> Text {
  Reporter(connection, text, format).token
}

// Starts a session on "a b", and returns its token. Offer 3 is open, and is "a ".
pub fn begin_session(connection: Str) -> Text {
  token = submit(connection, "a b")
  expect_dialogue(connection, [("SAME 1", "TRY 2 lines 0\n"), ("WORKS 2", "TRY 3 words 2\na ")])
  token
}

// Returns the token of a session that's complete after 2 offers, with "xxBUGxx" as its example.
pub fn complete_session(connection: Str) -> Text {
  token = submit(connection, "xxBUGxx")
  expect_dialogue(connection, [
    ("SAME 1", "TRY 2 lines 0\n"),
    ("WORKS 2", "DONE complete 7\nxxBUGxx"),
  ])

  token
}

// ## Answering whatever is offered

pub type Answer = same | different | works

pub fn Answer.on(self, number: Int) -> Text { "{@name.upper_ascii()} {number}" }

pub data Offer { number: Int, stage: Text, text: Text }

// Returns none if the reply isn't an offer.
pub fn offer_in(reply: Str) -> Offer? {
  (heading, body) = reply.cut('\n')
  ["TRY", number, stage, size] = heading.words().list() else return none
  text = body?.strip_suffix("\n") else panic("no text")
  expect size == "{text.size}"
  Offer { number: number.to_int() else panic("no number"), stage, text }
}

// A connection and its session. `replies` has all that it was told, apart from its token, and
// `number` is that of the latest offer among them.
pub type Reporter {
  pub readonly name: Text,
  pub readonly token: Text,
  pub readonly number: Int = 1,
  pub readonly replies: List<Text>,
}

pub fn Reporter.new(name: Str, text: Str, format: Str = "") -> Reporter {
  line = "SUBMIT {text.size} {format}"
  reply = send(name, "{line.trim_end()}\n{text}\n")
  (heading, status) = reply.cut('\n')
  token = heading.strip_prefix("SESSION ") else panic("no session: {reply}")
  Reporter { name, token, replies: [status else ""] }
}

pub fn Reporter.last_reply(self) -> Str { @replies[@replies.size - 1] }

pub fn Reporter.offer(self) -> Offer? { offer_in(@last_reply()) }

pub fn Reporter.ask(edit self, request: Str) {
  @replies.push(send(@name, "{request}\n"))
  if @offer() is some(offer) { @number = offer.number }
}

pub fn Reporter.answer(edit self, answer: Answer) { @ask(answer.on(@number)) }

// Answers each offer with SAME or WORKS, until there are no more or the one numbered `until` is
// open.
pub fn Reporter.judge_offers(edit self, shows_failure: fn(Str) -> Bool, until: Int? = none) {
  while @offer() is some(offer) and offer.number != until {
    @answer(if shows_failure(offer.text) { :same } else { :works })
  }
}

pub type Interruption = lost_connection | crash | power_failure

// Resumes on a new connection, and expects to be told what it was told last.
pub fn Reporter.resume_after(self, interruption: Interruption) {
  close(@name)
  match interruption {
    :lost_connection => {}
    :crash => {
      kill()
      start([])
    }
    :power_failure => {
      power_loss()
      start([])
    }
  }

  expect send(@name, "RESUME {@token}\n") == @last_reply()
}
