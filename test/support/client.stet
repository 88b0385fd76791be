// The client that the scripts talk to the server through. It uses none of the server's code.
import net
import sockets { Sockets }
import server/listener
import ./built_server { server_port }

// Two addresses to connect from, each with its own quota.
pub const mine: net.Host = "127.0.0.1"
pub const theirs: net.Host = "127.0.0.2"

// How long to wait where a search is meant to be slow, or the server is short of memory.
pub const long_wait = 10m

// One connection. `token` is of the session that it last submitted, and `text` is what came with
// the latest reply that had one.
pub type Client {
  socket: net.Conn,
  connection: listener.Connection,
  pub readonly token: Text = "",
  pub readonly text: List<u8> = [],
}

// A read or a write fails if the server keeps it waiting for longer than `patience`.
pub fn Client.new(address: net.Host = mine, patience: Duration = 1m) -> Client {
  :ok(socket) = Sockets.open(:ipv4) else panic("no socket")
  if Sockets.bind(socket, address, 0) is not :done { panic("no such address") }
  if Sockets.connect(socket, "127.0.0.1", server_port()) is not :connected {
    panic("no connection")
  }

  connection = listener.wrap_outgoing(socket.id(), patience)
  Client { socket, connection }
}

// Adds the last line ending. The request goes out once a reply is waited for.
pub fn Client.send(edit self, request: [u8]) { @connection.send(concat([request, "\n"])) }

// Sends what's waiting to go out, and closes the sending side. Replies can still be read.
pub fn Client.stop_sending(edit self) {
  @connection.flush()
  Net.shutdown(@socket)
}

// Returns the next reply's first line, without the size of any text, as in "TRY 2 lines".
pub fn Client.receive(edit self) -> Text {
  var words = @connection.read_line(100).utf8_lossy().words().map(word => copy word)
  if words is ["TRY" | "DONE" | "BEST", ..] {
    @text = @connection.read_exact(words.pop()?.to_int() else panic("no size"))
    if not @connection.read_line(2).is_empty() { panic("the size was wrong") }
  }

  words.join(" ")
}

pub fn Client.ask(edit self, request: [u8]) -> Text {
  @send(request)
  @receive()
}

// The text has to be accepted. The status that follows the token is left for `receive`.
pub fn Client.begin_session(edit self, text: [u8], format: Str? = none) {
  ending = if format is some(name) { " {name}\n" } else { "\n" }
  reply = @ask(concat(["SUBMIT {text.size}{ending}", text]))
  @token = reply.strip_prefix("SESSION ") else panic("SUBMIT got {reply}")
}

// Returns the new session's status.
pub fn Client.submit(edit self, text: [u8], format: Str? = none) -> Text {
  @begin_session(text, format)
  @receive()
}

// If `text` is given, it has to come with the reply.
pub fn Client.expect_next(edit self, wanted: Str, text: [u8]? = none) {
  reply = @receive()
  if reply != wanted { panic("got {reply}, and not {wanted}") }
  if text is some(bytes) and @text != bytes { panic("{wanted} came with the wrong text") }
}

pub fn Client.expect_reply(edit self, request: Str, wanted: Str, text: [u8]? = none) {
  @send(request)
  @expect_next(wanted, text)
}

// Returns the number of the offer that comes back.
pub fn Client.expect_offer(edit self, request: Str) -> Int {
  reply = @ask(request)
  offer_number(reply) else panic("{request} got {reply}, and not an offer")
}

pub fn Client.expect_best(edit self, example: [u8]) { @expect_reply("BEST", "BEST", example) }

// Returns a patient client who has confirmed `text`, and has offer 2 open.
pub fn confirm(address: net.Host, text: [u8]) -> Client {
  var client = Client(address, long_wait)
  _ = client.submit(text)
  client.expect_reply("SAME 1", "TRY 2 lines")
  client
}

// Returns none if the reply isn't an offer.
pub fn offer_number(reply: Str) -> Int? {
  ["TRY", number, _] = reply.words().list() else return none
  number.to_int()
}

pub fn verdict(number: Int, is_same: Bool) -> Text {
  "{if is_same { "SAME" } else { "WORKS" }} {number}"
}

// The verdict of a reporter who confirms only the submitted text.
pub fn only_original(number: Int) -> Text { verdict(number, is_same: number == 1) }
