// Reporters at different addresses, on a server whose memory is limited.
import exec
import io
import net
import sockets { Sockets }
import server/listener
import ./client { read_text, read_words, start_server }

pub const mine: net.Host = "127.0.0.1"
pub const theirs: net.Host = "127.0.0.2"

// Runs `play` against a server that has no sessions yet.
pub fn with_memory(port: net.Port, memory: Literal, play: fn() fails listener.EndReason) {
  server = start_server(port, memory)
  play()
  _ = exec.stop(server, :kill, 10s)
  io.remove_tree("data")
}

// `text` is what came with the latest reply.
pub type Caller {
  socket: net.Conn,
  connection: listener.Connection,
  pub readonly token: Text = "",
  pub readonly text: List<u8> = [],
}

pub fn Caller.new(port: net.Port, address: net.Host) -> Caller {
  :ok(socket) = Sockets.open(:ipv4) else panic("no socket")
  if Sockets.bind(socket, address, 0) is not :done { panic("no such address") }
  if Sockets.connect(socket, "127.0.0.1", port) is not :connected { panic("no connection") }
  connection = listener.wrap_outgoing(socket.id(), 10m)
  Caller { socket, connection }
}

// Returns the reply's first line, without the size of any text.
pub fn Caller.ask(edit self, request: [u8]) -> Text {
  @connection.send(concat([request, "\n"]))
  var words = read_words(edit @connection)
  if words is ["SESSION", token] {
    @token = token
    words = read_words(edit @connection)
  }

  if words is ["TRY" | "DONE" | "BEST", ..] {
    @text = read_text(edit @connection, words.pop() else panic("no size"))
  }

  words.join(" ")
}

pub fn Caller.submit(edit self, text: [u8]) -> Text { @ask(concat(["SUBMIT {text.size}\n", text])) }

pub fn Caller.expect_reply(edit self, request: Str, wanted: Str) {
  reply = @ask(request)
  if reply != wanted { panic("{request} got {reply}, and not {wanted}") }
}

pub fn Caller.expect_best(edit self, example: [u8]) {
  @expect_reply("BEST", "BEST")
  if @text != example { panic("the wrong example") }
}

// Returns a caller who has confirmed `text`, and has offer 2 open.
pub fn confirm(port: net.Port, address: net.Host, text: [u8]) -> Caller {
  var caller = Caller(port, address)
  _ = caller.submit(text)
  caller.expect_reply("SAME 1", "TRY 2 lines")
  caller
}

// Returns `size` bytes of lines, each with its own number.
pub fn numbers(count: Size, size: Size) -> List<u8> {
  List.filled_by(count, i => "{i.zero_pad(size / count - 1)}\n").join("").into_bytes()
}
