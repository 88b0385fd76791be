// Plays reporters who name a format against the built server, with the largest texts.
import net
import server/listener
import ./support/built_server { kill, server_port, start_server }
import ./support/client { read_text, read_words }
import ./support/reporting { expect_shrinks }
import ./support/texts { around, max_text_size }

fn main() {
  port = server_port()
  server = start_server()

  for (format, filler) in [
    ("braces", "/* "),
    ("braces", `"\`),
    ("indented", "(\n"),
    ("tags", "<!--"),
    ("tags", `<a "`),
    ("tags", "<a></b>"),
  ] {
    expect_prompt_replies(port, format, filler)
  }

  expect_shrinks("strings", around(`{"a":[":)",2]},`, `{"b":"BUG"},`), "BUG", "braces")
  expect_shrinks("blocks", around("if a:\n  b() # (\n", "BUG\n"), "BUG", "indented")
  expect_shrinks("elements", around("<a k='>'><b>1</b></a>", "<b>BUG</b>"), "BUG", "tags")
  kill(server)
}

// Confirms only the submitted text, and times the first five replies.
fn expect_prompt_replies(port: net.Port, format: Str, filler: Str) {
  socket = net.connect("127.0.0.1", port)
  var connection = listener.wrap_outgoing(socket.id(), 1m)
  text = filler.repeat(max_text_size.ceil_div(filler.size))[..max_text_size]
  var began = Clock.monotonic()
  connection.send("SUBMIT {text.size} {format}\n{text}\n")
  if read_words(edit connection) is not ["SESSION", _] { panic("no session") }

  for count in 1..=5 {
    ["TRY", number, _, size] = read_words(edit connection) else panic("no offer")
    _ = read_text(edit connection, size)
    if Clock.monotonic() - began > 10s { panic("a reply was slow") }
    began = Clock.monotonic()
    if count < 5 {
      connection.send("{if count == 1 { "SAME" } else { "WORKS" }} {number}\n")
    }
  }
}
