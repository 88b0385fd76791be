// Plays reporters who name a format against the built server, with the largest texts.
import ./support/built_server { kill, start_server }
import ./support/client { Client, offer_number, only_original }
import ./support/reporting { expect_shrinks }
import ./support/texts { around, max_text_size }

fn main() {
  server = start_server()

  for (format, filler) in [
    ("braces", "/* "),
    ("braces", `"\`),
    ("indented", "(\n"),
    ("tags", "<!--"),
    ("tags", `<a "`),
    ("tags", "<a></b>"),
  ] {
    expect_prompt_replies(format, filler)
  }

  expect_shrinks("strings", around(`{"a":[":)",2]},`, `{"b":"BUG"},`), "BUG", "braces")
  expect_shrinks("blocks", around("if a:\n  b() # (\n", "BUG\n"), "BUG", "indented")
  expect_shrinks("elements", around("<a k='>'><b>1</b></a>", "<b>BUG</b>"), "BUG", "tags")
  kill(server)
}

// Confirms only the submitted text, and times the first five replies.
fn expect_prompt_replies(format: Str, filler: Str) {
  text = filler.repeat(max_text_size.ceil_div(filler.size))[..max_text_size]
  var client = Client()
  for judged in 0..5 {
    began = Clock.monotonic()
    status = if judged == 0 {
      client.submit(text, format)
    } else {
      client.ask(only_original(judged))
    }

    if offer_number(status) is none { panic("no offer") }
    if Clock.monotonic() - began > 10s { panic("a reply was slow") }
  }
}
