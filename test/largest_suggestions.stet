// Suggests texts for the largest example that the built server accepts.
import ./support/built_server { kill, start_server }
import ./support/client { Client, only_original }
import ./support/texts { max_text_size }

fn main() {
  server = start_server()
  example = "a".repeat(max_text_size)
  token = complete_and_suggest(example)
  kill(server)

  restarted = start_server()
  var client = Client()
  expect_promptly(edit client, "RESUME {token}", "TRY 27 suggested", example[..10_000_000])
  expect_promptly(edit client, "WORKS 27", "DONE complete", example)

  // The search has offered the texts that are one and two bytes shorter.
  largest = example[..max_text_size - 3]
  expect_promptly(edit client, suggesting(largest), "TRY 28 suggested", largest)
  expect_promptly(edit client, "DIFFERENT 28", "DONE complete", example)

  client.send("{suggesting("b" + largest)}\n{suggesting(example)}\nSUGGEST 16777217")
  for reason in ["unsuitable", "unsuitable", "too_large"] { client.expect_next("ERR {reason}") }

  kill(restarted)
}

// Confirms only the submitted text, and leaves a suggestion open. Returns the token.
fn complete_and_suggest(example: Str) -> Text {
  var client = Client()
  if client.submit(example) != "TRY 1 original" { panic("no first offer") }
  for number in 1..26 { _ = client.expect_offer(only_original(number)) }

  expect_promptly(edit client, "WORKS 26", "DONE complete", example)
  idea = example[..10_000_000]
  expect_promptly(edit client, suggesting(idea), "TRY 27 suggested", idea)
  client.token
}

fn suggesting(text: Str) -> Text { "SUGGEST {text.size}\n{text}" }

fn expect_promptly(edit client: Client, request: Str, status: Str, text: Str) {
  began = Clock.monotonic()
  client.expect_reply(request, status, text.bytes)
  if Clock.monotonic() - began > 10s { panic("a reply was slow") }
}
