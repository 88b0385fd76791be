// A server that can't start says why by its exit code, and doesn't disturb the one that's running.
import exec
import ./support/built_server { kill, program, server_port, start_server }
import ./support/client { Client }

fn main() {
  server = start_server()
  var client = Client()
  _ = client.submit("a")

  expect_exit(["--listen", "127.0.0.1:{server_port() + 1}"], 3)  // Its data is in use.
  expect_exit([], 2)

  client.expect_reply("SAME 1", "TRY 2 lines", "".bytes)
  kill(server)
}

fn expect_exit(arguments: [Text], code: Int) {
  status = exec.run(exec.any_program(program(), arguments), timeout: 1m).status
  if status != :exited(code) { panic("it ended with {status}, and not code {code}") }
}
