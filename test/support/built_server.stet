// Starts and stops the built server. Each script in test/ runs in an empty folder, with the
// program's path in PROGRAM and a free port in PORT.
import exec
import io
import net
import settings

pub fn server_port() -> net.Port { settings.port("PORT") else panic("PORT isn't set") }

pub fn program() -> Text { copy Str(Env.get("PROGRAM") else panic("PROGRAM isn't set")) }

// `memory` is the server's limit, such as "1G". The sessions that an earlier one saved are kept.
pub fn start_server(memory: Literal? = none) -> exec.Child {
  command = exec.any_program(program(), ["--listen", "127.0.0.1:{server_port()}"])
  var start = exec.Start { output: :pipe, error: :inherit }
  if memory is some(limit) {
    start.settings.push(exec.EnvVar { name: "STET_MEMORY", value: "{limit}" })
  }

  :started(server) = exec.start(command, start) else panic("the server didn't start")
  if Exec.stream(server, :output)?.next() is none { panic("the server didn't start") }
  server
}

pub fn kill(server: exec.Child) { _ = exec.stop(server, :kill, 10s) }

// Runs `play` against a server that has this much memory, and then deletes its sessions.
pub fn with_memory<E>(memory: Literal, play: fn() fails E) {
  server = start_server(memory)
  play()
  kill(server)
  io.remove_tree("data")
}
