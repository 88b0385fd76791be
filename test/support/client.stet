// What the scripts in this folder share. Each runs in an empty folder, with the program's path in
// PROGRAM and a free port in PORT.
import exec
import net
import settings
import server/listener

pub fn server_port() -> net.Port { settings.port("PORT") else panic("PORT isn't set") }

// `memory` is the server's limit, such as "1G".
pub fn start_server(port: net.Port, memory: Literal? = none) -> exec.Child {
  program = Env.get("PROGRAM") else panic("PROGRAM isn't set")
  command = exec.any_program(program, ["--listen", "127.0.0.1:{port}"])
  var start = exec.Start { output: :pipe, error: :inherit }
  if memory is some(limit) {
    start.settings.push(exec.EnvVar { name: "STET_MEMORY", value: "{limit}" })
  }

  :started(server) = exec.start(command, start) else panic("the server didn't start")
  if Exec.stream(server, :output)?.next() is none { panic("the server didn't start") }
  server
}

pub fn read_words(edit connection: listener.Connection) -> List<Text> {
  connection.read_line(100).utf8_lossy().words().map(word => copy word)
}

pub fn read_text(edit connection: listener.Connection, size: Str) -> List<u8> {
  text = connection.read_exact(size.to_int() else panic("no size"))
  if not connection.read_line(2).is_empty() { panic("the size was wrong") }
  text
}
