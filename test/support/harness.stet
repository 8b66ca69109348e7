// Starts and stops the built server for the scripts in test/, and talks to it.
import exec
import net
import settings

pub type Server { process: exec.Child, pub readonly port: net.Port }

// Returns once the server is listening. The program's path is in PROGRAM, and a free port in PORT.
pub fn start_server() -> Server {
  program = Env.get("PROGRAM") else panic("PROGRAM isn't set")
  port = settings.port("PORT") else panic("PORT isn't set")
  command = exec.any_program(program, ["--listen", "127.0.0.1:{port}"])
  :started(process) = exec.start(command, exec.Start { output: :pipe, error: :inherit })
    else panic("the server didn't start")
  if Exec.stream(process, :output)?.next() is none { panic("the server didn't start") }
  Server { process, port }
}

pub fn Server.stop(self) {
  if exec.stop(@process, :term, 10s) is not :exited(0) { panic("the server didn't stop cleanly") }
}

// Sends some lines, and returns all that arrives until the server hangs up or has said `until`.
pub fn ask(socket: net.Conn, lines: Str, until: Str) -> ignorable Text {
  socket.add("{lines}\n".bytes)
  var heard = ""
  while not (heard.contains(until) and heard.ends_with("\n")) {
    heard.add((socket.next() else break).utf8_lossy())
  }

  heard
}
