// A visitor's connection, which begins with the line `visit DEMO`.
import net
import tasks
import server/listener
import ./catalog { Catalog }

const max_line_size = 256

pub const options: listener.Options = listener.Options {
  idle_timeout: 30s,
  request_read_timeout: 30s,
  shutdown_timeout: 5s,
  limits: tasks.Limits { cpu: :per_slice(10s), memory: 16 << 20 },
}

pub fn handle_connection(edit connection: listener.Connection, catalog: Catalog) {
  connection.mark_idle()
  line = connection.read_line(max_line_size).utf8_lossy()
  ["visit", demo] = line.words().list() else return connection.send("error bad-line\n")
  if not catalog.has_demo(demo) { return connection.send("error unknown-demo\n") }
  connection.send("error asleep\n")
}

pub fn send_goodbye(socket: net.Conn, reason: listener.EndReason) {
  match reason {
    :full => _ = Net.write(socket, "error busy\n")
    :too_long => _ = Net.write(socket, "error bad-line\n")
    :draining | :idle | :stopped(_) | :closed | :aborted => {}
  }
}
