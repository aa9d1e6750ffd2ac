// A visitor's connection, which begins with the line `visit DEMO`.
import tasks
import server/listener
import ./hub
import ./wire

pub const options: listener.Options = listener.Options {
  idle_timeout: 30s,
  request_read_timeout: 30s,
  shutdown_timeout: 5s,
  limits: tasks.Limits { cpu: :per_slice(10s), memory: 16 << 20 },
}

pub fn handle_connection(edit connection: listener.Connection) {
  line = wire.read_line(edit connection)
  ["visit", demo] = line.words().list() else return wire.refuse(edit connection, :bad_line)
  if not hub.has_demo(demo) { return wire.refuse(edit connection, :unknown_demo) }
  wire.refuse(edit connection, :busy)
}
