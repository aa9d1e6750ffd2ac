// A visitor's connection: the line `visit DEMO`, a wait, one line in answer, and then the demo.
import net
import tasks
import server/listener
import ./fleet { Route }
import ./hub { Visit }
import ./splice
import ./wire { Refusal }

// How often a held visitor's task looks for a shutdown or a broken connection.
const check_interval = 1s

// The timeouts are for the first line. A visit may then be silent for any length of time.
pub const options: listener.Options = listener.Options {
  idle_timeout: 30s,
  request_read_timeout: 30s,
  shutdown_timeout: 5s,
  memory_per_connection: 256 << 10,

  // The line for new callers turns a crowd away if they close their sending sides while they wait.
  queues_new_callers: false,
  limits: tasks.Limits { cpu: :per_slice(10s), memory: 64 << 20 },
}

pub data Settings { addresses: Map<Text, net.Host>, max_wait: Duration }

pub fn handle_connection(edit connection: listener.Connection, settings: Settings) {
  serve(edit connection, settings) catch Refusal(refusal) { wire.refuse(edit connection, refusal) }
}

fn serve(edit connection: listener.Connection, settings: Settings) {
  // The listener accepts several connections in a row. This lets an earlier one whose line has
  // arrived meanwhile take its place first.
  _ = tasks.sleep(0s)
  line = wire.read_line(edit connection)
  ["visit", demo] = line.words().list() else fail Refusal.bad_line
  visit = hub.arrive(demo) else fail Refusal.unknown_demo
  put_through(edit connection, visit, settings)
  splice.wait_until_received(connection.socket)
}

// The demo stays awake because `visit` lasts until the end of this call.
fn put_through(edit connection: listener.Connection, take visit: Visit, settings: Settings) {
  // The relay only dials the host that the visitor was counted on, at the port that it gave.
  claim before net.connect(address, port) {
    last Visit.admit returned some(route)
      and settings.addresses.get(route.host) == address
      and route.port == port
  }

  // The visitor is spliced to that socket.
  claim before splice.run(_, demo, _) { last net.connect returned dialed and dialed == demo }

  // The splice is handed all that the connection has buffered.
  claim before splice.run(_, _, early) {
    last listener.Connection.buffered returned held and held == early
  }

  route = hold(edit connection, visit, settings.max_wait)
  socket = net.connect(settings.addresses[route.host], route.port) catch e {
    Log.line("can't reach {visit.demo} on {route.host}: {e}")
    fail Refusal.unreachable
  }

  connection.send("ok\n")
  connection.flush()
  splice.run(connection.socket, socket, connection.buffered()) catch _ {
    fail listener.EndReason.aborted
  }
}

// While this waits, the connection buffers the visitor's first 64 KB, and TCP holds back the rest.
fn hold(edit connection: listener.Connection, visit: Visit, max_wait: Duration) -> Route {
  deadline = Clock.monotonic() + max_wait
  loop {
    // `wait_for` misses a reset once its buffer is full, or the visitor has finished sending.
    if Net.peek(connection.socket) is :broken { fail listener.EndReason.aborted }
    now = Clock.monotonic()
    prospect = visit.prospect()
    pause = match prospect {
      :due => return visit.admit() else panic("a visitor who is due is admitted")
      :start_failed => fail Refusal.start_failed
      :next(turn) => turn - now
      :unknown => check_interval
    }

    if now >= deadline { fail Refusal.timed_out }

    // A visitor who has finished sending may still want the answer, so `:peer_closed` waits on.
    _ = connection.wait_for(
      visit.news(),
      min(deadline - now, pause),
      () => visit.prospect() != prospect,
    )
    if listener.is_draining() { fail Refusal.shutting_down }
  }
}
