// Tries the built relay on real sockets, for what a simulation can't show: a crowd, a large
// transfer, a half-closed connection and resets. It plays the agent, and a demo that echoes.
import exec
import io
import net
import settings
import streams
import tasks

const crowd_size = 300
const host_token = "rack-0123456789abcdef"
const staff_token = "sam-0123456789abcdef"

const catalog_json = `{"hosts": {"rack": "127.0.0.1"}, "demos": {`
  + `"big": {"size": 3, "start_seconds": 1}, `
  + `"crm": {"size": 1, "start_seconds": 1}, "wiki": {"size": 1, "start_seconds": 1}}}`

type Ports { visitors: net.Port, control: net.Port, demo: net.Port }

// An agent's or a staff member's connection.
type Control { socket: net.Conn, lines: streams.LineReader = streams.LineReader.new(256) }

fn Control.sign_in(ports: Ports, greeting: Str) -> Control {
  var control = Control { socket: net.connect("127.0.0.1", ports.control) }
  control.socket.add(greeting)
  control.hear("ok")
  control
}

fn Control.next_line(edit self) -> Text {
  if not @socket.next_line(edit @lines) { panic("the relay hung up") }
  @lines.line().utf8_lossy()
}

fn Control.hear(edit self, expected: Str) {
  if @next_line() != expected { panic("the relay didn't say {expected}") }
}

fn Control.wait_for_status(edit self, is_expected: fn(Str) -> Bool) {
  for _ in 0..100 {
    @socket.add("status\n")
    var status = ""
    while not status.ends_with("\nok") { status.add("\n{@next_line()}") }
    if is_expected(status) { return }
    _ = tasks.sleep(100ms)
  }

  panic("the status still wasn't as expected after ten seconds")
}

// The pause lets visitors' early bytes pile up.
fn Control.start_slowly(edit self, demo: Str, ports: Ports) {
  @hear("start {demo} 1")
  _ = tasks.sleep(1s)
  @socket.add("ready {demo} {ports.demo.number()}\n")
}

fn echo(client: net.Conn) {
  {
    while client.next() is some(chunk) { client.add(chunk) }
  } catch _ {}
}

// Sends everything without waiting for the demo, closes its sending side, and expects it all back.
fn visit(ports: Ports, demo: Str, payload: [u8]) {
  socket = net.connect("127.0.0.1", ports.visitors)
  var received = List<u8>()
  _ = tasks.all(
    () => {
      while socket.next() is some(chunk) { received.extend(chunk) }
    },
    () => {
      socket.add(concat(["visit {demo}\n", payload]))
      Net.shutdown(socket)
    },
  )
  if received != concat(["ok\n", payload]) { panic("a visitor's bytes didn't come back intact") }
}

fn check_reset_is_passed_on(ports: Ports, demo_listener: net.Conn) {
  visitor = net.connect("127.0.0.1", ports.visitors)
  visitor.add("visit wiki\n!")
  :ok(demo) = demo_listener.next_client() else panic("the visitor wasn't put through")
  _ = demo.next()
  net.reset(visitor)
  expect_reset(demo)
}

fn expect_reset(socket: net.Conn) {
  _ = socket.next() catch e {
    if e.cause is :gone { return }
    fail e
  }

  panic("a reset looked like a clean end")
}

type Side = visitor | demo
type Chatter = silent | talks_first | talks_last

// Whichever side quits, the other gets all that it sent and then the reset, even if it's talking
// too. The relay is paused, so that it finds all of that at once.
fn check_last_words_arrive(
  relay: exec.Child,
  ports: Ports,
  demo_listener: net.Conn,
  quitting: Side,
  chatter: Chatter,
) {
  visitor = net.connect("127.0.0.1", ports.visitors)
  visitor.add("visit wiki\n")
  :ok(demo) = demo_listener.next_client() else panic("the visitor wasn't put through")
  _ = visitor.next()
  (quitter, other) = if quitting is :demo { (demo, visitor) } else { (visitor, demo) }

  _ = Exec.signal(relay, :stop, false)
  _ = tasks.sleep(50ms)
  if chatter is :talks_first { other.add("more") }
  quitter.add("goodbye")
  net.reset(quitter)
  if chatter is :talks_last { other.add("more") }
  _ = Exec.signal(relay, :cont, false)

  heard = other.next() catch _ { none }
  if heard != some("goodbye".bytes) { panic("the last words before a reset were lost") }
  expect_reset(other)
}

// Each of these visitors has sent their line before the next one does. The relay is paused, so that
// it finds the first line and the other connections at once.
fn check_close_calls_keep_their_order(
  relay: exec.Child,
  ports: Ports,
  demo_listener: net.Conn,
  edit agent: Control,
) {
  agent.socket.add("stopped crm\n")
  var visitors: List<net.Conn> = [net.connect("127.0.0.1", ports.visitors)]
  _ = tasks.sleep(50ms)
  agent.socket.add("ping\n")
  agent.hear("pong")

  _ = Exec.signal(relay, :stop, false)
  _ = tasks.sleep(50ms)
  for _ in 0..9 { visitors.push(net.connect("127.0.0.1", ports.visitors)) }
  for i, visitor in visitors { visitor.add("visit crm\n{i}") }
  _ = Exec.signal(relay, :cont, false)

  agent.start_slowly("crm", ports)
  for i in 0..visitors.size {
    :ok(demo) = demo_listener.next_client() else panic("a visitor wasn't put through")
    if demo.next() != some("{i}".bytes) { panic("visitor {i} lost their place") }
  }
}

// `big` fits no host, so its visitors wait. The last of them sends until TCP holds it back.
fn check_resets_end_waits(ports: Ports) {
  var staff = Control.sign_in(ports, "staff {staff_token}\n")
  visitors = [100, 100_000, 64 << 20].map(size => {
    socket = net.connect("127.0.0.1", ports.visitors)
    _ = Net.write_counted(socket, "visit big\n" + "x".repeat(size), 500ms)
    socket
  })

  Net.shutdown(visitors[0])
  staff.wait_for_status(status => status.contains("waiting big 3"))
  for visitor in visitors { net.reset(visitor) }
  staff.wait_for_status(status => not status.contains("waiting"))
}

fn play(relay: exec.Child, ports: Ports) {
  demo_listener = net.listen("127.0.0.1", ports.demo)
  var agent = Control.sign_in(ports, "host {host_token}\ncapacity 2\n")

  tasks.cancel_when(
    () => {
      _ = tasks.all(
        () => agent.start_slowly("crm", ports),
        () => tasks.each_index(crowd_size, i => visit(ports, "crm", "visitor {i}.".repeat(8000))),
      )
      _ = tasks.all(
        () => agent.start_slowly("wiki", ports),
        () => visit(ports, "wiki", List.filled_by(64 << 20, i => u8(i % 251))),
      )
    },
    () => tasks.workers(() => demo_listener.next_client(), echo),
  )
  check_reset_is_passed_on(ports, demo_listener)
  for quitting in Side.all {
    for chatter in Chatter.all {
      check_last_words_arrive(relay, ports, demo_listener, quitting, chatter)
    }
  }

  check_close_calls_keep_their_order(relay, ports, demo_listener, edit agent)
  check_resets_end_waits(ports)

  // There were no other orders.
  agent.socket.add("ping\n")
  agent.hear("pong")
}

fn port_at(offset: Int) -> net.Port {
  first = settings.port("PORT") else panic("PORT isn't set")
  net.Port.of(first.number() + offset) else panic("PORT is too high")
}

fn main() {
  program = Env.get("PROGRAM") else panic("PROGRAM isn't set")
  ports = Ports { visitors: port_at(0), control: port_at(1), demo: port_at(2) }
  io.save("catalog.json", catalog_json)
  command = exec.any_program(program, [
    "--catalog=catalog.json",
    "--data=data",
    "--listen=127.0.0.1:{ports.visitors.number()}",
    "--control=127.0.0.1:{ports.control.number()}",
  ])
  hosts = exec.Variable { name: "HOST_TOKENS", value: "rack:{host_token}" }
  staff = exec.Variable { name: "STAFF_TOKENS", value: "sam:{staff_token}" }
  start = exec.Start { output: :pipe, error: :inherit, env: [hosts, staff] }
  :started(relay) = exec.start(command, start) else panic("the relay didn't start")

  output = Exec.stream(relay, :output) else panic("the relay has no output")
  var lines = streams.LineReader.new(256)
  for _ in 0..2 {
    if not output.next_line(edit lines) { panic("the relay didn't listen") }
  }

  tasks.limit_waits(2m, () => play(relay, ports))
  if exec.stop(relay, :term, 10s) is not :exited(0) { panic("the relay didn't stop cleanly") }
}
