// These tests run the real main on a simulated network, disk and clock.
import error
import net
import sim
import tasks
import server/scenarios {
  checkpoint, close, connect_to, host, kill, listen_at, move_clock, partition, power_loss,
  run_command, send_sigterm, start, wait, write_bytes,
}
import ./catalog { Environment }
import ./samples { showroom }

const office: List<Environment> = [
  samples.service("db", 1),
  samples.demo("crm", 2, ["db"], 1m),
  samples.demo("erp", 4, [], 30s),
  samples.demo("shop", 2, [], 20s),
  samples.demo("wiki", 2, [], 10s),
]

fn token(owner: Str) -> Text { "{owner}-0123456789abcdef" }

// What a relay is started with. Its one staff member is sam.
data Setup {
  listed: List<Environment> = office,
  hosts: List<Text> = ["rack"],
  are_hosts_remote: Bool = false,  // whether each is a machine of its own, with the host's name
  flags: Text = "",
}

fn entry_json(entry: Environment) -> Text {
  var fields = "\"size\": {entry.size}, \"start_seconds\": {entry.start_time.seconds()}"
  if not entry.services.is_empty() {
    names = entry.services.map(name => "\"{name}\"").join(", ")
    fields.add(", \"services\": [{names}]")
  }

  "\"{entry.name}\": \{{fields}}"
}

fn Setup.catalog_json(self) -> Text {
  hosts = @hosts.map(name => "\"{name}\": \"{if @are_hosts_remote { name } else { "127.0.0.1" }}\"")
  services = @listed.filter(entry => entry.kind is :service).map(entry_json)
  demos = @listed.filter(entry => entry.kind is :demo).map(entry_json)
  """
    \{
      "hosts": \{{hosts.join(", ")}},
      "services": \{{services.join(", ")}},
      "demos": \{{demos.join(", ")}}
    }
    """
}

fn Setup.command_line(self) -> Text {
  host_tokens = @hosts.map(name => "{name}:{token(name)}").join(",")
  "HOST_TOKENS={host_tokens} STAFF_TOKENS=sam:{token("sam")} --data data --catalog catalog.json "
    + "--listen 0.0.0.0:8090 --control 127.0.0.1:7001 {@flags}"
}

fn Setup.run(self, scene: fn()) {
  command_line = @command_line()
  scenarios.run(
    main,
    settings: command_line.words().list(),
    files: [("catalog.json", @catalog_json())],
    scene,
  )
}

// The only host is rack, whose agent has yet to dial in.
fn with_relay(scene: fn()) { Setup {}.run(scene) }

// These are the only hosts, with their capacities. They're online and empty, and sam has signed in.
fn with_hosts(listed: [Environment], hosts: [(Text, Int)], scene: fn()) {
  Setup { listed, hosts: hosts.map(((name, _)) => name) }.run(() => {
    for (name, capacity) in hosts { dial_in(name, "capacity {capacity}\n") }
    sign_in_staff("sam")
    scene()
  })
}

fn with_showroom(hosts: [Text], scene: fn()) {
  with_hosts(showroom, hosts.map(name => (name, if name == "big" { 8 } else { 4 })), scene)
}

// Sends text on the named connection, which stays open, and returns what arrives within a second.
fn send(connection: Str, text: Str) -> Text {
  write_bytes(connection, text, 1s).bytes().utf8_lossy()
}

// Like `send`, for text that makes the relay close the connection.
fn send_last(connection: Str, text: Str) -> Text {
  reply = write_bytes(connection, text, 1s)
  expect reply.is_closed()
  reply.bytes().utf8_lossy()
}

fn receive(connection: Str) -> Text { send(connection, "") }

// Connects the host's agent, on a connection that has the host's name.
fn dial_in(name: Str, inventory: Str, answer: Str = "ok\n") {
  connect_to(name, 7001)
  expect send(name, "host {token(name)}\n{inventory}") == answer
}

// The pause lets the relay notice.
fn hang_up(name: Str) {
  close(name)
  wait(100ms)
}

fn redial(name: Str, inventory: Str) {
  hang_up(name)
  dial_in(name, inventory)
}

// Lets time pass while these hosts' agents ping, and returns the orders that they get.
fn orders_until(hosts: [Text], deadline: MonotonicTime) -> List<Text> {
  var orders = List<Text>()
  while Clock.monotonic() < deadline {
    wait(min(10s, deadline - Clock.monotonic()))
    for name in hosts {
      heard = send(name, "ping\n")
      lines = heard.strip_suffix("pong\n") else panic("the ping wasn't answered")
      for line in lines.lines() { orders.push("{name} {line}") }
    }
  }

  orders
}

fn stay_quiet(name: Str, time: Duration) {
  expect orders_until([name], Clock.monotonic() + time).is_empty()
}

fn sign_in_staff(connection: Str) {
  connect_to(connection, 7001)
  expect send(connection, "staff {token("sam")}\n") == "ok\n"
}

// Calls a demo from another machine, on a bare socket that a test can half-close or reset.
fn call_from_laptop(demo: Str, early: Str = "", pause: Duration = 1s) -> net.Conn {
  socket = host("laptop").run_function(() => net.connect("10.0.0.1", 8090) catch e {
    panic("can't reach the relay: {e}")
  })

  socket.add("visit {demo}\n{early}")
  wait(pause)
  socket
}

fn listen_on(machine: Str, port: net.Port) -> net.Conn {
  host(machine).run_function(() => net.listen("0.0.0.0", port) catch _ { panic("can't listen") })
}

fn accept(listener: net.Conn) -> net.Conn {
  :ok(socket) = tasks.limit_waits(1s, () => listener.next_client())
    else panic("no visitor was put through to this listener")
  socket
}

test "a visitor has to name a demo" with scenarios {
  with_relay(() => {
    expect send_last("ann", "visit blog\n") == "error unknown-demo\n"
    expect send_last("bo", "visit db\n") == "error unknown-demo\n"
    expect send_last("cy", "hello\n") == "error bad-line\n"
    expect send_last("di", "visit {"x".repeat(300)}\n") == "error bad-line\n"
  })
}

test "a browser is closed on with no answer, and what it sent isn't acted on" with scenarios {
  port: net.Port = each(8090, 7001)
  request = each(
    "GET / HTTP/1.1\n",
    "POST / HTTP/1.1\r\nHost: relay\r\n\r\nvisit wiki\n",
    "POST / HTTP/1.1\r\nHost: relay\r\n\r\nstaff {token("sam")}\nbook wiki 2027-03-01T09:00:00Z 30\n",
  )
  with_relay(() => {
    dial_in("rack", "capacity 4\n")
    connect_to("browser", port)
    expect send_last("browser", request) == ""
    stay_quiet("rack", 20s)
  })
}

test "a bad catalog stops the relay from starting" with scenarios {
  (right, wrong) =
    each((`["db"]`, `["bd"]`), (`"size": 1`, `"size": -1`), (`"services": [`, `"uses": [`))
  bad_json = Setup {}.catalog_json().replace(right, wrong)
  scenarios.run(main, autostart: false, files: [("catalog.json", bad_json)], () => {
    expect run_command(Setup {}.command_line()).exit_code == 2
  })
}

test "a token for an unlisted host stops the relay from starting" with scenarios {
  scenarios.run(main, autostart: false, files: [("catalog.json", Setup {}.catalog_json())], () => {
    expect run_command(Setup {}.command_line().replace("=rack:", "=shelf:")).exit_code == 2
  })
}

test "an agent needs its token, and a host has one agent at a time" with scenarios {
  with_relay(() => {
    connect_to("other", 7001)
    expect send_last("other", "host guess\ncapacity 4\n") == "error denied\n"
    dial_in("rack", "capacity 4\n")
    connect_to("other", 7001)
    expect send_last("other", "host {token("rack")}\ncapacity 4\n") == "error already-online\n"
    expect send("rack", "ping\n") == "pong\n"

    redial("rack", "has db 1 5432\nhas crm 2\ncapacity 4\n")
  })
}

test "a bad inventory is refused" with scenarios {
  inventory = each(
    "capacity -1\n",
    "capacity 1000000001\n",
    "has crm 2 0\n",
    "has crm 2 65536\n",
    "has CRM! 2\n",
    "has crm 2\nhas crm 2\n",
  )
  with_relay(() => dial_in("rack", inventory, answer: "error bad-line\n"))
}

test "an agent that stops pinging is dropped" with scenarios {
  with_relay(() => {
    dial_in("rack", "capacity 4\n")
    for _ in 0..3 {
      wait(20s)
      expect send("rack", "ping\n") == "pong\n"
    }

    wait(31s)
    expect send_last("rack", "") == ""
    dial_in("rack", "capacity 4\n")
  })
}

test "a visitor is held while the demo wakes, and their early bytes arrive first" with scenarios {
  with_relay(() => {
    listen_at("crm", 9000)
    dial_in("rack", "capacity 4\n")
    expect send("ann", "visit crm\r\nGET / HTTP/1.1\r\n") == ""
    expect receive("rack") == "start db 1\n"
    expect send("rack", "ready db 5432\n") == "start crm 2\n"
    stay_quiet("rack", 1m)
    expect write_bytes("ann", [0, 255, 10], 1s).bytes() == ""

    expect send("rack", "ready crm 9000\n") == ""
    expect send("ann", "late") == "ok\n"
    expect write_bytes("crm", "hello", 1s).bytes()
      == concat(["GET / HTTP/1.1\r\n", [0, 255, 10], "late"])
    expect receive("ann") == "hello"
    close("crm")
    expect send_last("ann", "") == ""
  })
}

test "each visitor reaches the machine and the port that their demo is on" with scenarios {
  Setup { hosts: ["rack", "shelf"], are_hosts_remote: true }.run(() => {
    places: List<(Text, Text, net.Port)> = [
      ("wiki", "rack", 9000),
      ("shop", "shelf", 9000),
      ("crm", "shelf", 9001),
    ]
    listeners = places.map(((_, machine, port)) => listen_on(machine, port))
    for (demo, _, _) in places { expect send(demo, "visit {demo}\nhello {demo}") == "" }

    dial_in("rack", "has wiki 2 9000\ncapacity 2\n")
    dial_in("shelf", "has db 1 5432\nhas crm 2 9001\ncapacity 5\n", answer: "ok\nstart shop 2\n")
    expect send("shelf", "ready shop 9000\n") == ""

    for i, (demo, _, _) in places {
      expect accept(listeners[i]).next() == some("hello {demo}".bytes)
    }
  })
}

test "early bytes keep their order when they race with the demo, or overflow the buffer"
    with scenarios {
  size = each(1, 65_536, 100_000)
  early = List.filled_by(size, i => u8(i % 251))
  with_relay(() => {
    listen_at("wiki", 9000)
    dial_in("rack", "capacity 4\n")
    _ = write_bytes("ann", concat(["visit wiki\n", early]), 1s)
    _ = simulate(
      only: [],
      () => tasks.all(() => send("ann", "late"), () => send("rack", "ready wiki 9000\n")),
    )
    expect write_bytes("wiki", "", 1s).bytes() == concat([early, "late"])
  })
}

test "visitors who call at once cause one start" with scenarios {
  with_relay(() => {
    for i in 0..3 { listen_at("wiki-{i}", 9000) }
    dial_in("rack", "capacity 8\n")
    _ = simulate(only: [], () => tasks.map_index(3, i => send("visitor-{i}", "visit wiki\n{i}")))
    expect send("rack", "ready wiki 9000\n") == "start wiki 2\n"
    expect tasks.map_index(3, i => receive("wiki-{i}")).sorted() == ["0", "1", "2"]
    expect receive("rack") == ""
  })
}

test "a visit outlasts a long silence, a reader's pause and the agent's connection" with scenarios {
  with_relay(() => {
    listen_at("wiki", 9000)
    dial_in("rack", "has wiki 2 9000\ncapacity 2\n")
    expect send("ann", "visit wiki\n") == "ok\n"
    page = "x".repeat(100_000)
    expect send("wiki", page) == ""
    wait(5m)
    expect send("ann", "still here") == page
    expect receive("wiki") == "still here"
  })
}

test "the relay reads only so far ahead of a stalled reader, and keeps the order" with scenarios {
  (reader, writer) = each((0, 1), (1, 0))
  page = List.filled_by(10 << 20, i => u8(i % 251))
  with_relay(() => {
    listener = net.listen("127.0.0.1", 9000)
    dial_in("rack", "has wiki 2 9000\ncapacity 2\n")
    sides = [call_from_laptop("wiki"), accept(listener)]
    expect sides[0].next() == some("ok\n".bytes)
    :sent(count) = Net.write_counted(sides[writer], page, 10m) else panic("the write failed")
    expect 8 << 20 <= count < 9 << 20

    var heard = List<u8>()
    while heard.size < count and sides[reader].next() is some(chunk) { heard.extend(chunk) }
    expect heard == page[..count]
  })
}

test "a visitor is told why they can't be put through" with scenarios {
  with_relay(() => {
    dial_in("rack", "has wiki 2 9000\ncapacity 2\n")
    expect send_last("ann", "visit wiki\n") == "error unreachable\n"

    expect send("bo", "visit crm\n") == ""
    stay_quiet("rack", 9m)
    expect receive("bo") == ""
    stay_quiet("rack", 1m)
    expect send_last("bo", "") == "error timed-out\n"

    expect send("cy", "visit crm\n") == ""
    since = checkpoint()
    send_sigterm()
    expect send_last("cy", "") == "error shutting-down\n"
    expect since.exit_codes() == [0]
  })
}

test "nothing is put away for a waiting visitor who has reset their connection" with scenarios {
  early_size = each(100, 100_000)
  with_relay(() => {
    sign_in_staff("sam")
    ann = call_from_laptop("shop", "x".repeat(early_size))
    expect ask("status") == "host rack awaited 0/0\nwaiting shop 1\nok\n"

    net.reset(ann)
    wait(1s)
    expect ask("status") == "host rack awaited 0/0\nok\n"
    dial_in("rack", "has wiki 2 9000\ncapacity 2\n")
    stay_quiet("rack", 20s)
  })
}

test "a visitor who has finished sending waits on, until they vanish" with scenarios {
  with_relay(() => {
    sign_in_staff("sam")
    ann = call_from_laptop("shop")
    Net.shutdown(ann)
    wait(4m)
    expect ask("status") == "host rack offline 0/0\nwaiting shop 1\nok\n"

    partition([host("laptop")])
    wait(201s)  // TCP's keepalive gives up within 200 seconds.
    expect ask("status") == "host rack offline 0/0\nok\n"
  })
}

test "a silent demo stays awake for its visitor, until they vanish" with scenarios {
  has_finished_sending = each(false, true)
  with_relay(() => {
    listen_at("wiki", 9000)
    dial_in("rack", "has wiki 2 9000\ncapacity 2\n")
    ann = call_from_laptop("wiki")
    expect ann.next() == some("ok\n".bytes)
    if has_finished_sending { Net.shutdown(ann) }
    expect send("bo", "visit shop\n") == ""
    stay_quiet("rack", 4m)

    // TCP's keepalive gives up within 200 seconds, and the relay then notices within a minute.
    partition([host("laptop")])
    expect orders_until(["rack"], Clock.monotonic() + 260s) == ["rack stop wiki"]
  })
}

test "a reset ends a visit whose other side has stopped both sending and reading" with scenarios {
  (stalled, broken) = each((0, 1), (1, 0))
  with_relay(() => {
    listener = net.listen("127.0.0.1", 9000)
    dial_in("rack", "has wiki 2 9000\ncapacity 2\n")
    sides = [call_from_laptop("wiki"), accept(listener)]
    Net.shutdown(sides[stalled])
    sides[broken].add("x".repeat(100_000))
    expect send("bo", "visit shop\n") == ""
    stay_quiet("rack", 2m)

    net.reset(sides[broken])
    expect orders_until(["rack"], Clock.monotonic() + 1m) == ["rack stop wiki"]
  })
}

test "neither side takes a visit that the relay cut short for a whole one" with scenarios {
  is_killed = each(false, true)
  with_relay(() => {
    listener = net.listen("127.0.0.1", 9000)
    dial_in("rack", "has wiki 2 9000\ncapacity 2\n")
    sides = [call_from_laptop("wiki"), accept(listener)]
    expect sides[0].next() == some("ok\n".bytes)

    if is_killed { kill() } else { send_sigterm() }
    wait(5s)
    for side in sides { expect side.next() fails error.Error { cause: :gone, .. } }
  })
}

test "a demo and its service make way only once their last visitor has left" with scenarios {
  with_relay(() => {
    for i in 0..2 { listen_at("crm-{i}", 9000) }
    dial_in("rack", "has db 1 5432\nhas crm 1 9000\ncapacity 2\n")
    for name in ["ann", "bo"] { expect send(name, "visit crm\n") == "ok\n" }
    expect send("cy", "visit shop\n") == ""
    for i in 0..2 { _ = receive("crm-{i}") }

    for name in ["ann", "crm-0"] { close(name) }
    stay_quiet("rack", 1m)
    for name in ["bo", "crm-1"] { close(name) }
    expect receive("rack") == "stop crm\n"
    expect send("rack", "stopped crm\n") == "stop db\n"
    expect send("rack", "stopped db\n") == "start shop 2\n"
  })
}

test "a visitor who races with an eviction is never put through to a stopping demo" with scenarios {
  demos = each(["wiki", "shop"], ["shop", "wiki"])
  with_relay(() => {
    listen_at("backend", 9000)
    dial_in("rack", "has wiki 2 9000\ncapacity 2\n")
    replies = simulate(only: [], () => tasks.map(demos, name => send(name, "visit {name}\n")))
    outcome = replies.join("") + receive("rack")
    expect outcome == "ok\n" or outcome == "stop wiki\n"
  })
}

test "a start isn't repeated when the agent or the relay comes back" with scenarios {
  is_relay_killed = each(false, true)
  with_relay(() => {
    listen_at("wiki", 9000)
    dial_in("rack", "capacity 4\n")
    expect send("ann", "visit wiki\n") == ""
    expect receive("rack") == "start wiki 2\n"
    close("rack")
    if is_relay_killed {
      kill()
      start([])
    }

    expect send("bo", "visit wiki\n") == ""
    dial_in("rack", "has wiki 2\ncapacity 4\n")
    expect send("rack", "ready wiki 9000\n") == ""
    expect receive("bo") == "ok\n"
  })
}

test "visitors are told when their demo fails to start" with scenarios {
  with_relay(() => {
    dial_in("rack", "capacity 4\n")
    expect send("ann", "visit wiki\n") == ""
    expect send("rack", "stopped wiki\n") == "start wiki 2\n"
    expect send_last("ann", "") == "error start-failed\n"
    expect send_last("bo", "visit wiki\n") == "error start-failed\n"

    stay_quiet("rack", 1m)
    expect send("cy", "visit wiki\n") == ""
    expect receive("rack") == "start wiki 2\n"
  })
}

// A scene begins just after 09:00 on 2027-03-01.
test "staff book, list and cancel appointments" with scenarios {
  with_relay(() => {
    sign_in_staff("sam")
    expect ask("book crm 2027-03-01T12:00:00.0005+01:00 30") == "ok\n"
    expect ask("book db 2027-03-01T12:00:00Z 30") == "error unknown-demo\n"
    expect ask("book crm 2027-03-01T08:00:00Z 30") == "error already-over\n"
    expect ask("bookings") == "booking crm 2027-03-01T11:00:00.000Z 30 sam\nok\n"
    expect ask("cancel crm 2027-03-01T11:00:00.000Z") == "ok\n"
    expect ask("cancel crm 2027-03-01T11:00:00Z") == "error unknown-booking\n"
    expect send_last("sam", "book crm 2027-03-01T12:00:00Z 0\n") == "error bad-line\n"
  })
}

test "a token only works for its own role" with scenarios {
  line = each("staff {token("rack")}\nbookings\n", "host {token("sam")}\ncapacity 4\n")
  with_relay(() => {
    connect_to("caller", 7001)
    expect send_last("caller", line) == "error denied\n"
  })
}

test "whatever fails, bookings that were confirmed are kept" with scenarios {
  with_relay(() => {
    demos = ["crm", "wiki"]
    for demo in demos { sign_in_staff(demo) }
    replies =
      simulate(() => tasks.map(demos, demo => send(demo, "book {demo} 2030-01-01T10:00:00Z 30\n")))

    power_loss()
    start([])
    sign_in_staff("sam")
    listed = send("sam", "bookings\n")
    for i, demo in demos {
      expect replies[i] != "ok\n" or listed.contains("booking {demo} ")
    }
  })
}

test "a booked demo is awake before its appointment, even if the relay was killed" with scenarios {
  with_relay(() => {
    sign_in_staff("sam")
    expect ask("book crm 2027-03-01T09:10:00Z 30") == "ok\n"
    kill()
    start([])

    listen_at("crm", 9000)
    dial_in("rack", "capacity 4\n")
    stay_quiet("rack", 220s)
    wait(15s)
    expect receive("rack") == "start db 1\n"
    expect send("rack", "ready db 5432\n") == "start crm 2\n"
    expect send("rack", "ready crm 9000\n") == ""
    expect send("ann", "visit crm\n") == "ok\n"
  })
}

test "staff can see what runs, and who is visiting or waiting" with scenarios {
  with_relay(() => {
    sign_in_staff("sam")
    expect ask("status") == "host rack awaited 0/0\nok\n"

    listen_at("wiki", 9000)
    dial_in("rack", "has wiki 2 9000\ncapacity 5\n")
    expect send("ann", "visit wiki\n") == "ok\n"
    expect send("bo", "visit crm\n") == ""
    expect ask("status").lines() == [
      "host rack online 3/5",
      "run rack wiki ready 1",
      "run rack db starting 0",
      "waiting crm 1",
      "ok",
    ]
  })
}

// Crowds

// The pace that README.md promises.
const turn_time = 10ms

// How long the relay may take to hear an agent in a scene.
const transit_time = 1ms

// The simulation adds no delays here, so that turns can be timed exactly.
fn with_timed_relay(scene: fn()) {
  sim.set_max_delay(0ms)
  with_relay(scene)
}

fn hear(socket: net.Conn, expected: Str) {
  var heard = List<u8>()
  tasks.limit_waits(1s, () => {
    while heard.size < expected.size and socket.next() is some(chunk) { heard.extend(chunk) }
  })

  expect heard.utf8_lossy() == expected
}

// Like `dial_in`, on a bare socket. It doesn't wait for the answer, since hearing takes time.
fn connect_agent(inventory: Str) -> net.Conn {
  agent = net.connect("127.0.0.1", 7001)
  agent.add("host {token("rack")}\n{inventory}")
  agent
}

// A scene's network passes on no reset once its sender has finished, so test/run.stet tries that.
type Ending = stays_silent | finishes_sending | resets
data Habits { overflows_buffer: Bool = false, ending: Ending = :stays_silent }

type Caller { socket: net.Conn, early: Text, has_reset: Bool }

fn Caller.new(demo: Str, number: Int, habits: Habits = Habits {}) -> Caller {
  early = "{number},".repeat(if habits.overflows_buffer { 70_000 / "{number},".size } else { 1 })
  socket = call_from_laptop(demo, early, 1ms)
  match habits.ending {
    :stays_silent => {}
    :finishes_sending => Net.shutdown(socket)
    :resets => net.reset(socket)
  }

  Caller { socket, early, has_reset: habits.ending is :resets }
}

fn call_in_order(demo: Str, size: Size) -> List<Caller> {
  List.filled_by(size, i => Caller(demo, i + 1))
}

fn Caller.expect_spliced_to(self, demo: net.Conn) {
  hear(demo, @early)
  hear(@socket, "ok\n")
}

// These callers have to reach the demo in order and a turn apart, the first at once. One who has
// reset may cost a turn. Returns the demo's ends of their connections.
fn expect_turns(listener: net.Conn, callers: [Caller]) -> List<net.Conn> {
  var sockets = List<net.Conn>(), earliest = Clock.monotonic(), spare = transit_time
  for caller in callers {
    if caller.has_reset {
      spare += turn_time
      continue
    }

    demo = accept(listener)
    expect 0s <= Clock.monotonic() - earliest <= spare
    earliest = Clock.monotonic() + turn_time
    spare = 0s
    caller.expect_spliced_to(demo)
    sockets.push(demo)
  }

  sockets
}

// What keeps crm from being open.
type Outage = demo_died | service_died | agent_dropped | no_room

const crm_inventory = "has db 1 5432\nhas crm 2 9000\ncapacity 3\n"

fn Outage.begin(self, agent: net.Conn) {
  match self {
    :demo_died => agent.add("stopped crm\n")
    :service_died => agent.add("stopped db\n")
    :agent_dropped | :no_room => net.reset(agent)
  }

  wait(100ms)
}

// However many wait, this takes at most one start.
fn Outage.end(self, edit agent: net.Conn) {
  match self {
    :demo_died => {
      hear(agent, "start crm 2\n")
      agent.add("ready crm 9000\n")
    }
    :service_died => {
      hear(agent, "start db 1\n")
      agent.add("ready db 5432\n")
    }
    :agent_dropped => agent = connect_agent(crm_inventory)
    :no_room => {
      agent = connect_agent("has db 1 5432\nhas wiki 2 9001\ncapacity 3\n")
      hear(agent, "ok\nstop wiki\n")
      agent.add("stopped wiki\n")
      hear(agent, "start crm 2\n")
      agent.add("ready crm 9000\n")
    }
  }
}

type Few = Int where 1 <= it <= 5

// Some visitors call during an outage, and a few get their turns before the next one.
data Round { outage: Outage, callers: [Habits?; 4], turns: Few }

test "held visitors take turns in order, whatever held them and whatever the others do" (
  rounds: [Round; 3],
) with scenarios {
  with_timed_relay(() => {
    listener = net.listen("127.0.0.1", 9000)
    var agent = connect_agent(crm_inventory)
    hear(agent, "ok\n")

    // An outage begins before its visitors call, and an idle demo would go with its service.
    regular = Caller("crm", -1)
    visit = accept(listener)
    regular.expect_spliced_to(visit)

    var callers = List<Caller>(), served = 0
    for i, round in rounds {
      round.outage.begin(agent)
      for habits in round.callers.filter_map(drawn => drawn) + [Habits {}] {
        callers.push(Caller("crm", callers.size, habits))
      }

      // A round ends on a visitor's turn, and the last one goes on until all have had theirs.
      var end = if i == rounds.size - 1 {
        callers.size
      } else {
        min(served + round.turns, callers.size)
      }

      while callers[end - 1].has_reset { end += 1 }
      round.outage.end(edit agent)
      _ = expect_turns(listener, callers[served..end])
      served = end
      if round.outage is :agent_dropped { hear(agent, "ok\n") }
    }
  })
}

// Gathers a crowd for wiki, which is then starting on the only host.
fn with_crowd(size: Size, scene: fn(net.Conn, net.Conn, [Caller])) {
  with_timed_relay(() => {
    listener = net.listen("127.0.0.1", 9000)
    agent = connect_agent("has db 1 5432\ncapacity 5\n")
    crowd = call_in_order("wiki", size)
    hear(agent, "ok\nstart wiki 2\n")
    scene(agent, listener, crowd)
    expect_no_order(agent)
  })
}

fn expect_no_order(agent: net.Conn) {
  agent.add("ping\n")
  hear(agent, "pong\n")
}

test "a silent visitor and one who has reset hold up nobody" with scenarios {
  with_crowd(20, (agent, listener, crowd) => {
    net.reset(crowd[2].socket)
    agent.add("ready wiki 9000\n")
    first_visits = expect_turns(listener, crowd[..2])
    wait(turn_time - transit_time)
    other_visits = expect_turns(listener, crowd[3..])
    expect first_visits.size + other_visits.size == 19
  })
}

test "a demo isn't put away between turns, though all who went before have left" with scenarios {
  with_timed_relay(() => {
    listener = net.listen("127.0.0.1", 9000)
    agent = connect_agent("capacity 4\n")
    crowd = call_in_order("wiki", 200)
    rival = Caller("erp", 0)
    hear(agent, "ok\nstart wiki 2\n")
    agent.add("ready wiki 9000\n")
    for caller in crowd {
      demo = accept(listener)
      caller.expect_spliced_to(demo)
      expect_no_order(agent)
      Net.shutdown(demo)
      Net.shutdown(caller.socket)
    }

    hear(agent, "stop wiki\n")
    expect_no_order(agent)
    agent.add("stopped wiki\n")
    hear(agent, "start erp 4\n")
    agent.add("ready erp 9000\n")
    rival.expect_spliced_to(accept(listener))
  })
}

test "a crowd delays neither another demo's visitor nor a new one of its own" with scenarios {
  with_crowd(1000, (agent, listener, crowd) => {
    crm_listener = net.listen("127.0.0.1", 9001)
    other = Caller("crm", 0)
    hear(agent, "start crm 2\n")

    opened = Clock.monotonic()
    agent.add("ready wiki 9000\nready crm 9001\n")
    other.expect_spliced_to(accept(crm_listener))
    crowd[0].expect_spliced_to(accept(listener))
    Caller("wiki", 0).expect_spliced_to(accept(listener))
    expect Clock.monotonic() - opened < turn_time

    // Nor have they used up a turn.
    _ = accept(listener)
    expect Clock.monotonic() - opened <= transit_time + turn_time
  })
}

test "if a demo dies midway, the rest of its crowd go on at its new port" with scenarios {
  with_crowd(300, (agent, listener, crowd) => {
    agent.add("ready wiki 9000\n")
    _ = expect_turns(listener, crowd[..10])
    agent.add("stopped wiki\n")
    hear(agent, "start wiki 2\n")
    wait(2s)

    new_listener = net.listen("127.0.0.1", 9001)
    agent.add("ready wiki 9001\n")
    _ = expect_turns(new_listener, crowd[10..])
  })
}

test "visitors who call at once, as their demo opens, are each put through once" with scenarios {
  with_relay(() => {
    for i in 0..4 { listen_at("wiki-{i}", 9000) }
    dial_in("rack", "capacity 4\n")
    expect send("ann", "visit wiki\n3") == ""
    expect receive("rack") == "start wiki 2\n"
    _ = simulate(
      only: [],
      () => tasks.all(
        () => tasks.map_index(3, i => send("visitor-{i}", "visit wiki\n{i}")),
        () => send("rack", "ready wiki 9000\n"),
      ),
    )
    expect tasks.map_index(4, i => receive("wiki-{i}")).sorted() == ["0", "1", "2", "3"]
  })
}

test "the rest of a crowd are all told if their demo dies midway and fails to start"
    with scenarios {
  with_crowd(20, (agent, listener, crowd) => {
    agent.add("ready wiki 9000\n")
    _ = expect_turns(listener, crowd[..3])
    agent.add("stopped wiki\n")
    hear(agent, "start wiki 2\n")
    agent.add("stopped wiki\n")
    wait(turn_time)
    for caller in crowd[3..] { expect Net.peek(caller.socket) is :has_input }
    for caller in crowd[3..] { hear(caller.socket, "error start-failed\n") }
  })
}

test "dials that hang don't hold up the turns behind them" with scenarios {
  Setup { are_hosts_remote: true }.run(() => {
    _listener = listen_on("rack", 9000)
    agent = connect_agent("capacity 4\n")
    crowd = call_in_order("wiki", 100)
    hear(agent, "ok\nstart wiki 2\n")
    partition([host("rack")])
    agent.add("ready wiki 9000\n")

    wait(9s)
    expect Net.peek(crowd[0].socket) is :quiet
    wait(3s)
    for caller in crowd { expect Net.peek(caller.socket) is :has_input }
    for caller in crowd { hear(caller.socket, "error unreachable\n") }
  })
}

test "visitors who wait for a turn count as waiting, and are told of a shutdown" with scenarios {
  with_timed_relay(() => {
    listener = net.listen("127.0.0.1", 9000)
    staff = net.connect("127.0.0.1", 7001)
    crowd = call_in_order("wiki", 20)
    _agent = connect_agent("has wiki 2 9000\ncapacity 4\n")
    _visits = expect_turns(listener, crowd[..3])
    staff.add("staff {token("sam")}\nstatus\n")
    hear(staff, "ok\nhost rack online 2/4\nrun rack wiki ready 3\nwaiting wiki 17\nok\n")

    send_sigterm()
    for caller in crowd[3..] { hear(caller.socket, "error shutting-down\n") }
  })
}

test "a visitor can time out while they wait for a turn, and the next one gets it" with scenarios {
  with_timed_relay(() => {
    listener = net.listen("127.0.0.1", 9000)
    deadline = Clock.monotonic() + 10m
    early = call_in_order("wiki", 2)
    wait(1m)
    late = Caller("wiki", 3)
    wait(deadline - 2ms - Clock.monotonic())

    _agent = connect_agent("has wiki 2 9000\ncapacity 4\n")
    early[0].expect_spliced_to(accept(listener))
    hear(early[1].socket, "error timed-out\n")
    late.expect_spliced_to(accept(listener))
    expect Clock.monotonic() <= deadline + turn_time
  })
}

test "visits to an open demo take no turns" with scenarios {
  with_timed_relay(() => {
    listener = net.listen("127.0.0.1", 9000)
    agent = connect_agent("has wiki 2 9000\ncapacity 4\n")
    hear(agent, "ok\n")
    for _ in 0..1000 {
      called = Clock.monotonic()
      _visitor = call_from_laptop("wiki", pause: 0s)
      _ = accept(listener)
      expect Clock.monotonic() - called <= transit_time
    }
  })
}

// Reservations

fn tomorrow(clock: Str) -> Text { "2027-03-02T{clock}.000Z" }

fn ask(line: Str) -> Text { send("sam", "{line}\n") }

fn expect_reserved(request: Str, name: Str) {
  expect ask("reserve {request}") == "reserved {name}\nok\n"
}

// The lines of `bookings`, without their first word and their time.
fn listing() -> List<Text> {
  answer = ask("bookings")
  lines = (answer.strip_suffix("ok\n") else panic("the list didn't end")).lines()
  lines.map(line => {
    words = line.words().list()
    "{words[1]} {words[3..].join(" ")}"
  })
}

test "a reservation takes the smallest host with room, and a booking needs none" with scenarios {
  with_showroom(["big", "small"], () => {
    two = tomorrow("14:00:00")
    for demo in ["crm", "shop"] { expect_reserved("{demo} {two} 60", "small") }
    expect_reserved("wiki {two} 60", "big")
    expect ask("reserve erp {two} 60 attic") == "error unknown-host\n"
    expect ask("reserve suite {two} 60") == "error no-room\n"
    expect ask("book suite {two} 60") == "ok\n" and listing().has("suite 60 sam")

    expect ask("cancel wiki {two}") == "ok\n"
    expect_reserved("suite {two} 60", "big")
    expect ask("book suite {two} 30") == "error reserved\n"
    expect listing()
      == ["crm 60 sam reserved small", "shop 60 sam reserved small", "suite 60 sam reserved big"]
  })
}

test "a host has to have room at each moment of a span, and not for all at once" with scenarios {
  with_showroom(["big", "small"], () => {
    expect_reserved("erp {tomorrow("14:00:00")} 60 small", "small")
    expect ask("reserve wiki {tomorrow("15:05:09")} 30 small") == "error no-room\n"
    expect_reserved("wiki {tomorrow("15:05:10")} 30 small", "small")
    expect ask("reserve erp {tomorrow("14:00:00")} 61 small") == "error no-room\n"
    expect listing() == ["erp 60 sam reserved small", "wiki 30 sam reserved small"]

    expect_reserved("erp {tomorrow("14:30:00")} 30 small", "small")
    expect_reserved("wiki {tomorrow("10:00:00")} 30 small", "small")
    expect_reserved("crm {tomorrow("11:00:00")} 30 small", "small")
    expect_reserved("shop {tomorrow("10:00:00")} 120 small", "small")
    expect ask("reserve erp {tomorrow("14:45:00")} 10 big") == "error no-room\n"
  })
}

test "reserving refuses what booking does, and a host that isn't online" with scenarios {
  with_showroom(["big", "small"], () => {
    close("small")
    two = tomorrow("14:00:00")
    expect ask("reserve db {two} 60") == "error unknown-demo\n"
    expect ask("reserve erp 2027-03-01T08:00:00Z 30 attic") == "error already-over\n"
    expect ask("reserve erp {two} 60 small") == "error no-room\n"
    expect_reserved("erp {two} 60", "big")
    dial_in("small", "capacity 4\n")
    expect_reserved("erp {two} 90", "big")
    expect_reserved("erp 9999-12-31T23:59:59Z 1440", "small")
    expect send_last("sam", "reserve erp {two} {each("0", "60 big small")}\n") == "error bad-line\n"
  })
}

test "whatever fails, staff who race for a room aren't both promised it, and it's kept"
    with scenarios {
  with_showroom(["small"], () => {
    demos = ["erp", "wiki"]
    for demo in demos { sign_in_staff(demo) }
    replies = simulate(
      () => tasks.map(demos, demo => send(demo, "reserve {demo} 2030-01-01T10:00:00Z 30\n"))
    )

    power_loss()
    start([])
    sign_in_staff("sam")
    listed = listing()
    expect listed.size <= 1
    for i, demo in demos {
      if replies[i].starts_with("reserved") { expect listed == ["{demo} 30 sam at-risk small"] }
    }
  })
}

const a_minute_ago = "2027-03-01T08:59:00Z"

// The visitor's connection is named "guest", and the demo's end has the demo's name.
fn begin_visit(demo: Str) {
  listen_at(demo, 9000)
  expect send("guest", "visit {demo}\nhello") == "ok\n" and receive(demo) == "hello"
}

fn end_visit(demo: Str) {
  for name in ["guest", demo] { close(name) }
}

test "a walk-in doesn't get a reserved demo's room until the reservation ends" with scenarios {
  is_canceled = each(true, false)
  with_showroom(["small"], () => {
    expect_reserved("erp {a_minute_ago} 30", "small")
    expect receive("small") == "start erp 4\n" and send("small", "ready erp 9000\n") == ""
    begin_visit("erp")
    end_visit("erp")
    expect send("ann", "visit wiki\n") == "" and receive("small") == ""
    expect ask("status").contains("run small erp ready 0\nwaiting wiki 1\n")
    expect send("small", "stopped erp\n") == "start erp 4\n"
    expect send("small", "ready erp 9000\n") == ""

    if is_canceled { expect ask("cancel erp {a_minute_ago}") == "ok\n" } else { move_clock(29m) }

    wait(1s)
    expect receive("small") == "stop erp\n"
    expect send("small", "stopped erp\n") == "start wiki 2\n"
  })
}

test "a reserved demo that's idle elsewhere is stopped, and then started on its host"
    with scenarios {
  with_showroom(["big", "small"], () => {
    redial("big", "has wiki 2 9000\ncapacity 8\n")
    expect_reserved("wiki 2027-03-01T09:04:00Z 30", "small")
    expect receive("big") == "stop wiki\n" and receive("small") == ""
    expect send("big", "stopped wiki\n") == "" and receive("small") == "start wiki 2\n"
  })
}

test "a meeting that's under way stays where it is, and keeps its own room too" with scenarios {
  with_showroom(["big", "small"], () => {
    redial("big", "has wiki 2 9000\ncapacity 8\n")
    expect_reserved("wiki {a_minute_ago} 30", "small")
    expect send("ann", "visit suite\n") == "" and receive("big") == "" and receive("small") == ""
    expect send("bo", "visit erp\n") == ""
    expect receive("big") == "start erp 4\n" and receive("small") == ""
  })
}

test "a reserved demo that fails to start is warmed elsewhere, and keeps its host" with scenarios {
  with_showroom(["big", "small"], () => {
    expect_reserved("erp {a_minute_ago} 30", "small")
    expect receive("small") == "start erp 4\n" and send("small", "stopped erp\n") == ""
    expect receive("big") == "start erp 4\n" and send("big", "ready erp 9000\n") == ""
    expect listing() == ["erp 30 sam reserved small"]
    expect send("ann", "visit suite\n") == "" and receive("big") == ""
    begin_visit("erp")
    expect ask("status").contains("run big erp ready 1\n")
  })
}

test "a reservation waits for a visit to end, and is at risk until then" with scenarios {
  with_showroom(["small"], () => {
    expect ask("book wiki {a_minute_ago} 30") == "ok\n"
    expect receive("small") == "start wiki 2\n" and send("small", "ready wiki 9000\n") == ""
    begin_visit("wiki")
    expect_reserved("erp {a_minute_ago} 30", "small")
    expect listing() == ["erp 30 sam at-risk small", "wiki 30 sam"]
    expect send("ann", "visit shop\n") == "" and receive("small") == ""

    end_visit("wiki")
    expect receive("small") == "stop wiki\n" and send("small", "stopped wiki\n") == "start erp 4\n"
    expect listing() == ["erp 30 sam reserved small", "wiki 30 sam"]
    expect ask("status").contains("waiting shop 1\n")
  })
}

test "a reservation outlasts the relay, and is at risk while its host is away or too small"
    with scenarios {
  with_showroom(["big", "small"], () => {
    request = "erp {tomorrow("14:00:00")} 60"
    expect_reserved("{request} small", "small")
    kill()
    start([])
    sign_in_staff("sam")
    expect listing() == ["erp 60 sam at-risk small"]
    dial_in("small", "capacity 4\n")
    expect listing() == ["erp 60 sam reserved small"]

    hang_up("small")
    expect listing() == ["erp 60 sam at-risk small"]
    dial_in("small", "capacity 3\n")
    expect listing() == ["erp 60 sam at-risk small"]
    dial_in("big", "capacity 8\n")
    expect_reserved(request, "big")
    expect listing() == ["erp 60 sam reserved big"]
  })
}

// Restarts

const db_and_crm = "has db 1 5432\nhas crm 2 9000\n"

test "a demo is restarted once however many ask, and its service is left running" with scenarios {
  with_showroom(["small"], () => {
    redial("small", "{db_and_crm}has shop 1 9001\ncapacity 4\n")
    sign_in_staff("kim")
    expect ask("restart crm") == "ok\n" and receive("small") == "stop crm\n"
    expect send("kim", "restart crm\n") == "ok\n"
    expect send("small", "stopped crm\n") == "start crm 2\n"
    expect send("kim", "restart crm\n") == "ok\n"
    expect send("small", "ready crm 9000\n") == ""

    status = ask("status")
    expect status.contains("host small online 4/4\n") and status.contains("run small crm ready 0\n")
    expect ask("restart crm") == "ok\n" and receive("small") == "stop crm\n"
  })
}

test "whoever calls a hung demo after its restart is held for the new run" with scenarios {
  with_showroom(["small"], () => {
    unharmed: List<Text> = ["erp 30 sam reserved small"]
    redial("small", "has erp 4 9000\ncapacity 4\n")
    expect_reserved("erp {Clock.now() + 2m} 30", "small")
    expect send_last("ann", "visit erp\n") == "error unreachable\n"
    close("ann")

    expect listing() == unharmed and ask("restart erp") == "ok\n"
    expect send("bo", "visit erp\nhello") == "" and ask("status").contains("waiting erp 1\n")
    expect receive("small") == "stop erp\n" and listing() == unharmed
    expect send("small", "stopped erp\n") == "start erp 4\n" and listing() == unharmed
    listen_at("erp", 9001)
    expect send("small", "ready erp 9001\n") == "" and listing() == unharmed
    expect receive("bo") == "ok\n" and receive("erp") == "hello"
  })
}

test "a walk-in only gets a restarted demo's room once that's ready" with scenarios {
  with_showroom(["small"], () => {
    redial("small", "{db_and_crm}capacity 4\n")
    expect ask("restart crm") == "ok\n" and receive("small") == "stop crm\n"
    expect send("ann", "visit erp\n") == ""
    expect send("small", "stopped crm\n") == "start crm 2\n"
    status = ask("status")
    expect status.contains("waiting erp 1\n") and not status.contains("waiting crm")

    expect send("small", "ready crm 9000\n") == "stop crm\n"
    expect send("small", "stopped crm\n") == "stop db\n"
    expect send("small", "stopped db\n") == "start erp 4\n"
  })
}

test "only staff can restart, and only a demo that's awake" with scenarios {
  with_showroom(["small"], () => {
    redial("small", "has wiki 2 9000\ncapacity 4\n")
    for name in ["db", "nope"] { expect ask("restart {name}") == "error unknown-demo\n" }
    expect ask("restart erp") == "error asleep\n" and receive("small") == ""
    expect send("ann", "visit erp\n") == "" and receive("small") == "stop wiki\n"
    expect ask("restart wiki") == "error asleep\n"
    expect send("small", "stopped wiki\n") == "start erp 4\n"

    expect send_last("sam", each("restart\n", "restart wiki now\n")) == "error bad-line\n"
    expect send_last("bo", "restart wiki\n") == "error bad-line\n"
  })
}

test "a restart is over once each host with room has failed to start the demo" with scenarios {
  with_showroom(["big", "small"], () => {
    redial("small", "has wiki 2 9000\ncapacity 4\n")
    expect ask("restart wiki") == "ok\n" and receive("small") == "stop wiki\n"
    expect send("small", "stopped wiki\n") == "start wiki 2\n"
    expect send("small", "stopped wiki\n") == "" and receive("big") == "start wiki 2\n"
    expect send("big", "stopped wiki\n") == ""
    expect orders_until(["big", "small"], Clock.monotonic() + 2m).is_empty()
    expect ask("restart wiki") == "error asleep\n"
  })
}

test "a restart needs its host's agent, and is forgotten if that hangs up" with scenarios {
  with_showroom(["small"], () => {
    redial("small", "has wiki 2 9000\ncapacity 4\n")
    hang_up("small")
    expect ask("restart wiki") == "error not-now\n"
    dial_in("small", "has wiki 2 9000\ncapacity 4\n")
    expect ask("restart wiki") == "ok\n" and receive("small") == "stop wiki\n"
    redial("small", "capacity 4\n")
    expect receive("small") == ""
  })
}

test "a restart is forgotten if the relay stops" with scenarios {
  with_showroom(["small"], () => {
    redial("small", "has wiki 2 9000\ncapacity 4\n")
    expect ask("restart wiki") == "ok\n" and receive("small") == "stop wiki\n"
    kill()
    start([])
    sign_in_staff("sam")
    expect ask("restart wiki") == "error not-now\n"
    dial_in("small", "capacity 4\n")
    expect receive("small") == "" and ask("restart wiki") == "error asleep\n"
  })
}

test "a restart ends nobody's visit, and isn't saved up until they leave" with scenarios {
  with_showroom(["small"], () => {
    redial("small", "has wiki 2 9000\ncapacity 4\n")
    begin_visit("wiki")
    expect ask("restart wiki") == "error not-now\n"
    expect send("guest", "more") == "" and receive("wiki") == "more"
    end_visit("wiki")
    expect receive("small") == ""
    expect ask("restart wiki") == "ok\n" and receive("small") == "stop wiki\n"
  })
}

test "a visitor who races with two restarts gets the old run untouched, or else the new one"
    with scenarios {
  lines = [("sam", "restart wiki\n"), ("kim", "restart wiki\n"), ("ann", "visit wiki\nhello")]
  first = each(0..3)
  with_showroom(["small"], () => {
    redial("small", "has wiki 2 9000\ncapacity 4\n")
    sign_in_staff("kim")
    listen_at("old", 9000)
    listen_at("new", 9001)
    replies = simulate(only: [], () => tasks.map_index(3, i => {
      (name, line) = lines[(first + i) % 3]
      send(name, line)
    }))

    outcome = replies.sorted().join("") + receive("small")
    if outcome == "ok\nok\nstop wiki\n" {
      expect send("small", "stopped wiki\n") == "start wiki 2\n"
      expect send("small", "ready wiki 9001\n") == "" and receive("new") == "hello"
    } else {
      expect outcome == "error not-now\nerror not-now\nok\n" and receive("old") == "hello"
    }
  })
}

// Keeping room

const slow_service: List<Environment> = [
  samples.service("db", 2, 1m),
  samples.demo("crm", 2, ["db"], 1m),
  samples.demo("wiki", 2, [], 10s),
]

fn book_in(demo: Str, time_left: Duration) {
  expect ask("book {demo} {Clock.now() + time_left} 30") == "ok\n"
  wait(1s)
}

test "a booked demo keeps its room while its service starts" with scenarios {
  is_called = each(true, false)
  with_hosts(slow_service, [("big", 4), ("small", 3)], () => {
    book_in("crm", 7m)
    expect receive("big") == "start db 2\n"
    if is_called { expect send("ann", "visit wiki\n") == "" } else { book_in("wiki", 5m) }
    expect receive("big") == "" and receive("small") == "start wiki 2\n"
    expect send("big", "ready db 5432\n") == "start crm 2\n" and receive("small") == ""
  })
}

test "a visitor with nowhere else to go displaces a booking whose service is starting"
    with scenarios {
  with_hosts(slow_service, [("big", 4)], () => {
    book_in("crm", 7m)
    expect receive("big") == "start db 2\n"
    expect send("ann", "visit wiki\n") == "" and receive("big") == "start wiki 2\n"
  })
}

const small_demos: List<Environment> = [
  samples.service("db", 1),
  samples.demo("crm", 2, ["db"], 1m),
  samples.demo("blog", 1, [], 10s),
  samples.demo("wiki", 1, [], 10s),
  samples.demo("chat", 1, [], 1m),
]

// A visitor joins crm, whose service then dies and fails to restart. Returns when that was.
fn lose_visited_service() -> MonotonicTime {
  begin_visit("crm")
  expect send("small", "stopped db\n") == "start db 1\n"
  failed_at = Clock.monotonic()
  expect send("small", "stopped db\n") == ""
  failed_at
}

fn expect_service_retried(failed_at: MonotonicTime) {
  expect orders_until(["small"], failed_at + 59s).is_empty()
  expect orders_until(["small"], failed_at + 62s) == ["small start db 1"]
  expect send("small", "ready db 5432\n") == ""
}

test "a caller waits for their own stop, and doesn't borrow a lost service's room" with scenarios {
  with_hosts(small_demos, [("small", 4)], () => {
    redial("small", "{db_and_crm}has blog 1 9001\ncapacity 4\n")
    failed_at = lose_visited_service()
    expect send("ann", "visit wiki\n") == "" and receive("small") == "stop blog\n"
    expect_service_retried(failed_at)
    expect send("small", "stopped blog\n") == "start wiki 1\n"
  })
}

test "a restart isn't lost to a caller whose stop is slow" with scenarios {
  with_hosts(small_demos, [("small", 5)], () => {
    redial("small", "{db_and_crm}has blog 1 9001\nhas chat 1 9002\ncapacity 5\n")
    failed_at = lose_visited_service()
    expect ask("restart chat") == "ok\n" and receive("small") == "stop chat\n"
    called = Clock.monotonic()
    expect send("ann", "visit wiki\n") == "" and receive("small") == "stop blog\n"
    expect_service_retried(failed_at)

    expect orders_until(["small"], called + 65s).is_empty()
    expect send("small", "stopped chat\n") == "start chat 1\n"
    expect orders_until(["small"], called + 130s).is_empty()
    expect send("small", "stopped blog\n") == "start wiki 1\n"
  })
}

test "a later caller doesn't borrow the room of one who waits for a service" with scenarios {
  with_hosts(small_demos, [("small", 4)], () => {
    redial("small", "has blog 1 9002\ncapacity 4\n")
    listen_at("crm", 9000)
    listen_at("wiki", 9001)
    expect send("ann", "visit crm\n") == "" and receive("small") == "start db 1\n"
    expect send("bo", "visit wiki\n") == "" and receive("small") == "stop blog\n"
    expect send("small", "ready db 5432\n") == "start crm 2\n"
    expect send("small", "stopped blog\n") == "start wiki 1\n"
    expect send("small", "ready crm 9000\nready wiki 9001\n") == ""
    expect receive("ann") == "ok\n" and receive("bo") == "ok\n"
  })
}

// Failed starts

const both: List<Text> = ["big", "small"]

test "a reserved demo that's ready elsewhere isn't sent back to the host that failed it"
    with scenarios {
  with_showroom(both, () => {
    began = Clock.monotonic()
    expect_reserved("erp {Clock.now() + 200s} 30 small", "small")
    expect orders_until(both, began + 1m) == ["small start erp 4"]
    expect send("small", "stopped erp\n") == ""
    expect orders_until(both, began + 2m) == ["big start erp 4"]
    expect send("big", "ready erp 9000\n") == ""
    for time in [160s, 200s] {
      expect listing() == ["erp 30 sam reserved small"]
      expect orders_until(both, began + time).is_empty()
    }

    begin_visit("erp")
    expect listing() == ["erp 30 sam reserved small"]
    end_visit("erp")
    wait(1s)
    expect send("big", "stopped erp\n") == "" and receive("small") == "start erp 4\n"
  })
}

test "with no failure, a reserved demo that's awake elsewhere moves to its host" with scenarios {
  with_showroom(both, () => {
    redial("big", "has erp 4 9000\ncapacity 8\n")
    expect_reserved("erp {Clock.now() + 200s} 30 small", "small")
    expect receive("big") == "stop erp\n"
    expect send("big", "stopped erp\n") == "" and receive("small") == "start erp 4\n"
  })
}

type Span = same | renewed | overlapping | added_later | after_the_failure

test "a failure keeps a demo from moving during the spans that it fell in, and no others"
    with scenarios {
  span = each(Span.all)
  with_showroom(both, () => {
    (first, second) = (Clock.now() + 300s, Clock.now() + 330s)
    if span is :after_the_failure {
      expect ask("book erp {first} 30") == "ok\n"
    } else {
      expect_reserved("erp {first} 30 small", "small")
    }

    if span is :overlapping { expect_reserved("erp {second} 30 small", "small") }
    expect receive("small") == "start erp 4\n" and send("small", "stopped erp\n") == ""
    expect receive("big") == "start erp 4\n" and send("big", "ready erp 9000\n") == ""

    if span is :renewed | :after_the_failure { expect_reserved("erp {first} 40 small", "small") }
    if span is :added_later { expect_reserved("erp {second} 30 small", "small") }
    if span is :overlapping | :added_later { expect ask("cancel erp {first}") == "ok\n" }
    moves = span is :added_later | :after_the_failure
    orders = orders_until(both, Clock.monotonic() + 2m)
    expect orders.join(", ") == if moves { "big stop erp" } else { "" }
  })
}

type Wish = booked | reserved | called

test "after a hung start, the next host is tried however slow the stop" with scenarios {
  wish = each(Wish.all)
  quick_wiki = showroom.filter(one => one.name != "wiki") + [samples.demo("wiki", 2, [], 1s)]
  with_hosts(quick_wiki, [("big", 8), ("small", 4)], () => {
    listen_at("wiki", 9000)
    began = Clock.monotonic()
    match wish {
      :booked => book_in("wiki", 5m)
      :reserved => expect_reserved("wiki {Clock.now() + 5m} 30 small", "small")
      :called => expect send("ann", "visit wiki\n") == ""
    }

    expect orders_until(both, began + 122s) == ["small start wiki 2"]
    expect orders_until(both, began + 126s) == ["small stop wiki"]
    expect orders_until(both, began + 254s).is_empty()
    expect send("small", "stopped wiki\n") == "" and receive("big") == "start wiki 2\n"
    expect send("big", "ready wiki 9000\n") == ""
    if wish is :called { expect receive("ann") == "ok\n" }
    expect orders_until(both, began + 6m).is_empty()
  })
}

test "an agent that dials in again doesn't earn a failed host a second try" with scenarios {
  with_hosts(showroom, [("a", 4), ("b", 5), ("c", 6)], () => {
    expect send("ann", "visit erp\n") == "" and receive("a") == "start erp 4\n"
    expect send("a", "stopped erp\n") == "" and receive("b") == "start erp 4\n"
    redial("b", "has erp 4\ncapacity 5\n")
    expect orders_until(["a", "b", "c"], Clock.monotonic() + 302s) == ["b stop erp"]
    expect send("b", "stopped erp\n") == ""
    expect receive("c") == "start erp 4\n" and receive("a") == ""
  })
}
