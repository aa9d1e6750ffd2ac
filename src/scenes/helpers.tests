// What all scenes share. A scene runs the real main on a simulated network, disk and clock.
import net
import tasks
import server/scenarios { close, connect_to, host, listen_at, wait, write_bytes }
import /src/catalog { Environment }
import /src/main
import /src/samples { showroom }

const office: List<Environment> = [
  samples.service("db", 1),
  samples.demo("crm", 2, ["db"], 1m),
  samples.demo("erp", 4, [], 30s),
  samples.demo("shop", 2, [], 20s),
  samples.demo("wiki", 2, [], 10s),
]

pub const wiki_and_erp: List<Environment> = showroom.filter(one => one.name is "wiki" | "erp")

pub fn token(owner: Str) -> Text { "{owner}-0123456789abcdef" }

// What a relay is started with. Its staff are sam and ann.
pub data Setup {
  listed: List<Environment> = office,
  hosts: List<Text> = ["rack"],
  are_hosts_remote: Bool = false,  // whether each is a machine of its own, with the host's name
  flags: Text = "",
}

fn entry_json(entry: Environment) -> Text {
  var fields = "\"size\": {entry.size}, \"start_seconds\": {entry.start_time.seconds()}"
  if not entry.services.is_empty() {
    names = entry.services.map(name => "\"{name}\"").join(", ")
    fields.add(", \"services\": [{names}]")
  }

  "\"{entry.name}\": \{{fields}}"
}

pub fn Setup.catalog_json(self) -> Text {
  hosts = @hosts.map(name => "\"{name}\": \"{if @are_hosts_remote { name } else { "127.0.0.1" }}\"")
  services = @listed.filter(entry => entry.kind is :service).map(entry_json)
  demos = @listed.filter(entry => entry.kind is :demo).map(entry_json)
  """
    \{
      "hosts": \{{hosts.join(", ")}},
      "services": \{{services.join(", ")}},
      "demos": \{{demos.join(", ")}}
    }
    """
}

fn tokens(owners: [Text]) -> Text { owners.map(name => "{name}:{token(name)}").join(",") }

pub fn Setup.command_line(self) -> Text {
  "HOST_TOKENS={tokens(@hosts)} STAFF_TOKENS={tokens(["sam", "ann"])} --data data "
    + "--catalog catalog.json --listen 0.0.0.0:8090 --control 127.0.0.1:7001 {@flags}"
}

pub fn Setup.run(self, scene: fn()) {
  command_line = @command_line()
  scenarios.run(
    main.main,
    settings: command_line.words().list(),
    files: [("catalog.json", @catalog_json())],
    scene,
  )
}

// The only host is rack, whose agent has yet to dial in.
pub fn with_relay(scene: fn()) { Setup {}.run(scene) }

// These are the only hosts, with their capacities. They're online and empty, and sam has signed in.
pub fn with_hosts(listed: [Environment], hosts: [(Text, Int)], flags: Str = "", scene: fn()) {
  Setup { listed, hosts: hosts.map(((name, _)) => name), flags }.run(() => {
    for (name, capacity) in hosts { dial_in(name, "capacity {capacity}\n") }
    sign_in_staff("sam")
    scene()
  })
}

pub fn with_showroom(hosts: [Text], scene: fn()) {
  with_hosts(showroom, hosts.map(name => (name, if name == "big" { 8 } else { 4 })), scene)
}

// Connections

// Sends text on the named connection, which stays open, and returns what arrives within a second.
pub fn send(connection: Str, text: Str) -> Text {
  write_bytes(connection, text, 1s).bytes().utf8_lossy()
}

// Like `send`, for text that makes the relay close the connection.
pub fn send_last(connection: Str, text: Str) -> Text {
  reply = write_bytes(connection, text, 1s)
  expect reply.is_closed()
  reply.bytes().utf8_lossy()
}

pub fn receive(connection: Str) -> Text { send(connection, "") }

// Agents

pub const db_and_crm = "has db 1 5432\nhas crm 2 9000\n"

// Connects the host's agent, on a connection that has the host's name.
pub fn dial_in(name: Str, inventory: Str, answer: Str = "ok\n") {
  connect_to(name, 7001)
  expect send(name, "host {token(name)}\n{inventory}") == answer
}

// The pause lets the relay notice.
pub fn hang_up(name: Str) {
  close(name)
  wait(100ms)
}

pub fn redial(name: Str, inventory: Str) {
  hang_up(name)
  dial_in(name, inventory)
}

// Lets time pass while these hosts' agents ping, and returns the orders that they get.
pub fn orders_until(hosts: [Text], deadline: MonotonicTime) -> List<Text> {
  var orders = List<Text>()
  while Clock.monotonic() < deadline {
    wait(min(10s, deadline - Clock.monotonic()))
    for name in hosts {
      heard = send(name, "ping\n")
      lines = heard.strip_suffix("pong\n") else panic("the ping wasn't answered")
      for line in lines.lines() { orders.push("{name} {line}") }
    }
  }

  orders
}

pub fn stay_quiet(name: Str, time: Duration) {
  expect orders_until([name], Clock.monotonic() + time).is_empty()
}

// Staff

pub fn sign_in_staff(connection: Str, person: Str = "sam") {
  connect_to(connection, 7001)
  expect send(connection, "staff {token(person)}\n") == "ok\n"
}

pub fn ask(line: Str) -> Text { send("sam", "{line}\n") }

pub fn expect_reserved(request: Str, name: Str) {
  expect ask("reserve {request}") == "reserved {name}\nok\n"
}

// The lines of `bookings`, without their first word and their time.
pub fn listing() -> List<Text> {
  answer = ask("bookings")
  lines = (answer.strip_suffix("ok\n") else panic("the list didn't end")).lines()
  lines.map(line => {
    words = line.words().list()
    "{words[1]} {words[3..].join(" ")}"
  })
}

pub fn book_in(demo: Str, time_left: Duration) {
  expect ask("book {demo} {Clock.now() + time_left} 30") == "ok\n"
  wait(1s)
}

// Visitors and demos

// The visitor's connection is named "guest", and the demo's end has the demo's name.
pub fn begin_visit(demo: Str) {
  listen_at(demo, 9000)
  expect send("guest", "visit {demo}\nhello") == "ok\n" and receive(demo) == "hello"
}

pub fn end_visit(demo: Str) {
  for name in ["guest", demo] { close(name) }
}

// Calls a demo from another machine, on a bare socket that a test can half-close or reset.
pub fn call_from_laptop(demo: Str, early: Str = "", pause: Duration = 1s) -> net.Conn {
  socket = host("laptop").run_function(() => net.connect("10.0.0.1", 8090) catch e {
    panic("can't reach the relay: {e}")
  })

  socket.add("visit {demo}\n{early}")
  wait(pause)
  socket
}

pub fn listen_on(machine: Str, port: net.Port) -> net.Conn {
  host(machine).run_function(() => net.listen("0.0.0.0", port) catch _ { panic("can't listen") })
}

pub fn accept(listener: net.Conn) -> net.Conn {
  :ok(socket) = tasks.limit_waits(1s, () => listener.next_client())
    else panic("no visitor was put through to this listener")
  socket
}
