// A host agent's connection, once it has signed in.
import net
import server/listener
import ./catalog { Units }
import ./fleet { Found, Report }
import ./host { Order }
import ./hub { Session }
import ./wire

pub fn serve(edit connection: listener.Connection, host: Str) {
  (capacity, found) =
    read_inventory(edit connection) else return wire.refuse(edit connection, :bad_line)
  session =
    hub.join(host, capacity, found) else return wire.refuse(edit connection, :already_online)
  Log.line("host {host} is online with capacity {capacity}")
  connection.send("ok\n")
  exchange(edit connection, session)
}

// Reads the `has` lines, and the `capacity` line that ends them.
fn read_inventory(edit connection: listener.Connection) -> (Units, List<Found>)? {
  var found = List<Found>()
  loop {
    line = wire.read_line(edit connection)
    words = line.words().list()
    if words is ["capacity", capacity] { return (try parse_units(capacity), found) }

    item = try parse_found(words)
    if found.size == catalog.max_environments or found.any(other => other.name == item.name) {
      return none
    }

    found.push(item)
  }
}

fn exchange(edit connection: listener.Connection, session: Session) {
  loop {
    for order in session.take_orders() { connection.send(order_line(order)) }
    connection.mark_idle()
    line = connection.read_line_or(wire.max_line_size, session.news(), () => session.has_orders())
      else continue

    text = line.utf8_lossy()
    words = text.words().list()
    if words is ["ping"] {
      connection.send("pong\n")
    } else {
      session.report(parse_report(words) else return wire.refuse(edit connection, :bad_line))
    }
  }
}

fn order_line(order: Order) -> Text {
  match order {
    :start(name, size) => "start {name} {size}\n"
    :stop(name) => "stop {name}\n"
  }
}

fn parse_units(word: Str) -> Units? { Units.of(try word.parse_digits(10)) }

fn parse_port(word: Str) -> net.Port? {
  number = try word.parse_digits(10)
  if number == 0 { none } else { net.Port.of(number) }
}

fn parse_found(words: [Str]) -> Found? {
  found = match words {
    ["has", name, size] => Found { name, size: try parse_units(size), port: none }
    ["has", name, size, port] => Found {
      name,
      size: try parse_units(size),
      port: try parse_port(port),
    }
    else => return none
  }

  if catalog.is_name(found.name) { found } else { none }
}

fn parse_report(words: [Str]) -> Report? {
  match words {
    ["ready", name, port] => :ready(name, try parse_port(port))
    ["stopped", name] => :stopped(name)
    else => none
  }
}
