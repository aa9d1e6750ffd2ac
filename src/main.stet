// A TCP relay that holds a visitor's connection while their demo wakes. README.md has the protocol.
import cli
import net
import settings
import system
import tasks
import server/config
import server/listener
import server/saved_state
import ./bookings { database }
import ./catalog { CatalogFile }
import ./control { Access }
import ./hub { Hub }
import ./scheduler
import ./visitor
import ./wire

data Options is cli.Cli {
  catalog: cli.File,         // the JSON file that lists the hosts, services and demos
  listen: net.Address,       // where visitors connect
  control: net.Address,      // where host agents and staff connect
  data: cli.File,            // the folder that bookings are saved in
  max_wait: Duration = 10m,  // how long a visitor is held at most
}

// The exit code is 2 for a bad option or catalog, and 1 for any other failure.
fn main() {
  system.private_file_modes()  // so that this machine's other users can't read the bookings
  options = cli.read<Options>("wake-the-demo")
  file = settings.load(() => settings.read_json<CatalogFile>(cli.given<Options>().catalog.path()))
  listed = file.catalog()
  access = read_access(file)
  visiting = visitor.Settings { addresses: file.hosts, max_wait: options.max_wait }
  with Hub = hub.new(listed, file.hosts.keys()),
      saved_state.Store = database.open_in(options.data.path()) {
    database.upkeep().run(
      () => _ = tasks.all(
        () => serve_visitors(options.listen, visiting),
        () => serve_control(options.control, access),
      )
    )
  }
}

fn read_access(file: CatalogFile) -> Access {
  hosts = config.tokens_from_env("HOST_TOKENS")
  if not hosts.names().all(name => file.hosts.has(name)) {
    fail settings.invalid("HOST_TOKENS", "names a host that isn't in the catalog")
  }

  staff = config.tokens_from_env("STAFF_TOKENS")
  if staff.overlaps(hosts) { fail settings.invalid("STAFF_TOKENS", "has a host's token") }
  Access { hosts, staff }
}

fn serve_visitors(address: net.Address, visiting: visitor.Settings) {
  has_listened = listener.serve(
    address.host,
    address.port,
    visitor.options,
    port => Console.line("visitors on {address.line_with_port(port)}"),
    connection => visitor.handle_connection(edit connection, visiting),
    wire.send_goodbye,
  )
  if not has_listened { tasks.quit(1) }
}

fn serve_control(address: net.Address, access: Access) {
  has_listened = listener.serve(
    address.host,
    address.port,
    control.options,
    port => Console.line("control on {address.line_with_port(port)}"),
    connection => control.handle_connection(edit connection, access),
    wire.send_goodbye,
    background: scheduler.run,
  )
  if not has_listened { tasks.quit(1) }
}
