// A TCP relay that holds a visitor's connection while their demo wakes. README.md has the protocol.
import cli
import net
import settings
import tasks
import server/listener
import ./catalog { CatalogFile }
import ./visitor

data Options is cli.Cli {
  catalog: cli.File,    // the JSON file that lists the hosts, services and demos
  listen: net.Address,  // where visitors connect
}

// The exit code is 2 for a bad option or catalog, and 1 for any other failure.
fn main() {
  options = cli.read<Options>("wake-the-demo")
  file = settings.load(() => settings.read_json<CatalogFile>(cli.given<Options>().catalog.path()))
  catalog = file.catalog()
  has_listened = listener.serve(
    options.listen.host,
    options.listen.port,
    visitor.options,
    port => Console.line("visitors on {options.listen.line_with_port(port)}"),
    connection => visitor.handle_connection(edit connection, catalog),
    visitor.send_goodbye,
  )
  if not has_listened { tasks.quit(1) }
}
