// The background task that plans after each event, and as time passes.
import tasks
import ./bookings { database }
import ./catalog { Catalog }
import ./hub

const tick = 1s

pub fn run() {
  catalog = hub.shared_catalog()
  while not tasks.is_canceled() {
    // A bug in planning mustn't end the process, and with it every visit.
    tasks.isolated(() => plan(catalog)) catch tasks.StopReport(report) {
      Log.line("planning stopped: {report}")
      _ = tasks.sleep(tick)
    }

    hub.wait_for_event(tick)
  }
}

fn plan(catalog: Catalog) { hub.advance(database.state().outlook(catalog, Clock.now())) }
