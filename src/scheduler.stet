// The background task that plans after each event, and as time passes.
import tasks
import ./bookings { database }
import ./catalog { Catalog }
import ./hub

const tick = 1s

pub fn run() {
  catalog = hub.shared_catalog()
  demos = catalog.demo_names()
  while not tasks.is_canceled() {
    // A bug in planning mustn't end the process, and with it every visit.
    tasks.isolated(() => plan(catalog, demos)) catch tasks.StopReport(report) {
      Log.line("planning stopped: {report}")
      _ = tasks.sleep(tick)
    }

    hub.wait_for_event(tick)
  }
}

fn plan(catalog: Catalog, demos: [Text]) {
  calendar = database.state()
  now = Clock.now()
  appointments = calendar.time_until_next(demos, now)
  hub.advance(appointments, calendar.reserved_hosts(catalog, appointments, now))
}
