// The background task that plans after each event, and as time passes.
import tasks
import ./bookings { database }
import ./hub

const tick = 1s

pub fn run() {
  demos = hub.demo_names()
  while not tasks.is_canceled() {
    // A bug in planning mustn't end the process, and with it every visit.
    tasks.isolated(() => plan(demos)) catch tasks.StopReport(report) {
      Log.line("planning stopped: {report}")
      _ = tasks.sleep(tick)
    }

    hub.wait_for_event(tick)
  }
}

fn plan(demos: [Text]) {
  hub.advance(database.state().time_until_next(demos, Clock.now()))
}
