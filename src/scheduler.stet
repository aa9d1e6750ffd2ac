// The background task that plans after each event, and as time passes.
import tasks
import ./hub

const tick = 1s

pub fn run() {
  while not tasks.is_canceled() {
    // A bug in planning mustn't end the process, and with it every visit.
    tasks.isolated(() => hub.advance()) catch tasks.StopReport(report) {
      Log.line("planning stopped: {report}")
      _ = tasks.sleep(tick)
    }

    hub.wait_for_event(tick)
  }
}
