// What the upcoming appointments mean for a plan: what to warm, and what's dear to put away.
import ./catalog { Catalog, Environment }

// A booked demo should be ready this long before its appointment.
const warm_margin = 5m

// An appointment this far off doubles the cost of putting its demo away.
const doubling_distance = 4h

pub type Agenda {
  // The time until each environment is next needed, which for a service is by any of its demos.
  needed_in: Map<Text, Duration> = Map(),
  pub readonly due: List<Text> = [],  // the demos to keep warm now, the earliest appointment first
}

// `appointments` has the time until each booked demo's next one.
pub fn Agenda.new(catalog: Catalog, appointments: Map<Text, Duration>) -> Agenda {
  var agenda = Agenda {}
  for demo in appointments.keys().sorted_by(name => appointments[name]) {
    time_left = appointments[demo]
    if time_left <= lead_time(catalog, demo) { agenda.due.push(demo) }
    for need in catalog.needs(demo) {
      if not agenda.needed_in.has(need.name) { agenda.needed_in[need.name] = time_left }
    }
  }

  agenda
}

// How long before an appointment its demo's warming begins.
pub fn lead_time(catalog: Catalog, demo: Str) -> Duration { wake_time(catalog, demo) + warm_margin }

// Services start side by side, and the demo after them.
fn wake_time(catalog: Catalog, name: Str) -> Duration {
  demo = catalog.at(name)
  (demo.services.map(service => catalog.at(service).start_time).max() else 0s) + demo.start_time
}

// Whether a booked demo that's stopped now could wake again by its next appointment.
pub fn Agenda.has_time_to_restart(self, catalog: Catalog, demo: Str) -> Bool {
  @needed_in[demo] >= wake_time(catalog, demo)
}

pub fn Agenda.is_under_way(self, demo: Str) -> Bool { @needed_in[demo] <= 0s }

// Its restart time, which counts for more the sooner it's needed: five times at an hour's notice,
// and 241 times from a minute before the appointment.
pub fn Agenda.cost_of_putting_away(self, environment: Environment) -> Duration {
  restart = environment.start_time
  time_left = @needed_in.get(environment.name) else return restart
  restart + restart * doubling_distance.seconds() / max(time_left, 1m).seconds()
}
