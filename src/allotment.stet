// Which of the reservations whose spans have begun get room on their host.
import ./catalog { Catalog, Units }
import ./host { Host }
import ./outlook { InSpan }
import ./restart { Restart }

// Those of `demos` that fit beside `taken` and one another, where the earlier ones go first.
fn fitting(
  catalog: Catalog,
  demos: [Text],
  take taken: Map<Text, Units>,
  capacity: Units,
) -> List<Text> {
  var free = capacity - taken.values().sum(size => Int(size)), found = List<Text>()
  for demo in demos {
    missing = catalog.needs(demo).filter(need => not taken.has(need.name))
    size = missing.sum(need => Int(need.size))
    if not missing.is_empty() and size > free { continue }
    for need in missing { taken[need.name] = need.size }
    free -= size
    found.push(demo)
  }

  found
}

// The demos that have room set aside on the host. That's all that are reserved there, unless it has
// returned too small. Those being restarted there come first, since what already runs stays.
pub fn reserved_on(
  catalog: Catalog,
  reserved: Map<Text, InSpan>,
  restarts: Map<Text, Restart>,
  host: Str,
  capacity: Units,
) -> List<Text> {
  fitting(catalog, reserved.filter((_, own) => own.host == host).keys(), Map(), capacity)
    .sorted_by(demo => restarts.get(demo)?.host() != host)
}

// Those of the host's `reserved` demos whose room other demos' visitors have, connected or waiting.
pub fn crowded_out(catalog: Catalog, reserved: [Text], host: Host, waiting: [Text]) -> Set<Text> {
  reserved_needs = Set.of(reserved.flat_map(demo => catalog.needs(demo)).map(need => need.name))
  var taken = Map<Text, Units>()
  for name, run in host.runs {
    if run.is_leaving() { continue }
    is_busy = host.is_in_use(name) or waiting.has(name)
    if is_busy or reserved_needs.has(name) { taken[name] = run.environment.size }
    if not is_busy or reserved_needs.has(name) { continue }

    // A service that it has lost will be restarted.
    for service in run.environment.services {
      taken[service] = host.runs.get(service)?.environment.size else catalog.at(service).size
    }
  }

  Set.of(reserved).difference(Set.of(fitting(catalog, reserved, taken, host.capacity)))
}
