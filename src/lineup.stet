// Who may have the room that's free on a host now. A plan also gives out the room of what's being
// put away, so without this a start could leave someone who's ahead of it to wait for its stop.
import ./catalog { Catalog, Environment }
import ./host { Host }

// The least place goes first, compared field by field.
data Place {
  position: Int,  // in the order of placing. One that moves up shares that of the demo ahead of it.
  has_moved_up: Bool = false,
  seniority: Int = 0,  // among those that have moved up: its position in the last plan
}

Place is Ordered

// Puts the `placed` demos, each with its host, in line. They keep their order, but one whose
// warming has `begun` moves up. It only stays behind those that were placed ahead of all visitors,
// and those who were ahead of it on its host in the `last` plan and still wait for a start.
pub fn in_order(
  catalog: Catalog,
  hosts: Map<Text, Host>,
  placed: Map<Text, Text>,
  ahead_of_visitors: Int,
  begun: Set<Text>,
  last: Map<Text, Text>,
) -> Map<Text, Text> {
  var places = Map<Text, Place>(), last_ahead = Map<Text, Int>()
  for position, demo in placed.keys() { places[demo] = Place { position } }
  for seniority, demo in last.keys() {
    host = last[demo]
    if placed.get(demo) != host { continue }
    behind = last_ahead.get(host) else ahead_of_visitors - 1
    position = places[demo].position
    if begun.has(demo) and position > behind {
      places[demo] = Place { position: behind, has_moved_up: true, seniority }
    } else if not catalog.needs(demo).all(need => hosts[host].keeps(need.name)) {
      last_ahead[host] = max(behind, position)
    }
  }

  Map.of(placed.keys().sorted_by(demo => places[demo]), demo => (demo, placed[demo]))
}

// The names of those in `line` that have their room already. It lists all that the plan has given
// room on the host, in order, and `victims` are what it's putting away there.
pub fn with_room(
  host: Host,
  line: [Environment],
  victims: [Environment],
  now: MonotonicTime,
) -> Set<Text> {
  var stops = Map.of(victims, victim => (victim.name, Int(victim.size)))
  stops.retain((name, _) => host.keeps(name))
  for name, run in host.runs {
    if run.is_leaving() and not run.is_stuck(now) { stops[name] = run.environment.size }
  }

  var free = host.capacity - host.load(), seen = Set<Text>(), served = Set<Text>()
  var owed = 0      // what those so far still wait for
  var spare = free  // how much of `free` they'll never need, whichever stops come first
  for need in line {
    if host.keeps(need.name) or not seen.add(need.name) { continue }
    var size: Int = need.size

    // It will have its last run's room, unless someone who's ahead may be waiting for that.
    if owed == 0 and host.runs.get(need.name) is some(last) {
      size = max(size - last.environment.size, 0)
      stops.swap_remove(need.name)
    }

    if size <= spare {
      served.add(need.name)
      free -= size
      spare -= size
    } else {
      owed += size
      spare = min(spare, least_surplus(stops.values(), owed - free))
    }
  }

  served
}

// However the stops come, at least this much is left over once they have made up the shortfall.
fn least_surplus(take stops: List<Int>, shortfall: Int) -> Int {
  stops.sort()
  var largest = 0, smallest = 0
  for i, size in stops {
    largest += stops[stops.size - 1 - i]
    smallest += size
    if largest >= shortfall { return max(smallest - shortfall, 0) }
  }

  0
}
