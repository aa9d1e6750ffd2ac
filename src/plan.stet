// Chooses a host for each demo that's wanted. A plan is made afresh after every event, and gives no
// orders itself.
import ./catalog { Catalog, Environment }
import ./host { Host }
import ./room { Room }

pub data Demand {
  waiting: List<Text>,            // the demos that visitors wait for, the longest wait first
  destinations: Map<Text, Text>,  // the last plan's choices
}

pub data Plan {
  destinations: Map<Text, Text> = Map(),  // the host for each demo that has room, in order
}

// What it would take to run a demo on one host. The least offer wins, compared field by field.
data Offer {
  needs_start: Bool,
  changes_destination: Bool,  // Work that was done for the last plan shouldn't go to waste.
  cost: Duration,
  spare_room: Int,  // The tightest fit leaves the larger gaps for larger demos.
  host: Text,
}

Offer is Ordered

type Planner {
  catalog: read Catalog,
  demand: read Demand,
  rooms: Map<Text, Room>,
  plan: Plan = Plan {},
}

pub fn make(catalog: Catalog, hosts: Map<Text, Host>, demand: Demand) -> Plan {
  var rooms = Map<Text, Room>()
  for name, host in hosts {
    if host.link is :online { rooms[name] = Room.of(host) }
  }

  var planner = Planner { catalog, demand, rooms }
  for demo in demand.waiting { planner.place(demo) }
  take planner.plan
}

fn Planner.place(edit self, demo: Str) {
  needs = @catalog.needs(demo)
  best = @rooms.filter_map((host, room) => @offer(host, room, demo, needs)).min() else return
  @rooms[best.host].reserve(needs)
  @plan.destinations[demo] = best.host
}

fn Planner.offer(self, host: Str, room: Room, demo: Str, needs: [Environment]) -> Offer? {
  missing = room.missing(needs)
  spare_room = room.free() - missing.sum(need => Int(need.size))
  if spare_room < 0 and not missing.is_empty() { return none }

  var cost = 0s
  for need in missing { cost += need.start_time }
  Offer {
    needs_start: not room.has(demo),
    changes_destination: @demand.destinations.get(demo) != host,
    cost,
    spare_room,
    host,
  }
}
