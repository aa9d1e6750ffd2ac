// A host's room as a plan sees it: what will be there once the plan has been carried out.
import ./catalog { Environment }
import ./host { Host }

pub type Room { capacity: Int, residents: Map<Text, Environment> = Map() }

pub fn Room.of(host: Host) -> Room {
  var room = Room { capacity: host.capacity }
  for name, run in host.runs {
    if not run.is_leaving() { room.residents[name] = run.environment }
  }

  room
}

pub fn Room.has(self, name: Str) -> Bool { @residents.has(name) }

// This is negative if an agent dialed in with more than it has room for.
pub fn Room.free(self) -> Int {
  var free = @capacity
  for _, resident in @residents { free -= resident.size }
  free
}

pub fn Room.missing(self, needs: [Environment]) -> List<Environment> {
  needs.filter(need => not @has(need.name))
}

pub fn Room.reserve(edit self, needs: [Environment]) {
  for need in @missing(needs) { @residents[need.name] = need }
}
