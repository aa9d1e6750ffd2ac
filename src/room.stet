// A host's room as a plan sees it: what will be there once the plan has been carried out.
import ./catalog { Catalog, Environment }
import ./eviction { Eviction, Resident }
import ./host { Host }

// Whether what's being kept warm for an appointment may be put away too.
pub type Evictable = not_warmed | any_idle

pub type Room {
  // This is negative if an agent dialed in with more than it has room for.
  pub readonly free: Int,
  kept: Set<Text> = Set(),
  idle: List<Resident> = [],  // those of `kept` that may still be put away
  warmed: Set<Text> = Set(),
  pub readonly evicted: List<Text> = [],
  pub readonly catalog: ProofOnly<Catalog>,
}
  claim eviction.has_distinct_names(@idle)
  claim every resident in @idle { @catalog.agrees_with(resident.environment) }

// What's stopping counts as free, unless it's stuck.
pub fn Room.of(
  host: Host,
  catalog: Catalog,
  now: MonotonicTime,
  cost: fn(Environment) -> Duration,
) -> Room {
  proved require host.follows(catalog)

  var room = Room { free: host.capacity, catalog: proof_only(catalog) }, held_by_stuck = Set<Text>()
  for name, run in host.runs {
    invariant identical(room.catalog, catalog)
    invariant eviction.has_distinct_names(room.idle)
    invariant every resident in room.idle {
      catalog.agrees_with(resident.environment) and not _rest.has(resident.environment.name)
    }

    environment = run.environment
    if run.is_stuck(now) {
      room.free -= environment.size
      held_by_stuck.extend(environment.services)
    } else if not run.is_leaving() {
      room.free -= environment.size
      room.kept.add(name)
      if host.is_in_use(name) { continue }
      room.idle.push(Resident { environment, cost: cost(environment), last_used: run.since })
    }
  }

  room.idle.retain(resident => not held_by_stuck.has(resident.environment.name))
  room
}

pub fn Room.has(self, name: Str) -> Bool { @kept.has(name) }

pub fn Room.missing(self, needs: [Environment]) -> List<Environment> {
  needs.filter(need => not @has(need.name))
}

// What has to be put away for all of `needs` to fit, or none if that can't be done.
pub fn Room.eviction_for(self, needs: [Environment], evictable: Evictable) -> Eviction? {
  missing = @missing(needs)
  shortfall = if missing.is_empty() { 0 } else { missing.sum(need => Int(need.size)) - @free }
  if shortfall <= 0 { return Eviction.empty() }

  var spared = Set.of(needs.map(need => need.name))
  if evictable is :not_warmed { spared.add_all(@warmed) }
  eviction.choose(@idle.filter(resident => not spared.has(resident.environment.name)), shortfall)
}

// Keeps these from being put away by the rest of the plan.
pub fn Room.pin(edit self, needs: [Environment]) {
  pinned = Set.of(needs.map(need => need.name))
  @idle.retain(resident => not pinned.has(resident.environment.name))
}

pub fn Room.keep_warm(edit self, needs: [Environment]) {
  for need in needs { @warmed.add(need.name) }
}

pub fn Room.reserve(edit self, needs: [Environment], victims: Eviction) {
  for name in victims.names() {
    @kept.swap_remove(name)
    @evicted.push(name)
  }

  @idle = @idle.filter(resident => @has(resident.environment.name))
  @free += victims.freed()
  for need in @missing(needs) {
    @kept.add(need.name)
    @free -= need.size
  }

  @pin(needs)
}
