// A host's room as a plan sees it: what will be there once the plan has been carried out.
//
// The plan can protect a demo and its services here in four ways, from the weakest:
// - A mark keeps what's idle from being put away, except by someone whose `Evictable` reaches it.
// - A warming hold does the same for the room of what has yet to start.
// - What's kept from eviction isn't put away for anyone. That saves no room for what isn't running.
// - Room that's set aside, for a reservation or a restart, goes to nobody else, used or not.
import ./catalog { Catalog, Environment, lists }
import ./eviction { Eviction, Resident }
import ./host { Host }

// What may be put away to make room. The order matters: each case allows all that those before it
// do, and `gentlest_eviction` tries them in turn.
pub type Evictable =
  | not_warmed    // what's merely idle
  | not_reserved  // also what's warmed for an ordinary booking
  | any_idle      // also what's warmed for a reservation

fn Evictable.reach(self) -> Int { Int(self) }

expect Evictable.all == [:not_warmed, :not_reserved, :any_idle]

// Room for the part of a warming demo that has yet to start. It gives way to whoever's `Evictable`
// reaches as far as `yields_to`.
pub data WarmingHold { need: Environment, yields_to: Evictable }

fn WarmingHold.size_against(self, evictable: Evictable) -> Int {
  if @yields_to.reach() > evictable.reach() { @need.size } else { 0 }
}

pub type Room {
  // This is negative if an agent dialed in with more than it has room for, or others are in the
  // room that's set aside.
  pub readonly free: Int,
  kept: Set<Text> = Set(),
  idle: List<Resident> = [],  // those of `kept` that may still be put away
  warmed: Set<Text> = Set(),
  reserved: Set<Text> = Set(),  // what's warmed for a reservation, on this host or another
  holds: List<WarmingHold> = [],  // These aren't taken off `free`, and none is kept or set_aside.
  pub readonly set_aside: Map<Text, Environment> = Map(),  // what has room set aside here, in order
  pub readonly evicted: List<Environment> = [],
  pub readonly catalog: ProofOnly<Catalog>,
}
  claim eviction.has_distinct_names(@idle)
  claim every resident in @idle { @catalog.agrees_with(resident.environment) }
  claim every demo in @warmed {
    every service in @catalog.services_of(demo) { @warmed.has(service) }
  }
  claim every demo in @reserved {
    every service in @catalog.services_of(demo) { @reserved.has(service) }
  }
  claim every method { identical(@catalog, old @catalog) }

  // A service may only be put away if all of its demos may.
  claim takes_users_along(@idle, @kept, @catalog)

spec fn takes_users_along(residents: [Resident], kept: Set<Text>, catalog: Catalog) -> Bool {
  every service in residents {
    every demo in kept {
      if catalog.services_of(demo).has(service.environment.name) {
        eviction.has_name(residents, demo)
      }
    }
  }
}

// What's stopping counts as free, unless it's stuck.
pub fn Room.of(
  host: Host,
  catalog: Catalog,
  now: MonotonicTime,
  cost: fn(Environment) -> Duration,
) -> Room {
  proved require host.follows(catalog)
  claim identical(result.catalog, catalog)

  var free: Int = host.capacity, kept = Set<Text>(), idle = List<Resident>()
  var held_by_stuck = Set<Text>()
  for name, run in host.runs {
    invariant eviction.has_distinct_names(idle)
    invariant every resident in idle {
      catalog.agrees_with(resident.environment)
        and not _rest.has(resident.environment.name)
        and not host.is_in_use(resident.environment.name)
    }

    invariant every demo in kept { host.is_in_use(demo) or eviction.has_name(idle, demo) }
    invariant every service in held_by_stuck { catalog.services_of(service).is_empty() }

    environment = run.environment
    if run.is_stuck(now) {
      free -= environment.size
      held_by_stuck.extend(environment.services)
    } else if not run.is_leaving() {
      free -= environment.size
      kept.add(name)
      if host.is_in_use(name) { continue }
      idle.push(Resident { environment, cost: cost(environment), last_used: run.since })
    }
  }

  idle.retain(resident => not held_by_stuck.has(resident.environment.name))
  Room { free, kept, idle, catalog: proof_only(catalog) }
}

pub fn Room.has(self, name: Str) -> Bool { @kept.has(name) }

pub fn Room.is_evicting(self, name: Str) -> Bool { @evicted.any(victim => victim.name == name) }

pub fn Room.missing(self, needs: [Environment]) -> List<Environment> {
  needs.filter(need => not @has(need.name))
}

fn names_of(needs: [Environment]) -> Set<Text> {
  claim every name: Text { result.has(name) == lists(needs, name) }

  Set.of(needs.map(need => need.name))
}

// All that may be put away for the sake of `needs`.
fn Room.candidates(self, needs: [Environment], evictable: Evictable) -> List<Resident> {
  claim result == @idle.filter(
    resident => not lists(needs, resident.environment.name)
      and (evictable is not :not_warmed or not @warmed.has(resident.environment.name))
      and (evictable is :any_idle or not @reserved.has(resident.environment.name))
  )

  claim if @catalog.is_self_contained(needs) { takes_users_along(result, @kept, @catalog) }

  var spared = names_of(needs)
  if evictable is :not_warmed { spared.add_all(@warmed) }
  if evictable is not :any_idle { spared.add_all(@reserved) }
  @idle.filter(resident => not spared.has(resident.environment.name))
}

// The room that these take, beyond what's set aside for them.
fn Room.size_to_find(self, missing: [Environment]) -> Int {
  missing.sum(need => if @set_aside.has(need.name) { 0 } else { Int(need.size) })
}

// The room that has to be left for others, by someone who needs `missing`.
fn Room.size_held(self, missing: [Environment], evictable: Evictable) -> Int {
  own = missing.filter_map(need => @holds.first_where(hold => hold.need.name == need.name))
  @holds.sum(hold => hold.size_against(evictable)) - own.sum(hold => hold.size_against(evictable))
}

spec fn Room.would_fit(self, needs: [Environment], evictable: Evictable, gone: [Resident]) -> Bool {
  @missing(needs).is_empty()
    or @missing(needs).sum(need => if @set_aside.has(need.name) { 0 } else { need.size })
        + @size_held(@missing(needs), evictable)
      <= @free + eviction.total_size(gone)
}

// What has to be put away for all of `needs` to fit, or none if that can't be done.
pub fn Room.eviction_for(self, needs: [Environment], evictable: Evictable) -> Eviction? {
  proved require @catalog.is_self_contained(needs)

  // There's an answer whenever putting away all that may go would make room.
  claim (result is not none) == @would_fit(needs, evictable, @candidates(needs, evictable))

  // It makes room, and no demo that stays loses a service, whether it's idle, warmed or in use.
  claim if result is some(victims) {
    @would_fit(needs, evictable, victims.residents)
      and eviction.is_drawn_from(victims.residents, @candidates(needs, evictable))
      and takes_users_along(victims.residents, @kept, @catalog)
  }

  // It takes nothing that's kept for a reservation, unless it's told that it may.
  claim if result is some(victims) and evictable is not :any_idle {
    every victim in victims.residents { not @reserved.has(victim.environment.name) }
  }

  missing = @missing(needs)
  if missing.is_empty() { return Eviction.empty() }
  shortfall = @size_to_find(missing) + @size_held(missing, evictable) - @free
  if shortfall <= 0 { return Eviction.empty() }
  eviction.choose(@candidates(needs, evictable), shortfall)
}

// Like `eviction_for`, but it goes no further toward `last_resort` than it has to.
pub fn Room.gentlest_eviction(self, needs: [Environment], last_resort: Evictable) -> Eviction? {
  proved require @catalog.is_self_contained(needs)

  for evictable in Evictable.all {
    if evictable == last_resort { break }
    if @eviction_for(needs, evictable) is some(victims) { return victims }
  }

  @eviction_for(needs, last_resort)
}

// Keeps these from being put away by the rest of the plan.
pub fn Room.keep_from_eviction(edit self, needs: [Environment]) {
  proved require @catalog.is_self_contained(needs)

  staying = names_of(needs)
  @idle.retain(resident => not staying.has(resident.environment.name))
}

pub fn Room.mark_warmed(edit self, needs: [Environment]) {
  proved require @catalog.is_self_contained(needs)

  @warmed.add_all(names_of(needs))
}

pub fn Room.mark_reserved(edit self, needs: [Environment]) {
  proved require @catalog.is_self_contained(needs)

  @reserved.add_all(names_of(needs))
}

pub fn Room.clear_marks(edit self) {
  @warmed = Set()
  @reserved = Set()
}

// Takes as many of these as there's room for, in order. One that yields to everyone only keeps
// those behind it from counting on its room.
pub fn Room.hold_for_warming(edit self, holds: [WarmingHold]) {
  var firmest = Map<Text, WarmingHold>()
  for hold in holds {
    edit first = firmest.get_or_insert(hold.need.name, hold)
    if hold.yields_to.reach() > first.yields_to.reach() { first.yields_to = hold.yields_to }
  }

  @holds = firmest.values()
  @trim_holds()
  @holds.retain(hold => hold.yields_to is not :not_warmed)
  @holds.sort_by(hold => -hold.yields_to.reach())
}

fn Room.end_hold(edit self, name: Str) {
  if @holds.find_where(hold => hold.need.name == name) is some(at) { @holds.remove(at) }
}

// Drops the holds that the plan has left no room for.
fn Room.trim_holds(edit self) {
  if @holds.is_empty() or @holds.sum(hold => Int(hold.need.size)) <= @free { return }
  var spare = @free + @candidates([], :not_warmed).sum(resident => Int(resident.environment.size))
  for hold in replace(edit @holds, []) {
    if hold.need.size > spare { continue }
    spare -= hold.need.size
    @holds.push(hold)
  }
}

// Keeps the room that these need from the rest of the plan, whether or not they run.
pub fn Room.set_room_aside(edit self, needs: [Environment], host: Host, now: MonotonicTime) {
  proved require @catalog.is_self_contained(needs)

  @keep_from_eviction(needs)
  for need in needs {
    if @set_aside.has(need.name) { continue }

    // What's running may be smaller than the catalog says, which is what it would need to restart.
    @free -= max(need.size - @size_counted(need, host, now), 0)
    @set_aside[need.name] = need
    @end_hold(need.name)
  }

  @trim_holds()
}

// How much `free` already allows for this.
fn Room.size_counted(self, need: Environment, host: Host, now: MonotonicTime) -> Int {
  if host.runs.get(need.name) is some(run) and (@has(need.name) or run.is_stuck(now)) {
    return run.environment.size
  }

  if @has(need.name) { need.size } else { 0 }
}

// Puts away an idle demo that's to start on another host.
pub fn Room.move_out(edit self, demo: Environment) {
  require @has(demo.name)

  @kept.swap_remove(demo.name)
  @idle.retain(resident => resident.environment.name != demo.name)
  @evicted.push(demo)
  @free += demo.size
}

// Frees all the room that can be freed without touching a reservation.
pub fn Room.put_away_unreserved(edit self) {
  idle = @candidates([], :not_reserved)
  size = idle.sum(resident => Int(resident.environment.size))
  @move_in([], eviction.choose(idle, size) else panic("together they free that much"))
}

// Puts the victims away, and gives `needs` their room for the rest of the plan.
pub fn Room.move_in(edit self, needs: [Environment], victims: Eviction) {
  proved require @catalog.is_self_contained(needs)

  for victim in victims.residents {
    invariant every demo in @kept { (old @kept).has(demo) }

    @kept.swap_remove(victim.environment.name)
    @evicted.push(victim.environment)
  }

  // What was to go for an earlier demo can stay, now that there's room for it after all.
  @evicted.retain(environment => not needs.has(environment))
  @free += victims.freed() - @size_to_find(@missing(needs))
  @idle = @idle.filter(resident => @has(resident.environment.name))
  @keep_from_eviction(needs)
  for need in @missing(needs) { @end_hold(need.name) }
  @kept.add_all(names_of(needs))
  @trim_holds()
}
