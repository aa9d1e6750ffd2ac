// Chooses a host for each demo that's wanted, and what to put away for it. A plan is made afresh
// after every event, and gives no orders itself.
part plan_reserved, plan_restarts, plan_tries

import ./agenda { Agenda }
import ./allotment
import ./catalog { Catalog, Environment }
import ./eviction { Eviction }
import ./failures { Standing, Tries }
import ./host { Host }
import ./outlook { InSpan }
import ./restart { Restart }
import ./room { Evictable, WarmingHold, Room }

pub data Demand {
  waiting: List<Text>,       // the demos that visitors wait for, the longest wait first
  taking_turns: List<Text>,  // those whose visitors have begun to go through
  agenda: Agenda,
  reserved: Map<Text, InSpan>,    // each demo whose span has begun, in order
  restarts: Map<Text, Restart>,   // by demo, the oldest first
  destinations: Map<Text, Text>,  // the last plan's choices
  tries: Tries,
}

// A service that has been lost by a demo that has to stay, such as one that's visited. It may be
// started in reserved room.
pub data LostService { host: Text, service: Text }

pub data Plan {
  destinations: Map<Text, Text>,            // the host for each demo that has room, in order
  evictions: Map<Text, List<Environment>>,  // what each host should put away
  lost_services: List<LostService>,
  lines: Map<Text, List<Environment>>,      // all that's given room on each host, in order
  set_aside: Map<Text, List<Environment>>,  // what each host keeps room for, in order
  failed: Set<Text>,                        // the demos whose visitors wait in vain
  out_of_hosts: List<Text>,                 // those whose round of tries is over
}

// What it would take to run a demo on one host.
data Offer { host: Text, victims: Eviction, rank: Rank }

// Unless the demo's home makes an offer, the one with the least rank wins, compared field by field.
data Rank {
  cost: Duration,
  victims_last_used: MonotonicTime,
  free: Int,  // The tightest fit leaves the larger gaps for larger demos.
}

Rank is Ordered

type Planner {
  catalog: read Catalog,
  hosts: read Map<Text, Host>,
  demand: read Demand,
  reserved_on: read Map<Text, List<Text>>,  // by host, if it has any: the reserved demos that fit
  now: MonotonicTime,
  rooms: Map<Text, Room>,
  destinations: Map<Text, Text> = Map(),
  lost_services: List<LostService> = [],
  lines: Map<Text, List<Environment>> = Map(),
  begun: Set<Text> = Set(),          // the demos that are being warmed, and have their room held
  anchors: Map<Text, Text> = Map(),  // the host that each restart has to stay on, by demo
}
  claim every _, room in @rooms { identical(room.catalog, @catalog) }

pub fn make(catalog: Catalog, hosts: Map<Text, Host>, demand: Demand, now: MonotonicTime) -> Plan {
  proved require every _, host in hosts { host.follows(catalog) }

  var rooms = Map<Text, Room>(), reserved_on = Map<Text, List<Text>>()
  for name, host in hosts {
    if host.link is :online {
      rooms[name] =
        Room.of(host, catalog, now, environment => demand.agenda.cost_of_putting_away(environment))
      demos = allotment.reserved_on(catalog, demand.reserved, demand.restarts, name, host.capacity)
      if not demos.is_empty() { reserved_on[name] = demos }
    }
  }

  var planner = Planner { catalog, hosts, demand, reserved_on, now, rooms }
  planner.anchor_restarts()
  planner.protect_work_done(:outside_reserved_room)
  planner.protect_warmed()

  // These come first, since a demo with no visitor is put away if it can't have its services.
  for demo in demand.taking_turns {
    if planner.main_home(demo) is some(host) { planner.restore_services(host, demo, :any_idle) }
  }

  planner.keep_reserved_whole()
  for host in planner.rooms.keys() {
    for demo, _ in hosts[host].parties { planner.restore_services(host, demo, :not_reserved) }
  }

  planner.hold_room_for_warming()
  if not demand.reserved.is_empty() { planner.honor_reservations() }
  planner.keep_room_for_restarts()

  var failed = Set<Text>()
  ahead_of_visitors = planner.destinations.size
  for demo in demand.waiting {
    planner.place(demo, :not_warmed)
    planner.place(demo, :not_reserved)
    if planner.is_hopeless(demo) { failed.add(demo) }
  }

  planner.protect_warmed()
  planner.reclaim_reserved_room()
  for demo in demand.agenda.due + demand.restarts.keys() { planner.place(demo, :not_warmed) }
  planner.line_up(ahead_of_visitors)

  evictions = Map.of_pairs(planner.rooms.map((host, room) => (host, room.evicted)))
  set_aside = Map.of_pairs(planner.rooms.map((host, room) => (host, room.set_aside.values())))
  Plan {
    destinations: planner.destinations,
    evictions,
    lost_services: planner.lost_services,
    lines: planner.lines,
    set_aside,
    failed,
    out_of_hosts: demand.tries.demos().filter(demo => planner.is_out_of_hosts(demo)),
  }
}

// The hosts that have the demo, and the one that it was on its way to.
fn Planner.homes(self, demo: Str) -> List<Text> {
  @rooms.keys().filter(host => @is_holder(host, demo) or @demand.destinations.get(demo) == host)
}

// A host that returns may bring a second copy of a demo. Only the one that's used most keeps its
// room.
fn Planner.main_home(self, demo: Str) -> Text? {
  @homes(demo).max_by(
    host => (
      @rooms[host].has(demo),
      @hosts[host].visitor_count(demo),
      @hosts[host].open_port(demo) is not none,
      @demand.destinations.get(demo) == host,
    )
  )
}

type Reach = outside_reserved_room | everywhere

// What has been started for one demo shouldn't be put away for another that's placed before it. But
// services alone make way for a reservation.
fn Planner.protect_work_done(edit self, reach: Reach) {
  for demo in @demand.waiting {
    for host in @homes(demo) {
      if reach is :everywhere or not @reserved_on.has(host) or @rooms[host].has(demo) {
        @rooms[host].keep_from_eviction(@catalog.needs(demo))
      }
    }
  }
}

// Warming displaces no other warmed demo. One that a visitor has displaced no longer holds its
// services. A reserved demo is safe from visitors too, on whichever host it is.
fn Planner.protect_warmed(edit self) {
  for _, edit room in @rooms { room.clear_marks() }
  for demo in @demand.agenda.due {
    if @demand.reserved.has(demo) {
      for host in @homes(demo) {
        if not @rooms[host].is_evicting(demo) { @rooms[host].mark_reserved(@catalog.needs(demo)) }
      }
    } else if @main_home(demo) is some(host) and not @rooms[host].is_evicting(demo) {
      @rooms[host].mark_warmed(@catalog.needs(demo))
    }
  }

  for host, demos in @reserved_on {
    for demo in demos { @rooms[host].mark_reserved(@catalog.needs(demo)) }
  }
}

// Once part of a demo that's being warmed is on its host, the rest keeps its room as if it were
// awake. It can't count on the room of those who were ahead of it.
fn Planner.hold_room_for_warming(edit self) {
  due = Set.of(@demand.agenda.due)
  for host in @rooms.keys() {
    var holds = List<WarmingHold>()
    for demo, last in @demand.destinations {
      if last != host { continue }
      missing = @rooms[host].missing(@catalog.needs(demo))
      if missing.is_empty() { continue }
      yields_to: Evictable = if not due.has(demo) or not @has_begun(demo, host) {
        :not_warmed
      } else if @demand.reserved.has(demo) {
        :any_idle
      } else {
        :not_reserved
      }

      if yields_to is not :not_warmed { @begun.add(demo) }
      for need in missing { holds.push(WarmingHold { need, yields_to }) }
    }

    @rooms[host].hold_for_warming(holds)
  }
}

// Whether part of the demo is on the host, and the rest can follow. Its own host isn't counted,
// since that sets its room aside anyway.
fn Planner.has_begun(self, demo: Str, host: Str) -> Bool {
  needs = @catalog.needs(demo)
  needs.any(need => @rooms[host].has(need.name))
    and not (@reserved_on.get(host) is some(demos) and demos.has(demo))
    and @usable_hosts(demo, needs).has(host)
}

// A demo in use mustn't move, so a service that it has lost gets its room here, even while it's too
// soon to try that again.
fn Planner.restore_services(edit self, host: Str, demo: Str, last_resort: Evictable) {
  edit room = @rooms[host]
  if not room.has(demo) { return }
  needs = @catalog.needs(demo)
  victims = room.gentlest_eviction(needs, last_resort) else return
  for lost in room.missing(needs) {
    @lines.get_or_insert(host, []).push(lost)
    if not @hosts[host].has_just_failed(lost.name) {
      @lost_services.push(LostService { host, service: lost.name })
    }
  }

  room.move_in(needs, victims)
}

// Does nothing if the demo has a place already, or none can be made.
fn Planner.place(edit self, demo: Str, evictable: Evictable) {
  if @destinations.has(demo) { return }
  needs = @catalog.needs(demo)
  offers = @offers(demo, needs, evictable)
  cheapest = offers.min_by(offer => offer.rank) else return

  // Work that was done for the last plan shouldn't go to waste.
  home = @main_home(demo)
  best = offers.first_where(offer => offer.host == home) else cheapest
  @rooms[best.host].move_in(needs, best.victims)
  @destinations[demo] = best.host
}

// Puts each host's demos in line behind its lost services, in the order that they were placed. But
// one whose warming has begun only stays behind the first `fixed`, and those who have been waiting
// there since before it.
fn Planner.line_up(edit self, fixed: Int) {
  var places = Map<Text, (Int, Int)>(), last_ahead = Map<Text, Int>()
  for place, demo in @destinations.keys() { places[demo] = (place, 0) }
  for seniority, demo in @demand.destinations.keys() {
    host = @demand.destinations[demo]
    if @destinations.get(demo) != host { continue }
    behind = last_ahead.get(host) else fixed - 1
    place = places[demo].0
    if @begun.has(demo) and place > behind {
      places[demo] = (behind, 1 + seniority)
    } else if not @catalog.needs(demo).all(need => @hosts[host].keeps(need.name)) {
      last_ahead[host] = max(behind, place)
    }
  }

  in_order = @destinations.keys().sorted_by(demo => places[demo])
  @destinations = Map.of(in_order, demo => (demo, @destinations[demo]))
  for demo, host in @destinations { @lines.get_or_insert(host, []).extend(@catalog.needs(demo)) }
}

// A demo that's awake, or may be on a host that's out of touch or stuck, doesn't start elsewhere.
fn Planner.candidates(self, demo: Str) -> List<Text> {
  if @anchors.get(demo) is some(host) { return [host] }
  holders = @holders(demo)
  if holders.is_empty() and not @is_in_doubt(demo) { @rooms.keys() } else { holders }
}

fn Planner.holders(self, demo: Str) -> List<Text> {
  @rooms.keys().filter(host => @is_holder(host, demo))
}

fn Planner.is_holder(self, host: Str, demo: Str) -> Bool {
  @rooms[host].has(demo) and not @is_leftover(host, demo)
}

fn Planner.is_in_doubt(self, demo: Str) -> Bool {
  @hosts.any(
    (name, host) => host.may_be_running(demo)
      and (host.link is not :online or host.is_stuck_on(demo, @now))
      and not @is_leftover(name, demo)
  )
}

fn Planner.offer(self, host: Str, needs: [Environment], evictable: Evictable) -> Offer? {
  proved require @catalog.is_self_contained(needs)

  room = @rooms[host]
  victims = try room.eviction_for(needs, evictable)
  var cost = victims.cost()
  for need in room.missing(needs) { cost += need.start_time }
  rank = Rank { cost, victims_last_used: victims.last_used(), free: room.free }

  Offer { host, victims, rank }
}
