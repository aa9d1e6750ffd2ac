// Chooses a host for each demo that's wanted, and what to put away for it. A plan is made afresh
// after every event, and gives no orders itself.
part plan_reserved, plan_restarts, plan_tries, plan_warming

import ./agenda { Agenda }
import ./allotment
import ./catalog { Catalog, Environment }
import ./eviction { Eviction }
import ./failures { Standing, Tries }
import ./host { Host }
import ./lineup
import ./outlook { InSpan }
import ./restart { Restart }
import ./room { Evictable, Room, WarmingHold }

pub data Demand {
  waiting: List<Text>,       // the demos that visitors wait for, the longest wait first
  taking_turns: List<Text>,  // those whose visitors have begun to go through
  wanted: Set<Text>,         // all that are waited for, warmed or being restarted
  agenda: Agenda,
  reserved: read Map<Text, InSpan>,    // each demo whose span has begun, in order
  restarts: read Map<Text, Restart>,   // by demo, the oldest first
  destinations: read Map<Text, Text>,  // where each demo was headed until now, in order
  tries: read Tries,
}

// A service that has been lost by a demo that has to stay, such as one that's visited. It may be
// started in reserved room.
pub data LostService { host: Text, service: Text }

pub data Plan {
  placed: Map<Text, Text>,  // the host for each demo that has room, in order
  destinations: Map<Text, Text>,  // those, and the demos that wait for their host to return
  evictions: Map<Text, List<Environment>>,  // what each host should put away
  lost_services: List<LostService>,
  lines: Map<Text, List<Environment>>,      // all that's given room on each host, in order
  set_aside: Map<Text, List<Environment>>,  // what each host keeps room for, in order
  failed: Set<Text>,                        // the demos whose visitors wait in vain
  out_of_hosts: List<Text>,                 // those whose round of tries is over
}

// What it would take to run a demo on one host.
data Offer { host: Text, victims: Eviction, rank: Rank }

// Unless the demo's home makes an offer, the one with the least rank wins, compared field by field.
data Rank {
  cost: Duration,
  victims_last_used: MonotonicTime,
  free: Int,  // The tightest fit leaves the larger gaps for larger demos.
}

Rank is Ordered

type Planner {
  catalog: read Catalog,
  hosts: read Map<Text, Host>,
  demand: read Demand,
  reserved_on: read Map<Text, List<Text>>,  // by host, if it has any: the reserved demos that fit
  now: MonotonicTime,
  rooms: Map<Text, Room>,
  placed: Map<Text, Text> = Map(),
  lost_services: List<LostService> = [],
  lines: Map<Text, List<Environment>> = Map(),
  begun: Set<Text> = Set(),          // the demos that are being warmed, and have their room held
  anchors: Map<Text, Text> = Map(),  // the host that each restart has to stay on, by demo
  ahead_of_visitors: Int = 0,        // how many demos were placed before any visitor's
  failed: Set<Text> = Set(),
}
  claim every _, room in @rooms { identical(room.catalog, @catalog) }

pub fn make(catalog: Catalog, hosts: Map<Text, Host>, demand: Demand, now: MonotonicTime) -> Plan {
  proved require every _, host in hosts { host.follows(catalog) }

  rooms = online_rooms(catalog, hosts, demand.agenda, now)
  reserved_on = reserved_by_host(catalog, hosts, demand)
  var planner = Planner { catalog, hosts, demand, reserved_on, now, rooms }

  // What's on the hosts already is protected first.
  planner.anchor_restarts()
  planner.protect_work_done(:outside_reserved_room)
  planner.mark_warmed_demos()

  // This is the order for room. Each step gets what those above it have left, except that a
  // reservation or a visitor can take what's only held for warming.
  planner.place_lost_services()
  planner.hold_room_for_warming()
  planner.place_reservations()
  planner.place_restarts()
  planner.place_visitors()
  planner.reclaim_reserved_room()
  planner.place_bookings()

  planner.finish()
}

fn online_rooms(
  catalog: Catalog,
  hosts: Map<Text, Host>,
  agenda: Agenda,
  now: MonotonicTime,
) -> Map<Text, Room> {
  proved require every _, host in hosts { host.follows(catalog) }
  claim every _, room in result { identical(room.catalog, catalog) }

  var rooms = Map<Text, Room>()
  for name, host in hosts {
    if host.link is not :online { continue }
    rooms[name] =
      Room.of(host, catalog, now, environment => agenda.cost_of_putting_away(environment))
  }

  rooms
}

type Reach = outside_reserved_room | everywhere

// What has been started for one demo shouldn't be put away for another that's placed before it. But
// services alone make way for a reservation.
fn Planner.protect_work_done(edit self, reach: Reach) {
  for demo in @demand.waiting {
    for host in @homes(demo) {
      if reach is :everywhere or not @reserved_on.has(host) or @rooms[host].has(demo) {
        @rooms[host].keep_from_eviction(@catalog.needs(demo))
      }
    }
  }
}

// A demo that has to stay where it is gets room there for the services that it has lost.
fn Planner.place_lost_services(edit self) {
  // A crowd's demo may have no visitor between turns, and would be put away if it couldn't have its
  // services. So it may even displace a reserved demo.
  for demo in @demand.taking_turns {
    if @main_home(demo) is some(host) { @restore_services(host, demo, :any_idle) }
  }

  // A reserved demo would be put away too. But one that's a guest among a host's own reservations
  // has to wait until those are placed.
  for demo, _ in @demand.reserved {
    for host in @holders(demo) {
      if @reserved_on.get(host) is some(demos) and not demos.has(demo) { continue }
      @restore_services(host, demo, :not_reserved)
    }
  }

  // A visited demo comes last, since it stays whether or not there's room for its services.
  for host in @rooms.keys() {
    for demo, _ in @hosts[host].parties { @restore_services(host, demo, :not_reserved) }
  }
}

// If the demo is on the host, a service that it has lost gets its room there, even while it's too
// soon to try that again.
fn Planner.restore_services(edit self, host: Str, demo: Str, last_resort: Evictable) {
  edit room = @rooms[host]
  if not room.has(demo) { return }
  needs = @catalog.needs(demo)
  victims = room.gentlest_eviction(needs, last_resort) else return
  for lost in room.missing(needs) {
    @lines.get_or_insert(host, []).push(lost)
    if not @hosts[host].has_just_failed(lost.name) {
      @lost_services.push(LostService { host, service: lost.name })
    }
  }

  room.move_in(needs, victims)
}

fn Planner.place_visitors(edit self) {
  @ahead_of_visitors = @placed.size
  for demo in @demand.waiting {
    @place_ahead_of_bookings(demo)
    if @is_hopeless(demo) { @failed.add(demo) }
  }

  // The bookings that they displaced no longer keep their services.
  @mark_warmed_demos()
}

// A reservation or a restart that has no place yet looks for one as a booking does.
fn Planner.place_bookings(edit self) {
  for demo in @demand.agenda.due + @demand.restarts.keys() { @place(demo, :not_warmed) }
}

fn Planner.finish(take self) -> Plan {
  @placed =
    lineup.in_order(@catalog, @hosts, @placed, @ahead_of_visitors, @begun, @demand.destinations)
  for demo, host in @placed { @lines.get_or_insert(host, []).extend(@catalog.needs(demo)) }

  destinations = @destinations()
  evictions = Map.of_pairs(@rooms.map((host, room) => (host, room.evicted)))
  set_aside = Map.of_pairs(@rooms.map((host, room) => (host, room.set_aside.values())))
  out_of_hosts = @demand.tries.demos().filter(demo => @is_out_of_hosts(demo))
  Planner { placed, lost_services, lines, failed, .. } = take self
  Plan { placed, destinations, evictions, lost_services, lines, set_aside, failed, out_of_hosts }
}

// A demo whose host is out of touch is still headed there, unless it has been placed on another.
fn Planner.destinations(self) -> Map<Text, Text> {
  var destinations = @placed
  for demo, host in @demand.destinations {
    if @hosts[host].is_awaited() and @demand.wanted.has(demo) and not @placed.has(demo) {
      destinations[demo] = host
    }
  }

  destinations
}

// The hosts that have the demo, and the one that it was on its way to.
fn Planner.homes(self, demo: Str) -> List<Text> {
  @rooms.keys().filter(host => @is_holder(host, demo) or @demand.destinations.get(demo) == host)
}

// A host that returns may bring a second copy of a demo. Only the one that's used most keeps its
// room.
fn Planner.main_home(self, demo: Str) -> Text? {
  @homes(demo).max_by(
    host => (
      @rooms[host].has(demo),
      @hosts[host].visitor_count(demo),
      @hosts[host].open_port(demo) is not none,
      @demand.destinations.get(demo) == host,
    )
  )
}

// Does nothing if the demo has a place already, or none can be made.
fn Planner.place(edit self, demo: Str, evictable: Evictable) {
  if @placed.has(demo) { return }
  needs = @catalog.needs(demo)
  offers = @offers(demo, needs, evictable)
  cheapest = offers.min_by(offer => offer.rank) else return

  // Work that was done for the last plan shouldn't go to waste.
  home = @main_home(demo)
  best = offers.first_where(offer => offer.host == home) else cheapest
  @rooms[best.host].move_in(needs, best.victims)
  @placed[demo] = best.host
}

// It only displaces a warmed demo if no host has room otherwise.
fn Planner.place_ahead_of_bookings(edit self, demo: Str) {
  @place(demo, :not_warmed)
  @place(demo, :not_reserved)
}

// A demo that's awake, or may be on a host that's out of touch or stuck, doesn't start elsewhere.
fn Planner.candidates(self, demo: Str) -> List<Text> {
  if @anchors.get(demo) is some(host) { return [host] }
  holders = @holders(demo)
  if holders.is_empty() and not @is_in_doubt(demo) { @rooms.keys() } else { holders }
}

fn Planner.holders(self, demo: Str) -> List<Text> {
  @rooms.keys().filter(host => @is_holder(host, demo))
}

fn Planner.is_holder(self, host: Str, demo: Str) -> Bool {
  @rooms[host].has(demo) and not @is_leftover(host, demo)
}

fn Planner.is_in_doubt(self, demo: Str) -> Bool {
  @hosts.any(
    (name, host) => host.may_be_running(demo)
      and (host.link is not :online or host.is_stuck_on(demo, @now))
      and not @is_leftover(name, demo)
  )
}

fn Planner.offer(self, host: Str, needs: [Environment], evictable: Evictable) -> Offer? {
  proved require @catalog.is_self_contained(needs)

  room = @rooms[host]
  victims = try room.eviction_for(needs, evictable)
  var cost = victims.cost()
  for need in room.missing(needs) { cost += need.start_time }
  rank = Rank { cost, victims_last_used: victims.last_used(), free: room.free }

  Offer { host, victims, rank }
}
