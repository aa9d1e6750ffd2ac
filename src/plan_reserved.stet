// The steps of a plan that look after the reservations whose spans have begun.
part of plan

// It leaves out a host that has none, or isn't online.
fn reserved_by_host(
  catalog: Catalog,
  hosts: Map<Text, Host>,
  demand: Demand,
) -> Map<Text, List<Text>> {
  var reserved_on = Map<Text, List<Text>>()
  for name, host in hosts {
    if host.link is not :online { continue }
    demos = allotment.reserved_on(catalog, demand.reserved, demand.restarts, name, host.capacity)
    if not demos.is_empty() { reserved_on[name] = demos }
  }

  reserved_on
}

fn Planner.place_reservations(edit self) {
  if @demand.reserved.is_empty() { return }

  for host, demos in @reserved_on {
    // A demo that's here already stays whole for those who wait for it. On other hosts it gets its
    // lost services in its visitors' turn, but here their room would be gone by then.
    for demo in @demand.waiting { @restore_services(host, demo, :not_reserved) }
    for demo in demos { @rooms[host].keep_from_eviction(@catalog.needs(demo)) }
  }

  // One reserved demo may displace another, which is then free to go to its own host.
  put_off = @reserved_to_try_elsewhere()
  loop {
    count = @placed.size
    for host, demos in @reserved_on {
      for demo in demos { @place_on_own_host(demo, host, put_off) }
    }

    if @placed.size == count { break }
  }

  // Those that can't fit yet come last, so that they hold up no other reservation.
  @set_all_aside()

  // The reservations have taken what they need, so protect what they've left.
  @protect_work_done(:everywhere)
  @mark_warmed_demos()

  // What's awake on another host stays there. The rest are left to be warmed as bookings.
  for demo, _ in @demand.reserved {
    if @placed.has(demo) or @holders(demo).is_empty() { continue }
    @place_ahead_of_bookings(demo)
  }
}

// If the demo would fit, it keeps its room even while it can't be started.
fn Planner.place_on_own_host(edit self, demo: Str, host: Str, put_off: Set<Text>) {
  if @placed.has(demo) { return }
  needs = @catalog.needs(demo)
  victims = @rooms[host].gentlest_eviction(needs, :any_idle) else return
  if @may_try(demo, host, needs) and not put_off.has(demo) {
    elsewhere = @holders(demo).filter(other => other != host)
    if elsewhere.all(other => @may_move(demo, other, host)) {
      for other in elsewhere { @rooms[other].move_out(@hosts[other].runs[demo].environment) }
    }

    if @candidates(demo).has(host) and not @needs_head_start(demo, host) {
      @rooms[host].move_in(needs, victims)
      @placed[demo] = host
    }
  }

  @set_room_aside(demo, host)
}

// Whether it's awake and idle on this host, and could start on its own before it's needed. There's
// no telling whether a host that has failed it has recovered.
fn Planner.may_move(self, demo: Str, from: Str, own: Str) -> Bool {
  @hosts[from].is_ready(demo)
    and not @demand.tries.bars_move(demo, own)
    and not @hosts[from].is_in_use(demo)
    and not @demand.waiting.has(demo)
    and not @is_in_doubt(demo)
    and @demand.agenda.has_time_to_restart(@catalog, demo)
}

// Whether its services have been started on another host, and starting them over on its own would
// make it late.
fn Planner.needs_head_start(self, demo: Str, own: Str) -> Bool {
  other = @demand.destinations.get(demo) else return false
  if other == own or @rooms[own].has(demo) or @demand.agenda.is_under_way(demo) { return false }
  if @demand.agenda.has_time_to_restart(@catalog, demo) { return false }

  services = @catalog.at(demo).services
  @warming_offers(demo).any(offer => offer.host == other)
    and services.all(service => @rooms[other].has(service))
    and not services.all(service => @hosts[own].is_ready(service))
}

fn Planner.warming_offers(self, demo: Str) -> List<Offer> {
  @offers(demo, @catalog.needs(demo), :not_warmed)
}

fn Planner.set_room_aside(edit self, demo: Str, host: Str) {
  @rooms[host].set_room_aside(@catalog.needs(demo), @hosts[host], @now)
}

fn Planner.set_all_aside(edit self) {
  for host, demos in @reserved_on {
    for demo in demos { @set_room_aside(demo, host) }
  }
}

// While visitors leave a reserved demo with nowhere to run, what falls idle on its host goes at
// once. Otherwise demos that are visited by turns might never all be idle together.
fn Planner.reclaim_reserved_room(edit self) {
  for host, demos in @reserved_on {
    stranded = demos.filter(demo => @has_nowhere_to_run(demo))
    if stranded.is_empty() { continue }
    crowded_out = allotment.crowded_out(@catalog, demos, @hosts[host], @demand.waiting)
    if stranded.any(demo => crowded_out.has(demo)) { @rooms[host].put_away_unreserved() }
  }
}

fn Planner.has_nowhere_to_run(self, demo: Str) -> Bool {
  not @placed.has(demo) and @warming_offers(demo).is_empty()
}
