// The steps of a plan that look after the reservations whose spans have begun.
part of plan

fn Planner.honor_reservations(edit self) {
  for host, demos in @granted {
    // A demo that's here already stays whole for those who wait for it.
    for demo in @demand.waiting { @restore_services(host, demo, :not_reserved) }
    for demo in demos { @rooms[host].pin(@catalog.needs(demo)) }
  }

  for host, demos in @granted {
    for demo in demos { @place_on_own_host(demo, host) }
  }

  // Those that can't fit yet come last, so that they hold up no other reservation.
  for host, demos in @granted {
    for demo in demos { @set_aside(demo, host) }
  }

  @protect_work_done(:everywhere)
  @protect_warmed()
}

// If the demo would fit, it keeps its room even while it can't be started.
fn Planner.place_on_own_host(edit self, demo: Str, host: Str) {
  needs = @catalog.needs(demo)
  victims = @rooms[host].gentlest_eviction(needs, :any_idle) else return
  failed_on = @failed_on(demo)
  if not failed_on.has(host) and not @is_barred(@hosts[host], needs) {
    if @candidates(demo).has(host) {
      @rooms[host].reserve(needs, victims)
      @destinations[demo] = Destination { host, failed_on }
    }
  }

  @set_aside(demo, host)
}

fn Planner.set_aside(edit self, demo: Str, host: Str) {
  @rooms[host].set_aside(@catalog.needs(demo), @hosts[host], @now)
}
