// The steps of a plan that protect the demos that are being warmed.
part of plan

// Marks what's warmed, which other warming then won't displace. A reserved demo is safe from
// visitors too, on whichever host it is. A demo that the plan is putting away no longer keeps its
// services, so the marks are made afresh once reservations, and then visitors, have been placed.
fn Planner.mark_warmed_demos(edit self) {
  for _, edit room in @rooms { room.clear_marks() }
  for demo in @demand.agenda.due {
    if @demand.reserved.has(demo) {
      for host in @homes(demo) {
        if not @rooms[host].is_evicting(demo) { @rooms[host].mark_reserved(@catalog.needs(demo)) }
      }
    } else if @main_home(demo) is some(host) and not @rooms[host].is_evicting(demo) {
      @rooms[host].mark_warmed(@catalog.needs(demo))
    }
  }

  for host, demos in @reserved_on {
    for demo in demos { @rooms[host].mark_reserved(@catalog.needs(demo)) }
  }
}

// Once part of a demo that's being warmed is on its host, the rest keeps its room as if it were
// awake. It can't count on the room of those who were ahead of it.
fn Planner.hold_room_for_warming(edit self) {
  due = Set.of(@demand.agenda.due)
  for host in @rooms.keys() {
    var holds = List<WarmingHold>()
    for demo, last in @demand.destinations {
      if last != host { continue }
      missing = @rooms[host].missing(@catalog.needs(demo))
      if missing.is_empty() { continue }
      yields_to: Evictable = if not due.has(demo) or not @has_begun(demo, host) {
        :not_warmed
      } else if @demand.reserved.has(demo) {
        :any_idle
      } else {
        :not_reserved
      }

      if yields_to is not :not_warmed { @begun.add(demo) }
      for need in missing { holds.push(WarmingHold { need, yields_to }) }
    }

    @rooms[host].hold_for_warming(holds)
  }
}

// Whether part of the demo is on the host, and the rest can follow. Its own host isn't counted,
// since that sets its room aside anyway.
fn Planner.has_begun(self, demo: Str, host: Str) -> Bool {
  needs = @catalog.needs(demo)
  needs.any(need => @rooms[host].has(need.name))
    and not (@reserved_on.get(host) is some(demos) and demos.has(demo))
    and @usable_hosts(demo, needs).has(host)
}
