// The steps of a plan that look after the restarts that are under way.
part of plan

// A restart stays on its host until a start fails there. Once it has left its origin, it makes do
// with any other copy.
fn Planner.anchor_restarts(edit self) {
  for demo, restart in @demand.restarts {
    host = restart.host()
    is_needless = restart.fallback is not none and @holders(demo).any(other => other != host)
    if not is_needless and @standing(demo, host) is not :ruled_out { @anchors[demo] = host }
  }
}

// One that has lost its room, as it can to a reservation, is free to go elsewhere.
fn Planner.place_restarts(edit self) {
  for demo, host in copy @anchors {
    if @make_room_to_restart(demo, host) {
      @set_room_aside(demo, host)
      @placed[demo] = host
    } else {
      @anchors.swap_remove(demo)
    }
  }
}

fn Planner.make_room_to_restart(edit self, demo: Str, host: Str) -> Bool {
  if @hosts[host].is_stuck_on(demo, @now) { return true }  // The old run still has the room.
  needs = @catalog.needs(demo)
  victims = @rooms[host].eviction_for(needs, :not_warmed) else return false
  @rooms[host].move_in(needs, victims)
  true
}
