// The terms and lemmas that only the proofs in eviction.stet need.
part of eviction

spec fn is_valid(chosen: [Resident], idle: [Resident]) -> Bool {
  is_drawn_from(chosen, idle) and strands_no_demo(chosen, idle)
}

// `extra` has nothing that's chosen already, and its services' demos are in one of the two.
spec fn can_add(chosen: [Resident], extra: [Resident], idle: [Resident]) -> Bool {
  is_drawn_from(extra, idle) and every resident in extra {
    not chosen.has(resident) and every user in idle {
      if user.uses(resident) { chosen.has(user) or extra.has(user) }
    }
  }
}

// Whatever takes up room is chosen, or could still be.
spec fn covers(chosen: [Resident], left: [Eviction], idle: [Resident]) -> Bool {
  every resident in idle {
    resident.environment.size == 0
      or chosen.has(resident)
      or any extra in left { extra.residents.has(resident) }
  }
}

spec fn is_each_without(was: [Eviction], now: [Eviction], taken: [Resident]) -> Bool {
  now.size == was.size
    and every i in 0..was.size { is_without(was[i].residents, now[i].residents, taken) }
}

spec fn is_without(was: [Resident], now: [Resident], taken: [Resident]) -> Bool {
  now == was.filter(resident => not has_name(taken, resident.environment.name))
}

proof fn part_is_smaller(part: [Resident], whole: [Resident]) {
  require has_distinct_names(part)
  require every resident in part { resident.environment.size == 0 or whole.has(resident) }
  claim total_size(part) <= total_size(whole)

  last = part.last() else return
  rest = part[..part.size - 1]
  if whole.find(last) is some(at) {
    part_is_smaller(rest, whole.without(at))
  } else {
    part_is_smaller(rest, whole)
  }
}

proof fn some_bundle_helps(chosen: [Resident], left: [Eviction], idle: [Resident]) {
  require has_distinct_names(idle),
    covers(chosen, left, idle),
    total_size(chosen) < total_size(idle)
  claim any extra in left { total_size(extra.residents) > 0 }

  if every resident in idle { resident.environment.size == 0 or chosen.has(resident) } {
    part_is_smaller(idle, chosen)
  }
}

proof fn adding_a_bundle(
  chosen: [Resident],
  next: [Resident],
  was: [Eviction],
  now: [Eviction],
  idle: [Resident],
) {
  require has_distinct_names(idle), is_valid(chosen, idle), can_add(chosen, next, idle)
  require covers(chosen, was, idle), every extra in was { can_add(chosen, extra.residents, idle) }
  require is_each_without(was, now, next)
  claim is_valid(chosen + next, idle)
  claim covers(chosen + next, now, idle)
  claim every extra in now { can_add(chosen + next, extra.residents, idle) }

  prove every resident in idle {
    has_name(next, resident.environment.name) == next.has(resident)
  }
}
