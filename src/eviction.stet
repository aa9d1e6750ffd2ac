// Picks which idle environments on one host to put away. The cheapest choice is a knapsack problem,
// so this settles for a good one that has nothing to spare.
part proofs/eviction

import ./catalog { Environment }

pub data Resident {
  environment: Environment,
  cost: Duration,  // of putting it away
  last_used: MonotonicTime,
}

pub type Eviction { pub readonly residents: List<Resident> }

pub fn Eviction.empty() -> Eviction { Eviction { residents: [] } }

pub fn Eviction.names(self) -> List<Text> { @residents.map(resident => resident.environment.name) }

pub fn Eviction.freed(self) -> Int {
  claim result == total_size(@residents)

  @residents.sum(resident => Int(resident.environment.size))
}

pub fn Eviction.cost(self) -> Duration {
  var cost = 0s
  for resident in @residents { cost += resident.cost }
  cost
}

pub fn Eviction.last_used(self) -> MonotonicTime {
  @residents.map(resident => resident.last_used).max() else MonotonicTime.distant_past()
}

pub spec fn total_size(residents: [Resident]) -> Int {
  residents.sum(resident => resident.environment.size)
}

pub spec fn has_name(residents: [Resident], name: Str) -> Bool {
  any resident in residents { resident.environment.name == name }
}

pub spec fn has_distinct_names(residents: [Resident]) -> Bool {
  residents.all_distinct(resident => resident.environment.name)
}

pub spec fn Resident.uses(self, other: Resident) -> Bool {
  @environment.services.has(other.environment.name)
}

// Only demos use others, and they only use services.
pub spec fn has_two_layers(idle: [Resident]) -> Bool {
  every user in idle {
    every used in idle {
      if user.uses(used) {
        user.environment.kind is :demo and used.environment.kind is :service
      }
    }
  }
}

// All of `chosen` are idle, and none is counted twice.
pub spec fn is_drawn_from(chosen: [Resident], idle: [Resident]) -> Bool {
  has_distinct_names(chosen) and every resident in chosen { idle.has(resident) }
}

// No demo stays while a service of its goes.
pub spec fn strands_no_demo(chosen: [Resident], idle: [Resident]) -> Bool {
  every service in chosen {
    every user in idle {
      if user.uses(service) { chosen.has(user) }
    }
  }
}

// Returns none if all of `idle` wouldn't free enough. If `idle` has a service, it has to have the
// demos that use it too.
pub fn choose(idle: [Resident], shortfall: Int) -> Eviction? {
  proved require has_distinct_names(idle), has_two_layers(idle)

  // There's a choice whenever putting everything away would do.
  claim never panics except [prelude.Slice.sum]
  claim terminates
  claim (result is not none) == (total_size(idle) >= shortfall)

  claim if result is some(choice) {
    total_size(choice.residents) >= shortfall
      and is_drawn_from(choice.residents, idle)
      and strands_no_demo(choice.residents, idle)
  }

  if idle.sum(resident => Int(resident.environment.size)) < shortfall { return none }

  bundles = idle.sorted_by(resident => resident.last_used).map(resident => bundle(idle, resident))
  var choices = bundles.filter(choice => choice.freed() >= shortfall)
  choices.push(gather(bundles, shortfall, proof_only(idle)))
  trim(
    try choices.min_by(choice => (choice.cost(), choice.last_used())),
    shortfall,
    proof_only(idle),
  )
}

// A service can only go along with the demos that use it.
fn bundle(idle: [Resident], resident: Resident) -> Eviction {
  claim result.residents.has(resident)
  claim if has_distinct_names(idle) and has_two_layers(idle) and idle.has(resident) {
    is_valid(result.residents, idle)
  }

  users: List<Resident> = match resident.environment.kind {
    :demo => []
    :service => idle.filter(other => other.environment.services.has(resident.environment.name))
  }

  Eviction { residents: users + [resident] }
}

// Keeps adding the bundle that costs least for each unit of the room that's still needed.
fn gather(bundles: [Eviction], shortfall: Int, idle: ProofOnly<List<Resident>>) -> Eviction {
  proved require has_distinct_names(idle), total_size(idle) >= shortfall
  proved require every one in bundles { is_valid(one.residents, idle) }
  proved require covers([], bundles, idle)
  claim never panics except [prelude.Slice.sum]
  claim terminates
  claim total_size(result.residents) >= shortfall and is_valid(result.residents, idle)

  var chosen = Eviction.empty(), left = copy bundles
  while chosen.freed() < shortfall {
    invariant is_valid(chosen.residents, idle)
    invariant every extra in left { can_add(chosen.residents, extra.residents, idle) }
    invariant covers(chosen.residents, left, idle)
    decreases shortfall - total_size(chosen.residents)

    needed = shortfall - chosen.freed()
    proof some_bundle_helps(chosen.residents, left, idle)
    left.retain(extra => extra.freed() > 0)
    prove covers(chosen.residents, left, idle)
    next = left.min_by(extra => extra.cost().float_seconds() / F64(min(extra.freed(), needed)))
      else panic("the bundles together free enough")

    spec was_chosen = chosen.residents
    spec was_left = left
    spec added = next.residents
    chosen.residents.extend(next.residents)
    remove_from_each(edit left, next)
    proof adding_a_bundle(was_chosen, added, was_left, left, idle)
  }

  chosen
}

fn remove_from_each(edit bundles: List<Eviction>, taken: Eviction) {
  claim is_each_without(old bundles, bundles, taken.residents)

  names = Set.of(taken.names())
  prove every name: Text { names.has(name) == has_name(taken.residents, name) }
  for at in 0..bundles.size {
    invariant every i in 0..at {
      is_without((old bundles)[i].residents, bundles[i].residents, taken.residents)
    }

    invariant every i in at..bundles.size { bundles[i] == (old bundles)[i] }

    bundles[at].residents.retain(resident => not names.has(resident.environment.name))
  }
}

// Spares whatever isn't needed after all, the dearest first. Services come before demos, since a
// demo can only stay if its services do.
fn trim(take chosen: Eviction, shortfall: Int, idle: ProofOnly<List<Resident>>) -> Eviction {
  proved require has_distinct_names(idle)
  proved require total_size(chosen.residents) >= shortfall, is_valid(chosen.residents, idle)
  claim never panics except [prelude.Slice.sum]
  claim total_size(result.residents) >= shortfall and is_valid(result.residents, idle)

  in_order =
    chosen.residents.sorted_by(resident => (resident.environment.kind is :demo, -resident.cost))
  for resident in in_order {
    invariant total_size(chosen.residents) >= shortfall
    invariant is_valid(chosen.residents, idle)

    Environment { name, size, services, .. } = resident.environment
    loses_service = chosen.residents.any(other => services.has(other.environment.name))
    if not loses_service and chosen.freed() - size >= shortfall {
      chosen.residents.retain(other => other.environment.name != name)
    }
  }

  chosen
}
