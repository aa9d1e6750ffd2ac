// Picks which idle environments on one host to put away. The cheapest choice is a knapsack problem,
// so this settles for a good one that has nothing to spare.
import ./catalog { Environment }

pub data Resident {
  environment: Environment,
  cost: Duration,  // of putting it away
  last_used: MonotonicTime,
}

pub type Eviction { residents: List<Resident> }

pub fn Eviction.empty() -> Eviction { Eviction { residents: [] } }

pub fn Eviction.names(self) -> List<Text> { @residents.map(resident => resident.environment.name) }

pub fn Eviction.freed(self) -> Int { @residents.sum(resident => Int(resident.environment.size)) }

pub fn Eviction.cost(self) -> Duration {
  var cost = 0s
  for resident in @residents { cost += resident.cost }
  cost
}

pub fn Eviction.last_used(self) -> MonotonicTime {
  @residents.map(resident => resident.last_used).max() else MonotonicTime.distant_past()
}

// Returns none if all of `idle` wouldn't free enough. If `idle` has a service, it has to have the
// demos that use it too.
pub fn choose(idle: [Resident], shortfall: Int) -> Eviction? {
  if idle.sum(resident => Int(resident.environment.size)) < shortfall { return none }

  bundles = idle.sorted_by(resident => resident.last_used).map(resident => bundle(idle, resident))
  var choices = bundles.filter(choice => choice.freed() >= shortfall)
  choices.push(gather(bundles, shortfall))
  trim(try choices.min_by(choice => (choice.cost(), choice.last_used())), shortfall)
}

// A service can only go along with the demos that use it.
fn bundle(idle: [Resident], resident: Resident) -> Eviction {
  users: List<Resident> = match resident.environment.kind {
    :demo => []
    :service => idle.filter(other => other.environment.services.has(resident.environment.name))
  }

  Eviction { residents: users + [resident] }
}

// Keeps adding the bundle that costs least for each unit of the room that's still needed.
fn gather(bundles: [Eviction], shortfall: Int) -> Eviction {
  var chosen = Eviction.empty(), left = copy bundles
  while chosen.freed() < shortfall {
    needed = shortfall - chosen.freed()
    left.retain(extra => extra.freed() > 0)
    next = left.min_by(extra => extra.cost().float_seconds() / F64(min(extra.freed(), needed)))
      else panic("the bundles together free enough")

    taken = Set.of(next.names())
    chosen.residents.extend(next.residents)
    for edit extra in left {
      extra.residents.retain(resident => not taken.has(resident.environment.name))
    }
  }

  chosen
}

// Spares whatever isn't needed after all, the dearest first. Services come before demos, since a
// demo can only stay if its services do.
fn trim(take chosen: Eviction, shortfall: Int) -> Eviction {
  in_order =
    chosen.residents.sorted_by(resident => (resident.environment.kind is :demo, -resident.cost))
  for resident in in_order {
    Environment { name, size, services, .. } = resident.environment
    loses_service = chosen.residents.any(other => services.has(other.environment.name))
    if not loses_service and chosen.freed() - size >= shortfall {
      chosen.residents.retain(other => other.environment.name != name)
    }
  }

  chosen
}
