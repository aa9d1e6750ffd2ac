// The room that reservations take on a host over time, and which host can promise some more.
part proofs/reservation

import ./catalog { Catalog, Environment, Units }

// It leaves out `until`, so one span may begin just as another ends.
pub data Span { from: Moment, until: Moment } where from <= until

spec fn Span.has(self, moment: Moment) -> Bool { @from <= moment < @until }

pub fn Span.overlaps(self, other: Span) -> Bool {
  claim result == any moment: Moment { @has(moment) and other.has(moment) }

  max(@from, other.from) < min(@until, other.until)
}

pub data Reservation { demo: Text, host: Text, span: Span }

spec fn is_needed(
  catalog: Catalog,
  reservations: [Reservation],
  host: Str,
  name: Str,
  moment: Moment,
) -> Bool {
  any one in reservations {
    one.host == host
      and one.span.has(moment)
      and (name == one.demo or catalog.services_of(one.demo).has(name))
  }
}

// All that's promised of the host at this moment, counting each demo and service once.
spec fn size_at(catalog: Catalog, reservations: [Reservation], host: Str, moment: Moment) -> Int {
  catalog.environments.values()
    .sum(need => if is_needed(catalog, reservations, host, need.name, moment) {
      need.size
    } else {
      0
    })
}

// A span begins, which is a change of 1, or ends, which is -1.
data Edge { at: Moment, demo: Text, change: Int }

// What some reservations take together. Each demo and service counts once, however many need it.
type Tally { counts: Map<Text, Int> = Map(), size: Int = 0 }

fn Tally.count(edit self, catalog: Catalog, name: Str, change: Int) {
  proved require @adds_up(catalog)
  claim @adds_up(catalog)
  claim every other: Text {
    @count_of(other) == (old self).count_of(other) + if other == name { change } else { 0 }
  }

  need = catalog.at(name)
  edit count = @counts.get_or_insert(name, 0)
  if count > 0 { @size -= need.size }
  count += change
  if count > 0 { @size += need.size }
  proof one_count_changes(catalog, old self, self, need)
}

fn Tally.pass(edit self, catalog: Catalog, edge: Edge) {
  proved require @adds_up(catalog)
  claim @adds_up(catalog)
  claim every name: Text {
    @count_of(name) == (old self).count_of(name) + edge.effect(catalog, name)
  }

  services = catalog.at(edge.demo).services
  for i, service in services {
    invariant every name: Text {
      @count_of(name)
        == (old self).count_of(name) + edge.change * services[..i].count(one => one == name)
    }

    @count(catalog, service, edge.change)
  }

  @count(catalog, edge.demo, edge.change)
}

fn edges_on(reservations: [Reservation], host: Str, catalog: ProofOnly<Catalog>) -> List<Edge> {
  claim is_in_order(result) and describes(catalog, result, reservations, host)

  var edges = List<Edge>()
  for i, one in reservations {
    invariant describes(catalog, edges, reservations[..i], host)

    if one.host != host { continue }
    edges.push(Edge { at: one.span.from, demo: one.demo, change: 1 })
    edges.push(Edge { at: one.span.until, demo: one.demo, change: -1 })
  }

  edges.sort_by(edge => edge.at)
  edges
}

// The times at which the host's reservations don't all fit, in order.
pub fn overloads(
  catalog: Catalog,
  reservations: [Reservation],
  host: Str,
  capacity: Units,
) -> List<Span> {
  claim every moment: Moment {
    (any span in result { span.has(moment) })
      == (size_at(catalog, reservations, host, moment) > capacity)
  }

  edges = edges_on(reservations, host, proof_only(catalog))
  var tally = Tally {}, found = List<Span>()
  for i, edge in edges {
    // The tally is that of the edges so far, and so holds from the last of them until this one.
    invariant every name: Text {
      tally.count_of(name) == count_after(catalog, edges[..i], name)
    }

    invariant every moment: Moment {
      (any span in found { span.has(moment) })
        == (i > 0
          and moment < edges[i - 1].at
          and size_at(catalog, reservations, host, moment) > capacity)
    }

    prove every moment: Moment {
      if is_after(edges, i, moment) { size_at(catalog, reservations, host, moment) == tally.size }
    } by {
      size_between_edges(catalog, reservations, host, edges, i, tally, moment)
    }

    if tally.size > capacity and edges[i - 1].at < edge.at {
      found.push(Span { from: edges[i - 1].at, until: edge.at })
    }

    tally.pass(catalog, edge)
  }

  prove every moment: Moment {
    if is_after(edges, edges.size, moment) { size_at(catalog, reservations, host, moment) == 0 }
  } by {
    size_between_edges(catalog, reservations, host, edges, edges.size, tally, moment)
  }

  found
}

// At every moment of the new span, all that's promised of its host would fit, and the demo isn't
// promised on another.
spec fn can_promise(
  catalog: Catalog,
  others: [Reservation],
  wanted: Reservation,
  capacity: Int,
) -> Bool {
  every moment: Moment {
    if wanted.span.has(moment) {
      size_at(catalog, others + [wanted], wanted.host, moment) <= capacity
        and every other in others {
          if other.demo == wanted.demo and other.span.has(moment) { other.host == wanted.host }
        }
    }
  }
}

fn qualifies(
  catalog: Catalog,
  others: [Reservation],
  wanted: Reservation,
  capacity: Units,
) -> Bool {
  claim result == can_promise(catalog, others, wanted, capacity)

  Reservation { demo, host, span } = wanted
  if others.any(other => other.demo == demo and other.host != host and other.span.overlaps(span)) {
    return false
  }

  not overloads(catalog, others + [wanted], host, capacity).any(time => time.overlaps(span))
}

// The smallest of these hosts that has room for the demo throughout the span, unless `current` has.
pub fn choose_host(
  catalog: Catalog,
  others: [Reservation],
  demo: Str,
  span: Span,
  capacities: Map<Text, Units>,
  current: Text?,
) -> Text? {
  // No host is promised more than it has, and nobody is refused while one has the room.
  claim match result {
    some(host) => capacities.get(host) is some(capacity)
      and can_promise(catalog, others, Reservation { demo, host, span }, capacity)
    none => every host, capacity in capacities {
      not can_promise(catalog, others, Reservation { demo, host, span }, capacity)
    }
  }

  for host in capacities.keys().sorted_by(name => (name != current, capacities[name], name)) {
    if qualifies(catalog, others, Reservation { demo, host, span }, capacities[host]) {
      return host
    }
  }

  none
}
