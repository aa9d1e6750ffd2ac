// The terms and lemmas that only the proofs in reservation.stet need.
part of reservation

// How many times the demo counts this.
spec fn weight(catalog: Catalog, demo: Str, name: Str) -> Int {
  claim result >= 0 and (result > 0) == (name == demo or catalog.services_of(demo).has(name))

  catalog.services_of(demo).count(service => service == name) + if name == demo { 1 } else { 0 }
}

spec fn Edge.effect(self, catalog: Catalog, name: Str) -> Int {
  @change * weight(catalog, @demo, name)
}

spec fn count_after(catalog: Catalog, edges: [Edge], name: Str) -> Int {
  edges.sum(edge => edge.effect(catalog, name))
}

spec fn count_at(catalog: Catalog, edges: [Edge], name: Str, moment: Moment) -> Int {
  edges.sum(edge => if edge.at <= moment { edge.effect(catalog, name) } else { 0 })
}

// At any moment, the edges so far count just what's needed then. In the end they cancel out.
spec fn describes(catalog: Catalog, edges: [Edge], reservations: [Reservation], host: Str) -> Bool {
  (every name: Text { count_after(catalog, edges, name) == 0 })
    and every name: Text, moment: Moment {
      count_at(catalog, edges, name, moment) >= 0
        and (count_at(catalog, edges, name, moment) > 0)
          == is_needed(catalog, reservations, host, name, moment)
    }
}

spec fn is_in_order(edges: [Edge]) -> Bool {
  every i in 0..edges.size {
    every j in i..edges.size { edges[i].at <= edges[j].at }
  }
}

spec fn Tally.count_of(self, name: Str) -> Int { @counts.get(name) else 0 }

spec fn Tally.share(self, need: Environment) -> Int {
  if @count_of(need.name) > 0 { need.size } else { 0 }
}

spec fn Tally.adds_up(self, catalog: Catalog) -> Bool {
  @size == catalog.environments.values().sum(need => @share(need))
}

// Exactly `passed` of the edges have come by this moment.
spec fn is_after(edges: [Edge], passed: Int, moment: Moment) -> Bool {
  0 <= passed <= edges.size
    and (passed == 0 or edges[passed - 1].at <= moment)
    and (passed == edges.size or moment < edges[passed].at)
}

proof fn counts_between_edges(
  catalog: Catalog,
  edges: [Edge],
  passed: Int,
  name: Str,
  moment: Moment,
) {
  require is_in_order(edges), is_after(edges, passed, moment)
  claim count_at(catalog, edges, name, moment) == count_after(catalog, edges[..passed], name)

  prove count_at(catalog, edges[..passed], name, moment)
    == count_after(catalog, edges[..passed], name)
}

proof fn size_between_edges(
  catalog: Catalog,
  reservations: [Reservation],
  host: Str,
  edges: [Edge],
  passed: Int,
  tally: Tally,
  moment: Moment,
) {
  require is_in_order(edges), describes(catalog, edges, reservations, host)
  require is_after(edges, passed, moment), tally.adds_up(catalog)
  require every name: Text {
    tally.count_of(name) == count_after(catalog, edges[..passed], name)
  }

  claim size_at(catalog, reservations, host, moment) == tally.size

  prove every name: Text {
    tally.count_of(name) == count_at(catalog, edges, name, moment)
  } by {
    counts_between_edges(catalog, edges, passed, name, moment)
  }
}

proof fn one_count_changes(catalog: Catalog, was: Tally, now: Tally, need: Environment) {
  require catalog.environments.get(need.name) == need, was.adds_up(catalog)
  require every name: Text {
    name == need.name or now.count_of(name) == was.count_of(name)
  }

  require now.size == was.size - was.share(need) + now.share(need)
  claim now.adds_up(catalog)
}
