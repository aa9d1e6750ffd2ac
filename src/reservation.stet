// The room that reservations take on a host over time, and which host can promise some more.
import ./catalog { Catalog, Environment, Units }

// It leaves out `until`, so one span may begin just as another ends.
pub data Span { from: Moment, until: Moment }

pub fn Span.overlaps(self, other: Span) -> Bool {
  max(@from, other.from) < min(@until, other.until)
}

pub data Reservation { demo: Text, host: Text, span: Span }

// A span begins, which is a change of 1, or ends, which is -1.
data Edge { at: Moment, demo: Text, change: Int }

// What some reservations take together. Each demo and service counts once, however many need it.
type Tally { counts: Map<Text, Int> = Map(), size: Int = 0 }

fn Tally.count(edit self, need: Environment, change: Int) {
  edit count = @counts.get_or_insert(need.name, 0)
  if count > 0 { @size -= need.size }
  count += change
  if count > 0 { @size += need.size }
}

fn Tally.pass(edit self, catalog: Catalog, edge: Edge) {
  demo = catalog.at(edge.demo)
  for service in demo.services { @count(catalog.at(service), edge.change) }
  @count(demo, edge.change)
}

fn edges_on(reservations: [Reservation], host: Str) -> List<Edge> {
  var edges = List<Edge>()
  for one in reservations {
    if one.host != host { continue }
    edges.push(Edge { at: one.span.from, demo: one.demo, change: 1 })
    edges.push(Edge { at: one.span.until, demo: one.demo, change: -1 })
  }

  edges.sort_by(edge => edge.at)
  edges
}

// The times at which the host's reservations don't all fit, in order.
pub fn overloads(
  catalog: Catalog,
  reservations: [Reservation],
  host: Str,
  capacity: Units,
) -> List<Span> {
  edges = edges_on(reservations, host)
  var tally = Tally {}, found = List<Span>()
  for i, edge in edges {
    if tally.size > capacity and edges[i - 1].at < edge.at {
      found.push(Span { from: edges[i - 1].at, until: edge.at })
    }

    tally.pass(catalog, edge)
  }

  found
}

fn qualifies(
  catalog: Catalog,
  others: [Reservation],
  wanted: Reservation,
  capacity: Units,
) -> Bool {
  Reservation { demo, host, span } = wanted
  if others.any(other => other.demo == demo and other.host != host and other.span.overlaps(span)) {
    return false
  }

  not overloads(catalog, others + [wanted], host, capacity).any(time => time.overlaps(span))
}

// The smallest of these hosts that has room for the demo throughout the span, unless `current` has.
pub fn choose_host(
  catalog: Catalog,
  others: [Reservation],
  demo: Str,
  span: Span,
  capacities: Map<Text, Units>,
  current: Text?,
) -> Text? {
  for host in capacities.keys().sorted_by(name => (name != current, capacities[name], name)) {
    if qualifies(catalog, others, Reservation { demo, host, span }, capacities[host]) {
      return host
    }
  }

  none
}
