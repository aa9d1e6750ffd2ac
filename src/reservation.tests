import ./samples { showroom }

type Demo = shop | crm | wiki | erp
type Place = big | small
type Hour = Int where 0 <= it <= 5
type Capacity = Int where 0 <= it <= 10

data Drawn { demo: Demo, place: Place, hour: Hour, extra_hours: Hour }

const hours: List<Moment> = List.filled_by(12, i => Moment.epoch() + 1h * i)

fn Drawn.reservation(self) -> Reservation {
  span = Span { from: hours[@hour], until: hours[@hour + 1 + @extra_hours] }
  Reservation { demo: @demo.name, host: @place.name, span }
}

fn is_during(span: Span, moment: Moment) -> Bool { span.from <= moment < span.until }

fn plain_size(reservations: [Reservation], host: Str, moment: Moment) -> Int {
  demos = reservations
    .filter(one => one.host == host and is_during(one.span, moment))
    .map(one => one.demo)
  db_size = if demos.has("shop") or demos.has("crm") { 1 } else { 0 }
  db_size + showroom.filter(one => demos.has(one.name)).sum(one => Int(one.size))
}

test "a host is overloaded just when a plain count says so" (
  drawn: List<Drawn>,
  capacity: Capacity,
) {
  reservations = drawn.map(one => one.reservation())
  found = overloads(Catalog(showroom), reservations, "big", capacity)
  expect found.flat_map(span => [span.from, span.until]).is_sorted()
  for hour in hours {
    expect found.any(span => is_during(span, hour))
      == (plain_size(reservations, "big", hour) > capacity)
  }
}

test "a host is refused just when it would overflow, or the demo is promised elsewhere" (
  drawn: List<(Drawn, Capacity)>,
) {
  var taken = List<Reservation>()
  for (one, capacity) in drawn {
    wanted = one.reservation()
    is_fine = hours
      .filter(hour => is_during(wanted.span, hour))
      .all(
        hour => plain_size(taken + [wanted], wanted.host, hour) <= capacity
          and taken.all(
            other => other.demo != wanted.demo
              or other.host == wanted.host
              or not is_during(other.span, hour)
          )
      )
    capacities: Map<Text, Units> = Map.of_pairs([(wanted.host, Units(capacity))])
    chosen = choose_host(Catalog(showroom), taken, wanted.demo, wanted.span, capacities, none)
    expect (chosen is not none) == is_fine
    if is_fine { taken.push(wanted) }
  }
}

test "the current host is kept if it can be, and otherwise the smallest and first by name wins" {
  capacities: Map<Text, Units> = Map.of_pairs([("a", 8), ("d", 4), ("c", 4), ("b", 3)])
  span = Span { from: hours[0], until: hours[1] }
  expect choose_host(Catalog(showroom), [], "erp", span, capacities, none) == "c"
  expect choose_host(Catalog(showroom), [], "erp", span, capacities, "a") == "a"
  expect choose_host(Catalog(showroom), [], "erp", span, capacities, "b") == "c"
}
