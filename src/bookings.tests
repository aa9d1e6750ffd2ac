import ./samples { showroom }

const nine = Moment.epoch() + 9h

fn booking(demo: Str, start: Moment, minutes: Minutes = 30) -> Booking {
  Booking { demo, start, minutes, booked_by: "sam" }
}

test "a booking counts until it's over" {
  var calendar = Calendar {}
  calendar.book(booking("crm", nine + 1h), nine)
  calendar.book(booking("wiki", nine - 29m), nine)
  expect calendar.book(booking("erp", nine - 30m), nine) fails :already_over
  expect calendar.upcoming(nine).map(one => one.demo) == ["wiki", "crm"]
  expect calendar.upcoming(nine + 1m).map(one => one.demo) == ["crm"]
}

test "a full calendar still takes changes, and has room again when a booking ends" {
  var calendar = Calendar {}
  calendar.book(booking("crm", nine), nine, limit: 2)
  calendar.book(booking("erp", nine), nine, limit: 2)
  expect calendar.book(booking("wiki", nine), nine, limit: 2) fails :calendar_full
  calendar.book(booking("crm", nine, 5), nine, limit: 2)
  calendar.book(booking("wiki", nine), nine + 5m, limit: 2)
  expect calendar.upcoming(nine).map(one => one.demo) == ["erp", "wiki"]
}

test "the next appointment is the earliest that isn't over" {
  var calendar = Calendar {}
  for start in [nine + 2h, nine] { calendar.book(booking("crm", start), nine) }
  calendar.book(booking("crm2", nine, 1440), nine)
  catalog = Catalog(["crm", "crm2", "wiki"].map(name => samples.demo(name, 1)))
  expect calendar.outlook(catalog, nine + 29m).appointments.get("crm") == -29m
  expect calendar.outlook(catalog, nine + 30m).appointments.get("crm") == 90m
  expect calendar.outlook(catalog, nine + 1439m).appointments.keys() == ["crm2"]
}

fn Calendar.reserve_small(edit self, wanted: Booking, now: Moment, limit: Int = max_bookings) {
  capacities: Map<Text, Units?> = Map.of_pairs([("small", some(Units(4))), ("away", none)])
  host = @reserve(wanted, Catalog(showroom), capacities, now, limit)
  expect host == "small"
}

test "reservations count toward a full calendar, and can replace what's in it" {
  var calendar = Calendar {}
  calendar.book(booking("crm", nine), nine, limit: 2)
  calendar.reserve_small(booking("shop", nine), nine, limit: 2)
  expect calendar.book(booking("wiki", nine + 2h), nine, limit: 2) fails :calendar_full
  expect calendar.reserve_small(booking("wiki", nine + 2h), nine, limit: 2) fails :calendar_full
  for demo in ["crm", "shop"] {
    calendar.reserve_small(booking(demo, nine, 5), nine, limit: 2)
  }
}

test "a reservation that's over stands in the way of nothing" {
  var calendar = Calendar {}
  calendar.reserve_small(booking("erp", nine), nine)
  end = nine + 30m
  expect calendar.reserve_small(booking("wiki", end), end - 1s) fails :no_room
  expect calendar.book(booking("erp", nine, 60), end - 1s) fails :reserved
  calendar.reserve_small(booking("wiki", end), end)
  calendar.book(booking("erp", nine, 60), end)
}

table Demo | lead_time: Duration {
  shop     | 370s
  crm      | 370s
  wiki     | 310s
  erp      | 360s
}

// Some of these spans just touch, and some overlap by a second.
const offsets: List<Duration> = [0s, 1h + 309s, 1h + 310s, 1h + 369s, 24h + 359s, 24h + 360s]

type Slot = Int where 0 <= it < 6
type Action = reserve_hour | reserve_day | cancel

fn would_fit(promised: [(Demo, Booking)]) -> Bool {
  promised.map(((demo, one)) => one.start - demo.lead_time).all(moment => {
    names = promised
      .filter(((demo, one)) => one.start - demo.lead_time <= moment < one.start + 1m * one.minutes)
      .flat_map(((demo, _)) => showroom.filter(one => one.name == demo.name))
      .flat_map(one => one.services + [one.name])
    showroom.filter(one => names.has(one.name)).sum(one => Int(one.size)) <= 4
  })
}

test "a reservation is taken just when all that's promised would fit, or else changes nothing" (
  steps: List<(Action, Demo, Slot)>,
) {
  var calendar = Calendar {}, promised = List<(Demo, Booking)>()
  for (action, demo, slot) in steps {
    wanted =
      booking(demo.name, nine + offsets[slot], if action is :reserve_day { 1440 } else { 60 })
    others = promised.filter(((other, one)) => other != demo or one.start != wanted.start)
    if action is :cancel {
      _ = calendar.cancel(wanted.demo, wanted.start)
      promised = others
    } else if would_fit(others + [(demo, wanted)]) {
      calendar.reserve_small(wanted, nine)
      promised = others + [(demo, Booking { ..wanted, host: "small" })]
    } else {
      expect calendar.reserve_small(wanted, nine) fails :no_room
    }

    listed = calendar.upcoming(nine)
    expect listed.size == promised.size and promised.all(((_, one)) => listed.has(one))
  }
}

test "a demo is reserved from its warming to its end, and the earlier appointment comes first" {
  var calendar = Calendar {}
  calendar.book(booking("crm", nine - 1m), nine - 1h)
  calendar.reserve_small(booking("shop", nine), nine - 1h)
  calendar.reserve_small(booking("shop", nine + 1s, 60), nine - 1h)
  calendar.reserve_small(booking("crm", nine + 1s), nine - 1h)

  (elapsed, expected) = each(
    (-371s, ""),
    (-370s, "shop"),
    (0s, "shop crm"),
    (30m, "crm shop"),
    (30m + 1s, "shop"),
    (61m, ""),
  )
  expect calendar.outlook(Catalog(showroom), nine + elapsed).reserved.keys().join(" ") == expected
}
