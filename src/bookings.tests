const nine = Moment.epoch() + 9h

fn booking(demo: Str, start: Moment, minutes: Minutes = 30) -> Booking {
  Booking { demo, start, minutes, booked_by: "sam" }
}

test "a booking counts until it's over" {
  var calendar = Calendar {}
  calendar.book(booking("crm", nine + 1h), nine)
  calendar.book(booking("wiki", nine - 29m), nine)
  expect calendar.book(booking("erp", nine - 30m), nine) fails :already_over
  expect calendar.upcoming(nine).map(one => one.demo) == ["wiki", "crm"]
  expect calendar.upcoming(nine + 1m).map(one => one.demo) == ["crm"]
}

test "a full calendar still takes changes, and has room again when a booking ends" {
  var calendar = Calendar {}
  calendar.book(booking("crm", nine), nine, limit: 2)
  calendar.book(booking("erp", nine), nine, limit: 2)
  expect calendar.book(booking("wiki", nine), nine, limit: 2) fails :calendar_full
  calendar.book(booking("crm", nine, 5), nine, limit: 2)
  calendar.book(booking("wiki", nine), nine + 5m, limit: 2)
  expect calendar.upcoming(nine).map(one => one.demo) == ["erp", "wiki"]
}

test "the next appointment is the earliest that isn't over" {
  var calendar = Calendar {}
  for start in [nine + 2h, nine] { calendar.book(booking("crm", start), nine) }
  calendar.book(booking("crm2", nine, 1440), nine)
  demos: List<Text> = ["crm", "crm2", "wiki"]
  expect calendar.time_until_next(demos, nine + 29m).get("crm") == -29m
  expect calendar.time_until_next(demos, nine + 30m).get("crm") == 90m
  expect calendar.time_until_next(demos, nine + 1439m).keys() == ["crm2"]
}
