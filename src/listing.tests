import ./catalog { Units }
import ./fleet { Found }
import ./samples { at, demo, service, showroom }

const nine = Moment.epoch() + 9h

// These were all reserved on h0, for an hour each, when it was large.
fn calendar_of(appointments: [(Text, Duration)]) -> Calendar {
  capacities: Map<Text, Units?> = Map.of_pairs([("h0", some(Units(20)))])
  var calendar = Calendar()
  for (name, delay) in appointments {
    booking = Booking { demo: name, start: nine + delay, minutes: 60, booked_by: "sam" }
    _ = calendar.reserve(booking, Catalog(showroom), capacities, nine)
  }

  calendar
}

fn fleet_of(capacity: Units, running: [Text] = []) -> Fleet {
  var fleet = Fleet(Catalog(showroom), ["h0"], at(0s))
  found = running.map(name => Found { name, size: fleet.catalog.at(name).size, port: 9000 })
  expect fleet.join("h0", capacity, found, at(0s))
  fleet
}

fn at_risk(calendar: Calendar, fleet: Fleet, now: Moment = nine) -> Text {
  listed = describe(calendar, fleet, now)
  listed.lines()
    .filter(line => line.ends_with(" at-risk h0"))
    .map(line => line.words().list()[1])
    .join(" ")
}

test "on a host that's too small, just those with an overload still to come are at risk" {
  calendar = calendar_of([("erp", 0s), ("wiki", 30m), ("shop", 1h + 370s), ("suite", 5h)])
  expect at_risk(calendar, fleet_of(8)) == ""
  expect at_risk(calendar, fleet_of(4), nine + 1h - 1s) == "erp wiki suite"
  expect at_risk(calendar, fleet_of(4), nine + 1h) == "suite"
}

test "visitors put a reservation at risk only if its span has begun and it's left without room" {
  calendar = calendar_of([("wiki", 0s), ("erp", 1m), ("erp", 3h)])
  var fleet = fleet_of(7, ["db", "crm"])
  expect at_risk(calendar, fleet) == ""
  fleet.arrive("crm")
  expect at_risk(calendar, fleet) == "erp" and at_risk(calendar, fleet, nine - 1h) == ""
  expect fleet.admit("crm") is not none and at_risk(calendar, fleet) == "erp"
  fleet.release("h0", "crm", at(0s))
  expect at_risk(calendar, fleet) == ""
}

test "a reserved demo that runs has its room, and a visited demo's lost service takes some" {
  var fleet = fleet_of(8, ["crm", "erp"])
  for name in ["crm", "erp"] { fleet.arrive(name) }
  expect at_risk(calendar_of([("wiki", 0s), ("erp", 1m)]), fleet) == "wiki"
}

test "a reservation is still listed once its demo or its host has left the catalog" {
  (name, expected) = each(("h0", ""), ("h1", "erp shop wiki"))
  var fleet = Fleet(Catalog([demo("wiki", 2), service("shop", 9)]), [name], at(0s))
  expect fleet.join(name, 2, [], at(0s))
  calendar = calendar_of([("erp", 0s), ("shop", 0s), ("wiki", 0s)])
  expect describe(calendar, fleet, nine).lines().size == 3 and at_risk(calendar, fleet) == expected
}

test "a restart doesn't change which reservation is at risk" {
  calendar = calendar_of([("erp", 0s), ("wiki", 1m)])
  var fleet = fleet_of(6, ["db", "shop", "wiki"])
  fleet.arrive("shop")
  expect at_risk(calendar, fleet) == "erp"
  fleet.restart("wiki", calendar.outlook(fleet.catalog, nine), at(0s))
  expect at_risk(calendar, fleet) == "erp"
}
