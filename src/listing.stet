// The answer to `bookings`: a line for each, which for a reservation says whether it's at risk.
import ./allotment
import ./bookings { Booking, Calendar }
import ./catalog { Catalog }
import ./fleet { Fleet }
import ./outlook { Outlook }
import ./reservation { Reservation, Span }

// What's amiss on a host that's online.
data Trouble {
  overloads: List<Span>,   // when its reservations don't all fit, in order
  crowded_out: Set<Text>,  // the reserved demos whose room other demos' visitors have now
}

pub fn describe(calendar: Calendar, fleet: Fleet, now: Moment) -> Text {
  upcoming = calendar.upcoming(now)
  troubles = find_troubles(upcoming, calendar.outlook(fleet.catalog, now), fleet)

  var lines = ""
  for one in upcoming {
    lines.add("booking {one.demo} {one.start} {one.minutes} {one.booked_by}")
    if one.host is some(host) {
      is_safe = troubles.get(host) is some(trouble) and not trouble.affects(one, fleet.catalog, now)
      lines.add(" {if is_safe { "reserved" } else { "at-risk" }} {host}")
    }

    lines.add("\n")
  }

  lines
}

fn find_troubles(upcoming: [Booking], outlook: Outlook, fleet: Fleet) -> Map<Text, Trouble> {
  reservations = upcoming.filter_map(one => {
    if not fleet.catalog.has_demo(one.demo) { return none }
    some(Reservation { host: try one.host, demo: one.demo, span: one.span(fleet.catalog) })
  })

  var troubles = Map<Text, Trouble>()
  for name, host in fleet.hosts {
    if host.link is not :online { continue }
    reserved =
      allotment.reserved_on(fleet.catalog, outlook.reserved, fleet.restarts, name, host.capacity)
    troubles[name] = Trouble {
      overloads: reservation.overloads(fleet.catalog, reservations, name, host.capacity),
      crowded_out: allotment.crowded_out(fleet.catalog, reserved, host, fleet.waiting.keys()),
    }
  }

  troubles
}

fn Trouble.affects(self, booking: Booking, catalog: Catalog, now: Moment) -> Bool {
  if not catalog.has_demo(booking.demo) { return false }
  span = booking.span(catalog)
  if span.from <= now and @crowded_out.has(booking.demo) { return true }

  rest = Span { from: max(span.from, now), until: span.until }
  next = @overloads.get(@overloads.partition_point(time => time.until <= rest.from))
  next is some(time) and time.overlaps(rest)
}
