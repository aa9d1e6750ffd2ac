// The calendar as it stands at one moment, which is all that the fleet needs to know of it.

// A demo's reservations whose spans are running: the earliest one's host, and when each is for.
pub data InSpan { host: Text, starts: Set<Moment> }

pub data Outlook {
  // The time until each booked or reserved demo's next appointment, negative once that has begun.
  appointments: Map<Text, Duration> = Map(),

  // Those of them that are in a reservation's span, the earliest first and then by name.
  reserved: Map<Text, InSpan> = Map(),
}
