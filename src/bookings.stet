// The appointments, which are all that the relay saves. Agents tell it the rest when they dial in.
import server/saved_state
import server/store
import ./agenda
import ./catalog { Catalog, Units }
import ./outlook { InSpan, Outlook }
import ./reservation { Reservation, Span }

const max_bookings = 10_000
const max_minutes = 24 * 60

pub type Minutes = Int where 1 <= it <= max_minutes

// A booking is known by its demo and its start, so it's safe to send one again.
pub data Booking {
  demo: Text,
  start: Moment,
  minutes: Minutes,
  booked_by: Text,
  host: Text? = none,  // where its room is set aside, if it's a reservation
}

pub type BookingError = already_over | calendar_full | reserved | unknown_host | no_room

data Details { minutes: Minutes, booked_by: Text, host: Text? = none }

data Indexes { reserved: store.Index<(Text, Moment)> }

Indexes is store.Indexes<(Text, Moment), Details> {
  fn add_keys(edit self, key: (Text, Moment), details: Details) {
    if details.host is not none { @reserved.add(key) }
  }
}

pub type Calendar {
  bookings: store.Table<(Text, Moment), Details, store.InMemory, Indexes> = store.Table(),
}

pub Calendar is store.Tables
pub const database = saved_state.Database<Calendar>.new()

pub Calendar is saved_state.Stored {
  fn rules(_before: Calendar, _after: Calendar, edit _tx: saved_state.Tx) {}
}

pub fn Calendar.new() -> Calendar { Calendar {} }

fn is_over(start: Moment, minutes: Minutes, now: Moment) -> Bool { start + 1m * minutes <= now }

fn span_of(start: Moment, minutes: Minutes, lead_time: Duration) -> Span {
  Span { from: start - lead_time, until: start + 1m * minutes }
}

pub fn Booking.span(self, catalog: Catalog) -> Span {
  span_of(@start, @minutes, agenda.lead_time(catalog, @demo))
}

pub fn Calendar.book(edit self, booking: Booking, now: Moment, limit: Int = max_bookings) {
  require booking.host is none

  Booking { demo, start, minutes, booked_by, .. } = booking
  @make_space_for(booking, now, limit)
  if @reserved_host(demo, start, now) is not none { fail BookingError.reserved }
  @bookings.put((demo, start), Details { minutes, booked_by })
}

// Sets room aside on the booking's host, or chooses one if it names none, and returns the host.
// `capacities` has every host, with none for one that isn't online.
pub fn Calendar.reserve(
  edit self,
  booking: Booking,
  catalog: Catalog,
  capacities: Map<Text, Units?>,
  now: Moment,
  limit: Int = max_bookings,
) -> Text {
  Booking { demo, start, minutes, booked_by, host: named } = booking
  @make_space_for(booking, now, limit)
  if named is some(name) and not capacities.has(name) { fail BookingError.unknown_host }

  var eligible = Map<Text, Units>()
  for name, capacity in capacities {
    if capacity is some(units) and (named is none or name == named) { eligible[name] = units }
  }

  span = booking.span(catalog)
  others = @reservations_beside(booking, catalog, now)
  current = @reserved_host(demo, start, now)
  host = reservation.choose_host(catalog, others, demo, span, eligible, current)
    else fail BookingError.no_room
  @bookings.put((demo, start), Details { minutes, booked_by, host })
  host
}

fn Calendar.reserved_host(self, demo: Str, start: Moment, now: Moment) -> Text? {
  details = try @bookings.get((demo, start))
  if is_over(start, details.minutes, now) { none } else { details.host }
}

// The reservations that overlap the booking's span and aren't over, but for one that it replaces.
fn Calendar.reservations_beside(
  self,
  booking: Booking,
  catalog: Catalog,
  now: Moment,
) -> List<Reservation> {
  Span { from, until } = booking.span(catalog)
  var found = List<Reservation>()
  for demo in catalog.demo_names() {
    lead_time = agenda.lead_time(catalog, demo)
    for row in @bookings
        .all_by(it => it.reserved)
        .under(demo)
        .from((demo, from - 1m * max_minutes)) {
      (_, start) = row.key()
      Details { minutes, host: some(host), .. } = row.value() else panic("it's a reservation")
      span = span_of(start, minutes, lead_time)
      if span.from >= until { break }
      if span.until <= max(from, now) or (start == booking.start and demo == booking.demo) {
        continue
      }

      found.push(Reservation { demo, host, span })
    }
  }

  found
}

// Fails unless the calendar can take the booking, which isn't yet added.
fn Calendar.make_space_for(edit self, booking: Booking, now: Moment, limit: Int) {
  Booking { demo, start, minutes, .. } = booking
  if is_over(start, minutes, now) { fail BookingError.already_over }
  if not @bookings.has((demo, start)) and @bookings.size() >= limit {
    @remove_finished(now)
    if @bookings.size() >= limit { fail BookingError.calendar_full }
  }
}

fn Calendar.remove_finished(edit self, now: Moment) {
  for (key, details) in @bookings.all().to_list() {
    if is_over(key.1, details.minutes, now) { @bookings.remove(key) }
  }
}

// Returns false if there was no such booking.
pub fn Calendar.cancel(edit self, demo: Str, start: Moment) -> Bool {
  was_booked = @bookings.has((demo, start))
  @bookings.remove((demo, start))
  was_booked
}

// The bookings that aren't over, the earliest first.
pub fn Calendar.upcoming(self, now: Moment) -> List<Booking> {
  var upcoming = List<Booking>()
  for ((demo, start), Details { minutes, booked_by, host }) in @bookings.all().to_list() {
    if not is_over(start, minutes, now) {
      upcoming.push(Booking { demo, start, minutes, booked_by, host })
    }
  }

  upcoming.sort_by(booking => booking.start)
  upcoming
}

pub fn Calendar.outlook(self, catalog: Catalog, now: Moment) -> Outlook {
  appointments = @time_until_next(catalog, now)
  reserved = @reservations_in_span(catalog, appointments, now)
  Outlook { appointments, reserved }
}

// The time until each booked demo's next appointment. It's negative once that has begun.
fn Calendar.time_until_next(self, catalog: Catalog, now: Moment) -> Map<Text, Duration> {
  var times = Map<Text, Duration>()
  for demo, environment in catalog.environments {
    if environment.kind is not :demo { continue }
    for row in @bookings.all().under(demo).from((demo, now - 1m * max_minutes)) {
      (_, start) = row.key()
      if is_over(start, row.value().minutes, now) { continue }
      times[demo] = start - now
      break
    }
  }

  times
}

// `appointments` saves looking at demos that aren't due.
fn Calendar.reservations_in_span(
  self,
  catalog: Catalog,
  appointments: Map<Text, Duration>,
  now: Moment,
) -> Map<Text, InSpan> {
  if @bookings.all_by(it => it.reserved).limit(1).count() == 0 { return Map() }

  var found = List<(Moment, Text, Text)>()
  for demo, time_left in appointments {
    lead_time = agenda.lead_time(catalog, demo)
    if time_left > lead_time { continue }
    for row in @bookings
        .all_by(it => it.reserved)
        .from((demo, now - 1m * max_minutes))
        .through((demo, now + lead_time)) {
      (_, start) = row.key()
      Details { minutes, host: some(host), .. } = row.value() else panic("it's a reservation")
      if is_over(start, minutes, now) { continue }
      found.push((start, demo, host))
    }
  }

  var reserved = Map<Text, InSpan>()
  for (start, demo, host) in found.sorted() {
    reserved.get_or_insert(demo, InSpan { host, starts: Set() }).starts.add(start)
  }

  reserved
}
