// The appointments, which are all that the relay saves. Agents tell it the rest when they dial in.
import server/saved_state
import server/store

const max_bookings = 10_000
const max_minutes = 24 * 60

pub type Minutes = Int where 1 <= it <= max_minutes

// A booking is known by its demo and its start, so it's safe to send one again.
pub data Booking { demo: Text, start: Moment, minutes: Minutes, booked_by: Text }

pub type BookingError = already_over | calendar_full

data Details { minutes: Minutes, booked_by: Text }

pub type Calendar { bookings: store.Table<(Text, Moment), Details> = store.Table() }
pub Calendar is store.Tables
pub const database = saved_state.Database<Calendar>.new()

pub Calendar is saved_state.Stored {
  fn rules(_before: Calendar, _after: Calendar, edit _tx: saved_state.Tx) {}
}

pub fn Calendar.new() -> Calendar { Calendar {} }

fn is_over(start: Moment, minutes: Minutes, now: Moment) -> Bool { start + 1m * minutes <= now }

pub fn Calendar.book(edit self, booking: Booking, now: Moment, limit: Int = max_bookings) {
  Booking { demo, start, minutes, booked_by } = booking
  if is_over(start, minutes, now) { fail BookingError.already_over }
  if not @bookings.has((demo, start)) and @bookings.size() >= limit {
    @remove_finished(now)
    if @bookings.size() >= limit { fail BookingError.calendar_full }
  }

  @bookings.put((demo, start), Details { minutes, booked_by })
}

fn Calendar.remove_finished(edit self, now: Moment) {
  for (key, details) in @bookings.all().to_list() {
    if is_over(key.1, details.minutes, now) { @bookings.remove(key) }
  }
}

// Returns false if there was no such booking.
pub fn Calendar.cancel(edit self, demo: Str, start: Moment) -> Bool {
  was_booked = @bookings.has((demo, start))
  @bookings.remove((demo, start))
  was_booked
}

// The bookings that aren't over, the earliest first.
pub fn Calendar.upcoming(self, now: Moment) -> List<Booking> {
  var upcoming = List<Booking>()
  for ((demo, start), Details { minutes, booked_by }) in @bookings.all().to_list() {
    if not is_over(start, minutes, now) {
      upcoming.push(Booking { demo, start, minutes, booked_by })
    }
  }

  upcoming.sort_by(booking => booking.start)
  upcoming
}

// The time until each of these demos' next appointment. It's negative once that has begun.
pub fn Calendar.time_until_next(self, demos: [Text], now: Moment) -> Map<Text, Duration> {
  var times = Map<Text, Duration>()
  for demo in demos {
    for row in @bookings.all().under(demo).from((demo, now - 1m * max_minutes)) {
      (_, start) = row.key()
      if is_over(start, row.value().minutes, now) { continue }
      times[demo] = start - now
      break
    }
  }

  times
}
