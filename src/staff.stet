// A staff member's connection, once they've signed in. Each answer ends with `ok` or an error.
import error
import tasks
import time
import server/listener
import server/rules
import ./bookings { Booking, BookingError, Minutes, database }
import ./hub
import ./restart { RestartError }
import ./wire { Refusal }

type Command =
  | book(demo: Text, start: Moment, minutes: Minutes)
  | reserve(demo: Text, start: Moment, minutes: Minutes, host: Text?)
  | cancel(demo: Text, start: Moment)
  | restart(demo: Text)
  | bookings
  | status

fn parse_command(line: Str) -> Command? {
  match line.words().list() {
    ["book", demo, start, minutes] => :book(demo, try parse_time(start), try parse_minutes(minutes))
    ["reserve", demo, start, minutes] =>
      :reserve(demo, try parse_time(start), try parse_minutes(minutes), none)
    ["reserve", demo, start, minutes, host] =>
      :reserve(demo, try parse_time(start), try parse_minutes(minutes), host)
    ["cancel", demo, start] => :cancel(demo, try parse_time(start))
    ["restart", demo] => :restart(demo)
    ["bookings"] => :bookings
    ["status"] => :status
    else => none
  }
}

// A time is kept to the second, so that the one in the list of bookings can be used to cancel.
fn parse_time(word: Str) -> Moment? { time.parse(word)?.round_down(1s) }

fn parse_minutes(word: Str) -> Minutes? { Minutes.of(try word.parse_digits(10)) }

pub fn serve(edit connection: listener.Connection, person: Str) {
  connection.idle_timeout = 10m  // They may be typing by hand.
  connection.send("ok\n")
  loop {
    command = parse_command(wire.read_line(edit connection))
      else return wire.refuse(edit connection, :bad_line)
    connection.send((run(command, person) + "ok\n") catch refusal { refusal.line() })
  }
}

// Returns the lines that come before the `ok`.
fn run(command: Command, person: Str) -> Text {
  match command {
    :book(demo, start, minutes) => book(Booking { demo, start, minutes, booked_by: person })
    :reserve(demo, start, minutes, host) =>
      return "reserved {reserve(Booking { demo, start, minutes, booked_by: person, host })}\n"
    :cancel(demo, start) => cancel(demo, start)
    :restart(demo) => restart_demo(demo)
    :bookings => return hub.describe_bookings(database.state(), Clock.now())
    :status => return hub.describe()
  }

  ""
}

table refusal_for(reason: BookingError) -> Refusal {
  :already_over  => :already_over
  :calendar_full => :calendar_full
  :reserved      => :reserved
  :unknown_host  => :unknown_host
  :no_room       => :no_room
}

fn book(booking: Booking) {
  if not hub.has_demo(booking.demo) { fail Refusal.unknown_demo }
  database.change(rules.no_caller(), (calendar, tx) => calendar.book(booking, tx.now)) catch e {
    match e {
      BookingError(reason) => fail refusal_for(reason)
      error.Error(cause) => fail report_save_failure(cause)
    }
  }
}

// The room is checked and taken in one change, so two people can't both be promised it.
fn reserve(booking: Booking) -> Text {
  if not hub.has_demo(booking.demo) { fail Refusal.unknown_demo }
  catalog = hub.shared_catalog()
  capacities = hub.capacities()
  host = database.change(
    rules.no_caller(),
    (calendar, tx) => calendar.reserve(booking, catalog, capacities, tx.now),
  ) catch e {
    match e {
      BookingError(reason) => fail refusal_for(reason)
      error.Error(cause) => fail report_save_failure(cause)
    }
  }

  // Until there's a plan, a walk-in could still join an idle demo in the reserved room.
  hub.ask_for_plan()
  host
}

fn cancel(demo: Str, start: Moment) {
  was_booked = database.change(
    rules.no_caller(),
    (calendar, _) => calendar.cancel(demo, start),
  ) catch e {
    fail report_save_failure(e)
  }

  if not was_booked { fail Refusal.unknown_booking }
}

fn restart_demo(demo: Str) {
  // Each restart tries a plan, so a long batch of them mustn't keep the other connections waiting.
  _ = tasks.yield_now()
  outlook = database.state().outlook(hub.shared_catalog(), Clock.now())
  hub.restart(demo, outlook) catch RestartError(reason) {
    fail match reason {
      :unknown_demo => Refusal.unknown_demo
      :asleep => Refusal.asleep
      :not_now => Refusal.not_now
    }
  }
}

fn report_save_failure(cause: error.Error) -> Refusal {
  Log.line("can't save the calendar: {cause}")
  if cause.had_no_effect() { :not_saved } else { :maybe_saved }
}
