// What the relay's protocols have in common: short lines, and the errors that it answers with.
import net
import server/listener

pub const max_line_size = 256

pub table Refusal | word: Str {
  bad_line        | "bad-line"
  busy            | "busy"
  unknown_demo    | "unknown-demo"
  start_failed    | "start-failed"
  timed_out       | "timed-out"
  unreachable     | "unreachable"
  shutting_down   | "shutting-down"
  denied          | "denied"
  already_online  | "already-online"
  already_over    | "already-over"
  calendar_full   | "calendar-full"
  unknown_booking | "unknown-booking"
  reserved        | "reserved"
  unknown_host    | "unknown-host"
  no_room         | "no-room"
  asleep          | "asleep"
  not_now         | "not-now"
  not_saved       | "not-saved"
  maybe_saved     | "maybe-saved"
}

pub fn Refusal.line(self) -> Text { "error {@word}\n" }

pub fn refuse(edit connection: listener.Connection, refusal: Refusal) {
  connection.send(refusal.line())
}

// A shutdown doesn't wait for a line that's read this way.
pub fn read_line(edit connection: listener.Connection) -> Text {
  connection.mark_idle()
  connection.read_line(max_line_size).utf8_lossy()
}

pub fn send_goodbye(socket: net.Conn, reason: listener.EndReason) {
  match reason {
    :full => _ = Net.write(socket, Refusal.busy.line())
    :too_long => _ = Net.write(socket, Refusal.bad_line.line())
    :draining | :idle | :stopped(_) | :closed | :aborted => {}
  }
}
