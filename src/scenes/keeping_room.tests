// Room that's kept for one demo, while others come for it.
import server/scenarios { listen_at }
import /src/catalog { Environment }
import /src/samples { demo, service }
import ./helpers {
  ask, begin_visit, book_in, db_and_crm, orders_until, receive, redial, send, with_hosts,
}

const slow_service: List<Environment> = [
  service("db", 2, 1m),
  demo("crm", 2, ["db"], 1m),
  demo("wiki", 2, [], 10s),
]

test "a booked demo keeps its room while its service starts" with scenarios {
  is_called = each(true, false)
  with_hosts(slow_service, [("big", 4), ("small", 3)], () => {
    book_in("crm", 7m)
    expect receive("big") == "start db 2\n"
    if is_called { expect send("ann", "visit wiki\n") == "" } else { book_in("wiki", 5m) }
    expect receive("big") == "" and receive("small") == "start wiki 2\n"
    expect send("big", "ready db 5432\n") == "start crm 2\n" and receive("small") == ""
  })
}

test "a visitor with nowhere else to go displaces a booking whose service is starting"
    with scenarios {
  with_hosts(slow_service, [("big", 4)], () => {
    book_in("crm", 7m)
    expect receive("big") == "start db 2\n"
    expect send("ann", "visit wiki\n") == "" and receive("big") == "start wiki 2\n"
  })
}

const small_demos: List<Environment> = [
  service("db", 1),
  demo("crm", 2, ["db"], 1m),
  demo("blog", 1, [], 10s),
  demo("wiki", 1, [], 10s),
  demo("chat", 1, [], 1m),
]

// A visitor joins crm, whose service then dies and fails to restart. Returns when that was.
fn lose_visited_service() -> MonotonicTime {
  begin_visit("crm")
  expect send("small", "stopped db\n") == "start db 1\n"
  failed_at = Clock.monotonic()
  expect send("small", "stopped db\n") == ""
  failed_at
}

fn expect_service_retried(failed_at: MonotonicTime) {
  expect orders_until(["small"], failed_at + 59s).is_empty()
  expect orders_until(["small"], failed_at + 62s) == ["small start db 1"]
  expect send("small", "ready db 5432\n") == ""
}

test "a caller waits for their own stop, and doesn't borrow a lost service's room" with scenarios {
  with_hosts(small_demos, [("small", 4)], () => {
    redial("small", "{db_and_crm}has blog 1 9001\ncapacity 4\n")
    failed_at = lose_visited_service()
    expect send("ann", "visit wiki\n") == "" and receive("small") == "stop blog\n"
    expect_service_retried(failed_at)
    expect send("small", "stopped blog\n") == "start wiki 1\n"
  })
}

test "a restart isn't lost to a caller whose stop is slow" with scenarios {
  with_hosts(small_demos, [("small", 5)], () => {
    redial("small", "{db_and_crm}has blog 1 9001\nhas chat 1 9002\ncapacity 5\n")
    failed_at = lose_visited_service()
    expect ask("restart chat") == "ok\n" and receive("small") == "stop chat\n"
    called = Clock.monotonic()
    expect send("ann", "visit wiki\n") == "" and receive("small") == "stop blog\n"
    expect_service_retried(failed_at)

    expect orders_until(["small"], called + 65s).is_empty()
    expect send("small", "stopped chat\n") == "start chat 1\n"
    expect orders_until(["small"], called + 130s).is_empty()
    expect send("small", "stopped blog\n") == "start wiki 1\n"
  })
}

test "a later caller doesn't borrow the room of one who waits for a service" with scenarios {
  with_hosts(small_demos, [("small", 4)], () => {
    redial("small", "has blog 1 9002\ncapacity 4\n")
    listen_at("crm", 9000)
    listen_at("wiki", 9001)
    expect send("ann", "visit crm\n") == "" and receive("small") == "start db 1\n"
    expect send("bo", "visit wiki\n") == "" and receive("small") == "stop blog\n"
    expect send("small", "ready db 5432\n") == "start crm 2\n"
    expect send("small", "stopped blog\n") == "start wiki 1\n"
    expect send("small", "ready crm 9000\nready wiki 9001\n") == ""
    expect receive("ann") == "ok\n" and receive("bo") == "ok\n"
  })
}
