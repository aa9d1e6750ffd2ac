// What staff can book and see.
import tasks
import server/scenarios { connect_to, kill, listen_at, power_loss, start, wait }
import ./helpers {
  ask, dial_in, receive, send, send_last, sign_in_staff, stay_quiet, token, with_relay,
}

// A scene begins just after 09:00 on 2027-03-01.
test "staff book, list and cancel appointments" with scenarios {
  with_relay(() => {
    sign_in_staff("sam")
    expect ask("book crm 2027-03-01T12:00:00.0005+01:00 30") == "ok\n"
    expect ask("book db 2027-03-01T12:00:00Z 30") == "error unknown-demo\n"
    expect ask("book crm 2027-03-01T08:00:00Z 30") == "error already-over\n"
    expect ask("bookings") == "booking crm 2027-03-01T11:00:00.000Z 30 sam\nok\n"
    expect ask("cancel crm 2027-03-01T11:00:00.000Z") == "ok\n"
    expect ask("cancel crm 2027-03-01T11:00:00Z") == "error unknown-booking\n"
    expect send_last("sam", "book crm 2027-03-01T12:00:00Z 0\n") == "error bad-line\n"
  })
}

test "a token only works for its own role" with scenarios {
  line = each("staff {token("rack")}\nbookings\n", "host {token("sam")}\ncapacity 4\n")
  with_relay(() => {
    connect_to("caller", 7001)
    expect send_last("caller", line) == "error denied\n"
  })
}

test "whatever fails, bookings that were confirmed are kept" with scenarios {
  with_relay(() => {
    demos = ["crm", "wiki"]
    for demo in demos { sign_in_staff(demo) }
    replies =
      simulate(() => tasks.map(demos, demo => send(demo, "book {demo} 2030-01-01T10:00:00Z 30\n")))

    power_loss()
    start([])
    sign_in_staff("sam")
    listed = send("sam", "bookings\n")
    for i, demo in demos {
      expect replies[i] != "ok\n" or listed.contains("booking {demo} ")
    }
  })
}

test "a booked demo is awake before its appointment, even if the relay was killed" with scenarios {
  with_relay(() => {
    sign_in_staff("sam")
    expect ask("book crm 2027-03-01T09:10:00Z 30") == "ok\n"
    kill()
    start([])

    listen_at("crm", 9000)
    dial_in("rack", "capacity 4\n")
    stay_quiet("rack", 220s)
    wait(15s)
    expect receive("rack") == "start db 1\n"
    expect send("rack", "ready db 5432\n") == "start crm 2\n"
    expect send("rack", "ready crm 9000\n") == ""
    expect send("ann", "visit crm\n") == "ok\n"
  })
}

test "staff can see what runs, and who is visiting or waiting" with scenarios {
  with_relay(() => {
    sign_in_staff("sam")
    expect ask("status") == "host rack awaited 0/0\nok\n"

    listen_at("wiki", 9000)
    dial_in("rack", "has wiki 2 9000\ncapacity 5\n")
    expect send("ann", "visit wiki\n") == "ok\n"
    expect send("bo", "visit crm\n") == ""
    expect ask("status").lines() == [
      "host rack online 3/5",
      "run rack wiki ready 1",
      "run rack db starting 0",
      "waiting crm 1",
      "ok",
    ]
  })
}
