// The `reserve` command, and what happens during a span.
import tasks
import server/scenarios { close, kill, move_clock, power_loss, start, wait }
import ./helpers {
  ask, begin_visit, dial_in, end_visit, expect_reserved, hang_up, listing, receive, redial, send,
  send_last, sign_in_staff, wiki_and_erp, with_hosts, with_showroom,
}

fn tomorrow(clock: Str) -> Text { "2027-03-02T{clock}.000Z" }

test "a reservation takes the smallest host with room, and a booking needs none" with scenarios {
  with_showroom(["big", "small"], () => {
    two = tomorrow("14:00:00")
    for demo in ["crm", "shop"] { expect_reserved("{demo} {two} 60", "small") }
    expect_reserved("wiki {two} 60", "big")
    expect ask("reserve erp {two} 60 attic") == "error unknown-host\n"
    expect ask("reserve suite {two} 60") == "error no-room\n"
    expect ask("book suite {two} 60") == "ok\n" and listing().has("suite 60 sam")

    expect ask("cancel wiki {two}") == "ok\n"
    expect_reserved("suite {two} 60", "big")
    expect ask("book suite {two} 30") == "error reserved\n"
    expect listing()
      == ["crm 60 sam reserved small", "shop 60 sam reserved small", "suite 60 sam reserved big"]
  })
}

test "a host has to have room at each moment of a span, and not for all at once" with scenarios {
  with_showroom(["big", "small"], () => {
    expect_reserved("erp {tomorrow("14:00:00")} 60 small", "small")
    expect ask("reserve wiki {tomorrow("15:05:09")} 30 small") == "error no-room\n"
    expect_reserved("wiki {tomorrow("15:05:10")} 30 small", "small")
    expect ask("reserve erp {tomorrow("14:00:00")} 61 small") == "error no-room\n"
    expect listing() == ["erp 60 sam reserved small", "wiki 30 sam reserved small"]

    expect_reserved("erp {tomorrow("14:30:00")} 30 small", "small")
    expect_reserved("wiki {tomorrow("10:00:00")} 30 small", "small")
    expect_reserved("crm {tomorrow("11:00:00")} 30 small", "small")
    expect_reserved("shop {tomorrow("10:00:00")} 120 small", "small")
    expect ask("reserve erp {tomorrow("14:45:00")} 10 big") == "error no-room\n"
  })
}

test "reserving refuses what booking does, and a host that isn't online" with scenarios {
  with_showroom(["big", "small"], () => {
    close("small")
    two = tomorrow("14:00:00")
    expect ask("reserve db {two} 60") == "error unknown-demo\n"
    expect ask("reserve erp 2027-03-01T08:00:00Z 30 attic") == "error already-over\n"
    expect ask("reserve erp {two} 60 small") == "error no-room\n"
    expect_reserved("erp {two} 60", "big")
    dial_in("small", "capacity 4\n")
    expect_reserved("erp {two} 90", "big")
    expect_reserved("erp 9999-12-31T23:59:59Z 1440", "small")
    expect send_last("sam", "reserve erp {two} {each("0", "60 big small")}\n") == "error bad-line\n"
  })
}

test "anyone can replace or cancel a reservation, however its time is written" with scenarios {
  with_hosts(wiki_and_erp, [("small", 4)], () => {
    sign_in_staff("ann", person: "ann")
    expect_reserved("wiki 2030-01-01T10:00:00Z 30", "small")
    expect send("ann", "reserve wiki 2030-01-01T11:00:00+01:00 45\n") == "reserved small\nok\n"
    expect ask("bookings") == "booking wiki 2030-01-01T10:00:00.000Z 45 ann reserved small\nok\n"
    expect ask("cancel wiki 2030-01-01T05:00:00-05:00") == "ok\n" and ask("bookings") == "ok\n"
  })
}

test "whatever fails, staff who race for a room aren't both promised it, and it's kept"
    with scenarios {
  with_showroom(["small"], () => {
    demos = ["erp", "wiki"]
    for demo in demos { sign_in_staff(demo) }
    replies = simulate(
      () => tasks.map(demos, demo => send(demo, "reserve {demo} 2030-01-01T10:00:00Z 30\n"))
    )

    power_loss()
    start([])
    sign_in_staff("sam")
    listed = listing()
    expect listed.size <= 1
    for i, demo in demos {
      if replies[i].starts_with("reserved") { expect listed == ["{demo} 30 sam at-risk small"] }
    }
  })
}

const a_minute_ago = "2027-03-01T08:59:00Z"

test "a walk-in doesn't get a reserved demo's room until the reservation ends" with scenarios {
  is_canceled = each(true, false)
  with_showroom(["small"], () => {
    expect_reserved("erp {a_minute_ago} 30", "small")
    expect receive("small") == "start erp 4\n" and send("small", "ready erp 9000\n") == ""
    begin_visit("erp")
    end_visit("erp")
    expect send("ann", "visit wiki\n") == "" and receive("small") == ""
    expect ask("status").contains("run small erp ready 0\nwaiting wiki 1\n")
    expect send("small", "stopped erp\n") == "start erp 4\n"
    expect send("small", "ready erp 9000\n") == ""

    if is_canceled { expect ask("cancel erp {a_minute_ago}") == "ok\n" } else { move_clock(29m) }

    wait(1s)
    expect receive("small") == "stop erp\n"
    expect send("small", "stopped erp\n") == "start wiki 2\n"
  })
}

test "a reserved demo that's idle elsewhere is stopped, and then started on its host"
    with scenarios {
  with_showroom(["big", "small"], () => {
    redial("big", "has wiki 2 9000\ncapacity 8\n")
    expect_reserved("wiki 2027-03-01T09:04:00Z 30", "small")
    expect receive("big") == "stop wiki\n" and receive("small") == ""
    expect send("big", "stopped wiki\n") == "" and receive("small") == "start wiki 2\n"
  })
}

test "a meeting that's under way stays where it is, and keeps its own room too" with scenarios {
  with_showroom(["big", "small"], () => {
    redial("big", "has wiki 2 9000\ncapacity 8\n")
    expect_reserved("wiki {a_minute_ago} 30", "small")
    expect send("ann", "visit suite\n") == "" and receive("big") == "" and receive("small") == ""
    expect send("bo", "visit erp\n") == ""
    expect receive("big") == "start erp 4\n" and receive("small") == ""
  })
}

test "a reserved demo that fails to start is warmed elsewhere, and keeps its host" with scenarios {
  with_showroom(["big", "small"], () => {
    expect_reserved("erp {a_minute_ago} 30", "small")
    expect receive("small") == "start erp 4\n" and send("small", "stopped erp\n") == ""
    expect receive("big") == "start erp 4\n" and send("big", "ready erp 9000\n") == ""
    expect listing() == ["erp 30 sam reserved small"]
    expect send("ann", "visit suite\n") == "" and receive("big") == ""
    begin_visit("erp")
    expect ask("status").contains("run big erp ready 1\n")
  })
}

test "a reservation waits for a visit to end, and is at risk until then" with scenarios {
  with_showroom(["small"], () => {
    expect ask("book wiki {a_minute_ago} 30") == "ok\n"
    expect receive("small") == "start wiki 2\n" and send("small", "ready wiki 9000\n") == ""
    begin_visit("wiki")
    expect_reserved("erp {a_minute_ago} 30", "small")
    expect listing() == ["erp 30 sam at-risk small", "wiki 30 sam"]
    expect send("ann", "visit shop\n") == "" and receive("small") == ""

    end_visit("wiki")
    expect receive("small") == "stop wiki\n" and send("small", "stopped wiki\n") == "start erp 4\n"
    expect listing() == ["erp 30 sam reserved small", "wiki 30 sam"]
    expect ask("status").contains("waiting shop 1\n")
  })
}

test "a reservation outlasts the relay, and is at risk while its host is away or too small"
    with scenarios {
  with_showroom(["big", "small"], () => {
    request = "erp {tomorrow("14:00:00")} 60"
    expect_reserved("{request} small", "small")
    kill()
    start([])
    sign_in_staff("sam")
    expect listing() == ["erp 60 sam at-risk small"]
    dial_in("small", "capacity 4\n")
    expect listing() == ["erp 60 sam reserved small"]

    hang_up("small")
    expect listing() == ["erp 60 sam at-risk small"]
    dial_in("small", "capacity 3\n")
    expect listing() == ["erp 60 sam at-risk small"]
    dial_in("big", "capacity 8\n")
    expect_reserved(request, "big")
    expect listing() == ["erp 60 sam reserved big"]
  })
}
