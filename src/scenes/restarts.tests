// The `restart` command.
import tasks
import server/scenarios { close, kill, listen_at, start }
import ./helpers {
  ask, begin_visit, db_and_crm, dial_in, end_visit, expect_reserved, hang_up, listing, orders_until,
  receive, redial, send, send_last, sign_in_staff, with_showroom,
}

test "a demo is restarted once however many ask, and its service is left running" with scenarios {
  with_showroom(["small"], () => {
    redial("small", "{db_and_crm}has shop 1 9001\ncapacity 4\n")
    sign_in_staff("kim")
    expect ask("restart crm") == "ok\n" and receive("small") == "stop crm\n"
    expect send("kim", "restart crm\n") == "ok\n"
    expect send("small", "stopped crm\n") == "start crm 2\n"
    expect send("kim", "restart crm\n") == "ok\n"
    expect send("small", "ready crm 9000\n") == ""

    status = ask("status")
    expect status.contains("host small online 4/4\n") and status.contains("run small crm ready 0\n")
    expect ask("restart crm") == "ok\n" and receive("small") == "stop crm\n"
  })
}

test "whoever calls a hung demo after its restart is held for the new run" with scenarios {
  with_showroom(["small"], () => {
    unharmed: List<Text> = ["erp 30 sam reserved small"]
    redial("small", "has erp 4 9000\ncapacity 4\n")
    expect_reserved("erp {Clock.now() + 2m} 30", "small")
    expect send_last("ann", "visit erp\n") == "error unreachable\n"
    close("ann")

    expect listing() == unharmed and ask("restart erp") == "ok\n"
    expect send("bo", "visit erp\nhello") == "" and ask("status").contains("waiting erp 1\n")
    expect receive("small") == "stop erp\n" and listing() == unharmed
    expect send("small", "stopped erp\n") == "start erp 4\n" and listing() == unharmed
    listen_at("erp", 9001)
    expect send("small", "ready erp 9001\n") == "" and listing() == unharmed
    expect receive("bo") == "ok\n" and receive("erp") == "hello"
  })
}

test "a walk-in only gets a restarted demo's room once that's ready" with scenarios {
  with_showroom(["small"], () => {
    redial("small", "{db_and_crm}capacity 4\n")
    expect ask("restart crm") == "ok\n" and receive("small") == "stop crm\n"
    expect send("ann", "visit erp\n") == ""
    expect send("small", "stopped crm\n") == "start crm 2\n"
    status = ask("status")
    expect status.contains("waiting erp 1\n") and not status.contains("waiting crm")

    expect send("small", "ready crm 9000\n") == "stop crm\n"
    expect send("small", "stopped crm\n") == "stop db\n"
    expect send("small", "stopped db\n") == "start erp 4\n"
  })
}

test "only staff can restart, and only a demo that's awake" with scenarios {
  with_showroom(["small"], () => {
    redial("small", "has wiki 2 9000\ncapacity 4\n")
    for name in ["db", "nope"] { expect ask("restart {name}") == "error unknown-demo\n" }
    expect ask("restart erp") == "error asleep\n" and receive("small") == ""
    expect send("ann", "visit erp\n") == "" and receive("small") == "stop wiki\n"
    expect ask("restart wiki") == "error asleep\n"
    expect send("small", "stopped wiki\n") == "start erp 4\n"

    expect send_last("sam", each("restart\n", "restart wiki now\n")) == "error bad-line\n"
    expect send_last("bo", "restart wiki\n") == "error bad-line\n"
  })
}

test "a restart is over once each host with room has failed to start the demo" with scenarios {
  with_showroom(["big", "small"], () => {
    redial("small", "has wiki 2 9000\ncapacity 4\n")
    expect ask("restart wiki") == "ok\n" and receive("small") == "stop wiki\n"
    expect send("small", "stopped wiki\n") == "start wiki 2\n"
    expect send("small", "stopped wiki\n") == "" and receive("big") == "start wiki 2\n"
    expect send("big", "stopped wiki\n") == ""
    expect orders_until(["big", "small"], Clock.monotonic() + 2m).is_empty()
    expect ask("restart wiki") == "error asleep\n"
  })
}

test "a restart needs its host's agent, and is forgotten if that hangs up" with scenarios {
  with_showroom(["small"], () => {
    redial("small", "has wiki 2 9000\ncapacity 4\n")
    hang_up("small")
    expect ask("restart wiki") == "error not-now\n"
    dial_in("small", "has wiki 2 9000\ncapacity 4\n")
    expect ask("restart wiki") == "ok\n" and receive("small") == "stop wiki\n"
    redial("small", "capacity 4\n")
    expect receive("small") == ""
  })
}

test "a restart is forgotten if the relay stops" with scenarios {
  with_showroom(["small"], () => {
    redial("small", "has wiki 2 9000\ncapacity 4\n")
    expect ask("restart wiki") == "ok\n" and receive("small") == "stop wiki\n"
    kill()
    start([])
    sign_in_staff("sam")
    expect ask("restart wiki") == "error not-now\n"
    dial_in("small", "capacity 4\n")
    expect receive("small") == "" and ask("restart wiki") == "error asleep\n"
  })
}

test "a restart ends nobody's visit, and isn't saved up until they leave" with scenarios {
  with_showroom(["small"], () => {
    redial("small", "has wiki 2 9000\ncapacity 4\n")
    begin_visit("wiki")
    expect ask("restart wiki") == "error not-now\n"
    expect send("guest", "more") == "" and receive("wiki") == "more"
    end_visit("wiki")
    expect receive("small") == ""
    expect ask("restart wiki") == "ok\n" and receive("small") == "stop wiki\n"
  })
}

test "a visitor who races with two restarts gets the old run untouched, or else the new one"
    with scenarios {
  lines = [("sam", "restart wiki\n"), ("kim", "restart wiki\n"), ("ann", "visit wiki\nhello")]
  first = each(0..3)
  with_showroom(["small"], () => {
    redial("small", "has wiki 2 9000\ncapacity 4\n")
    sign_in_staff("kim")
    listen_at("old", 9000)
    listen_at("new", 9001)
    replies = simulate(only: [], () => tasks.map_index(3, i => {
      (name, line) = lines[(first + i) % 3]
      send(name, line)
    }))

    outcome = replies.sorted().join("") + receive("small")
    if outcome == "ok\nok\nstop wiki\n" {
      expect send("small", "stopped wiki\n") == "start wiki 2\n"
      expect send("small", "ready wiki 9001\n") == "" and receive("new") == "hello"
    } else {
      expect outcome == "error not-now\nerror not-now\nok\n" and receive("old") == "hello"
    }
  })
}
