// A visit, from the call to its end.
import error
import net
import tasks
import server/scenarios {
  checkpoint, close, host, kill, listen_at, partition, send_sigterm, start, wait, write_bytes,
}
import ./helpers {
  Setup, accept, ask, call_from_laptop, dial_in, listen_on, orders_until, receive, send, send_last,
  sign_in_staff, stay_quiet, wiki_and_erp, with_hosts, with_relay,
}

test "a visitor is held while the demo wakes, and their early bytes arrive first" with scenarios {
  with_relay(() => {
    listen_at("crm", 9000)
    dial_in("rack", "capacity 4\n")
    expect send("ann", "visit crm\r\nGET / HTTP/1.1\r\n") == ""
    expect receive("rack") == "start db 1\n"
    expect send("rack", "ready db 5432\n") == "start crm 2\n"
    stay_quiet("rack", 1m)
    expect write_bytes("ann", [0, 255, 10], 1s).bytes() == ""

    expect send("rack", "ready crm 9000\n") == ""
    expect send("ann", "late") == "ok\n"
    expect write_bytes("crm", "hello", 1s).bytes()
      == concat(["GET / HTTP/1.1\r\n", [0, 255, 10], "late"])
    expect receive("ann") == "hello"
    close("crm")
    expect send_last("ann", "") == ""
  })
}

test "each visitor reaches the machine and the port that their demo is on" with scenarios {
  Setup { hosts: ["rack", "shelf"], are_hosts_remote: true }.run(() => {
    places: List<(Text, Text, net.Port)> = [
      ("wiki", "rack", 9000),
      ("shop", "shelf", 9000),
      ("crm", "shelf", 9001),
    ]
    listeners = places.map(((_, machine, port)) => listen_on(machine, port))
    for (demo, _, _) in places { expect send(demo, "visit {demo}\nhello {demo}") == "" }

    dial_in("rack", "has wiki 2 9000\ncapacity 2\n")
    dial_in("shelf", "has db 1 5432\nhas crm 2 9001\ncapacity 5\n", answer: "ok\nstart shop 2\n")
    expect send("shelf", "ready shop 9000\n") == ""

    for i, (demo, _, _) in places {
      expect accept(listeners[i]).next() == some("hello {demo}".bytes)
    }
  })
}

test "early bytes keep their order when they race with the demo, or overflow the buffer"
    with scenarios {
  size = each(1, 65_536, 100_000)
  early = List.filled_by(size, i => u8(i % 251))
  with_relay(() => {
    listen_at("wiki", 9000)
    dial_in("rack", "capacity 4\n")
    _ = write_bytes("ann", concat(["visit wiki\n", early]), 1s)
    _ = simulate(
      only: [],
      () => tasks.all(() => send("ann", "late"), () => send("rack", "ready wiki 9000\n")),
    )
    expect write_bytes("wiki", "", 1s).bytes() == concat([early, "late"])
  })
}

test "visitors who call at once cause one start" with scenarios {
  with_relay(() => {
    for i in 0..3 { listen_at("wiki-{i}", 9000) }
    dial_in("rack", "capacity 8\n")
    _ = simulate(only: [], () => tasks.map_index(3, i => send("visitor-{i}", "visit wiki\n{i}")))
    expect send("rack", "ready wiki 9000\n") == "start wiki 2\n"
    expect tasks.map_index(3, i => receive("wiki-{i}")).sorted() == ["0", "1", "2"]
    expect receive("rack") == ""
  })
}

test "a visit outlasts a long silence, a reader's pause and the agent's connection" with scenarios {
  with_relay(() => {
    listen_at("wiki", 9000)
    dial_in("rack", "has wiki 2 9000\ncapacity 2\n")
    expect send("ann", "visit wiki\n") == "ok\n"
    page = "x".repeat(100_000)
    expect send("wiki", page) == ""
    wait(5m)
    expect send("ann", "still here") == page
    expect receive("wiki") == "still here"
  })
}

test "the relay reads only so far ahead of a stalled reader, and keeps the order" with scenarios {
  (reader, writer) = each((0, 1), (1, 0))
  page = List.filled_by(10 << 20, i => u8(i % 251))
  with_relay(() => {
    listener = net.listen("127.0.0.1", 9000)
    dial_in("rack", "has wiki 2 9000\ncapacity 2\n")
    sides = [call_from_laptop("wiki"), accept(listener)]
    expect sides[0].next() == some("ok\n".bytes)
    :sent(count) = Net.write_counted(sides[writer], page, 10m) else panic("the write failed")
    expect 8 << 20 <= count < 9 << 20

    var heard = List<u8>()
    while heard.size < count and sides[reader].next() is some(chunk) { heard.extend(chunk) }
    expect heard == page[..count]
  })
}

test "a visitor is told why they can't be put through" with scenarios {
  with_relay(() => {
    dial_in("rack", "has wiki 2 9000\ncapacity 2\n")
    expect send_last("ann", "visit wiki\n") == "error unreachable\n"

    expect send("bo", "visit crm\n") == ""
    stay_quiet("rack", 9m)
    expect receive("bo") == ""
    stay_quiet("rack", 1m)
    expect send_last("bo", "") == "error timed-out\n"

    expect send("cy", "visit crm\n") == ""
    since = checkpoint()
    send_sigterm()
    expect send_last("cy", "") == "error shutting-down\n"
    expect since.exit_codes() == [0]
  })
}

test "a demo that wakes after its caller has timed out is open for the next one" with scenarios {
  with_hosts(wiki_and_erp, [("small", 4)], flags: "--max-wait=3s", () => {
    listen_at("wiki", 9000)
    ann = call_from_laptop("wiki", pause: 2900ms)
    expect Net.peek(ann) is :quiet
    wait(200ms)
    expect Net.peek(ann) is :has_input and ann.next() == some("error timed-out\n".bytes)

    expect receive("small") == "start wiki 2\n" and send("small", "ready wiki 9000\n") == ""
    expect send("bo", "visit wiki\n") == "ok\n" and receive("small") == ""
  })
}

test "nothing is put away for a waiting visitor who has reset their connection" with scenarios {
  early_size = each(100, 100_000)
  with_relay(() => {
    sign_in_staff("sam")
    ann = call_from_laptop("shop", "x".repeat(early_size))
    expect ask("status") == "host rack awaited 0/0\nwaiting shop 1\nok\n"

    net.reset(ann)
    wait(1s)
    expect ask("status") == "host rack awaited 0/0\nok\n"
    dial_in("rack", "has wiki 2 9000\ncapacity 2\n")
    stay_quiet("rack", 20s)
  })
}

test "a visitor who has finished sending waits on, until they vanish" with scenarios {
  with_relay(() => {
    sign_in_staff("sam")
    ann = call_from_laptop("shop")
    Net.shutdown(ann)
    wait(4m)
    expect ask("status") == "host rack offline 0/0\nwaiting shop 1\nok\n"

    partition([host("laptop")])
    wait(201s)  // TCP's keepalive gives up within 200 seconds.
    expect ask("status") == "host rack offline 0/0\nok\n"
  })
}

test "a silent demo stays awake for its visitor, until they vanish" with scenarios {
  has_finished_sending = each(false, true)
  with_relay(() => {
    listen_at("wiki", 9000)
    dial_in("rack", "has wiki 2 9000\ncapacity 2\n")
    ann = call_from_laptop("wiki")
    expect ann.next() == some("ok\n".bytes)
    if has_finished_sending { Net.shutdown(ann) }
    expect send("bo", "visit shop\n") == ""
    stay_quiet("rack", 4m)

    // TCP's keepalive gives up within 200 seconds, and the relay then notices within a minute.
    partition([host("laptop")])
    expect orders_until(["rack"], Clock.monotonic() + 260s) == ["rack stop wiki"]
  })
}

test "a reset ends a visit whose other side has stopped both sending and reading" with scenarios {
  (stalled, broken) = each((0, 1), (1, 0))
  with_relay(() => {
    listener = net.listen("127.0.0.1", 9000)
    dial_in("rack", "has wiki 2 9000\ncapacity 2\n")
    sides = [call_from_laptop("wiki"), accept(listener)]
    Net.shutdown(sides[stalled])
    sides[broken].add("x".repeat(100_000))
    expect send("bo", "visit shop\n") == ""
    stay_quiet("rack", 2m)

    net.reset(sides[broken])
    expect orders_until(["rack"], Clock.monotonic() + 1m) == ["rack stop wiki"]
  })
}

test "neither side takes a visit that the relay cut short for a whole one" with scenarios {
  is_killed = each(false, true)
  with_relay(() => {
    listener = net.listen("127.0.0.1", 9000)
    dial_in("rack", "has wiki 2 9000\ncapacity 2\n")
    sides = [call_from_laptop("wiki"), accept(listener)]
    expect sides[0].next() == some("ok\n".bytes)

    if is_killed { kill() } else { send_sigterm() }
    wait(5s)
    for side in sides { expect side.next() fails error.Error { cause: :gone, .. } }
  })
}

test "a demo and its service make way only once their last visitor has left" with scenarios {
  with_relay(() => {
    for i in 0..2 { listen_at("crm-{i}", 9000) }
    dial_in("rack", "has db 1 5432\nhas crm 1 9000\ncapacity 2\n")
    for name in ["ann", "bo"] { expect send(name, "visit crm\n") == "ok\n" }
    expect send("cy", "visit shop\n") == ""
    for i in 0..2 { _ = receive("crm-{i}") }

    for name in ["ann", "crm-0"] { close(name) }
    stay_quiet("rack", 1m)
    for name in ["bo", "crm-1"] { close(name) }
    expect receive("rack") == "stop crm\n"
    expect send("rack", "stopped crm\n") == "stop db\n"
    expect send("rack", "stopped db\n") == "start shop 2\n"
  })
}

test "a visitor who races with an eviction is never put through to a stopping demo" with scenarios {
  demos = each(["wiki", "shop"], ["shop", "wiki"])
  with_relay(() => {
    listen_at("backend", 9000)
    dial_in("rack", "has wiki 2 9000\ncapacity 2\n")
    replies = simulate(only: [], () => tasks.map(demos, name => send(name, "visit {name}\n")))
    outcome = replies.join("") + receive("rack")
    expect outcome == "ok\n" or outcome == "stop wiki\n"
  })
}

test "a start isn't repeated when the agent or the relay comes back" with scenarios {
  is_relay_killed = each(false, true)
  with_relay(() => {
    listen_at("wiki", 9000)
    dial_in("rack", "capacity 4\n")
    expect send("ann", "visit wiki\n") == ""
    expect receive("rack") == "start wiki 2\n"
    close("rack")
    if is_relay_killed {
      kill()
      start([])
    }

    expect send("bo", "visit wiki\n") == ""
    dial_in("rack", "has wiki 2\ncapacity 4\n")
    expect send("rack", "ready wiki 9000\n") == ""
    expect receive("bo") == "ok\n"
  })
}

test "visitors are told when their demo fails to start" with scenarios {
  with_relay(() => {
    dial_in("rack", "capacity 4\n")
    expect send("ann", "visit wiki\n") == ""
    expect send("rack", "stopped wiki\n") == "start wiki 2\n"
    expect send_last("ann", "") == "error start-failed\n"
    expect send_last("bo", "visit wiki\n") == "error start-failed\n"

    stay_quiet("rack", 1m)
    expect send("cy", "visit wiki\n") == ""
    expect receive("rack") == "start wiki 2\n"
  })
}
