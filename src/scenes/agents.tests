// How an agent signs in, and what the relay makes of its list and its reports.
import server/scenarios { connect_to, listen_at, wait }
import ./helpers {
  ask, begin_visit, dial_in, receive, redial, send, send_last, token, wiki_and_erp, with_hosts,
  with_relay,
}

test "an agent needs its token, and a host has one agent at a time" with scenarios {
  with_relay(() => {
    connect_to("other", 7001)
    expect send_last("other", "host guess\ncapacity 4\n") == "error denied\n"
    dial_in("rack", "capacity 4\n")
    connect_to("other", 7001)
    expect send_last("other", "host {token("rack")}\ncapacity 4\n") == "error already-online\n"
    expect send("rack", "ping\n") == "pong\n"

    redial("rack", "has db 1 5432\nhas crm 2\ncapacity 4\n")
  })
}

test "a bad inventory is refused" with scenarios {
  inventory = each(
    "capacity -1\n",
    "capacity 1000000001\n",
    "has crm 2 0\n",
    "has crm 2 65536\n",
    "has CRM! 2\n",
    "has crm 2\nhas crm 2\n",
  )
  with_relay(() => dial_in("rack", inventory, answer: "error bad-line\n"))
}

test "an agent that stops pinging is dropped" with scenarios {
  with_relay(() => {
    dial_in("rack", "capacity 4\n")
    for _ in 0..3 {
      wait(20s)
      expect send("rack", "ping\n") == "pong\n"
    }

    wait(31s)
    expect send_last("rack", "") == ""
    dial_in("rack", "capacity 4\n")
  })
}

// On small, wiki is ready at port 9000 and has a visitor.
fn with_visited_wiki(scene: fn()) {
  with_hosts(wiki_and_erp, [("small", 4)], () => {
    redial("small", "has wiki 2 9000\ncapacity 4\n")
    begin_visit("wiki")
    scene()
  })
}

fn expect_visit_goes_on() {
  expect send("guest", "more") == "" and send("wiki", "reply") == "more"
  expect receive("guest") == "reply"
}

test "a new port is for new callers, and a report of what isn't running is ignored" with scenarios {
  with_visited_wiki(() => {
    listen_at("second", 9001)
    expect send("small", "ready wiki 9001\nready erp 9000\nstopped nope\n") == ""
    expect send("ann", "visit wiki\nhello") == "ok\n" and receive("second") == "hello"
    expect_visit_goes_on()
    expect ask("status") == "host small online 2/4\nrun small wiki ready 2\nok\n"
    expect receive("small") == ""
  })
}

test "a bad report drops the agent, which holds new callers and ends no visit" with scenarios {
  with_visited_wiki(() => {
    expect send_last("small", "ready wiki 0\n") == "error bad-line\n"
    expect_visit_goes_on()
    listen_at("second", 9000)
    expect send("ann", "visit wiki\n") == ""
    expect ask("status") == "host small awaited 2/4\nrun small wiki ready 1\nwaiting wiki 1\nok\n"

    dial_in("small", "has wiki 2 9000\ncapacity 4\n")
    expect receive("ann") == "ok\n" and receive("small") == ""
  })
}

test "what's listed with no port takes room, and is put away for a caller" with scenarios {
  with_hosts(wiki_and_erp, [("small", 4)], () => {
    redial("small", "has wiki 2\ncapacity 4\n")
    expect ask("status") == "host small online 2/4\nrun small wiki unsettled 0\nok\n"
    expect send("ann", "visit erp\n") == "" and receive("small") == "stop wiki\n"
    expect ask("status") == "host small online 2/4\nrun small wiki stopping 0\nwaiting erp 1\nok\n"
    expect send("small", "stopped wiki\n") == "start erp 4\n"
  })
}
