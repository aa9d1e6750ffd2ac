// Which host gets a demo after a start has failed.
import server/scenarios { listen_at, wait }
import /src/samples { demo, showroom }
import ./helpers {
  ask, begin_visit, book_in, end_visit, expect_reserved, listing, orders_until, receive, redial,
  send, with_hosts, with_showroom,
}

const both: List<Text> = ["big", "small"]

test "a reserved demo that's ready elsewhere isn't sent back to the host that failed it"
    with scenarios {
  with_showroom(both, () => {
    began = Clock.monotonic()
    expect_reserved("erp {Clock.now() + 200s} 30 small", "small")
    expect orders_until(both, began + 1m) == ["small start erp 4"]
    expect send("small", "stopped erp\n") == ""
    expect orders_until(both, began + 2m) == ["big start erp 4"]
    expect send("big", "ready erp 9000\n") == ""
    for time in [160s, 200s] {
      expect listing() == ["erp 30 sam reserved small"]
      expect orders_until(both, began + time).is_empty()
    }

    begin_visit("erp")
    expect listing() == ["erp 30 sam reserved small"]
    end_visit("erp")
    wait(1s)
    expect send("big", "stopped erp\n") == "" and receive("small") == "start erp 4\n"
  })
}

test "with no failure, a reserved demo that's awake elsewhere moves to its host" with scenarios {
  with_showroom(both, () => {
    redial("big", "has erp 4 9000\ncapacity 8\n")
    expect_reserved("erp {Clock.now() + 200s} 30 small", "small")
    expect receive("big") == "stop erp\n"
    expect send("big", "stopped erp\n") == "" and receive("small") == "start erp 4\n"
  })
}

type Span = same | renewed | overlapping | added_later | after_the_failure

test "a failure keeps a demo from moving during the spans that it fell in, and no others"
    with scenarios {
  span = each(Span.all)
  with_showroom(both, () => {
    (first, second) = (Clock.now() + 300s, Clock.now() + 330s)
    if span is :after_the_failure {
      expect ask("book erp {first} 30") == "ok\n"
    } else {
      expect_reserved("erp {first} 30 small", "small")
    }

    if span is :overlapping { expect_reserved("erp {second} 30 small", "small") }
    expect receive("small") == "start erp 4\n" and send("small", "stopped erp\n") == ""
    expect receive("big") == "start erp 4\n" and send("big", "ready erp 9000\n") == ""

    if span is :renewed | :after_the_failure { expect_reserved("erp {first} 40 small", "small") }
    if span is :added_later { expect_reserved("erp {second} 30 small", "small") }
    if span is :overlapping | :added_later { expect ask("cancel erp {first}") == "ok\n" }
    moves = span is :added_later | :after_the_failure
    orders = orders_until(both, Clock.monotonic() + 2m)
    expect orders.join(", ") == if moves { "big stop erp" } else { "" }
  })
}

type Wish = booked | reserved | called

test "after a hung start, the next host is tried however slow the stop" with scenarios {
  wish = each(Wish.all)
  quick_wiki = showroom.filter(one => one.name != "wiki") + [demo("wiki", 2, [], 1s)]
  with_hosts(quick_wiki, [("big", 8), ("small", 4)], () => {
    listen_at("wiki", 9000)
    began = Clock.monotonic()
    match wish {
      :booked => book_in("wiki", 5m)
      :reserved => expect_reserved("wiki {Clock.now() + 5m} 30 small", "small")
      :called => expect send("ann", "visit wiki\n") == ""
    }

    expect orders_until(both, began + 122s) == ["small start wiki 2"]
    expect orders_until(both, began + 126s) == ["small stop wiki"]
    expect orders_until(both, began + 254s).is_empty()
    expect send("small", "stopped wiki\n") == "" and receive("big") == "start wiki 2\n"
    expect send("big", "ready wiki 9000\n") == ""
    if wish is :called { expect receive("ann") == "ok\n" }
    expect orders_until(both, began + 6m).is_empty()
  })
}

test "an agent that dials in again doesn't earn a failed host a second try" with scenarios {
  with_hosts(showroom, [("a", 4), ("b", 5), ("c", 6)], () => {
    expect send("ann", "visit erp\n") == "" and receive("a") == "start erp 4\n"
    expect send("a", "stopped erp\n") == "" and receive("b") == "start erp 4\n"
    redial("b", "has erp 4\ncapacity 5\n")
    expect orders_until(["a", "b", "c"], Clock.monotonic() + 302s) == ["b stop erp"]
    expect send("b", "stopped erp\n") == ""
    expect receive("c") == "start erp 4\n" and receive("a") == ""
  })
}
