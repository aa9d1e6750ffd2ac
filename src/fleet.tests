import random
import ./outlook { InSpan }
import ./samples { at, demo, service, showroom }

// A fleet with a clock, whose hosts are named h0, h1 and so on.
type Bench { fleet: Fleet, elapsed: Duration = 0s, outlook: Outlook = Outlook {} }

// No agent has dialed in yet.
fn Bench.just_started(listed: [Environment], host_count: Size) -> Bench {
  Bench { fleet: Fleet(Catalog(listed), List.filled_by(host_count, i => "h{i}"), at(0s)) }
}

// Each host is online and empty.
fn Bench.new(listed: [Environment], capacities: [Units]) -> Bench {
  var bench = Bench.just_started(listed, capacities.size)
  for i, capacity in capacities { bench.dial_in("h{i}", capacity, []) }
  bench
}

// The agent has `running` ready, at the catalog's sizes, and lists `others` as they're given.
fn Bench.dial_in(edit self, host: Str, capacity: Units, running: [Text], others: [Found] = []) {
  found = running.map(name => Found { name, size: @fleet.catalog.at(name).size, port: 9000 })
  expect @fleet.join(host, capacity, found + others, at(@elapsed))
}

fn Bench.hang_up(edit self, host: Str) { @fleet.hang_up(host, at(@elapsed)) }

fn Bench.return_with(edit self, host: Str, capacity: Units, running: [Text], others: [Found] = []) {
  @hang_up(host)
  @dial_in(host, capacity, running, others)
}

fn Bench.book(edit self, name: Str, time_left: Duration) { @outlook.appointments[name] = time_left }

fn Bench.take_orders(edit self) -> List<(Text, Order)> {
  @fleet.advance(@outlook, at(@elapsed))
  var orders = List<(Text, Order)>()
  for host in @fleet.hosts.keys() {
    if @fleet.hosts[host].link is not :online { continue }
    for order in @fleet.take_orders(host) { orders.push((host, order)) }
  }

  orders
}

fn describe(orders: [(Text, Order)]) -> Text {
  lines = orders.map(((host, order)) => match order {
    :start(name, _) => "{host} start {name}"
    :stop(name) => "{host} stop {name}"
  })

  lines.join(", ")
}

// The next orders, which the agents leave unanswered.
fn Bench.step(edit self) -> Text { describe(@take_orders()) }

fn Bench.report(edit self, host: Str, report: Report) { @fleet.report(host, report, at(@elapsed)) }

fn Bench.obey(edit self, orders: [(Text, Order)]) {
  for (host, order) in orders {
    match order {
      :start(name, _) => @report(host, :ready(name, 9000))
      :stop(name) => @report(host, :stopped(name))
    }
  }
}

// Has the agents obey until there are no more orders, and returns them all.
fn Bench.settle(edit self) -> Text {
  var given = List<(Text, Order)>()
  for _ in 0..30 {
    orders = @take_orders()
    if orders.is_empty() { return describe(given) }
    @obey(orders)
    given.append(orders)
  }

  panic("the orders never end")
}

// A visitor calls, is put through and stays. Returns the orders that this took.
fn Bench.enter(edit self, name: Str) -> Text {
  @fleet.arrive(name)
  orders = @settle()
  expect @fleet.admit(name) is not none
  orders
}

fn Bench.leave(edit self, name: Str) {
  @elapsed += 1s
  host = @fleet.open_host(name) else panic("the demo is open")
  @fleet.release(host, name, at(@elapsed))
}

// Like `enter`, but the visitor leaves again.
fn Bench.drop_in(edit self, name: Str) -> Text {
  orders = @enter(name)
  @leave(name)
  orders
}

test "a crowd causes one start" {
  var bench = Bench([demo("crm", 2)], [4, 4])
  for _ in 0..50 { bench.fleet.arrive("crm") }
  expect bench.step() == "h0 start crm"
  bench.fleet.arrive("crm")
  expect bench.step() == "" and bench.fleet.admit("crm") is none

  bench.report("h0", :ready("crm", 9001))
  for _ in 0..51 {
    expect bench.fleet.admit("crm") == Route { host: "h0", port: 9001 }
  }

  expect bench.fleet.waiting.is_empty()
}

test "a demo goes where its services already run, or else where it fits most tightly" {
  listed = [service("db", 2), demo("crm", 2, ["db"]), demo("erp", 1, ["db"]), demo("wiki", 1)]
  var bench = Bench(listed, [20, 3])
  expect bench.drop_in("crm") == "h0 start db, h0 start crm"
  expect bench.drop_in("erp") == "h0 start erp"
  expect bench.drop_in("wiki") == "h1 start wiki"
}

test "a later visitor can't take the room of a demo that waits for its service" {
  var bench = Bench([service("db", 1), demo("crm", 2, ["db"]), demo("wiki", 2)], [3])
  bench.fleet.arrive("crm")
  bench.fleet.arrive("wiki")
  expect bench.settle() == "h0 start db, h0 start crm"
}

test "what an agent already runs is used, and takes the room that the agent says" {
  var bench = Bench([demo("crm", 1), demo("wiki", 1)], [4])
  expect not bench.fleet.join("h0", 9, [], at(0s))
  bench.return_with("h0", 4, [], [Found { name: "crm", size: 4, port: 9000 }])
  expect bench.enter("crm") == ""
  bench.fleet.arrive("wiki")
  expect bench.step() == ""
}

test "the idle demo that's quickest to restart is put away, on whichever host" {
  var bench = Bench([demo("slow", 2, [], 5m), demo("quick", 2, [], 5s), demo("new", 2)], [2, 2])
  expect bench.drop_in("slow") == "h0 start slow"
  expect bench.drop_in("quick") == "h1 start quick"
  expect bench.drop_in("new") == "h1 stop quick, h1 start new"
}

test "of two equal demos, the one that has been idle longer is put away" {
  capacities: List<Units> = each([2], [1, 1])
  var bench = Bench([demo("a", 1), demo("b", 1), demo("c", 1)], capacities)
  for name in ["a", "b", "a"] { _ = bench.drop_in(name) }
  expect bench.drop_in("c").contains("stop b")
}

test "of two equal services, the one whose last visitor left longer ago is put away" {
  services: List<Environment> = [service("db", 2), service("mail", 2)]
  demos: List<Environment> = [demo("crm", 1, ["db"]), demo("shop", 1, ["mail"]), demo("big", 3)]
  var bench = Bench(services + demos, [5])
  for name in ["crm", "shop", "crm"] { _ = bench.drop_in(name) }
  bench.report("h0", :stopped("crm"))
  expect bench.drop_in("big") == "h0 stop mail, h0 start big"
}

test "a service is put away after its demos, and nothing is unless that makes enough room" {
  listed = [service("db", 2), demo("crm", 1, ["db"]), demo("erp", 1, ["db"]), demo("big", 3)]
  var bench = Bench(listed, [4])
  _ = bench.drop_in("erp")
  _ = bench.enter("crm")
  bench.fleet.arrive("big")
  expect bench.settle() == ""
  bench.leave("crm")
  expect bench.settle() == "h0 stop erp, h0 stop crm, h0 stop db, h0 start big"
}

test "a demo that's starting for one visitor isn't put away for an earlier one" {
  var bench = Bench([demo("a", 1), demo("b", 1), demo("big", 2)], [2])
  _ = bench.enter("a")
  for name in ["big", "b"] { bench.fleet.arrive(name) }
  expect bench.step() == "h0 start b"
  bench.leave("a")
  expect bench.step() == ""
}

test "a demo that's called while it stops is started again afterward" {
  var bench = Bench([demo("a", 1), demo("b", 1), demo("big", 2)], [2, 1])
  _ = bench.enter("b")
  expect bench.drop_in("a") == "h0 start a"
  bench.fleet.arrive("big")
  expect bench.step() == "h0 stop a"

  bench.leave("b")
  bench.fleet.arrive("a")
  expect bench.settle() == "h1 stop b" and bench.fleet.admit("a") is none
  bench.report("h0", :stopped("a"))
  expect bench.settle() == "h0 start big, h1 start a"
}

test "a new relay gives every host time to say what it runs" {
  var bench = Bench.just_started([demo("crm", 1)], 2)
  bench.dial_in("h0", 1, [])
  bench.fleet.arrive("crm")
  bench.elapsed = 29s
  expect bench.step() == ""

  if each(true, false) {
    bench.dial_in("h1", 1, ["crm"])
    expect bench.step() == "" and bench.fleet.open_host("crm") == "h1"
  } else {
    bench.elapsed = 30s
    expect bench.step() == "h0 start crm"
  }
}

test "a lost host's demo starts elsewhere, and its old visitor is still safe if it returns" {
  var bench = Bench([demo("crm", 1), demo("wiki", 1)], [1, 1])
  expect bench.enter("crm") == "h0 start crm"
  bench.hang_up("h0")
  bench.fleet.arrive("crm")
  expect bench.step() == "" and bench.fleet.admit("crm") is none

  bench.elapsed = 30s
  expect bench.enter("crm") == "h1 start crm" and bench.fleet.admit("crm") is not none
  bench.dial_in("h0", 1, ["crm"])
  expect bench.fleet.open_host("crm") == "h1"

  bench.fleet.arrive("wiki")
  expect bench.step() == ""
  bench.fleet.release("h0", "crm", at(30s))
  expect bench.settle() == "h0 stop crm, h0 start wiki"
}

test "the spare copy of a demo that's visited or booked makes way for a booking" {
  var bench = Bench([demo("crm", 1), demo("wiki", 1)], [1, 1])
  expect bench.enter("crm") == "h0 start crm"
  bench.hang_up("h0")
  bench.elapsed = 30s
  expect bench.drop_in("crm") == "h1 start crm"
  bench.dial_in("h0", 1, ["crm"])

  bench.book("wiki", 4m)
  is_still_visited = each(true, false)
  if is_still_visited {
    expect bench.settle() == "h1 stop crm, h1 start wiki"
  } else {
    bench.fleet.release("h0", "crm", at(31s))
    bench.book("crm", 3m)
    expect bench.settle() == "h0 stop crm, h0 start wiki"
  }
}

test "a host that returns overfull is cleared before anything starts on it" {
  var bench = Bench([demo("crm", 1), demo("wiki", 1)], [9])
  bench.return_with("h0", 2, ["crm"], [Found { name: "retired", size: 5, port: 9001 }])
  expect bench.drop_in("crm") == ""
  expect bench.drop_in("wiki") == "h0 stop retired, h0 start wiki"
}

test "a failed start is tried once on each host, and again a minute later" {
  var bench = Bench([service("db", 1, 1m), demo("crm", 1, ["db"])], [2, 2])
  bench.fleet.arrive("crm")
  for host in ["h0", "h1"] {
    expect bench.step() == "{host} start db" and bench.fleet.failed.is_empty()
    bench.elapsed += 2m
    bench.report(host, :stopped("db"))
  }

  expect bench.step() == "" and bench.fleet.failed.has("crm")
  bench.fleet.stop_waiting("crm")
  bench.elapsed += 1m
  expect bench.step() == ""
  expect bench.enter("crm") == "h0 start db, h0 start crm"
}

test "a failed service holds up a booking for a minute, however long others wait for it elsewhere" {
  listed = [service("db", 1, 5m), demo("crm", 1, ["db"]), demo("erp", 1, ["db"])]
  var bench = Bench(listed, [2, 2])
  bench.fleet.arrive("erp")
  expect bench.step() == "h0 start db"
  bench.report("h0", :stopped("db"))
  expect bench.step() == "h1 start db"

  bench.book("crm", 8m)
  bench.elapsed = 59s
  expect bench.step() == ""
  bench.elapsed = 1m
  expect bench.step() == "h0 start db"
}

test "a visitor who waits for room isn't turned away by someone else's failed start" {
  listed = [service("db", 1), demo("crm", 3, ["db"]), demo("erp", 1, ["db"]), demo("wiki", 2)]
  var bench = Bench(listed, [4])
  _ = bench.enter("wiki")
  for name in ["crm", "erp"] { bench.fleet.arrive(name) }
  expect bench.step() == "h0 start db"
  bench.report("h0", :stopped("db"))
  expect bench.step() == "" and bench.fleet.failed.keys() == ["erp"]

  bench.fleet.stop_waiting("erp")
  bench.elapsed = 1m
  bench.leave("wiki")
  expect bench.settle() == "h0 stop wiki, h0 start db, h0 start crm"
}

test "a visitor is held if the second host that's tried is briefly out of touch" {
  var bench = Bench([demo("crm", 1)], [1, 1])
  bench.fleet.arrive("crm")
  expect bench.step() == "h0 start crm"
  bench.report("h0", :stopped("crm"))
  expect bench.step() == "h1 start crm"
  bench.hang_up("h1")
  expect bench.step() == "" and bench.fleet.failed.is_empty()
  bench.elapsed = 30s
  expect bench.step() == "" and bench.fleet.failed.has("crm")
}

test "a booking gets to a third host, though the first two are slow to fail" {
  var bench = Bench([demo("crm", 1, [], 2m)], [1, 1, 1])
  bench.book("crm", 7m)
  for host in ["h0", "h1"] {
    expect bench.step() == "{host} start crm"
    bench.elapsed += 90s
    bench.report(host, :stopped("crm"))
  }

  expect bench.step() == "h2 start crm"
}

data Fault { is_in_service: Bool, seconds: u8 }

test "whatever fails on the other hosts, each is tried once, and the demo reaches one that works" (
  faults: [Fault?; 4],
  is_booked: Bool,
) {
  var bench = Bench([service("db", 1, 2m), demo("crm", 1, ["db"], 2m)], [2, 2, 2, 2])
  if is_booked { bench.book("crm", 0s) } else { bench.fleet.arrive("crm") }
  for i, drawn in faults {
    host = "h{i}"
    fault = drawn else {
      expect bench.settle() == "{host} start db, {host} start crm"
      return
    }

    expect bench.step() == "{host} start db" and bench.fleet.failed.is_empty()
    if not fault.is_in_service {
      bench.report(host, :ready("db", 5432))
      expect bench.step() == "{host} start crm"
    }

    bench.elapsed += 1s * fault.seconds
    bench.report(host, :stopped(if fault.is_in_service { "db" } else { "crm" }))
  }

  // No host works. Visitors are told, and a booking is tried again.
  _ = bench.settle()
  expect bench.fleet.failed.has("crm") != is_booked
  if is_booked {
    bench.elapsed += 1m
    _ = bench.settle()
    expect bench.fleet.open_host("crm") is not none
  }
}

test "a failure is forgotten if the agent returns with that service ready" {
  var bench = Bench([service("db", 1), demo("crm", 1, ["db"]), demo("erp", 1, ["db"])], [3])
  bench.fleet.arrive("erp")
  expect bench.step() == "h0 start db"
  bench.report("h0", :stopped("db"))
  expect bench.step() == ""
  bench.fleet.stop_waiting("erp")

  bench.return_with("h0", 3, ["db", "crm"])
  expect bench.enter("erp") == "h0 start erp"
}

test "a start that hangs is stopped, and only then tried elsewhere" {
  var bench = Bench([demo("crm", 1, [], 20s)], [1, 1])
  bench.fleet.arrive("crm")
  expect bench.step() == "h0 start crm"
  bench.elapsed = 179s
  expect bench.step() == ""
  bench.elapsed = 180s
  expect bench.settle() == "h0 stop crm, h1 start crm"
}

test "a stop that's stuck keeps its room, and the visitor goes elsewhere" {
  var bench = Bench([demo("a", 1), demo("b", 1), demo("c", 1)], [1, 1])
  for name in ["a", "b"] { _ = bench.drop_in(name) }
  bench.fleet.arrive("c")
  expect bench.step() == "h0 stop a"
  bench.elapsed += 119s
  expect bench.step() == ""
  bench.elapsed += 1s
  expect bench.settle() == "h1 stop b, h1 start c"
}

test "a service that dies is restarted for a visited demo, and its idle demos are put away" {
  var bench = Bench([service("db", 1), demo("crm", 1, ["db"]), demo("erp", 1, ["db"])], [3, 3])
  _ = bench.enter("crm")
  _ = bench.drop_in("erp")
  bench.report("h0", :stopped("db"))
  expect bench.fleet.open_host("crm") is none
  expect bench.settle() == "h0 stop erp, h0 start db"
  expect bench.fleet.open_host("crm") == "h0"
}

test "a visited demo's service keeps its room until it can be tried again" {
  var bench = Bench([service("db", 1), demo("crm", 1, ["db"]), demo("wiki", 1)], [2])
  _ = bench.enter("crm")
  bench.fleet.arrive("wiki")
  bench.report("h0", :stopped("db"))
  expect bench.step() == "h0 start db"
  bench.report("h0", :stopped("db"))
  expect bench.step() == ""
  bench.elapsed = 1m
  expect bench.settle() == "h0 start db"
}

test "a service that dies between a crowd's turns doesn't lose its room to an earlier visitor" {
  var bench = Bench([service("db", 1), demo("crm", 1, ["db"]), demo("wiki", 1)], [2])
  _ = bench.enter("crm")
  bench.fleet.arrive("wiki")
  bench.hang_up("h0")
  bench.fleet.arrive("crm")
  bench.dial_in("h0", 2, ["db", "crm"])
  expect bench.drop_in("crm") == ""
  bench.leave("crm")

  bench.report("h0", :stopped("db"))
  expect bench.settle() == "h0 start db" and bench.fleet.admit("crm") is not none
  bench.leave("crm")
  expect bench.settle() == "h0 stop crm, h0 start wiki"
}

test "each visited copy of a demo has its service restarted" {
  var bench = Bench([service("db", 1), demo("crm", 1, ["db"])], [2, 2])
  _ = bench.enter("crm")
  bench.hang_up("h0")
  bench.elapsed = 30s
  expect bench.enter("crm") == "h1 start db, h1 start crm"
  bench.dial_in("h0", 2, ["db", "crm"])

  host = each("h0", "h1")
  bench.report(host, :stopped("db"))
  expect bench.settle() == "{host} start db"
}

test "a warmed demo stays while its lost service is restarted" {
  var bench = Bench([service("db", 1), demo("crm", 1, ["db"], 20m)], [2])
  bench.book("crm", 3m)
  expect bench.settle() == "h0 start db, h0 start crm"
  bench.report("h0", :stopped("db"))
  expect bench.settle() == "h0 start db"
}

type Want = visited | waited_for | booked

test "however a demo is wanted, it's never stopped over services that can be restarted" (
  want: Want,
  crashes: List<(Bool, Bool)>,
) {
  var bench = Bench([service("db", 1), service("mail", 1), demo("crm", 1, ["db", "mail"])], [3, 3])
  _ = bench.drop_in("crm")
  match want {
    :visited => _ = bench.enter("crm")
    :waited_for => bench.fleet.arrive("crm")
    :booked => bench.book("crm", 0s)
  }

  for (is_db, is_mail) in crashes {
    if is_db { bench.report("h0", :stopped("db")) }
    if is_mail { bench.report("h0", :stopped("mail")) }
    expect not bench.settle().contains("stop") and bench.fleet.open_host("crm") == "h0"
  }
}

test "whoever else wants the room, nothing of a crowd's is put away between its turns" (
  want: Want,
  crashes: List<(Bool, Bool)>,
) {
  services: List<Environment> = [service("db", 1), service("mail", 1), service("search", 1)]
  var bench = Bench(services + [demo("crm", 1, ["db", "mail"]), demo("wiki", 1, ["search"])], [5])
  _ = bench.drop_in("crm")
  match want {
    :visited => _ = bench.enter("wiki")
    :waited_for => bench.fleet.arrive("wiki")
    :booked => bench.book("wiki", 0s)
  }

  // The host returns full, and without the service that wiki needs.
  bench.hang_up("h0")
  for _ in 0..=crashes.size { bench.fleet.arrive("crm") }
  bench.dial_in("h0", 4, ["db", "mail", "crm", "wiki"])
  _ = bench.drop_in("crm")

  for (is_db, is_mail) in crashes {
    if is_db { bench.report("h0", :stopped("db")) }
    if is_mail { bench.report("h0", :stopped("mail")) }
    expect not bench.drop_in("crm").contains("stop")
  }
}

test "a demo that's waited for moves, if its lost service no longer fits beside it" {
  (capacity, orders) = each((3, "h0 start db"), (2, "h0 stop crm, h1 start db, h1 start crm"))
  var bench = Bench([service("db", 2), demo("crm", 1, ["db"])], [3, 3])
  bench.hang_up("h0")
  bench.fleet.arrive("crm")
  bench.dial_in("h0", Units(capacity), ["crm"])
  expect bench.enter("crm") == orders
}

test "a near appointment outweighs a slow restart, and a distant one doesn't" {
  (time_left, victim) = each((20m, "slow"), (24h, "quick"))
  var bench = Bench([demo("slow", 1, [], 5m), demo("quick", 1, [], 1m), demo("new", 1)], [2])
  for name in ["slow", "quick"] { _ = bench.drop_in(name) }
  bench.book("quick", time_left)
  expect bench.drop_in("new") == "h0 stop {victim}, h0 start new"
}

test "warming puts away idle demos, but not visited or warmed ones" {
  var bench = Bench([demo("a", 1), demo("b", 1), demo("c", 1), demo("d", 1)], [2])
  _ = bench.enter("a")
  _ = bench.drop_in("b")
  bench.outlook.appointments = Map.of_pairs([("d", 4m), ("c", 3m)])
  expect bench.settle() == "h0 stop b, h0 start c"
  bench.leave("a")
  expect bench.settle() == "h0 stop a, h0 start d"
}

test "a visitor displaces a warmed demo only as a last resort, and it's warmed again afterward" {
  var bench = Bench([demo("booked", 1, [], 1s), demo("slow", 1, [], 1h), demo("new", 1)], [2])
  bench.book("booked", 4m)
  expect bench.drop_in("slow") == "h0 start slow, h0 start booked"
  expect bench.enter("new") == "h0 stop slow, h0 start new"
  expect bench.enter("slow") == "h0 stop booked, h0 start slow"
  bench.leave("new")
  expect bench.settle() == "h0 stop new, h0 start booked"
}

test "a warmed demo isn't displaced if an idle one can go in its place" {
  listed = [demo("a", 1, [], 1s), demo("b", 2), demo("idle", 1, [], 5m), demo("big", 3)]
  var bench = Bench(listed, [4])
  bench.outlook.appointments = Map.of_pairs([("a", 4m), ("b", 4m)])
  _ = bench.drop_in("idle")
  expect bench.enter("big") == "h0 stop idle, h0 stop b, h0 start big"
}

test "a service isn't put away for one visitor and started again for the next" {
  listed = [service("db", 1), demo("crm", 1, ["db"]), demo("idle", 2), demo("wiki", 1)]
  var bench = Bench(listed, [3])
  _ = bench.drop_in("crm")
  expect bench.drop_in("idle") == "h0 stop crm, h0 start idle"
  for name in ["wiki", "crm"] { bench.fleet.arrive(name) }
  expect bench.settle() == "h0 stop idle, h0 start wiki, h0 start crm"
}

test "nothing is put away only to be started again on the same host" (seed: u32) {
  var rng = random.new(seed)
  services: List<Environment> = [service("db", 1), service("mail", 2)]
  var demos = List<Environment>()
  for i in 0..6 {
    used: List<Text> = if rng.below(2) == 0 { [] } else { [services[rng.below(2)].name] }
    demos.push(demo("d{i}", Units(1 + rng.below(3)), used, 1s * (1 << rng.below(11))))
  }

  var bench = Bench(services + demos, [Units(5 + rng.below(5))])
  for one in demos { _ = bench.drop_in(one.name) }
  for one in demos {
    if rng.below(3) == 0 { bench.book(one.name, 1m * rng.below(6)) }
    if rng.below(4) == 0 { bench.fleet.arrive(one.name) }
  }

  orders = bench.settle()
  for one in services + demos {
    expect not (orders.contains("stop {one.name}") and orders.contains("start {one.name}"))
  }
}

// Reservations

// Those that are reserved first count as the earlier appointments.
fn Bench.reserve(edit self, name: Str, host: Str, time_left: Duration = -1m) {
  @book(name, time_left)
  @outlook.reserved[name] = InSpan { host, starts: Set.of([Moment.epoch()]) }
}

test "a reserved demo goes ahead of a visitor whose services alone have started" {
  var bench = Bench(showroom, [4])
  bench.fleet.arrive("crm")
  expect bench.step() == "h0 start db"
  bench.reserve("erp", "h0")
  expect bench.settle() == "h0 stop db, h0 start erp"
}

test "a demo that's starting for a visitor keeps reserved room until it's idle" {
  var bench = Bench(showroom, [4])
  bench.fleet.arrive("wiki")
  expect bench.step() == "h0 start wiki"
  bench.reserve("erp", "h0")
  expect bench.step() == ""
  bench.report("h0", :ready("wiki", 9000))
  expect bench.step() == "" and bench.fleet.admit("wiki") is not none
  expect bench.drop_in("wiki") == ""
  bench.leave("wiki")
  expect bench.settle() == "h0 stop wiki, h0 start erp"
}

test "a demo that's visited or waited for has its lost service restarted in reserved room" {
  var bench = Bench(showroom, [4])
  _ = bench.drop_in("crm")
  if each(true, false) { _ = bench.enter("crm") } else { bench.fleet.arrive("crm") }
  bench.reserve("wiki", "h0")
  bench.report("h0", :stopped("db"))
  expect bench.settle() == "h0 start db"
}

test "a reservation displaces a warmed demo only if an idle one can't go in its place" {
  var bench =
    Bench([demo("booked", 1, [], 1s), demo("slow", 1, [], 1h), demo("a", 1), demo("b", 1)], [2])
  bench.book("booked", 0s)
  _ = bench.drop_in("slow")
  bench.reserve("a", "h0")
  expect bench.settle() == "h0 stop slow, h0 start a"
  bench.reserve("b", "h0")
  expect bench.settle() == "h0 stop booked, h0 start b"
}

test "reserved room stays free while its demo is down, and the rest can be used" {
  var bench = Bench(showroom, [4])
  bench.reserve("crm", "h0")
  expect bench.step() == "h0 start db"
  bench.report("h0", :ready("db", 5432))
  expect bench.step() == "h0 start crm"
  bench.report("h0", :stopped("crm"))
  if each(true, false) { bench.fleet.arrive("wiki") } else { bench.book("wiki", -5m) }
  expect bench.enter("shop") == "h0 start shop"
  bench.elapsed = 1m
  expect bench.settle() == "h0 start crm"
}

test "a walk-in waits for a stop, and doesn't borrow the room of a demo whose service is starting" {
  var bench = Bench(showroom, [7])
  _ = bench.drop_in("erp")
  bench.reserve("crm", "h0")
  expect bench.step() == "h0 start db"
  bench.fleet.arrive("wiki")
  expect bench.step() == "h0 stop erp"
  bench.report("h0", :ready("db", 5432))
  expect bench.step() == "h0 start crm"
  bench.report("h0", :stopped("erp"))
  expect bench.step() == "h0 start wiki"
}

test "a reserved demo that runs at an older, smaller size keeps the room to restart" {
  var bench = Bench(showroom, [4])
  bench.return_with("h0", 4, [], [Found { name: "erp", size: 2, port: 9000 }])
  bench.reserve("erp", "h0")
  bench.fleet.arrive("wiki")
  expect bench.step() == ""
  bench.report("h0", :stopped("erp"))
  expect bench.settle() == "h0 start erp"
}

test "a reserved demo whose stop is stuck takes its room just once" {
  var bench = Bench(showroom, [6])
  bench.reserve("erp", "h0")
  expect bench.step() == "h0 start erp"
  bench.elapsed += 5m
  expect bench.step() == "h0 stop erp"
  bench.elapsed += 2m
  expect bench.enter("wiki") == "h0 start wiki"
}

test "on a host that returns too small, a reservation that doesn't fit sets nothing aside" {
  var bench = Bench(showroom, [8])
  for name in ["wiki", "erp", "shop"] { bench.reserve(name, "h0") }
  bench.return_with("h0", 5, [])
  expect bench.settle() == "h0 start wiki, h0 start db, h0 start shop"

  bench.outlook.reserved.retain((name, _) => name == "erp")
  bench.return_with("h0", 3, [])
  expect bench.enter("crm") == "h0 start db, h0 start crm"
}

test "a reservation whose room is taken doesn't hold up one that fits" {
  var bench = Bench(showroom, [6])
  _ = bench.enter("crm")
  for name in ["erp", "wiki"] { bench.reserve(name, "h0") }
  expect bench.settle() == "h0 start wiki"
  bench.leave("crm")
  expect bench.settle() == "h0 stop crm, h0 stop db, h0 start erp"
}

type Trouble = offline | too_small | visited | failed_start | stuck_stop

// Keeps h0, whose capacity is 4, from running crm, and then reserves that there.
fn Bench.reserve_crm_despite(edit self, trouble: Trouble) {
  match trouble {
    :offline => @hang_up("h0")
    :too_small => @return_with("h0", 2, [])
    :visited => expect @enter("wiki") == "h0 start wiki"
    :failed_start => {}
    :stuck_stop => expect @drop_in("wiki") == "h0 start wiki"
  }

  @reserve("crm", "h0")
  if trouble is :failed_start {
    expect @step() == "h0 start db"
    @report("h0", :stopped("db"))
  } else if trouble is :stuck_stop {
    expect @step() == "h0 stop wiki, h0 start db"
    @report("h0", :ready("db", 5432))
    @elapsed += 2m
  }
}

test "whatever ails its host, a reserved demo is warmed elsewhere, and is safe there" {
  var bench = Bench(showroom, [4, 8])
  bench.reserve_crm_despite(each(Trouble.all))
  expect bench.settle() == "h1 start db, h1 start crm"
  bench.fleet.arrive("suite")
  bench.book("suite", -5m)
  bench.elapsed += 1m
  expect bench.settle() == ""

  bench.reserve("suite", "h1")
  expect bench.step().contains("h1 stop crm")
}

test "a reserved demo that's warmed elsewhere comes after visitors and displaces no booking" {
  var bench = Bench(showroom, [4])
  if each(true, false) { bench.fleet.arrive("wiki") } else { bench.book("wiki", -5m) }

  bench.reserve("erp", "attic")
  expect bench.settle() == "h0 start wiki"
}

test "a walk-in doesn't get the room of a service that a reserved demo loses on another host" {
  var bench = Bench(showroom + [demo("blog", 1), demo("page", 0)], [3])
  if each(true, false) { bench.reserve("page", "h0") }
  bench.reserve("crm", "attic")
  _ = bench.settle()
  bench.fleet.arrive("blog")
  bench.report("h0", :stopped("db"))
  expect bench.settle() == "h0 start db"
}

test "a reserved demo moves to its host only if it would wake in time" {
  (time_left, orders) = each((69s, ""), (70s, "h0 start db, h1 stop crm, h0 start crm"))
  var bench = Bench(showroom, [4, 8])
  bench.return_with("h1", 8, ["db", "crm"])
  bench.reserve("crm", "h0", time_left)
  expect bench.settle() == orders
}

test "a reserved demo moves only once it's idle and its host can run it" {
  var bench = Bench(showroom, [4, 8])
  bench.return_with("h0", 4, ["wiki"])
  bench.return_with("h1", 8, ["erp"])
  visited = each("wiki", "erp")
  bench.fleet.arrive(visited)
  bench.reserve("erp", "h0", 4m)
  expect bench.step() == "" and bench.fleet.admit(visited) is not none and bench.step() == ""
  bench.leave(visited)
  expect bench.settle() == "h0 stop wiki, h1 stop erp, h0 start erp"
}

test "a reserved demo that another displaces goes straight to its own host" {
  var bench = Bench(showroom, [8, 8, 4])
  bench.return_with("h1", 8, ["db", "crm"])
  bench.reserve("crm", "h0")
  bench.reserve("suite", "h1")
  expect bench.settle() == "h0 start db, h1 stop crm, h0 start crm, h1 stop db, h1 start suite"
}

test "on a host that returns full, only a crowd's lost service displaces a reserved demo" {
  var bench = Bench(showroom, [5])
  bench.reserve("wiki", "h0")
  is_crowd = each(true, false)
  if is_crowd { bench.fleet.arrive("crm") }
  _ = bench.enter("crm")
  bench.return_with("h0", 4, ["wiki", "crm"])
  expect bench.settle() == if is_crowd { "h0 stop wiki, h0 start db" } else { "" }
}

test "demos that are visited by turns can't keep a reserved demo from running" {
  var bench = Bench(showroom, [4])
  for name in ["wiki", "shop"] { _ = bench.enter(name) }
  bench.book("wiki", -5m)
  bench.reserve("erp", "h0")
  bench.leave("wiki")
  expect bench.settle() == "h0 stop wiki"
  bench.fleet.arrive("wiki")
  expect bench.settle() == ""
  bench.leave("shop")
  expect bench.settle() == "h0 stop shop, h0 stop db, h0 start erp"
}

test "nothing is put away in vain for a reserved demo that can run elsewhere" {
  var bench = Bench(showroom, [4, 8])
  _ = bench.drop_in("wiki")
  _ = bench.enter("shop")
  bench.reserve("erp", "h0")
  expect bench.settle() == "h1 start erp"
}

test "a reserved demo isn't made late by its host's return while a slow service starts elsewhere" {
  (time_left, orders) = each((21m, "h0 start db, h0 start crm"), (10m, "h1 start crm"))
  var bench = Bench([service("db", 1, 20m), demo("crm", 1, ["db"], 1m)], [2, 2])
  bench.hang_up("h0")
  bench.reserve("crm", "h0", 26m)
  expect bench.step() == "h1 start db"

  bench.elapsed = 26m - time_left
  bench.book("crm", time_left)
  bench.return_with("h0", 2, [])
  on_return = bench.settle()
  bench.report("h1", :ready("db", 5432))
  expect on_return + bench.settle() == orders
}

// Restarts

fn Bench.restart(edit self, name: Str) { @fleet.restart(name, @outlook, at(@elapsed)) }

// Restarts it on h0, whose agent is then told to start it.
fn Bench.restart_up_to_start(edit self, name: Str) {
  @restart(name)
  expect @step() == "h0 stop {name}"
  @report("h0", :stopped(name))
  expect @step() == "h0 start {name}"
}

test "a demo isn't restarted while anyone waits for a turn, even if its service has died" {
  var bench = Bench(showroom, [4])
  bench.fleet.arrive("crm")
  _ = bench.drop_in("crm")
  has_died = each(true, false)
  if has_died { bench.report("h0", :stopped("db")) }
  expect bench.restart("crm") fails :not_now
  expect bench.settle() == if has_died { "h0 start db" } else { "" }
}

test "a demo that's on its way up isn't restarted" {
  var bench = Bench(showroom, [4])
  bench.fleet.arrive("crm")
  expect bench.step() == "h0 start db"
  expect bench.restart("crm") fails :asleep
  bench.report("h0", :ready("db", 5432))
  expect bench.step() == "h0 start crm"
  bench.restart("crm")
  expect bench.step() == ""

  bench.return_with("h0", 4, ["db"], [Found { name: "crm", size: 2, port: none }])
  expect bench.restart("crm") fails :not_now
}

test "a restart stays on its host, though another would fit more tightly" {
  var bench = Bench(showroom, [8, 2])
  bench.return_with("h0", 8, ["wiki"])
  bench.restart("wiki")
  if each(true, false) { bench.fleet.arrive("wiki") }
  expect bench.settle() == "h0 stop wiki, h0 start wiki"
}

test "a restart keeps its room through a late report, a stuck stop and the loss of its service" {
  var bench = Bench(showroom, [4])
  _ = bench.drop_in("crm")
  bench.restart("crm")
  if each(true, false) { bench.fleet.arrive("wiki") } else { bench.book("wiki", 0s) }
  bench.fleet.arrive("crm")
  expect bench.step() == "h0 stop crm"
  bench.report("h0", :ready("crm", 9000))
  bench.elapsed += each(0s, 1h)
  expect bench.step() == "" and bench.fleet.admit("crm") is none

  bench.fleet.stop_waiting("crm")
  bench.report("h0", :stopped("crm"))
  expect bench.step() == "h0 start crm"
  bench.report("h0", :stopped("db"))
  expect bench.settle() == "h0 start db"
}

test "a walk-in waits for a stop, and doesn't borrow the room of a restart" {
  var bench = Bench(showroom, [7])
  for name in ["crm", "erp"] { _ = bench.drop_in(name) }
  bench.restart("crm")
  bench.fleet.arrive("wiki")
  expect bench.step() == "h0 stop crm, h0 stop erp"
  for name in ["crm", "db"] { bench.report("h0", :stopped(name)) }
  expect bench.step() == "h0 start db"
  bench.report("h0", :ready("db", 5432))
  expect bench.step() == "h0 start crm"
}

test "a restart whose start hangs goes to another host, and keeps its room there" {
  var bench = Bench(showroom, [3, 4])
  _ = bench.drop_in("crm")
  bench.restart_up_to_start("crm")
  bench.elapsed += 5m
  expect bench.step() == "h0 stop crm, h1 start db"
  bench.fleet.arrive("erp")
  bench.report("h1", :ready("db", 5432))
  bench.restart("crm")
  expect bench.step() == ""
  bench.report("h0", :stopped("crm"))
  expect bench.step() == "h1 start crm"
}

test "a restart's callers are told once each host has had its one try, however slowly it fails" {
  var bench = Bench(showroom, [4, 4])
  _ = bench.drop_in("erp")
  bench.restart_up_to_start("erp")
  bench.fleet.arrive("erp")
  bench.report("h0", :stopped("erp"))
  expect bench.step() == "h1 start erp" and not bench.fleet.failed.has("erp")
  bench.elapsed += 2m
  bench.report("h1", :stopped("erp"))
  expect bench.step() == "" and bench.fleet.failed.has("erp")
}

test "a restart that has gone to another host is forgotten if either agent hangs up" {
  var bench = Bench(showroom, [4, 4])
  _ = bench.drop_in("crm")
  bench.restart_up_to_start("crm")
  bench.report("h0", :stopped("crm"))
  expect bench.step() == "h1 start db"
  bench.report("h1", :ready("db", 5432))
  bench.return_with(each("h0", "h1"), 4, ["db"])
  expect bench.settle() == ""
}

test "of two copies, the one that a caller would join is restarted, and callers wait for it" {
  var bench = Bench(showroom, [4, 4])
  for host in ["h0", "h1"] { bench.return_with(host, 4, ["wiki"]) }
  if each(true, false) { bench.hang_up(each("h0", "h1")) }
  bench.fleet.arrive("wiki")
  host = bench.fleet.admit("wiki")?.host else panic("it's open")
  expect bench.restart("wiki") fails :not_now
  bench.leave("wiki")

  bench.restart("wiki")
  bench.fleet.arrive("wiki")
  expect bench.step() == "{host} stop wiki" and bench.fleet.admit("wiki") is none
  bench.report(host, :stopped("wiki"))
  bench.restart("wiki")
  expect bench.step() == "{host} start wiki" and bench.fleet.admit("wiki") is none
  bench.report(host, :ready("wiki", 9001))
  expect bench.step() == "" and bench.fleet.admit("wiki") == Route { host, port: 9001 }
}

test "those who were held join the new run, though a busier copy has come back meanwhile" {
  var bench = Bench(showroom, [4, 4])
  _ = bench.enter("wiki")
  bench.hang_up("h0")
  bench.return_with("h1", 4, ["wiki"])
  bench.restart("wiki")
  for _ in 0..2 { bench.fleet.arrive("wiki") }
  bench.return_with("h0", 4, ["wiki"])
  expect bench.settle() == "h1 stop wiki, h1 start wiki"
  for _ in 0..2 {
    expect bench.fleet.admit("wiki")?.host == "h1" and bench.step() == ""
    bench.fleet.release("h1", "wiki", at(0s))
  }

  bench.fleet.arrive("wiki")
  expect bench.fleet.admit("wiki")?.host == "h0"
}

test "if a restart's start fails, its callers join the other copy, and no third is made" {
  var bench = Bench(showroom, [4, 4, 4])
  _ = bench.drop_in("crm")
  bench.restart_up_to_start("crm")
  bench.fleet.arrive("crm")
  bench.report("h0", :stopped("crm"))
  if each(true, false) { expect bench.step() == "h1 start db" }
  bench.return_with("h2", 4, ["db", "crm"])
  bench.report("h1", :ready("db", 5432))
  expect bench.settle() == "" and bench.fleet.admit("crm")?.host == "h2"
}

test "a restart keeps its room while a new relay waits for its other hosts" {
  var bench = Bench.just_started(showroom, 2)
  bench.return_with("h0", 4, ["wiki"])
  bench.restart("wiki")
  bench.fleet.arrive("erp")
  expect bench.settle() == "h0 stop wiki"
  bench.elapsed = 30s
  expect bench.step() == "h0 start wiki"
}

test "on an overfull host, a demo is only restarted if what's merely idle can make room for it" {
  var bench = Bench(showroom, [6, 8])
  bench.return_with("h0", 4, ["wiki", "erp"])
  is_visited = each(true, false)
  if is_visited { _ = bench.enter("erp") } else { bench.book("erp", 0s) }
  expect bench.restart("wiki") fails :not_now
  expect bench.drop_in("wiki") == ""

  if is_visited { bench.leave("erp") } else { bench.outlook.appointments.clear() }
  bench.restart("wiki")
  expect bench.settle() == "h0 stop wiki, h0 stop erp, h0 start wiki"
}

test "a demo that has outgrown its host isn't restarted" {
  var bench = Bench(showroom, [4])
  bench.return_with("h0", 4, [], [Found { name: "suite", size: 2, port: 9000 }])
  expect bench.restart("suite") fails :not_now
  expect bench.enter("suite") == ""
}

test "a demo isn't restarted in another's reserved room" {
  var bench = Bench(showroom, [4, 8])
  _ = bench.drop_in("wiki")
  _ = bench.enter("shop")
  bench.reserve("erp", "h0")
  if each(true, false) { expect bench.settle() == "h1 start erp" }
  expect bench.restart("wiki") fails :not_now
}

test "a span that begins midway takes a restart's room, and the restart goes elsewhere if it can" {
  (capacity, orders) = each((1, "h0 start erp"), (2, "h0 start erp, h1 start wiki"))
  var bench = Bench(showroom, [4, Units(capacity)])
  bench.return_with("h0", 4, ["wiki"])
  bench.restart("wiki")
  expect bench.step() == "h0 stop wiki"
  bench.reserve("erp", "h0")
  expect bench.step() == ""
  bench.report("h0", :stopped("wiki"))
  expect bench.settle() == orders
}

test "a span that begins midway takes idle room before a restart's" {
  var bench = Bench(showroom, [7])
  for name in ["crm", "erp"] { _ = bench.drop_in(name) }
  bench.restart("crm")
  bench.reserve("wiki", "h0")
  expect bench.settle() == "h0 stop crm, h0 stop erp, h0 start wiki, h0 start crm"
}

test "a reserved demo that's awake on another host is restarted there" {
  var bench = Bench(showroom, [4, 8])
  bench.return_with("h1", 8, ["db", "crm"])
  bench.reserve("crm", "h0")
  bench.fleet.arrive("suite")
  bench.restart("crm")
  expect bench.settle() == "h1 stop crm, h1 start crm"
}

test "a reserved demo's restart doesn't give its room to an earlier one that's crowded out" {
  var bench = Bench(showroom + [demo("blog", 2)], [4])
  _ = bench.drop_in("wiki")
  _ = bench.enter("shop")
  for name in ["blog", "wiki"] { bench.reserve(name, "h0") }
  bench.restart("wiki")
  expect bench.settle() == "h0 stop wiki, h0 start wiki"
}

test "a restart looks elsewhere if the stop that was to make its room is stuck" {
  var bench = Bench(showroom, [6, 2])
  bench.return_with("h0", 4, ["wiki", "erp"])
  bench.restart("wiki")
  expect bench.step() == "h0 stop wiki, h0 stop erp"
  bench.report("h0", :stopped("wiki"))
  expect bench.step() == ""
  bench.elapsed += 2m
  expect bench.step() == "h1 start wiki"
}

// Keeping room

type Rival = caller | booking | reservation

// Warms crm, and has "rival" come for room. If `is_slow`, that's before crm's first orders have
// been answered. Returns whether crm then ends up on that host, and whether the rival gets a place.
fn Bench.warm_against(edit self, rival: Rival, is_slow: Bool) -> (Bool, Bool)? {
  first = @take_orders()
  (host, _) = try first.first_where(((_, order)) => order is :start("db", _))
  if not is_slow {
    @obey(first)
    _ = @settle()
  }

  match rival {
    :caller => @fleet.arrive("rival")
    :booking => @book("rival", -5m)
    :reservation => @reserve("rival", host)
  }

  _ = @settle()
  if is_slow { @obey(first) }
  _ = @settle()
  (@fleet.open_host("crm") == host, @fleet.open_host("rival") is not none)
}

test "from its service's start, a demo that's being warmed keeps its room as if it were awake" (
  seed: u32,
) {
  var rng = random.new(seed)
  for _ in 0..30 {
    others = ["idle", "booked", "rival"].map(name => demo(name, Units(1 + rng.below(3))))
    listed = others + [service("db", Units(1 + rng.below(2))), demo("crm", 2, ["db"], 1h)]
    var slow = Bench(listed, List.filled_by(1 + rng.below(2), _ => Units(4 + rng.below(4))))
    if rng.below(2) == 0 { _ = slow.drop_in("idle") }
    if rng.below(2) == 0 {
      slow.book("crm", 1m)
    } else {
      // It's warmed away from its own host, and outranks an ordinary booking.
      if rng.below(2) == 0 { slow.book("booked", 2m) }
      _ = slow.settle()
      slow.reserve("crm", "attic", 1m)
    }

    var quick = copy slow
    rival = Rival.all[rng.below(3)]
    expect slow.warm_against(rival, true) == quick.warm_against(rival, false)
  }
}

test "a demo whose service is starting keeps its room while its agent dials in again" {
  var bench = Bench(showroom, [4])
  is_reserved = each(true, false)
  if is_reserved { bench.reserve("crm", "attic", 1m) } else { bench.book("crm", 1m) }
  expect bench.step() == "h0 start db"
  if is_reserved { bench.fleet.arrive("wiki") } else { bench.book("wiki", 0s) }
  bench.hang_up("h0")
  expect bench.step() == ""
  bench.dial_in("h0", 4, ["db"])
  expect bench.settle() == "h0 start crm"
}

// What the room is being kept for.
type Claimant = lost_service | restart | caller | booking

// Begins to want room for crm or its service, and returns the orders that this brings.
fn Bench.claim_room(edit self, claimant: Claimant) -> List<(Text, Order)> {
  match claimant {
    :lost_service => {
      _ = @enter("crm")
      @report("h0", :stopped("db"))
      expect @step() == "h0 start db"
      @report("h0", :stopped("db"))
    }
    :restart => {
      _ = @drop_in("crm")
      @restart("crm")
      @report("h0", :stopped("db"))
    }
    :caller => @fleet.arrive("crm")
    :booking => @book("crm", 1m)
  }

  @take_orders()
}

// The agent takes `delays` to answer each order, beginning with `first`. Returns when each start
// was ordered.
fn Bench.time_starts(
  edit self,
  first: [(Text, Order)],
  delays: Map<Text, Duration>,
) -> Map<Text, Duration> {
  var starts = Map<Text, Duration>(), unanswered = List<(Duration, (Text, Order))>()
  for tick in 0..30 {
    time = 10s * tick
    @obey(unanswered.filter(((due, _)) => due == time).map(((_, order)) => order))
    for (host, order) in if tick == 0 { first + @take_orders() } else { @take_orders() } {
      (:start(name, _) | :stop(name)) = order
      if order is :start(_, _) { starts[name] = time }
      unanswered.push((time + delays[name], (host, order)))
    }

    @elapsed += 10s
  }

  starts
}

test "however slow the stops are, nobody is held up by those who come after them" (seed: u32) {
  var rng = random.new(seed)
  for claimant in Claimant.all {
    (idle, later) = (["i0", "i1", "i2"], ["l0", "l1"])
    listed = [service("db", 1, 1m), demo("crm", 2, ["db"], 1m)]
      + (idle[..] + later).map(name => demo(name, Units(1 + rng.below(3)), [], 1m))
    delays = Map.of(listed, one => (one.name, 10s * (1 + rng.below(11))))

    // There's room for all who want it, once the idle demos have gone.
    capacity = 3 + later.sum(name => Int(Catalog(listed).at(name).size)) + rng.below(2)
    var alone = Bench(listed, [Units(capacity)])
    for name in idle { _ = alone.drop_in(name) }
    first = alone.claim_room(claimant)

    // Callers come before a booking whose warming hasn't begun.
    may_be_called = claimant is not :booking or alone.fleet.hosts["h0"].keeps("db")
    var crowded = copy alone
    for name in later {
      if may_be_called and rng.below(2) == 0 {
        crowded.fleet.arrive(name)
      } else {
        crowded.book(name, 2m)
      }
    }

    spare = capacity - crowded.fleet.hosts["h0"].load() - 3
    starts = crowded.time_starts(first, delays)
    for name, time in alone.time_starts(first, delays) { expect starts[name] <= time }

    // They all start, and at once if there's enough for everyone.
    is_enough = later.sum(name => Int(Catalog(listed).at(name).size)) <= spare
    for name in later {
      expect starts.has(name) and (starts[name] == 0s or not is_enough)
    }
  }
}

test "a caller isn't held up by a booking whose service has started during their stop" {
  others: List<Environment> = [demo("old", 2), demo("slow", 2, [], 1h), demo("wiki", 2)]
  var bench = Bench(others + [service("db", 1), demo("crm", 2, ["db"])], [5])
  for name in ["old", "slow"] { _ = bench.drop_in(name) }
  bench.fleet.arrive("wiki")
  expect bench.step() == "h0 stop old"
  bench.book("crm", 1m)
  expect bench.step() == "h0 stop slow, h0 start db"
  bench.report("h0", :ready("db", 5432))
  expect bench.step() == ""
  bench.report("h0", :stopped("old"))
  expect bench.step() == "h0 start wiki"
}

// Failed starts

// How a host fails to start crm.
data Mishap { is_in_service: Bool, hangs: Bool }

// Has h0 go through with its start of crm until that fails. Returns the orders that follow.
fn Bench.fail_crm(edit self, mishap: Mishap) -> Text {
  expect @step() == "h0 start db"
  if not mishap.is_in_service {
    @report("h0", :ready("db", 5432))
    expect @step() == "h0 start crm"
  }

  if mishap.hangs { @elapsed += 5m } else { @report("h0", :stopped(mishap.culprit())) }
  @settle()
}

fn Mishap.culprit(self) -> Str {
  if @is_in_service { "db" } else { "crm" }
}

test "a reserved demo goes back to the host that failed it, if the other's room is set aside" {
  var bench = Bench(showroom, [4, 4])
  bench.return_with("h1", 0, [])
  bench.book("erp", 0s)
  expect bench.step() == "h0 start erp"
  bench.report("h0", :stopped("erp"))
  expect bench.enter("wiki") == "h0 start wiki"
  bench.leave("wiki")

  bench.elapsed += 1m
  bench.return_with("h1", 4, [])
  bench.reserve("erp", "h0")
  bench.reserve("wiki", "h1")
  expect bench.settle() == "h0 stop wiki, h0 start erp, h1 start wiki"
}

type Event = time_passes(u8) | own_host_returns | other_host_returns | visit | service_dies

test "however its own host has failed it, a ready demo stays where it is for the rest of its span" (
  mishap: Mishap,
  events: List<Event>,
) {
  var bench = Bench(showroom, [4, 8])
  bench.reserve("crm", "h0", 70s)
  expect bench.fail_crm(mishap).ends_with("h1 start db, h1 start crm")
  for event in events {
    match event {
      :time_passes(seconds) => bench.elapsed += 1s * seconds
      :own_host_returns => bench.return_with("h0", 4, [])
      :other_host_returns => bench.return_with("h1", 8, ["db", "crm"])
      :visit => expect bench.drop_in("crm") == ""
      :service_dies => bench.report("h1", :stopped("db"))
    }

    expect not bench.settle().contains("h0") and bench.fleet.open_host("crm") == "h1"
  }

  // Its room is still set aside, and it goes there if it has to start afresh.
  bench.elapsed += 1m
  expect bench.enter("wiki") == "h1 start wiki"
  bench.report("h1", :stopped("crm"))
  expect bench.settle().ends_with("h0 start crm")
}
