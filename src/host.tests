import ./samples { at, demo, service }

// A host with room for 4, of which crm and its database take 3.
fn host_with_crm() -> Host {
  var host = Host(at(0s))
  host.join(4, [(service("db", 1), 5432), (demo("crm", 2, ["db"]), 9000)], at(0s))
  host
}

test "a demo starts once, after its services" {
  var host = Host(at(0s))
  host.join(4, [], at(0s))
  for _ in 0..2 {
    host.wake(service("db", 1), at(0s))
    host.wake(demo("crm", 2, ["db"]), at(0s))
  }

  expect host.take_orders() == [:start("db", 1)]
  host.report_ready("db", 5432, at(1s))
  host.wake(demo("crm", 2, ["db"]), at(1s))
  expect host.take_orders() == [:start("crm", 2)]
  expect host.admit("crm") is none
  host.report_ready("crm", 9000, at(2s))
  expect host.admit("crm") == 9000
}

test "room is only free once the agent says so" {
  var host = host_with_crm()
  host.put_away("crm", at(1s))
  host.wake(demo("shop", 3), at(1s))
  expect host.take_orders() == [:stop("crm")]

  host.report_ready("crm", 9000, at(2s))
  expect host.admit("crm") is none

  host.report_stopped("crm", at(2s))
  host.wake(demo("shop", 3), at(3s))
  expect host.take_orders() == [:start("shop", 3)]
}

test "a demo stays until its last visitor has left, and a service until its last demo has" {
  var host = host_with_crm()
  for _ in 0..2 { expect host.admit("crm") == 9000 }
  for _ in 0..2 {
    for name in ["crm", "db"] { host.put_away(name, at(1s)) }
    expect not host.has_orders()
    host.release("crm", at(1s))
  }

  for name in ["crm", "db"] { host.put_away(name, at(2s)) }
  expect host.take_orders() == [:stop("crm")]
  host.report_stopped("crm", at(2s))
  host.put_away("db", at(3s))
  expect host.take_orders() == [:stop("db")]
}

test "a start that the agent hasn't heard of is withdrawn" {
  var host = host_with_crm()
  host.wake(demo("wiki", 1), at(1s))
  host.put_away("wiki", at(1s))
  expect not host.has_orders() and host.load() == 3
}
