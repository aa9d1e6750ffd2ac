// Plays hosts that fail to start a demo in every way, and checks from the outside that each gets
// its try before any gets a second.
import random
import ./catalog { Catalog, Units }
import ./fleet { Fleet, Found }
import ./host { Order }
import ./outlook { InSpan, Outlook }
import ./samples { at, demo, service }

const tick = 10s

type Fault = crashes(after: Duration) | hangs
type Activity = starting | ready | stopping
data Process { activity: Activity, since: Duration }

data Machine {
  capacity: Units,
  faults: Map<Text, Fault>,
  stop_time: Duration,
  back_at: Duration? = none,  // when its agent will dial in again
  has_failed: Bool = false,
  processes: Map<Text, Process> = Map(),
}

fn Machine.has_room(self) -> Bool { @capacity >= 2 }

type Want = called | booked | reserved

type Trial { fleet: Fleet, machines: Map<Text, Machine>, want: Want, elapsed: Duration = 0s }

fn Trial.new(edit rng: random.Rng, want: Want) -> Trial {
  var machines = Map<Text, Machine>()
  for i in 0..2 + rng.below(3) {
    var faults = Map<Text, Fault>()
    fault: Fault = if rng.below(2) == 0 { :hangs } else { :crashes(tick * rng.below(12)) }
    if rng.below(4) > 0 { faults[["db", "crm"][rng.below(2)]] = fault }
    capacity = if i > 0 and rng.below(4) == 0 { 0 } else { 2 + rng.below(3) }
    machines["h{i}"] = Machine {
      capacity: Units(capacity),
      faults,
      stop_time: tick * rng.below(30),
    }
  }

  catalog = Catalog([service("db", 1, 10s), demo("crm", 1, ["db"], 10s)])
  var trial = Trial { fleet: Fleet(catalog, machines.keys(), at(0s)), machines, want }
  for host in trial.machines.keys() { trial.dial_in(host) }
  if want is :called { trial.fleet.arrive("crm") }
  trial
}

fn Trial.dial_in(edit self, host: Str) {
  edit machine = @machines[host]
  found = machine.processes.map((name, process) => Found {
    name,
    size: 1,
    port: if process.activity is :ready { 9000 } else { none },
  })

  expect @fleet.join(host, machine.capacity, found, at(@elapsed))
  machine.back_at = none
}

// An agent hangs up for a moment, and a host that had no room returns with some.
fn Trial.disturb(edit self, edit rng: random.Rng) {
  host = "h{rng.below(@machines.size)}"
  edit machine = @machines[host]
  if machine.back_at is not none { return }
  @fleet.hang_up(host, at(@elapsed))
  machine.back_at = @elapsed + tick * (1 + rng.below(2))
  machine.capacity = max(machine.capacity, 2)
}

fn Trial.report(edit self, host: Str) {
  edit machine = @machines[host]
  for name, process in copy machine.processes {
    age = @elapsed - process.since
    fault = machine.faults.get(name)
    has_crashed = process.activity is :starting and fault is some(:crashes(after)) and age >= after
    if has_crashed or (process.activity is :stopping and age >= machine.stop_time) {
      machine.has_failed = true
      machine.processes.swap_remove(name)
      @fleet.report(host, :stopped(name), at(@elapsed))
    } else if process.activity is :starting and fault is none {
      machine.processes[name].activity = :ready
      @fleet.report(host, :ready(name, 9000), at(@elapsed))
    }
  }
}

fn Trial.has_untried_host(self) -> Bool {
  @machines.any((_, machine) => machine.has_room() and not machine.has_failed)
}

fn Trial.obey(edit self, host: Str, order: Order) {
  match order {
    :start(name, _) => {
      expect not @machines[host].has_failed or not @has_untried_host()
      @machines[host].processes[name] = Process { activity: :starting, since: @elapsed }
    }
    :stop(name) => {
      @machines[host].has_failed = true  // Nothing else wants the room.
      edit process = @machines[host].processes[name]
      if process.activity is not :stopping {
        process = Process { activity: :stopping, since: @elapsed }
      }
    }
  }
}

fn Trial.run_relay(edit self) {
  var outlook = Outlook {}
  if @want is not :called { outlook.appointments["crm"] = 1m }
  if @want is :reserved {
    outlook.reserved["crm"] = InSpan { host: "h0", starts: Set.of([Moment.epoch()]) }
  }

  @fleet.advance(outlook, at(@elapsed))

  // A plan's orders go out together, so a hung start has failed by the time the next is ordered.
  var orders = List<(Text, Order)>()
  for host in @machines.filter((_, machine) => machine.back_at is none).keys() {
    for order in @fleet.take_orders(host) { orders.push((host, order)) }
  }

  for (host, order) in orders.sorted_by(((_, one)) => one is :start(_, _)) { @obey(host, order) }
  if @fleet.failed.has("crm") {
    expect not @has_untried_host()
    @fleet.stop_waiting("crm")
  }
}

test "until a demo is ready, no host that failed it is retried before the others have had a try" (
  seed: u32,
  want: Want,
  is_impatient: Bool,
) {
  var rng = random.new(seed)
  var trial = Trial(edit rng, want)
  while trial.elapsed < 1h and trial.fleet.open_host("crm") is none {
    trial.run_relay()
    trial.elapsed += tick
    for host in trial.machines.keys() {
      if trial.machines[host].back_at == trial.elapsed { trial.dial_in(host) }
      if trial.machines[host].back_at is none { trial.report(host) }
    }

    if trial.elapsed < 20m and rng.below(8) == 0 { trial.disturb(edit rng) }
    if want is :called and rng.below(6) == 0 {
      if not trial.fleet.waiting.has("crm") {
        trial.fleet.arrive("crm")
      } else if is_impatient {
        trial.fleet.stop_waiting("crm")
      }
    }
  }

  works = trial.machines.any((_, machine) => machine.has_room() and machine.faults.is_empty())
  expect (trial.fleet.open_host("crm") is not none) == works
}
