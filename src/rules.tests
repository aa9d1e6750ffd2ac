// Plays random days against the fleet, and checks NOTES.md's rules from the outside: by what the
// machines really run and who is really connected, and not by the fleet's own records. Reports
// arrive late, starts fail, things crash and agents lose their connections, and may then return
// with another capacity.
import random
import ./bookings { Booking, Calendar, Minutes }
import ./catalog { Catalog, Environment, Units }
import ./fleet { Fleet, Found, Report }
import ./host { Order }
import ./samples { at, demo, service }

const demos: List<Environment> = [
  demo("crm", 2, ["db"], 1m),
  demo("erp", 1, ["db", "mail"], 2m),
  demo("shop", 2, ["mail"], 10s),
  demo("wiki", 1, [], 5s),
  demo("big", 4, [], 30s),
]

const listed: List<Environment> = demos + [service("db", 1), service("mail", 1)]

const stop_time = 10s
const tick = 5s

fn needs(name: Str) -> List<Text> { entry(name).services + [name] }

fn entry(name: Str) -> Environment {
  listed.first_where(one => one.name == name) else panic("it's listed")
}

fn wake_time(name: Str) -> Duration {
  slowest_service = entry(name).services.map(used => entry(used).start_time).max() else 0s
  slowest_service + entry(name).start_time
}

fn size_of(names: [Text]) -> Int { Set.of(names).keys().sum(name => Int(entry(name).size)) }

// The room that these demos take on one machine, where they share their services.
fn room_taken(names: [Text]) -> Int { size_of(names.flat_map(name => needs(name))) }

type Activity = starting | ready | stopping
data Process { size: Units, activity: Activity, done_at: Duration }

data Machine {
  capacity: Units,
  is_connected: Bool = false,
  has_shrunk: Bool = false,
  processes: Map<Text, Process> = Map(),
  unread_reports: Deque<Report> = Deque(),
  visitors: List<Text> = [],
}

fn Machine.end(edit self, name: Str) {
  @processes.swap_remove(name)
  @unread_reports.push_back(:stopped(name))
}

fn Machine.finish(edit self, name: Str) {
  match @processes[name].activity {
    :starting => {
      @processes[name].activity = :ready
      @unread_reports.push_back(:ready(name, 9000))
    }
    :stopping => @end(name)
    :ready => {}
  }
}

fn Machine.has_awake(self, name: Str) -> Bool {
  needs(name).all(need => @processes.get(need)?.activity == some(:ready))
}

// The relay may not have heard yet that it crashed.
fn Machine.seems_to_run(self, name: Str) -> Bool {
  @processes.has(name) or @unread_reports.any(report => report == :stopped(name))
}

fn Machine.lacks_service_of(self, name: Str) -> Bool {
  @seems_to_run(name) and not entry(name).services.all(used => @has_awake(used))
}

fn Machine.visited_demos(self) -> List<Text> { @visitors.filter(name => @processes.has(name)) }

fn Machine.has_room_for_visitors(self) -> Bool { room_taken(@visited_demos()) <= @capacity }

// Whether the demo would fit if everything that no visitor uses were put away.
fn Machine.could_take(self, name: Str) -> Bool {
  held = @visitors.flat_map(visited => needs(visited)).filter(need => @processes.has(need))
  needs(name).all(need => @processes.has(need)) or size_of(held + needs(name)) <= @capacity
}

// A restart that's still on the machine of its old run.
data Restart {
  host: Text,
  promised: List<Text>,  // the demos that had room set aside there when it began
  last_order: Order? = none,
}

type World {
  fleet: Fleet,
  machines: Map<Text, Machine>,
  waiting: List<Text> = [],
  calendar: Calendar = Calendar(),
  confirmed: List<Booking> = [],
  elapsed: Duration = 0s,
  has_lost_a_host: Bool = false,
  let_down: Set<Text> = Set(),  // the wanted demos that a machine with room has failed
  has_reservations: Bool = false,
  has_restarts: Bool = false,
  restarts: Map<Text, Restart> = Map(),
  has_crowds: Bool,  // whether visitors come several at a time, and get in one by one
  midway: Map<Text, Text> = Map(),  // the host of each demo whose visitors wait for their turns
}

fn World.new(has_crowds: Bool) -> World {
  machines: Map<Text, Machine> =
    Map.of_pairs([("h0", Machine { capacity: 4 }), ("h1", Machine { capacity: 3 })])
  World { fleet: Fleet(Catalog(listed), machines.keys(), at(0s)), machines, has_crowds }
}

fn World.now(self) -> Moment { Moment.epoch() + @elapsed }

fn World.obey(edit self, host: Str, order: Order) {
  @check_order_suits_restarts(host, order)
  match order {
    :start(name, size) => {
      expect not @machines[host].processes.has(name)
      if demos.any(one => one.name == name) and not @has_lost_a_host {
        expect @machines.all((_, machine) => not machine.processes.has(name))
      }

      @check_start_leaves_reserved_room(host, name)
      edit machine = @machines[host]
      machine.processes[name] = Process {
        size,
        activity: :starting,
        done_at: @elapsed + entry(name).start_time,
      }

      expect machine.processes.values().sum(process => Int(process.size)) <= machine.capacity
    }
    :stop(name) => {
      expect not @machines[host].visitors.any(visited => needs(visited).has(name))
      expect not @midway.any((awaited, place) => place == host and needs(awaited).has(name))
      @check_stop_spares_reservations(host, name)
      if edit @machines[host].processes.get(name) is some(process) {
        process.activity = :stopping
        process.done_at = @elapsed + stop_time
      }
    }
  }
}

// A restart is one stop and then one start. Its services stay, and only a reservation gets its
// room.
fn World.check_order_suits_restarts(edit self, host: Str, order: Order) {
  machine = @machines[host]
  for restarted, edit restart in @restarts {
    if restart.host != host { continue }
    match order {
      :stop(name) if name == restarted => expect replace(edit restart.last_order, order) is none
      :start(name, _) if name == restarted =>
        expect replace(edit restart.last_order, order) is some(:stop(_))
      :stop(name) => expect not needs(restarted).has(name)
      :start(name, _) => {
        taken = size_of(machine.processes.keys() + needs(restarted) + [name])
        is_reserved = @promised(host).any(one => needs(one).has(name))
        expect is_reserved or machine.has_shrunk or taken <= machine.capacity
      }
    }
  }
}

// The reservations whose spans have begun, the earliest appointment first and then by name.
fn World.in_span(self) -> List<Booking> {
  @confirmed
    .filter(one => one.host is not none)
    .filter(one => one.start - wake_time(one.demo) - 5m <= @now() < one.start + 1m * one.minutes)
    .sorted_by(one => (one.start, one.demo))
}

// The demos that have room set aside on the machine.
fn World.promised(self, host: Str) -> List<Text> {
  var names = List<Text>()
  for one in @in_span() {
    if one.host == host and room_taken(names + [one.demo]) <= @machines[host].capacity {
      names.push(one.demo)
    }
  }

  names
}

// Only a lost service of a demo with visitors may be started in reserved room.
fn World.check_start_leaves_reserved_room(self, host: Str, name: Str) {
  machine = @machines[host]
  reserved = @promised(host).flat_map(one => needs(one))
  is_restart = (machine.visitors + @waiting).any(
    busy => entry(busy).services.has(name) and machine.seems_to_run(busy)
  )
  expect is_restart
    or reserved.has(name)
    or size_of(machine.processes.keys() + reserved + [name]) <= machine.capacity
}

// What a reservation needs is only stopped by a failure, a move, its restart or another
// reservation.
fn World.check_stop_spares_reservations(self, host: Str, name: Str) {
  if @restarts.get(name)?.host == host { return }
  machine = @machines[host]
  promised = @promised(host)
  for one in @in_span().filter(booking => needs(booking.demo).has(name)) {
    if needs(one.demo).any(need => @fleet.hosts[host].has_just_failed(need)) { continue }

    // A machine that has shrunk may have no room for its lost service, or for a crowd's.
    is_any_broken = (@waiting + [one.demo]).any(other => machine.lacks_service_of(other))
    if machine.has_shrunk and is_any_broken { continue }

    expect not promised.has(one.demo)
    may_move = one.host != host and not @booked(other => wake_time(other) - 1s).has(one.demo)
    expect name != one.demo or may_move or not promised.is_empty()
  }
}

fn World.note_failures(edit self) {
  for host, machine in @machines {
    for one in demos {
      has_failed = needs(one.name).any(need => @fleet.hosts[host].has_just_failed(need))
      if has_failed and machine.could_take(one.name) { @let_down.add(one.name) }
    }
  }

  @let_down = @let_down.intersection(Set.of(@wanted()))
}

// A crowd is back to waiting for a start once its demo has died, or can't be made whole where it
// is.
fn World.note_ended_turns(edit self) {
  @midway = @midway.filter(
    (name, host) => @waiting.has(name)
      and @machines[host].processes.has(name)
      and not @machines[host].has_shrunk
      and not needs(name).any(need => @fleet.hosts[host].has_just_failed(need))
      and @machines.count((_, machine) => machine.processes.has(name)) == 1
  )
}

// A restart only leaves its machine if a start fails, or a reservation has come since, or there's
// no room because something else's stop is stuck.
fn World.note_displaced_restarts(edit self) {
  @restarts = @restarts.filter((name, restart) => {
    if @fleet.restarts.get(name)?.host() == restart.host { return true }
    promised = @promised(restart.host)
    is_contested = promised != restart.promised and not promised.has(name)
    host = @fleet.hosts[restart.host]
    wanted = (promised + [name]).flat_map(one => needs(one))
    is_blocked = host.runs.any((other, run) => other != name and run.is_stuck(at(@elapsed)))
      and size_of(host.runs.keys() + wanted) > host.capacity
    not is_contested and not is_blocked and not needs(name).any(need => host.has_just_failed(need))
  })
}

fn World.restart(edit self, name: Str) {
  open = @fleet.open_host(name)
  was_under_way = @fleet.restarts.has(name)
  @fleet.restart(name, @calendar.outlook(@fleet.catalog, @now()), at(@elapsed)) catch reason {
    // Staff aren't refused without cause.
    expect not @restarts.has(name)
    host = open else return
    is_busy = (@machines[host].visitors + @waiting).has(name)
    expect reason is :not_now
    expect is_busy or @machines[host].has_shrunk or @promised(host).any(other => other != name)
    return
  }

  // A demo that has lost a service isn't open, but may be restarted too.
  origin = @fleet.restarts.get(name)?.origin
  expect open is none or origin == open
  if not was_under_way and origin is some(host) {
    expect not @restarts.has(name)
    @restarts[name] = Restart { host, promised: @promised(host) }
  }
}

fn World.run_relay(edit self) {
  @fleet.advance(@calendar.outlook(@fleet.catalog, @now()), at(@elapsed))
  @note_failures()
  @note_displaced_restarts()
  @note_ended_turns()
  for host in @machines.filter((_, machine) => machine.is_connected).keys() {
    for order in @fleet.take_orders(host) { @obey(host, order) }
  }

  var had_turn = Set<Text>()
  for name in replace(edit @waiting, []) {
    if @has_crowds and had_turn.has(name) {
      @waiting.push(name)
    } else if @fleet.admit(name) is some(route) {
      expect not @restarts.has(name)
      had_turn.add(name)
      @midway[name] = route.host
      edit machine = @machines[route.host]
      machine.visitors.push(name)

      // Nobody is let into the room of a service that another visitor is missing.
      expect machine.has_shrunk or machine.has_room_for_visitors()
      for need in needs(name) {
        has_just_crashed = machine.unread_reports.any(report => report == :stopped(need))
        expect has_just_crashed or machine.processes[need].activity is :ready
      }

      // Most of a crowd leave as soon as they're answered.
      if @has_crowds and @fleet.waiting.has(name) { @end_a_visit(route.host) }
    } else if @fleet.failed.has(name) {
      // Nobody is turned away without cause, or while a host may yet dial in with their demo.
      expect @let_down.has(name)
      expect @fleet.hosts.all((_, host) => host.link is :online | :gone)
      @fleet.stop_waiting(name)
    } else {
      @waiting.push(name)
    }
  }

  @note_ended_turns()
}

fn World.connect(edit self, host: Str) {
  edit machine = @machines[host]
  if machine.is_connected { return }
  found = machine.processes.map((name, process) => Found {
    name,
    size: process.size,
    port: if process.activity is :ready { 9000 } else { none },
  })

  expect @fleet.join(host, machine.capacity, found, at(@elapsed))
  machine.is_connected = true
  machine.unread_reports = Deque()
}

fn World.disconnect(edit self, host: Str) {
  if replace(edit @machines[host].is_connected, false) { @fleet.hang_up(host, at(@elapsed)) }
  @restarts.retain((_, restart) => restart.host != host)
}

// What it runs stays, even if that no longer fits.
fn World.resize(edit self, host: Str, capacity: Units) {
  @disconnect(host)
  if capacity < @machines[host].capacity { @machines[host].has_shrunk = true }
  @machines[host].capacity = capacity
}

fn World.deliver_report(edit self, host: Str) {
  if @machines[host].is_connected and @machines[host].unread_reports.pop_front() is some(report) {
    @fleet.report(host, report, at(@elapsed))
    :ready(name, _) = report else return
    restart = @restarts.get(name) else return
    if restart.host == host and restart.last_order is some(:start(_, _)) {
      @restarts.swap_remove(name)
    }
  }
}

fn World.deliver_all_reports(edit self, host: Str) {
  for _ in 0..@machines[host].unread_reports.size { @deliver_report(host) }
}

// It crashes, and so does its restart.
fn World.crash_twice(edit self, host: Str, name: Str) {
  for _ in 0..2 {
    if @machines[host].processes.has(name) { @machines[host].end(name) }
    @deliver_all_reports(host)
    @run_relay()
  }
}

fn World.end_a_visit(edit self, host: Str) {
  if @machines[host].visitors.pop() is some(name) { @fleet.release(host, name, at(@elapsed)) }
}

fn World.book(edit self, name: Str, start: Moment, minutes: Minutes) {
  booking = Booking { demo: name, start, minutes, booked_by: "sam" }
  if @confirmed.any(
    other => other.demo == name and other.start == start and other.host is not none
  ) {
    expect @calendar.book(booking, @now()) fails :reserved
  } else {
    @calendar.book(booking, @now())
    @confirm(booking)
  }
}

fn World.reserve(edit self, name: Str, start: Moment, minutes: Minutes, named: Text?) {
  booking = Booking { demo: name, start, minutes, booked_by: "sam", host: named }
  host = @calendar.reserve(booking, @fleet.catalog, @fleet.capacities(), @now()) catch :no_room {
    return
  }

  @confirm(Booking { ..booking, host })
}

fn World.confirm(edit self, booking: Booking) {
  @confirmed.retain(other => other.demo != booking.demo or other.start != booking.start)
  @confirmed.push(booking)
}

// The demos whose appointment is under way, or at most `notice` away.
fn World.booked(self, notice: fn(Str) -> Duration) -> List<Text> {
  @confirmed
    .filter(one => one.start - notice(one.demo) <= @now() < one.start + 1m * one.minutes)
    .map(one => one.demo)
}

fn World.wanted(self) -> List<Text> { @waiting + @booked(name => wake_time(name) + 5m) }

// Whether the demo fits on some machine, beside those that are visited, waited for, warmed,
// reserved or being restarted. Where its own room is set aside, warmed demos can't be in the way.
fn World.has_room_for(self, name: Str) -> Bool {
  wanted = @wanted()

  // A demo with a visitor is neither stopped nor started twice, so it can't move.
  visited_on =
    @machines.filter((_, machine) => machine.visitors.has(name) and machine.processes.has(name))
  options = if visited_on.is_empty() { @machines } else { visited_on }
  options.any((host, machine) => {
    promised = @promised(host)
    rivals = if promised.has(name) { @waiting } else { wanted }
    staying = machine.visitors + promised + rivals.filter(other => machine.processes.has(other))
    restarted = @fleet.restarts.filter((_, restart) => restart.host() == host).keys()
    room_taken(staying + restarted + [name]) <= machine.capacity
  })
}

// Whether it's stopping on a machine where others have room set aside.
fn World.is_making_way(self, name: Str) -> Bool {
  @machines.any((host, machine) => {
    if machine.processes.get(name)?.activity != some(:stopping) { return false }
    promised = @promised(host)
    not promised.is_empty() and not promised.has(name)
  })
}

// Time passes in which nobody comes or goes, and the machines take their usual time. This checks
// rule 6: a booked demo is awake from four minutes before its appointment until that ends, if there
// has been room for as long as it takes to wake, and a minute in which to put others away. A
// reserved demo may be moving until its appointment, and for as long after as a stop takes.
fn World.run_smoothly(edit self, time: Duration) {
  // A host that has just failed a start is left alone for a minute.
  var room_since = Map.of(demos, one => (one.name, @elapsed + 1m))
  for host in @machines.keys() { @connect(host) }
  for _ in 0..time / tick {
    was_reserved = @in_span()
    restart_count = @fleet.restarts.size
    @elapsed += tick
    for host in @machines.keys() {
      done = @machines[host].processes.filter((_, process) => process.done_at <= @elapsed)
      for name in done.keys() { @machines[host].finish(name) }
      @deliver_all_reports(host)
    }

    @run_relay()

    // When a reservation or a restart ends, those who waited for its room may displace a booking.
    is_contested = not @waiting.is_empty()
      and (was_reserved.any(one => not @in_span().has(one)) or @fleet.restarts.size < restart_count)
    reserved = @in_span().map(one => one.demo)
    for one in demos {
      may_be_displaced = @is_making_way(one.name) or (is_contested and not reserved.has(one.name))
      if may_be_displaced or not @has_room_for(one.name) {
        room_since[one.name] = max(room_since[one.name], @elapsed)
      }
    }

    for name in @booked(one => if reserved.has(one) { -stop_time - tick } else { 4m }) {
      if @elapsed - room_since[name] >= wake_time(name) + 1m {
        expect @machines.any((_, machine) => machine.has_awake(name))
      }
    }
  }

  if time >= 5m { @check_visited_demos_are_whole() }
}

fn World.check_visited_demos_are_whole(self) {
  for _, machine in @machines {
    services = machine.visited_demos().flat_map(name => entry(name).services)
    expect machine.has_shrunk or services.all(name => machine.has_awake(name))
  }
}

fn World.do_anything(edit self, edit rng: random.Rng, has_long_visits: Bool) {
  host = "h{rng.below(2)}"
  name = demos[rng.below(demos.size)].name
  running = @machines[host].processes.keys()
  if @has_reservations and rng.below(12) == 0 {
    named: Text? = if rng.below(2) == 0 { host } else { none }
    return @reserve(name, @now() + 1m * rng.below(12), Minutes(1 + rng.below(30)), named)
  }

  if @has_restarts and rng.below(5) == 0 { return @restart(name) }

  match rng.below(100) {
    0..=9 => for _ in 0..(if @has_crowds { 1 + rng.below(4) } else { 1 }) {
      @fleet.arrive(name)
      @waiting.push(name)
    }
    10..=24 => if not has_long_visits or rng.below(10) == 0 { @end_a_visit(host) }
    25..=26 => if @waiting.pop() is some(abandoned) { @fleet.stop_waiting(abandoned) }
    27..=29 => @book(name, @now() + 1m * rng.below(20), Minutes(1 + rng.below(30)))
    30..=32 => if rng.choice(running) is some(crashed) { @machines[host].end(crashed) }
    33 => @disconnect(host)
    34..=35 => {
      @elapsed += 1m
      if @machines.any((_, machine) => not machine.is_connected) { @has_lost_a_host = true }
    }
    36..=44 => @connect(host)
    45..=74 => if rng.choice(running) is some(busy) { @machines[host].finish(busy) }
    75 => @resize(host, Units(rng.below(8)))
    76 => @run_smoothly(1m * rng.below(25))
    77..=79 => if rng.choice(running) is some(crashed) { @crash_twice(host, crashed) }
    else => @deliver_report(host)
  }
}

fn World.calm_down(edit self) {
  for _ in 0..100 {
    for host in @machines.keys() {
      @connect(host)
      for name in @machines[host].processes.keys() { @machines[host].finish(name) }
      @deliver_report(host)
      @end_a_visit(host)
    }

    @run_relay()
  }

  expect @restarts.is_empty() and @fleet.restarts.is_empty()
  for _, machine in @machines {
    expect machine.processes.all((_, process) => process.activity is :ready)
  }
}

fn World.have_bad_day(edit self, seed: u32, has_long_visits: Bool) {
  var rng = random.new(seed)
  for _ in 0..300 {
    @do_anything(edit rng, has_long_visits)
    @run_relay()
  }
}

fn World.serve_everyone(edit self) {
  @calm_down()
  for name in @waiting {
    expect @machines.all((_, machine) => machine.capacity < room_taken([name]))
  }

  @resize("h0", 4)  // Any demo fits that.
  @calm_down()
  expect @waiting.is_empty()
}

test "the rules hold on a bad day, and afterward everyone is served and the hosts rest" (
  seed: u32,
  has_long_visits: Bool,
  has_crowds: Bool,
) {
  var world = World(has_crowds)
  world.have_bad_day(seed, has_long_visits)
  world.serve_everyone()
}

test "the rules hold on a bad day with reservations, and the hosts rest during their spans" (
  seed: u32,
  has_long_visits: Bool,
  has_crowds: Bool,
) {
  var world = World { ..World(has_crowds), has_reservations: true }
  world.have_bad_day(seed, has_long_visits)
  world.calm_down()
  world.elapsed += 1h  // Every span is over by then.
  world.serve_everyone()
}

test "the rules hold on a bad day with restarts, and each of them ends" (
  seed: u32,
  has_long_visits: Bool,
  has_crowds: Bool,
  has_reservations: Bool,
) {
  var world = World { ..World(has_crowds), has_reservations, has_restarts: true }
  world.have_bad_day(seed, has_long_visits)
  world.calm_down()
  world.elapsed += 1h
  world.serve_everyone()
}
