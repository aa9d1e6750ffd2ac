// All the hosts, and the visitors who wait for them. An event only records a fact, and `advance`
// then decides what to do about it.
import net
import ./agenda { Agenda }
import ./catalog { Catalog, Environment, Units }
import ./failures { Tries }
import ./host { Host, Order }
import ./lineup
import ./outlook { Outlook }
import ./plan { Demand, LostService, Plan }
import ./restart { Restart, RestartError }

// Something that an agent was already running when it dialed in. It has a port if it's ready.
pub data Found { name: Text, size: Units, port: net.Port? }

pub type Report = ready(name: Text, port: net.Port) | stopped(name: Text)

// Where a visitor is put through to.
pub data Route { host: Text, port: net.Port }

pub type Fleet {
  pub readonly catalog: Frozen<Catalog>,
  pub readonly hosts: Map<Text, Host>,
  pub readonly waiting: Map<Text, Int> = Map(),  // visitors by demo, the longest wait first
  taking_turns: List<Text> = [],  // those of `waiting` that have been open during the wait
  destinations: Map<Text, Text> = Map(),  // where the last plan, or a restart since, sent each
  tries: Tries = Tries(),
  pub readonly restarts: Map<Text, Restart> = Map(),  // those under way, by demo, the oldest first
  new_runs: Map<Text, Text> = Map(),  // the host of each restarted demo whose callers still wait
  pub readonly failed: Set<Text> = Set(),  // demos whose visitors wait in vain
}
  claim every _, host in @hosts { host.follows(@catalog) }
  claim every method { identical(@catalog, old @catalog) }

  // The relay never makes a second copy of a demo. Only an agent's list can bring one, though a
  // restart may then replace the copy that it stopped.
  claim every method except [join] {
    every demo: Text, first: Text, second: Text {
      if @catalog.has_demo(demo)
          and first != second
          and @has_copy(first, demo)
          and @has_copy(second, demo) {
        (old self).has_copy(first, demo) and (old self).has_copy(second, demo)
      }
    }
  }

  // Nothing but a visitor's own admission and departure changes a count.
  claim every method except [admit, release] {
    every host: Text, demo: Text {
      @connected_count(host, demo) == (old self).connected_count(host, demo)
    }
  }

  claim every method except [arrive, stop_waiting, admit] { identical(@waiting, old @waiting) }

  // Only staff begin a restart.
  claim every method except [restart, begin_restart] {
    every demo, _ in @restarts { (old @restarts).has(demo) }
  }

  // A demo stops being wanted when its last visitor stops waiting.
  claim every _, count in @waiting { count > 0 }

spec fn Fleet.has_run(self, host: Str, name: Str) -> Bool {
  @hosts.get(host) is some(found) and found.runs.has(name)
}

// A restart holds its copy's place between the stop and the start.
spec fn Fleet.has_copy(self, host: Str, demo: Str) -> Bool {
  @has_run(host, demo) or @restarts.get(demo) == Restart { origin: host }
}

pub spec fn Fleet.waiting_count(self, demo: Str) -> Int { @waiting.get(demo) else 0 }

pub spec fn Fleet.connected_count(self, host: Str, demo: Str) -> Int {
  if @hosts.get(host) is some(found) { found.visitor_count(demo) } else { 0 }
}

// This demo's count changes by `change`, and no other does.
spec fn adds_waiting(was: Fleet, now: Fleet, demo: Str, change: Int) -> Bool {
  every name: Text {
    now.waiting_count(name) == was.waiting_count(name) + if name == demo { change } else { 0 }
  }
}

spec fn adds_connected(was: Fleet, now: Fleet, host: Str, demo: Str, change: Int) -> Bool {
  every place: Text, name: Text {
    now.connected_count(place, name)
      == was.connected_count(place, name) + if place == host and name == demo { change } else { 0 }
  }
}

spec fn keeps_other_runs(was: Fleet, now: Fleet, demo: Str) -> Bool {
  every host, earlier in was.hosts {
    now.hosts.get(host) is some(later) and every name: Text {
      name == demo or later.runs.get(name) == earlier.runs.get(name)
    }
  }
}

// On the route's host, the demo is ready at that port, and so are the services in the catalog.
pub spec fn Fleet.leads_to_ready(self, route: Route, demo: Str) -> Bool {
  @hosts.get(route.host) is some(host)
    and host.link is :online
    and host.runs.get(demo)?.phase == some(:ready(route.port))
    and every service in @catalog.services_of(demo) {
      host.runs.get(service)?.phase is some(:ready(_))
    }
}

pub spec fn Fleet.is_closed(self, demo: Str) -> Bool {
  @restarts.has(demo) or every route: Route { not @leads_to_ready(route, demo) }
}

pub fn Fleet.new(take catalog: Catalog, host_names: [Text], now: MonotonicTime) -> Fleet {
  Fleet { catalog: Frozen.of(catalog), hosts: Map.of(host_names, name => (name, Host(now))) }
}

// Returns false if the host already has an agent.
pub fn Fleet.join(
  edit self,
  host: Str,
  capacity: Units,
  found: [Found],
  now: MonotonicTime,
) -> Bool {
  if @hosts[host].link is :online { return false }
  runs = found.map(item => (@recognize(item), item.port))
  @hosts[host].join(capacity, runs, now)
  true
}

// The catalog may have changed since this was started, so the agent's size is the one that counts.
fn Fleet.recognize(self, found: Found) -> Environment {
  listed = @catalog.environments.get(found.name)
    else return Environment { name: found.name, kind: :demo, size: found.size, start_time: 0s }
  Environment { ..listed, size: found.size }
}

pub fn Fleet.hang_up(edit self, host: Str, now: MonotonicTime) {
  @hosts[host].hang_up(now)
  @restarts.retain((_, restart) => restart.origin != host and restart.fallback != host)
}

// Each host's capacity, or none if it isn't online.
pub fn Fleet.capacities(self) -> Map<Text, Units?> {
  Map.of_pairs(
    @hosts.map(
      (name, host) => (name, if host.link is :online { some(host.capacity) } else { none })
    )
  )
}

pub fn Fleet.report(edit self, host: Str, report: Report, now: MonotonicTime) {
  match report {
    :ready(name, port) => {
      @hosts[host].report_ready(name, port, now)
      @end_finished_restarts()
    }
    :stopped(name) => @hosts[host].report_stopped(name, now)
  }
}

pub fn Fleet.take_orders(edit self, host: Str) -> List<Order> {
  // No stop is for a demo that has a visitor on this host, or for a service that the catalog lists
  // for it.
  claim every order in result {
    every demo: Text {
      if order is :stop(name) and @connected_count(host, demo) > 0 {
        name != demo and not @catalog.services_of(demo).has(name)
      }
    }
  }

  @hosts[host].take_orders()
}

pub fn Fleet.arrive(edit self, demo: Str) {
  require @catalog.has_demo(demo)
  claim adds_waiting(old self, self, demo, 1)

  @waiting.get_or_insert(demo, 0) += 1
}

pub fn Fleet.stop_waiting(edit self, demo: Str) {
  claim adds_waiting(old self, self, demo, -1)

  @waiting[demo] -= 1
  @waiting.retain((_, count) => count > 0)
}

// A host that comes back may bring a second copy of a demo. People who call the same demo expect to
// meet, so the busiest copy gets them, unless they were held for another's restart.
pub fn Fleet.open_host(self, demo: Str) -> Text? {
  claim (result is none) == @is_closed(demo)

  if @restarts.has(demo) { return none }
  open = @hosts.keys()
    .filter(name => @hosts[name].link is :online and @hosts[name].open_port(demo) is not none)
  best = open.max_by(name => (@new_runs.get(demo) == name, @hosts[name].visitor_count(demo)))
  prove if best is some(host) and @hosts[host].open_port(demo) is some(port) {
    @leads_to_ready(Route { host, port }, demo)
  }

  best
}

// Puts one waiting visitor through, if their demo is open.
pub fn Fleet.admit(edit self, demo: Str) -> Route? {
  claim match result {
    some(route) =>
      adds_waiting(old self, self, demo, -1) and adds_connected(old self, self, route.host, demo, 1)
    none => identical(self, old self)
  }

  claim if result is some(route) { @leads_to_ready(route, demo) }

  // Nobody is put through to any copy of a demo while it's being restarted.
  claim if (old @restarts).has(demo) { result is none }

  // Otherwise nobody is kept waiting for a demo that's ready.
  claim if result is none { @is_closed(demo) }

  host = try @open_host(demo)
  port = @hosts[host].admit(demo) else panic("the demo is open on this host")
  @stop_waiting(demo)
  Route { host, port }
}

pub fn Fleet.release(edit self, host: Str, demo: Str, now: MonotonicTime) {
  claim adds_connected(old self, self, host, demo, -1)

  @hosts[host].release(demo, now)
}

// Orders the demo's stop, unless it's starting or being restarted already. Plans see to the rest.
pub fn Fleet.restart(edit self, demo: Str, outlook: Outlook, now: MonotonicTime) {
  // A refusal changes nothing, and nor does asking again during a restart.
  claim if fails { identical(self, old self) }
  claim if (old @restarts).has(demo) { succeeds and identical(self, old self) }

  // Whoever calls after the `ok` is held.
  claim if succeeds { @is_closed(demo) }

  // Nobody who waits for an open demo has it taken away.
  claim if (old @waiting).has(demo) and not (old self).is_closed(demo) { fails }

  // The copy that a caller would have joined is told to stop, and no other demo or service is.
  claim if succeeds and (old self).open_host(demo) is some(host) {
    @restarts.has(demo) and @hosts[host].runs.get(demo)?.phase == some(:to_stop)
  }

  claim keeps_other_runs(old self, self, demo)

  if @restarts.has(demo) { return }
  if not @catalog.has_demo(demo) { fail RestartError.unknown_demo }
  host = @host_to_restart(demo)
  if @hosts[host].runs[demo].phase is :to_start | :starting { return }
  if not @hosts[host].is_ready(demo) or @hosts[host].is_in_use(demo) or @is_taking_turns(demo) {
    fail RestartError.not_now
  }

  // It isn't stopped unless a plan would give it its room back.
  var trial = copy self
  trial.begin_restart(demo, host, now)
  trial.advance(outlook, now)
  if trial.restarts.get(demo) != (Restart { origin: host }) { fail RestartError.not_now }

  @begin_restart(demo, host, now)
}

// The host of the copy that a caller would join, or else wait for.
fn Fleet.host_to_restart(self, demo: Str) -> Text {
  if @open_host(demo) is some(host) { return host }
  holders = @hosts.keys().filter(name => @hosts[name].link is :online and @hosts[name].keeps(demo))
  if holders.max_by(name => @hosts[name].visitor_count(demo)) is some(host) { return host }

  is_in_doubt = @hosts.any((_, host) => host.link is not :online and host.may_be_running(demo))
  fail if is_in_doubt { RestartError.not_now } else { RestartError.asleep }
}

fn Fleet.is_taking_turns(self, demo: Str) -> Bool {
  @waiting.has(demo) and (@taking_turns.has(demo) or @open_host(demo) is not none)
}

fn Fleet.begin_restart(edit self, demo: Str, host: Str, now: MonotonicTime) {
  proved require @catalog.has_demo(demo)
  proved require @hosts.get(host) is some(found)
    and found.is_ready(demo)
    and not found.is_in_use(demo)
  claim @restarts.has(demo) and @hosts[host].runs.get(demo)?.phase == some(:to_stop)
  claim keeps_other_runs(old self, self, demo)

  prove every _, run in @hosts[host].runs { not run.environment.services.has(demo) }
  @put_away(host, demo, now)
  @restarts[demo] = Restart { origin: host }
  @destinations[demo] = host
  @tries.forget_standings(demo)
}

// A restart goes where the plan has put its demo, and is over if that's nowhere.
fn Fleet.redirect_restarts(edit self, placed: Map<Text, Text>) {
  @restarts = @restarts.filter((demo, _) => placed.has(demo))
  for demo, edit restart in @restarts {
    host = placed[demo]
    if host != restart.host() { restart.fallback = host }
  }

  @end_finished_restarts()
}

fn Fleet.end_finished_restarts(edit self) {
  finished = @restarts.filter((demo, restart) => @hosts[restart.host()].is_ready(demo))
  for demo, restart in finished { @new_runs[demo] = restart.host() }
  @new_runs = @new_runs.filter((demo, _) => @waiting.has(demo))
  @restarts.retain((demo, _) => not finished.has(demo))
}

// Makes a plan, and orders each step of it that can be taken now.
pub fn Fleet.advance(edit self, outlook: Outlook, now: MonotonicTime) {
  agenda = Agenda(@catalog, outlook.appointments)
  wanted = Set.of(@waiting.keys() + agenda.due + @restarts.keys())
  @tidy(wanted, now)
  @note_failures(wanted, outlook)
  @taking_turns = @waiting.keys().filter(demo => @is_taking_turns(demo))
  demand = Demand {
    waiting: @waiting.keys(),
    taking_turns: @taking_turns,
    wanted,
    agenda,
    reserved: outlook.reserved,
    restarts: @restarts,
    destinations: @destinations,
    tries: @tries,
  }

  next = plan.make(@catalog, @hosts, demand, now)
  @note_tries(next)
  @redirect_restarts(next.placed)
  @carry_out(next, now)

  // A demo with no room for the service that it has lost has to stop, so that it can start
  // elsewhere.
  @put_away_broken(Set.of(next.placed.keys()), now)
  @destinations = next.destinations
  @failed = next.failed
}

fn Fleet.carry_out(edit self, next: Plan, now: MonotonicTime) {
  for host, victims in next.evictions {
    for victim in victims { @put_away(host, victim.name, now) }
  }

  with_room = Map.of_pairs(
    next.lines.map(
      (host, line) => (host, lineup.with_room(@hosts[host], line, next.evictions[host], now))
    )
  )
  for LostService { host, service } in next.lost_services {
    if with_room[host].has(service) { @wake(host, @catalog.at(service), [], now) }
  }

  for demo, host in next.placed {
    for need in @catalog.needs(demo) {
      if with_room[host].has(need.name) { @wake(host, need, next.set_aside[host], now) }
    }
  }
}

fn Fleet.tidy(edit self, wanted: Set<Text>, now: MonotonicTime) {
  for _, edit host in @hosts {
    host.forget_if_overdue(now)
    host.forgive_old_failures(now)
  }

  @put_away_broken(wanted, now)
}

fn Fleet.note_failures(edit self, wanted: Set<Text>, outlook: Outlook) {
  @tries.forget_past_spans(outlook)
  for host in @hosts.keys() {
    for failure in @hosts[host].take_new_failures() {
      @tries.note_failure(host, failure, @catalog, outlook, @destinations)
    }
  }

  for demo in @tries.demos() {
    if not wanted.has(demo) { @tries.end_round(demo) }
    if @open_host(demo) is not none { @tries.forget_standings(demo) }
  }
}

fn Fleet.note_tries(edit self, next: Plan) {
  for demo in next.out_of_hosts { @tries.end_round(demo) }
  for demo, host in next.placed {
    if not @hosts[host].keeps(demo) { @tries.note_sent(demo, host) }
  }
}

fn Fleet.put_away_broken(edit self, wanted: Set<Text>, now: MonotonicTime) {
  for _, edit host in @hosts {
    if host.link is :online { host.put_away_broken(wanted, now) }
  }
}

fn Fleet.put_away(edit self, host: Str, name: Str, now: MonotonicTime) {
  @hosts[host].put_away(name, now)
}

fn Fleet.wake(
  edit self,
  host: Str,
  environment: Environment,
  set_aside: [Environment],
  now: MonotonicTime,
) {
  proved require @catalog.environments.get(environment.name) == environment

  // A demo isn't started while any host has a run of it, or has yet to say what it runs. Only a
  // restart, on the host of its old run, doesn't mind another copy.
  spec is_origin = (old @restarts).get(environment.name) == Restart { origin: host }
  claim every _, other in old @hosts {
    if environment.kind is :demo
        and ((other.runs.has(environment.name) and not is_origin) or other.link is :unheard(_)) {
      identical(self, old self)
    }
  }

  // Whatever else is started leaves all the room that's set aside and not yet in use.
  claim if @has_run(host, environment.name)
      and not (old self).has_run(host, environment.name)
      and not catalog.lists(set_aside, environment.name) {
    (old @hosts)[host].load()
        + environment.size
        + set_aside.sum(need => if (old self).has_run(host, need.name) { 0 } else { need.size })
      <= @hosts[host].capacity
  }

  if environment.kind is :demo and not @may_start(environment.name, host) { return }

  // A plan counts what's stopping as free, but a reserved demo mustn't be left to wait for that.
  if @hosts[host].leaves_room(environment, set_aside) { @hosts[host].wake(environment, now) }
}

fn Fleet.may_start(self, demo: Str, host: Str) -> Bool {
  if @restarts.get(demo) is some(Restart { origin, fallback: none }) {
    return host == origin and not @hosts.any((_, other) => other.is_unheard())
  }

  not @hosts.any((_, other) => other.may_be_running(demo))
}
