// One host as the relay knows it: what it runs, who is connected to it, and the orders that its
// agent is owed. Every order comes from here, so these rules hold whatever a plan asks for.
import net
import ./catalog { Catalog, Environment, Units }
import ./failures { Failure, RecentFailures }

// How long an agent has to dial in, before its host's demos may be started elsewhere.
const grace_period = 30s

// How long a stop may take. A start gets this too, on top of three times its usual time.
const patience = 2m

pub type Phase =
  | to_start  // The agent has yet to be told.
  | starting
  | ready(net.Port)
  | to_stop  // The agent has yet to be told.
  | stopping
  // It was starting or stopping when the agent dialed in, and may have been left starting.
  | unsettled(was_starting: Bool)

// A run takes up room from when it's ordered until the agent reports that it has stopped.
pub data Run {
  environment: Environment,
  phase: Phase,
  since: MonotonicTime,  // when it was last ordered, reported or left by a visitor
}

// The visitors who are connected to one demo.
pub data Party { services: List<Text>, count: Int }

pub type Order = start(name: Text, size: Units) | stop(name: Text)

// Whether the host's agent is connected.
pub type Link =
  | unheard(since: MonotonicTime)  // The relay has just started, so the host may run anything.
  | online
  | away(since: MonotonicTime)  // The host probably still runs what it did.
  | gone

pub type Host {
  pub readonly link: Link,
  pub readonly capacity: Units = 0,
  pub readonly runs: Map<Text, Run> = Map(),
  pub readonly parties: Map<Text, Party> = Map(),
  failures: RecentFailures = RecentFailures(),
}
  // Nothing that a visitor uses is being put to sleep.
  claim every name, run in @runs {
    if run.phase is :to_stop | :stopping { not is_visited(@parties, name) }
  }

  // Whenever the relay is starting something, everything on the host fits.
  claim every _, run in @runs {
    if run.phase is :to_start | :starting { total_size(@runs) <= @capacity }
  }

  // Once the agent knows of a run, it keeps its room until the agent says otherwise or is given up.
  claim every method except [report_stopped, join, forget_if_overdue] {
    keeps_known_runs(old @runs, @runs)
  }

  claim every method except [join, wake] { adds_no_run(old @runs, @runs) }
  claim every method except [join] { @capacity == old @capacity }

  // A run that was told to stop is never taken to be ready again, unless an agent lists it so.
  claim every method except [join] {
    every name, run in old @runs {
      if run.phase is :to_stop | :stopping and @runs.get(name) is some(kept) {
        kept.phase is :to_stop | :stopping
      }
    }
  }

  // Nothing that works is held to have failed.
  claim every name, run in @runs {
    if run.phase is :ready(_) { not @failures.times.has(name) }
  }

  // A demo stops being held awake when its last visitor leaves.
  claim every _, party in @parties { party.count > 0 }

  // A visitor is counted until they leave.
  claim every method except [admit, release] { identical(@parties, old @parties) }

spec fn total_size(runs: Map<Text, Run>) -> Int { runs.values().sum(run => run.environment.size) }

spec fn is_visited(parties: Map<Text, Party>, name: Str) -> Bool {
  any demo, party in parties { demo == name or party.services.has(name) }
}

spec fn keeps_other_parties(was: Map<Text, Party>, now: Map<Text, Party>, demo: Str) -> Bool {
  every other: Text { other == demo or now.get(other) == was.get(other) }
}

spec fn adds_no_run(was: Map<Text, Run>, now: Map<Text, Run>) -> Bool {
  every name, run in now {
    was.get(name) is some(earlier) and earlier.environment == run.environment
  }
}

// Each run that the agent had heard of has the same size, and isn't due to be started again.
spec fn keeps_known_runs(was: Map<Text, Run>, now: Map<Text, Run>) -> Bool {
  every name, run in was {
    if run.phase is not :to_start {
      now.get(name) is some(kept)
        and kept.phase is not :to_start
        and kept.environment.size == run.environment.size
    }
  }
}

// The services that are recorded with each run and each party are the ones that the catalog lists.
pub spec fn Host.follows(self, catalog: Catalog) -> Bool {
  (every name, run in @runs {
    run.environment.name == name and catalog.agrees_with(run.environment)
  }) and every demo, party in @parties { party.services == catalog.services_of(demo) }
}

fn Run.is_starting(self) -> Bool { @phase is :starting | :unsettled(true) }

pub fn Run.is_leaving(self) -> Bool { @phase is :to_stop | :stopping }

pub fn Run.is_stuck(self, now: MonotonicTime) -> Bool { @is_leaving() and now - @since >= patience }

fn Run.is_hung(self, now: MonotonicTime) -> Bool {
  @phase is :starting | :unsettled(_) and now - @since >= @environment.start_time * 3 + patience
}

pub fn Host.new(now: MonotonicTime) -> Host { Host { link: :unheard(now) } }

pub fn Host.load(self) -> Int {
  claim result == total_size(@runs)

  var load = 0
  for _, run in @runs { load += run.environment.size }
  load
}

pub fn Host.is_in_use(self, name: Str) -> Bool {
  claim result == is_visited(@parties, name)

  @parties.has(name) or @parties.any((_, party) => party.services.has(name))
}

pub fn Host.visitor_count(self, demo: Str) -> Int { @parties.get(demo)?.count else 0 }

// Whether the relay has yet to hear from it at all, and hasn't given it up.
pub fn Host.is_unheard(self) -> Bool { @link is :unheard(_) }

// Whether it's out of touch, and not yet given up. `status` calls that awaited too.
pub fn Host.is_awaited(self) -> Bool { @link is :unheard(_) | :away(_) }

pub fn Host.may_be_running(self, name: Str) -> Bool { @is_unheard() or @runs.has(name) }

// Whether it's here, and isn't being put away.
pub fn Host.keeps(self, name: Str) -> Bool { @runs.get(name) is some(run) and not run.is_leaving() }

pub fn Host.is_ready(self, name: Str) -> Bool { @runs.get(name)?.phase is some(:ready(_)) }

// The demo's port, once it and all of its services are ready.
pub fn Host.open_port(self, demo: Str) -> net.Port? {
  run = try @runs.get(demo)
  :ready(port) = run.phase else return none
  if run.environment.services.all(service => @is_ready(service)) { port } else { none }
}

spec fn was_found(name: Str, run: Run, found: [(Environment, net.Port?)]) -> Bool {
  run.environment.name == name and any item in found { item.0 == run.environment }
}

// Takes the word of an agent that has just dialed in. Visitors stay, since their connections don't
// pass through the agent's.
pub fn Host.join(
  edit self,
  capacity: Units,
  found: [(Environment, net.Port?)],
  now: MonotonicTime,
) {
  claim every name, run in @runs { was_found(name, run, found) }

  // The relay sees no room that the agent didn't give it.
  claim @capacity == capacity and every item in found { @runs.has(item.0.name) }

  var runs = Map<Text, Run>()
  for (environment, port) in found {
    invariant every _, run in runs { run.phase is :ready(_) | :unsettled(_) }

    was_starting = @runs.get(environment.name) is some(last) and last.is_starting()
    phase: Phase = if port is some(number) { :ready(number) } else { :unsettled(was_starting) }
    runs[environment.name] = Run { environment, phase, since: now }
    if phase is :ready(_) { @failures.forgive(environment.name) }
  }

  @link = :online
  @capacity = capacity
  @runs = runs
}

pub fn Host.hang_up(edit self, now: MonotonicTime) { @link = :away(now) }

pub fn Host.forget_if_overdue(edit self, now: MonotonicTime) {
  // A host is only given up once it has been out of touch for 30 seconds.
  claim identical(self, old self)
    or ((old @link) is :unheard(since) | :away(since) and now - since >= 30s)

  if @link is :unheard(since) | :away(since) and now - since >= grace_period {
    @link = :gone
    @runs.clear()
  }
}

// Whether this would fit beside what's here, and all that `set_aside` puts ahead of it.
pub fn Host.leaves_room(self, environment: Environment, set_aside: [Environment]) -> Bool {
  place = set_aside.find_where(other => other.name == environment.name) else set_aside.size
  unused = set_aside[..place].sum(other => if @runs.has(other.name) { 0 } else { Int(other.size) })
  @load() + environment.size + unused <= @capacity
}

// Orders a start, unless it has to wait for room, for a service or for its last run to end.
pub fn Host.wake(edit self, environment: Environment, now: MonotonicTime) {
  // What's already here isn't started again.
  claim if (old @runs).has(environment.name) { identical(self, old self) }

  // Anything else is started exactly when it fits and its services are ready.
  claim if not (old @runs).has(environment.name) {
    (@runs.get(environment.name)?.phase == some(:to_start))
      == (total_size(old @runs) + environment.size <= @capacity
        and every service in environment.services {
          (old @runs).get(service)?.phase is some(:ready(_))
        })
  }

  if @runs.has(environment.name) or @load() + environment.size > @capacity { return }
  if not environment.services.all(service => @is_ready(service)) { return }
  @runs[environment.name] = Run { environment, phase: :to_start, since: now }
}

// Orders a stop, unless a visitor or a demo on this host still uses it.
pub fn Host.put_away(edit self, name: Str, now: MonotonicTime) {
  // A service stays until its last demo has gone, whatever a plan asks for.
  claim every _, demo in old @runs {
    if demo.environment.services.has(name) { identical(self, old self) }
  }

  if @is_in_use(name) or @runs.any((_, other) => other.environment.services.has(name)) { return }
  edit run = @runs.get(name) else return
  match run.phase {
    :to_start => _ = @runs.swap_remove(name)
    :starting | :ready(_) | :unsettled(_) => {
      run.phase = :to_stop
      run.since = now
    }
    :to_stop | :stopping => {}
  }
}

pub fn Host.has_orders(self) -> Bool { @runs.any((_, run) => run.phase is :to_start | :to_stop) }

pub fn Host.take_orders(edit self) -> List<Order> {
  claim every order in result {
    match order {
      :start(name, size) => (old @runs).get(name)?.phase is some(:to_start)
        and @runs.get(name)?.environment.size == some(size)
        and total_size(@runs) <= @capacity
      :stop(name) => not is_visited(@parties, name)
    }
  }

  // No order is lost or given twice.
  claim every name, run in old @runs {
    (run.phase is not :to_start or result.has(:start(name, run.environment.size)))
      and (run.phase is not :to_stop or result.has(:stop(name)))
  }

  claim every _, run in @runs { run.phase is not :to_start | :to_stop }

  orders = @runs.filter_map((name, run) => match run.phase {
    :to_start => some(Order.start(name, run.environment.size))
    :to_stop => some(Order.stop(name))
    :starting | :ready(_) | :stopping | :unsettled(_) => none
  })

  for _, edit run in @runs {
    if run.phase is :to_start { run.phase = :starting }
    if run.phase is :to_stop { run.phase = :stopping }
  }

  orders
}

// A report that crossed with an order to stop changes nothing.
pub fn Host.report_ready(edit self, name: Str, port: net.Port, now: MonotonicTime) {
  edit run = @runs.get(name) else return
  if run.phase is :starting | :unsettled(_) | :ready(_) {
    run.phase = :ready(port)
    run.since = now
    @failures.forgive(name)
  }
}

pub fn Host.report_stopped(edit self, name: Str, now: MonotonicTime) {
  // Only the room of what has stopped is freed.
  claim every other: Text { other == name or @runs.get(other) == (old @runs).get(other) }

  run = @runs.get(name) else return
  if run.phase is :starting { @failures.add(name, now) }
  if run.phase == :unsettled(was_starting: true) { @failures.add_uncertain(name) }
  if run.phase is not :to_start { @runs.swap_remove(name) }
}

pub fn Host.has_just_failed(self, name: Str) -> Bool { @failures.times.has(name) }

pub fn Host.take_new_failures(edit self) -> List<Failure> { @failures.take_news() }

pub fn Host.forgive_old_failures(edit self, now: MonotonicTime) { @failures.forgive_old(now) }

pub fn Host.is_stuck_on(self, name: Str, now: MonotonicTime) -> Bool {
  @runs.get(name) is some(run) and run.is_stuck(now)
}

// Puts away each start that has hung, and each demo that has lost a service. If such a demo is
// wanted, it stays while the service is started again.
pub fn Host.put_away_broken(edit self, wanted: Set<Text>, now: MonotonicTime) {
  hung = @runs.filter((_, run) => run.is_hung(now)).keys()
  for name in hung {
    invariant every other in hung { @runs.get(other)?.phase is not some(:ready(_)) }

    @failures.add(name, now)
    @put_away(name, now)
  }

  broken = @runs.filter(
    (name, run) => run.environment.services.any(
      service => @has_just_failed(service) or not (@runs.has(service) or wanted.has(name))
    )
  )
  for name in broken.keys() { @put_away(name, now) }
}

// Counts a visitor in and returns the port for them, if the demo is open.
pub fn Host.admit(edit self, demo: Str) -> net.Port? {
  claim (result is not none)
    == (@runs.get(demo) is some(run)
      and run.phase is :ready(_)
      and every service in run.environment.services {
        @runs.get(service)?.phase is some(:ready(_))
      })

  claim if result is not none {
    @visitor_count(demo) == old @visitor_count(demo) + 1
      and is_visited(@parties, demo)
      and every service in @runs[demo].environment.services { is_visited(@parties, service) }
  }

  claim match result {
    some(port) => @runs[demo].phase == :ready(port)
      and @parties[demo].services == @runs[demo].environment.services
    none => identical(self, old self)
  }

  claim keeps_other_parties(old @parties, @parties, demo)

  port = try @open_port(demo)
  services = @runs[demo].environment.services
  @parties[demo] = Party { services, count: @visitor_count(demo) + 1 }
  port
}

pub fn Host.release(edit self, demo: Str, now: MonotonicTime) {
  require @parties.has(demo)
  claim @visitor_count(demo) == old @visitor_count(demo) - 1
  claim keeps_other_parties(old @parties, @parties, demo)

  // All that the visitor used was in use until now.
  claim every name, run in @runs {
    if run.phase is :ready(_) and (name == demo or (old @parties)[demo].services.has(name)) {
      run.since == now
    }
  }

  // A visitor's leaving gives a hung start no more time.
  claim every name, run in @runs { run.phase is :ready(_) or (old @runs).get(name) == run }

  // Those who stay keep their services.
  claim if @parties.get(demo) is some(party) { party.services == (old @parties)[demo].services }

  services = @parties[demo].services
  for name, edit run in @runs {
    if run.phase is :ready(_) and (name == demo or services.has(name)) { run.since = now }
  }

  @parties[demo].count -= 1
  if @parties[demo].count == 0 { @parties.swap_remove(demo) }
}
