// The fleet as all connections share it, and the wakes that tell each of them when to look at it.
import shared_state { SharedState, Table, Tx }
import tasks
import ./catalog { Units }
import ./fleet { Fleet, Found, Report, Route }
import ./host { Order }
import ./status

const plan_outdated = tasks.Notify.new()
const orders_added = tasks.Notify.new()
const wait_ended = tasks.Notify.new()

pub shared port Hub = SharedState<State>

type Stage = waiting | connected(host: Text)

pub type State {
  fleet: Fleet,
  is_plan_outdated: Bool = false,
  stages: Table<Int, Stage> = Table(),  // by ticket
  last_ticket: Int = 0,
}

fn State.visit_tables(edit self, edit visitor: shared_state.Visitor) { @stages.visit(edit visitor) }

pub fn new(take fleet: Fleet) -> SharedState<State> {
  shared_state.new(State { fleet }, State.visit_tables)
}

pub fn has_demo(name: Str) -> Bool {
  shared_state.read(Hub, state => state.fleet.catalog.has_demo(name))
}

pub fn demo_names() -> List<Text> {
  shared_state.read(Hub, state => state.fleet.catalog.demo_names())
}

pub fn describe() -> Text {
  shared_state.read(Hub, state => status.describe(state.fleet))
}

// Planning

// One task makes the plans, so a burst of events costs just one.
fn State.ask_for_plan(edit self, edit tx: Tx) {
  @is_plan_outdated = true
  tx.wake_all(plan_outdated)
}

pub fn wait_for_event(timeout: Duration) {
  _ = plan_outdated.wait_until(
    timeout,
    () => shared_state.read(Hub, state => state.is_plan_outdated),
  )
}

pub fn advance(appointments: Map<Text, Duration>) {
  shared_state.change(Hub, (state, tx) => {
    state.is_plan_outdated = false
    state.fleet.advance(appointments, Clock.monotonic())
    for name, host in state.fleet.hosts {
      if host.has_orders() { tx.wake_all(orders_added.derive_from_text(name)) }
    }

    for demo, _ in state.fleet.waiting {
      if state.is_wait_over(demo) { tx.wake_all(wait_ended.derive_from_text(demo)) }
    }
  })
}

// Agents

// A host is online for as long as its agent's task holds this.
pub unique type Session { host: Text } cleanup hang_up(host)

// Returns none if the host already has an agent.
pub fn join(host: Str, capacity: Units, found: [Found]) -> Session? {
  has_joined = shared_state.change(Hub, (state, tx) => {
    state.ask_for_plan(edit tx)
    state.fleet.join(host, capacity, found, Clock.monotonic())
  })

  if has_joined { Session { host } } else { none }
}

fn hang_up(host: Str) {
  shared_state.change(Hub, (state, tx) => {
    state.fleet.hang_up(host, Clock.monotonic())
    state.ask_for_plan(edit tx)
    tx.log_after_commit("host {host} is offline")
  })
}

pub fn Session.news(self) -> tasks.Notify { orders_added.derive_from_text(@host) }

pub fn Session.has_orders(self) -> Bool {
  shared_state.read(Hub, state => state.fleet.hosts[@host].has_orders())
}

pub fn Session.take_orders(self) -> List<Order> {
  shared_state.change(Hub, (state, _) => state.fleet.take_orders(@host))
}

pub fn Session.report(self, report: Report) {
  shared_state.change(Hub, (state, tx) => {
    state.fleet.report(@host, report, Clock.monotonic())
    state.ask_for_plan(edit tx)
  })
}

// Visitors

// A visitor is counted for as long as their task holds this.
pub unique type Visit { ticket: Int, pub readonly demo: Text } cleanup leave(ticket, demo)

// Returns none if there's no such demo.
pub fn arrive(demo: Str) -> Visit? {
  ticket = try shared_state.change(Hub, (state, tx) => state.arrive(edit tx, demo))
  Visit { ticket, demo }
}

fn State.arrive(edit self, edit tx: Tx, demo: Str) -> Int? {
  if not @fleet.catalog.has_demo(demo) { return none }
  if not @fleet.waiting.has(demo) and @fleet.open_host(demo) is none { @ask_for_plan(edit tx) }
  @fleet.arrive(demo)
  @last_ticket += 1
  @stages.put(@last_ticket, :waiting)
  @last_ticket
}

// A cleanup may run twice, so this goes by the ticket, and never counts out someone else.
fn leave(ticket: Int, demo: Str) {
  shared_state.change(Hub, (state, tx) => {
    stage = state.stages.get(ticket) else return
    match stage {
      :waiting => state.fleet.stop_waiting(demo)
      :connected(host) => state.fleet.release(host, demo, Clock.monotonic())
    }

    state.stages.remove(ticket)
    state.ask_for_plan(edit tx)
  })
}

fn State.is_wait_over(self, demo: Str) -> Bool {
  @fleet.failed.has(demo) or @fleet.open_host(demo) is not none
}

pub fn Visit.news(self) -> tasks.Notify { wait_ended.derive_from_text(@demo) }

pub fn Visit.is_due(self) -> Bool { shared_state.read(Hub, state => state.is_wait_over(@demo)) }

// The demo is found open and the visitor is counted in one change, so no stop can come between.
pub fn Visit.admit(self) -> Route? {
  shared_state.change(Hub, (state, _) => {
    route = try state.fleet.admit(@demo)
    state.stages.put(@ticket, :connected(route.host))
    some(route)
  })
}
