// The fleet as all connections share it, and the wakes that tell each of them when to look at it.
import shared_state { SharedState, Tx }
import tasks
import ./catalog { Units }
import ./fleet { Fleet, Found, Report }
import ./host { Order }

const plan_outdated = tasks.Notify.new()
const orders_added = tasks.Notify.new()

pub shared port Hub = SharedState<State>

pub type State { fleet: Fleet, is_plan_outdated: Bool = false }

pub fn new(take fleet: Fleet) -> SharedState<State> { shared_state.new(State { fleet }) }

pub fn has_demo(name: Str) -> Bool {
  shared_state.read(Hub, state => state.fleet.catalog.has_demo(name))
}

// Planning

// One task makes the plans, so a burst of events costs just one.
fn State.ask_for_plan(edit self, edit tx: Tx) {
  @is_plan_outdated = true
  tx.wake_all(plan_outdated)
}

pub fn wait_for_event(timeout: Duration) {
  _ = plan_outdated.wait_until(
    timeout,
    () => shared_state.read(Hub, state => state.is_plan_outdated),
  )
}

pub fn advance() {
  shared_state.change(Hub, (state, tx) => {
    state.is_plan_outdated = false
    state.fleet.advance(Clock.monotonic())
    for name, host in state.fleet.hosts {
      if host.has_orders() { tx.wake_all(orders_added.derive_from_text(name)) }
    }
  })
}

// Agents

// A host is online for as long as its agent's task holds this.
pub unique type Session { host: Text } cleanup hang_up(host)

// Returns none if the host already has an agent.
pub fn join(host: Str, capacity: Units, found: [Found]) -> Session? {
  has_joined = shared_state.change(Hub, (state, tx) => {
    state.ask_for_plan(edit tx)
    state.fleet.join(host, capacity, found, Clock.monotonic())
  })

  if has_joined { Session { host } } else { none }
}

fn hang_up(host: Str) {
  shared_state.change(Hub, (state, tx) => {
    state.fleet.hang_up(host)
    state.ask_for_plan(edit tx)
    tx.log_after_commit("host {host} is offline")
  })
}

pub fn Session.news(self) -> tasks.Notify { orders_added.derive_from_text(@host) }

pub fn Session.has_orders(self) -> Bool {
  shared_state.read(Hub, state => state.fleet.hosts[@host].has_orders())
}

pub fn Session.take_orders(self) -> List<Order> {
  shared_state.change(Hub, (state, _) => state.fleet.take_orders(@host))
}

pub fn Session.report(self, report: Report) {
  shared_state.change(Hub, (state, tx) => {
    state.fleet.report(@host, report, Clock.monotonic())
    state.ask_for_plan(edit tx)
  })
}
