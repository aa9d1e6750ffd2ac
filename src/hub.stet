// The fleet as all connections share it, and the wakes that tell each of them when to look at it.
import shared_state { SharedState, Table, Tx }
import tasks
import ./catalog { Catalog, Units }
import ./fleet { Fleet, Found, Report, Route }
import ./host { Order }
import ./status

const plan_outdated = tasks.Notify.new()
const orders_added = tasks.Notify.new()
const wait_ended = tasks.Notify.new()

pub shared port Hub = SharedState<State>

type Stage = waiting | connected(host: Text)
data Ticket { demo: Text, stage: Stage }

pub type State {
  fleet: Fleet,
  is_plan_outdated: Bool = false,
  tickets: Table<Int, Ticket> = Table(),  // one for each visitor, by its number
  last_number: Int = 0,

  // A copy of `tickets`, since a proof can't count a Table's rows.
  ledger: ProofOnly<SpecMap<Int, Ticket>> = proof_only(SpecMap<Int, Ticket>()),
}
  claim every number: Int { @tickets.get(number) == @ledger.get(number) }
  claim every number: Int {
    if @tickets.has(number) { number <= @last_number }
  }

  // Each of the fleet's counts is exactly the number of such tickets.
  claim every demo: Text {
    @fleet.waiting_count(demo) == count_of(@ledger, demo, :waiting)
  }
  claim every host: Text, demo: Text {
    @fleet.connected_count(host, demo) == count_of(@ledger, demo, :connected(host))
  }

  // No number is given out twice, even after its visitor has left.
  claim every method { @last_number >= old @last_number }

  // A connected visitor's ticket stays as it is until they leave.
  claim every method except [leave] {
    every number: Int {
      if (old @tickets).get(number) is some(ticket) and ticket.stage is :connected(_) {
        @tickets.get(number) == ticket
      }
    }
  }

spec fn count_of(ledger: SpecMap<Int, Ticket>, demo: Str, stage: Stage) -> Int {
  ledger.entry_list().count(entry => entry.value.demo == demo and entry.value.stage == stage)
}

spec fn keeps_other_tickets(was: State, now: State, number: Int) -> Bool {
  every other: Int {
    other == number or now.tickets.get(other) == was.tickets.get(other)
  }
}

fn State.visit_tables(edit self, edit visitor: shared_state.Visitor) {
  @tickets.visit(edit visitor)
}

pub fn new(take catalog: Catalog, host_names: [Text]) -> SharedState<State> {
  fleet = Fleet(catalog, host_names, Clock.monotonic())
  shared_state.new(State { fleet }, State.visit_tables)
}

pub fn has_demo(name: Str) -> Bool {
  shared_state.read(Hub, state => state.fleet.catalog.has_demo(name))
}

pub fn demo_names() -> List<Text> {
  shared_state.read(Hub, state => state.fleet.catalog.demo_names())
}

pub fn describe() -> Text {
  shared_state.read(Hub, state => status.describe(state.fleet))
}

// Planning

// One task makes the plans, so a burst of events costs just one.
fn State.ask_for_plan(edit self, edit tx: Tx) {
  @is_plan_outdated = true
  tx.wake_all(plan_outdated)
}

pub fn wait_for_event(timeout: Duration) {
  _ = plan_outdated.wait_until(
    timeout,
    () => shared_state.read(Hub, state => state.is_plan_outdated),
  )
}

pub fn advance(appointments: Map<Text, Duration>) {
  shared_state.change(Hub, (state, tx) => {
    state.is_plan_outdated = false
    state.fleet.advance(appointments, Clock.monotonic())
    for name, host in state.fleet.hosts {
      if host.has_orders() { tx.wake_all(orders_added.derive_from_text(name)) }
    }

    for demo, _ in state.fleet.waiting {
      if state.is_wait_over(demo) { tx.wake_all(wait_ended.derive_from_text(demo)) }
    }
  })
}

// Agents

// A host is online for as long as its agent's task holds this.
pub unique type Session { host: Text } cleanup hang_up(host)

// Returns none if the host already has an agent.
pub fn join(host: Str, capacity: Units, found: [Found]) -> Session? {
  has_joined = shared_state.change(Hub, (state, tx) => {
    state.ask_for_plan(edit tx)
    state.fleet.join(host, capacity, found, Clock.monotonic())
  })

  if has_joined { Session { host } } else { none }
}

fn hang_up(host: Str) {
  shared_state.change(Hub, (state, tx) => {
    state.fleet.hang_up(host, Clock.monotonic())
    state.ask_for_plan(edit tx)
    tx.log_after_commit("host {host} is offline")
  })
}

pub fn Session.news(self) -> tasks.Notify { orders_added.derive_from_text(@host) }

pub fn Session.has_orders(self) -> Bool {
  shared_state.read(Hub, state => state.fleet.hosts[@host].has_orders())
}

pub fn Session.take_orders(self) -> List<Order> {
  shared_state.change(Hub, (state, _) => state.take_orders(@host))
}

fn State.take_orders(edit self, host: Str) -> List<Order> {
  // While my ticket says that I'm on this host, it isn't told to stop my demo or its services.
  claim every order in result {
    every number: Int {
      if order is :stop(name)
          and @tickets.get(number) is some(ticket)
          and ticket.stage == :connected(host) {
        name != ticket.demo and not @fleet.catalog.services_of(ticket.demo).has(name)
      }
    }
  }

  prove every number: Int {
    if @tickets.get(number) is some(ticket) and ticket.stage == :connected(host) {
      @fleet.connected_count(host, ticket.demo) > 0
    }
  }

  @fleet.take_orders(host)
}

pub fn Session.report(self, report: Report) {
  shared_state.change(Hub, (state, tx) => {
    state.fleet.report(@host, report, Clock.monotonic())
    state.ask_for_plan(edit tx)
  })
}

// Visitors

// A visitor is counted for as long as their task holds this.
pub unique type Visit { number: Int, pub readonly demo: Text } cleanup leave(number)

// Returns none if there's no such demo.
pub fn arrive(demo: Str) -> Visit? {
  number = try shared_state.change(Hub, (state, tx) => state.arrive(edit tx, demo))
  Visit { number, demo }
}

fn State.arrive(edit self, edit tx: Tx, demo: Str) -> Int? {
  claim (result is not none) == @fleet.catalog.has_demo(demo)
  claim if result is some(number) {
    number > old @last_number
      and @tickets.get(number) == Ticket { demo, stage: :waiting }
      and keeps_other_tickets(old self, self, number)
  }

  if not @fleet.catalog.has_demo(demo) { return none }
  if not @fleet.waiting.has(demo) and @fleet.open_host(demo) is none { @ask_for_plan(edit tx) }
  @fleet.arrive(demo)
  @last_number += 1
  ticket = Ticket { demo, stage: :waiting }
  @ledger = proof_only(@ledger.with_entry(@last_number, ticket))
  @tickets.put(@last_number, ticket)
  @last_number
}

fn leave(number: Int) {
  shared_state.change(Hub, (state, tx) => state.leave(edit tx, number, Clock.monotonic()))
}

// A cleanup may run twice, so this goes by the ticket, and never counts out someone else.
fn State.leave(edit self, edit tx: Tx, number: Int, now: MonotonicTime) {
  claim not @tickets.has(number) and keeps_other_tickets(old self, self, number)

  ticket = @tickets.get(number) else return
  match ticket.stage {
    :waiting => @fleet.stop_waiting(ticket.demo)
    :connected(host) => @fleet.release(host, ticket.demo, now)
  }

  @ledger = proof_only(@ledger.without(number))
  @tickets.remove(number)
  @ask_for_plan(edit tx)
}

fn State.is_wait_over(self, demo: Str) -> Bool {
  @fleet.failed.has(demo) or @fleet.open_host(demo) is not none
}

pub fn Visit.news(self) -> tasks.Notify { wait_ended.derive_from_text(@demo) }

pub fn Visit.is_due(self) -> Bool { shared_state.read(Hub, state => state.is_wait_over(@demo)) }

// The demo is found open and the visitor is counted in one change, so no stop can come between.
pub fn Visit.admit(self) -> Route? { shared_state.change(Hub, (state, _) => state.admit(@number)) }

fn State.admit(edit self, number: Int) -> Route? {
  claim keeps_other_tickets(old self, self, number)
  claim if result is some(route) {
    (old @tickets).get(number) is some(ticket)
      and @tickets.get(number) == Ticket { ..ticket, stage: :connected(route.host) }
      and @fleet.leads_to_ready(route, ticket.demo)
  }

  some(Ticket { demo, stage: :waiting }) =
    @tickets.get(number) else panic("a visit is only admitted once")
  route = try @fleet.admit(demo)
  ticket = Ticket { demo, stage: :connected(route.host) }
  @ledger = proof_only(@ledger.with_entry(number, ticket))
  @tickets.put(number, ticket)
  route
}
