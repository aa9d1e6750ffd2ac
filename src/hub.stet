// The fleet as all connections share it, and the wakes that tell each of them when to look at it.
import shared_state { SharedState, Table, Tx }
import tasks
import ./bookings { Calendar }
import ./catalog { Catalog, Units }
import ./crowd { Crowd }
import ./fleet { Fleet, Found, Report, Route }
import ./host { Order }
import ./listing
import ./outlook { Outlook }
import ./status

const plan_outdated = tasks.Notify.new()
const orders_added = tasks.Notify.new()
const prospect_changed = tasks.Notify.new()

pub shared port Hub = SharedState<State>

type Stage = waiting | connected(host: Text)

// A visitor is held if their demo wasn't open when they called.
data Ticket { demo: Text, is_held: Bool, stage: Stage }

// What lies ahead for a waiting visitor.
pub type Prospect =
  | due  // They may go through now.
  | next(turn: MonotonicTime)
  | unknown  // The demo isn't open, or others are ahead.
  | start_failed

pub type State {
  fleet: Fleet,
  is_plan_outdated: Bool = false,
  tickets: Table<Int, Ticket> = Table(),  // one for each visitor, by its number
  last_number: Int = 0,
  crowds: Table<Text, Crowd> = Table(),  // by demo

  // A copy of `tickets`, since a proof can't count a Table's rows.
  ledger: ProofOnly<SpecMap<Int, Ticket>> = proof_only(SpecMap<Int, Ticket>()),
}
  claim every number: Int { @tickets.get(number) == @ledger.get(number) }
  claim every number: Int {
    if @tickets.has(number) { number <= @last_number }
  }

  // Each of the fleet's counts is exactly the number of such tickets.
  claim every demo: Text {
    @fleet.waiting_count(demo) == count_of(@ledger, demo, :waiting)
  }
  claim every host: Text, demo: Text {
    @fleet.connected_count(host, demo) == count_of(@ledger, demo, :connected(host))
  }

  // A demo's crowd is exactly its held visitors who still wait.
  claim every demo: Text, number: Int {
    (@crowds.get(demo) is some(crowd) and crowd.numbers.has(number)) == @is_holding(demo, number)
  }

  // Nothing but a turn puts off the next one.
  claim every method except [admit] {
    every demo: Text { @next_turn(demo) == (old self).next_turn(demo) }
  }

  // No number is given out twice, even after its visitor has left.
  claim every method { @last_number >= old @last_number }

  // A connected visitor's ticket stays as it is until they leave.
  claim every method except [leave] {
    every number: Int {
      if (old @tickets).get(number) is some(ticket) and ticket.stage is :connected(_) {
        @tickets.get(number) == ticket
      }
    }
  }

spec fn count_of(ledger: SpecMap<Int, Ticket>, demo: Str, stage: Stage) -> Int {
  ledger.entry_list().count(entry => entry.value.demo == demo and entry.value.stage == stage)
}

spec fn State.is_holding(self, demo: Str, number: Int) -> Bool {
  @tickets.get(number) is some(ticket)
    and ticket.demo == demo
    and ticket.is_held
    and ticket.stage is :waiting
}

spec fn State.next_turn(self, demo: Str) -> MonotonicTime {
  @crowds.get(demo)?.next_turn else MonotonicTime.distant_past()
}

// The next turn has come, and nobody who called earlier is still held for the demo.
spec fn State.is_turn_of(self, demo: Str, number: Int, now: MonotonicTime) -> Bool {
  now >= @next_turn(demo) and every other: Int { other >= number or not @is_holding(demo, other) }
}

spec fn keeps_other_tickets(was: State, now: State, number: Int) -> Bool {
  every other: Int {
    other == number or now.tickets.get(other) == was.tickets.get(other)
  }
}

fn State.visit_tables(edit self, edit visitor: shared_state.Visitor) {
  @tickets.visit(edit visitor)
  @crowds.visit(edit visitor)
}

pub fn new(take catalog: Catalog, host_names: [Text]) -> SharedState<State> {
  fleet = Fleet(catalog, host_names, Clock.monotonic())
  shared_state.new(State { fleet }, State.visit_tables)
}

pub fn has_demo(name: Str) -> Bool {
  shared_state.read(Hub, state => state.fleet.catalog.has_demo(name))
}

pub fn shared_catalog() -> Frozen<Catalog> { shared_state.read(Hub, state => state.fleet.catalog) }

pub fn capacities() -> Map<Text, Units?> {
  shared_state.read(Hub, state => state.fleet.capacities())
}

pub fn describe() -> Text {
  shared_state.read(Hub, state => status.describe(state.fleet))
}

pub fn describe_bookings(calendar: Calendar, now: Moment) -> Text {
  shared_state.read(Hub, state => listing.describe(calendar, state.fleet, now))
}

// The demo is found idle and its stop is ordered in one change, so no visitor can come between.
pub fn restart(demo: Str, outlook: Outlook) {
  shared_state.change(Hub, (state, tx) => {
    state.fleet.restart(demo, outlook, Clock.monotonic())
    state.ask_for_plan(edit tx)
  })
}

// Planning

// One task makes the plans, so a burst of events costs just one.
fn State.ask_for_plan(edit self, edit tx: Tx) {
  @is_plan_outdated = true
  tx.wake_all(plan_outdated)
}

pub fn ask_for_plan() {
  shared_state.change(Hub, (state, tx) => state.ask_for_plan(edit tx))
}

pub fn wait_for_event(timeout: Duration) {
  _ = plan_outdated.wait_until(
    timeout,
    () => shared_state.read(Hub, state => state.is_plan_outdated),
  )
}

pub fn advance(outlook: Outlook) {
  shared_state.change(Hub, (state, tx) => {
    state.is_plan_outdated = false
    state.fleet.advance(outlook, Clock.monotonic())
    for name, host in state.fleet.hosts {
      if host.has_orders() { tx.wake_all(orders_added.derive_from_text(name)) }
    }

    for demo, _ in state.fleet.waiting {
      crowd = state.crowds.get(demo) else continue
      if state.fleet.open_host(demo) is not none {
        wake_first(edit tx, crowd)
      } else if state.fleet.failed.has(demo) {
        for number in crowd.numbers { tx.wake_all(prospect_changed.derive(number)) }
      }
    }
  })
}

// Agents

// A host is online for as long as its agent's task holds this.
pub unique type Session { host: Text } cleanup hang_up(host)

// Returns none if the host already has an agent.
pub fn join(host: Str, capacity: Units, found: [Found]) -> Session? {
  has_joined = shared_state.change(Hub, (state, tx) => {
    state.ask_for_plan(edit tx)
    state.fleet.join(host, capacity, found, Clock.monotonic())
  })

  if has_joined { Session { host } } else { none }
}

fn hang_up(host: Str) {
  shared_state.change(Hub, (state, tx) => {
    state.fleet.hang_up(host, Clock.monotonic())
    state.ask_for_plan(edit tx)
    tx.log_after_commit("host {host} is offline")
  })
}

pub fn Session.news(self) -> tasks.Notify { orders_added.derive_from_text(@host) }

pub fn Session.has_orders(self) -> Bool {
  shared_state.read(Hub, state => state.fleet.hosts[@host].has_orders())
}

pub fn Session.take_orders(self) -> List<Order> {
  shared_state.change(Hub, (state, _) => state.take_orders(@host))
}

fn State.take_orders(edit self, host: Str) -> List<Order> {
  // While my ticket says that I'm on this host, it isn't told to stop my demo or its services.
  claim every order in result {
    every number: Int {
      if order is :stop(name)
          and @tickets.get(number) is some(ticket)
          and ticket.stage == :connected(host) {
        name != ticket.demo and not @fleet.catalog.services_of(ticket.demo).has(name)
      }
    }
  }

  prove every number: Int {
    if @tickets.get(number) is some(ticket) and ticket.stage == :connected(host) {
      @fleet.connected_count(host, ticket.demo) > 0
    }
  }

  @fleet.take_orders(host)
}

pub fn Session.report(self, report: Report) {
  shared_state.change(Hub, (state, tx) => {
    state.fleet.report(@host, report, Clock.monotonic())
    state.ask_for_plan(edit tx)
  })
}

// Visitors

// A visitor is counted for as long as their task holds this.
pub unique type Visit { number: Int, pub readonly demo: Text } cleanup leave(number)

// Returns none if there's no such demo.
pub fn arrive(demo: Str) -> Visit? {
  number = try shared_state.change(Hub, (state, tx) => state.arrive(edit tx, demo))
  Visit { number, demo }
}

fn State.arrive(edit self, edit tx: Tx, demo: Str) -> Int? {
  claim (result is not none) == @fleet.catalog.has_demo(demo)
  claim if result is some(number) {
    number > old @last_number
      and @tickets.get(number) is some(ticket)
      and ticket.demo == demo
      and ticket.stage is :waiting
      and ticket.is_held == @fleet.is_closed(demo)
      and keeps_other_tickets(old self, self, number)
  }

  if not @fleet.catalog.has_demo(demo) { return none }
  is_held = @fleet.open_host(demo) is none
  if is_held and not @fleet.waiting.has(demo) { @ask_for_plan(edit tx) }
  @fleet.arrive(demo)
  @last_number += 1
  if is_held { @crowds.get_or_insert(demo, Crowd()).join(@last_number) }
  ticket = Ticket { demo, is_held, stage: :waiting }
  @ledger = proof_only(@ledger.with_entry(@last_number, ticket))
  @tickets.put(@last_number, ticket)
  @last_number
}

fn leave(number: Int) {
  shared_state.change(Hub, (state, tx) => state.leave(edit tx, number, Clock.monotonic()))
}

// A cleanup may run twice, so this goes by the ticket, and never counts out someone else.
fn State.leave(edit self, edit tx: Tx, number: Int, now: MonotonicTime) {
  claim not @tickets.has(number) and keeps_other_tickets(old self, self, number)

  ticket = @tickets.get(number) else return
  match ticket.stage {
    :waiting => @fleet.stop_waiting(ticket.demo)
    :connected(host) => @fleet.release(host, ticket.demo, now)
  }

  if ticket.is_held and ticket.stage is :waiting {
    edit crowd = @crowds.at_to_edit(ticket.demo)
    crowd.leave(number)
    wake_first(edit tx, crowd)
  }

  @ledger = proof_only(@ledger.without(number))
  @tickets.remove(number)
  @ask_for_plan(edit tx)
}

fn State.prospect(self, number: Int, now: MonotonicTime) -> Prospect {
  ticket = @tickets.at(number)
  if @fleet.open_host(ticket.demo) is none {
    return if @fleet.failed.has(ticket.demo) { :start_failed } else { :unknown }
  }

  if not ticket.is_held { return :due }
  crowd = @crowds.at(ticket.demo)
  if crowd.numbers[0] != number { return :unknown }
  if now < crowd.next_turn { :next(crowd.next_turn) } else { :due }
}

// Only the first in line has a turn to look for, so the others sleep on.
fn wake_first(edit tx: Tx, crowd: Crowd) {
  if crowd.numbers.first() is some(number) { tx.wake_all(prospect_changed.derive(number)) }
}

pub fn Visit.news(self) -> tasks.Notify { prospect_changed.derive(@number) }

pub fn Visit.prospect(self) -> Prospect {
  shared_state.read(Hub, state => state.prospect(@number, Clock.monotonic()))
}

// The demo is found open and the visitor is counted in one change, so no stop can come between.
pub fn Visit.admit(self) -> Route? {
  shared_state.change(Hub, (state, tx) => state.admit(edit tx, @number, Clock.monotonic()))
}

fn State.admit(edit self, edit tx: Tx, number: Int, now: MonotonicTime) -> Route? {
  claim keeps_other_tickets(old self, self, number)
  claim if result is some(route) {
    (old @tickets).get(number) is some(ticket)
      and @tickets.get(number) == Ticket { ..ticket, stage: :connected(route.host) }
      and @fleet.leads_to_ready(route, ticket.demo)
  }

  // An open demo admits me exactly when it's my turn, or I was never held.
  claim if (old @tickets).get(number) is some(ticket) {
    (result is not none)
      == (not (old @fleet).is_closed(ticket.demo)
        and (not ticket.is_held or (old self).is_turn_of(ticket.demo, number, now)))
  }

  // A turn lasts 10 ms, and only its own demo's crowd waits for that.
  claim every demo: Text {
    if result is not none and (old self).is_holding(demo, number) {
      @next_turn(demo) == now + 10ms
    } else {
      @next_turn(demo) == (old self).next_turn(demo)
    }
  }

  // A try that's too soon doesn't cost me my place.
  claim if result is none { identical(self, old self) }

  some(Ticket { demo, is_held, stage: :waiting }) =
    @tickets.get(number) else panic("a visit is only admitted once")
  if @prospect(number, now) is not :due { return none }
  route = @fleet.admit(demo) else panic("the demo is open")
  if is_held {
    edit crowd = @crowds.at_to_edit(demo)
    crowd.take_turn(number, now)
    wake_first(edit tx, crowd)
  }

  ticket = Ticket { demo, is_held, stage: :connected(route.host) }
  @ledger = proof_only(@ledger.with_entry(number, ticket))
  @tickets.put(number, ticket)
  route
}
