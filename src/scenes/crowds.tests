// Held visitors, who take turns once their demo is open.
import net
import sim
import tasks
import server/scenarios { host, listen_at, partition, send_sigterm, wait }
import ./helpers {
  Setup, accept, call_from_laptop, dial_in, listen_on, receive, send, token, with_relay,
}

// The pace that README.md promises.
const turn_time = 10ms

// How long the relay may take to hear an agent in a scene.
const transit_time = 1ms

// The simulation adds no delays here, so that turns can be timed exactly.
fn with_timed_relay(scene: fn()) {
  sim.set_max_delay(0ms)
  with_relay(scene)
}

fn hear(socket: net.Conn, expected: Str) {
  var heard = List<u8>()
  tasks.limit_waits(1s, () => {
    while heard.size < expected.size and socket.next() is some(chunk) { heard.extend(chunk) }
  })

  expect heard.utf8_lossy() == expected
}

// Like `dial_in`, on a bare socket. It doesn't wait for the answer, since hearing takes time.
fn connect_agent(inventory: Str) -> net.Conn {
  agent = net.connect("127.0.0.1", 7001)
  agent.add("host {token("rack")}\n{inventory}")
  agent
}

// A scene's network passes on no reset once its sender has finished, so test/run.stet tries that.
type Ending = stays_silent | finishes_sending | resets
data Habits { overflows_buffer: Bool = false, ending: Ending = :stays_silent }

type Caller { socket: net.Conn, early: Text, has_reset: Bool }

fn Caller.new(demo: Str, number: Int, habits: Habits = Habits {}) -> Caller {
  early = "{number},".repeat(if habits.overflows_buffer { 70_000 / "{number},".size } else { 1 })
  socket = call_from_laptop(demo, early, 1ms)
  match habits.ending {
    :stays_silent => {}
    :finishes_sending => Net.shutdown(socket)
    :resets => net.reset(socket)
  }

  Caller { socket, early, has_reset: habits.ending is :resets }
}

fn call_in_order(demo: Str, size: Size) -> List<Caller> {
  List.filled_by(size, i => Caller(demo, i + 1))
}

fn Caller.expect_spliced_to(self, demo: net.Conn) {
  hear(demo, @early)
  hear(@socket, "ok\n")
}

// These callers have to reach the demo in order and a turn apart, the first at once. One who has
// reset may cost a turn. Returns the demo's ends of their connections.
fn expect_turns(listener: net.Conn, callers: [Caller]) -> List<net.Conn> {
  var sockets = List<net.Conn>(), earliest = Clock.monotonic(), spare = transit_time
  for caller in callers {
    if caller.has_reset {
      spare += turn_time
      continue
    }

    demo = accept(listener)
    expect 0s <= Clock.monotonic() - earliest <= spare
    earliest = Clock.monotonic() + turn_time
    spare = 0s
    caller.expect_spliced_to(demo)
    sockets.push(demo)
  }

  sockets
}

// What keeps crm from being open.
type Outage = demo_died | service_died | agent_dropped | no_room

const crm_inventory = "has db 1 5432\nhas crm 2 9000\ncapacity 3\n"

fn Outage.begin(self, agent: net.Conn) {
  match self {
    :demo_died => agent.add("stopped crm\n")
    :service_died => agent.add("stopped db\n")
    :agent_dropped | :no_room => net.reset(agent)
  }

  wait(100ms)
}

// However many wait, this takes at most one start.
fn Outage.end(self, edit agent: net.Conn) {
  match self {
    :demo_died => {
      hear(agent, "start crm 2\n")
      agent.add("ready crm 9000\n")
    }
    :service_died => {
      hear(agent, "start db 1\n")
      agent.add("ready db 5432\n")
    }
    :agent_dropped => agent = connect_agent(crm_inventory)
    :no_room => {
      agent = connect_agent("has db 1 5432\nhas wiki 2 9001\ncapacity 3\n")
      hear(agent, "ok\nstop wiki\n")
      agent.add("stopped wiki\n")
      hear(agent, "start crm 2\n")
      agent.add("ready crm 9000\n")
    }
  }
}

type Few = Int where 1 <= it <= 5

// Some visitors call during an outage, and a few get their turns before the next one.
data Round { outage: Outage, callers: [Habits?; 4], turns: Few }

test "held visitors take turns in order, whatever held them and whatever the others do" (
  rounds: [Round; 3],
) with scenarios {
  with_timed_relay(() => {
    listener = net.listen("127.0.0.1", 9000)
    var agent = connect_agent(crm_inventory)
    hear(agent, "ok\n")

    // An outage begins before its visitors call, and an idle demo would go with its service.
    regular = Caller("crm", -1)
    visit = accept(listener)
    regular.expect_spliced_to(visit)

    var callers = List<Caller>(), served = 0
    for i, round in rounds {
      round.outage.begin(agent)
      for habits in round.callers.filter_map(drawn => drawn) + [Habits {}] {
        callers.push(Caller("crm", callers.size, habits))
      }

      // A round ends on a visitor's turn, and the last one goes on until all have had theirs.
      var end = if i == rounds.size - 1 {
        callers.size
      } else {
        min(served + round.turns, callers.size)
      }

      while callers[end - 1].has_reset { end += 1 }
      round.outage.end(edit agent)
      _ = expect_turns(listener, callers[served..end])
      served = end
      if round.outage is :agent_dropped { hear(agent, "ok\n") }
    }
  })
}

// Gathers a crowd for wiki, which is then starting on the only host.
fn with_crowd(size: Size, scene: fn(net.Conn, net.Conn, [Caller])) {
  with_timed_relay(() => {
    listener = net.listen("127.0.0.1", 9000)
    agent = connect_agent("has db 1 5432\ncapacity 5\n")
    crowd = call_in_order("wiki", size)
    hear(agent, "ok\nstart wiki 2\n")
    scene(agent, listener, crowd)
    expect_no_order(agent)
  })
}

fn expect_no_order(agent: net.Conn) {
  agent.add("ping\n")
  hear(agent, "pong\n")
}

test "a silent visitor and one who has reset hold up nobody" with scenarios {
  with_crowd(20, (agent, listener, crowd) => {
    net.reset(crowd[2].socket)
    agent.add("ready wiki 9000\n")
    first_visits = expect_turns(listener, crowd[..2])
    wait(turn_time - transit_time)
    other_visits = expect_turns(listener, crowd[3..])
    expect first_visits.size + other_visits.size == 19
  })
}

test "a demo isn't put away between turns, though all who went before have left" with scenarios {
  with_timed_relay(() => {
    listener = net.listen("127.0.0.1", 9000)
    agent = connect_agent("capacity 4\n")
    crowd = call_in_order("wiki", 200)
    rival = Caller("erp", 0)
    hear(agent, "ok\nstart wiki 2\n")
    agent.add("ready wiki 9000\n")
    for caller in crowd {
      demo = accept(listener)
      caller.expect_spliced_to(demo)
      expect_no_order(agent)
      Net.shutdown(demo)
      Net.shutdown(caller.socket)
    }

    hear(agent, "stop wiki\n")
    expect_no_order(agent)
    agent.add("stopped wiki\n")
    hear(agent, "start erp 4\n")
    agent.add("ready erp 9000\n")
    rival.expect_spliced_to(accept(listener))
  })
}

test "a crowd delays neither another demo's visitor nor a new one of its own" with scenarios {
  with_crowd(1000, (agent, listener, crowd) => {
    crm_listener = net.listen("127.0.0.1", 9001)
    other = Caller("crm", 0)
    hear(agent, "start crm 2\n")

    opened = Clock.monotonic()
    agent.add("ready wiki 9000\nready crm 9001\n")
    other.expect_spliced_to(accept(crm_listener))
    crowd[0].expect_spliced_to(accept(listener))
    Caller("wiki", 0).expect_spliced_to(accept(listener))
    expect Clock.monotonic() - opened < turn_time

    // Nor have they used up a turn.
    _ = accept(listener)
    expect Clock.monotonic() - opened <= transit_time + turn_time
  })
}

test "if a demo dies midway, the rest of its crowd go on at its new port" with scenarios {
  with_crowd(300, (agent, listener, crowd) => {
    agent.add("ready wiki 9000\n")
    _ = expect_turns(listener, crowd[..10])
    agent.add("stopped wiki\n")
    hear(agent, "start wiki 2\n")
    wait(2s)

    new_listener = net.listen("127.0.0.1", 9001)
    agent.add("ready wiki 9001\n")
    _ = expect_turns(new_listener, crowd[10..])
  })
}

test "visitors who call at once, as their demo opens, are each put through once" with scenarios {
  with_relay(() => {
    for i in 0..4 { listen_at("wiki-{i}", 9000) }
    dial_in("rack", "capacity 4\n")
    expect send("ann", "visit wiki\n3") == ""
    expect receive("rack") == "start wiki 2\n"
    _ = simulate(
      only: [],
      () => tasks.all(
        () => tasks.map_index(3, i => send("visitor-{i}", "visit wiki\n{i}")),
        () => send("rack", "ready wiki 9000\n"),
      ),
    )
    expect tasks.map_index(4, i => receive("wiki-{i}")).sorted() == ["0", "1", "2", "3"]
  })
}

test "the rest of a crowd are all told if their demo dies midway and fails to start"
    with scenarios {
  with_crowd(20, (agent, listener, crowd) => {
    agent.add("ready wiki 9000\n")
    _ = expect_turns(listener, crowd[..3])
    agent.add("stopped wiki\n")
    hear(agent, "start wiki 2\n")
    agent.add("stopped wiki\n")
    wait(turn_time)
    for caller in crowd[3..] { expect Net.peek(caller.socket) is :has_input }
    for caller in crowd[3..] { hear(caller.socket, "error start-failed\n") }
  })
}

test "dials that hang don't hold up the turns behind them" with scenarios {
  Setup { are_hosts_remote: true }.run(() => {
    _listener = listen_on("rack", 9000)
    agent = connect_agent("capacity 4\n")
    crowd = call_in_order("wiki", 100)
    hear(agent, "ok\nstart wiki 2\n")
    partition([host("rack")])
    agent.add("ready wiki 9000\n")

    wait(9s)
    expect Net.peek(crowd[0].socket) is :quiet
    wait(3s)
    for caller in crowd { expect Net.peek(caller.socket) is :has_input }
    for caller in crowd { hear(caller.socket, "error unreachable\n") }
  })
}

test "visitors who wait for a turn count as waiting, and are told of a shutdown" with scenarios {
  with_timed_relay(() => {
    listener = net.listen("127.0.0.1", 9000)
    staff = net.connect("127.0.0.1", 7001)
    crowd = call_in_order("wiki", 20)
    _agent = connect_agent("has wiki 2 9000\ncapacity 4\n")
    _visits = expect_turns(listener, crowd[..3])
    staff.add("staff {token("sam")}\nstatus\n")
    hear(staff, "ok\nhost rack online 2/4\nrun rack wiki ready 3\nwaiting wiki 17\nok\n")

    send_sigterm()
    for caller in crowd[3..] { hear(caller.socket, "error shutting-down\n") }
  })
}

test "a visitor can time out while they wait for a turn, and the next one gets it" with scenarios {
  with_timed_relay(() => {
    listener = net.listen("127.0.0.1", 9000)
    deadline = Clock.monotonic() + 10m
    early = call_in_order("wiki", 2)
    wait(1m)
    late = Caller("wiki", 3)
    wait(deadline - 2ms - Clock.monotonic())

    _agent = connect_agent("has wiki 2 9000\ncapacity 4\n")
    early[0].expect_spliced_to(accept(listener))
    hear(early[1].socket, "error timed-out\n")
    late.expect_spliced_to(accept(listener))
    expect Clock.monotonic() <= deadline + turn_time
  })
}

test "visits to an open demo take no turns" with scenarios {
  with_timed_relay(() => {
    listener = net.listen("127.0.0.1", 9000)
    agent = connect_agent("has wiki 2 9000\ncapacity 4\n")
    hear(agent, "ok\n")
    for _ in 0..1000 {
      called = Clock.monotonic()
      _visitor = call_from_laptop("wiki", pause: 0s)
      _ = accept(listener)
      expect Clock.monotonic() - called <= transit_time
    }
  })
}
