# Wake the Demo

A TCP relay for a team with more demo environments than machines. A visitor calls a demo by name.
The relay holds the connection, puts idle environments away if it needs room, has a host start the
demo and its shared services, and then splices the visitor through. Booked demos are warmed ahead,
and staff can reserve room for a meeting, or restart a demo that has hung.

## Running it

Build it with `stet build`, and then:

    export HOST_TOKENS=rack:rack-0123456789abcdef STAFF_TOKENS=sam:sam-0123456789abcdef
    tmp/main --catalog example/catalog.json --data data \
      --listen 127.0.0.1:7000 --control 127.0.0.1:7001

The [catalog](example/catalog.json) gives each host's address, and each service's and demo's size
and usual start time. Sizes and capacities are in any unit you like. The two variables hold
`name:token` pairs, with commas between them. Make each real token from 16 random bytes. `--data` is
where bookings are saved, and `--max-wait` (10m by default) is the longest that a visitor is held.
Nothing is encrypted, so keep the control port on a private network.

To try it, play the agent, the demo and a visitor from another bash:

    exec 3<>/dev/tcp/127.0.0.1/7001 4<>/dev/tcp/127.0.0.1/7000
    hear() { read -r line <&3; echo "$line"; }
    printf 'host rack-0123456789abcdef\ncapacity 4\n' >&3; hear   # ok
    printf 'visit crm\nHEAD / HTTP/1.0\r\n\r\n' >&4; hear         # start db 1
    echo 'ready db 5432' >&3; hear                                # start crm 2
    timeout 10 python3 -m http.server -b 127.0.0.1 -d example 9000 & sleep 1
    echo 'ready crm 9000' >&3; cat <&4                            # ok, and the demo's answer

## The protocol

Each line is words with spaces between them, and has at most 256 bytes. One that makes no sense gets
`error bad-line` and ends the connection. A wrong token gets `error denied`, and a caller that the
relay can't take now gets `error busy`.

A browser is the exception. On either port, a connection that begins as HTTP, TLS or STUN does, such
as with `GET / HTTP/1.1`, is closed with no answer, and nothing that it sent is acted on. If its
first line is too long to arrive in one piece, it may get `error bad-line` first. To visit from a
browser, use a local forwarder that sends the `visit` line.

### Visitors

Send `visit DEMO` to the `--listen` port. All that follows that line is for the demo, and may be
sent at once. The relay answers with one line. After `ok`, the connection is the demo's. Otherwise
it's `error` with `unknown-demo`, `start-failed`, `timed-out`, `unreachable` or `shutting-down`.

Someone who calls an open demo is put through at once. Anyone else is held, and **a demo's held
visitors take turns 10 ms apart,** in the order that they called, the first as soon as it opens. The
next turn doesn't wait for the last one's dial or answer, and each demo has its own line. Until your
turn you count as `waiting`, and can get `timed-out` or `shutting-down`. If the demo, a service or
the agent drops out midway, the rest keep their places. But turns go on until the agent reports
that, and those visitors may get `unreachable`.

The pace is fixed, and its limit is 100 held visitors a second for each demo. So the last of 1,000
waits a little over 10 seconds, which counts toward `--max-wait`. A demo that takes connections more
slowly than that can still be overrun, and so can one whose crowd calls when it's already open. One
known exception is a catalog of hundreds of demos with many bookings under way, where the last of
1,000 has waited up to 72 seconds.

A waiting visitor who has closed their sending side still counts, and an ordinary close looks the
same for a minute or two. So **a flood of callers who close while they wait gets others `busy`.**
About 5,000 have been enough. It depends on the relay's file descriptors and memory.

**Whatever either side sends before a clean close all arrives,** and then a clean end, however
slowly the other reads. But a closed socket's own system drops what it hasn't sent if none is taken
for some minutes. To prevent that, the relay reads ahead of a stalled reader by 256 KB a minute, and
so holds up to 8 MB for them. A stall can still cost the end of a transfer that's larger than that.
So can sending to a side that has closed, while its own system still has some of it, as it would
without the relay.

### Host agents

An agent is a program of yours that starts and stops things on one host. It connects to the
`--control` port, and sends:

| Line | Meaning |
|-|-|
| `host TOKEN` | The first line. |
| `has NAME SIZE [PORT]` | One for each thing it runs already. No port if that's starting or stopping. |
| `capacity N` | Ends that list. The answer is `ok`, or `error already-online`. |
| `ready NAME PORT` | It now takes connections at this port of the host's address. |
| `stopped NAME` | Its room is free, because it was stopped, crashed or failed to start. |
| `ping` | Answered by `pong`. An agent that's silent for 30 seconds is dropped. |

The relay sends `start NAME SIZE` and `stop NAME`. A `stop` may come during a start. The relay
trusts its agents, which have to:
- send `stopped` exactly once for each run, and so ignore a `stop` for what isn't running
- leave everything running if the connection is lost, close it, and dial in again with a new list

### Staff

Send `staff TOKEN` to the `--control` port. Each answer ends with a line that's `ok` or an error.

| Line | Answer |
|-|-|
| `book DEMO TIME MINUTES` | `ok`, or `error` with `unknown-demo`, `already-over`, `calendar-full` or `reserved` |
| `reserve DEMO TIME MINUTES [HOST]` | `reserved HOST`, or `error` with `unknown-demo`, `already-over`, `calendar-full`, `unknown-host` or `no-room` |
| `cancel DEMO TIME` | `ok`, or `error unknown-booking` |
| `restart DEMO` | `ok`, or `error` with `unknown-demo`, `asleep` or `not-now` |
| `bookings` | Lines of `booking DEMO TIME MINUTES WHO`. A reservation's ends with `reserved HOST` or `at-risk HOST` |
| `status` | Lines of `host NAME STATE LOAD/CAPACITY`, `run HOST NAME STATE VISITORS` and `waiting DEMO VISITORS` |

A time looks like `2027-03-01T14:00:00+01:00`. If the disk fails, the error is `not-saved` or
`maybe-saved`, and it's safe to send the line again.

### Reservations

A booking promises nothing. A reservation is a booking with room set aside on one host, for the demo
and its services. Its *span* runs from when warming begins until the appointment ends. Warming
allows for the slowest service's start, the demo's, and five minutes.

A host qualifies if it's online and all that's reserved there would fit at every moment of the span,
counting each demo and service once. What it runs now doesn't matter. Overlapping spans of one demo
have to share a host. Without HOST, you get the smallest that qualifies, and then the first by name.
**Other reservations are never reassigned to make room,** so you can get `no-room` where moving one
would have helped. To move one yourself, reserve it again and name a host.

Reserving the same demo and time again replaces that booking or reservation, and keeps its host if
it can and you name none. `book` can't replace a reservation, and `cancel` frees its room.
Reservations are saved, and count toward the 10,000 bookings. A build from before `reserve` won't
start on data that this one has written, so back that up before you upgrade.

During the span:
- The demo is warmed on its host, ahead of waiting visitors. Idle demos make way, even booked ones,
  and nothing else starts in its room, even while it's down.
- **A demo that's already awake or starting for visitors keeps its room,** takes new visitors and
  has its lost services restarted. It only makes way once it's idle, so one forgotten connection can
  keep a reservation from its room.
- While its host can't run it, the demo is warmed elsewhere, as a booking would be. Only another
  reservation displaces it there. It moves to its own host once it's idle and that can run it,
  unless one of its appointments is under way or would begin before it woke.
- **If its own host has failed to start it or one of its services during the span, it isn't moved
  back there for the rest of that span.** Its room there stays set aside, and that host still comes
  first if the demo has to start afresh. A relay that has been stopped forgets the failure.
- If a host returns too small, earlier appointments get its room first, with ties by demo name.

A reservation is listed `at-risk` while its host isn't online, the host's reservations don't all fit
at some moment still to come in its span, or its span has begun and other demos' visitors have its
room.

### Restarts

`restart DEMO` has the demo's host stop it and then start it, even if nobody has called or booked
it. Its services are left running. The `ok` doesn't wait for the agent, so watch `status`. If the
demo is already starting or being restarted, you get `ok` and nothing more happens.

Meanwhile no walk-in or ordinary booking gets its room or its services', though a reservation whose
span begins may. Whoever calls it is held, and put through to the new run. Of two copies, the one
that a caller would join is restarted. If the start fails, other hosts with room are tried once
each. The restart is over once the demo is ready, or no host is left to try. It's forgotten if the
relay stops, or the agent of its old or its new host hangs up, which can leave the demo asleep.

A refusal changes nothing, and leaves the connection open:
- `unknown-demo`: it isn't a demo in the catalog. A service can't be restarted.
- `asleep`: no host has it, it's being put away, or its host has been out of touch for 30 seconds,
  even if someone is still connected to it.
- `not-now`: **someone is connected to it or waits for a turn,** since a restart never ends a visit.
  You also get this if its host is out of touch, its agent listed it with no port, or there would be
  no room to start it there again, as when it's in another demo's reserved room.

**A visitor who closes on a frozen demo keeps `restart` at `not-now` for two minutes or more,**
since they may only have finished sending. If they leave an upload of over about 100 KB unread, that
lasts until the demo reads it or dies. The relay keeps the upload, because it can't tell a frozen
demo from a slow one. The way out is to end the demo on its host.

[NOTES.md](NOTES.md) says how room is made, and what happens when something fails.

## What's proved, and what's tested

The proofs are about the relay's own records of its hosts and visitors. They assume the claims of
Stet's libraries, and that `shared_state` commits each change. Two gaps apply to every row below:

- **That the records match the real machines and connections is only tested,** with races, crashes,
  late reports and lost agents.
- **Deciding who gets room is only tested.** The *plan* does that, after each event. The first three
  rows hold whatever it decides, even for a reservation or a restart. But nothing proves that a
  visitor, a booking, a reservation or a restart gets its room, or keeps it.

| Rule | Proved | Only tested |
|-|-|-|
| A visited demo stays awake | While a visitor is recorded on a host, it's given no stop for their demo or its services. They stay on record until they're counted out, and the counts of visitors are exact. | A visitor is counted out when they leave, reset or vanish, and not before. A demo isn't put away for room while someone waits for it. |
| A demo is started once | The relay never records a second copy of a demo, unless an agent dials in with one, or a restart replaces one of the two. The step that starts a demo does nothing while a new relay still waits for a host. When a host's orders are collected, each is handed out once. | A crowd causes exactly one start. Orders reach the agent. |
| No host is overfilled | When a start is ordered, all that the host has fits the capacity that it last gave. What its agent knows of keeps its room until the agent says otherwise, or has been out of touch for 30 seconds. A host's record accepts any start that's new, fits and has its services ready. | An agent's capacity, list and reports get into the records. A visited demo's lost service is started again, and keeps its room between tries. |
| Bytes arrive in order | The demo is first sent the early bytes that were buffered. Each chunk that's taken from one side, from what was read ahead or else from its socket, is written to the other, once, before the next is taken. A clean end is only passed on once one has been read, and both sockets are set to reset otherwise. | Buffering the early bytes. What's read ahead is all kept, in order. All that's sent before a clean close arrives, however slowly it's read. A side's last words arrive before its reset. |
| Visitors get a ready demo | A visitor is only admitted on an online host where the demo and all its services are recorded as ready. If there is one, a visitor who tries is admitted, unless they have to wait for a turn or a restart. The relay dials that host's address, at the demo's port. | Waiting visitors are woken to try, or told why not. A failed start is tried on each other host with room before any is retried, and nobody gets `start-failed` without cause. |
| Held visitors take turns | A visitor is held exactly if their demo isn't open when they're recorded. An open demo admits a held visitor who tries exactly when nobody recorded earlier is still held for it, and its last turn was at least 10 ms ago. Nothing else puts off a turn: not a departure, a new caller or another demo's crowd. | Visitors are recorded as their lines are read, so two who call almost together may swap. The first in line tries on time and is dialed, whatever became of the dials before. Nothing of a crowd's is put away between its turns. |
| Making room frees enough | A choice of what to put away on a host frees enough room, counts nothing twice, and takes no service from a demo that stays. One is found whenever putting away all that may go would be enough. The search always ends, and only a sum that overflowed could make it panic. | Working out how much room is free or held and what may go, picking the host, and carrying the choice out. The choice is cheap, and has nothing to spare. A demo that's being warmed keeps its room, and no start takes that of someone ahead. |
| No room is reserved twice | Given the other reservations that were found, a host is only chosen for a new one if, at every moment of its span, all that's reserved there fits and the demo isn't reserved on another. One is chosen whenever any that it may use is like that. The times at which a host's reservations don't fit are worked out exactly. | Finding those reservations, their spans and the online hosts' capacities. Which qualifying host is taken. Saving the choice, staff who race for a room, and `at-risk`. |
| A reservation keeps its room | What the plan marks as reserved isn't chosen to make room, unless the plan allows that. A start leaves free whatever room it's told to keep for others. | That the right things are marked and kept, and so that no walk-in or booking gets a reserved demo's room. Warming the demo, and moving it, but not back to a host that failed it. |
| A restart happens once, and nobody joins the old run | While a restart is on record, nobody is admitted to any copy of its demo, and asking again succeeds and changes nothing. A refusal changes nothing either. Restarting an open demo is refused if anyone waits for it. If it's accepted, the copy that a caller would join is marked to stop, and that run never counts as ready again unless an agent dials in with it. | A restart is only refused with cause, and stays on record for just as long as it should. It gets one start after the stop, tries other hosts, and its held callers join the new run. Its services stay, and idle demos only make way if it wouldn't fit otherwise. It keeps its room. |

Bookings, warming, tokens, timeouts, closing on browsers, and reading and writing lines are only
tested.

`src/rules.tests` plays random days, in which agents also return with other capacities. In their
calm spells, it checks that a booked demo is awake four minutes ahead whenever there has been room.
On days with reservations, it also checks every start and stop against their spans, and on days with
restarts, that each is one stop and one start, and keeps its room. `src/retries.tests` plays hosts
that fail to start a demo.

`test/run.stet` runs the built program, and so does `PROGRAM=tmp/main slow/load.py`, with 3,000 held
visitors. `test/crowd.py` has it put 300 through to Python's http.server, and
`test/full_calendar.py` gives it 10,000 reservations. `slow/restart_all.py` has it restart 999 demos
at once. `test/endings.py` tries the ways that a visit can end, and `slow/slow_readers.py` does so
with readers who take minutes. Visitors who vanish are only tested on a simulated network.

## The code

`host.stet` has the rules that every order obeys. `plan.stet` proposes what to run where, with
`room.stet`, `eviction.stet` and `agenda.stet`, and `fleet.stet` carries that out. `crowd.stet` is
one demo's line of held visitors. `lineup.stet` says which starts have to wait for a stop, and
`setbacks.stet` remembers which hosts have failed a demo. None of those does any input or output.
`hub.stet` shares the fleet and the crowds among the connections, which are served by
`visitor.stet`, `splice.stet`, `agent.stet` and `staff.stet`.

`bookings.stet` saves the calendar, and `reservation.stet` chooses a reservation's host. Once spans
begin, `allotment.stet` says which get room, and `plan_reserved.stet` has the plan's steps for them.
`listing.stet` says which are at risk. `src/proofs/` has the lemmas for `eviction.stet` and
`reservation.stet`.

`fleet.stet` also begins and ends each restart. `restart.stet` is its record, and
`plan_restarts.stet` has the plan's steps that keep its room.
