# Wake the Demo

Wake the Demo is a TCP relay for a team with more demo environments than machines. A visitor calls a
demo by name. The relay holds the connection, puts idle environments away if it needs room, has a
host start the demo and its shared services, and then puts the visitor through. It warms booked
demos ahead of time, and staff can reserve room for a meeting or restart a demo that has hung.

You supply two small programs, which speak [the protocol](#the-protocol):
- A **host agent** runs on each machine, and starts and stops things when the relay tells it to.
- A **forwarder** lets a browser visit. It takes the browser's connection on a local port, sends the
  relay `visit DEMO`, reads the `ok`, and then passes bytes both ways.

## Running it

Build the relay and start it, from this folder:

    stet build
    export HOST_TOKENS=rack:rack-0123456789abcdef STAFF_TOKENS=sam:sam-0123456789abcdef
    tmp/main --catalog example/catalog.json --data data \
      --listen 127.0.0.1:7000 --control 127.0.0.1:7001

Then paste this into another bash in the same folder, to play the agent, the demo and a visitor:

    exec 3<>/dev/tcp/127.0.0.1/7001 4<>/dev/tcp/127.0.0.1/7000
    hear() { read -r line <&3; echo "$line"; }
    printf 'host rack-0123456789abcdef\ncapacity 4\n' >&3; hear   # ok
    printf 'visit crm\nHEAD / HTTP/1.0\r\n\r\n' >&4; hear         # start db 1
    echo 'ready db 5432' >&3; hear                                # start crm 2
    timeout 10 python3 -m http.server -b 127.0.0.1 -d example 9000 & sleep 1
    echo 'ready crm 9000' >&3; cat <&4                            # ok, and the demo's answer

The [catalog](example/catalog.json) gives each host's address, and each service's and demo's size
and usual start time. Sizes and capacities are in any unit you like. The two variables hold
`name:token` pairs, with commas between them. Make each real token from 16 random bytes. `--data` is
where bookings are saved, and `--max-wait` (10m by default) is the longest that a visitor is held.
Nothing is encrypted, so keep the control port on a private network.

The first start asks you to set two more variables, though the relay runs without them:
- Set `DATA_THERE=1` from the second start on. If the data folder is then mistyped or missing, the
  relay refuses to start, where it would otherwise begin with no bookings.
- Set `BACKUP_SENT=none` if your bookings need no backup. Otherwise `stet release --verify` and then
  `stet deploy backup` write `out/backup`. Set the variable to the folder where `out/backup send`
  writes its receipt.

## The protocol

Each line is words with spaces between them, and has at most 256 bytes. One that makes no sense gets
`error bad-line` and ends the connection. A wrong token gets `error denied`, and a caller that the
relay can't take now gets `error busy`.

A browser is the exception. On either port, a connection that begins as HTTP, TLS or STUN does, such
as with `GET / HTTP/1.1`, is closed with no answer, and nothing that it sent is acted on. If its
first line is too long to arrive in one piece, it may get `error bad-line` first.

### Visitors

Send `visit DEMO` to the `--listen` port. All that follows that line is for the demo, and may be
sent at once. The relay answers with one line. After `ok`, the connection is the demo's. Otherwise
it's `error` with `unknown-demo`, `start-failed`, `timed-out`, `unreachable` or `shutting-down`.

Someone who calls an open demo is put through at once. Anyone else is held, and **a demo's held
visitors take turns 10 ms apart,** in the order that they called, the first as soon as it opens. The
next turn doesn't wait for the last one's dial or answer, and each demo has its own line. Until your
turn you count as `waiting`, and can get `timed-out` or `shutting-down`. If the demo, a service or
the agent drops out midway, the rest keep their places. But turns go on until the agent reports
that, and those visitors may get `unreachable`.

The pace is fixed, and its limit is 100 held visitors a second for each demo. So the last of 1,000
waits a little over 10 seconds, which counts toward `--max-wait`. A demo that takes connections more
slowly than that can still be overrun, and so can one whose crowd calls when it's already open. One
known exception is a catalog of hundreds of demos with many bookings under way, where the last of
1,000 has waited up to 72 seconds.

A waiting visitor who has closed their sending side still counts, and an ordinary close looks the
same for a minute or two. So **a flood of callers who close while they wait gets others `busy`.**
About 5,000 have been enough. It depends on the relay's file descriptors and memory.

**Whatever either side sends before a clean close all arrives,** and then a clean end, however
slowly the other reads. But a closed socket's own system drops what it hasn't sent if none is taken
for some minutes. To prevent that, the relay reads ahead of a stalled reader by 256 KB a minute, and
so holds up to 8 MB for them. A stall can still cost the end of a transfer that's larger than that.
So can sending to a side that has closed, while its own system still has some of it, as it would
without the relay.

### Host agents

An agent connects to the `--control` port, and sends these lines:

| Line | Meaning |
|-|-|
| `host TOKEN` | The first line. |
| `has NAME SIZE [PORT]` | One for each thing it runs already. No port if that's starting or stopping. |
| `capacity N` | Ends that list. The answer is `ok`, or `error already-online`. |
| `ready NAME PORT` | It now takes connections at this port of the host's address. |
| `stopped NAME` | Its room is free, because it was stopped, crashed or failed to start. |
| `ping` | Answered by `pong`. An agent that's silent for 30 seconds is dropped. |

The relay sends `start NAME SIZE` and `stop NAME`. A `stop` may come during a start. The relay
trusts its agents, which have to:
- send `stopped` exactly once for each run, and so ignore a `stop` for what isn't running
- leave everything running if the connection is lost, close it, and dial in again with a new list

### Staff

Send `staff TOKEN` to the `--control` port. Each answer ends with a line that's `ok` or an error.

| Line | Answer |
|-|-|
| `book DEMO TIME MINUTES` | `ok`, or `error` with `unknown-demo`, `already-over`, `calendar-full` or `reserved` |
| `reserve DEMO TIME MINUTES [HOST]` | `reserved HOST`, or `error` with `unknown-demo`, `already-over`, `calendar-full`, `unknown-host` or `no-room` |
| `cancel DEMO TIME` | `ok`, or `error unknown-booking` |
| `restart DEMO` | `ok`, or `error` with `unknown-demo`, `asleep` or `not-now` |
| `bookings` | Lines of `booking DEMO TIME MINUTES WHO`. A reservation's ends with `reserved HOST` or `at-risk HOST` |
| `status` | Lines of `host NAME STATE LOAD/CAPACITY`, `run HOST NAME STATE VISITORS` and `waiting DEMO VISITORS` |

A time looks like `2027-03-01T14:00:00+01:00`. If the disk fails, the error is `not-saved` or
`maybe-saved`, and it's safe to send the line again.

### Reservations

A booking promises nothing. A reservation is a booking with room set aside on one host, for the demo
and its services. Its *span* runs from when warming begins until the appointment ends. Warming
allows for the slowest service's start, the demo's, and five minutes.

A host qualifies if it's online and all that's reserved there would fit at every moment of the span,
counting each demo and service once. What it runs now doesn't matter. Overlapping spans of one demo
have to share a host. Without HOST, you get the smallest that qualifies, and then the first by name.
**Other reservations are never reassigned to make room,** so you can get `no-room` where moving one
would have helped. To move one yourself, reserve it again and name a host.

Reserving the same demo and time again replaces that booking or reservation, and keeps its host if
it can and you name none. `book` can't replace a reservation, and `cancel` frees its room.
Reservations are saved, and count toward the 10,000 bookings. A build from before `reserve` won't
start on data that this one has written, so back that up before you upgrade.

During the span:
- The demo is warmed on its host, ahead of waiting visitors. Idle demos make way, even booked ones,
  and nothing else starts in its room, even while it's down.
- **A demo that's already awake or starting for visitors keeps its room,** takes new visitors and
  has its lost services restarted. It only makes way once it's idle, so one forgotten connection can
  keep a reservation from its room.
- While its host can't run it, the demo is warmed elsewhere, as a booking would be. Only another
  reservation displaces it there. It moves to its own host once it's idle and that can run it,
  unless one of its appointments is under way or would begin before it woke.
- **If its own host has failed to start it or one of its services during the span, it isn't moved
  back there for the rest of that span.** Its room there stays set aside, and that host still comes
  first if the demo has to start afresh. A relay that has been stopped forgets the failure.
- If a host returns too small, earlier appointments get its room first, with ties by demo name.

A reservation is listed `at-risk` while its host isn't online, the host's reservations don't all fit
at some moment still to come in its span, or its span has begun and other demos' visitors have its
room.

### Restarts

`restart DEMO` has the demo's host stop it and then start it, even if nobody has called or booked
it. Its services are left running. The `ok` doesn't wait for the agent, so watch `status`. If the
demo is already starting or being restarted, you get `ok` and nothing more happens.

Meanwhile no walk-in or ordinary booking gets its room or its services', though a reservation whose
span begins may. Whoever calls it is held, and put through to the new run. Of two copies, the one
that a caller would join is restarted. If the start fails, other hosts with room are tried once
each. The restart is over once the demo is ready, or no host is left to try. It's forgotten if the
relay stops, or the agent of its old or its new host hangs up, which can leave the demo asleep.

A refusal changes nothing, and leaves the connection open:
- `unknown-demo`: it isn't a demo in the catalog. A service can't be restarted.
- `asleep`: no host has it, it's being put away, or its host has been out of touch for 30 seconds,
  even if someone is still connected to it.
- `not-now`: **someone is connected to it or waits for a turn,** since a restart never ends a visit.
  You also get this if its host is out of touch, its agent listed it with no port, or there would be
  no room to start it there again, as when it's in another demo's reserved room.

**A visitor who closes on a frozen demo keeps `restart` at `not-now` for two minutes or more,**
since they may only have finished sending. If they leave an upload of over about 100 KB unread, that
lasts until the demo reads it or dies. The relay keeps the upload, because it can't tell a frozen
demo from a slow one. The way out is to end the demo on its host.

[NOTES.md](NOTES.md) says how room is made, and what happens when something fails.

## What's proved, and what's only tested

The proofs are about the relay's own records of its hosts and visitors. They assume the claims of
Stet's libraries, and that `shared_state` commits each change. These things are proved:

- **A visited demo stays awake.** While a visitor is on record, their host gets no stop for their
  demo or its services. They stay on record until they're counted out.
- **A demo is started once.** A second copy is never recorded, unless an agent dials in with one or
  a restart replaces one of the two. Each order is handed out once.
- **No host is overfilled.** When a start is ordered, all that the host has fits the capacity that
  it last gave. What its agent knows of keeps its room until the agent says otherwise, or has been
  out of touch for 30 seconds.
- **Bytes are passed on in order.** The demo is first sent the early bytes that were buffered. Each
  chunk that's taken from one side is written to the other once, before the next. A clean end is
  only passed on once one has been read.
- **Visitors get a ready demo.** They're only admitted on an online host where the demo and its
  services are recorded as ready, and the relay dials that host at the demo's port.
- **Held visitors take turns.** An open demo admits one who tries exactly when nobody recorded
  earlier is still held for it, and its last turn was at least 10 ms ago.
- **A choice of what to put away frees enough room,** and takes no service from a demo that stays.
  One is found whenever putting away all that may go would be enough.
- **No room is reserved twice,** given the other reservations that were found. A host is only chosen
  if all that's reserved there fits throughout the span, and the demo isn't reserved on another
  then. One is chosen whenever any that may be used is like that.
- **What's marked as reserved isn't chosen to make room,** unless the relay's plan allows that. A
  start leaves free whatever room it's told to keep for others.
- **Nobody joins a demo while its restart is on record,** and asking again then changes nothing. Nor
  does a refusal. An open demo isn't restarted while anyone waits for it.

These things are only tested:

- **The records match the real machines and connections.** That includes counting visitors out,
  taking in an agent's reports and getting orders to it.
- **The plan gives room to the right demos.** Nothing proves that a visitor, a booking, a
  reservation or a restart gets its room or keeps it. Working out what's free, what's reserved and
  what may go is only tested too, as is making a cheap choice.
- Early bytes are buffered whole, and all that's sent before a clean close arrives.
- Waiting visitors are woken for their turns, or told why not. They're recorded as their lines are
  read, so two who call almost together may swap.
- A crowd causes exactly one start. A failed start is tried on each other host with room, and a lost
  service is started again.
- `reserve` finds the other reservations and saves its choice, even when staff race for a room.
- A restart is only refused with cause, and is one stop and one start.
- Bookings, warming, moves, `at-risk`, tokens, timeouts, closing on browsers, and reading and
  writing lines all work as described above.

## Working on it

`stet prove --thorough` checks the proofs, and `stet prove --list-claims` gives their exact terms.
`stet test --thorough --scripts` runs the tests. Those in `src/scenes/` run the whole relay on a
simulated network, which is the only place where visitors vanish. `src/rules.tests` plays random
days of crashes, late reports and lost agents. The scripts in `test/` use real sockets, as do those
in `slow/`, which you run by hand, as in `PROGRAM=tmp/main slow/load.py`.

The code in `src/` has four parts:
- `visitor.stet`, `splice.stet`, `agent.stet` and `staff.stet` serve the connections, which share
  their state through `hub.stet`.
- `fleet.stet` keeps the records, and `host.stet` has the rules that every order obeys.
  `failures.stet` remembers failed starts.
- `plan.stet` proposes what to run where after each event, and its `make` gives the order for room.
  `plan_tries.stet` says which host gets the next try. The fleet carries the plan out.
- `bookings.stet` saves the calendar, and `reservation.stet` chooses a reservation's host.
