# Reviews

Bugs 1 to 4 have since been fixed, and so has the move back to a host that has just failed a demo.
The owner has let the other findings stand, and README.md and NOTES.md name them as exceptions.

## 2027-01-08, at 10feb78

Two bugs. Both were seen in the built program, with real sockets and in real time.

### Bug 1: a slow visitor loses the end of an answer that the demo sent whole
`wiki` is ready. A visitor sets `TCP_MAXSEG` to 1400, so that the loopback's segments are like a
real network's, connects, sends `visit wiki` and gets `ok`. They leave their sending side open. The
demo writes its answer and closes in the ordinary way, with nothing unread.

| The demo sends | The visitor | They get |
|-|-|-|
| 500,000 bytes | waits 150 s, and then reads | about 121,000 bytes and a reset, in 6 runs of 6 |
| 2,000,000 bytes | reads a steady 6.7 KB a second | 832,192 bytes, and a reset at 125 s |
| 50,000,000 bytes | sets no socket option, reads 42 MB, waits 150 s and reads on | 48,855,534 bytes and a reset |

**Right:** every byte, and then a clean end. Neither side broke off or vanished, and NOTES.md lets
anyone visit for as long as they like. The same visitors got it all when they called the demo
directly.

It depends on the sizes: some others arrived whole. So did the first row with a wait of 100 s, or
with the visitor's sending side closed. No upload was cut short.

### Bug 2: a later caller is started in room that's being kept for someone else
`small` is the only host. `crm` (size 2) uses the service `db` (1). `blog`, `wiki` and `chat` have
size 1 and no services. In each case, the agent is slow to answer `stop blog`, or never does. It
reports `wiki` ready, and that caller stays.

1. **A visited demo's service.** Capacity 4. `db`, `crm` and `blog` are awake, and `crm` has a
   visitor. The agent says `stopped db`, gets `start db 1`, and says `stopped db` again. Someone
   calls `wiki`.
   - **Right:** `stop blog` alone, and `start db 1` a minute later. NOTES.md: "If a visited demo's
     service fails to restart, it keeps its room, and is tried again each minute."
   - **Seen:** `stop blog` and `start wiki 1` together, and no `start db` in the next 200 s. So the
     meeting has no database. Without the call to `wiki`, `start db 1` comes on time.
2. **That can also lose a restart.** The same, with capacity 5 and `chat` awake too. Just before the
   call to `wiki`, `restart chat` gets `ok`. The agent says `stopped chat` 65 s later, and `stopped
   blog` 65 s after that.
   - **Right:** `start chat 1` after `stopped chat`. No walk-in gets a restart's room (TICKET.md).
   - **Seen:** `wiki` is started at once, and `stopped chat` brings `start db 1`. `chat` isn't
     started, even once `blog` has stopped, and `restart chat` then gets `error asleep`.
3. **An earlier caller.** Capacity 4, with only `blog` awake. Someone calls `crm`, which brings
   `start db 1`. Someone else calls `wiki`. The agent then reports `db` ready.
   - **Right:** `start crm 2` after `ready db`, with `wiki` left to wait for the stop. NOTES.md gives
     room to waiting visitors in order, and `crm` fitted with nothing put away.
   - **Seen:** `stop blog` and `start wiki 1` together. The later caller gets `ok`, `crm` isn't
     started, and its caller gets `error timed-out` (`--max-wait` was 150s).

### For the owner to decide
These follow from gaps that README.md or NOTES.md names. Each was seen, and could hurt a user.
- **A caller who has already left blocks the restart of a hung demo.** The demo listens, but never
  accepts. One caller gets `ok`, sends a request, gives up and closes. `restart` then gets `not-now`
  for 120 s, or 419 s if they left during a large upload. So checking whether a demo has hung can
  keep you from restarting it. This bears on the first open question in NOTES.md.
- **If the restart of a visited demo's service hangs, it's never stopped or tried again.** `db` was
  still `starting` after twice its time limit, and new callers of both its demos got `start-failed`.
  Rule 1 forbids that stop, though "Failures" promises a stop and a try each minute.
- If a hung demo doesn't obey its `stop`, its callers are held though another host is empty. Another
  `restart` gets `ok`, and sends no order.
- `restart` of a booked demo that's still starting gets `ok`, but a walk-in can stop it at once.
- A restart that has moved to another host is forgotten if the first host's agent hangs up. Its
  service had started on the second host, and the demo stayed asleep.
- A demo that has outgrown its host gets `not-now`, though another host is empty.
- After its host has been out of touch for 30 s, a demo gets `asleep` in place of `not-now`, even
  while a visitor is still connected to it.

### What else was tried, with no bug found
- Lines that are cut short, blank, not UTF-8 or at the size limit. Leap seconds, impossible dates
  and the year 9999. Catalogs with a repeated or misspelled key, and sizes of 0.
- Early bytes that look like HTTP, TLS or another `visit`, and 160 held visitors with up to 3 MB
  each. Refusals with 1 MB unread. An agent that stays silent while it's sent orders.
- 30 staff restarting one demo at once, with 100 callers, a walk-in and a late `ready`. A restart
  during a reserved demo's move. Callers about a millisecond apart or less sometimes swap places,
  which NOTES.md allows, since a place is fixed when the line is read.
- Killing the relay after 20 reservations, a second relay on the same data, and data that's cut
  short, removed, replaced while in use or reached through a link. None was lost without an error.
- A full catalog, with 499 callers displacing as many booked demos. That took under a second.
- 2,400 of `src/rules.tests`' random days, with three hosts and a larger catalog. One led to bug 2.

## 2027-01-08, a second review, at 42d893e

This one looked at warming, reservations, failed starts, the choice of what to put away, and a
crowd's pace. Six more bugs, worst first. All were seen in the built program, with real sockets and
in real time. Unless a case says otherwise, hosts begin online and empty, and demos use no services.

### Bug 3: a demo that's being warmed loses its room, though another host is empty
`big` has capacity 4, and `small` 3. `crm` (size 2, 60 s) uses `db` (2, 60 s), and `wiki` has size
2. `crm` is booked for seven minutes from now, and `big` gets `start db 2`. Someone calls `wiki`
before `db` is ready, and stays.

- **Right:** `small` gets `start wiki 2`, and `big` gets `start crm 2` after `ready db`. There's
  room for both (rule 6). Visitors come before bookings, but NOTES.md only lets one displace a
  booked demo if they "can get room in no other way". A call after `ready db` goes right.
- **Seen:** `big` gets `start wiki 2`. `crm` is still asleep after its meeting has begun, with `db`
  running for nobody and `small` empty.

Booking `wiki` for five minutes from now, in place of the call, takes the room too, though "Warming
displaces no other warmed demo".

### Bug 4: after a start hangs, a host that has failed is tried again, and an empty one isn't
1. **The stop is slow.** `small` has capacity 4, and `big` 8. `wiki` (size 2, 1 s) is booked or
   reserved for five minutes from now. On `small`, each start hangs, and each stop takes 130 s.
   - **Right:** `big` gets `start wiki 2` after `stopped wiki`. NOTES.md: "Other hosts with room are
     then tried, once each. If there are none, its visitors get `start-failed`". It goes right if
     the stop takes 110 s.
   - **Seen:** `small` gets `start wiki 2` at about 0, 254 and 508 s. `big` gets nothing, and the
     meeting is missed. A caller, in place of the booking, gets `start-failed` at 242 s.
2. **An agent dials in again.** `a`, `b` and `c` have capacities 4, 5 and 6. Someone calls `erp`
   (4, 60 s). `a` answers its start with `stopped erp`, and `b` gets `start erp 4`. That agent hangs
   up, and is back in half a second with `has erp 4`. The start hangs, and after five minutes `b`
   gets `stop erp` and says `stopped erp`.
   - **Right:** `c` gets `start erp 4`, as it does if the agent stays. `a` has had its one try.
   - **Seen:** `a` gets it.

### Bug 5: a reserved demo is put away during its meeting, to spare an ordinary booking
`big` has capacity 6, and `small` 4. The demos are `crm` and `shop` (each size 2, 60 s), `erp` (2,
300 s) and `suite` (4, 60 s). `crm` and `shop` are reserved on `small`, and under way. That agent
hangs up, and after 30 s both are started on `big`. `erp` is booked for a minute from now. All three
are ready and idle. Then `suite` is reserved on `big`, for five minutes from now.

- **Right:** `stop erp`, and a stop for just one of `crm` and `shop`. NOTES.md: a reserved demo
  displaces what's idle, "then ordinary bookings, and last a reserved demo that has no room set
  aside on that host". It goes right if `erp` starts in 30 s.
- **Seen:** `stop crm` and `stop shop`. Two minutes later, neither is back, and `erp` still runs.

### Bug 6: other demos' bookings slow a crowd's turns
One host has capacity 1,000. It runs 990 demos that all use the same three services, each of size 1.
1,000 visitors are held for another demo, which is then reported ready. Each leaves once answered.

- **Right:** README.md: "The pace is fixed", and "the last of 1,000 waits a little over 10 seconds".
  With an empty calendar, the last waits 12 s.
- **Seen:** 22 s if 60 of the other demos have a reservation under way, 66 s if all 990 have, and
  72 s if those are ordinary bookings. With a catalog of only 60 other demos, the pace held.

### Bug 7: a later caller inherits the place of one who has timed out
One host has capacity 4, and `wiki`, `erp` and `crm` each have size 4. `wiki` has a visitor, and
`--max-wait` is 10s. Three people call: `erp` at 0 s, `crm` at 4 s, and `erp` at 8 s. The first
times out at 10 s, and then the visitor of `wiki` leaves.

- **Right:** `start crm 4` after `stopped wiki`. NOTES.md gives room to waiting visitors in order.
  It goes right if the third person calls just after the first has timed out.
- **Seen:** `start erp 4`. The later caller gets `ok`, and the earlier one gets `timed-out`.

### Bug 8: of two equal demos, the one that was used last is put away
One host has capacity 4. `blog` and `chat` (each size 1, 10 s) and `shop` (2, 60 s) are awake. A
visitor of `blog` leaves, and later a visitor of `chat`. Someone then calls `crm` (3).

- **Right:** `stop shop` and `stop blog`. NOTES.md: "Among equals, the one idle longest goes".
- **Seen:** `stop shop` and `stop chat`. With the visits swapped, it's `stop blog`.

### For the owner to decide
These follow from rules or gaps that NOTES.md gives. Each was seen, and could hurt a user.
- **A reserved demo that's ready is moved back to the host that has just failed it.** `erp` (60 s)
  was reserved for 200 s from now, on a host whose starts fail after a minute. It was ready on
  another at 120 s, was stopped at once, failed again, and was ready 41 s after its meeting began.
- **Two reservations can keep each other from starting.** A visitor left room for just one of them,
  and each had an idle service awake. Both services stayed, so neither demo was started.
- A reserved demo whose meeting runs on another host still goes first for its own host's room. A
  visitor left room there for one, which stayed empty while a later reservation had nowhere to run.
- A demo that's slow to start is warmed first, and so keeps out a booking that comes earlier, even
  one that would be over before its own appointment.
- If a demo dies during a crowd's turns, those go on until its agent says so. A report that was two
  seconds late got 179 of 300 visitors `unreachable`.
- If a start takes its agent down, and that returns with nothing running, it isn't a failed start.
  The same host got the order five times out of five, while another was empty.

### What else was tried, with no bug found
- A visit that's silent for 20 minutes, a download that's stalled for as long with the demo still
  sending, and an answer 15 minutes after the visitor finished sending. Up to 30 MB of early bytes,
  held for 580 s.
- A disk that refuses writes for a minute, during a visit. Staff got `not-saved`, nothing was warmed
  for those lines, and saving then worked again.
- 10,000 bookings saved by the build from before `reserve`, and then opened and changed by this one.
- 700 callers with 1,024 file descriptors, which left staff and agents able to get in. SIGTERM with
  visitors connected and held, and a reservation waiting for their room.
- Tokens with `/`, `+`, `=` and `:`, lines that end in CRLF, a host given by name, and odd offsets.
- About 7,500 random sessions against the built program, on one to three hosts, with visits,
  bookings, reservations, crashes and agents that return with other capacities. A separate model
  looked for needless stops, wanted demos left asleep in free room, and a wrong `at-risk`.
