# Reviews

## 2027-01-08, at 10feb78

Two bugs. Both were seen in the built program, with real sockets and in real time.

### Bug 1: a slow visitor loses the end of an answer that the demo sent whole
`wiki` is ready. A visitor sets `TCP_MAXSEG` to 1400, so that the loopback's segments are like a
real network's, connects, sends `visit wiki` and gets `ok`. They leave their sending side open. The
demo writes its answer and closes in the ordinary way, with nothing unread.

| The demo sends | The visitor | They get |
|-|-|-|
| 500,000 bytes | waits 150 s, and then reads | about 121,000 bytes and a reset, in 6 runs of 6 |
| 2,000,000 bytes | reads a steady 6.7 KB a second | 832,192 bytes, and a reset at 125 s |
| 50,000,000 bytes | sets no socket option, reads 42 MB, waits 150 s and reads on | 48,855,534 bytes and a reset |

**Right:** every byte, and then a clean end. Neither side broke off or vanished, and NOTES.md lets
anyone visit for as long as they like. The same visitors got it all when they called the demo
directly.

It depends on the sizes: some others arrived whole. So did the first row with a wait of 100 s, or
with the visitor's sending side closed. No upload was cut short.

### Bug 2: a later caller is started in room that's being kept for someone else
`small` is the only host. `crm` (size 2) uses the service `db` (1). `blog`, `wiki` and `chat` have
size 1 and no services. In each case, the agent is slow to answer `stop blog`, or never does. It
reports `wiki` ready, and that caller stays.

1. **A visited demo's service.** Capacity 4. `db`, `crm` and `blog` are awake, and `crm` has a
   visitor. The agent says `stopped db`, gets `start db 1`, and says `stopped db` again. Someone
   calls `wiki`.
   - **Right:** `stop blog` alone, and `start db 1` a minute later. NOTES.md: "If a visited demo's
     service fails to restart, it keeps its room, and is tried again each minute."
   - **Seen:** `stop blog` and `start wiki 1` together, and no `start db` in the next 200 s. So the
     meeting has no database. Without the call to `wiki`, `start db 1` comes on time.
2. **That can also lose a restart.** The same, with capacity 5 and `chat` awake too. Just before the
   call to `wiki`, `restart chat` gets `ok`. The agent says `stopped chat` 65 s later, and `stopped
   blog` 65 s after that.
   - **Right:** `start chat 1` after `stopped chat`. No walk-in gets a restart's room (TICKET.md).
   - **Seen:** `wiki` is started at once, and `stopped chat` brings `start db 1`. `chat` isn't
     started, even once `blog` has stopped, and `restart chat` then gets `error asleep`.
3. **An earlier caller.** Capacity 4, with only `blog` awake. Someone calls `crm`, which brings
   `start db 1`. Someone else calls `wiki`. The agent then reports `db` ready.
   - **Right:** `start crm 2` after `ready db`, with `wiki` left to wait for the stop. NOTES.md gives
     room to waiting visitors in order, and `crm` fitted with nothing put away.
   - **Seen:** `stop blog` and `start wiki 1` together. The later caller gets `ok`, `crm` isn't
     started, and its caller gets `error timed-out` (`--max-wait` was 150s).

### For the owner to decide
These follow from gaps that README.md or NOTES.md names. Each was seen, and could hurt a user.
- **A caller who has already left blocks the restart of a hung demo.** The demo listens, but never
  accepts. One caller gets `ok`, sends a request, gives up and closes. `restart` then gets `not-now`
  for 120 s, or 419 s if they left during a large upload. So checking whether a demo has hung can
  keep you from restarting it. This bears on the first open question in NOTES.md.
- **If the restart of a visited demo's service hangs, it's never stopped or tried again.** `db` was
  still `starting` after twice its time limit, and new callers of both its demos got `start-failed`.
  Rule 1 forbids that stop, though "Failures" promises a stop and a try each minute.
- If a hung demo doesn't obey its `stop`, its callers are held though another host is empty. Another
  `restart` gets `ok`, and sends no order.
- `restart` of a booked demo that's still starting gets `ok`, but a walk-in can stop it at once.
- A restart that has moved to another host is forgotten if the first host's agent hangs up. Its
  service had started on the second host, and the demo stayed asleep.
- A demo that has outgrown its host gets `not-now`, though another host is empty.
- After its host has been out of touch for 30 s, a demo gets `asleep` in place of `not-now`, even
  while a visitor is still connected to it.

### What else was tried, with no bug found
- Lines that are cut short, blank, not UTF-8 or at the size limit. Leap seconds, impossible dates
  and the year 9999. Catalogs with a repeated or misspelled key, and sizes of 0.
- Early bytes that look like HTTP, TLS or another `visit`, and 160 held visitors with up to 3 MB
  each. Refusals with 1 MB unread. An agent that stays silent while it's sent orders.
- 30 staff restarting one demo at once, with 100 callers, a walk-in and a late `ready`. A restart
  during a reserved demo's move. Callers about a millisecond apart or less sometimes swap places,
  which NOTES.md allows, since a place is fixed when the line is read.
- Killing the relay after 20 reservations, a second relay on the same data, and data that's cut
  short, removed, replaced while in use or reached through a link. None was lost without an error.
- A full catalog, with 499 callers displacing as many booked demos. That took under a second.
- 2,400 of `src/rules.tests`' random days, with three hosts and a larger catalog. One led to bug 2.
