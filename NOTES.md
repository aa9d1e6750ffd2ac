# Notes

## Open questions
1. Should the relay ever give up on an upload that a frozen demo doesn't read? It can't tell frozen
   from slow, so it keeps what a visitor sent before a clean close, and keeps counting them. If
   that's more than the demo's system takes in, about 100 KB, `restart` gets `not-now` until the
   demo reads it or dies.

## Rules that must always hold
1. A demo that I'm connected to is never put to sleep, and neither is a service that it uses.
2. However many of us call a demo at once, it's started once.
3. My host is never asked to start more than it has room for.
4. However long I wait, even for my turn, what I've sent reaches the demo first, whole and in order.
5. I'm only put through once the demo and all of its services are ready.
6. A booking that was confirmed is kept, and if there's room its demo is awake on time.
7. Once my demo is open, my turn comes, and nobody who was held after me gets theirs first.
8. While any of us waits for a turn, the demo and its services aren't put away, even if all who went
   before have left. The whole crowd costs one start.
9. `reserve` never promises more of a host than its capacity, for any moment.
10. During my reservation's span, no walk-in or ordinary booking has my demo or its services put
    away, or has another demo started in my room. The one exception is a host that returns with room
    for my demo or for the lost service of a crowd that's between turns, but not both. Rule 8 wins.
11. A reservation never ends anyone's visit.
12. While a restart is under way, nobody is put through to the old run.
13. However many of us ask during one restart, the demo is restarted once.
14. However slowly I read, I get all that the demo sent before it closed cleanly. The one exception
    is what the demo's own system drops before the relay has it, as README.md describes.
15. Room that's kept for my demo or its services never goes to someone who comes after me in the
    order for room. "Making room" gives that order, and its known exception.
16. Until my demo is ready, no host that failed it is retried before each other with room has been
    tried. A relay that has been stopped forgets the failures.

## Other rules
Visitors:
- A visitor names the demo in one line, before their own bytes. Anyone who can reach the visitors'
  port may visit, for as long as they like. So a forgotten connection keeps its demo awake.
- A waiting visitor who has closed their sending side still counts, since they may want an answer.
  An ordinary close looks the same for a minute or two, so someone who has given up can still
  displace a booked demo.
- A held visitor's place is fixed when their `visit` line is read. One who leaves uses up no turn.
- A turn is used up by its dial. If that fails or takes 10 seconds, the visitor gets `unreachable`,
  even if the demo's death is reported just afterward.
- If a service dies between a crowd's turns, it keeps its room ahead of everyone else. The crowd is
  back to waiting for a start, as "Making room" and "Failures" describe, if the demo itself dies, or
  the service fails to restart, or the host returns too small for it. They keep their order.

Making room:
- A demo and its services run on one host. Two hosts may each run a copy of a service.
- An idle environment stays awake until its room is needed.
- Putting one away costs its start time, times 1 + 4 hours / the time until its next appointment
  (at least a minute). A service goes by its most urgent demo. The relay looks for a cheap choice,
  which isn't always the cheapest. Among equals, the one idle longest goes, counting from no
  earlier than when its agent last dialed in. Where several have to go, the one used last may go in
  its place (REVIEWS.md, bug 8).
- An idle demo may be put away while another host has room, if that costs less than starting the
  new demo's services there.
- Nothing is put away unless that makes enough room, but for a reserved demo that moves or has
  nowhere to run. A service goes only after its demos have.
- Room goes to a host's reservations, then to waiting visitors, and then to bookings, each in order.
  A demo that can't fit yet doesn't hold up smaller ones, except in its reserved room. Its visitors
  wait until they time out, since a host may dial in.
- A demo keeps its place in that order while anyone waits for it, so a later caller can inherit the
  place of one who has left or timed out (REVIEWS.md, bug 7).
- A start only takes free room that nobody ahead of it could need, whichever stop ends first.
  Otherwise it waits for a stop. A demo whose warming has begun is ahead of later visitors here.

Bookings:
- A demo is warmed to be ready five minutes before its appointment, and kept warm until that ends.
- From its first service's start, a demo that's being warmed keeps its room as one that's awake
  does. So it does if that service was running already.
- An ordinary booking doesn't reserve its room. A visitor who can get room in no other way displaces
  its demo, if nobody has joined that.
- Warming displaces no other warmed demo, except for a reservation on its own host. So a demo that's
  slow to start can keep out an earlier booking whose warming begins later.
- A booking lasts 1 to 1,440 minutes, and its time is kept to the second. Booking the same demo and
  time again replaces an ordinary one. Any staff member may change or cancel any booking.
- An ordinary booking is taken whether or not there will be room.

Reservations:
- Of several errors, `reserve` gives `book`'s first, then `unknown-host`, and then `no-room`.
- `reserve` doesn't give out the room of a reservation that no longer fits its host.
- A reservation that's over counts for nothing, even if a new span reaches back into its own.
- A reserved demo displaces what's merely idle if it can, then ordinary bookings, and last a
  reserved demo that has no room set aside on that host. If one of those has to go, another may go
  too in place of an ordinary booking (REVIEWS.md, bug 5).
- If visitors leave a reserved demo nowhere to run, each demo that falls idle on its host makes way
  at once, even while other visitors still have the rest of its room.
- A demo isn't yet "starting" while only its services are, so it can't keep reserved room.
- If visitors leave room for only some of a host's reservations, what already runs stays, and then
  earlier appointments go first. Only those that are left out are at risk. But two that each have a
  service awake can keep each other out, and one that runs elsewhere still takes its turn.
- A demo only moves once it's ready, and if its next appointment is at least as far off as its start
  time plus its slowest service's. No time is allowed for the stop, so a move at the last moment can
  be late by that much.
- A failure bars a move for each of the demo's reservations whose span was running at the time.
  Reserving the same time again doesn't lift that, and a reservation that's made later isn't barred.
- If its services have begun elsewhere, and starting over on its own host would make it late for an
  appointment that's still to come, it starts beside them, for the sake of rule 6.
- A failed start or a stuck stop doesn't make a reservation `at-risk`.
- Spans and sizes go by today's catalog. A reservation whose demo has left it sets nothing aside,
  and one whose host has left it is at risk. If one demo's spans on two hosts come to overlap, the
  later sets nothing aside until the earlier is over.

Restarts:
- `restart` gets `not-now` while anyone is connected to that copy or waits for a turn, since rules 1
  and 8 outrank it. So one forgotten connection to a hung demo keeps staff from restarting it.
- `restart` gets `not-now` if the demo's host couldn't start it again, because the host is overfull,
  the demo has grown or it's in reserved room. That's so even if another host has room.
- A caller counts as connected while the relay dials the demo for them, for up to 10 seconds.
- `restart` gets `not-now` for a demo that an agent listed with no port, and for one that only a
  host that's out of touch may have. It gets `asleep` while only the demo's services are starting.
- `restart` of a demo that's merely starting changes nothing, so that start gets no more protection.
- A restart gets room after a host's reservations, and ahead of waiting visitors. If it needs more
  than it had, idle demos make way. Warmed ones only do for its callers.
- If a reservation takes its room midway, or a stop that was to make room is stuck, other hosts are
  tried, as after a failed start. Only those that are online and have room at that moment count. It
  then keeps the room that it finds.
- A restart is forgotten if the old run's agent hangs up, or that of the host that's being tried.
- A restart waits out a stuck stop, and a new relay's wait for its hosts.
- A reserved demo that's awake on another host is restarted there.
- A second copy is left running, and takes no new callers during the restart. Those who were held
  join the new run, even if the other is busier. If the start fails, they join the other.

Failures:
- A start has failed if the agent says `stopped` before `ready`, or after three times its start time
  plus two minutes, when it's stopped. Other hosts with room are then tried, once each. If there are
  none, its visitors get `start-failed`, and a booking begins another round.
- The next host keeps the demo's room for as long as the failed start takes to stop.
- Until the demo is open, a host that has failed it only gets it if no other can, even in a later
  round or as its reserved host. One that's out of touch is waited for until it's given up.
- What an agent lists with no port may have been stopping, so its `stopped` isn't a failure. But if
  the relay had left it starting, other hosts are tried first, and it bars a move as a failure does.
- A start that's gone when its agent dials in again isn't a failure, so that host may get it again.
- A host isn't asked for what it failed to start for a minute. In that minute, a visitor who needs
  that gets `start-failed` too, if that host has room for their demo and no other has.
- Nobody gets `start-failed` while a host is out of touch and not yet given up.
- If a service dies, it's restarted for the demos that are visited, waited for or warmed, and its
  other demos are put away. If there's no room to restart it, a demo with no visitor is put away
  too, and starts wherever there is room.
- If a visited demo's service fails to restart, it keeps its room, and is tried again each minute.
  But one whose restart hangs is left starting while the visitors stay, since rule 1 forbids a stop.
- A visited demo stays for its visitors, even if its host returns with no room for its lost service.
  Until they leave, new visitors wait and its booking isn't met, even if another host has room.
- If a stop takes two minutes, the relay looks for room elsewhere. That demo can't start anywhere
  until its agent says `stopped`, or its host is given up.
- While an agent is disconnected, its host's visits go on, but new visitors are held. The host is
  given up after 30 seconds, and its demos may then start elsewhere, which can leave a second copy.
  If it returns with one, visitors join the busier. Only that one is kept warm. The other may be put
  away once idle, but in a reservation's span only by a move or for another reservation.
- A relay that has just started starts no demo until every host has dialed in, or for 30 seconds.
- A waiting visitor who resets their connection is counted out within a second, however much
  they've sent, and one who vanishes within about three minutes. Orders given for them stand.
- A connected visitor who vanishes is counted out within a minute of TCP giving up on them. That
  takes up to 200 seconds on a silent connection, and about 15 minutes if bytes were on their way.
- If one side of a visit breaks off, or the relay dies, the other is reset. A side's last words are
  passed on first, but a slow reader loses what it had no room for yet.
- If one side closes cleanly and the other stays, the visit ends once the closer's system has
  forgotten the connection, which takes about two minutes. If the other is still receiving by then,
  it ends two minutes after their system has it all.
- What's sent to a side that has closed is dropped. The sender is reset, once it has received all
  that the closer sent.
- Stopping the relay ends all visits within five seconds, and leaves the demos running.

Limits:
- A name has 1 to 64 of `a-z`, `0-9`, `-`, `_` and `.`. A size or capacity is at most a billion, and
  a start time is 1 to 86,400 seconds.
- There may be 1,000 demos and services, and 10,000 bookings that aren't over.
- The catalog is read at startup. What an agent runs that isn't in it takes room, and costs nothing
  to put away.
- A booking for a demo that has left the catalog is still listed, and warms nothing.
