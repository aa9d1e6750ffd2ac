# Notes

## Rules that must always hold
1. A demo that I'm connected to is never put to sleep, and neither is a service that it uses. Not
   even a reservation ends my visit.
2. However many of us call a demo at once, or wait for our turns, it's started once.
3. My host is never asked to start more than it has room for.
4. However long I wait, even for my turn, what I've sent reaches the demo first, whole and in order.
5. I'm only put through once the demo and all of its services are ready.
6. A booking that was confirmed is kept, and if there's room its demo is awake on time.
7. Once my demo is open, my turn comes, and nobody who was held after me gets theirs first.
8. While any of us waits for a turn, the demo and its services aren't put away, even if all who went
   before have left.
9. `reserve` never promises more of a host than its capacity, for any moment.
10. During my reservation's span, no walk-in or ordinary booking has my demo or its services put
    away, or has another demo started in my room. The one exception is a host that returns with room
    for my demo or for the lost service of a crowd that's between turns, but not both. Rule 8 wins.
11. However many of us ask during one restart, the demo is restarted once, and meanwhile nobody is
    put through to the old run.
12. However slowly I read, I get all that the demo sent before it closed cleanly. The one exception
    is what the demo's own system drops before the relay has it, as README.md describes.
13. Room that's kept for my demo or its services never goes to someone who comes after me in the
    order for room. "Who gets room" gives that order, and its known exception.
14. Until my demo is ready, no host that failed it is retried before each other with room has been
    tried. A relay that has been stopped forgets the failures.

## Other rules
These are the ones that neither SPEC.md nor README.md gives.

### Visitors
- Anyone who can reach the visitors' port may visit, for as long as they like. So a forgotten
  connection keeps its demo awake, and keeps staff from restarting it.
- A held visitor's place is fixed when their `visit` line is read. One who leaves uses up no turn.
- A turn is used up by its dial, during which the visitor counts as connected. If that fails or
  takes 10 seconds, they get `unreachable`, even if the demo's death is reported just afterward.
- A waiting visitor who resets their connection is counted out within a second, however much
  they've sent, and one who vanishes within about three minutes. Until someone who has given up is
  counted out, they can still displace a booked demo. Orders given for them stand.

### How a visit ends
- A connected visitor who vanishes is counted out within a minute of TCP giving up on them. That
  takes up to 200 seconds on a silent connection, and about 15 minutes if bytes were on their way.
- If one side of a visit breaks off, or the relay dies, the other is reset. A side's last words are
  passed on first, but a slow reader loses what it had no room for yet.
- If one side closes cleanly and the other stays, the visit ends once the closer's system has
  forgotten the connection, which takes about two minutes. If the other is still receiving by then,
  it ends two minutes after their system has it all.
- What's sent to a side that has closed is dropped. The sender is reset, once it has received all
  that the closer sent.
- Stopping the relay ends all visits within five seconds, and leaves the demos running.

### Who gets room
- A demo and its services run on one host. Two hosts may each run a copy of a service.
- Room goes first to the lost services of demos that have to stay, beginning with those of a crowd
  that's between turns. It then goes to a host's reservations, to restarts, to waiting visitors and
  last to bookings, each in order.
- A demo that can't fit yet doesn't hold up smaller ones, except in its reserved room. Its visitors
  wait until they time out, since a host may dial in.
- A start only takes free room that nobody ahead of it could need, whichever stop ends first.
  Otherwise it waits for a stop. A demo whose warming has begun is ahead of later visitors here.
- **Known exception:** a demo keeps its place in the order while anyone waits for it. So a later
  caller can inherit the place of one who has left or timed out, and get room ahead of someone who
  has waited longer for another demo.

### What's put away
- An idle environment stays awake until its room is needed. Nothing is put away unless that makes
  enough room, but for a reserved demo that moves or has nowhere to run. A service goes only after
  its demos have.
- Putting one away costs its start time, times 1 + 4 hours / the time until its next appointment
  (at least a minute). A service goes by its most urgent demo. The relay looks for a cheap choice,
  which isn't always the cheapest. It may put an idle demo away while another host has room, if that
  costs less than starting the new demo's services there.
- Among equals, the one idle longest goes, counting from no earlier than when its agent last dialed
  in.
- **Known exception:** where several have to go, the one of two equals that was used last may go,
  and the one that has been idle longer stay.

### Bookings
- A booking lasts 1 to 1,440 minutes, and its time is kept to the second. Booking the same demo and
  time again replaces an ordinary one. Any staff member may change or cancel any booking.
- A demo is warmed to be ready five minutes before its appointment, and kept warm until that ends.
  Once one of its services is starting or running, it keeps its room as one that's awake does.
- An ordinary booking is taken whether or not there will be room. A visitor who can get room in no
  other way displaces its demo, if nobody has joined that.
- Warming displaces no other warmed demo, except for a reservation on its own host.
- **Known exception:** a demo that's slow to start is warmed sooner, and so can keep out a booking
  for an earlier time, even one that would be over before its own.

### Reservations
- Of several errors, `reserve` gives `book`'s first, then `unknown-host`, and then `no-room`.
- `reserve` doesn't give out the room of a reservation that no longer fits its host. One that's over
  counts for nothing, even if a new span reaches back into its own.
- Spans and sizes go by today's catalog. A reservation whose demo has left it sets nothing aside,
  and one whose host has left it is at risk. If one demo's spans on two hosts come to overlap, the
  later sets nothing aside until the earlier is over.
- A failed start or a stuck stop doesn't make a reservation `at-risk`.
- A reserved demo displaces what's merely idle if it can, then ordinary bookings, and last a
  reserved demo that has no room set aside on that host.
- **Known exception:** once one such reserved demo has to go, a second may go too, even during its
  meeting, while an ordinary booking's demo that could have gone in its place stays.
- A visitor's demo isn't yet "starting" while only its services are, so it can't keep reserved room.
- If visitors leave a reserved demo nowhere to run, each demo that falls idle on its host makes way
  at once, even while other visitors still have the rest of its room.
- If visitors leave room for only some of a host's reservations, what already runs stays, and then
  earlier appointments go first. Only those that are left out are at risk.
- **Known exception:** two reservations can keep each other out. If visitors leave room for just one
  of them, and each has an idle service awake, both services stay and neither demo is started.
- **Known exception:** a reserved demo that runs on another host still takes its turn for its own
  host's room. That can stay empty while a later reservation has nowhere to run.
- A demo only moves once it's ready, and if its next appointment is at least as far off as its start
  time plus its slowest service's. No time is allowed for the stop, so a move at the last moment can
  be late by that much.
- If a reserved demo's services have begun elsewhere, and starting over on its own host would make
  it late for an appointment that's still to come, it starts beside them, for the sake of rule 6.
- A failure bars a move for each of the demo's reservations whose span was running at the time.
  Reserving the same time again doesn't lift that, and a reservation that's made later isn't barred.

### Restarts
- `not-now` goes by the copy that would be restarted, and by its host alone. So you get it if that
  host is overfull or the demo has outgrown it, even if another has room, and if the only host that
  may have the demo is out of touch.
- `restart` gets `asleep` while only the demo's services are starting. Once the demo itself is, the
  `ok` gives that start no more protection, so a walk-in can still displace it.
- If a restart needs more room than the demo had, idle demos make way. Warmed ones only do for its
  callers.
- A restart stays on the old run's host, even if the demo is reserved on another. It waits out a new
  relay's wait for its hosts, and the old run's stop however stuck that is. Its callers are held
  meanwhile, even if another host is empty.
- If a reservation takes its room midway, or a stop that was to make room is stuck, other hosts are
  tried, as after a failed start. Only those that are online and have room at that moment count. It
  then keeps the room that it finds.
- A second copy is left running, and takes no new callers during the restart. Those who were held
  join the new run, even if the other is busier. If the start fails, they join the other.

### Failed starts
- A start has failed if the agent says `stopped` before `ready`, or after three times its start time
  plus two minutes, when it's stopped.
- After a failure, the other hosts with room are tried once each, and the next keeps the demo's room
  for as long as the failed start takes to stop. When none is left, its visitors get `start-failed`,
  and a booking begins another round. Until the demo is open, a host that has failed it only gets it
  if no other can, even in a later round or as its reserved host. A host that's out of touch is
  waited for until it's given up, and nobody gets `start-failed` meanwhile.
- A host isn't asked for what it failed to start for a minute. In that minute, a visitor who needs
  that gets `start-failed` too, if that host has room for their demo and no other has.
- What an agent lists with no port may have been stopping, so its `stopped` isn't a failure. But if
  the relay had left it starting, other hosts are tried first, and it bars a move as a failure does.
- **Known exception:** a start that's gone when its agent dials in again isn't a failure. So one
  that takes its agent down can go to the same host again and again, while another is empty.

### Lost services, stuck stops and lost hosts
- If a service dies, it's restarted for the demos that are visited, waited for or warmed, and its
  other demos are put away. If there's no room to restart it, a demo with no visitor is put away
  too, and starts wherever there is room.
- A visited demo stays for its visitors, even if its host returns with no room for its lost service.
  Until they leave, new visitors wait and its booking isn't met, even if another host has room.
- If a visited demo's service fails to restart, it keeps its room, and is tried again each minute.
- **Known exception:** if the restart of a visited demo's service hangs, it's left starting while
  the visitors stay, since rule 1 forbids a stop. New callers of its demos can get `start-failed`.
- A crowd that's between turns is back to waiting for a start if its demo dies, or a service fails
  to restart, or the host returns too small for that. They keep their order.
- If a stop takes two minutes, the relay looks for room elsewhere. That demo can't start anywhere
  until its agent says `stopped`, or its host is given up.
- While an agent is disconnected, its host's visits go on, but new visitors are held. The host is
  given up after 30 seconds, and its demos may then start elsewhere, which can leave a second copy.
  If it returns with one, visitors join the busier. Only that one is kept warm. The other may be put
  away once idle, but in a reservation's span only by a move or for another reservation.
- A relay that has just started starts no demo until every host has dialed in, or for 30 seconds.

### Limits
- A name has 1 to 64 of `a-z`, `0-9`, `-`, `_` and `.`. A size or capacity is at most a billion, and
  a start time is 1 to 86,400 seconds.
- There may be 1,000 demos and services, and 10,000 bookings that aren't over.
- The catalog is read at startup. What an agent runs that isn't in it takes room, and costs nothing
  to put away. A booking for a demo that has left it is still listed, and warms nothing.
