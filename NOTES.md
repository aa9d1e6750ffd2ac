# Notes

## Open questions
- **Is a shared service shared by one host's demos, or by all?** SPEC.md has "a host" wake the demo
  and its services, so a demo and its services run on the same host. Two hosts may each run a copy
  of a service.
- **Does a booking reserve its room?** SPEC.md only protects demos with live visitors. So a visitor
  who can get room in no other way displaces a booked demo that nobody has joined.
- **How does a visitor name a demo?** With one line before their own bytes. A browser can't send
  that line, so it needs a local forwarder that does.

## Rules that must always hold
1. A demo that I'm connected to is never put to sleep, and neither is a service that it uses.
2. However many of us call a demo at once, it's started once.
3. My host is never asked to start more than it has room for.
4. What I send while I wait reaches the demo first, whole and in order.
5. I'm only put through once the demo and all of its services are ready.
6. A booking that was confirmed is kept, and if there's room its demo is awake on time.
