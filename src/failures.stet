// All that the relay remembers of failed starts. plan_tries.stet picks the next host from it.
//
// A failure has four effects on its host, which last for different times:
// - It isn't asked for the same thing for a minute, unless that turns out to be ready.
// - It doesn't get the demo again in this round of tries. A round ends when the demo has no host
//   left, is no longer wanted or is open, or staff restart it.
// - It only gets the demo if no other host can, until the demo is open or staff restart it.
// - A reserved demo isn't moved to it, until the spans that were running at the time are over.
//
// Each host keeps the first in its `RecentFailures`, and the fleet keeps the others in `Tries`.
import ./catalog { Catalog }
import ./outlook { Outlook }

const retry_delay = 1m

// A start of a demo or a service that came to nothing. If its agent dialed in again midway, it
// isn't certain that it failed, and it only has the last two effects.
pub data Failure { name: Text, is_certain: Bool }

pub type RecentFailures {
  pub readonly times: Map<Text, MonotonicTime> = Map(),  // of the certain ones, by name
  news: Set<Text> = Set(),  // those that have yet to be passed on to `Tries`
}

pub fn RecentFailures.new() -> RecentFailures { RecentFailures {} }

pub fn RecentFailures.add(edit self, name: Str, now: MonotonicTime) {
  @times[name] = now
  @news.add(name)
}

pub fn RecentFailures.add_uncertain(edit self, name: Str) { @news.add(name) }

pub fn RecentFailures.take_news(edit self) -> List<Failure> {
  replace(edit @news, Set()).map(name => Failure { name, is_certain: @times.has(name) })
}

pub fn RecentFailures.forgive(edit self, name: Str) { @times.swap_remove(name) }

pub fn RecentFailures.forgive_old(edit self, now: MonotonicTime) {
  @times.retain((_, when) => now - when < retry_delay)
}

// Where a host stands for a demo's next try.
pub type Standing =
  | untried      // It hasn't failed the demo, and so goes first.
  | last_resort  // It failed in an earlier round, or may have failed.
  | ruled_out    // It has failed in this round.

pub type Tries {
  // By demo and then host, for each host that the demo has been sent to since it was last open.
  standings: Map<Text, Map<Text, Standing>> = Map(),

  // By demo and host: the appointments whose spans were running when that host last failed it.
  barred_moves: Map<(Text, Text), Set<Moment>> = Map(),
}

pub fn Tries.new() -> Tries { Tries {} }

pub fn Tries.demos(self) -> List<Text> { @standings.keys() }

pub fn Tries.standing(self, demo: Str, host: Str) -> Standing {
  hosts = @standings.get(demo) else return :untried
  hosts.get(host) else :untried
}

pub fn Tries.is_in_round(self, demo: Str) -> Bool {
  @standings.get(demo) is some(hosts) and hosts.any((_, standing) => standing is :ruled_out)
}

pub fn Tries.bars_move(self, demo: Str, host: Str) -> Bool { @barred_moves.has((demo, host)) }

pub fn Tries.note_sent(edit self, demo: Str, host: Str) {
  _ = @standings.get_or_insert(demo, Map()).get_or_insert(host, :untried)
}

// A service's failure is also that of each demo that was sent to run beside it. But it only counts
// in the round of one that's still on its way there, by `destinations`.
pub fn Tries.note_failure(
  edit self,
  host: Str,
  failure: Failure,
  catalog: Catalog,
  outlook: Outlook,
  destinations: Map<Text, Text>,
) {
  for demo in catalog.demo_names() {
    if demo != failure.name and not catalog.at(demo).services.has(failure.name) { continue }
    if outlook.reserved.get(demo) is some(in_span) { @barred_moves[(demo, host)] = in_span.starts }

    is_current = demo == failure.name or destinations.get(demo) == host
    if is_current { @note_sent(demo, host) }
    edit hosts = @standings.get(demo) else continue
    edit standing = hosts.get(host) else continue
    if is_current and failure.is_certain {
      standing = :ruled_out
    } else if standing is :untried {
      standing = :last_resort
    }
  }
}

pub fn Tries.end_round(edit self, demo: Str) {
  for _, edit standing in @standings[demo] {
    if standing is :ruled_out { standing = :last_resort }
  }
}

pub fn Tries.forget_standings(edit self, demo: Str) { @standings.swap_remove(demo) }

pub fn Tries.forget_past_spans(edit self, outlook: Outlook) {
  @barred_moves.retain(
    (key, starts) => outlook.reserved.get(key.0) is some(now) and now.starts.has_any(starts)
  )
}
