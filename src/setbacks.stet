// What the relay remembers of failed starts, beyond the minute for which a host is left alone.
import ./catalog { Catalog }
import ./outlook { InSpan }

// A start that came to nothing. If its agent dialed in again midway, it may not have failed.
pub data Setback { host: Text, name: Text, is_failure: Bool }

// How a demo has fared since it was last open.
data Tries {
  placed_on: Set<Text> = Set(),
  let_down_by: Set<Text> = Set(),  // These hosts only get it if no other can.
  round: Set<Text> = Set(),        // These don't get it at all, until it has no host left.
}

pub type Setbacks {
  tries: Map<Text, Tries> = Map(),

  // By demo and host: the appointments whose spans were running when that host last let it down.
  spans: Map<(Text, Text), Set<Moment>> = Map(),
}

pub fn Setbacks.new() -> Setbacks { Setbacks {} }

pub fn Setbacks.note_placed(edit self, demo: Str, host: Str) {
  @tries.get_or_insert(demo, Tries {}).placed_on.add(host)
}

// A service's setback is also that of each demo that was to run beside it.
pub fn Setbacks.note(
  edit self,
  setback: Setback,
  catalog: Catalog,
  reserved: Map<Text, InSpan>,
  destinations: Map<Text, Text>,
) {
  Setback { host, name, is_failure } = setback
  for demo in catalog.demo_names() {
    if demo != name and not catalog.at(demo).services.has(name) { continue }
    if reserved.get(demo) is some(in_span) { @spans[(demo, host)] = in_span.starts }

    is_current = demo == name or destinations.get(demo) == host
    if is_current or (@tries.get(demo) is some(past) and past.placed_on.has(host)) {
      edit tries = @tries.get_or_insert(demo, Tries {})
      tries.let_down_by.add(host)
      if is_current and is_failure { tries.round.add(host) }
    }
  }
}

pub fn Setbacks.demos(self) -> List<Text> { @tries.keys() }

pub fn Setbacks.forget_tries(edit self, demo: Str) { @tries.swap_remove(demo) }

pub fn Setbacks.end_round(edit self, demo: Str) { @tries[demo].round.clear() }

pub fn Setbacks.forget_past_spans(edit self, reserved: Map<Text, InSpan>) {
  @spans.retain((key, starts) => reserved.get(key.0) is some(now) and now.starts.has_any(starts))
}

pub fn Setbacks.is_in_round(self, demo: Str) -> Bool {
  @tries.get(demo) is some(tries) and not tries.round.is_empty()
}

pub fn Setbacks.has_failed_in_round(self, demo: Str, host: Str) -> Bool {
  @tries.get(demo) is some(tries) and tries.round.has(host)
}

pub fn Setbacks.has_let_down(self, demo: Str, host: Str) -> Bool {
  @tries.get(demo) is some(tries) and tries.let_down_by.has(host)
}

// Whether the host has failed the demo during a span that's still running.
pub fn Setbacks.has_failed_in_span(self, demo: Str, host: Str) -> Bool { @spans.has((demo, host)) }
