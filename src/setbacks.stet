// What the relay remembers of failed starts, beyond the minute for which a host is left alone.
import ./catalog { Catalog }
import ./reservation { InSpan }

pub type Setbacks {
  // By demo and host: the appointments whose spans were running when that host last failed it.
  spans: Map<(Text, Text), Set<Moment>> = Map(),
}

pub fn Setbacks.new() -> Setbacks { Setbacks {} }

// Notes that the host has failed to start this demo or service.
pub fn Setbacks.note(
  edit self,
  catalog: Catalog,
  reserved: Map<Text, InSpan>,
  host: Str,
  name: Str,
) {
  for demo, in_span in reserved {
    if demo == name or catalog.at(demo).services.has(name) { @spans[(demo, host)] = in_span.starts }
  }
}

pub fn Setbacks.forget_past_spans(edit self, reserved: Map<Text, InSpan>) {
  @spans.retain((key, starts) => reserved.get(key.0) is some(now) and now.starts.has_any(starts))
}

// Whether the host has failed the demo during a span that's still running.
pub fn Setbacks.has_failed_in_span(self, demo: Str, host: Str) -> Bool { @spans.has((demo, host)) }
