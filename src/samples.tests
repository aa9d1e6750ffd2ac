// Values that several files' tests build on.
import ./catalog { Environment, Units }

pub fn demo(
  name: Str,
  size: Units,
  services: [Text] = [],
  start_time: Duration = 30s,
) -> Environment {
  Environment { name, kind: :demo, size, start_time, services }
}

pub fn service(name: Str, size: Units, start_time: Duration = 10s) -> Environment {
  Environment { name, kind: :service, size, start_time }
}

pub fn at(elapsed: Duration) -> MonotonicTime { MonotonicTime.distant_past() + 24h + elapsed }

pub const showroom: List<Environment> = [
  service("db", 1),
  demo("shop", 1, ["db"], 1m),
  demo("crm", 2, ["db"], 1m),
  demo("wiki", 2, [], 10s),
  demo("erp", 4, [], 1m),
  demo("suite", 8, [], 1m),
]
