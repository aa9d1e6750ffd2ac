// Which of the reservations whose spans have begun get room on their host.
import ./catalog { Catalog, Units }

// Those of `demos` that fit beside `taken` and one another, where the earlier ones go first.
fn fitting(
  catalog: Catalog,
  demos: [Text],
  take taken: Map<Text, Units>,
  capacity: Units,
) -> List<Text> {
  var free = capacity - taken.values().sum(size => Int(size)), found = List<Text>()
  for demo in demos {
    missing = catalog.needs(demo).filter(need => not taken.has(need.name))
    size = missing.sum(need => Int(need.size))
    if not missing.is_empty() and size > free { continue }
    for need in missing { taken[need.name] = need.size }
    free -= size
    found.push(demo)
  }

  found
}

// The demos that have room set aside on the host. That's all that are reserved there, unless it has
// returned too small.
pub fn granted(
  catalog: Catalog,
  reserved: Map<Text, Text>,
  host: Str,
  capacity: Units,
) -> List<Text> {
  fitting(catalog, reserved.filter((_, own) => own == host).keys(), Map(), capacity)
}
