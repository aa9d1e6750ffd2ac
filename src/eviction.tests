import ./samples { at, demo, service }

fn residents(environments: [Environment]) -> List<Resident> {
  environments.map(environment => Resident {
    environment,
    cost: environment.start_time,
    last_used: at(0s),
  })
}

fn chosen(environments: [Environment], shortfall: Int) -> Text {
  eviction = choose(residents(environments), shortfall) else return "no room"
  eviction.names().sorted().join(" ")
}

test "two quick demos go before a slow one, unless they cost more together" {
  expect chosen([demo("a", 1, [], 10s), demo("b", 1, [], 10s), demo("c", 2, [], 30s)], 2) == "a b"
  expect chosen([demo("a", 3, [], 3s), demo("b", 1, [], 4s), demo("c", 4, [], 5s)], 4) == "c"
}

test "a service takes its demos with it" {
  idle = [service("db", 4), demo("crm", 1, ["db"]), demo("erp", 1, ["db"], 1m)]
  expect chosen(idle, 1) == "crm"
  expect chosen(idle, 3) == "crm db erp"
  expect chosen(idle, 7) == "no room"
}

type Small = Int where 0 <= it <= 9
data Sample { size: Small, seconds: u8, uses_db: Bool, uses_mail: Bool }

test "a choice frees enough, leaves no demo without a service, and has nothing to spare" (
  db: Sample,
  mail: Sample,
  drawn: List<Sample>,
  shortfall: u8,
) {
  var idle: List<Environment> = [
    service("db", db.size, 1s * db.seconds),
    service("mail", mail.size, 1s * mail.seconds),
  ]
  for i, sample in drawn {
    var services = List<Text>()
    if sample.uses_db { services.push("db") }
    if sample.uses_mail { services.push("mail") }
    idle.push(demo("d{i}", sample.size, services, 1s * sample.seconds))
  }

  eviction = choose(residents(idle), shortfall)
  expect (eviction is none) == (idle.sum(one => Int(one.size)) < shortfall)
  names = (eviction else return).names()
  expect is_enough(idle, names, shortfall)
  for spared in names {
    expect not is_enough(idle, names.filter(name => name != spared), shortfall)
  }
}

fn is_enough(idle: [Environment], gone: [Text], shortfall: Int) -> Bool {
  idle.filter(one => gone.has(one.name)).sum(one => Int(one.size)) >= shortfall
    and idle.all(one => gone.has(one.name) or not one.services.any(name => gone.has(name)))
}
