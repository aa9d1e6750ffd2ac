import ./samples { demo, service }

fn agenda_of(appointments: List<(Text, Duration)>) -> Agenda {
  listed = [
    service("db", 1, 2m),
    service("mail", 1, 1m),
    demo("crm", 1, ["db", "mail"], 3m),
    demo("erp", 1, ["db"], 1m),
  ]
  Agenda(Catalog(listed), Map.of_pairs(appointments))
}

test "a demo is due in time for its slowest service, itself and five minutes" {
  expect agenda_of([("crm", 10m + 1s)]).due.is_empty()
  expect agenda_of([("crm", 10m), ("erp", -20m)]).due == ["erp", "crm"]
}

test "a service is as urgent as its most urgent demo" {
  agenda = agenda_of([("crm", 4h), ("erp", 1h)])
  expect agenda.cost_of_putting_away(service("db", 1, 2m)) == 10m
  expect agenda.cost_of_putting_away(service("mail", 1, 1m)) == 2m
}

test "a nearer appointment never makes a demo cheaper to put away" (a: Duration, b: Duration) {
  erp = demo("erp", 1, ["db"], 1m)
  near = agenda_of([("erp", min(a, b))]).cost_of_putting_away(erp)
  far = agenda_of([("erp", max(a, b))]).cost_of_putting_away(erp)
  expect near >= far >= 1m
}
