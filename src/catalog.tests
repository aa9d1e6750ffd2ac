import ./samples { demo, service }

fn complaint(listed: [Environment]) -> Text {
  _ = Catalog(listed) catch e { return "{e}" }
  "none"
}

test "a demo needs its services and itself" {
  catalog = Catalog([demo("crm", 2, ["db"]), service("db", 1), service("mail", 1)])
  expect catalog.needs("crm").map(need => need.name) == ["db", "crm"]
  expect catalog.has_demo("crm") and not catalog.has_demo("db") and not catalog.has_demo("erp")
}

test "a catalog that makes no sense is refused" {
  expect complaint([demo("two words", 1)]).contains("bad name")
  expect complaint([demo("", 1)]).contains("bad name")
  expect complaint([demo("crm", 1), service("crm", 1)]).contains("listed twice")
  expect complaint([demo("crm", 1, ["db"])]).contains("isn't a service")
  expect complaint([demo("crm", 1, ["crm"])]).contains("isn't a service")
  chained = Environment { ..service("mail", 1), services: ["db"] }
  expect complaint([chained, service("db", 1)]).contains("can't use one")
  expect complaint([demo("crm", 1, ["db", "db"]), service("db", 1)]).contains("twice")
  expect complaint(List.filled_by(1001, i => demo("d{i}", 1))).contains("over 1000")
  expect complaint(List.filled_by(1000, i => demo("d{i}", 1))) == "none"
}
