// The demos and shared services that the relay knows, and the operator's file that lists them.
import json { Json }
import net
import settings

pub const max_environments = 1000

const name_characters = ascii_set("abcdefghijklmnopqrstuvwxyz0123456789-_.")

// An amount of a host's capacity. The operator chooses the unit, such as a gigabyte of memory.
pub type Units = Int where 0 <= it <= 1_000_000_000

type StartSeconds = Int where 1 <= it <= 86_400

pub type Kind = demo | service

// Something that a host can run.
pub data Environment {
  name: Text,
  kind: Kind,
  size: Units,
  start_time: Duration,
  services: List<Text> = [],
}

data ServiceEntry { size: Units, start_seconds: StartSeconds }
data DemoEntry { size: Units, start_seconds: StartSeconds, services: List<Text> = [] }

pub data CatalogFile is Json {
  hosts: Map<Text, net.Host>,
  services: Map<Text, ServiceEntry> = Map(),
  demos: Map<Text, DemoEntry>,
}

pub type Catalog { pub readonly environments: Map<Text, Environment> }
  claim every name, environment in @environments { environment.name == name }

  // Only demos use others, and they only use services.
  claim every _, user in @environments { uses_only_services(user, @environments) }

spec fn uses_only_services(user: Environment, environments: Map<Text, Environment>) -> Bool {
  every name in user.services {
    user.kind is :demo and environments.get(name)?.kind == some(:service)
  }
}

// A name has to be one word of the protocol, and safe to print.
pub fn is_name(text: Str) -> Bool {
  1 <= text.size <= 64 and text.bytes.all(byte => name_characters.has(byte))
}

fn invalid(reason: LogLine) -> settings.Invalid { settings.invalid("--catalog", reason) }

pub fn CatalogFile.catalog(self) -> Catalog {
  if not @hosts.all((name, _) => is_name(name)) { fail invalid("a host has a bad name") }

  services = @services.map((name, entry) => Environment {
    name,
    kind: :service,
    size: entry.size,
    start_time: Duration.from_seconds(entry.start_seconds),
  })

  demos = @demos.map((name, entry) => Environment {
    name,
    kind: :demo,
    size: entry.size,
    start_time: Duration.from_seconds(entry.start_seconds),
    services: entry.services,
  })

  Catalog(services + demos)
}

pub fn Catalog.new(listed: [Environment]) -> Catalog {
  if listed.size > max_environments {
    fail invalid("there are over {max_environments} demos and services")
  }

  var environments = Map<Text, Environment>()
  for environment in listed {
    name = environment.name
    if not is_name(name) { fail invalid("{name} is a bad name") }
    if environments.has(name) { fail invalid("{name} is listed twice") }
    environments[name] = environment
  }

  for _, environment in environments { check_services(environment, environments) }
  Catalog { environments }
}

fn check_services(user: Environment, environments: Map<Text, Environment>) {
  claim if succeeds { uses_only_services(user, environments) }

  for at, service in user.services {
    if user.kind is :service {
      fail invalid("{user.name} is a service, so it can't use one")
    }

    if environments.get(service)?.kind != some(:service) {
      fail invalid("{user.name} uses {service}, which isn't a service")
    }

    if user.services[..at].has(service) { fail invalid("{user.name} uses {service} twice") }
  }
}

pub fn Catalog.has_demo(self, name: Str) -> Bool { @environments.get(name)?.kind == some(:demo) }

pub fn Catalog.demo_names(self) -> List<Text> {
  @environments.keys().filter(name => @has_demo(name))
}

pub fn Catalog.at(self, name: Str) -> read Environment {
  @environments.get(name) else panic("a name is looked up in the catalog when it comes in")
}

// What isn't in the catalog uses no services.
pub spec fn Catalog.services_of(self, name: Str) -> [Text] {
  if @environments.get(name) is some(environment) { environment.services } else { [] }
}

// Whether this is as the catalog describes it, but for its size and start time.
pub spec fn Catalog.agrees_with(self, environment: Environment) -> Bool {
  environment.services == @services_of(environment.name)
    and (@environments.get(environment.name)?.kind else :demo) == environment.kind
}

pub spec fn lists(environments: [Environment], name: Str) -> Bool {
  any environment in environments { environment.name == name }
}

// Each demo among these comes with all of its services.
pub spec fn Catalog.is_self_contained(self, needs: [Environment]) -> Bool {
  every need in needs {
    every service in @services_of(need.name) { lists(needs, service) }
  }
}

// Everything that has to run for a visit to the demo: its services, and then the demo itself.
pub fn Catalog.needs(self, demo: Str) -> List<Environment> {
  claim every need in result { @environments.get(need.name) == need }
  claim result.map(need => need.name) == @services_of(demo) + [demo]
  claim @is_self_contained(result)

  var needs: List<Environment> = @at(demo).services.map(service => copy @at(service))
  needs.push(@at(demo))
  needs
}
