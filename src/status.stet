// The answer to `status`: a line for each host, each thing that it runs and each demo in demand.
import ./fleet { Fleet }
import ./host { Link, Phase }

table link_word(link: Link) -> Str {
  :online                 => "online"
  :unheard(_) or :away(_) => "awaited"
  :gone                   => "offline"
}

table phase_word(phase: Phase) -> Str {
  :to_start or :starting => "starting"
  :ready(_)              => "ready"
  :to_stop or :stopping  => "stopping"
  :unsettled(_)          => "unsettled"
}

pub fn describe(fleet: Fleet) -> Text {
  var lines = ""
  for host_name, host in fleet.hosts {
    lines.add("host {host_name} {link_word(host.link)} {host.load()}/{host.capacity}\n")
    for name, run in host.runs {
      lines.add("run {host_name} {name} {phase_word(run.phase)} {host.visitor_count(name)}\n")
    }
  }

  for demo, count in fleet.waiting { lines.add("waiting {demo} {count}\n") }
  lines
}
