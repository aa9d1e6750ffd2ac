// Which hosts may have a demo's next try, and when none is left. failures.stet says how long each
// failure counts against a host.
part of plan

fn Planner.standing(self, demo: Str, host: Str) -> Standing { @demand.tries.standing(demo, host) }

fn Planner.may_try(self, demo: Str, host: Str, needs: [Environment]) -> Bool {
  record = @hosts[host]
  @standing(demo, host) is not :ruled_out
    and not needs.any(
      need => record.has_just_failed(need.name) or record.is_stuck_on(need.name, @now)
    )
}

fn Planner.usable_hosts(self, demo: Str, needs: [Environment]) -> List<Text> {
  @candidates(demo).filter(host => @may_try(demo, host, needs))
}

// The offers of the hosts that are next to try the demo. Those are the untried ones with room, or
// else the last resorts.
fn Planner.offers(self, demo: Str, needs: [Environment], evictable: Evictable) -> List<Offer> {
  proved require @catalog.is_self_contained(needs)

  offers = @usable_hosts(demo, needs).filter_map(host => @offer(host, needs, evictable))
  untried = offers.filter(offer => @standing(demo, offer.host) is :untried)
  if not untried.is_empty() { return untried }
  offers.filter(offer => not @awaits_untried_host(demo, offer.host))
}

// Whether a retry on this host is put off for one that's out of touch, and may be back in a moment.
fn Planner.awaits_untried_host(self, demo: Str, retried: Str) -> Bool {
  @hosts.any((name, host) => host.is_awaited() and @standing(demo, name) is :untried)
    and not @is_holder(retried, demo)
}

// The reserved demos whose own host has failed them, and has to wait for another's try.
fn Planner.reserved_to_try_elsewhere(self) -> Set<Text> {
  failed = @reserved_on
    .map((own, demos) => demos.filter(demo => @standing(demo, own) is not :untried))
    .flat_map(demos => demos)
  if failed.is_empty() { return Set() }

  // That other host's reservations come first there.
  var trial = copy self
  trial.set_all_aside()
  Set.of(
    failed.filter(
      demo => @awaits_untried_host(demo, @demand.reserved[demo].host)
        or trial.warming_offers(demo).any(offer => @standing(demo, offer.host) is :untried)
    )
  )
}

// Whether the host's run of the demo is only what's left of a failed start. The next host needn't
// wait for that to go before it's chosen, and keeps the demo's room meanwhile.
fn Planner.is_leftover(self, host: Str, demo: Str) -> Bool {
  match @standing(demo, host) {
    :untried => false
    :ruled_out => @hosts[host].runs.has(demo) and not @hosts[host].is_ready(demo)

    // A last resort's run may be a new try. But if its agent listed it with no port, and the relay
    // hadn't left it starting, it's taken to be the failed start, which is still being stopped.
    :last_resort => @hosts[host].runs.get(demo)?.phase == some(:unsettled(was_starting: false))
  }
}

// Whether a start has failed, and there's no host left to try, even once a stop has ended. A host
// that's out of touch may yet have room, and one that has the demo hasn't finished its try.
fn Planner.is_out_of_hosts(self, demo: Str) -> Bool {
  @demand.tries.is_in_round(demo)
    and not @placed.has(demo)
    and @hosts.all(
      (name, host) => not host.is_awaited()
        and (@standing(demo, name) is :ruled_out or not host.runs.has(demo))
    )
}

// Whether the demo has no place because a start has failed, and not just for lack of room.
fn Planner.is_hopeless(self, demo: Str) -> Bool {
  if @placed.has(demo) or @hosts.any((_, host) => host.is_awaited()) { return false }
  if @is_out_of_hosts(demo) { return true }

  needs = @catalog.needs(demo)
  @candidates(demo).any(
    host => needs.any(need => @hosts[host].has_just_failed(need.name))
      and @offer(host, needs, :not_reserved) is not none
  )
}
