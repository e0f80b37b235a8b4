// The record of which captures are running and when others ended. It decides whether a site's
// pause and the daily budget allow another one. It knows nothing about which page is worth it.
import bytes { Bytes }
import ./address { Address, Site }

pub const day = 24h

pub type Ledger {
  // The URL that each busy site is being asked for.
  pub readonly running: Map<Site, Text> = Map(),
  // A site stays here when its pages are removed, so that adding one again doesn't skip the pause.
  pub readonly last_ends: Map<Site, Moment> = Map(),
  // When each capture of about the last day ended.
  pub readonly recent_ends: List<Moment> = [],
}

pub Ledger is Bytes

pub fn Ledger.new() -> Ledger { Ledger {} }

// How much of the budget is in use. A capture counts from its start until a day after its *end*,
// so the budget holds however long it took to launch the command.
pub fn Ledger.spent(self, now: Moment) -> Int {
  @running.size + @recent_ends.count(end => now - end < day)
}

// How much longer the site has to be left alone. It's 0s or less if the pause is over.
pub fn Ledger.pause_left(self, site: Site, pause: Duration, now: Moment) -> Duration {
  end = @last_ends.get(site) else return 0s
  pause - (now - end)
}

pub fn Ledger.allows(self, site: Site, pause: Duration, budget: Int, now: Moment) -> Bool {
  // It isn't safe just by refusing everything: a day and a pause after the last end, it says yes.
  claim if budget > 0
      and @running.is_empty()
      and @recent_ends.all(end => now - end >= 24h)
      and (every _, end in @last_ends { now - end >= pause }) {
    result
  }

  not @running.has(site) and @pause_left(site, pause, now) <= 0s and @spent(now) < budget
}

// How long it is until the budget has room, if no other capture starts. A capture that's still
// running is taken to end now.
pub fn Ledger.time_until_room(self, budget: Int, now: Moment) -> Duration {
  claim (result > 0s) == (@spent(now) >= budget)

  excess = @spent(now) - budget
  if excess < 0 { return 0s }
  counted = @recent_ends.filter(end => now - end < day).sorted()
  day - (now - (counted.get(excess) else now))
}

// Whether another capture could start now, and still leave room for one at each of these times in
// the next 24 hours.
pub fn Ledger.can_spare(self, budget: Int, planned: [Moment]) -> Bool {
  claim if result {
    every time: Moment {
      needed = planned.count(start => start <= time)
      needed == 0 or @spent(time) + needed < budget
    }
  } else {
    any time in planned {
      @spent(time) + planned.count(start => start <= time) >= budget
    }
  }

  (starts, ends) = (planned.sorted(), @recent_ends.sorted())
  for earlier, next in starts {
    invariant every time: Moment {
      needed = starts[..earlier].count(start => start <= time)
      needed == 0 or @spent(time) + needed < budget
    }

    in_use = @running.size + count_recent(ends, next)
    prove in_use == @spent(next)
    prove every time: Moment {
      if time >= next { @spent(time) <= in_use }
    }

    prove starts[..earlier + 1].count(start => start <= next) == earlier + 1
    prove planned.count(start => start <= next) >= earlier + 1
    if in_use + earlier + 1 >= budget { return false }
  }

  true
}

fn count_recent(sorted_ends: [Moment], now: Moment) -> Int {
  proved require sorted_ends.is_sorted()
  claim result == sorted_ends.count(end => now - end < day)

  sorted_ends.size - sorted_ends.partition_point(end => now - end >= day)
}

pub fn Ledger.start(edit self, page: Address) { @running[page.site] = page.url }

// Returns the URL that was being captured, or none if there wasn't one.
pub fn Ledger.end(edit self, site: Site, now: Moment) -> Text? {
  url = try @running.swap_remove(site)
  @last_ends[site] = now
  @recent_ends.retain(end => now - end < day)
  @recent_ends.push(now)
  url
}
