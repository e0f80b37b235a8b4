// Reserves the budget that closing sites will need in the next 24 hours. Their pauses stop them
// from taking it first, so priority alone would leave them none.
//
// This reckons that captures succeed, take no time, and come as fast as their site's pause allows.
import ./address { Site }
import ./cadence
import ./closing { Calls }
import ./ledger { day }
import ./outlook { Outlook }
import ./page { Page }

// Which pages the budget is reserved for, since a capture of any other would put off one of theirs.
pub type Reserve = nobody | closing_sites | last_day_tries

// `calls` is none unless the page's site is closing.
pub fn Reserve.holds_back(self, page: Page, calls: Calls?, now: Moment) -> Bool {
  match self {
    :nobody => false
    :closing_sites => calls is none
    :last_day_tries => calls is not some(own) or not awaits_last_day_try(page, own, now)
  }
}

// It's the site's last day, and the page hasn't been tried since that began.
fn awaits_last_day_try(page: Page, calls: Calls, now: Moment) -> Bool {
  calls.is_last_day(now)
    and (page.latest_attempt() is not some(tried) or not calls.is_last_day(tried))
}

// The pages of closing sites that are due, and aren't waiting to be tried again after a failure.
pub type Backlog { pub readonly size: Size, needs: Map<Site, Need> }
  claim @needs.values().sum(need => need.captures) <= @size

// How many captures have yet to start for some of those pages, and how many of them are last-day
// tries.
data Need { captures: Size = 0, last_day_tries: Size = 0 } where last_day_tries <= captures

pub type Kind = captures | last_day_tries

fn Need.count(self, kind: Kind) -> Size {
  if kind is :captures { @captures } else { @last_day_tries }
}

pub fn Backlog.new(outlook: Outlook) -> Backlog {
  claim result.size <= outlook.state.pages.count((_, page) => outlook.state.closings.has(page.site))
  claim every site: Site, kind: Kind {
    (result.needs.get(site)?.count(kind) else 0) == outlook.state.pages.count(
      (url, page) => page.site == site and has_need(outlook, kind, url, page)
    )
  }

  var size = 0, needs = Map<Site, Need>()
  for url, page in outlook.state.pages {
    invariant size >= 0
    invariant size + _rest.entry_list().count(left => outlook.state.closings.has(left.value.site))
      <= outlook.state.pages.count((_, other) => outlook.state.closings.has(other.site))
    invariant needs.values().sum(need => need.captures) <= size
    invariant every site: Site, kind: Kind {
      (needs.get(site)?.count(kind) else 0) + _rest.entry_list()
          .count(left => left.value.site == site and has_need(outlook, kind, left.key, left.value))
        == outlook.state.pages.count(
          (name, other) => other.site == site and has_need(outlook, kind, name, other)
        )
    }

    own = need_of(outlook, url, page) else continue
    size += 1
    edit total = needs.get_or_insert(page.site, Need {})
    total = Need {
      captures: total.captures + own.captures,
      last_day_tries: total.last_day_tries + own.last_day_tries,
    }
  }

  Backlog { size, needs }
}

// Returns none if the page isn't in the backlog.
fn need_of(outlook: Outlook, url: Str, page: Page) -> Need? {
  claim every kind: Kind {
    (result?.count(kind) else 0) == Int(has_need(outlook, kind, url, page))
  }

  calls = try outlook.calls(page.site)
  if cadence.timing(page, outlook.policy.bounds, calls, outlook.now) is not :wanted { return none }
  if outlook.state.ledger.running.get(page.site) == url {
    return Need { captures: Int(page.ask is not none) }
  }

  Need { captures: 1, last_day_tries: Int(awaits_last_day_try(page, calls, outlook.now)) }
}

pub fn Reserve.new(backlog: Backlog, outlook: Outlook) -> Reserve {
  claim result.is_called_for(backlog, outlook)
  claim if outlook.state.ledger.spent(outlook.now) + backlog.size < outlook.policy.budget {
    result is :nobody
  }

  (record, budget) = (outlook.state.ledger, outlook.policy.budget)
  if record.spent(outlook.now) + backlog.size < budget { return :nobody }
  if not record.can_spare(budget, backlog.starts(outlook, :last_day_tries)) {
    return :last_day_tries
  }

  if record.can_spare(budget, backlog.starts(outlook, :captures)) {
    :nobody
  } else {
    :closing_sites
  }
}

// When the backlog's captures of that kind could start, in the next 24 hours.
fn Backlog.starts(self, outlook: Outlook, kind: Kind) -> List<Moment> {
  claim every start in result { 0s <= start - outlook.now < 24h }
  claim every time: Moment {
    if time - outlook.now < 24h {
      result.count(start => start <= time) == @needed_by(outlook, time, kind)
    }
  }

  var times = List<Moment>()
  for site, need in @needs { times.append(site_starts(outlook, site, need.count(kind))) }
  times
}

fn site_starts(outlook: Outlook, site: Site, count: Size) -> List<Moment> {
  require outlook.pause(site) >= 0s
  claim every start in result { 0s <= start - outlook.now < 24h }
  claim every time: Moment {
    if time - outlook.now < 24h {
      result.count(start => start <= time) == could_start_by(outlook, time, site, count)
    }
  }

  pause = outlook.pause(site)
  is_busy = outlook.state.ledger.running.has(site)
  first = if is_busy {
    pause
  } else {
    max(outlook.state.ledger.pause_left(site, pause, outlook.now), 0s)
  }

  times = List.filled_by(count, earlier => outlook.now + (first + pause * earlier))
  times.filter(time => time - outlook.now < day)
}

// The rest of this file is only for the claims.
pub spec fn Reserve.is_called_for(self, backlog: Backlog, outlook: Outlook) -> Bool {
  (self is :last_day_tries) == not backlog.leaves_spare(outlook, :last_day_tries)
    and (self is :nobody)
      == (backlog.leaves_spare(outlook, :last_day_tries)
        and backlog.leaves_spare(outlook, :captures))
}

// At every moment of the next 24 hours, the budget would have room for one capture now, beside all
// of that kind that could have started by then.
pub spec fn Backlog.leaves_spare(self, outlook: Outlook, kind: Kind) -> Bool {
  every time: Moment {
    needed = @needed_by(outlook, time, kind)
    if 0s <= time - outlook.now < 24h and needed > 0 {
      outlook.state.ledger.spent(time) + needed < outlook.policy.budget
    }
  }
}

spec fn Backlog.needed_by(self, outlook: Outlook, time: Moment, kind: Kind) -> Int {
  @needs.entry_list().sum(site => could_start_by(outlook, time, site.key, site.value.count(kind)))
}

// How many of that many captures the site's pause would allow by that time.
spec fn could_start_by(outlook: Outlook, time: Moment, site: Site, count: Int) -> Int {
  pause = outlook.state.pauses.get(site) else outlook.policy.pause
  last_end = if outlook.state.ledger.running.has(site) {
    outlook.now
  } else {
    outlook.state.ledger.last_ends.get(site)
  }

  first = if last_end is some(end) { max(pause - (outlook.now - end), 0s) } else { 0s }
  range_list(0, count).count(earlier => outlook.now + (first + pause * earlier) <= time)
}

// The capture that's running is taken to succeed, so only a new request needs another.
spec fn has_need(outlook: Outlook, kind: Kind, url: Str, page: Page) -> Bool {
  is_running = outlook.state.ledger.running.get(page.site) == url
  outlook.state.closings.get(page.site)?.calls(outlook.ahead_of_date) is some(calls)
    and cadence.due(page, outlook.policy.bounds, calls) <= outlook.now
    and (cadence.retry_at(page, outlook.policy.bounds, calls) else outlook.now) <= outlook.now
    and match kind {
      :captures => not is_running or page.ask is not none
      :last_day_tries => not is_running and awaits_last_day_try(page, calls, outlook.now)
    }
}
