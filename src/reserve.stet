// Keeps back the budget that closing sites will need in the next 24 hours. Their pauses stop them
// from taking it first, so priority alone would leave them none.
//
// This reckons that captures succeed, take no time, and come as fast as their site's pause allows.
import ./address { Site }
import ./cadence
import ./closing { Calls }
import ./ledger { day }
import ./page { Page }
import ./schedule { Policy }
import ./state { State }

// Which pages the budget is kept for, since a capture of any other would put off one of theirs.
pub type Reserve = nobody | closing_sites | last_tries

// `calls` is none unless the page's site is closing.
pub fn Reserve.holds_back(self, page: Page, calls: Calls?, now: Moment) -> Bool {
  match self {
    :nobody => false
    :closing_sites => calls is none
    :last_tries => calls is not some(closing) or not awaits_last_try(page, closing, now)
  }
}

// It's the site's last day, and the page hasn't been tried since that began.
fn awaits_last_try(page: Page, calls: Calls, now: Moment) -> Bool {
  calls.is_last_day(now) and (page.last_try() is not some(tried) or not calls.is_last_day(tried))
}

// What the reckoning goes by.
pub data Outlook { state: read State, policy: Policy, now: Moment, ahead_of_date: Duration }

// The pages of closing sites that are due, and aren't waiting to be tried again after a failure.
pub type Backlog { pub readonly size: Size, needs: Map<Site, Need> }
  claim @needs.values().sum(need => need.captures) <= @size

// How many captures have yet to start for some of those pages, and how many of them are last tries.
data Need { captures: Size = 0, last_tries: Size = 0 } where last_tries <= captures

pub type Kind = captures | last_tries

fn Need.count(self, kind: Kind) -> Size {
  if kind is :captures { @captures } else { @last_tries }
}

pub fn Outlook.backlog(self) -> Backlog {
  claim result.size <= @state.pages.count((_, page) => @state.closings.has(page.site))
  claim every site: Site, kind: Kind {
    (result.needs.get(site)?.count(kind) else 0)
      == @state.pages.count((url, page) => page.site == site and @needs(kind, url, page))
  }

  var size = 0, needs = Map<Site, Need>()
  for url, page in @state.pages {
    invariant size >= 0
    invariant size + _rest.entry_list().count(left => @state.closings.has(left.value.site))
      <= @state.pages.count((_, other) => @state.closings.has(other.site))
    invariant needs.values().sum(need => need.captures) <= size
    invariant every site: Site, kind: Kind {
      (needs.get(site)?.count(kind) else 0) + _rest.entry_list()
          .count(left => left.value.site == site and @needs(kind, left.key, left.value))
        == @state.pages.count((name, other) => other.site == site and @needs(kind, name, other))
    }

    own = @need_of(url, page) else continue
    size += 1
    edit total = needs.get_or_insert(page.site, Need {})
    total = Need {
      captures: total.captures + own.captures,
      last_tries: total.last_tries + own.last_tries,
    }
  }

  Backlog { size, needs }
}

// Returns none if the page isn't in the backlog.
fn Outlook.need_of(self, url: Str, page: Page) -> Need? {
  claim every kind: Kind { (result?.count(kind) else 0) == Int(@needs(kind, url, page)) }

  calls = try @state.closings.get(page.site)?.calls(@ahead_of_date)
  if cadence.due(page, @policy.bounds, calls) > @now { return none }
  if cadence.retry_at(page, @policy.bounds, calls) is some(retry) and retry > @now { return none }
  if @state.ledger.running.get(page.site) == url {
    return Need { captures: Int(page.ask is not none) }
  }

  Need { captures: 1, last_tries: Int(awaits_last_try(page, calls, @now)) }
}

pub fn Outlook.reserve(self, backlog: Backlog) -> Reserve {
  claim @calls_for(result, backlog)
  claim if @state.ledger.spent(@now) + backlog.size < @policy.budget { result is :nobody }

  (record, budget) = (@state.ledger, @policy.budget)
  if record.spent(@now) + backlog.size < budget { return :nobody }
  if not record.can_spare(budget, @starts(backlog, :last_tries)) { return :last_tries }
  if record.can_spare(budget, @starts(backlog, :captures)) { :nobody } else { :closing_sites }
}

// When the backlog's captures of that kind could start, in the next 24 hours.
fn Outlook.starts(self, backlog: Backlog, kind: Kind) -> List<Moment> {
  claim every start in result { 0s <= start - @now < 24h }
  claim every time: Moment {
    if time - @now < 24h {
      result.count(start => start <= time) == @needed_by(time, backlog, kind)
    }
  }

  var times = List<Moment>()
  for site, need in backlog.needs { times.append(@site_starts(site, need.count(kind))) }
  times
}

fn Outlook.site_starts(self, site: Site, count: Size) -> List<Moment> {
  require (@state.pauses.get(site) else @policy.pause) >= 0s
  claim every start in result { 0s <= start - @now < 24h }
  claim every time: Moment {
    if time - @now < 24h {
      result.count(start => start <= time) == @could_start_by(time, site, count)
    }
  }

  pause = @state.pauses.get(site) else @policy.pause
  is_busy = @state.ledger.running.has(site)
  first = if is_busy { pause } else { max(@state.ledger.pause_left(site, pause, @now), 0s) }
  times = List.filled_by(count, earlier => @now + (first + pause * earlier))
  times.filter(time => time - @now < day)
}

// The rest of this file is only for the claims.
pub spec fn Outlook.calls_for(self, reserve: Reserve, backlog: Backlog) -> Bool {
  (reserve is :last_tries) == not @has_spare(backlog, :last_tries)
    and (reserve is :nobody)
      == (@has_spare(backlog, :last_tries) and @has_spare(backlog, :captures))
}

// At every moment of the next 24 hours, the budget would have room for one capture now, beside all
// of that kind that could have started by then.
pub spec fn Outlook.has_spare(self, backlog: Backlog, kind: Kind) -> Bool {
  every time: Moment {
    needed = @needed_by(time, backlog, kind)
    if 0s <= time - @now < 24h and needed > 0 {
      @state.ledger.spent(time) + needed < @policy.budget
    }
  }
}

spec fn Outlook.needed_by(self, time: Moment, backlog: Backlog, kind: Kind) -> Int {
  backlog.needs.entry_list().sum(site => @could_start_by(time, site.key, site.value.count(kind)))
}

// How many of that many captures the site's pause would allow by that time.
spec fn Outlook.could_start_by(self, time: Moment, site: Site, count: Int) -> Int {
  pause = @state.pauses.get(site) else @policy.pause
  last_end = if @state.ledger.running.has(site) { @now } else { @state.ledger.last_ends.get(site) }
  first = if last_end is some(end) { max(pause - (@now - end), 0s) } else { 0s }
  range_list(0, count).count(earlier => @now + (first + pause * earlier) <= time)
}

// The capture that's running is taken to succeed, so only a new request needs another.
spec fn Outlook.needs(self, kind: Kind, url: Str, page: Page) -> Bool {
  is_running = @state.ledger.running.get(page.site) == url
  @state.closings.get(page.site)?.calls(@ahead_of_date) is some(calls)
    and cadence.due(page, @policy.bounds, calls) <= @now
    and (cadence.retry_at(page, @policy.bounds, calls) else @now) <= @now
    and match kind {
      :captures => not is_running or page.ask is not none
      :last_tries => not is_running and awaits_last_try(page, calls, @now)
    }
}
