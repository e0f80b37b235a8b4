// Keeps back the budget that closing sites will need in the next 24 hours. Their pauses stop them
// from taking it first, so priority alone would leave them none.
//
// This reckons that captures succeed, take no time, and come as fast as their site's pause allows.
import ./address { Site }
import ./cadence { Bounds }
import ./closing { Calls }
import ./ledger { day }
import ./page { Page }
import ./state { State }

// Which pages the budget is kept for, since a capture of any other would put off one of theirs.
pub type Reserve = nobody | closing_sites | last_tries

// `calls` is none unless the page's site is closing.
pub fn Reserve.holds_back(self, page: Page, calls: Calls?, now: Moment) -> Bool {
  match self {
    :nobody => false
    :closing_sites => calls is none
    :last_tries => calls is not some(closing) or not awaits_last_try(page, closing, now)
  }
}

// It's the site's last day, and the page hasn't been tried since that began.
fn awaits_last_try(page: Page, calls: Calls, now: Moment) -> Bool {
  calls.is_last_day(now) and (page.last_try() is not some(tried) or not calls.is_last_day(tried))
}

// The pages of closing sites that are due, and aren't waiting to be tried again after a failure.
pub type Backlog { pub readonly size: Size = 0, needs: Map<Site, Need> = Map() }

// How many captures a site has yet to start for those pages, and how many of them are last tries.
data Need { captures: Size = 0, last_tries: Size = 0 }

pub fn Backlog.new(state: State, bounds: Bounds, now: Moment, ahead_of_date: Duration) -> Backlog {
  claim result.size <= state.pages.count((_, page) => state.closings.has(page.site))

  var backlog = Backlog {}
  for url, page in state.pages {
    calls = state.closings.get(page.site)?.calls(ahead_of_date) else continue
    if cadence.due(page, bounds, calls) > now { continue }
    if cadence.retry_at(page, bounds, calls) is some(retry) and retry > now { continue }
    backlog.size += 1
    is_running = state.ledger.running.get(page.site) == url
    edit need = backlog.needs.get_or_insert(page.site, Need {})
    if not is_running or page.ask is not none { need.captures += 1 }
    if not is_running and awaits_last_try(page, calls, now) { need.last_tries += 1 }
  }

  backlog
}

// `pause` is for the sites that don't have their own.
pub fn Backlog.reserve(self, state: State, budget: Int, pause: Duration, now: Moment) -> Reserve {
  if state.ledger.spent(now) + @size < budget { return :nobody }
  if not state.ledger.can_spare(budget, @starts(state, pause, now, need => need.last_tries)) {
    :last_tries
  } else if not state.ledger.can_spare(budget, @starts(state, pause, now, need => need.captures)) {
    :closing_sites
  } else {
    :nobody
  }
}

// When those of each site's captures could start, up to 24 hours from now.
fn Backlog.starts(
  self,
  state: State,
  usual_pause: Duration,
  now: Moment,
  count: fn(Need) -> Size,
) -> List<Moment> {
  var times = List<Moment>()
  for site, need in @needs {
    pause = state.pauses.get(site) else usual_pause
    first = if state.ledger.running.has(site) {
      pause
    } else {
      max(state.ledger.pause_left(site, pause, now), 0s)
    }

    for earlier in 0..count(need) {
      wait = first + pause * earlier
      if wait >= day { break }
      times.push(now + wait)
    }
  }

  times
}
