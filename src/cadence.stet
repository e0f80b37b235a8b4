// When one page should be visited, whatever the others need. In each function, `calls` is none
// unless the page's site is closing.
import ./closing { Calls }
import ./estimate
import ./page { Page }

// The least and the most time from one capture of a page to the next.
pub data Bounds { shortest: Duration, longest: Duration } where 1s <= shortest <= longest

// How many times as often a closing site's pages are visited.
pub const closing_speedup = 4

// The longest delay after a failure on a site's last day, as a multiple of the shortest interval.
const last_day_backoff = 4

// A page is worth a visit once it has an even chance of having changed.
pub fn ideal_interval(page: Page) -> Duration { page.evidence?.half_life else estimate.first_guess }

pub fn interval(page: Page, bounds: Bounds, calls: Calls?) -> Duration {
  claim bounds.shortest <= result <= bounds.longest

  usual = ideal_interval(page).clamp(bounds.shortest, bounds.longest)
  if calls is none { usual } else { max(usual / closing_speedup, bounds.shortest) }
}

// A failure doesn't move this, so a page that keeps failing stays overdue.
pub fn due(page: Page, bounds: Bounds, calls: Calls?) -> Moment {
  // Only a request makes it sooner than usual, and then it's the time of the request.
  claim result <= usual_due(page, bounds, calls)
  claim result == usual_due(page, bounds, calls)
    or result == page.owed_since
    or result == page.ask?.at
  claim if page.ask is some(ask) { result <= (page.owed_since else ask.at) }

  usual = usual_due(page, bounds, calls)
  min(usual, page.wanted_since() else usual)
}

// When the page is due if nobody asks for it.
fn usual_due(page: Page, bounds: Bounds, calls: Calls?) -> Moment {
  claim if page.evidence is none { result == page.added }
  claim if page.evidence is some(seen) {
    usual = seen.captured + interval(page, bounds, calls)
    seen.captured + bounds.shortest <= result <= usual and if calls is none { result == usual }
  }

  // A page that was last captured before its site's last day is due again on that day.
  claim if page.evidence is some(seen)
      and calls is some(Calls { announced, last_day: some(last_day) })
      and seen.captured < last_day {
    result <= max(max(last_day, announced), seen.captured + bounds.shortest)
  }

  evidence = page.evidence else return page.added
  next_visit(evidence.captured, interval(page, bounds, calls), bounds, calls)
}

// When a page that has failed may be tried again. The delay doubles with each failure, so that dead
// pages don't use up the budget. It stays short on a site's last day, which is the last chance.
// A page that's asked for has no delay.
pub fn retry_at(page: Page, bounds: Bounds, calls: Calls?) -> Moment? {
  // A page that keeps failing is neither hammered nor given up on.
  claim (result is none) == (page.failures is none or page.ask is not none)
  claim if result is some(retry) and page.failures is some(latest) {
    latest.at + bounds.shortest <= retry <= latest.at + bounds.longest
  }

  if page.ask is not none { return none }
  failures = try page.failures
  var delay = bounds.shortest
  for _ in 1..failures.count {
    if delay >= bounds.longest { break }
    delay *= 2
  }

  if calls is some(own) and own.is_last_day(failures.at) {
    delay = min(delay, bounds.shortest * last_day_backoff)
  }

  next_visit(failures.at, min(delay, bounds.longest), bounds, calls)
}

// Whether a page wants a capture now. A duration says how much longer it won't.
pub type Timing = not_due(Duration) | retry_delay(Duration) | wanted

pub fn timing(page: Page, bounds: Bounds, calls: Calls?, now: Moment) -> Timing {
  due_at = due(page, bounds, calls)
  if due_at > now { return :not_due(due_at - now) }
  if retry_at(page, bounds, calls) is some(retry) and retry > now {
    return :retry_delay(retry - now)
  }

  :wanted
}

// The time that's `delay` after the last visit, or sooner if a closing calls for it.
fn next_visit(last: Moment, delay: Duration, bounds: Bounds, calls: Calls?) -> Moment {
  call = calls?.first_after(last) else return last + delay
  min(last + delay, max(call, last + bounds.shortest))
}
