// When one page should be visited, whatever the others need.
import ./page { Page }

// The least and the most time from one capture of a page to the next.
pub data Bounds { shortest: Duration, longest: Duration } where 1s <= shortest <= longest

// The interval that's used until two captures have been compared.
pub const first_guess = 24h

// A page is worth a visit once it has an even chance of having changed.
pub fn ideal_interval(page: Page) -> Duration { page.evidence?.half_life else first_guess }

pub fn interval(page: Page, bounds: Bounds) -> Duration {
  claim bounds.shortest <= result <= bounds.longest

  ideal_interval(page).clamp(bounds.shortest, bounds.longest)
}

// Only a success moves this, so a page that keeps failing stays overdue.
pub fn due(page: Page, bounds: Bounds) -> Moment {
  evidence = page.evidence else return page.added
  evidence.captured + interval(page, bounds)
}

// When a page that has failed may be tried again. The delay doubles with each failure, so that dead
// pages don't use up the budget.
pub fn retry_at(page: Page, bounds: Bounds) -> Moment? {
  failures = try page.failures
  var delay = bounds.shortest
  for _ in 1..failures.count {
    if delay >= bounds.longest { break }
    delay *= 2
  }

  failures.at + min(delay, bounds.longest)
}
