// What the ledger guarantees over any history, for a caller that asks it before each start. These
// functions note the history in plain lists of their own. The daemon doesn't call them.
import ./address { Address, Site }
import ./ledger { Ledger }

pub type Step = try_to_start(Address, pause: Duration) | end(Site) | wait(until: Moment)

// Returns the time of every start.
pub fn all_starts(steps: [Step], budget: Size, first: Moment) -> List<Moment> {
  // No 24 hours have more starts than the budget.
  claim every last: Moment {
    result.count(start => start <= last and last - start < 24h) <= budget
  }

  var book = Ledger.new(), now = first, starts = List<Moment>()
  for step in steps {
    invariant every start in starts { start <= now }
    invariant every last: Moment {
      starts.count(start => start <= last and last - start < 24h) <= budget
    }

    // The ledger never forgets a start that could still matter.
    invariant every later: Moment {
      if later >= now {
        starts.count(start => later - start < 24h)
          <= book.running.size + book.recent_ends.count(end => later - end < 24h)
      }
    }

    match step {
      :try_to_start(page, pause) => if book.allows(page.site, pause, budget, now) {
        book.start(page)
        starts.push(now)
      }
      :end(site) => _ = book.end(site, now)
      :wait(until) => now = max(now, until)
    }
  }

  starts
}

pub data Start { at: Moment, pause: Duration }
pub data Visits { starts: List<Start> = [], ends: List<Moment> = [] }

// Returns the starts and ends of one site's captures, whatever the other sites do.
pub fn visits_to(site: Site, steps: [Step], budget: Size, first: Moment) -> Visits {
  // Each capture starts after the one before it has ended, by at least the pause.
  claim result.ends.size <= result.starts.size <= result.ends.size + 1
  claim every i in 1..result.starts.size {
    result.starts[i].at - result.ends[i - 1] >= result.starts[i].pause
  }

  var book = Ledger.new(), now = first, starts = List<Start>(), ends = List<Moment>()
  for step in steps {
    invariant starts.size == ends.size + Int(book.running.has(site))
    invariant book.last_ends.get(site) == ends.last()
    invariant every i in 1..starts.size { starts[i].at - ends[i - 1] >= starts[i].pause }

    match step {
      :try_to_start(page, pause) => if book.allows(page.site, pause, budget, now) {
        book.start(page)
        if page.site == site { starts.push(Start { at: now, pause }) }
      }
      :end(ended) => {
        _ = book.end(ended, now)
        if ended == site and ends.size < starts.size { ends.push(now) }
      }
      :wait(until) => now = max(now, until)
    }
  }

  Visits { starts, ends }
}
