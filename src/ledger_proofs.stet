// What the state's ledger guarantees over any history, whatever volunteers change, for a caller
// that asks it before each start. These functions note the history in plain lists of their own. The
// daemon doesn't call them.
import ./address { Address, Site }
import ./page { Outcome }
import ./state { Change, State }

// `usual_pause` comes with each start, since a restart may change `--pause`.
pub type Step =
  | try_to_start(Address, usual_pause: Duration)
  | end(Site, Outcome)
  | request(Change)
  | wait(until: Moment)

fn is_requested(change: Change) -> Bool { change is not :start(_) | :end(_, _) }

// This is what the daemon is proved to ask before each start.
fn may_start(state: State, site: Site, usual_pause: Duration, budget: Int, now: Moment) -> Bool {
  state.ledger.allows(site, state.pauses.get(site) else usual_pause, budget, now)
}

// Returns the time of every start.
pub fn all_starts(steps: [Step], budget: Size, first: Moment) -> List<Moment> {
  // No 24 hours have more starts than the budget.
  claim every last: Moment {
    result.count(start => start <= last and last - start < 24h) <= budget
  }

  var book = State.new(), now = first, starts = List<Moment>()
  for step in steps {
    invariant every start in starts { start <= now }
    invariant every last: Moment {
      starts.count(start => start <= last and last - start < 24h) <= budget
    }

    // The ledger never forgets a start that could still matter.
    invariant every later: Moment {
      if later >= now {
        starts.count(start => later - start < 24h)
          <= book.ledger.running.size + book.ledger.recent_ends.count(end => later - end < 24h)
      }
    }

    match step {
      :try_to_start(page, usual_pause) => if may_start(book, page.site, usual_pause, budget, now) {
        book.apply(:start(page), now)
        starts.push(now)
      }
      :end(site, outcome) => if book.ledger.running.has(site) {
        book.apply(:end(site, outcome), now)
      }
      :request(change) => if is_requested(change) { book.apply(change, now) }
      :wait(until) => now = max(now, until)
    }
  }

  starts
}

// `pause` is the one that a volunteer last gave the site, or else the usual one.
pub data Start { at: Moment, pause: Duration }
pub data Visits { starts: List<Start> = [], ends: List<Moment> = [] }

// Returns the starts and ends of one site's captures, whatever the other sites do.
pub fn visits_to(site: Site, steps: [Step], budget: Size, first: Moment) -> Visits {
  // Each capture starts after the one before it has ended, by at least the pause.
  claim result.ends.size <= result.starts.size <= result.ends.size + 1
  claim every i in 1..result.starts.size {
    result.starts[i].at - result.ends[i - 1] >= result.starts[i].pause
  }

  var book = State.new(), now = first, starts = List<Start>(), ends = List<Moment>()
  var own_pause: Duration? = none
  for step in steps {
    invariant starts.size == ends.size + Int(book.ledger.running.has(site))
    invariant book.ledger.last_ends.get(site) == ends.last()
    invariant book.pauses.get(site) == own_pause

    // Those three are why each new start keeps this.
    invariant every i in 1..starts.size { starts[i].at - ends[i - 1] >= starts[i].pause }

    match step {
      :try_to_start(page, usual_pause) => if may_start(book, page.site, usual_pause, budget, now) {
        book.apply(:start(page), now)
        if page.site == site {
          starts.push(Start { at: now, pause: own_pause else usual_pause })
        }
      }
      :end(ended, outcome) => if book.ledger.running.has(ended) {
        book.apply(:end(ended, outcome), now)
        if ended == site { ends.push(now) }
      }
      :request(change) => if is_requested(change) {
        book.apply(change, now)
        if change is :set_pause(named, pause) and named == site { own_pause = pause }
      }
      :wait(until) => now = max(now, until)
    }
  }

  Visits { starts, ends }
}
