// Chooses the next page to capture, and says what the others are waiting for.
import ./address { Address, Site }
import ./cadence { Bounds }
import ./closing { Calls }
import ./ledger
import ./page { Page }
import ./reserve { Outlook, Reserve }
import ./state { State }

pub type Count = Int where it >= 1

// The operator's settings.
pub data Policy { budget: Count, jobs: Count, pause: Duration, bounds: Bounds }

// Why a page can't be captured now. A duration says how much longer that will be so.
pub type Obstacle =
  | on_hold(reason: Text)
  | being_captured
  | not_due(Duration)
  | retry_delay(Duration)
  | budget_spent(Duration)
  | budget_kept
  | site_busy
  | site_paused(Duration)
  | pacing(Duration)
  | no_free_job

pub type Decision = capture(Address) | wait(Duration)

// The state as it looks at one moment.
pub type Schedule {
  pub readonly state: read State,
  pub readonly policy: Policy,
  pub readonly now: Moment,
  // Why the daemon can neither start nor finish any capture, if it can't.
  pub readonly hold: Text?,
  ahead_of_date: Duration,
  // These are the same for every page, and take a pass over the ledger to find.
  budget_wait: Duration,
  pacing_wait: Duration,
  reserve: Reserve,
}
  claim (@budget_wait > 0s) == (@state.ledger.spent(@now) >= @policy.budget)
  claim if has_ample_budget(@state, @policy.budget, @now) {
    @pacing_wait <= 0s and @reserve is :nobody
  }
  claim is_right(@reserve, Outlook {
    state: @state,
    policy: @policy,
    now: @now,
    ahead_of_date: @ahead_of_date,
  })

spec fn is_right(reserve: Reserve, outlook: Outlook) -> Bool {
  outlook.calls_for(reserve, outlook.backlog())
}

// Under half of the budget is in use, and the rest would more than cover the closing sites' pages.
spec fn has_ample_budget(state: State, budget: Count, now: Moment) -> Bool {
  spent = state.ledger.spent(now)
  2 * spent < budget
    and spent + state.pages.count((_, page) => state.closings.has(page.site)) < budget
}

// `now` is the daemon's own time, and `date` is what the system's clock says.
pub fn Schedule.new(
  state: State,
  policy: Policy,
  now: Moment,
  date: Moment,
  take hold: Text? = none,
) -> Schedule {
  claim identical(result.state, state) and result.policy == policy and result.now == now
  claim result.hold == old hold and result.ahead_of_date == now - date

  ahead_of_date = now - date
  outlook = Outlook { state, policy, now, ahead_of_date }
  backlog = outlook.backlog()
  budget_wait = state.ledger.time_until_room(policy.budget, now)
  Schedule {
    state,
    policy,
    now,
    hold,
    ahead_of_date,
    budget_wait,
    pacing_wait: pacing_wait(state, policy.budget, backlog.size, now),
    reserve: outlook.reserve(backlog),
  }
}

// Half of the budget may be spent at any speed, and the rest only at an even pace. Otherwise a
// backlog would spend it all in one burst each day, and busy pages would be seen only then. A burst
// also stops short of what the closing sites' backlog would take.
fn pacing_wait(state: State, budget: Count, backlog: Size, now: Moment) -> Duration {
  last_start = state.last_start else return 0s
  spent = state.ledger.spent(now)
  if budget - spent > max(spent, backlog) { 0s } else { ledger.day / budget - (now - last_start) }
}

pub fn Schedule.pause(self, site: Site) -> Duration { @state.pauses.get(site) else @policy.pause }

pub fn Schedule.interval(self, page: Page) -> Duration {
  cadence.interval(page, @policy.bounds, @calls(page.site))
}

pub fn Schedule.due(self, page: Page) -> Moment {
  // However quiet a page is, the announcement that its site is closing makes it due.
  claim if @state.closings.get(page.site) is some(closing)
      and page.evidence is some(seen)
      and seen.captured < closing.announced {
    result <= max(closing.announced, seen.captured + @policy.bounds.shortest)
  }

  cadence.due(page, @policy.bounds, @calls(page.site))
}

fn Schedule.calls(self, site: Site) -> Calls? { @state.closings.get(site)?.calls(@ahead_of_date) }

pub fn Schedule.obstacle(self, url: Str, page: Page) -> Obstacle? {
  claim if result is none {
    @hold is none
      and @state.ledger.allows(page.site, @pause(page.site), @policy.budget, @now)
      and @is_wanted(page)
      and @state.ledger.running.size < @policy.jobs
  }

  // A page never takes budget that's kept for others, even if it's asked for, and is only said to
  // be held back if it would.
  claim if result is none { not @is_kept_from(page) }
  claim if result is some(:budget_kept) { @is_kept_from(page) }

  // Nothing else holds up a closing site, or any site while the budget is ample.
  claim if @hold is none
      and @state.ledger.allows(page.site, @pause(page.site), @policy.budget, @now)
      and @is_wanted(page)
      and @state.ledger.running.size < @policy.jobs
      and ((@state.closings.has(page.site) and not @is_kept_from(page))
        or has_ample_budget(@state, @policy.budget, @now)) {
    result is none
  }

  // Once its time has come, a page that's asked for waits for nothing but the disk, the ledger, a
  // job and budget that isn't kept for others.
  claim if page.ask is some(ask) and (page.owed_since else ask.at) <= @now {
    (result is none)
      == (@hold is none
        and @state.ledger.allows(page.site, @pause(page.site), @policy.budget, @now)
        and @state.ledger.running.size < @policy.jobs
        and not @is_kept_from(page))
  }

  // However often a page has failed, its site's last day isn't spent waiting to try it again.
  claim if page.failures is some(latest) and @is_last_day(page.site, latest.at) {
    limit = latest.at + @policy.bounds.shortest * 4
    (if result is some(:retry_delay(wait)) { @now + wait <= limit })
      and if limit <= @now and @due(page) <= @now { @is_wanted(page) }
  }

  due = @due(page)
  if @hold is some(reason) and due <= @now { return :on_hold(reason) }

  running = @state.ledger.running.get(page.site)
  if running == url { return :being_captured }
  if due > @now { return :not_due(due - @now) }
  if cadence.retry_at(page, @policy.bounds, @calls(page.site)) is some(retry) and retry > @now {
    return :retry_delay(retry - @now)
  }

  if @budget_wait > 0s { return :budget_spent(@budget_wait) }
  if @reserve.holds_back(page, @calls(page.site), @now) { return :budget_kept }
  if running is not none { return :site_busy }
  pause_left = @state.ledger.pause_left(page.site, @pause(page.site), @now)
  if pause_left > 0s { return :site_paused(pause_left) }
  if @pacing_wait > 0s and page.ask is none and not @state.closings.has(page.site) {
    return :pacing(@pacing_wait)
  }

  if @state.ledger.running.size >= @policy.jobs { return :no_free_job }
  none
}

// The page is due, and isn't waiting to be tried again after a failure.
spec fn Schedule.is_wanted(self, page: Page) -> Bool {
  retry = cadence.retry_at(page, @policy.bounds, @calls(page.site))
  @due(page) <= @now and (retry else @now) <= @now
}

// A capture of the page would leave too little budget for the last day's tries when it isn't one,
// or for closing sites when its own is staying.
spec fn Schedule.is_kept_from(self, page: Page) -> Bool {
  outlook = Outlook { state: @state, policy: @policy, now: @now, ahead_of_date: @ahead_of_date }
  is_last_try = @calls(page.site) is some(calls)
    and calls.is_last_day(@now)
    and (page.last_try() is not some(tried) or not calls.is_last_day(tried))
  (not is_last_try and not outlook.has_spare(outlook.backlog(), :last_tries))
    or (not @state.closings.has(page.site) and not outlook.has_spare(outlook.backlog(), :captures))
}

// At this time, the site's closing date hadn't begun, and was at most 24 hours away.
spec fn Schedule.is_last_day(self, site: Site, time: Moment) -> Bool {
  @state.closings.get(site)?.date is some(date)
    and 0s < date.start_of_day() - time + @ahead_of_date <= 24h
}

fn Obstacle.time_left(self) -> Duration {
  match self {
    :not_due(time)
      | :retry_delay(time)
      | :budget_spent(time)
      | :site_paused(time)
      | :pacing(time) => time
    :being_captured | :site_busy | :no_free_job => forever  // These last until a capture ends.
    :on_hold(_) => forever
    :budget_kept => 1m  // Time alone can end this, as when a last day is over, so it's tried again.
  }
}

// The lowest rank goes first. Closing sites come before all others, and on each side of that line
// the pages that are asked for lead. Next among the closing sites' pages are those that haven't
// been tried since a call, starting with the site that closes soonest.
fn Schedule.rank(self, page: Page) -> (Int, Int, (Bool, Int)) {
  if page.ask is some(ask) {
    return (if @state.closings.has(page.site) { 0 } else { 3 }, ask.turn, @need(page))
  }

  calls = @calls(page.site) else return (4, 0, @need(page))
  is_called =
    page.last_try() is not some(tried) or (calls.first_after(tried) is some(call) and call <= @now)
  if not is_called { return (2, 0, @need(page)) }
  (1, calls.last_day?.micros() else Int.max_value(), @need(page))
}

// Orders the pages within a rank. Pages that have never been tried lead, oldest first, since
// nothing of them is preserved. The rest go by how many of their own intervals have passed, which
// is the order of their chances of having changed. That counts from the last try, so a page that
// fails goes to the back, and it keeps growing, so a slow page gets its turn in the end.
fn Schedule.need(self, page: Page) -> (Bool, Int) {
  last_try = page.last_try() else return (false, page.added.micros())
  (true, (last_try - @now) / (@interval(page) / 1000))
}

// Returns the best page that can be captured now, or else how long it's safe to wait if no capture
// ends and no request comes.
pub fn Schedule.decide(self) -> Decision {
  // It only waits if every page has an obstacle, and only picks a page that has none.
  claim (result is :wait(_)) == every url, page in @state.pages { @obstacle(url, page) is not none }
  claim if result is :capture(target) {
    @state.pages.get(target.url) is some(page)
      and page.site == target.site
      and @obstacle(target.url, page) is none
  }

  // A closing site's page that's ready is never passed over for a site that's staying.
  claim if result is :capture(target) and not @state.closings.has(target.site) {
    every url, page in @state.pages {
      if @state.closings.has(page.site) { @obstacle(url, page) is not none }
    }
  }

  // Nor is a page that's asked for, except for a closing site or an earlier request.
  claim if result is :capture(target) {
    every url, page in @state.pages {
      if @obstacle(url, page) is none { @may_go_before(@state.pages[target.url], page) }
    }
  }

  var best: (Str, read Page)? = none, wait = forever
  for url, page in @state.pages {
    invariant if best is some((chosen, leader)) {
      @state.pages.get(chosen) == leader and @obstacle(chosen, leader) is none
    }

    invariant every done, other in @state.pages {
      if not _rest.has(done) and @obstacle(done, other) is none {
        best is some((_, leader)) and @may_go_before(leader, other)
      }
    }

    if @obstacle(url, page) is some(obstacle) {
      wait = min(wait, obstacle.time_left())
    } else if best is not some((_, rival)) or @rank(page) < @rank(rival) {
      best = (url, page)
    }
  }

  if best is some((url, page)) { :capture(Address { url, site: page.site }) } else { :wait(wait) }
}

// Closing sites lead. On each side of that line, so do the pages that are asked for, in turn.
spec fn Schedule.may_go_before(self, page: Page, other: Page) -> Bool {
  is_closing = @state.closings.has(page.site)
  if is_closing != @state.closings.has(other.site) {
    is_closing
  } else {
    other.ask is not some(later) or (page.ask is some(ask) and ask.turn <= later.turn)
  }
}

// The URLs of the pages whose time has come, and that haven't been captured since.
pub fn Schedule.overdue(self) -> List<Text> {
  claim every url: Text {
    result.has(url) == (@state.pages.get(url) is some(page) and @due(page) <= @now)
  }

  // However the estimate goes wrong, a page can't be neglected for long without being listed.
  claim every url, page in @state.pages {
    if page.evidence is some(seen) {
      if @now - seen.captured >= @policy.bounds.longest { result.has(url) }
    } else {
      if page.added <= @now { result.has(url) }
    }
  }

  @state.pages.filter_map((url, page) => if @due(page) <= @now { copy url } else { none })
}
