// Chooses the next page to capture, and says what the others are waiting for.
import ./address { Address, Site }
import ./cadence
import ./ledger
import ./outlook { Outlook, Policy }
import ./page { Page }
import ./rank { Rank }
import ./reserve { Backlog, Reserve }
import ./state { State }

// Why a page can't be captured now. A duration says how much longer that will be so.
pub type Obstacle =
  | on_hold(reason: Text)
  | being_captured
  | not_due(Duration)
  | retry_delay(Duration)
  | budget_spent(Duration)
  | budget_reserved
  | site_busy
  | site_paused(Duration)
  | pacing(Duration)
  | no_free_job

pub type Decision = capture(Address) | wait(Duration)

// An outlook, and the obstacles that all its pages share.
pub type Schedule {
  pub readonly outlook: Outlook,
  // Why the daemon can neither start nor finish any capture, if it can't.
  pub readonly hold: Text?,
  // These are worked out once, since they take a pass over the ledger.
  budget_wait: Duration,
  pacing_wait: Duration,
  reserve: Reserve,
}
  claim (@budget_wait > 0s) == (@outlook.state.ledger.spent(@outlook.now) >= @outlook.policy.budget)
  claim if has_ample_budget(@outlook) { @pacing_wait <= 0s and @reserve is :nobody }
  claim @reserve.is_called_for(Backlog.new(@outlook), @outlook)

// Under half of the budget is in use, and the rest would more than cover the closing sites' pages.
spec fn has_ample_budget(outlook: Outlook) -> Bool {
  state = outlook.state
  budget = outlook.policy.budget
  spent = state.ledger.spent(outlook.now)
  2 * spent < budget
    and spent + state.pages.count((_, page) => state.closings.has(page.site)) < budget
}

pub fn Schedule.new(
  state: State,
  policy: Policy,
  now: Moment,
  date: Moment,
  take hold: Text? = none,
) -> Schedule {
  claim identical(result.outlook.state, state)
    and result.outlook.policy == policy
    and result.outlook.now == now
  claim result.hold == old hold and result.outlook.ahead_of_date == now - date

  outlook = Outlook.new(state, policy, now, date)
  backlog = Backlog.new(outlook)
  Schedule {
    outlook,
    hold,
    budget_wait: state.ledger.time_until_room(policy.budget, now),
    pacing_wait: pacing_wait(outlook, backlog.size),
    reserve: Reserve.new(backlog, outlook),
  }
}

// Half of the budget may be spent at any speed, and the rest only at an even pace. Otherwise a
// backlog would spend it all in one burst each day, and busy pages would be seen only then. A burst
// also stops short of what the closing sites' backlog would take.
fn pacing_wait(outlook: Outlook, backlog: Size) -> Duration {
  (budget, now) = (outlook.policy.budget, outlook.now)
  last_start = outlook.state.last_start else return 0s
  spent = outlook.state.ledger.spent(now)
  if budget - spent > max(spent, backlog) { 0s } else { ledger.day / budget - (now - last_start) }
}

pub fn Schedule.obstacle(self, url: Str, page: Page) -> Obstacle? {
  claim if result is none { @has_room(page.site) and @is_wanted(page) }

  // A page never takes budget that's reserved for others, even if it's asked for, and is only said
  // to be held back if it would.
  claim if result is none { not @would_take_reserve(page) }
  claim if result is some(:budget_reserved) { @would_take_reserve(page) }

  // Nothing else holds up a closing site, or any site while the budget is ample.
  claim if @has_room(page.site)
      and @is_wanted(page)
      and ((@outlook.state.closings.has(page.site) and not @would_take_reserve(page))
        or has_ample_budget(@outlook)) {
    result is none
  }

  // Once its time has come, a page that's asked for waits for nothing but the disk, the ledger, a
  // job and budget that isn't reserved for others.
  claim if page.ask is some(ask) and (page.owed_since else ask.at) <= @outlook.now {
    (result is none) == (@has_room(page.site) and not @would_take_reserve(page))
  }

  // However often a page has failed, its site's last day isn't spent waiting to try it again.
  claim if page.failures is some(latest) and @is_last_day(page.site, latest.at) {
    limit = latest.at + @outlook.policy.bounds.shortest * 4
    (if result is some(:retry_delay(wait)) { @outlook.now + wait <= limit })
      and if limit <= @outlook.now and @outlook.due(page) <= @outlook.now { @is_wanted(page) }
  }

  Outlook { state, policy, now, .. } = @outlook
  calls = @outlook.calls(page.site)
  timing = cadence.timing(page, policy.bounds, calls, now)
  if @hold is some(reason) and timing is not :not_due(_) { return :on_hold(reason) }

  running = state.ledger.running.get(page.site)
  if running == url { return :being_captured }
  match timing {
    :not_due(time) => return :not_due(time)
    :retry_delay(time) => return :retry_delay(time)
    :wanted => {}
  }

  if @budget_wait > 0s { return :budget_spent(@budget_wait) }
  if @reserve.holds_back(page, calls, now) { return :budget_reserved }
  if running is not none { return :site_busy }
  pause_left = state.ledger.pause_left(page.site, @outlook.pause(page.site), now)
  if pause_left > 0s { return :site_paused(pause_left) }
  if @pacing_wait > 0s and page.ask is none and calls is none { return :pacing(@pacing_wait) }
  if state.ledger.running.size >= policy.jobs { return :no_free_job }
  none
}

// The disk, the ledger and --jobs all allow a capture of this site.
spec fn Schedule.has_room(self, site: Site) -> Bool {
  @hold is none
    and @outlook.state.ledger.allows(
      site,
      @outlook.pause(site),
      @outlook.policy.budget,
      @outlook.now,
    )
    and @outlook.state.ledger.running.size < @outlook.policy.jobs
}

// The page is due, and isn't waiting to be tried again after a failure.
spec fn Schedule.is_wanted(self, page: Page) -> Bool {
  retry = cadence.retry_at(page, @outlook.policy.bounds, @outlook.calls(page.site))
  @outlook.due(page) <= @outlook.now and (retry else @outlook.now) <= @outlook.now
}

// A capture of the page would leave too little budget for the last day's tries when it isn't one,
// or for closing sites when its own is staying.
spec fn Schedule.would_take_reserve(self, page: Page) -> Bool {
  is_last_day_try = @outlook.calls(page.site) is some(calls)
    and calls.is_last_day(@outlook.now)
    and (page.latest_attempt() is not some(tried) or not calls.is_last_day(tried))
  (not is_last_day_try and not Backlog.new(@outlook).leaves_spare(@outlook, :last_day_tries))
    or (not @outlook.state.closings.has(page.site)
      and not Backlog.new(@outlook).leaves_spare(@outlook, :captures))
}

// At this time, the site's closing date hadn't begun, and was at most 24 hours away.
spec fn Schedule.is_last_day(self, site: Site, time: Moment) -> Bool {
  @outlook.state.closings.get(site)?.date is some(date)
    and 0s < date.start_of_day() - time + @outlook.ahead_of_date <= 24h
}

fn Obstacle.time_left(self) -> Duration {
  match self {
    :not_due(time)
      | :retry_delay(time)
      | :budget_spent(time)
      | :site_paused(time)
      | :pacing(time) => time
    :being_captured | :site_busy | :no_free_job => forever  // These last until a capture ends.
    :on_hold(_) => forever
    // Time alone can end this, as when a last day is over, so it's tried again.
    :budget_reserved => 1m
  }
}

// Returns the best page that can be captured now, or else how long it's safe to wait if no capture
// ends and no request comes.
pub fn Schedule.decide(self) -> Decision {
  // It only waits if every page has an obstacle, and only picks a page that has none.
  claim (result is :wait(_))
    == every url, page in @outlook.state.pages { @obstacle(url, page) is not none }
  claim if result is :capture(target) {
    @outlook.state.pages.get(target.url) is some(page)
      and page.site == target.site
      and @obstacle(target.url, page) is none
  }

  // A closing site's page that's ready is never passed over for a site that's staying.
  claim if result is :capture(target) and not @outlook.state.closings.has(target.site) {
    every url, page in @outlook.state.pages {
      if @outlook.state.closings.has(page.site) { @obstacle(url, page) is not none }
    }
  }

  // Nor is a page that's asked for, except for a closing site or an earlier request.
  claim if result is :capture(target) {
    every url, page in @outlook.state.pages {
      if @obstacle(url, page) is none { @may_go_before(@outlook.state.pages[target.url], page) }
    }
  }

  var best: (Str, read Page)? = none, wait = forever
  for url, page in @outlook.state.pages {
    invariant if best is some((chosen, leader)) {
      @outlook.state.pages.get(chosen) == leader and @obstacle(chosen, leader) is none
    }

    invariant every done, other in @outlook.state.pages {
      if not _rest.has(done) and @obstacle(done, other) is none {
        best is some((_, leader)) and @may_go_before(leader, other)
      }
    }

    if @obstacle(url, page) is some(obstacle) {
      wait = min(wait, obstacle.time_left())
    } else if best is not some((_, rival)) or Rank.of(page, @outlook) < Rank.of(rival, @outlook) {
      best = (url, page)
    }
  }

  if best is some((url, page)) { :capture(Address { url, site: page.site }) } else { :wait(wait) }
}

// Closing sites lead. On each side of that line, so do the pages that are asked for, in turn.
spec fn Schedule.may_go_before(self, page: Page, other: Page) -> Bool {
  is_closing = @outlook.state.closings.has(page.site)
  if is_closing != @outlook.state.closings.has(other.site) {
    is_closing
  } else {
    other.ask is not some(later) or (page.ask is some(ask) and ask.turn <= later.turn)
  }
}
