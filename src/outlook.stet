// The state as it looks at one moment, under the operator's settings. This says what each page and
// site calls for by itself. The schedule weighs them against each other.
import ./address { Site }
import ./cadence { Bounds }
import ./closing { Calls }
import ./page { Page }
import ./state { State }

pub type Count = Int where it >= 1

// The operator's settings.
pub data Policy { budget: Count, jobs: Count, pause: Duration, bounds: Bounds }

pub type Outlook {
  pub readonly state: read State,
  pub readonly policy: Policy,
  pub readonly now: Moment,
  pub readonly ahead_of_date: Duration,
}

// `now` is the daemon's own time, and `date` is what the system's clock says.
pub fn Outlook.new(state: State, policy: Policy, now: Moment, date: Moment) -> Outlook {
  Outlook { state, policy, now, ahead_of_date: now - date }
}

// Returns none unless the site is closing.
pub fn Outlook.calls(self, site: Site) -> Calls? {
  @state.closings.get(site)?.calls(@ahead_of_date)
}

pub fn Outlook.pause(self, site: Site) -> Duration { @state.pauses.get(site) else @policy.pause }

pub fn Outlook.interval(self, page: Page) -> Duration {
  cadence.interval(page, @policy.bounds, @calls(page.site))
}

pub fn Outlook.due(self, page: Page) -> Moment {
  // However quiet a page is, the announcement that its site is closing makes it due.
  claim if @state.closings.get(page.site) is some(closing)
      and page.evidence is some(seen)
      and seen.captured < closing.announced {
    result <= max(closing.announced, seen.captured + @policy.bounds.shortest)
  }

  cadence.due(page, @policy.bounds, @calls(page.site))
}

// The URLs of the pages whose time has come, and that haven't been captured since.
pub fn Outlook.overdue(self) -> List<Text> {
  claim every url: Text {
    result.has(url) == (@state.pages.get(url) is some(page) and @due(page) <= @now)
  }

  // However the estimate goes wrong, a page can't be neglected for long without being listed.
  claim every url, page in @state.pages {
    if page.evidence is some(seen) {
      if @now - seen.captured >= @policy.bounds.longest { result.has(url) }
    } else {
      if page.added <= @now { result.has(url) }
    }
  }

  @state.pages.filter_map((url, page) => if @due(page) <= @now { copy url } else { none })
}
