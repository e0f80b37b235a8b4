// Helpers for the tests that run the scheduler without the daemon.
import time
import ./address { Address, Site }
import ./cadence { Bounds }
import ./closing { Closing }
import ./outlook { Policy }
import ./page { Outcome }
import ./samples { showing }
import ./schedule { Decision, Obstacle, Schedule }
import ./state { State }

pub const usual = Policy {
  budget: 100,
  jobs: 2,
  pause: 1m,
  bounds: Bounds { shortest: 1h, longest: 24h * 30 },
}

// A scheduler and its clock, with captures that take no time.
pub data World { state: State = State.new(), policy: Policy = usual, now: Moment = Moment.epoch() }

pub fn page_at(name: Str) -> Address {
  address.parse("http://{name}") catch _ { panic("it's a URL") }
}

pub fn World.schedule(self) -> Schedule { Schedule.new(@state, @policy, @now, date: @now) }

pub fn World.decide(self) -> Decision { @schedule().decide() }

pub fn World.obstacle(self, name: Str) -> Obstacle? {
  url = page_at(name).url
  @schedule().obstacle(url, @state.pages[url])
}

pub fn World.due(self, name: Str) -> Moment {
  @schedule().outlook.due(@state.pages[page_at(name).url])
}

pub fn World.watch(edit self, names: [Str]) {
  @state.apply(:watch(names.map(name => page_at(name)), []), @now)
}

pub fn World.announce(edit self, site: Str, day: Int?) {
  date = day.map(number => time.date(Moment.epoch() + 24h * number))
  @state.apply(:set_closing(Site(copy site), Closing { announced: @now, date }), @now)
}

pub fn World.ask(edit self, names: [Str]) {
  @state.apply(:ask(names.map(name => page_at(name).url)), @now)
}

pub fn World.start(edit self, name: Str) { @state.apply(:start(page_at(name)), @now) }

pub fn World.visit(edit self, name: Str, outcome: Outcome) {
  @start(name)
  @state.apply(:end(page_at(name).site, outcome), @now)
}

pub data Visit { url: Text, site: Text, at: Moment }

// Does what the scheduler says for that long, and returns the captures that it made.
pub fn World.run(edit self, length: Duration, outcome: fn(Visit) -> Outcome) -> List<Visit> {
  end = @now + length
  var visits = List<Visit>()
  while @now < end {
    match @decide() {
      :wait(delay) => {
        expect delay > 0s
        @now = min(@now + delay, end)
      }
      :capture(target) => {
        expect @state.ledger.allows(target.site, @policy.pause, @policy.budget, @now)
        visit = Visit { url: target.url, site: Text(target.site), at: @now }
        @visit(target.url.trim_prefix("http://"), outcome(visit))
        visits.push(visit)
      }
    }
  }

  visits
}

pub fn unchanging(_visit: Visit) -> Outcome { showing("") }

// Captures the pages that are ready, and returns their sites in that order.
pub fn World.order(edit self) -> List<Text> { @run(1s, unchanging).map(visit => visit.site) }
