import ./cadence { Bounds }
import ./page { Outcome }
import ./samples { showing }
import ./world { Visit, World, page_at, unchanging, usual }

test "each obstacle is named" {
  var world = World {}
  expect world.decide() == :wait(forever)
  world.watch(["a/1", "a/2", "b", "c"])
  expect world.decide() == :capture(page_at("a/1"))

  world.start("a/1")
  expect world.obstacle("a/1") == :being_captured and world.obstacle("a/2") == :site_busy
  world.start("b")
  expect world.obstacle("c") == :no_free_job

  world.state.apply(:end(Site("a"), showing("hello")), world.now)
  world.state.apply(:end(Site("b"), :failed("down")), world.now)
  expect world.obstacle("a/1") == :not_due(24h) and world.obstacle("a/2") == :site_paused(1m)
  expect world.obstacle("b") == :retry_delay(1h) and world.obstacle("c") is none

  world.policy.budget = 4
  expect world.obstacle("c") == :pacing(6h)
  world.policy.budget = 2
  expect world.obstacle("c") == :budget_spent(24h)
  expect world.schedule().outlook.overdue() == ["http://a/2", "http://b/", "http://c/"]
}

test "a new page goes first, then the one most likely to have changed, and then a failed one" {
  var world = World {}
  world.watch(["failed", "slow", "fast"])
  for name in ["slow", "fast"] { world.visit(name, showing("one")) }
  world.now += 24h
  world.visit("slow", showing("one"))
  world.visit("fast", showing("two"))
  world.now += 100h
  world.visit("failed", :failed("down"))
  world.now += 2h
  world.watch(["new"])
  expect world.order() == ["new", "fast", "slow", "failed"]
}

// A site named "every6" changes every 6 hours.
fn edition(visit: Visit) -> Outcome {
  hours = visit.site.trim_prefix("every").to_int() else panic("the name has the period")
  showing("{(visit.at - Moment.epoch()) / (1h * hours)}")
}

test "a tight budget goes to the pages that change, evenly through the day, and none starves" {
  var world = World { policy: Policy { ..usual, budget: 24 } }
  world.watch(["every1/a", "every1/b", "every12"])
  for n in 0..20 { world.watch(["every99999/{n}"]) }
  _ = world.run(24h * 30, edition)

  visits = world.run(24h * 10, edition)
  expect 235 <= visits.size <= 240
  expect visits.count(visit => visit.site != "every99999") > 215
  for i in 1..visits.size { expect visits[i].at - visits[i - 1].at <= 2h }

  later = world.run(24h * 120, edition)
  expect later.count(visit => visit.site == "every99999") >= 20
}

test "with budget to spare, no page is left overdue" {
  var world = World {}
  world.watch(["every1", "every12", "every200"])
  _ = world.run(24h * 60 + 1s, edition)
  expect world.schedule().outlook.overdue().is_empty()
  intervals = world.state.pages.values().map(watched => world.schedule().outlook.interval(watched))
  expect intervals[0] == 1h and 4h < intervals[1] < 12h and 60h < intervals[2] < 200h
}

test "closing sites go first, the soonest of them leading, and aren't paced" {
  var world = World { policy: Policy { ..usual, budget: 6 } }
  world.watch(["staying", "someday", "later", "sooner"])
  world.visit("sooner", showing("one"))
  world.now += 2h
  world.announce("someday", none)
  world.announce("later", 90)
  world.announce("sooner", 9)
  expect world.order() == ["sooner", "later", "someday"]
  expect world.obstacle("staying") is some(:pacing(_))
}

test "however busy the rest are, each quiet page is captured on its site's last day" {
  var world = World { policy: Policy { ..usual, budget: 24 } }
  world.watch(["every1/a", "every1/b", "every2/a", "every2/b"])
  for n in 0..20 { world.watch(["every99999/{n}"]) }
  _ = world.run(24h * 40, edition)
  world.announce("every1", none)
  world.announce("every99999", 60)
  _ = world.run(24h * 20, edition)
  for _, watched in world.state.pages {
    if watched.site == Site("every99999") {
      expect watched.evidence is some(seen) and world.now - seen.captured <= 24h
    }
  }
}

test "a closing site keeps its priority long after its date" {
  var world = World {}
  world.watch(["staying", "lingering"])
  world.announce("lingering", 1)
  world.now += 24h * 400
  world.visit("lingering", showing("one"))
  world.now += 6h
  expect world.order() == ["lingering", "staying"]
}

test "a dead page of a closing site lets other closing sites go first, but stays overdue" {
  var world = World {}
  world.watch(["staying", "dead", "later"])
  world.announce("dead", 9)
  world.announce("later", 90)
  world.visit("dead", :failed("down"))
  world.now += 2h
  expect world.schedule().outlook.overdue().has("http://dead/")
  expect world.order() == ["later", "dead", "staying"]
}

test "a site's own pause replaces the usual one, even if it's shorter or is under way" {
  var world = World {}
  world.watch(["a/1", "a/2"])
  world.visit("a/1", showing("one"))
  world.now += 10s
  pause = each(15s, 1h)
  world.state.apply(:set_pause(Site("a"), pause), world.now)
  expect world.obstacle("a/2") == :site_paused(pause - 10s)
}

type Few = Int where 1 <= it <= 24

test "a failure's delay is cut short on its site's last day, and on no other" (
  failures: Few,
  shortest_hours: Few,
  longest_days: Few,
  hours_ahead_of_date: i8,
) {
  bounds = Bounds { shortest: 1h * shortest_hours, longest: 24h * longest_days }
  var world = World { policy: Policy { ..usual, bounds } }
  has_date = each(true, false)
  world.watch(["flaky"])
  world.announce("flaky", if has_date { 100 } else { none })

  time_left = each(24h * 50, 30h, 24h + 1us, 24h, 12h, 1us, 0s, -30h)
  date = Moment.epoch() + 24h * 100 - time_left
  world.now = date + 1h * hours_ahead_of_date
  for _ in 0..failures { world.visit("flaky", :failed("down")) }

  doubled = min(bounds.shortest * (1 << (failures - 1)), bounds.longest)
  delay = if not has_date or time_left <= 0s {
    doubled
  } else if time_left <= 24h {
    min(doubled, bounds.shortest * 4)
  } else {
    min(doubled, max(time_left - 24h, bounds.shortest))  // It's tried as the last day begins.
  }

  url = page_at("flaky").url
  schedule = Schedule.new(world.state, world.policy, world.now, date)
  expect schedule.obstacle(url, world.state.pages[url]) == :retry_delay(delay)
}

test "a page that's asked for is due from then, unless it was due already" {
  var world = World {}
  world.watch(["new", "fresh"])
  world.visit("fresh", showing("one"))
  world.now += 10m
  world.ask(["new", "fresh"])
  world.now += 5m
  world.ask(["fresh"])
  expect world.due("new") == world.now - 15m and world.due("fresh") == world.now - 5m
}

test "pages that are asked for go in that order and once each, even within one moment" {
  var world = World {}
  world.watch(["new", "a", "b", "failed"])
  for name in ["a", "b"] { world.visit(name, showing("one")) }
  world.visit("failed", :failed("down"))
  world.now += 10m
  world.ask(["failed", "b"])
  world.ask(["a", "b", "failed"])
  expect world.order() == ["failed", "b", "a", "new"]
  expect world.run(59m, unchanging).is_empty()
}

test "a page that's asked for still waits for its site, the budget and a job, but isn't paced" {
  var world = World {}
  world.watch(["a/1", "a/2", "b", "c"])
  world.start("a/1")
  world.start("b")
  world.ask(["a/2", "c"])
  expect world.obstacle("a/2") == :site_busy and world.obstacle("c") == :no_free_job
  world.state.apply(:end(Site("a"), showing("one")), world.now)
  expect world.obstacle("a/2") == :site_paused(1m)
  world.policy.budget = 3
  expect world.obstacle("c") is none
  world.policy.budget = 2
  expect world.obstacle("c") == :budget_spent(24h)
}

test "asking puts a page ahead of a closing site only if its own is closing" {
  var world = World {}
  world.watch(["staying", "asked", "retried", "sooner", "later"])
  world.announce("retried", 9)
  world.announce("sooner", 9)
  world.announce("later", 90)
  for name in ["retried", "later"] { world.visit(name, :failed("down")) }
  world.now += 2h
  world.ask(["asked", "later"])
  expect world.order() == ["later", "sooner", "retried", "asked", "staying"]
}

test "a try that fails leaves its page overdue, with the usual delay and place in the queue" {
  var world = World {}
  world.watch(["asked"])
  world.visit("asked", showing("one"))
  world.now += 10m
  asked_at = world.now
  world.ask(["asked"])
  world.start("asked")
  expect world.due("asked") == asked_at
  world.state.apply(:end(Site("asked"), :failed("down")), world.now)
  expect world.due("asked") == asked_at and world.obstacle("asked") == :retry_delay(1h)

  world.now += 1h
  world.watch(["new"])
  expect world.order() == ["new", "asked"] and world.schedule().outlook.overdue().is_empty()
}

test "a capture that was running isn't the try, even if it's the try of an earlier request" {
  var world = World {}
  world.watch(["a"])
  if each(true, false) { world.ask(["a"]) }
  world.start("a")
  world.now += 5s
  world.ask(["a"])
  has_failed = each(true, false)
  world.state.apply(
    :end(Site("a"), if has_failed { :failed("down") } else { showing("one") }),
    world.now,
  )
  expect world.due("a") == if has_failed { world.now - 5s } else { world.now }
  expect world.obstacle("a") == :site_paused(1m)
  expect world.run(1h, unchanging).size == 1
}
