import ./cadence { Bounds }
import ./page { Outcome }
import ./report
import ./samples { showing }
import ./world { Visit, World, page_at, unchanging, usual }

test "each obstacle is named" {
  var world = World {}
  expect world.decide() == :wait(forever)
  world.watch(["a/1", "a/2", "b", "c"])
  expect world.decide() == :capture(page_at("a/1"))

  world.start("a/1")
  expect world.obstacle("a/1") == :being_captured and world.obstacle("a/2") == :site_busy
  world.start("b")
  expect world.obstacle("c") == :no_free_job

  world.state.apply(:end(Site("a"), showing("hello")), world.now)
  world.state.apply(:end(Site("b"), :failed("down")), world.now)
  expect world.obstacle("a/1") == :not_due(24h) and world.obstacle("a/2") == :site_paused(1m)
  expect world.obstacle("b") == :retry_delay(1h) and world.obstacle("c") is none

  world.policy.budget = 4
  expect world.obstacle("c") == :pacing(6h)
  world.policy.budget = 2
  expect world.obstacle("c") == :budget_spent(24h)
  expect world.schedule().outlook.overdue() == ["http://a/2", "http://b/", "http://c/"]
}

test "a new page goes first, then the one most likely to have changed, and then a failed one" {
  var world = World {}
  world.watch(["failed", "slow", "fast"])
  for name in ["slow", "fast"] { world.visit(name, showing("one")) }
  world.now += 24h
  world.visit("slow", showing("one"))
  world.visit("fast", showing("two"))
  world.now += 100h
  world.visit("failed", :failed("down"))
  world.now += 2h
  world.watch(["new"])
  expect world.order() == ["new", "fast", "slow", "failed"]
}

// A site named "every6" changes every 6 hours.
fn edition(visit: Visit) -> Outcome {
  hours = visit.site.trim_prefix("every").to_int() else panic("the name has the period")
  showing("{(visit.at - Moment.epoch()) / (1h * hours)}")
}

test "a tight budget goes to the pages that change, evenly through the day, and none starves" {
  var world = World { policy: Policy { ..usual, budget: 24 } }
  world.watch(["every1/a", "every1/b", "every12"])
  for n in 0..20 { world.watch(["every99999/{n}"]) }
  _ = world.run(24h * 30, edition)

  visits = world.run(24h * 10, edition)
  expect 235 <= visits.size <= 240
  expect visits.count(visit => visit.site != "every99999") > 215
  for i in 1..visits.size { expect visits[i].at - visits[i - 1].at <= 2h }

  later = world.run(24h * 120, edition)
  expect later.count(visit => visit.site == "every99999") >= 20
}

test "with budget to spare, no page is left overdue" {
  var world = World {}
  world.watch(["every1", "every12", "every200"])
  _ = world.run(24h * 60 + 1s, edition)
  expect world.schedule().outlook.overdue().is_empty()
  intervals = world.state.pages.values().map(watched => world.schedule().outlook.interval(watched))
  expect intervals[0] == 1h and 4h < intervals[1] < 12h and 60h < intervals[2] < 200h
}

test "closing sites go first, the soonest of them leading, and aren't paced" {
  var world = World { policy: Policy { ..usual, budget: 6 } }
  world.watch(["staying", "someday", "later", "sooner"])
  world.visit("sooner", showing("one"))
  world.now += 2h
  world.announce("someday", none)
  world.announce("later", 90)
  world.announce("sooner", 9)
  expect world.order() == ["sooner", "later", "someday"]
  expect world.obstacle("staying") is some(:pacing(_))
}

test "however busy the rest are, each quiet page is captured on its site's last day" {
  var world = World { policy: Policy { ..usual, budget: 24 } }
  world.watch(["every1/a", "every1/b", "every2/a", "every2/b"])
  for n in 0..20 { world.watch(["every99999/{n}"]) }
  _ = world.run(24h * 40, edition)
  world.announce("every1", none)
  world.announce("every99999", 60)
  _ = world.run(24h * 20, edition)
  for _, watched in world.state.pages {
    if watched.site == Site("every99999") {
      expect watched.evidence is some(seen) and world.now - seen.captured <= 24h
    }
  }
}

test "a closing site keeps its priority long after its date" {
  var world = World {}
  world.watch(["staying", "lingering"])
  world.announce("lingering", 1)
  world.now += 24h * 400
  world.visit("lingering", showing("one"))
  world.now += 6h
  expect world.order() == ["lingering", "staying"]
}

test "a dead page of a closing site lets other closing sites go first, but stays overdue" {
  var world = World {}
  world.watch(["staying", "dead", "later"])
  world.announce("dead", 9)
  world.announce("later", 90)
  world.visit("dead", :failed("down"))
  world.now += 2h
  expect world.schedule().outlook.overdue().has("http://dead/")
  expect world.order() == ["later", "dead", "staying"]
}

test "a site's own pause replaces the usual one, even if it's shorter or is under way" {
  var world = World {}
  world.watch(["a/1", "a/2"])
  world.visit("a/1", showing("one"))
  world.now += 10s
  pause = each(15s, 1h)
  world.state.apply(:set_pause(Site("a"), pause), world.now)
  expect world.obstacle("a/2") == :site_paused(pause - 10s)
}

// Returns how many of the closing site's pages are captured on its last day. Each of the other
// pages has a site of its own.
fn saved_on_last_day(closing_pages: Int, other_pages: Int, policy: Policy) -> Int {
  var world = World { policy }
  for n in 0..other_pages { world.watch(["other{n}"]) }
  for n in 0..closing_pages { world.watch(["closing/{n}"]) }
  world.announce("closing", 1)
  _ = world.run(24h, unchanging)
  world.state.pages.count((_, page) => page.site == Site("closing") and page.evidence is not none)
}

test "other sites don't spend the budget that a closing site needs while it has its pause" {
  expect saved_on_last_day(100, 100, usual) == 100
}

type Few = Int where 1 <= it <= 24

test "a closing site that can keep up with the even pace has first call on the budget" (
  closing_pages: Few,
  other_pages: Few,
  budget: Few,
) {
  policy = Policy { ..usual, budget, pause: each(0s, 1m, 24h / budget) }
  expect saved_on_last_day(closing_pages, other_pages, policy) == min(closing_pages, budget)
}

test "a closing site that can't keep up leaves the rest of the budget to others" {
  var world = World { policy: Policy { ..usual, budget: 24, pause: 6h } }
  for n in 0..30 { world.watch(["other{n}", "closing/{n}"]) }
  world.announce("closing", none)
  visits = world.run(24h, unchanging)
  expect visits.size == 24 and visits.count(visit => visit.site == "closing") >= 3
}

test "a closing site's pages hold up nobody once they've been captured, or have failed" {
  var world = World { policy: Policy { ..usual, budget: 12 } }
  outcome = each(showing("one"), :failed("down"))
  for n in 0..12 { world.watch(["closing/{n}"]) }
  world.announce("closing", none)
  for n in 0..12 { world.visit("closing/{n}", outcome) }
  world.policy.bounds = Bounds { shortest: 48h, longest: 48h }
  world.now += 24h
  world.watch(["a", "b", "c"])
  expect world.run(1s, unchanging).size == 3
}

test "a retry on the last day goes behind a closing page that hasn't had its try" {
  var world = World { policy: Policy { ..usual, budget: 2 } }
  world.watch(["flaky", "untried"])
  world.announce("flaky", 3)
  world.announce("untried", 3)
  for _ in 0..5 { world.visit("flaky", :failed("down")) }
  world.visit("untried", each(showing("one"), :failed("down")))
  world.now += 48h
  world.visit("flaky", :failed("down"))
  world.now += 4h
  world.policy.budget = 3
  expect world.obstacle("flaky") is none and world.decide() == :capture(page_at("untried"))
  world.policy.budget = 2
  expect world.obstacle("flaky") == :budget_reserved and world.obstacle("untried") is none
  expect world.order() == ["untried"]
  expect report.list_overdue(world.schedule())
    == "http://flaky/  2d 4h late  the budget is spent, and has room again in 19h 59m\n"
}

test "a failure's delay is cut short on its site's last day, and on no other" (
  failures: Few,
  shortest_hours: Few,
  longest_days: Few,
  hours_ahead_of_date: i8,
) {
  bounds = Bounds { shortest: 1h * shortest_hours, longest: 24h * longest_days }
  var world = World { policy: Policy { ..usual, bounds } }
  has_date = each(true, false)
  world.watch(["flaky"])
  world.announce("flaky", if has_date { 100 } else { none })

  time_left = each(24h * 50, 30h, 24h + 1us, 24h, 12h, 1us, 0s, -30h)
  date = Moment.epoch() + 24h * 100 - time_left
  world.now = date + 1h * hours_ahead_of_date
  for _ in 0..failures { world.visit("flaky", :failed("down")) }

  doubled = min(bounds.shortest * (1 << (failures - 1)), bounds.longest)
  delay = if not has_date or time_left <= 0s {
    doubled
  } else if time_left <= 24h {
    min(doubled, bounds.shortest * 4)
  } else {
    min(doubled, max(time_left - 24h, bounds.shortest))  // It's tried as the last day begins.
  }

  url = page_at("flaky").url
  schedule = Schedule.new(world.state, world.policy, world.now, date)
  expect schedule.obstacle(url, world.state.pages[url]) == :retry_delay(delay)
}

test "a page that's asked for is due from then, unless it was due already" {
  var world = World {}
  world.watch(["new", "fresh"])
  world.visit("fresh", showing("one"))
  world.now += 10m
  world.ask(["new", "fresh"])
  world.now += 5m
  world.ask(["fresh"])
  expect world.due("new") == world.now - 15m and world.due("fresh") == world.now - 5m
}

test "pages that are asked for go in that order and once each, even within one moment" {
  var world = World {}
  world.watch(["new", "a", "b", "failed"])
  for name in ["a", "b"] { world.visit(name, showing("one")) }
  world.visit("failed", :failed("down"))
  world.now += 10m
  world.ask(["failed", "b"])
  world.ask(["a", "b", "failed"])
  expect world.order() == ["failed", "b", "a", "new"]
  expect world.run(59m, unchanging).is_empty()
}

test "a page that's asked for still waits for its site, the budget and a job, but isn't paced" {
  var world = World {}
  world.watch(["a/1", "a/2", "b", "c"])
  world.start("a/1")
  world.start("b")
  world.ask(["a/2", "c"])
  expect world.obstacle("a/2") == :site_busy and world.obstacle("c") == :no_free_job
  world.state.apply(:end(Site("a"), showing("one")), world.now)
  expect world.obstacle("a/2") == :site_paused(1m)
  world.policy.budget = 3
  expect world.obstacle("c") is none
  world.policy.budget = 2
  expect world.obstacle("c") == :budget_spent(24h)
}

test "asking puts a page ahead of a closing site only if its own is closing" {
  var world = World {}
  world.watch(["staying", "asked", "retried", "sooner", "later"])
  world.announce("retried", 9)
  world.announce("sooner", 9)
  world.announce("later", 90)
  for name in ["retried", "later"] { world.visit(name, :failed("down")) }
  world.now += 2h
  world.ask(["asked", "later"])
  expect world.order() == ["later", "sooner", "retried", "asked", "staying"]
}

test "a try that fails leaves its page overdue, with the usual delay and place in the queue" {
  var world = World {}
  world.watch(["asked"])
  world.visit("asked", showing("one"))
  world.now += 10m
  asked_at = world.now
  world.ask(["asked"])
  world.start("asked")
  expect world.due("asked") == asked_at
  world.state.apply(:end(Site("asked"), :failed("down")), world.now)
  expect world.due("asked") == asked_at and world.obstacle("asked") == :retry_delay(1h)

  world.now += 1h
  world.watch(["new"])
  expect world.order() == ["new", "asked"] and world.schedule().outlook.overdue().is_empty()
}

test "a capture that was running isn't the try, even if it's the try of an earlier request" {
  var world = World {}
  world.watch(["a"])
  if each(true, false) { world.ask(["a"]) }
  world.start("a")
  world.now += 5s
  world.ask(["a"])
  has_failed = each(true, false)
  world.state.apply(
    :end(Site("a"), if has_failed { :failed("down") } else { showing("one") }),
    world.now,
  )
  expect world.due("a") == if has_failed { world.now - 5s } else { world.now }
  expect world.obstacle("a") == :site_paused(1m)
  expect world.run(1h, unchanging).size == 1
}

test "nothing is reserved for the page that's being captured, unless it's asked for again" {
  var world = World { policy: Policy { ..usual, budget: 2 } }
  world.watch(["closing", "later", "staying"])
  world.announce("closing", 1)
  world.start("closing")
  world.ask(["staying"])
  expect world.obstacle("staying") is none
  world.ask(["closing"])
  expect world.obstacle("staying") == :budget_reserved

  // That second capture won't be its last day's try.
  world.announce("later", 90)
  expect world.obstacle("later") is none
}

test "budget is reserved for a page once it's due, and isn't waiting out a failure" {
  var world = World { policy: Policy { ..usual, budget: 2 } }
  (outcome, wait) = each((showing("one"), 6h), (Outcome.failed("down"), 1h))
  world.watch(["closing", "staying"])
  world.announce("closing", none)
  world.visit("closing", outcome)
  world.ask(["staying"])
  world.now += wait - 1us
  expect world.obstacle("staying") is none
  world.now += 1us
  expect world.obstacle("staying") == :budget_reserved
}

test "a site reserves budget against other closing sites on its last day, and on no other" {
  var world = World { policy: Policy { ..usual, budget: 2, pause: 1h } }
  (time_left, is_last_day) = each((24h + 1us, false), (24h, true), (1us, true), (0s, false))
  world.watch(["sooner/1", "sooner/2", "later", "staying"])
  world.announce("sooner", 9)
  world.announce("later", 90)
  world.now += 24h * 9 - time_left
  world.visit("sooner/1", showing("one"))
  expect world.obstacle("later") == if is_last_day { Obstacle.budget_reserved } else { none }
  expect world.obstacle("staying") == :budget_reserved
}

// The day on which a site closes. The tests below run through day 9.
table Fate  | day: Int? {
  staying   | none
  undated   | none
  next_year | 375
  lingering | 9
  last_day  | 10
}

type Pages = Int where 1 <= it <= 8
type Minutes = Int where 0 <= it < 24 * 60

table Gap | pause: Duration {
  nothing | 0s
  brief   | 1m
  long    | 2h
  longer  | 6h
  endless | 30h
}

data Plot { fate: Fate, pages: Pages, gap: Gap, is_dead: Bool, is_asked: Bool }
type Plots = List<Plot> where it.size <= 6

// `spent` has the time of each capture on the day before, so that's when its budget comes back.
data Scene { plots: Plots, budget: Few, spent: List<Minutes> }

// Under these, no page falls due a second time.
const once = Bounds { shortest: 100h, longest: 100h }

// Returns the scene as day 9 begins, with only the sites that have one of these fates.
fn Scene.world(self, fates: [Fate], bounds: Bounds) -> World {
  var world = World { policy: Policy { ..usual, budget: @budget, pause: 0s, bounds } }
  for minute in @spent.first_items(@budget).sorted() {
    world.now = Moment.epoch() + 24h * 8 + 1m * minute
    world.visit("removed", showing("one"))
  }

  world.now = Moment.epoch() + 24h * 9
  for n, plot in @plots {
    if not fates.has(plot.fate) { continue }
    site = "{if plot.is_dead { "dead" } else { "live" }}{n}-{plot.fate.name.replace("_", "-")}"
    names = List.filled_by(plot.pages, number => "{site}/{number}")
    for name in names { world.watch([name]) }
    world.state.apply(:set_pause(Site(copy site), plot.gap.pause), world.now)
    if plot.fate is not :staying { world.announce(site, plot.fate.day) }
    if plot.is_asked { world.ask([names[0]]) }
  }

  world
}

// Runs the world for that long, and returns when each page first had a try.
fn first_tries(edit world: World, length: Duration) -> Map<Text, Moment> {
  var tries = Map<Text, Moment>()
  for visit in world.run(length, fail_if_dead) { _ = tries.get_or_insert(visit.url, visit.at) }
  tries
}

fn fail_if_dead(visit: Visit) -> Outcome {
  if visit.site.starts_with("dead") { :failed("down") } else { showing("one") }
}

const closing_fates: List<Fate> = [:undated, :next_year, :lingering, :last_day]

test "closing sites' pages are tried just when they would be if no site were staying" (
  scene: Scene,
) {
  var alone = scene.world(closing_fates, once), crowded = scene.world(Fate.all, once)
  var tries = first_tries(edit crowded, 24h)
  tries.retain((url, _) => not url.contains("staying"))
  expect tries == first_tries(edit alone, 24h)
}

test "pages get their last day's try just when they would if nothing else wanted the budget" (
  scene: Scene,
) {
  var alone = scene.world([:last_day], once), crowded = scene.world(Fate.all, usual.bounds)
  var tries = first_tries(edit crowded, 24h)
  tries.retain((url, _) => url.contains("last-day"))
  expect tries == first_tries(edit alone, 24h)
}

test "a page is held back exactly when its capture would put off one that the budget is reserved for" (
  scene: Scene,
  minutes: Minutes,
) {
  is_closing = each(true, false)
  var world = scene.world(if is_closing { [:last_day] } else { closing_fates }, once)
  _ = first_tries(edit world, 1m * minutes)

  var without = copy world, taken = copy world
  taken.visit("rival", showing("one"))
  is_harmless = first_tries(edit taken, 24h) == first_tries(edit without, 24h)

  world.watch(["rival"])
  world.ask(["rival"])
  if is_closing { world.announce("rival", 375) }
  has_room = world.state.ledger.spent(world.now) < scene.budget
  expect (world.obstacle("rival") is none) == (has_room and is_harmless)
}
