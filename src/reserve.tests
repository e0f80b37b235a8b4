import ./cadence { Bounds }
import ./outlook { Policy }
import ./page { Outcome }
import ./report
import ./samples { showing }
import ./schedule { Obstacle }
import ./world { Visit, World, page_at, unchanging, usual }

type Few = Int where 1 <= it <= 24

// Returns how many of the closing site's pages are captured on its last day. Each of the other
// pages has a site of its own.
fn saved_on_last_day(closing_pages: Int, other_pages: Int, policy: Policy) -> Int {
  var world = World { policy }
  for n in 0..other_pages { world.watch(["other{n}"]) }
  for n in 0..closing_pages { world.watch(["closing/{n}"]) }
  world.announce("closing", 1)
  _ = world.run(24h, unchanging)
  world.state.pages.count((_, page) => page.site == Site("closing") and page.evidence is not none)
}

test "other sites don't spend the budget that a closing site needs while it has its pause" {
  expect saved_on_last_day(100, 100, usual) == 100
}

test "a closing site that can keep up with the even pace has first call on the budget" (
  closing_pages: Few,
  other_pages: Few,
  budget: Few,
) {
  policy = Policy { ..usual, budget, pause: each(0s, 1m, 24h / budget) }
  expect saved_on_last_day(closing_pages, other_pages, policy) == min(closing_pages, budget)
}

test "a closing site that can't keep up leaves the rest of the budget to others" {
  var world = World { policy: Policy { ..usual, budget: 24, pause: 6h } }
  for n in 0..30 { world.watch(["other{n}", "closing/{n}"]) }
  world.announce("closing", none)
  visits = world.run(24h, unchanging)
  expect visits.size == 24 and visits.count(visit => visit.site == "closing") >= 3
}

test "a closing site's pages hold up nobody once they've been captured, or have failed" {
  var world = World { policy: Policy { ..usual, budget: 12 } }
  outcome = each(showing("one"), :failed("down"))
  for n in 0..12 { world.watch(["closing/{n}"]) }
  world.announce("closing", none)
  for n in 0..12 { world.visit("closing/{n}", outcome) }
  world.policy.bounds = Bounds { shortest: 48h, longest: 48h }
  world.now += 24h
  world.watch(["a", "b", "c"])
  expect world.run(1s, unchanging).size == 3
}

test "a retry on the last day goes behind a closing page that hasn't had its try" {
  var world = World { policy: Policy { ..usual, budget: 2 } }
  world.watch(["flaky", "untried"])
  world.announce("flaky", 3)
  world.announce("untried", 3)
  for _ in 0..5 { world.visit("flaky", :failed("down")) }
  world.visit("untried", each(showing("one"), :failed("down")))
  world.now += 48h
  world.visit("flaky", :failed("down"))
  world.now += 4h
  world.policy.budget = 3
  expect world.obstacle("flaky") is none and world.decide() == :capture(page_at("untried"))
  world.policy.budget = 2
  expect world.obstacle("flaky") == :budget_reserved and world.obstacle("untried") is none
  expect world.order() == ["untried"]
  expect report.list_overdue(world.schedule())
    == "http://flaky/  2d 4h late  the budget is spent, and has room again in 19h 59m\n"
}

test "nothing is reserved for the page that's being captured, unless it's asked for again" {
  var world = World { policy: Policy { ..usual, budget: 2 } }
  world.watch(["closing", "later", "staying"])
  world.announce("closing", 1)
  world.start("closing")
  world.ask(["staying"])
  expect world.obstacle("staying") is none
  world.ask(["closing"])
  expect world.obstacle("staying") == :budget_reserved

  // That second capture won't be its last day's try.
  world.announce("later", 90)
  expect world.obstacle("later") is none
}

test "budget is reserved for a page once it's due, and isn't waiting out a failure" {
  var world = World { policy: Policy { ..usual, budget: 2 } }
  (outcome, wait) = each((showing("one"), 6h), (Outcome.failed("down"), 1h))
  world.watch(["closing", "staying"])
  world.announce("closing", none)
  world.visit("closing", outcome)
  world.ask(["staying"])
  world.now += wait - 1us
  expect world.obstacle("staying") is none
  world.now += 1us
  expect world.obstacle("staying") == :budget_reserved
}

test "a site reserves budget against other closing sites on its last day, and on no other" {
  var world = World { policy: Policy { ..usual, budget: 2, pause: 1h } }
  (time_left, is_last_day) = each((24h + 1us, false), (24h, true), (1us, true), (0s, false))
  world.watch(["sooner/1", "sooner/2", "later", "staying"])
  world.announce("sooner", 9)
  world.announce("later", 90)
  world.now += 24h * 9 - time_left
  world.visit("sooner/1", showing("one"))
  expect world.obstacle("later") == if is_last_day { Obstacle.budget_reserved } else { none }
  expect world.obstacle("staying") == :budget_reserved
}

// The day on which a site closes. The tests below run through day 9.
table Fate  | day: Int? {
  staying   | none
  undated   | none
  next_year | 375
  lingering | 9
  last_day  | 10
}

type Pages = Int where 1 <= it <= 8

type Minutes = Int where 0 <= it < 24 * 60

table Gap | pause: Duration {
  nothing | 0s
  brief   | 1m
  long    | 2h
  longer  | 6h
  endless | 30h
}

data Plot { fate: Fate, pages: Pages, gap: Gap, is_dead: Bool, is_asked: Bool }

type Plots = List<Plot> where it.size <= 6

// `spent` has the time of each capture on the day before, so that's when its budget comes back.
data Scene { plots: Plots, budget: Few, spent: List<Minutes> }

// Under these, no page falls due a second time.
const once = Bounds { shortest: 100h, longest: 100h }

// Returns the scene as day 9 begins, with only the sites that have one of these fates.
fn Scene.world(self, fates: [Fate], bounds: Bounds) -> World {
  var world = World { policy: Policy { ..usual, budget: @budget, pause: 0s, bounds } }
  for minute in @spent.first_items(@budget).sorted() {
    world.now = Moment.epoch() + 24h * 8 + 1m * minute
    world.visit("removed", showing("one"))
  }

  world.now = Moment.epoch() + 24h * 9
  for n, plot in @plots {
    if not fates.has(plot.fate) { continue }
    site = "{if plot.is_dead { "dead" } else { "live" }}{n}-{plot.fate.name.replace("_", "-")}"
    names = List.filled_by(plot.pages, number => "{site}/{number}")
    for name in names { world.watch([name]) }
    world.state.apply(:set_pause(Site(copy site), plot.gap.pause), world.now)
    if plot.fate is not :staying { world.announce(site, plot.fate.day) }
    if plot.is_asked { world.ask([names[0]]) }
  }

  world
}

// Runs the world for that long, and returns when each page first had a try.
fn first_tries(edit world: World, length: Duration) -> Map<Text, Moment> {
  var tries = Map<Text, Moment>()
  for visit in world.run(length, fail_if_dead) { _ = tries.get_or_insert(visit.url, visit.at) }
  tries
}

fn fail_if_dead(visit: Visit) -> Outcome {
  if visit.site.starts_with("dead") { :failed("down") } else { showing("one") }
}

const closing_fates: List<Fate> = [:undated, :next_year, :lingering, :last_day]

test "closing sites' pages are tried just when they would be if no site were staying" (
  scene: Scene,
) {
  var alone = scene.world(closing_fates, once), crowded = scene.world(Fate.all, once)
  var tries = first_tries(edit crowded, 24h)
  tries.retain((url, _) => not url.contains("staying"))
  expect tries == first_tries(edit alone, 24h)
}

test "pages get their last day's try just when they would if nothing else wanted the budget" (
  scene: Scene,
) {
  var alone = scene.world([:last_day], once), crowded = scene.world(Fate.all, usual.bounds)
  var tries = first_tries(edit crowded, 24h)
  tries.retain((url, _) => url.contains("last-day"))
  expect tries == first_tries(edit alone, 24h)
}

test "a page is held back exactly when its capture would put off one that the budget is reserved for" (
  scene: Scene,
  minutes: Minutes,
) {
  is_closing = each(true, false)
  var world = scene.world(if is_closing { [:last_day] } else { closing_fates }, once)
  _ = first_tries(edit world, 1m * minutes)

  var without = copy world, taken = copy world
  taken.visit("rival", showing("one"))
  is_harmless = first_tries(edit taken, 24h) == first_tries(edit without, 24h)

  world.watch(["rival"])
  world.ask(["rival"])
  if is_closing { world.announce("rival", 375) }
  has_room = world.state.ledger.spent(world.now) < scene.budget
  expect (world.obstacle("rival") is none) == (has_room and is_harmless)
}
