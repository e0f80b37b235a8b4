// Runs the real daemon through generated requests, restarts and changes of date. A plain record of
// what the volunteers asked for and what the sites saw says what it had to do. It shares no code
// with the daemon.
import sim
import tasks
import server/scenarios {
  HostProcess, kill, move_clock, power_loss, run_command, start_command, wait, write_file,
}
import ./machine { boot_id }
import ./main

type Host = a | b | c

// A capture prints a line of boilerplate, a blank line and then the body.
table Page | host: Host | url: Str          | body: Str | is_down: Bool {
  news     | :a         | "http://a/1"      | "hello"   | false
  about    | :a         | "https://www.a/2" | "hello"   | false
  events   | :b         | "http://b/1"      | "hello"   | false
  gone     | :b         | "http://b/2"      | "hello"   | true
  contact  | :c         | "http://c/1"      | "hello"   | false
  empty    | :c         | "http://c/2"      | ""        | false
}

table Length | time: Duration {
  brief      | 3s
  medium     | 25s
  long       | 140s
}

type Action =
  | add(Page)
  | remove(Page)
  | now(Page, Page)
  // These give or take away a pattern that matches nothing.
  | ignore(Page, has_spare: Bool)
  | ignore_site(Host, has_spare: Bool)
  | pause(Host, Length?)
  | closing(Host)
  | staying(Host)
  | wait(Length)
  | set_date(is_forward: Bool)
  | stop
  | crash
  | power_cut

type Actions = List<Action> where it.size <= 24

// With only one interval allowed, the model needs no estimate. It's also the delay after a failure.
const interval = 1m
const usual_pause = 15s
const jobs = 2

// The daemon notes each thing a moment after a site sees it. So it has to have done what was due
// this long ago.
const lag = 50ms

data Visit {
  page: Page,
  start: MonotonicTime,
  end: MonotonicTime? = none,
  is_good: Bool = false,
  is_only_boilerplate: Bool = false,
}

// A page was asked for when this many visits had started.
data Ask { page: Page, earlier_visits: Size }

shared port Sites = Visits { arrive, leave, cut_off, all }

type Visits { visits: List<Visit> = [] }

fn Visits.arrive(edit self, page: Page, now: MonotonicTime) -> Int {
  @visits.push(Visit { page, start: now })
  @visits.size - 1
}

fn Visits.leave(edit self, visit: Int, now: MonotonicTime) {
  page = @visits[visit].page
  @visits[visit].end = now
  @visits[visit].is_good = not page.is_down and not page.body.is_empty()
  @visits[visit].is_only_boilerplate = page.body.is_empty()
}

fn Visits.cut_off(edit self, now: MonotonicTime) {
  for edit visit in @visits { visit.end = visit.end else now }
}

fn Visits.all(self) -> List<Visit> { @visits }

with scenarios, Sites = Visits {}

fn fetch() -> u8 {
  [url] = Env.args() else return 2
  page = Page.all.first_where(known => known.url == url) else panic("it was given another URL")
  visit = Sites.arrive(page, Clock.monotonic())
  if tasks.sleep(10s) is not :woke { return 1 }
  Console.print("Fetched {visit}\n\n{page.body}")
  Sites.leave(visit, Clock.monotonic())
  if page.is_down { 22 } else { 0 }
}

type Model {
  budget: Int,
  added: Map<Page, MonotonicTime> = Map(),
  pauses: Map<Host, Duration> = Map(),
  closing: Set<Host> = Set(),
  pages_with_spare: Set<Page> = Set(),
  hosts_with_spare: Set<Host> = Set(),
  patterns_changed: Map<Page, MonotonicTime> = Map(),
  asks: List<Ask> = [],
  checked_visits: Size = 0,
  daemon: HostProcess? = none,
  // How early the daemon may be. Across a power cut it has only the date to go by, and the
  // simulated date is up to a millisecond out of step with the uptime.
  date_error: Duration = 0s,
}

// These take the visits that had started by the time in question.
fn Model.is_overdue(self, page: Page, visits: [Visit], now: MonotonicTime) -> Bool {
  @added.has(page)
    and (@is_owed(page, visits, now)
      or not visits.any(visit => visit.is_good and @is_fresh(page, visit, now)))
}

// The visits to its page that started after this request, or none if it hadn't been made yet.
fn Ask.tries(self, visits: [Visit]) -> List<Visit>? {
  if @earlier_visits > visits.size { return none }
  visits[@earlier_visits..].filter(visit => visit.page == @page)
}

// Where the page's first request that hasn't had a try comes among all the requests.
fn Model.turn(self, page: Page, visits: [Visit]) -> Int? {
  @asks.find_where(asked => asked.page == page and asked.tries(visits)?.size == 0)
}

// Whether the page was asked for, and no visit that started since then has succeeded.
fn Model.is_owed(self, page: Page, visits: [Visit], now: MonotonicTime) -> Bool {
  @asks.any(
    asked => asked.page == page
      and asked.tries(visits) is some(tries)
      and not tries.any(visit => visit.is_good and visit.end is some(end) and end <= now)
  )
}

// Whether this visit ended under an interval ago, and after the page was added. New patterns clear
// a failure for boilerplate.
fn Model.is_fresh(self, page: Page, visit: Visit, now: MonotonicTime) -> Bool {
  visit.page == page
    and visit.end is some(end)
    and @added[page] < end
    and now - end < interval
    and not (visit.is_only_boilerplate and @patterns_changed.get(page) is some(time) and end < time)
}

fn Model.has_spare(self, page: Page) -> Bool {
  @pages_with_spare.has(page) or @hosts_with_spare.has(page.host)
}

fn Model.is_wanted(self, page: Page, visits: [Visit], now: MonotonicTime) -> Bool {
  if not @is_overdue(page, visits, now) { return false }
  has_just_failed = visits.last_where(visit => visit.page == page) is some(last)
    and not last.is_good
    and @is_fresh(page, last, now)
  is_running = visits.any(visit => visit.page == page and (visit.end is not some(end) or end > now))
  @turn(page, visits) is not none or not (has_just_failed or is_running)
}

fn Model.is_ready(self, page: Page, visits: [Visit], now: MonotonicTime) -> Bool {
  pause = @pauses.get(page.host) else usual_pause
  @is_wanted(page, visits, now)
    and visits.all(
      visit => visit.page.host != page.host or (visit.end is some(end) and now - end >= pause)
    )
}

// No history here is as long as a day, so every visit counts against the budget.
fn Model.has_room(self, visits: [Visit], now: MonotonicTime) -> Bool {
  visits.size < @budget and visits.count(visit => visit.end is not some(end) or end > now) < jobs
}

// Every pause here is short, so each page that a closing site wants will need one of the budget.
fn Model.is_held_back(self, page: Page, visits: [Visit], now: MonotonicTime) -> Bool {
  needed = Page.all.count(other => @closing.has(other.host) and @is_wanted(other, visits, now))
  not @closing.has(page.host) and visits.size + needed >= @budget
}

fn Model.goes_before(self, page: Page, other: Page, visits: [Visit]) -> Bool {
  if @closing.has(page.host) != @closing.has(other.host) { return @closing.has(page.host) }
  @turn(page, visits) is some(turn) and turn < (@turn(other, visits) else @asks.size)
}

fn Model.check(edit self) {
  visits = Sites.all()
  for i in @checked_visits..visits.size {
    Visit { page, start, .. } = visits[i]
    expect @is_ready(page, visits[..i], start + @date_error) and @has_room(visits[..i], start)
    expect not @is_held_back(page, visits[..i], start - lag)
    for rival in Page.all {
      if @goes_before(rival, page, visits[..i]) {
        expect not @is_ready(rival, visits[..i], start - lag)
      }
    }
  }

  @checked_visits = visits.size

  // Only what closing sites need, and the pacing of the budget's second half, may hold back a page
  // that's ready.
  now = Clock.monotonic()
  for page in Page.all {
    if @is_held_back(page, visits, now + @date_error) { continue }
    if @closing.has(page.host) or @turn(page, visits) is not none or 2 * visits.size < @budget {
      expect not (@is_ready(page, visits, now - lag) and @has_room(visits, now - lag))
    }
  }

  listed = ask("overdue").lines().map(line => copy line.cut(' ').0)
  report = ask("report")
  later = Clock.monotonic() + @date_error
  expect report.starts_with("Budget: {visits.size} of {@budget} used")
  for page in Page.all {
    lines = listed.count(url => url == page.url)
    expect Int(@is_overdue(page, visits, now - lag))
      <= lines
      <= Int(@is_overdue(page, visits, later))
    expect report.contains("\n{page.url}\n") == @added.has(page)
  }

  expect report.count("\n  asked  ") == Page.all.count(page => @turn(page, visits) is not none)
  expect report.count("priority  closing") == @added.count((page, _) => @closing.has(page.host))
}

fn ask(arguments: Str) -> Text {
  result = run_command(arguments)
  expect result.exit_code == 0
  result.stdout
}

fn Model.start_daemon(edit self) {
  Sites.cut_off(Clock.monotonic())
  daemon = start_command(
    "serve --capture fetch --state state --budget {@budget} --jobs {jobs} --pause {usual_pause} --shortest {interval} --longest {interval}"
  )
  expect scenarios.becomes_true(5s, () => daemon.stderr().contains("watching"))
  @daemon = daemon
}

fn Model.act(edit self, action: Action) {
  (began, had_spare) = (Clock.monotonic(), Page.all.filter(page => @has_spare(page)))
  match action {
    :add(page) => {
      _ = @added.get_or_insert(page, Clock.monotonic())
      _ = ask("add {page.url} --ignore 'Fetched *'")
    }
    :remove(page) => {
      was_watched = @added.swap_remove(page) is not none
      @pages_with_spare.swap_remove(page)
      @asks.retain(asked => asked.page != page)
      expect run_command("remove {page.url}").exit_code == Int(not was_watched)
    }
    :now(first, second) => {
      are_watched = @added.has(first) and @added.has(second)
      if are_watched {
        for page in [first, second] { @asks.push(Ask { page, earlier_visits: Sites.all().size }) }
      }

      expect run_command("now {first.url} {second.url}").exit_code == Int(not are_watched)
    }
    :ignore(page, has_spare) => {
      if has_spare and @added.has(page) {
        @pages_with_spare.add(page)
      } else {
        @pages_with_spare.swap_remove(page)
      }

      request = "ignore {page.url} 'Fetched *' {if has_spare { "spare" } else { "" }}"
      expect run_command(request).exit_code == Int(not @added.has(page))
    }
    :ignore_site(host, has_spare) => {
      if has_spare { @hosts_with_spare.add(host) } else { @hosts_with_spare.swap_remove(host) }
      _ = ask("ignore-site {host.name} {if has_spare { "spare" } else { "" }}")
    }
    :pause(host, some(length)) => {
      @pauses[host] = length.time
      _ = ask("pause {host.name} {length.time}")
    }
    :pause(host, none) => {
      @pauses.swap_remove(host)
      _ = ask("pause {host.name}")
    }
    :closing(host) => {
      @closing.add(host)
      _ = ask("closing {host.name}")
    }
    :staying(host) => {
      was_closing = @closing.swap_remove(host)
      expect run_command("staying {host.name}").exit_code == Int(not was_closing)
    }
    :wait(length) => wait(length.time)
    :set_date(is_forward) => {
      move_clock(if is_forward { 48h } else { -48h })
      wait(61s)  // The daemon has a minute to notice, before a power cut could mislead it.
    }
    :stop => {
      daemon = @daemon else panic("it has been started")
      daemon.signal(:term)
      expect daemon.wait_for_exit(5s) == 0
      @start_daemon()
    }
    :crash => {
      kill()
      @start_daemon()
    }
    :power_cut => {
      power_loss()
      @date_error += 1ms
      write_file(boot_id, "boot {Random.below(1 << 60)}")
      @start_daemon()
    }
  }

  for page in Page.all {
    if @has_spare(page) != had_spare.has(page) { @patterns_changed[page] = began }
  }
}

fn play(actions: [Action], budget: Int) {
  sim.set_max_delay(0ms)  // The model goes by exact times.
  files: [(Str, [u8])] = [(boot_id, "first")]
  scenarios.run(main.main, autostart: false, files: files, other_programs: _ => fetch(), () => {
    var model = Model { budget }
    model.start_daemon()
    for action in Page.all.map(page => Action.add(page)) + actions + [:wait(:long)] {
      model.act(action)
      wait(1013ms)
      model.check()
    }
  })
}

test "the daemon does what a plain record of requests and visits calls for" (
  actions: Actions,
  is_budget_tight: Bool,
) {
  set_time_limit(120s)
  play(actions, if is_budget_tight { 12 } else { 1000 })
}

test "a site's settings and visits outlast each kind of restart, under a date that's wrong" {
  changes: List<Action> = [
    :pause(:a, :long),
    :closing(:c),
    :set_date(each(true, false)),
    :closing(:a),
    :staying(:a),
    :remove(:contact),
  ]

  restart = each(Action.stop, Action.crash, Action.power_cut)
  play(changes + [restart, :add(:contact), :wait(:medium), restart], 1000)
}

test "new patterns bring forward only the page that failed for boilerplate" {
  request = each(Action.ignore(:empty, true), Action.ignore_site(:c, true))
  changes: List<Action> = [:remove(:contact), :wait(:medium), :wait(:medium), request]
  play(changes + [:ignore_site(:a, true), :ignore_site(:b, true), :wait(:medium)], 1000)
}

test "pages that are asked for keep their turns through each kind of restart" {
  asks: List<Action> = [:now(:gone, :news), :now(:contact, :gone), :now(:events, :empty)]
  restart = each(Action.stop, Action.crash, Action.power_cut)
  play(
    asks + [:closing(:c), restart, :wait(:medium)] + asks + [:wait(:medium), restart],
    each(12, 1000),
  )
}

test "pages that are asked for leave a slow closing site what it needs, through each kind of restart" {
  asks: List<Action> = [:now(:news, :events), :wait(:medium)]
  restart = each(Action.stop, Action.crash, Action.power_cut)
  slow: List<Action> = [:pause(:c, :long), :closing(:c)]
  play(slow + asks + asks + [restart] + asks + asks + asks + [:staying(:c)], 12)
}
