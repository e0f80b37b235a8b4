import ./samples { at }

table Host | site: Str {
  library  | "library.example"
  choir    | "choir.example"
  garden   | "garden.example"
}

fn Host.page(self) -> Address { Address { url: "http://{@site}/", site: Site(copy @site) } }

test "a site is busy until its capture ends, and then has its pause" {
  page = Host.choir.page()
  var ledger = Ledger.new()
  ledger.start(page)
  expect not ledger.allows(page.site, 0s, 9, at(100h))
  expect ledger.allows(Host.garden.page().site, 1m, 9, at(0s))

  expect ledger.end(page.site, at(100h)) == page.url
  expect ledger.end(page.site, at(101h)) is none
  expect not ledger.allows(page.site, 1m, 9, at(100h + 1m - 1us))
  expect ledger.allows(page.site, 1m, 9, at(100h + 1m))
}

test "the budget comes back a day after each end, even if it was lowered" {
  var ledger = Ledger.new()
  for hour, host in Host.all {
    ledger.start(host.page())
    _ = ledger.end(host.page().site, at(1h * hour))
  }

  expect ledger.spent(at(24h - 1us)) == 3 and ledger.spent(at(24h)) == 2
  expect ledger.time_until_room(4, at(10h)) == 0s
  expect ledger.time_until_room(3, at(10h)) == 14h
  expect ledger.time_until_room(1, at(10h)) == 16h
}

type Hours = Int where 0 <= it <= 25
type Step = start(Host) | end(Host) | wait(Hours)
data Run { host: Host, start: Moment, end: Moment? = none }

test "it agrees with a full list of the captures" (steps: List<Step>) {
  var ledger = Ledger.new(), runs = List<Run>(), now = Moment.epoch()
  for step in steps {
    match step {
      :start(host) => {
        is_rested = runs.all(run => run.host != host or (run.end is some(end) and end + 2h <= now))
        counted = runs.count(run => (run.end else now) + 24h > now)
        is_allowed = ledger.allows(host.page().site, 2h, 2, now)
        expect is_allowed == (is_rested and counted < 2)
        if is_allowed {
          ledger.start(host.page())
          runs.push(Run { host, start: now })
        }
      }
      :end(host) => {
        _ = ledger.end(host.page().site, now)
        for edit run in runs {
          if run.host == host and run.end is none { run.end = now }
        }
      }
      :wait(hours) => now += 1h * hours
    }

    expect runs.count(run => run.start + 24h > now) <= 2
  }
}
