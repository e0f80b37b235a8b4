import json
import server/scenarios
import ./address
import ./cadence { Bounds }
import ./machine { ask, start_daemon, with_machine }
import ./outlook { Policy }
import ./page { Capture, Outcome }
import ./protocol { Request }
import ./requests { carry_out, with_captured_page }
import ./samples { at }
import ./state { State }

with scenarios

const policy = Policy {
  budget: 3,
  jobs: 1,
  pause: 1m,
  bounds: Bounds { shortest: 1h, longest: 48h },
}

fn schedule_at(state: State, time: Duration) -> Schedule {
  Schedule.new(state, policy, at(time), at(time))
}

fn visit(edit state: State, url: Str, time: Duration, outcome: Outcome) {
  target = address.parse(url)
  state.apply(:start(target), at(time))
  state.apply(:end(target.site, outcome), at(time))
}

fn example() -> State {
  var state = State.new()
  state.apply(:watch([address.parse("http://a/news")], ["Visitors: *"]), at(0s))
  state.apply(:watch([address.parse("http://a/about"), address.parse("http://b/")], []), at(0s))
  for days in 0..2 {
    visit(edit state, "http://a/news", 24h * days, :captured(Capture {
      fingerprint: [u8(days); 32],
    }))

    visit(edit state, "http://a/about", 24h * days, :captured(Capture { fingerprint: [0; 32] }))
  }

  visit(edit state, "http://b/", 37h, :failed("exit code 22"))
  state
}

test "the report explains each interval" {
  state = example()
  expect explain(schedule_at(state, 37h + 15m), state.pages.keys()) == """
    Budget: 3 of 3 used in the last 24 hours, 0 running now.
    Pages: 3, with 2 overdue. Their intervals call for 3.5 captures a day.

    http://a/news
      interval  12h, because it has an even chance of changing in 12h
      evidence  changed in 1 of 1 comparison, over 1d
      site      a, with a pause of 1m
      captured  13h 15m ago
      next      overdue by 1h 15m: the budget is spent, and has room again in 10h 45m
      ignoring  Visitors: *

    http://a/about
      interval  2d, because it has an even chance of changing in 2d 9h, but no interval is over 2d
      evidence  changed in 0 of 1 comparison, over 1d
      site      a, with a pause of 1m
      captured  13h 15m ago
      next      due in 1d 10h

    http://b/
      interval  1d, because the first guess is 1d
      evidence  none, until two captures have succeeded
      site      b, with a pause of 1m
      captured  not yet
      failures  1 in a row, the last 15m ago: exit code 22
      next      overdue by 1d 13h: it failed, and can be tried again in 45m

    """
}

test "overdue pages are listed with their reasons" {
  state = example()
  expect list_overdue(schedule_at(state, 37h + 15m)) == """
    http://b/      1d 13h late  it failed, and can be tried again in 45m
    http://a/news  1h 15m late  the budget is spent, and has room again in 10h 45m

    """
  expect list_overdue(schedule_at(State.new(), 0s)) == ""
}

test rough {
  0s          => "0s"
  59s + 600ms => "1m"
  61s         => "1m 1s"
  1h + 59s    => "1h"
  47h + 59m   => "1d 23h"
  24h * 400   => "400d"
}

test "one very long address doesn't widen every line of the overdue list" {
  var state = State.new()
  long = "http://b/{"x".repeat(5000)}"
  state.apply(:watch([address.parse("http://a/"), address.parse(long)], []), at(0s))
  expect list_overdue(schedule_at(state, 1m))
    == "{"http://a/".pad_end(100)}  1m late  about to start\n{long}  1m late  about to start\n"
}

test "a page is listed whatever it's waiting for" {
  var state = State.new()
  urls = ["http://a/1", "http://a/2", "http://b/1", "http://b/2", "http://c/"]
  state.apply(:watch(urls.map(url => address.parse(url)), []), at(0s))
  visit(edit state, "http://b/1", 0s, :captured(Capture { fingerprint: [0; 32] }))
  state.apply(:start(address.parse("http://a/1")), at(0s))
  for (budget, jobs, last_reason) in [
    (9, 1, "as many captures are running as --jobs allows"),
    (4, 2, "the budget is running low, so the next capture is in 5h 59m"),
    (9, 2, "about to start"),
  ] {
    schedule = Schedule.new(state, Policy { ..policy, budget, jobs }, at(10s), at(10s))
    expect list_overdue(schedule) == """
      http://a/1  10s late  being captured now
      http://a/2  10s late  its site has a capture running
      http://b/2  10s late  its site's pause ends in 50s
      http://c/   10s late  {last_reason}

      """
  }
}

// Adds a page with a comparison for each letter of `history`, which is x for a change.
fn add_history(edit state: State, url: Str, history: Str, gap: Duration = 24h) {
  state.apply(:watch([address.parse(url)], []), at(0s))
  for visits in 0..=history.size {
    version = u8(history[..visits].count("x"))
    visit(edit state, url, gap * visits, :captured(Capture { fingerprint: [version; 32] }))
  }
}

test "a page is noisy if its last five comparisons all found a change" {
  var state = State.new()
  add_history(edit state, "http://b/", "xxxx")
  add_history(edit state, "http://c/", "xxxxx.")
  add_history(edit state, "http://d/", "xxxxx.xxxx")
  state.apply(:watch([address.parse("http://e/")], []), at(0s))
  expect list_noisy(schedule_at(state, 999h)) == ""

  add_history(edit state, "http://a/", ".xxxxx")
  visit(edit state, "http://a/", 200h, :failed("exit code 22"))
  expect list_noisy(schedule_at(state, 999h)) == "http://a/  every 10h 47m\n"
}

test "noisy pages are listed by interval, and then by address" {
  var state = State.new()
  add_history(edit state, "http://a/", "xxxxx")
  add_history(edit state, "http://d/news", "xxxxx", gap: 1m)
  add_history(edit state, "http://c/", "xxxxx", gap: 2m)
  add_history(edit state, "http://b/", "xxxxx")
  state.apply(:set_closing(address.Site("b"), Closing { announced: at(0s), date: none }), at(0s))
  expect list_noisy(schedule_at(state, 999h)) == """
    http://c/      every 1h
    http://d/news  every 1h
    http://b/      every 1h 40m
    http://a/      every 6h 41m

    """

  add_history(edit state, "http://e/{"x".repeat(5000)}", "xxxxx")
  expect list_noisy(schedule_at(state, 999h)).starts_with("{"http://c/".pad_end(100)}  every 1h\n")
}

test "a site's patterns are listed after a page's own, and are safe to print" {
  var state = with_captured_page()
  _ = carry_out(edit state, `{"command":"ignore-site","site":"a","patterns":["\u001b*"]}`)
  expect carry_out(edit state, `{"command":"report"}`)
    .ends_with("  ignoring  x*\n  ignoring  �* (whole site)\n")
}

test "a page that's named many times is explained once" {
  var state = with_captured_page()
  expect carry_out(
    edit state,
    `{"command":"report","urls":["http://a","http://a/#1","http://a/#2"]}`,
  ) == carry_out(edit state, `{"command":"report","urls":["http://a"]}`)
}

type Few = Int where 0 <= it <= 2

test "however a report's pages are mixed, it has each site's patterns once" (
  named: List<(Few, Few)>,
) {
  // Site n has n patterns, and page n has n of its own.
  var state = State.new()
  for site in 0..=2 {
    patterns = List.filled_by(site, n => "site{site} {n}")
    state.apply(:set_site_patterns(Site("site{site}"), patterns), at(0s))
    for own in 0..=2 {
      state.apply(
        :watch([address.parse("http://site{site}/{own}")], List.filled(own, "own")),
        at(0s),
      )
    }
  }

  shown = if named.is_empty() {
    List.filled_by(9, n => (n / 3, n % 3))
  } else {
    Set.of(named.map(((site, own)) => (Int(site), Int(own)))).keys()
  }

  urls = named.map(((site, own)) => "http://site{site}/{own}")
  text = carry_out(edit state, json.encode(Request.report(protocol.Report { urls })))
  for at, (site, own) in shown {
    var expected = "  ignoring  own\n".repeat(own)
    if not shown[..at].any(earlier => earlier.0 == site) {
      for n in 0..site { expected.add("  ignoring  site{site} {n} (whole site)\n") }
    } else if site > 0 {
      expected.add("  ignoring  the whole site's patterns, as above\n")
    }

    entry = text.split_text("\nhttp://").get(at + 1) else panic("each page has one")
    expect entry.starts_with("site{site}/{own}\n") and entry.ends_with("about to start\n{expected}")
  }
}

test "a report lists a site's patterns under the first of its pages that it shows" {
  with_machine(() => {
    (a, b) = ("http://choir.example/a", "http://choir.example/b")
    _ = start_daemon()
    for request in [
      "ignore-site choir.example 'Visitors: *'",
      "add {a}",
      "add {b} --ignore Footer",
    ] {
      _ = ask(request)
    }

    whole = ask("report")
    expect whole.contains("  ignoring  Visitors: * (whole site)\n\n{b}\n")
    expect whole.ends_with("  ignoring  Footer\n  ignoring  the whole site's patterns, as above\n")
    expect ask("report {b}").ends_with("  ignoring  Footer\n  ignoring  Visitors: * (whole site)\n")
  })
}
