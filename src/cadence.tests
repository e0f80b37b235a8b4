import server/scenarios { wait }
import ./machine {
  ask, maybe_restart, next_capture, start_daemon, started, wait_exactly, watch, with_machine,
}
import ./page { Capture }
import ./samples { at, new_page, showing }

with scenarios

const bounds = Bounds { shortest: 1h, longest: 24h * 30 }

// Visits a page each time that it's due, and returns the intervals in minutes.
fn intervals(visits: Int, content: fn(Int) -> Text) -> List<Int> {
  var watched = new_page(), minutes = List<Int>()
  for visit in 0..visits {
    watched.record(showing(content(visit)), due(watched, bounds, none))
    minutes.push((interval(watched, bounds, none) + 30s) / 1m)
  }

  minutes
}

test "a new page is due at once" { expect due(new_page(), bounds, none) == at(0s) }

test "a page that always changes is soon visited as often as is allowed" {
  found = intervals(8, visit => "edition {visit}")
  expect found[..2] == [1440, 720] and found.reversed().is_sorted() and found[7] == 60
}

test "a page that never changes is soon visited as seldom as is allowed" {
  found = intervals(8, _ => "the same")
  expect found[..2] == [1440, 3470] and found.is_sorted() and found[7] == 30 * 1440
}

test "the delay doubles with each failure, up to the longest interval, and the page stays due" {
  var failing = new_page(), hours = List<Int>()
  expect retry_at(failing, bounds, none) is none
  for _ in 0..100 {
    failing.record(:failed("down"), at(5h))
    hours.push(((retry_at(failing, bounds, none) else panic("it failed")) - at(5h)) / 1h)
  }

  expect hours[..4] == [1, 2, 4, 8] and hours[9..11] == [512, 720] and hours[99] == 720
  expect due(failing, bounds, none) == at(0s)
}

fn captured_at(time: Duration) -> Page {
  var watched = new_page()
  watched.record(:captured(Capture { fingerprint: [0; 32] }), at(time))
  watched
}

test "a closing site's page is due at the announcement, four times as often, and on the last day" {
  calls = Calls { announced: at(10h), last_day: at(100h) }
  expect due(captured_at(0s), bounds, calls) == at(6h)
  expect due(captured_at(8h), bounds, calls) == at(10h)
  expect due(captured_at(10h), bounds, calls) == at(16h)
  expect due(captured_at(97h), bounds, calls) == at(100h)
  expect due(captured_at(99h + 30m), bounds, calls) == at(100h + 30m)
  expect due(captured_at(100h), bounds, calls) == at(106h)
}

test "a page that has failed for weeks gets another try on its site's last day" {
  var failing = new_page()
  for _ in 0..20 { failing.record(:failed("down"), at(20h)) }
  expect retry_at(failing, bounds, Calls { announced: at(10h), last_day: at(100h) }) == at(100h)
}

test "a page that's captured once a day has just the interval that its comparisons give" (
  changes: List<Bool>,
) {
  var watched = captured_at(0s), edition = 0
  for days, is_changed in changes + changes + changes {
    edition += Int(is_changed)
    seen = Capture { fingerprint: [u8.wrap(edition); 32] }
    watched.record(:captured(seen), at(24h * (days + 1)))
    expect ideal_interval(watched) == estimate.half_life(watched.evidence?.comparisons else [])
  }
}

const news = "https://choir.example/news"

// The interval in the report, to its two largest units.
fn interval_of(url: Str) -> Duration {
  words = ask("report {url}").cut_text("  interval  ").1?.cut(',').0 else panic("it has one")
  var total = 0s
  for word in words.words() {
    unit = match word.last_bytes(1) {
      "d" => 24h
      "h" => 1h
      "m" => 1m
      else => 1s
    }

    total += unit * (word[..word.size - 1].to_int() else panic("it's a number"))
  }

  total
}

test "asking again and again for a page that hasn't changed doesn't shorten its interval" {
  with_machine(() => {
    _ = start_daemon()
    watch(news, "News\n")
    wait_exactly(24h)
    wait(5m)
    expect interval_of(news) == 12h
    for _ in 0..25 {
      before = interval_of(news)
      _ = ask("now {news}")
      wait(5m)
      expect interval_of(news) >= before
    }

    expect started().size == 27
  })
}

test "a new page that hasn't changed keeps the first guess, even after a restart" {
  with_machine(() => {
    _ = start_daemon()
    watch(news, "News\n")
    wait(5m)
    next_capture([:stdout("News\n")])
    _ = ask("now {news}")
    wait(1s)
    maybe_restart("--budget 1000 --jobs 1")
    expect ask("report").contains("changed in 0 of 1 comparison") and interval_of(news) == 24h
  })
}
