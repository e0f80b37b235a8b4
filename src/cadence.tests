import ./address { Site }
import ./fingerprint

const bounds = Bounds { shortest: 1h, longest: 24h * 30 }

fn at(time: Duration) -> Moment { Moment.epoch() + time }
fn new_page() -> Page { Page.new(Site("example.org"), [], at(0s)) }

// Visits a page each time that it's due, and returns the intervals in minutes.
fn intervals(visits: Int, content: fn(Int) -> Text) -> List<Int> {
  var watched = new_page(), minutes = List<Int>()
  for visit in 0..visits {
    watched.record(:captured(fingerprint.of(content(visit), [])), due(watched, bounds))
    minutes.push((interval(watched, bounds) + 30s) / 1m)
  }

  minutes
}

test "a new page is due at once" { expect due(new_page(), bounds) == at(0s) }

test "a page that always changes is soon visited as often as is allowed" {
  found = intervals(8, visit => "edition {visit}")
  expect found[..2] == [1440, 720] and found.reversed().is_sorted() and found[7] == 60
}

test "a page that never changes is soon visited as seldom as is allowed" {
  found = intervals(8, _ => "the same")
  expect found[..2] == [1440, 3470] and found.is_sorted() and found[7] == 30 * 1440
}

test "the delay doubles with each failure, up to the longest interval, and the page stays due" {
  var failing = new_page(), hours = List<Int>()
  expect retry_at(failing, bounds) is none
  for _ in 0..100 {
    failing.record(:failed("down"), at(5h))
    hours.push(((retry_at(failing, bounds) else panic("it failed")) - at(5h)) / 1h)
  }

  expect hours[..4] == [1, 2, 4, 8] and hours[9..11] == [512, 720] and hours[99] == 720
  expect due(failing, bounds) == at(0s)
}
