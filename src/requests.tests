import json
import system { FakeDisk, FakeLog }
import ./cadence { Bounds }
import ./outlook { Policy }
import ./page { Capture }

const policy = Policy {
  budget: 9,
  jobs: 1,
  pause: 1m,
  bounds: Bounds { shortest: 1h, longest: 99h },
}

const now = Moment.epoch()
const empty_archive = Archive { folder: "kept" }

with Fs, Disk, FileInfo, FileControl = FakeDisk.new(), Log = FakeLog.new()

fn ask(edit state: State, line: Str) -> Text {
  request = json.decode_strict<Request>(line) catch e { panic("the test's request is wrong: {e}") }
  Answer { text, change } = answer(request, Schedule.new(state, policy, now, now), empty_archive)
  if change is some(made) { state.apply(made, now) }
  text
}

fn with_captured_page() -> State {
  var state = State.new()
  page = address.parse("http://a/")
  for change in [
    Change.watch([page], ["x*"]),
    :start(page),
    :end(page.site, :captured(Capture { fingerprint: [0; 32] })),
  ] {
    state.apply(change, now)
  }

  state
}

test "adding a page again keeps what was learned" {
  var state = with_captured_page()
  expect ask(edit state, `{"command":"add","urls":["HTTP://A","http://b","http://b/#top"]}`)
    == "already watching http://a/, so nothing about it has changed\nwatching http://b/\n"
  expect state.pages["http://a/"] == with_captured_page().pages["http://a/"]
}

test "one bad address refuses the whole request" {
  var state = with_captured_page()
  expect ask(edit state, `{"command":"add","urls":["http://b","\u001b[2J"]}`) fails Refusal {
    text: "\"�[2J\" isn't an http or https address with a host name in ASCII",
  }

  expect ask(edit state, `{"command":"remove","urls":["http://a","http://b"]}`) fails Refusal {
    text: "\"http://b\" isn't being watched",
  }

  expect state == with_captured_page()
  expect ask(edit state, `{"command":"remove","urls":["http://a"]}`)
    == "no longer watching http://a/\n"
  expect state.pages.is_empty()
}

test "new patterns keep a page's last capture, and the same patterns change nothing" {
  var state = with_captured_page()
  expect ask(edit state, `{"command":"ignore","url":"http://a","patterns":["x*"]}`)
    == "http://a/ has 1 pattern\n"
  expect state == with_captured_page()
  expect ask(edit state, `{"command":"ignore","url":"http://a","patterns":["y*"]}`)
    == "http://a/ has 1 pattern\n"
  expect state.pages["http://a/"].patterns == ["y*"]
  expect state.pages["http://a/"].evidence?.captured == now
}

test "a pause can't be negative, or be for something that isn't a site" {
  var state = State.new()
  expect ask(edit state, `{"command":"pause","site":"a","seconds":-1}`) fails Refusal { .. }
  expect ask(edit state, `{"command":"pause","site":"a b","seconds":1}`) fails Refusal { .. }
  expect ask(edit state, `{"command":"pause","site":"a","seconds":90}`)
    == "a (0 pages) has a pause of 1m 30s\n"
}

fn add_line(pages: Int, patterns: [Text]) -> Text {
  urls = List.filled_by(pages, n => "http://b/{n}")
  json.encode(Request.add(protocol.Add { urls, patterns: copy patterns }))
}

test "a small request can't store a gigabyte of patterns" {
  var state = State.new()
  request = json.decode<Request>(add_line(10_000, ["x".repeat(100_000)]))
  expect answer(request, Schedule.new(state, policy, now, now), empty_archive) fails Refusal { .. }
}

test "a page that's named many times is explained once" {
  var state = with_captured_page()
  expect ask(edit state, `{"command":"report","urls":["http://a","http://a/#1","http://a/#2"]}`)
    == ask(edit state, `{"command":"report","urls":["http://a"]}`)
}

test "patterns are accepted right up to the limit" {
  var state = State.new()
  over = add_line(1024, ["x".repeat((128 << 10) - 31)])
  expect ask(edit state, over) fails Refusal {
    text: "the patterns come to over 128 MiB, with a copy for each page",
  }

  request = json.decode<Request>(add_line(1024, ["x".repeat((128 << 10) - 32)]))
  expect answer(request, Schedule.new(state, policy, now, now), empty_archive).change
    is some(:watch(_, _))
}

test "a site's patterns reach its own pages alone, and are listed after theirs" {
  var state = with_captured_page()
  expect ask(edit state, `{"command":"ignore-site","site":"a b","patterns":[]}`) fails Refusal {
    ..,
  }

  expect ask(edit state, `{"command":"ignore-site","site":"b","patterns":["y*","z*"]}`)
    == "b (0 pages) has 2 patterns\n"
  expect state.pages == with_captured_page().pages and state.all_patterns("http://a/") == ["x*"]

  _ = ask(edit state, `{"command":"ignore-site","site":"a","patterns":["\u001b*"]}`)
  expect ask(edit state, `{"command":"report"}`)
    .ends_with("  ignoring  x*\n  ignoring  �* (whole site)\n")
}

test "each page is asked for once, in the order given, and asking again changes nothing" {
  var state = State.new()
  _ = ask(edit state, `{"command":"add","urls":["http://a","http://b"]}`)
  request = `{"command":"now","urls":["http://b","http://a","http://b/#top"]}`
  expect ask(edit state, request) == "asked for http://b/\nasked for http://a/\n"
  before = copy state
  expect ask(edit state, request) == "asked for http://b/\nasked for http://a/\n"
  expect state == before
}

type Few = Int where 0 <= it <= 2

test "however a report's pages are mixed, it has each site's patterns once" (
  named: List<(Few, Few)>,
) {
  // Site n has n patterns, and page n has n of its own.
  var state = State.new()
  for site in 0..=2 {
    patterns = List.filled_by(site, n => "site{site} {n}")
    state.apply(:set_site_patterns(Site("site{site}"), patterns), now)
    for own in 0..=2 {
      state.apply(:watch([address.parse("http://site{site}/{own}")], List.filled(own, "own")), now)
    }
  }

  shown = if named.is_empty() {
    List.filled_by(9, n => (n / 3, n % 3))
  } else {
    Set.of(named.map(((site, own)) => (Int(site), Int(own)))).keys()
  }

  urls = named.map(((site, own)) => "http://site{site}/{own}")
  text = ask(edit state, json.encode(Request.report(protocol.Report { urls })))
  for at, (site, own) in shown {
    var expected = "  ignoring  own\n".repeat(own)
    if not shown[..at].any(earlier => earlier.0 == site) {
      for n in 0..site { expected.add("  ignoring  site{site} {n} (whole site)\n") }
    } else if site > 0 {
      expected.add("  ignoring  the whole site's patterns, as above\n")
    }

    entry = text.split_text("\nhttp://").get(at + 1) else panic("each page has one")
    expect entry.starts_with("site{site}/{own}\n") and entry.ends_with("about to start\n{expected}")
  }
}

test "an escaped character makes another page, and a fragment doesn't" {
  var state = State.new()
  urls = ["%7ea", "~a", "#!/news", "#!/about"].map(rest => "http://a.example/{rest}")
  expect ask(edit state, json.encode(Request.add(protocol.Add { urls })))
    == "watching http://a.example/%7ea\nwatching http://a.example/~a\nwatching http://a.example/\n"
}
