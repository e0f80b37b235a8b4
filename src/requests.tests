import json
import system { FakeDisk, FakeLog }
import ./cadence { Bounds }
import ./outlook { Policy }
import ./page { Capture }

const policy = Policy {
  budget: 9,
  jobs: 1,
  pause: 1m,
  bounds: Bounds { shortest: 1h, longest: 99h },
}

const now = Moment.epoch()
const empty_archive = Archive { folder: "kept" }

with Fs, Disk, FileInfo, FileControl = FakeDisk.new(), Log = FakeLog.new()

// Answers a line of JSON and makes its change, as the daemon would.
pub fn carry_out(edit state: State, line: Str) -> Text {
  request = json.decode_strict<Request>(line) catch e { panic("the test's request is wrong: {e}") }
  Answer { text, change } = answer(request, Schedule.new(state, policy, now, now), empty_archive)
  if change is some(made) { state.apply(made, now) }
  text
}

pub fn with_captured_page() -> State {
  var state = State.new()
  page = address.parse("http://a/")
  for change in [
    Change.watch([page], ["x*"]),
    :start(page),
    :end(page.site, :captured(Capture { fingerprint: [0; 32] })),
  ] {
    state.apply(change, now)
  }

  state
}

test "adding a page again keeps what was learned" {
  var state = with_captured_page()
  expect carry_out(edit state, `{"command":"add","urls":["HTTP://A","http://b","http://b/#top"]}`)
    == "already watching http://a/, so nothing about it has changed\nwatching http://b/\n"
  expect state.pages["http://a/"] == with_captured_page().pages["http://a/"]
}

test "one bad address refuses the whole request" {
  var state = with_captured_page()
  expect carry_out(edit state, `{"command":"add","urls":["http://b","\u001b[2J"]}`) fails Refusal {
    text: "\"�[2J\" isn't an http or https address with a host name in ASCII",
  }

  expect carry_out(
    edit state,
    `{"command":"remove","urls":["http://a","http://b"]}`,
  ) fails Refusal { text: "\"http://b\" isn't being watched" }

  expect state == with_captured_page()
  expect carry_out(edit state, `{"command":"remove","urls":["http://a"]}`)
    == "no longer watching http://a/\n"
  expect state.pages.is_empty()
}

test "new patterns keep a page's last capture, and the same patterns change nothing" {
  var state = with_captured_page()
  expect carry_out(edit state, `{"command":"ignore","url":"http://a","patterns":["x*"]}`)
    == "http://a/ has 1 pattern\n"
  expect state == with_captured_page()
  expect carry_out(edit state, `{"command":"ignore","url":"http://a","patterns":["y*"]}`)
    == "http://a/ has 1 pattern\n"
  expect state.pages["http://a/"].patterns == ["y*"]
  expect state.pages["http://a/"].evidence?.captured == now
}

test "a pause can't be negative, or be for something that isn't a site" {
  var state = State.new()
  expect carry_out(edit state, `{"command":"pause","site":"a","seconds":-1}`) fails Refusal { .. }
  expect carry_out(edit state, `{"command":"pause","site":"a b","seconds":1}`) fails Refusal { .. }
  expect carry_out(edit state, `{"command":"pause","site":"a","seconds":90}`)
    == "a (0 pages) has a pause of 1m 30s\n"
}

fn add_line(pages: Int, patterns: [Text]) -> Text {
  urls = List.filled_by(pages, n => "http://b/{n}")
  json.encode(Request.add(protocol.Add { urls, patterns: copy patterns }))
}

test "a small request can't store a gigabyte of patterns" {
  var state = State.new()
  request = json.decode<Request>(add_line(10_000, ["x".repeat(100_000)]))
  expect answer(request, Schedule.new(state, policy, now, now), empty_archive) fails Refusal { .. }
}

test "patterns are accepted right up to the limit" {
  var state = State.new()
  over = add_line(1024, ["x".repeat((128 << 10) - 31)])
  expect carry_out(edit state, over) fails Refusal {
    text: "the patterns come to over 128 MiB, with a copy for each page",
  }

  request = json.decode<Request>(add_line(1024, ["x".repeat((128 << 10) - 32)]))
  expect answer(request, Schedule.new(state, policy, now, now), empty_archive).change
    is some(:watch(_, _))
}

test "a site's patterns reach its own pages alone" {
  var state = with_captured_page()
  expect carry_out(
    edit state,
    `{"command":"ignore-site","site":"a b","patterns":[]}`,
  ) fails Refusal { .. }

  expect carry_out(edit state, `{"command":"ignore-site","site":"b","patterns":["y*","z*"]}`)
    == "b (0 pages) has 2 patterns\n"
  expect state.pages == with_captured_page().pages and state.all_patterns("http://a/") == ["x*"]
}

test "each page is asked for once, in the order given, and asking again changes nothing" {
  var state = State.new()
  _ = carry_out(edit state, `{"command":"add","urls":["http://a","http://b"]}`)
  request = `{"command":"now","urls":["http://b","http://a","http://b/#top"]}`
  expect carry_out(edit state, request) == "asked for http://b/\nasked for http://a/\n"
  before = copy state
  expect carry_out(edit state, request) == "asked for http://b/\nasked for http://a/\n"
  expect state == before
}

test "an escaped character makes another page, and a fragment doesn't" {
  var state = State.new()
  urls = ["%7ea", "~a", "#!/news", "#!/about"].map(rest => "http://a.example/{rest}")
  expect carry_out(edit state, json.encode(Request.add(protocol.Add { urls })))
    == "watching http://a.example/%7ea\nwatching http://a.example/~a\nwatching http://a.example/\n"
}
