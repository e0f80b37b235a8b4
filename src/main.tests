// These tests run the real daemon and its clients on a simulated machine.
import exec { Script }
import system
import tasks
import server/scenarios { kill, move_clock, run_command, wait }
import ./machine {
  Stop, ask, next_capture, no_pause, reboot, set_date, start_daemon, started, stop, with_machine,
}

with scenarios

test "of several volunteers who add a page at once, one is first" {
  with_machine(() => {
    _ = start_daemon()
    replies = simulate(only: [], () => tasks.map_index(3, _ => ask("add http://a.example")))
    expect replies.count(reply => reply.starts_with("watching")) == 1
    expect replies.count(reply => reply.starts_with("already watching")) == 2
  })
}

test "a second daemon can share neither the folder nor the socket" {
  with_machine(() => {
    first = start_daemon()
    expect run_command(
      "--socket other.sock serve --capture fetch --state state --budget 1"
    ).exit_code == 1
    expect run_command("serve --capture fetch --state other --budget 1").exit_code == 1
    _ = ask("add http://a.example")
    first.signal(:term)
    expect first.wait_for_exit(1s) == 0
  })
}

test "a bad command line exits with 2, and a missing daemon with 3" {
  with_machine(() => {
    for options in [
      "",
      "--budget 0",
      "--budget 1 --pause=-1s",
      "--budget 1 --shortest 2h --longest 1h",
    ] {
      expect run_command("serve --capture fetch --state state {options}").exit_code == 2
    }

    expect run_command("add").exit_code == 2
    expect run_command("add http://a.example").exit_code == 3
  })
}

test "--socket comes before the variable, and what isn't UTF-8 is refused without a daemon" {
  with_machine(() => {
    _ = start_daemon(no_pause)
    variable = "LOOKAGAIN_SOCKET=none.sock"
    expect run_command("{variable} overdue").exit_code == 3
    expect run_command("{variable} --socket lookagain.sock overdue").exit_code == 0
    expect is_refused_as_not_utf8(concat(["{variable} add http://a.org/caf", [0xe9]]))
  })
}

test "a capture that a crash cut off has failed, and is followed by a whole pause" {
  with_machine(() => {
    _ = start_daemon()
    _ = ask("add http://a.example/1 http://a.example/2")
    wait(5s)
    kill()
    wait(5m)
    daemon = start_daemon()
    wait(59s)
    expect started().size == 1 and daemon.stderr().contains("the daemon was stopped")
    wait(2s)
    expect started() == ["http://a.example/1", "http://a.example/2"]
  })
}

test "the daemon doesn't start without its capture command" {
  with_machine(() => {
    Exec.only_scripts = true
    expect run_command("serve --capture missing --state state --budget 1").exit_code == 1
  })
}

test "a change in boilerplate isn't a change, and any other is" {
  with_machine(() => {
    for content in ["news\nVisitors: 1\n", "news\nVisitors: 2\n", "more news\nVisitors: 2\n"] {
      next_capture([:stdout(copy content)])
    }

    _ = start_daemon("--budget 100 --shortest 2m --longest 2m")
    _ = ask("add http://a.example --ignore 'Visitors: *'")
    wait(3m)
    expect ask("report").contains("changed in 0 of 1 comparison")
    wait(2m)
    expect ask("report http://a.example").contains("changed in 1 of 2 comparisons")
    expect ask("overdue") == ""
  })
}

table Mishap | reason: Str {
  bad_exit   | "exit code 22: 503"
  silence    | "printed nothing"
  hang       | "timed out"
  flood      | "printed more than --max-bytes"
}

test "a capture that fails is no evidence, even if it printed the same page" {
  with_machine(() => {
    mishap = each(Mishap.all)
    next_capture([:stdout("hello\n")])
    match mishap {
      :bad_exit => next_capture([:stdout("hello\n"), :stderr("503\n")], code: 22)
      :silence => next_capture([])
      :hang => next_capture([:stdout("hello\n"), :sleep(1h)])
      :flood => next_capture([:stdout("hello\n"), :stdout("!")])
    }

    _ = start_daemon("--budget 100 --shortest 2m --longest 2m --timeout 30s --max-bytes 6")
    _ = ask("add http://a.example")
    wait(3m)
    text = ask("report")
    expect text.contains("evidence  none") and text.contains(mishap.reason)
    expect ask("overdue").starts_with("http://a.example/  1m late  it failed")
    wait(2m)
    expect ask("report").contains("changed in 0 of 1 comparison") and ask("overdue") == ""
  })
}

test "a site that's announced as closing jumps the queue, until that's taken back" {
  with_machine(() => {
    _ = start_daemon("--budget 100 --jobs 1 --pause 0s")
    _ = ask("add http://a.example/1 http://a.example/2 http://b.example/1 http://b.example/2")
    expect ask("closing b.example 2027-03-20") == "b.example (2 pages) is closing on 2027-03-20\n"
    wait(15s)
    text = ask("report http://b.example/2")
    expect text.contains("6h, because the first guess is 1d, and a closing site gets up to 4 times")
    expect text.contains("priority  closing on 2027-03-20")

    expect ask("staying b.example") == "b.example (2 pages) is no longer closing\n"
    expect run_command("staying b.example").exit_code == 1
    wait(10s)
    expect started() == ["http://a.example/1", "http://b.example/1", "http://a.example/2"]
  })
}

test "a closing date goes by the calendar, even if that has been corrected" {
  with_machine(() => {
    _ = start_daemon()
    _ = ask("closing a.example 2027-03-20")
    _ = ask("add http://a.example")
    wait(1m)
    move_clock(24h * 17 + 13h)  // It's now 22:01 on March 18.
    expect ask("report").contains("due in 1h 59m")
  })
}

test "all that a command prints is compared, in whatever pieces it comes, and none of its errors" {
  with_machine(() => {
    next_capture([:stdout("news\nend\n")])
    next_capture([:stdout("ne"), :sleep(1s), :stderr("slow\n"), :sleep(1s), :stdout("ws\nend\n")])
    next_capture([:stdout("more news\n"), :sleep(1s), :stdout("end\n")])
    _ = start_daemon("--budget 100 --shortest 2m --longest 2m")
    _ = ask("add http://a.example")
    wait(3m)
    expect ask("report").contains("changed in 0 of 1 comparison")
    wait(2m)
    expect ask("report").contains("changed in 1 of 2 comparisons")
  })
}

test "each pattern counts, even if it's given while the page is being captured" {
  with_machine(() => {
    next_capture([:sleep(10s), :stdout("news\nVisitors: 1\nTime: 1\n")])
    next_capture([:stdout("news\nVisitors: 2\nTime: 2\n")])
    _ = start_daemon("--budget 100 --shortest 2m --longest 2m")
    _ = ask("add http://a.example")
    _ = ask("ignore http://a.example 'Visitors: *' 'Time: *'")
    wait(3m)
    expect ask("report").contains("changed in 0 of 1 comparison")
  })
}

test "a command that prints too much is stopped without waiting for its time limit" {
  with_machine(() => {
    next_capture([:stdout("far too much\n"), :sleep(1h)])
    _ = start_daemon("--budget 100 --max-bytes 6")
    _ = ask("add http://a.example")
    wait(5s)
    expect ask("report").contains("printed more than --max-bytes")
  })
}

test "a command that can't be started has failed, and counts against the budget" {
  with_machine(() => {
    _ = start_daemon()
    Exec.register_once("fetch", Script { runnable: false })
    _ = ask("add http://a.example")
    wait(5s)
    text = ask("report")
    expect text.starts_with("Budget: 1 of 100 used in the last 24 hours, 0 running")
    expect text.contains("captured  not yet") and text.contains("couldn't start")
  })
}

test "a capture of nothing but boilerplate and blank lines has failed, and is tried again" {
  with_machine(() => {
    for content in ["Fetched 1\nNews\n", "Fetched 2\n\n  \n", "Fetched 3\nNews\n"] {
      next_capture([:stdout(copy content)])
    }

    daemon = start_daemon()
    _ = ask("add http://a.example --ignore 'Fetched *'")
    wait(24h + 30m)
    expect daemon.stderr().contains("printed nothing but boilerplate")
    if each(true, false) {
      reboot()
      _ = start_daemon()
    }

    failed = ask("report")
    expect failed.starts_with("Budget: 1 of 100 used") and failed.contains("evidence  none")
    expect failed.contains("failures  1 in a row")
    expect failed.contains("ago: printed nothing but boilerplate\n")
    expect ask("overdue").starts_with("http://a.example/  30m late  it failed")

    wait(1h)
    mended = ask("report")
    expect mended.contains("changed in 0 of 1 comparison") and not mended.contains("failures")
    expect ask("overdue") == ""
  })
}

test "a page that a pattern swallows whole isn't captured until the pattern is taken away" {
  with_machine(() => {
    for _ in 0..2 { next_capture([:stdout("<html>News Visitors: 7</html>")]) }
    _ = start_daemon()
    _ = ask("add http://a.example --ignore '*Visitors: *'")
    wait(5s)
    text = ask("report")
    expect text.contains("captured  not yet") and text.contains("printed nothing but boilerplate")

    _ = ask("ignore http://a.example")
    wait(1m)  // The site gets its pause first.
    expect ask("report").contains("captured  5s ago") and ask("overdue") == ""
  })
}

test "the other failures keep their reasons, even if every line is boilerplate" {
  with_machine(() => {
    (content, code, reason) = each(("\n", 0, "printed nothing"), ("News", 1, "exit code 1"))
    next_capture([:stdout(copy content)], code)
    _ = start_daemon()
    _ = ask("add http://a.example --ignore '*'")
    wait(5s)
    expect ask("report").contains("ago: {reason}\n")
  })
}

test "whether a capture is all boilerplate goes by the patterns when it ends" {
  with_machine(() => {
    _ = start_daemon()
    _ = ask("add http://a.example")
    _ = ask("add http://b.example --ignore hello")
    wait(5s)
    _ = ask("ignore http://a.example hello")
    _ = ask("ignore http://b.example")
    wait(10s)
    expect ask("report http://a.example").contains("printed nothing but boilerplate")
    expect ask("report http://b.example").contains("captured  5s ago")
  })
}

// Announces in May that a.example closes on 2030-06-30, and adds its page at this time. The site is
// down, and captures take no time.
fn watch_closing_site_from(date: Str) {
  Exec.register("fetch", Script { code: 22 }, ["http://a.example/"])
  set_date("2030-05-01T00:00:00Z")
  _ = start_daemon()
  _ = ask("closing a.example 2030-06-30")
  reboot()
  set_date(date)
  _ = start_daemon()
  _ = ask("add http://a.example")
}

// Waits this many hours, and returns which of them saw a capture start, counting from 1.
fn hours_with_tries(hours: Int) -> List<Int> {
  var found = List<Int>()
  for hour in 1..=hours {
    before = started().size
    wait(1h)
    found.grow_by(started().size - before, hour)
  }

  found
}

// Ends just after 00:00 on June 29. The page has failed then, and six times up to 12:00 on June 28.
fn fail_into_last_day() {
  watch_closing_site_from("2030-06-27T05:00:00Z")
  wait(10s)
  expect hours_with_tries(43) == [1, 3, 7, 15, 31, 43]
}

test "a site that comes back on its last day is captured, however often it had failed" {
  with_machine(() => {
    fail_into_last_day()
    expect hours_with_tries(5) == [4]
    if each(true, false) {
      stop(each(Stop.all))
      _ = start_daemon()
    }

    for command in ["report", "overdue"] {
      expect ask(command).contains("can be tried again in 2h 59m\n")
    }

    expect hours_with_tries(5) == [3]
    Exec.register_once("fetch", Script { steps: [:stdout("News\n")] }, ["http://a.example/"])
    expect hours_with_tries(2) == [2] and ask("overdue") == ""
  })
}

test "a site that never comes back is tried every four hours, until its last day is over" {
  with_machine(() => {
    fail_into_last_day()
    expect hours_with_tries(36) == [4, 8, 12, 16, 20, 24]
    expect ask("overdue").contains("can be tried again in 29d 11h\n")
  })
}

test "a page has its usual delay again once it's no longer its site's last day" {
  with_machine(() => {
    fail_into_last_day()
    expect hours_with_tries(5) == [4]
    _ = ask(each("staying a.example", "closing a.example 2030-12-31"))
    text = ask("report")
    expect text.contains("8 in a row") and text.contains("can be tried again in 5d 6h\n")
    expect hours_with_tries(127) == [127]
  })
}

test "a page that first fails on its site's last day keeps the delays that are under four hours" {
  with_machine(() => {
    watch_closing_site_from("2030-06-29T00:00:00Z")
    wait(10s)
    expect hours_with_tries(36) == [1, 3, 7, 11, 15, 19, 23, 27]
  })
}

fn is_refused_as_not_utf8(arguments: [u8]) -> Bool {
  result = run_command(system.decode_file_name(arguments))
  result.exit_code == 1 and result.stdout == "" and result.stderr.contains("isn't UTF-8")
}

test "a Latin-1 address or pattern is refused whole, and isn't turned into another" {
  with_machine(() => {
    _ = start_daemon()
    expect is_refused_as_not_utf8(concat(["add http://ok.org/ http://a.org/caf", [0xe9]]))
    expect ask("report").contains("Pages: 0,")
    expect ask("add http://a.org/caf%E9 http://a.org/café")
      == "watching http://a.org/caf%E9\nwatching http://a.org/caf%C3%A9\n"

    command = each("ignore http://a.org/café", "ignore-site a.org")
    _ = ask("{command} Header")
    expect is_refused_as_not_utf8(concat(["{command} Footer 'Besucherz", [0xe4], "hler: *'"]))
    report = ask("report http://a.org/café")
    expect report.contains("ignoring  Header") and report.count("ignoring") == 1
  })
}

// Each place where a command takes a URL, a site or a pattern has a _ in one of these.
const templates: List<Text> = [
  "add http://b/ http://a/_",
  "add http://b/#_",
  "add http://b/ --ignore x --ignore _",
  "remove http://a/ http://a/_",
  "now http://a/ http://a/_",
  "ignore http://a/#_ x",
  "ignore http://a/ x _",
  "ignore-site a/_ x",
  "ignore-site a x _",
  "pause a_ 5m",
  "closing a/_",
  "staying a/_",
  "report http://a/#_",
  "changes http://a/#_",
]

type HighByte = u8 where it >= 0x80

test "no command takes bytes that aren't UTF-8, wherever they are" (drawn: List<HighByte>) {
  odd = concat([drawn.map(byte => u8(byte)), [0xe9]])
  with_machine(() => {
    _ = start_daemon()
    _ = ask("add http://a/")
    wait(15s)
    saved = scenarios.read_file_bytes("state/journal.0") else panic("it has a journal")
    for template in templates {
      expect is_refused_as_not_utf8(template.bytes.replace("_", odd))
    }

    expect scenarios.read_file_bytes("state/journal.0") == saved
  })
}

test "an address in UTF-8 arrives just as it was typed" {
  // The last is one of the characters that stand for other bytes in an argument.
  typed = each("é", "日本", "�", "\u{10fee9}")
  with_machine(() => {
    _ = start_daemon()
    added = ask(system.decode_file_name("add http://a/{typed}"))
    expect added == "watching http://a/{typed.percent_encode()}\n"
  })
}
