// Announces closings to the real daemon, on a simulated machine.
import exec { Script }
import server/scenarios { move_clock, run_command, wait }
import ./machine {
  Stop, ask, no_pause, reboot, set_date, start_daemon, started, stop, with_machine,
}

with scenarios

test "announcing a closing again without a date erases the date" {
  with_machine(() => {
    _ = start_daemon(no_pause)
    _ = ask("add http://a.example/")
    expect ask("closing a.example 2030-06-30") == "a.example (1 page) is closing on 2030-06-30\n"
    expect ask("report").contains(
      "  priority  closing on 2030-06-30, so it's due once after the announcement, and again the day before\n"
    )

    expect ask("closing a.example") == "a.example (1 page) is closing\n"
    expect ask("report").contains("  priority  closing, so it's due once after the announcement\n")
  })
}

test "a site that's announced as closing jumps the queue, until that's taken back" {
  with_machine(() => {
    _ = start_daemon("--budget 100 --jobs 1 --pause 0s")
    _ = ask("add http://a.example/1 http://a.example/2 http://b.example/1 http://b.example/2")
    expect ask("closing b.example 2027-03-20") == "b.example (2 pages) is closing on 2027-03-20\n"
    wait(15s)
    text = ask("report http://b.example/2")
    expect text.contains("6h, because the first guess is 1d, and a closing site gets up to 4 times")
    expect text.contains("priority  closing on 2027-03-20")

    expect ask("staying b.example") == "b.example (2 pages) is no longer closing\n"
    expect run_command("staying b.example").exit_code == 1
    wait(10s)
    expect started() == ["http://a.example/1", "http://b.example/1", "http://a.example/2"]
  })
}

test "a closing date goes by the calendar, even if that has been corrected" {
  with_machine(() => {
    _ = start_daemon()
    _ = ask("closing a.example 2027-03-20")
    _ = ask("add http://a.example")
    wait(1m)
    move_clock(24h * 17 + 13h)  // It's now 22:01 on March 18.
    expect ask("report").contains("due in 1h 59m")
  })
}

// Announces in May that a.example closes on 2030-06-30, and adds its page at this time. The site is
// down, and captures take no time.
fn watch_closing_site_from(date: Str) {
  Exec.register("fetch", Script { code: 22 }, ["http://a.example/"])
  set_date("2030-05-01T00:00:00Z")
  _ = start_daemon()
  _ = ask("closing a.example 2030-06-30")
  reboot()
  set_date(date)
  _ = start_daemon()
  _ = ask("add http://a.example")
}

// Waits this many hours, and returns which of them saw a capture start, counting from 1.
fn hours_with_tries(hours: Int) -> List<Int> {
  var found = List<Int>()
  for hour in 1..=hours {
    before = started().size
    wait(1h)
    found.grow_by(started().size - before, hour)
  }

  found
}

// Ends just after 00:00 on June 29. The page has failed then, and six times up to 12:00 on June 28.
fn fail_into_last_day() {
  watch_closing_site_from("2030-06-27T05:00:00Z")
  wait(10s)
  expect hours_with_tries(43) == [1, 3, 7, 15, 31, 43]
}

test "a site that comes back on its last day is captured, however often it had failed" {
  with_machine(() => {
    fail_into_last_day()
    expect hours_with_tries(5) == [4]
    if each(true, false) {
      stop(each(Stop.all))
      _ = start_daemon()
    }

    for command in ["report", "overdue"] {
      expect ask(command).contains("can be tried again in 2h 59m\n")
    }

    expect hours_with_tries(5) == [3]
    Exec.register_once("fetch", Script { steps: [:stdout("News\n")] }, ["http://a.example/"])
    expect hours_with_tries(2) == [2] and ask("overdue") == ""
  })
}

test "a site that never comes back is tried every four hours, until its last day is over" {
  with_machine(() => {
    fail_into_last_day()
    expect hours_with_tries(36) == [4, 8, 12, 16, 20, 24]
    expect ask("overdue").contains("can be tried again in 29d 11h\n")
  })
}

test "a page has its usual delay again once it's no longer its site's last day" {
  with_machine(() => {
    fail_into_last_day()
    expect hours_with_tries(5) == [4]
    _ = ask(each("staying a.example", "closing a.example 2030-12-31"))
    text = ask("report")
    expect text.contains("8 in a row") and text.contains("can be tried again in 5d 6h\n")
    expect hours_with_tries(127) == [127]
  })
}

test "a page that first fails on its site's last day keeps the delays that are under four hours" {
  with_machine(() => {
    watch_closing_site_from("2030-06-29T00:00:00Z")
    wait(10s)
    expect hours_with_tries(36) == [1, 3, 7, 11, 15, 19, 23, 27]
  })
}
