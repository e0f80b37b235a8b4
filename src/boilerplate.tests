// Has the real daemon capture pages with boilerplate, on a simulated machine.
import server/scenarios { wait }
import ./machine { ask, next_capture, reboot, start_daemon, with_machine }

with scenarios

test "a change in boilerplate isn't a change, and any other is" {
  with_machine(() => {
    for content in ["news\nVisitors: 1\n", "news\nVisitors: 2\n", "more news\nVisitors: 2\n"] {
      next_capture([:stdout(copy content)])
    }

    _ = start_daemon("--budget 100 --shortest 2m --longest 2m")
    _ = ask("add http://a.example --ignore 'Visitors: *'")
    wait(3m)
    expect ask("report").contains("changed in 0 of 1 comparison")
    wait(2m)
    expect ask("report http://a.example").contains("changed in 1 of 2 comparisons")
    expect ask("overdue") == ""
  })
}

test "each pattern counts, even if it's given while the page is being captured" {
  with_machine(() => {
    next_capture([:sleep(10s), :stdout("news\nVisitors: 1\nTime: 1\n")])
    next_capture([:stdout("news\nVisitors: 2\nTime: 2\n")])
    _ = start_daemon("--budget 100 --shortest 2m --longest 2m")
    _ = ask("add http://a.example")
    _ = ask("ignore http://a.example 'Visitors: *' 'Time: *'")
    wait(3m)
    expect ask("report").contains("changed in 0 of 1 comparison")
  })
}

test "a capture of nothing but boilerplate and blank lines has failed, and is tried again" {
  with_machine(() => {
    for content in ["Fetched 1\nNews\n", "Fetched 2\n\n  \n", "Fetched 3\nNews\n"] {
      next_capture([:stdout(copy content)])
    }

    daemon = start_daemon()
    _ = ask("add http://a.example --ignore 'Fetched *'")
    wait(24h + 30m)
    expect daemon.stderr().contains("printed nothing but boilerplate")
    if each(true, false) {
      reboot()
      _ = start_daemon()
    }

    failed = ask("report")
    expect failed.starts_with("Budget: 1 of 100 used") and failed.contains("evidence  none")
    expect failed.contains("failures  1 in a row")
    expect failed.contains("ago: printed nothing but boilerplate\n")
    expect ask("overdue").starts_with("http://a.example/  30m late  it failed")

    wait(1h)
    mended = ask("report")
    expect mended.contains("changed in 0 of 1 comparison") and not mended.contains("failures")
    expect ask("overdue") == ""
  })
}

test "a page that a pattern swallows whole isn't captured until the pattern is taken away" {
  with_machine(() => {
    for _ in 0..2 { next_capture([:stdout("<html>News Visitors: 7</html>")]) }
    _ = start_daemon()
    _ = ask("add http://a.example --ignore '*Visitors: *'")
    wait(5s)
    text = ask("report")
    expect text.contains("captured  not yet") and text.contains("printed nothing but boilerplate")

    _ = ask("ignore http://a.example")
    wait(1m)  // The site gets its pause first.
    expect ask("report").contains("captured  5s ago") and ask("overdue") == ""
  })
}

test "the other failures keep their reasons, even if every line is boilerplate" {
  with_machine(() => {
    (content, code, reason) = each(("\n", 0, "printed nothing"), ("News", 1, "exit code 1"))
    next_capture([:stdout(copy content)], code)
    _ = start_daemon()
    _ = ask("add http://a.example --ignore '*'")
    wait(5s)
    expect ask("report").contains("ago: {reason}\n")
  })
}

test "whether a capture is all boilerplate goes by the patterns when it ends" {
  with_machine(() => {
    _ = start_daemon()
    _ = ask("add http://a.example")
    _ = ask("add http://b.example --ignore hello")
    wait(5s)
    _ = ask("ignore http://a.example hello")
    _ = ask("ignore http://b.example")
    wait(10s)
    expect ask("report http://a.example").contains("printed nothing but boilerplate")
    expect ask("report http://b.example").contains("captured  5s ago")
  })
}
