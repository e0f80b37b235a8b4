// Asks the real daemon for captures, on a simulated machine.
import tasks
import server/scenarios { CommandResult, run_command, set_disk_fault, wait }
import ./machine {
  ask, maybe_restart, next_capture, start_daemon, started, wait_exactly, watch, with_machine,
}

with scenarios

const news = "https://choir.example/news"

test "a page that's asked for is captured at once, and compared like any other" {
  with_machine(() => {
    _ = start_daemon()
    watch(news, "News\n")
    wait(10m - 1s)
    next_capture([:stdout("News\nLast concert\n")])
    expect ask("now '{news}#top'") == "asked for {news}\n"
    wait(1s)
    report = ask("report")
    expect report.contains("changed in 1 of 1 comparison, over 10m\n")
      and not report.contains("asked")
    expect ask("changes {news}") == "+ Last concert\n" and ask("overdue") == ""
    wait(1h - 2s)
    expect started().size == 2
    wait(2s)
    expect started().size == 3
  })
}

test "a request for a page that isn't watched is refused whole" {
  with_machine(() => {
    _ = start_daemon()
    for url in ["http://a/", "http://b/"] { watch(url, "News\n") }
    expect run_command("now http://a/ http://c/")
      == CommandResult { exit_code: 1, stderr: "lookagain: \"http://c/\" isn't being watched\n" }

    expect not ask("report").contains("asked") and ask("overdue") == ""
    expect run_command("now").exit_code == 2
    expect ask("now http://b/ http://a/ http://b/") == "asked for http://b/\nasked for http://a/\n"
  })
}

const one_job = "--budget 1000 --jobs 1"
const p = "http://p/"
const q = "http://q/"

fn new_pages() -> List<Text> { List.filled_by(50, n => "http://new{n}/") }

// Leaves a slow capture running, which is the third. Fifty new pages wait, and P and Q aren't due.
fn build_backlog() {
  _ = start_daemon(one_job)
  for url in [p, q] { watch(url, "News\n") }
  wait_exactly(2h)
  next_capture([:sleep(9m), :stdout("At last\n")])
  _ = ask("add http://slow/ {new_pages().join(" ")}")
}

fn ask_for_q_and_then_both() {
  _ = ask("now {q}")
  wait(5m)
  _ = ask("now {p} {q}")
}

test "pages jump the backlog in the order that they were first asked for, even after a restart" {
  with_machine(() => {
    build_backlog()
    ask_for_q_and_then_both()
    expect ask("report {q}").ends_with(
      "  asked     5m ago\n  next      overdue by 5m: as many captures are running as --jobs allows\n"
    )
    overdue = ask("overdue")
    expect overdue.contains(p) and overdue.contains(q)
    maybe_restart(one_job)
    wait(20m)
    expect started()[3..] == [q, p] + new_pages()
  })
}

test "removing a page forgets its request, and changing its patterns doesn't" {
  with_machine(() => {
    build_backlog()
    ask_for_q_and_then_both()
    for request in [each("ignore {q} Footer", "ignore-site q Footer"), "remove {p}", "add {p}"] {
      _ = ask(request)
    }

    expect ask("report {q}").contains("asked     5m ago")
      and not ask("report {p}").contains("asked")
    maybe_restart(one_job)
    wait(20m)

    // Pages that were added together are tied, and a removal may reorder them.
    order = started()[3..]
    expect order.size == 52 and order[0] == q and order[51] == p
    expect Set.of(order[1..51]) == Set.of(new_pages())
  })
}

test "volunteers who ask for a page at once are all answered, and it jumps the queue once" {
  with_machine(() => {
    _ = start_daemon()
    watch(q, "News\n")  // Its site's pause keeps the try from starting between the requests.
    replies = simulate(only: [], () => tasks.map_index(3, _ => ask("now {q}")))
    expect replies.all(reply => reply == "asked for {q}\n")
    wait(3m)
    expect started() == [q, q]
  })
}

test "a page that's asked for doesn't wait out the delay after its failures" {
  with_machine(() => {
    for _ in 0..6 { next_capture([], code: 1) }
    _ = start_daemon()
    _ = ask("add {news}")
    wait_exactly(32h)
    report = ask("report")
    expect report.contains("6 in a row, the last 1h ago") and report.contains("again in 1d 7h")
    _ = ask("now {news}")
    wait(11s)
    expect ask("report").contains("captured  1s ago") and not ask("report").contains("failures")
  })
}

test "a page that's asked for doesn't wait for the even pace" {
  with_machine(() => {
    _ = start_daemon("--budget 24")
    for n in 0..12 { watch("http://site{n}/", "News\n") }
    wait(5m - 1s)
    _ = ask("add {news}")
    expect ask("overdue").contains("the budget is running low, so the next capture is in 55m\n")
    _ = ask("now {news}")
    wait(1s)
    expect started()[12..] == [news]
  })
}

test "a try that fails or is cut off is used up, and leaves its page overdue" {
  with_machine(() => {
    _ = start_daemon()
    watch(news, "News\n")
    wait(10m)
    next_capture([:sleep(10s)], code: 1)
    _ = ask("now {news}")
    wait(5s)
    expect ask("overdue") == "{news}  5s late  being captured now\n"
    expect not ask("report").contains("asked")
    if each(true, false) { wait(10s) }
    maybe_restart(one_job)
    wait(59m)
    expect started().size == 2 and ask("overdue").contains("it failed, and can be tried again in")
    wait(2m)
    expect started().size == 3 and ask("overdue") == ""
  })
}

test "a capture that was already running isn't the try, however it ends" {
  with_machine(() => {
    next_capture([:sleep(10s), :stdout("News\n")], code: each(0, 1))
    _ = start_daemon()
    _ = ask("add {news}")
    wait(5s)
    _ = ask("now {news}")
    maybe_restart(one_job)
    wait(29s)
    expect ask("report").contains("  asked     30s ago\n  next      overdue by")
    expect ask("overdue").contains("its site's pause ends in")
    wait(50m)
    expect started().size == 2 and ask("overdue") == ""
  })
}

test "a request outlasts a full disk, and one that can't be saved is refused" {
  with_machine(() => {
    _ = start_daemon()
    for url in [p, q] { watch(url, "News\n") }
    _ = ask("now {q}")
    set_disk_fault(:full)
    wait(5m)
    expect run_command("now {p}").exit_code == 1
    expect started().size == 2 and ask("overdue").starts_with("{q}  5m late  captures are on hold")
    set_disk_fault(:ok)
    wait(5m)
    expect started()[2..] == [q]
  })
}
