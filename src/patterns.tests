import server/scenarios { wait }
import ./machine { Stop, ask, capture, often, start_daemon, stop, watch, with_machine }

with scenarios

const url = "https://choir.example/news"

fn reports(words: Str) -> Bool { ask("report {url}").contains(words) }

test "a noisy page is quiet once its counter is marked" {
  with_machine(() => {
    _ = start_daemon(often)
    watch(url, "News\nVisitors: 1\n")
    for count in 1..=6 { capture("News\nVisitors: {count}\n") }
    expect ask("noisy") == "{url}  every 2m\n"

    expect ask("ignore {url} 'Visitors: *'") == "{url} has 1 pattern\n"
    stop(each(Stop.all))
    _ = start_daemon(often)
    expect ask("noisy") == "" and ask("changes {url}") == "no change\n" and ask("overdue") == ""
    expect reports("the first guess is 1d") and reports("evidence  none")
    capture("News\nVisitors: 7\n")
    expect reports("changed in 0 of 1 comparison")
  })
}

test "a real change is still found just after the patterns change" {
  with_machine(() => {
    _ = start_daemon(often)
    watch(url, each("News\nVisitors: 1\n", "Visitors: 1\n"))
    _ = ask("ignore {url} 'Visitors: *'")
    capture("Oops\n", code: 1)
    capture("More news\nVisitors: 2\n")
    expect reports("changed in 1 of 1 comparison")
  })
}

test "a capture of over 1 MiB counts, but can't be shown or compared under new patterns" {
  with_machine(() => {
    largest = "fifteen letters\n".repeat(65_536)
    _ = start_daemon(often)
    watch(url, "News\n")
    capture(largest)
    expect ask("changes {url}") == "- News\n+ fifteen letters\n"
    capture(largest + "x")
    expect reports("changed in 2 of 2 comparisons")
    expect ask("changes {url}") == "there aren't two captures to compare\n"

    _ = ask("ignore {url} 'Visitors: *'")
    capture("News\n")
    expect reports("evidence  none") and not reports("failures") and ask("overdue") == ""
    capture("News\n")
    expect reports("changed in 0 of 1 comparison") and ask("changes {url}") == "no change\n"
  })
}

test "a capture that's too large to keep is compared with one that was kept, under new patterns" {
  with_machine(() => {
    _ = start_daemon(often)
    watch(url, "News\nVisitors: 1\n")
    _ = ask("ignore {url} 'Visitors: *'")
    capture("News\nVisitors: {"9".repeat(1 << 20)}\n")
    expect reports("changed in 0 of 1 comparison")
  })
}

test "a damaged capture isn't compared under new patterns" {
  with_machine(() => {
    _ = start_daemon(often)
    watch(url, "News\nVisitors: 1\n")
    capture("News\nVisitors: 1\n")
    _ = ask("ignore {url} 'Visitors: *'")
    scenarios.main_host().edit_disk(disk => {
      for name in disk.files.keys() {
        if name.contains("/kept/") { disk.files[name][0] = 'M' }
      }
    })

    capture("News\nVisitors: 2\n")
    expect reports("changed in 0 of 1 comparison") and ask("overdue") == ""
    capture("News\nVisitors: 3\n")
    expect reports("changed in 0 of 2 comparisons")
  })
}
