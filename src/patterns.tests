import exec { Script }
import tasks
import server/scenarios { wait }
import ./machine {
  Stop, ask, capture, often, start_daemon, stop, wait_exactly, watch, with_machine,
}

with scenarios

const url = "https://choir.example/news"

fn reports(words: Str) -> Bool { ask("report {url}").contains(words) }

test "a noisy page is quiet once its counter is marked" {
  with_machine(() => {
    _ = start_daemon(often)
    watch(url, "News\nVisitors: 1\n")
    for count in 1..=6 { capture("News\nVisitors: {count}\n") }
    expect ask("noisy") == "{url}  every 2m\n"

    expect ask("ignore {url} 'Visitors: *'") == "{url} has 1 pattern\n"
    stop(each(Stop.all))
    _ = start_daemon(often)
    expect ask("noisy") == "" and ask("changes {url}") == "no change\n" and ask("overdue") == ""
    expect reports("the first guess is 1d") and reports("evidence  none")
    capture("News\nVisitors: 7\n")
    expect reports("changed in 0 of 1 comparison")
  })
}

test "a real change is still found just after the patterns change" {
  with_machine(() => {
    _ = start_daemon(often)
    watch(url, each("News\nVisitors: 1\n", "Visitors: 1\n"))
    _ = ask("ignore {url} 'Visitors: *'")
    capture("Oops\n", code: 1)
    capture("More news\nVisitors: 2\n")
    expect reports("changed in 1 of 1 comparison")
  })
}

test "a capture of over 1 MiB counts, but can't be shown or compared under new patterns" {
  with_machine(() => {
    largest = "fifteen letters\n".repeat(65_536)
    _ = start_daemon(often)
    watch(url, "News\n")
    capture(largest)
    expect ask("changes {url}") == "- News\n+ fifteen letters\n"
    capture(largest + "x")
    expect reports("changed in 2 of 2 comparisons")
    expect ask("changes {url}") == "there aren't two captures to compare\n"

    _ = ask("ignore {url} 'Visitors: *'")
    capture("News\n")
    expect reports("evidence  none") and not reports("failures") and ask("overdue") == ""
    capture("News\n")
    expect reports("changed in 0 of 1 comparison") and ask("changes {url}") == "no change\n"
  })
}

test "a capture that's too large to keep is compared with one that was kept, under new patterns" {
  with_machine(() => {
    _ = start_daemon(often)
    watch(url, "News\nVisitors: 1\n")
    _ = ask("ignore {url} 'Visitors: *'")
    capture("News\nVisitors: {"9".repeat(1 << 20)}\n")
    expect reports("changed in 0 of 1 comparison")
  })
}

test "a damaged capture isn't compared under new patterns" {
  with_machine(() => {
    _ = start_daemon(often)
    watch(url, "News\nVisitors: 1\n")
    capture("News\nVisitors: 1\n")
    _ = ask("ignore {url} 'Visitors: *'")
    scenarios.main_host().edit_disk(disk => {
      for name in disk.files.keys() {
        if name.contains("/kept/") { disk.files[name][0] = 'M' }
      }
    })

    capture("News\nVisitors: 2\n")
    expect reports("changed in 0 of 1 comparison") and ask("overdue") == ""
    capture("News\nVisitors: 3\n")
    expect reports("changed in 0 of 2 comparisons")
  })
}

test "a counter can be marked for a whole site, and unmarked" {
  with_machine(() => {
    _ = start_daemon()
    watch(url, "News\nVisitors: 41\n")
    capture("News\nVisitors: 42\n")
    capture("Oops\n", code: 1)
    expect reports("captured  12h")

    expect ask("ignore-site www.choir.example 'Visitors: *'")
      == "choir.example (1 page) has 1 pattern\n"
    stop(each(Stop.all))
    _ = start_daemon()
    expect ask("changes {url}") == "no change\n"
    for words in ["captured  12h", "failures  1 in a row", "evidence  none", "interval  1d,"] {
      expect reports(words)
    }

    expect reports("  ignoring  Visitors: * (whole site)\n")
    capture("News\nVisitors: 43\n")
    expect reports("changed in 0 of 1 comparison")
    expect ask("ignore-site choir.example") == "choir.example (1 page) has 0 patterns\n"
    expect ask("changes {url}") == "- Visitors: 42\n+ Visitors: 43\n"
  })
}

fn next_line() -> Text {
  copy ask("report {url}").lines().filter(line => line.contains("due in"))[0]
}

test "comparisons last until a pattern is neither the page's nor its site's" {
  with_machine(() => {
    _ = start_daemon()
    watch(url, "Title\nFooter\n")
    for _ in 0..3 { capture("Title\nFooter\n") }
    due = next_line()
    _ = ask("ignore {url} Footer")
    expect reports("changed in 0 of 3 comparisons") and next_line() == due
    capture("Title\nFooter\n")
    expect reports("changed in 0 of 4 comparisons")

    _ = ask("ignore-site choir.example Footer")
    expect ask("ignore {url}") == "{url} has 0 patterns\n"
    expect reports("changed in 0 of 4 comparisons")
    _ = ask("ignore-site choir.example")
    expect reports("evidence  none")
    capture("Title\nFooter\n")
    expect reports("changed in 0 of 1 comparison")
  })
}

test "taking away a site's pattern frees the page that it swallowed, and no other" {
  with_machine(() => {
    Exec.register("fetch", Script { steps: [:stdout("<p>News Visitors: 7</p>\n")] }, [url])
    Exec.register("fetch", Script { code: 1 }, ["https://choir.example/gone"])
    _ = start_daemon()
    expect ask("ignore-site choir.example '*Visitors: *'")
      == "choir.example (0 pages) has 1 pattern\n"
    _ = ask("add {url} https://choir.example/gone")
    wait_exactly(31h)
    wait(90s)
    expect ask("report").count("6 in a row") == 2 and reports("printed nothing but boilerplate")

    _ = ask("ignore-site choir.example")
    expect not reports("failures") and reports("its site's pause ends in 30s")
    wait(31s)
    expect reports("captured  1s ago")
    other = ask("report https://choir.example/gone")
    expect other.contains("6 in a row") and other.contains("can be tried again in 1d 7h")
  })
}

type Pattern = u8 where it < 4

fn spell(patterns: [Pattern]) -> List<Text> { patterns.map(pattern => "{pattern}") }

test "a shift goes by both lists together, as sets" (
  before: List<Pattern>,
  after: List<Pattern>,
  others: List<Pattern>,
) {
  (had, has) = (before + others, after + others)
  shift = Replacement.new(spell(before), spell(after)).shift(spell(others))
  expect (shift is :some_dropped) == had.any(pattern => not has.has(pattern))
  expect (shift is :same) == (Set.of(had) == Set.of(has))
}

test "volunteers who mark a page and its site at once each have their way" {
  with_machine(() => {
    _ = start_daemon(often)
    watch(url, "News\nVisitors: 1\nTime: 1\n")
    capture("News\nVisitors: 2\nTime: 2\n")
    requests = [
      "ignore {url} 'Time: *'",
      "ignore-site choir.example 'Visitors: *'",
      "changes {url}",
    ]
    replies = simulate(only: [], () => tasks.map_index(3, i => ask(requests[i])))
    expect not replies[2].contains("News") and ask("changes {url}") == "no change\n"
    capture("News\nVisitors: 3\nTime: 3\n")
    expect reports("changed in 0 of 1 comparison")
  })
}
