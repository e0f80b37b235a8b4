import io
import server/scenarios { main_host, run_command }
import ./machine {
  Stop, ask, capture, capture_now, no_pause, often, start_daemon, stop, watch, with_machine,
}

with scenarios

fn compare(older: [u8], newer: [u8]) -> Text { describe(older, newer, ["Visitors: *"]) }

test compare {
  "a\nb\nb\nc\n", "d\nc\nd\na\n"        => "- b\n+ d\n"
  "d\nc\nd\na\n", "a\nc\nd\n"           => "the same lines, reordered or repeated\n"
  "z\ny\nz\nk\n", "k\nc\nb\nc\n"        => "- z\n- y\n+ c\n+ b\n"
  "a\nVisitors: 1\n", "Visitors: 2\na"  => "no change\n"
  "a\n", "a\n\n"                        => "+ \n"
  "a\n", " a\na\r\n"                    => "- a\n+ a\n+ a\n"
  "Visitors: 1\n", "Visitors: 2\n"      => "nothing but boilerplate\n"
  "Visitors: 1\n\n", " \r\nVisitors: 1" => "nothing but boilerplate\n"
  "Visitors: 1\n", "a\nVisitors: 2\n"   => "+ a\n"
}

test "a line is shown without its spaces, its control characters or bytes that aren't text" {
  expect compare("a\nc\nd\n", concat(["a\nc\nd\n  x\u{1b}y", [0xff], "\r\n"])) == "+ x�y�\n"
  expect compare([0xfe], [0xff]) == "- �\n+ �\n"
}

table Line | text: Str {
  news     | "news"
  padded   | "news\r"
  blank    | ""
  counter  | "Visitors: 1"
}

type Lines = List<Line> where it.size <= 3

test "there's no change exactly when the fingerprints are the same" (first: Lines, second: Lines) {
  older = "title\n" + first.map(line => line.text).join("\n")
  newer = "title\n" + second.map(line => line.text).join("\n")
  patterns: List<Text> = ["Visitors: *"]
  expect (describe(older, newer, patterns) == "no change\n")
    == (fingerprint.of(older, patterns) == fingerprint.of(newer, patterns))
}

test "there's nothing but boilerplate exactly when both captures would fail" (
  first: Lines,
  second: Lines,
) {
  older = first.map(line => line.text).join("\n")
  newer = second.map(line => line.text).join("\n")
  patterns: List<Text> = ["Visitors: *"]
  expect (describe(older, newer, patterns) == "nothing but boilerplate\n")
    == (fingerprint.of(older, patterns) is none and fingerprint.of(newer, patterns) is none)
}

const too_few = "there aren't two captures to compare\n"

test "the last two captures that succeeded are compared, even after a restart" {
  with_machine(() => {
    _ = start_daemon(often)
    watch("https://choir.example/news", "News\nVisitors: 41\n")
    expect ask("changes https://choir.example/news") == too_few
    capture("News\nVisitors: 42\n")
    expect ask("changes https://choir.example/news") == "- Visitors: 41\n+ Visitors: 42\n"
    capture("Oops\n", code: 1)
    expect ask("changes https://choir.example/news") == "- Visitors: 41\n+ Visitors: 42\n"
    stop(each(Stop.all))
    _ = start_daemon(often)
    expect ask("changes HTTPS://choir.example/news#top") == "- Visitors: 41\n+ Visitors: 42\n"

    _ = ask("remove https://choir.example/news")
    expect run_command("changes https://choir.example/news").exit_code == 1
  })
}

test "a capture that's missing or damaged isn't shown, and is still compared by its fingerprint" {
  with_machine(() => {
    _ = start_daemon(often)
    watch("http://a.example", "apple")
    capture("banana")
    lost = each("apple", "banana")
    path = main_host().edit_disk(disk => {
      disk.files.keys().first_where(name => disk.files[name] == lost.bytes) else panic("it's kept")
    })

    match each(0..4) {
      0 => scenarios.remove_file(path)
      1 => scenarios.write_file(path, "")
      2 => scenarios.write_file(path, lost.upper_ascii())
      else => main_host().run_function(() => io.remove_tree("state/kept"))
    }

    expect ask("changes http://a.example") == too_few
    capture("banana")
    expect ask("report").contains("changed in 1 of 2 comparisons")
    capture("cherry")
    expect ask("changes http://a.example") == "- banana\n+ cherry\n"
  })
}

test "what changed can be seen while the disk is full" {
  with_machine(() => {
    _ = start_daemon(often)
    watch("http://a.example", "apple")
    capture("banana")
    scenarios.set_disk_fault(:full)
    scenarios.wait(5m)
    expect ask("changes http://a.example") == "- apple\n+ banana\n" and ask("noisy") == ""
  })
}

test "a pattern that swallows both captures is shown up, and doesn't make the page due" {
  with_machine(() => {
    (title, shown) = each(("", "nothing but boilerplate\n"), ("Title\n", "- Title\n"))
    _ = start_daemon()
    watch("http://a.example", "{title}<p>News Visitors: 7</p>\n")
    capture("<p>Sold out Visitors: 8</p>\n")
    scenarios.wait(10m)
    _ = ask("ignore http://a.example '*Visitors: *'")
    expect ask("changes http://a.example") == shown and ask("overdue") == ""
  })
}

test "a changed line isn't shown if its text is elsewhere in both captures" {
  with_machine(() => {
    _ = start_daemon(no_pause)
    watch("http://a.example/", "Mon\nopen\nTue\nopen\nWed\nclosed\nVisitors: 1\n")
    capture_now("http://a.example/", "Mon\nclosed\nTue\nopen\nWed\nclosed\nVisitors: 2\n")
    expect ask("changes http://a.example/") == "- Visitors: 1\n+ Visitors: 2\n"
    _ = ask("ignore http://a.example/ 'Visitors: *'")
    expect ask("changes http://a.example/") == "the same lines, reordered or repeated\n"
  })
}

test "a carriage return doesn't end a line, and a no-break space isn't blank" {
  with_machine(() => {
    (first, second) = each(
      ("News\nVisitors: 1\rConcert\n", "News\nVisitors: 2\rCancelled\n"),
      ("\u{a0}\nVisitors: 1\n", "\u{a0}\nVisitors: 2\n"),
    )

    _ = start_daemon(no_pause)
    _ = ask("ignore-site a.example 'Visitors: *'")
    watch("http://a.example/", first)
    capture_now("http://a.example/", second)
    expect ask("changes http://a.example/") == "no change\n"
    expect ask("report").contains("changed in 0 of 1 comparison")
  })
}
