// Runs the real daemon through generated captures, patterns and restarts. A plain model that holds
// every line says what it has to show. It shares no code with the daemon.
import exec { Script }
import io
import server/scenarios { main_host, wait }
import ./machine { Stop, ask, often, start_daemon, started, stop, with_machine }

with scenarios

// Two of the pages share a site.
table Page | url: Str     | site: Str {
  first    | "http://a/1" | "a"
  second   | "http://a/2" | "a"
  other    | "http://b/"  | "b"
}

// A pattern is one of these words, and matches just that line.
type Word = news | counter | footer
type Words = List<Word> where it.size <= 3

type Action =
  | print(Words)
  | print_again
  | go_down
  | ignore(Page, Words)
  | ignore_site(Page, Words)
  | add_afresh(Page)
  | lose_files
  | restart(Stop)

type Actions = List<Action> where it.size <= 20

data Printed { lines: List<Word>, is_kept: Bool = true }

data Record {
  own: Set<Word> = Set(),
  captures: List<Printed> = [],
  comparisons: List<Bool> = [],
  failures: List<Text> = [],
  has_new_patterns: Bool = false,
}

type Model {
  records: Map<Page, Record> = Map.of(Page.all, page => (page, Record {})),
  site_patterns: Map<Text, Set<Word>> = Map.of(Page.all, page => (copy page.site, Set())),
  // What every page prints now, and whether it then exits with 1.
  lines: List<Word> = [],
  is_down: Bool = false,
  seen_captures: Size = 0,
}

fn Model.patterns(self, page: Page) -> Set<Word> {
  (copy @records[page].own).union(@site_patterns[page.site])
}

fn Model.content(self, page: Page, lines: [Word]) -> List<Word> {
  lines.filter(line => not @patterns(page).has(line))
}

fn Model.capture(edit self, page: Page) {
  var record = copy @records[page]
  content = @content(page, @lines)
  if @is_down {
    record.failures.push("exit code 1")
  } else if content.is_empty() {
    record.failures.push(
      if @lines.is_empty() { "printed nothing" } else { "printed nothing but boilerplate" }
    )
  } else {
    if record.captures.last() is some(last) and (last.is_kept or not record.has_new_patterns) {
      record.comparisons.push(@content(page, last.lines) != content)
    }

    record.captures.push(Printed { lines: @lines })
    record.failures = []
    record.has_new_patterns = false
  }

  @records[page] = record
}

fn Model.note_patterns(edit self, page: Page, before: Set<Word>) {
  after = @patterns(page)
  if after == before { return }
  edit record = @records[page]
  record.has_new_patterns = true
  if not after.has_all(before) or record.comparisons.has(true) { record.comparisons = [] }
  if record.failures.last() == "printed nothing but boilerplate" { record.failures = [] }
}

fn Model.changes(self, page: Page) -> Text {
  captures = @records[page].captures.last_items(2)
  if captures.count(capture => capture.is_kept) < 2 {
    return "there aren't two captures to compare\n"
  }

  (older, newer) = (@content(page, captures[0].lines), @content(page, captures[1].lines))
  if older.is_empty() and newer.is_empty() { return "nothing but boilerplate\n" }
  var shown = List<Text>()
  for line in older {
    if not newer.has(line) { shown.push_unique("- {line.name}\n") }
  }

  for line in newer {
    if not older.has(line) { shown.push_unique("+ {line.name}\n") }
  }

  if not shown.is_empty() { return shown.join("") }
  if older == newer { "no change\n" } else { "the same lines, reordered or repeated\n" }
}

fn Model.check(self) {
  noisy = ask("noisy")
  for page, Record { captures, comparisons, failures, .. } in @records {
    report = ask("report {page.url}")
    expect ask("changes {page.url}") == @changes(page)
    expect report.contains("captured  not yet") == captures.is_empty()
    expect report.contains("the first guess") == comparisons.is_empty()
    if not comparisons.is_empty() {
      expect report.contains("in {comparisons.count(changed => changed)} of {comparisons.size} ")
    }

    expect report.contains("failures") == not failures.is_empty()
    if failures.last() is some(reason) {
      expect report.contains("  {failures.size} in a row") and report.contains(": {reason}\n")
    }

    expect noisy.contains(page.url) == (comparisons.last_items(5) == [true; 5])
  }
}

fn spell(words: [Word], separator: Str) -> Text { words.map(word => word.name).join(separator) }

fn Model.serve(edit self, take lines: List<Word>, is_down: Bool) {
  Exec.register("fetch", Script { steps: [:stdout(spell(lines, "\n"))], code: Int(is_down) })
  @lines = lines
  @is_down = is_down
}

fn Model.act(edit self, action: Action) {
  before = Map.of(Page.all, page => (page, @patterns(page)))
  match action {
    :print(lines) => {
      @serve(lines, is_down: false)
      wait(2m)
    }
    :print_again => wait(2m)
    :go_down => {
      @serve([:footer], is_down: true)
      wait(2m)
    }
    :ignore(page, words) => {
      _ = ask("ignore {page.url} {spell(words, " ")}")
      @records[page].own = Set.of(words)
    }
    :ignore_site(page, words) => {
      _ = ask("ignore-site {page.site} {spell(words, " ")}")
      @site_patterns[page.site] = Set.of(words)
    }
    :add_afresh(page) => {
      for command in ["remove", "add"] { _ = ask("{command} {page.url}") }
      @records[page] = Record {}
    }
    :lose_files => {
      main_host().run_function(() => io.remove_tree("state/kept"))
      for _, edit record in @records {
        for edit capture in record.captures { capture.is_kept = false }
      }
    }
    :restart(how) => {
      stop(how)
      _ = start_daemon(often)
    }
  }

  for page in Page.all { @note_patterns(page, before[page]) }
}

// Captures take no time, and come every two minutes after some action. Each action is a second
// later in that cycle than the one before, so no capture comes in the middle of one.
fn Model.catch_up(edit self) {
  wait(1s)
  for url in started()[@seen_captures..] {
    @capture(Page.all.first_where(page => page.url == url) else panic("it was given another URL"))
    @seen_captures += 1
  }
}

test "the daemon shows what a plain record of captures and patterns calls for" (actions: Actions) {
  set_time_limit(120s)
  with_machine(() => {
    var model = Model {}
    model.serve([:news], is_down: false)
    _ = start_daemon(often)
    for page in Page.all { _ = ask("add {page.url}") }
    model.catch_up()

    for action in actions + [:print([:news, :counter])] {
      model.act(action)
      model.catch_up()
      model.check()
    }
  })
}
