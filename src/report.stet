// Explains the schedule in words.
import printf
import ./address { Site }
import ./cadence
import ./closing { Closing }
import ./estimate
import ./ledger
import ./outlook { Outlook }
import ./page { Page }
import ./schedule { Schedule }
import ./state { State }

// The budget, and then each of these pages.
pub fn explain(schedule: Schedule, urls: [Text]) -> Text {
  var text = summary(schedule.outlook), sites_listed = Set<Site>()
  for url in urls {
    page = schedule.outlook.state.pages[url]
    text.add("\n{explain_page(schedule, url, page)}")
    text += ignoring_lines(schedule.outlook.state, page, edit sites_listed)
  }

  text
}

fn summary(outlook: Outlook) -> Text {
  (state, budget) = (outlook.state, outlook.policy.budget)
  var demand = 0.0
  for _, page in state.pages {
    demand += ledger.day.float_seconds() / outlook.interval(page).float_seconds()
  }

  """
    Budget: {state.ledger.spent(outlook.now)} of {budget} used in the last 24 hours, {state.ledger.running.size} running now.
    Pages: {state.pages.size}, with {outlook.overdue().size} overdue. Their intervals call for {demand.to_fixed(1)} captures a day.

    """
}

fn explain_page(schedule: Schedule, url: Str, page: Page) -> Text {
  outlook = schedule.outlook
  var text = "{url}\n"
  text += line(
    "interval",
    "{rough(outlook.interval(page))}, because {reason_for_interval(outlook, page)}",
  )
  text += line("evidence", evidence(page))
  text += line("site", "{Text(page.site)}, with a pause of {rough(outlook.pause(page.site))}")
  if outlook.state.closings.get(page.site) is some(closing) {
    extra = if closing.date is none { "" } else { ", and again the day before" }
    text += line(
      "priority",
      "{closing_words(closing)}, so it's due once after the announcement{extra}",
    )
  }

  captured = page.evidence.map(seen => "{rough(outlook.now - seen.captured)} ago")
  text += line("captured", captured else "not yet")
  if page.failures is some(failures) {
    ago = rough(outlook.now - failures.at)
    text += line("failures", "{failures.count} in a row, the last {ago} ago: {failures.reason}")
  }

  if page.ask is some(ask) { text += line("asked", "{rough(outlook.now - ask.at)} ago") }
  late = outlook.now - outlook.due(page)
  lateness = if late >= 0s { "overdue by {rough(late)}: " } else { "" }
  text += line("next", lateness + status(schedule, url, page))
  text
}

// The page's own patterns, and then its site's. Those are only listed for the first of its pages,
// since repeating them for each could make a report of any size.
fn ignoring_lines(state: State, page: Page, edit sites_listed: Set<Site>) -> Text {
  var text = ""
  for pattern in page.patterns {
    text += line("ignoring", printf.replace_control_chars(pattern))
  }

  site_patterns = state.patterns_of_site(page.site)
  if site_patterns.is_empty() { return text }
  if sites_listed.has(page.site) {
    return text + line("ignoring", "the whole site's patterns, as above")
  }

  sites_listed.add(page.site)
  for pattern in site_patterns {
    text += line("ignoring", "{printf.replace_control_chars(pattern)} (whole site)")
  }

  text
}

fn line(label: Str, text: Str) -> Text { "  {label.pad_end(8)}  {text}\n" }

pub fn closing_words(closing: Closing) -> Text {
  if closing.date is some(date) { "closing on {date}" } else { "closing" }
}

fn reason_for_interval(outlook: Outlook, page: Page) -> Text {
  var reason = if page.evidence?.half_life is some(time) {
    "it has an even chance of changing in {rough(time)}"
  } else {
    "the first guess is {rough(estimate.first_guess)}"
  }

  ideal = cadence.ideal_interval(page)
  bounds = outlook.policy.bounds
  if ideal < bounds.shortest {
    reason.add(", but no interval is under {rough(bounds.shortest)}")
  }

  if ideal > bounds.longest {
    reason.add(", but no interval is over {rough(bounds.longest)}")
  }

  if outlook.state.closings.has(page.site) {
    reason.add(", and a closing site gets up to {cadence.closing_speedup} times as many visits")
  }

  reason
}

fn evidence(page: Page) -> Text {
  comparisons = page.evidence?.comparisons else []
  if comparisons.is_empty() { return "none, until two captures have succeeded" }
  var span = 0s
  for comparison in comparisons { span += comparison.gap }
  changes = comparisons.count(comparison => comparison.changed)
  "changed in {changes} of {comparisons.size.with_noun("comparison", "comparisons")}, over {rough(span)}"
}

fn status(schedule: Schedule, url: Str, page: Page) -> Text {
  match schedule.obstacle(url, page) else return "about to start" {
    :on_hold(reason) => "captures are on hold: {reason}"
    :being_captured => "being captured now"
    :not_due(time) => "due in {rough(time)}"
    :retry_delay(time) => "it failed, and can be tried again in {rough(time)}"
    :budget_spent(time) => "the budget is spent, and has room again in {rough(time)}"
    :budget_reserved => "the budget is kept for a closing site"
    :site_busy => "its site has a capture running"
    :site_paused(time) => "its site's pause ends in {rough(time)}"
    :pacing(time) => "the budget is running low, so the next capture is in {rough(time)}"
    :no_free_job => "as many captures are running as --jobs allows"
  }
}

// A longer URL sticks out of its column. Otherwise one huge URL would pad every line to its size.
const max_url_column = 100

// One line for each overdue page, with the one that has waited longest first.
pub fn list_overdue(schedule: Schedule) -> Text {
  // Every page that's past its time has a line, whatever it's waiting for.
  claim every url, page in schedule.outlook.state.pages {
    if schedule.outlook.due(page) <= schedule.outlook.now { has_line(result, url) }
  }

  outlook = schedule.outlook
  pages = outlook.state.pages
  urls = outlook.overdue().sorted_by(url => (outlook.due(pages[url]), url[..]))
  delays = urls.map(url => "{rough(outlook.now - outlook.due(pages[url]))} late")
  url_width = min(widest(urls), max_url_column)
  delay_width = widest(delays)
  var text = ""
  for i, url in urls {
    invariant every done in 0..i { has_line(text, urls[done]) }

    details = "{delays[i].pad_end(delay_width)}  {status(schedule, url, pages[url])}"
    add_line(edit text, url, url_width, details)
  }

  text
}

// One line for each noisy page, with the one that's visited most often first.
pub fn list_noisy(schedule: Schedule) -> Text {
  rows = schedule.outlook.state.pages
    .filter_map((url, page) => if page.is_noisy() {
      (schedule.outlook.interval(page), copy url)
    } else {
      none
    })
    .sorted()
  url_width = min(widest(rows.map(((_, url)) => copy url)), max_url_column)
  var text = ""
  for (interval, url) in rows {
    add_line(edit text, url, url_width, "every {rough(interval)}")
  }

  text
}

fn add_line(edit text: Text, url: Str, width: Int, details: Str) {
  proved require text.is_empty() or text[text.size - 1] == '\n'
  claim text.size > 0 and text[text.size - 1] == '\n'
  claim has_line(text, url)
  claim every other: Text {
    if has_line(old text, other) { has_line(text, other) }
  }

  text.add("{url.pad_end(width)}  {details}\n")
}

// Whether a line of the text has this URL as its whole first word.
spec fn has_line(text: [u8], url: [u8]) -> Bool {
  any at in 0..text.size { is_line_at(text, url, at) }
}

spec fn is_line_at(text: [u8], url: [u8], at: Int) -> Bool {
  appears_at(text, url, at) and (at == 0 or text[at - 1] == '\n') and text.get(at + url.size) == ' '
}

fn widest(cells: [Text]) -> Int { cells.map(cell => cell.size).max() else 0 }

// A length of time in its two largest units, such as "3d 4h", to the nearest second.
pub fn rough(time: Duration) -> Text {
  seconds = (time + 500ms).seconds()
  (large, small) = match seconds {
    86_400.. => ("{seconds / 86_400}d", "{seconds / 3600 % 24}h")
    3600.. => ("{seconds / 3600}h", "{seconds / 60 % 60}m")
    60.. => ("{seconds / 60}m", "{seconds % 60}s")
    else => return "{seconds}s"
  }

  if small.starts_with("0") { large } else { "{large} {small}" }
}
