// Works out what a volunteer's request would change, and what to tell them once that's saved. A
// request with any mistake in it is refused whole.
import sha256
import time
import ./address { Address, Site }
import ./archive { Archive }
import ./changes
import ./closing { Closing }
import ./outlook { Outlook }
import ./protocol { Refusal, Request, refusal }
import ./report
import ./schedule { Schedule }
import ./state { Change, State }

pub data Answer { text: Text, change: Change? = none }

// Each page keeps a copy of its patterns, so without a limit a small request could use up the
// memory, and do so again whenever the journal was replayed. An empty pattern takes room too.
const max_stored_bytes = 128 << 20
const bytes_per_pattern = 32

pub fn answer(request: Request, schedule: Schedule, archive: Archive) -> Answer {
  // Only the daemon itself says that a capture has started or ended.
  claim if succeeds { result.change is not some(:start(_) | :end(_, _)) }

  // No request stores more than 128 MiB of patterns, though each page has a copy of its own.
  claim if succeeds and result.change is some(:watch(pages, patterns)) {
    pages.size * patterns.sum(pattern => pattern.size + 32) <= 128 << 20
  }

  claim if succeeds
      and result.change is some(:set_patterns(_, patterns) | :set_site_patterns(_, patterns)) {
    patterns.sum(pattern => pattern.size + 32) <= 128 << 20
  }

  // Reading changes nothing, and the overdue list is passed on whole.
  claim if succeeds and request is :report(_) | :overdue | :noisy | :changes(_) {
    result.change is none
  }

  claim if request is :overdue { succeeds and result.text == report.list_overdue(schedule) }

  claim if succeeds and request is :changes(given) {
    shows_changes(result.text, schedule.outlook.state, given.url)
  }

  // Adding covers each page that's new, and no other, so it never wipes what was learned.
  claim if request is :add(given) {
    succeeds
      == (given.urls.size * given.patterns.sum(pattern => pattern.size + 32) <= 128 << 20
        and every url in given.urls { page_named(url) is not none })
  }

  claim if succeeds and request is :add(given) {
    adds(result.change, schedule.outlook.state, given.urls, given.patterns)
  }

  // Each of the others makes just the change that it asks for.
  claim if succeeds and request is :remove(given) { removes(result.change, given.urls) }
  claim if succeeds and request is :now(given) {
    asks(result.change, schedule.outlook.state, given.urls)
  }

  claim if request is :now(given) { succeeds == are_watched(schedule.outlook.state, given.urls) }
  claim if succeeds and request is :ignore(given) {
    page_named(given.url) is some(page)
      and schedule.outlook.state.pages.get(page.url) is some(watched)
      and if watched.patterns == given.patterns {
        result.change is none
      } else {
        result.change == :set_patterns(page.url, given.patterns)
      }
  }

  claim if request is :ignore_site(given) {
    if address.parse_site(given.site) returns site
        and given.patterns.sum(pattern => pattern.size + 32) <= 128 << 20 {
      succeeds and result.change == :set_site_patterns(site, given.patterns)
    } else {
      fails
    }
  }

  claim if request is :pause(given) {
    if address.parse_site(given.site) returns site and (given.seconds else 0s) >= 0s {
      succeeds and result.change == :set_pause(site, given.seconds)
    } else {
      fails
    }
  }

  claim if request is :closing(given) and address.parse_site(given.site) returns site {
    succeeds
      and result.change is some(:set_closing(named, some(closing)))
      and named == site
      and closing.date == given.date
      and closing.announced
        == (schedule.outlook.state.closings.get(site)?.announced else schedule.outlook.now)
  }

  claim if request is :staying(given) and address.parse_site(given.site) returns site {
    succeeds == schedule.outlook.state.closings.has(site)
      and if succeeds { result.change == :set_closing(site, none) }
  }

  // A name that isn't a site's changes nothing.
  claim if succeeds and request is :closing(given) { address.parse_site(given.site) returns _ }
  claim if succeeds and request is :staying(given) { address.parse_site(given.site) returns _ }

  state = schedule.outlook.state
  match request {
    :add(given) => add(state, given.urls, given.patterns)
    :remove(given) => remove(state, given.urls)
    :now(given) => ask_for(state, given.urls)
    :ignore(given) => ignore(state, given.url, given.patterns)
    :ignore_site(given) => ignore_site(state, parse_site(given.site), given.patterns)
    :pause(given) => set_pause(schedule.outlook, parse_site(given.site), given.seconds)
    :closing(given) => announce_closing(schedule.outlook, parse_site(given.site), given.date)
    :staying(given) => cancel_closing(state, parse_site(given.site))
    :report(given) => explain(schedule, given.urls)
    :overdue => Answer { text: report.list_overdue(schedule) }
    :noisy => Answer { text: report.list_noisy(schedule) }
    :changes(given) => show_changes(state, archive, given.url)
  }
}

fn add(state: State, urls: [Text], patterns: [Text]) -> Answer {
  claim if succeeds { adds(result.change, state, urls, patterns) }
  claim succeeds
    == (urls.size * patterns.sum(pattern => pattern.size + 32) <= 128 << 20
      and every url in urls { page_named(url) is not none })

  check_room(urls.size, patterns)
  named = urls.map(url => parse_url(url))
  prove every i, url in urls { page_named(url) == named[i] }
  pages = Set.of(named).keys()
  prove every page in named { pages.has(page) }
  prove every page in pages { named.has(page) }
  new = pages.filter(page => not state.pages.has(page.url))
  var text = ""
  for page in pages {
    if state.pages.has(page.url) {
      text.add("already watching {page.url}, so nothing about it has changed\n")
    } else {
      text.add("watching {page.url}\n")
    }
  }

  Answer { text, change: if new.is_empty() { none } else { :watch(new, copy patterns) } }
}

fn remove(state: State, urls: [Text]) -> Answer {
  claim if succeeds { removes(result.change, urls) }

  removed = watched_urls(state, urls)
  text = removed.map(url => "no longer watching {url}\n").join("")
  Answer { text, change: :unwatch(removed) }
}

fn ask_for(state: State, urls: [Text]) -> Answer {
  claim if succeeds { asks(result.change, state, urls) }
  claim succeeds == are_watched(state, urls)

  asked = watched_urls(state, urls)
  new = asked.filter(url => state.pages[url].ask is none)
  text = asked.map(url => "asked for {url}\n").join("")
  Answer { text, change: if new.is_empty() { none } else { :ask(new) } }
}

fn ignore(state: State, url: Str, patterns: [Text]) -> Answer {
  check_room(1, patterns)
  page = watched_page(state, url)
  Answer {
    text: "{page.url} has {patterns.size.with_noun("pattern", "patterns")}\n",
    change: if state.pages[page.url].patterns == patterns {
      none
    } else {
      :set_patterns(page.url, copy patterns)
    },
  }
}

fn ignore_site(state: State, site: Site, patterns: [Text]) -> Answer {
  check_room(1, patterns)
  Answer {
    text: "{describe(state, site)} has {patterns.size.with_noun("pattern", "patterns")}\n",
    change: :set_site_patterns(site, copy patterns),
  }
}

fn check_room(pages: Size, patterns: [Text]) {
  if pages > 0
      and patterns.sum(pattern => pattern.size + bytes_per_pattern) > max_stored_bytes / pages {
    fail Refusal { text: "the patterns come to over 128 MiB, with a copy for each page" }
  }
}

fn set_pause(outlook: Outlook, site: Site, pause: Duration?) -> Answer {
  if pause is some(given) and given < 0s { fail Refusal { text: "a pause can't be negative" } }
  length = report.rough(pause else outlook.policy.pause)
  Answer {
    text: "{describe(outlook.state, site)} has a pause of {length}\n",
    change: :set_pause(site, pause),
  }
}

// A second announcement only corrects the date, so it doesn't cost another round of captures.
fn announce_closing(outlook: Outlook, site: Site, date: time.Date?) -> Answer {
  announced = outlook.state.closings.get(site)?.announced else outlook.now
  closing = Closing { announced, date }
  Answer {
    text: "{describe(outlook.state, site)} is {report.closing_words(closing)}\n",
    change: :set_closing(site, closing),
  }
}

fn cancel_closing(state: State, site: Site) -> Answer {
  if not state.closings.has(site) { fail refusal(Text(site), "wasn't announced as closing") }
  Answer {
    text: "{describe(state, site)} is no longer closing\n",
    change: :set_closing(site, none),
  }
}

// A site needn't have pages yet, so the count is there to show up a misspelled name.
fn describe(state: State, site: Site) -> Text {
  "{Text(site)} ({state.pages.count((_, page) => page.site == site).with_noun("page", "pages")})"
}

fn explain(schedule: Schedule, urls: [Text]) -> Answer {
  chosen = if urls.is_empty() {
    schedule.outlook.state.pages.keys().sorted()
  } else {
    watched_urls(schedule.outlook.state, urls)
  }

  Answer { text: report.explain(schedule, chosen) }
}

fn show_changes(state: State, archive: Archive, given: Str) -> Answer {
  claim if succeeds {
    result.change is none and shows_changes(result.text, state, given)
  }

  url = watched_page(state, given).url
  page = state.pages[url]
  if archive.read(url, page.evidence?.kept_before) is some(older)
      and archive.read(url, page.evidence?.kept) is some(newer) {
    return Answer { text: changes.describe(older, newer, state.all_patterns(url)) }
  }

  Answer { text: "there aren't two captures to compare\n" }
}

fn parse_url(url: Str) -> Address {
  claim if succeeds { page_named(url) == result } else { page_named(url) is none }

  address.parse(url) catch problem { fail refusal(url, problem.message) }
}

fn parse_site(text: Str) -> Site {
  address.parse_site(text) catch problem { fail refusal(text, problem.message) }
}

// The URL of each page that's named, just once and in the order given.
fn watched_urls(state: State, urls: [Text]) -> List<Text> {
  claim succeeds == are_watched(state, urls)
  claim if succeeds {
    (every url in urls { page_named(url) is some(page) and result.has(page.url) })
      and every found in result {
        any url in urls { page_named(url)?.url == found }
      }
  }

  named = urls.map(url => watched_page(state, url).url)
  prove every i, url in urls { page_named(url)?.url == named[i] }
  once_each = Set.of(named).keys()
  prove every url in named { once_each.has(url) }
  prove every url in once_each { named.has(url) }
  once_each
}

fn watched_page(state: State, url: Str) -> Address {
  claim if succeeds { page_named(url) == result }
  claim succeeds == (page_named(url) is some(named) and state.pages.has(named.url))

  page = parse_url(url)
  if not state.pages.has(page.url) { fail refusal(url, "isn't being watched") }
  page
}

// The rest of this file is only for the claims.
spec fn adds(change: Change?, state: State, urls: [Text], patterns: [Text]) -> Bool {
  pages = urls.map(url => page_named(url))
  match change {
    none => every page in pages { page is some(named) and state.pages.has(named.url) }
    some(:watch(new, new_patterns)) => new_patterns == patterns
      and (every page in new { pages.has(page) and not state.pages.has(page.url) })
      and every page in pages {
        page is some(named) and (new.has(named) or state.pages.has(named.url))
      }
    else => false
  }
}

spec fn removes(change: Change?, urls: [Text]) -> Bool {
  change is some(:unwatch(removed))
    and (every url in urls { page_named(url) is some(page) and removed.has(page.url) })
    and every gone in removed {
      any url in urls { page_named(url)?.url == gone }
    }
}

spec fn are_watched(state: State, urls: [Text]) -> Bool {
  every url in urls { page_named(url) is some(page) and state.pages.has(page.url) }
}

// Each page that's named is asked for, unless it has been already, and no other is.
spec fn asks(change: Change?, state: State, urls: [Text]) -> Bool {
  match change {
    none => every url in urls {
      page_named(url) is some(page) and state.pages.get(page.url)?.ask is not none
    }
    some(:ask(new)) => (every url in urls {
      page_named(url) is some(page)
        and (new.has(page.url) or state.pages.get(page.url)?.ask is not none)
    })
      and every asked in new {
        any url in urls { page_named(url)?.url == asked }
      }
    else => false
  }
}

// Any lines that are shown come from captures with the digests that the page has on record.
spec fn shows_changes(text: Str, state: State, url: Str) -> Bool {
  text == "there aren't two captures to compare\n"
    or (page_named(url) is some(named)
      and state.pages.get(named.url)?.evidence is some(seen)
      and any older: List<u8>, newer: List<u8> {
        seen.kept_before?.digest == sha256.sha256(older)
          and seen.kept?.digest == sha256.sha256(newer)
          and text == changes.describe(older, newer, state.all_patterns(named.url))
      })
}

fn page_named(url: Str) -> Address? {
  address.parse(url) catch _ { none }
}
