// Everything that the daemon remembers, and the only ways in which it changes.
import bytes { Bytes }
import ./address { Address, Site }
import ./closing { Closing }
import ./ledger { Ledger }
import ./page { Ask, Outcome, Page }
import ./patterns { Replacement, shift_between }

pub type State {
  pub readonly pages: Map<Text, Page> = Map(),       // by URL
  pub readonly pauses: Map<Site, Duration> = Map(),  // for the sites that have their own
  pub readonly closings: Map<Site, Closing> = Map(),
  pub readonly ledger: Ledger = Ledger.new(),
  pub readonly last_start: Moment? = none,
  pub readonly site_patterns: Map<Site, List<Text>> = Map(),
  pub readonly next_turn: Size = 0,  // for the next page that's asked for
}

// Fields are saved by name, and existing state folders have this one under its old name.
pub State is Bytes { site_patterns as "site_marks" }

pub type Change =
  // A page that's watched already starts afresh. Older journals have that for `ignore`.
  | watch(pages: List<Address>, patterns: List<Text>)
  | unwatch(urls: List<Text>)
  | set_pause(Site, Duration?)
  | set_closing(Site, Closing?)
  | start(Address)
  | end(Site, Outcome)
  | set_patterns(url: Text, patterns: List<Text>)
  | set_site_patterns(Site, List<Text>)
  | ask(urls: List<Text>)

// Cases are saved by name too, and existing journals have these two under their old names.
pub Change is Bytes {
  set_patterns as "set_marks"
  set_site_patterns as "set_site_marks"
}

pub fn State.new() -> State { State {} }

pub fn State.patterns_of_site(self, site: Site) -> [Text] { @site_patterns.get(site) else [] }

// The page's own patterns, and then its site's.
pub fn State.all_patterns(self, url: Str) -> List<Text> {
  claim if @pages.get(url) is some(page) {
    every pattern: Text { result.has(pattern) == @has_pattern(page, pattern) }
  }

  page = @pages.get(url) else return []
  page.patterns + @patterns_of_site(page.site)
}

pub fn State.apply(edit self, change: Change, now: Moment) {
  // A site's own pause only changes when that site's pause is set, and likewise its closing and its
  // patterns.
  claim every site: Site {
    @pauses.get(site) == match change {
      :set_pause(named, pause) if named == site => pause
      else => (old @pauses).get(site)
    }
  }

  claim every site: Site {
    @closings.get(site) == match change {
      :set_closing(named, closing) if named == site => closing
      else => (old @closings).get(site)
    }
  }

  claim every site: Site {
    @patterns_of_site(site) == match change {
      :set_site_patterns(named, patterns) if named == site => patterns
      else => (old self).patterns_of_site(site)
    }
  }

  // A page is only changed by a request that names it or sets its site's patterns, by the end of
  // its own capture, or by the start of a try that was asked for.
  claim every url: Text {
    if not concerns(change, url, old self) { @pages.get(url) == (old @pages).get(url) }
  }

  claim if change is :watch(pages, patterns) {
    every new in pages {
      @pages.get(new.url) is some(page)
        and page.patterns == patterns
        and page.added == now
        and page.evidence is none
        and page.failures is none
        and page.wanted_since() is none
        and pages.has(Address { url: new.url, site: page.site })
    }
  }

  claim if change is :unwatch(urls) {
    every url in urls { not @pages.has(url) }
  }

  // New patterns reach each page that they're for, which keeps just what's still true of it.
  claim if change is :set_patterns(url, patterns) and (old @pages).get(url) is some(before) {
    @pages.get(url) is some(after)
      and after.patterns == patterns
      and after.follows(
        before,
        shift_between(before.patterns, patterns, @patterns_of_site(before.site)),
      )
  }

  claim if change is :set_site_patterns(site, patterns) {
    every url, before in old @pages {
      if before.site == site {
        @pages.get(url) is some(after)
          and after.patterns == before.patterns
          and after.follows(
            before,
            shift_between((old self).patterns_of_site(site), patterns, before.patterns),
          )
      }
    }
  }

  // Whatever a volunteer asks for, a page that has captures still has the ones that it had, and its
  // fingerprint only counts as usable if it did before and its patterns are the same.
  claim if change is not :end(_, _) {
    every url, page in @pages {
      if page.evidence is some(after) {
        (old @pages).get(url) is some(earlier)
          and earlier.evidence is some(before)
          and after.captured == before.captured
          and after.fingerprint == before.fingerprint
          and after.kept == before.kept
          and after.kept_before == before.kept_before
          and if not after.is_stale {
            not before.is_stale and every pattern: Text {
              @has_pattern(page, pattern) == (old self).has_pattern(earlier, pattern)
            }
          }
      }
    }
  }

  // A request waits, with its time and its turn, until its page's capture starts or the page goes.
  claim every url, before in old @pages {
    if before.ask is not none and not ends_request(change, url) {
      @pages.get(url)?.ask == before.ask
    }
  }

  // That start uses it up, and only asking again brings another.
  claim if change is :start(target) and (old @pages).get(target.url) is some(before) {
    @pages.get(target.url) is some(after) and after.is_trying(before)
  }

  claim if change is not :ask(_) {
    @next_turn == old @next_turn and every url, page in @pages {
      if page.ask is not none { (old @pages).get(url)?.ask == page.ask }
    }
  }

  // Asking changes nothing else about a page, and a new request's turn is after all before it.
  claim if change is :ask(urls) {
    @next_turn >= old @next_turn and every url in urls {
      if (old @pages).get(url) is some(before) {
        @pages.get(url) is some(after) and after.is_asked(before, now, old @next_turn, @next_turn)
      } else {
        not @pages.has(url)
      }
    }
  }

  // A result goes to the page that was being captured, and doesn't bring back one that was removed.
  claim if change is :start(target) { @ledger.running.get(target.site) == target.url }
  claim if change is :end(site, outcome) and (old @ledger).running.get(site) is some(url) {
    if (old @pages).get(url) is some(before) {
      @pages.get(url) == after_capture(before, outcome, now)
    } else {
      not @pages.has(url)
    }
  }

  // A start uses up one more of the budget, and an end of any kind gives none back for a day.
  claim if change is :start(target) and not (old @ledger).running.has(target.site) {
    @ledger.running.size == (old @ledger).running.size + 1
      and @ledger.recent_ends == (old @ledger).recent_ends
  }

  claim if change is :end(_, _) {
    @ledger.running.size == (old @ledger).running.size - 1 and every later: Moment {
      if later >= now {
        @ledger.recent_ends.count(end => later - end < 24h)
          == (old @ledger).recent_ends.count(end => later - end < 24h) + Int(later - now < 24h)
      }
    }
  }

  claim @last_start == if change is :start(_) { now } else { old @last_start }

  // Nothing that a volunteer asks for can refund the budget, free a site or forget when it was last
  // visited.
  claim if change is not :start(_) | :end(_, _) { identical(@ledger, old @ledger) }

  // A failed capture changes no page's evidence.
  claim if change is :end(_, :failed(_)) {
    every url: Text { @pages.get(url)?.evidence == (old @pages).get(url)?.evidence }
  }

  match change {
    :watch(pages, patterns) => for new in pages {
      @pages[new.url] = Page.new(new.site, patterns, now)
    }
    :unwatch(urls) => for url in urls { @pages.swap_remove(url) }
    :set_patterns(url, patterns) => if edit @pages.get(url) is some(watched) {
      watched.set_patterns(patterns, @site_patterns.get(watched.site) else [])
    }
    :set_site_patterns(site, patterns) => @set_site_patterns(site, patterns)
    :ask(urls) => ask_for_pages(edit @pages, edit @next_turn, urls, now)
    :set_pause(site, some(pause)) => @pauses[site] = pause
    :set_pause(site, none) => _ = @pauses.swap_remove(site)
    :set_closing(site, some(closing)) => @closings[site] = closing
    :set_closing(site, none) => _ = @closings.swap_remove(site)
    :start(target) => {
      @ledger.start(target)
      @last_start = now
      if edit @pages.get(target.url) is some(watched) { watched.start_try() }
    }
    :end(site, outcome) => {
      url = @ledger.end(site, now) else panic("only a capture that's running can end")

      // The page may have been removed while its capture ran.
      if edit @pages.get(url) is some(watched) { watched.record(outcome, now) }
    }
  }
}

fn ask_for_pages(edit pages: Map<Text, Page>, edit next_turn: Size, urls: [Text], now: Moment) {
  claim next_turn >= old next_turn
  claim every url: Text { pages.has(url) == (old pages).has(url) }
  claim every url, before in old pages {
    if urls.has(url) {
      pages[url].is_asked(before, now, old next_turn, next_turn)
    } else {
      pages[url] == before
    }
  }

  for at, named in urls {
    invariant next_turn >= old next_turn
    invariant every url: Text { pages.has(url) == (old pages).has(url) }
    invariant every url, before in old pages {
      if urls[..at].has(url) {
        pages[url].is_asked(before, now, old next_turn, next_turn)
      } else {
        pages[url] == before
      }
    }

    edit watched = pages.get(named) else continue
    watched.ask_for(Ask { at: now, turn: next_turn })
    next_turn += 1
  }
}

fn State.set_site_patterns(edit self, site: Site, patterns: [Text]) {
  adapt_pages(edit @pages, site, @site_patterns.get(site) else [], patterns)
  if patterns.is_empty() {
    @site_patterns.swap_remove(site)
  } else {
    @site_patterns[site] = copy patterns
  }
}

// The site's patterns have gone from `had` to `has`.
fn adapt_pages(edit pages: Map<Text, Page>, site: Site, had: [Text], has: [Text]) {
  claim every url: Text { pages.has(url) == (old pages).has(url) }
  claim every url, before in old pages { is_adapted(pages[url], before, site, had, has) }

  replacement = Replacement.new(had, has)
  for _, edit page in pages {
    invariant every url: Text { pages.has(url) == (old pages).has(url) }
    invariant every url, before in old pages {
      if _rest.has(url) {
        identical(pages[url], before)
      } else {
        is_adapted(pages[url], before, site, had, has)
      }
    }

    if page.site == site { page.adapt(replacement.shift(page.patterns)) }
  }
}

spec fn is_adapted(page: Page, before: Page, site: Site, had: [Text], has: [Text]) -> Bool {
  if before.site == site {
    page.patterns == before.patterns
      and page.follows(before, shift_between(had, has, before.patterns))
  } else {
    page == before
  }
}

pub spec fn State.has_pattern(self, page: Page, pattern: Text) -> Bool {
  page.patterns.has(pattern) or @patterns_of_site(page.site).has(pattern)
}

spec fn concerns(change: Change, url: Text, state: State) -> Bool {
  match change {
    :watch(pages, _) => any new in pages { new.url == url }
    :unwatch(urls) | :ask(urls) => urls.has(url)
    :set_patterns(named, _) => named == url
    :set_site_patterns(site, _) => state.pages.get(url)?.site == site
    :end(site, _) => state.ledger.running.get(site) == url
    :start(target) => target.url == url and state.pages.get(url)?.ask is not none
    :set_pause(_, _) | :set_closing(_, _) => false
  }
}

spec fn ends_request(change: Change, url: Text) -> Bool {
  match change {
    :start(target) => target.url == url
    :unwatch(urls) => urls.has(url)
    :watch(pages, _) => any new in pages { new.url == url }
    else => false
  }
}

// Only claims call this, since they can't call a method that edits.
fn after_capture(before: Page, outcome: Outcome, now: Moment) -> Page {
  var after = copy before
  after.record(outcome, now)
  after
}
