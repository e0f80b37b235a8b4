// Everything that the daemon remembers, and the only ways in which it changes.
import bytes { Bytes }
import ./address { Address, Site }
import ./closing { Closing }
import ./ledger { Ledger }
import ./page { Outcome, Page }

pub type State {
  pub readonly pages: Map<Text, Page> = Map(),       // by URL
  pub readonly pauses: Map<Site, Duration> = Map(),  // for the sites that have their own
  pub readonly closings: Map<Site, Closing> = Map(),
  pub readonly ledger: Ledger = Ledger.new(),
  pub readonly last_start: Moment? = none,
}

pub State is Bytes

pub type Change =
  // A page that's watched already starts afresh.
  | watch(pages: List<Address>, marks: List<Text>)
  | unwatch(urls: List<Text>)
  | set_pause(Site, Duration?)
  | set_closing(Site, Closing?)
  | start(Address)
  | end(Site, Outcome)

pub fn State.new() -> State { State {} }

pub fn State.apply(edit self, change: Change, now: Moment) {
  // Nothing that a volunteer asks for can refund the budget, free a site or forget when it was last
  // visited.
  claim if change is not :start(_) | :end(_, _) { identical(@ledger, old @ledger) }

  // A failed capture changes no page's evidence.
  claim if change is :end(_, :failed(_)) {
    every url: Text { @pages.get(url)?.evidence == (old @pages).get(url)?.evidence }
  }

  match change {
    :watch(pages, marks) => for new in pages { @pages[new.url] = Page.new(new.site, marks, now) }
    :unwatch(urls) => for url in urls { @pages.swap_remove(url) }
    :set_pause(site, some(pause)) => @pauses[site] = pause
    :set_pause(site, none) => _ = @pauses.swap_remove(site)
    :set_closing(site, some(closing)) => @closings[site] = closing
    :set_closing(site, none) => _ = @closings.swap_remove(site)
    :start(target) => {
      @ledger.start(target)
      @last_start = now
    }
    :end(site, outcome) => {
      url = @ledger.end(site, now) else panic("only a capture that's running can end")

      // The page may have been removed while its capture ran.
      if edit @pages.get(url) is some(watched) { watched.record(outcome, now) }
    }
  }
}
