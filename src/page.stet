// What is known about one watched page.
import bytes { Bytes }
import ./address { Site }
import ./estimate { Comparison }
import ./fingerprint { Fingerprint }
import ./patterns { Replacement, Shift, shift_between }

// Older comparisons are dropped, so that the estimate follows a page whose habits change.
pub const remembered_comparisons = 20

// A page is noisy once this many comparisons in a row have found a change.
const noisy_streak = 5

pub type Outcome = captured(Capture) | failed(reason: Text)

// This reason for a failure is saved, and is recognized by its words.
pub const only_boilerplate = "printed nothing but boilerplate"

pub data Capture {
  fingerprint: Fingerprint,
  kept: Kept? = none,
  // If the page's fingerprint was stale, this is what a comparison with its kept capture found.
  differs_from_kept: Bool? = none,
}

pub Capture is Bytes {
  version = 2
  fn upgrade(take old: Fingerprint) -> Capture { Capture { fingerprint: old } }
}

// Which of its page's files a capture was put in, and the SHA-256 of all its bytes.
pub data Kept { slot: Slot, digest: [u8; 32] }
pub type Slot = u8 where it < 3

// What the successful captures have shown. `captured`, `fingerprint` and `kept` are the latest
// one's.
pub data Evidence {
  captured: Moment,
  fingerprint: Fingerprint,
  comparisons: List<Comparison> = [],
  half_life: Duration? = none,
  kept: Kept? = none,
  kept_before: Kept? = none,
  // Whether the patterns have changed since the fingerprint was made, so that it can't be compared.
  is_stale: Bool = false,
}

// The failures since the last success. `at` and `reason` are the latest one's.
pub data Failures { count: Size, at: Moment, reason: Text }

// A volunteer's request for a capture now. Of two requests, the earlier has the lower `turn`, even
// if they came at the same moment.
pub data Ask { at: Moment, turn: Size }

pub type Page {
  pub readonly site: Site,
  pub readonly patterns: List<Text>,
  pub readonly added: Moment,
  pub readonly evidence: Evidence? = none,
  pub readonly failures: Failures? = none,
  // The request that's waiting for its try.
  pub readonly ask: Ask? = none,
  // When the page was asked for, from the start of that try until a capture succeeds. This keeps
  // the page due, or a try that failed would make it look up to date.
  pub readonly owed_since: Moment? = none,
}

// Fields are saved by name, and existing state folders have this one under its old name.
pub Page is Bytes { patterns as "marks" }

pub fn Page.new(site: Site, patterns: [Text], now: Moment) -> Page {
  Page { site, patterns: copy patterns, added: now }
}

pub fn Page.latest_attempt(self) -> Moment? { @failures?.at else @evidence?.captured }

pub fn Page.uses(self, slot: Slot) -> Bool {
  @evidence is some(seen) and (seen.kept?.slot == slot or seen.kept_before?.slot == slot)
}

pub fn Page.is_noisy(self) -> Bool {
  latest = (@evidence?.comparisons else []).last_items(noisy_streak)
  latest.size == noisy_streak and latest.all(comparison => comparison.changed)
}

// When the earliest request was made that no capture has satisfied.
pub fn Page.wanted_since(self) -> Moment? { @owed_since else @ask?.at }

pub fn Page.ask_for(edit self, ask: Ask) { @ask = @ask else ask }

// A capture of the page has started, which is the try of any request that was waiting.
pub fn Page.start_try(edit self) {
  @owed_since = @wanted_since()
  @ask = none
}

pub fn Page.record(edit self, outcome: Outcome, now: Moment) {
  claim if outcome is :failed(_) { identical(self, Page { ..old self, failures: @failures }) }
  claim if outcome is :captured(seen) {
    @evidence is some(after) and after.captured == now and after.fingerprint == seen.fingerprint
  }

  // Each success takes the place of the older of the last two, even if it isn't kept.
  claim if outcome is :captured(seen) {
    @evidence?.kept == seen.kept and @evidence?.kept_before == (old @evidence)?.kept
  }

  // A page only counts as unchanged if two captures that succeeded had the same fingerprint. A
  // stale one is never used.
  claim if outcome is :captured(seen) and @evidence is some(after) {
    not after.is_stale
      and if old @evidence is some(before) {
        found = if before.is_stale {
          seen.differs_from_kept
        } else {
          seen.fingerprint != before.fingerprint
        }

        after.comparisons
          == if found is some(changed) {
            before.comparisons.last_items(remembered_comparisons - 1)
              + [Comparison { gap: now - before.captured, changed }]
          } else {
            before.comparisons
          }
      } else {
        after.comparisons.is_empty()
      }
  }

  claim (@failures is none) == (outcome is :captured(_))

  // A request that came while this capture ran is still waiting for its try.
  claim @ask == old @ask
  claim if outcome is :captured(_) { @owed_since is none }

  match outcome {
    :failed(reason) => @failures = Failures {
      count: (@failures?.count else 0) + 1,
      at: now,
      reason,
    }
    :captured(seen) => {
      @failures = none
      @owed_since = none
      @evidence = if @evidence is some(before) {
        before.followed_by(seen, now)
      } else {
        Evidence { captured: now, fingerprint: seen.fingerprint, kept: seen.kept }
      }
    }
  }
}

fn Evidence.followed_by(self, seen: Capture, now: Moment) -> Evidence {
  found = if @is_stale { seen.differs_from_kept } else { seen.fingerprint != @fingerprint }
  comparisons = if found is some(changed) {
    @comparisons.last_items(remembered_comparisons - 1)
      + [Comparison { gap: now - @captured, changed }]
  } else {
    copy @comparisons
  }

  // The estimate leans on the typical gap, so a few quick visits could make it fall even though
  // they found nothing. Only a change may shorten it.
  half_life = match found {
    none => @half_life
    some(true) => estimate.half_life(comparisons)
    some(false) =>
      estimate.half_life(comparisons).map(time => max(time, @half_life else estimate.first_guess))
  }

  Evidence {
    captured: now,
    fingerprint: seen.fingerprint,
    comparisons,
    half_life,
    kept: seen.kept,
    kept_before: @kept,
    is_stale: false,
  }
}

pub fn Page.set_patterns(edit self, patterns: [Text], site_patterns: [Text]) {
  claim @patterns == patterns
  claim @follows(old self, shift_between(old @patterns, patterns, site_patterns))

  @adapt(Replacement.new(@patterns, patterns).shift(site_patterns))
  @patterns = copy patterns
}

// Forgets what can't be trusted now that the page's patterns have shifted.
pub fn Page.adapt(edit self, shift: Shift) {
  claim @patterns == old @patterns and @follows(old self, shift)

  if shift is :same { return }
  if @failures is some(latest) and latest.reason == only_boilerplate { @failures = none }
  edit seen = @evidence else return
  seen.is_stale = true

  // Two captures that were the same are still the same with more of their lines left out.
  if shift is :some_dropped or seen.comparisons.any(comparison => comparison.changed) {
    seen.comparisons = []
    seen.half_life = none
  }
}

// Apart from its own patterns, this is what that shift should make of the page.
pub spec fn Page.follows(self, before: Page, shift: Shift) -> Bool {
  @site == before.site
    and @added == before.added
    and @ask == before.ask
    and @owed_since == before.owed_since
    and if shift is :same {
      @evidence == before.evidence and @failures == before.failures
    } else {
      @failures
          == (if before.failures?.reason == "printed nothing but boilerplate" {
            none
          } else {
            before.failures
          })
        and match before.evidence {
          none => @evidence is none
          some(seen) => if shift is :only_added
              and every comparison in seen.comparisons { not comparison.changed } {
            @evidence == Evidence { ..seen, is_stale: true }
          } else {
            @evidence == Evidence { ..seen, is_stale: true, comparisons: [], half_life: none }
          }
        }
    }
}

// This is `before` with a request waiting: the one that it had, or else one that's made now and has
// a turn in that range.
pub spec fn Page.is_asked(self, before: Page, now: Moment, first_turn: Int, end_turn: Int) -> Bool {
  self == Page { ..before, ask: @ask }
    and @ask is some(ask)
    and if before.ask is some(earlier) {
      ask == earlier
    } else {
      ask.at == now and first_turn <= ask.turn < end_turn
    }
}

// This is `before` once a capture of it has started.
pub spec fn Page.is_trying(self, before: Page) -> Bool {
  self == Page { ..before, ask: none, owed_since: before.owed_since else before.ask?.at }
}
