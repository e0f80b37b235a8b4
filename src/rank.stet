// The order of the queue, among the pages that are ready for a capture.
import ./outlook { Outlook }
import ./page { Page }

// The parts of the queue, from its front to its back. A page is called if it hasn't been tried
// since its site's closing was announced, or since its last day began.
type Tier = closing_and_asked | closing_and_called | closing | asked | ordinary

// The lowest rank goes first, and the fields are compared in this order.
pub type Rank {
  tier: Int,
  // A request's turn, or for a page that's called, how soon its site closes.
  place_in_tier: Int,
  // Pages that have never been tried lead, since nothing of them is preserved.
  has_been_tried: Bool,
  freshness: Int,
}

Rank is Ordered

pub fn Rank.of(page: Page, outlook: Outlook) -> Rank {
  (tier, place_in_tier) = tier_and_place(page, outlook)
  Rank {
    tier: Int(tier),
    place_in_tier,
    has_been_tried: page.latest_attempt() is not none,
    freshness: freshness(page, outlook),
  }
}

fn tier_and_place(page: Page, outlook: Outlook) -> (Tier, Int) {
  if page.ask is some(ask) {
    is_closing = outlook.state.closings.has(page.site)
    return (if is_closing { :closing_and_asked } else { :asked }, ask.turn)
  }

  calls = outlook.calls(page.site) else return (:ordinary, 0)
  is_called = page.latest_attempt() is not some(tried)
    or (calls.first_after(tried) is some(call) and call <= outlook.now)
  if not is_called { return (:closing, 0) }
  (:closing_and_called, calls.last_day?.micros() else Int.max_value())
}

// Pages that have never been tried go oldest first. The rest go by how many of their own intervals
// have passed, which is the order of their chances of having changed. That counts from the latest
// attempt, so a page that fails goes to the back, and it keeps growing, so a slow page gets its
// turn in the end.
fn freshness(page: Page, outlook: Outlook) -> Int {
  tried = page.latest_attempt() else return page.added.micros()
  (tried - outlook.now) / (outlook.interval(page) / 1000)
}
