// What a capture means for a page's timing. The daemon doesn't call this.
import ./cadence { Bounds, due, interval }
import ./closing { Calls }
import ./page { Capture, Page }

// A failed capture never puts off a page's next visit, or takes it off the overdue list.
pub fn failure_keeps_due(
  page: Page,
  reason: Text,
  now: Moment,
  bounds: Bounds,
  calls: Calls?,
) -> Bool {
  claim result

  var after = copy page
  after.record(:failed(reason), now)
  due(after, bounds, calls) == due(page, bounds, calls)
}

// Nor does the start of a capture, so a try that fails leaves its page as overdue as it was.
pub fn start_keeps_due(page: Page, bounds: Bounds, calls: Calls?) -> Bool {
  claim result

  var after = copy page
  after.start_try()
  due(after, bounds, calls) == due(page, bounds, calls)
}

// A capture that doesn't find a change never shortens the page's interval, whether it finds none or
// has nothing to be compared with.
pub fn no_change_keeps_interval(
  page: Page,
  seen: Capture,
  now: Moment,
  bounds: Bounds,
  calls: Calls?,
) -> Bool {
  claim result

  var after = copy page
  after.record(:captured(seen), now)
  is_changed = page.evidence is some(last)
    and if last.is_stale {
      seen.differs_from_kept == true
    } else {
      seen.fingerprint != last.fingerprint
    }

  is_changed or interval(after, bounds, calls) >= interval(page, bounds, calls)
}
