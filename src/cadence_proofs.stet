// What a failure means for a page's timing. The daemon doesn't call this.
import ./cadence { Bounds, due }
import ./closing { Calls }
import ./page { Page }

// A failed capture never puts off a page's next visit, or takes it off the overdue list.
pub fn failure_keeps_due(
  page: Page,
  reason: Text,
  now: Moment,
  bounds: Bounds,
  closing: Calls?,
) -> Bool {
  claim result

  var after = copy page
  after.record(:failed(reason), now)
  due(after, bounds, closing) == due(page, bounds, closing)
}

// Nor does the start of a capture, so a try that fails leaves its page as overdue as it was.
pub fn start_keeps_due(page: Page, bounds: Bounds, closing: Calls?) -> Bool {
  claim result

  var after = copy page
  after.start_try()
  due(after, bounds, closing) == due(page, bounds, closing)
}
