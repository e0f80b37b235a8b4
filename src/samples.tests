// Plain values for the tests of several modules.
import sha256
import ./address { Site }
import ./page { Capture, Outcome, Page }

pub fn at(time: Duration) -> Moment { Moment.epoch() + time }

pub fn showing(content: Str) -> Outcome {
  :captured(Capture { fingerprint: sha256.sha256(content) })
}

pub fn new_page() -> Page { Page.new(Site("example.org"), [], at(0s)) }
