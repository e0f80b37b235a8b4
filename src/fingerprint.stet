// Reduces a capture to a fingerprint, so that two captures can be compared even if they aren't
// kept.
import glob
import sha256

pub type Fingerprint = [u8; 32]

// Matches whole lines against a pattern, such as "Visitors: *". A line of fewer than `min_size`
// bytes can't match, and isn't tried. Otherwise a site could keep the daemon busy for minutes with
// millions of short lines.
type Matcher { text: Str, min_size: Size }

fn Matcher.new(pattern: Str) -> Matcher {
  text = pattern.trim()
  Matcher { text, min_size: text.bytes.count(byte => byte is not '*' | '\\') }
}

fn is_boilerplate(line: [u8], matchers: [Matcher]) -> Bool {
  trimmed = line.trim()
  matchers.any(
    matcher => trimmed.size >= matcher.min_size and glob.matches_wildcard(matcher.text, trimmed)
  )
}

// The lines that a fingerprint is made of.
pub fn lines(content: [u8], patterns: [Text]) -> List<List<u8>> {
  matchers = patterns.map(pattern => Matcher.new(pattern))
  (content.strip_suffix("\n") else content).split('\n')
    .filter_map(line => if is_boilerplate(line, matchers) { none } else { copy line })
}

// Whether any line is neither blank nor boilerplate.
pub spec fn has_substance(content: [u8], patterns: [Text]) -> Bool {
  matchers = patterns.map(pattern => Matcher.new(pattern))
  any line in (content.strip_suffix("\n") else content).split('\n').remaining() {
    is_substance(line, matchers)
  }
}

spec fn is_substance(line: [u8], matchers: [Matcher]) -> Bool {
  not line.trim().is_empty() and not is_boilerplate(line, matchers)
}

// Two captures have the same fingerprint if they have the same lines apart from boilerplate. The
// content needn't be text. One with only boilerplate and blank lines has none, since it would look
// the same whatever became of the page.
pub fn of(content: [u8], patterns: [Text]) -> Fingerprint? {
  claim (result is not none) == has_substance(content, patterns)

  matchers = patterns.map(pattern => Matcher.new(pattern))
  var hash = sha256.Sha256.new(), is_blank = true
  for line in (content.strip_suffix("\n") else content).split('\n') {
    invariant has_substance(content, patterns)
      == (not is_blank or any later in _rest.remaining() { is_substance(later, matchers) })

    if is_boilerplate(line, matchers) { continue }
    is_blank = is_blank and line.trim().is_empty()
    hash.add(line)
    hash.add("\n")
  }

  if is_blank { none } else { hash.digest() }
}
