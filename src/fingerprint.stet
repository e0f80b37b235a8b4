// Reduces a capture to a fingerprint, so that two captures can be compared even if they aren't
// kept.
import glob
import sha256

pub type Fingerprint = [u8; 32]

// A pattern for a whole line of boilerplate, such as "Visitors: *". A line of fewer than `min_size`
// bytes can't match, and isn't tried. Otherwise a site could keep the daemon busy for minutes with
// millions of short lines.
type Pattern { text: Str, min_size: Size }

fn Pattern.new(mark: Str) -> Pattern {
  text = mark.trim()
  Pattern { text, min_size: text.bytes.count(byte => byte is not '*' | '\\') }
}

fn is_boilerplate(line: [u8], patterns: [Pattern]) -> Bool {
  trimmed = line.trim()
  patterns.any(
    pattern => trimmed.size >= pattern.min_size and glob.matches_wildcard(pattern.text, trimmed)
  )
}

// The lines that a fingerprint is made of.
pub fn lines(content: [u8], marks: [Text]) -> List<List<u8>> {
  patterns = marks.map(mark => Pattern.new(mark))
  (content.strip_suffix("\n") else content).split('\n')
    .filter_map(line => if is_boilerplate(line, patterns) { none } else { copy line })
}

// Whether any line is neither blank nor boilerplate.
pub spec fn has_substance(content: [u8], marks: [Text]) -> Bool {
  patterns = marks.map(mark => Pattern.new(mark))
  any line in (content.strip_suffix("\n") else content).split('\n').remaining() {
    is_substance(line, patterns)
  }
}

spec fn is_substance(line: [u8], patterns: [Pattern]) -> Bool {
  not line.trim().is_empty() and not is_boilerplate(line, patterns)
}

// Two captures have the same fingerprint if they have the same lines apart from boilerplate. The
// content needn't be text. One with only boilerplate and blank lines has none, since it would look
// the same whatever became of the page.
pub fn of(content: [u8], marks: [Text]) -> Fingerprint? {
  claim (result is not none) == has_substance(content, marks)

  patterns = marks.map(mark => Pattern.new(mark))
  var hash = sha256.Sha256.new(), is_blank = true
  for line in (content.strip_suffix("\n") else content).split('\n') {
    invariant has_substance(content, marks)
      == (not is_blank or any later in _rest.remaining() { is_substance(later, patterns) })

    if is_boilerplate(line, patterns) { continue }
    is_blank = is_blank and line.trim().is_empty()
    hash.add(line)
    hash.add("\n")
  }

  if is_blank { none } else { hash.digest() }
}
