// Reduces a capture to a fingerprint, so that two captures can be compared without keeping them.
import glob
import sha256

pub type Fingerprint = [u8; 32]

// Each mark is a pattern for a whole line of boilerplate, such as "Visitors: *".
pub fn is_boilerplate(line: [u8], marks: [Text]) -> Bool {
  marks.any(mark => glob.matches_wildcard(mark.trim(), line.trim()))
}

// Two captures have the same fingerprint if they have the same lines apart from boilerplate. The
// content needn't be text.
pub fn of(content: [u8], marks: [Text]) -> Fingerprint {
  var hash = sha256.Sha256.new()
  for line in (content.strip_suffix("\n") else content).split('\n') {
    if is_boilerplate(line, marks) { continue }
    hash.add(line)
    hash.add("\n")
  }

  hash.digest()
}
