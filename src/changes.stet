// Shows how two captures of a page differ.
import printf
import ./fingerprint

pub fn describe(older: [u8], newer: [u8], patterns: [Text]) -> Text {
  (before, after) = (fingerprint.lines(older, patterns), fingerprint.lines(newer, patterns))
  if are_blank(before) and are_blank(after) { return "nothing but boilerplate\n" }
  if before == after { return "no change\n" }
  text = show("-", only_in(before, after)) + show("+", only_in(after, before))
  if text.is_empty() { "the same lines, reordered or repeated\n" } else { text }
}

fn are_blank(lines: [List<u8>]) -> Bool { lines.all(line => line.trim().is_empty()) }

// Each line once, in the order that they first appear.
fn only_in(lines: [List<u8>], others: [List<u8>]) -> List<List<u8>> {
  excluded = Set.of(others)
  Set.of(lines).keys().filter(line => not excluded.has(line))
}

fn show(sign: Str, lines: [List<u8>]) -> Text {
  lines.map(line => "{sign} {printf.replace_control_chars(line.trim().utf8_lossy())}\n").join("")
}
