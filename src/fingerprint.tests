const boilerplate: List<Text> = ["Visitors: *", "<!-- built in ?? ms -->"]

fn is_same(a: Str, b: Str) -> Bool { of(a, boilerplate) == of(b, boilerplate) }

test is_same {
  "news\nVisitors: 1\n", "news\nVisitors: 2\n"               => true
  "news\n", "  <!-- built in 12 ms -->\r\nnews\n"            => true
  "news", "news\nVisitors: 1"                                => true
  "news\nVisitors: 1\n", "more news\nVisitors: 1\n"          => false
  "Welcome, Visitors: come in\n", "Welcome, Visitors: bye\n" => false
  "ab\nc\n", "a\nbc\n"                                       => false
  "a\nb\n", "b\na\n"                                         => false
}

test "bytes that aren't text are compared too" {
  expect of([0xff, 0], boilerplate) != of([0xfe, 0], boilerplate)
}

table Line | text: Str     | is_content: Bool {
  news     | "news"        | true
  blank    | ""            | true
  counter  | "Visitors: 1" | false
  recount  | "Visitors: 2" | false
}

fn page_of(lines: [Line]) -> Text { "title\n" + lines.map(line => "{line.text}\n").join("") }

test "pages match exactly when their other lines do" (a: List<Line>, b: List<Line>) {
  expect is_same(page_of(a), page_of(b))
    == (a.filter(line => line.is_content) == b.filter(line => line.is_content))
}

table Symbol | text: Str {
  letter     | "a"
  accented   | "é"
  space      | " "
  star       | "*"
  question   | "?"
  backslash  | `\`
}

type Symbols = List<Symbol> where it.size <= 4

fn spell(symbols: Symbols) -> Text { symbols.map(symbol => symbol.text).join("") }

test "a line is ignored exactly when the pattern matches it" (pattern: Symbols, line: Symbols) {
  spelled = spell(pattern)
  lines: List<Text> = ["title\n", "{spell(line)}\n"]
  left = lines.filter(text => not glob.matches_wildcard(spelled.trim(), text.trim()))
  expect of(lines.join(""), [spelled]) == of(left.join(""), [])
}

test "a capture has no fingerprint exactly when each line is blank or matches a pattern" (
  patterns: List<Symbols>,
  lines: List<Symbols>,
) {
  (given, texts) = (patterns.map(spell), lines.map(spell))
  content = texts.join(each("\n", "\r\n")) + each("", "\n")
  expect (of(content, given) is none) == texts.all(
    text => text.is_blank()
      or given.any(pattern => glob.matches_wildcard(pattern.trim(), text.trim()))
  )
}

// Fingerprints are saved, so one that came out differently would make every page look changed.
test "a fingerprint is the SHA-256 of the lines that are kept" {
  expect of(" news\r\n\nVisitors: 1\nend", boilerplate) == sha256.sha256(" news\r\n\nend\n")
}
