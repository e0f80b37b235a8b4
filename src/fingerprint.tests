const marks: List<Text> = ["Visitors: *", "<!-- built in ?? ms -->"]

fn is_same(a: Str, b: Str) -> Bool { of(a, marks) == of(b, marks) }

test is_same {
  "news\nVisitors: 1\n", "news\nVisitors: 2\n"               => true
  "news\n", "  <!-- built in 12 ms -->\r\nnews\n"            => true
  "news", "news\nVisitors: 1"                                => true
  "news\nVisitors: 1\n", "more news\nVisitors: 1\n"          => false
  "Welcome, Visitors: come in\n", "Welcome, Visitors: bye\n" => false
  "ab\nc\n", "a\nbc\n"                                       => false
  "a\nb\n", "b\na\n"                                         => false
}

test "bytes that aren't text are compared too" {
  expect of([0xff, 0], marks) != of([0xfe, 0], marks)
}

table Line | text: Str     | is_content: Bool {
  news     | "news"        | true
  blank    | ""            | true
  counter  | "Visitors: 1" | false
  recount  | "Visitors: 2" | false
}

fn page_of(lines: [Line]) -> Text { "title\n" + lines.map(line => "{line.text}\n").join("") }

test "pages match exactly when their other lines do" (a: List<Line>, b: List<Line>) {
  expect is_same(page_of(a), page_of(b))
    == (a.filter(line => line.is_content) == b.filter(line => line.is_content))
}
