import ./samples { at, new_page, showing }

fn Page.comparisons(self) -> List<Comparison> { copy @evidence?.comparisons else [] }

test "a capture is compared with the last one that succeeded" {
  var page = new_page()
  page.record(showing("a"), at(1h))
  expect page.comparisons().is_empty()

  page.record(:failed("down"), at(2h))
  page.record(:failed("still down"), at(3h))
  expect page.failures == Failures { count: 2, at: at(3h), reason: "still down" }
  expect page.comparisons().is_empty()

  page.record(showing("a"), at(4h))
  page.record(showing("b"), at(6h))
  expect page.failures is none
  expect page.comparisons()
    == [Comparison { gap: 3h, changed: false }, Comparison { gap: 2h, changed: true }]
}

test "a page that wakes up is soon known to be busy" {
  var page = new_page()
  for hour in 0..50 { page.record(showing("quiet"), at(1h * hour)) }
  for hour in 50..70 { page.record(showing("news {hour}"), at(1h * hour)) }
  expect page.comparisons().size == 20
  expect page.evidence?.half_life is some(time) and time < 1h
}

type Result = first | second | failure

test "the evidence is the same with the failures as without them" (results: List<Result>) {
  var with_failures = new_page(), without = new_page()
  for hour, result in results {
    if result is :failure {
      with_failures.record(:failed("down"), at(1h * hour))
    } else {
      with_failures.record(showing(result.name), at(1h * hour))
      without.record(showing(result.name), at(1h * hour))
    }
  }

  expect with_failures.evidence == without.evidence
}

test "comparisons outlast the same patterns, and added ones unless they found a change" {
  second = each("a", "b")
  (patterns, do_they_last): (List<Text>, Bool) = each(
    (["y", "x", "y"], true),
    (["x", "y", "z"], second == "a"),
    (["x", "z"], false),
    (["x"], false),
  )

  var page = Page.new(Site("example.org"), ["x", "y"], at(0s))
  for hour, content in ["a", second, second] { page.record(showing(content), at(1h * hour)) }
  page.set_patterns(patterns, [])
  expect page.patterns == patterns and page.evidence?.captured == at(2h)
  expect page.comparisons().size == if do_they_last { 2 } else { 0 }
  expect (page.evidence?.half_life is not none) == do_they_last
}

test "new patterns clear the failures only if the latest was for boilerplate" {
  (first, latest) = each(("down", only_boilerplate), (only_boilerplate, "down"))
  var page = Page.new(Site("example.org"), ["x"], at(0s))
  for reason in [first, latest] { page.record(:failed(reason), at(1h)) }
  page.set_patterns(["x", "x"], [])
  expect page.failures?.count == 2
  page.set_patterns(["x", "y"], [])
  expect page.failures?.count == if latest == "down" { 2 } else { none }
}
