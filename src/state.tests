const now = Moment.epoch()

test "a capture's outcome goes to its own page" {
  (news, about) = (address.parse("http://a.example/news"), address.parse("http://a.example/about"))
  var state = State.new()
  state.apply(:watch([news, about], []), now)
  state.apply(:start(news), now)
  state.apply(:end(news.site, :failed("down")), now)
  expect state.pages[news.url].failures?.reason == "down"
  expect state.pages[about.url].failures is none
}

test "removing a page and adding it again doesn't free its site" {
  news = address.parse("http://a.example/news")
  var state = State.new()
  state.apply(:watch([news], []), now)
  state.apply(:start(news), now)
  state.apply(:unwatch([news.url]), now)
  expect not state.ledger.allows(news.site, 0s, 9, now)

  state.apply(:end(news.site, :failed("down")), now)
  expect state.pages.is_empty()
  state.apply(:watch([news], []), now)
  expect not state.ledger.allows(news.site, 1m, 9, now + 59s)
  expect state.ledger.spent(now) == 1
}
