fn clocks(date: Duration, uptime: Duration, take boot: Text?) -> Clocks {
  Clocks { date: Moment.epoch() + date, uptime, boot }
}

test "within one boot, the date is ignored" {
  date = each(-1000h, 5m, 1000h)
  expect elapsed(clocks(0s, 1h, "one"), clocks(date, 1h + 5m, "one")) == 5m
}

test "after a reboot the date is used, unless it has gone back" {
  expect elapsed(clocks(0s, 1h, "one"), clocks(9h, 2h, "two")) == 9h
  expect elapsed(clocks(0s, 1h, none), clocks(9h, 2h, none)) == 9h
  expect elapsed(clocks(0s, 1h, "one"), clocks(-9h, 2h, "two")) == 0s
}
