import system { FakeDisk, FakeLog }
import unix { FakeProcess }

with Fs, Disk, FileInfo, FileControl = FakeDisk.new(),
  Log = FakeLog.new(),
  Process = FakeProcess.new()

const news = Address { url: "http://a.example/news", site: address.Site("a.example") }

// Makes some changes of each kind, and returns the state that they lead to.
fn fill(checkpoint_bytes: Int) -> State {
  var store = Store.open("state")
  store.journal.set_checkpoint_size(checkpoint_bytes)
  store.commit(:watch([news], ["Visitors: *"]))
  for visit in 0..10 {
    expect store.start(news, 0s, 99) is not none
    store.commit(:end(news.site, :captured([u8(visit / 2); 32])))
  }

  expect store.start(news, 0s, 99) is not none
  store.state
}

test "the whole state comes back after a power cut, with or without a checkpoint" {
  before = fill(each(1, 1 << 20))
  Disk.restart(each(0..4))
  expect Store.open("state").state == before
}

test "there's no permit for a busy site, a pause or a spent budget" {
  var store = Store.open("state")
  expect store.start(news, 0s, 2) is not none
  expect store.start(news, 0s, 2) is none
  store.commit(:end(news.site, :failed("down")))
  expect store.start(news, 1h, 2) is none
  expect store.start(news, 0s, 1) is none
  expect store.start(news, 0s, 2) is not none
}

test "there's no permit for a start that couldn't be saved" {
  var store = Store.open("state")
  Disk.write_at.answer_next(:failed(:full))
  expect store.start(news, 0s, 2) fails _
  expect store.state == State.new()
  expect store.start(news, 0s, 2) is not none
}
