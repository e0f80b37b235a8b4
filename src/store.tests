import clock { FakeClock }
import error
import system { FakeDisk, FakeLog }
import tasks
import unix { FakeProcess }
import ./closing { Closing }
import ./page { Capture }

with Fs, Disk, FileInfo, FileControl = FakeDisk.new(),
  Clock = FakeClock.new(),
  Log = FakeLog.new(),
  Process = FakeProcess.new()

const news = Address { url: "http://a.example/news", site: address.Site("a.example") }

// Makes some changes of each kind, and returns the state that they lead to.
fn fill(checkpoint_bytes: Int) -> State {
  var store = Store.open("state")
  store.journal.set_checkpoint_size(checkpoint_bytes)
  Clock.ms += (48h).ms()  // From here on, the date isn't the daemon's own time.
  store.commit(:watch([news], ["Visitors: *"]))
  store.commit(:set_pause(news.site, 5m))
  store.commit(:set_closing(news.site, Closing { announced: store.now().time, date: none }))
  for visit in 0..10 {
    _ = tasks.sleep(1m)
    expect store.start(news, 0s, 99) is not none
    store.commit(:end(news.site, :captured(Capture { fingerprint: [u8(visit / 2); 32] })))
  }

  store.commit(:ask([news.url]))
  expect store.start(news, 0s, 99) is not none
  store.commit(:ask([news.url]))
  store.state
}

test "the whole state comes back after a power cut, with or without a checkpoint" {
  before = fill(each(1, 1 << 20))
  Disk.restart(each(0..4))
  expect Store.open("state").state == before
}

test "there's no permit for a busy site, a pause or a spent budget" {
  var store = Store.open("state")
  expect store.start(news, 0s, 2) is not none
  expect store.start(news, 0s, 2) is none
  store.commit(:end(news.site, :failed("down")))
  expect store.start(news, 1h, 2) is none
  expect store.start(news, 0s, 1) is none
  expect store.start(news, 0s, 2) is not none
}

test "there's no permit for a start that couldn't be saved" {
  var store = Store.open("state")
  Disk.write_at.answer_next(:failed(:full))
  expect store.start(news, 0s, 2) fails _
  expect store.state == State.new()
  expect store.start(news, 0s, 2) is not none
}

test "time spent suspended counts, and setting the date doesn't" {
  store = Store.open("state")
  before = store.now()
  Process.time_asleep += 3h
  Clock.ms += (48h).ms()
  expect store.now().time - before.time == 3h
  expect store.now().clocks.date - before.clocks.date == 48h
}

test "a journal with an entry that can't be read is refused, and not read in part" {
  {
    var store = Store.open("state")
    store.journal.append("not an entry")
  }

  Disk.restart(0)
  expect Store.open("state") fails error.Error { cause: :damaged, .. }
}

// The disk as it's left by a daemon that's killed after this many of the steps of a save.
fn disk_after_kill(steps: Int) -> FakeDisk {
  var disk = FakeDisk.new()
  with Fs, Disk, FileInfo, FileControl = edit disk {
    var store = Store.open("state")
    Disk.snapshot_at = steps
    store.commit(:watch([news], []))
  }

  var left = disk.at_snapshot()
  left.kill_process()
  left
}

test "however long the disk was full, the first change that has room is saved" (refusals: u8) {
  var disk = disk_after_kill(each(0..6))
  disk.fullness = :full
  with Fs, Disk, FileInfo, FileControl = edit disk {
    var store = Store.open("state")
    for _ in 0..refusals { expect store.commit(:set_pause(news.site, 5m)) fails _ }
    Fs.fullness = :not_full
    store.commit(:set_pause(news.site, 5m))
  }
}
