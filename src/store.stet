// Keeps the state on disk. A change is synced to a journal before it's applied, so nothing is ever
// done or reported that a power cut could take back.
import bytes { Bytes }
import server/wal
import ./address { Address }
import ./state { Change, State }
import ./timeline { Stamp, Timeline }

data Entry { stamp: Stamp, record: Record }
type Record = change(Change) | snapshot(State) | clocks

Entry is Bytes { is_saved = true }

pub unique type Store {
  pub readonly state: State,
  journal: wal.BlockingLog,
  timeline: Timeline,
  last_saved: Stamp?,
}

// Permission to run the capture command once. Only `Store.start` makes one, and it can't be copied.
pub unique type Permit { pub readonly target: Address }

// Fails if another daemon has the folder open.
pub fn Store.open(folder: Path) -> Store {
  claim never uses State.apply except [replay]

  var state = State.new(), last: Stamp? = none
  journal = wal.open_blocking(folder, "journal", saved => replay(saved, edit state, edit last))
  Store { state, journal, timeline: Timeline.resume(last), last_saved: last }
}

// Returns false if these bytes aren't an entry.
fn replay(saved: [u8], edit state: State, edit last: Stamp?) -> Bool {
  // A change that's replayed does just what it did in `commit_at`.
  claim every entry: Entry {
    if bytes.spells(saved, entry) {
      result and last == entry.stamp and match entry.record {
        :change(change) => state == changed(old state, change, entry.stamp.time)
        :snapshot(whole) => state == whole
        :clocks => identical(state, old state)
      }
    }
  }

  Entry { stamp, record } = bytes.try_decode<Entry>(saved) else return false
  match take record {
    :change(change) => state.apply(change, stamp.time)
    :snapshot(whole) => state = whole
    :clocks => {}
  }

  last = stamp
  true
}

pub fn Store.now(self) -> Stamp { @timeline.now() }

pub fn Store.commit(edit self, change: Change) {
  claim if succeeds { wal.BlockingLog.append returned _ }
  claim if fails { identical(@state, old @state) }
  claim if succeeds {
    any Timeline.now(_) returned stamp { Store.commit_at(_, change, stamp) returned _ }
  }

  @commit_at(change, @now())
}

// Charges a capture to the budget and patterns its site as busy. Returns none if the ledger doesn't
// allow it, whatever the schedule thought.
pub fn Store.start(edit self, target: Address, pause: Duration, budget: Int) -> Permit? {
  claim if succeeds and result is some(permit) {
    permit.target == target
      and wal.BlockingLog.append returned _
      and @state.ledger.running.has(target.site)
      and any Timeline.now(_) returned stamp {
        (old @state).ledger.allows(target.site, pause, budget, stamp.time)
          and Store.commit_at(_, :start(target), stamp) returned _
      }
  }

  claim if succeeds and result is none {
    any Timeline.now(_) returned stamp {
      not (old @state).ledger.allows(target.site, pause, budget, stamp.time)
    }
  }

  stamp = @now()
  if not @state.ledger.allows(target.site, pause, budget, stamp.time) { return none }
  @commit_at(:start(target), stamp)
  Permit { target }
}

// Call this regularly, so that the next run can tell how much time has really passed.
pub fn Store.save_clocks_if_stale(edit self) {
  stamp = @now()
  if @last_saved is some(saved) and saved.is_stale(stamp) {
    @append(Entry { stamp, record: :clocks })
  }
}

fn Store.commit_at(edit self, change: Change, stamp: Stamp) {
  // The change is made if and only if it's in the journal, and with the stamp that it has there.
  claim if succeeds {
    @state == changed(old @state, change, stamp.time)
      and any wal.BlockingLog.append(_, saved) returned _ {
        bytes.spells(saved, Entry { stamp, record: :change(change) })
      }
  }

  claim if fails {
    identical(@state, old @state) and not wal.BlockingLog.append returned _
  }

  // A checkpoint replaces the journal, so it has to include this change.
  claim before bytes.encode<Entry>(entry) {
    entry.stamp == stamp
      and if entry.record is :snapshot(whole) { whole == changed(old @state, change, stamp.time) }
  }

  @append(Entry { stamp, record: :change(change) })
  @state.apply(change, stamp.time)
  @journal.checkpoint_if_due(put => put(bytes.encode(Entry { stamp, record: :snapshot(@state) })))
}

// The journal skips up to this many calls of `repair` after one has failed, since it expects a call
// each second. Here they may be minutes apart.
const skipped_repairs = 32

// Returns whether a restart would find just the state that's in memory. That's in doubt after a
// crash or a failed save, until the disk works again.
pub fn Store.repair(edit self) -> Bool {
  claim result == wal.BlockingLog.repair returned true

  for _ in 0..=skipped_repairs {
    if @journal.repair() { return true }
  }

  false
}

fn Store.append(edit self, entry: Entry) {
  _ = @repair()  // If this doesn't help, the append fails and says why.
  @journal.append(bytes.encode(entry))
  @last_saved = entry.stamp
}

// Only claims call this, since they can't call a method that edits.
fn changed(before: State, change: Change, now: Moment) -> State {
  var after = copy before
  after.apply(change, now)
  after
}
