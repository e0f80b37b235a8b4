// Keeps the state on disk. A change is synced to a journal before it's applied, so nothing is ever
// done or reported that a power cut could take back.
import bytes { Bytes }
import server/wal
import ./address { Address }
import ./state { Change, State }
import ./timeline { Stamp, Timeline }

data Entry { stamp: Stamp, record: Record }
type Record = change(Change) | snapshot(State) | clocks

Entry is Bytes { is_saved = true }

pub unique type Store {
  pub readonly state: State,
  journal: wal.BlockingLog,
  timeline: Timeline,
  last_saved: Stamp?,
}

// Permission to run the capture command once. Only `Store.start` makes one, and it can't be copied.
pub unique type Permit { pub readonly target: Address }

// Fails if another daemon has the folder open.
pub fn Store.open(folder: Path) -> Store {
  var state = State.new(), last: Stamp? = none
  journal = wal.open_blocking(folder, "journal", saved => {
    Entry { stamp, record } = bytes.try_decode<Entry>(saved) else return false
    match take record {
      :change(change) => state.apply(change, stamp.time)
      :snapshot(whole) => state = whole
      :clocks => {}
    }

    last = stamp
    true
  })

  Store { state, journal, timeline: Timeline.resume(last), last_saved: last }
}

pub fn Store.now(self) -> Stamp { @timeline.now() }

pub fn Store.commit(edit self, change: Change) {
  claim if succeeds { wal.BlockingLog.append returned _ }
  claim if fails { identical(@state, old @state) }

  @commit_at(change, @now())
}

// Charges a capture to the budget and marks its site as busy. Returns none if the ledger doesn't
// allow it, whatever the schedule thought.
pub fn Store.start(edit self, target: Address, pause: Duration, budget: Int) -> Permit? {
  claim if succeeds and result is some(permit) {
    permit.target == target
      and wal.BlockingLog.append returned _
      and @state.ledger.running.has(target.site)
      and any Timeline.now(_) returned stamp {
        (old @state).ledger.allows(target.site, pause, budget, stamp.time)
      }
  }

  stamp = @now()
  if not @state.ledger.allows(target.site, pause, budget, stamp.time) { return none }
  @commit_at(:start(target), stamp)
  Permit { target }
}

// Call this regularly, so that the next run can tell how much time has really passed.
pub fn Store.save_clocks_if_stale(edit self) {
  stamp = @now()
  if @last_saved is some(saved) and saved.is_stale(stamp) {
    @append(Entry { stamp, record: :clocks })
  }
}

fn Store.commit_at(edit self, change: Change, stamp: Stamp) {
  @append(Entry { stamp, record: :change(change) })
  @state.apply(change, stamp.time)
  @journal.checkpoint_if_due(put => put(bytes.encode(Entry { stamp, record: :snapshot(@state) })))
}

fn Store.append(edit self, entry: Entry) {
  _ = @journal.repair()  // If this doesn't help, the append fails and says why.
  @journal.append(bytes.encode(entry))
  @last_saved = entry.stamp
}
