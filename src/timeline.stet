// The daemon's own time, which pauses, the budget and intervals are all measured in. It begins as
// the date, but setting the date doesn't move it. Otherwise a jump forward would refund the budget,
// and a jump back would stop all captures until the date had caught up.
import io
import unix

// A reading of the system's clocks. `uptime` includes time spent suspended. `boot` identifies this
// boot of the machine, and is none where /proc isn't mounted.
pub data Clocks { date: Moment, uptime: Duration, boot: Text? }

pub data Stamp { time: Moment, clocks: Clocks }

pub type Timeline { start: Stamp }

// Carries on from the last stamp that an earlier run saved.
pub fn Timeline.resume(last: Stamp?) -> Timeline {
  // Time never goes back, and within one boot it has gone on by the uptime, whatever the date says.
  claim if succeeds and last is some(saved) {
    now = result.start
    now.time >= saved.time
      and if saved.clocks.boot is not none and now.clocks.boot == saved.clocks.boot {
        now.time == saved.time + max(now.clocks.uptime - saved.clocks.uptime, 0s)
      }
  }

  clocks = read_clocks(boot_id())
  time = if last is some(saved) { saved.time + elapsed(saved.clocks, clocks) } else { clocks.date }
  Timeline { start: Stamp { time, clocks } }
}

pub fn Timeline.now(self) -> Stamp {
  // Only the uptime moves it.
  claim result.time == @start.time + (result.clocks.uptime - @start.clocks.uptime)
  claim any Process.read_clock(which) returned nanoseconds {
    which is :since_boot and result.clocks.uptime == 1us * (nanoseconds / 1000)
  }

  clocks = read_clocks(@start.clocks.boot)
  Stamp { time: @start.time + (clocks.uptime - @start.clocks.uptime), clocks }
}

// Whether a later run that went by the saved stamp could be misled, because the machine has
// restarted or the date has been set since then.
pub fn Stamp.is_stale(self, now: Stamp) -> Bool {
  drift = (now.clocks.date - @clocks.date) - (now.time - @time)
  now.clocks.boot != @clocks.boot or drift.abs() > 1s
}

// The time between two runs. Only after a reboot is there nothing but the date to go by.
fn elapsed(earlier: Clocks, later: Clocks) -> Duration {
  claim result >= 0s

  is_same_boot = earlier.boot is not none and earlier.boot == later.boot
  max(if is_same_boot { later.uptime - earlier.uptime } else { later.date - earlier.date }, 0s)
}

fn read_clocks(take boot: Text?) -> Clocks {
  Clocks { date: Clock.now(), uptime: 1us * (Process.read_clock(:since_boot) / 1000), boot }
}

fn boot_id() -> Text? {
  io.read_text("/proc/sys/kernel/random/boot_id") catch io.Error { reason: :missing, .. } { none }
}
