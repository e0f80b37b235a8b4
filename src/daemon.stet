// The event loop. It owns all the state, and handles one thing at a time.
import tasks
import ./control { Control }
import ./protocol { Reply, Request }
import ./requests
import ./schedule { Policy, Schedule }
import ./store { Store }

type Daemon { policy: Policy, store: Store, control: Control }

// Runs until the task is canceled.
pub fn run(folder: Path, socket: Path, policy: Policy) {
  // The store comes first, since its lock is what keeps a second daemon out.
  store = Store.open(folder)
  var daemon = Daemon { policy, store, control: Control.listen(socket) }
  Log.line("watching {daemon.store.state.pages.size} pages")
  while not tasks.is_canceled() {
    daemon.control.wait()
    daemon.answer_requests()
  }
}

fn Daemon.schedule(self) -> Schedule { Schedule.new(@store.state, @policy, @store.now().time) }

fn Daemon.answer_requests(edit self) {
  while @control.next_request() is some((client, request)) {
    reply = @carry_out(request)
    @control.reply(client, reply)
  }
}

fn Daemon.carry_out(edit self, request: Request) -> Reply {
  answer = requests.answer(request, @schedule()) catch refusal {
    return Reply { ok: false, text: refusal.text }
  }

  if answer.change is some(change) {
    @store.commit(change) catch e {
      Log.line("a request couldn't be saved: {e}")
      return Reply { ok: false, text: "the daemon couldn't save that: {e}" }
    }
  }

  Reply { ok: true, text: answer.text }
}
