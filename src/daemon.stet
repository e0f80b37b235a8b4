// The event loop. It owns all the state, and handles one thing at a time.
import net
import sha256
import tasks
import server/wal
import ./address { Address }
import ./archive { Archive }
import ./captures { Captures }
import ./control { Control }
import ./fingerprint
import ./outlook { Policy }
import ./page { Capture, Outcome }
import ./protocol { Reply, Request }
import ./requests
import ./schedule { Schedule }
import ./state { State }
import ./store { Store }

// A timer stands still while the machine is suspended, so no sleep is longer than this.
const longest_sleep = 1m
const lock_poll = 1s
const disk_retry_delay = 30s

type Daemon {
  policy: Policy,
  store: Store,
  archive: Archive,
  control: Control,
  captures: Captures,
  // When to go through the pages again. It's none if something has changed since the last time.
  next_look: Moment? = none,
  hold: Hold? = none,
  // When to look for spare files in the archive. It's none if there can't be any.
  next_spare_file_search: Moment?,
}

// After trouble with the disk, no capture is started or finished until it's time to try again.
data Hold { until: Moment, reason: Text }

// Runs until the task is canceled. Captures that are cut off then stay in the journal as running,
// just as after a crash, and the next run records them as failed.
pub fn run(folder: Path, socket: net.Host, policy: Policy, take options: captures.Options) {
  // These are the only ways to the store, so their claims cover everything that's saved.
  claim never uses Store.start except [Daemon.start_captures]
  claim never uses Store.commit except [Daemon.finish_captures, Daemon.carry_out]

  claim before Store.start(store, target, pause, budget) {
    budget == policy.budget and pause == (store.state.pauses.get(target.site) else policy.pause)
  }

  // The reports and the choice of captures both go by the operator's settings.
  claim before requests.answer(_, plan, _) { plan.outlook.policy == policy }
  claim before Schedule.decide(plan) { plan.outlook.policy == policy }

  // Every capture that the journal shows as running is taken to have been cut off.
  claim before Captures.new(_, interrupted) {
    any Store.open(_) returned opened { interrupted == opened.state.ledger.running.keys() }
  }

  // The store comes first, since its lock is what keeps a second daemon out.
  store = Store.open(folder)
  commands = Captures.new(options, interrupted: store.state.ledger.running.keys())
  var daemon = Daemon {
    policy,
    next_spare_file_search: store.now().time,
    store,
    archive: Archive { folder: "{folder}/kept" },
    captures: commands,
    control: Control.listen(socket),
  }

  Log.line("watching {daemon.store.state.pages.size} pages")
  while not tasks.is_canceled() {
    daemon.wait(daemon.advance())
    daemon.captures.collect()
    daemon.answer_requests()
  }

  // The date may have been set since the last look, and a reboot may be next.
  as_cleanup(() => daemon.store.save_clocks_if_stale()) catch e {
    Log.line("the time couldn't be saved: {e}")
  }

  daemon.captures.stop_all()
}

fn Daemon.now(self) -> Moment { @store.now().time }

fn Daemon.schedule(self) -> Schedule {
  claim any Store.now(_) returned stamp { result.outlook.now == stamp.time }

  stamp = @store.now()
  Schedule.new(@store.state, @policy, stamp.time, stamp.clocks.date, @hold?.reason)
}

// Waits for a client, a capture or the time limit.
fn Daemon.wait(edit self, limit: Duration) {
  tasks.limit_waits(limit, () => {
    tasks.cancel_when_with(edit @captures, () => @control.wait(), (edit running) => running.wait())
  })
}

// Finishes and starts what it can, and returns how long it may then sleep.
fn Daemon.advance(edit self) -> Duration {
  if @hold is some(hold) and hold.until > @now() { return hold.until - @now() }
  @hold = none
  @delete_all_spare_files_if_due()
  {
    @store.save_clocks_if_stale()
    @finish_captures()
    next_look = @start_captures()
    if @captures.ended.is_empty() { next_look - @now() } else { min(next_look - @now(), lock_poll) }
  } catch e {
    Log.line("captures are on hold: {e}")
    @hold = Hold { until: @now() + disk_retry_delay, reason: "{e}" }
    @next_spare_file_search = @now()
    disk_retry_delay
  }
}

fn Daemon.finish_captures(edit self) {
  // A capture only ends once its command has ended and its site's lock is free. It's saved as a
  // success exactly when it shows something of its page.
  claim before Store.commit(store, change) {
    change is :end(site, outcome)
      and last Captures.is_lingering(_, site) returned false
      and (old @captures).ended.get(site) is some(ending)
      and store.state.ledger.running.get(site) is some(url)
      and (outcome is :captured(_)) == shows_page(ending, store.state, url)
      and last Daemon.compare_and_keep(_, url, ending) returned outcome
  }

  for site in @captures.ended.keys() {
    invariant every other, ending in @captures.ended { (old @captures).ended.get(other) == ending }

    if @captures.is_lingering(site) { continue }
    url = copy @store.state.ledger.running[site]
    outcome = @compare_and_keep(url, @captures.ended[site])
    @store.commit(:end(site, outcome))
    @captures.forget(site)
    @delete_spare_files_of([copy url])
    @next_look = none
    match outcome {
      :captured(_) => Log.line("captured {url}")
      :failed(reason) => Log.line("failed to capture {url}: {reason}")
    }
  }
}

// The run succeeded, and printed more than blank lines and this page's boilerplate.
spec fn shows_page(ending: captures.Result, state: State, url: Str) -> Bool {
  ending is :content(content) and fingerprint.has_substance(content, state.all_patterns(url))
}

// Works out what a run shows of its page, by the patterns as they are now and not as they were at
// its start. If it succeeded, this also writes the capture to the archive, since that has to be on
// the disk before the outcome that names it is saved.
fn Daemon.compare_and_keep(self, url: Str, ending: captures.Result) -> Outcome {
  claim if succeeds {
    (result is :captured(_)) == shows_page(ending, @store.state, url)
  }

  // Both sides of a comparison go by the patterns as they are now.
  claim if succeeds and result is :captured(seen) and ending is :content(content) {
    patterns = @store.state.all_patterns(url)
    fingerprint.of(content, patterns) == seen.fingerprint
      and (if seen.kept is some(kept) { kept.digest == sha256.sha256(content) })
      and if seen.differs_from_kept is some(differs) {
        any Daemon.reread(_, asked) returned some(last) {
          asked == url and differs == (fingerprint.of(last, patterns) != seen.fingerprint)
        }
      }
  }

  match ending {
    :content(content) => {
      patterns = @store.state.all_patterns(url)
      seen = fingerprint.of(content, patterns) else return :failed(page.only_boilerplate)
      differs_from_kept = @reread(url).map(last => fingerprint.of(last, patterns) != seen)
      kept = @archive.keep(@store.state, url, content)
      :captured(Capture { fingerprint: seen, kept, differs_from_kept })
    }
    :failed(reason) => :failed(reason)
  }
}

// Returns the page's last capture if its fingerprint is stale. Putting this off until it's needed
// lets patterns change without a file being read.
fn Daemon.reread(self, url: Str) -> List<u8>? {
  claim if result is some(content) {
    @store.state.pages.get(url)?.evidence?.kept?.digest == sha256.sha256(content)
  }

  last = try @store.state.pages.get(url)?.evidence
  if last.is_stale { @archive.read(url, last.kept) } else { none }
}

// Call this just after a commit has succeeded, which shows that the journal matches the state in
// memory. At other times a restart might come back to a state that still needs these files.
fn Daemon.delete_spare_files_of(edit self, urls: [Text]) {
  @archive.delete_spare_files_of(@store.state, urls) catch e {
    Log.line("a capture couldn't be deleted: {e}")
    @next_spare_file_search = @now()
  }
}

fn Daemon.delete_all_spare_files_if_due(edit self) {
  if @next_spare_file_search is not some(time) or time > @now() { return }
  @next_spare_file_search = @now() + disk_retry_delay
  if not @store.repair() { return }
  @archive.delete_all_spare_files(@store.state) catch e {
    Log.line("a capture couldn't be deleted: {e}")
    return
  }

  @next_spare_file_search = none
}

// Returns when there may be more to start.
fn Daemon.start_captures(edit self) -> Moment {
  proved require @hold is none

  claim before Store.start(store, target, pause, budget) {
    budget == (old @policy).budget
      and pause == (store.state.pauses.get(target.site) else (old @policy).pause)
  }

  // It starts only what the schedule has just chosen, from the state as it is then.
  claim before Store.start(store, target, _, _) {
    last Schedule.decide(plan) returned :capture(chosen)
      and chosen == target
      and identical(plan.outlook.state, store.state)
      and plan.outlook.policy == old @policy
      and plan.hold is none
  }

  if @next_look is some(later) and later > @now() { return later }
  loop {
    plan = @schedule()
    match plan.decide() {
      :capture(target) => {
        if poll_for_stop() { return plan.outlook.now }
        @save_start_and_launch(target, plan.outlook.pause(target.site))
      }
      :wait(time) => {
        later = plan.outlook.now + min(time, longest_sleep)
        @next_look = later
        return later
      }
    }
  }
}

// Lets in any signal that has come, and returns whether the daemon has been told to stop. A signal
// is only noticed at a wait, and there may have been none for seconds. A sleep of 0s is too short.
fn poll_for_stop() -> Bool { tasks.sleep(1us) is not :woke }

// A start that's saved has used up the page's try, so not even a stop may keep its command back.
fn Daemon.save_start_and_launch(edit self, target: Address, pause: Duration) {
  tasks.uncanceled(forever, () => {
    permit = @store.start(target, pause, @policy.budget) else panic("the schedule obeys the ledger")
    @captures.launch(permit)
  })
}

fn Daemon.answer_requests(edit self) {
  // The socket's own refusals go this way too, but an "ok" is always for that client's request.
  claim before Control.reply(_, client, reply) {
    if reply.ok {
      last Control.next_request(_) returned some((asker, request))
        and asker == client
        and last Daemon.carry_out(_, request) returned reply
    }
  }

  while @control.next_request() is some((client, request)) {
    reply = @carry_out(request)
    @control.reply(client, reply)
  }
}

fn Daemon.carry_out(edit self, request: Request) -> Reply {
  // It says "ok" only once the change is saved, and a request that's refused changes nothing.
  claim if result.ok {
    any requests.answer(asked, _, _) returned answer {
      asked == request
        and result.text == answer.text
        and if answer.change is some(change) { Store.commit(_, change) returned _ }
    }
  }

  // Even if there's nothing to change, "ok" means that a restart would find it so.
  claim if result.ok and request is not :report(_) | :overdue | :noisy | :changes(_) {
    wal.BlockingLog.append returned _ or wal.BlockingLog.repair returned true
  }

  claim if not result.ok { identical(@store.state, (old @store).state) }
  claim identical(@store.state.ledger, (old @store).state.ledger)

  // It answers from the current state, and its only reason of its own to refuse is the disk.
  claim before requests.answer(_, plan, _) {
    identical(plan.outlook.state, (old @store).state)
      and plan.outlook.policy == old @policy
      and plan.hold == (old @hold)?.reason
  }

  claim if not result.ok {
    requests.answer failed _ or Store.commit failed _ or Store.repair returned false
  }

  // An answer such as "already watching" saves nothing, but it's a promise all the same.
  if not request.only_reads() and not @store.repair() {
    return Reply { ok: false, text: "the daemon can't take changes until its disk works again" }
  }

  answer = requests.answer(request, @schedule(), @archive) catch refusal {
    return Reply { ok: false, text: refusal.text }
  }

  if answer.change is some(change) {
    @store.commit(change) catch e {
      Log.line("a request couldn't be saved: {e}")
      return Reply { ok: false, text: "the daemon couldn't save that: {e}" }
    }

    @next_look = none
    if change is :unwatch(urls) { @delete_spare_files_of(urls) }
  }

  Reply { ok: true, text: answer.text }
}
