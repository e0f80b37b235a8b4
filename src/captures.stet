// Runs the capture command, and finds out how each run ended.
//
// Each run inherits a lock on a file that's named for its site, and only counts as over once that
// lock is free. So a process that outlives its parent, or the daemon, keeps its site busy.
import children { Children }
import cli
import error
import exec
import io
import printf
import tasks
import ./address { Site }
import ./store { Permit }

pub data Options { program: cli.Setting, locks: Path, timeout: Duration, max_bytes: Size }

pub type Result = content(List<u8>) | failed(reason: Text)

// How long a command has between SIGTERM and SIGKILL, and how long its helpers have after it exits.
const grace = 3s
const max_error_bytes = 200

// A shutdown lets a command run for this long. A signal just after its launch would end it before
// its first line, and its page would have lost a try for nothing.
const head_start = 500ms

// What a run has printed so far. `errors` has only the end of its standard error.
data Output { content: List<u8> = [], errors: List<u8> = [], is_too_large: Bool = false }

pub type Captures {
  options: Options,
  children: Children<Site> = Children.new(0),
  outputs: Map<Site, Output> = Map(),
  last_launch: MonotonicTime? = none,
  // The runs whose commands have ended, until the daemon has saved that.
  pub readonly ended: Map<Site, Result> = Map(),
}

// `interrupted` has the sites that an earlier daemon was capturing when it stopped.
pub fn Captures.new(take options: Options, interrupted: [Site]) -> Captures {
  claim if succeeds {
    every site: Site {
      if interrupted.has(site) {
        result.ended.get(site) is some(:failed(_))
      } else {
        not result.ended.has(site)
      }
    }
  }

  program = options.program.setting()
  exec.check_exists("{program}") catch e {
    fail error.other("can't run {options.program.text()}: {e}")
  }

  var captures = Captures { options }
  for site in interrupted { captures.ended[site] = :failed("the daemon was stopped") }
  captures
}

pub fn Captures.launch(edit self, take permit: Permit) {
  claim exec.start.calls.size <= 1
  claim before Captures.spawn(_, site, url) {
    site == (old permit).target.site and url == (old permit).target.url
  }

  // A run that can't be launched has failed.
  claim if Captures.spawn failed _ { @ended.get((old permit).target.site) is some(:failed(_)) }

  site = permit.target.site
  started = @spawn(site, permit.target.url) catch e {
    @ended[site] = :failed("couldn't lock the site: {e}")
    return
  }

  @outputs[site] = Output {}
  @last_launch = Clock.monotonic()
  if not @children.add(site, started, @options.timeout, exec.StopOptions { grace }) {
    panic("there's never a permit for a site that's busy")
  }
}

fn Captures.spawn(self, site: Site, url: Str) -> exec.StartResult {
  claim before exec.start(_, _) { io.File.lock returned _ }

  io.make_folders(@options.locks, durable: false)
  lock = io.open_to_write(@lock_path(site), durable: false)
  lock.lock(0s)
  descriptor = match Exec.from_file(lock.handle, 0) {
    :ok(shared) => shared
    :failed(reason) => fail lock.error(reason)
  }

  options = exec.Start {
    output: :pipe,
    error: :pipe,
    extra_fds: [descriptor.id()],
    input_permit: exec.any_input(),  // The lock file counts as input. It's empty.
    group: :tree(grace),
  }

  program = @options.program.setting()
  exec.start("{program} {exec.any_argument(url)}", options)
}

fn Captures.lock_path(self, site: Site) -> Path { "{@options.locks}/{Text(site)}" }

// Whether any process of the site's last run may still be alive.
pub fn Captures.is_lingering(self, site: Site) -> Bool {
  // A lock that can't be tried isn't taken to be free.
  claim if succeeds and not result {
    io.File.lock returned _ or io.open_to_write failed io.Error { reason: :missing, .. }
  }

  lock = io.open_to_write(@lock_path(site), create: false) catch io.Error { reason: :missing, .. } {
    return false
  }

  lock.lock(0s) catch io.Error { reason: :busy, .. } { return true }
  false
}

pub fn Captures.forget(edit self, site: Site) { @ended.swap_remove(site) }

// Waits for a command to print or end. Canceling this loses nothing.
pub fn Captures.wait(edit self) { @children.wait() }

pub fn Captures.stop_all(edit self) {
  if @last_launch is some(launched) {
    tasks.uncanceled(head_start - (Clock.monotonic() - launched), () => {
      while not @children.is_empty() and not tasks.is_canceled() {
        @wait()
        @collect()
      }
    })
  }

  @children.stop_all()
}

// Takes in what `wait` has found.
pub fn Captures.collect(edit self) {
  // Every new ending comes from `judge`.
  claim every site, ending in @ended { (old @ended).get(site) == ending or judge returned ending }

  while @children.next() is some(event) {
    match event {
      :output(site, chunk) => {
        edit output = @outputs[site]
        if chunk.size <= @options.max_bytes - output.content.size {
          output.content.extend(chunk)
        } else if not replace(edit output.is_too_large, true) {
          @children.stop(site)
        }
      }
      :error(site, chunk) => {
        edit errors = @outputs[site].errors
        errors = (errors + chunk).last_items(max_error_bytes)
      }
      :exited(site, run) => {
        output = @outputs.swap_remove(site) else panic("every child has an output")
        @ended[site] = judge(run, output)
      }
      :writable(_) => {}
    }
  }
}

// A command that prints nothing has failed, whatever its exit code. A broken pipeline often exits
// with 0, and its empty output would look the same every time.
fn judge(run: exec.RunResult, take output: Output) -> Result {
  claim (result is :content(_))
    == (run.status is :exited(0)
      and run.complete
      and not old output.is_too_large
      and not (old output.content).trim().is_empty())
  claim if result is :content(whole) { whole == old output.content }

  problem: Text = match run.status {
    _ if output.is_too_large => "printed more than --max-bytes"
    :exited(0) if not run.complete => "left a process running, so its output may be incomplete"
    :exited(0) if output.content.trim().is_empty() => "printed nothing"
    :exited(0) => return :content(take output.content)
    :exited(code) => "exit code {code}"
    :killed(signal) => "killed by signal {signal}"
    :timed_out => "timed out"
    :needs_terminal => "needed a terminal"
    :too_large | :canceled => "was stopped"
    :not_runnable => "couldn't start: it isn't a program"
    :failed(reason) => "couldn't start: {reason}"
  }

  :failed(with_last_line(problem, output.errors))
}

fn with_last_line(problem: Str, errors: [u8]) -> Text {
  (whole, last) = errors.trim().cut_last('\n')
  line = printf.replace_control_chars((last else whole).utf8_lossy())
  if line.is_empty() { copy problem } else { "{problem}: {line}" }
}
