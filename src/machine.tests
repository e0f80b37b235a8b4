// Helpers for the tests that run the real daemon and its clients on a simulated machine.
import exec { Script }
import time
import server/scenarios {
  kill, main_host, move_clock, power_loss, run_command, start_command, wait, write_file,
}
import ./main

with scenarios

// Unless a test says otherwise, a capture takes ten seconds and always prints the same.
pub fn with_machine(scene: fn()) {
  scenarios.run(main.main, autostart: false, files: [(boot_id, "first")], () => {
    Exec.register("fetch", Script { steps: [:sleep(10s), :stdout("hello\n")] })
    scene()
  })
}

pub const boot_id = "/proc/sys/kernel/random/boot_id"

pub fn reboot() {
  power_loss()
  write_file(boot_id, "booted at {Clock.now()}")
}

// The URL of each capture that has been started.
pub fn started() -> List<Text> { Exec.calls.map(words => words[1]) }

pub fn start_daemon(options: Str = "--budget 100") -> scenarios.HostProcess {
  daemon = start_command("serve --capture fetch --state state {options}")
  expect scenarios.becomes_true(5s, () => daemon.stderr().contains("watching"))
  daemon
}

// Runs a command that has to succeed, and returns what it printed.
pub fn ask(arguments: Str) -> Text {
  result = run_command(arguments)
  expect result.exit_code == 0 and result.stderr == ""
  result.stdout
}

pub type Stop = signal | crash | power_cut

pub fn stop(how: Stop) {
  match how {
    :signal => main_host().send_sigterm()
    :crash => kill()
    :power_cut => reboot()
  }
}

pub fn next_capture(take steps: List<exec.ScriptStep>, code: Int = 0) {
  Exec.register_once("fetch", Script { steps, code })
}

// Each page is captured every two minutes.
pub const often = "--budget 1000 --pause 0s --shortest 2m --longest 2m"

// Has the next capture print this, and waits until it's over.
pub fn capture(content: Str, code: Int = 0) {
  before = started().size
  next_capture([:stdout(copy content)], code)
  while started().size == before { wait(1m) }
}

// Adds a page, and waits for its first capture, which prints this.
pub fn watch(arguments: Str, content: Str) {
  next_capture([:stdout(copy content)])
  _ = ask("add {arguments}")
  wait(1s)
}

// A page that's asked for is captured at once.
pub const no_pause = "--budget 1000 --pause 0s"

// Asks for a page, and waits for that capture, which prints this.
pub fn capture_now(url: Str, content: Str) {
  next_capture([:stdout(copy content)])
  _ = ask("now {url}")
  wait(1s)
}

// A `wait` of over ten minutes moves the simulated clock in about a hundred jumps, so whatever
// comes more often than that misses turns. The daemon wakes at least once a minute, so over many
// hours its captures would run late. Waiting an hour at a time leaves a jump for each of those
// minutes.
pub fn wait_exactly(length: Duration) {
  for _ in 0..length / 1h { wait(1h) }
  wait(length - 1h * (length / 1h))
}

pub fn set_date(date: Str) {
  move_clock((time.parse(date) else panic("it's a time")) - Clock.now())
}

// Takes a second, which lets a daemon that gets a signal stop its capture and exit.
pub fn maybe_restart(options: Str) {
  is_restarted = each(true, false)
  if is_restarted { stop(each(Stop.all)) }
  wait(1s)
  if is_restarted { _ = start_daemon(options) }
}
