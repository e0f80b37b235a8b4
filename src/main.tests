// These tests run the real daemon and its clients on a simulated machine.
import tasks
import server/scenarios {
  CommandResult, kill, main_host, power_loss, run_command, set_disk_fault, start_command, wait,
}

with scenarios

fn with_machine(scene: fn()) { scenarios.run(main, autostart: false, scene) }

fn start_daemon(options: Str = "--budget 100") -> scenarios.HostProcess {
  daemon = start_command("serve --state state {options}")
  expect scenarios.becomes_true(5s, () => daemon.stderr().contains("watching"))
  daemon
}

// Runs a command that has to succeed, and returns what it printed.
fn ask(arguments: Str) -> Text {
  result = run_command(arguments)
  expect result.exit_code == 0 and result.stderr == ""
  result.stdout
}

test "a page that was added outlasts a power cut" {
  with_machine(() => {
    _ = start_daemon()
    expect ask("add http://a.example http://b.example")
      == "watching http://a.example/\nwatching http://b.example/\n"
    expect ask("remove http://b.example") == "no longer watching http://b.example/\n"
    power_loss()
    _ = start_daemon()
    expect ask("remove http://a.example") == "no longer watching http://a.example/\n"
    expect run_command("remove http://b.example") == CommandResult {
      exit_code: 1,
      stderr: "lookagain: \"http://b.example\" isn't being watched\n",
    }
  })
}

test "a request that can't be saved is refused, and the daemon carries on" {
  with_machine(() => {
    _ = start_daemon()
    set_disk_fault(:full)
    expect run_command("add http://a.example").exit_code == 1
    set_disk_fault(:ok)
    expect ask("add http://a.example") == "watching http://a.example/\n"
  })
}

test "of several volunteers who add a page at once, one is first" {
  with_machine(() => {
    _ = start_daemon()
    replies = simulate(only: [], () => tasks.map_index(3, _ => ask("add http://a.example")))
    expect replies.count(reply => reply.starts_with("watching")) == 1
    expect replies.count(reply => reply.starts_with("already watching")) == 2
  })
}

test "a second daemon can share neither the folder nor the socket" {
  with_machine(() => {
    first = start_daemon()
    expect run_command("--socket other.sock serve --state state --budget 1").exit_code == 1
    expect run_command("serve --state other --budget 1").exit_code == 1
    _ = ask("add http://a.example")
    first.signal(:term)
    expect first.wait_for_exit(1s) == 0
  })
}

test "a bad command line exits with 2, and a missing daemon with 3" {
  with_machine(() => {
    for options in [
      "",
      "--budget 0",
      "--budget 1 --pause=-1s",
      "--budget 1 --shortest 2h --longest 1h",
    ] {
      expect run_command("serve --state state {options}").exit_code == 2
    }

    expect run_command("add").exit_code == 2
    expect run_command("add http://a.example").exit_code == 3
  })
}
