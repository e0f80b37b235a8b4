// Starts the real daemon and its clients, on a simulated machine.
import tasks
import server/scenarios { run_command }
import ./machine { ask, start_daemon, with_machine }

with scenarios

test "of several volunteers who add a page at once, one is first" {
  with_machine(() => {
    _ = start_daemon()
    replies = simulate(only: [], () => tasks.map_index(3, _ => ask("add http://a.example")))
    expect replies.count(reply => reply.starts_with("watching")) == 1
    expect replies.count(reply => reply.starts_with("already watching")) == 2
  })
}

test "a second daemon can share neither the folder nor the socket" {
  with_machine(() => {
    first = start_daemon()
    expect run_command(
      "--socket other.sock serve --capture fetch --state state --budget 1"
    ).exit_code == 1
    expect run_command("serve --capture fetch --state other --budget 1").exit_code == 1
    _ = ask("add http://a.example")
    first.signal(:term)
    expect first.wait_for_exit(1s) == 0
  })
}

test "a bad command line exits with 2, and a missing daemon with 3" {
  with_machine(() => {
    for options in [
      "",
      "--budget 0",
      "--budget 1 --pause=-1s",
      "--budget 1 --shortest 2h --longest 1h",
    ] {
      expect run_command("serve --capture fetch --state state {options}").exit_code == 2
    }

    expect run_command("add").exit_code == 2
    expect run_command("add http://a.example").exit_code == 3
  })
}

test "the daemon doesn't start without its capture command" {
  with_machine(() => {
    Exec.only_scripts = true
    expect run_command("serve --capture missing --state state --budget 1").exit_code == 1
  })
}
