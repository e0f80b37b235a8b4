// Runs the real daemon on a simulated disk that fills up, fails or loses power at a chosen moment.
import server/scenarios {
  CommandResult, kill, main_host, run_command, set_disk_fault, start_command, wait, write_file,
}
import ./machine { ask, reboot, start_daemon, started, with_machine }

with scenarios

test "a page that was added outlasts a power cut" {
  with_machine(() => {
    _ = start_daemon()
    expect ask("add http://a.example http://b.example")
      == "watching http://a.example/\nwatching http://b.example/\n"
    expect ask("remove http://b.example") == "no longer watching http://b.example/\n"
    reboot()
    _ = start_daemon()
    expect ask("remove http://a.example") == "no longer watching http://a.example/\n"
    expect run_command("remove http://b.example") == CommandResult {
      exit_code: 1,
      stderr: "lookagain: \"http://b.example\" isn't being watched\n",
    }
  })
}

test "a request that can't be saved is refused, and the daemon carries on" {
  with_machine(() => {
    _ = start_daemon()
    set_disk_fault(:full)
    expect run_command("add http://a.example").exit_code == 1
    set_disk_fault(:ok)
    expect ask("add http://a.example") == "watching http://a.example/\n"
  })
}

test "nothing is started while the disk is full, and a result waits for room" {
  with_machine(() => {
    daemon = start_daemon()
    _ = ask("add http://a.example/1 http://a.example/2")
    wait(1s)
    set_disk_fault(:full)
    wait(5m)
    expect started().size == 1 and daemon.stderr().contains("captures are on hold")
    set_disk_fault(:ok)
    wait(2m)
    expect started().size == 2 and daemon.stderr().count("captured") == 2
  })
}

test "a daemon that starts on a full disk captures within 30 seconds of there being room" {
  with_machine(() => {
    _ = start_daemon("--budget 100 --pause 0s")
    _ = ask("add http://a.example/1 http://a.example/2")
    wait(1s)
    kill()
    set_disk_fault(:full)
    _ = start_daemon("--budget 100 --pause 0s")
    expect ask("overdue").lines().size == 2 and run_command("add http://b.example").exit_code == 1
    expect started().size == 1
    set_disk_fault(:ok)
    wait(31s)
    expect started().size == 2
  })
}

// Leaves an entry in the journal that was written but not synced. The next daemon has to copy the
// journal before it can rely on that, and there's no room to.
fn crash_while_saving_and_fill_disk(request: Str) {
  set_disk_fault(:slow(1s))
  _ = start_command(request)
  wait(500ms)
  kill()
  set_disk_fault(:full)
}

test "after a crash and a long time on a full disk, captures go on within 30 seconds of room" {
  with_machine(() => {
    _ = start_daemon()
    _ = ask("pause a.example 1m")
    crash_while_saving_and_fill_disk("add http://a.example")
    _ = start_daemon()
    wait(20m)
    expect started().is_empty()
    set_disk_fault(:ok)
    wait(31s)
    expect started() == ["http://a.example/"]
  })
}

test "a page isn't said to be watched already while a restart could still remove it" {
  with_machine(() => {
    _ = start_daemon()
    _ = ask("add http://a.example")
    wait(1m)

    // The next save is written, but can then be neither synced nor taken out of the journal again.
    main_host().edit_disk(disk => { disk.failing_changes = [1] + List.filled(999, 0) })
    expect run_command("remove http://a.example").stderr.contains("may or may not have been saved")
    was_told = run_command("add http://a.example").exit_code == 0
    kill()
    main_host().edit_disk(disk => { disk.failing_changes = [] })
    _ = start_daemon()
    if was_told { _ = ask("report http://a.example") }
  })
}

test "while captures are on hold, the overdue list says so" {
  with_machine(() => {
    _ = start_daemon("--budget 100 --jobs 2")
    _ = ask("add http://a.example http://b.example http://c.example")
    wait(1s)
    set_disk_fault(:full)
    wait(1h)
    expect ask("overdue") == """
      http://a.example/  1h late  captures are on hold: it can't be saved now
      http://b.example/  1h late  captures are on hold: it can't be saved now
      http://c.example/  1h late  captures are on hold: it can't be saved now

      """
  })
}

test "whenever the disk fails, the reports promise no capture until it works again" (seconds: u8) {
  with_machine(() => {
    _ = start_daemon("--budget 100 --shortest 2m --longest 2m")
    _ = ask("add http://a.example/1 http://a.example/2 http://b.example")
    wait(1s * seconds)
    set_disk_fault(each(:full, :error))
    wait(3m)
    expect ask("overdue").count("captures are on hold") == 3
    expect ask("report").count("captures are on hold") == 3
    set_disk_fault(:ok)
    wait(31s)
    expect not ask("report").contains("on hold")
  })
}

test "a lock that can't be opened puts all captures on hold, and the overdue list names it" {
  with_machine(() => {
    write_file("state/locks/a.example/in the way", "")
    _ = start_daemon()
    _ = ask("add http://a.example")
    wait(5s)
    _ = ask("add http://b.example")
    wait(5m)
    expect started().is_empty()
    expect ask("overdue").count("captures are on hold: \"state/locks/a.example\"") == 2
  })
}
