// Sets the date and restarts the real daemon, on a simulated machine.
import exec { Script }
import server/scenarios { kill, move_clock, wait }
import ./machine { Stop, ask, reboot, start_daemon, started, stop, with_machine }

with scenarios

test "a pause outlasts a restart, even if the date is set" {
  with_machine(() => {
    _ = start_daemon("--budget 100 --pause 5m")
    _ = ask("add http://a.example/1 http://a.example/2")
    wait(20s)
    how = each(Stop.all)
    stop(how)

    // After a reboot, a date that was set forward looks just like time that has passed.
    move_clock(if how is :power_cut { each(0s, -48h) } else { each(0s, -48h, 48h) })
    _ = start_daemon("--budget 100 --pause 5m")
    wait(280s)
    expect started().size == 1
    wait(20s)
    expect started().size == 2
  })
}

test "neither a failure, a restart nor a new date refunds the budget" {
  with_machine(() => {
    Exec.register("fetch", Script { code: 22 }, ["http://a.example/"])
    _ = start_daemon("--budget 2")
    _ = ask("add http://a.example http://b.example http://c.example")

    // Half of the budget is gone, so the rest is paced. Each start falls in a short wait, for
    // the reason that `wait_exactly` gives.
    wait(11h + 55m)
    expect started().size == 1
    wait(10m)
    expect started().size == 2
    wait(55m)
    reboot()
    _ = start_daemon("--budget 2")
    move_clock(48h)
    wait(1h)
    if each(true, false) { kill() } else { reboot() }
    _ = start_daemon("--budget 2")
    wait(9h + 55m)
    expect started().size == 2
    wait(10m)
    expect started() == ["http://a.example/", "http://b.example/", "http://c.example/"]
  })
}

// The date is set while the daemon runs, so what it saves from then on has two times in it.
fn set_date_capture_and_restart(options: Str) {
  _ = start_daemon(options)
  _ = ask("add http://a.example/1 http://a.example/2")
  wait(5s)
  move_clock(each(-48h, 48h))
  wait(15s)
  stop(each(Stop.all))
  _ = start_daemon(options)
}

test "a pause that began after the date was set keeps its length through a restart" {
  with_machine(() => {
    set_date_capture_and_restart("--budget 100 --pause 5m")
    wait(280s)
    expect started().size == 1
    wait(20s)
    expect started().size == 2
  })
}

test "a capture that ended after the date was set counts for just a day through a restart" {
  with_machine(() => {
    set_date_capture_and_restart("--budget 1")
    wait(23h + 55m)
    expect started().size == 1
    wait(10m)
    expect started().size == 2
  })
}

test "setting the date just before a clean reboot doesn't end a pause" {
  with_machine(() => {
    daemon = start_daemon("--budget 100 --pause 5m")
    _ = ask("add http://a.example/1 http://a.example/2")
    wait(20s)
    move_clock(48h)
    daemon.signal(each(:term, :int, :hup))
    expect daemon.wait_for_exit(1s) == 0
    reboot()
    _ = start_daemon("--budget 100 --pause 5m")
    wait(280s)
    expect started().size == 1
    wait(20s)
    expect started().size == 2
  })
}

test "an idle daemon notices within a minute that the date was set, so a power cut changes nothing" {
  with_machine(() => {
    _ = start_daemon("--budget 100 --pause 5m")
    _ = ask("add http://a.example/1 http://a.example/2")
    wait(20s)
    move_clock(each(-48h, -30s, 30s, 48h))
    wait(61s)
    reboot()
    _ = start_daemon("--budget 100 --pause 5m")
    wait(225s)
    expect started().size == 1
    wait(10s)
    expect started().size == 2
  })
}

test "once the daemon has run since a reboot, the date can be set while it's down" {
  with_machine(() => {
    _ = start_daemon("--budget 100 --pause 5m")
    _ = ask("add http://a.example/1 http://a.example/2")
    wait(20s)
    reboot()
    _ = start_daemon("--budget 100 --pause 5m")
    kill()
    move_clock(48h)
    _ = start_daemon("--budget 100 --pause 5m")
    wait(280s)
    expect started().size == 1
    wait(20s)
    expect started().size == 2
  })
}
