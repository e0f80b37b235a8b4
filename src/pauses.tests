// Checks the pauses that the real daemon gives sites, on a simulated machine.
import server/scenarios { wait }
import ./machine { ask, reboot, start_daemon, started, with_machine }

with scenarios

test "sites are captured side by side, and one site's pages a pause apart" {
  with_machine(() => {
    _ = start_daemon()
    _ = ask("add http://a.example/1 https://www.a.example/2 http://b.example")
    wait(69s)
    expect started() == ["http://a.example/1", "http://b.example/"]
    wait(2s)
    expect started().last() == "https://www.a.example/2"
  })
}

test "a site's own pause outlasts a reboot, until it's taken away" {
  with_machine(() => {
    _ = start_daemon()
    _ = ask("pause www.a.example 5m")
    _ = ask("add http://a.example/1 http://a.example/2 http://a.example/3")
    wait(20s)
    reboot()
    _ = start_daemon()
    wait(280s)
    expect started().size == 1
    wait(2m)
    expect started().size == 2
    expect ask("pause a.example") == "a.example (3 pages) has a pause of 1m\n"
    wait(1s)
    expect started().size == 3
  })
}

test "a site keeps its pause and its closing when its pages are removed" {
  with_machine(() => {
    _ = start_daemon()
    _ = ask("pause a.example 5m")
    _ = ask("closing a.example 2027-03-20")
    _ = ask("add http://a.example/1")
    wait(20s)
    _ = ask("remove http://a.example/1")
    _ = ask("add http://a.example/2")
    expect ask("report").contains("priority  closing on 2027-03-20")
    wait(289s)
    expect started().size == 1
    wait(2s)
    expect started().size == 2
  })
}

test "a site keeps its pause when it's announced as closing, and then as staying" {
  with_machine(() => {
    _ = start_daemon()
    _ = ask("pause a.example 5m")
    _ = ask("add http://a.example/1 http://a.example/2")
    _ = ask("closing a.example")
    _ = ask("staying a.example")
    wait(309s)
    expect started().size == 1
    wait(2s)
    expect started().size == 2
  })
}

test "a pause isn't rounded down on its way to the daemon" {
  with_machine(() => {
    _ = start_daemon()
    _ = ask("pause a.example 1900ms")
    _ = ask("add http://a.example/1 http://a.example/2")
    wait(11800ms)
    expect started().size == 1
    wait(300ms)
    expect started().size == 2
  })
}
