// Stops and kills the real daemon while it's busy, on a simulated machine.
import server/scenarios { kill, set_disk_fault, wait }
import ./machine { ask, next_capture, start_daemon, started, stop, watch, with_machine }

with scenarios

test "a capture that a crash cut off has failed, and is followed by a whole pause" {
  with_machine(() => {
    _ = start_daemon()
    _ = ask("add http://a.example/1 http://a.example/2")
    wait(5s)
    kill()
    wait(5m)
    daemon = start_daemon()
    wait(59s)
    expect started().size == 1 and daemon.stderr().contains("the daemon was stopped")
    wait(2s)
    expect started() == ["http://a.example/1", "http://a.example/2"]
  })
}

test "whenever a stop comes, a page only loses its try if its command has run" {
  with_machine(() => {
    urls = List.filled_by(5, n => "http://site{n}/")
    _ = start_daemon("--budget 1")
    watch("http://p/", "News\n")
    for command in ["add", "now"] { _ = ask("{command} {urls.join(" ")}") }
    stop(:signal)

    // A slow disk keeps this daemon busy, as it starts and as it saves each start and each result.
    next_capture([:stdout("News\n")])
    set_disk_fault(:slow(200ms), optional: true)
    daemon = scenarios.start_command("serve --capture fetch --state state --budget 100 --jobs 3")
    wait(1ms + 70ms * each(0..30))
    daemon.signal(:term)
    expect daemon.wait_for_exit(5s) == 0
    set_disk_fault(:ok)

    _ = start_daemon("--budget 1")
    expect ask("report").starts_with("Budget: {started().size} of 1 used")
    expect started()[1..] == urls[..started().size - 1]
    for url in urls {
      report = ask("report {url}")
      has_run = started().has(url)
      expect report.contains("\n  asked  ") == not has_run
      expect report.contains("the daemon was stopped") == (has_run and report.contains("not yet"))
    }
  })
}
