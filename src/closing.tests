// Announces closings to the real daemon, on a simulated machine.
import server/scenarios
import ./machine { ask, no_pause, start_daemon, with_machine }

with scenarios

test "announcing a closing again without a date erases the date" {
  with_machine(() => {
    _ = start_daemon(no_pause)
    _ = ask("add http://a.example/")
    expect ask("closing a.example 2030-06-30") == "a.example (1 page) is closing on 2030-06-30\n"
    expect ask("report").contains(
      "  priority  closing on 2030-06-30, so it's due once after the announcement, and again the day before\n"
    )

    expect ask("closing a.example") == "a.example (1 page) is closing\n"
    expect ask("report").contains("  priority  closing, so it's due once after the announcement\n")
  })
}
