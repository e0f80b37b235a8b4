// Runs the real daemon on a simulated machine, with a budget that closing sites need.
import exec { Script }
import server/scenarios { wait }
import ./machine { ask, set_date, start_daemon, started, stop, wait_exactly, with_machine }

with scenarios

const held_back = "the budget is kept for a closing site"

fn pages_of(site: Str, count: Size) -> List<Text> {
  List.filled_by(count, n => "http://{site}/{n}")
}

// Each of these has a site of its own, which is staying.
fn others(count: Size) -> List<Text> { List.filled_by(count, n => "http://other{n}/") }

fn tries_of(urls: [Text]) -> List<Text> { started().filter(url => urls.has(url)) }
fn is_each_tried_once(urls: [Text]) -> Bool { tries_of(urls).sorted() == urls.sorted() }

// Starts at 00:00 on 2030-06-29 with a budget of 100, makes these requests, and adds these pages.
fn begin(requests: [Str], urls: [Text]) {
  set_date("2030-06-29T00:00:00Z")
  _ = start_daemon()
  for request in requests { _ = ask(request) }
  _ = ask("add {urls.join(" ")}")
}

fn choir() -> List<Text> { pages_of("choir.example", 90) }

fn begin_choirs_last_day() {
  begin(["pause choir.example 15m", "closing choir.example 2030-06-30"], choir() + others(100))
}

test "a closing site that has a long pause gets all its pages, and other sites get the rest" {
  with_machine(() => {
    begin_choirs_last_day()
    wait_exactly(12h)
    if each(true, false) {
      stop(:signal)
      _ = start_daemon()
    }

    expect tries_of(others(100)).size == 10
    listed =
      ask("overdue").lines().filter(line => line.starts_with("http://other")).map(line => copy line)
    expect listed.size == 90 and listed.all(line => line.ends_with(held_back))
    wait_exactly(11h + 59m)
    expect is_each_tried_once(choir()) and tries_of(others(100)).size == 10
  })
}

test "pages that are asked for can't take a closing site's budget, and keep their requests" {
  with_machine(() => {
    begin_choirs_last_day()
    _ = ask("now {others(100).join(" ")}")
    wait_exactly(23h + 59m)
    tried = tries_of(others(100))
    expect is_each_tried_once(choir()) and tried.size == 10
    waiting = others(100).filter(url => not tried.has(url))
    expect ask("report {waiting.join(" ")}").count("\n  asked  ") == waiting.size
  })
}

test "the budget that was reserved is free as soon as its site is staying" {
  with_machine(() => {
    begin_choirs_last_day()
    _ = ask("now {others(100).join(" ")}")
    wait(1h)
    expect tries_of(choir()).size == 4 and started().size == 14
    _ = ask("staying choir.example")
    wait(5m)
    expect tries_of(choir()).size == 4 and started().size == 100
  })
}

test "a site that closes next year can't take the budget of one on its last day" {
  with_machine(() => {
    later = pages_of("later.example", 90)
    begin(["closing choir.example 2030-06-30", "closing later.example 2031-06-30"], choir() + later)
    wait_exactly(23h + 59m)
    expect is_each_tried_once(choir()) and tries_of(later).size == 10
  })
}

test "a dead site's retries can't take the budget of a slow one on their last day" {
  with_machine(() => {
    (slow, dead) = (pages_of("slow.example", 50), pages_of("dead.example", 50))
    for url in dead {
      Exec.register("fetch", Script { steps: [:sleep(10s)], code: 22 }, [url])
    }

    begin(
      [
        "pause slow.example 20m",
        "closing slow.example 2030-06-30",
        "closing dead.example 2030-06-30",
      ],
      slow + dead,
    )

    wait_exactly(23h + 59m)
    expect is_each_tried_once(slow) and is_each_tried_once(dead)
  })
}

test "day after day, other sites get what a closing site's pause won't let it use" {
  with_machine(() => {
    slow = pages_of("slow.example", 500)
    begin(["pause slow.example 30m", "closing slow.example 2030-12-31"], slow + others(500))
    wait_exactly(72h)
    expect tries_of(slow).size >= 140 and tries_of(others(500)).size >= 140
  })
}
