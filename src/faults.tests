// Runs the real daemon through crashes, power cuts and a failing disk. The capture command notes
// when it runs, so the rules are checked as the sites would see them.
import tasks
import server/scenarios { run_command, wait }
import ./machine { boot_id }
import ./main

data Visit { site: Text, start: MonotonicTime, last_seen: MonotonicTime }

shared port Sites = Visits { arrive, stay, all }

type Visits { visits: List<Visit> = [] }

fn Visits.arrive(edit self, take site: Text, now: MonotonicTime) -> Int {
  @visits.push(Visit { site, start: now, last_seen: now })
  @visits.size - 1
}

fn Visits.stay(edit self, visit: Int, now: MonotonicTime) { @visits[visit].last_seen = now }
fn Visits.all(self) -> List<Visit> { @visits }

fn fetch() -> u8 {
  [url] = Env.args() else return 2
  visit = Sites.arrive(copy url.cut_last('/').0, Clock.monotonic())
  for _ in 0..2 {
    if tasks.sleep(1s) is not :woke { return 1 }
    Sites.stay(visit, Clock.monotonic())
  }

  Console.print("hello\n<visit {visit}>")
  0
}

const serve = "serve --state state --capture fetch --budget 5 --pause 4s --timeout 20s --shortest 1s --longest 1s"

with scenarios, Sites = Visits {}

fn with_daemon(scene: fn()) {
  files: [(Str, [u8])] = [(boot_id, "one")]
  scenarios.run(main.main, autostart: false, files: files, other_programs: _ => fetch(), () => {
    scenarios.main_host().start_service(serve)
    wait(1s)

    // Closing sites aren't paced, so only the budget itself stops them.
    for site in ["a", "b"] { expect run_command("closing {site}").exit_code == 0 }
    expect run_command("add http://a/1 http://a/2").exit_code == 0
    scene()
  })
}

fn check_rules_once_budget_is_spent() {
  wait(3m)
  expect run_command("report").stdout
    .starts_with("Budget: 5 of 5 used in the last 24 hours, 0 running")

  // There may be fewer, since a fault can end a capture before it reaches the site.
  visits = Sites.all()
  expect Exec.calls.size <= 5 and visits.size <= 5
  for i, visit in visits {
    for earlier in visits[..i] {
      if earlier.site == visit.site { expect visit.start - earlier.last_seen >= 4s }
    }
  }
}

test "when nothing fails, the sites see exactly the budget" {
  with_daemon(() => {
    check_rules_once_budget_is_spent()
    expect Sites.all().size == 5
  })
}

test "whatever fails, pauses and the budget are kept, and no page that was added is lost" {
  with_daemon(() => {
    was_added = simulate(() => {
      added = run_command("add http://b/1").exit_code == 0
      wait(9s)
      added
    })

    check_rules_once_budget_is_spent()
    if was_added { expect run_command("report http://b/1").exit_code == 0 }
  })
}

// `shown` is in the report only once the change is made.
table Request | command: Str           | shown: Str {
  pause       | "pause a 7s"           | "with a pause of 7s"
  closing     | "closing a 2030-06-30" | "closing on 2030-06-30"
  staying     | "staying a"            | "no interval is over 1s\n"
  ignore      | "ignore http://a/2 x*" | "ignoring  x*"
  ignore_site | "ignore-site a x*"     | "x* (whole site)"
  remove      | "remove http://a/1"    | "Pages: 1,"
}

test "whatever fails, a change that a volunteer was told of outlasts a power cut" {
  with_daemon(() => {
    request = each(Request.all)
    expect not run_command("report http://a/2").stdout.contains(request.shown)
    was_told = simulate(() => run_command(request.command).exit_code == 0)
    scenarios.power_loss()
    _ = scenarios.start_command(serve)
    wait(1s)
    if was_told {
      expect run_command("report http://a/2").stdout.contains(request.shown)
    }
  })
}

// Which visits' captures are anywhere on the disk.
fn visits_on_disk() -> List<Int> {
  List
    .filled_by(5, visit => visit)
    .filter(visit => scenarios.count_files_containing("<visit {visit}>") > 0)
}

test "whatever fails, the captures that are shown and kept are the last two in the report" {
  with_daemon(() => {
    // This leaves one page, which has had four of the five visits.
    expect run_command("remove http://a/2").exit_code == 0
    wait(23s)
    expect run_command("changes http://a/1").stdout == "- <visit 2>\n+ <visit 3>\n"

    simulate(() => wait(5s))
    wait(3m)
    scenarios.power_loss()
    _ = scenarios.start_command(serve)
    wait(1s)
    report = run_command("report").stdout
    last = if report.contains("changed in 4 of 4") { 4 } else { 3 }
    expect report.contains("changed in {last} of {last}")
    expect run_command("changes http://a/1").stdout == "- <visit {last - 1}>\n+ <visit {last}>\n"
    expect visits_on_disk() == [last - 1, last]
  })
}

test "whatever fails, a page that's asked for gets its try, and only one" {
  files: [(Str, [u8])] = [(boot_id, "one")]
  scenarios.run(main.main, autostart: false, files: files, other_programs: _ => fetch(), () => {
    scenarios.main_host()
      .start_service("serve --state state --capture fetch --budget 100 --pause 8s")
    wait(1s)
    expect run_command("add http://a/1").exit_code == 0
    wait(3s)

    // Both requests come during the site's pause, unless a fault holds them up.
    (replies, is_in_pause) = simulate(() => {
      began = Clock.monotonic()
      codes = List.filled_by(2, _ => run_command("now http://a/1").exit_code)
      took = Clock.monotonic() - began
      wait(10s)
      (codes, took < 6s)
    })

    wait(3m)
    report = run_command("report").stdout
    tries = (report.words().get(1)?.to_int() else panic("it's the budget in use")) - 1
    expect Int(replies.has(0)) <= tries <= if is_in_pause { 1 } else { 2 }
    expect not report.contains("asked")

    // A try that a fault kept from the site isn't passed off as a capture.
    if Sites.all().size == 1 and tries > 0 { expect report.contains("overdue by") }
  })
}
