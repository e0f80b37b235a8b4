// Checks that what a volunteer types reaches the daemon as it was typed, or is refused.
import system
import server/scenarios { run_command, wait }
import ./machine { ask, no_pause, start_daemon, with_machine }

with scenarios

fn is_refused_as_not_utf8(arguments: [u8]) -> Bool {
  result = run_command(system.decode_file_name(arguments))
  result.exit_code == 1 and result.stdout == "" and result.stderr.contains("isn't UTF-8")
}

test "a Latin-1 address or pattern is refused whole, and isn't turned into another" {
  with_machine(() => {
    _ = start_daemon()
    expect is_refused_as_not_utf8(concat(["add http://ok.org/ http://a.org/caf", [0xe9]]))
    expect ask("report").contains("Pages: 0,")
    expect ask("add http://a.org/caf%E9 http://a.org/café")
      == "watching http://a.org/caf%E9\nwatching http://a.org/caf%C3%A9\n"

    command = each("ignore http://a.org/café", "ignore-site a.org")
    _ = ask("{command} Header")
    expect is_refused_as_not_utf8(concat(["{command} Footer 'Besucherz", [0xe4], "hler: *'"]))
    report = ask("report http://a.org/café")
    expect report.contains("ignoring  Header") and report.count("ignoring") == 1
  })
}

// Each place where a command takes a URL, a site or a pattern has a _ in one of these.
const templates: List<Text> = [
  "add http://b/ http://a/_",
  "add http://b/#_",
  "add http://b/ --ignore x --ignore _",
  "remove http://a/ http://a/_",
  "now http://a/ http://a/_",
  "ignore http://a/#_ x",
  "ignore http://a/ x _",
  "ignore-site a/_ x",
  "ignore-site a x _",
  "pause a_ 5m",
  "closing a/_",
  "staying a/_",
  "report http://a/#_",
  "changes http://a/#_",
]

type HighByte = u8 where it >= 0x80

test "no command takes bytes that aren't UTF-8, wherever they are" (drawn: List<HighByte>) {
  odd = concat([drawn.map(byte => u8(byte)), [0xe9]])
  with_machine(() => {
    _ = start_daemon()
    _ = ask("add http://a/")
    wait(15s)
    saved = scenarios.read_file_bytes("state/journal.0") else panic("it has a journal")
    for template in templates {
      expect is_refused_as_not_utf8(template.bytes.replace("_", odd))
    }

    expect scenarios.read_file_bytes("state/journal.0") == saved
  })
}

test "an address in UTF-8 arrives just as it was typed" {
  // The last is one of the characters that stand for other bytes in an argument.
  typed = each("é", "日本", "�", "\u{10fee9}")
  with_machine(() => {
    _ = start_daemon()
    added = ask(system.decode_file_name("add http://a/{typed}"))
    expect added == "watching http://a/{typed.percent_encode()}\n"
  })
}

test "--socket comes before the variable, and what isn't UTF-8 is refused without a daemon" {
  with_machine(() => {
    _ = start_daemon(no_pause)
    variable = "LOOKAGAIN_SOCKET=none.sock"
    expect run_command("{variable} overdue").exit_code == 3
    expect run_command("{variable} --socket lookagain.sock overdue").exit_code == 0
    expect is_refused_as_not_utf8(concat(["{variable} add http://a.org/caf", [0xe9]]))
  })
}
