// Opens what earlier versions of the program saved.
import bytes
import codec
import server/scenarios { count_files_containing, run_command, write_file }
import ./machine { ask, capture, often, no_pause, start_daemon, with_machine }
import ./state { State }

with scenarios

fn decode(base64: Str) -> List<u8> {
  codec.from_base64(base64.lines().join("")) else panic("it's base64")
}

fn write_journal(base64: Str) {
  write_file("state/journal.0", decode(base64))
  write_file("state/journal.1", "\n{"-".repeat(62)}\n")
}

// A version that kept no captures wrote this for a page that it captured, gave a pattern and
// captured three more times.
const old_journal = """
  CjIxODQyMTM0OTYgMSAKCjE2MjIzMjA1ODIgMTUggvwBxg3BIHPCn+2hApF+39lYGmh0dHBzOi8vY2hvaXIuZXhhbXBsZS9u
  ZXdzTWNob2lyLmV4YW1wbGVggtjGKdoe5iMOPqFoBoMcACsIQXEaaB4GHm4jDj6haAZFZmlyc3QKCjU2MDg5MjgyMiAxMjkg
  gvwBxg3BIHPB9GGCkX7f2VgaaHR0cHM6Ly9jaG9pci5leGFtcGxlL25ld3NNY2hvaXIuZXhhbXBsZYLYxinaHuYjDj6haAaD
  HAArCEFxGmgeBh5uIw4+oWgGRWZpcnN0Cgo0MDMyMDE5MjU3IDI0MSCC/AHGDcEgc8IkH01jaG9pci5leGFtcGxlwc8WWCDe
  0FJ9/rVJW4Sqt+8IrN/2SPfgqC0ntMWd5ejRJsoUcYLYxinaHg5HDj6haAaDHAArCEFxGpBBBh7wRg4+oWgGRWZpcnN0Cgoz
  Nzc4NzY4MzYxIDM1OCCC/AHGDcEgc8Kf7aECkX7f2VgaaHR0cHM6Ly9jaG9pci5leGFtcGxlL25ld3NNY2hvaXIuZXhhbXBs
  ZWFLVmlzaXRvcnM6ICqC2MYp2h6WfR0+oWgGgxwAKwhBcRoYeBUeWn0dPqFoBkVmaXJzdAoKMTg1MzU4MjI2NSA0ODUggvwB
  xg3BIHPB9GGCkX7f2VgaaHR0cHM6Ly9jaG9pci5leGFtcGxlL25ld3NNY2hvaXIuZXhhbXBsZYLYxinaHpZ9HT6haAaDHAAr
  CEFxGhh4FR5afR0+oWgGRWZpcnN0CgoyMDg2MzYzMDM2IDU5OCCC/AHGDcEgc8IkH01jaG9pci5leGFtcGxlwc8WWCBo+0qX
  Ib//oLtUlCfEQKGYpOQNmGwpDzipjOY1nPVJnn+C2MYp2h6+oB0+oWgGgxwAKwhBcRpAmxUe3KAdPqFoBkVmaXJzdAoKMjY4
  ODkzODE4MyA3MTYggvwBxg3BIHPB9GGCkX7f2VgaaHR0cHM6Ly9jaG9pci5leGFtcGxlL25ld3NNY2hvaXIuZXhhbXBsZYLY
  xinaHr6uREWhaAaDHAArCEFxG0CpPAce3K5ERaFoBkVmaXJzdAoKMjIzMjc4MjgxNiA4MzAggvwBxg3BIHPCJB9NY2hvaXIu
  ZXhhbXBsZcHPFlggaPtKlyG//6C7VJQnxEChmKTkDZhsKQ84qYzmNZz1SZ5/gtjGKdoeztVERaFoBoMcACsIQXEbUNA8Bx5Q
  1kRFoWgGRWZpcnN0CgozMzQyMTAyNjc3IDk0OSCC/AHGDcEgc8H0YYKRft/ZWBpodHRwczovL2Nob2lyLmV4YW1wbGUvbmV3
  c01jaG9pci5leGFtcGxlgtjGKdoezuNrTKFoBoMcACsIQXEbUN5jDh5Q5GtMoWgGRWZpcnN0CgoxMDg2MzU0MjYzIDEwNjMg
  gvwBxg3BIHPCJB9NY2hvaXIuZXhhbXBsZcHPFlggaPtKlyG//6C7VJQnxEChmKTkDZhsKQ84qYzmNZz1SZ5/gtjGKdoe3vtK
  bEyhaAaDHAArCEFxG2AFZA4exAtsTKFoBkVmaXJzdAoKODI3MDI2NTAzID0xMTg0Cg==
  """

const url = "https://choir.example/news"
const too_few = "there aren't two captures to compare\n"

fn start_on_old_folder() {
  write_journal(old_journal)
  scenarios.wait(5m)
  _ = start_daemon(often)
}

test "an older page's comparisons go on, and its captures are kept from now on" {
  with_machine(() => {
    start_on_old_folder()
    report = ask("report")
    expect report.contains("changed in 0 of 2 comparisons") and report.starts_with("Budget: 4 of")
    expect ask("changes {url}") == too_few
    capture("News\nVisitors: 4\n")
    expect ask("report").contains("changed in 0 of 3") and ask("changes {url}") == too_few
    capture("News\nVisitors: 5\n")
    expect ask("changes {url}") == "no change\n"

    _ = ask("remove {url}")
    expect run_command("changes {url}").exit_code == 1 and count_files_containing("News") == 0
  })
}

test "an older page's fingerprint isn't compared under new patterns" {
  with_machine(() => {
    start_on_old_folder()
    _ = ask("ignore-site choir.example Footer")
    capture("News\nVisitors: 4\n")
    expect ask("report").contains("changed in 0 of 2 comparisons") and ask("overdue") == ""
  })
}

test "an older page can be asked for" {
  with_machine(() => {
    start_on_old_folder()
    expect not ask("report").contains("asked") and ask("overdue") == ""
    _ = ask("now {url}")
    expect ask("overdue") == "{url}  0s late  being captured now\n"
  })
}

// A version in which patterns were called marks wrote this. It gave a site a pattern, captured its
// page twice, ran `ignore`, `pause`, `closing` and `now`, and was killed.
const journal_with_marks = """
  CjIxODQyMTM0OTYgMSAKCjE1Njg0ODQ2ODUgMTUggvwBxg3BIHPC5XxJYS5leGFtcGxlYUtWaXNpdG9yczogKoLYxinaHuYj
  Dj6haAaDHAArCEFxGmgeBh5uIw4+oWgGRWZpcnN0Cgo2MzIxODMwNjkgMTAzIIL8AcYNwSBzwp/toQKRft/ZUWh0dHA6Ly9h
  LmV4YW1wbGUvSWEuZXhhbXBsZWCC2MYp2h62Kw4+oWgGgxwAKwhBcRo4JgYeUisOPqFoBkVmaXJzdAoKMjI2MDM3NTc4NyAy
  MDMggvwBxg3BIHPB9GGCkX7f2VFodHRwOi8vYS5leGFtcGxlL0lhLmV4YW1wbGWC2MYp2h6eLw4+oWgGgxwAKwhBcRogKgYe
  RC8OPqFoBkVmaXJzdAoKMzA2MjIzNzgzMyAzMDIggvwBxg3BIHPCJB9JYS5leGFtcGxlwc8WhAAAjQU4r/f+AuCC5Df5rABY
  IGj7Spchv/+gu1SUJ8RAoZik5A2YbCkPOKmM5jWc9Umef1ggaPtKlyG//6C7VJQnxEChmKTkDZhsKQ84qYzmNZz1SZ5/gtjG
  Kdoe5qAOPqFoBoMcACsIQXEaaJsGHq6hDj6haAZFZmlyc3QKCjI2NzE0MTMzOTAgNDY4IIL8AcYNwSBzwWDQYVFodHRwOi8v
  YS5leGFtcGxlL4LYxinaHmaFHT6haAaDHAArCEFxGuh/FR4+hR0+oWgGRWZpcnN0CgoyMjQ2NDY2NzU3IDU1MyCC/AHGDcEg
  c8H0YYKRft/ZUWh0dHA6Ly9hLmV4YW1wbGUvSWEuZXhhbXBsZYLYxinaHk6JHT6haAaDHAArCEFxGtCDFR4wiR0+oWgGRWZp
  cnN0CgoyMzA4MzIzMjkgNjUyIIL8AcYNwSBzwiQfSWEuZXhhbXBsZcHPFoQAAI0FOK/3/gLgguQ3+awBWCCEicMPTPA8lRur
  GJ2JJgeKsX7tL88qimGbYuQeSTaV/FgghInDD0zwPJUbqxidiSYHirF+7S/PKophm2LkHkk2lfyC2MYp2h7e7h0+oWgGgxwA
  KwhBcRpg6RUexO8dPqFoBkVmaXJzdAoKNjI5ODE3ODk0IDgxNSCC/AHGDcEgc8JpcFFodHRwOi8vYS5leGFtcGxlL2FGRm9v
  dGVygtjGKdoeFt8sPqFoBoMcACsIQXEamNkkHirfLD6haAZFZmlyc3QKCjQxNDY4OTk2NjggOTA2IIL8AcYNwSBzwkqlSWEu
  ZXhhbXBsZRwANOIwBILYxinaHv7iLD6haAaDHAArCEFxGoDdJB4c4yw+oWgGRWZpcnN0CgozMzAyMjk3NjA3IDk4OCCC/AHG
  DcEgc8JcMElhLmV4YW1wbGWCKwj98xlPVh7m5iw+oWgGgtjGKdoe5uYsPqFoBoMcACsIQXEaaOEkHg7nLD6haAZFZmlyc3QK
  CjM2ODA3ODQxNTggMTA4MCCC/AHGDcEgc8Fg0GFRaHR0cDovL2EuZXhhbXBsZS+C2MYp2h7O6iw+oWgGgxwAKwhBcRpQ5SQe
  AOssPqFoBkVmaXJzdAoKNjE1MjIyODQyID0xMTY2Cg==
  """

test "captures, patterns, a pause, a closing and a request all outlast an upgrade" {
  with_machine(() => {
    write_journal(journal_with_marks)
    name = "217fbabc0e7aa17115435afd966b734a76c85b9b14136b967ba131b42b21e6cb"
    write_file("state/kept/{name}.0", "News\n")
    write_file("state/kept/{name}.1", "Concert\n")
    scenarios.wait(3s)  // The version that wrote it had run for nearly this long.
    _ = start_daemon(no_pause)

    expect ask("changes http://a.example/") == "- News\n+ Concert\n"
    report = ask("report")
    expect report.starts_with("Budget: 2 of 1000 used")
    for words in [
      "with a pause of 5h",
      "closing on 2030-06-30",
      "\n  asked  ",
      "its site's pause ends in",
    ] {
      expect report.contains(words)
    }

    expect report.ends_with("  ignoring  Footer\n  ignoring  Visitors: * (whole site)\n")
  })
}

// The state as that version put it in a checkpoint, with a pattern for a page and one for its site.
const state_with_marks = """
  hy8+S2fDp5Gq1N358fDyYlFodHRwOi8vYS5leGFtcGxlL4dHGsNdEMdg0N/ZX+E74uAA4OBJYS5leGFtcGxlYUZGb290ZXLg
  AGDgYklhLmV4YW1wbGVhS1Zpc2l0b3JzOiAqYIMPGYqIMqNAYGA=
  """

test "the patterns in a checkpoint outlast an upgrade" {
  saved = bytes.try_decode<State>(decode(state_with_marks))
  expect saved?.all_patterns("http://a.example/") == ["Footer", "Visitors: *"]
}
