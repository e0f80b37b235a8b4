// Opens a state folder from before captures were kept.
import codec
import server/scenarios { count_files_containing, run_command, write_file }
import ./machine { ask, capture, often, start_daemon, with_machine }

with scenarios

// That program wrote this for a page that it captured, gave a pattern and captured three more
// times.
const old_journal = """
  CjIxODQyMTM0OTYgMSAKCjE2MjIzMjA1ODIgMTUggvwBxg3BIHPCn+2hApF+39lYGmh0dHBzOi8vY2hvaXIuZXhhbXBsZS9u
  ZXdzTWNob2lyLmV4YW1wbGVggtjGKdoe5iMOPqFoBoMcACsIQXEaaB4GHm4jDj6haAZFZmlyc3QKCjU2MDg5MjgyMiAxMjkg
  gvwBxg3BIHPB9GGCkX7f2VgaaHR0cHM6Ly9jaG9pci5leGFtcGxlL25ld3NNY2hvaXIuZXhhbXBsZYLYxinaHuYjDj6haAaD
  HAArCEFxGmgeBh5uIw4+oWgGRWZpcnN0Cgo0MDMyMDE5MjU3IDI0MSCC/AHGDcEgc8IkH01jaG9pci5leGFtcGxlwc8WWCDe
  0FJ9/rVJW4Sqt+8IrN/2SPfgqC0ntMWd5ejRJsoUcYLYxinaHg5HDj6haAaDHAArCEFxGpBBBh7wRg4+oWgGRWZpcnN0Cgoz
  Nzc4NzY4MzYxIDM1OCCC/AHGDcEgc8Kf7aECkX7f2VgaaHR0cHM6Ly9jaG9pci5leGFtcGxlL25ld3NNY2hvaXIuZXhhbXBs
  ZWFLVmlzaXRvcnM6ICqC2MYp2h6WfR0+oWgGgxwAKwhBcRoYeBUeWn0dPqFoBkVmaXJzdAoKMTg1MzU4MjI2NSA0ODUggvwB
  xg3BIHPB9GGCkX7f2VgaaHR0cHM6Ly9jaG9pci5leGFtcGxlL25ld3NNY2hvaXIuZXhhbXBsZYLYxinaHpZ9HT6haAaDHAAr
  CEFxGhh4FR5afR0+oWgGRWZpcnN0CgoyMDg2MzYzMDM2IDU5OCCC/AHGDcEgc8IkH01jaG9pci5leGFtcGxlwc8WWCBo+0qX
  Ib//oLtUlCfEQKGYpOQNmGwpDzipjOY1nPVJnn+C2MYp2h6+oB0+oWgGgxwAKwhBcRpAmxUe3KAdPqFoBkVmaXJzdAoKMjY4
  ODkzODE4MyA3MTYggvwBxg3BIHPB9GGCkX7f2VgaaHR0cHM6Ly9jaG9pci5leGFtcGxlL25ld3NNY2hvaXIuZXhhbXBsZYLY
  xinaHr6uREWhaAaDHAArCEFxG0CpPAce3K5ERaFoBkVmaXJzdAoKMjIzMjc4MjgxNiA4MzAggvwBxg3BIHPCJB9NY2hvaXIu
  ZXhhbXBsZcHPFlggaPtKlyG//6C7VJQnxEChmKTkDZhsKQ84qYzmNZz1SZ5/gtjGKdoeztVERaFoBoMcACsIQXEbUNA8Bx5Q
  1kRFoWgGRWZpcnN0CgozMzQyMTAyNjc3IDk0OSCC/AHGDcEgc8H0YYKRft/ZWBpodHRwczovL2Nob2lyLmV4YW1wbGUvbmV3
  c01jaG9pci5leGFtcGxlgtjGKdoezuNrTKFoBoMcACsIQXEbUN5jDh5Q5GtMoWgGRWZpcnN0CgoxMDg2MzU0MjYzIDEwNjMg
  gvwBxg3BIHPCJB9NY2hvaXIuZXhhbXBsZcHPFlggaPtKlyG//6C7VJQnxEChmKTkDZhsKQ84qYzmNZz1SZ5/gtjGKdoe3vtK
  bEyhaAaDHAArCEFxG2AFZA4exAtsTKFoBkVmaXJzdAoKODI3MDI2NTAzID0xMTg0Cg==
  """

const url = "https://choir.example/news"
const too_few = "there aren't two captures to compare\n"

fn start_on_old_folder() {
  journal = codec.from_base64(old_journal.lines().join("")) else panic("it's base64")
  write_file("state/journal.0", journal)
  write_file("state/journal.1", "\n{"-".repeat(62)}\n")
  scenarios.wait(5m)
  _ = start_daemon(often)
}

test "an older page's comparisons go on, and its captures are kept from now on" {
  with_machine(() => {
    start_on_old_folder()
    report = ask("report")
    expect report.contains("changed in 0 of 2 comparisons") and report.starts_with("Budget: 4 of")
    expect ask("changes {url}") == too_few
    capture("News\nVisitors: 4\n")
    expect ask("report").contains("changed in 0 of 3") and ask("changes {url}") == too_few
    capture("News\nVisitors: 5\n")
    expect ask("changes {url}") == "no change\n"

    _ = ask("remove {url}")
    expect run_command("changes {url}").exit_code == 1 and count_files_containing("News") == 0
  })
}

test "an older page's fingerprint isn't compared under new patterns" {
  with_machine(() => {
    start_on_old_folder()
    _ = ask("ignore-site choir.example Footer")
    capture("News\nVisitors: 4\n")
    expect ask("report").contains("changed in 0 of 2 comparisons") and ask("overdue") == ""
  })
}

test "an older page can be asked for" {
  with_machine(() => {
    start_on_old_folder()
    expect not ask("report").contains("asked") and ask("overdue") == ""
    _ = ask("now {url}")
    expect ask("overdue") == "{url}  0s late  being captured now\n"
  })
}
