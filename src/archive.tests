import server/scenarios { count_files_containing, main_host, set_disk_fault, wait }
import ./machine { Stop, ask, capture, often, start_daemon, stop, with_machine }

with scenarios

// Which of these words are anywhere on the disk.
fn on_disk(words: Str) -> Text {
  words.words().filter(word => count_files_containing(word) > 0).join(" ")
}

test "the last two captures that succeeded are kept, until their page is removed" {
  with_machine(() => {
    _ = start_daemon(often)
    _ = ask("add http://a.example")
    for content in ["apple", "banana", "cherry", "damson"] { capture(content) }
    capture("elder", code: 1)
    stop(each(Stop.all))
    _ = start_daemon(often)
    expect on_disk("apple banana cherry damson elder") == "cherry damson"
    _ = ask("remove http://a.example")
    expect on_disk("cherry damson") == ""
  })
}

test "a capture isn't kept if its page is removed while it runs" {
  with_machine(() => {
    _ = start_daemon()
    _ = ask("add http://a.example http://b.example")
    wait(5s)
    _ = ask("remove http://a.example")
    wait(1m)
    expect count_files_containing("hello") == 1
  })
}

test "a removal that's refused deletes nothing" {
  with_machine(() => {
    _ = start_daemon()
    _ = ask("add http://a.example")
    wait(1m)
    set_disk_fault(:full)
    expect scenarios.run_command("remove http://a.example").exit_code == 1
    expect on_disk("hello") == "hello"
  })
}
