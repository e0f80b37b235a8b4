import server/scenarios { count_files_containing, main_host, set_disk_fault, wait }
import ./machine { Stop, ask, capture, often, start_daemon, stop, watch, with_machine }

with scenarios

// Which of these words are anywhere on the disk.
fn on_disk(words: Str) -> Text {
  words.words().filter(word => count_files_containing(word) > 0).join(" ")
}

test "the last two captures that succeeded are kept, until their page is removed" {
  with_machine(() => {
    _ = start_daemon(often)
    _ = ask("add http://a.example")
    for content in ["apple", "banana", "cherry", "damson"] { capture(content) }
    capture("elder", code: 1)
    stop(each(Stop.all))
    _ = start_daemon(often)
    expect on_disk("apple banana cherry damson elder") == "cherry damson"
    _ = ask("remove http://a.example")
    expect on_disk("cherry damson") == ""
  })
}

test "a capture isn't kept if its page is removed while it runs" {
  with_machine(() => {
    _ = start_daemon()
    _ = ask("add http://a.example http://b.example")
    wait(5s)
    _ = ask("remove http://a.example")
    wait(1m)
    expect count_files_containing("hello") == 1
  })
}

test "a removal that's refused deletes nothing" {
  with_machine(() => {
    _ = start_daemon()
    _ = ask("add http://a.example")
    wait(1m)
    set_disk_fault(:full)
    expect scenarios.run_command("remove http://a.example").exit_code == 1
    expect on_disk("hello") == "hello"
  })
}

test "a page's captures are deleted in the end, wherever its removal is cut off" {
  with_machine(() => {
    _ = start_daemon(often)
    watch("http://a.example", "apple")
    capture("banana")
    set_disk_fault(:error_after(each(0..8)), optional: true)
    _ = scenarios.run_command("remove http://a.example")
    if each(true, false) {
      stop(each(Stop.crash, Stop.power_cut))
      set_disk_fault(:ok)
      _ = start_daemon(often)
    } else {
      set_disk_fault(:ok)
      wait(61s)
    }

    if ask("report").contains("Pages: 0,") {
      expect on_disk("apple banana") == ""
    } else {
      expect ask("changes http://a.example") == "- apple\n+ banana\n"
    }
  })
}

test "a file that can't be deleted holds up neither the others nor the captures" {
  with_machine(() => {
    scenarios.write_file("state/kept/0/in the way", "")
    scenarios.write_file("state/kept/1", "apple")
    daemon = start_daemon()
    watch("http://a.example", "banana")
    expect on_disk("apple banana") == "banana"
    expect daemon.stderr().contains("a capture couldn't be deleted: \"state/kept/0\"")
  })
}
