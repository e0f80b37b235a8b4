import exec { Script }
import server/scenarios { wait }
import ./machine { ask, next_capture, start_daemon, with_machine }

with scenarios

fn ending(
  status: exec.ExitStatus,
  content: Str,
  errors: Str = "",
  complete: Bool = true,
) -> Result {
  judge(
    exec.RunResult { status, complete },
    Output { content: copy content.bytes, errors: copy errors.bytes },
  )
}

test "only a whole, successful run that printed something is a capture" {
  expect ending(:exited(0), "page", "a warning") == :content(copy "page".bytes)
  expect ending(:exited(0), " \n") == :failed("printed nothing")
  expect ending(:exited(0), "pa", complete: false) is :failed(_)
  expect ending(:killed(9), "page") == :failed("killed by signal 9")
  expect ending(:timed_out, "page") == :failed("timed out")
}

test "a failure's reason has the last line of the errors, made safe to print" {
  expect ending(:exited(22), "page", "connecting\nerror\t503\n")
    == :failed("exit code 22: error�503")
}

table Mishap | reason: Str {
  bad_exit   | "exit code 22: 503"
  silence    | "printed nothing"
  hang       | "timed out"
  flood      | "printed more than --max-bytes"
}

test "a capture that fails is no evidence, even if it printed the same page" {
  with_machine(() => {
    mishap = each(Mishap.all)
    next_capture([:stdout("hello\n")])
    match mishap {
      :bad_exit => next_capture([:stdout("hello\n"), :stderr("503\n")], code: 22)
      :silence => next_capture([])
      :hang => next_capture([:stdout("hello\n"), :sleep(1h)])
      :flood => next_capture([:stdout("hello\n"), :stdout("!")])
    }

    _ = start_daemon("--budget 100 --shortest 2m --longest 2m --timeout 30s --max-bytes 6")
    _ = ask("add http://a.example")
    wait(3m)
    text = ask("report")
    expect text.contains("evidence  none") and text.contains(mishap.reason)
    expect ask("overdue").starts_with("http://a.example/  1m late  it failed")
    wait(2m)
    expect ask("report").contains("changed in 0 of 1 comparison") and ask("overdue") == ""
  })
}

test "all that a command prints is compared, in whatever pieces it comes, and none of its errors" {
  with_machine(() => {
    next_capture([:stdout("news\nend\n")])
    next_capture([:stdout("ne"), :sleep(1s), :stderr("slow\n"), :sleep(1s), :stdout("ws\nend\n")])
    next_capture([:stdout("more news\n"), :sleep(1s), :stdout("end\n")])
    _ = start_daemon("--budget 100 --shortest 2m --longest 2m")
    _ = ask("add http://a.example")
    wait(3m)
    expect ask("report").contains("changed in 0 of 1 comparison")
    wait(2m)
    expect ask("report").contains("changed in 1 of 2 comparisons")
  })
}

test "a command that prints too much is stopped without waiting for its time limit" {
  with_machine(() => {
    next_capture([:stdout("far too much\n"), :sleep(1h)])
    _ = start_daemon("--budget 100 --max-bytes 6")
    _ = ask("add http://a.example")
    wait(5s)
    expect ask("report").contains("printed more than --max-bytes")
  })
}

test "a command that can't be started has failed, and counts against the budget" {
  with_machine(() => {
    _ = start_daemon()
    Exec.register_once("fetch", Script { runnable: false })
    _ = ask("add http://a.example")
    wait(5s)
    text = ask("report")
    expect text.starts_with("Budget: 1 of 100 used in the last 24 hours, 0 running")
    expect text.contains("captured  not yet") and text.contains("couldn't start")
  })
}
