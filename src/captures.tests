fn ending(
  status: exec.ExitStatus,
  content: Str,
  errors: Str = "",
  complete: Bool = true,
) -> Result {
  judge(
    exec.RunResult { status, complete },
    Output { content: copy content.bytes, errors: copy errors.bytes },
  )
}

test "only a whole, successful run that printed something is a capture" {
  expect ending(:exited(0), "page", "a warning") == :content(copy "page".bytes)
  expect ending(:exited(0), " \n") == :failed("printed nothing")
  expect ending(:exited(0), "pa", complete: false) is :failed(_)
  expect ending(:killed(9), "page") == :failed("killed by signal 9")
  expect ending(:timed_out, "page") == :failed("timed out")
}

test "a failure's reason has the last line of the errors, made safe to print" {
  expect ending(:exited(22), "page", "connecting\nerror\t503\n")
    == :failed("exit code 22: error�503")
}
