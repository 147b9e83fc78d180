fn answer(status: exec.ExitStatus, chunks: [Text]) -> Builder.run {
  var output = Output.new()
  for chunk in chunks { output.add(chunk, is_last: false) }
  output.add([], is_last: true)
  answer_for(status, output)
}

fn failure(error: Str) -> Builder.run { :ended(:completed(:failed(error))) }

expect answer(:exited(0), ["error: No space left on device\n"]) == :ended(:completed(:passed))
expect answer(:exited(1), ["ok\nsrc/a.c:1: err", "or: split\nmore"]) == failure("error: split")
expect answer(:exited(1), ["no line ending"]) == failure("no line ending")
expect answer(:exited(101), []) == failure("exit code 101")
expect answer(:killed(11), []) == failure("killed by signal 11")
expect answer(:timed_out, ["still at step 41\n"]) == failure("timed out")
expect answer(:exited(75), ["error: too big\n"]) == :ended(:exhausted)
expect answer(:killed(9), []) == :ended(:exhausted)
expect answer(:exited(1), ["error: a\nld: No space left on device\n"]) == :ended(:exhausted)
expect answer(:not_runnable, []) is :unusable(_)

test "an error is found after a line that's too long" {
  long = "x".repeat(max_line_bytes)
  expect answer(:exited(1), [long, long, "\nerror: found\n", long, long]) == failure("error: found")
}

test "a diagnostic's message is found in later chunks, past a line that's too long" {
  long = "x".repeat(max_line_bytes)
  expect answer(:exited(1), ["A.hs:1:1: error:\r\n", long, long, "\r\n\r\n  not in ", "scope"])
    == failure("error: not in scope")
}

test "a full disk is noticed in Go's spelling" {
  expect answer(:exited(1), ["write /tmp/a: no space left on device\n"]) == :ended(:exhausted)
}

test "a full disk is noticed at the end of a long progress bar" {
  progress = "\rReceiving objects".repeat(4000)
  expect answer(:exited(1), [progress, "write error: No space left on device\n"])
    == :ended(:exhausted)
}
