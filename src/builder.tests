fn answer(status: exec.ExitStatus, chunks: [Text]) -> Builder.run {
  var output = Output.new()
  for chunk in chunks { output.add(chunk, is_last: false) }
  output.add([], is_last: true)
  answer_for(status, output)
}

fn failure(error: Str) -> Builder.run { :ended(:completed(:failed(error))) }

expect answer(:exited(0), ["error: No space left on device\n"]) == :ended(:completed(:passed))
expect answer(:exited(1), ["ok\nsrc/a.c:1: err", "or: split\nmore"]) == failure("error: split")
expect answer(:exited(1), ["no line ending"]) == failure("no line ending")
expect answer(:exited(101), []) == failure("exit code 101")
expect answer(:killed(11), []) == failure("killed by signal 11")
expect answer(:timed_out, ["still at step 41\n"]) == failure("timed out")
expect answer(:exited(75), ["error: too big\n"]) == :ended(:exhausted)
expect answer(:killed(9), []) == :ended(:exhausted)
expect answer(:exited(137), ["Killed\n"]) == :ended(:exhausted)
expect answer(:exited(1), ["error: a\nld: No space left on device\n"]) == :ended(:exhausted)
expect answer(:exited(0), ["Disk quota exceeded\n"]) == :ended(:completed(:passed))
expect answer(:exited(1), ["error: API quota exceeded\n"]) == failure("error: API quota exceeded")
expect answer(:not_runnable, []) is :unusable(_)

test "an error is found after a line that's too long" {
  long = "x".repeat(max_line_bytes)
  expect answer(:exited(1), [long, long, "\nerror: found\n", long, long]) == failure("error: found")
}

test "a diagnostic's message is found in later chunks, past a line that's too long" {
  long = "x".repeat(max_line_bytes)
  expect answer(:exited(1), ["A.hs:1:1: error:\r\n", long, long, "\r\n\r\n  not in ", "scope"])
    == failure("error: not in scope")
}

test "a full disk is noticed in Go's spelling" {
  expect answer(:exited(1), ["write /tmp/a: no space left on device\n"]) == :ended(:exhausted)
}

test "a full disk is noticed at the end of a long progress bar" {
  progress = "\rReceiving objects".repeat(4000)
  expect answer(:exited(1), [progress, "write error: No space left on device\n"])
    == :ended(:exhausted)
}

type Place = Int where 0 <= it <= 40

test "a failure is exhausted just when it tells of a full disk, however its output is laid out" (
  is_upper: [Bool; 23],
  cuts: List<Place>,
  is_whole: Bool,
) {
  var message = ""
  for at, letter in each("no space left on device", "disk quota exceeded").char_list() {
    message.push_char(if is_upper[at] { letter.upper_ascii() } else { letter })
  }

  // The ending arrives in pieces, on a line that may be too long to keep.
  ending = "cc: write: {if is_whole { message } else { message.replace(" ", "\n") }} (os error 28)"
  var chunks: List<Text> = [each("", "error: no\n"), "x".repeat(each(0, max_line_bytes))], from = 0
  for cut in cuts.sorted() {
    chunks.push(ending[from..cut])
    from = cut
  }

  chunks += [ending[from..], "\nmake: *** Error 1\n"]
  expect (answer(:exited(1), chunks) == :ended(:exhausted)) == is_whole
}

// A shell exits with 128 and the number of the signal that killed its command.
test "a signal exhausts a run or fails it alike, whether it hits the builder or a command below" {
  signal = each(1..=64)
  output = each("", "Killed\n", "a.c:1: error: no\n")
  expect (answer(:exited(128 + signal), [output]) == :ended(:exhausted))
    == (answer(:killed(signal), [output]) == :ended(:exhausted))
}

test "naming an error changes no outcome, and only a timeout's error stays" {
  status = each(
    exec.ExitStatus.exited(0),
    :exited(1),
    :exited(75),
    :exited(137),
    :killed(9),
    :killed(11),
    :timed_out,
    :needs_terminal,
  )
  output = each("", "error: no\n", "No space left on device\n")
  plain = answer(status, [output])
  is_renamed = plain is :ended(:completed(:failed(_))) and status is not :timed_out
  expect answer(status, [output, "survey-", "error: mine"])
    == if is_renamed { failure("mine") } else { plain }
}

expect time_in_doubt(each(exec.ExitStatus.killed(15), :killed(2), :killed(1), :exited(143)), 1ms)
  == 1s

expect time_in_doubt(each(exec.ExitStatus.killed(9), :exited(137)), 1ms) == 200ms
expect time_in_doubt(each(exec.ExitStatus.exited(0), :exited(2), :exited(75)), 1h) == 200ms
expect time_in_doubt(:exited(1), 20ms) == 20ms and time_in_doubt(:exited(0), 20ms) == 1ms
