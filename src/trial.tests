// Plays a trial from four scripts, in which P is a pass and F a failure, and expects every result
// in them to be asked for. It's played with each compiler going first.
fn play(old_builds: Str, new_builds: Str, old_tests: Str = "", new_tests: Str = "") -> Verdict {
  var scripts = [old_builds, new_builds, old_tests, new_tests].map(s => s.char_list().reversed())
  var trial = Trial.new(2)
  first = each(Compiler.all)
  while not trial.is_finished() {
    compiler = if trial.needs_run(first) { first } else { first.other() }
    letter = scripts[2 * Int(trial.stage()) + Int(compiler)].pop() else panic("one run too many")
    trial.record(compiler, if letter == 'P' { :passed } else { :failed("error") })
  }

  expect scripts.all(script => script.is_empty())
  trial.verdict()
}

test "agreement isn't repeated" { expect play("P", "P", "P", "P") == :unchanged }
test "both builds fail" { expect play("F", "F") == :old_failure(:build) }
test "both test runs fail" { expect play("P", "P", "F", "F") == :old_failure(:test) }
test "a build regresses" { expect play("P", "FFF") == :regression(:build) }
test "the tests regress" { expect play("P", "P", "P", "FFF") == :regression(:test) }
test "a build is fixed" { expect play("FFF", "P") == :fix(:build) }
test "the tests are fixed" { expect play("P", "P", "FFF", "P") == :fix(:test) }
test "a pass on the last repeat is no regression" { expect play("P", "FFP", "P", "P") == :flaky }
test "a pass on a repeat is no fix" { expect play("P", "P", "FP", "P") == :flaky }

test "failures at different stages don't add up" { expect play("P", "FFP", "P", "FP") == :flaky }

test "a flaky build doesn't hide a regression in the tests" {
  expect play("P", "FP", "P", "FFF") == :regression(:test)
}

test "a failure that couldn't be repeated for lack of room is no regression" {
  var trial = Trial.new(1)
  trial.record(:old, :passed)
  trial.record(:new, :failed("error"))
  trial.interrupt(:out_of_room)
  expect trial.verdict() == :out_of_room(:build)
}

test "a failure whose repeats were skipped is no regression, at either stage" {
  var trial = Trial.new(1)
  stage = each(Stage.all)
  if stage is :test {
    for compiler in Compiler.all { trial.record(compiler, :passed) }
  }

  trial.record(:old, :passed)
  trial.record(:new, :failed("error"))
  trial.interrupt(:skipped)
  expect trial.verdict() == :skipped(stage)
}
