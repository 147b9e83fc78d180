// One package's paired runs, and the verdict that they support.

pub type Compiler = old | new
pub type Stage = build | test

pub fn Compiler.other(self) -> Compiler {
  if self is :old { :new } else { :old }
}

// How many more times a failure is tried when the other compiler passed.
pub type Repeats = Int where it >= 1

// A run that had enough room. One that ran out says nothing about the package, so it has no case.
pub type Result = passed | failed(error: Text)

// What one compiler has done at one stage. `error` is from the latest failure.
pub data Tally { has_passed: Bool = false, failures: Size = 0, error: Text = "" }

pub data Pair { old: Tally = Tally {}, new: Tally = Tally {} }

pub fn Pair.of(self, compiler: Compiler) -> edit Tally {
  if compiler is :old { @old } else { @new }
}

fn Pair.both_passed(self) -> Bool { @old.has_passed and @new.has_passed }

// Each compiler gets one run. If they disagree, the one that failed is run again, until it passes
// or has no repeats left.
fn Pair.needs_run(self, compiler: Compiler, repeats: Repeats) -> Bool {
  failures = @of(compiler).failures
  not @of(compiler).has_passed
    and (failures == 0 or (@of(compiler.other()).has_passed and failures <= repeats))
}

pub type Verdict =
  | regression(Stage)
  | fix(Stage)
  | old_failure(Stage)
  | blocked
  | out_of_room(Stage)
  | skipped(Stage)
  | flaky
  | unchanged
  | unfinished

// Why a trial ended before its runs could decide it.
pub type Interruption = blocked | out_of_room | skipped

pub type Trial {
  pub readonly repeats: Repeats,
  pub readonly builds: Pair = Pair {},
  pub readonly tests: Pair = Pair {},
  pub readonly interruption: Interruption? = none,
}

pub fn Trial.new(repeats: Repeats) -> Trial { Trial { repeats } }

pub fn Trial.at(self, stage: Stage) -> read Pair {
  if stage is :build { @builds } else { @tests }
}

// Whether there are products from both compilers, which tests and dependents need to make a pair.
pub fn Trial.is_built(self) -> Bool { @builds.both_passed() }

pub spec fn Trial.has_begun(self) -> Bool {
  @builds.old.has_passed
    or @builds.new.has_passed
    or @builds.old.failures + @builds.new.failures > 0
}

pub fn Trial.stage(self) -> Stage {
  if @is_built() { :test } else { :build }
}

// Whether the current stage is waiting for a result from this compiler.
pub fn Trial.needs_run(self, compiler: Compiler) -> Bool {
  @interruption is none and @at(@stage()).needs_run(compiler, @repeats)
}

pub fn Trial.is_finished(self) -> Bool { not @needs_run(:old) and not @needs_run(:new) }

// Whether dependents may use the products. They wait for the tests to end, however those turn out.
pub fn Trial.is_usable(self) -> Bool { @is_built() and @is_finished() }

// A bound on the results that the trial can still take. An unfinished one counts one more, so that
// an interruption lowers it too.
pub spec fn Trial.runs_left(self) -> Int {
  claim result >= 0 and (result == 0) == @is_finished()

  if @is_finished() { return 0 }
  1
    + tries_left(@builds.old, @repeats)
    + tries_left(@builds.new, @repeats)
    + tries_left(@tests.old, @repeats)
    + tries_left(@tests.new, @repeats)
}

spec fn tries_left(tally: Tally, repeats: Repeats) -> Int {
  if tally.has_passed { 0 } else { max(1 + repeats - tally.failures, 0) }
}

pub fn Trial.record(edit self, compiler: Compiler, run: Result) {
  require @needs_run(compiler)

  // The run is counted once, for its own compiler and stage.
  claim every stage: Stage, other: Compiler {
    was = (old self).at(stage).of(other)
    now = @at(stage).of(other)
    is_this_run = stage == (old self).stage() and other == compiler
    now.has_passed == (was.has_passed or (is_this_run and run is :passed))
      and now.failures == was.failures + if is_this_run and run is :failed(_) { 1 } else { 0 }
  }

  claim @has_recorded(old self, compiler, (old self).stage(), run)
  claim @runs_left() < (old self).runs_left()

  edit pair = if @is_built() { @tests } else { @builds }
  edit tally = pair.of(compiler)
  match run {
    :passed => tally.has_passed = true
    :failed(error) => {
      tally.failures += 1
      tally.error = error
    }
  }
}

// Whether this trial is `before` with just one more run, by this compiler at this stage.
pub spec fn Trial.has_recorded(
  self,
  before: Trial,
  compiler: Compiler,
  stage: Stage,
  run: Result,
) -> Bool {
  was = before.at(stage).of(compiler)
  now = @at(stage).of(compiler)
  is_counted = match run {
    :passed => now.has_passed and now.failures == was.failures and now.error == was.error
    :failed(error) => not now.has_passed and now.failures == was.failures + 1 and now.error == error
  }

  is_counted
    and @at(stage).of(compiler.other()) == before.at(stage).of(compiler.other())
    and (if stage is :build { @tests == before.tests } else { @builds == before.builds })
    and (@repeats, @interruption) == (before.repeats, before.interruption)
}

pub fn Trial.interrupt(edit self, reason: Interruption) {
  require not @is_finished()

  @interruption = reason
}

// The verdict comes from the first stage that the two compilers didn't both pass.
pub fn Trial.verdict(self) -> Verdict {
  claim (result is :unfinished) == not @is_finished()

  // A regression is a pass with the old compiler and repeated failure with the new one at the same
  // stage, and a fix is the reverse.
  claim if result is :regression(stage) { only_fails_with(self, :new, stage) }
  claim if result is :fix(stage) { only_fails_with(self, :old, stage) }

  // None of them is missed.
  claim if @interruption is none and only_fails_with(self, :new, @stage()) {
    result == :regression(@stage())
  }

  claim if @interruption is none and only_fails_with(self, :old, @stage()) {
    result == :fix(@stage())
  }

  // A package that was never run gets no verdict of its own.
  claim if not @has_begun() {
    result is :blocked | :out_of_room(_) | :skipped(_) | :unfinished
  }

  // The new compiler isn't blamed for a failure that the old one has too, and nobody is blamed for
  // a trial that was cut short.
  claim if result is :old_failure(stage) {
    @at(stage).old.failures > 0 and not @at(stage).old.has_passed
  }

  // A package is only called unchanged or flaky if it passed everything with both compilers.
  claim if result is :unchanged | :flaky { @builds.both_passed() and @tests.both_passed() }
  claim if result is :unchanged {
    every stage: Stage, compiler: Compiler { @at(stage).of(compiler).failures == 0 }
  }

  claim (result is :blocked) == (@interruption == :blocked)
  claim (result is :out_of_room(_)) == (@interruption == :out_of_room)
  claim (result is :skipped(_)) == (@interruption == :skipped)
  claim if result is :skipped(stage) { (stage is :test) == @builds.both_passed() }

  if not @is_finished() { return :unfinished }

  stage = @stage()
  if @interruption is some(reason) {
    return match reason {
      :blocked => :blocked
      :out_of_room => :out_of_room(stage)
      :skipped => :skipped(stage)
    }
  }

  match (@at(stage).old.has_passed, @at(stage).new.has_passed) {
    (true, false) => :regression(stage)
    (false, true) => :fix(stage)
    (false, false) => :old_failure(stage)
    (true, true) => if @failures() > 0 { :flaky } else { :unchanged }
  }
}

fn Trial.failures(self) -> Int {
  @builds.old.failures + @builds.new.failures + @tests.old.failures + @tests.new.failures
}

spec fn only_fails_with(trial: Trial, compiler: Compiler, stage: Stage) -> Bool {
  pair = if stage is :build { trial.builds } else { trial.tests }
  (failing, passing) = if compiler is :new { (pair.new, pair.old) } else { (pair.old, pair.new) }
  passing.has_passed
    and not failing.has_passed
    and failing.failures >= 2
    and failing.failures > trial.repeats
}
