// impact-survey PACKAGES --builder PROGRAM --old COMPILER --new COMPILER --work FOLDER --disk SIZE
//
// Builds and tests the packages with both compilers, and prints a report of what changed.
import cli
import io
import system
import tasks
import ./builder { BuilderProgram }
import ./collection { Collection, Id }
import ./record { Terms }
import ./report { Finding }
import ./resume
import ./run_log { ErrorStream, RunLog }
import ./schedule
import ./signals { StopListener }
import ./sizes { Space }
import ./worker { Builder }
import ./workspace { Workspace }

// The program only changes files through these.
claim never uses files except [
  files.read,
  io.make_folders,
  io.lock,
  Workspace.open,
  Workspace.destroy,
  resume.begin,
  resume.tidy_after_stop,
  worker.run,
]

// Builds packages with an old and a new compiler, and ranks the regressions.
data Options {
  packages: cli.File,     // a JSON list of the packages and their dependencies
  builder: cli.Setting,   // the program that runs one build or test
  old_compiler: Text,     // what to tell the builder that the old compiler is
  new_compiler: Text,     // the same for the new compiler
  work: cli.File,         // the folder to build in
  disk: Space,            // the disk allowance that all runs and products share
  room: Space?,           // the room that a run gets at first (default: disk / jobs / 4)
  jobs: Jobs = 4,         // how many runs to have going at once
  repeats: Repeats = 2,   // how often to repeat a failure that the other compiler passed
  timeout: Timeout = 1h,  // the time limit for each run
  runs: schedule.Runs?,   // pause after starting this many runs (default: no limit)
  skip: List<Text>,       // start no run of this package
  resume: Bool,           // carry on the work folder's unfinished survey, if it has one
  restart: Bool,          // discard whatever survey is there, and start afresh
} where not (resume and restart), "give --resume or --restart, but not both"

Options is cli.Cli {
  packages as "PACKAGES"
  builder as "--builder PROGRAM"
  old_compiler as "--old COMPILER"
  new_compiler as "--new COMPILER"
  work as "--work FOLDER"
  disk as "--disk SIZE"
  room as "--room SIZE"
  runs as "--runs N"
  skip as "--skip NAME"
}

type Jobs = Int where 1 <= it <= 1 << 56  // The schedule counts jobs in a Size.
type Repeats = Int where it >= 1
type Timeout = Duration where it > 0s

table Exit    | code: u8 {
  clean       | 0
  regressions | 1
  trouble     | 2
  incomplete  | 3
  paused      | 4
}

fn exit_for(findings: [Finding]) -> Exit {
  // A script that reads only the exit code never misses a regression, or a survey that's
  // incomplete.
  claim (result.code == 4) == any finding in findings { finding.verdict is :unfinished }
  claim (result.code == 1)
    == (result.code != 4 and any finding in findings { finding.verdict is :regression(_) })
  claim (result.code == 0) == every finding in findings {
    finding.verdict is not :regression(_) | :out_of_room(_) | :unfinished
  }

  claim result.code is 0 | 1 | 3 | 4

  if findings.any(finding => finding.verdict is :unfinished) { return :paused }
  if findings.any(finding => finding.verdict is :regression(_)) { return :regressions }
  if findings.any(finding => finding.verdict is :out_of_room(_)) { :incomplete } else { :clean }
}

fn skips_of(options: Options, collection: Collection) -> List<Id> {
  // Just the packages that were named are skipped, and just a name that isn't listed is refused.
  claim if succeeds {
    every id, package in collection.packages { result.has(id) == options.skip.has(package.name) }
  }

  claim succeeds == every name in options.skip {
    any package in collection.packages { package.name == name }
  }

  listed = Set.of(collection.packages.map(package => package.name))
  for name in options.skip {
    if not listed.has(name) { fail resume.Refusal.skip_unlisted(name) }
  }

  named = Set.of(options.skip)
  var skips = List<Id>()
  for id, package in collection.packages {
    if named.has(package.name) { skips.push(id) }
  }

  skips
}

fn limits_of(options: Options, skips: List<Id>) -> schedule.Options {
  // Any options that are accepted give limits, and those are the user's own.
  claim never panics
  claim (result.disk, result.max_jobs, result.repeats, result.max_runs)
    == (options.disk.bytes, options.jobs, options.repeats, options.runs)
  claim result.skips == skips
  claim if options.room is some(room) { result.room == room.bytes }

  disk = options.disk.bytes

  // By default the first runs take a quarter of the disk, which leaves some for products and
  // retries.
  room = options.room?.bytes else max(disk / options.jobs / 4, 1)
  schedule.Options {
    disk,
    room,
    max_jobs: options.jobs,
    repeats: options.repeats,
    max_runs: options.runs,
    skips,
  }
}

fn terms_of(options: Options, collection: Collection, workspace: Workspace) -> Terms {
  Terms {
    old_compiler: options.old_compiler,
    new_compiler: options.new_compiler,
    builder: "{options.builder.setting()}",
    repeats: options.repeats,
    timeout_micros: options.timeout.micros(),
    folder: workspace.absolute_top,
    packages: record.packages_of(collection),
  }
}

fn mode_of(options: Options) -> resume.Mode {
  claim (result is :restart) == options.restart and (result is :resume) == options.resume

  if options.restart { :restart } else if options.resume { :resume } else { :refuse }
}

fn survey(
  options: Options,
  collection: Collection,
  workspace: Workspace,
  listener: StopListener,
) -> List<Finding> {
  // There's a finding for each package that was listed.
  claim if succeeds {
    result.size == collection.packages.size
      and every id, finding in result { finding.name == collection.packages[id].name }
  }

  // The workspace is only emptied before the first run, and only for a restart if a run has ended.
  claim before Workspace.destroy(_) {
    not worker.run called
      and (options.restart
        or record.read returned none
        or any record.read returned some(contents) { not contents.has_work() })
  }

  // The worker is told to skip just the packages that the command names.
  claim before worker.run(_, given, _, _) {
    every id, package in collection.packages {
      given.skips.has(id) == options.skip.has(package.name)
    }
  }

  claim before worker.run(history, given, _, _) { resume.can_honor(history, given.skips) }

  // A survey that's refused runs nothing, and isn't tidied.
  claim before worker.run(_, _, _, _) { resume.begin returned _ }
  claim before resume.tidy_after_stop(_, _) { worker.run failed _ }

  program = BuilderProgram {
    program: options.builder,
    old_compiler: options.old_compiler,
    new_compiler: options.new_compiler,
    timeout: options.timeout,
    listener,
  }

  terms = terms_of(options, collection, workspace)
  limits = limits_of(options, skips_of(options, collection))
  var (history, opened) =
    resume.begin(mode_of(options), workspace, terms, collection, limits.disk, limits.skips)
  progress = with Builder = program, RunLog = ErrorStream.open() {
    worker.run(history, limits, workspace, edit opened)
  } catch e {
    // The first failure is the one to report, and a resume removes whatever is left.
    tasks.uncanceled(forever, () => resume.tidy_after_stop(workspace, collection)) catch _ {}
    fail e
  }

  report.findings_of(progress)
}

fn run(options: Options, listener: StopListener) -> u8 {
  claim never uses files except [
    files.read,
    io.make_folders,
    io.lock,
    Workspace.open,
    survey,
    resume.remove_unless_resumable,
    conclude,
  ]

  collection = Collection.parse(io.read(options.packages.path())) catch e {
    return complain(if e is io.Error(_) { "{e}" } else { "{options.packages}: {e}" })
  }

  // Two surveys in one folder would remove each other's products.
  work = options.work.path()
  io.make_folders(work)
  _lock = io.lock("{work}/", 0s) catch io.Error { reason: :busy, .. } {
    return complain("another survey is using {options.work}")
  }

  workspace = Workspace.open(work)
  findings = survey(options, collection, workspace, listener) catch e {
    tasks.uncanceled(forever, () => resume.remove_unless_resumable(workspace)) catch _ {}
    fail e
  }

  conclude(findings, workspace).code
}

fn conclude(findings: [Finding], workspace: Workspace) -> Exit {
  claim if succeeds { result == exit_for(findings) }

  // The folder is only removed once the full report has been written, or if nothing was recorded.
  claim before Workspace.destroy(_) {
    io.write_stdout returned _
      and (resume.found_nothing_recorded()
        or every finding in findings { finding.verdict is not :unfinished })
  }

  claim if succeeds and result is not :paused { Workspace.destroy returned _ }

  io.write_stdout(report.render(findings))
  exit = exit_for(findings)
  tasks.uncanceled(forever, () => {
    if exit is :paused { resume.remove_unless_resumable(workspace) } else { workspace.destroy() }
  })

  exit
}

fn complain(message: Str) -> u8 {
  io.report(Exit.trouble.code, "impact-survey: {system.unquoted_line(message)}")
}

fn main() -> u8 {
  options = cli.read<Options>("impact-survey") catch e { return cli.report(e) }
  signals.run_until_stopped(listener => run(options, listener) catch e {
    complain(if tasks.is_canceled() { "interrupted" } else { "{e}" })
  })
}
