import codec
import file_details
import file_trees
import io
import sim
import system { Disks, FakeDisk, FakeLog }
import unix { FileControl }
import ./as_builder { path_of, write }
import ./collection { Package }
import ./helpers {
  Few, Jobs, collection_of, depends_on, few, ids_below, linked_collection, terms_of,
}
import ./resume
import ./trial { Verdict }

// What a package does when it's built. Each run takes a few seconds.
type Recipe =
  | works
  | breaks
  | flickers
  | needs_room
  | overfills
  | runs_away
  | locks_and_runs_away
  | litters
  | bloats
  | fills_disk
  | kills_builder

// A builder that writes on the fake disk, and checks the rules about it from there.
type FakeBuilder { recipes: List<Recipe>, collection: Collection, disk: Size }

const product_bytes = 10
const record_file = "work/impact-survey.tmp/record"

fn product_file(compiler: Compiler, id: Int) -> Text {
  "work/impact-survey.tmp/products/{compiler}/p{id}/out"
}

// Leaves a folder that can't be read, as a test of permissions does.
fn lock_a_folder(parent: Str) {
  folder = path_of("{parent}/locked")
  {
    io.make_folders(folder)
    file_details.chmod(folder, 0)
  } catch e {
    panic("{e}")
  }
}

fn FakeBuilder.expect_products(self, compiler: Compiler, id: Int) {
  for dependency in @collection.packages[id].dependencies {
    expect Fs.files.has(product_file(compiler, dependency))
    @expect_products(compiler, dependency)
  }
}

FakeBuilder is Builder {
  fn run(self, request: Request) -> Builder.run {
    Job { lane, stage, room, attempt, .. } = request.job
    recipe = @recipes[lane.package]
    if recipe is :kills_builder { return :unusable("it's gone") }
    expect Fs.files.has(product_file(lane.compiler, lane.package)) == (stage is :test)
    @expect_products(lane.compiler, lane.package)

    write(request.products, "out", min(product_bytes, room))
    scratch_bytes = match recipe {
      :overfills | :runs_away | :locks_and_runs_away => 25
      :litters | :bloats | :fills_disk => 0
      else => max(room - product_bytes, 0)
    }

    write(request.scratch, "temporary", scratch_bytes)
    if recipe is :overfills { return :ended(:completed(:passed)) }  // Too soon to be seen.
    if recipe is :locks_and_runs_away { lock_a_folder(request.scratch) }
    if recipe is :runs_away | :locks_and_runs_away and room < 35 { _ = tasks.sleep(24h) }
    if recipe is :litters and stage is :test { write(request.products, "litter/junk", 15) }
    if recipe is :bloats and stage is :test { write(request.products, "out", 30) }
    if recipe is :fills_disk { Fs.free_bytes = 0 }
    if recipe is not :runs_away | :locks_and_runs_away | :litters | :bloats {
      expect Fs.files.values().sum(bytes => bytes.size) - Fs.files[record_file].size <= @disk
    }

    _ = tasks.sleep(Duration.from_seconds(2 + (lane.package + Int(lane.compiler)) % 3))
    if not tasks.is_canceled() { @expect_products(lane.compiler, lane.package) }
    does_fail =
      lane.compiler is :new and (recipe is :breaks or (recipe is :flickers and attempt == 1))
    needs = if recipe is :needs_room { 50 } else { product_bytes }
    :ended(
      if room < needs {
        :exhausted
      } else if does_fail {
        :completed(:failed("no"))
      } else {
        :completed(:passed)
      }
    )
  }
}

with Fs, Disk, Disks, FileInfo, FileControl = FakeDisk.new(), Log = FakeLog.new()

// Carries on the survey that's on the disk, or else starts one.
fn resume_or_start(collection: Collection, options: Options) -> Progress {
  workspace = Workspace.open("work")
  var (history, opened) =
    resume.begin(:resume, workspace, terms_of(collection), collection, options.disk, options.skips)
  run(history, options, workspace, edit opened)
}

fn survey(
  packages: [(Recipe, List<Size>)],
  disk: Size,
  max_jobs: Size,
  skips: [Id] = [],
) -> List<Verdict> {
  collection = collection_of(packages.map(each => each.1))
  with Builder = FakeBuilder { recipes: packages.map(each => each.0), collection, disk } {
    options = Options { disk, room: 20, max_jobs, repeats: 1, skips }
    progress = resume_or_start(collection, options)
    expect Fs.files.keys() == [record_file]

    // The record tells the same story.
    recorded = record.read("work/impact-survey.tmp/record")?.replay(collection)
    expect (recorded?.progress.trials else []) == progress.trials
    progress.trials.map(trial => trial.verdict())
  }
}

const mixed: List<(Recipe, List<Size>)> = [
  (:works, []),
  (:flickers, [0]),
  (:needs_room, [1]),
  (:breaks, [0]),
  (:works, [2, 3]),
  (:works, [2]),
]

const mixed_verdicts: List<Verdict> = [
  :unchanged,
  :flaky,
  :unchanged,
  :regression(:build),
  :blocked,
  :unchanged,
]

test "the verdicts and the disk's rules hold for any number of jobs at once" {
  expect survey(mixed, each(130, 200, 1000), each(1, 2, 3, 8)) == mixed_verdicts
}

// These recipes fill their whole room and no more, so the builder can weigh the disk in each run.
type Tidy = Recipe where it is :works | :breaks | :flickers | :needs_room
type Tight = Int where 1 <= it <= 250

test "for any graph and allowance, the disk has all that a run needs and is never overfilled" (
  links: List<(Few, Few)>,
  recipes: [Tidy; 6],
  disk: Tight,
  max_jobs: Jobs,
) {
  collection = linked_collection(links)
  ids = ids_below(few)
  packages: List<(Recipe, List<Size>)> =
    ids.map(id => (recipes[id], collection.packages[id].dependencies))
  verdicts = survey(packages, disk, max_jobs)

  // This is room for every product, beside the largest run.
  is_roomy = disk >= 2 * few * product_bytes + 50
  unbuilt = ids.filter(id => verdicts[id] is :regression(:build) | :out_of_room(:build))
  for id in ids {
    if unbuilt.any(cause => depends_on(collection, id, cause)) {
      expect verdicts[id] == :blocked
    } else if is_roomy or verdicts[id] is not :out_of_room(_) {
      expect verdicts[id] == match recipes[id] {
        :breaks => Verdict.regression(:build)
        :flickers => :flaky
        else => :unchanged
      }
    }
  }
}

test "jobs overlap" {
  start = Clock.monotonic()
  _ = survey(List.filled(10, (Recipe.works, List<Size>())), 1000, 20)
  expect Clock.monotonic() - start < 10s  // One at a time would take two minutes.
}

test "an empty collection is surveyed" { expect survey([], 100, 4) == [] }

test "a run that wrote more than its room is tried again, though the builder passed it" {
  expect survey([(:overfills, [])], 100, 1) == [:unchanged]
  expect Log.lines.count(line => line.ends_with("ran out of its 20 B")) == 2
}

test "a run that outgrows its room is stopped there and then" {
  start = Clock.monotonic()
  expect survey([(:runs_away, [])], 100, 1) == [:unchanged]
  expect Clock.monotonic() - start < 1m
}

test "a run that outgrows its room is stopped, though one of its folders can't be read" {
  start = Clock.monotonic()
  expect survey([(:locks_and_runs_away, [])], 100, 1) == [:unchanged]
  expect Clock.monotonic() - start < 1m
}

test "what tests add to the products is removed, so they can be retried with more room" {
  expect survey([(:litters, []), (:works, [0])], 100, 1) == [:unchanged, :unchanged]
  expect Log.lines.count(line => line.ends_with("ran out of its 20 B")) == 2
}

test "tests that grow the build's own files past their room are retried, or given up" {
  expect survey([(:bloats, []), (:works, [0])], 100, 1) == [:unchanged, :unchanged]
  expect Log.lines.count(line => line.ends_with("ran out of its 20 B")) == 2
  Workspace.open("work").destroy()
  expect survey([(:bloats, [])], 49, 1) == [:out_of_room(:test)]
}

// A builder that leaves space on the disk for the record, but not for a copy of its products.
type Hog {}

Hog is Builder {
  fn run(self, request: Request) -> Builder.run {
    write(request.products, "out", 5000)
    Fs.free_bytes = 4000
    :ended(:completed(:passed))
  }
}

test "tests are out of room if the disk itself is too full for their copy" {
  options = Options { disk: 50_000, room: 10_000, max_jobs: 1, repeats: 1 }
  progress = with Builder = Hog {} { resume_or_start(collection_of([[]]), options) }
  expect progress.trials.map(trial => trial.verdict()) == [:out_of_room(:test)]
}

test "a run that can't be recorded isn't logged, and stops the survey" {
  expect survey([(:fills_disk, [])], 100, 1) fails io.Error { reason: :full, .. }
  expect Log.lines.is_empty()
}

test "a builder that can't be run stops the survey, and no package is blamed" {
  expect survey([(:works, []), (:kills_builder, [])], 100, 4) fails Halt.builder_unusable(
    "it's gone"
  )
}

test "a survey that's canceled has no verdicts" {
  delay = Duration.from_seconds(each(1..20))
  expect tasks.cancel_when(() => survey(mixed, 200, 4), () => { _ = tasks.sleep(delay) }) fails _
}

// Faults can fill the disk each time that a package's products are copied. Then it's out of room.
fn expect_verdicts(verdicts: [Verdict], expected: [Verdict]) {
  expect verdicts.size == expected.size
  for id, verdict in verdicts {
    had_no_copy = Log.lines.has("p{id}: the disk is too full for a copy of its products")
    expect verdict == expected[id] or (had_no_copy and verdict == :out_of_room(:test))
  }
}

test "whatever fails, a survey either stops or has the right verdicts" {
  simulate(() => {
    verdicts = survey(mixed, 200, 4) catch _ { return }
    expect_verdicts(verdicts, mixed_verdicts)
  })
}

// This one is short enough for many orders of its tasks to be tried.
test "a library's products outlast its dependent's runs, in whatever order they end" {
  simulate(() => {
    verdicts = survey([(:works, []), (:breaks, [0])], 80, 4) catch _ { return }
    expect_verdicts(verdicts, [:unchanged, :regression(:build)])
  })
}

// The two tests above let a survey stop. With no faults it has to get to the end.
test "a survey ends however its tasks are ordered, even when a package never fits" {
  max_jobs = each(1, 3)
  simulate(only: [], () => {
    verdicts = survey([(:needs_room, []), (:works, [0]), (:breaks, [])], 45, max_jobs)
    expect verdicts == [:out_of_room(:build), :blocked, :regression(:build)]
  })
}

// A builder whose runs fail unless their folder has just what their own package put there.
type Signer {}

Signer is Builder {
  fn run(self, request: Request) -> Builder.run {
    folder = path_of(request.products)
    is_own = {
      was_empty = io.list_names(folder).is_empty()
      if request.job.stage is :build { io.save("{folder}/owner", request.package) }
      _ = tasks.sleep(2s)
      was_empty == (request.job.stage is :build)
        and io.read_text("{folder}/owner") == request.package
    } catch _ {
      false
    }

    :ended(:completed(if is_own { :passed } else { :failed("these aren't my products") }))
  }
}

// Spellings with the same number are one name to a disk that ignores case.
table Spelling | text: Str     | number: Int {
  lower        | "cafe"        | 1
  upper        | "CAFE"        | 1
  accent       | "caf\u{e9}"   | 2
  upper_accent | "CAF\u{c9}"   | 2
  split_accent | "cafe\u{301}" | 2
  longer       | "cafe2"       | 3
}

test "on any disk, each package has its folders to itself, or else the survey is refused" (
  spellings: Set<Spelling>,
  ignores_case: Bool,
  max_jobs: Jobs,
) {
  Fs.ignores_case = ignores_case
  var collection = Collection.empty()
  for spelling in spellings {
    collection.add(Package { name: spelling.text, dependencies: [] })
  }

  is_ambiguous = ignores_case and Set.of(spellings.map(each => each.number)).size < spellings.size

  options = Options { disk: 1000, room: 20, max_jobs, repeats: 1 }
  progress = with Builder = Signer {} { resume_or_start(collection, options) } catch _ {
    expect is_ambiguous and Log.lines.is_empty()
    return
  }

  expect progress.trials.all(trial => trial.verdict() is :unchanged)
  expect not is_ambiguous and Fs.files.keys() == [record_file]
}

// What a run may leave in place of one of its folders.
type StandIn = nothing | file | pipe | link_to_folder | link_to_file | broken_link

fn replace_folder(folder: Str, stand_in: StandIn) {
  path = path_of(folder)
  io.remove_tree(path)
  match stand_in {
    :nothing => {}
    :file => io.save(path, "x")
    :pipe => file_details.make_pipe(path, 0o644)
    :link_to_folder => file_details.make_symlink("/here/mine", path)
    :link_to_file => file_details.make_symlink("/here/mine/keep", path)
    :broken_link => file_details.make_symlink("/here/gone", path)
  }
}

// A builder whose builds of p0 with the new compiler replace one of their folders, and end so.
type Swapper { area: Area, stand_in: StandIn, outcome: Outcome }

Swapper is Builder {
  fn run(self, request: Request) -> Builder.run {
    job = request.job
    if job.lane != (Lane { package: 0, compiler: :new }) or job.stage is :test {
      return :ended(:completed(:passed))
    }

    folder = if @area is :products { request.products } else { request.scratch }
    replace_folder(folder, @stand_in) catch e { panic("{e}") }
    _ = tasks.sleep(2s)
    :ended(@outcome)
  }
}

test "whatever a build leaves in place of a folder, the survey ends and nothing else is touched" {
  Fs.files["mine/keep"] = [1]
  file_details.chmod("mine", 0o500)
  swapper = Swapper {
    area: each(Area.products, :scratch),
    stand_in: each(StandIn.all),
    outcome: each(Outcome.completed(:passed), :completed(:failed("its own")), :exhausted),
  }

  options = Options { disk: 100, room: 20, max_jobs: 2, repeats: 1 }
  progress = with Builder = swapper { resume_or_start(collection_of([[], [0]]), options) }

  is_replaced = swapper.area is :products and swapper.stand_in is not :nothing
  expected: (List<Verdict>, Text) = match swapper.outcome {
    :exhausted => ([:out_of_room(:build), :blocked], "")
    :completed(:failed(error)) => ([:regression(:build), :blocked], error)
    :completed(:passed) if is_replaced =>
      ([:regression(:build), :blocked], "products folder replaced")
    :completed(:passed) => ([:unchanged, :unchanged], "")
  }

  verdicts = progress.trials.map(trial => trial.verdict())
  expect (verdicts, progress.trials[0].builds.new.error) == expected
  expect Fs.files.keys().sorted() == ["mine/keep", record_file]
    and file_details.metadata("mine", false)?.mode == 0o500
}

// A place in the products folder.
table Spot | path: Str {
  top      | ""
  a        | "a"
  b        | "b"
  d        | "d"
  a_in_d   | "d/a"
  d_in_d   | "d/d"
  deep     | "d/d/a"
}

table Mode  | bits: Int {
  closed    | 0o000
  hidden    | 0o300
  read_only | 0o555
  everyone  | 0o777
  set_ids   | 0o6750
}

table Target | text: Str {
  beside     | "a"
  roundabout | "./d/../b"
  outside    | "/here/mine"
}

type Growth = Int where 0 <= it <= 30

// Something that a build or a test does in its products.
type Deed =
  | append(Spot, Growth)
  | make_folder(Spot)
  | make_link(Spot, Target)
  | make_hard_link(Spot, from: Spot)
  | make_pipe(Spot)
  | remove(Spot)
  | set_mode(Spot, Mode)
  | set_time(Spot, u32)

fn Deed.carry_out(self, products: Str, fill: u8) {
  top = io.Folder.open_to_edit(path_of(products))
  match self {
    :append(spot, bytes) => {
      if spot.path.cut_last('/') is (parent, some(_)) { top.make_folders(parent, durable: false) }
      file_details.append_in(top, spot.path, List.filled(bytes, fill))
    }
    :make_folder(spot) => top.make_folders(spot.path)
    :make_link(spot, target) => top.with_parent(spot.path, (parent, name) => {
      _ = FileControl.any_link_in(target.text, parent.handle, name)
    })
    :make_hard_link(spot, from) => file_details.make_hard_link_in(top, from.path, spot.path)
    :make_pipe(spot) => top.with_parent(spot.path, (parent, name) => {
      _ = FileControl.make_pipe_in(parent.handle, name, 0o644)
    })
    :remove(spot) => top.remove_tree(spot.path)
    :set_mode(spot, mode) => file_details.set_metadata(top, spot.path, mode: mode.bits)
    :set_time(spot, seconds) => {
      file_details.set_metadata(top, spot.path, modified: system.FileTime.from_seconds(seconds, 7))
    }
  }
}

// Returns a line for each thing in a folder, with all that a run may rely on. It sees past locks,
// and never waits, so that no other task runs while they're off.
fn picture_of(folder: Str) -> Text {
  Fs.ignores_modes = true
  var lines = "", files = List<Int>()
  file_trees.walk(path_of(folder), entry => {
    expect entry.event is not :failed(_)
    if entry.event is :found(kind) and file_trees.metadata_of(entry) is some(found) {
      contents: List<u8> = match kind {
        :file => {
          file = file_trees.open_entry(entry) else panic("it was just found")
          file.read_exact(0, found.size) else panic("it was just measured")
        }
        :link => file_trees.link_target_of(entry)
        else => []
      }

      // Names of the same file have the same number.
      files.push(found.inode)
      number = files.find(found.inode) else panic("it was just added")
      path = entry.relative_path.utf8_lossy()
      lines.add("{path}: {kind} {number} {found.mode} {found.modified} {codec.hex(contents)}\n")
    }

    :enter
  })

  Fs.ignores_modes = false
  lines
}

// A builder whose runs all expect to find just what the builds left. The new compiler's tests fail
// once, so that they're repeated.
type Vandal { in_build: List<Deed>, in_test: List<Deed>, stand_in: StandIn? }

// Where the picture of what a build left is kept.
fn picture_file(compiler: Compiler, id: Int) -> Text { "pictures/{compiler}-{id}" }

fn Vandal.act(self, request: Request) {
  Job { lane, stage, .. } = request.job

  // The packages form a chain.
  for id in 0..lane.package + if stage is :test { 1 } else { 0 } {
    expect picture_of("{request.products.cut_last('/').0}/p{id}")
      == Fs.files[picture_file(lane.compiler, id)].utf8_lossy()
  }

  if stage is :build { expect io.list_names(path_of(request.products)).is_empty() }
  expect io.list_names(path_of(request.scratch)).is_empty()
  write(request.scratch, "temporary", 1)

  Fs.time += 1_000_000_000
  for at, deed in if stage is :build { @in_build } else { @in_test } {
    // One that makes no sense, such as a file in a file, is passed over.
    deed.carry_out(request.products, u8.wrap(at)) catch _ {}
  }

  if stage is :build {
    picture = picture_of(request.products)
    Fs.files[picture_file(lane.compiler, lane.package)] = picture.into_bytes()
  } else if @stand_in is some(stand_in) {
    replace_folder(request.products, stand_in) catch io.Error { reason: :denied, .. } {}
  }

  Fs.time += 1_000_000_000
}

Vandal is Builder {
  fn run(self, request: Request) -> Builder.run {
    @act(request) catch e { panic("{e}") }
    job = request.job
    does_fail = job.stage is :test and job.lane.compiler is :new and job.attempt == 1
    :ended(:completed(if does_fail { :failed("bad luck") } else { :passed }))
  }
}

test "whatever tests do to their products, repeats and dependents find just what the build left" (
  in_build: List<Deed>,
  in_test: List<Deed>,
  stand_in: StandIn?,
  max_jobs: Jobs,
) {
  Fs.files["mine/keep"] = [1]
  options = Options { disk: 1 << 20, room: 40, max_jobs, repeats: 1 }
  progress = with Builder = Vandal { in_build, in_test, stand_in } {
    resume_or_start(collection_of([[], [0], [1]]), options)
  }

  expect progress.trials.all(trial => trial.verdict() is :flaky)
  expect io.list_names("mine") == ["keep"] and Fs.files["mine/keep"] == [1]
}

// In these surveys, only a failure and its one repeat may end alike.
fn expect_no_run_twice() {
  ends = Log.lines.filter(line => not line.ends_with("too full for a copy of its products"))
  expect ends.all(line => {
    ends.count(other => other == line) <= if line.ends_with("failed: no") { 2 } else { 1 }
  })
}

test "wherever a survey is killed, a resume has the same verdicts and repeats no logged run" {
  set_time_limit(120s)
  packages: List<(Recipe, List<Size>)> = [(:needs_room, []), (:breaks, [0])]
  max_jobs = each(1, 3)
  verdicts = simulate(only: [:crash], () => sim.with_crashes(() => {
    survey(packages, 120, max_jobs) catch e { panic("{e}") }
  }))

  expect verdicts == [:unchanged, :regression(:build)]
  expect_no_run_twice()
}

test "wherever a survey is killed, a skipped package isn't run, and no products are left" {
  set_time_limit(120s)
  packages: List<(Recipe, List<Size>)> = [(:works, []), (:kills_builder, [0]), (:works, [1])]
  verdicts = simulate(only: [:crash], () => sim.with_crashes(() => {
    survey(packages, 120, 2, skips: [1]) catch e { panic("{e}") }
  }))

  expect verdicts == [:unchanged, :skipped(:build), :blocked]
  expect_no_run_twice()
}

test "whatever trouble stops a survey, a resume has the right verdicts" {
  set_time_limit(120s)
  packages: List<(Recipe, List<Size>)> = [(:works, []), (:breaks, [0])]
  simulate(() => {
    _ = survey(packages, 80, 2) catch _ { return }
  })

  expect_verdicts(survey(packages, 80, 2), [:unchanged, :regression(:build)])
  expect_no_run_twice()
}

test "wherever a survey is killed, later runs find just what the builds left" {
  set_time_limit(120s)
  vandal = Vandal {
    in_build: [
      :append(:a_in_d, 3),
      :make_pipe(:b),
      :set_mode(:a_in_d, :closed),
      :set_mode(:d, :hidden),
    ],
    in_test: [:append(:a, 2), :set_mode(:b, :everyone), :set_mode(:d, :everyone), :remove(:a_in_d)],
    stand_in: none,
  }

  options = Options { disk: 1000, room: 40, max_jobs: 1, repeats: 1 }
  verdicts = simulate(only: [:crash], () => sim.with_crashes(() => {
    Fs.ignores_modes = false  // The builder may have been killed while it took a picture.
    progress = with Builder = vandal {
      resume_or_start(collection_of([[], [0]]), options)
    } catch e {
      panic("{e}")
    }

    progress.trials.map(trial => trial.verdict())
  }))

  expect verdicts == [:flaky, :flaky]
}

// Takes whole events off the record's end, as a power cut can.
fn lose_events(count: Int) {
  lines = (Fs.files.get(record_file) else return).utf8_lossy().lines().map(line => "{line}\n")
  Fs.files[record_file] = lines.first_items(max(lines.size - count, 1)).join("").into_bytes()
}

// Returns all that's in the survey's folder beside the record, as in products/old/p0.
fn places_on_disk() -> List<Text> {
  top = io.Folder.open_to_read("work/impact-survey.tmp")
  paths = top.walk(enter: path => path.count("/") < 2).map(entry => entry.name)
  paths.filter(path => path.count("/") == 2)
}

test "wherever a survey is killed, and whatever its record loses, a resume keeps only known builds" {
  set_time_limit(120s)
  vandal = Vandal {
    in_build: [:append(:a_in_d, 3), :set_mode(:d, :read_only)],
    in_test: [:append(:a, 2)],
    stand_in: none,
  }

  collection = collection_of([[], [0]])
  options = Options { disk: 1000, room: 40, max_jobs: 1, repeats: 1 }
  lost = each(0, 1, 3)
  simulate(only: [:crash], () => sim.with_crashes(() => {
    Fs.ignores_modes = false
    had_finished = Log.lines.has("p1: test with new passed")
    lose_events(lost)
    {
      workspace = Workspace.open("work")
      var (history, opened) =
        resume.begin(:resume, workspace, terms_of(collection), collection, options.disk, [])
      known = history.kept.keys().flat_map(lane => {
        ["products", "stamps"].map(area => "{area}/{lane.compiler}/p{lane.package}")
      })

      expect places_on_disk().sorted() == known.sorted()
      progress = with Builder = vandal { run(history, options, workspace, edit opened) }
      expect progress.trials.all(trial => trial.verdict() is :flaky)
    } catch e {
      // Products are removed after the last run, and are missed if the record then loses it.
      expect e is resume.Refusal(:products_lost(_)) and lost > 0 and had_finished
    }
  }))
}
