import ./helpers { Few, collection_of, depends_on, few, ids_below, linked_collection }
import ./trial { Compiler, Result }

// How a package behaves when it's run: the stage that each compiler fails, if any.
table Fate      | with_old: Stage? | with_new: Stage? {
  works         | none             | none
  breaks        | none             | :build
  tests_break   | none             | :test
  mends         | :build           | none
  always_broken | :build           | :build
  flickers      | none             | none
  too_big       | none             | none
  skipped       | none             | none
}

fn survey(collection: Collection, fates: [Fate]) -> List<Finding> {
  var progress = Progress.new(collection, 1)
  for id in ids_below(fates.size) {
    fate = fates[id]
    if fate is :too_big and progress.is_ready(id) { _ = progress.interrupt(id, :out_of_room) }
    if fate is :skipped and progress.can_skip(id) { _ = progress.interrupt(id, :skipped) }
    if fate is :flickers and progress.is_ready(id) {
      _ = progress.record(id, :new, :failed("once"))
    }

    while progress.is_ready(id) {
      compiler: Compiler = if progress.trials[id].needs_run(:old) { :old } else { :new }
      stage = progress.trials[id].stage()
      does_fail = stage == if compiler is :old { fate.with_old } else { fate.with_new }
      error = "the {compiler} compiler's {stage} error"
      _ = progress.record(id, compiler, if does_fail { :failed(error) } else { :passed })
    }
  }

  findings_of(progress)
}

test "a report with every part" {
  packages: List<(Fate, List<Id>)> = [
    (:tests_break, []),
    (:breaks, [0]),
    (:breaks, []),
    (:breaks, [2]),
    (:works, [2]),
    (:always_broken, []),
    (:works, [1, 3, 4, 5]),
    (:mends, []),
    (:too_big, []),
    (:works, [7, 8]),
    (:flickers, []),
    (:works, [0, 10]),
    (:skipped, [11]),
    (:skipped, [12]),
  ]
  findings = survey(collection_of(packages.map(each => each.1)), packages.map(each => each.0))
  expected = """
    14 packages: 3 regressions, 1 fix, 1 old failure, 5 blocked, 1 out of room, 1 skipped, 1 flaky, 1 unchanged

    Regressions
      1. p2 (build, blocks 3)
      2. p1 (build, blocks 1)
      3. p0 (test, blocks 0)

    Regressions by error
      the new compiler's build error
        p1 (build, blocks 1)
        p2 (build, blocks 3)
      the new compiler's test error
        p0 (test, blocks 0)

    Fixes
      the old compiler's build error
        p7 (build, blocks 1)

    Old failures
      the old compiler's build error
        p5 (build, blocks 1)

    Blocked
      p13: by p12 (skipped)
      p3: by p2 (regression)
      p4: by p2 (regression)
      p6: by p1 (regression), p2 (regression), p5 (old failure)
      p9: by p7 (fix), p8 (out of room)

    Out of room
      p8 (build, blocks 1)

    Skipped
      p12 (build, blocks 1)

    Flaky
      p10

    Unchanged
      p11
    """
  expect render(findings) == expected + "\n"
}

test "a report so far lists last the packages that have no verdict, and they block nobody yet" {
  var progress = Progress.new(collection_of([[], [0], [], [0, 2]]), 1)
  _ = progress.record(0, :old, :passed)
  _ = progress.record(0, :new, :failed("a repeat is to come"))
  for compiler in Compiler.all { _ = progress.record(2, compiler, :failed("no")) }
  expected = """
    4 packages: 1 old failure, 1 blocked, 2 unfinished

    Old failures
      no
        p2 (build, blocks 1)

    Blocked
      p3: by p2 (old failure)

    Unfinished
      p0
      p1
    """
  expect render(findings_of(progress)) == expected + "\n"
}

type Move = ran(Compiler, Result) | give_up | skip

test "whatever runs and skips follow, only an unfinished package gets another verdict" (
  links: List<(Few, Few)>,
  steps: List<(Few, Move)>,
) {
  var progress = Progress.new(linked_collection(links), 1)
  for (id, move) in steps {
    before = findings_of(progress)
    match move {
      :ran(compiler, run) if progress.is_ready(id) and progress.trials[id].needs_run(compiler) =>
        _ = progress.record(id, compiler, run)
      :give_up if progress.is_ready(id) => _ = progress.interrupt(id, :out_of_room)
      :skip if progress.can_skip(id) => _ = progress.interrupt(id, :skipped)
      else => continue
    }

    for at, now in findings_of(progress) {
      was = before[at]
      expect was.verdict is :unfinished
        or (now.verdict, now.error, now.blocks) == (was.verdict, was.error, was.blocks)
    }
  }
}

expect render([]) == "0 packages\n"

test "regressions that block as many are ranked by name" {
  findings = ["b", "c", "a"].map(name => Finding { name, verdict: :regression(:test), error: "" })
  expect ranked_regressions(findings).map(finding => finding.name) == ["a", "b", "c"]
}

test "a package that doesn't build blocks each package above it once" (
  links: List<(Few, Few)>,
  fates: [Fate; 6],
) {
  collection = linked_collection(links)
  findings = survey(collection, fates)
  ids = ids_below(few)
  unbuildable =
    ids.filter(id => fates[id] is :breaks | :mends | :always_broken | :too_big | :skipped)
  at_fault = unbuildable.filter(id => not unbuildable.any(d => depends_on(collection, id, d)))
  for id in ids {
    above = ids.count(user => depends_on(collection, user, id))
    expect findings[id].blocks == if at_fault.has(id) { above } else { 0 }
    expect findings[id].blocked_by == at_fault.filter(cause => depends_on(collection, id, cause))
    expect (findings[id].verdict is :blocked) == not findings[id].blocked_by.is_empty()
    expect render(findings).contains(" p{id}")
  }
}

// Returns each line of a report that names a package, after the title of its part, and after its
// error if it's in a group. Ranks are left out.
fn listed_in(report: Str) -> List<Text> {
  var listed = List<Text>(), title = "", error = ""
  for line in report.lines()[1..] {
    if not line.starts_with(" ") {
      title = line
    } else if line.starts_with("    ") {
      listed.push("{title} / {error} / {line.trim()}")
    } else if title is "Regressions by error" | "Fixes" | "Old failures" {
      error = line.trim()
    } else {
      listed.push("{title} / {line.cut_text(". ").1 else line.trim()}")
    }
  }

  listed
}

test "the text lists each package in its own part, and nowhere else" (
  drawn: [(Verdict, Few, Few); 6],
) {
  var findings = List<Finding>(), expected = List<Text>()
  for id, (verdict, kind, blocks) in drawn {
    // The names are out of order, as a collection's are.
    name = "p{id * 5 % few}"
    error = "error {kind}"
    findings.push(Finding { name, verdict, error, blocks })
    note = if blocks == 0 { "" } else { ", blocks {blocks}" }
    expected += match verdict {
      :regression(stage) => [
        "Regressions / {name} ({stage}, blocks {blocks})",
        "Regressions by error / {error} / {name} ({stage}, blocks {blocks})",
      ]
      :fix(stage) => ["Fixes / {error} / {name} ({stage}{note})"]
      :old_failure(stage) => ["Old failures / {error} / {name} ({stage}{note})"]
      :blocked => ["Blocked / {name}: by"]
      :out_of_room(stage) => ["Out of room / {name} ({stage}{note})"]
      :skipped(stage) => ["Skipped / {name} ({stage}{note})"]
      :flaky => ["Flaky / {name}"]
      :unchanged => ["Unchanged / {name}"]
      :unfinished => ["Unfinished / {name}"]
    }
  }

  listed = listed_in(render(findings))
  expect listed.sorted() == expected.sorted()

  ranked = findings
    .filter(each => each.verdict is :regression(_))
    .sorted_by(each => (-each.blocks, each.name[..]))
  for at, finding in ranked {
    expect listed[at].starts_with("Regressions / {finding.name} ")
  }
}
