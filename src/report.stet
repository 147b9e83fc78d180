// The findings of a survey so far, and the report that people read.
import ./collection { Collection, Id }
import ./progress { Progress, all_above_are_blocked, block_has_a_cause }
import ./trial { Stage, Trial, Verdict }

pub data Finding {
  name: Text,
  verdict: Verdict,
  // The error that goes with the verdict, or "" if there's none.
  error: Text,
  // How many packages depend on this one, directly or not, if it's the one that didn't build.
  blocks: Size = 0,
  // For a blocked package, each package below it that didn't build and wasn't blocked itself.
  blocked_by: List<Id> = [],
}

fn error_of(trial: Trial, verdict: Verdict) -> Text {
  match verdict {
    :regression(stage) => trial.at(stage).new.error
    :fix(stage) | :old_failure(stage) => trial.at(stage).old.error
    :blocked | :out_of_room(_) | :skipped(_) | :flaky | :unchanged | :unfinished => ""
  }
}

// Returns a finding for each package, in the collection's order.
pub fn findings_of(progress: Progress) -> List<Finding> {
  claim terminates
  claim result.size == progress.trials.size

  // A finding has its own package's name and verdict.
  claim every id, finding in result {
    finding.name == progress.collection.packages[id].name
      and finding.verdict == progress.trials[id].verdict()
  }

  // Its error is from the compiler and the stage that the verdict is about.
  claim every id, finding in result {
    match finding.verdict {
      :regression(stage) => finding.error == progress.trials[id].at(stage).new.error
      :fix(stage) | :old_failure(stage) => finding.error == progress.trials[id].at(stage).old.error
      :blocked | :out_of_room(_) | :skipped(_) | :flaky | :unchanged | :unfinished =>
        finding.error == ""
    }
  }

  // A package that's at fault blocks each one above it, once, and no other package blocks any.
  claim every id, finding in result {
    finding.blocks == if progress.is_at_fault(id) { progress.collection.count_above(id) } else { 0 }
  }

  claim every id, finding in result {
    every cause: Id {
      finding.blocked_by.has(cause)
        == (progress.is_at_fault(cause) and progress.collection.depends_on(id, cause))
    }
  }

  // Nobody is blamed for a dependency that wouldn't build, or is called blocked without a cause.
  claim every id, finding in result {
    every library, trial in progress.trials {
      if progress.collection.depends_on(id, library)
          and trial.is_finished()
          and not trial.is_built() {
        finding.verdict is :blocked
      }
    }
  }

  // A package has no verdict while one below it may yet build.
  claim every id, finding in result {
    every library, trial in progress.trials {
      if progress.collection.depends_on(id, library) and not trial.is_built() {
        finding.verdict is :blocked | :unfinished
      }
    }
  }

  claim every id, finding in result {
    (finding.verdict is :blocked) == any cause: Id {
      progress.is_at_fault(cause) and progress.collection.depends_on(id, cause)
    }
  }

  var findings = List<Finding>()
  for id, trial in progress.trials {
    verdict = trial.verdict()
    name = progress.collection.packages[id].name
    findings.push(Finding { name, verdict, error: error_of(trial, verdict) })
  }

  spec plain = findings
  prove every finding in plain { finding.blocks == 0 and finding.blocked_by.is_empty() }
  for cause, trial in progress.trials {
    invariant findings.size == plain.size
    invariant every id, finding in findings {
      (finding.name, finding.verdict, finding.error)
        == (plain[id].name, plain[id].verdict, plain[id].error)
    }

    invariant every id, finding in findings {
      finding.blocks
        == if id < cause and progress.is_at_fault(id) {
          progress.collection.count_above(id)
        } else {
          0
        }
    }

    invariant every id, finding in findings {
      every below: Id {
        finding.blocked_by.has(below)
          == (below < cause
            and progress.is_at_fault(below)
            and progress.collection.depends_on(id, below))
      }
    }

    // This step keeps the proof's search short.
    prove progress.is_at_fault(cause)
      == not (trial.is_built() or findings[cause].verdict is :blocked | :unfinished)
    if trial.is_built() or findings[cause].verdict is :blocked | :unfinished { continue }
    blocked = progress.collection.all_dependents(cause)
    findings[cause].blocks = blocked.size
    spec before = findings
    for id in blocked {
      invariant findings.size == before.size
      invariant every at, finding in findings {
        finding == Finding { ..before[at], blocked_by: finding.blocked_by }
          and finding.blocked_by
            == if blocked.has(at) and not _rest.has(at) {
              before[at].blocked_by + [cause]
            } else {
              before[at].blocked_by
            }
      }

      findings[id].blocked_by.push(cause)
    }
  }

  // Progress only claims things of direct dependencies. Following those down finds a block's cause.
  prove every id, trial in progress.trials {
    if trial.interruption == :blocked {
      any cause: Id {
        progress.is_at_fault(cause) and progress.collection.depends_on(id, cause)
      }
    }
  } by {
    block_has_a_cause(progress, id)
  }

  // Following them up reaches every package above a broken one.
  prove every cause, trial in progress.trials {
    if trial.is_finished() and not trial.is_built() {
      every id: Id {
        if progress.collection.depends_on(id, cause) {
          progress.trials[id].interruption == :blocked
        }
      }
    }
  } by {
    prove every id: Id {
      if progress.collection.depends_on(id, cause) { progress.trials[id].interruption == :blocked }
    } by {
      all_above_are_blocked(progress, cause, id)
    }
  }

  findings
}

// Returns the regressions, with those that block the most first, and ties in the order of names.
pub fn ranked_regressions(findings: [Finding]) -> List<Finding> {
  claim is_permutation(result, findings.filter(finding => finding.verdict is :regression(_)))
  claim every i in 1..result.size { result[i - 1].blocks >= result[i].blocks }
  claim every i in 1..result.size {
    if result[i - 1].blocks == result[i].blocks { result[i - 1].name <= result[i].name }
  }

  findings
    .filter(finding => finding.verdict is :regression(_))
    .sorted_by(finding => finding.name)
    .sorted_by(finding => -finding.blocks)
}

table Part     | title: Str     | noun: Str     | plural: Str {
  regressions  | "Regressions"  | "regression"  | "regressions"
  fixes        | "Fixes"        | "fix"         | "fixes"
  old_failures | "Old failures" | "old failure" | "old failures"
  blocked      | "Blocked"      | "blocked"     | "blocked"
  out_of_room  | "Out of room"  | "out of room" | "out of room"
  skipped      | "Skipped"      | "skipped"     | "skipped"
  flaky        | "Flaky"        | "flaky"       | "flaky"
  unchanged    | "Unchanged"    | "unchanged"   | "unchanged"
  unfinished   | "Unfinished"   | "unfinished"  | "unfinished"
}

fn part_of(verdict: Verdict) -> Part {
  match verdict {
    :regression(_) => :regressions
    :fix(_) => :fixes
    :old_failure(_) => :old_failures
    :blocked => :blocked
    :out_of_room(_) => :out_of_room
    :skipped(_) => :skipped
    :flaky => :flaky
    :unchanged => :unchanged
    :unfinished => :unfinished
  }
}

data Section { part: Part, members: List<Finding> }

// Returns the parts that aren't empty, each with its findings in the order of their names.
fn sections_of(findings: [Finding]) -> List<Section> {
  // Each package is in exactly one part, which is the one for its verdict.
  claim is_permutation(result.flat_map(section => section.members), findings)
  claim result.all_distinct(section => section.part)
  claim every section in result {
    every member in section.members { belongs_in(section.part, member.verdict) }
  }

  var sections = List<Section>()
  for at, part in Part.all {
    invariant every section in sections { Int(section.part) < at }

    invariant every finding: Finding {
      sections.flat_map(section => section.members).count_of(finding)
        == if Int(part_of(finding.verdict)) < at { findings.count_of(finding) } else { 0 }
    }

    members = findings.filter(each => part_of(each.verdict) == part).sorted_by(each => each.name)

    if not members.is_empty() { sections.push(Section { part, members }) }
  }

  sections
}

spec fn belongs_in(part: Part, verdict: Verdict) -> Bool {
  match part {
    :regressions => verdict is :regression(_)
    :fixes => verdict is :fix(_)
    :old_failures => verdict is :old_failure(_)
    :blocked => verdict is :blocked
    :out_of_room => verdict is :out_of_room(_)
    :skipped => verdict is :skipped(_)
    :flaky => verdict is :flaky
    :unchanged => verdict is :unchanged
    :unfinished => verdict is :unfinished
  }
}

pub fn render(findings: [Finding]) -> Text {
  var counts = List<Text>(), body = ""
  for section in sections_of(findings) {
    Section { part, members } = section
    counts.push(members.size.with_noun(part.noun, part.plural))
    body.add("\n{part.title}\n")
    body.add(match part {
      :regressions => ranking(members) + "\nRegressions by error\n" + error_groups(members)
      :fixes | :old_failures => error_groups(members)
      :blocked => members.map(each => "  {each.name}: by {causes(each, findings)}\n").join("")
      :out_of_room | :skipped | :flaky | :unchanged | :unfinished =>
        members.map(each => "  {entry(each)}\n").join("")
    })
  }

  total = findings.size.with_noun("package", "packages")
  if counts.is_empty() { "{total}\n" } else { "{total}: {counts.join(", ")}\n{body}" }
}

fn ranking(findings: [Finding]) -> Text {
  var lines = ""
  for at, finding in ranked_regressions(findings) { lines.add("  {at + 1}. {entry(finding)}\n") }
  lines
}

// Returns each error with the findings that have it. The commonest errors come first.
fn groups_of(findings: [Finding]) -> List<MapEntry<Text, List<Finding>>> {
  // Each finding is in exactly one group, with all those that have the same error and no others.
  claim result.all_distinct(group => group.key)
  claim every finding in findings {
    any group in result { group.key == finding.error }
  }

  claim every group in result {
    group.value == findings.filter(finding => finding.error == group.key)
  }

  claim every i in 1..result.size { result[i - 1].value.size >= result[i].value.size }

  findings
    .group_by(finding => finding.error)
    .entry_list()
    .sorted_by(group => (-group.value.size, group.key[..]))
}

fn error_groups(findings: [Finding]) -> Text {
  var lines = ""
  for group in groups_of(findings) {
    lines.add("  {group.key}\n")
    for member in group.value { lines.add("    {entry(member)}\n") }
  }

  lines
}

fn entry(finding: Finding) -> Text {
  match finding.verdict {
    :regression(stage) => "{finding.name} ({stage}, blocks {finding.blocks})"
    :fix(stage) | :old_failure(stage) | :out_of_room(stage) | :skipped(stage) => {
      "{finding.name} ({stage}{if finding.blocks > 0 { ", blocks {finding.blocks}" } else { "" }})"
    }
    :blocked | :flaky | :unchanged | :unfinished => finding.name
  }
}

fn causes(finding: Finding, findings: [Finding]) -> Text {
  finding.blocked_by
    .map(id => "{findings[id].name} ({part_of(findings[id].verdict).noun})")
    .sorted()
    .join(", ")
}
