import system { FakeDisk }
import ./helpers { collection_of, terms_of }
import ./history { Event, RecordedRun }

with Fs, Disk, FileInfo, FileControl = FakeDisk.new()

const passed: Event =
  :ran(RecordedRun { compiler: :old, room: 9, outcome: :completed(:passed), product_bytes: 0 })

fn those_that_find_one(purposes: [Purpose], workspace: Workspace) -> List<Purpose> {
  purposes.filter(purpose => find_survey(workspace, purpose) is not none)
}

test "a survey counts once it has work, and skips alone only count for carrying that one on" {
  workspace = Workspace.open("work")
  terms = terms_of(collection_of([[], []]))
  other_terms = Terms { ..terms, new_compiler: "another" }
  all: List<Purpose> = [:to_start, :to_resume(other_terms), :to_resume(terms), :to_clean_up]
  expect those_that_find_one(all, workspace) == []

  var opened = Record.create(workspace.record_file(), terms)
  expect those_that_find_one(all, workspace) == []

  opened.add("p0", :skipped)
  expect those_that_find_one(all, workspace) == [:to_resume(terms), :to_clean_up]

  opened.add("p1", each(passed, :postponed, :given_up))
  expect those_that_find_one(all, workspace) == all
}
