import system { FakeDisk }
import ./helpers { collection_of, terms_of }
import ./history { RecordedRun }

with Fs, Disk, FileInfo, FileControl = FakeDisk.new()

const path: Path = "record"

fn create() -> Record { Record.create(path, terms_of(collection_of([[], [0]]))) }

fn read_back() -> Contents { read(path) else panic("it was created") }

const failure: Event = :ran(RecordedRun {
  compiler: :new,
  room: 9,
  outcome: :completed(:failed("no")),
  product_bytes: 0,
})

test "a missing record reads as none, and a new one has no events" {
  expect read(path) is none
  _ = create()
  expect read_back().extent() == :nothing
}

test "terms and events read back as they were written" (
  terms: Terms,
  first: Entry,
  more: List<Entry>,
) {
  var record = Record.create(path, terms)
  for entry in [first] + more { record.add(entry.package, entry.event) }
  expect read_back().terms == terms and read_back().entries == [first] + more
}

test "what a kill left of an event is dropped, though the next is shorter" {
  var record = create()
  for _ in 0..2 { record.add("p0", failure) }
  lost = each(1..100)
  Fs.files["record"].truncate(Fs.files["record"].size - lost)

  record = Record.reopen(path, read_back())
  record.add("p0", :given_up)
  expect read_back().entries.map(entry => entry.event) == [failure, :given_up]
}

test "a record that lacks some of its first line is damaged" {
  _ = create()
  size = Fs.files["record"].size
  kept = each(0..size)
  Fs.files["record"].truncate(kept)
  expect read(path) fails Damaged {}
}

test "events are replayed by name, whatever the list's order" {
  var record =
    Record.create(path, terms_of(Collection.parse(`{"packages": [{"name": "a"}, {"name": "b"}]}`)))
  record.add("a", failure)
  reversed = Collection.parse(`{"packages": [{"name": "b"}, {"name": "a"}]}`)
  expect packages_of(reversed) == read_back().terms.packages
  expect read_back().replay(reversed).progress.trials.map(trial => trial.builds.new.failures)
    == [0, 1]
}

test "an event that couldn't have happened is damage" {
  var record = create()
  record.add(each("p1", "unlisted"), failure)
  expect read_back().replay(collection_of([[], [0]])) fails Damaged {}
}
