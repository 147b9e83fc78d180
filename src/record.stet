// The file in which a survey records its progress. Its first line has the survey's terms, and each
// of the others an event. It isn't synced, so it outlasts a kill but maybe not a power cut.
import io
import json { Json }
import ./checked_lines { Mark }
import ./collection { Collection, Id }
import ./history { Event, History }
import ./trial { Repeats }

// All that has to be the same when a survey is resumed.
pub data Terms {
  old_compiler: Text,
  new_compiler: Text,
  builder: Text,
  repeats: Repeats,
  timeout_micros: Int,
  // The absolute path of the survey's own folder.
  folder: Text,
  // Each package's name, with those of its dependencies in order.
  packages: Map<Text, List<Text>>,
}

pub Terms is Json { is_saved = true }

pub fn packages_of(collection: Collection) -> Map<Text, List<Text>> {
  Map.of(collection.packages, package => {
    (package.name, package.dependencies.map(id => collection.packages[id].name).sorted())
  })
}

// A package goes by its name, since its id depends on the list's order.
data Entry { package: Text, event: Event }

Entry is Json { is_saved = true }

pub data Damaged {}

pub Damaged is Shown {
  fn text(self) -> Text { "the survey's record is damaged" }
}

// What a record had when it was read.
pub type Contents { pub readonly terms: Terms, entries: List<Entry>, end: Mark }

// Returns none if there's no record.
pub fn read(path: Path) -> Contents? {
  bytes = io.read(path) catch io.Error { reason: :missing, .. } { return none }
  (texts, end) = checked_lines.parse(bytes) else fail Damaged {}

  // The first line is saved whole, so no kill can cut it.
  first = texts.first() else fail Damaged {}
  terms = json.decode_saved<Terms>(first) catch _ { fail Damaged {} }
  entries = texts[1..].map(text => json.decode_saved<Entry>(text)) catch _ { fail Damaged {} }
  Contents { terms, entries, end }
}

// How far a survey has got.
pub type Extent = nothing | only_skips | work

pub fn Contents.extent(self) -> Extent {
  claim (result is :nothing) == not @has_events()
  claim (result is :work) == @has_work()

  if @entries.is_empty() { return :nothing }
  if @entries.all(entry => entry.event is :skipped) { :only_skips } else { :work }
}

pub spec fn Contents.has_events(self) -> Bool { @entries.size > 0 }

// Whether discarding the survey would lose a run, or a decision on room, whatever else it has.
pub spec fn Contents.has_work(self) -> Bool {
  any entry in @entries { entry.event is :ran(_) | :postponed | :given_up }
}

pub fn Contents.replay(self, collection: Collection) -> History {
  claim if succeeds { result.is_of(collection, @terms.repeats) }

  var ids = Map<Text, Id>(), history = History.new(collection, @terms.repeats)
  for id, package in collection.packages { ids[package.name] = id }
  for entry in @entries {
    id = ids.get(entry.package) else fail Damaged {}
    if not history.add(id, entry.event) { fail Damaged {} }
  }

  history
}

// A record that's open for more events.
pub type Record { file: io.File, end: Mark }

pub fn Record.create(path: Path, terms: Terms) -> Record {
  var end = Mark {}
  io.save(path, end.add(json.encode(terms)), durable: false)
  Record { file: io.open_to_write(path, create: false), end }
}

// Cuts off any part of a line that a kill left.
pub fn Record.reopen(path: Path, contents: Contents) -> Record {
  file = io.open_to_write(path, create: false)
  file.resize(contents.end.size)
  Record { file, end: contents.end }
}

// After a failure, the record has to be read and opened again.
pub fn Record.add(edit self, package: Str, event: Event) {
  claim if succeeds { io.File.write_at returned _ }

  at = @end.size
  line = @end.add(json.encode(Entry { package, event }))
  @file.write_at(at, line)
}
