// The packages to survey: reads their list, checks it, and puts them in the order to build them.
import graph { Graph }
import json { Json }
import ./sizes { Space }

part proofs/collection

// A package's position in its Collection.
pub type Id = Size

pub data Package {
  name: Text,
  dependencies: List<Id>,
  // The room to try it with first, if the list gives one.
  room: Space? = none,
}

pub type Collection {
  pub readonly packages: List<Package>,
  // For each package, those that depend on it directly.
  pub readonly dependents: List<List<Id>>,
  names: Set<Text>,
}
  claim @dependents.size == @packages.size

  // A name stands for a folder, so two packages with one name would lose each other's products.
  claim @packages.all_distinct(package => package.name)
  claim every package in @packages { @names.has(package.name) }

  // A package comes after its dependencies, and the two lists tell of the same links.
  claim every id, package in @packages {
    every dependency in package.dependencies { dependency < id and @dependents[dependency].has(id) }
  }
  claim every id, users in @dependents {
    every user in users {
      user < @packages.size and @packages[user].dependencies.has(id)
    }
  }

data Listing is Json { packages: List<Entry> }
data Entry is Json { name: Text, dependencies: List<Text> = [], room: Space? = none }

pub type Problem =
  | bad_name(Text)
  | listed_twice(Text)
  | unknown_dependency(package: Text, dependency: Text)
  | cycle(List<Text>)

pub Problem is Shown {
  fn text(self) -> Text {
    match self {
      :bad_name(name) => "{json.quote(name)} can't be a package's name"
      :listed_twice(name) => "{name} is listed twice"
      :unknown_dependency(package, dependency) => {
        "{package} depends on {json.quote(dependency)}, which isn't listed"
      }
      :cycle(names) => "the dependencies form a cycle: {names.join(" -> ")}"
    }
  }
}

const max_file_name_bytes = 255

// A name becomes a folder's name, a builder's argument and one word of the report.
fn is_valid_name(name: Str) -> Bool {
  first = name.get(0) else return false
  name.size <= max_file_name_bytes
    and first is not '.' | '-' | '+'
    and not name.chars.any(c => c is '/' | ',' or c.is_space() or c.is_unsafe_to_print())
}

// Returns each entry's dependencies as positions in the list, without repeats.
fn resolve_names(entries: [Entry]) -> List<List<Int>> {
  var positions = Map<Text, Int>()
  for position, entry in entries {
    if not is_valid_name(entry.name) { fail Problem.bad_name(entry.name) }
    if positions.has(entry.name) { fail Problem.listed_twice(entry.name) }
    positions[entry.name] = position
  }

  entries.map(entry => Set.of(entry.dependencies).map(name => {
    positions.get(name) else fail Problem.unknown_dependency(entry.name, name)
  }))
}

// Returns the entries' positions, each after its dependencies. The order is depth first from the
// packages that nothing depends on, so that a library is built shortly before it's used, and its
// products don't take up room for long.
fn build_order(entries: [Entry], dependencies: Graph) -> List<u32> {
  _ = dependencies.reverse_toposort() catch cycle {
    names = cycle.nodes.map(node => entries[node].name)
    fail Problem.cycle(names + [names[0]])
  }

  dependents = dependencies.reversed()
  var tops = List<Int>()
  for position in 0..entries.size {
    if dependents.successors(position).is_empty() { tops.push(position) }
  }

  dependencies.postorder(tops)
}

pub fn Collection.parse(source: [u8]) -> Collection {
  entries = json.decode_strict<Listing>(source).packages
  dependencies = resolve_names(entries)
  order = build_order(entries, Graph.of_lists(dependencies))

  var ids = List<Id>.filled(entries.size, 0)
  for id, position in order { ids[position] = id }

  var collection = Collection.empty()
  for position in order {
    collection.add(Package {
      name: entries[position].name,
      dependencies: dependencies[position].map(dependency => ids[dependency]),
      room: entries[position].room,
    })
  }

  collection
}

pub fn Collection.empty() -> Collection {
  Collection { packages: [], dependents: [], names: Set() }
}

pub fn Collection.add(edit self, take package: Package) {
  require package.dependencies.all(dependency => dependency < @packages.size)
  require not @names.has(package.name)

  id = @packages.size
  for at, dependency in package.dependencies {
    invariant every done in package.dependencies[..at] { @dependents[done].has(id) }

    @dependents[dependency].push(id)
  }

  @names.add(package.name)
  @packages.push(package)
  @dependents.push([])
}

// Whether `user` depends on `library`, directly or not.
pub spec fn Collection.depends_on(self, user: Id, library: Id) -> Bool {
  decreases user
  claim if result { library < user < @packages.size }

  user < @packages.size and any direct in @packages[user].dependencies {
    direct == library or @depends_on(direct, library)
  }
}

// How many packages depend on this one, directly or not.
pub spec fn Collection.count_above(self, library: Id) -> Int {
  range_list(0, @packages.size).count(user => @depends_on(user, library))
}

// Returns the packages that depend on this one, directly or not.
pub fn Collection.all_dependents(self, origin: Id) -> Set<Id> {
  claim terminates
  claim every id: Id { result.has(id) == @depends_on(id, origin) }
  claim result.size == @count_above(origin)

  var found = Set<Id>(), pending: List<Id> = [origin]
  while pending.pop() is some(id) {
    invariant every user in found { @depends_on(user, origin) }
    invariant every user in pending { user == origin or found.has(user) }
    invariant every below in 0..@packages.size {
      if (below == origin or found.has(below)) and not pending.has(below) {
        every user in @dependents[below] { found.has(user) }
      }
    }

    decreases (@packages.size - found.size, pending.size)

    spec (found_before, pending_before) = (found, pending)
    for at, dependent in @dependents[id] {
      invariant every user in @dependents[id][..at] { found.has(user) }
      invariant every user in found_before { found.has(user) }
      invariant every user in pending_before { pending.has(user) }
      invariant every user in found { found_before.has(user) or pending.has(user) }

      if found.add(dependent) { pending.push(dependent) }
    }

    proof pigeonhole_in_range(found.keys(), user => user, 0, @packages.size)
  }

  prove every id: Id {
    if @depends_on(id, origin) { found.has(id) }
  } by {
    closed_set_has_dependent(self, found, origin, id)
  }

  proof size_is_count(found.keys(), @packages.size)
  proof count_same(
    range_list(0, @packages.size),
    id => found.keys().has(id),
    id => @depends_on(id, origin),
  )
  found
}

pub proof fn depending_is_transitive(collection: Collection, top: Id, middle: Id, bottom: Id) {
  require collection.depends_on(middle, bottom)
  claim if collection.depends_on(top, middle) { collection.depends_on(top, bottom) }
  decreases top

  if top < collection.packages.size {
    prove every direct in collection.packages[top].dependencies {
      if collection.depends_on(direct, middle) { collection.depends_on(direct, bottom) }
    } by {
      depending_is_transitive(collection, direct, middle, bottom)
    }
  }
}
