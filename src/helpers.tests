// Small collections for tests, and a plain reading of what "depends on" means.
import ./collection { Collection, Id, Package }
import ./record { Terms }

pub const few = 6

pub type Few = Int where 0 <= it < few

// How many jobs may run at once.
pub type Jobs = Int where 1 <= it <= 5

// Returns a collection of packages p0, p1 and so on, with these dependencies.
pub fn collection_of(dependencies: [List<Id>]) -> Collection {
  var collection = Collection.empty()
  for id, ids in dependencies { collection.add(Package { name: "p{id}", dependencies: ids }) }
  collection
}

// Returns `few` packages. In each link, the later package depends on the earlier one.
pub fn linked_collection(links: [(Few, Few)]) -> Collection {
  var dependencies = List<List<Id>>.filled(few, [])
  for (a, b) in links {
    if a != b { dependencies[max(a, b)].push_unique(min(a, b)) }
  }

  collection_of(dependencies)
}

// Whether one package depends on another, directly or not.
pub fn depends_on(collection: Collection, id: Id, other: Id) -> Bool {
  collection.packages[id].dependencies.any(d => d == other or depends_on(collection, d, other))
}

pub fn ids_below(count: Size) -> List<Id> { List<Id>.filled_by(count, id => id) }

pub fn terms_of(collection: Collection) -> Terms {
  Terms {
    old_compiler: "cc-1",
    new_compiler: "cc\n2",
    builder: "./make-it",
    repeats: 1,
    timeout_micros: 1,
    folder: "/here/work",
    packages: record.packages_of(collection),
  }
}
