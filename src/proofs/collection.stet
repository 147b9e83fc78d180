part of collection

// A set that has the dependents of `origin`, and of each of its own members, has all that's above
// `origin`.
proof fn closed_set_has_dependent(collection: Collection, found: Set<Id>, origin: Id, id: Id) {
  require every below in 0..collection.packages.size {
    if below == origin or found.has(below) {
      every user in collection.dependents[below] { found.has(user) }
    }
  }

  claim if collection.depends_on(id, origin) { found.has(id) }
  decreases id

  if id < collection.packages.size {
    prove every direct in collection.packages[id].dependencies {
      if collection.depends_on(direct, origin) { found.has(direct) }
    } by {
      closed_set_has_dependent(collection, found, origin, direct)
    }
  }
}

proof fn size_is_count(ids: [Id], limit: Size) {
  require ids.all_distinct(id => id), every id in ids { id < limit }
  claim ids.size == range_list(0, limit).count(id => ids.has(id))

  if ids.last() is some(last) {
    rest = ids[..ids.size - 1]
    size_is_count(rest, limit)
    count_differs_at(range_list(0, limit), last, id => ids.has(id), id => rest.has(id))
  }
}
