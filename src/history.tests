import ./helpers { collection_of }

fn passed(compiler: Compiler, product_bytes: Size) -> Event {
  :ran(RecordedRun { compiler, room: 100, outcome: :completed(:passed), product_bytes })
}

test "products are kept from their build until nothing needs them" {
  var history = History.new(collection_of([[], [0]]), 1)
  for _ in 0..2 {
    expect history.add(0, passed(:old, 3)) and history.add(0, passed(:new, 4))
  }

  expect history.add(1, passed(:old, 10)) and history.kept_bytes() == 17
  expect history.add(1, each(Event.given_up, :skipped)) and history.kept.is_empty()
}

test "an event that couldn't have come next is refused" {
  var history = History.new(collection_of([[], [0]]), 1)
  expect history.add(0, passed(:old, 3))
  expect not history.add(0, passed(:old, 3))
  expect not history.add(1, each(passed(:old, 3), :postponed, :given_up, :skipped))
}
