// The shared disk allowance, and how much of it each lane holds.
import ./collection { Id }
import ./trial { Compiler }

// One package with one compiler. It has at most one run going at a time.
pub data Lane { package: Id, compiler: Compiler }

// While a lane is running it holds the room that it was given and any saved copy of its products,
// and otherwise its products' size.
pub type Allowance { pub readonly total: Size, pub readonly free: Size, held: Map<Lane, Size> }
  // No byte is promised twice.
  claim @held.values().sum() + @free == @total

pub fn Allowance.new(total: Size, take held: Map<Lane, Size>) -> Allowance {
  require held.values().sum() <= total
  claim result.total == total
  claim every lane: Lane { result.held_by(lane) == (held.get(lane) else 0) }

  Allowance { total, free: total - held.values().sum(), held }
}

pub fn Allowance.held_by(self, lane: Lane) -> Size { @held.get(lane) else 0 }

// The most that the lane could hold now.
pub fn Allowance.available_to(self, lane: Lane) -> Int { @free + @held_by(lane) }

pub fn Allowance.hold(edit self, lane: Lane, bytes: Size) {
  require bytes <= @available_to(lane)
  claim @total == old @total and @held_by(lane) == bytes
  claim every other: Lane {
    if other != lane { @held_by(other) == (old self).held_by(other) }
  }

  @free = @available_to(lane) - bytes
  @held[lane] = bytes
}

test "a lane can grow into what's free, and gives back what it doesn't keep" {
  var allowance = Allowance.new(100, Map())
  first = Lane { package: 0, compiler: :old }
  second = Lane { package: 0, compiler: :new }
  allowance.hold(first, 60)
  expect allowance.available_to(first) == 100 and allowance.available_to(second) == 40
  allowance.hold(first, 10)
  allowance.hold(second, 90)
  expect allowance.free == 0
}
