// The rooms that lanes have run out of, which decide the rooms that they get next.
import ./allowance { Lane }
import ./schedule { Outcome }

pub type Shortfalls {
  // For each lane that has run out of room, the most that it ran out with.
  pub readonly outgrown: Map<Lane, Size>,
  // For each lane whose latest run ran out of room, the room that it had.
  pub readonly too_little: Map<Lane, Size>,
}
  claim every lane, room in @too_little { @outgrown.get(lane) is some(most) and 0 < room <= most }

pub fn Shortfalls.new() -> Shortfalls { Shortfalls { outgrown: Map(), too_little: Map() } }

// Takes in how a run with this much room ended.
pub fn Shortfalls.add_run(edit self, lane: Lane, room: Size, outcome: Outcome) {
  proved require room > 0

  match outcome {
    :completed(_) => _ = @too_little.swap_remove(lane)
    :exhausted => {
      @too_little[lane] = room
      edit most = @outgrown.get_or_insert(lane, 0)
      most = max(most, room)
    }
  }
}

test "a lane's latest shortfall lasts until a run completes, and its largest for good" {
  var shortfalls = Shortfalls.new()
  lane = Lane { package: 0, compiler: :old }
  for room in [40, 30] { shortfalls.add_run(lane, room, :exhausted) }
  expect shortfalls.too_little[lane] == 30 and shortfalls.outgrown[lane] == 40
  shortfalls.add_run(lane, 80, :completed(:passed))
  expect shortfalls.too_little.is_empty() and shortfalls.outgrown[lane] == 40
}
