// Arithmetic for a meter that moves at a steady rate.

import ./species { Age, Level }

// Points per second. Several causes can add to one meter, so this is wider than a table's Rate.
pub type Speed = Int where 0 <= it < 1 << 16

// Returns the level after some seconds of rising. A meter stops at its limit. One that's already
// past it, as after a change to the table, stays where it is.
pub fn risen(level: Level, speed: Speed, seconds: Age, limit: Level) -> Level {
  max(level, min(level + speed * seconds, limit))
}

// Returns the level after some seconds of falling. A meter stops at 0.
pub fn fallen(level: Level, speed: Speed, seconds: Age) -> Level { max(level - speed * seconds, 0) }

// Returns the first second at whose end a meter has covered `distance`, or `most` if that's sooner.
// Most meters don't get there in time, and those cost no division.
pub fn seconds_to_cover(distance: Int, speed: Speed, most: Age) -> Age {
  require most >= 1

  claim 1 <= result <= most
  claim result == 1 or speed * (result - 1) < distance
  claim result == most or speed * result >= distance

  if distance <= 0 { return 1 }
  if speed * most < distance { most } else { distance.ceil_div(speed) }
}

// More seconds than any life has.
pub const too_long = 1 << 32

// Returns the first second at whose end a meter has covered `distance`, or `too_long` if none is.
pub inline fn seconds_to_go(distance: Int, speed: Speed) -> Int {
  require distance < 1 << 24

  claim 1 <= result <= too_long
  claim result == 1 or speed * (result - 1) < distance
  claim if speed == 0 and distance > 0 { result == too_long } else { speed * result >= distance }

  if speed == 0 { return pick(distance > 0, too_long, 1) }
  Int(u32(max(distance, 1) - 1) / u32(speed)) + 1
}

// Both numbers are worked out first, so this needs no branch. A pet's condition is hard to predict.
pub inline fn pick(condition: Bool, if_true: Int, if_false: Int) -> Int {
  if condition { if_true } else { if_false }
}
