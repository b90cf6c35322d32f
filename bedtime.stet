// The nights that an owner sets, which come every 24 hours.

import ./pet { Time }
import ./species { Age }

pub const day = 86_400

// From 1 to 12 hours, in seconds.
pub type NightLength = Int where 3600 <= it <= 12 * 3600

// A bedtime by the app's clock. Its fields are narrow so that it doesn't enlarge a diary's entries.
pub data Bedtime {
  nightfall: u32,  // The first time from 0 on at which a night falls.
  length: u16,
} where nightfall < day, 3600 <= length <= 12 * 3600

// `nightfall` is the time at which any one of its nights falls, past or future.
pub fn Bedtime.new(nightfall: Int, length: NightLength) -> Bedtime {
  claim (nightfall - result.nightfall) % day == 0 and result.length == length

  Bedtime { nightfall: u32(nightfall.floor_mod(day)), length: u16(length) }
}

// Returns the nights of a pet that has some age when the clock reads `now`.
internal fn Bedtime.nights_for(self, age: Age, now: Time) -> Nights {
  Nights { first_nightfall: (age + @nightfall - now).floor_mod(day), length: @length }
}

// A bedtime as a life keeps it. It goes by the pet's age, so resetting the clock doesn't move it.
pub data Nights { first_nightfall: Age, length: NightLength } where first_nightfall < day

// A night includes its nightfall, and ends just before its morning.
pub fn Nights.covers(self, age: Age) -> Bool { @seconds_since_nightfall(age) < @length }

// Returns the seconds until the next nightfall or morning, whichever comes first.
pub fn Nights.seconds_to_change(self, age: Age) -> Age {
  claim 1 <= result < day

  (if @covers(age) { @length } else { day }) - @seconds_since_nightfall(age)
}

fn Nights.seconds_since_nightfall(self, age: Age) -> Int { (age + day - @first_nightfall) % day }
