// The nights that an owner sets, which come every 24 hours.

import ./species { Age }

pub const day = 86_400

// From 1 to 12 hours, in seconds.
pub type NightLength = Int where 3600 <= it <= 12 * 3600

// A bedtime as a life keeps it. It goes by the pet's age, so resetting the clock doesn't move it.
pub data Nights { first_nightfall: Age, length: NightLength } where first_nightfall < day
