// Writes the diary's numbers from tables. Each is split into its hundreds and the rest.

import ./phrase { Phrase }
import ./species { Age }

// Appends an age, as in "3d 04h05".
pub inline fn add_age(edit text: List<Ascii>, age: Age) { add_age_in(edit text, age, plain) }

// The same, with the days padded to four places.
pub inline fn add_aligned_age(edit text: List<Ascii>, age: Age) {
  add_age_in(edit text, age, aligned)
}

// Appends a count, as in "twice" or "1,023 times".
pub inline fn add_times(edit text: List<Ascii>, count: Int) {
  require count >= 0

  if count < 1000 {
    plain.hundreds[count / 100].add_to(edit text)
  } else {
    large_hundreds(count / 100).add_to(edit text)
  }

  times[rest_index(count)].add_to(edit text)
}

inline fn add_age_in(edit text: List<Ascii>, age: Age, style: Numerals) {
  minutes = u32(age) / 60
  hours = minutes / 60
  days = hours / 24
  style.hundreds[days / 100].add_to(edit text)
  style.rest[rest_index(days)].add_to(edit text)
  hours_of_day[hours - days * 24].add_to(edit text)
  text.extend(style.rest[100 + minutes - hours * 60].padded)
}

// The last two digits keep a leading zero if there are hundreds before them.
inline fn rest_index(number: Int) -> Int { number % 100 + 100 * Int(number >= 100) }

// The greatest Age is 49,710 days.
data Numerals { hundreds: [Phrase<4>; 498], rest: [Phrase<2>; 200] }

const plain: Numerals = numerals(0)
const aligned: Numerals = numerals(2)

fn numerals(width: Int) -> Numerals {
  var hundreds = [Phrase<4>("".pad_start(width)); 498], rest = [Phrase<2>(""); 200]
  for n in 1..hundreds.size { hundreds[n] = Phrase<4>("{n}".pad_start(width)) }
  for n in 0..100 {
    rest[n] = Phrase<2>("{n}".pad_start(width))
    rest[100 + n] = Phrase<2>(n.zero_pad(2))
  }

  Numerals { hundreds, rest }
}

const hours_of_day: List<Phrase<8>> = List.filled_by(24, hour => Phrase<8>("d {hour.zero_pad(2)}h"))

const times: List<Phrase<8>> = List.filled_by(200, index => Phrase<8>(match index {
  1 => "once"
  2 => "twice"
  0..=99 => "{index} times"
  else => "{(index - 100).zero_pad(2)} times"
}))

// Returns all but the last two digits of a number, with its commas, given how many hundreds it has.
fn large_hundreds(hundreds: Int) -> Phrase<24> {
  require hundreds >= 0

  var padded = [Ascii(0); 24], size: u8 = 0, rest = hundreds
  for place in 2..24 + 2 {
    invariant size == place - 2

    if rest == 0 { break }
    if place % 4 == 3 {
      padded[size] = ','
    } else {
      padded[size] = Ascii('0' + rest % 10)
      rest /= 10
    }

    size += 1
  }

  padded[..size].reverse()
  Phrase { padded, size }
}
