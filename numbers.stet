// Writes the diary's numbers from tables.

import ./phrase { Phrase }
import ./species { Age }

const minutes_in_a_day = 24 * 60
const most_days = 49_710  // This is the greatest Age.

// The diary's first column has room for ages of up to "9999d 23h59".
pub const column_width = 12
pub const first_wide_age = 10_000 * 86_400

// Appends an age, as in "3d 04h05".
pub inline fn add_age(edit text: List<Ascii>, age: Age) {
  days = age / 86_400
  hundreds[days / 100].add_to(edit text)
  last_digits[rest_index(days)].add_to(edit text)
  Phrase { padded: times_of_day[age / 60 % minutes_in_a_day], size: 7 }.add_to(edit text)
}

// Writes an age, aligned to the right, and a space.
pub inline fn fill_column(edit column: [Ascii], age: Age) {
  require column.size == column_width, age < first_wide_age

  column[..4].copy_from(aligned_days[age / 86_400])
  column[4..].copy_from(times_of_day[age / 60 % minutes_in_a_day])
}

// Appends a count, as in "twice" or "1,023 times".
pub inline fn add_times(edit text: List<Ascii>, count: Int) {
  require count >= 0

  if count < 1000 {
    hundreds[count / 100].add_to(edit text)
  } else {
    large_hundreds(count / 100).add_to(edit text)
  }

  times[rest_index(count)].add_to(edit text)
}

// A number is split into its hundreds and its last two digits, which keep a leading zero if there
// are hundreds before them.
inline fn rest_index(number: Int) -> Int { number % 100 + 100 * Int(number >= 100) }

const hundreds: List<Phrase<4>> = List.filled_by(most_days / 100 + 1, count => {
  Phrase<4>(if count == 0 { "" } else { "{count}" })
})

const last_digits: List<Phrase<2>> = List.filled_by(200, index => {
  Phrase<2>(if index < 100 { "{index}" } else { (index - 100).zero_pad(2) })
})

const aligned_days: List<[Ascii; 4]> =
  List.filled_by(10_000, days => { Phrase<4>("{days}".pad_start(4)).padded })

const times_of_day: List<[Ascii; 8]> = List.filled_by(minutes_in_a_day, minutes => {
  Phrase<8>("d {(minutes / 60).zero_pad(2)}h{(minutes % 60).zero_pad(2)} ").padded
})

const times: List<Phrase<8>> = List.filled_by(200, index => Phrase<8>(match index {
  1 => "once"
  2 => "twice"
  0..=99 => "{index} times"
  else => "{(index - 100).zero_pad(2)} times"
}))

// Returns all but the last two digits of a number, with its commas, given how many hundreds it has.
fn large_hundreds(count: Int) -> Phrase<24> {
  require count >= 0

  var padded = [Ascii(0); 24], size: u8 = 0, rest = count
  for place in 2..24 + 2 {
    if rest == 0 { break }
    if place % 4 == 3 {
      padded[size] = ','
    } else {
      padded[size] = Ascii('0' + rest % 10)
      rest /= 10
    }

    size += 1
  }

  padded[..size].reverse()
  Phrase { padded, size }
}
