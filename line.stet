// A line of the diary, which is written out ahead of time with a blank for the pet's age.

import ./numbers { add_age, column_width, fill_column, first_wide_age }
import ./phrase { BadPhrase, Phrase }
import ./species { Age }

pub type Line<n> { phrase: Phrase<n> } where phrase.size >= column_width

pub fn Line.new<n>(words: Str) -> Line<n> fails BadPhrase {
  Line { phrase: Phrase<n>("{" ".repeat(column_width)} {words}") }
}

pub inline fn Line.add_to<n>(self, edit text: List<Ascii>, age: Age) {
  if age >= first_wide_age {
    add_wide_line(edit text, age, @phrase.padded[column_width - 1..@phrase.size])
    return
  }

  start = text.size
  @phrase.add_to(edit text)
  fill_column(edit text[start..start + column_width], age)
}

// An age that doesn't fit its column pushes the rest of the line to the right.
fn add_wide_line(edit text: List<Ascii>, age: Age, rest: [Ascii]) {
  add_age(edit text, age)
  text.extend(rest)
}
