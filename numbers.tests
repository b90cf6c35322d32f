fn written(add: fn(edit List<Ascii>)) -> Text {
  var text = List<Ascii>()
  add(edit text)
  Text.of(text)
}

test "every day that an age can have" {
  for days in 0..=49_710 {
    age = days * 86_400 + 6 * 3600 + 28 * 60 + 15
    expect written((edit text) => add_age(edit text, age)) == "{days}d 06h28"
  }
}

test "every minute of a day" {
  for minutes in 0..24 * 60 {
    expected = "0d {(minutes / 60).zero_pad(2)}h{(minutes % 60).zero_pad(2)}"
    expect written((edit text) => add_age(edit text, minutes * 60 + 59)) == expected
  }
}

fn times_text(count: Int) -> Text { written((edit text) => add_times(edit text, count)) }

test "counts of every length" {
  expect times_text(1) == "once" and times_text(2) == "twice"
  for count in 3..12_000 { expect times_text(count) == "{count.with_commas()} times" }
  for places in 0..17 {
    count = Int.max_value() / Int(10).pow(places)
    expect times_text(count) == "{count.with_commas()} times"
  }
}
