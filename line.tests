test "a line has its age, on every day that an age can have" {
  line = Line<32>("Hello.")
  for days in 0..=49_710 {
    var text: List<Ascii> = ['>']
    line.add_to(edit text, days * 86_400 + 6 * 3600 + 28 * 60 + 15)
    expect Text.of(text) == ">{"{days}".pad_start(4)}d 06h28  Hello."
  }
}
