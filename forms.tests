// These were worked out separately, with another CRC-32. Pets that are already saved hold them.
test tag_of {
  "Starpuff" => 0x65_b298
  "Dozer"    => 0xf3_8dad
  "Scamp"    => 0x41_df84
  "Grumble"  => 0x97_d62e
  ""         => 1
}

test "a name that's changed by a letter or reversed gets another tag" {
  name = "Starpuff"
  var tags = Set.of([tag_of(name), tag_of("ffupratS")])
  for at in 0..name.size {
    for letter in 'A'..='Z' {
      tags.add(tag_of("{name[..at]}{Char(letter)}{name[at + 1..]}"))
    }
  }

  expect tags.size == 1 + 26 * name.size  // An S at the start gives the name itself.
}
