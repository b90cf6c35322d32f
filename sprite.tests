test "a drawing stands on the bottom row, with its eyes open or shut" {
  sprite = Sprite("#o-.\n...............#")
  expect sprite.awake[14..] == [0xc000, 1] and sprite.asleep[14..] == [0xa000, 1]
  expect sprite.awake[..14].all(row => row == 0)
}

test "a bad drawing is refused" {
  expect Sprite("#".repeat(17)) fails :too_large
  expect Sprite("#\n".repeat(17)) fails :too_large
  expect Sprite("# #") fails :unknown_pixel(' ')
}
