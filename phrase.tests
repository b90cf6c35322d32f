test "a phrase adds its own characters and no padding" {
  var text = List<Ascii>()
  for words in ["ab", "", "cdef"] { Phrase<4>(words).add_to(edit text) }
  expect Text.of(text) == "abcdef"
}

test "a phrase that can't be held is refused" {
  expect Phrase<4>("abcde") fails :too_long
  expect Phrase<4>("é") fails :not_ascii
}
