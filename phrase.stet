// Pieces of text that are quick to append, whatever their length.

// Up to n characters, padded to n. Copying all n and then cutting the text back takes a few
// instructions and no branch, where a copy of the exact length would need a call.
pub data Phrase<n> { padded: [Ascii; n], size: u8 } where size <= n

pub type BadPhrase = too_long | not_ascii

// This is meant for constants, where a phrase that doesn't fit stops the build.
pub fn Phrase.new<n>(words: Str) -> Phrase<n> fails BadPhrase {
  characters = words.bytes.ascii() else fail :not_ascii
  if characters.size > min(n, 255) { fail :too_long }

  var padded = [Ascii(0); n]
  padded[..characters.size].copy_from(characters)
  Phrase { padded, size: u8(characters.size) }
}

pub inline fn Phrase.add_to<n>(self, edit text: List<Ascii>) {
  text.extend(@padded)
  text.truncate(text.size - n + @size)
}
