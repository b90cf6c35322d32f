// A pet's picture, which a species table draws as text.

pub module

const size = 16

// Each row has its leftmost pixel in the highest bit.
pub data Sprite { awake: [u16; size], asleep: [u16; size] }

pub type BadDrawing = too_large | unknown_pixel(u8)

BadDrawing is Shown {
  fn text(self) -> Text {
    match self {
      :too_large => "a sprite is at most 16 by 16 pixels"
      :unknown_pixel(byte) => "a sprite's pixels are #, o, - and ., but this has the byte {byte}"
    }
  }
}

// Makes a sprite from up to 16 lines of up to 16 pixels, standing on the bottom row. `#` is always
// lit, `o` only while the pet is awake, `-` only while it's asleep, and `.` never. In a constant, a
// mistake in the drawing stops the build.
pub fn Sprite.new(drawing: Str) -> Sprite fails BadDrawing {
  lines = drawing.lines()
  if lines.size > size { fail :too_large }

  var awake = [u16(0); size], asleep = [u16(0); size]
  for index, line in lines {
    if line.size > size { fail :too_large }

    row = size - lines.size + index
    for column, pixel in line.bytes {
      if pixel is not '#' | 'o' | '-' | '.' { fail :unknown_pixel(pixel) }

      bit = u16(0x8000) >> column
      if pixel is '#' | 'o' { awake[row] |= bit }
      if pixel is '#' | '-' { asleep[row] |= bit }
    }
  }

  Sprite { awake, asleep }
}
