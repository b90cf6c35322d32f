// The plain version of screen.stet, which stamps each picture in turn. It only shares the pictures.

import ../life { Life }
import ../screen { Screen, apple, bell, ghost, mess, skull, snore }
import ../species { Form, Species }

pub fn draw(life: Life, species: Species, form: Form) -> Screen {
  var drawn = Screen { rows: [0; 24] }
  if life.has_departed(species) {
    stamp(edit drawn, ghost.awake, 8, 19)
    return drawn
  }

  if life.is_hungry(species) { stamp(edit drawn, apple.awake, 0, 7) }
  if life.is_ill { stamp(edit drawn, skull.awake, 8, 7) }
  if life.is_calling(species) { stamp(edit drawn, bell.awake, 16, 7) }
  if life.is_asleep { stamp(edit drawn, snore.awake, 24, 7) }
  for index in 0..life.messes { stamp(edit drawn, mess.awake, 25, 24 - 5 * index) }

  sprite = [species.egg, species.baby, species.child, form.sprite][Int(life.stage)]
  stamp(edit drawn, if life.is_asleep { sprite.asleep } else { sprite.awake }, position(life), 24)
  drawn
}

fn position(life: Life) -> Int {
  if life.stage == :egg { return 8 + life.age % 2 }
  if life.is_asleep or life.is_ill { return 8 }
  2 * (life.age % 8 - 4).abs()
}

// Lights a picture's pixels, with its last row just above row `floor`.
fn stamp(edit drawn: Screen, picture: [u16; 16], left: Int, floor: Int) {
  for y, row in picture {
    for x in 0..16 {
      if row & (u16(0x8000) >> x) != 0 {
        drawn.rows[floor - 16 + y] |= u32(0x8000_0000) >> (left + x)
      }
    }
  }
}
