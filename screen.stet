// The pet's little screen, of 32 by 24 pixels that are each lit or dark.
//
// The top eight rows have four icons: hungry, ill, calling and asleep. The pet wanders below them,
// and its messes pile up on the right.

import ./life { Life }
import ./species { Species }
import ./sprite { Sprite }

const width = 32
const height = 24
const icon_floor = 7

type Column = Int where 0 <= it < width

// Each row has its leftmost pixel in the highest bit.
pub data Screen { rows: [u32; height] }

// Returns the screen as 12 lines of block characters, with two pixels in each.
pub fn Screen.text(self) -> Text {
  var text = ""
  for y in 0..height by 2 {
    if y > 0 { text.add("\n") }
    for x in 0..width {
      bit = u32(0x8000_0000) >> x
      text.add(block(@rows[y] & bit != 0, @rows[y + 1] & bit != 0))
    }
  }

  text
}

table block(is_top_lit: Bool, is_bottom_lit: Bool) -> Str {
  false | false => " "
  true  | false => "▀"
  false | true  => "▄"
  true  | true  => "█"
}

pub fn draw(life: Life, species: Species) -> Screen {
  var screen = Screen { rows: [0; height] }
  if life.has_departed(species) {
    screen.stamp(ghost.awake, 8, height - 5)
    return screen
  }

  if life.is_hungry(species) { screen.stamp(apple.awake, 0, icon_floor) }
  if life.is_ill { screen.stamp(skull.awake, 8, icon_floor) }
  if life.is_calling(species) { screen.stamp(bell.awake, 16, icon_floor) }
  if life.is_asleep { screen.stamp(snore.awake, 24, icon_floor) }
  for index in 0..life.messes { screen.stamp(mess.awake, 25, height - 5 * index) }

  sprite = sprite_of(life, species)
  screen.stamp(if life.is_asleep { sprite.asleep } else { sprite.awake }, position(life), height)
  screen
}

fn sprite_of(life: Life, species: Species) -> Sprite {
  match life.stage {
    :egg => species.egg
    :baby => species.baby
    :child => species.child
    :adult => species.adult_form(life.upbringing).sprite
  }
}

// Returns the column of the pet's left edge. An egg rocks, and a well pet paces while it's awake.
fn position(life: Life) -> Column {
  if life.stage == :egg { return 8 + life.age % 2 }
  if life.is_asleep or life.is_ill { return 8 }
  2 * (life.age % 8 - 4).abs()
}

// Lights a picture's pixels, with its last row just above row `floor`.
fn Screen.stamp(edit self, picture: [u16; 16], left: Column, floor: Int) {
  require 0 <= floor <= height

  for y in max(floor - 16, 0)..floor { @rows[y] |= (u32(picture[y + 16 - floor]) << 16) >> left }
}

const apple: Sprite = Sprite("""
  ....#..
  ...#...
  .##.##.
  #######
  #######
  #######
  .##.##.
  """)

const skull: Sprite = Sprite("""
  .#####.
  #######
  #..#..#
  #######
  .#####.
  .#.#.#.
  """)

const bell: Sprite = Sprite("""
  ...#...
  ..###..
  .#####.
  .#####.
  #######
  .......
  ...#...
  """)

const snore: Sprite = Sprite("""
  ######
  ....#.
  ...#..
  ..#...
  .#....
  ######
  """)

const mess: Sprite = Sprite("""
  ...#...
  ..###..
  .##.##.
  #######
  """)

const ghost: Sprite = Sprite("""
  .....######.....
  ....#......#....
  .....######.....
  ................
  ......####......
  ....##....##....
  ...#........#...
  ...#.##..##.#...
  .###........###.
  #..#...##...#..#
  .###........###.
  ...#........#...
  ...#.##..##.#...
  ...##..##..##...
  """)
