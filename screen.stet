// The pet's little screen, of 32 by 24 pixels that are each lit or dark.
//
// The top eight rows have four icons: hungry, ill, calling and asleep. The pet wanders below them,
// and its messes pile up on the right.

import ./life { Life, max_messes }
import ./meter { pick }
import ./species { Form, Species }
import ./sprite { Sprite }

const width = 32
const height = 24
const icon_floor = 7

type Column = Int where 0 <= it < width

// Each row has its leftmost pixel in the highest bit.
pub data Screen { rows: [u32; height] }

// Returns the screen as 12 lines of block characters, with two pixels in each.
pub fn Screen.text(self) -> Text {
  var text = ""
  for y in 0..height by 2 {
    if y > 0 { text.add("\n") }
    for x in 0..width {
      bit = u32(0x8000_0000) >> x
      text.add(block(@rows[y] & bit != 0, @rows[y + 1] & bit != 0))
    }
  }

  text
}

table block(is_top_lit: Bool, is_bottom_lit: Bool) -> Str {
  false | false => " "
  true  | false => "▀"
  false | true  => "▄"
  true  | true  => "█"
}

// The icons and the messes are drawn when the package is built, so only the pet is left to add.
// The form is only shown if the pet is an adult.
pub fn draw(life: Life, species: Species, form: Form) -> Screen {
  if life.has_departed(species) { return farewell }

  can_call = Int(life.stage != :egg) & Int(not life.is_asleep) & Int(not life.is_night())
  is_calling = Int(life.need_count(species) > 0) & can_call
  need_icons = Int(life.is_hungry(species)) + 2 * Int(life.is_ill)
  var screen = Screen { rows: [0; height] }
  screen.rows[..8].copy_from(icon_rows[need_icons + 4 * is_calling + 8 * Int(life.is_asleep)])

  sprite = sprite_of(life, species, form)
  picture = if life.is_asleep { sprite.asleep } else { sprite.awake }
  floor = mess_rows[life.messes]
  shift = 16 - position(life)
  for y in 0..16 { screen.rows[8 + y] = floor[y] | (u32(picture[y]) << shift) }
  screen
}

const blank: Screen = Screen { rows: [0; height] }
const farewell: Screen = blank.stamped(ghost.awake, 8, height - 5)

// The top eight rows, for each set of icons. The lowest bit of the index is the leftmost icon.
const icon_rows: [[u32; 8]; 16] = draw_icons()

fn draw_icons() -> [[u32; 8]; 16] {
  var all = [[u32(0); 8]; 16]
  for lit in 0..16 {
    var screen = blank
    for slot, icon in [apple, skull, bell, snore] {
      if (lit >> slot) & 1 == 1 { screen = screen.stamped(icon.awake, 8 * slot, icon_floor) }
    }

    all[lit].copy_from(screen.rows[..8])
  }

  all
}

// The other rows, for each number of messes.
const mess_rows: [[u32; 16]; max_messes + 1] = draw_messes()

fn draw_messes() -> [[u32; 16]; max_messes + 1] {
  var all = [[u32(0); 16]; max_messes + 1], screen = blank
  for index in 0..max_messes {
    screen = screen.stamped(mess.awake, 25, height - 5 * index)
    all[index + 1].copy_from(screen.rows[8..])
  }

  all
}

fn sprite_of(life: Life, species: Species, form: Form) -> read Sprite {
  match life.stage {
    :egg => species.egg
    :baby => species.baby
    :child => species.child
    :adult => form.sprite
  }
}

// Returns the column of the pet's left edge. An egg rocks, and a well pet paces while it's awake.
fn position(life: Life) -> Column {
  claim result <= 9

  if life.stage == :egg { return 8 + life.age % 2 }
  pick(life.is_asleep | life.is_ill, 8, 2 * (life.age % 8 - 4).abs())
}

// Returns the screen with a picture's pixels lit, and its last row just above row `floor`.
fn Screen.stamped(self, picture: [u16; 16], left: Column, floor: Int) -> Screen {
  require 0 <= floor <= height

  var rows = @rows
  for y in max(floor - 16, 0)..floor { rows[y] |= (u32(picture[y + 16 - floor]) << 16) >> left }
  Screen { rows }
}

pub const apple: Sprite = Sprite("""
  ....#..
  ...#...
  .##.##.
  #######
  #######
  #######
  .##.##.
  """)

pub const skull: Sprite = Sprite("""
  .#####.
  #######
  #..#..#
  #######
  .#####.
  .#.#.#.
  """)

pub const bell: Sprite = Sprite("""
  ...#...
  ..###..
  .#####.
  .#####.
  #######
  .......
  ...#...
  """)

pub const snore: Sprite = Sprite("""
  ######
  ....#.
  ...#..
  ..#...
  .#....
  ######
  """)

pub const mess: Sprite = Sprite("""
  ...#...
  ..###..
  .##.##.
  #######
  """)

pub const ghost: Sprite = Sprite("""
  .....######.....
  ....#......#....
  .....######.....
  ................
  ......####......
  ....##....##....
  ...#........#...
  ...#.##..##.#...
  .###........###.
  #..#...##...#..#
  .###........###.
  ...#........#...
  ...#.##..##.#...
  ...##..##..##...
  """)
