import random
import ./bedtime { Nights }
import ./life { Stage }
import ./stock { pufflet }
import ./tests/plain_screen
import ./tests/samples { any_life, hasty_species }

const starpuff: Form = pufflet.earned_forms[0].form

fn lit_icons(life: Life) -> List<Int> {
  screen = draw(life, pufflet, starpuff)
  [0, 1, 2, 3].filter(slot => screen.rows[..8].any(row => (row >> (24 - 8 * slot)) & 0xff != 0))
}

test "each icon shows its own need" {
  baby = Life { stage: :baby }
  hungry = Life { ..baby, hunger: pufflet.appetite.hungry_at }
  expect lit_icons(baby) == []
  expect lit_icons(hungry) == [0, 2]
  expect lit_icons(Life { ..baby, is_ill: true }) == [1, 2]
  expect lit_icons(Life { ..baby, messes: 1 }) == [2]
  expect lit_icons(Life { ..hungry, is_asleep: true }) == [0, 3]
}

test "a pet that's awake at night shows its needs, but doesn't call" {
  nights = Nights { first_nightfall: 10, length: 3600 }
  wretch = Life { stage: :baby, hunger: pufflet.appetite.hungry_at, is_ill: true, nights }
  expect lit_icons(Life { ..wretch, age: each(10, 3609) }) == [0, 1]
  expect lit_icons(Life { ..wretch, age: each(9, 3610) }) == [0, 1, 2]
}

test "a pet is drawn whole, and never steps in a mess" {
  life = Life { stage: :adult, age: each(0..8), messes: 3 }
  lit = draw(life, pufflet, starpuff).rows[8..].sum(row => row.count_ones())
  pet = starpuff.sprite.awake.sum(row => row.count_ones())
  expect lit == pet + 3 * mess.awake.sum(row => row.count_ones())
}

test "each stage has its own sprite, and a sleeper shuts its eyes" {
  for (stage, sprite) in [(Stage.baby, pufflet.baby), (Stage.child, pufflet.child)] {
    expect middle_of(Life { stage }) == sprite.awake
    expect middle_of(Life { stage, is_asleep: true }) == sprite.asleep
  }

  expect middle_of(Life {}) == pufflet.egg.awake
}

fn middle_of(life: Life) -> List<u16> {
  draw(life, pufflet, starpuff).rows[8..].map(row => u16(row >> 8))
}

test "a pet that has departed shows only its ghost" (life: Life) {
  departed = Life { age: pufflet.lifespan }
  expect draw(Life { ..life, age: pufflet.lifespan }, pufflet, starpuff)
    == draw(departed, pufflet, starpuff)
  expect draw(departed, pufflet, starpuff) != draw(Life {}, pufflet, starpuff)
}

test "text has two rows of pixels in each line" {
  var screen = Screen { rows: [0; height] }
  screen.rows[0] = 0xa000_0000
  screen.rows[1] = 0x6000_0001
  text = screen.text()
  lines = text.lines()
  expect lines.size == 12 and lines[0] == "▀▄█" + " ".repeat(28) + "▄" and lines[11].is_blank()
}

test "any pet is drawn as the plain version draws it" (seed: u64) {
  var rng = random.new(seed)
  for _ in 0..50 {
    species = hasty_species(edit rng)
    life = any_life(edit rng)
    form = species.adult_form(life.upbringing)
    expect draw(life, species, form) == plain_screen.draw(life, species, form)
  }
}
