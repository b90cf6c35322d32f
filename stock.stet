// Species that are ready to use, and tables to copy for your own.

pub module

import ./species { Appetite, EarnedForm, Form, Growth, Health, Sleep, Species }
import ./sprite { Sprite }

const minute = 60
const hour = 60 * minute
const day = 24 * hour

// Each threshold is written as a usual rate, times how long it takes to get there at that rate.
pub const pufflet: Species = Species {
  id: 1,
  lifespan: 3650 * day,
  patience_seconds: 4 * hour,
  appetite: Appetite {
    awake_rate: 4,
    asleep_rate: 1,
    peckish_at: 4 * 2 * hour,
    hungry_at: 4 * 5 * hour,
    starving_at: 4 * 18 * hour,
    meal: 4 * 8 * hour,
    digestion_seconds: 4 * hour,
  },
  sleep: Sleep {
    tiring_rate: 2,
    ill_tiring_rate: 3,
    resting_rate: 4,
    starving_resting_rate: 3,
    drowsy_at: 2 * 15 * hour,
    // Left alone, its day is 27 hours, so waking it each morning keeps it in step with its owner.
    // With a day of 24, games would make it wake earlier and earlier, and call in the night.
    exhausted_at: 2 * 18 * hour,
    game: 2 * 15 * minute,
  },
  health: Health {
    rate_per_mess: 1,
    starving_rate: 1,
    awake_recovery_rate: 2,
    asleep_recovery_rate: 4,
    ill_at: 36 * hour,
  },
  growth: Growth {
    thriving_rate: 4,
    ailing_rate: 1,
    egg_size: 4 * 5 * minute,
    baby_size: 4 * 2 * day,
    child_size: 4 * 5 * day,
  },
  egg,
  baby,
  child,
  earned_forms: [
    EarnedForm {
      most_mistakes: 1,
      least_games: 15,
      form: Form { name: "Starpuff", sprite: starpuff },
    },
    EarnedForm { most_mistakes: 1, least_games: 0, form: Form { name: "Dozer", sprite: dozer } },
    EarnedForm { most_mistakes: 35, least_games: 0, form: Form { name: "Scamp", sprite: scamp } },
  ],
  default_form: Form { name: "Grumble", sprite: grumble },
}

const egg: Sprite = Sprite("""
  ......####......
  .....#....#.....
  ....#..##..#....
  ...#...##...#...
  ...#........#...
  ..#.##.......#..
  ..#.##....##.#..
  ..#.......##.#..
  ..#...##.....#..
  ...#..##....#...
  ....##....##....
  ......####......
  """)

const baby: Sprite = Sprite("""
  .......##.......
  ......####......
  ....##....##....
  ...#..o..o..#...
  ...#.-#..#-.#...
  ...#........#...
  ...#...##...#...
  ....#......#....
  .....######.....
  """)

const child: Sprite = Sprite("""
  ....##....##....
  ...#..####..#...
  ...#........#...
  ..#..o....o..#..
  ..#.-#....#-.#..
  ..#....##....#..
  .##..........##.
  ..#..........#..
  ...#........#...
  ....##.##.##....
  .....#....#.....
  """)

const starpuff: Sprite = Sprite("""
  .......##.......
  ......#..#......
  ......#..#......
  .....#....#.....
  #####......#####
  #..............#
  .#...o....o...#.
  ..#..#-..-#..#..
  ...#........#...
  ...#..#..#..#...
  ..#....##....#..
  ..#..........#..
  .#.....##.....#.
  .#...##..##...#.
  .####......####.
  """)

const dozer: Sprite = Sprite("""
  ..##........##..
  .#..########..#.
  .#............#.
  .#............#.
  #..ooo....ooo..#
  #..-#-....-#-..#
  #......##......#
  #.....#..#.....#
  #..............#
  #..#........#..#
  .##..........##.
  .#..########..#.
  ..##........##..
  """)

const scamp: Sprite = Sprite("""
  ..#..........#..
  ..##........##..
  ..#.#......#.#..
  ..#..######..#..
  ..#..........#..
  .#..oo....oo..#.
  .#..-#....#-..#.
  .#............#.
  .#...######...#.
  ..#...#..#...#.#
  ...#........#..#
  ...#.#....#.###.
  ...#........#...
  ....##.##.##....
  ....##....##....
  """)

const grumble: Sprite = Sprite("""
  ...#..#..#..#...
  ..#.##.##.##.#..
  .#............#.
  #..oo......oo..#
  .#...o....o...#.
  #...-#....#-...#
  .#............#.
  #.....####.....#
  .#...#....#...#.
  #..............#
  .##.##.##.##.##.
  ...#..#..#..#...
  """)
