import ./stock { pufflet }

fn pufflet_form(mistakes: Tally, games: Tally) -> Text {
  pufflet.adult_form(Upbringing { mistakes, games }).name
}

test pufflet_form {
  1, 15   => "Starpuff"
  1, 14   => "Dozer"
  2, 255  => "Scamp"
  35, 0   => "Scamp"
  36, 255 => "Grumble"
}
