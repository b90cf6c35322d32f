// Why a diary is in order: each part of it lies between the moments that the part runs from and to.

part of proved

proof fn orders_add_up(first: [Entry], second: [Entry], start: Pet, middle: Pet, end: Pet) {
  require is_in_order(first, start, middle), is_in_order(second, middle, end)
  require start.clock <= middle.clock <= end.clock,
    start.life.age <= middle.life.age <= end.life.age

  claim is_in_order(first + second, start, end)
}

proof fn seconds_are_in_order(life: Life, species: Species, laid_at: Int, seconds: Int) {
  decreases max(seconds, 0)

  spec diary = told(life, species, laid_at, seconds)
  claim every j in 0..diary.size {
    every i in 0..j { diary[i].age <= diary[j].age }
  }

  if seconds > 0 { seconds_are_in_order(life, species, laid_at, seconds - 1) }
}

proof fn a_wait_is_in_order(start: Pet, species: Species, now: Time) {
  claim is_in_order(told_until(start, species, now), start, ticked_until(start, species, now))

  // While the pet lives, its clock and its age move together.
  seconds_are_in_order(start.life, species, start.clock - start.life.age, now - start.clock)
}

proof fn an_act_is_in_order(start: Pet, species: Species, act: Act) {
  claim is_in_order(told_act(start, species, act), start, ticked_until(start, species, act.at))

  a_wait_is_in_order(start, species, act.at)
}

proof fn acts_are_in_order(start: Pet, species: Species, acts: [Act]) {
  spec end = after_acts(start, species, acts)
  claim start.clock <= end.clock and start.life.age <= end.life.age
  claim is_in_order(told_acts(start, species, acts), start, end)

  if acts.last() is some(last) {
    earlier = acts[..acts.size - 1]
    acts_are_in_order(start, species, earlier)
    before = after_acts(start, species, earlier)
    an_act_is_in_order(before, species, last)
    diary = told_acts(start, species, earlier)
    ready = ticked_until(before, species, last.at)

    // The last act's entries begin where the earlier ones end.
    orders_add_up(diary, told_act(before, species, last), start, before, ready)
  }
}
