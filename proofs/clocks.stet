// Why a limit holds, and why neither a look nor the date changes a pet: each holds for one act.

part of proved

proof fn acts_stop_by(start: Pet, species: Species, acts: [Act], time: Int) {
  require start.clock <= time, every act in acts { act.at <= time }

  spec end = after_acts(start, species, acts)
  claim end.clock <= time and end.life.age - start.life.age <= end.clock - start.clock

  if acts.size > 0 { acts_stop_by(start, species, acts[..acts.size - 1], time) }
}

proof fn a_look_is_absorbed(start: Pet, species: Species, look: Time, later: Time) {
  require look <= later

  claim ticked_until(ticked_until(start, species, look), species, later)
    == ticked_until(start, species, later)

  if look > start.clock {
    ticks_add_up(start.life, species, look - start.clock, later - look)
  }
}

proof fn acts_resume(start: Pet, species: Species, acts: [Act], done: Size, look: Time) {
  require done < acts.size, look <= acts[done].at
  decreases acts.size

  spec cared = after_acts(start, species, acts[..done])
  claim after_acts(ticked_until(cared, species, look), species, acts[done..])
    == after_acts(start, species, acts)

  earlier = acts[..acts.size - 1]
  if done == earlier.size {
    a_look_is_absorbed(cared, species, look, acts[done].at)
  } else {
    acts_resume(start, species, earlier, done, look)
  }
}

proof fn delay_is_kept(species: Species, one: Pet, other: Pet, acts: [Act], delayed: [Act]) {
  require one.life == other.life, is_delayed(acts, delayed, other.clock - one.clock)
  decreases acts.size

  spec one_after = after_acts(one, species, acts)
  spec other_after = after_acts(other, species, delayed)
  claim one_after.life == other_after.life
  claim other_after.clock - one_after.clock == other.clock - one.clock

  if acts.size > 0 {
    delay_is_kept(species, one, other, acts[..acts.size - 1], delayed[..acts.size - 1])
  }
}

proof fn clocks_agree(species: Species, one: Pet, other: Pet, acts: [Act]) {
  require one.clock == other.clock

  claim after_acts(one, species, acts).clock == after_acts(other, species, acts).clock

  if acts.size > 0 { clocks_agree(species, one, other, acts[..acts.size - 1]) }
}
