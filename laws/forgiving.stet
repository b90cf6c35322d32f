// Laws about forgiving. They go by the status and the diary, and not by the rule in
// care_rules.stet.

part of proved

// A visit takes one mistake off for each time that its diary forgives. Each call in vain adds at
// most one, and nothing else moves the count.
pub proof fn only_forgiving_lowers_the_count(species: Species, start: Pet, acts: [Act], now: Time) {
  require start.can_be_saved(species)

  spec seen = visit(species, start.pack(), acts, now)
  spec least = start.life.upbringing.mistakes - times_told(seen.diary, :forgave)
  claim least <= seen.status.upbringing.mistakes <= least + times_told(seen.diary, :called_in_vain)

  a_visit_keeps_count(species, start, acts, now)
}

// A visit takes off at most one of the mistakes that the pet came with, and only if it came with a
// chance. Every other forgiving needs a call in vain of its own.
pub proof fn older_mistakes_stay(species: Species, start: Pet, acts: [Act], now: Time) {
  require start.can_be_saved(species)

  spec seen = visit(species, start.pack(), acts, now)
  spec chances = Int(start.life.grace > 0)
  claim seen.status.upbringing.mistakes >= start.life.upbringing.mistakes - chances
  claim times_told(seen.diary, :forgave) <= chances + times_told(seen.diary, :called_in_vain)

  a_visit_keeps_count(species, start, acts, now)
}

spec fn is_needy(status: Status) -> Bool { status.is_hungry or status.is_ill or status.messes > 0 }

// The owner comes back to a pet that has called in vain, and gives an act. Its `waiting` is the
// time that it has called since, as patience counts it.
pub proof fn an_hour_late_is_in_time(species: Species, start: Pet, act: Act) {
  require start.can_be_saved(species)

  spec found = visit(species, start.pack(), [], act.at)
  spec seen = visit(species, found.pet, [act], act.at)
  spec is_forgiven = is_needy(found.status)
    and not is_needy(seen.status)
    and unpack(species, found.pet).life.waiting <= 3600
    and found.status.stage != :adult
    and found.status.upbringing.mistakes < 255
  claim if times_told(found.diary, :called_in_vain) > 0 {
    if is_forgiven {
      seen.diary.map(entry => entry.event) == [:accepted(act.care), :forgave]
        and seen.diary.all(entry => entry.at == act.at)
    } else {
      times_told(seen.diary, :forgave) == 0
    }
  }

  saved = ticked_until(start, species, act.at).settled_by(species)
  a_look_finds_grace_in_step(species, start, act.at)
  if times_told(found.diary, :called_in_vain) > 0 { a_late_act_is_judged(species, saved, act) }
}
