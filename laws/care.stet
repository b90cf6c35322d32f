// Laws about what only an act of care can do.

part of proved

// Whether a remedy was among the acts, and the diary says that the pet accepted it.
pub spec fn was_taken(remedy: Care, acts: [Act], diary: [Entry]) -> Bool {
  acts.any(act => act.care == remedy) and tells(diary, :accepted(remedy))
}

// Whatever the times are, only food undoes hunger, and only medicine undoes illness.
pub proof fn only_remedies_help(species: Species, start: Pet, acts: [Act], now: Time) {
  require start.can_be_saved(species)

  spec seen = visit(species, start.pack(), acts, now)
  spec after = unpack(species, seen.pet).life
  claim if after.hunger < start.life.hunger { was_taken(:feed, acts, seen.diary) }
  claim if start.life.is_ill and not after.is_ill { was_taken(:medicine, acts, seen.diary) }

  cared = after_acts(start, species, acts)
  only_care_helps(start, species, acts)
  time_only_moves_on(cared.life, species, now - cared.clock)
  a_visit_is_saved(species, start, acts, now)
}

// An act that the diary doesn't show as taken leaves the same bytes as a look at that time.
pub proof fn a_refused_act_is_only_a_look(species: Species, start: Pet, act: Act) {
  require start.can_be_saved(species)

  spec seen = visit(species, start.pack(), [act], act.at)
  claim tells(seen.diary, :accepted(act.care))
    or seen.pet == visit(species, start.pack(), [], act.at).pet

  pet.unpacking_undoes_packing(start, species)
  ready = ticked_until(start, species, act.at)
  place = told_at_start(start, species).size + told_until(start, species, act.at).size
  prove keeps_the_bedtime(ready.life, species, act.care, ready.clock)
    or seen.diary[place].event == response(ready.life, species, act.care)
  prove if not tells(seen.diary, :accepted(act.care)) { after_acts(start, species, [act]) == ready }
  prove ticked_until(ready, species, act.at) == ready
}
