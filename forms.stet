// How an adult keeps its form when its species' table changes.
//
// A saved pet has no room for its form's name, so it holds a tag that's made from the name.

import crc
import ./species { Form, Species, Upbringing }

// In a saved pet, 0 stands for no tag.
pub type Tag = Int where 1 <= it < 1 << 24

// Saved pets depend on this, so it mustn't change.
pub fn tag_of(name: Str) -> Tag { 1 + Int(crc.crc32(0, name)) % ((1 << 24) - 1) }

// Returns the form that has a pet's tag. With no tag or no such form, it's the one that the pet has
// earned. If several forms have the tag, it's the first of them that's earned, or else the first.
pub fn kept_form(species: Species, tag: Tag?, upbringing: Upbringing) -> read Form {
  spec earned = species.form_for(upbringing)
  claim result == species.default_form or any row in species.earned_forms { result == row.form }
  claim if tag is some(kept) and has_tag(species, kept) {
    tag_of(result.name) == kept
  } else {
    result == earned
  }

  // So a pet that only meets one table is drawn as the form that it earned, whatever its name is.
  claim if tag == tag_of(earned.name) { result == earned }

  kept = tag else return species.adult_form(upbringing)
  for row in species.earned_forms {
    if row.is_earned_by(upbringing) and tag_of(row.form.name) == kept { return row.form }
  }

  if tag_of(species.default_form.name) == kept { return species.default_form }
  for row in species.earned_forms {
    if tag_of(row.form.name) == kept { return row.form }
  }

  species.adult_form(upbringing)
}

pub spec fn has_tag(species: Species, tag: Tag) -> Bool {
  tag_of(species.default_form.name) == tag
    or any row in species.earned_forms { tag_of(row.form.name) == tag }
}
