// A pet, its clock, and the 48 bytes that hold them.
//
// Saves are written in format 4, and earlier formats are only read. Format 3 has 0 for the grace.
// Formats 1 and 2 have 40 bytes, with the CRC-32 right after the species' id. Format 1 has 0 for
// the tag and for `departed_bit`, however the pet is.

import crc
import ./bedtime { NightLength, Nights, day }
import ./forms { Tag, kept_form, tag_of }
import ./life { Grace, Life, Stage }
import ./species { Form, Level, Species, Upbringing }

const latest_format = 4
const old_size = 40

pub const packed_size = 48

// Where each field begins. It runs up to the next one, with its lowest byte first. Pets that are
// already saved depend on these places, so they mustn't change.
const format_offset = 0
const flags_offset = 1
const mistakes_offset = 2
const games_offset = 3
const age_offset = 4
const clock_offset = 8  // The latest time that the pet has seen.
const hunger_offset = 16
const fatigue_offset = 19
const digestion_offset = 22
const germs_offset = 25
const growth_offset = 28  // An adult has stopped growing, and has its form's tag here.
const waiting_offset = 31
const species_offset = 34
const nightfall_offset = 36  // This and the night's length are both 0 if there's no bedtime.
const night_length_offset = 40
const grace_offset = 42
const checksum_offset = 44  // The CRC-32 of all of the above.

// The lowest bit of each part of the flags. The stage and the messes have two bits each.
const stage_bit = 1 << 0
const messes_bit = 1 << 2
const asleep_bit = 1 << 4
const digesting_bit = 1 << 5
const ill_bit = 1 << 6
const departed_bit = 1 << 7

// The grace shares its two bytes with one more flag.
const unsettled_bit = 1 << 0
const grace_bit = 1 << 1

pub type Packed = [u8; packed_size]

// A reading of the app's clock, in seconds. It may count from any moment, such as 1970 or power-on.
pub type Time = Int where it >= 0

type Format = u8 where 1 <= it <= latest_format

pub data Pet {
  species_id: u16,
  clock: Time,
  life: Life = Life {},
  form_tag: Tag? = none,
  is_unsettled: Bool = false,  // It comes from format 1, and no visit has settled it yet.
}

// Whether a pet is one that `unpack` could return for a species.
pub spec fn Pet.can_be_saved(self, species: Species) -> Bool {
  @species_id == species.id
    and if @life.stage == :adult { @life.growth == 0 } else { @form_tag is none }
    and not (@is_unsettled and @life.is_departure_final)
}

// Returns the pet with any adult form and any departure on record, so that no later table can
// change them. Neither can change under one table, so it's enough to do this at the end of each
// visit.
pub fn Pet.settled(self, species: Species, form: Form) -> Pet {
  Pet {
    ..self,
    life: Life { ..@life, is_departure_final: @life.has_departed(species) },
    form_tag: if @life.stage == :adult { tag_of(form.name) } else { none },
    is_unsettled: false,
  }
}

pub spec fn Pet.form_in(self, species: Species) -> Form {
  kept_form(species, @form_tag, @life.upbringing)
}

pub spec fn Pet.settled_by(self, species: Species) -> Pet { @settled(species, @form_in(species)) }

pub type Unreadable = wrong_size(Size) | unknown_format(u8) | damaged | other_species(u16)

Unreadable is Shown {
  fn text(self) -> Text {
    match self {
      :wrong_size(size) => {
        "a saved pet has {packed_size} bytes, or {old_size} if it's old, and this has {size}"
      }
      :unknown_format(number) => "the saved pet is in format {number}, and only 1 to 4 are known"
      :damaged => "the saved pet is damaged"
      :other_species(id) => "the saved pet belongs to another species, whose id is {id}"
    }
  }
}

pub fn Pet.pack(self) -> Packed {
  life = @life
  var bytes = [u8(0); packed_size]
  bytes[format_offset] = latest_format
  bytes[flags_offset] = u8(
    Int(life.stage) * stage_bit
      + life.messes * messes_bit
      + Int(life.is_asleep) * asleep_bit
      + Int(life.is_digesting) * digesting_bit
      + Int(life.is_ill) * ill_bit
      + Int(life.is_departure_final) * departed_bit
  )
  bytes[mistakes_offset] = u8(life.upbringing.mistakes)
  bytes[games_offset] = u8(life.upbringing.games)
  bytes.store_le32(age_offset, u32(life.age))
  bytes.store_le64(clock_offset, u64(@clock))
  store_level(edit bytes, hunger_offset, life.hunger)
  store_level(edit bytes, fatigue_offset, life.fatigue)
  store_level(edit bytes, digestion_offset, life.digestion)
  store_level(edit bytes, germs_offset, life.germs)
  store_level(edit bytes, growth_offset, @form_tag else life.growth)
  store_level(edit bytes, waiting_offset, life.waiting)
  bytes.store_le16(species_offset, @species_id)
  if life.nights is some(nights) {
    bytes.store_le32(nightfall_offset, u32(nights.first_nightfall))
    bytes.store_le16(night_length_offset, u16(nights.length))
  }

  bytes.store_le16(grace_offset, u16(Int(@is_unsettled) * unsettled_bit + life.grace * grace_bit))
  bytes.store_le32(checksum_offset, crc.crc32(0, bytes[..checksum_offset]))
  bytes
}

// Meters aren't checked against the table, so that a pet survives a change to its species' numbers.
pub fn unpack(species: Species, bytes: [u8]) -> Pet fails Unreadable {
  claim if succeeds { result.can_be_saved(species) }

  if bytes.size != packed_size and bytes.size != old_size { fail :wrong_size(bytes.size) }
  if bytes.load_le32(bytes.size - 4) != crc.crc32(0, bytes[..bytes.size - 4]) { fail :damaged }
  format = Format.of(bytes[format_offset]) else fail :unknown_format(bytes[format_offset])
  if (format >= 3) != (bytes.size == packed_size) { fail :damaged }

  var nights: Nights? = none, is_unsettled = format == 1, grace: Grace = 0
  if format >= 3 {
    grace_and_flag = bytes.load_le16(grace_offset)
    grace = Grace.of(grace_and_flag / grace_bit) else fail :damaged
    if format == 3 and grace > 0 { fail :damaged }
    (nights, is_unsettled) = (load_nights(bytes), has_bit(grace_and_flag, unsettled_bit))
  }

  flags = Int(bytes[flags_offset])
  clock = bytes.load_le64(clock_offset)
  if (is_unsettled and has_bit(flags, departed_bit)) or clock >= 1 << 63 { fail :damaged }

  species_id = bytes.load_le16(species_offset)
  if species_id != species.id { fail :other_species(species_id) }

  stage = Stage.all[flags / stage_bit % 4]
  growth_or_tag = load_level(bytes, growth_offset)
  life = Life {
    age: bytes.load_le32(age_offset),
    hunger: load_level(bytes, hunger_offset),
    fatigue: load_level(bytes, fatigue_offset),
    digestion: load_level(bytes, digestion_offset),
    germs: load_level(bytes, germs_offset),
    growth: if stage == :adult { 0 } else { growth_or_tag },
    waiting: load_level(bytes, waiting_offset),
    grace,
    upbringing: Upbringing { mistakes: bytes[mistakes_offset], games: bytes[games_offset] },
    stage,
    messes: flags / messes_bit % 4,
    is_asleep: has_bit(flags, asleep_bit),
    is_digesting: has_bit(flags, digesting_bit),
    is_ill: has_bit(flags, ill_bit),
    is_departure_final: has_bit(flags, departed_bit),
    nights,
  }

  form_tag = if stage == :adult { Tag.of(growth_or_tag) } else { none }
  Pet { species_id, clock: Int(clock), life, form_tag, is_unsettled }
}

inline fn load_nights(bytes: [u8]) -> Nights? fails Unreadable {
  require bytes.size == packed_size

  first_nightfall = bytes.load_le32(nightfall_offset)
  if first_nightfall == 0 and bytes.load_le16(night_length_offset) == 0 { return none }

  length = NightLength.of(bytes.load_le16(night_length_offset)) else fail :damaged
  if first_nightfall >= day { fail :damaged }
  Nights { first_nightfall, length }
}

inline fn has_bit(number: Int, bit: Int) -> Bool {
  require number >= 0, bit >= 1

  number / bit % 2 == 1
}

inline fn store_level(edit bytes: Packed, offset: Size, level: Level) {
  require offset + 3 <= packed_size

  bytes.store_le16(offset, u16(level % 65_536))
  bytes[offset + 2] = u8(level / 65_536)
}

inline fn load_level(bytes: [u8], offset: Size) -> Level {
  require offset + 3 <= bytes.size

  Int(bytes.load_le16(offset)) + Int(bytes[offset + 2]) * 65_536
}

pub proof fn unpacking_undoes_packing(pet: Pet, species: Species) {
  require pet.can_be_saved(species)

  claim unpack(species, pet.pack()) == pet
}

pub proof fn packing_undoes_unpacking(species: Species, bytes: [u8]) {
  claim if unpack(species, bytes) returns found and bytes[format_offset] == latest_format {
    found.pack() == bytes
  }
}

// An old save keeps every number that it has, and has nothing to forgive. One of 40 bytes gets no
// bedtime.
pub proof fn an_old_save_loses_nothing(species: Species, bytes: [u8]) {
  claim if unpack(species, bytes) returns found and bytes[format_offset] != latest_format {
    found.pack()[1..bytes.size - 4] == bytes[1..bytes.size - 4] and found.life.grace == 0
  }

  claim if bytes.size != packed_size and unpack(species, bytes) returns found {
    found.life.nights is none and found.is_unsettled == (bytes[format_offset] == 1)
  }
}

pub proof fn a_changed_byte_is_refused(pet: Pet, species: Species, offset: Size, byte: u8) {
  require offset < packed_size, byte != pet.pack()[offset]

  spec saved = pet.pack()
  claim unpack(species, saved.with_item_at(offset, byte)) fails :damaged

  body = saved[..checksum_offset]
  prove saved.load_le32(checksum_offset) == crc.crc32(0, body)
  if offset < checksum_offset { crc.crc32_shows_change(0, body, offset, byte) }
}

pub proof fn a_changed_byte_is_refused_in_any_format(
  saved: [u8],
  species: Species,
  offset: Size,
  byte: u8,
) {
  require offset < saved.size, byte != saved[offset]

  claim if unpack(species, saved) returns _ {
    unpack(species, saved.with_item_at(offset, byte)) fails :damaged
  }

  if offset < saved.size - 4 {
    crc.crc32_shows_change(0, saved[..saved.size - 4], offset, byte)
  }
}
