// A pet, its clock, and the 48 bytes that hold them. Numbers are stored lowest byte first.
//
//   offset  size
//    0      1     the format, which is 4
//    1      1     from the lowest bit: stage (2), messes (2), asleep, digesting, ill, departed
//    2      1     care mistakes
//    3      1     games
//    4      4     age
//    8      8     the latest time that the pet has seen
//   16      6 x 3 hunger, fatigue, digestion, germs, growth and waiting. An adult has stopped
//                 growing, and has its form's tag in place of growth.
//   34      2     the species' id
//   36      4     the age at which its nights fall, less any whole days, or 0 if it has no bedtime
//   40      2     the length of a night, or 0 if it has no bedtime
//   42      2     from the lowest bit: whether it comes from format 1 and hasn't been visited
//                 since, and its grace (15)
//   44      4     the CRC-32 of all of the above
//
// Earlier formats are only read. Format 3 has 0 for the grace. Formats 1 and 2 have 40 bytes, with
// the CRC-32 right after the species' id. Format 1 has 0 for the tag and for `departed`, however
// the pet is.

import crc
import ./bedtime { NightLength, Nights, day }
import ./forms { Tag, kept_form, tag_of }
import ./life { Grace, Life, Stage }
import ./species { Form, Level, Species, Upbringing }

const latest_format = 4
const checksum_offset = 44
const old_size = 40

pub const packed_size = 48

pub type Packed = [u8; packed_size]

// A reading of the app's clock, in seconds. It may count from any moment, such as 1970 or power-on.
pub type Time = Int where it >= 0

type Format = u8 where 1 <= it <= latest_format

pub data Pet {
  species_id: u16,
  clock: Time,
  life: Life = Life {},
  form_tag: Tag? = none,
  is_unsettled: Bool = false,  // It comes from format 1, and no visit has settled it yet.
}

// Whether a pet is one that `unpack` could return for a species.
pub spec fn Pet.can_be_saved(self, species: Species) -> Bool {
  @species_id == species.id
    and if @life.stage == :adult { @life.growth == 0 } else { @form_tag is none }
    and not (@is_unsettled and @life.is_departure_final)
}

// Returns the pet with any adult form and any departure on record, so that no later table can
// change them. Neither can change under one table, so it's enough to do this at the end of each
// visit.
pub fn Pet.settled(self, species: Species, form: Form) -> Pet {
  Pet {
    ..self,
    life: Life { ..@life, is_departure_final: @life.has_departed(species) },
    form_tag: if @life.stage == :adult { tag_of(form.name) } else { none },
    is_unsettled: false,
  }
}

pub spec fn Pet.form_in(self, species: Species) -> Form {
  kept_form(species, @form_tag, @life.upbringing)
}

pub spec fn Pet.settled_by(self, species: Species) -> Pet { @settled(species, @form_in(species)) }

pub type Unreadable = wrong_size(Size) | unknown_format(u8) | damaged | other_species(u16)

Unreadable is Shown {
  fn text(self) -> Text {
    match self {
      :wrong_size(size) => {
        "a saved pet has {packed_size} bytes, or {old_size} if it's old, and this has {size}"
      }
      :unknown_format(number) => "the saved pet is in format {number}, and only 1 to 4 are known"
      :damaged => "the saved pet is damaged"
      :other_species(id) => "the saved pet belongs to another species, whose id is {id}"
    }
  }
}

pub fn Pet.pack(self) -> Packed {
  life = @life
  var bytes = [u8(0); packed_size]
  bytes[0] = latest_format
  bytes[1] = u8(
    Int(life.stage)
      + life.messes * 4
      + Int(life.is_asleep) * 16
      + Int(life.is_digesting) * 32
      + Int(life.is_ill) * 64
      + Int(life.is_departure_final) * 128
  )
  bytes[2] = u8(life.upbringing.mistakes)
  bytes[3] = u8(life.upbringing.games)
  bytes.store_le32(4, u32(life.age))
  bytes.store_le64(8, u64(@clock))
  store_level(edit bytes, 16, life.hunger)
  store_level(edit bytes, 19, life.fatigue)
  store_level(edit bytes, 22, life.digestion)
  store_level(edit bytes, 25, life.germs)
  store_level(edit bytes, 28, @form_tag else life.growth)
  store_level(edit bytes, 31, life.waiting)
  bytes.store_le16(34, @species_id)
  if life.nights is some(nights) {
    bytes.store_le32(36, u32(nights.first_nightfall))
    bytes.store_le16(40, u16(nights.length))
  }

  bytes.store_le16(42, u16(Int(@is_unsettled) + life.grace * 2))
  bytes.store_le32(checksum_offset, crc.crc32(0, bytes[..checksum_offset]))
  bytes
}

// Meters aren't checked against the table, so that a pet survives a change to its species' numbers.
pub fn unpack(species: Species, bytes: [u8]) -> Pet fails Unreadable {
  claim if succeeds { result.can_be_saved(species) }

  if bytes.size != packed_size and bytes.size != old_size { fail :wrong_size(bytes.size) }
  if bytes.load_le32(bytes.size - 4) != crc.crc32(0, bytes[..bytes.size - 4]) { fail :damaged }
  format = Format.of(bytes[0]) else fail :unknown_format(bytes[0])
  if (format >= 3) != (bytes.size == packed_size) { fail :damaged }

  var nights: Nights? = none, is_unsettled = format == 1, grace: Grace = 0
  if format >= 3 {
    grace = Grace.of(bytes.load_le16(42) / 2) else fail :damaged
    if format == 3 and grace > 0 { fail :damaged }
    (nights, is_unsettled) = (load_nights(bytes), bytes.load_le16(42) % 2 == 1)
  }

  flags = Int(bytes[1])
  clock = bytes.load_le64(8)
  if (is_unsettled and flags >= 128) or clock >= 1 << 63 { fail :damaged }

  species_id = bytes.load_le16(34)
  if species_id != species.id { fail :other_species(species_id) }

  stage = Stage.all[flags % 4]
  growth_or_tag = load_level(bytes, 28)
  life = Life {
    age: bytes.load_le32(4),
    hunger: load_level(bytes, 16),
    fatigue: load_level(bytes, 19),
    digestion: load_level(bytes, 22),
    germs: load_level(bytes, 25),
    growth: if stage == :adult { 0 } else { growth_or_tag },
    waiting: load_level(bytes, 31),
    grace,
    upbringing: Upbringing { mistakes: bytes[2], games: bytes[3] },
    stage,
    messes: flags / 4 % 4,
    is_asleep: flags / 16 % 2 == 1,
    is_digesting: flags / 32 % 2 == 1,
    is_ill: flags / 64 % 2 == 1,
    is_departure_final: flags / 128 == 1,
    nights,
  }

  form_tag = if stage == :adult { Tag.of(growth_or_tag) } else { none }
  Pet { species_id, clock: Int(clock), life, form_tag, is_unsettled }
}

inline fn load_nights(bytes: [u8]) -> Nights? fails Unreadable {
  require bytes.size == packed_size

  first_nightfall = bytes.load_le32(36)
  if first_nightfall == 0 and bytes.load_le16(40) == 0 { return none }

  length = NightLength.of(bytes.load_le16(40)) else fail :damaged
  if first_nightfall >= day { fail :damaged }
  Nights { first_nightfall, length }
}

inline fn store_level(edit bytes: Packed, offset: Size, level: Level) {
  require offset + 3 <= packed_size

  bytes.store_le16(offset, u16(level % 65_536))
  bytes[offset + 2] = u8(level / 65_536)
}

inline fn load_level(bytes: [u8], offset: Size) -> Level {
  require offset + 3 <= bytes.size

  Int(bytes.load_le16(offset)) + Int(bytes[offset + 2]) * 65_536
}

pub proof fn unpacking_undoes_packing(pet: Pet, species: Species) {
  require pet.can_be_saved(species)

  claim unpack(species, pet.pack()) == pet
}

pub proof fn packing_undoes_unpacking(species: Species, bytes: [u8]) {
  claim if unpack(species, bytes) returns found and bytes[0] == latest_format {
    found.pack() == bytes
  }
}

// An old save keeps every number that it has, and has nothing to forgive. One of 40 bytes gets no
// bedtime.
pub proof fn an_old_save_loses_nothing(species: Species, bytes: [u8]) {
  claim if unpack(species, bytes) returns found and bytes[0] != latest_format {
    found.pack()[1..bytes.size - 4] == bytes[1..bytes.size - 4] and found.life.grace == 0
  }

  claim if bytes.size != packed_size and unpack(species, bytes) returns found {
    found.life.nights is none and found.is_unsettled == (bytes[0] == 1)
  }
}

pub proof fn a_changed_byte_is_refused(pet: Pet, species: Species, offset: Size, byte: u8) {
  require offset < packed_size, byte != pet.pack()[offset]

  spec saved = pet.pack()
  claim unpack(species, saved.with_item_at(offset, byte)) fails :damaged

  body = saved[..checksum_offset]
  prove saved.load_le32(checksum_offset) == crc.crc32(0, body)
  if offset < checksum_offset { crc.crc32_shows_change(0, body, offset, byte) }
}

pub proof fn a_changed_byte_is_refused_in_any_format(
  saved: [u8],
  species: Species,
  offset: Size,
  byte: u8,
) {
  require offset < saved.size, byte != saved[offset]

  claim if unpack(species, saved) returns _ {
    unpack(species, saved.with_item_at(offset, byte)) fails :damaged
  }

  if offset < saved.size - 4 {
    crc.crc32_shows_change(0, saved[..saved.size - 4], offset, byte)
  }
}
