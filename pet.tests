import codec
import ./stock { pufflet }

const sample: Pet = Pet {
  format: 1,
  species_id: 1,
  clock: 0x11_2233_4455,
  life: Life {
    age: 0x0102_0304,
    hunger: 0xa1_0101,
    fatigue: 0xa2_0202,
    digestion: 0xa3_0303,
    germs: 0xa4_0404,
    growth: 0xa5_0505,
    waiting: 0xa6_0606,
    upbringing: Upbringing { mistakes: 7, games: 9 },
    stage: :child,
    messes: 3,
    is_asleep: true,
    is_ill: true,
  },
}

// Returns the sample's bytes with one of them changed, and a checksum to match.
fn forged(offset: Size, byte: u8) -> Packed {
  var bytes = sample.pack()
  bytes[offset] = byte
  bytes.store_le32(36, crc.crc32(0, bytes[..36]))
  bytes
}

// These bytes were made separately, from the layout at the top of pet.stet.
test "format 1, byte by byte" {
  expect codec.hex(sample.pack())
    == "015e07090403020155443322110000000101a10202a20303a30404a40505a50606a601001cf26b55"
}

test "format 2 adds a departure, and an adult's tag in place of its growth" {
  life = Life { ..sample.life, stage: :adult, growth: 0, is_departure_final: true }
  expect codec.hex(Pet { ..sample, format: 2, life, form_tag: 0xb1_b2b3 }.pack())
    == "02df07090403020155443322110000000101a10202a20303a30404a4b3b2b10606a6010032585881"
}

test "unpacking undoes packing" (life: Life, clock: Time, form_tag: Tag?, format: Format) {
  var pet = Pet { species_id: pufflet.id, clock, life, format }
  if life.stage == :adult { (pet.life.growth, pet.form_tag) = (0, form_tag) }
  if format == 1 { pet.life.is_departure_final = false }
  expect unpack(pufflet, pet.pack()) == pet
}

test "any change to one byte is refused" {
  for offset in 0..packed_size {
    for flipped in 1..=255 {
      var bytes = sample.pack()
      bytes[offset] ^= u8(flipped)
      expect unpack(pufflet, bytes) fails :damaged
    }
  }
}

test "a refusal says what's wrong" {
  expect unpack(pufflet, sample.pack()[..39]) fails :wrong_size(39)
  expect unpack(pufflet, concat([sample.pack()[..], "x"])) fails :wrong_size(41)
  expect unpack(pufflet, [u8(0); 40]) fails :damaged
  expect unpack(pufflet, forged(0, 0)) fails :unknown_format(0)
  expect unpack(pufflet, forged(0, 3)) fails :unknown_format(3)
  expect unpack(pufflet, forged(1, 128)) fails :damaged
  expect unpack(pufflet, forged(15, 128)) fails :damaged
  expect unpack(pufflet, forged(34, 5)) fails :other_species(5)
  expect "{Unreadable.wrong_size(39)}" == "a saved pet has 40 bytes, and this has 39"
}
