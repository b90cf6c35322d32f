import codec
import ./stock { pufflet }
import ./tests/helpers { save_from }

const sample: Pet = Pet {
  is_unsettled: true,
  species_id: 1,
  clock: 0x11_2233_4455,
  life: Life {
    age: 0x0102_0304,
    hunger: 0xa1_0101,
    fatigue: 0xa2_0202,
    digestion: 0xa3_0303,
    germs: 0xa4_0404,
    growth: 0xa5_0505,
    waiting: 0xa6_0606,
    upbringing: Upbringing { mistakes: 7, games: 9 },
    stage: :child,
    messes: 3,
    is_asleep: true,
    is_ill: true,
  },
}

const adult: Pet = Pet {
  ..sample,
  life: Life { ..sample.life, stage: :adult, growth: 0, is_departure_final: true },
  form_tag: 0xb1_b2b3,
  is_unsettled: false,
}

const sleeper: Pet = Pet {
  ..adult,
  life: Life { ..adult.life, nights: Nights { first_nightfall: 0x01_4142, length: 0x7e90 } },
}

const forgiver: Pet = Pet { ..sleeper, life: Life { ..sleeper.life, grace: 3601 } }

// These bytes were made separately, from the layout at the top of pet.stet.
fn in_format(number: Int) -> List<u8> {
  hex = match number {
    1 => "015e07090403020155443322110000000101a10202a20303a30404a40505a50606a601001cf26b55"
    2 => "02df07090403020155443322110000000101a10202a20303a30404a4b3b2b10606a6010032585881"
    3 => "03df07090403020155443322110000000101a10202a20303a30404a4b3b2b10606a60100"
      + "42410100907e000065cb3455"
    else => "04df07090403020155443322110000000101a10202a20303a30404a4b3b2b10606a60100"
      + "42410100907e221c24785f30"
  }

  save_from(hex)
}

// Returns a save with some of its bytes changed, and a checksum to match.
fn forged(saved: [u8], offset: Size, changes: [u8]) -> List<u8> {
  var bytes = copy saved
  bytes[offset..offset + changes.size].copy_from(changes)
  bytes.store_le32(bytes.size - 4, crc.crc32(0, bytes[..bytes.size - 4]))
  bytes
}

test "format 1, byte by byte" { expect unpack(pufflet, in_format(1)) == sample }

test "format 2 adds a departure, and an adult's tag in place of its growth" {
  expect unpack(pufflet, in_format(2)) == adult
}

test "format 3 adds a bedtime, and says whether a pet from format 1 is still unsettled" {
  expect unpack(pufflet, in_format(3)) == sleeper
  expect unpack(pufflet, forged(sample.pack(), 0, [3])) == sample
}

test "format 4 adds the time that's left to be forgiven" {
  expect forgiver.pack() == in_format(4) and unpack(pufflet, in_format(4)) == forgiver
  expect codec.hex(sample.pack())
    == "045e07090403020155443322110000000101a10202a20303a30404a40505a50606a60100"
      + "0000000000000100748784b4"
}

test "unpacking undoes packing" (life: Life, clock: Time, form_tag: Tag?, is_unsettled: Bool) {
  var pet = Pet { species_id: pufflet.id, clock, life, is_unsettled }
  if life.stage == :adult { (pet.life.growth, pet.form_tag) = (0, form_tag) }
  if is_unsettled { pet.life.is_departure_final = false }
  expect unpack(pufflet, pet.pack()) == pet
}

test "any change to one byte is refused" {
  saved = in_format(each(1..=4))
  for offset in 0..saved.size {
    for flipped in 1..=255 {
      var bytes = copy saved
      bytes[offset] ^= u8(flipped)
      expect unpack(pufflet, bytes) fails :damaged
    }
  }
}

test "a refusal says what's wrong" {
  saved = each(in_format(1), copy sample.pack()[..])
  expect unpack(pufflet, saved[..saved.size - 1]) fails Unreadable.wrong_size(saved.size - 1)
  expect unpack(pufflet, concat([saved, "x"])) fails Unreadable.wrong_size(saved.size + 1)
  expect unpack(pufflet, List.filled(saved.size, u8(0))) fails :damaged
  expect unpack(pufflet, forged(saved, 0, [0])) fails :unknown_format(0)
  expect unpack(pufflet, forged(saved, 0, [5])) fails :unknown_format(5)
  expect unpack(pufflet, forged(saved, 1, [128])) fails :damaged
  expect unpack(pufflet, forged(saved, 15, [128])) fails :damaged
  expect unpack(pufflet, forged(saved, 34, [5])) fails :other_species(5)
  expect "{Unreadable.wrong_size(39)}"
    == "a saved pet has 48 bytes, or 40 if it's old, and this has 39"
}

test "a save is damaged if its size doesn't suit its format" {
  expect unpack(pufflet, in_format(each(3, 4))[..40]) fails :damaged
  expect unpack(pufflet, forged(in_format(2), 0, [each(3, 4)])) fails :damaged
  expect unpack(pufflet, forged(sample.pack(), 0, [each(1, 2)])) fails :damaged
}

test "a save is damaged if its new fields are out of range" {
  saved = in_format(each(3, 4))
  expect unpack(pufflet, forged(saved, 36, u32(day).le_bytes())) fails :damaged
  expect unpack(pufflet, forged(saved, 40, u16(each(0, 3599, 43_201)).le_bytes())) fails :damaged
  expect unpack(pufflet, forged(saved, 42, u16(each(2 * 3602, 65_534)).le_bytes())) fails :damaged
  expect unpack(pufflet, forged(in_format(3), each(42, 43), [2])) fails :damaged
}
