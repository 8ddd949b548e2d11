import ./decoder { Code }

const rate_8khz: [u8; 4] = [0x40, 0x1f, 0, 0]

// The fragment "a", which plays 2, 0, 1, -1, 1, 0, 0, 0.
const stored: [u8; 5] = [1, 'a', 2, 0b11_00_01_10, 0b00_00_01_00]

fn file_of(contents: [u8]) -> List<u8> {
  start = concat(["EKI1", contents])
  concat([start, crc.crc32(0, start).le_bytes()])
}

test "the format, worked by hand" {
  bank = Bank { rate: 8000, fragments: Map.of_pairs([("a", Fragment.with_tail([2]))]) }
  expect encode(bank) == file_of(concat([rate_8khz, stored]))
}

test "decoding undoes encoding" (rate: SampleRate, voices: List<(Text, List<u8>)>) {
  fragments = Map.of(voices, ((name, numbers)) => {
    (name, Fragment.with_tail(numbers.map(number => Code(number % 4))))
  })

  decoded = decode(encode(Bank { rate, fragments }))
  expect decoded == Bank { rate, fragments }
  expect decoded.fragments.keys() == fragments.keys()
}

test "a bank with any bit flipped, or cut short anywhere, is refused" {
  var file = file_of(concat([rate_8khz, stored]))
  at = each(0..17)
  if each(false, true) { file.truncate(at) } else { file[at] ^= u8(1) << each(0..8) }
  if at < 4 { expect decode(file) fails :not_bank } else { expect decode(file) fails :bad_checksum }
}

test "a correct checksum doesn't excuse wrong contents" {
  expect decode(file_of([0, 0, 0, 0])) fails :malformed
  expect decode(file_of(concat([rate_8khz, stored[..4]]))) fails :malformed
  expect decode(file_of(concat([rate_8khz, [1, 0xff, 0]]))) fails :malformed
  expect decode(file_of(concat([rate_8khz, stored, stored]))) fails :repeated_name
  expect decode(file_of(concat([rate_8khz, [1, 'a', 1, stored[3]]]))) fails :not_at_rest
}
