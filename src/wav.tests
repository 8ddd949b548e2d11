import codec

fn from_hex(digits: Str) -> List<u8> {
  codec.from_hex(digits.replace(" ", "")) else panic("it isn't hex")
}

fn chunk(id: Str, body: [u8]) -> List<u8> {
  concat([id, u32(body.size).le_bytes(), body, List.filled(body.size % 2, u8(0))])
}

fn riff(chunks: [u8]) -> List<u8> { chunk("RIFF", concat(["WAVE", chunks])) }

fn with_format(digits: Str) -> List<u8> {
  riff(chunk("fmt ", from_hex(digits)) + chunk("data", from_hex("0100 feff")))
}

const mono_8khz = "0100 0100 401f0000 803e0000 0200 1000"
const example = Audio { rate: 8000, samples: [1, -2] }

test "the format, worked by hand" {
  expect encode(example) == with_format(mono_8khz)
  expect decode(with_format(mono_8khz)) == example
}

test "decoding undoes encoding" (audio: Audio) { expect decode(encode(audio)) == audio }

test "other chunks are skipped, with their padding" {
  note = chunk("LIST", "odd")
  expect decode(riff(concat([note, encode(example)[12..], note]))) == example
}

test "the extensible header is read" {
  start = "feff 0100 401f0000 803e0000 0200 1000 1600 1000 04000000"
  expect decode(with_format("{start} 0100 000000001000800000aa00389b71")) == example
  expect decode(with_format("{start} 0300 000000001000800000aa00389b71")) fails :not_16_bit_pcm
  expect decode(with_format(start)) fails :malformed
}

test "other formats are refused" {
  expect decode("This is a text file.") fails :not_wav
  expect decode(with_format("0100 0200 401f0000 007d0000 0400 1000")) fails :not_mono
  expect decode(with_format("0100 0100 401f0000 401f0000 0100 0800")) fails :not_16_bit_pcm
}

test "impossible files are refused" {
  expect decode(with_format("0100 0100 00000000 00000000 0200 1000")) fails :malformed
  expect decode(with_format("0100")) fails :malformed
  expect decode(riff(chunk("data", [0, 0]))) fails :malformed
  expect decode(riff(chunk("fmt ", from_hex(mono_8khz)) + chunk("data", [0]))) fails :malformed
}

test "a recording whose sizes were never filled in isn't taken for an empty one" {
  var file = encode(Audio { rate: 8000, samples: [] })
  expect decode(riff(file[12..] + chunk("LIST", "odd"))).samples == []

  file.extend(encode(example)[header_size..])
  expect decode(file) fails :malformed
  expect decode(concat(["RIFF", [0, 0, 0, 0], file[8..]])) fails :malformed
}

test "a file that's cut short anywhere is refused" {
  file = encode(example)
  for size in 12..file.size { expect decode(file[..size]) fails :truncated }
}
