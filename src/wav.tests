import codec
import ./recordings { word }

fn from_hex(digits: Str) -> List<u8> {
  codec.from_hex(digits.replace(" ", "")) else panic("it isn't hex")
}

fn chunk(id: Str, body: [u8]) -> List<u8> {
  concat([id, u32(body.size).le_bytes(), body, List.filled(body.size % 2, u8(0))])
}

fn riff(chunks: [u8]) -> List<u8> { chunk("RIFF", concat(["WAVE", chunks])) }

fn with_format(digits: Str) -> List<u8> {
  riff(chunk("fmt ", from_hex(digits)) + chunk("data", from_hex("0100 feff")))
}

const mono_8khz = "0100 0100 401f0000 803e0000 0200 1000"
const example = Audio { rate: 8000, samples: [1, -2] }

test "the format, worked by hand" {
  expect encode(example) == with_format(mono_8khz)
  expect decode(with_format(mono_8khz)) == example
}

test "decoding undoes encoding" (audio: Audio) { expect decode(encode(audio)) == audio }

test "other chunks are skipped, with their padding" {
  note = chunk("LIST", "odd")
  expect decode(riff(concat([note, encode(example)[12..], note]))) == example
}

test "the extensible header is read" {
  start = "feff 0100 401f0000 803e0000 0200 1000 1600 1000 04000000"
  expect decode(with_format("{start} 0100 000000001000800000aa00389b71")) == example
  expect decode(with_format("{start} 0300 000000001000800000aa00389b71")) fails :not_16_bit_pcm
  expect decode(with_format(start)) fails :malformed
}

test "other formats are refused" {
  expect decode("This is a text file.") fails :not_wav
  expect decode(with_format("0100 0200 401f0000 007d0000 0400 1000")) fails :not_mono
  expect decode(with_format("0100 0100 401f0000 401f0000 0100 0800")) fails :not_16_bit_pcm
}

test "impossible files are refused" {
  expect decode(with_format("0100 0100 00000000 00000000 0200 1000")) fails :malformed
  expect decode(with_format("0100")) fails :malformed
  expect decode(riff(chunk("data", [0, 0]))) fails :malformed
  expect decode(riff(chunk("fmt ", from_hex(mono_8khz)) + chunk("data", [0]))) fails :malformed
}

test "a recording whose sizes were never filled in isn't taken for an empty one" {
  var file = encode(Audio { rate: 8000, samples: [] })
  expect decode(riff(file[12..] + chunk("LIST", "odd"))).samples == []
  expect decode(concat([file, [0, 0, 0, 0]])) fails :malformed

  file.extend(encode(example)[header_size..])
  expect decode(file) fails :uncounted
  expect decode(concat(["RIFF", [0, 0, 0, 0], file[8..]])) fails :uncounted
}

fn chunks_of(samples: List<i16>) -> List<u8> { encode(Audio { rate: 8000, samples })[12..] }

test "a file is refused if it has sound that its data chunk doesn't count" {
  samples = word(1500, seed: each(0..4)) + [1]
  shape = each(0..4)
  for counted in 0..samples.size {
    (start, rest) = (chunks_of(samples[..counted]), chunks_of(samples[counted..]))
    file = match shape {
      0 => riff(start) + rest[32..]     // Neither size counts the rest.
      1 => riff(start + rest[32..])     // Only the file's size does.
      2 => riff(start + rest[24..])     // It's in a second data chunk.
      else => riff(start) + riff(rest)  // It's in a second file, which was joined to the first.
    }

    expect decode(file) fails :uncounted
  }
}

test "tags and padding after the samples don't get a recording refused" {
  tags = chunk("LIST", "odd") + chunk("cue ", "") + chunk("id3 ", each("odd", "even"))
  id3v1 = concat(["TAG", List.filled(125, u8('x'))])
  ending = each(List<u8>(), List.filled(1, u8(0)), List.filled(509, u8(0)), id3v1)
  chunks = chunks_of(example.samples)
  expect decode(riff(chunks) + ending) == example
  expect decode(riff(chunks + tags) + ending) == example

  // Some programs don't count the tags that they add, or don't pad the last one.
  expect decode(riff(chunks) + tags + ending) == example
  expect decode(riff(chunks + chunk("LIST", "odd")[..11])) == example
}

test "a file that's cut short anywhere is refused" {
  file = encode(example)
  for size in 12..file.size { expect decode(file[..size]) fails :truncated }
}
