// Reads and writes WAV files of mono 16-bit PCM.
import cursor

must not panic

// A header also has the bytes for each second, which have to fit in 32 bits.
pub type SampleRate = Int where 1 <= it < 1 << 31

pub data Audio { rate: SampleRate, samples: List<i16> }

pub table Problem | message: Str {
  not_wav         | "it isn't a WAV file"
  truncated       | "the WAV file is cut short"
  uncounted       | "the WAV file has more in it than its header says"
  malformed       | "the WAV file is damaged"
  not_mono        | "it isn't mono"
  not_16_bit_pcm  | "it isn't 16-bit PCM"
}

const header_size = 44
const pcm_tag = 1
const extensible_tag = 0xFFFE
const id3v1_size = 128

// The most that the format's 32-bit sizes allow.
pub const max_samples = ((1 << 32) - 1 - (header_size - 8)) / 2

// No WAV file could hold a sound that's refused as too long.
pub proof fn holds_no_more(file: [u8], rate: Int, samples: [i16]) {
  claim if holds(file, rate, samples) { samples.size <= max_samples }
}

// A WAV file holds the rate and the samples that were put in it.
pub proof fn reads_back(audio: Audio) {
  require audio.samples.size <= max_samples

  claim decode(encode(audio)) == audio
}

pub proof fn has_one_file(first: [u8], second: [u8], rate: Int, samples: [i16]) {
  require holds(first, rate, samples), holds(second, rate, samples)

  claim first == second
}

// The file has the plain 44-byte header, and then the samples.
pub spec fn holds(file: [u8], rate: Int, samples: [i16]) -> Bool {
  file.size == 44 + 2 * samples.size
    and file[..4] == "RIFF".bytes
    and file.load_le32(4) == file.size - 8
    and file[8..12] == "WAVE".bytes
    and are_chunks_of(file[12..], rate, samples)
}

spec fn are_chunks_of(chunks: [u8], rate: Int, samples: [i16]) -> Bool {
  chunks.size == 32 + 2 * samples.size
    and chunks[..4] == "fmt ".bytes
    and chunks.load_le32(4) == 16
    and chunks[8..12] == [1, 0, 1, 0]
    and chunks.load_le32(12) == rate
    and chunks.load_le32(16) == 2 * rate
    and chunks[20..24] == [2, 0, 16, 0]
    and chunks[24..28] == "data".bytes
    and chunks.load_le32(28) == 2 * samples.size
    and every at, sample in samples { i16.wrap(chunks.load_le16(32 + 2 * at)) == sample }
}

pub fn decode(file: [u8]) -> Audio fails Problem {
  claim terminates
  claim every audio: Audio {
    if holds(file, audio.rate, audio.samples) { succeeds and result == audio }
  }

  if not (file.size >= 12 and file.starts_with("RIFF") and file[8..].starts_with("WAVE")) {
    fail :not_wav
  }

  audio = read_chunks(file[12..]) catch cursor.Error(_) { fail :truncated }

  // A recorder fills in the sizes last. If it's stopped first, they say that there are no samples,
  // and any silence that it had recorded looks like padding.
  if audio.samples.is_empty() and file.load_le32(4) != file.size - 8 { fail :malformed }
  audio
}

fn read_chunks(chunks: [u8]) -> Audio {
  claim every audio: Audio {
    if are_chunks_of(chunks, audio.rate, audio.samples) { succeeds and result == audio }
  }

  var input = cursor.new(chunks), rate: SampleRate? = none
  loop {
    invariant every audio: Audio {
      if are_chunks_of(chunks, audio.rate, audio.samples) {
        input.rest == chunks or (input.rest == chunks[24..] and rate == audio.rate)
      }
    }

    id = input.bytes(4)
    size = input.le32()
    body = input.bytes(size)
    if id == "fmt ".bytes { rate = read_format(body) }
    if id == "data".bytes {
      if size % 2 != 0 { fail Problem.malformed }
      if not is_soundless(input.rest) { fail Problem.uncounted }
      return Audio {
        rate: rate else fail Problem.malformed,
        samples: List.filled_by(body.size / 2, at => i16.wrap(body.load_le16(2 * at))),
      }
    }

    _ = input.bytes(size % 2)  // A chunk is padded to an even size.
  }
}

// What follows the samples may be other chunks, and then zeros or an ID3v1 tag. Anything else could
// be more of the recording.
fn is_soundless(ending: [u8]) -> Bool {
  var rest = ending
  while rest.any(byte => byte != 0) {
    if rest.size == id3v1_size and rest.starts_with("TAG") { return true }
    if rest.size < 8 { return false }
    (id, size) = (rest[..4], Int(rest.load_le32(4)))
    if not id.all(byte => byte is ' '..='~') or size > rest.size - 8 { return false }
    if id == "data".bytes or id == "RIFF".bytes { return false }
    rest = rest[min(8 + size + size % 2, rest.size)..]  // The last chunk may lack its padding.
  }

  true
}

fn read_format(body: [u8]) -> SampleRate fails Problem {
  if body.size < 16 { fail :malformed }
  var tag = body.load_le16(0)
  if tag == extensible_tag { tag = body.le16(24) else fail :malformed }
  (channels, rate, bits) = (body.load_le16(2), body.load_le32(4), body.load_le16(14))
  if channels != 1 { fail :not_mono }
  if tag != pcm_tag or bits != 16 { fail :not_16_bit_pcm }
  SampleRate.of(rate) else fail :malformed
}

pub fn encode(audio: Audio) -> List<u8> {
  require audio.samples.size <= max_samples

  claim holds(result, audio.rate, audio.samples)

  data_size = u32(2 * audio.samples.size)
  var file = List<u8>()
  file.extend("RIFF")
  file.put_le32(header_size - 8 + data_size)
  file.extend("WAVEfmt ")
  file.put_le32(16)
  file.put_le16(pcm_tag)
  file.put_le16(1)  // Channels
  file.put_le32(u32(audio.rate))
  file.put_le32(u32(2 * audio.rate))  // Bytes in a second
  file.put_le16(2)                    // Bytes in a sample
  file.put_le16(16)                   // Bits in a sample
  file.extend("data")
  file.put_le32(data_size)
  spec header = file
  for done, sample in audio.samples {
    invariant file.size == header_size + 2 * done and file[..header_size] == header
    invariant every at in 0..done {
      i16.wrap(file.load_le16(header_size + 2 * at)) == audio.samples[at]
    }

    file.put_le16(u16.wrap(sample))
  }

  file
}
