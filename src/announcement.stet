// Puts an announcement together from a bank's fragments, and pauses.
import ./bank { Bank }
import ./decoder { sound }
import ./fragment { Fragment }
import ./pause
import ./stream { codes_per_byte, unpacked }
import ./wav

// Each name that's neither in the bank nor a pause, once.
pub data Missing { names: List<Text> }

pub data TooLong {}

// Returns a WAV file, or else the joined codes.
pub fn render(bank: Bank, names: [Text], as_codes: Bool) -> List<u8> {
  claim succeeds == can_be_said(bank, names, as_codes)
  claim if succeeds { is_announcement(result, bank, names, as_codes) }

  missing = missing_from(bank, names)
  if not missing.is_empty() { fail Missing { names: Set.of(missing).keys() } }
  if is_too_long(bank, names, as_codes) { fail TooLong {} }

  joined = join(bank, names)
  if as_codes { return joined.bytes }
  wav.encode(wav.Audio { rate: bank.rate, samples: joined.play() })
}

pub fn missing_from(bank: Bank, names: [Text]) -> List<Text> {
  claim result.is_empty() == has_all(bank, names)

  names.filter(name => not bank.fragments.has(name) and pause.parse(name) is none)
}

pub fn is_too_long(bank: Bank, names: [Text], as_codes: Bool) -> Bool {
  not as_codes and sample_count(bank, names) > wav.max_samples
}

// A few words can ask for gigabytes of silence, so this measures them without joining them. What's
// missing takes no time.
pub fn sample_count(bank: Bank, names: [Text]) -> i128 {
  claim result == sound_of(bank, names).size

  var count: i128 = 0
  for name in names {
    if bank.fragments.get(name) is some(fragment) {
      count += fragment.sample_count()
    } else if pause.parse(name) is some(length) {
      count += codes_per_byte * pause.byte_count(length, bank.rate)
    }
  }

  count
}

fn join(bank: Bank, names: [Text]) -> Fragment {
  proved require has_all(bank, names)

  claim result.bytes == codes_of(bank, names)
  claim sound(unpacked(result.bytes)) == sound_of(bank, names)

  var joined = Fragment.empty()
  for at, next in names {
    invariant sound(unpacked(joined.bytes)) == sound_of(bank, names[..at])

    if bank.fragments.get(next) is some(fragment) {
      joined.append(fragment)
    } else if pause.parse(next) is some(length) {
      joined.append(Fragment.silence(pause.byte_count(length, bank.rate)))
    }
  }

  joined
}

// A pause is pure silence, and what's around it sounds as it does without it.
pub proof fn pause_is_silent(bank: Bank, first: [Text], name: Text, last: [Text]) {
  require not bank.fragments.has(name)

  claim every sample in sound_of(bank, [name]) { sample == 0 }
  claim sound_of(bank, first + [name] + last)
    == sound_of(bank, first) + sound_of(bank, [name]) + sound_of(bank, last)

  stream.zeros_are_silent(bytes_of(bank, name))
}

// An announcement can only be written one way, so `say` and `timetable` agree byte for byte.
pub proof fn is_unique(first: [u8], second: [u8], bank: Bank, names: [Text], as_codes: Bool) {
  require is_announcement(first, bank, names, as_codes)
  require is_announcement(second, bank, names, as_codes)

  claim first == second

  if not as_codes {
    wav.has_one_file(first, second, bank.rate, sound_of(bank, names))
  }
}

pub proof fn holds_for_equal_banks(output: [u8], bank: Bank, names: [Text], as_codes: Bool) {
  require is_announcement(output, bank, names, as_codes)

  claim every other: Bank {
    if other == bank { is_announcement(output, other, names, as_codes) }
  } by {
    if other == bank { plays_the_same(bank, other, names) }
  }
}

proof fn plays_the_same(bank: Bank, other: Bank, names: [Text]) {
  require other == bank

  claim codes_of(other, names) == codes_of(bank, names)
  claim sound_of(other, names) == sound_of(bank, names)

  if names.last() is some(last) {
    prove identical(bytes_of(other, last), bytes_of(bank, last))
    plays_the_same(bank, other, names[..names.size - 1])
  }
}

// Nothing is missing, and the output is the joined codes or a WAV file of their sounds.
pub spec fn is_announcement(output: [u8], from: Bank, wanted: [Text], as_codes: Bool) -> Bool {
  has_all(from, wanted)
    and if as_codes {
      output == codes_of(from, wanted)
    } else {
      wav.holds(output, from.rate, sound_of(from, wanted))
    }
}

pub spec fn can_be_said(bank: Bank, names: [Text], as_codes: Bool) -> Bool {
  has_all(bank, names) and (as_codes or sound_of(bank, names).size <= wav.max_samples)
}

pub spec fn has_all(bank: Bank, names: [Text]) -> Bool {
  every name in names { bank.fragments.has(name) or pause.parse(name) is not none }
}

// The codes of the named fragments and pauses, in order.
pub spec fn codes_of(bank: Bank, names: [Text]) -> [u8] {
  names.flat_map(name => bytes_of(bank, name))
}

// The named fragments and pauses in order, each as it sounds by itself.
pub spec fn sound_of(bank: Bank, names: [Text]) -> [i16] {
  names.flat_map(name => sound(unpacked(bytes_of(bank, name))))
}

spec fn bytes_of(bank: Bank, name: Text) -> [u8] {
  if bank.fragments.get(name) is some(fragment) { return fragment.bytes }
  length = pause.parse(name) else return []
  range_list(0, (length * bank.rate).ceil_div(4000)).map(_ => u8(0))
}
