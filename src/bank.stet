// A phrase bank and its file. Numbers are little-endian, and sizes are LEB128.
//
//   4 bytes  "EKI1"
//   4 bytes  the sample rate
//   for each fragment
//            the size of its name, and the name in UTF-8, which `say` only finds if it's in NFC
//            the size of its codes in bytes, and the codes
//   4 bytes  the CRC-32 of all that comes before
import crc
import cursor
import leb128
import parallel
import ./fragment { Fragment }
import ./wav { SampleRate }

must not panic

pub const magic = "EKI1"
const checksum_size = 4

pub data Bank { rate: SampleRate, fragments: Map<Text, Fragment> }

// A fragment as it's found in the file, before its codes are checked.
data StoredFragment { name: Str, codes: [u8] }

pub table Problem | message: Str {
  not_bank        | "it isn't a phrase bank"
  bad_checksum    | "the bank is damaged or cut short"
  malformed       | "the bank isn't laid out correctly"
  repeated_name   | "two of the bank's fragments have the same name"
  not_at_rest     | "one of the bank's fragments doesn't end at rest"
}

// A bank gives back what was put in it, in the same order.
pub proof fn reads_back(bank: Bank) { claim is_same(decode(encode(bank)), bank) }

// A bank that's damaged in any one byte is refused.
pub proof fn refuses_changed_byte(good: [u8], damaged: [u8], at: Size, byte: u8) {
  require at < good.size, byte != good[at], damaged == good.with_item_at(at, byte)

  claim if decode(good) succeeds { decode(damaged) fails }

  end = good.size - checksum_size
  if at < end { crc.crc32_shows_change(0, good[..end], at, byte) }
}

pub spec fn is_same(first: Bank, second: Bank) -> Bool {
  first == second and first.fragments.entry_list() == second.fragments.entry_list()
}

// The file that holds a bank.
pub spec fn file_bytes(bank: Bank) -> [u8] {
  start = "EKI1".bytes + contents_bytes(bank)
  start + le32_bytes(crc.crc32_of(0, start))
}

spec fn contents_bytes(bank: Bank) -> [u8] {
  le32_bytes(u32(bank.rate)) + fragments_bytes(bank.fragments.entry_list())
}

spec fn fragments_bytes(saved: [MapEntry<Text, Fragment>]) -> [u8] {
  saved.flat_map(fragment_bytes)
}

spec fn fragment_bytes(saved: MapEntry<Text, Fragment>) -> [u8] {
  field_bytes(saved.key.bytes) + field_bytes(saved.value.bytes)
}

spec fn field_bytes(field: [u8]) -> [u8] { leb128.encoding(field.size) + field }

spec fn le32_bytes(n: u32) -> [u8] {
  [u8.wrap(n), u8.wrap(n >> 8), u8.wrap(n >> 16), u8.wrap(n >> 24)]
}

pub fn encode(bank: Bank) -> List<u8> {
  claim result == file_bytes(bank)

  var file = copy magic.bytes
  file.put_le32(u32(bank.rate))
  for name, fragment in bank.fragments {
    cursor.put_length_prefixed(edit file, name)
    cursor.put_length_prefixed(edit file, fragment.bytes)
  }

  file.put_le32(crc.crc32(0, file))
  file
}

pub fn decode(file: [u8]) -> Bank fails Problem {
  claim terminates
  claim every bank: Bank {
    if file == file_bytes(bank) { succeeds and is_same(result, bank) }
  }

  // A file is refused unless it ends with the checksum of the rest.
  claim if succeeds {
    file.size >= 8 and file.le32(file.size - 4) == crc.crc32_of(0, file[..file.size - 4])
  }

  if not file.starts_with(magic) { fail :not_bank }
  end = file.size - checksum_size
  if end < magic.size or file.le32(end) != crc.crc32(0, file[..end]) { fail :bad_checksum }
  read_contents(file[magic.size..end]) catch cursor.Error(_) { fail :malformed }
}

fn read_contents(contents: [u8]) -> Bank {
  claim every bank: Bank {
    if contents == contents_bytes(bank) { succeeds and is_same(result, bank) }
  }

  var input = cursor.new(contents)
  rate = SampleRate.of(input.le32()) else fail Problem.malformed
  Bank { rate, fragments: check_fragments(read_fragments(input.rest)) }
}

spec fn is_read_from(found: StoredFragment, saved: MapEntry<Text, Fragment>) -> Bool {
  found.name == saved.key and found.codes == saved.value.bytes
}

spec fn are_read_from(stored: [StoredFragment], saved: [MapEntry<Text, Fragment>]) -> Bool {
  stored.size == saved.size and every at, found in stored { is_read_from(found, saved[at]) }
}

fn read_fragments(bytes: [u8]) -> List<StoredFragment> {
  claim every saved: List<MapEntry<Text, Fragment>> {
    if bytes == fragments_bytes(saved) { succeeds and are_read_from(result, saved) }
  }

  var input = cursor.new(bytes), stored = List<StoredFragment>()
  while not input.is_at_end() {
    invariant every saved: List<MapEntry<Text, Fragment>> {
      if bytes == fragments_bytes(saved) {
        stored.size <= saved.size
          and are_read_from(stored, saved[..stored.size])
          and input.rest == fragments_bytes(saved[stored.size..])
      }
    }

    stored.push(read_fragment(edit input))
  }

  stored
}

fn read_fragment(edit input: cursor.Cursor) -> StoredFragment {
  claim every saved: MapEntry<Text, Fragment> {
    if (old input.rest).starts_with(fragment_bytes(saved)) {
      succeeds
        and is_read_from(result, saved)
        and old input.rest == fragment_bytes(saved) + input.rest
    }
  }

  name = input.length_prefixed().utf8() else fail Problem.malformed
  StoredFragment { name, codes: input.length_prefixed() }
}

fn check_fragments(stored: [StoredFragment]) -> Map<Text, Fragment> {
  claim every saved: Map<Text, Fragment> {
    if are_read_from(stored, saved.entry_list()) {
      succeeds and result == saved and result.entry_list() == saved.entry_list()
    }
  }

  // This runs the decoder over every code, which is most of the time that loading takes.
  checked = parallel.map(stored, found => {
    Fragment.from_bytes(found.codes) else fail Problem.not_at_rest
  })

  var fragments = Map<Text, Fragment>()
  for at, fragment in take checked {
    invariant are_read_from(stored[..at], fragments.entry_list())

    if fragments.has(stored[at].name) { fail Problem.repeated_name }
    fragments[stored[at].name] = fragment
  }

  fragments
}
