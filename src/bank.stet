// A phrase bank and its file. Numbers are little-endian, and sizes are LEB128.
//
//   4 bytes  "EKI1"
//   4 bytes  the sample rate
//   for each fragment
//            the size of its name, and the name in UTF-8
//            the size of its codes in bytes, and the codes
//   4 bytes  the CRC-32 of all that comes before
import crc
import cursor
import parallel
import ./fragment { Fragment }
import ./wav { SampleRate }

must not panic

const magic = "EKI1"
const checksum_size = 4

pub data Bank { rate: SampleRate, fragments: Map<Text, Fragment> }

data Entry { name: Str, codes: [u8] }

pub table Problem | message: Str {
  not_bank        | "it isn't a phrase bank"
  bad_checksum    | "the bank is damaged or cut short"
  malformed       | "the bank isn't laid out correctly"
  repeated_name   | "two of the bank's fragments have the same name"
  not_at_rest     | "one of the bank's fragments doesn't end at rest"
}

pub fn encode(bank: Bank) -> List<u8> {
  var file = copy magic.bytes
  file.put_le32(u32(bank.rate))
  for name, fragment in bank.fragments {
    cursor.put_length_prefixed(edit file, name)
    cursor.put_length_prefixed(edit file, fragment.bytes)
  }

  file.put_le32(crc.crc32(0, file))
  file
}

pub fn decode(file: [u8]) -> Bank fails Problem {
  if not file.starts_with(magic) { fail :not_bank }
  end = file.size - checksum_size
  if end < magic.size or file.le32(end) != crc.crc32(0, file[..end]) { fail :bad_checksum }
  read_contents(file[magic.size..end]) catch cursor.Error(_) { fail :malformed }
}

fn read_contents(contents: [u8]) -> Bank {
  var input = cursor.new(contents), entries = List<Entry>()
  rate = SampleRate.of(input.le32()) else fail Problem.malformed
  while not input.is_at_end() {
    name = input.length_prefixed().utf8() else fail Problem.malformed
    entries.push(Entry { name, codes: input.length_prefixed() })
  }

  // This runs the decoder over every code, which is most of the time that loading takes.
  checked = parallel.map(entries, entry => {
    fragment = Fragment.from_bytes(entry.codes) else fail Problem.not_at_rest
    ("{entry.name}", fragment)
  })

  fragments = Map.of_pairs(checked)
  if fragments.size < entries.size { fail Problem.repeated_name }
  Bank { rate, fragments }
}
