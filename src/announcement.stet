// Puts an announcement together from a bank's fragments, and pauses.
import ./bank { Bank }
import ./decoder { sound }
import ./fragment { Fragment }
import ./pause
import ./stream { unpacked }

// Each name that's neither in the bank nor a pause, once.
pub data Missing { names: List<Text> }

pub fn join(bank: Bank, names: [Text]) -> Fragment {
  claim succeeds == has_all(bank, names)
  claim if succeeds { result.bytes == codes_of(bank, names) }
  claim if succeeds { sound(unpacked(result.bytes)) == sound_of(bank, names) }

  missing = names.filter(name => not bank.fragments.has(name) and pause.parse(name) is none)
  if not missing.is_empty() { fail Missing { names: Set.of(missing).keys() } }

  var joined = Fragment.empty()
  for at, next in names {
    invariant sound(unpacked(joined.bytes)) == sound_of(bank, names[..at])

    if bank.fragments.get(next) is some(fragment) {
      joined.append(fragment)
    } else if pause.parse(next) is some(length) {
      joined.append(Fragment.silence(pause.byte_count(length, bank.rate)))
    }
  }

  joined
}

pub spec fn has_all(bank: Bank, names: [Text]) -> Bool {
  every name in names { bank.fragments.has(name) or pause.parse(name) is not none }
}

// The codes of the named fragments and pauses, in order.
pub spec fn codes_of(bank: Bank, names: [Text]) -> [u8] {
  names.flat_map(name => bytes_of(bank, name))
}

// The named fragments and pauses in order, each as it sounds by itself.
pub spec fn sound_of(bank: Bank, names: [Text]) -> [i16] {
  names.flat_map(name => sound(unpacked(bytes_of(bank, name))))
}

spec fn bytes_of(bank: Bank, name: Text) -> [u8] {
  if bank.fragments.get(name) is some(fragment) { return fragment.bytes }
  length = pause.parse(name) else return []
  range_list(0, (length * bank.rate).ceil_div(4000)).map(_ => u8(0))
}
