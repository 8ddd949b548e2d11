// Puts an announcement together from a bank's fragments.
import ./bank { Bank }
import ./decoder { sound }
import ./fragment { Fragment }
import ./stream { unpacked }

// Each name that isn't in the bank, once.
pub data Missing { names: List<Text> }

pub fn join(bank: Bank, names: [Text]) -> Fragment {
  claim succeeds == every name in names { bank.fragments.has(name) }
  claim if succeeds { result.bytes == names.flat_map(name => bytes_of(bank, name)) }

  // Each fragment sounds as it does by itself.
  claim if succeeds {
    sound(unpacked(result.bytes)) == names.flat_map(name => sound(unpacked(bytes_of(bank, name))))
  }

  missing = names.filter(name => not bank.fragments.has(name))
  if not missing.is_empty() { fail Missing { names: Set.of(missing).keys() } }

  var joined = Fragment.empty()
  for at, next in names {
    invariant sound(unpacked(joined.bytes))
      == names[..at].flat_map(name => sound(unpacked(bytes_of(bank, name))))

    joined.append(bank.fragments[next])
  }

  joined
}

spec fn bytes_of(bank: Bank, name: Text) -> [u8] {
  if bank.fragments.get(name) is some(fragment) { fragment.bytes } else { [] }
}
