// Recordings for tests.
import math { tau }
import random

// A vowel of sorts: two resonances that are struck once in each period.
pub fn vowel(size: Size, peak: F64, period: Int = 70) -> List<i16> {
  List.filled_by(size, at => {
    age = F64(at % period)
    ringing = 0.7 * (tau * age / 19.0).sin() + 0.3 * (tau * age / 11.0).sin()
    level = (peak * ringing * (-age / 30.0).exp()).round().to_int(-32768, 32767)
    i16(level else panic("the peak is too high"))
  })
}

// A word of sorts, which never repeats: vowels, hisses and pauses of many lengths and levels. Each
// begins and ends abruptly.
pub fn word(size: Size, seed: Int) -> List<i16> {
  var rng = random.new(seed), samples = List<i16>()
  while samples.size < size {
    (length, peak) = (rng.between(30, 900), rng.between(100, 30000))
    match rng.below(5) {
      0 => samples.grow_by(length, 0)
      1 => for _ in 0..length { samples.push(i16(rng.between(-peak, peak) / 8)) }
      else => samples.extend(vowel(length, F64(peak), period: rng.between(50, 130)))
    }
  }

  samples[..size]
}
