// Recordings for tests.
import math { tau }

// A vowel of sorts: two resonances that are struck every 70 samples.
pub fn vowel(size: Size, peak: F64) -> List<i16> {
  List.filled_by(size, at => {
    age = F64(at % 70)
    ringing = 0.7 * (tau * age / 19.0).sin() + 0.3 * (tau * age / 11.0).sin()
    level = (peak * ringing * (-age / 30.0).exp()).round().to_int(-32768, 32767)
    i16(level else panic("the peak is too high"))
  })
}
