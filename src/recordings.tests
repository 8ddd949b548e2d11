// Recordings for tests, and the fragment that one should become.
import math { tau }
import random
import ./coder
import ./fade
import ./fragment { Fragment }
import ./wav { Audio, SampleRate }

pub fn fragment_of(rate: SampleRate, samples: [i16]) -> Fragment {
  coder.encode(fade.faded(Audio { rate, samples }).samples).fragment
}

// A vowel of sorts: two resonances that are struck once in each period.
pub fn vowel(size: Size, peak: F64, period: Int = 70) -> List<i16> {
  List.filled_by(size, at => {
    age = F64(at % period)
    ringing = 0.7 * (tau * age / 19.0).sin() + 0.3 * (tau * age / 11.0).sin()
    level = (peak * ringing * (-age / 30.0).exp()).round().to_int(-32768, 32767)
    i16(level else panic("the peak is too high"))
  })
}

// A word of sorts, which never repeats: vowels, hisses and pauses of many lengths and levels. Each
// begins and ends abruptly.
pub fn word(size: Size, seed: Int) -> List<i16> {
  var rng = random.new(seed), samples = List<i16>()
  while samples.size < size {
    (length, peak) = (rng.between(30, 900), rng.between(100, 30000))
    match rng.below(5) {
      0 => samples.grow_by(length, 0)
      1 => for _ in 0..length { samples.push(i16(rng.between(-peak, peak) / 8)) }
      else => samples.extend(vowel(length, F64(peak), period: rng.between(50, 130)))
    }
  }

  samples[..size]
}

// A tone that's cut off while it's loud.
pub const cut_tone: List<i16> = [
  0, 0, 0, 0, 0, 0, 0, 0, 0, 0, 0, 0, 0, 0, 0, 0, 0, 0, 0, 0, 0, 70, 782, 1600, 2865, 4394, 6248,
  7966, 9853, 11824, 13416, 14935, 16189, 17248, 17690, 18000, 17786, 17187, 16227, 14951, 13412,
  11552, 9830, 7944, 5976, 4391, 2881, 1640, 594, 39, 1, 103, 845, 1818, 3106, 4654, 6264, 8245,
  10003, 11840, 13674, 15174, 16404, 17180, 17719, 17997, 17752, 16995, 16136, 14708, 13152, 11535,
  9552, 7794, 5961, 4134, 2643, 1554, 535, 12, 5, 266, 782, 1910, 3094, 4659, 6409, 8268, 10281,
  12110, 13674, 15155, 16489, 17237, 17745, 17992, 17716, 16928, 15915, 14592, 13146, 11390, 9529,
  7516, 5691, 4134, 2663, 1342, 608, 114, 11, 304, 850, 1876, 3338, 4921, 6683, 8547, 10303, 12124,
  13930, 15391, 16444, 17419, 17769, 17984, 17677, 16988, 15948, 14603, 12883, 11116, 9249, 7495,
  5678, 3879, 2428, 1388, 554, 92, 20, 344, 1047, 2101, 3329, 4929, 6702, 8570, 10580, 12392, 13927,
  15369, 16652, 17472, 17791, 17974, 17507, 16917, 15723, 14355, 12875, 11097, 9226, 7218, 5410,
  3882, 2323, 1308, 375, 71, 32, 258, 1119, 2071, 3449, 5193, 6977, 8722, 10601, 12404, 14180,
  15472, 16731, 17522, 17938, 17962, 17463, 16716, 15624, 14363, 12610, 10821, 9075, 7197, 5399,
  3630, 2348, 1103, 326, 54, 46, 303, 1066, 2171, 3698, 5203, 6997, 9001, 10877, 12671, 14175,
  15702, 16679, 17441, 17954, 17946, 17417, 16640, 15650, 14112, 12600, 10801, 8796, 6921, 5132,
  3636, 2119, 1027, 280, 38, 62, 351, 1142, 2401, 3693, 5470, 7273, 9024, 11025, 12808, 14424,
  15674, 16753, 17486, 17968, 17929, 17496, 16691, 15420, 14117, 12333, 10525, 8772, 6774, 5123,
  3387, 2148, 1082, 364, 26, 81, 529, 1349, 2377, 3946, 5481, 7294, 9303, 11044, 12817, 14416,
  15901, 16953, 17529, 17980, 17780, 17445, 16483, 15443, 13863, 12320, 10504, 8493, 6755, 4987,
  3396, 2051, 884, 323, 15, 103, 581, 1301, 2610, 3944, 5750, 7443, 9327, 11318, 13080,
]

const swell: List<i16> = [
  0, 74, 294, 526, 1146, 1629, 2345, 3148, 4146, 4933, 6000, 6939, 7726, 8724, 9527, 10243, 10854,
  11346, 11578, 11798, 11872, 11798, 11578, 11346, 10854, 10243, 9527, 8724, 7726, 6939, 6000, 4933,
  4146, 3148, 2345, 1629, 1146, 526, 294, 74,
]

// A tone with 50 samples of silence at each end.
pub fn padded_tone() -> List<i16> {
  List.filled_by(300, at => if 50 <= at < 250 { swell[(at - 50) % swell.size] } else { 0 })
}

// These four are at 10 kHz, and are for tests of slots.
pub const chime = amid_silence(chime_sound, start: 0, size: 300)
pub const melody = amid_silence(melody_sound, start: 11, size: 280)
pub const late = amid_silence(late_sound, start: 151, size: 300)

pub const desu: List<i16> = [
  0, 18, 87, 79, 351, 346, 533, 515, 323, 290, 382, 803, 1316, 1860, 2562, 3125, 3400, 3438, 2877,
  2355, 1553, 1050, 858, 1143, 1576, 2126, 2606, 2859, 2680, 2340, 1809, 1351, 837, 346, 276, 76,
  63, 52, 13, 79, 22,
]

const chime_sound: List<i16> = [
  0, 3, 16, 40, 76, 122, 46, 98, 273, 308, 326, 328, 315, 294, 275, 272, 299, 370, 369, 558, 808,
  1112, 1584, 1816, 2167, 2606, 2849, 2874, 2919, 2852, 2678, 2416, 2097, 1887, 1576, 1337, 1083,
  1104, 1291, 1647, 2160, 2926, 3644, 4386, 4961, 5693, 6014, 6268, 6428, 6236, 5708, 5139, 4455,
  3852, 3145, 2406, 2080, 1831, 1814, 1906, 2344, 3087, 3694, 4479, 5239, 5902, 6405, 6700, 6760,
  6708, 6178, 5719, 4873, 4216, 3434, 2590, 2125, 1568, 1329, 1282, 1541, 1819, 2072, 2633, 2936,
  3442, 3598, 3887, 3908, 3660, 3413, 3190, 2641, 2314, 1861, 1315, 1086, 807, 611, 371, 330, 344,
  522, 587, 520, 564, 579, 563, 516, 571, 354, 257, 289, 76, 5, 79, 42, 19, 6, 1,
]

const melody_sound: List<i16> = [
  7, 34, 82, 29, 257, 383, 530, 564, 863, 1033, 1064, 1333, 1317, 1396, 1564, 1567, 1407, 1348,
  1399, 1320, 1126, 1092, 1108, 1319, 1358, 1620, 2112, 2581, 3152, 3685, 4421, 5211, 6155, 6969,
  7747, 8460, 9075, 9565, 9781, 10090, 10098, 9806, 9476, 8996, 8517, 7683, 6913, 6243, 5455, 4715,
  3928, 3381, 3096, 2834, 2603, 2658, 2861, 3196, 3641, 4165, 4864, 5450, 6014, 6527, 6958, 7284,
  7489, 7434, 7499, 7176, 6987, 6435, 5925, 5479, 4865, 4109, 3618, 2900, 2356, 1872, 1584, 1112,
  838, 631, 610, 381, 318, 280, 257, 367, 347, 320, 283, 110, 58, 4, 81, 38, 10,
]

const late_sound: List<i16> = [
  3, 15, 39, 73, 117, 38, 88, 260, 293, 310, 311, 298, 277, 259, 127, 280, 345, 333, 634, 862, 1138,
  1318, 1639, 2075, 2344, 2421, 2670, 2566, 2618, 2321, 2077, 1914, 1612, 1336, 1124, 882, 890,
  1034, 1313, 1839, 2329, 2871, 3418, 3922, 4209, 4624, 4628, 4719, 4389, 4170, 3710, 3181, 2632,
  2115, 1548, 1353, 1042, 1138, 1123, 1362, 1823, 2081, 2603, 2834, 3118, 3428, 3360, 3421, 3107,
  2821, 2589, 2060, 1652, 1395, 1061, 795, 607, 369, 329, 345, 527, 598, 541, 596, 623, 617, 578,
  639, 550, 322, 349, 127, 46, 110, 63, 32, 14, 5, 1,
]

fn amid_silence(sound: [i16], start: Size, size: Size) -> List<i16> {
  List.filled_by(size, at => sound.get(at - start) else 0)
}
