// Recordings at 10 kHz, for tests of slots.

pub const chime = amid_silence(chime_sound, start: 0, size: 300)
pub const melody = amid_silence(melody_sound, start: 11, size: 280)
pub const late = amid_silence(late_sound, start: 151, size: 300)

pub const desu: List<i16> = [
  0, 18, 87, 79, 351, 346, 533, 515, 323, 290, 382, 803, 1316, 1860, 2562, 3125, 3400, 3438, 2877,
  2355, 1553, 1050, 858, 1143, 1576, 2126, 2606, 2859, 2680, 2340, 1809, 1351, 837, 346, 276, 76,
  63, 52, 13, 79, 22,
]

const chime_sound: List<i16> = [
  0, 3, 16, 40, 76, 122, 46, 98, 273, 308, 326, 328, 315, 294, 275, 272, 299, 370, 369, 558, 808,
  1112, 1584, 1816, 2167, 2606, 2849, 2874, 2919, 2852, 2678, 2416, 2097, 1887, 1576, 1337, 1083,
  1104, 1291, 1647, 2160, 2926, 3644, 4386, 4961, 5693, 6014, 6268, 6428, 6236, 5708, 5139, 4455,
  3852, 3145, 2406, 2080, 1831, 1814, 1906, 2344, 3087, 3694, 4479, 5239, 5902, 6405, 6700, 6760,
  6708, 6178, 5719, 4873, 4216, 3434, 2590, 2125, 1568, 1329, 1282, 1541, 1819, 2072, 2633, 2936,
  3442, 3598, 3887, 3908, 3660, 3413, 3190, 2641, 2314, 1861, 1315, 1086, 807, 611, 371, 330, 344,
  522, 587, 520, 564, 579, 563, 516, 571, 354, 257, 289, 76, 5, 79, 42, 19, 6, 1,
]

const melody_sound: List<i16> = [
  7, 34, 82, 29, 257, 383, 530, 564, 863, 1033, 1064, 1333, 1317, 1396, 1564, 1567, 1407, 1348,
  1399, 1320, 1126, 1092, 1108, 1319, 1358, 1620, 2112, 2581, 3152, 3685, 4421, 5211, 6155, 6969,
  7747, 8460, 9075, 9565, 9781, 10090, 10098, 9806, 9476, 8996, 8517, 7683, 6913, 6243, 5455, 4715,
  3928, 3381, 3096, 2834, 2603, 2658, 2861, 3196, 3641, 4165, 4864, 5450, 6014, 6527, 6958, 7284,
  7489, 7434, 7499, 7176, 6987, 6435, 5925, 5479, 4865, 4109, 3618, 2900, 2356, 1872, 1584, 1112,
  838, 631, 610, 381, 318, 280, 257, 367, 347, 320, 283, 110, 58, 4, 81, 38, 10,
]

const late_sound: List<i16> = [
  3, 15, 39, 73, 117, 38, 88, 260, 293, 310, 311, 298, 277, 259, 127, 280, 345, 333, 634, 862, 1138,
  1318, 1639, 2075, 2344, 2421, 2670, 2566, 2618, 2321, 2077, 1914, 1612, 1336, 1124, 882, 890,
  1034, 1313, 1839, 2329, 2871, 3418, 3922, 4209, 4624, 4628, 4719, 4389, 4170, 3710, 3181, 2632,
  2115, 1548, 1353, 1042, 1138, 1123, 1362, 1823, 2081, 2603, 2834, 3118, 3428, 3360, 3421, 3107,
  2821, 2589, 2060, 1652, 1395, 1061, 795, 607, 369, 329, 345, 527, 598, 541, 596, 623, 617, 578,
  639, 550, 322, 349, 127, 46, 110, 63, 32, 14, 5, 1,
]

fn amid_silence(sound: [i16], start: Size, size: Size) -> List<i16> {
  List.filled_by(size, at => sound.get(at - start) else 0)
}
