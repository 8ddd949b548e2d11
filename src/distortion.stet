// Measures how far what's played is from what was recorded.

// The sum of the squared differences of the first `count` samples. After its end, a sound is
// silent.
pub spec fn error_up_to(count: Int, played: [i16], recording: [i16]) -> Int {
  range_list(0, count).sum(at => {
    difference = Int(played.get(at) else 0) - Int(recording.get(at) else 0)
    difference * difference
  })
}

pub fn squared_error(count: Size, played: [i16], recording: [i16]) -> i128 {
  require count <= played.size

  claim result == error_up_to(count, played, recording)

  var total = i128(0)
  for at in 0..count {
    difference = Int(played[at]) - if at < recording.size { recording[at] } else { 0 }
    total += difference * difference
  }

  total
}

expect squared_error(2, [1, -2, 3], [4, 2]) == 9 + 16
expect squared_error(3, [1, -2, 3], [4, 2]) == 9 + 16 + 9
expect squared_error(1, [-32768], [32767]) == 65535 * 65535
