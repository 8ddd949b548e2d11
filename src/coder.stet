// Codes a recording both ways, measures what each would play, and chooses between them.
import ./decoder { Code, rest, sound, state_after }
import ./distortion { error_up_to, squared_error }
import ./fragment { Fragment, has_short_quiet_tail }
import ./greedy
import ./search
import ./stream { unpacked }

pub type Method = searched | greedy

// A coding's squared error, over the length of the recording and over all that's played.
pub data Error { voice: i128, with_tail: i128 }

pub data Coding { fragment: Fragment, method: Method, searched_error: Error, greedy_error: Error }

pub fn encode(recording: [i16]) -> Coding {
  spec searched = Fragment.with_tail(search.encode(recording))
  spec fallback = Fragment.with_tail(greedy.encode(recording))
  claim is_no_worse(result.fragment, fallback, recording)
  claim has_short_quiet_tail(unpacked(result.fragment.bytes), recording.size)
  claim if recording.is_empty() { result.fragment.bytes.is_empty() }

  // One sample is silent once it's faded, so it needs no tail, and fits in any slot.
  claim if recording.size == 1 and recording[0] == 0 { result.fragment.bytes.size == 1 } by {
    if recording.size == 1 and recording[0] == 0 {
      first_code(greedy.encode(recording), fallback, recording)
      first_code(search.encode(recording), searched, recording)
      prove greedy.is_nearest(rest, greedy.encode(recording)[0], 0)
      prove rest.next(0).level == 0
    }
  }

  // The searched coding isn't passed over unless it's worse, and `method` says which was used.
  claim (result.method == :searched) == is_no_worse(searched, fallback, recording)
  claim result.fragment == if result.method == :searched { searched } else { fallback }

  choose(
    searched: Fragment.with_tail(search.encode(recording)),
    fallback: Fragment.with_tail(greedy.encode(recording)),
    recording: recording,
  )
}

// A code plays one silent sample exactly just when it leaves the decoder at rest.
proof fn first_code(voice: [Code], fragment: Fragment, recording: [i16]) {
  require voice.size == 1, voice.is_prefix_of(unpacked(fragment.bytes))
  require recording.size == 1, recording[0] == 0

  claim state_after(voice) == rest.next(voice[0])
  claim (error_up_to(1, sound(unpacked(fragment.bytes)), recording) <= 0)
    == (state_after(voice) == rest)

  codes = unpacked(fragment.bytes)
  prove sound(codes)[0] == state_after(codes[..1]).level
}

spec fn is_no_worse(fragment: Fragment, rival: Fragment, recording: [i16]) -> Bool {
  ours = sound(unpacked(fragment.bytes))
  theirs = sound(unpacked(rival.bytes))
  error_up_to(recording.size, ours, recording) <= error_up_to(recording.size, theirs, recording)
    and error_up_to(ours.size, ours, recording) <= error_up_to(theirs.size, theirs, recording)
}

fn choose(take searched: Fragment, take fallback: Fragment, recording: [i16]) -> Coding {
  require searched.sample_count() >= recording.size, fallback.sample_count() >= recording.size

  claim (result.method == :searched) == is_no_worse(old searched, old fallback, recording)
  claim result.fragment == if result.method == :searched { old searched } else { old fallback }

  searched_error = measure(searched, recording)
  greedy_error = measure(fallback, recording)
  if searched_error.voice <= greedy_error.voice
      and searched_error.with_tail <= greedy_error.with_tail {
    Coding { fragment: searched, method: :searched, searched_error, greedy_error }
  } else {
    Coding { fragment: fallback, method: :greedy, searched_error, greedy_error }
  }
}

fn measure(fragment: Fragment, recording: [i16]) -> Error {
  require fragment.sample_count() >= recording.size

  played = fragment.play()
  Error {
    voice: squared_error(recording.size, played, recording),
    with_tail: squared_error(played.size, played, recording),
  }
}
