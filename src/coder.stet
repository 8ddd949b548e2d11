// Codes a recording both ways, measures what each would play, and chooses between them.
import ./decoder { Code, large_bit, rest, sound, state_after }
import ./distortion { error_up_to, squared_error }
import ./fragment { Fragment, has_short_quiet_tail }
import ./greedy
import ./search
import ./stream { unpacked }

pub type Method = searched | greedy

// A coding's squared error, over the length of the recording and over all that's played.
pub data Error { voice: i128, with_tail: i128 }

pub data Coding { fragment: Fragment, method: Method, searched_error: Error, greedy_error: Error }

pub fn encode(recording: [i16]) -> Coding {
  spec searched = Fragment.with_tail(search.encode(recording))
  spec fallback = Fragment.with_tail(greedy.encode(recording))
  claim is_no_worse(result.fragment, fallback, recording)
  claim has_short_quiet_tail(unpacked(result.fragment.bytes), recording.size)

  // Silence needs no tail. The greedy coding of it is exact, so the chosen one is too.
  claim if is_silence(recording) { result.fragment.bytes.size == recording.size.ceil_div(4) } by {
    if is_silence(recording) {
      greedy_rests_in_silence(greedy.encode(recording), recording)
      only_rest_matches_silence(greedy.encode(recording), fallback, recording)
      only_rest_matches_silence(search.encode(recording), searched, recording)
    }
  }

  // The searched coding isn't passed over unless it's worse, and `method` says which was used.
  claim (result.method == :searched) == is_no_worse(searched, fallback, recording)
  claim result.fragment == if result.method == :searched { searched } else { fallback }

  choose(
    searched: Fragment.with_tail(search.encode(recording)),
    fallback: Fragment.with_tail(greedy.encode(recording)),
    recording: recording,
  )
}

spec fn is_silence(recording: [i16]) -> Bool {
  every sample in recording { sample == 0 }
}

// At rest, a small move is 0.
spec fn stays_at_rest(voice: [Code]) -> Bool {
  every code in voice { code < large_bit }
}

proof fn greedy_rests_in_silence(voice: [Code], recording: [i16]) {
  require is_silence(recording), voice.size <= recording.size
  require every at, code in voice {
    greedy.is_nearest(state_after(voice[..at]), code, recording[at])
  }

  claim stays_at_rest(voice) and state_after(voice) == rest

  if voice.size > 0 { greedy_rests_in_silence(voice[..voice.size - 1], recording) }
}

proof fn only_rest_matches_silence(voice: [Code], fragment: Fragment, recording: [i16]) {
  require is_silence(recording), voice.size <= recording.size
  require voice.is_prefix_of(unpacked(fragment.bytes))

  spec error = error_up_to(voice.size, sound(unpacked(fragment.bytes)), recording)
  claim error >= 0 and (error == 0) == stays_at_rest(voice)
  claim if stays_at_rest(voice) { state_after(voice) == rest }

  if voice.size > 0 {
    only_rest_matches_silence(voice[..voice.size - 1], fragment, recording)
    codes = unpacked(fragment.bytes)
    prove sound(codes)[voice.size - 1] == state_after(codes[..voice.size]).level
  }
}

spec fn is_no_worse(fragment: Fragment, rival: Fragment, recording: [i16]) -> Bool {
  ours = sound(unpacked(fragment.bytes))
  theirs = sound(unpacked(rival.bytes))
  error_up_to(recording.size, ours, recording) <= error_up_to(recording.size, theirs, recording)
    and error_up_to(ours.size, ours, recording) <= error_up_to(theirs.size, theirs, recording)
}

fn choose(take searched: Fragment, take fallback: Fragment, recording: [i16]) -> Coding {
  require searched.sample_count() >= recording.size, fallback.sample_count() >= recording.size

  claim (result.method == :searched) == is_no_worse(old searched, old fallback, recording)
  claim result.fragment == if result.method == :searched { old searched } else { old fallback }

  searched_error = measure(searched, recording)
  greedy_error = measure(fallback, recording)
  if searched_error.voice <= greedy_error.voice
      and searched_error.with_tail <= greedy_error.with_tail {
    Coding { fragment: searched, method: :searched, searched_error, greedy_error }
  } else {
    Coding { fragment: fallback, method: :greedy, searched_error, greedy_error }
  }
}

fn measure(fragment: Fragment, recording: [i16]) -> Error {
  require fragment.sample_count() >= recording.size

  played = fragment.play()
  Error {
    voice: squared_error(recording.size, played, recording),
    with_tail: squared_error(played.size, played, recording),
  }
}
