import server/scenarios {
  CommandResult, check_all_or_nothing, read_file_bytes, run_command, write_file,
}
import unicode
import ../coder
import ../recordings { chime, cut_tone, desu, fragment_of, late, melody, padded_tone, vowel }
import ./machine { contents, names_in, on_machine, record, refused, with_recordings }

with scenarios

// Whole characters, parts of them, Shift JIS, a surrogate, an overlong slash, a combining mark, and
// private-use characters in and around those that the system escapes a byte with.
const name_pieces: List<List<u8>> = [
  ['a'],
  [0xE6, 0x96, 0xB0],
  [0xEF, 0xBF, 0xBD],
  [0xE6, 0x96],
  [0xB0],
  [0x90, 'V'],
  [0xED, 0xA0, 0x80],
  [0xC0, 0xAF],
  [0xCC, 0x81],
  [0xEE, 0x80, 0x80],
  [0xF4, 0x8F, 0xB9, 0xBF],
  [0xF4, 0x8F, 0xBA, 0x80],
  [0xF4, 0x8F, 0xBA, 0x90],
  [0xF4, 0x8F, 0xBB, 0xBF],
  [0xF4, 0x8F, 0xBC, 0x80],
]

fn with_chimes(scene: fn()) {
  on_machine(() => {
    record("chime.wav", chime, rate: 10000)
    record("melody.wav", melody, rate: 10000)
    record("late.wav", late, rate: 10000)
    record("desu.wav", desu, rate: 10000)
    scene()
  })
}

fn not_replaced(path: Str) -> CommandResult {
  refused("{path}: it isn't a phrase bank, so it won't be replaced")
}

fn reserved_name(path: Str) -> CommandResult {
  refused(
    "{system.unquoted_line(path)}: its name has a character from U+10FE80 to U+10FEFF, so rename it"
  )
}

// ---- Coding and the report

test "build writes a bank, and reports on each fragment" {
  with_recordings(() => {
    record("ramp.wav", [0, 80, 320, 0])
    expect run_command("build 新宿.wav pause.wav ramp.wav -o bank") == CommandResult {
      stdout: """
        fragment  samples  tail  greedy  searched  used
        新宿          150    18  6.9 dB   17.0 dB  searched
        pause          80     0   exact     exact  searched
        ramp            4     8  0.7 dB    5.8 dB  greedy

        """,
    }

    saved = bank.decode(contents("bank"))
    expect saved.rate == 8000 and saved.fragments.keys() == ["新宿", "pause", "ramp"]
    expect saved.fragments["新宿"] == fragment_of(8000, vowel(150, 9000.0))
    expect saved.fragments["ramp"].play()[..4] == [0, 2, 8, -2]
  })
}

test "both codings are measured against the faded recording" {
  on_machine(() => {
    record("cut.wav", cut_tone, rate: 10000)
    record("offset.wav", List.filled(300, i16(8224)), rate: 10000)
    original = contents("cut.wav")
    expect run_command("build -o cut.wav offset.wav") == not_replaced("cut.wav")
    expect run_command("build cut.wav offset.wav -o line.bank") == CommandResult {
      stdout: """
        fragment  samples  tail   greedy  searched  used
        cut           300    20  19.2 dB   28.6 dB  searched
        offset        300    20  32.0 dB   37.0 dB  searched

        """,
    }

    expect run_command("build cut.wav -o line.bank") == CommandResult {
      stdout: """
        fragment  samples  tail   greedy  searched  used
        cut           300    20  19.2 dB   28.6 dB  searched

        """,
    }

    expect run_command("list line.bank") == CommandResult {
      stdout: """
        fragment  seconds  bytes
        cut         0.032     80
        1 fragment at 10000 Hz

        """,
    }

    expect contents("cut.wav") == original
  })
}

test "the report says when the greedy coding is used" {
  on_machine(() => {
    record("tick.wav", [1799, 118, 329, 851, 2648], rate: 10000)
    expect run_command("build tick.wav -o tick.bank") == CommandResult {
      stdout: """
        fragment  samples  tail  greedy  searched  used
        tick            5    11  2.0 dB    7.8 dB  greedy

        """,
    }
  })
}

test "recordings that are silent, or too short for two fades, are coded too" {
  on_machine(() => {
    record("short.wav", List.filled(41, i16(16705)), rate: 10000)
    record("two.wav", [16705, 16705], rate: 10000)
    record("quiet.wav", List.filled(300, i16(0)), rate: 10000)
    write_file("empty.bank", "")
    expect run_command("build short.wav two.wav quiet.wav -o empty.bank") == CommandResult {
      stdout: """
        fragment  samples  tail   greedy  searched  used
        short          41    19  12.4 dB   14.6 dB  searched
        two             2     2    exact     exact  searched
        quiet         300     0    exact     exact  searched

        """,
    }
  })
}

test "a recording with 5 ms of silence at each end is coded as it is" {
  on_machine(() => {
    record("padded.wav", padded_tone(), rate: 10000)
    write_file("notes.bank", "EKI")
    write_file("broken.bank", "EKI1 and then damage")
    expect run_command("build padded.wav -o notes.bank") == not_replaced("notes.bank")
    expect run_command("build padded.wav -o broken.bank") == CommandResult {
      stdout: """
        fragment  samples  tail   greedy  searched  used
        padded        300     0  19.1 dB   31.6 dB  searched

        """,
    }

    expect bank.decode(contents("broken.bank")).fragments["padded"]
      == coder.encode(padded_tone()).fragment
  })
}

// ---- Recordings that are refused

test "a build that's refused leaves the old bank alone" {
  with_recordings(() => {
    write_file("bank", "EKI1 old")
    write_file("pause.txt", "Wait a moment.")
    record("fast.wav", [0], rate: 16000)
    expect run_command("build です.wav pause.txt -o bank")
      == refused("pause.txt: it isn't a WAV file")
    expect run_command("build pause.wav fast.wav -o bank")
      == refused("fast.wav is at 16000 Hz, but pause.wav is at 8000 Hz")
    expect run_command("build pause.wav pause.txt -o bank")
      == refused("pause.wav and pause.txt would both be called pause")
    expect run_command("build pause.wav -o ./pause.wav") == not_replaced("./pause.wav")
    expect run_command("build bank -o ./bank")
      == refused("bank: the output would overwrite this input")
    expect run_command("build pause.wav x -o bank")
      == CommandResult { exit_code: 2, stderr: "ekiphrase: \"x\": no such file or folder\n" }
    expect run_command("build -o bank").exit_code == 2
    expect contents("bank") == "EKI1 old".bytes
  })
}

test "recordings at two rates are refused" {
  on_machine(() => {
    record("cut.wav", cut_tone, rate: 10000)
    record("fast.wav", [0, 257, 514, 0], rate: 11025)
    before = names_in(".")
    expect run_command("build cut.wav fast.wav -o line.bank")
      == refused("fast.wav is at 11025 Hz, but cut.wav is at 10000 Hz")
    expect names_in(".") == before
  })
}

test "a recording with no samples is refused" {
  option = each("", " --max-bytes 1")
  on_machine(() => {
    record("short.wav", List.filled(41, i16(16705)), rate: 10000)
    record("two.wav", [16705, 16705], rate: 10000)
    record("none.wav", [], rate: 10000)
    write_file("empty.bank", "")
    expect run_command("build short.wav two.wav none.wav{option} -o empty.bank")
      == refused("none.wav: the recording has no samples")
    expect contents("empty.bank") == []
  })
}

test "a recording whose header counts only its first block is refused" {
  with_recordings(() => {
    record("first.wav", vowel(50, 9000.0))
    write_file("渋谷.wav", concat([contents("first.wav")[..44], contents("新宿.wav")[44..]]))
    expect run_command("build 渋谷.wav -o bank")
      == refused("渋谷.wav: the WAV file has more in it than its header says")
    expect read_file_bytes("bank") is none
  })
}

// ---- Names

test "two folders' recordings of one name can't both be in a bank" {
  on_machine(() => {
    record("monday/desu.wav", cut_tone, rate: 10000)
    record("tuesday/desu.wav", List.filled(300, i16(8224)), rate: 10000)
    before = names_in(".")
    expect run_command("build monday/desu.wav tuesday/desu.wav -o line.bank")
      == refused("monday/desu.wav and tuesday/desu.wav would both be called desu")
    expect names_in(".") == before
  })
}

test "two spellings of one name can't both be in a bank" {
  with_recordings(() => {
    record("て\u{3099}す.wav", [0])
    expect run_command("build です.wav て\u{3099}す.wav -o bank")
      == refused("です.wav and て\u{3099}す.wav would both be called です")
    expect read_file_bytes("bank") is none
  })
}

test "a name with U+10FE90 isn't saved as another" {
  path = system.decode_file_name("eki\u{10fe90}.wav".bytes)
  with_recordings(() => {
    record(path, cut_tone)
    expect run_command("build です.wav {path} -o line.bank") == reserved_name(path)
    expect read_file_bytes("line.bank") is none
  })
}

test "a fragment's name is its file's bytes in NFC, or else it's refused" {
  spelling = name_pieces[each(0..name_pieces.size)] + name_pieces[each(0..name_pieces.size)]
  name = system.decode_file_name(spelling)
  elsewhere = each("wav", system.decode_file_name([0x90, 'V', 0xF4, 0x8F, 0xBA, 0x90]))
  path = "{elsewhere}/{name}.{elsewhere}"
  on_machine(() => {
    record(path, [0])
    outcome = run_command("build {path} -o bank")
    if spelling.utf8() is some(real) {
      if real.chars.any(c => 0x10FE80 <= Int(c) <= 0x10FEFF) {
        expect outcome == reserved_name(path) and read_file_bytes("bank") is none
      } else {
        expect outcome.exit_code == 0
          and run_command("say bank {name} -o out.wav") == CommandResult {}
        expect bank.decode(contents("bank")).fragments.keys() == [unicode.nfc(real)]
      }
    } else {
      expect outcome
        == refused("{system.unquoted_line(path)}: its name isn't UTF-8, so rename it in UTF-8")
      expect read_file_bytes("bank") is none
    }
  })
}

// ---- Slots

test "recordings that are too long for the slot lose their ends" {
  with_chimes(() => {
    original = contents("chime.wav")
    outcome = run_command("build melody.wav desu.wav chime.wav --max-bytes 50 -o slot.bank")
    expect outcome == CommandResult {
      stdout: """
        fragment  samples  tail   greedy  searched  used
        melody        200     0  26.8 dB   31.2 dB  searched
        desu           41     7  13.7 dB   24.8 dB  searched
        chime         200     0  21.8 dB   28.0 dB  searched
        melody: cut from 280 to 200 samples
        chime: cut from 300 to 200 samples

        """,
    }

    expect run_command("list slot.bank") == CommandResult {
      stdout: """
        fragment  seconds  bytes
        melody      0.020     50
        desu        0.005     12
        chime       0.020     50
        3 fragments at 10000 Hz

        """,
    }

    expect contents("chime.wav") == original
  })
}

test "a recording loses its end if only its tail is too long for the slot" {
  on_machine(() => {
    record("cut.wav", cut_tone, rate: 10000)
    expect run_command("build cut.wav --max-bytes 79 -o slot.bank") == CommandResult {
      stdout: """
        fragment  samples  tail   greedy  searched  used
        cut           299    13  19.3 dB   28.5 dB  searched
        cut: cut from 300 to 299 samples

        """,
    }
  })
}

test "fragments that fit are the same as with no slot" {
  option = each("", " --max-bytes 75", " --max-bytes 1000000000")
  with_chimes(() => {
    expect run_command("build chime.wav desu.wav{option} -o slot.bank") == CommandResult {
      stdout: """
        fragment  samples  tail   greedy  searched  used
        chime         300     0  21.8 dB   28.0 dB  searched
        desu           41     7  13.7 dB   24.8 dB  searched

        """,
    }

    expect run_command("build chime.wav desu.wav -o plain.bank").exit_code == 0
    expect contents("slot.bank") == contents("plain.bank")
  })
}

test "the report lists just the recordings that were cut" {
  with_chimes(() => {
    expect run_command("build chime.wav melody.wav --max-bytes 74 -o slot.bank") == CommandResult {
      stdout: """
        fragment  samples  tail   greedy  searched  used
        chime         296     0  21.8 dB   28.0 dB  searched
        melody        280     0  26.8 dB   31.2 dB  searched
        chime: cut from 300 to 296 samples

        """,
    }
  })
}

test "a cut's line shows a control character as the table does" {
  on_machine(() => {
    record("a\u{1b}b.wav", List.filled(2000, i16(0)))
    expect run_command("build a\u{1b}b.wav --max-bytes 250 -o slot.bank") == CommandResult {
      stdout: """
        fragment  samples  tail  greedy  searched  used
        a\u{fffd}b          1000     0   exact     exact  searched
        a\u{fffd}b: cut from 2000 to 1000 samples

        """,
    }
  })
}

test "a slot may have just one byte" {
  with_chimes(() => {
    expect run_command("build late.wav --max-bytes 1 -o slot.bank") == CommandResult {
      stdout: """
        fragment  samples  tail  greedy  searched  used
        late            4     0   exact     exact  searched
        late: cut from 300 to 4 samples

        """,
    }

    expect run_command("say slot.bank late +1 late --codes -o -")
      == CommandResult { stdout: "\0\0\0\0\0" }
  })
}

test "a slot's size is a whole number from 1 to 1000000000" {
  size =
    each("0", "-1", "1000000001", "18446744073709551666", "50.0", "5e1", "0x32", "5_0", "1k", "")
  with_chimes(() => {
    outcome = run_command("build chime.wav -o slot.bank --max-bytes {size}")
    expect outcome.exit_code == 2 and outcome.stdout == "" and outcome.stderr.contains("max-bytes")
    expect read_file_bytes("slot.bank") is none
  })
}

test "a flaw in the part that would be lost still refuses a recording" {
  with_chimes(() => {
    write_file("chime.wav", contents("chime.wav")[..624])
    write_file("melody.wav", concat([contents("melody.wav"), "more"]))
    expect run_command("build chime.wav --max-bytes 50 -o slot.bank")
      == refused("chime.wav: the WAV file is cut short")
    expect run_command("build melody.wav --max-bytes 50 -o slot.bank")
      == refused("melody.wav: the WAV file has more in it than its header says")
    expect read_file_bytes("slot.bank") is none
  })
}

// ---- What may be replaced

test "a build that forgets the bank's name spares the first recording" {
  with_recordings(() => {
    take_one = contents("です.wav")
    expect run_command("build -o です.wav pause.wav 新宿.wav") == not_replaced("です.wav")
    expect contents("です.wav") == take_one
  })
}

test "build replaces just the files that are empty or begin as a bank" (rest: List<u8>) {
  before = concat([each("", "E", "EKI", "EKI1", "EKI2", "eki1", " EKI1", "RIFF"), rest])
  with_recordings(() => {
    write_file("out", before)
    outcome = run_command("build pause.wav -o out")
    if before.is_empty() or before.starts_with("EKI1") {
      expect outcome.exit_code == 0 and bank.decode(contents("out")).fragments.keys() == ["pause"]
    } else {
      expect outcome == not_replaced("out") and contents("out") == before
    }
  })
}

test "whatever fails, the bank is the old one or the new one" {
  with_recordings(() => {
    write_file("bank", "EKI1 old")
    check_all_or_nothing("build pause.wav -o bank")
  })
}
