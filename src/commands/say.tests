import file_details
import server/scenarios {
  CommandResult, check_all_or_nothing, check_concurrent, main_host, read_file_bytes, run_command,
  write_file,
}
import ../line { line_bank }
import ../recordings { cut_tone, fragment_of, vowel }
import ./machine { contents, record, refused, with_bank, with_line_bank }

with scenarios

fn said(words: Str) -> List<i16> {
  expect run_command("say bank {words} --replace -o out.wav") == CommandResult {}
  audio = wav.decode(contents("out.wav"))
  expect audio.rate == 8000
  audio.samples
}

fn needs_replace(path: Str) -> CommandResult {
  refused("{path}: it isn't empty, so it won't be replaced without --replace")
}

fn bank_is_kept(path: Str) -> CommandResult {
  refused("{path}: it's a phrase bank, so it won't be replaced")
}

// ---- What is said

test "an announcement is its fragments, each as it sounds alone" {
  with_bank(() => {
    expect said("です") == fragment_of(8000, vowel(75, 500.0)).play()
    expect said("新宿 pause 新宿 です")
      == said("新宿") + said("pause") + said("新宿") + said("です")
  })
}

test "--codes writes the bank's codes, joined" {
  with_bank(() => {
    fragments = bank.decode(contents("bank")).fragments
    expect run_command("say bank です 新宿 --codes -o out") == CommandResult {}
    expect contents("out") == fragments["です"].bytes + fragments["新宿"].bytes
    expect run_command("say bank pause --codes -o -").stdout.bytes == [0; 20]
  })
}

test "a pause is zero bytes, unless the bank has a fragment of its name" {
  with_line_bank(() => {
    expect run_command("say line.bank +1 新宿 +2 +5 です --codes -o -") == CommandResult {
      stdout: "\0\0\0lfTEEDUUQEEQTDA@PUAPQPQQAPD@\0\0\0\0\0"
        + "uR@ETT@QTTEDPQA@QEQTPU@@TUT@UATADDE=PAAA@ADTTD@AAQAP",
    }
  })
}

test "a voicing mark may be typed apart from its kana" {
  with_bank(() => { expect said("て\u{3099}す") == said("です") })
}

test "a name that's typed apart from its voicing marks may be repeated" {
  jinbou = "し\u{3099}んほ\u{3099}う"
  with_line_bank(() => {
    expect run_command("say line.bank {jinbou} です {jinbou} --codes -o -") == CommandResult {
      stdout: ";AQTTQUA@QTUAQ@QATPUPUADEQ@PDA@E=PAAA@ADTTD@AAQAP;AQTTQUA@QTUAQ@QATPUPUADEQ@PDA@",
    }
  })
}

// ---- Missing fragments and damaged banks

test "an announcement with a missing fragment is refused whole" {
  with_bank(() => {
    write_file("old.wav", "old")
    write_file("old.bank", "EKI1 old")
    for out in ["old.wav", "old.wav --replace", "old.bank", "new.wav", "-"] {
      expect run_command("say bank 新宿 渋谷 です 品川 -o {out}")
        == refused("missing from bank: 渋谷, 品川")
    }

    expect contents("old.wav") == "old".bytes and read_file_bytes("new.wav") is none
  })
}

test "no codes are printed ahead of a missing fragment" {
  with_line_bank(() => {
    expect run_command("say line.bank まもなく 渋谷 です 品川 --codes -o -")
      == refused("missing from line.bank: 渋谷, 品川")
  })
}

test "a bank is refused for damage to a fragment that isn't asked for" {
  with_line_bank(() => {
    var damaged = contents("line.bank")
    damaged[damaged.find_bytes(line_bank().fragments["新宿"].bytes) else panic("it's there")] += 1
    write_file("line.bank", damaged)
    expect run_command("say line.bank です --codes -o -")
      == refused("line.bank: the bank is damaged or cut short")
  })
}

test "say refuses a damaged bank, and won't write over a good one" {
  with_bank(() => {
    write_file("cut", contents("bank")[..40])
    expect run_command("say cut 新宿 -o -") == refused("cut: the bank is damaged or cut short")
    expect run_command("say bank 新宿 -o bank{each("", " --replace")}")
      == refused("bank: the output would overwrite this input")
  })
}

// ---- What may be replaced

test "say knows its own bank by another path" {
  with_line_bank(() => {
    expect run_command("say line.bank です --replace -o ./line.bank")
      == refused("line.bank: the output would overwrite this input")
    expect contents("line.bank") == bank.encode(line_bank())
  })
}

test "listening to a fragment spares its take, and other banks" {
  with_line_bank(() => {
    record("cut.wav", cut_tone, rate: 10000)
    write_file("other.bank", bank.encode(line_bank()))
    original = contents("cut.wav")
    expect run_command("say line.bank です -o cut.wav") == needs_replace("cut.wav")
    expect run_command("say line.bank です -o other.bank") == bank_is_kept("other.bank")
    expect run_command("say line.bank です --replace -o other.bank") == bank_is_kept("other.bank")
    expect contents("cut.wav") == original and contents("other.bank") == contents("line.bank")

    expect run_command("say line.bank です --replace -o cut.wav") == CommandResult {}
    expect wav.decode(contents("cut.wav")).samples == line_bank().fragments["です"].play()
  })
}

test "say replaces just an empty file, or with --replace one that isn't a bank" (rest: List<u8>) {
  before = concat([each("", "EKI", "EKI1", "EKI2", "RIFF"), rest])
  (out, flag) = (each("out", "link"), each("", " --replace"))
  with_line_bank(() => {
    write_file("out", before)
    main_host().run_function(() => file_details.make_symlink("out", "link"))
    outcome = run_command("say line.bank です --codes -o {out}{flag}")
    if before.starts_with("EKI1") {
      expect outcome == bank_is_kept(out) and contents("out") == before
    } else if before.is_empty() or not flag.is_empty() {
      expect outcome == CommandResult {} and contents("out") == line_bank().fragments["です"].bytes
    } else {
      expect outcome == needs_replace(out) and contents("out") == before
    }
  })
}

test "say doesn't replace what another run saves under the same new name" {
  (first, second) = each(
    ("say bank です -o out", "say bank pause -o out"),
    ("say bank です --replace -o out", "build pause.wav -o out"),
  )

  // A build that meets say's unfinished save gives way to it, and writes nothing.
  with_bank(() => check_concurrent(first, second, busy: ["busy"]))
}

test "whatever fails, an announcement's file is the old one or the whole new one" {
  with_bank(() => {
    if each(false, true) { write_file("out.wav", "old") }
    check_all_or_nothing("say bank です pause --replace -o out.wav")
  })
}
