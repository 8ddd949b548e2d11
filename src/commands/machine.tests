// Helpers for the commands' tests, which run the real main on a simulated machine.
import io
import server/scenarios { CommandResult, main_host, read_file_bytes, run_command, write_file }
import ../bank
import ../line { line_bank }
import ../main
import ../recordings { vowel }
import ../wav

pub fn on_machine(scene: fn()) { scenarios.run(main.main, autostart: false, scene) }

pub fn with_recordings(scene: fn()) {
  on_machine(() => {
    record("新宿.wav", vowel(150, 9000.0))
    record("です.wav", vowel(75, 500.0))
    record("pause.wav", List.filled(80, i16(0)))
    scene()
  })
}

pub fn with_bank(scene: fn()) {
  with_recordings(() => {
    expect run_command("build 新宿.wav です.wav pause.wav -o bank").exit_code == 0
    scene()
  })
}

pub fn with_line_bank(scene: fn()) {
  on_machine(() => {
    write_file("line.bank", bank.encode(line_bank()))
    scene()
  })
}

pub fn record(path: Str, samples: List<i16>, rate: wav.SampleRate = 8000) {
  write_file(path, wav.encode(wav.Audio { rate, samples }))
}

pub fn contents(path: Str) -> List<u8> { read_file_bytes(path) else panic("{path} is missing") }

pub fn names_in(folder: Path) -> List<Text> {
  main_host().run_function(() => io.list_names(folder))
}

pub fn refused(message: Str) -> CommandResult {
  CommandResult { exit_code: 1, stderr: "ekiphrase: {message}\n" }
}
