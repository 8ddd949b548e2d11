// The command line, and the exit code. Each command is in commands/.
import cli
import io
import system
import ./commands/build
import ./commands/list
import ./commands/say
import ./commands/timetable
import ./outputs { save_announcements, save_bank, write_output }
import ./refusal { Refusal }

must only panic explicitly

// Only these three write files, and only for the commands whose claims say what they write.
claim never uses files except [files.read, save_bank, write_output, save_announcements]
claim never uses save_bank except [build.run]
claim never uses write_output except [say.run]
claim never uses save_announcements except [timetable.run]

// A bank or an announcement may be on its way to standard output, so nothing else prints.
claim never uses Stdout except [
  build.run,
  write_output,
  list.run,
  timetable.run,
  cli.read,
  cli.report,
]

// Codes station announcements as fragments that join without clicks.
type Command =
  // code WAV files into a phrase bank
  | build(recordings: build.Recordings, build.Options)
  // join fragments, and pauses such as +300
  | say(bank: cli.File, fragments: say.Names, say.Options)
  // show a bank's fragments
  | list(bank: cli.File)
  // announce each row of a CSV file
  | timetable(bank: cli.File, wordings: cli.File, timetable: cli.File, timetable.Options)

Command is cli.Cli

fn run(command: Command) {
  match command {
    :build(recordings, options) => build.run(recordings, options)
    :say(file, wanted, options) => say.run(file, wanted, options)
    :list(file) => list.run(file)
    :timetable(bank_file, wordings_file, day_file, options) =>
      timetable.run(bank_file, wordings_file, day_file, options)
  }
}

fn main() -> u8 {
  command = cli.read<Command>("ekiphrase") catch e { return cli.report(e) }
  run(command) catch failure {
    return match failure {
      Refusal(refusal) => {
        for message in refusal.messages { Log.line("ekiphrase: {system.unquoted_line(message)}") }
        1
      }
      io.Error(e) => io.report(2, "ekiphrase: {e}")
    }
  }

  0
}
