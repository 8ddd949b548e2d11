// The command line, and the four commands.
import cli
import cores
import io
import system
import ./announcement { is_announcement }
import ./bank { Bank }
import ./fragment { Fragment }
import ./names
import ./outputs { is_standard_output, save_announcements, save_bank, write_output }
import ./refusal { Refusal }
import ./report
import ./rows
import ./schedule { Announcement }
import ./slot { SlotSize }
import ./text_file { Malformed }
import ./wav
import ./wordings

must only panic explicitly

// Only these three write files, and only for the commands whose claims say what they write.
claim never uses files except [files.read, save_bank, write_output, save_announcements]
claim never uses save_bank except [build]
claim never uses write_output except [say]
claim never uses save_announcements except [timetable]

// A bank or an announcement may be on its way to standard output, so nothing else prints.
claim never uses Stdout except [build, write_output, list, timetable, cli.read, cli.report]

// Codes station announcements as fragments that join without clicks.
type Command =
  | build(recordings: Recordings, Build)        // code WAV files into a phrase bank
  | say(bank: cli.File, fragments: Names, Say)  // join fragments, and pauses such as +300
  | list(bank: cli.File)                        // show a bank's fragments
  // announce each row of a CSV file
  | timetable(bank: cli.File, wordings: cli.File, timetable: cli.File, Timetable)

type Recordings = List<cli.File> where it.size > 0
type Names = List<Text> where it.size > 0

data Build {
  out: cli.File,         // the bank to write
  max_bytes: SlotSize?,  // shorten recordings so that no fragment has more than N bytes
}

data Say {
  out: cli.FileOrDash,  // the WAV file to write
  codes: Bool,          // write the joined codes in place of a WAV file
  replace: Bool,        // replace a file that isn't empty, unless it's a phrase bank
}

data Timetable {
  out: cli.File?,  // the new or empty folder to write the announcements into
  codes: Bool,     // write joined codes in place of WAV files
}

Command is cli.Cli
Build is cli.Cli { out as "-o --out", max_bytes as "--max-bytes N" }
Say is cli.Cli { out as "-o --out" }
Timetable is cli.Cli { out as "-o --out FOLDER" }

data CodedFile { rate: wav.SampleRate, fragment: Fragment, summary: report.CodingSummary }

// The file was read, and held a recording at this rate. The fragment is the chosen coding of as
// much of that recording as fits, once it's faded, which is at least one sample.
spec fn was_coded(file: cli.File, max_bytes: SlotSize?, rate: Int, fragment: Fragment) -> Bool {
  any io.read(path, _) returned contents {
    path == file.path()
      and wav.decode(contents) returns recording
      and recording.rate == rate
      and slot.fit(recording, max_bytes) returns _
      and slot.fit(recording, max_bytes).audio.samples.size > 0
      and slot.fit(recording, max_bytes).coding.fragment == fragment
      and fragment.bytes.size > 0
  }
}

fn code_file(name: Str, file: cli.File, max_bytes: SlotSize?) -> CodedFile {
  claim if succeeds { was_coded(file, max_bytes, result.rate, result.fragment) }

  // The slot has no bearing on whether a recording is refused.
  claim succeeds == any io.read(_, _) returned contents {
    wav.decode(contents) returns decoded and decoded.samples.size > 0
  }

  recording = wav.decode(io.read(file.path())) catch wav.Problem(problem) {
    fail Refusal.about(file, problem.message)
  }

  full_size = recording.samples.size
  if full_size == 0 { fail Refusal.about(file, "the recording has no samples") }

  slot.Fitted { audio, coding } = slot.fit(recording, max_bytes)
  summary = report.summarize_coding(name, full_size, audio.samples, coding)
  CodedFile { rate: audio.rate, fragment: coding.fragment, summary }
}

fn name_files(files: [cli.File]) -> Map<Text, cli.File> {
  claim if succeeds {
    result.size == files.size and every at, entry in result.entry_list() {
      entry.value == files[at]
        and entry.key == names.from_path(files[at].text())
        and names.stands_for_utf8(entry.key)
        and names.is_named_after(entry.key, files[at].text())
    }
  }

  var named = Map<Text, cli.File>()
  for file in files {
    name = names.for_new_fragment(file.text()) catch problem {
      fail Refusal.about(file, problem.message)
    }

    if named.get(name) is some(earlier) {
      fail Refusal("{earlier.text()} and {file.text()} would both be called {name}")
    }

    named[name] = file
  }

  named
}

fn build(files: Recordings, options: Build) {
  // The bank has the coding of as much of each recording as fits, under its name, and nothing else.
  claim before save_bank(out, built) {
    out == options.out
      and built.fragments.size == files.size
      and every at, entry in built.fragments.entry_list() {
        entry.key == names.from_path(files[at].text())
          and was_coded(files[at], options.max_bytes, built.rate, entry.value)
      }
  }

  // Every fragment fits in the slot.
  claim before save_bank(_, built) {
    if options.max_bytes is some(limit) {
      every entry in built.fragments.entry_list() { entry.value.bytes.size <= limit }
    }
  }

  // No word can drop out of an announcement.
  claim before save_bank(_, built) {
    every entry in built.fragments.entry_list() { entry.value.bytes.size > 0 }
  }

  // Every name stands for bytes that are UTF-8, so it can be typed.
  claim before save_bank(_, built) {
    every entry in built.fragments.entry_list() {
      system.raw_name_bytes(entry.key).utf8() is not none
    }
  }

  // A player finds each fragment by its file's name, byte for byte.
  claim before save_bank(_, built) {
    every at, entry in built.fragments.entry_list() {
      at < files.size and names.is_named_after(entry.key, files[at].text())
    }
  }

  // The bank never replaces one of the recordings.
  claim before save_bank(out, _) {
    every file in files { io.is_same_file(file.path(), out.path()) returned false }
  }

  // Nothing is printed into the bank.
  claim before io.with_stdout(_) { is_standard_output(options.out) returned false }

  claim save_bank.calls.size <= 1
  claim if succeeds { save_bank returned _ }
  claim never uses files except [files.read, save_bank]
  claim never uses Stdout except [io.with_stdout]

  outputs.refuse_unless_build_may_replace(options.out)
  for file in files { outputs.refuse_input_as_output(file, options.out) }
  named = name_files(files).entry_list()
  coded_files = cores.map(named, entry => code_file(entry.key, entry.value, options.max_bytes))
  spec all_coded = coded_files
  prove every at, coded in all_coded {
    was_coded(files[at], options.max_bytes, coded.rate, coded.fragment)
  }

  rate = coded_files[0].rate
  var fragments = Map<Text, Fragment>(), summaries = List<report.CodingSummary>()
  for at, coded in take coded_files {
    invariant fragments.size == at
    invariant every done, entry in fragments.entry_list() {
      entry.key == named[done].key
        and entry.value == all_coded[done].fragment
        and all_coded[done].rate == rate
    }

    if coded.rate != rate {
      fail Refusal(
        "{files[at].text()} is at {coded.rate} Hz, but {files[0].text()} is at {rate} Hz"
      )
    }

    fragments[named[at].key] = coded.fragment
    summaries.push(coded.summary)
  }

  is_printing_bank = is_standard_output(options.out)
  save_bank(options.out, Bank { rate, fragments })
  if not is_printing_bank { io.with_stdout(add => add(report.codings(summaries))) }
}

fn load_bank(file: cli.File) -> Bank {
  bank.decode(io.read(file.path())) catch bank.Problem(problem) {
    fail Refusal.about(file, problem.message)
  }
}

fn say(file: cli.File, wanted: Names, options: Say) {
  spec asked = names.all_normalized(wanted)

  // All that's ever written is the announcement that was asked for, from the bank in `file`.
  claim before write_output(out, output, _) {
    out == options.out and any io.read(path, _) returned saved {
      path == file.path()
        and bank.decode(saved) returns loaded
        and is_announcement(output, loaded, asked, options.codes)
    }
  }

  // If `build` saved that file, it's made of the very fragments that were saved.
  claim before write_output(_, output, _) {
    every io.read(_, _) returned saved {
      every built: Bank {
        if saved == bank.file_bytes(built) { is_announcement(output, built, asked, options.codes) }
      }
    }
  }

  // An announcement that can be made isn't refused.
  claim after io.read(_, _) returned saved {
    if bank.decode(saved) returns loaded
        and announcement.has_all(loaded, asked)
        and (options.codes or announcement.sound_of(loaded, asked).size <= wav.max_samples) {
      write_output called
    }
  }

  // The announcement is never written to the bank's file.
  claim before write_output(out, _, _) {
    if out.file() is some(named) {
      io.is_same_file(file.path(), named.path()) returned false
    } else {
      is_standard_output(file) returned false
    }
  }

  claim before write_output(_, _, may_replace) { may_replace == options.replace }
  claim write_output.calls.size <= 1
  claim if succeeds { write_output returned _ }
  claim never uses files except [files.read, write_output]
  claim never uses Stdout except [write_output]

  if options.out.file() is some(out) {
    outputs.refuse_input_as_output(file, out)
  } else {
    outputs.refuse_input_as_standard_output(file)
  }

  loaded = load_bank(file)
  output = announcement.render(loaded, names.all_normalized(wanted), options.codes) catch failure {
    fail match failure {
      announcement.Missing(missing) =>
        Refusal("missing from {file.text()}: {missing.names.join(", ")}")
      announcement.TooLong(_) => Refusal("the announcement is too long for a WAV file")
    }
  }

  proof announcement.holds_for_equal_banks(output, loaded, asked, options.codes)
  write_output(options.out, output, options.replace)
}

fn list(file: cli.File) {
  loaded = load_bank(file)
  io.with_stdout(add => add(report.contents(loaded)))
}

fn print_announcements(loaded: Bank, announcements: [Announcement]) {
  claim if succeeds {
    io.printed()
      == announcements.flat_map(planned => report.announcement_line(loaded, planned).bytes)
  }

  io.with_stdout(
    add => for planned in announcements { add(report.announcement_line(loaded, planned)) }
  )
}

// The three files were read, no row in them is bad, and these are their announcements.
spec fn was_planned(
  announcements: [Announcement],
  loaded: Bank,
  bank_file: cli.File,
  wordings_file: cli.File,
  day_file: cli.File,
  as_codes: Bool,
) -> Bool {
  (any io.read(path, _) returned saved {
    path == bank_file.path() and bank.decode(saved) returns found and identical(found, loaded)
  })
    and any io.read(wordings_path, _) returned wordings_text {
      any io.read(day_path, _) returned day_text {
        wordings_path == wordings_file.path()
          and day_path == day_file.path()
          and wordings.decode(wordings_text) returns known
          and rows.decode(day_text) returns day
          and schedule.is_plan(announcements, loaded, known, day, as_codes)
      }
    }
}

fn timetable(bank_file: cli.File, wordings_file: cli.File, day_file: cli.File, options: Timetable) {
  // Nothing is created or printed unless every row is good.
  claim before save_announcements(out, loaded, announcements, as_codes) {
    options.out == out
      and as_codes == options.codes
      and was_planned(announcements, loaded, bank_file, wordings_file, day_file, as_codes)
  }

  claim before print_announcements(loaded, announcements) {
    was_planned(announcements, loaded, bank_file, wordings_file, day_file, options.codes)
  }

  // What's printed has been written, if there's a folder.
  claim before print_announcements(loaded, announcements) {
    if options.out is not none {
      any save_announcements(_, from, saved, _) returned _ {
        identical(from, loaded) and saved == announcements
      }
    }
  }

  claim save_announcements.calls.size <= 1
  claim if succeeds { print_announcements returned _ }
  claim never uses files except [files.read, save_announcements]
  claim never uses Stdout except [print_announcements]

  loaded = load_bank(bank_file)
  known = wordings.decode(io.read(wordings_file.path())) catch Malformed(problem) {
    fail Refusal.about_line(wordings_file, problem.line, problem.reason)
  }

  day = rows.decode(io.read(day_file.path())) catch Malformed(problem) {
    fail Refusal.about_line(day_file, problem.line, problem.reason)
  }

  announcements = schedule.plan(loaded, known, day, options.codes) catch refused {
    var refusals = refused.problems.map(problem => {
      Refusal.about_line(day_file, problem.line, "id \"{problem.id}\": {problem.reason}")
    })

    if options.out is some(out) and outputs.is_folder_taken(out) {
      refusals.push(outputs.folder_taken(out))
    }

    fail Refusal.all(refusals)
  }

  if options.out is some(out) {
    save_announcements(out, loaded, announcements, options.codes)
  }

  print_announcements(loaded, announcements)
}

fn run(command: Command) {
  match command {
    :build(recordings, options) => build(recordings, options)
    :say(file, wanted, options) => say(file, wanted, options)
    :list(file) => list(file)
    :timetable(bank_file, wordings_file, day_file, options) =>
      timetable(bank_file, wordings_file, day_file, options)
  }
}

fn main() -> u8 {
  command = cli.read<Command>("ekiphrase") catch e { return cli.report(e) }
  run(command) catch failure {
    return match failure {
      Refusal(refusal) => {
        for message in refusal.messages { Log.line("ekiphrase: {system.unquoted_line(message)}") }
        1
      }
      io.Error(e) => io.report(2, "ekiphrase: {e}")
    }
  }

  0
}
