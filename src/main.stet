// The command line, and all of the program's reading and writing.
import cli
import cores
import file_details
import io
import system
import ./announcement { is_announcement }
import ./bank { Bank }
import ./fragment { Fragment }
import ./names
import ./refusal { Refusal }
import ./report
import ./rows
import ./schedule { Announcement }
import ./slot { SlotSize }
import ./text_file { Malformed }
import ./wav
import ./wordings

must only panic explicitly

// Only these three write files, and only for the commands whose claims say what they write.
claim never uses files except [files.read, save_bank, write_output, save_announcements]
claim never uses save_bank except [build]
claim never uses write_output except [say]
claim never uses save_announcements except [timetable]

// A bank or an announcement may be on its way to standard output, so nothing else prints.
claim never uses Stdout except [build, write_output, list, timetable, cli.read, cli.report]

// Codes station announcements as fragments that join without clicks.
type Command =
  | build(recordings: Recordings, Build)        // code WAV files into a phrase bank
  | say(bank: cli.File, fragments: Names, Say)  // join fragments, and pauses such as +300
  | list(bank: cli.File)                        // show a bank's fragments
  // announce each row of a CSV file
  | timetable(bank: cli.File, wordings: cli.File, timetable: cli.File, Timetable)

type Recordings = List<cli.File> where it.size > 0
type Names = List<Text> where it.size > 0

data Build {
  out: cli.File,         // the bank to write
  max_bytes: SlotSize?,  // shorten recordings so that no fragment has more than N bytes
}

data Say {
  out: cli.FileOrDash,  // the WAV file to write
  codes: Bool,          // write the joined codes in place of a WAV file
  replace: Bool,        // replace a file that isn't empty, unless it's a phrase bank
}

data Timetable {
  out: cli.File?,  // the new or empty folder to write the announcements into
  codes: Bool,     // write joined codes in place of WAV files
}

Command is cli.Cli
Build is cli.Cli { out as "-o --out", max_bytes as "--max-bytes N" }
Say is cli.Cli { out as "-o --out" }
Timetable is cli.Cli { out as "-o --out FOLDER" }

type OldContents = nothing | bank | other

data CodedFile { rate: wav.SampleRate, fragment: Fragment, summary: report.CodingSummary }

fn is_standard_output(file: cli.File) -> Bool { io.is_same_file(file.path(), "/dev/stdout") }

fn overwriting(input: cli.File) -> Refusal {
  Refusal.about(input, "the output would overwrite this input")
}

fn refuse_to_overwrite(input: cli.File, out: cli.File) {
  if io.is_same_file(input.path(), out.path()) { fail overwriting(input) }
}

// What would be lost by saving to `out`. Only an ordinary file has anything to lose.
fn contents_at(out: cli.File) -> OldContents {
  stat = io.stat(out.path()) else return :nothing
  if stat.kind != :file or stat.size == 0 { return :nothing }
  start = io.open(out.path()).read_exact(0, bank.magic.size)
  if start is some(bytes) and bytes == bank.magic.bytes { :bank } else { :other }
}

fn refuse_to_replace_non_bank(out: cli.File) {
  if contents_at(out) is :other {
    fail Refusal.about(out, "it isn't a phrase bank, so it won't be replaced")
  }
}

// The file was read, and held a recording at this rate. The fragment is the chosen coding of as
// much of that recording as fits, once it's faded, which is at least one sample.
spec fn was_coded(file: cli.File, max_bytes: SlotSize?, rate: Int, fragment: Fragment) -> Bool {
  any io.read(path, _) returned contents {
    path == file.path()
      and wav.decode(contents) returns recording
      and recording.rate == rate
      and slot.fit(recording, max_bytes) returns _
      and slot.fit(recording, max_bytes).audio.samples.size > 0
      and slot.fit(recording, max_bytes).coding.fragment == fragment
      and fragment.bytes.size > 0
  }
}

fn code_file(name: Str, file: cli.File, max_bytes: SlotSize?) -> CodedFile {
  claim if succeeds { was_coded(file, max_bytes, result.rate, result.fragment) }

  // The slot has no bearing on whether a recording is refused.
  claim succeeds == any io.read(_, _) returned contents {
    wav.decode(contents) returns decoded and decoded.samples.size > 0
  }

  recording = wav.decode(io.read(file.path())) catch wav.Problem(problem) {
    fail Refusal.about(file, problem.message)
  }

  full_size = recording.samples.size
  if full_size == 0 { fail Refusal.about(file, "the recording has no samples") }

  slot.Fitted { audio, coding } = slot.fit(recording, max_bytes)
  summary = report.summarize_coding(name, full_size, audio.samples, coding)
  CodedFile { rate: audio.rate, fragment: coding.fragment, summary }
}

fn name_files(files: [cli.File]) -> Map<Text, cli.File> {
  claim if succeeds {
    result.size == files.size and every at, entry in result.entry_list() {
      entry.value == files[at]
        and entry.key == names.from_path(files[at].text())
        and names.stands_for_utf8(entry.key)
        and names.is_named_after(entry.key, files[at].text())
    }
  }

  var named = Map<Text, cli.File>()
  for file in files {
    name = names.for_new_fragment(file.text()) catch problem {
      fail Refusal.about(file, problem.message)
    }

    if named.get(name) is some(earlier) {
      fail Refusal("{earlier.text()} and {file.text()} would both be called {name}")
    }

    named[name] = file
  }

  named
}

// The system has said that there's no ordinary file here, or that it's empty or begins as a bank.
spec fn was_found_replaceable(path: Path) -> Bool {
  any io.stat(asked) returned found {
    asked == path
      and if found is some(stat) and stat.kind == :file and stat.size > 0 {
        any io.File.read_exact(file, at, _) returned start {
          file.name == path.display() and at == 0 and start is some(bytes) and bytes == "EKI1".bytes
        }
      }
  }
}

fn save_bank(out: cli.File, built: Bank) {
  claim before io.save(path, _, _) { was_found_replaceable(path) }
  claim before io.save(path, saved, _) { path == out.path() and saved == bank.file_bytes(built) }
  claim if succeeds { io.save returned _ }
  claim never uses files except [files.read, io.save]

  encoded = bank.encode(built)
  refuse_to_replace_non_bank(out)  // A file may have been put there since the build began.
  io.save(out.path(), encoded)
}

fn build(files: Recordings, options: Build) {
  // The bank has the coding of as much of each recording as fits, under its name, and nothing else.
  claim before save_bank(out, built) {
    out == options.out
      and built.fragments.size == files.size
      and every at, entry in built.fragments.entry_list() {
        entry.key == names.from_path(files[at].text())
          and was_coded(files[at], options.max_bytes, built.rate, entry.value)
      }
  }

  // Every fragment fits in the slot.
  claim before save_bank(_, built) {
    if options.max_bytes is some(limit) {
      every entry in built.fragments.entry_list() { entry.value.bytes.size <= limit }
    }
  }

  // No word can drop out of an announcement.
  claim before save_bank(_, built) {
    every entry in built.fragments.entry_list() { entry.value.bytes.size > 0 }
  }

  // Every name stands for bytes that are UTF-8, so it can be typed.
  claim before save_bank(_, built) {
    every entry in built.fragments.entry_list() {
      system.raw_name_bytes(entry.key).utf8() is not none
    }
  }

  // A player finds each fragment by its file's name, byte for byte.
  claim before save_bank(_, built) {
    every at, entry in built.fragments.entry_list() {
      at < files.size and names.is_named_after(entry.key, files[at].text())
    }
  }

  // The bank never replaces one of the recordings.
  claim before save_bank(out, _) {
    every file in files { io.is_same_file(file.path(), out.path()) returned false }
  }

  // Nothing is printed into the bank.
  claim before io.with_stdout(_) { is_standard_output(options.out) returned false }

  claim save_bank.calls.size <= 1
  claim if succeeds { save_bank returned _ }
  claim never uses files except [files.read, save_bank]
  claim never uses Stdout except [io.with_stdout]

  refuse_to_replace_non_bank(options.out)
  for file in files { refuse_to_overwrite(file, options.out) }
  named = name_files(files).entry_list()
  coded_files = cores.map(named, entry => code_file(entry.key, entry.value, options.max_bytes))
  spec all_coded = coded_files
  prove every at, coded in all_coded {
    was_coded(files[at], options.max_bytes, coded.rate, coded.fragment)
  }

  rate = coded_files[0].rate
  var fragments = Map<Text, Fragment>(), summaries = List<report.CodingSummary>()
  for at, coded in take coded_files {
    invariant fragments.size == at
    invariant every done, entry in fragments.entry_list() {
      entry.key == named[done].key
        and entry.value == all_coded[done].fragment
        and all_coded[done].rate == rate
    }

    if coded.rate != rate {
      fail Refusal(
        "{files[at].text()} is at {coded.rate} Hz, but {files[0].text()} is at {rate} Hz"
      )
    }

    fragments[named[at].key] = coded.fragment
    summaries.push(coded.summary)
  }

  is_printing_bank = is_standard_output(options.out)
  save_bank(options.out, Bank { rate, fragments })
  if not is_printing_bank { io.with_stdout(add => add(report.codings(summaries))) }
}

fn load_bank(file: cli.File) -> Bank {
  bank.decode(io.read(file.path())) catch bank.Problem(problem) {
    fail Refusal.about(file, problem.message)
  }
}

const stream_names: List<Text> = [
  "/dev/stdout", "/dev/fd/1", "/proc/self/fd/1",
  "/dev/stderr", "/dev/fd/2", "/proc/self/fd/2",
]

// These are written in order and never replaced, even if the shell has sent them to a file. That
// file's own name would replace it, so `is_standard_output` won't do here.
fn names_a_stream(out: cli.File) -> Bool {
  if stream_names.has(out.text()) { return true }
  target = file_details.link_target(out.path()) catch e {
    // It's no link, or else a descriptor such as /dev/fd/3, whose target the limits hide.
    if e.reason is :missing | :invalid | :denied { return false }
    fail e
  }

  stream_names.has(system.decode_file_name(target))
}

fn refuse_to_lose_contents(out: cli.File, may_replace: Bool) {
  reason = match contents_at(out) {
    :nothing => return
    :bank => "it's a phrase bank, so it won't be replaced"
    :other if may_replace => return
    :other => "it isn't empty, so it won't be replaced without --replace"
  }

  fail Refusal.about(out, reason)
}

// The system has said that there's no ordinary file here, or that it's empty, or else that it
// doesn't begin as a bank and the user has asked to replace it.
spec fn was_found_expendable(path: Path, may_replace: Bool) -> Bool {
  any io.stat(asked) returned found {
    asked == path
      and if found is some(stat) and stat.kind == :file and stat.size > 0 {
        may_replace and any io.File.read_exact(file, at, size) returned start {
          file.name == path.display()
            and at == 0
            and size == 4
            and if start is some(bytes) { bytes != "EKI1".bytes }
        }
      }
  }
}

// Returns false if the name is taken, even by a file that arrives during the save.
fn save_if_new(out: cli.File, output: [u8]) -> Bool {
  if io.exists(out.path()) { return false }
  io.save_new(out.path(), output) catch io.Error { reason: :exists, .. } { return false }
  true
}

fn write_output(out: cli.FileOrDash, output: [u8], may_replace: Bool) {
  claim before io.save_or_print(path, _) {
    if out.file() is some(named) {
      names_a_stream(named) returned true or was_found_expendable(named.path(), may_replace)
    } else {
      path is none
    }
  }

  claim before io.save_or_print(path, _) { path == out.path() }
  claim before io.save_new(path, saved, _) { out.path() == path and saved == output }
  claim if succeeds { (io.save_new returned _) or (io.save_or_print returned _) }
  claim if succeeds and out.path() is none { io.printed() == output }
  claim never uses files except [files.read, io.save_new, io.save_or_print]
  claim never uses Stdout except [io.save_or_print]

  if out.file() is some(named) and not names_a_stream(named) {
    if save_if_new(named, output) { return }
    refuse_to_lose_contents(named, may_replace)
  }

  io.save_or_print(out.path(), add => add(output))
}

fn say(file: cli.File, wanted: Names, options: Say) {
  spec asked = names.all_normalized(wanted)

  // All that's ever written is the announcement that was asked for, from the bank in `file`.
  claim before write_output(out, output, _) {
    out == options.out and any io.read(path, _) returned saved {
      path == file.path()
        and bank.decode(saved) returns loaded
        and is_announcement(output, loaded, asked, options.codes)
    }
  }

  // If `build` saved that file, it's made of the very fragments that were saved.
  claim before write_output(_, output, _) {
    every io.read(_, _) returned saved {
      every built: Bank {
        if saved == bank.file_bytes(built) { is_announcement(output, built, asked, options.codes) }
      }
    }
  }

  // An announcement that can be made isn't refused.
  claim after io.read(_, _) returned saved {
    if bank.decode(saved) returns loaded
        and announcement.has_all(loaded, asked)
        and (options.codes or announcement.sound_of(loaded, asked).size <= wav.max_samples) {
      write_output called
    }
  }

  // The announcement is never written to the bank's file.
  claim before write_output(out, _, _) {
    if out.file() is some(named) {
      io.is_same_file(file.path(), named.path()) returned false
    } else {
      is_standard_output(file) returned false
    }
  }

  claim before write_output(_, _, may_replace) { may_replace == options.replace }
  claim write_output.calls.size <= 1
  claim if succeeds { write_output returned _ }
  claim never uses files except [files.read, write_output]
  claim never uses Stdout except [write_output]

  if options.out.file() is some(out) {
    refuse_to_overwrite(file, out)
  } else if is_standard_output(file) {
    fail overwriting(file)
  }

  loaded = load_bank(file)
  output = announcement.render(loaded, names.all_normalized(wanted), options.codes) catch failure {
    fail match failure {
      announcement.Missing(missing) =>
        Refusal("missing from {file.text()}: {missing.names.join(", ")}")
      announcement.TooLong(_) => Refusal("the announcement is too long for a WAV file")
    }
  }

  proof announcement.holds_for_equal_banks(output, loaded, asked, options.codes)
  write_output(options.out, output, options.replace)
}

fn list(file: cli.File) {
  loaded = load_bank(file)
  io.with_stdout(add => add(report.contents(loaded)))
}

// Something is there, and it isn't an empty folder. That may be a link that leads nowhere.
fn is_taken(out: cli.File) -> Bool {
  if not io.exists(out.path()) { return false }
  stat = io.stat(out.path()) else return true
  stat.kind != :folder or not io.list_names(out.path()).is_empty()
}

fn taken(out: cli.File) -> Refusal { Refusal.about(out, "it isn't an empty folder") }

fn save_announcement(folder: io.Folder, loaded: Bank, planned: Announcement, as_codes: Bool) {
  // The file is named after the row, and meets the same rule as what `say` writes.
  claim before io.Folder.save_new(into, name, output, _, _) {
    into.name == folder.name
      and name == planned.id + (if as_codes { ".codes" } else { ".wav" })
      and is_announcement(output, loaded, names.escaped_for_older_banks(planned.words), as_codes)
  }

  claim if succeeds { io.Folder.save_new returned _ }
  claim never uses files except [io.Folder.save_new]

  output = announcement.render(
    loaded,
    names.escaped_for_older_banks(planned.words),
    as_codes,
  ) catch _ {
    panic("every row was checked")
  }

  extension = if as_codes { "codes" } else { "wav" }
  folder.save_new("{planned.id}.{extension}", output, durable: false)
}

fn save_announcements(out: cli.File, loaded: Bank, announcements: [Announcement], as_codes: Bool) {
  claim before io.Folder.open_or_create(path) { path == out.path() }
  claim before save_announcement(folder, from, planned, is_codes) {
    identical(from, loaded)
      and announcements.has(planned)
      and is_codes == as_codes
      and (any io.Folder.open_or_create(_) returned opened { opened.name == folder.name })
      and any io.Folder.list_names(listed, below) returned found {
        listed.name == folder.name and below == "" and found.size == 0
      }
  }

  claim if succeeds {
    every planned in announcements { save_announcement(planned: planned) returned _ }
  }

  // None of these can replace a file.
  claim never uses files except [
    files.read,
    io.Folder.open_or_create,
    io.Folder.lock,
    io.Folder.sync_tree,
    save_announcement,
  ]

  if is_taken(out) { fail taken(out) }
  folder = io.Folder.open_or_create(out.path())

  // Another run may have found the folder empty too.
  _lock = folder.lock()
  if not folder.list_names().is_empty() { fail taken(out) }

  _ = cores.map(announcements, planned => save_announcement(folder, loaded, planned, as_codes))
  folder.sync_tree()  // This is far quicker than a sync for each file.
}

fn print_announcements(loaded: Bank, announcements: [Announcement]) {
  claim if succeeds {
    io.printed()
      == announcements.flat_map(planned => report.announcement_line(loaded, planned).bytes)
  }

  io.with_stdout(
    add => for planned in announcements { add(report.announcement_line(loaded, planned)) }
  )
}

// The three files were read, no row in them is bad, and these are their announcements.
spec fn was_planned(
  announcements: [Announcement],
  loaded: Bank,
  bank_file: cli.File,
  wordings_file: cli.File,
  day_file: cli.File,
  as_codes: Bool,
) -> Bool {
  (any io.read(path, _) returned saved {
    path == bank_file.path() and bank.decode(saved) returns found and identical(found, loaded)
  })
    and any io.read(wordings_path, _) returned wordings_text {
      any io.read(day_path, _) returned day_text {
        wordings_path == wordings_file.path()
          and day_path == day_file.path()
          and wordings.decode(wordings_text) returns known
          and rows.decode(day_text) returns day
          and schedule.is_plan(announcements, loaded, known, day, as_codes)
      }
    }
}

fn timetable(bank_file: cli.File, wordings_file: cli.File, day_file: cli.File, options: Timetable) {
  // Nothing is created or printed unless every row is good.
  claim before save_announcements(out, loaded, announcements, as_codes) {
    options.out == out
      and as_codes == options.codes
      and was_planned(announcements, loaded, bank_file, wordings_file, day_file, as_codes)
  }

  claim before print_announcements(loaded, announcements) {
    was_planned(announcements, loaded, bank_file, wordings_file, day_file, options.codes)
  }

  // What's printed has been written, if there's a folder.
  claim before print_announcements(loaded, announcements) {
    if options.out is not none {
      any save_announcements(_, from, saved, _) returned _ {
        identical(from, loaded) and saved == announcements
      }
    }
  }

  claim save_announcements.calls.size <= 1
  claim if succeeds { print_announcements returned _ }
  claim never uses files except [files.read, save_announcements]
  claim never uses Stdout except [print_announcements]

  loaded = load_bank(bank_file)
  known = wordings.decode(io.read(wordings_file.path())) catch Malformed(problem) {
    fail Refusal.about_line(wordings_file, problem.line, problem.reason)
  }

  day = rows.decode(io.read(day_file.path())) catch Malformed(problem) {
    fail Refusal.about_line(day_file, problem.line, problem.reason)
  }

  announcements = schedule.plan(loaded, known, day, options.codes) catch refused {
    var refusals = refused.problems.map(problem => {
      Refusal.about_line(day_file, problem.line, "id \"{problem.id}\": {problem.reason}")
    })

    if options.out is some(out) and is_taken(out) { refusals.push(taken(out)) }
    fail Refusal.all(refusals)
  }

  if options.out is some(out) {
    save_announcements(out, loaded, announcements, options.codes)
  }

  print_announcements(loaded, announcements)
}

fn run(command: Command) {
  match command {
    :build(recordings, options) => build(recordings, options)
    :say(file, wanted, options) => say(file, wanted, options)
    :list(file) => list(file)
    :timetable(bank_file, wordings_file, day_file, options) =>
      timetable(bank_file, wordings_file, day_file, options)
  }
}

fn main() -> u8 {
  command = cli.read<Command>("ekiphrase") catch e { return cli.report(e) }
  run(command) catch failure {
    return match failure {
      Refusal(refusal) => {
        for message in refusal.messages { Log.line("ekiphrase: {system.unquoted_line(message)}") }
        1
      }
      io.Error(e) => io.report(2, "ekiphrase: {e}")
    }
  }

  0
}
