// All that the program saves, and what each command may replace:
//
//   What's there already    build     say             timetable
//   nothing                 writes    writes          creates the folder
//   an empty folder         fails     fails           writes into it
//   an empty file           replaces  replaces        refuses
//   a bank                  replaces  refuses         refuses
//   any other file          refuses   with --replace  refuses
//   one of its own inputs   refuses   refuses         refuses
//
// `build` and `say` only guard ordinary files, and `say` doesn't look behind a standard stream.
import cli
import cores
import file_details
import io
import system
import ./announcement { is_announcement }
import ./bank { Bank }
import ./names
import ./refusal { Refusal }
import ./schedule { Announcement }

// ---- For both `build` and `say`

type OldContents = nothing | bank | other

// What would be lost by saving to `out`. Only an ordinary file has anything to lose.
fn contents_at(out: cli.File) -> OldContents {
  stat = io.stat(out.path()) else return :nothing
  if stat.kind != :file or stat.size == 0 { return :nothing }
  start = io.open(out.path()).read_exact(0, bank.magic.size)
  if start is some(bytes) and bytes == bank.magic.bytes { :bank } else { :other }
}

pub fn is_standard_output(file: cli.File) -> Bool { io.is_same_file(file.path(), "/dev/stdout") }

pub fn refuse_input_as_output(input: cli.File, out: cli.File) {
  if io.is_same_file(input.path(), out.path()) { fail overwriting(input) }
}

pub fn refuse_input_as_standard_output(input: cli.File) {
  if is_standard_output(input) { fail overwriting(input) }
}

fn overwriting(input: cli.File) -> Refusal {
  Refusal.about(input, "the output would overwrite this input")
}

// ---- The bank that `build` saves

pub fn refuse_unless_build_may_replace(out: cli.File) {
  if contents_at(out) is :other {
    fail Refusal.about(out, "it isn't a phrase bank, so it won't be replaced")
  }
}

// The system has said that there's no ordinary file here, or that it's empty or begins as a bank.
spec fn was_found_replaceable(path: Path) -> Bool {
  any io.stat(asked) returned found {
    asked == path
      and if found is some(stat) and stat.kind == :file and stat.size > 0 {
        any io.File.read_exact(file, at, _) returned start {
          file.name == path.display() and at == 0 and start is some(bytes) and bytes == "EKI1".bytes
        }
      }
  }
}

pub fn save_bank(out: cli.File, built: Bank) {
  claim before io.save(path, _, _) { was_found_replaceable(path) }
  claim before io.save(path, saved, _) { path == out.path() and saved == bank.file_bytes(built) }
  claim if succeeds { io.save returned _ }
  claim never uses files except [files.read, io.save]

  encoded = bank.encode(built)
  refuse_unless_build_may_replace(out)  // A file may have been put there since the build began.
  io.save(out.path(), encoded)
}

// ---- The announcement that `say` writes

const stream_names: List<Text> = [
  "/dev/stdout", "/dev/fd/1", "/proc/self/fd/1",
  "/dev/stderr", "/dev/fd/2", "/proc/self/fd/2",
]

// These are written in order and never replaced, even if the shell has sent them to a file. That
// file's own name would replace it, so `is_standard_output` won't do here.
fn names_a_stream(out: cli.File) -> Bool {
  if stream_names.has(out.text()) { return true }
  target = file_details.link_target(out.path()) catch e {
    // It's no link, or else a descriptor such as /dev/fd/3, whose target the limits hide.
    if e.reason is :missing | :invalid | :denied { return false }
    fail e
  }

  stream_names.has(system.decode_file_name(target))
}

fn refuse_unless_say_may_replace(out: cli.File, may_replace: Bool) {
  reason = match contents_at(out) {
    :nothing => return
    :bank => "it's a phrase bank, so it won't be replaced"
    :other if may_replace => return
    :other => "it isn't empty, so it won't be replaced without --replace"
  }

  fail Refusal.about(out, reason)
}

// The system has said that there's no ordinary file here, or that it's empty, or else that it
// doesn't begin as a bank and the user has asked to replace it.
spec fn was_found_expendable(path: Path, may_replace: Bool) -> Bool {
  any io.stat(asked) returned found {
    asked == path
      and if found is some(stat) and stat.kind == :file and stat.size > 0 {
        may_replace and any io.File.read_exact(file, at, size) returned start {
          file.name == path.display()
            and at == 0
            and size == 4
            and if start is some(bytes) { bytes != "EKI1".bytes }
        }
      }
  }
}

// Returns false if the name is taken, even by a file that arrives during the save.
fn save_if_new(out: cli.File, output: [u8]) -> Bool {
  if io.exists(out.path()) { return false }
  io.save_new(out.path(), output) catch io.Error { reason: :exists, .. } { return false }
  true
}

pub fn write_output(out: cli.FileOrDash, output: [u8], may_replace: Bool) {
  claim before io.save_or_print(path, _) {
    if out.file() is some(named) {
      names_a_stream(named) returned true or was_found_expendable(named.path(), may_replace)
    } else {
      path is none
    }
  }

  claim before io.save_or_print(path, _) { path == out.path() }
  claim before io.save_new(path, saved, _) { out.path() == path and saved == output }
  claim if succeeds { (io.save_new returned _) or (io.save_or_print returned _) }
  claim if succeeds and out.path() is none { io.printed() == output }
  claim never uses files except [files.read, io.save_new, io.save_or_print]
  claim never uses Stdout except [io.save_or_print]

  if out.file() is some(named) and not names_a_stream(named) {
    if save_if_new(named, output) { return }
    refuse_unless_say_may_replace(named, may_replace)
  }

  io.save_or_print(out.path(), add => add(output))
}

// ---- The folder that `timetable` fills

// Something is there, and it isn't an empty folder. That may be a link that leads nowhere.
pub fn is_folder_taken(out: cli.File) -> Bool {
  if not io.exists(out.path()) { return false }
  stat = io.stat(out.path()) else return true
  stat.kind != :folder or not io.list_names(out.path()).is_empty()
}

pub fn folder_taken(out: cli.File) -> Refusal { Refusal.about(out, "it isn't an empty folder") }

pub fn save_announcements(
  out: cli.File,
  loaded: Bank,
  announcements: [Announcement],
  as_codes: Bool,
) {
  claim before io.Folder.open_or_create(path) { path == out.path() }
  claim before save_announcement(folder, from, planned, is_codes) {
    identical(from, loaded)
      and announcements.has(planned)
      and is_codes == as_codes
      and (any io.Folder.open_or_create(_) returned opened { opened.name == folder.name })
      and any io.Folder.list_names(listed, below) returned found {
        listed.name == folder.name and below == "" and found.size == 0
      }
  }

  claim if succeeds {
    every planned in announcements { save_announcement(planned: planned) returned _ }
  }

  // None of these can replace a file.
  claim never uses files except [
    files.read,
    io.Folder.open_or_create,
    io.Folder.lock,
    io.Folder.sync_tree,
    save_announcement,
  ]

  if is_folder_taken(out) { fail folder_taken(out) }
  folder = io.Folder.open_or_create(out.path())

  // Another run may have found the folder empty too.
  _lock = folder.lock()
  if not folder.list_names().is_empty() { fail folder_taken(out) }

  _ = cores.map(announcements, planned => save_announcement(folder, loaded, planned, as_codes))
  folder.sync_tree()  // This is far quicker than a sync for each file.
}

fn save_announcement(folder: io.Folder, loaded: Bank, planned: Announcement, as_codes: Bool) {
  // The file is named after the row, and meets the same rule as what `say` writes.
  claim before io.Folder.save_new(into, name, output, _, _) {
    into.name == folder.name
      and name == planned.id + (if as_codes { ".codes" } else { ".wav" })
      and is_announcement(output, loaded, names.escaped_for_older_banks(planned.words), as_codes)
  }

  claim if succeeds { io.Folder.save_new returned _ }
  claim never uses files except [io.Folder.save_new]

  wanted = names.escaped_for_older_banks(planned.words)
  output = announcement.render(loaded, wanted, as_codes) catch _ { panic("every row was checked") }
  extension = if as_codes { "codes" } else { "wav" }
  folder.save_new("{planned.id}.{extension}", output, durable: false)
}
