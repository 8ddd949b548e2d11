// The command that codes recordings into a bank.
import cli
import cores
import io
import system
import ../bank { Bank }
import ../fragment { Fragment }
import ../names
import ../outputs { is_standard_output, save_bank }
import ../refusal { Refusal }
import ../report
import ../slot { SlotSize }
import ../wav

pub type Recordings = List<cli.File> where it.size > 0

pub data Options {
  out: cli.File,         // the bank to write
  max_bytes: SlotSize?,  // shorten recordings so that no fragment has more than N bytes
}

Options is cli.Cli { out as "-o --out", max_bytes as "--max-bytes N" }

data CodedFile { rate: wav.SampleRate, fragment: Fragment, summary: report.CodingSummary }

pub fn run(files: Recordings, options: Options) {
  // The bank has the coding of as much of each recording as fits, under its name, and nothing else.
  claim before save_bank(out, built) {
    out == options.out
      and built.fragments.size == files.size
      and every at, entry in built.fragments.entry_list() {
        entry.key == names.from_path(files[at].text())
          and was_coded(files[at], options.max_bytes, built.rate, entry.value)
      }
  }

  // Every fragment fits in the slot.
  claim before save_bank(_, built) {
    if options.max_bytes is some(limit) {
      every entry in built.fragments.entry_list() { entry.value.bytes.size <= limit }
    }
  }

  // No word can drop out of an announcement.
  claim before save_bank(_, built) {
    every entry in built.fragments.entry_list() { entry.value.bytes.size > 0 }
  }

  // Every name stands for bytes that are UTF-8, so it can be typed.
  claim before save_bank(_, built) {
    every entry in built.fragments.entry_list() {
      system.raw_name_bytes(entry.key).utf8() is not none
    }
  }

  // A player finds each fragment by its file's name, byte for byte.
  claim before save_bank(_, built) {
    every at, entry in built.fragments.entry_list() {
      at < files.size and names.is_named_after(entry.key, files[at].text())
    }
  }

  // The bank never replaces one of the recordings.
  claim before save_bank(out, _) {
    every file in files { io.is_same_file(file.path(), out.path()) returned false }
  }

  // Nothing is printed into the bank.
  claim before io.with_stdout(_) { is_standard_output(options.out) returned false }

  claim save_bank.calls.size <= 1
  claim if succeeds { save_bank returned _ }
  claim never uses files except [files.read, save_bank]
  claim never uses Stdout except [io.with_stdout]

  outputs.refuse_unless_build_may_replace(options.out)
  for file in files { outputs.refuse_input_as_output(file, options.out) }
  named = name_files(files).entry_list()
  coded_files = cores.map(named, entry => code_file(entry.key, entry.value, options.max_bytes))
  spec all_coded = coded_files
  prove every at, coded in all_coded {
    was_coded(files[at], options.max_bytes, coded.rate, coded.fragment)
  }

  rate = coded_files[0].rate
  var fragments = Map<Text, Fragment>(), summaries = List<report.CodingSummary>()
  for at, coded in take coded_files {
    invariant fragments.size == at
    invariant every done, entry in fragments.entry_list() {
      entry.key == named[done].key
        and entry.value == all_coded[done].fragment
        and all_coded[done].rate == rate
    }

    if coded.rate != rate {
      fail Refusal(
        "{files[at].text()} is at {coded.rate} Hz, but {files[0].text()} is at {rate} Hz"
      )
    }

    fragments[named[at].key] = coded.fragment
    summaries.push(coded.summary)
  }

  is_printing_bank = is_standard_output(options.out)
  save_bank(options.out, Bank { rate, fragments })
  if not is_printing_bank { io.with_stdout(add => add(report.codings(summaries))) }
}

fn name_files(files: [cli.File]) -> Map<Text, cli.File> {
  claim if succeeds {
    result.size == files.size and every at, entry in result.entry_list() {
      entry.value == files[at]
        and entry.key == names.from_path(files[at].text())
        and names.stands_for_utf8(entry.key)
        and names.is_named_after(entry.key, files[at].text())
    }
  }

  var named = Map<Text, cli.File>()
  for file in files {
    name = names.for_new_fragment(file.text()) catch problem {
      fail Refusal.about(file, problem.message)
    }

    if named.get(name) is some(earlier) {
      fail Refusal("{earlier.text()} and {file.text()} would both be called {name}")
    }

    named[name] = file
  }

  named
}

// The file was read, and held a recording at this rate. The fragment is the chosen coding of as
// much of that recording as fits, once it's faded, which is at least one sample.
spec fn was_coded(file: cli.File, max_bytes: SlotSize?, rate: Int, fragment: Fragment) -> Bool {
  any io.read(path, _) returned contents {
    path == file.path()
      and wav.decode(contents) returns recording
      and recording.rate == rate
      and slot.fit(recording, max_bytes) returns _
      and slot.fit(recording, max_bytes).audio.samples.size > 0
      and slot.fit(recording, max_bytes).coding.fragment == fragment
      and fragment.bytes.size > 0
  }
}

fn code_file(name: Str, file: cli.File, max_bytes: SlotSize?) -> CodedFile {
  claim if succeeds { was_coded(file, max_bytes, result.rate, result.fragment) }

  // The slot has no bearing on whether a recording is refused.
  claim succeeds == any io.read(_, _) returned contents {
    wav.decode(contents) returns decoded and decoded.samples.size > 0
  }

  recording = wav.decode(io.read(file.path())) catch wav.Problem(problem) {
    fail Refusal.about(file, problem.message)
  }

  full_size = recording.samples.size
  if full_size == 0 { fail Refusal.about(file, "the recording has no samples") }

  slot.Fitted { audio, coding } = slot.fit(recording, max_bytes)
  summary = report.summarize_coding(name, full_size, audio.samples, coding)
  CodedFile { rate: audio.rate, fragment: coding.fragment, summary }
}
