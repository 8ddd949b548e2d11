// The command that writes one announcement.
import cli
import io
import ../announcement { is_announcement }
import ../bank { Bank }
import ../inputs { load_bank }
import ../names
import ../outputs { is_standard_output, write_output }
import ../refusal { Refusal }
import ../wav

pub type Names = List<Text> where it.size > 0

pub data Options {
  out: cli.FileOrDash,  // the WAV file to write
  codes: Bool,          // write the joined codes in place of a WAV file
  replace: Bool,        // replace a file that isn't empty, unless it's a phrase bank
}

Options is cli.Cli { out as "-o --out" }

pub fn run(file: cli.File, wanted: Names, options: Options) {
  spec asked = names.all_normalized(wanted)

  // All that's ever written is the announcement that was asked for, from the bank in `file`.
  claim before write_output(out, output, _) {
    out == options.out and any io.read(path, _) returned saved {
      path == file.path()
        and bank.decode(saved) returns loaded
        and is_announcement(output, loaded, asked, options.codes)
    }
  }

  // If `build` saved that file, it's made of the very fragments that were saved.
  claim before write_output(_, output, _) {
    every io.read(_, _) returned saved {
      every built: Bank {
        if saved == bank.file_bytes(built) { is_announcement(output, built, asked, options.codes) }
      }
    }
  }

  // An announcement that can be made isn't refused.
  claim after io.read(_, _) returned saved {
    if bank.decode(saved) returns loaded
        and announcement.has_all(loaded, asked)
        and (options.codes or announcement.sound_of(loaded, asked).size <= wav.max_samples) {
      write_output called
    }
  }

  // The announcement is never written to the bank's file.
  claim before write_output(out, _, _) {
    if out.file() is some(named) {
      io.is_same_file(file.path(), named.path()) returned false
    } else {
      is_standard_output(file) returned false
    }
  }

  claim before write_output(_, _, may_replace) { may_replace == options.replace }
  claim write_output.calls.size <= 1
  claim if succeeds { write_output returned _ }
  claim never uses files except [files.read, write_output]
  claim never uses Stdout except [write_output]

  if options.out.file() is some(out) {
    outputs.refuse_input_as_output(file, out)
  } else {
    outputs.refuse_input_as_standard_output(file)
  }

  loaded = load_bank(file)
  output = announcement.render(loaded, names.all_normalized(wanted), options.codes) catch failure {
    fail match failure {
      announcement.Missing(missing) =>
        Refusal("missing from {file.text()}: {missing.names.join(", ")}")
      announcement.TooLong(_) => Refusal("the announcement is too long for a WAV file")
    }
  }

  proof announcement.holds_for_equal_banks(output, loaded, asked, options.codes)
  write_output(options.out, output, options.replace)
}
