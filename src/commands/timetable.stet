// The command that announces each row of a timetable.
import cli
import io
import ../bank { Bank }
import ../inputs { load_bank }
import ../outputs { save_announcements }
import ../refusal { Refusal }
import ../report
import ../rows
import ../schedule { Announcement }
import ../text_file { Malformed }
import ../wordings

pub data Options {
  out: cli.File?,  // the new or empty folder to write the announcements into
  codes: Bool,     // write joined codes in place of WAV files
}

Options is cli.Cli { out as "-o --out FOLDER" }

pub fn run(bank_file: cli.File, wordings_file: cli.File, day_file: cli.File, options: Options) {
  // Nothing is created or printed unless every row is good.
  claim before save_announcements(out, loaded, announcements, as_codes) {
    options.out == out
      and as_codes == options.codes
      and was_planned(announcements, loaded, bank_file, wordings_file, day_file, as_codes)
  }

  claim before print_announcements(loaded, announcements) {
    was_planned(announcements, loaded, bank_file, wordings_file, day_file, options.codes)
  }

  // What's printed has been written, if there's a folder.
  claim before print_announcements(loaded, announcements) {
    if options.out is not none {
      any save_announcements(_, from, saved, _) returned _ {
        identical(from, loaded) and saved == announcements
      }
    }
  }

  claim save_announcements.calls.size <= 1
  claim if succeeds { print_announcements returned _ }
  claim never uses files except [files.read, save_announcements]
  claim never uses Stdout except [print_announcements]

  loaded = load_bank(bank_file)
  known = wordings.decode(io.read(wordings_file.path())) catch Malformed(problem) {
    fail Refusal.about_line(wordings_file, problem.line, problem.reason)
  }

  day = rows.decode(io.read(day_file.path())) catch Malformed(problem) {
    fail Refusal.about_line(day_file, problem.line, problem.reason)
  }

  announcements = schedule.plan(loaded, known, day, options.codes) catch refused {
    var refusals = refused.problems.map(problem => {
      Refusal.about_line(day_file, problem.line, "id \"{problem.id}\": {problem.reason}")
    })

    if options.out is some(out) and outputs.is_folder_taken(out) {
      refusals.push(outputs.folder_taken(out))
    }

    fail Refusal.all(refusals)
  }

  if options.out is some(out) {
    save_announcements(out, loaded, announcements, options.codes)
  }

  print_announcements(loaded, announcements)
}

// The three files were read, no row in them is bad, and these are their announcements.
spec fn was_planned(
  announcements: [Announcement],
  loaded: Bank,
  bank_file: cli.File,
  wordings_file: cli.File,
  day_file: cli.File,
  as_codes: Bool,
) -> Bool {
  (any io.read(path, _) returned saved {
    path == bank_file.path() and bank.decode(saved) returns found and identical(found, loaded)
  })
    and any io.read(wordings_path, _) returned wordings_text {
      any io.read(day_path, _) returned day_text {
        wordings_path == wordings_file.path()
          and day_path == day_file.path()
          and wordings.decode(wordings_text) returns known
          and rows.decode(day_text) returns day
          and schedule.is_plan(announcements, loaded, known, day, as_codes)
      }
    }
}

fn print_announcements(loaded: Bank, announcements: [Announcement]) {
  claim if succeeds {
    io.printed()
      == announcements.flat_map(planned => report.announcement_line(loaded, planned).bytes)
  }

  io.with_stdout(
    add => for planned in announcements { add(report.announcement_line(loaded, planned)) }
  )
}
