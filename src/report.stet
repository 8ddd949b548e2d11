// The tables that the commands print.
import unicode
import ./announcement
import ./bank { Bank }
import ./coder { Coding }
import ./distortion { squared_error }
import ./names
import ./schedule { Entry }

// A recording's row in a build's table, and its line below the table if it was shortened.
pub data Row { cells: List<Text>, cut: Text? }

pub fn coding_row(name: Str, full_size: Size, kept: [i16], coding: Coding) -> Row {
  signal = squared_error(kept.size, kept, [])
  Row {
    cells: [
      name,
      "{kept.size}",
      "{coding.fragment.sample_count() - kept.size}",
      signal_to_noise(signal, coding.greedy_error.with_tail),
      signal_to_noise(signal, coding.searched_error.with_tail),
      coding.method.name,
    ],
    cut: cut_line(name, full_size, kept.size),
  }
}

fn cut_line(name: Str, full_size: Size, kept_size: Size) -> Text? {
  if kept_size == full_size { return none }
  "{name}: cut from {full_size} to {kept_size} samples"
}

pub fn codings(rows: [Row]) -> Text {
  heading: List<Text> = ["fragment", "samples", "tail", "greedy", "searched", "used"]
  cells = [heading] + rows.map(row => row.cells)

  // As a table of one column, these show a name's control characters just as its row does.
  var cuts = List<List<Text>>()
  for row in rows {
    if row.cut is some(line) { cuts.push([line]) }
  }

  unicode.format_table(cells, [:left, :right, :right, :right, :right])
    + unicode.format_table(cuts, [:left])
}

pub fn contents(bank: Bank) -> Text {
  var rows: List<List<Text>> = [["fragment", "seconds", "bytes"]]
  for name, fragment in bank.fragments {
    rows.push([name, seconds(fragment.sample_count(), bank.rate), "{fragment.bytes.size}"])
  }

  summary = "{bank.fragments.size.with_noun("fragment", "fragments")} at {bank.rate} Hz\n"
  unicode.format_table(rows, [:left, :right, :right]) + summary
}

// The line that's printed for one of a timetable's rows.
pub fn entry_line(bank: Bank, entry: Entry) -> Text {
  sample_count = announcement.sample_count(bank, names.escaped_for_older_banks(entry.words))
  "{entry.id}\t{seconds(sample_count, bank.rate)}\t{entry.words.join(" ")}\n"
}

fn seconds(sample_count: i128, rate: Int) -> Text { (F64(sample_count) / F64(rate)).to_fixed(3) }

fn signal_to_noise(signal: i128, noise: i128) -> Text {
  if noise == 0 { return "exact" }
  "{(10.0 * (F64(signal) / F64(noise)).log10()).to_fixed(1)} dB"
}

expect signal_to_noise(2000, 10) == "23.0 dB"
expect signal_to_noise(0, 0) == "exact"
