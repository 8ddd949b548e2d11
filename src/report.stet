// The tables that the commands print.
import unicode
import ./announcement
import ./bank { Bank }
import ./coder { Coding }
import ./distortion { squared_error }
import ./names
import ./schedule { Announcement }

// A recording's cells in a build's table, and its line below the table if it was shortened.
pub data CodingSummary { cells: List<Text>, cut: Text? }

pub fn summarize_coding(name: Str, full_size: Size, kept: [i16], coding: Coding) -> CodingSummary {
  signal = squared_error(kept.size, kept, [])
  CodingSummary {
    cells: [
      name,
      "{kept.size}",
      "{coding.fragment.sample_count() - kept.size}",
      signal_to_noise(signal, coding.greedy_error.with_tail),
      signal_to_noise(signal, coding.searched_error.with_tail),
      coding.method.name,
    ],
    cut: cut_line(name, full_size, kept.size),
  }
}

fn cut_line(name: Str, full_size: Size, kept_size: Size) -> Text? {
  if kept_size == full_size { return none }
  "{name}: cut from {full_size} to {kept_size} samples"
}

pub fn codings(summaries: [CodingSummary]) -> Text {
  heading: List<Text> = ["fragment", "samples", "tail", "greedy", "searched", "used"]
  cells = [heading] + summaries.map(summary => summary.cells)

  // As a table of one column, these show a name's control characters just as the first does.
  var cuts = List<List<Text>>()
  for summary in summaries {
    if summary.cut is some(line) { cuts.push([line]) }
  }

  unicode.format_table(cells, [:left, :right, :right, :right, :right])
    + unicode.format_table(cuts, [:left])
}

pub fn contents(bank: Bank) -> Text {
  var cells: List<List<Text>> = [["fragment", "seconds", "bytes"]]
  for name, fragment in bank.fragments {
    cells.push([name, seconds(fragment.sample_count(), bank.rate), "{fragment.bytes.size}"])
  }

  footer = "{bank.fragments.size.with_noun("fragment", "fragments")} at {bank.rate} Hz\n"
  unicode.format_table(cells, [:left, :right, :right]) + footer
}

// The line that's printed for one of a timetable's rows.
pub fn announcement_line(bank: Bank, planned: Announcement) -> Text {
  sample_count = announcement.sample_count(bank, names.escaped_for_older_banks(planned.words))
  "{planned.id}\t{seconds(sample_count, bank.rate)}\t{planned.words.join(" ")}\n"
}

fn seconds(sample_count: i128, rate: Int) -> Text { (F64(sample_count) / F64(rate)).to_fixed(3) }

fn signal_to_noise(signal: i128, noise: i128) -> Text {
  if noise == 0 { return "exact" }
  "{(10.0 * (F64(signal) / F64(noise)).log10()).to_fixed(1)} dB"
}

expect signal_to_noise(2000, 10) == "23.0 dB"
expect signal_to_noise(0, 0) == "exact"
