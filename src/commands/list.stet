// The command that shows what's in a bank.
import cli
import io
import ../inputs { load_bank }
import ../report

pub fn run(file: cli.File) {
  loaded = load_bank(file)
  io.with_stdout(add => add(report.contents(loaded)))
}
