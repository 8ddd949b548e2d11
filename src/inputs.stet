// Reads a file that several commands take.
import cli
import io
import ./bank { Bank }
import ./refusal { Refusal }

pub fn load_bank(file: cli.File) -> Bank {
  bank.decode(io.read(file.path())) catch bank.Problem(problem) {
    fail Refusal.about(file, problem.message)
  }
}
