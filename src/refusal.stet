// Why a command did nothing. `main` prints each message on a line of its own, and exits with 1.
import cli

pub type Refusal { pub readonly messages: List<Text> }

pub fn Refusal.new(take message: Text) -> Refusal { Refusal { messages: [message] } }

pub fn Refusal.about(file: cli.File, reason: Str) -> Refusal { Refusal("{file.text()}: {reason}") }

pub fn Refusal.about_line(file: cli.File, line: Int, reason: Str) -> Refusal {
  Refusal.about(file, "line {line}: {reason}")
}

pub fn Refusal.all(take refusals: List<Refusal>) -> Refusal {
  var messages = List<Text>()
  for refusal in take refusals { messages.append(refusal.messages) }
  Refusal { messages }
}
