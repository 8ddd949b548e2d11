import server/scenarios { CommandResult, run_command }
import ./machine { refused, with_bank }

with scenarios

test "list shows each fragment's length" {
  with_bank(() => {
    expect run_command("list bank") == CommandResult {
      stdout: """
        fragment  seconds  bytes
        新宿        0.021     42
        です        0.011     21
        pause       0.010     20
        3 fragments at 8000 Hz

        """,
    }

    expect run_command("list pause.wav") == refused("pause.wav: it isn't a phrase bank")
  })
}
