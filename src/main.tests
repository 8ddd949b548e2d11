// Tests that span commands. Each command's own are beside it, in commands/.
import file_details
import server/scenarios { CommandResult, check_concurrent, main_host, run_command, write_file }
import ./commands/machine { contents, with_bank }

with scenarios

test "a file that can't be read is left alone, since it may not be a bank" {
  with_bank(() => {
    write_file("out", "EKI1 old")
    main_host().run_function(() => file_details.chmod("out", 0o200))
    expect run_command("{each("build pause.wav", "say bank pause --replace")} -o out")
      == CommandResult { exit_code: 2, stderr: "ekiphrase: \"out\": access is denied\n" }
    expect contents("out") == "EKI1 old".bytes
  })
}

test "a bank can be rebuilt while another run uses it" {
  other = each("say bank pause --codes -o -", "build 新宿.wav -o bank")
  with_bank(() => check_concurrent("build です.wav -o bank", other))
}
