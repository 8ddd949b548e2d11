import file_details
import server/scenarios { CommandResult, check_concurrent, main_host, run_command, write_file }
import ../line { line_bank }
import ../wav
import ./machine { contents, names_in, refused, with_line_bank }

with scenarios

const line_wordings = """
  # 中央線
  arrive: まもなく +300 \{platform}番線 に \{departs:time} 発 [停車駅は \{stops/+200} です]

  late:\u{3000}\{departs:time}\u{3000}発[\{delay}分 遅れ]です
  either: \{platform/と}番線
  unused: 渋谷 \{cars}両

  """

const columns = "id,wording,platform,departs,stops,delay"

const monday = """
  \u{feff}id,wording,platform,departs,stops,delay\r
  901M,arrive,3,09:05,新宿 中野 よつや,\r
  2359M,arrive,12,24:00:00,,\r
  ,,,,,\r
   25-b , late ,,25:10,,5\r
  25_c,late,,23:59:59,,\u{3000}\r
  both,either,"3\u{3000}12",never,"a, b",\r
  one,arrive,3,9:00,し\u{3099}んぼう,\r

  """

const monday_listing = """
  901M\t0.793\tまもなく +300 3番線 に 9時 5分 発 停車駅は 新宿 +200 中野 +200 よつや です
  2359M\t0.335\tまもなく +300 12番線 に 0時 発
  25-b\t0.056\t1時 10分 発 5分 遅れ です
  25_c\t0.034\t23時 59分 発 です
  both\t0.028\t3番線 と 12番線
  one\t0.360\tまもなく +300 3番線 に 9時 発 停車駅は じんぼう です

  """

const tuesday = """
  id,wording,platform,departs,stops,delay
  1M,arrive,3,9:05,新宿,
  2M,arrive,3,9:05,渋谷 中野,
  3M,arrive,3,9:60,,
  4M,arrive,3,9:05,渋谷 品川,

  """

const tuesday_problems = """
  ekiphrase: day.csv: line 3: id "2M": missing from the bank: 渋谷
  ekiphrase: day.csv: line 4: id "3M": its departs, "9:60", isn't a time
  ekiphrase: day.csv: line 5: id "4M": missing from the bank: 品川

  """

const announce = "timetable line.bank wordings.txt day.csv"

fn with_timetable(day: Str, scene: fn()) {
  with_line_bank(() => {
    write_file("wordings.txt", line_wordings)
    write_file("day.csv", day)
    write_file("short.csv", "wording,platform,id\neither,12,1M\n")
    scene()
  })
}

// ---- Reading and checking

test "timetable prints each row's id, seconds and words" {
  with_timetable(monday, () => {
    expect run_command(announce + each("", " --codes")) == CommandResult { stdout: monday_listing }
  })
}

test "a spreadsheet's spare columns are ignored" {
  day = "id,,wording,stops,note,,\r\n1M,x,stops,\"新宿\r\n中野\",\", rapid\",,\r\n"
    + ",,,,,,\r\n2M,,stops,中野,\"\"\"\",,late\r\n"
  with_timetable(day, () => {
    write_file("wordings.txt", "stops: \{stops/+200} です\n")
    expect run_command(announce)
      == CommandResult { stdout: "1M\t0.230\t新宿 +200 中野 です\n2M\t0.019\t中野 です\n" }
  })
}

test "a timetable's problems are all reported, and no row is printed" {
  with_timetable(tuesday, () => {
    expect run_command(announce) == CommandResult { exit_code: 1, stderr: tuesday_problems }
    write_file("day.csv", "{columns}\n901m,either,3,,,\n902M,either,3,,,\n901M,either,12,,,\n")
    expect run_command(announce)
      == refused(`day.csv: line 4: id "901M": its id repeats 901m, on line 2`)
  })
}

test "a malformed file is refused at its first problem, and a missing one gives 2" {
  with_timetable(tuesday + "5M\n6M\n", () => {
    expect run_command(announce)
      == refused("day.csv: line 6: the row has 1 cell, and the header has 6")
    expect run_command("timetable line.bank wordings.txt x")
      == CommandResult { exit_code: 2, stderr: "ekiphrase: \"x\": no such file or folder\n" }
    write_file("wordings.txt", "either: \{platform/と}番線\nspare: まもなく [新宿 [中野] です]\n")
    expect run_command("timetable line.bank wordings.txt short.csv")
      == refused("wordings.txt: line 2: brackets have to be in pairs, and can't nest")
  })
}

test "ditto marks don't swallow a train" {
  day = each(
    "id,wording,stops,note\n1M,stops,新宿,rapid\n2M,stops,中野,\"\n3M,stops,新宿,\"\n",
    "id,wording,note,stops\n1M,stops,rapid,新宿\n2M,stops,\",中野\n3M,stops,\",新宿\n",
  )

  with_timetable(day, () => {
    write_file("wordings.txt", "stops: \{stops/+200} です\n")
    expect run_command(announce)
      == refused("day.csv: line 3: a quote runs over a line break, and may be a ditto mark")
  })
}

// ---- Writing the folder

test "each file is what say makes of the words that were printed for it" {
  (flag, extension) = each(("", "wav"), (" --codes", "codes"))
  with_timetable(monday, () => {
    if each(false, true) { main_host().run_function(() => io.make_folders("monday")) }
    expect run_command("{announce} -o monday{flag}") == CommandResult { stdout: monday_listing }
    expect names_in("monday").size == 6
    for printed in monday_listing.lines() {
      [id, _, words] = printed.split('\t').list() else panic("a row has three fields")
      expect run_command("say line.bank {words} --replace -o said{flag}") == CommandResult {}
      expect contents("monday/{id}.{extension}") == contents("said")
    }

    expect run_command("{announce} -o monday --codes")
      == refused("monday: it isn't an empty folder")
    expect names_in("monday").size == 6
  })
}

test "a timetable with a bad row creates nothing" {
  with_timetable(tuesday, () => {
    before = names_in(".")
    expect run_command("{announce} -o tuesday")
      == CommandResult { exit_code: 1, stderr: tuesday_problems }
    expect names_in(".") == before
    expect run_command("{announce} -o short.csv") == CommandResult {
      exit_code: 1,
      stderr: tuesday_problems + "ekiphrase: short.csv: it isn't an empty folder\n",
    }

    expect run_command("timetable line.bank wordings.txt short.csv -o tuesday --codes")
      == CommandResult { stdout: "1M\t0.008\t12番線\n" }
    expect contents("tuesday/1M.codes") == line_bank().fragments["12番線"].bytes
  })
}

test "anything but an empty folder is refused" {
  out = each("day.csv", "empty", "hidden", "nested", "dangling", ".")
  with_timetable(monday, () => {
    write_file("empty", "")
    write_file("hidden/.keep", "")
    main_host().run_function(() => io.make_folders("nested/empty"))
    main_host().run_function(() => file_details.make_symlink("nowhere", "dangling"))
    before = names_in(".")
    expect run_command("{announce} -o {out}") == refused("{out}: it isn't an empty folder")
    expect names_in(".") == before
  })
}

test "of two timetables that are written into one folder at once, one is refused" {
  with_timetable("{columns}\n{each("1M", "2M")},either,3,,,\n", () => {
    check_concurrent("{announce} -o out", "timetable line.bank wordings.txt short.csv -o out")
  })
}

test "a full disk gives 2, prints no rows and leaves no part of a file" {
  with_timetable(monday, () => {
    main_host().edit_disk(disk => { disk.free_bytes = 10_000 })
    outcome = run_command("{announce} -o out")
    expect outcome.exit_code == 2 and outcome.stdout == "" and outcome.stderr.contains("901M.wav")
    for name in names_in("out") { _ = wav.decode(contents("out/{name}")) }
  })
}
