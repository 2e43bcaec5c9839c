// The pages that a run saves.
import server/scenarios { check_concurrent, read_file, run_command, write_file }
import /src/main { channel_list, command, recorder_log, signal_log, with_logs }

test "the overview has a strip for each channel, and replaces only earlier pages" with scenarios {
  with_logs(channel_list, signal_log, recorder_log, () => {
    write_file("out/overview-2.svg", "stale")
    write_file("out/logo.svg", "mine")
    expect run_command("{command} -o out") == run_command(command)
    page = read_file("out/overview-1.svg") else panic("no overview")
    expect [">heading<", ">gear<", ">N<", ">DOWN<", ">UP<"].all(label => page.contains(label))
    expect read_file("out/overview-2.svg") is none and read_file("out/logo.svg") == "mine"
    expect run_command("{command} -o s.csv").exit_code == 2 and read_file("s.csv") == signal_log
  })
}

test "two runs at once don't mix their pages" with scenarios {
  with_logs(
    channel_list,
    signal_log,
    recorder_log,
    () => check_concurrent("{command} -o out", "{command} --drift 400000 -o out"),
  )
}

test "findings are enlarged, until a later run has none" with scenarios {
  with_logs(channel_list, signal_log, recorder_log.replace("359.5", "357"), () => {
    expect run_command("{command} -o out").exit_code == 1
    expect read_file("out/details-1.svg") is some(page)
      and page.contains("Wrong in recorded sample 12.")

    write_file("r.csv", recorder_log)
    expect run_command("{command} -o out").exit_code == 0
    expect read_file("out/details-1.svg") is none
  })
}

test "what a pass leaves unchecked is on the page too, and leaves it a pass" with scenarios {
  with_logs(channel_list, signal_log, recorder_log + "\n73,107,gear,UP", () => {
    write_file("c.csv", channel_list.replace("0.5", ""))
    write_file("s.csv", signal_log + "\n3.99,gear,DOWN\n4,gear,UP")
    ran = run_command("s.csv r.csv -c c.csv -o out")
    warnings = ran.stdout.lines().filter(line => line.starts_with("Warning"))
    expect ran.exit_code == 0
    expect warnings.map(line => line.cut(',').0) == [
      "Warning: the recording goes on long after the test",
      "Warning: no rate is listed",
      "Warning: the test signal stops too soon",
    ]
    expect read_file("out/overview-1.svg") is some(page)
      and warnings.all(line => page.replace("&#39;", "'").contains(">{line}<"))
  })
}

test "a source is named on the overview, unless it's the channel's own name" with scenarios {
  with_logs(channel_list, signal_log, recorder_log, () => {
    plain = run_command(command)
    renamed = each("heading", "gear")
    list = "channel,kind,tolerance,rate,source\nheading,heading,1,1,heading\ngear,state,,0.5,gear\n"
    write_file("c.csv", list.replace("{renamed}\n", "W5\n"))
    write_file("r.csv", recorder_log.replace(renamed, "W5"))
    expect run_command("{command} -o out") == plain

    page = read_file("out/overview-1.svg") else panic("no overview")
    expect page.count(">from ") == 1 and page.contains(">{renamed}<")
    expect page.cut_text(">from W5<") is (above, some(_))
      and above.contains(">gear<") == (renamed == "gear")
  })
}
