import server/scenarios { CommandResult, run_command, start_command, write_file }

test "it prints each line after its offset" with scenarios {
  scenarios.run(main, autostart: false, () => {
    write_file("birds", "heron\ngull\ntern")
    result = run_command("birds --min-length 4")
    expect result.exit_code == 0
    expect result.stdout.lines().sorted() == ["0\theron", "11\ttern", "6\tgull"]
    expect result.stderr.starts_with("lines: 3 of exactly 3,")
  })
}

fn mixed_bytes() -> List<u8> { concat(["heron\r\n\r\ngull\r\nt", [0xE9], "rn"]) }

test "it prints the file's own bytes, even a carriage return or one that isn't UTF-8"
    with scenarios {
  scenarios.run(main, autostart: false, () => {
    write_file("birds", mixed_bytes())
    process = start_command("birds --seed 1")
    expect process.wait_for_exit(1m) == 0
    expect process.stdout_bytes() == concat(["7\t\r\n9\tgull\r\n0\theron\r\n15\tt", [0xE9], "rn\n"])
    expect process.stderr() == "lines: 4 of exactly 4, reads: 29, bytes: 551, seed: 1\n"
  })
}

test "with no reads to spend, it prints nothing and gives no total" with scenarios {
  scenarios.run(main, autostart: false, () => {
    write_file("birds", mixed_bytes())
    result = run_command("birds --seed 1 --max-reads 0")
    expect result.exit_code == 1 and result.stdout == ""
    expect result.stderr.lines() == [
      "lines: 0 of an unknown number, reads: 0, bytes: 0, seed: 1",
      "not uniform: the budget ran out",
    ]
  })
}

test "it says why a sample isn't uniform" with scenarios {
  (options, reason) = each(
    ("--min-length 5", "the line at 6 has length 4"),
    ("--max-reads 2", "the budget ran out"),
    ("--max-bytes 2", "the budget ran out"),
  )

  scenarios.run(main, autostart: false, () => {
    write_file("birds", "heron\ngull\ntern")
    result = run_command("birds {options}")
    expect result.exit_code == 1 and result.stderr.ends_with("not uniform: {reason}\n")
  })
}

test "a file that gives its size as 0, as those in /proc do, isn't called empty" with scenarios {
  scenarios.run(main, autostart: false, () => {
    write_file("birds", "heron\ngull\ntern")
    Disk.size.answer_next(:ok(0))
    result = run_command("birds")
    expect result.exit_code == 1 and result.stdout == ""
  })
}

test "it succeeds just when a file's size is true" (size: u8, line_count: u8) with scenarios {
  contents = "gull\n".repeat(Int(line_count) % 8)
  reported = each(contents.size, Int(size) % 40)
  scenarios.run(main, autostart: false, () => {
    write_file("birds", contents)
    Disk.size.answer_next(:ok(reported))
    result = run_command("birds")
    if reported == contents.size {
      expect result.exit_code == 0 and result.stdout.count("gull") == contents.count("gull")
    } else {
      expect result.exit_code == 1 and result.stdout == ""
    }
  })
}

test "it names the seed that it picked, so that it can be kept" with scenarios {
  scenarios.run(main, autostart: false, () => {
    write_file("birds", "heron\ngull\ntern")
    expect run_command("birds --max-reads 2").stderr.contains("seed: ")
  })
}

test "the seed that it names carries on any run, given more budget" (reads: u8) with scenarios {
  scenarios.run(main, autostart: false, () => {
    write_file("birds", "heron\ngull\ntern\n".repeat(20))
    first = run_command("birds --max-reads {reads}")
    seed = first.stderr.lines()[0].cut_text("seed: ").1 else panic("no seed was named")
    again = run_command("birds --seed {seed}")
    expect again.exit_code == 0 and again.stdout.starts_with(first.stdout)
  })
}

test "with --header, it prints the header first, in the same form as the rows" with scenarios {
  scenarios.run(main, autostart: false, () => {
    write_file("ids", "id\n" + List.filled_by(1000, number => "{number.zero_pad(9)}\n").join(""))
    result = run_command("ids --header -n 4 --min-length 9 --seed 1")
    expect result.exit_code == 0
    expect result.stdout
      == "0\tid\n7023\t000000702\n5203\t000000520\n5743\t000000574\n3913\t000000391\n"
    expect result.stderr == "lines: 4 of about 1000, reads: 5, bytes: 2308, seed: 1\n"
  })
}

test "it prints a header whatever the outcome, if there is one and it was read" with scenarios {
  (contents, options, printed, exit_code) = each(
    ("bird\ngull", "-n 0", "0\tbird\n", 0),
    ("bird\ngull", "--max-reads 1", "0\tbird\n", 1),
    ("bird\ngull", "--min-length 5", "0\tbird\n5\tgull\n", 1),
    ("bird\ngull", "--max-reads 0", "", 1),
    ("\n", "-n 4", "0\t\n", 0),
    ("", "-n 4", "", 0),
  )

  scenarios.run(main, autostart: false, () => {
    write_file("birds", contents)
    result = run_command("birds --header {options}")
    expect result.stdout == printed and result.exit_code == exit_code
  })
}
