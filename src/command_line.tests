// These tests run the real main, to see which command lines it takes and how it refuses the rest.
import server/scenarios { CommandResult, run_command }
import ./main { printed, with_tool }

fn refused(message: Str) -> CommandResult {
  CommandResult { exit_code: 2, stderr: "friendly: {message}\n" }
}

// The help, values and ranges.

test "the help describes decimals, digits and carrying early" with scenarios {
  with_tool(() => {
    for command in ["label", "diff"] {
      help = run_command("{command} --help").stdout
      expect help.contains("--decimals N") and help.contains("--digits N")
      expect help.contains("--carry-early") and help.contains("the last count below 1000")
    }
  })
}

test "a value that isn't a count of bytes or seconds is refused" with scenarios {
  with_tool(() => {
    for value in ["-1", "1.5", "9223372036854775808", ""] {
      result = run_command("old size {value}")
      expect result.exit_code == 2 and result.stdout == ""
    }
  })
}

test "a range that's backwards or has no end is refused" with scenarios {
  with_tool(() => {
    expect run_command("diff size --from 2 --to 1") == refused("--from is above --to (see --help)")
    expect run_command("diff size").exit_code == 2
  })
}

// Options.

test "a bad style is refused, with the reason" with scenarios {
  with_tool(() => {
    expect run_command("label size 1 --ladder B,KiB")
      == refused("--ladder: \"KiB\" isn't one of B, KB, MB, GB, TB, PB, EB")

    expect run_command("label size 1 --parts 0").exit_code == 2
    expect run_command("label size 1 --round sideways").exit_code == 2
  })
}

test "a bad number of decimals or digits is refused, and old takes neither" with scenarios {
  with_tool(() => {
    for (command, option, numbers) in [
      ("label size 1", "--decimals", "-1 4 1.5 one 9223372036854775808"),
      ("diff size --to 1", "--digits", "-1 0 5 2.0 two"),
      ("old size 1", "--decimals", "1"),
      ("old size 1", "--digits", "1"),
    ] {
      for number in numbers.words() {
        result = run_command("{command} {option} {number}")
        expect result.exit_code == 2 and result.stdout == "" and result.stderr.contains(option)
      }
    }
  })
}

test "options that clash are refused, and each is named" with scenarios {
  with_tool(() => {
    for (command, message) in [
      (
        "label duration 5400 --decimals 1 --parts 2",
        "--decimals can't be used with --parts above 1",
      ),
      ("diff size --to 9 --decimals 0 --parts 2", "--decimals can't be used with --parts above 1"),
      ("label size 1 --parts 3 --digits 1", "--digits can't be used with --parts above 1"),
      ("diff size --to 2000 --decimals 1 --digits 3", "--decimals can't be used with --digits"),
      (
        "label size 1 --decimals 1 --digits 3 --parts 2",
        "--decimals and --digits can't be used together, or with --parts above 1",
      ),
    ] {
      expect run_command(command) == refused("{message} (see --help)")
    }
  })
}

test "--carry-early needs --decimals or --digits, and old doesn't take it" with scenarios {
  with_tool(() => {
    for command in ["label size 1060000000", "diff size --to 9", "label duration 1 --parts 2"] {
      expect run_command("{command} --carry-early")
        == refused("--carry-early needs --decimals or --digits (see --help)")
    }

    result = run_command("old size 1 --carry-early")
    expect result.exit_code == 2 and result.stdout == "" and result.stderr.contains("--carry-early")
  })
}

// Ladders.

test "a unit's name that isn't known is refused with the names that are" with scenarios {
  with_tool(() => {
    expect run_command("label duration 1 --ladder minutes,hours")
      == refused("--ladder: \"minutes\" isn't one of second, minute, hour, day, week, year")
  })
}

test "a half-resized ladder is refused, with the unit that needs a size" with scenarios {
  with_tool(() => {
    for (command, name, resized) in [
      ("label size 1024000 --ladder B,KB=1000,MB,GB", "MB", "KB"),
      ("diff size --to 2000 --ladder B,KB=1000,MB=1000KB,GB", "GB", "MB"),
      ("label duration 576000 --ladder minute,hour,day=8hour,week", "week", "day"),
      ("label size 5000000000 --ladder KB=1000,GB", "GB", "KB"),
    ] {
      expect run_command(command) == refused(
        "--ladder: {name} needs a size, since {resized} before it is resized. "
          + "Give it with =, as in {name}=SIZE"
      )
    }
  })
}

test "a ladder is taken if each unit after a resized one has a size" with scenarios {
  with_tool(() => {
    work_week = "minute,hour,day=8hour,week=5day"
    expect run_command("label duration 144000 172800 576000 --ladder {work_week}")
      == printed(["1 week", "1 week 1 day", "4 weeks"])
    expect run_command("label duration 86700 603000 --ladder hour,day=24hour,week")
      == printed(["1 day", "1 week"])
    expect run_command("label size 999500 1073741824 --ladder B,KB=1000,MB=1048576,GB")
      == printed(["1000 KB", "1 GB"])
    expect run_command("diff size --from 1048000 --to 1048600 --ladder B,KB=1024,MB") == printed([
      "1048064..1048575: 1024 KB -> 1 MB",
      "spans: 1",
      "values that change: 512 of 601",
      `widest old label: 7 characters, "1023 KB", first at 1048000`,
      `widest new label: 7 characters, "1023 KB", first at 1048000`,
    ])
  })
}

test "a ladder whose units are too far apart to carry early is refused" with scenarios {
  with_tool(() => {
    for (command, unit, next) in [
      ("label duration 3600 --ladder second,day --decimals 1", "second", "day"),
      ("label size 500000000 --ladder B,GB --decimals 0", "B", "GB"),
      ("label duration 1700 --ladder second,day --decimals 2 --round down", "second", "day"),
      ("diff size --to 10 --ladder B,GB --digits 3", "B", "GB"),
      ("label size 5 --ladder B,KB=5501 --decimals 1", "B", "KB"),
      ("label size 1 --ladder B,KB,GB,EB --digits 3", "KB", "GB"),
    ] {
      expect run_command("{command} --carry-early") == refused(
        "{unit} and {next} are too far apart for --carry-early. "
          + "Try more decimals, a unit between them, or leaving out the flag"
      )
    }
  })
}

test "a ladder is taken if a count comes to 1000 to 1100, or without the flag" with scenarios {
  with_tool(() => {
    days = "--ladder second,day --decimals 3 --carry-early"
    expect run_command("label duration 999 1018 1019 3600 86400 {days}")
      == printed(["999 seconds", "999.999 seconds", "0.012 days", "0.042 days", "1 day"])
    expect run_command(
      "label size 999 1049 1050 5500 --ladder B,KB=5500 --decimals 1 --carry-early"
    ) == printed(["999 B", "999.9 B", "0.2 KB", "1 KB"])
    expect run_command("label size 5000000 500000000 2000000000 --ladder B,GB --digits 3")
      == printed(["5000000 B", "500000000 B", "1.86 GB"])
  })
}

test "the default ladders are never too far apart" with scenarios {
  with_tool(() => {
    for option in [
      "--decimals 0", "--decimals 1", "--decimals 2", "--decimals 3", "--digits 1", "--digits 2",
      "--digits 3", "--digits 4",
    ] {
      expect run_command("label size 1 {option} --carry-early") == printed(["1 B"])
      expect run_command("label duration 1 {option} --carry-early") == printed(["1 second"])
    }
  })
}
