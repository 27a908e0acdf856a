// These tests run the real main, and the real C module, on a simulated machine. What it refuses
// is tested in command_line.tests.
import server/scenarios { CommandResult, run_command }
import ./legacy { Kind, Value }
import ./rounding { Direction, PartLimit }

pub fn with_tool(scene: fn()) { scenarios.run(main, autostart: false, scene) }

pub fn printed(lines: [Str]) -> CommandResult { CommandResult { stdout: lines.join("\n") + "\n" } }

// `old`, and `label` with whole parts.

test "old prints today's labels" with scenarios {
  with_tool(() => {
    expect run_command("old size 3145728 1048575") == printed(["3 MB", "1024 KB"])
    expect run_command("old duration 0 61 7199 63028800 9223372036854775807") == printed([
      "0 seconds",
      "1 minute 1 second",
      "1 hour 60 minutes",
      "1 year 52 weeks",
      "292471208677 years 28 weeks",
    ])
  })
}

test "label carries, and by default has the old units and number of parts" with scenarios {
  with_tool(() => {
    expect run_command("label size 3145728 1048575 1536") == printed(["3 MB", "1 MB", "2 KB"])
    expect run_command("label duration 7199 3725") == printed(["2 hours", "1 hour 2 minutes"])
    expect run_command("label duration 0 7169 7170 86700 63028799 63028800") == printed([
      "0 seconds", "1 hour 59 minutes", "2 hours", "1 day", "1 year 52 weeks", "2 years",
    ])
  })
}

test "the ladder, the parts and the direction can be chosen" with scenarios {
  with_tool(() => {
    expect run_command("label size 999500 --ladder B,KB=1000,MB=1000KB") == printed(["1 MB"])
    expect run_command("label size 1536 --parts 2") == printed(["1 KB 512 B"])
    expect run_command("label duration 7199 --round down") == printed(["1 hour 59 minutes"])

    options = "--ladder minute,hour,day=8hour --parts 3 --round down"
    expect run_command("label duration 59 28860 100000 {options}")
      == printed(["0 minutes", "1 day 1 minute", "3 days 3 hours 46 minutes"])
  })
}

// `label` with decimals.

test "--decimals allows so many decimals, and carries to a whole larger unit" with scenarios {
  with_tool(() => {
    expect run_command("label size 0 512 1024 1280 1048524 1048525 1600000000 --decimals 1")
      == printed(["0 B", "512 B", "1 KB", "1.3 KB", "1023.9 KB", "1 MB", "1.5 GB"])
    expect run_command("label duration 3600 3779 3780 5400 7199 31523039 31523040 --decimals 1")
      == printed(["1 hour", "1 hour", "1.1 hours", "1.5 hours", "2 hours", "52.1 weeks", "1 year"])
    expect run_command("label duration 5400 --decimals 0") == printed(["2 hours"])

    values = "2 9223372036854775805 9223372036854775807"
    expect run_command("label size {values} --decimals 3 --ladder KB=3 --round down")
      == printed(["0.666 KB", "3074457345618258601.666 KB", "3074457345618258602.333 KB"])
  })
}

test "--digits allows the decimals that fit, and any whole count" with scenarios {
  with_tool(() => {
    sizes = "1005 1050 9994 9995 15349 153500 999499 999500 1234500000000"
    expect run_command("label size {sizes} --digits 3 --ladder B,KB=1000,MB=1000KB,GB=1000MB")
      == printed([
        "1.01 KB", "1.05 KB", "9.99 KB", "10 KB", "15.3 KB", "154 KB", "999 KB", "1 MB", "1235 GB",
      ])

    options = "--digits 2 --ladder minute,hour --round up --parts 1"
    expect run_command("label duration 0 1 30 55 595 601 3541 {options}") == printed([
      "0 minutes", "0.1 minutes", "0.5 minutes", "1 minute", "10 minutes", "11 minutes", "1 hour",
    ])
  })
}

// `label` with decimals, carried early.

test "--carry-early gives a count of 1000 or more in the next unit" with scenarios {
  with_tool(() => {
    sizes = "0 999 1004 1023 1024 1022976 1034240 1060000000 1640000000"
    expect run_command("label size {sizes} --digits 3 --carry-early") == printed([
      "0 B", "999 B", "0.98 KB", "1 KB", "1 KB", "999 KB", "0.99 MB", "0.99 GB", "1.53 GB",
    ])

    more_sizes = "524288 1023999 1060000000 9223372036854775807"
    expect run_command("label size {more_sizes} --decimals 3 --carry-early")
      == printed(["512 KB", "999.999 KB", "0.987 GB", "8 EB"])
    expect run_command("label size 999 1020 1044480 --decimals 0 --carry-early")
      == printed(["999 B", "1 KB", "1 MB"])

    options = "--digits 3 --carry-early --ladder minute,day --round up"
    expect run_command("label duration 30 59940 60000 64800 86000 129600 {options}")
      == printed(["0.5 minutes", "999 minutes", "0.7 days", "0.75 days", "1 day", "1.5 days"])
  })
}

test "the largest unit's counts may be 1000 or more even so" with scenarios {
  with_tool(() => {
    sizes = "1023488 1070000000 1073741824000 5000000000000"
    expect run_command("label size {sizes} --decimals 1 --carry-early --ladder B,KB,MB,GB")
      == printed(["999.5 KB", "1 GB", "1000 GB", "4656.6 GB"])
  })
}

test "a value keeps the last count below 1000 while that's the closer label" with scenarios {
  with_tool(() => {
    expect run_command("label size 1060000000 1061000000 --digits 2 --carry-early")
      == printed(["999 MB", "1 GB"])
  })
}

test "of two labels for one amount, a value that has reached 1000 is carried" with scenarios {
  with_tool(() => {
    expect run_command("label size 999 1000 1006 --ladder B,KB=1350 --digits 3 --carry-early")
      == printed(["999 B", "0.74 KB", "0.75 KB"])
  })
}

test "carrying early never makes a larger value read as less, or as 0" with scenarios {
  with_tool(() => {
    expect run_command("label size 999 1000 1003 1004 --digits 3 --carry-early --round down")
      == printed(["999 B", "999 B", "999 B", "0.98 KB"])
    expect run_command(
      "label duration 59940 60000 60210 --digits 3 --carry-early --ladder minute,day"
    ) == printed(["999 minutes", "999 minutes", "0.7 days"])
    expect run_command("label size 1049 1050 --digits 3 --carry-early --ladder B,GB=110000")
      == printed(["999 B", "0.01 GB"])
  })
}

// `diff` with whole parts.

test "diff lists the spans that change, and the widest labels" with scenarios {
  with_tool(() => {
    expect run_command("diff size --to 2000000000") == printed([
      "1048064..1048575: 1024 KB -> 1 MB",
      "1073217536..1073741823: 1024 MB -> 1 GB",
      "spans: 2",
      "values that change: 524800 of 2000000001",
      `widest old label: 7 characters, "1000 KB", first at 1023488`,
      `widest new label: 7 characters, "1000 KB", first at 1023488`,
    ])
  })
}

test "the widest label may be one that doesn't change" with scenarios {
  with_tool(() => {
    expect run_command("diff duration --from 3600 --to 3630") == printed([
      "spans: 0",
      "values that change: 0 of 31",
      `widest old label: 15 characters, "1 hour 1 minute", first at 3630`,
      `widest new label: 15 characters, "1 hour 1 minute", first at 3630`,
    ])
  })
}

test "a span is cut at the ends of the range, and says that it goes on" with scenarios {
  with_tool(() => {
    expect run_command("diff duration --from 7180 --to 7180") == printed([
      "7180..7180: 1 hour 60 minutes -> 2 hours (continues below and above the range)",
      "spans: 1",
      "values that change: 1 of 1",
      `widest old label: 17 characters, "1 hour 60 minutes", first at 7180`,
      `widest new label: 7 characters, "2 hours", first at 7180`,
    ])

    expect run_command("diff duration --from 7180 --to 7190") == printed([
      "7180..7190: 1 hour 60 minutes -> 2 hours (continues below and above the range)",
      "spans: 1",
      "values that change: 11 of 11",
      `widest old label: 17 characters, "1 hour 60 minutes", first at 7180`,
      `widest new label: 7 characters, "2 hours", first at 7180`,
    ])

    expect run_command("diff duration --from 7180 --to 7200").stdout.lines()[0]
      == "7180..7199: 1 hour 60 minutes -> 2 hours (continues below the range)"
    expect run_command("diff duration --from 7000 --to 7180").stdout.lines()[0]
      == "7170..7180: 1 hour 60 minutes -> 2 hours (continues above the range)"
  })
}

test "spans that touch are listed apart if either label differs" with scenarios {
  with_tool(() => {
    result = run_command("diff size --from 999 --to 1535 --ladder B,KB=1000")
    expect result.stdout.lines()[23..26]
      == ["1023..1023: 1023 B -> 1 KB", "1500..1535: 1 KB -> 2 KB", "spans: 25"]
  })
}

test "old, label and diff agree about any value" (
  value: Value,
  parts: PartLimit,
  kind: Kind,
  direction: Direction,
) with scenarios {
  with_tool(() => {
    options = "--parts {parts} --round {direction.name}"
    old_label = run_command("old {kind.name} {value}").stdout
    new_label = run_command("label {kind.name} {value} {options}").stdout
    output = run_command("diff {kind.name} --from {value} --to {value} {options}").stdout
    expect output.lines()[0].cut_text(" (").0
      == if old_label == new_label {
        "spans: 0"
      } else {
        "{value}..{value}: {old_label.trim()} -> {new_label.trim()}"
      }
  })
}

test "a span that fails its check ends the report, with exit code 1" with scenarios {
  with_tool(() => {
    // The search is told this once, and the check then hears "5 B" from the real module.
    Legacy.label.answer_next("five bytes")
    expect run_command("diff size --from 5 --to 9") == CommandResult {
      exit_code: 1,
      stderr: "friendly: a span failed its check at 5, so the report is incomplete\n",
    }
  })
}

// `diff` with decimals.

test "diff counts decimals in a label's width, and skips a label that stays" with scenarios {
  with_tool(() => {
    expect run_command("diff size --from 1048000 --to 1200000 --decimals 1") == printed([
      "1048000..1048012: 1023 KB -> 1023.4 KB (continues below the range)",
      "1048013..1048063: 1023 KB -> 1023.5 KB",
      "1048064..1048115: 1024 KB -> 1023.5 KB",
      "1048116..1048217: 1024 KB -> 1023.6 KB",
      "1048218..1048319: 1024 KB -> 1023.7 KB",
      "1048320..1048422: 1024 KB -> 1023.8 KB",
      "1048423..1048524: 1024 KB -> 1023.9 KB",
      "1048525..1048575: 1024 KB -> 1 MB",
      "1101005..1200000: 1 MB -> 1.1 MB (continues above the range)",
      "spans: 9",
      "values that change: 99572 of 152001",
      `widest old label: 7 characters, "1023 KB", first at 1048000`,
      `widest new label: 9 characters, "1023.4 KB", first at 1048000`,
    ])
  })
}

test "diff reports on the labels that are carried early" with scenarios {
  with_tool(() => {
    expect run_command("diff size --from 1042000 --to 1049000 --digits 3 --carry-early")
      == printed([
        "1042000..1042943: 1018 KB -> 0.99 MB (continues below the range)",
        "1042944..1043333: 1019 KB -> 0.99 MB",
        "1043334..1043967: 1019 KB -> 1 MB",
        "1043968..1044991: 1020 KB -> 1 MB",
        "1044992..1046015: 1021 KB -> 1 MB",
        "1046016..1047039: 1022 KB -> 1 MB",
        "1047040..1048063: 1023 KB -> 1 MB",
        "1048064..1048575: 1024 KB -> 1 MB",
        "spans: 8",
        "values that change: 6576 of 7001",
        `widest old label: 7 characters, "1018 KB", first at 1042000`,
        `widest new label: 7 characters, "0.99 MB", first at 1042000`,
      ])
  })
}
