// These tests run the real main, and the real C module, on a simulated machine.
import server/scenarios { CommandResult, run_command }

fn with_tool(scene: fn()) { scenarios.run(main, autostart: false, scene) }

fn printed(lines: [Str]) -> CommandResult { CommandResult { stdout: lines.join("\n") + "\n" } }

test "old prints today's labels" with scenarios {
  with_tool(() => {
    expect run_command("old size 3145728 1048575") == printed(["3 MB", "1024 KB"])
    expect run_command("old duration 7199") == printed(["1 hour 60 minutes"])
  })
}

test "a value that isn't a count of bytes or seconds is refused" with scenarios {
  with_tool(() => {
    for value in ["-1", "1.5", "9223372036854775808", ""] {
      result = run_command("old size {value}")
      expect result.exit_code == 2 and result.stdout == ""
    }
  })
}

test "label carries, and by default has the old units and number of parts" with scenarios {
  with_tool(() => {
    expect run_command("label size 3145728 1048575 1536") == printed(["3 MB", "1 MB", "2 KB"])
    expect run_command("label duration 7199 3725") == printed(["2 hours", "1 hour 2 minutes"])
  })
}

test "the ladder, the parts and the direction can be chosen" with scenarios {
  with_tool(() => {
    expect run_command("label size 999500 --ladder B,KB=1000,MB=1000KB") == printed(["1 MB"])
    expect run_command("label size 1536 --parts 2") == printed(["1 KB 512 B"])
    expect run_command("label duration 7199 --round down") == printed(["1 hour 59 minutes"])
  })
}

test "a bad style is refused, with the reason" with scenarios {
  with_tool(() => {
    expect run_command("label size 1 --ladder B,KiB") == CommandResult {
      exit_code: 2,
      stderr: "friendly: --ladder: the old module has no word \"KiB\"\n",
    }

    expect run_command("label size 1 --parts 0").exit_code == 2
    expect run_command("label size 1 --round sideways").exit_code == 2
  })
}
