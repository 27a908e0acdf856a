// These tests run the real main, and the real C module, on a simulated machine.
import server/scenarios { CommandResult, run_command }

fn with_tool(scene: fn()) { scenarios.run(main, autostart: false, scene) }

fn printed(lines: [Str]) -> CommandResult { CommandResult { stdout: lines.join("\n") + "\n" } }

test "old prints today's labels" with scenarios {
  with_tool(() => {
    expect run_command("old size 3145728 1048575") == printed(["3 MB", "1024 KB"])
    expect run_command("old duration 7199") == printed(["1 hour 60 minutes"])
  })
}

test "a value that isn't a count of bytes or seconds is refused" with scenarios {
  with_tool(() => {
    for value in ["-1", "1.5", "9223372036854775808", ""] {
      result = run_command("old size {value}")
      expect result.exit_code == 2 and result.stdout == ""
    }
  })
}
