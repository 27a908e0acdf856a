// Runs the command that was asked for, and turns the way that it ends into an exit code.

// **Every command ends, and no input crashes it,** as long as the old module answers.
must only panic explicitly
must terminate

import cli
import io
import system
import ./command_line { Command, Refusal, StyleOptions }
import ./labels
import ./legacy { Legacy }
import ./report
import ./spans { Mismatch, Span }
import ./stretches { Range }

fn run(command: Command) {
  // **`diff` reports on the kind, the range and the style that were asked for.**
  claim if succeeds and command is :diff(kind, range, options) {
    any StyleOptions.style(given, of_kind) returned style {
      given == options
        and of_kind == kind
        and report.print(kind, style, Range { first: range.first, last: range.last }) returned _
    }
  }

  claim report.print.calls.size <= 1

  // **Output is written at once, and the work stops if it can't be.** None waits in a buffer, where
  // a kill would lose it and a failed write would go unnoticed.
  claim never uses Stdout except [io.write_stdout]
  claim before Legacy.label(_, _) { io.write_stdout never failed }
  claim before io.write_stdout(_) { io.write_stdout never failed }
  claim if io.write_stdout failed _ { fails io.Error { .. } }

  match command {
    :diff(kind, range, options) =>
      report.print(kind, options.style(kind), Range { first: range.first, last: range.last })
    :label(kind, values, options) => {
      style = options.style(kind)
      for value in values { io.write_stdout("{labels.text(kind, style, value)}\n") }
    }
    :old(kind, values) => for value in values { io.write_stdout("{Legacy.label(kind, value)}\n") }
  }
}

fn report_error(exit_code: u8, message: Str) -> u8 {
  io.report(exit_code, "friendly: {system.unquoted_line(message)}")
}

fn main() -> u8 {
  // **A report that stops at a failed check exits with 1,** and a whole one with 0.
  claim if Span.checked failed _ { result == 1 }
  claim if report.print returned _ { result == 0 }

  // A command that stops early, for any reason, is never taken for a success.
  claim if run failed _ { result != 0 }

  // A ladder that's refused gives exit code 2, and nothing on standard output.
  claim if StyleOptions.style failed _ { result == 2 and io.write_stdout never called }

  // Lost output is never taken for success, or for a failed check.
  claim if io.write_stdout failed _ { result == 101 or result == 141 }

  command = cli.read<Command>("friendly") catch e { return cli.report(e) }
  run(command) catch e {
    return match e {
      Refusal(refusal) => report_error(2, refusal.message())
      Mismatch(mismatch) => report_error(1, mismatch.message())

      // These are the codes that Stet gives any tool, after `| head` and for other lost output.
      io.Error(lost) => if lost.reason is :closed {
        141
      } else {
        report_error(101, lost.unquoted())
      }
    }
  }

  0
}
