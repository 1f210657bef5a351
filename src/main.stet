// The command: it reads a log, and prints the report.
import cli
import io
import system
import ./analysis { analyze }
import ./log
import ./report

// Rebuilds who was on the court from a basketball game's play-by-play, and reports each stint and
// the plus-minus of every player and lineup.
data Options {
  log: cli.FileOrDash,  // the play-by-play, or - for standard input
}

Options is cli.Cli { log as "LOG" }

fn report_error(exit_code: u8, message: Str) -> u8 {
  io.report(exit_code, "plusminus: {system.unquoted_line(message)}")
}

fn main() -> u8 {
  // Once a log is read, the exit code says whether the report was written and whether it has
  // problems.
  claim every analyze(_) returned found {
    result
      == if not (io.write_stdout returned _) {
        3
      } else if found.findings.is_empty() {
        0
      } else {
        1
      }
  }

  // Every log that's read is analyzed, and that analysis is the one that's reported.
  claim after log.read(_) returned logged { analyze(logged) called }
  claim before report.text(logged, found) { analyze(logged) returned found }
  claim before io.write_stdout(written) {
    any report.text(_, _) returned text { written == text.bytes }
  }

  // A log that's refused never passes for one that was read.
  claim log.read never called
    or log.read returned _
    or (result == 2 and io.write_stdout never called)

  options = cli.read<Options>("plusminus") catch e { return cli.report(e) }
  bytes = io.reader_or_stdin(options.log.path()).read_all() catch e {
    return report_error(2, "{e}")
  }

  game = log.read(bytes) catch e { return report_error(2, "line {e.line}: {e.reason}") }

  analysis = analyze(game)
  io.write_stdout(report.text(game, analysis)) catch e {
    return report_error(3, "the output is incomplete: {e}")
  }

  if analysis.findings.is_empty() { 0 } else { 1 }
}
