// The command: it reads a log, or a season of them, and prints the report.
import cli
import io
import system
import ./analysis { analyze }
import ./log
import ./renames
import ./report
import ./season { Entry }
import ./season_report

// Rebuilds who was on the court from a basketball game's play-by-play, and reports each stint and
// the plus-minus of every player and lineup.
data Options {
  logs: List<cli.FileOrDash>,  // the play-by-play, or - for standard input
  season: Bool,                // add up one or more logs
  clean: Bool,                 // with --season, leave out a team's games that are in doubt
  csv: Bool,                   // with --season, print the rows as CSV
  rename: List<cli.AnyText>,   // with --season, add OLD's figures to NEW's in TEAM
}
  where season or not (clean or csv), "--clean and --csv need --season",
    season or rename.is_empty(), "--rename needs --season"

Options is cli.Cli { logs as "LOG", rename as "--rename TEAM:OLD=NEW" }

fn report_error(exit_code: u8, message: Str) -> u8 {
  io.report(exit_code, "plusminus: {system.unquoted_line(message)}")
}

fn report_usage(message: LogLine) -> u8 { cli.report(cli.invalid("plusminus", message)) }

fn main() -> u8 {
  // What's claimed of these two holds for the command.
  claim never uses log.read except [run_game, run_season]
  claim never uses io.write_stdout except [run_game, run_season]
  claim every run_game(_) returned code { result == code }
  claim every run_season(_) returned code { result == code }

  options = cli.read<Options>("plusminus") catch e { return cli.report(e) }
  match options.logs {
    [] => report_usage("too few arguments for LOG: expected 1")
    _ if options.season => run_season(options)
    [only] => run_game(only)
    else => report_usage("too many arguments for LOG: expected 1")
  }
}

fn run_game(file: cli.FileOrDash) -> u8 {
  // Once a log is read, the exit code says whether the report was written and whether it has
  // problems.
  claim every analyze(_) returned found {
    result
      == if not (io.write_stdout returned _) {
        3
      } else if found.findings.is_empty() {
        0
      } else {
        1
      }
  }

  // Every log that's read is analyzed, and that analysis is the one that's reported.
  claim after log.read(_) returned logged { analyze(logged.game) called }
  claim before report.text(logged, found) { analyze(logged) returned found }
  claim before io.write_stdout(written) {
    any report.text(_, _) returned text { written == text.bytes }
  }

  // A log that's refused never passes for one that was read.
  claim log.read never called
    or log.read returned _
    or (result == 2 and io.write_stdout never called)

  bytes = io.reader_or_stdin(file.path()).read_all() catch e { return report_error(2, "{e}") }

  contents = log.read(bytes) catch e { return report_error(2, "line {e.line}: {e.reason}") }

  game = contents.game
  analysis = analyze(game)
  io.write_stdout(report.text(game, analysis)) catch e {
    return report_error(3, "the output is incomplete: {e}")
  }

  if analysis.findings.is_empty() { 0 } else { 1 }
}

fn run_season(options: Options) -> u8 {
  // Nothing is added up unless every log is, and that sum is the one that's reported.
  claim before season.counted_sides(all, only_clean) {
    all.size == options.logs.size and only_clean == options.clean
  }

  claim before Entry.of(_, _, given) {
    any renames.parse(_) returned parsed { identical(given, parsed) }
  }

  // Two logs with the same rows never both count.
  claim before Entry.of(_, later, _) {
    every Entry.of(_, earlier, _) returned _ { earlier.transcript != later.transcript }
  }

  claim before season.add_up(counted) {
    any season.counted_sides(_, _) returned chosen { identical(counted, chosen) }
  }

  claim before season_report.text(_, shown, _) {
    any season.add_up(_) returned sums { identical(shown, sums) }
  }

  claim before season_report.spreadsheet(shown) {
    any season.add_up(_) returned sums { identical(shown, sums) }
  }

  claim before io.write_stdout(written) {
    (any season_report.text(_, _, _) returned text { written == text.bytes })
      or any season_report.spreadsheet(_) returned text { written == text.bytes }
  }

  // It exits with 2 exactly when it writes no report, and with 0 only if that's whole and no log
  // has problems.
  claim (result == 2) == (io.write_stdout never called)
  claim every season.counted_sides(all, _) returned _ {
    (result == 0) == (io.write_stdout returned _ and all.all(entry => entry.findings.is_empty()))
  }

  renamed = renames.parse(options.rename.map(it => it.text())) catch e {
    return report_error(2, "--rename '{e.text}': {e.reason}")
  }

  var entries = List<Entry>(), exit_code: u8 = 0
  var seen = Map<Text, Text>()  // The name of each log that's been read, by its transcript.
  for done, file in options.logs {
    invariant exit_code == 2 or (exit_code == 0 and entries.size == done)
    invariant every Entry.of(_, earlier, _) returned _ { seen.has(earlier.transcript) }

    bytes = io.reader_or_stdin(file.path()).read_all() catch e {
      exit_code = report_error(2, "{e}")
      continue
    }

    contents = log.read(bytes) catch e {
      exit_code = report_error(2, "{file.text()}: line {e.line}: {e.reason}")
      continue
    }

    if seen.get(contents.transcript) is some(first) {
      exit_code =
        report_error(2, "{file.text()}: the same as {first}, so its game would count twice")
      continue
    }

    seen[contents.transcript] = file.text()
    entries.push(Entry.of(file.text(), contents, renamed))
  }

  if exit_code != 0 { return exit_code }

  teams = season.add_up(season.counted_sides(entries, options.clean))
  output = if options.csv {
    season_report.spreadsheet(teams)
  } else {
    season_report.text(entries, teams, options.clean)
  }

  io.write_stdout(output) catch e { return report_error(3, "the output is incomplete: {e}") }
  if not season.has_problems(entries) { return 0 }

  // The CSV has no place for the problems, but the report isn't whole without them.
  if options.csv
      and Stderr.write(season_report.games_and_problems(entries, options.clean)) is not :done {
    return 3
  }

  1
}
