// These tests run the real main on a simulated machine, with one game's log. Those of `--season`
// are in main_season.tests, main_copies.tests and main_rename.tests, which share the helpers here.
import server/scenarios { CommandResult, run_command }
import ./helpers { squeezed }

const example: Str = embed "../examples/game.csv"
const example_report: Str = embed "../examples/game.txt"
pub const flawed: Str = embed "../examples/flawed.csv"
const flawed_report: Str = embed "../examples/flawed.txt"
const season_files = embed "../examples/season/"
const case_files = embed "../examples/cases/"

pub const csv_header =
  "team,kind,games,doubt,seconds,for,against,plus_minus,player1,player2,player3,player4,player5\n"

pub fn with_tool(scene: fn()) {
  scenarios.run(main, autostart: false, files: [("game.csv", example)], scene)
}

pub fn with_season(scene: fn()) {
  with_tool(() => {
    for (name, bytes) in season_files { scenarios.write_file(name, bytes) }
    scenarios.write_file("away/b.csv", season_file("b.csv"))
    scenarios.write_file(
      "bad.csv",
      "period,clock,team,event,player,detail\n1,10:00,,start,,\n1,9:00,Owls,dunk,Adams,2\n",
    )
    scene()
  })
}

pub fn season_file(name: Str) -> Text { text_of(season_files, name) }

pub fn case_file(name: Str) -> Text { text_of(case_files, name) }

pub fn text_of(files: [(Str, [u8])], name: Str) -> Text {
  (_, bytes) = files.first_where(file => file.0 == name) else panic("no such example")
  bytes.utf8_lossy()
}

// One of the season's logs, with each of these pieces of its text replaced.
pub fn edited(name: Str, changes: [(Text, Text)]) -> Text {
  var text = season_file(name)
  for (before, after) in changes {
    expect text.contains(before)
    text = text.replace(before, after)
  }

  text
}

test "without --season, it takes just one log" with scenarios {
  with_tool(() => {
    expect run_command("game.csv game.csv") == CommandResult {
      exit_code: 2,
      stderr: "plusminus: too many arguments for LOG: expected 1 (see --help)\n",
    }

    expect run_command(each("", "--season")) == CommandResult {
      exit_code: 2,
      stderr: "plusminus: too few arguments for LOG: expected 1 (see --help)\n",
    }
  })
}

test "a season's options need --season" with scenarios {
  with_tool(() => {
    expect run_command("{each("--clean", "--csv")} game.csv") == CommandResult {
      exit_code: 2,
      stderr: "plusminus: --clean and --csv need --season (see --help)\n",
    }
  })
}

test "the example's report, from a file or from standard input" with scenarios {
  with_tool(() => {
    expect run_command("game.csv") == CommandResult { stdout: example_report }
    expect run_command("-", input: example) == CommandResult { stdout: example_report }
  })
}

test "the whole report of a log that has gaps and contradictions" with scenarios {
  with_tool(() => {
    expect run_command("-", input: flawed) == CommandResult { exit_code: 1, stdout: flawed_report }
  })
}

test "the whole report of a log with each kind of problem, or with none" with scenarios {
  with_tool(() => {
    name = each("sound", "gap", "ejected", "points", "both")
    expect run_command("-", input: case_file("{name}.csv"))
      == CommandResult { exit_code: u8(name != "sound"), stdout: case_file("{name}.txt") }
  })
}

test "names are shown as first spelled, and in the order of that spelling" with scenarios {
  with_tool(() => {
    input = edited("a.csv", [("on,Adams", "on,adams"), ("Owls,on,Evans", "OWLS,on,EVANS")])
    lines = squeezed(run_command("-", input).stdout)
    expect lines.has("1 10:00 6:00 Owls 4:00 5 0 +5 Baker / Chen / Diaz / EVANS / adams")
    expect lines.has("4:00 5 0 +5 Baker / Chen / Diaz / EVANS / adams")
    expect lines.filter_map(line => line.strip_prefix("10:00 5 2 +3 "))
      == ["Chen", "Diaz", "EVANS", "adams"]
  })
}

test "a dispute that spreads names the opponent's player as the opponent spells them"
    with scenarios {
  with_tool(() => {
    input = edited("a.csv", [("Owls,sub,Baker", "Elks,sub,BAKER")])
    expect run_command("-", input).stdout.contains("line 15: Owls: this substitution for BAKER ")
  })
}

test "of several ejected players, the first by spelling is named, and one who comes in is last"
    with scenarios {
  with_tool(() => {
    ejections = ["adams", "Diaz", "Baker"].map(name => "1,6:00,Owls,ejection,{name},\n").join("")
    rows = ejections + "1,5:00,Owls,sub,Flynn,Baker\n"
    input = edited("a.csv", [("Adams", "adams"), ("1,2:00,", "{rows}1,2:00,")])
    expect run_command(each("-", "--season -"), input).stdout
      .contains("line 21: Owls: Diaz is on the court after being ejected at line 19")
  })
}

test "an ejected player who's on after the last play is reported at the last row" with scenarios {
  with_tool(() => {
    input = edited("a.csv", [("1,0:00,Owls,", "1,1:00,Owls,ejection,Adams,\n1,0:00,Owls,")])
    expect run_command("-", input + ",,,,,\n").stdout.contains("line 22: Owls: Adams is on")
  })
}

test "each problem is reported with its line, what it affects is marked, and it exits with 1"
    with scenarios {
  cases: List<(Text, Text, List<Text>)> = [
    (
      "assist,Park",
      "assist,",
      [
        "line 19: Elks: the log shows only 4 of the five who opened period 2: Novak (line 22), "
          + "Moore (line 29), Reyes (line 30), Okafor (line 32)",
        "Elks 5:00 3 3 0 Moore / Novak / Okafor / Reyes / ?",
        "10:00 7 5 +2? Park",
        "20:00 11 13 -2 Moore",
        "10:00 4 8 -4 (five not established)",
      ],
    ),
    (
      "made,Diaz,3",
      "made,Flynn,3",
      [
        "line 34: Owls: 6 players act or leave without being subbed in, so none of its players in "
          + "period 2 is established: Gray (line 20), Baker (line 21), Evans (line 23), "
          + "Chen (line 25), Adams (line 26), Flynn (line 34)",
        "2 5:00 0:00 Owls 5:00 3 3 0 ? (disputed)",
      ],
    ),
    (
      "turnover,Flynn",
      "turnover,Baker",
      [
        "line 16: Owls: Baker acts or leaves while on the bench, so none of its players in period 1 "
          + "is established",
      ],
    ),
    (
      "sub,Gray,Diaz",
      "sub,Gray,Chen",
      [
        "line 27: Owls: Chen comes in while on the court, so none of its players in period 2 is "
          + "established",
      ],
    ),
    (
      "turnover,Flynn",
      "ejection,Flynn",
      [
        "line 18: Owls: Flynn is on the court after being ejected at line 16, so none of its players "
          + "in period 1 is established",
      ],
    ),
    (
      "Hill,1",
      "Hill,",
      [
        "line 29: Elks: no earlier technical foul at this clock time awards this free throw, so its "
          + "free throws for technical fouls at that time count for no player",
        "Elks 0:00 1 0 +1? ? (disputed)",
        "Total Owls 20:00 13 11 +2?",
      ],
    ),
    (
      "Novak,2",
      "Novak,3",
      [
        "line 10: Owls: not all the free throws for this foul are taken at its clock time, so its "
          + "free throws for personal fouls at that time count for no player",
      ],
    ),
    (
      "final,,13",
      "final,,15",
      ["line 35: Owls: the final score is 15, but the plays add up to 13", "13:55 13 6 +7? Baker"],
    ),
  ]
  with_tool(() => {
    for (right, wrong, lines) in cases {
      run = run_command("-", input: example.replace(right, wrong))
      expect run.exit_code == 1 and run.stderr == ""
      for line in lines { expect squeezed(run.stdout).has(line) }
    }
  })
}

test "the stints with no known five are marked too, when the points are in doubt" with scenarios {
  with_tool(() => {
    input = example.replace("assist,Park", "assist,").replace("final,,13", "final,,15")
    lines = squeezed(run_command("-", input).stdout)
    expect lines.has("10:00 4 8 -4? (five not established)")
  })
}

test "a name can't send codes to the terminal" with scenarios {
  with_tool(() => {
    input = example.replace("Owls", "O\u{1b}[2J").replace("turnover,Flynn", "turnover,\u{1b}c")
    run = run_command("-", input: input.replace("Park", "\u{1b}c"))
    expect run.exit_code == 1 and not run.stdout.has(0x1b)
  })
}

test "a log that can't be read exits with 2, and prints no report" with scenarios {
  with_tool(() => {
    expect run_command("x")
      == CommandResult { exit_code: 2, stderr: "plusminus: \"x\": no such file or folder\n" }
    expect run_command("-", input: "period,team\n") == CommandResult {
      exit_code: 2,
      stderr: "plusminus: line 1: the header has no 'clock' column\n",
    }
  })
}

test "a clock that goes back, or stray quotes, are refused with their line" with scenarios {
  with_tool(() => {
    dittos = "1,8:00,Owls,missed,Chen,\"\n1,7:30,Owls,sub,Evans,Gray\n1,7:00,Owls,missed,Chen,\"\n"
    (before, after, line) =
      each(("1,2:00,", "1,6:30,", 18), ("1,6:00,Elks,", "{dittos}1,6:00,Elks,", 14))
    run = run_command("-", input: edited("a.csv", [(before, after)]))
    expect run.exit_code == 2 and run.stdout == "" and run.stderr.contains("line {line}: ")
  })
}

test "a team's own name, or a stand-in in disguise, is refused with its line" with scenarios {
  with_season(() => {
    name = each("owls", "ＴＥＡＭ", "Te\u{200b}am")
    input = season_file("a.csv")
      .replace("1,10:00,Owls,on,Evans,\n", "")
      .replace("1,0:00,Owls,", "1,1:00,Owls,rebound,{name},\n1,0:00,Owls,")
    run = run_command("-", input)
    expect run.exit_code == 2 and run.stdout == "" and run.stderr.contains("line 18: ")

    for rename in ["Owls:{name}=Adams", "Owls:Adams={name}"] {
      renamed = run_command("--season --rename '{rename}' a.csv")
      expect renamed.exit_code == 2 and renamed.stderr.ends_with("' isn't a name\n")
    }
  })
}

test "a damaged log is refused or reported on" (position: u16, new_byte: u8?) {
  var input = copy example.bytes
  index = Int(position) % input.size
  if new_byte is some(byte) { input[index] = byte } else { input.truncate(index) }
  game = (log.read(input).game) catch _ { return }
  expect report.text(game, analyze(game)).starts_with("Final: ")
}
