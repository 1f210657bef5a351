// These tests run the real main on a simulated machine.
import random
import server/scenarios { CommandResult, run_command }
import ./helpers { squeezed }

const example: Str = embed "../examples/game.csv"
const example_report: Str = embed "../examples/game.txt"
const flawed: Str = embed "../examples/flawed.csv"
const flawed_report: Str = embed "../examples/flawed.txt"

fn with_tool(scene: fn()) {
  scenarios.run(main, autostart: false, files: [("game.csv", example)], scene)
}

test "the example's report, from a file or from standard input" with scenarios {
  with_tool(() => {
    expect run_command("game.csv") == CommandResult { stdout: example_report }
    expect run_command("-", input: example) == CommandResult { stdout: example_report }
  })
}

test "the whole report of a log that has gaps and contradictions" with scenarios {
  with_tool(() => {
    expect run_command("-", input: flawed) == CommandResult { exit_code: 1, stdout: flawed_report }
  })
}

test "each problem is reported with its line, what it affects is marked, and it exits with 1"
    with scenarios {
  cases: List<(Text, Text, List<Text>)> = [
    (
      "assist,Park",
      "assist,",
      [
        "line 19: Elks: the log shows only 4 of the five who opened period 2: Novak (line 22), "
          + "Moore (line 29), Reyes (line 30), Okafor (line 32)",
        "Elks 5:00 3 3 0 Moore / Novak / Okafor / Reyes / ?",
        "10:00 7 5 +2? Park",
        "20:00 11 13 -2 Moore",
        "10:00 4 8 -4 (five not established)",
      ],
    ),
    (
      "made,Diaz,3",
      "made,Flynn,3",
      [
        "line 34: Owls: 6 players act or leave without being subbed in, so none of its players in "
          + "period 2 is established: Gray (line 20), Baker (line 21), Evans (line 23), "
          + "Chen (line 25), Adams (line 26), Flynn (line 34)",
        "2 5:00 0:00 Owls 5:00 3 3 0 ? (disputed)",
      ],
    ),
    (
      "turnover,Flynn",
      "turnover,Baker",
      [
        "line 16: Owls: Baker acts or leaves while on the bench, so none of its players in period 1 "
          + "is established",
      ],
    ),
    (
      "sub,Gray,Diaz",
      "sub,Gray,Chen",
      [
        "line 27: Owls: Chen comes in while on the court, so none of its players in period 2 is "
          + "established",
      ],
    ),
    (
      "turnover,Flynn",
      "ejection,Flynn",
      [
        "line 18: Owls: Flynn is on the court after being ejected at line 16, so none of its players "
          + "in period 1 is established",
      ],
    ),
    (
      "Hill,1",
      "Hill,",
      [
        "line 29: Elks: no earlier technical foul at this clock time awards this free throw, so its "
          + "free throws for technical fouls at that time count for no player",
        "Elks 0:00 1 0 +1? ? (disputed)",
        "Total Owls 20:00 13 11 +2?",
      ],
    ),
    (
      "Novak,2",
      "Novak,3",
      [
        "line 10: Owls: not all the free throws for this foul are taken at its clock time, so its "
          + "free throws for personal fouls at that time count for no player",
      ],
    ),
    (
      "final,,13",
      "final,,15",
      ["line 35: Owls: the final score is 15, but the plays add up to 13", "13:55 13 6 +7? Baker"],
    ),
  ]
  with_tool(() => {
    for (right, wrong, lines) in cases {
      run = run_command("-", input: example.replace(right, wrong))
      expect run.exit_code == 1 and run.stderr == ""
      for line in lines { expect squeezed(run.stdout).has(line) }
    }
  })
}

test "the stints with no known five are marked too, when the points are in doubt" with scenarios {
  with_tool(() => {
    input = example.replace("assist,Park", "assist,").replace("final,,13", "final,,15")
    lines = squeezed(run_command("-", input).stdout)
    expect lines.has("10:00 4 8 -4? (five not established)")
  })
}

test "a name can't send codes to the terminal" with scenarios {
  with_tool(() => {
    input = example.replace("Owls", "O\u{1b}[2J").replace("turnover,Flynn", "turnover,\u{1b}c")
    run = run_command("-", input: input.replace("Park", "\u{1b}c"))
    expect run.exit_code == 1 and not run.stdout.has(0x1b)
  })
}

test "a damaged log is refused or reported on" (position: u16, new_byte: u8?) {
  var input = copy example.bytes
  index = Int(position) % input.size
  if new_byte is some(byte) { input[index] = byte } else { input.truncate(index) }
  game = log.read(input) catch _ { return }
  expect report.text(game, analyze(game)).starts_with("Final: ")
}

test "a log that can't be read exits with 2, and prints no report" with scenarios {
  with_tool(() => {
    expect run_command("x")
      == CommandResult { exit_code: 2, stderr: "plusminus: \"x\": no such file or folder\n" }
    expect run_command("-", input: "period,team\n") == CommandResult {
      exit_code: 2,
      stderr: "plusminus: line 1: the header has no 'clock' column\n",
    }
  })
}

test "without --season, it takes just one log" with scenarios {
  with_tool(() => {
    expect run_command("game.csv game.csv") == CommandResult {
      exit_code: 2,
      stderr: "plusminus: too many arguments for LOG: expected 1 (see --help)\n",
    }

    expect run_command(each("", "--season")) == CommandResult {
      exit_code: 2,
      stderr: "plusminus: too few arguments for LOG: expected 1 (see --help)\n",
    }
  })
}

const season_files = embed "../examples/season/"

fn season_file(name: Str) -> Text {
  (_, bytes) = season_files.first_where(file => file.0 == name) else panic("no such example")
  bytes.utf8_lossy()
}

fn with_season(scene: fn()) {
  with_tool(() => {
    for (name, bytes) in season_files { scenarios.write_file(name, bytes) }
    scenarios.write_file("away/b.csv", season_file("b.csv"))
    scenarios.write_file(
      "bad.csv",
      "period,clock,team,event,player,detail\n1,10:00,,start,,\n1,9:00,Owls,dunk,Adams,2\n",
    )
    scene()
  })
}

test "a season's whole report" with scenarios {
  with_season(() => {
    expect run_command("--season a.csv away/b.csv")
      == CommandResult { stdout: season_file("sound.txt") }
    expect run_command("--season a.csv gap.csv")
      == CommandResult { exit_code: 1, stdout: season_file("gap.txt") }
    expect run_command("--season short.csv a.csv disputed.csv stray.csv")
      == CommandResult { exit_code: 1, stdout: season_file("doubts.txt") }
  })
}

test "one of a season's logs can be standard input" with scenarios {
  with_season(() => {
    expect run_command("--season - away/b.csv", input: season_file("a.csv"))
      == CommandResult { stdout: season_file("sound.txt").replace("a.csv", "-") }
  })
}

test "a season names every log that can't be read, and prints no report" with scenarios {
  with_season(() => {
    reason = run_command("bad.csv").stderr.trim_prefix("plusminus: ")
    expect reason.starts_with("line 3: 'dunk' isn't one of ")
    expect run_command("--season {each("", "--clean")} missing.csv a.csv bad.csv")
      == CommandResult {
        exit_code: 2,
        stderr: "plusminus: \"missing.csv\": no such file or folder\nplusminus: bad.csv: {reason}",
      }
  })
}

test "no name in a season can send codes to the terminal" with scenarios {
  with_tool(() => {
    scenarios.write_file(
      "\u{1b}c",
      flawed.replace("Owls", "O\u{1b}[2J").replace("Adams", "\u{1b}c"),
    )
    run = run_command("--season {each("", "--csv")} '\u{1b}c'")
    expect run.exit_code == 1 and not (run.stdout + run.stderr).has(0x1b)
  })
}

test "a season refuses each copy of a log, and names both" with scenarios {
  with_season(() => {
    scenarios.write_file("copy.csv", season_file("a.csv"))
    refusal = "the same as a.csv, so its game would count twice\n"
    expect run_command("--season a.csv b.csv copy.csv")
      == CommandResult { exit_code: 2, stderr: "plusminus: copy.csv: {refusal}" }
    expect run_command("--season a.csv a.csv x -", input: season_file("a.csv")) == CommandResult {
      exit_code: 2,
      stderr: "plusminus: a.csv: {refusal}plusminus: \"x\": no such file or folder\nplusminus: -: {refusal}",
    }
  })
}

test "--clean leaves a game out for each team that it leaves in doubt" with scenarios {
  with_season(() => {
    expect run_command("--season --clean short.csv gap.csv disputed.csv lone.csv")
      == CommandResult { exit_code: 1, stdout: season_file("clean.txt") }
    expect run_command("--season --clean short.csv").stdout == """
      Games
      short.csv: Elks 0, Owls 4 (left out for Elks and Owls)

      Problems in the logs
      short.csv: line 15: Owls: the final score is 4, but the plays add up to 2

      """
  })
}

test "--clean counts a game whose problem puts nothing in doubt" with scenarios {
  with_season(() => {
    input = season_file("a.csv").replace("1,2:00,", "1,3:00,Elks,free_throw,Park,missed\n1,2:00,")
    run = run_command("--season --clean -", input)
    expect run.exit_code == 1 and run.stdout.starts_with("Games\n-: Owls 5, Elks 2\n")
    expect squeezed(run.stdout).has("1 0 10:00 5 2 +3 Total") and not run.stdout.contains("Below")
  })
}

test "a season's options need --season" with scenarios {
  with_tool(() => {
    expect run_command("{each("--clean", "--csv")} game.csv") == CommandResult {
      exit_code: 2,
      stderr: "plusminus: --clean and --csv need --season (see --help)\n",
    }
  })
}

test "--csv prints only the rows, and any problems go to standard error" with scenarios {
  with_season(() => {
    expect run_command("--season --csv a.csv lone.csv") == CommandResult {
      exit_code: 1,
      stdout: season_file("spreadsheet.txt"),
      stderr: """
        Games
        a.csv: Owls 5, Elks 2
        lone.csv: Owls 2, Hawks 3

        Problems in the logs
        lone.csv: line 2: Hawks: the log shows none of the five who opened period 1
        Below, Doubt counts the games whose problems may have changed a row, and ? marks that row.

        """,
    }

    sound = run_command("--season --csv a.csv")
    expect sound.exit_code == 0 and sound.stderr == ""
  })
}

test "--csv prints its header when no game is counted" with scenarios {
  with_season(() => {
    run = run_command("--season --clean --csv stray.csv")
    expect run.exit_code == 1 and run.stdout.lines() == [season_file("spreadsheet.txt").lines()[0]]
    expect run.stderr.starts_with("Games\nstray.csv: Owls 0, Elks 1 (left out for Owls and Elks)\n")
  })
}

test "--csv quotes a name only if it has a comma, a quote or a line break" with scenarios {
  with_season(() => {
    cell = each(
      "\"Al \"\"Ace\"\" Lee\"",
      "\"Al\nLee\"",
      "\"Al\rLee\"",
      "\"Lee, Al\"",
      "Al\tO'Lee",
      "=Lee",
    )
    team = cell.replace("Lee", "Leeds")
    input = season_file("a.csv").replace("Flynn", cell).replace("Owls", team)
    expect run_command("--season --csv -", input).stdout
      .contains("\n{team},player,1,0,360,0,2,-2,{cell},,,,\n")
  })
}

// Changes the spellings in one of the season's logs.
fn respell(name: Str, changes: [(Text, Text)]) {
  var text = season_file(name)
  for (before, after) in changes { text = text.replace(before, after) }
  scenarios.write_file(name, text)
}

test "--rename adds up a player's rows and lineups, in their own team only" with scenarios {
  with_season(() => {
    respell("b.csv", [("Adams", "J. Adams"), ("adams", "J. ADAMS")])
    expect run_command("--season --rename 'Owls:J. Adams=Adams' a.csv b.csv")
      == CommandResult { stdout: season_file("renamed.txt") }
  })
}

test "rows are spelled and ordered by the first --rename to a name" with scenarios {
  with_season(() => {
    respell("b.csv", [("adams", "\"Adams, J.\"")])
    both = "--rename ' owls : ADAMS = Jo Adams ' --rename 'Owls:adams, j.=JO ADAMS'"
    expect run_command("--season --csv {both} a.csv b.csv")
      == CommandResult { stdout: season_file("renamed_spreadsheet.txt") }
  })
}

test "a game's Doubt goes by the new name, but its problems keep the old" with scenarios {
  with_season(() => {
    respell("gap.csv", [("Chen", "L. Chen")])
    expect run_command("--season --rename 'Owls:L. Chen=Chen' gap.csv a.csv")
      == CommandResult { exit_code: 1, stdout: season_file("renamed_gap.txt") }
  })
}

test "--rename works with --clean, and may have names that no log has" with scenarios {
  with_season(() => {
    respell("gap.csv", [("Moore", "T. Moore")])
    list = "--rename 'Elks:T. Moore=Moore' --rename Elks:Wolf=Wolfe --rename Hawks:Moore=Moor"
    expect run_command("--season --clean {list} a.csv gap.csv")
      == CommandResult { exit_code: 1, stdout: season_file("renamed_clean.txt") }
  })
}

test "a faulty --rename is quoted, and there's no report" with scenarios {
  with_season(() => {
    (options, message) = each(
      (
        "--season --rename Owls:Baker=Barker --rename OWLS:Barker=Parker",
        "--rename 'OWLS:Barker=Parker': 'Barker' is both an old name and a new one",
      ),
      (
        "--season --rename Owls:Baker=unknown",
        "--rename 'Owls:Baker=unknown': 'unknown' isn't a name",
      ),
      ("--season --rename ''", "--rename '': it has no ':'"),
      ("--season --rename --csv", "--rename '--csv': it has no ':'"),
      ("--rename Owls:Baker=Barker", "--rename needs --season (see --help)"),
    )
    expect run_command("{options} a.csv")
      == CommandResult { exit_code: 2, stderr: "plusminus: {message}\n" }
  })
}

test "a season with --rename still refuses a copy of a log" with scenarios {
  with_season(() => {
    respell("b.csv", [("Adams", "J. Adams"), ("adams", "J. ADAMS")])
    scenarios.write_file("again.csv", scenarios.read_file("b.csv") else panic("it was written"))
    expect run_command("--season --rename 'Owls:J. Adams=Adams' a.csv b.csv again.csv")
      == CommandResult {
        exit_code: 2,
        stderr: "plusminus: again.csv: the same as b.csv, so its game would count twice\n",
      }
  })
}

test "a log that --rename contradicts exits with 1, and --clean leaves it out" with scenarios {
  with_season(() => {
    expect run_command("--season --clean --rename Owls:Flynn=Chen a.csv").stdout.starts_with(
      "Games\na.csv: Owls 5, Elks 2 (left out for Owls)\n\nProblems in the logs\n"
        + "a.csv: line 15: Owls: Chen and Flynn are on the court together"
    )

    run = run_command("--season --rename Owls:Flynn=Chen a.csv")
    expect run.exit_code == 1 and squeezed(run.stdout).has("1 1 10:00 5 2 +3? Chen")
  })
}

test "a new name can't send codes to the terminal" with scenarios {
  with_season(() => {
    run = run_command("--season {each("", "--csv")} --rename 'Owls:Chen=\u{1b}c' a.csv")
    expect run.exit_code == 0 and not run.stdout.has(0x1b)
    refused = run_command("--season --rename '\u{1b}c' a.csv")
    expect refused.exit_code == 2 and not refused.stderr.has(0x1b)
  })
}

const csv_header =
  "team,kind,games,doubt,seconds,for,against,plus_minus,player1,player2,player3,player4,player5\n"

// Saves a.csv under another name, with these rows in place of its foul and its substitution.
fn write_with_stoppage(name: Str, rows: [Text]) {
  stoppage = "1,6:00,Elks,foul,Novak,2\n1,6:00,Owls,sub,Baker,Flynn\n"
  changed = rows.map(row => "1,6:00,{row}\n").join("")
  scenarios.write_file(name, season_file("a.csv").replace(stoppage, changed))
}

test "a foul that's logged after both teams' substitutions disputes both" with scenarios {
  with_season(() => {
    write_with_stoppage("late.csv", [
      "Owls,sub,Baker,Flynn", "Elks,sub,Novak,Silva", "Elks,foul,Novak,2",
    ])
    run = run_command("--season --csv late.csv")
    expect run.exit_code == 1 and run.stderr.contains("late.csv: line 16: Owls: ")
    expect run.stdout == csv_header + """
      Elks,player,1,1,0,0,0,0,Moore,,,,
      Elks,player,1,1,0,0,0,0,Novak,,,,
      Elks,player,1,1,0,0,0,0,Okafor,,,,
      Elks,player,1,1,0,0,0,0,Park,,,,
      Elks,player,1,1,0,0,0,0,Reyes,,,,
      Elks,player,1,1,0,0,0,0,Silva,,,,
      Elks,unestablished,1,0,600,2,5,-3,,,,,
      Elks,total,1,0,600,2,5,-3,,,,,
      Owls,player,1,1,0,0,0,0,Adams,,,,
      Owls,player,1,1,0,0,0,0,Baker,,,,
      Owls,player,1,1,0,0,0,0,Chen,,,,
      Owls,player,1,1,0,0,0,0,Diaz,,,,
      Owls,player,1,1,0,0,0,0,Evans,,,,
      Owls,player,1,1,0,0,0,0,Flynn,,,,
      Owls,unestablished,1,0,600,5,2,3,,,,,
      Owls,total,1,0,600,5,2,3,,,,,

      """
  })
}

test "a sub under the wrong team disputes both, but a foul before the other's sub doesn't"
    with scenarios {
  with_season(() => {
    write_with_stoppage("wrong.csv", ["Elks,foul,Novak,2", "Elks,sub,Baker,Flynn"])
    write_with_stoppage("near.csv", [
      "Elks,sub,Novak,Silva", "Elks,foul,Novak,2", "Owls,sub,Baker,Flynn",
    ])
    run = run_command("--season --clean --csv wrong.csv near.csv")
    expect run.exit_code == 1 and run.stderr.contains("wrong.csv: line 15: Owls: ")
    expect run.stdout == csv_header + """
      Owls,player,1,0,240,5,0,5,Baker,,,,
      Owls,player,1,0,600,5,2,3,Adams,,,,
      Owls,player,1,0,600,5,2,3,Chen,,,,
      Owls,player,1,0,600,5,2,3,Diaz,,,,
      Owls,player,1,0,600,5,2,3,Evans,,,,
      Owls,player,1,0,360,0,2,-2,Flynn,,,,
      Owls,lineup,1,0,240,5,0,5,Adams,Baker,Chen,Diaz,Evans
      Owls,lineup,1,0,360,0,2,-2,Adams,Chen,Diaz,Evans,Flynn
      Owls,total,1,0,600,5,2,3,,,,,

      """
  })
}

test "a season refuses a log that's been saved again" with scenarios {
  with_season(() => {
    original = season_file("a.csv")
    var exported = "\u{feff}\"Team\",period,clock,Event, player,detail,Note\r\n"
    for line in original.lines()[1..] {
      [period, clock, team, event, player, detail] = line.split(',').list() else panic("six cells")
      note = if player == "Adams" and event == "made" { "checked" } else { "" }
      exported.add("\"{team}\",{period},{clock},{event}, {player},{detail},{note}\r\n")
    }

    saved = each(original.replace("\n", "\r\n"), original + "\n", exported + ",,,,,,\r\n\r\n")
    scenarios.write_file("saved.csv", saved)
    expect run_command("--season a.csv saved.csv") == CommandResult {
      exit_code: 2,
      stderr: "plusminus: saved.csv: the same as a.csv, so its game would count twice\n",
    }
  })
}

// One of the ways that a spreadsheet or an editor might write these rows, which begin with a
// header.
fn saved_somehow(edit rng: random.Rng, rows: [List<Text>]) -> Text {
  var columns = List.filled_by(6 + rng.below(3), at => at)
  rng.shuffle(edit columns)
  ending = if rng.chance(0.5) { "\n" } else { "\r\n" }
  var text = if rng.chance(0.5) { "\u{feff}" } else { "" }
  for at, row in rows {
    var cells = List<Text>()
    for column in columns {
      var cell = if column < 6 { copy row[column] } else { "note {column} {rng.below(9)}" }
      if at == 0 and rng.chance(0.5) { cell = cell.upper_ascii() }
      cell = " ".repeat(rng.below(2)) + cell.replace("\n", ending) + " ".repeat(rng.below(2))
      cells.push(if cell.has('\n') or rng.chance(0.3) { "\"{cell}\"" } else { cell })
    }

    text.add(cells.join(",") + ending)
    while rng.chance(0.1) {
      text.add(",".repeat(rng.below(2) * (columns.size - 1)) + ending)
    }
  }

  text
}

test "two logs both count just when their rows differ, however they're saved" (seed: u32)
    with scenarios {
  with_tool(() => {
    var rng = random.new(seed)
    var rows = season_file("a.csv").lines().map(line => line.split(',').map(cell => "{cell}"))
    rows.insert(13, ["1", "7:00", "Owls", "timeout", "", "full\nlength"])
    scenarios.write_file("first.csv", saved_somehow(edit rng, rows))
    scenarios.write_file("same.csv", saved_somehow(edit rng, rows))
    (column, edited) =
      [(0, "01"), (1, "7:01"), (2, ""), (3, "Timeout"), (4, "x"), (5, "full")][rng.below(6)]
    rows[13][column] = edited
    scenarios.write_file("edited.csv", saved_somehow(edit rng, rows))

    expect run_command("--season first.csv edited.csv same.csv") == CommandResult {
      exit_code: 2,
      stderr: "plusminus: same.csv: the same as first.csv, so its game would count twice\n",
    }
  })
}

test "a team's own name, or a stand-in in disguise, is refused with its line" with scenarios {
  with_season(() => {
    name = each("owls", "ＴＥＡＭ", "Te\u{200b}am")
    input = season_file("a.csv")
      .replace("1,10:00,Owls,on,Evans,\n", "")
      .replace("1,0:00,Owls,", "1,1:00,Owls,rebound,{name},\n1,0:00,Owls,")
    run = run_command("-", input)
    expect run.exit_code == 2 and run.stdout == "" and run.stderr.contains("line 18: ")

    for rename in ["Owls:{name}=Adams", "Owls:Adams={name}"] {
      renamed = run_command("--season --rename '{rename}' a.csv")
      expect renamed.exit_code == 2 and renamed.stderr.ends_with("' isn't a name\n")
    }
  })
}

test "a player has one row however their apostrophe is typed" with scenarios {
  with_season(() => {
    base = season_file("a.csv").replace("Evans", "Elks").replace("Reyes", "Na")
    for at, mark in ["'", "\u{b4}", "\u{60}", "\u{2032}", "\u{2bb}"] {
      scenarios.write_file("{at + 1}.csv", base.replace("Adams", "O{mark}Neal"))
    }

    run = run_command("--season 1.csv 2.csv 3.csv 4.csv 5.csv")
    expect run.exit_code == 0
    expect squeezed(run.stdout).filter(line => line.contains("Neal")) == [
      "5 0 50:00 25 10 +15 O'Neal",
      "5 0 20:00 25 0 +25 Baker / Chen / Diaz / Elks / O'Neal",
      "5 0 30:00 0 10 -10 Chen / Diaz / Elks / Flynn / O'Neal",
    ]
    expect squeezed(run.stdout).has("5 0 50:00 10 25 -15 Moore / Na / Novak / Okafor / Park")
  })
}

test "two names that overlap only while the clock is stopped are a renaming's problem"
    with scenarios {
  with_season(() => {
    opening = season_file("a.csv").lines()[..12].filter(line => not line.contains("Adams"))
    input = opening.join("\n") + """

      1,9:00,Owls,made,Chen,3
      1,4:00,Elks,technical,Novak,1
      1,4:00,Owls,sub,Baker,J. Adams
      1,4:00,Owls,technical_free_throw,Adams,made
      1,4:00,Owls,sub,Adams,Baker
      1,0:00,Owls,final,,4
      1,0:00,Elks,final,,0
      """
    run = run_command("--season --clean --csv --rename 'Owls:J. Adams=Adams' -", input)
    expect run.exit_code == 1 and run.stderr.contains("line 14: Owls: ")
    expect run.stdout == csv_header + """
      Elks,player,1,0,600,0,4,-4,Moore,,,,
      Elks,player,1,0,600,0,4,-4,Novak,,,,
      Elks,player,1,0,600,0,4,-4,Okafor,,,,
      Elks,player,1,0,600,0,4,-4,Park,,,,
      Elks,player,1,0,600,0,4,-4,Reyes,,,,
      Elks,lineup,1,0,600,0,4,-4,Moore,Novak,Okafor,Park,Reyes
      Elks,total,1,0,600,0,4,-4,,,,,

      """
  })
}

test "a sub of one name for the other is a renaming's problem, which changes no figure"
    with scenarios {
  with_season(() => {
    respell("a.csv", [("1,0:00,Owls,", "1,1:00,Owls,sub,Adams,J. Adams\n1,0:00,Owls,")])
    run = run_command("--season --csv --rename 'Owls:J. Adams=Adams' a.csv")
    expect run.exit_code == 1 and run.stderr.contains("line 19: Owls: ")
    expect run.stdout == csv_header + """
      Elks,player,1,0,600,2,5,-3,Moore,,,,
      Elks,player,1,0,600,2,5,-3,Novak,,,,
      Elks,player,1,0,600,2,5,-3,Okafor,,,,
      Elks,player,1,0,600,2,5,-3,Park,,,,
      Elks,player,1,0,600,2,5,-3,Reyes,,,,
      Elks,lineup,1,0,600,2,5,-3,Moore,Novak,Okafor,Park,Reyes
      Elks,total,1,0,600,2,5,-3,,,,,
      Owls,player,1,1,240,5,0,5,Baker,,,,
      Owls,player,1,1,600,5,2,3,Adams,,,,
      Owls,player,1,1,600,5,2,3,Chen,,,,
      Owls,player,1,1,600,5,2,3,Diaz,,,,
      Owls,player,1,1,600,5,2,3,Evans,,,,
      Owls,player,1,1,360,0,2,-2,Flynn,,,,
      Owls,lineup,1,1,240,5,0,5,Adams,Baker,Chen,Diaz,Evans
      Owls,lineup,1,1,360,0,2,-2,Adams,Chen,Diaz,Evans,Flynn
      Owls,total,1,0,600,5,2,3,,,,,

      """
  })
}
