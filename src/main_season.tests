// Runs the real main with `--season`, `--clean` and `--csv`.
import server/scenarios { CommandResult, run_command, write_file }
import ./helpers { squeezed }
import ./main { csv_header, edited, flawed, season_file, with_season, with_tool }

test "a season's whole report" with scenarios {
  with_season(() => {
    expect run_command("--season a.csv away/b.csv")
      == CommandResult { stdout: season_file("sound.txt") }
    expect run_command("--season a.csv gap.csv") == CommandResult {
      exit_code: 1,
      stdout: season_file("gap.txt").replace("examples/season/", ""),
    }

    expect run_command("--season short.csv a.csv disputed.csv stray.csv")
      == CommandResult { exit_code: 1, stdout: season_file("doubts.txt") }
  })
}

test "one of a season's logs can be standard input" with scenarios {
  with_season(() => {
    expect run_command("--season - away/b.csv", input: season_file("a.csv"))
      == CommandResult { stdout: season_file("sound.txt").replace("a.csv", "-") }
  })
}

test "a season names every log that can't be read, and prints no report" with scenarios {
  with_season(() => {
    reason = run_command("bad.csv").stderr.trim_prefix("plusminus: ")
    expect reason.starts_with("line 3: 'dunk' isn't one of ")
    expect run_command("--season {each("", "--clean")} missing.csv a.csv bad.csv")
      == CommandResult {
        exit_code: 2,
        stderr: "plusminus: \"missing.csv\": no such file or folder\nplusminus: bad.csv: {reason}",
      }
  })
}

test "a player has one row however their apostrophe is typed" with scenarios {
  with_season(() => {
    base = season_file("a.csv").replace("Evans", "Elks").replace("Reyes", "Na")
    for at, mark in ["'", "\u{b4}", "\u{60}", "\u{2032}", "\u{2bb}"] {
      write_file("{at + 1}.csv", base.replace("Adams", "O{mark}Neal"))
    }

    run = run_command("--season 1.csv 2.csv 3.csv 4.csv 5.csv")
    expect run.exit_code == 0
    expect squeezed(run.stdout).filter(line => line.contains("Neal")) == [
      "5 0 50:00 25 10 +15 O'Neal",
      "5 0 20:00 25 0 +25 Baker / Chen / Diaz / Elks / O'Neal",
      "5 0 30:00 0 10 -10 Chen / Diaz / Elks / Flynn / O'Neal",
    ]
    expect squeezed(run.stdout).has("5 0 50:00 10 25 -15 Moore / Na / Novak / Okafor / Park")
  })
}

test "no name in a season can send codes to the terminal" with scenarios {
  with_tool(() => {
    write_file("\u{1b}c", flawed.replace("Owls", "O\u{1b}[2J").replace("Adams", "\u{1b}c"))
    run = run_command("--season {each("", "--csv")} '\u{1b}c'")
    expect run.exit_code == 1 and not (run.stdout + run.stderr).has(0x1b)
  })
}

test "--clean leaves a game out for each team that it leaves in doubt" with scenarios {
  with_season(() => {
    expect run_command("--season --clean short.csv gap.csv disputed.csv lone.csv")
      == CommandResult { exit_code: 1, stdout: season_file("clean.txt") }
    expect run_command("--season --clean short.csv").stdout == """
      Games
      short.csv: Elks 0, Owls 4 (left out for Elks and Owls)

      Problems in the logs
      short.csv: line 15: Owls: the final score is 4, but the plays add up to 2

      """
  })
}

test "--clean counts a game whose problem puts nothing in doubt" with scenarios {
  with_season(() => {
    input = season_file("a.csv").replace("1,2:00,", "1,3:00,Elks,free_throw,Park,missed\n1,2:00,")
    run = run_command("--season --clean -", input)
    expect run.exit_code == 1 and run.stdout.starts_with("Games\n-: Owls 5, Elks 2\n")
    expect squeezed(run.stdout).has("1 0 10:00 5 2 +3 Total") and not run.stdout.contains("Below")
  })
}

test "--csv prints only the rows, and any problems go to standard error" with scenarios {
  with_season(() => {
    expect run_command("--season --csv a.csv lone.csv") == CommandResult {
      exit_code: 1,
      stdout: season_file("spreadsheet.txt"),
      stderr: """
        Games
        a.csv: Owls 5, Elks 2
        lone.csv: Owls 2, Hawks 3

        Problems in the logs
        lone.csv: line 2: Hawks: the log shows none of the five who opened period 1
        Below, Doubt counts the games whose problems may have changed a row, and ? marks that row.

        """,
    }

    sound = run_command("--season --csv a.csv")
    expect sound.exit_code == 0 and sound.stderr == ""
  })
}

test "--csv prints its header when no game is counted" with scenarios {
  with_season(() => {
    run = run_command("--season --clean --csv stray.csv")
    expect run.exit_code == 1 and run.stdout == csv_header
    expect run.stderr.starts_with("Games\nstray.csv: Owls 0, Elks 1 (left out for Owls and Elks)\n")
  })
}

test "--csv quotes a name only if it has a comma, a quote or a line break" with scenarios {
  with_season(() => {
    cell = each(
      "\"Al \"\"Ace\"\" Lee\"",
      "\"Al\nLee\"",
      "\"Al\rLee\"",
      "\"Lee, Al\"",
      "Al\tO'Lee",
      "=Lee",
    )
    team = cell.replace("Lee", "Leeds")
    input = season_file("a.csv").replace("Flynn", cell).replace("Owls", team)
    expect run_command("--season --csv -", input).stdout
      .contains("\n{team},player,1,0,360,0,2,-2,{cell},,,,\n")
  })
}

// a.csv, with these rows in place of its foul and its substitution.
fn log_with_stoppage(rows: [Text]) -> Text {
  stoppage = "1,6:00,Elks,foul,Novak,2\n1,6:00,Owls,sub,Baker,Flynn\n"
  edited("a.csv", [(stoppage, rows.map(row => "1,6:00,{row}\n").join(""))])
}

test "a foul that's logged after both teams' substitutions disputes both" with scenarios {
  with_season(() => {
    write_file("late.csv", log_with_stoppage([
      "Owls,sub,Baker,Flynn", "Elks,sub,Novak,Silva", "Elks,foul,Novak,2",
    ]))
    run = run_command("--season --csv late.csv")
    expect run.exit_code == 1 and run.stderr.contains("late.csv: line 16: Owls: ")
    expect run.stdout == csv_header + """
      Elks,player,1,1,0,0,0,0,Moore,,,,
      Elks,player,1,1,0,0,0,0,Novak,,,,
      Elks,player,1,1,0,0,0,0,Okafor,,,,
      Elks,player,1,1,0,0,0,0,Park,,,,
      Elks,player,1,1,0,0,0,0,Reyes,,,,
      Elks,player,1,1,0,0,0,0,Silva,,,,
      Elks,unestablished,1,0,600,2,5,-3,,,,,
      Elks,total,1,0,600,2,5,-3,,,,,
      Owls,player,1,1,0,0,0,0,Adams,,,,
      Owls,player,1,1,0,0,0,0,Baker,,,,
      Owls,player,1,1,0,0,0,0,Chen,,,,
      Owls,player,1,1,0,0,0,0,Diaz,,,,
      Owls,player,1,1,0,0,0,0,Evans,,,,
      Owls,player,1,1,0,0,0,0,Flynn,,,,
      Owls,unestablished,1,0,600,5,2,3,,,,,
      Owls,total,1,0,600,5,2,3,,,,,

      """
  })
}

test "a sub under the wrong team disputes both, but a foul before the other's sub doesn't"
    with scenarios {
  with_season(() => {
    write_file("wrong.csv", log_with_stoppage(["Elks,foul,Novak,2", "Elks,sub,Baker,Flynn"]))
    write_file("near.csv", log_with_stoppage([
      "Elks,sub,Novak,Silva", "Elks,foul,Novak,2", "Owls,sub,Baker,Flynn",
    ]))
    run = run_command("--season --clean --csv wrong.csv near.csv")
    expect run.exit_code == 1 and run.stderr.contains("wrong.csv: line 15: Owls: ")
    expect run.stdout == csv_header + """
      Owls,player,1,0,240,5,0,5,Baker,,,,
      Owls,player,1,0,600,5,2,3,Adams,,,,
      Owls,player,1,0,600,5,2,3,Chen,,,,
      Owls,player,1,0,600,5,2,3,Diaz,,,,
      Owls,player,1,0,600,5,2,3,Evans,,,,
      Owls,player,1,0,360,0,2,-2,Flynn,,,,
      Owls,lineup,1,0,240,5,0,5,Adams,Baker,Chen,Diaz,Evans
      Owls,lineup,1,0,360,0,2,-2,Adams,Chen,Diaz,Evans,Flynn
      Owls,total,1,0,600,5,2,3,,,,,

      """
  })
}
