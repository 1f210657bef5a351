// Runs the real main with `--rename`.
import server/scenarios { CommandResult, run_command, write_file }
import ./helpers { squeezed }
import ./main { case_file, csv_header, edited, season_file, with_season }

test "--rename adds up a player's rows and lineups, in their own team only" with scenarios {
  with_season(() => {
    expect run_command("--season --rename 'Owls:J. Adams=Adams' a.csv initial.csv")
      == CommandResult { stdout: season_file("renamed.txt").replace("examples/season/", "") }
  })
}

test "rows are spelled and ordered by the first --rename to a name" with scenarios {
  with_season(() => {
    write_file("b.csv", edited("b.csv", [("adams", "\"Adams, J.\"")]))
    both = "--rename ' owls : ADAMS = Jo Adams ' --rename 'Owls:adams, j.=JO ADAMS'"
    expect run_command("--season --csv {both} a.csv b.csv")
      == CommandResult { stdout: season_file("renamed_spreadsheet.txt") }
  })
}

test "a game's Doubt goes by the new name, but its problems keep the old" with scenarios {
  with_season(() => {
    write_file("gap.csv", edited("gap.csv", [("Chen", "L. Chen")]))
    expect run_command("--season --rename 'Owls:L. Chen=Chen' gap.csv a.csv")
      == CommandResult { exit_code: 1, stdout: season_file("renamed_gap.txt") }
  })
}

test "--rename works with --clean, and may have names that no log has" with scenarios {
  with_season(() => {
    write_file("gap.csv", edited("gap.csv", [("Moore", "T. Moore")]))
    list = "--rename 'Elks:T. Moore=Moore' --rename Elks:Wolf=Wolfe --rename Hawks:Moore=Moor"
    expect run_command("--season --clean {list} a.csv gap.csv")
      == CommandResult { exit_code: 1, stdout: season_file("renamed_clean.txt") }
  })
}

test "a faulty --rename is quoted, and there's no report" with scenarios {
  with_season(() => {
    (options, message) = each(
      (
        "--season --rename Owls:Baker=Barker --rename OWLS:Barker=Parker",
        "--rename 'OWLS:Barker=Parker': 'Barker' is both an old name and a new one",
      ),
      (
        "--season --rename Owls:Baker=unknown",
        "--rename 'Owls:Baker=unknown': 'unknown' isn't a name",
      ),
      ("--season --rename ''", "--rename '': it has no ':'"),
      ("--season --rename --csv", "--rename '--csv': it has no ':'"),
      ("--rename Owls:Baker=Barker", "--rename needs --season (see --help)"),
    )
    expect run_command("{options} a.csv")
      == CommandResult { exit_code: 2, stderr: "plusminus: {message}\n" }
  })
}

test "a new name can't send codes to the terminal" with scenarios {
  with_season(() => {
    run = run_command("--season {each("", "--csv")} --rename 'Owls:Chen=\u{1b}c' a.csv")
    expect run.exit_code == 0 and not run.stdout.has(0x1b)
    refused = run_command("--season --rename '\u{1b}c' a.csv")
    expect refused.exit_code == 2 and not refused.stderr.has(0x1b)
  })
}

test "a log that --rename clashes with exits with 1, and --clean leaves it out" with scenarios {
  with_season(() => {
    expect run_command("--season --clean --rename Owls:Flynn=Chen a.csv").stdout.starts_with(
      "Games\na.csv: Owls 5, Elks 2 (left out for Owls)\n\nProblems in the logs\n"
        + "a.csv: line 15: Owls: Chen and Flynn are on the court together"
    )

    run = run_command("--season --rename Owls:Flynn=Chen a.csv")
    expect run.exit_code == 1 and squeezed(run.stdout).has("1 1 10:00 5 2 +3? Chen")
  })
}

test "the whole report of a log that has each kind of clash" with scenarios {
  with_season(() => {
    write_file("names.csv", case_file("names.csv"))
    expect run_command("--season --rename 'Owls:J. Adams=Adams' names.csv")
      == CommandResult { exit_code: 1, stdout: case_file("names.txt") }
  })
}

test "two names that overlap only while the clock is stopped are a renaming's problem"
    with scenarios {
  with_season(() => {
    opening = season_file("a.csv").lines()[..12].filter(line => not line.contains("Adams"))
    input = opening.join("\n") + """

      1,9:00,Owls,made,Chen,3
      1,4:00,Elks,technical,Novak,1
      1,4:00,Owls,sub,Baker,J. Adams
      1,4:00,Owls,technical_free_throw,Adams,made
      1,4:00,Owls,sub,Adams,Baker
      1,0:00,Owls,final,,4
      1,0:00,Elks,final,,0
      """
    run = run_command("--season --clean --csv --rename 'Owls:J. Adams=Adams' -", input)
    expect run.exit_code == 1 and run.stderr.contains("line 14: Owls: ")
    expect run.stdout == csv_header + """
      Elks,player,1,0,600,0,4,-4,Moore,,,,
      Elks,player,1,0,600,0,4,-4,Novak,,,,
      Elks,player,1,0,600,0,4,-4,Okafor,,,,
      Elks,player,1,0,600,0,4,-4,Park,,,,
      Elks,player,1,0,600,0,4,-4,Reyes,,,,
      Elks,lineup,1,0,600,0,4,-4,Moore,Novak,Okafor,Park,Reyes
      Elks,total,1,0,600,0,4,-4,,,,,

      """
  })
}

test "a sub of one name for the other is a renaming's problem, which changes no figure"
    with scenarios {
  with_season(() => {
    write_file("a.csv", edited("a.csv", [
      ("1,0:00,Owls,", "1,1:00,Owls,sub,Adams,J. Adams\n1,0:00,Owls,"),
    ]))
    run = run_command("--season --csv --rename 'Owls:J. Adams=Adams' a.csv")
    expect run.exit_code == 1 and run.stderr.contains("line 19: Owls: ")
    expect run.stdout == csv_header + """
      Elks,player,1,0,600,2,5,-3,Moore,,,,
      Elks,player,1,0,600,2,5,-3,Novak,,,,
      Elks,player,1,0,600,2,5,-3,Okafor,,,,
      Elks,player,1,0,600,2,5,-3,Park,,,,
      Elks,player,1,0,600,2,5,-3,Reyes,,,,
      Elks,lineup,1,0,600,2,5,-3,Moore,Novak,Okafor,Park,Reyes
      Elks,total,1,0,600,2,5,-3,,,,,
      Owls,player,1,1,240,5,0,5,Baker,,,,
      Owls,player,1,1,600,5,2,3,Adams,,,,
      Owls,player,1,1,600,5,2,3,Chen,,,,
      Owls,player,1,1,600,5,2,3,Diaz,,,,
      Owls,player,1,1,600,5,2,3,Evans,,,,
      Owls,player,1,1,360,0,2,-2,Flynn,,,,
      Owls,lineup,1,1,240,5,0,5,Adams,Baker,Chen,Diaz,Evans
      Owls,lineup,1,1,360,0,2,-2,Adams,Chen,Diaz,Evans,Flynn
      Owls,total,1,0,600,5,2,3,,,,,

      """
  })
}
