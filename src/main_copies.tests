// Runs the real main on seasons that have a log twice.
import random
import server/scenarios { CommandResult, run_command, write_file }
import ./main { edited, season_file, with_season, with_tool }

test "a season refuses each copy of a log, and names both" with scenarios {
  with_season(() => {
    write_file("copy.csv", season_file("a.csv"))
    refusal = "the same as a.csv, so its game would count twice\n"
    expect run_command("--season a.csv b.csv copy.csv")
      == CommandResult { exit_code: 2, stderr: "plusminus: copy.csv: {refusal}" }
    expect run_command("--season a.csv a.csv x -", input: season_file("a.csv")) == CommandResult {
      exit_code: 2,
      stderr: "plusminus: a.csv: {refusal}plusminus: \"x\": no such file or folder\nplusminus: -: {refusal}",
    }
  })
}

test "a season with --rename still refuses a copy of a log" with scenarios {
  with_season(() => {
    write_file("again.csv", season_file("initial.csv"))
    expect run_command("--season --rename 'Owls:J. Adams=Adams' a.csv initial.csv again.csv")
      == CommandResult {
        exit_code: 2,
        stderr: "plusminus: again.csv: the same as initial.csv, so its game would count twice\n",
      }
  })
}

test "a season refuses a log that's been saved again" with scenarios {
  with_season(() => {
    original = season_file("a.csv")
    var exported = "\u{feff}\"Team\",period,clock,Event, player,detail,Note\r\n"
    for line in original.lines()[1..] {
      [period, clock, team, event, player, detail] = line.split(',').list() else panic("six cells")
      note = if player == "Adams" and event == "made" { "checked" } else { "" }
      exported.add("\"{team}\",{period},{clock},{event}, {player},{detail},{note}\r\n")
    }

    saved = each(original.replace("\n", "\r\n"), original + "\n", exported + ",,,,,,\r\n\r\n")
    write_file("saved.csv", saved)
    expect run_command("--season a.csv saved.csv") == CommandResult {
      exit_code: 2,
      stderr: "plusminus: saved.csv: the same as a.csv, so its game would count twice\n",
    }
  })
}

test "a copy with bare CR line endings is refused as unreadable" with scenarios {
  with_season(() => {
    write_file("saved.csv", edited("a.csv", [("\n", "\r")]))
    expect run_command("--season a.csv saved.csv") == CommandResult {
      exit_code: 2,
      stderr: "plusminus: saved.csv: line 1: a CR isn't followed by an LF\n",
    }
  })
}

// One of the ways that a spreadsheet or an editor might write these rows, which begin with a
// header.
fn saved_somehow(edit rng: random.Rng, rows: [List<Text>]) -> Text {
  var columns = List.filled_by(6 + rng.below(3), at => at)
  rng.shuffle(edit columns)
  ending = if rng.chance(0.5) { "\n" } else { "\r\n" }
  var text = if rng.chance(0.5) { "\u{feff}" } else { "" }
  for at, row in rows {
    var cells = List<Text>()
    for column in columns {
      var cell = if column < 6 { copy row[column] } else { "note {column} {rng.below(9)}" }
      if at == 0 and rng.chance(0.5) { cell = cell.upper_ascii() }
      cell = " ".repeat(rng.below(2)) + cell.replace("\n", ending) + " ".repeat(rng.below(2))
      cells.push(if cell.has('\n') or rng.chance(0.3) { "\"{cell}\"" } else { cell })
    }

    text.add(cells.join(",") + ending)
    while rng.chance(0.1) {
      text.add(",".repeat(rng.below(2) * (columns.size - 1)) + ending)
    }
  }

  text
}

test "two logs both count just when their rows differ, however they're saved" (seed: u32)
    with scenarios {
  with_tool(() => {
    var rng = random.new(seed)
    var rows = season_file("a.csv").lines().map(line => line.split(',').map(cell => "{cell}"))
    rows.insert(13, ["1", "7:00", "Owls", "timeout", "", "full\nlength"])
    write_file("first.csv", saved_somehow(edit rng, rows))
    write_file("same.csv", saved_somehow(edit rng, rows))
    (column, edited) =
      [(0, "01"), (1, "7:01"), (2, ""), (3, "Timeout"), (4, "x"), (5, "full")][rng.below(6)]
    rows[13][column] = edited
    write_file("edited.csv", saved_somehow(edit rng, rows))

    expect run_command("--season first.csv edited.csv same.csv") == CommandResult {
      exit_code: 2,
      stderr: "plusminus: same.csv: the same as first.csv, so its game would count twice\n",
    }
  })
}
