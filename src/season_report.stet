// Lays out a season's report, for a person or as CSV.
import csv
import printf
import unicode
import ./clock
import ./court { team_size }
import ./game { Team }
import ./report
import ./season { Entry, Row, TeamSeason }

pub fn text(entries: [Entry], teams: [TeamSeason], only_clean: Bool) -> Text {
  var sections: List<Text> = [games_and_problems(entries, only_clean)]
  for team in teams {
    name = printf.replace_control_chars(team.name)
    players = team.rows.filter(row => row.subject.kind == :player)
    lineups = team.rows.filter(row => row.subject.kind != :player)
    sections.push(rows_table("{name} players", "Player", players))
    sections.push(rows_table("{name} lineups", "Lineup", lineups))
  }

  sections.join("\n")
}

pub fn games_and_problems(entries: [Entry], only_clean: Bool) -> Text {
  games = games_section(entries, only_clean)
  if season.has_problems(entries) {
    "{games}\n{problems_section(entries, only_clean)}"
  } else {
    games
  }
}

pub fn spreadsheet(teams: [TeamSeason]) -> Text {
  var output =
    "team,kind,games,doubt,seconds,for,against,plus_minus,player1,player2,player3,player4,player5\n"
  for team in teams {
    for row in team.rows {
      figures: List<Text> = [
        row.subject.kind.name,
        "{row.games}",
        "{row.doubt}",
        clock.show_seconds(row.tally.time),
        "{row.tally.scored}",
        "{row.tally.allowed}",
        "{row.tally.plus_minus()}",
      ]
      var players = row.spellings.map(name => name_cell(name))
      players.grow_to(team_size, "")
      csv.add_exact_row(
        edit output,
        [name_cell(team.name)] + figures + players,
        ',',
        line_ending: :lf,
      )
    }
  }

  output
}

// A CSV may go to a terminal too, but unlike a table it can hold a tab or a line break.
fn name_cell(name: Str) -> Text {
  var cell = ""
  for c in name.chars {
    is_code = unicode.category(c) == :control and c is not '\t' | '\n' | '\r'
    cell.push_char(if is_code { '\u{fffd}' } else { c })
  }

  cell
}

fn line_about(entry: Entry, text: Str) -> Text {
  printf.replace_control_chars("{entry.log}: {text}") + "\n"
}

fn games_section(entries: [Entry], only_clean: Bool) -> Text {
  lines = entries.map(entry => {
    left_out = Team.all.filter(team => entry.sides.of(team).is_left_out(only_clean))
    names = left_out.map(team => copy entry.names.of(team).team).join(" and ")
    note = if left_out.is_empty() { "" } else { " (left out for {names})" }
    line_about(entry, report.score(entry.names, entry.final) + note)
  })

  "Games\n{lines.join("")}"
}

fn problems_section(entries: [Entry], only_clean: Bool) -> Text {
  var section = "Problems in the logs\n"
  for entry in entries {
    for line in report.problems(entry.names, entry.findings) {
      section.add(line_about(entry, line))
    }
  }

  if not only_clean {
    section.add(
      "Below, Doubt counts the games whose problems may have changed a row, and ? marks that row.\n"
    )
  }

  section
}

fn rows_table(title: Str, who: Text, rows: [Row]) -> Text {
  headings: List<Text> = ["Games", "Doubt"] + report.tally_headings() + [who]
  cells = rows.map(
    row => ["{row.games}", "{row.doubt}"]
      + report.tally_cells(row.tally, row.doubt == 0)
      + [label(row)]
  )
  report.titled_table(title, [headings] + cells, [:right, :right, :right, :right, :right, :right])
}

fn label(row: Row) -> Text {
  match row.subject.kind {
    :player | :lineup => row.spellings.join(report.between_names)
    :unestablished => report.unestablished_label
    :total => "Total"
  }
}
