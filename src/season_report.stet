// Lays out a season's report.
import printf
import ./report
import ./season { Entry, Row, TeamSeason }

pub fn text(entries: [Entry], teams: [TeamSeason]) -> Text {
  var sections: List<Text> = [games_section(entries)]
  if season.has_problems(entries) { sections.push(problems_section(entries)) }
  for team in teams {
    name = printf.replace_control_chars(team.name)
    players = team.rows.filter(row => row.subject.kind == :player)
    lineups = team.rows.filter(row => row.subject.kind != :player)
    sections.push(rows_table("{name} players", "Player", players))
    sections.push(rows_table("{name} lineups", "Lineup", lineups))
  }

  sections.join("\n")
}

fn line_about(entry: Entry, text: Str) -> Text {
  printf.replace_control_chars("{entry.log}: {text}") + "\n"
}

fn games_section(entries: [Entry]) -> Text {
  lines = entries.map(entry => line_about(entry, report.score(entry.names, entry.final)))
  "Games\n{lines.join("")}"
}

fn problems_section(entries: [Entry]) -> Text {
  var section = "Problems in the logs\n"
  for entry in entries {
    for line in report.problems(entry.names, entry.findings) {
      section.add(line_about(entry, line))
    }
  }

  section.add(
    "Below, Doubt counts the games whose problems may have changed a row, and ? marks that row.\n"
  )
  section
}

fn rows_table(title: Str, who: Text, rows: [Row]) -> Text {
  headings: List<Text> = ["Games", "Doubt"] + report.tally_headings() + [who]
  cells = rows.map(
    row => ["{row.games}", "{row.doubt}"]
      + report.tally_cells(row.tally, row.doubt == 0)
      + [label(row)]
  )
  report.titled_table(title, [headings] + cells, [:right, :right, :right, :right, :right, :right])
}

fn label(row: Row) -> Text {
  match row.subject.kind {
    :player | :lineup => row.players.join(report.between_names)
    :unestablished => report.unestablished_label
    :total => "Total"
  }
}
