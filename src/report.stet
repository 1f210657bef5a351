// Lays out the report for a person to read.
import printf
import unicode
import ./analysis { Analysis }
import ./clock
import ./court { Five, team_size }
import ./findings { Finding }
import ./game { FinalScore, Game, PerTeam, Team }
import ./team_names { TeamNames }
import ./totals { Tally, Total, Totals }

pub fn text(game: Game, analysis: Analysis) -> Text {
  var sections: List<Text> = ["Final: {score(game.names, game.final)}\n"]
  if not analysis.findings.is_empty() { sections.push(problems_section(game, analysis)) }
  sections.push(stints_section(game, analysis))
  for team in Team.all {
    team_totals = totals.add_up(game, analysis, team)
    sections.push(players_section(name_of(game, team), team_totals))
    sections.push(lineups_section(name_of(game, team), team_totals, analysis.are_points_certain))
  }

  sections.join("\n")
}

// A line for each finding, which is safe to print.
pub fn problems(names: PerTeam<TeamNames>, findings: [Finding]) -> List<Text> {
  findings.map(it => printf.replace_control_chars(it.describe(names)))
}

// Names are often written "Lee, J.", so a comma wouldn't do between them.
pub const between_names = " / "

pub const unestablished_label = "(five not established)"

fn describe_five(five: Five, names: TeamNames) -> Text {
  :shown(players) = five else return "? (disputed)"
  var spellings = players.map(player => names.spell(player)).sorted()
  spellings.grow_to(team_size, "?")
  spellings.join(between_names)
}

fn name_of(game: Game, team: Team) -> Text {
  printf.replace_control_chars(game.names.of(team).team)
}

pub fn score(names: PerTeam<TeamNames>, final: PerTeam<FinalScore>) -> Text {
  scores = Team.all.map(team => "{names.of(team).team} {final.of(team).points}")
  printf.replace_control_chars(scores.join(", "))
}

fn problems_section(game: Game, analysis: Analysis) -> Text {
  """
    Problems in the log
    {problems(game.names, analysis.findings).join("\n")}
    Below, ? stands for an unknown player, or marks a figure that these problems may have changed.

    """
}

fn stints_section(game: Game, analysis: Analysis) -> Text {
  is_certain = analysis.are_points_certain
  var rows: List<List<Text>> = [["Period", "From", "To", "Team"] + tally_headings() + ["On court"]]
  for stint in analysis.stints {
    var label: List<Text> = ["{stint.period}", clock.show(stint.from), clock.show(stint.to)]
    for team in Team.all {
      figures = tally_cells(Tally.of(stint, team), is_certain)
      five = describe_five(stint.fives.of(team), game.names.of(team))
      rows.push(label + [name_of(game, team)] + figures + [five])
      label = ["", "", ""]
    }
  }

  var label: List<Text> = ["Total", "", ""]
  for team in Team.all {
    figures = tally_cells(totals.tally_all(analysis.stints, team), is_certain)
    rows.push(label + [name_of(game, team)] + figures)
    label = ["", "", ""]
  }

  titled_table("Stints", rows, [:left, :right, :right, :left, :right, :right, :right, :right])
}

fn players_section(team: Str, team_totals: Totals) -> Text {
  totals_table("{team} players", "Player", team_totals.players.map(total_row))
}

fn lineups_section(team: Str, team_totals: Totals, are_points_certain: Bool) -> Text {
  var rows = team_totals.lineups.map(total_row)
  if team_totals.unestablished is some(tally) {
    rows.push(tally_cells(tally, are_points_certain) + [unestablished_label])
  }

  totals_table("{team} lineups", "Lineup", rows)
}

fn totals_table(title: Str, who: Text, rows: List<List<Text>>) -> Text {
  titled_table(title, [tally_headings() + [who]] + rows, [:right, :right, :right, :right])
}

pub fn titled_table(title: Str, rows: [List<Text>], alignments: [unicode.Align]) -> Text {
  lines = unicode.format_table(rows, alignments).lines().map(line => "{line.trim_end()}\n")
  "{title}\n{lines.join("")}"
}

fn total_row(total: Total) -> List<Text> {
  tally_cells(total.tally, total.is_certain) + [total.spellings.join(between_names)]
}

// The last column leaves room for a mark, so that the digits line up.
pub fn tally_headings() -> List<Text> { ["Time", "For", "Against", "+/- "] }

pub fn tally_cells(tally: Tally, is_certain: Bool) -> List<Text> {
  sign = if tally.plus_minus() > 0 { "+" } else { "" }
  mark = if is_certain { " " } else { "?" }
  [clock.show(tally.time), "{tally.scored}", "{tally.allowed}", "{sign}{tally.plus_minus()}{mark}"]
}
