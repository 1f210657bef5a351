// The terms and lemmas behind the claims about a season.
part of season

spec fn summed(sums: Map<Subject, Sum>, subject: Subject, column: Column) -> Int {
  if sums.get(subject) is some(sum) { amount(sum.games, sum.tally, column) } else { 0 }
}

spec fn summed_lineups(sums: [MapEntry<Subject, Sum>]) -> Int {
  sums.sum(it => if it.key.kind is :lineup | :unestablished { it.value.tally.margin() } else { 0 })
}

proof fn total_is_a_margin(figures: [Figure]) {
  spec total = Subject { kind: :total }
  claim total_margin(figures)
    == in_game(figures, total, :scored) - in_game(figures, total, :allowed)

  if figures.size > 0 { total_is_a_margin(figures[..figures.size - 1]) }
}

proof fn totals_are_margins(games: [Side]) {
  spec total = Subject { kind: :total }
  spec margin = in_games(games, total, :scored) - in_games(games, total, :allowed)
  claim margin == games.sum(side => lineups_margin(side.figures))
  claim (any side in games { side.marks(total) }) or margin == games.sum(side => side.final_margin)

  if games.last() is some(last) {
    total_is_a_margin(last.figures)
    totals_are_margins(games[..games.size - 1])
  }
}
