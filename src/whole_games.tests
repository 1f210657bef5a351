// Plays random games in which we know who was really on, and checks what's rebuilt from their logs.
import random
import ./analysis { analyze }
import ./game { Team }
import ./log
import ./helpers { squeezed, texts_of }
import ./report
import ./totals { Tally }

// All times are in tenths of a second.
const period_lengths = [7200, 3000, 3000, 1207, 45, 1]
const team_names: List<Text> = ["Ants", "Bats"]
const squad: List<Text> = ["a", "b", "c", "d", "e", "f", "g"]  // Both teams use the same names.

// Each team's five, in order of name. Team 0 is the Ants.
type Ten = List<List<Text>>

// A stretch of a period with no substitution in it.
data Spell { period: Int, from: Int, to: Int, ten: Ten, points: List<Int> = [0, 0] }

fn Spell.tally(self, team: Int) -> Tally {
  Tally { time: @from - @to, scored: @points[team], allowed: @points[1 - team] }
}

type Match {
  rng: random.Rng,
  rows: List<Text> = ["period,clock,team,event,player,detail"],
  spells: List<Spell> = [],
  owed: List<(Int, Int)> = [],  // For each free throw to come, who shoots and its foul's spell.
  squads: List<List<Text>> = [squad, squad],  // Those who haven't been ejected.
}

fn clock_text(tenths: Int) -> Text {
  seconds = tenths / 10
  fraction = if tenths == seconds * 10 { "" } else { ".{tenths - seconds * 10}" }
  "{seconds / 60}:{(seconds % 60).zero_pad(2)}{fraction}"
}

fn Match.now(self) -> edit Spell { @spells[@spells.size - 1] }

fn Match.points(self, team: Int) -> Int { @spells.sum(spell => spell.points[team]) }

fn Match.write(edit self, team: Int, rest: Str) {
  @rows.push("{@now().period},{clock_text(@now().to)},{team_names[team]},{rest}")
}

fn Match.anyone(edit self, team: Int) -> Text {
  at = @rng.below(5)
  @now().ten[team][at]
}

fn Match.maybe_substitute(edit self) {
  while @rng.chance(0.3) {
    (team, at) = (@rng.below(2), @rng.below(5))
    @substitute(team, at)
  }
}

fn Match.substitute(edit self, team: Int, at: Int) {
  var ten = copy @now().ten
  bench = @squads[team].filter(name => not ten[team].has(name))
  enters = bench[@rng.below(bench.size)]
  leaves = replace(edit ten[team][at], enters)
  ten[team].sort()
  @write(team, "sub,{leaves},{enters}")
  @spells.push(Spell { period: @now().period, from: @now().to, to: @now().to, ten })
}

// A team always keeps a substitute.
fn Match.maybe_eject(edit self, team: Int) {
  if @squads[team].size == 6 or not @rng.chance(0.2) { return }
  chosen = @rng.below(@squads[team].size)
  name = @squads[team].remove(chosen)
  @write(team, "ejection,{name},")
  if @now().ten[team].find(name) is some(at) { @substitute(team, at) }
}

fn Match.shoot(edit self, event: Str, team: Int, spell_of_foul: Int) {
  @maybe_substitute()
  is_made = @rng.chance(0.7)
  @write(team, "{event},{@anyone(team)},{if is_made { "made" } else { "missed" }}")
  if is_made { @spells[spell_of_foul].points[team] += 1 }
}

fn Match.maybe_technical(edit self) {
  @maybe_substitute()
  if not @rng.chance(0.2) { return }
  team = @rng.below(2)
  @write(team, "technical,{squad[@rng.below(7)]},1")
  spell_of_foul = @spells.size - 1
  @maybe_eject(team)
  @shoot("technical_free_throw", 1 - team, spell_of_foul)
}

fn Match.fouls(edit self) {
  for _ in 0..1 + @rng.below(3) {
    (team, awarded) = (@rng.below(2), @rng.below(4))
    @write(team, "foul,{@anyone(team)},{awarded}")
    @owed.grow_by(awarded, (1 - team, @spells.size - 1))
    @maybe_technical()
  }

  // Those for a foul at the buzzer may wait for the next period.
  if @now().to > 0 or @rng.chance(0.5) { @shoot_what_is_owed() }
}

fn Match.shoot_what_is_owed(edit self) {
  for (team, spell) in replace(edit @owed, []) { @shoot("free_throw", team, spell) }
}

fn Match.play_period(edit self, period: Int, is_fully_logged: Bool) {
  length = period_lengths[@rng.below(period_lengths.size)]
  ten: Ten = [@rng.sample(@squads[0], 5).sorted(), @rng.sample(@squads[1], 5).sorted()]
  @spells.push(Spell { period, from: length, to: length, ten })
  @write(0, "start,,")
  if is_fully_logged {
    for team, five in ten {
      for name in five { @write(team, "on,{name},") }
    }
  }

  @shoot_what_is_owed()
  while @now().to > 0 {
    run = if @rng.chance(0.2) { @rng.below(3) } else { @rng.below(length / 7 + 2) }
    @now().to = max(@now().to - run, 0)
    team = @rng.below(2)
    points = 2 + @rng.below(2)
    match @rng.below(5) {
      0 => @fouls()
      1 => @write(team, "rebound,{@anyone(team)},")
      2 => @maybe_technical()
      3 => {}
      else => {
        @write(team, "made,{@anyone(team)},{points}")
        @now().points[team] += points
      }
    }
  }
}

fn play(seed: u32, is_fully_logged: Bool) -> Match {
  var played = Match { rng: random.new(seed) }
  for period in 1..=1 + played.rng.below(5) { played.play_period(period, is_fully_logged) }
  played.shoot_what_is_owed()
  for team in 0..2 { played.write(team, "final,,{played.points(team)}") }
  played
}

// The true total of one player, or of five.
fn Match.tally(self, team: Int, players: [Text]) -> Tally {
  spells = @spells.filter(spell => players.all(name => spell.ten[team].has(name)))
  Tally {
    time: spells.sum(spell => spell.tally(team).time),
    scored: spells.sum(spell => spell.tally(team).scored),
    allowed: spells.sum(spell => spell.tally(team).allowed),
  }
}

// Checks everything that's stated as fact, and returns whether the log had no problems.
fn Match.check_facts(self) -> Bool {
  logged = log.read(@rows.join("\n")).game
  found = analyze(logged)
  for team in Team.all {
    at = if logged.names.of(team).team == "Ants" { 0 } else { 1 }

    // The stints share out the time of each spell, and name nobody who wasn't on for it.
    expect found.stints.sum(stint => stint.length()) == @tally(at, []).time
    for spell in @spells {
      var left = spell.from
      for stint in found.stints.filter(it => it.period == spell.period) {
        (from, to) = (min(stint.from, spell.from), max(stint.to, spell.to))
        if from <= to { continue }
        expect from == left
        expect texts_of(stint.fives.of(team).names()).all(name => spell.ten[at].has(name))
        left = to
      }

      expect left == spell.to
    }

    if not found.findings.any(it => it.problem is :wrong_final_score(_, _)) {
      expect found.stints.sum(stint => stint.score.of(team)) == @points(at)
    }

    sums = totals.add_up(logged, found, team)
    stated = (sums.players + sums.lineups).filter(total => total.is_certain)
    for total in stated { expect total.tally == @tally(at, total.spellings) }

    if not found.findings.is_empty() { continue }

    for spell in @spells.filter(it => it.tally(at) != Tally {}) {
      expect stated.any(total => total.spellings == spell.ten[at])
      expect spell.ten[at].all(name => stated.any(total => total.spellings == [name]))
    }
  }

  found.findings.is_empty()
}

fn Match.true_stints(self) -> List<Spell> {
  counted = @spells.filter(spell => spell.tally(0) != Tally {})
  counted.chunks_by(spell => (spell.period, copy spell.ten)).map(run => Spell {
    ..run[0],
    to: run[run.size - 1].to,
    points: [run.sum(spell => spell.points[0]), run.sum(spell => spell.points[1])],
  })
}

fn figures(tally: Tally) -> Text {
  margin = tally.scored - tally.allowed
  "{clock_text(tally.time)} {tally.scored} {tally.allowed} {if margin > 0 { "+" } else { "" }}{margin}"
}

fn Match.true_totals(self, team: Int, groups: [List<Text>]) -> List<Text> {
  var rows = Set.of(groups).keys().sorted().map(group => (@tally(team, group), group.join(" / ")))
  rows.sort_by(((tally, _)) => -tally.time)
  rows.sort_by(((tally, _)) => tally.allowed - tally.scored)
  rows.map(((tally, names)) => "{figures(tally)} {names}")
}

// What a full log's report has to say, with single spaces between columns.
fn Match.true_report(self) -> List<Text> {
  heading = "Time For Against +/-"
  var lines: List<Text> = ["Final: Ants {@points(0)}, Bats {@points(1)}", ""]
  lines += ["Stints", "Period From To Team {heading} On court"]
  for stint in @true_stints() {
    time = "{stint.period} {clock_text(stint.from)} {clock_text(stint.to)}"
    lines.push("{time} Ants {figures(stint.tally(0))} {stint.ten[0].join(" / ")}")
    lines.push("Bats {figures(stint.tally(1))} {stint.ten[1].join(" / ")}")
  }

  lines += ["Total Ants {figures(@tally(0, []))}", "Bats {figures(@tally(1, []))}"]
  for team, name in team_names {
    players = @spells.flat_map(spell => copy spell.ten[team]).map(it => List.filled(1, it))
    lineups = @true_stints().map(stint => copy stint.ten[team])
    lines += ["", "{name} players", "{heading} Player"]
    lines += @true_totals(team, players)
    lines += ["", "{name} lineups", "{heading} Lineup"]
    lines += @true_totals(team, lineups)
  }

  lines
}

test "a full log gives the true stints and totals" (seed: u32) {
  expect play(seed, true).check_facts()
}

test "a full log's report is the true one, line for line" (seed: u32) {
  played = play(seed, true)
  logged = log.read(played.rows.join("\n")).game
  expect squeezed(report.text(logged, analyze(logged))) == played.true_report()
}

test "when openers have to be inferred, all that's stated is true" (seed: u32) {
  _ = play(seed, false).check_facts()
}

// A lost substitution is left out, since the rest can be the true log of some other game.
test "when a play is lost from the log, all that's stated is true" (seed: u32, choice: u16) {
  var played = play(seed, each(true, false))
  at = 1 + choice % (played.rows.size - 1)
  if ["start", "sub", "final"].any(event => played.rows[at].contains(",{event},")) { return }
  _ = played.rows.remove(at)
  _ = played.check_facts()
}

// Checks the facts of a log with a misplaced row, if the rows of the team that it's under show
// that.
fn Match.check_if_noticed(self, row: Str) {
  logged = log.read(@rows.join("\n")).game
  team = row.split(',').list()[2]
  if analyze(logged).findings.any(it => logged.names.of(it.team).team == team) {
    _ = @check_facts()
  }
}

test "when a play is logged after its stoppage's substitutions, all that's stated is true" (
  seed: u32,
) {
  played = play(seed, true)
  for at, row in played.rows {
    cells = row.split(',').list()
    if cells[3] is not "made" | "foul" { continue }
    time = "{cells[0]},{cells[1]},"
    subs = played.rows[at + 1..].find_where(
      it => not (it.starts_with(time) and it.contains(",sub,"))
    ) else panic("the final scores come last")
    if subs < 2 { continue }

    var late = copy played
    _ = late.rows.remove(at)
    late.rows.insert(at + subs, row)
    late.check_if_noticed(row)
  }
}

test "when a sub is logged under the wrong team, all that's stated is true" (
  seed: u32,
  choice: u16,
) {
  var played = play(seed, true)
  subs = List.filled_by(played.rows.size, at => at).filter(at => played.rows[at].contains(",sub,"))
  if subs.is_empty() { return }
  at = subs[choice % subs.size]
  var cells = played.rows[at].split(',').map(cell => "{cell}")
  cells[2] = if cells[2] == team_names[0] { team_names[1] } else { team_names[0] }
  played.rows[at] = cells.join(",")
  played.check_if_noticed(played.rows[at])
}
