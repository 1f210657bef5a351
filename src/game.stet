// A game, as its log tells it.
import ./clock
import ./names { NameKey }
import ./team_names { TeamNames }

// The teams, in the order that the log first names them.
pub type Team = first | second

pub fn Team.opponent(self) -> Team {
  match self {
    :first => :second
    :second => :first
  }
}

// One value for each team.
pub data PerTeam<T> { first: T, second: T }

pub fn PerTeam.of(self, team: Team) -> read T {
  match team {
    :first => @first
    :second => @second
  }
}

pub fn PerTeam.replacing(take self, team: Team, take value: T) -> PerTeam<T> {
  match team {
    :first => @first = value
    :second => @second = value
  }

  self
}

// The points that each team scored over some part of the game.
pub type Score = PerTeam<Int>

pub const no_score: Score = PerTeam { first: 0, second: 0 }

pub fn add_scores(a: Score, b: Score) -> Score {
  PerTeam { first: a.first + b.first, second: a.second + b.second }
}

// A player goes by the key of their name, which is the same in every log. It's only unique within a
// team, whose TeamNames has the spelling.
pub type Player = NameKey

// Technical free throws are often shot ahead of those for an earlier foul, so the two kinds are
// matched to their fouls separately.
pub type FoulKind = personal | technical

pub type Awarded = Int where 0 <= it <= 3
pub type BasketPoints = Int where 2 <= it <= 3

pub type Action =
  | basket(points: BasketPoints)
  | free_throw(kind: FoulKind, is_made: Bool)
  | foul(kind: FoulKind, free_throws: Awarded)
  | substitution(enters: Player)
  | ejection(ejected: Player)  // They may be on the court or on the bench.
  | other                      // It changes neither the score nor the players.

pub data Play {
  line: Int,
  period: Int,
  clock: clock.Reading,
  elapsed: Int,     // Playing time since the game began, in tenths of a second.
  team: Team?,      // None for what belongs to neither, such as the start or end of a period.
  player: Player?,  // Who this shows to be on the court. In a substitution, it's who leaves.
  action: Action,
  charged: Player? = none,  // Who's given a technical. It may be a coach, or a stand-in.
} where action is not :substitution(_) or player is not none

pub fn Play.points(self, team: Team) -> Int {
  if @team != team { return 0 }
  match @action {
    :basket(points) => points
    :free_throw(_, is_made) => if is_made { 1 } else { 0 }
    :foul(_, _) | :substitution(_) | :ejection(_) | :other => 0
  }
}

pub fn Play.score(self) -> Score { PerTeam { first: @points(:first), second: @points(:second) } }

// The same play, with each player's name replaced.
pub fn Play.with_names(self, replaced: fn(Player) -> Player) -> Play {
  action: Action = match @action {
    :substitution(enters) => :substitution(replaced(enters))
    :ejection(ejected) => :ejection(replaced(ejected))
    :basket(_) | :free_throw(_, _) | :foul(_, _) | :other => @action
  }

  player = @player.map(name => replaced(name))
  Play { ..self, player, action, charged: @charged.map(name => replaced(name)) }
}

// Whether this play can only have happened with the player on the court.
pub fn Play.needs(self, team: Team, player: Player) -> Bool { @team == team and @player == player }

pub fn Play.brings_in(self, team: Team, player: Player) -> Bool {
  @team == team and @action is :substitution(enters) and enters == player
}

// Those whom it shows on the court, or brings in.
pub fn Play.players(self) -> List<Player> {
  claim every player: Player {
    result.has(player)
      == (@player == player or (@action is :substitution(enters) and enters == player))
  }

  var players = List<Player>()
  if @player is some(player) { players.push(player) }
  if @action is :substitution(enters) { players.push(enters) }
  players
}

pub fn Play.is_sub_by(self, team: Team) -> Bool { @team == team and @action is :substitution(_) }

pub fn Play.takes_out(self, team: Team, player: Player) -> Bool {
  @action is :substitution(_) and @needs(team, player)
}

pub spec fn Play.ejects(self, team: Team, player: Player) -> Bool {
  @team == team and @action is :ejection(ejected) and ejected == player
}

// The clock only runs down, and each period has reached 0:00 before the next one starts.
pub spec fn follows(play: Play, previous: Play) -> Bool {
  if play.period == previous.period {
    play.clock <= previous.clock and play.elapsed == previous.elapsed + previous.clock - play.clock
  } else {
    play.period == previous.period + 1 and previous.clock == 0 and play.elapsed == previous.elapsed
  }
}

pub spec fn is_in_order(plays: [Play]) -> Bool {
  every at in 1..plays.size { follows(plays[at], plays[at - 1]) }
}

pub spec fn is_whole_game(plays: [Play]) -> Bool {
  is_in_order(plays) and plays.size > 0 and plays[plays.size - 1].clock == 0
}

// Whether the period has the tenth of a second that ends at this clock reading.
pub spec fn is_played(plays: [Play], period: Int, tenth: Int) -> Bool {
  any play in plays { play.period == period and 0 <= tenth < play.clock }
}

// The position of the first play of the period that the play at `at` is in.
pub spec fn period_start(plays: [Play], at: Int) -> Int {
  require 0 <= at < plays.size
  claim 0 <= result <= at

  if at > 0 and plays[at - 1].period == plays[at].period { period_start(plays, at - 1) } else { at }
}

// The position after that period's last play.
pub spec fn period_end(plays: [Play], at: Int) -> Int {
  require 0 <= at < plays.size
  decreases plays.size - at
  claim at < result <= plays.size

  goes_on = at + 1 < plays.size and plays[at + 1].period == plays[at].period
  if goes_on { period_end(plays, at + 1) } else { at + 1 }
}

pub spec fn period_around(plays: [Play], at: Int) -> [Play] {
  require 0 <= at < plays.size

  plays[period_start(plays, at)..period_end(plays, at)]
}

// The time that passed between the play before this one and this one.
pub spec fn time_before(plays: [Play], at: Int) -> Int {
  require 0 <= at < plays.size

  if at > 0 and plays[at - 1].period == plays[at].period {
    plays[at - 1].clock - plays[at].clock
  } else {
    0
  }
}

pub data FinalScore { line: Int, points: Size }

pub data Game {
  names: PerTeam<TeamNames>,
  plays: List<Play>,  // Each period begins with a play for its start, and ends with one at 0:00.
  final: PerTeam<FinalScore>,
}
