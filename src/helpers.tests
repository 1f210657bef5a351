// Helpers for the other tests, which build logs and shorten what's worked out from them.
import ./analysis { analyze }
import ./court { Five }
import ./game { Game, Player, Team }
import ./log
import ./renames
import ./season { Entry }
import ./sides { Side }

// A log between the Ants and the Bats, of which the Ants are the first. `rows` begin at line 4.
pub fn log_of(rows: [Text], final: (Int, Int) = (0, 0)) -> Text {
  period = 1 + rows.count(row => row.contains(",start,"))
  opening: List<Text> = ["period,clock,team,event,player,detail", "1,12:00,,start,,"]
  finals: List<Text> = [
    "{period},0:00,Ants,final,,{final.0}",
    "{period},0:00,Bats,final,,{final.1}",
  ]
  (opening + ["1,12:00,Ants,timeout,,"] + rows + finals).join("\n")
}

pub fn game_of(rows: [Text], final: (Int, Int) = (0, 0)) -> Game {
  log.read(log_of(rows, final)).game
}

// One team's side of the game, with these values of `--rename`.
pub fn side_in(game: Game, renamed: [Text] = [], team: Team = :first) -> Side {
  Side.of(game, analyze(game), team, renames.parse(renamed))
}

// What a season keeps of the game, with these values of `--rename`.
pub fn entry_of(game: Game, renamed: [Text]) -> Entry {
  Entry.of("log", log.Contents { game, transcript: "" }, renames.parse(renamed))
}

// Rows that show players on the court as a period opens. Each letter is a player's name.
pub fn on(period: Int, team: Str, letters: Str) -> List<Text> {
  letters.char_list().map(letter => "{period},12:00,{team},on,{letter},")
}

// The players' keys, for a test to join or to compare with names in lower case.
pub fn texts_of(players: [Player]) -> List<Text> { players.map(player => Text(player)) }

pub fn letters_of(five: Five) -> Text {
  match five {
    :shown(players) => texts_of(players.keys()).sorted().join("")
    :disputed(_) => "disputed"
  }
}

// Opens a period with a to e on for the Ants, and p to t for the Bats.
pub fn usual_ten(period: Int) -> List<Text> {
  on(period, "Ants", "abcde") + on(period, "Bats", "pqrst")
}

// The report's lines, with single spaces between columns.
pub fn squeezed(output: Str) -> List<Text> {
  output.lines().map(line => line.words().list().join(" "))
}
