// A slow model for the other tests, which tries every five that could have opened a period.
import ./game { Play, Player }

// Who was on at each play, if the period could have opened with these five.
fn try_opening(plays: [Play], take opening: List<Player>) -> List<List<Player>>? {
  var five = opening, fives = List<List<Player>>()
  for play in plays {
    fives.push(five)
    player = play.player else continue
    at = try five.find(player)
    if play.action is :substitution(enters) {
      if five.has(enters) { return none }
      five[at] = enters
    }
  }

  fives
}

// Every way the period could have gone. The log can name a to g, and never names v to z.
pub fn possible_periods(plays: [Play]) -> List<List<List<Player>>> {
  squad = "abcdefgvwxyz".char_list().map(letter => Player("{letter}"))
  var possible = List<List<List<Player>>>()
  for chosen in 0..1 << squad.size {
    if u32(chosen).count_ones() != 5 { continue }
    var opening = List<Player>()
    for at, name in squad {
      if ((chosen >> at) & 1) == 1 { opening.push(name) }
    }

    if try_opening(plays, opening) is some(fives) { possible.push(fives) }
  }

  possible
}
