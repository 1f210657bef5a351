// A slow model for the other tests, which tries every five that could have opened a period.
import ./game { Play }

// Who was on at each play, if the period could have opened with these five.
fn try_opening(plays: [Play], take opening: List<Text>) -> List<List<Text>>? {
  var five = opening, fives = List<List<Text>>()
  for play in plays {
    fives.push(five)
    player = play.player else continue
    at = try five.find(player)
    if play.action is :substitution(enters) {
      if five.has(enters) { return none }
      five[at] = enters
    }
  }

  fives
}

// Every way the period could have gone. The log can name a to g, and never names v to z.
pub fn possible_periods(plays: [Play]) -> List<List<List<Text>>> {
  squad = "abcdefgvwxyz".char_list().map(letter => "{letter}")
  var possible = List<List<List<Text>>>()
  for chosen in 0..1 << squad.size {
    if u32(chosen).count_ones() != 5 { continue }
    var opening = List<Text>()
    for at, name in squad {
      if ((chosen >> at) & 1) == 1 { opening.push(name) }
    }

    if try_opening(plays, opening) is some(fives) { possible.push(fives) }
  }

  possible
}
