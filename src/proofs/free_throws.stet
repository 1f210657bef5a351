// The lemmas behind the claims about free throws.
part of free_throws

proof fn awards_only_grow(plays: [Play], stoppage: Stoppage, earlier: Int, later: Int) {
  about awarded_before(plays, stoppage, earlier), awarded_before(plays, stoppage, later)
  claim if earlier <= later <= plays.size {
    awarded_before(plays, stoppage, earlier) <= awarded_before(plays, stoppage, later)
  }
}

proof fn finds_its_foul(plays: [Play], stoppage: Stoppage, shot: Int, foul: Int) {
  require 0 <= shot < plays.size, is_shot_in(plays[shot], stoppage), is_balanced(plays, stoppage)
  require awards_nth(plays, stoppage, foul, taken_before(plays, stoppage, shot))
  claim owner_of(plays, shot) == foul

  prove range_list(0, plays.size)[foul] == foul
}

proof fn fouls_are_paid_in_turn(plays: [Play], stoppage: Stoppage, foul: Int, end: Int) {
  require 0 <= foul < plays.size, 0 <= end <= plays.size, is_balanced(plays, stoppage)
  claim paid_before(plays, stoppage, foul, end) == min(
    max(taken_before(plays, stoppage, end) - awarded_before(plays, stoppage, foul), 0),
    awarded_by(plays[foul], stoppage),
  )

  if end == 0 { return }
  fouls_are_paid_in_turn(plays, stoppage, foul, end - 1)
  if is_shot_in(plays[end - 1], stoppage)
      and awards_nth(plays, stoppage, foul, taken_before(plays, stoppage, end - 1)) {
    finds_its_foul(plays, stoppage, end - 1, foul)
  }
}
