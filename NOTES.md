# Notes

## Open questions about the spec
None.

## Rules that must always hold
1. A team's stints add up to the game's final margin, or the report says that the log doesn't.
2. A free throw counts for the players who were on the court at the foul.
3. Nobody is shown on the court unless the log puts them there, or once the clock has run on from
   their ejection.
4. Wherever the log can't establish five players, or contradicts itself, I'm told the line.
5. A plus-minus is what was scored minus what was allowed while that player or lineup was on. If
   the log leaves it in doubt, it's marked.
6. Every second of the game is in exactly one stint.
7. A season's figure is exactly the sum of its counted games' figures, in whatever order I give the
   logs. Where a renaming contradicts a log, that game's figures are those that README.md describes.
8. If any counted game leaves a figure in doubt, it's marked.
9. A team's lineups for a season, with "(five not established)", add up to its Total. Unless marked,
   that's the sum of its final margins.
10. No row of a team's tables shows a name that `--rename` gives as an OLD for that team.
11. A renaming changes no other team's tables, even one with a player of the same name.
12. Without `--rename`, every answer is as if there were no such option.
13. Two logs with the same rows never both count.
14. A stand-in is never shown as a player.
15. A renaming never puts one player on twice without telling me the line.

## Other rules
- Names of teams and players match whatever their case, width, invisible characters, or kind of
  space or dash, and are shown as first spelled. Accents count, but the Turkish ı matches i.
  Two teammates need different names, but opponents don't.
- A log has no roster, so a misspelling, an opponent under the wrong team or a phrase like
  `Team Rebound` is one more player, and can fill a gap unnoticed.
- A `technical` or a `timeout` may have a stand-in, since neither lists a player.
- One game's teams are reported in the order that the log's plays first name them.
- A stint ends with its period, even if the same ten stay on.
- Someone who only shoots a free throw before the period's clock has run is one of its openers.
- A ten that's on for no time and no points, as between two substitutions, has no stint.
- A free throw's shooter is on the court when it's shot, even if they came in after the foul.
- The clock hasn't run between one period's 0:00 and the next one's start, so a foul at the buzzer
  can have its free throws there.
- If a stoppage's free throws don't match its fouls, none of that team's and that kind is credited.
- A team always has five on. One that plays short is reported as having a gap, or can't be logged.
- Fouling out isn't enforced, since leagues differ.
- An ejected player who's on the court is reported at the first row that has them on once the clock
  has run, which for an opener is the period's `start`. Only a period's first is reported, and only
  if nothing else disputes it.
- A clock that goes back, a period out of order or a missing final score makes a log unreadable. Only
  the first unreadable row is reported.
- So does a cell with a line break and as many commas as a row, since stray quotes may have hidden
  rows in it.
- A team with a gap keeps that problem when the other team's dispute spreads to it.
- For a `sub` that may be under the wrong team, the log gives the other team a name in any row but a
  `timeout`, `start` or `final`. So a `technical` or an `ejection` counts, even a coach's.
- A later gap marks an ejected player's totals like anyone else's, though they couldn't fill it.
- Players and lineups are listed by plus-minus, then by time, then by name.
- In a season, "by name" means by the spelling that its tables show, which also orders the names in
  a lineup. So the order of the logs can change spellings and the order of ties, but no figure.
- A player whom a game only ejects from the bench isn't listed by it, so it doesn't set their
  spelling for the season.
- `--clean` still counts a game whose only problem is missed free throws that don't match their
  fouls. It never prints the problems' closing sentence, since no row can be marked.
- One of a season's logs may be `-`, for standard input, and is named `-`.
- Each later copy of a log is refused, along with the name of the first. Copies of a log that can't
  be read are each refused for that.
- A name can't send codes to the terminal, so its control characters are shown as `�`. The CSV keeps
  tabs and line breaks.
- `--csv` doesn't guard against a name that a spreadsheet would run, such as `=1+1`, since a guard
  would change the name for every other reader.
- `--rename` applies once a log has been worked out, so it mends none of that log's problems, even a
  dispute that comes from two spellings.
- A game that has both OLD and NEW counts once in Games, and their figures are added. A player may
  leave under one name and come back under the other, even at the same clock time.
- A `--rename` whose OLD and NEW match, such as `Owls:adams=Adams`, has a name that's both, and one
  that's repeated has an OLD twice. Both are refused.
- Only the first faulty `--rename` is quoted, and no log is read. Of two that conflict, it's the later.
- NEW is spelled as its `--rename` has it even if no log has OLD.
- Where `--rename` contradicts a log, it's reported at the row that brought the player in, or the
  period's `start` for an opener. Two of a player's names can't both open a period, even if one leaves
  before the clock has run.
- A renaming adds no problem in a period that its team's own rows dispute, since nobody is known to be
  on.
