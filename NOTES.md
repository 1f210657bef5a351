# Notes

## Open questions about the spec
- **Should `--csv` guard against a name that a spreadsheet would run, such as `=1+1`?** We say no,
  since the usual guard, a leading `'`, changes the name for every other reader. Import the CSV's
  names as text if the logs aren't trusted.

## Rules that must always hold
1. A team's stints add up to the game's final margin, or the report says that the log doesn't.
2. A free throw counts for the players who were on the court at the foul.
3. Nobody is shown on the court unless the log puts them there, or once the clock has run on from
   their ejection.
4. Wherever the log can't establish five players, or contradicts itself, I'm told the line.
5. A plus-minus is what was scored minus what was allowed while that player or lineup was on. If
   the log leaves it in doubt, it's marked.
6. Every second of the game is in exactly one stint.
7. A season's figure is exactly the sum of its counted games' figures, in whatever order I give the
   logs.
8. If any counted game leaves a figure in doubt, it's marked.
9. A team's lineups for a season, with "(five not established)", add up to its Total. Unless marked,
   that's the sum of its final margins.

## Other rules
- Names of teams and players match whatever their case, width, invisible characters, or kind of
  space, apostrophe or dash, and are shown as first spelled. Accents count, but the Turkish ı matches
  i. Two teammates need different names, but opponents don't.
- A log has no roster, so a misspelling, an opponent under the wrong team or a team's own name is one
  more player, and can fill a gap unnoticed.
- One game's teams are reported in the order that the log's plays first name them.
- A stint ends with its period, even if the same ten stay on.
- Someone who only shoots a free throw before the period's clock has run is one of its openers.
- A ten that's on for no time and no points, as between two substitutions, has no stint.
- A free throw's shooter is on the court when it's shot, even if they came in after the foul.
- The clock hasn't run between one period's 0:00 and the next one's start, so a foul at the buzzer
  can have its free throws there.
- If a stoppage's free throws don't match its fouls, none of that team's and that kind is credited.
- A team always has five on. One that plays short is reported as having a gap, or can't be logged.
- Fouling out isn't enforced, since leagues differ.
- An ejected player who's on the court is reported at the first row that has them on once the clock
  has run, which for an opener is the period's `start`. Only a period's first is reported, and only
  if nothing else disputes it.
- A clock that goes back, a period out of order or a missing final score makes a log unreadable. Only
  the first unreadable row is reported.
- So does a cell with a line break and as many commas as a row, since stray quotes may have hidden
  rows in it.
- A later gap marks an ejected player's totals like anyone else's, though they couldn't fill it.
- Players and lineups are listed by plus-minus, then by time, then by name.
- In a season, "by name" means by the spelling that its tables show, which also orders the names in
  a lineup. So the order of the logs can change spellings and the order of ties, but no figure.
- A player whom a game only ejects from the bench isn't listed by it, so it doesn't set their
  spelling for the season.
- `--clean` still counts a game whose only problem is missed free throws that don't match their
  fouls. It never prints the problems' closing sentence, since no row can be marked.
- One of a season's logs may be `-`, for standard input, and is named `-`.
- Each later copy of a log is refused, along with the name of the first. Copies of a log that can't
  be read are each refused for that.
- A name can't send codes to the terminal, so its control characters are shown as `�`. The CSV keeps
  tabs and line breaks.
