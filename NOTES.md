# Notes

## Open questions about the spec
None.

## Rules that must always hold
1. A team's stints add up to the game's final margin, or the report says that the log doesn't. In a
   season, its lineups and "(five not established)" add up to its Total, which is the sum of its
   final margins unless it's marked.
2. A free throw counts for the players who were on the court at the foul.
3. Nobody is shown on the court unless the log puts them there, nor once the clock has run on from
   their ejection. A stand-in is never shown as a player.
4. Wherever the log can't establish five players, or contradicts itself, or a renaming puts one
   player on twice, the report gives the line.
5. A plus-minus is what was scored minus what was allowed while that player or lineup was on. It's
   marked if the log, or any counted game of a season, leaves it in doubt.
6. Every second of the game is in exactly one stint.
7. A season's figure is exactly the sum of its counted games' figures, in any order of the logs, and
   two logs with the same rows never both count. Where a renaming clashes with a log, that game's
   figures are those that README.md describes.
8. No row of a team's tables shows a name that `--rename` gives as an OLD for that team. A renaming
   changes no other team's tables, even one with a player of the same name.

## Other rules

### Reading a log
- A clock that goes back, a period out of order or a missing final score makes a log unreadable. So
  does a cell with a line break and as many commas as a row, since stray quotes may have hidden rows
  in it. Only the first unreadable row is reported.
- A log with bare CR line endings is unreadable too.
- Names of teams and players match whatever their case, width, invisible characters, or kind of
  space or dash, and are shown as first spelled. The Turkish ı matches i.
- A `technical` or a `timeout` may have a stand-in, since neither lists a player.

### Who was on
- A team always has five on. One that plays short is reported as having a gap, or can't be logged.
- Fouling out isn't enforced, since leagues differ.
- A stint ends with its period, even if the same ten stay on. A ten that's on for no time and no
  points, as between two substitutions, has no stint.
- A free throw's shooter is on the court when it's shot, even if they came in after the foul.
- The clock hasn't run between one period's 0:00 and the next one's start, so a foul at the buzzer
  can have its free throws there.
- If a stoppage's free throws don't match its fouls, none of that team's and that kind is credited.

### Problems and marks
- An ejected player who's on the court is reported at the first row that has them on once the clock
  has run, which for an opener is the period's `start`. If they're still on after the game's last
  play, it's the log's last row, even an empty one. Only a period's first is reported, and only if
  nothing else disputes it.
- A later gap marks an ejected player's totals like anyone else's, though they couldn't fill it.
- A team with a gap keeps that problem when the other team's dispute spreads to it.
- For a `sub` that may be under the wrong team, the log gives the other team a name in any row but a
  `timeout`, `start` or `final`. So a `technical` or an `ejection` counts, even a coach's.

### Reports
- One game's teams are reported in the order that the log's plays first name them.
- Players and lineups are listed by plus-minus, then by time, then by name. "By name" means by the
  spelling that's shown, which also orders the names in a lineup. So the order of a season's logs
  can change the order of ties.
- A name can't send codes to the terminal, so its control characters are shown as `�`. The CSV keeps
  tabs and line breaks.

### Seasons
- One of a season's logs may be `-`, for standard input, and is named `-`.
- Each later copy of a log is refused, along with the name of the first. A log that can't be read is
  refused for that, and not as a copy.
- A player whom a game only ejects from the bench isn't listed by it, so it doesn't set their
  spelling for the season.
- `--clean` still counts a game whose only problem is missed free throws that don't match their
  fouls. It never prints the problems' closing sentence, since no row can be marked.

### Renaming
- A `--rename` whose OLD and NEW match, such as `Owls:adams=Adams`, has a name that's both, and one
  that's repeated has an OLD twice. Both are refused.
- Only the first faulty `--rename` is quoted, and no log is read. Of two that conflict, it's the later.
- A player may leave under one name and come back under another, even at the same clock time. Two of
  their names can't both open a period, even if one leaves before the clock has run.
- A clash is reported at the row that brought the player in, or the period's `start` for an opener.
- A renaming has no clash in a period that its team's own rows dispute, since nobody is known to be on.
