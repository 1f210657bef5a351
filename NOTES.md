# Notes

## Open questions about the spec
- **Does a stint run on into the next period if the same ten stay on?** We say no, as published
  stint tables do. Player and lineup totals are the same either way.
- **How much of a period can be trusted once it contradicts itself?** We say none of that team's
  players in that period, since the log doesn't show which of the clashing rows is wrong. The other
  team, and the other periods, stand.
- **What if the plays don't add up to the final score?** Then the stints can't reach the final
  margin without inventing a basket. We report the difference, and mark every total as uncertain.
- **Should a log list each team's players?** We say no, so a misspelling, an opponent under the wrong
  team or a team's own name is one more player, and can fill a gap unnoticed. A roster would catch
  those, but every log would need one.
- **Is someone an opener if they only shoot a free throw before the period's clock has run?** We say
  yes, since they do something before being subbed in. If they in fact sat down before play began,
  they dispute the period or fill its gap. The alternative is to take no such shot as evidence.

## Rules that must always hold
1. A team's stints add up to the game's final margin, or the report says that the log doesn't.
2. A free throw counts for the players who were on the court at the foul.
3. Nobody is shown on the court unless the log puts them there, or once the clock has run on from
   their ejection.
4. Wherever the log can't establish five players, or contradicts itself, I'm told the line.
5. A plus-minus is what was scored minus what was allowed while that player or lineup was on. If
   the log leaves it in doubt, it's marked.
6. Every second of the game is in exactly one stint.

## Other rules
- Names of teams and players match whatever their case, width, invisible characters, or kind of
  space, apostrophe or dash, and are shown as first spelled. Accents count, but the Turkish ı matches
  i. Two teammates need different names, but opponents don't.
- The teams are reported in the order that the log's plays first name them.
- A ten that's on for no time and no points, as between two substitutions, has no stint.
- A free throw's shooter is on the court when it's shot, even if they came in after the foul.
- The clock hasn't run between one period's 0:00 and the next one's start, so a foul at the buzzer
  can have its free throws there.
- If a stoppage's free throws don't match its fouls, none of that team's and that kind is credited.
- A team always has five on. One that plays short is reported as having a gap, or can't be logged.
- Fouling out isn't enforced, since leagues differ.
- An ejected player who's on the court is reported at the first row that has them on once the clock
  has run, which for an opener is the period's `start`. Only a period's first is reported, and only
  if nothing else disputes it.
- A clock that goes back, a period out of order or a missing final score makes a log unreadable. Only
  the first unreadable row is reported.
- So does a cell with a line break and as many commas as a row, since stray quotes may have hidden
  rows in it.
- A later gap marks an ejected player's totals like anyone else's, though they couldn't fill it.
- Players and lineups are listed by plus-minus, then by time, then by name.
