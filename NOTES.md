# Notes

## Open questions about the spec
- **Does a stint run on into the next period if the same ten stay on?** We say no, as published
  stint tables do. Player and lineup totals are the same either way.
- **How much of a period can be trusted once it contradicts itself?** We say none of that team's
  players in that period, since the log doesn't show which of the clashing rows is wrong. The other
  team, and the other periods, stand.
- **What if the plays don't add up to the final score?** Then the stints can't reach the final
  margin without inventing a basket. We report the difference, and mark every total as uncertain.

## Rules that must always hold
1. A team's stints add up to the game's final margin, or the report says that the log doesn't.
2. A free throw counts for the players who were on the court at the foul.
3. Nobody is shown on the court unless the log puts them there.
4. Wherever the log can't establish five players, or contradicts itself, I'm told the line.
5. A plus-minus is what was scored minus what was allowed while that player or lineup was on. If
   the log leaves it in doubt, it's marked.
6. Every second of the game is in exactly one stint.
