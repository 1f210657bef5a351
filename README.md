# plusminus

Rebuilds who was on the court from a basketball game's play-by-play, and reports each stint and the
plus-minus of every player and lineup.

    stet build                    # writes tmp/main
    tmp/main examples/game.csv    # or - for standard input

That prints [examples/game.txt](examples/game.txt):

    Final: Owls 13, Elks 11

    Stints
    Period   From    To  Team   Time  For  Against  +/-   On court
    1       10:00  6:05  Owls   3:55    5        2   +3   Adams / Baker / Chen / Diaz / Evans
                         Elks   3:55    2        5   -3   Moore / Novak / Okafor / Park / Reyes
    1        6:05  0:00  Owls   6:05    0        5   -5   Adams / Chen / Diaz / Evans / Flynn
                         Elks   6:05    5        0   +5   Moore / Okafor / Park / Reyes / Silva
    ...

    Owls players
     Time  For  Against  +/-   Player
    13:55   13        6   +7   Baker
     5:00    5        1   +4   Gray
    ...

It exits with 0 if the log establishes everything, 1 if the report lists problems, 2 if the log
can't be read (it says which line, and prints no report), and 3 if the output couldn't be written.

## The log

A log is a UTF-8 CSV file with one row for each event, in the order they happened. Its header names
these six columns, in any order. Other columns are ignored, but no two may have the same name.

    period,clock,team,event,player,detail
    1,12:00,,start,,
    1,11:41,Owls,made,Adams,3
    1,8:05,Elks,foul,Novak,2
    1,8:05,Owls,sub,Baker,Flynn
    1,8:05,Owls,free_throw,Adams,made
    1,8:05,Owls,free_throw,Adams,missed
    1,0:00,Owls,final,,4
    1,0:00,Elks,final,,0

The clock counts down, as `7:05` or `0:03.4`. Periods are numbered from 1, overtimes included, and
each runs to 0:00. Leave `player` blank for a team's own rebound or turnover, or if you don't know.

| event | player | detail |
|-|-|-|
| `start` | | Begins each period, with its length as the clock. It needs no team. |
| `made` | the shooter | `2` or `3` |
| `missed` `assist` `block` `rebound` `steal` `turnover` `violation` `jump` | who did it | |
| `foul` `technical` | who committed it | How many free throws it awards, up to 3. Blank is none. |
| `free_throw` `technical_free_throw` | the shooter | `made` or `missed` |
| `sub` | who **leaves** | who **comes in** |
| `on` | someone you know to be on the court, from a list of starters or the video | |
| `timeout` `ejection` | ignored | A timeout needs no team. If an ejected player was on, log the `sub` too. |
| `final` | | The team's final points. The log ends with one for each team, at 0:00. |

Changes between periods aren't logged. A period's opening five are those who do something, or leave,
before they're subbed in. A technical foul, a timeout or an ejection doesn't count as doing
something, since it can come from the bench.

Free throws count for the ten who were on at their foul. Log them at the foul's clock time, in the
order of the fouls. Technical free throws are matched separately, so they can go first.

## When the log falls short

The report begins with each problem and its line, and `?` marks whatever it leaves in doubt. A marked
total counts only the stints that the player or lineup is known to be in.

| The log | What the report does |
|-|-|
| shows fewer than five openers | Names those it shows, with `?` for the rest. Marks the players and lineups that could fill the gap. An `on` row settles it. |
| shows more than five openers, a play from the bench, or someone coming in who's already on | Shows that team as `? (disputed)` for the whole period, and marks all its totals. |
| has free throws that don't match their fouls | Puts each made one in a stint with no time and no players. If there's any such point, it marks every plus-minus. |
| has plays that don't add up to the final score | Gives both numbers, and marks every plus-minus. |

A mistake that leaves a consistent log can't be noticed, such as a missing substitution whose
incoming player does nothing for the rest of the period.

## What's proved, and what's tested

Proved, for any plays that have been read:

- A team's stints add up to the points in its plays. That's its final score, and so gives the final
  margin, or else a problem is listed and the points are flagged as uncertain.
- Within a period that isn't disputed, the players named are exactly the openers as changed by the
  substitutions, and nobody makes a play from the bench. If the log is true, they really were on.
- A period is only disputed for a play that doesn't fit or for more than five openers, and a problem
  is listed for a team's period exactly when it doesn't have five known players throughout.
- A free throw never counts anywhere but at an earlier foul of its kind, by the other team, that
  awarded free throws at the same game time. That it finds its foul, and the right one of several,
  is only tested.
- A player's points for and against are those of their stints, and their stints hold just the points
  that count at plays they were on for.

Only tested: reading the log, putting these steps together over a game's periods, playing time and
where stints begin and end, lineup totals, which totals get a `?`, the lines that problems name, and
the printed report. The tests compare with simulated games whose true lineups are known, and with a
search through every possible opening five.
