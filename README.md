# plusminus

Rebuilds who was on the court from a basketball game's play-by-play, and reports each stint and the
plus-minus of every player and lineup.

## The log

A log is a UTF-8 CSV file with one row for each event, in the order they happened. Its header names
these six columns, in any order. Other columns are ignored.

    period,clock,team,event,player,detail
    1,12:00,,start,,
    1,11:41,Owls,made,Adams,3
    1,8:05,Elks,foul,Novak,2
    1,8:05,Owls,sub,Baker,Flynn
    1,8:05,Owls,free_throw,Adams,made
    1,8:05,Owls,free_throw,Adams,missed
    1,0:00,Owls,final,,4
    1,0:00,Elks,final,,0

The clock counts down, as `7:05` or `0:03.4`. Periods are numbered from 1, overtimes included, and
each runs to 0:00. Leave `player` blank for a team's own rebound or turnover, or if you don't know.

| event | player | detail |
|-|-|-|
| `start` | | Begins each period, with its length as the clock. It needs no team. |
| `made` | the shooter | `2` or `3` |
| `missed` `assist` `block` `rebound` `steal` `turnover` `violation` `jump` | who did it | |
| `foul` `technical` | who committed it | How many free throws it awards, up to 3. Blank is none. |
| `free_throw` `technical_free_throw` | the shooter | `made` or `missed` |
| `sub` | who **leaves** | who **comes in** |
| `on` | someone you know to be on the court, from a list of starters or the video | |
| `timeout` `ejection` | ignored | A timeout needs no team. If an ejected player was on, log the `sub` too. |
| `final` | | The team's final points. The log ends with one for each team, at 0:00. |
