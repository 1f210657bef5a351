# plusminus

Rebuilds who was on the court from a basketball game's play-by-play, and reports each stint and the
plus-minus of every player and lineup. It can also [add up a season](#a-season).

    stet build                    # writes tmp/main
    tmp/main examples/game.csv    # or - for standard input

That prints [examples/game.txt](examples/game.txt):

    Final: Owls 13, Elks 11

    Stints
    Period   From    To  Team   Time  For  Against  +/-   On court
    1       10:00  6:05  Owls   3:55    5        2   +3   Adams / Baker / Chen / Diaz / Evans
                         Elks   3:55    2        5   -3   Moore / Novak / Okafor / Park / Reyes
    1        6:05  0:00  Owls   6:05    0        5   -5   Adams / Chen / Diaz / Evans / Flynn
                         Elks   6:05    5        0   +5   Moore / Okafor / Park / Reyes / Silva
    ...

    Owls players
     Time  For  Against  +/-   Player
    13:55   13        6   +7   Baker
     5:00    5        1   +4   Gray
    ...

It exits with 0 if the log establishes everything, 1 if the report lists problems, 2 if the log
can't be read (it says which line, and prints no report), and 3 if the output couldn't be written.

## The log

A log is a UTF-8 CSV file with one row for each event, in the order they happened. Its header names
these six columns, in any order. Other columns are ignored, but no two may have the same name.

    period,clock,team,event,player,detail
    1,12:00,,start,,
    1,11:41,Owls,made,Adams,3
    1,8:05,Elks,foul,Novak,2
    1,8:05,Owls,sub,Baker,Flynn
    1,8:05,Owls,free_throw,Adams,made
    1,8:05,Owls,free_throw,Adams,missed
    1,0:00,Owls,final,,4
    1,0:00,Elks,final,,0

The clock counts down, as `7:05` or `0:03.4`. Periods are numbered from 1, overtimes included, and
each runs to 0:00. Leave `player` blank for a team's own rebound or turnover, or if you don't know.
A stand-in is refused: `team`, `unknown`, `none`, `null`, `n/a`, `NA`, or one with no letter or digit,
whatever its width or invisible characters. So is a name that matches its own team's, so **a player
who has their team's name needs an initial.** The opposing team's name is allowed.

Wherever names are matched, these marks all match `'`: `‘` (U+2018), `’` (U+2019), `ʼ` (U+02BC),
`ʻ` (U+02BB), `´` (U+00B4), `` ` `` (U+0060) and `′` (U+2032). Accents on letters still count.

| event | player | detail |
|-|-|-|
| `start` | | Begins each period, with its length as the clock. It needs no team. |
| `made` | the shooter | `2` or `3` |
| `missed` `assist` `block` `rebound` `steal` `turnover` `violation` `jump` | who did it | |
| `foul` `technical` | who committed it | How many free throws it awards, up to 3. Blank is none. |
| `free_throw` `technical_free_throw` | the shooter | `made` or `missed` |
| `sub` | who **leaves** | who **comes in** |
| `on` | someone you know to be on the court, from a list of starters or the video | |
| `ejection` | who's ejected, or blank for a coach | If they were on, log their `sub` too, at the same clock time. |
| `timeout` | ignored | It needs no team. |
| `final` | | The team's final points. The log ends with one for each team, at 0:00. |

Changes between periods aren't logged. A period's opening five are those who do something, or leave,
before they're subbed in. A technical foul, a timeout or an ejection doesn't count as doing
something, since it can come from the bench.

Free throws count for the ten who were on at their foul. Log them at the foul's clock time, in the
order of the fouls. Technical free throws are matched separately, so they can go first.

## When the log falls short

The report begins with each problem and its line, and `?` marks whatever it leaves in doubt. A marked
total counts only the stints that the player or lineup is known to be in.
[examples/flawed.txt](examples/flawed.txt) is the report of [such a log](examples/flawed.csv).

| The log | What the report does |
|-|-|
| shows fewer than five openers | Names those it shows, with `?` for the rest. Marks the players and lineups that could fill the gap. An `on` row settles it. |
| shows more than five openers, a play from the bench, someone coming in who's already on, or an ejected player on once the clock has run | Shows that team as `? (disputed)` for the whole period, and marks all its totals. |
| disputes a team's period, in which that team also has a late play or a `sub` that may be the other's (see below) | Disputes the period for the other team too. Unless it's disputed already, lists a problem for it at the first such row. |
| has free throws that don't match their fouls | Puts each made one in a stint with no time and no players. If there's any such point, it marks every plus-minus. |
| has plays that don't add up to the final score | Gives both numbers, and marks every plus-minus. |

A late play is a `made`, or a `foul` that awards free throws, by a player who was subbed out in that
period and isn't back, after a `sub` by the other team at the same clock time. A `sub` may be the
other team's if it takes off a name that the log, anywhere, also gives to a player of that team.
**Any other dispute marks only one team,** even if the row at fault changed the other's figures.

A mistake that leaves a consistent log can't be noticed, so **nothing is marked in these cases:**

- An unfamiliar name fills a gap. A log has no roster, so a misspelling, an opponent under the wrong
  team or a phrase like `Team Rebound` is one more player.
- Someone who only shoots a free throw before the period's clock has run is taken for one of its
  openers.
- A `sub` is missing, and the rest of the period fits without it, as when its incoming player does
  nothing.
- A team has two spellings in a season, such as `Owls` and `Owls BC`. It gets two sets of tables, and
  `--rename` can't join them.

## A season

    tmp/main --season [--clean] [--csv] [--rename TEAM:OLD=NEW]... LOG...

This works out each log as above, and adds the games up for each team. A league's 1,230 games take a
few seconds. [examples/season/gap.txt](examples/season/gap.txt) is the report of two logs. It lists
each game with its score, then any problems, and then each team's players and lineups, beginning
with the team that has the most games.

    Owls lineups
    Games  Doubt   Time  For  Against  +/-   Lineup
        1      1   4:00    5        0   +5?  Adams / Baker / Chen / Diaz / Evans
        1      1   6:00    0        2   -2?  Adams / Chen / Diaz / Evans / Flynn
        1      0  10:00    2        3   -1   (five not established)
        2      0  20:00    7        5   +2   Total

- **Games** counts those whose own report has the row. Time, For and Against are their sums.
- **Doubt** counts the team's games that would mark the row, whether or not they list it. So a player
  whom a game never names is in doubt if they could fill its gap. A game's points are in doubt if its
  plays miss the final score or a made free throw has no foul. That counts against every row of both
  teams, and is all that counts against the last two. A row has `?` unless its Doubt is 0.
- **Names** match across logs as they do within one, and are spelled as in the first counted game
  that lists them. **Two teammates, or two teams, need different names all season,** or they're added
  up as one. One name in two teams is two players.
- **`--clean`** leaves a game out of a team's tables if its points are in doubt, any of that team's
  fives isn't established, or its `--rename` clashes with the log. The list of games says so, and it
  can still count for the opponent.
- **`--csv`** prints the same rows as one CSV, [like this](examples/season/spreadsheet.txt). A row's
  kind is `player`, `lineup`, `unestablished` or `total`, and `doubt` takes the place of `?`. If there
  are problems, the games and the problems go to standard error. Names aren't escaped, so a
  spreadsheet may take one that starts with `=` for a formula.

It exits with 1 if any log has problems, even one that's left out. If any can't be read, or two are
copies, it names each of them, prints no report and exits with 2. Two logs are copies if their six
columns have the same text, row for row. Line endings, a byte order mark, quoting, blank rows, spaces
around cells, other columns, and the header's order and case don't matter. **Any other edit isn't
noticed,** even `09:00` for `9:00`, so that game counts twice.

### One player under two spellings

    tmp/main --season --rename "Owls:J. Adams=Adams" a.csv b.csv

In that team's tables, OLD's figures are added to NEW's, [like this](examples/season/renamed.txt).
They share one player row, and lineups that then have the same names share one too. For Games and
Doubt, a game that names OLD counts as naming NEW, and one that names both counts once. The tables
spell and order NEW as that team's first `--rename` to it does, even if no log has OLD, but problems
still spell players as their own log does.

The text is split at the first `:` and the first `=` after that. Spaces around each part are dropped,
and the parts match as names in logs do. Repeat the option for more names. Several OLDs may have one
NEW, and it's no error if no log has TEAM, OLD or NEW.

It prints no report and exits with 2 if `--season` is missing, or if a `--rename` is faulty, which it
quotes. That's one that lacks its `:` or `=`, has a blank part, or has a stand-in for OLD or NEW. Nor
may a name be OLD twice for one team, or both an OLD and a NEW.

**A renaming can clash with a log,** if that has two of the player's names on the court together, or
one of them on after another's ejection. So does a `sub` that brings in a player who's on under
another name, however briefly they overlap, and even if that name is the one leaving. Each period's
first is listed as a problem, and it exits with 1. The game counts in the Doubt of all that team's
players and lineups, and `--clean` leaves it out. In a stint with two of the names the player counts
once. An ejection under their other name drops them from that whole stint, even its part before the
ejection. Either stint goes under "(five not established)". A renaming applies once a log has been
worked out, so it mends none of the log's own problems, even a dispute that comes from two spellings.

## What's proved, and what's tested

The proofs begin with the plays that have been read, and end with the stints, totals and problems
that the report is laid out from. They cover any run that finishes. They take each name in a log to
be a different player, so they don't notice one player under two names. Proved:

- **Time.** A log is only read if its clock runs down, period after period. Every tenth of a second
  of the game is then in exactly one stint.
- **Who was on.** A team's period is disputed exactly when it has more than five openers, a play from
  the bench, someone coming in who's already on, or an ejected player on once the clock has run, or
  when the other team has one of those and also a late play or a `sub` that may be this team's.
  Otherwise, whenever the clock runs, its stint names exactly the period's openers as changed by the
  substitutions. A stint with no time names those who were on at a play at that time, or else nobody
  while the points are in doubt.
- **Ejections.** Once the clock has run on from a player's ejection, they're never shown on again.
- **No guesses.** If a period's rows are right and no substitution is missing, everyone who's shown
  on the court really was on. Anyone who makes a play or comes in during that period really was off
  the rest of the time, unless the period is disputed.
- **Free throws.** Each counts at an earlier foul of the same kind, by the other team, at the same
  game time. They go to those fouls in order, and each foul gets as many as it awarded. They count
  for nobody exactly when they don't match the fouls.
- **The margin.** A team's stints add up to the points in its plays. That's its final score, and so
  gives the final margin, or else a problem is listed and every total is marked. Its lineups, with
  the stints whose five isn't established, add up to the same margin.
- **Totals.** Everyone whom the log shows on the court or coming in is listed once, and so is each
  lineup that has a stint, by plus-minus and then by time. Each has just the time and the points that
  the log has them on for outside disputed periods, with free throws counted at their fouls.
- **Marks.** A player's or lineup's total is marked exactly when the plays miss the final score, a
  made free throw has no foul, or they could fill the gap in some stint. Anyone could fill a disputed
  five. Any other gap could hold a player who makes no play and doesn't come in during its period,
  or a lineup made of all the gap's known players and such others.
- **Problems.** A line is named for each period in which a team lacks five known players, for the
  first play in it that's from the bench or brings in someone who's on, for the first row by which
  the other team's dispute spreads to it, wherever free throws don't match their fouls, and for each
  final score that the plays miss. They're in order of line, and a log with none of those faults has
  no problems.
- **Exit codes.** A log that's refused exits with 2, and no report is written. One that's read is
  analyzed, and the report is laid out from that analysis. The exit code is then 3 if the report can't
  be written, and otherwise 1 or 0 by whether there are problems.

A season's proofs begin once names have been matched across logs. For a team that has a `--rename`,
"a game's figures" below means those after the renaming. Proved:

- **Sums.** Each team has one row for each row that any of its counted games has. Its Games, Time, For
  and Against are the sums of those games' figures. None of those, nor its Doubt, depends on the
  order of the games.
- **Doubt.** A row's Doubt is how many of the team's counted games would mark it, whether or not
  they list it. A game in which that team's renaming adds a problem marks all its players and lineups.
- **The Total.** The plus-minus of a team's lineups, with "(five not established)", adds up to its
  Total's. If that has no Doubt, it's the sum of the counted games' final margins.
- **Counted games.** Every game counts for both teams, except that `--clean` leaves it out for a team
  exactly when its points are in doubt, one of that team's fives isn't established, or its renaming
  adds a problem.
- **Copies.** No two logs with the same rows are both added up. Reading a log's rows apart from how its
  file was saved is only tested.
- **Renaming.** None of a team's OLDs has a row or is in one of its lineups. A renaming changes no
  other team's figures or Doubt. Nor does it change a game's score, or the time and points in that
  game of a player who's neither an OLD nor a NEW.
- **A renaming's problems.** It takes no problem away. It adds one exactly when it leaves some stint
  with fewer players, or when a player is on under one name and is on or comes in under another, for
  however short a time. The second leaves out periods that the team's own rows dispute.
- **Exit codes.** Nothing is added up unless there are as many games as logs, and the report is laid
  out from that sum. It exits with 2 exactly when it doesn't try to print a report, and with 0 exactly
  when it prints one and there are no problems.

Only tested:

- Reading rows into plays: which events show a player on the court, what counts as a name, the
  matching of names, which names both teams have, line numbers, that no row is lost, and that a good
  log is accepted. The proofs also take a play's points, and which of two values is a team's, as the
  code has them.
- That stints are in order and aren't split without a change, and that each point is in the right one
  of several stints with the same ten.
- That the rule for marks leaves no total unmarked that could be different, and that, apart from
  an ejected player's, it marks no other.
- Which of the lines involved a problem names, the later plays that don't fit, and the problems'
  words.
- The order of totals that tie on both plus-minus and time.
- The printed report, including the marks on its stints and on "(five not established)".
- In a season: that names match across logs, that each log's game goes under its own two teams, and
  that it has the same figures there as in its own report. Also spellings, the order of teams and
  rows, that the lineups' Time, For and Against add up to the Total's, which logs are refused, exit
  codes 1 and 3, and the printed report and CSV, including the `?`.
- For `--rename`: reading its text, which ones are refused, how the tables spell NEW, and a
  contradiction's line and words. Also that NEW gets just its own and its OLDs' figures, and none
  after an ejection, and that a renamed game gives that team the right lineups, Games and Doubt.
- That no log crashes it. Indexes and sums that aren't proved safe are checked as it runs.

The tests compare whole reports with simulated games whose true lineups are known, and compare the
players named and the marks with a search through every possible opening five. Random seasons, with
and without renames, are compared with a plain sum of their games' own totals.
