# plusminus

This command works out who was on the court throughout a basketball game, from the game's
play-by-play. It reports each **stint**, a stretch in which neither team's five changes. It also
reports the **plus-minus** of every player and lineup, which is the points scored minus the points
allowed while they were on. Where the log leaves something in doubt, it gives the line and doesn't
guess.

## Run it on a game

Run every command here from the project's top. Build the program once, and give it a log:

    stet build
    tmp/main examples/game.csv

That prints [examples/game.txt](examples/game.txt), which has the stints and then each team's players
and lineups:

    Final: Owls 13, Elks 11

    Stints
    Period   From    To  Team   Time  For  Against  +/-   On court
    1       10:00  6:05  Owls   3:55    5        2   +3   Adams / Baker / Chen / Diaz / Evans
                         Elks   3:55    2        5   -3   Moore / Novak / Okafor / Park / Reyes
    1        6:05  0:00  Owls   6:05    0        5   -5   Adams / Chen / Diaz / Evans / Flynn
                         Elks   6:05    5        0   +5   Moore / Okafor / Park / Reyes / Silva
    ...

    Owls players
     Time  For  Against  +/-   Player
    13:55   13        6   +7   Baker
     5:00    5        1   +4   Gray
    ...

To read a log from standard input, give `-` as its name.

If a log has gaps or contradicts itself, the report begins with each problem and its line, and `?`
marks whatever is in doubt:

    tmp/main examples/flawed.csv

That prints [examples/flawed.txt](examples/flawed.txt).

The program exits with 0 if the log establishes everything, and with 1 if the report lists problems.
It exits with 2 if the log can't be read, and then it says which line and prints no report. It exits
with 3 if the output couldn't be written.

## Run it on a season

With `--season`, it works out each of the logs and adds the games up for each team. A league's 1,230
games take a few seconds.

    tmp/main --season examples/season/a.csv examples/season/gap.csv

That prints [examples/season/gap.txt](examples/season/gap.txt). It lists each game with its score,
then any problems, and then each team's players and lineups, beginning with the team that has the most
games. The second log never names the Owls' fifth player, so some of their rows are in doubt:

    Owls lineups
    Games  Doubt   Time  For  Against  +/-   Lineup
        1      1   4:00    5        0   +5?  Adams / Baker / Chen / Diaz / Evans
        1      1   6:00    0        2   -2?  Adams / Chen / Diaz / Evans / Flynn
        1      0  10:00    2        3   -1   (five not established)
        2      0  20:00    7        5   +2   Total

You can also leave out doubtful games with `--clean`, print a CSV with `--csv`, and join two spellings
of a player with `--rename`. [Seasons in detail](#seasons-in-detail) explains them.

## Write a log

A log is a UTF-8 CSV file with one row for each event, in the order they happened. Its header names
the six columns `period`, `clock`, `team`, `event`, `player` and `detail`, in any order. Other columns
are ignored, but no two may have the same name. [examples/season/a.csv](examples/season/a.csv) is a
short, whole log to start from, and these are some of its rows:

    period,clock,team,event,player,detail
    1,10:00,,start,,
    1,10:00,Owls,on,Adams,
    ...
    1,9:00,Owls,made,Adams,3
    1,6:00,Elks,foul,Novak,2
    1,6:00,Owls,sub,Baker,Flynn
    1,6:00,Owls,free_throw,Diaz,made
    ...
    1,0:00,Owls,final,,5
    1,0:00,Elks,final,,2

The clock counts down, as `7:05` or `0:03.4`. Periods are numbered from 1, overtimes included, and
each runs to 0:00. Leave `player` blank for a team's own rebound or turnover, or if you don't know.

| event | player | detail |
|-|-|-|
| `start` | | Begins each period, with its length as the clock. It needs no team. |
| `made` | the shooter | `2` or `3` |
| `missed` `assist` `block` `rebound` `steal` `turnover` `violation` `jump` | who did it | |
| `foul` `technical` | who committed it | How many free throws it awards, up to 3. Blank is none. |
| `free_throw` `technical_free_throw` | the shooter | `made` or `missed` |
| `sub` | who **leaves** | who **comes in** |
| `on` | someone you know to be on the court, from a list of starters or the video | |
| `ejection` | who's ejected, or blank for a coach | If they were on, log their `sub` too, at the same clock time. |
| `timeout` | ignored | It needs no team. |
| `final` | | The team's final points. The log ends with one for each team, at 0:00. |

Changes between periods aren't logged. A period's opening five are those who do something, or leave,
before they're subbed in. A technical foul, a timeout or an ejection doesn't count as doing
something, since it can come from the bench.

Free throws count for the ten who were on at their foul. Log them at the foul's clock time, in the
order of the fouls. Technical free throws are matched separately, so they can go first.

## How far you can trust it

The main rules are proved, so they hold for every log that's been read. They cover who was on, whom a
free throw counts for, that the stints add up to the final margin or else the report says so, which
totals are marked, and a season's sums. Reading the file, matching names and printing the report are
only tested. [The full list](#whats-proved-and-whats-only-tested) is below.

A mistake that leaves a consistent log can't be noticed, so **nothing is marked in these cases:**

- An unfamiliar name fills a gap. A log has no roster, so a misspelling, an opponent under the wrong
  team or a phrase like `Team Rebound` is one more player.
- Someone who only shoots a free throw before the period's clock has run is taken for one of its
  openers.
- A `sub` is missing, and the rest of the period fits without it, as when its incoming player does
  nothing.
- A team has two spellings in a season, such as `Owls` and `Owls BC`. It gets two sets of tables, and
  `--rename` can't join them.

The rest of this page is the fine print, and [NOTES.md](NOTES.md) has the smaller rules.

## Names

Two teammates need different names, but opponents don't. A **stand-in** for a player's name is
refused, whatever its width or invisible characters. That's `team`, `unknown`, `none`, `null`, `n/a`,
`NA`, or anything with no letter or digit. A name that matches its own team's is refused too, so **a
player who has their team's name needs an initial.** The opposing team's name is allowed.

Wherever names are matched, these marks all match `'`: `‘` (U+2018), `’` (U+2019), `ʼ` (U+02BC),
`ʻ` (U+02BB), `´` (U+00B4), `` ` `` (U+0060) and `′` (U+2032). Accents on letters still count.

## When the log falls short

A total that's marked with `?` counts only the stints that the player or lineup is known to be in.

| The log | What the report does |
|-|-|
| shows fewer than five openers | Names those it shows, with `?` for the rest. Marks the players and lineups that could fill the gap. An `on` row settles it. |
| shows more than five openers, a play from the bench, someone coming in who's already on, or an ejected player on once the clock has run | Shows that team as `? (disputed)` for the whole period, and marks all its totals. |
| disputes a team's period, in which that team also has a late play or a `sub` that may be the other's (see below) | Spreads the dispute to the other team for that period. Unless it's disputed already, lists a problem for it at the first such row. |
| has free throws that don't match their fouls | Puts each made one in a stint with no time and no players. If there's any such point, it marks every plus-minus. |
| has plays that don't add up to the final score | Gives both numbers, and marks every plus-minus. |

A late play is a `made`, or a `foul` that awards free throws, by a player who was subbed out in that
period and isn't back, after a `sub` by the other team at the same clock time. A `sub` may be the
other team's if it takes off a name that the log, anywhere, also gives to a player of that team.
**Any other dispute marks only one team,** even if the row at fault changed the other's figures.

## Seasons in detail

- **Games** counts those whose own report has the row. Time, For and Against are their sums.
- **Doubt** counts the team's games that would mark the row, whether or not they list it. So a player
  whom a game never names is in doubt if they could fill its gap. A game's points are in doubt if its
  plays miss the final score or a made free throw has no foul. That counts against every row of both
  teams, and is all that counts against the last two. A row has `?` unless its Doubt is 0.
- **Names** match across logs as they do within one, and are spelled as in the first counted game
  that lists them. **Two teammates, or two teams, need different names all season,** or they're added
  up as one. One name in two teams is two players.
- **`--clean`** leaves a game out of a team's tables if its points are in doubt, any of that team's
  fives isn't established, or its `--rename` clashes with the log. The list of games says so, and it
  can still count for the opponent.

A season exits with 1 if any log has problems, even one that's left out. If any can't be read, or two
are copies, it names each of them, prints no report and exits with 2. Two logs are copies if their
six columns have the same text, row for row. Line endings, a byte order mark, quoting, blank rows,
spaces around cells, other columns, and the header's order and case don't matter. **Any other edit
isn't noticed,** even `09:00` for `9:00`, so that game counts twice.

### A CSV for a spreadsheet

    tmp/main --season --csv examples/season/a.csv examples/season/lone.csv

That prints [examples/season/spreadsheet.txt](examples/season/spreadsheet.txt), which has the tables'
rows as one CSV. A row's kind is `player`, `lineup`, `unestablished` or `total`, and `doubt` takes the
place of `?`. If there are problems, as there are here, the games and the problems go to standard
error. A spreadsheet may take a name that starts with `=` for a formula. Names aren't escaped, since
that would change them for every other reader.

### One player under two spellings

The option is `--rename TEAM:OLD=NEW`. Here one log has the Owls' Adams, and the other has J. Adams:

    tmp/main --season --rename "Owls:J. Adams=Adams" examples/season/a.csv examples/season/initial.csv

That prints [examples/season/renamed.txt](examples/season/renamed.txt). In that team's tables, OLD's
figures are added to NEW's. They share one player row, and lineups that then have the same names share
one too. For Games and Doubt, a game that names OLD counts as naming NEW, and one that names both
counts once. The tables spell and order NEW as that team's first `--rename` to it does, even if no log
has OLD, but problems still spell players as their own log does.

The text is split at the first `:` and the first `=` after that. Spaces around each part are dropped,
and the parts match as names in logs do. Repeat the option for more names. Several OLDs may have one
NEW, and it's no error if no log has TEAM, OLD or NEW.

It prints no report and exits with 2 if `--season` is missing, or if a `--rename` is faulty, which it
quotes. That's one that lacks its `:` or `=`, has a blank part, or has a stand-in for OLD or NEW. Nor
may a name be OLD twice for one team, or both an OLD and a NEW.

**A renaming can clash with a log,** if that has two of the player's names on the court together, or
one of them on after another's ejection. It also clashes with a `sub` that brings in a player who's
on under another name, however briefly they overlap, and even if that name is the one leaving. Each
period's first is listed as a problem, and it exits with 1. The game counts in the Doubt of all that
team's players and lineups, and `--clean` leaves it out. In a stint with two of the names the player
counts once. An ejection under their other name drops them from that whole stint, even its part
before the ejection. Either stint goes under "(five not established)". A renaming applies once a log
has been worked out, so it mends none of the log's own problems, even a dispute that comes from two
spellings.

## What's proved, and what's only tested

### Proved of a game

The proofs begin with the plays that have been read, and end with the stints, totals and problems
that the report is laid out from. They cover any run that finishes. They take each name in a log to
be a different player, so they don't notice one player under two names.

- **Time.** A log is only read if its clock runs down, period after period. Every tenth of a second
  of the game is then in exactly one stint.
- **Who was on.** A team's period is disputed exactly when it has more than five openers, a play from
  the bench, someone coming in who's already on, or an ejected player on once the clock has run, or
  when the other team has one of those and also a late play or a `sub` that may be this team's.
  Otherwise, whenever the clock runs, its stint names exactly the period's openers as changed by the
  substitutions. A stint with no time names those who were on at a play at that time, or else nobody
  while the points are in doubt.
- **Ejections.** Once the clock has run on from a player's ejection, they're never shown on again.
- **No guesses.** If a period's rows are right and no substitution is missing, everyone who's shown
  on the court really was on. Anyone who makes a play or comes in during that period really was off
  the rest of the time, unless the period is disputed.
- **Free throws.** Each counts at an earlier foul of the same kind, by the other team, at the same
  game time. They go to those fouls in order, and each foul gets as many as it awarded. They count
  for nobody exactly when they don't match the fouls.
- **The margin.** A team's stints add up to the points in its plays. That's its final score, and so
  gives the final margin, or else a problem is listed and every total is marked. Its lineups, with
  the stints whose five isn't established, add up to the same margin.
- **Totals.** Everyone whom the log shows on the court or coming in is listed once, and so is each
  lineup that has a stint, by plus-minus and then by time. Each has just the time and the points that
  the log has them on for outside disputed periods, with free throws counted at their fouls.
- **Marks.** A player's or lineup's total is marked exactly when the plays miss the final score, a
  made free throw has no foul, or they could fill the gap in some stint. Anyone could fill a disputed
  five. Any other gap could hold a player who makes no play and doesn't come in during its period,
  or a lineup made of all the gap's known players and such others.
- **Problems.** A line is named for each period in which a team lacks five known players, for the
  first play in it that's from the bench or brings in someone who's on, for the first row by which
  the other team's dispute spreads to it, wherever free throws don't match their fouls, and for each
  final score that the plays miss. They're in order of line, and a log with none of those faults has
  no problems.
- **Exit codes.** A log that's refused exits with 2, and no report is written. One that's read is
  analyzed, and the report is laid out from that analysis. The exit code is then 3 if the report can't
  be written, and otherwise 1 or 0 by whether there are problems.

### Proved of a season

A season's proofs begin once names have been matched across logs. For a team that has a `--rename`,
"a game's figures" below means those after the renaming.

- **Games.** A team with no `--rename` gets just the rows of each game's own analysis, with the same
  figures.
- **Sums.** Each team has one row for each row that any of its counted games has. Its Games, Time, For
  and Against are the sums of those games' figures. None of those, nor its Doubt, depends on the
  order of the games.
- **Doubt.** A row's Doubt is how many of the team's counted games would mark it, whether or not
  they list it. A game in which that team's renaming adds a problem marks all its players and lineups.
- **The Total.** The plus-minus of a team's lineups, with "(five not established)", adds up to its
  Total's. If that has no Doubt, it's the sum of the counted games' final margins.
- **Counted games.** Every game counts for both teams, except that `--clean` leaves it out for a team
  exactly when its points are in doubt, one of that team's fives isn't established, or its renaming
  adds a problem.
- **Copies.** No two logs with the same rows are both added up. Reading a log's rows apart from how its
  file was saved is only tested.
- **Renaming.** None of a team's OLDs has a row or is in one of its lineups. A renaming changes no
  other team's figures or Doubt. Nor does it change a game's score, or the time and points in that
  game of a player who's neither an OLD nor a NEW.
- **A renaming's clashes.** It takes no problem away. It adds one exactly when it leaves some stint
  with fewer players, or when a player is on under one name and is on or comes in under another, for
  however short a time. The second leaves out periods that the team's own rows dispute.
- **Exit codes.** Nothing is added up unless there are as many games as logs, and the report is laid
  out from that sum. It exits with 2 exactly when it doesn't try to print a report, and with 0 exactly
  when it prints one and there are no problems.

### Only tested

- **Reading a log** into plays is only tested. That includes which events show a player on the court,
  what counts as a name, which names match, the line numbers, that no row is lost, and that a good log
  is accepted. The proofs also take a play's points, and which of two values is a team's, as the code
  has them.
- **Stints** are only tested to be in order, not to be split without a change, and to have each point
  in the right one of several stints with the same ten.
- **The rule for marks** is only tested to leave no total unmarked that could be different, and to
  mark no other, apart from an ejected player's.
- **Problems** are only tested for their words, for which of the lines involved they name, and for the
  plays after a period's first that don't fit.
- **The printed report** is only tested. That includes how names are spelled, the order of totals that
  tie on both plus-minus and time, and the marks on stints and on "(five not established)".
- **In a season,** only tests show that names match across logs, that each log's game goes under its
  own two teams, and that the lineups' Time, For and Against add up to the Total's. The same goes for
  spellings, the order of teams and rows, which logs are refused, exit codes 1 and 3, and the printed
  report and CSV, including the `?`.
- **For `--rename`,** only tests cover reading its text, which ones are refused, how the tables spell
  NEW, and a clash's line and words. They also show that NEW gets just its own and its OLDs' figures,
  and none after an ejection, and that a renamed game gives that team the right lineups, Games and
  Doubt.
- **Crashes** are only tested for. Indexes and sums that aren't proved safe are checked as it runs.

The tests compare whole reports with simulated games whose true lineups are known, and compare the
players named and the marks with a search through every possible opening five. Random seasons, with
and without renames, are compared with a plain sum of their games' own totals.

## For a programmer

Run `stet prove --thorough` and then `stet test --thorough --scripts` to check a change.

A game goes through src/ in this order. log.stet reads its plays, and analysis.stet works them out,
using court.stet for who was on, free_throws.stet and stints.stet. Then totals.stet adds the stints up,
and report.stet lays them out. A player goes by the key of their name throughout, and team_names.stet
has the spellings.

A season keeps each team's part of that same analysis, in sides.stet, and season.stet adds those up.
For `--rename`, merging.stet makes one player of several names, and clashes.stet says where that
clashes with the log.
