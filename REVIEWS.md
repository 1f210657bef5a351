# Reviews

## 2027-01-06, at 4fea5dc

### Bugs

Both need `--rename`, and one log that has both spellings.

**1. A renaming passes off a guess as fact, if the two names overlap while the clock is stopped.**
Run `--season --clean --rename "Owls:J. Adams=Adams"` on this log:

    period,clock,team,event,player,detail
    1,10:00,,start,,
    1,10:00,Owls,on,Baker,
    1,10:00,Owls,on,Chen,
    1,10:00,Owls,on,Diaz,
    1,10:00,Owls,on,Evans,
    1,10:00,Elks,on,Moore,
    1,10:00,Elks,on,Novak,
    1,10:00,Elks,on,Okafor,
    1,10:00,Elks,on,Park,
    1,10:00,Elks,on,Reyes,
    1,9:00,Owls,made,Chen,3
    1,4:00,Elks,technical,Novak,1
    1,4:00,Owls,sub,Baker,J. Adams
    1,4:00,Owls,technical_free_throw,Adams,made
    1,4:00,Owls,sub,Adams,Baker
    1,0:00,Owls,final,,4
    1,0:00,Elks,final,,0

- *Right:* a problem with its line, exit 1, and the game left out for the Owls. Adams comes off the
  bench for one free throw, and the fifth opener is never named. Read as two names, both are on the
  court at line 15, which README.md says is "listed as a problem". SPEC.md never lets a guess pass as
  fact. With one spelling throughout, the program reports the gap and gives Adams 0:00 and 0.
- *Seen:* exit 0 and no problem. The game counts as clean, and both Adams and the lineup
  Adams / Baker / Chen / Diaz / Evans get 10:00 and +4, with a Doubt of 0.
- It's rare, since it also needs a period with an unnamed opener. 2 of 10,000 random seasons with
  mixed spellings had a wrong, unmarked row this way. In both, a player was subbed out under their
  other name before the period's clock had run.

**2. An ejection under the other name also takes away time and points from before it.** In
examples/season/a.csv, add `1,1:00,Owls,ejection,J. Adams,` before the final scores, and run
`--season --rename "Owls:J. Adams=Adams"` on it.

- *Right:* Adams has 9:00, 5 for and 2 against, marked. README.md and NOTES.md only stop counting the
  player "after the ejection".
- *Seen:* 4:00, 5 for and 0 against, so the five minutes and the basket before the ejection are lost.
  Add an opponent's `1,1:00,Elks,sub,Moore,Silva` after the ejection, and Adams gets the right figures.
- It's the lesser bug: the row is marked, a problem is listed, and it exits with 1.

### For the owner to decide

README.md or NOTES.md names each of these gaps. Each was tried, and exits with 0 and marks nothing,
even though the figures are wrong.

- **A copy of a log counts twice** if it has other line endings, or just one more blank line at its
  end. Saving a log again from a spreadsheet could do that.
- **Any unfamiliar name fills a gap** in a period that shows four openers, and `--clean` counts the
  game. `Bakre`, the opponent `Moore`, the team's own name, `Team Rebound` and `nan` each got 10:00.
- **Someone who only shoots a free throw before a period's clock has run is an opener,** even for the
  last period's foul. With four other openers, they got the whole period.
- **A missing `sub`** goes unnoticed if the incoming player does nothing. So does an ejection under a
  misspelled name with no `sub`, and the player stays on.
- **A team under two spellings,** such as `Owls` and `Owls BC`, gets two sets of tables, and
  `--rename` can't join them.

### Tried, with no other bug

- 30,000 random seasons from a separate simulator, comparing each unmarked player, lineup and Total
  with the truth. They had overlapping fouls, substitutions between free throws, ejections, plays at
  0:00, unnamed openers and renames.
- Logs with a BOM, CRLF, bare CR, UTF-16, quotes, blank lines, extra or repeated columns and ragged
  rows. A log cut at every byte, two logs in one file, one log given twice or through a link, `-`
  twice, the program's CSV as its input, and a full disk.
- Names that differ in case, width, accents, apostrophes or script, and 21 faulty or odd renames.
- Size: 1,230 games took 3 to 5 s, and 12,300 took 63 s.

## 2027-01-06, at 2dde296

A second review of the same code, so the bugs above still stand. Each input below is an edit of
examples/season/a.csv.

### Bugs

**3. Some ways of typing an apostrophe make two players of one.** Make one copy with `O'Neal` for
`Adams`, and another with `O´Neal` (U+00B4, which many European keyboards give). Run `--season` on both.

- *Right:* one row, with 2 games and 20:00. NOTES.md says that names match whatever their "kind of
  space, apostrophe or dash".
- *Seen:* two rows of 1 game and 10:00, and each lineup twice, with a Doubt of 0 and exit 0. The same
  goes for `` ` `` (U+0060), `′` (U+2032) and `ʻ` (U+02BB). Unicode doesn't call these apostrophes,
  but scorers type them as such.
- In one log it can also hide a gap. Spell Adams one way on line 3 and the other way on line 13,
  and delete line 7. The report has `Baker / Chen / Diaz / O'Neal / O´Neal`, no problem, and exit 0.

**4. A stand-in isn't refused if it's full-width or has an invisible character inside.** Delete line 7,
and add `1,1:00,Owls,rebound,ＴＥＡＭ,` before the final scores.

- *Right:* exit 2, as for `TEAM`. README.md refuses that stand-in, and NOTES.md says that names match
  whatever their width or invisible characters.
- *Seen:* exit 0. `ＴＥＡＭ` is the fifth opener, with 10:00 and +3, and `--clean` counts the game. So
  is `Team` with U+200B inside it. `--rename "Owls:Adams=ＴＥＡＭ"` is accepted too. It's rare input.

**5. A problem can name an empty row.** Add `1,1:00,Owls,ejection,Adams,` before the final scores, and
three rows of `,,,,,` after them, as a spreadsheet may.

- *Right:* line 20, the first final score. NOTES.md reports an ejected player "at the first row that
  has them on once the clock has run".
- *Seen:* line 24, the last empty row, or line 21 without the empty rows. It's slight: the figures are
  right, and the problem also gives the ejection's line.

### For the owner to decide

**A dispute marks only one team, even where the row at fault changes the other's figures.** README.md
says that it marks "that team". In both cases here the Elks are disputed and it exits with 1. But the
Owls' figures are wrong with a Doubt of 0, and `--clean` counts the game for them.

- **A foul logged after its stoppage's substitutions.** Move line 14 below the Owls' `sub`, and put
  `1,6:00,Elks,sub,Novak,Silva` just before it. The report says that Novak fouls from the bench, yet
  trusts that row's place for the free throws. Baker gets +3 and Flynn 0, for +5 and -2.
- **A `sub` under the wrong team.** Change `Owls` to `Elks` on line 15. Baker gets 10:00 for 4:00,
  and Flynn has no row.

### Tried, with no other bug

- 15,000 random seasons of three games, most with rows dropped, doubled, swapped, or given the wrong
  team or player, against a separate model of README.md's rules. It compared each season's player and
  lineup rows, with and without `--clean`, and one game's totals, marks and exit code. It compared
  that game's stints too, unless some were disputed or had a point with no foul.
- The same seasons with each log spelling its players its own way, renamed and reordered, which gave
  the same rows. Renames that join real teammates never crashed it or changed the other team.
- Odd arguments: a folder, pipes, closed input and output, file names with a dash, a line break or
  invalid UTF-8, misplaced options, and thousands of logs with a limit of 64 open files.
- Terminal codes in names, ditto marks, empty columns, and huge or oddly written final scores.
- Size: 1,230 games full of gaps took 2 s, one club's 2,460 games 6 s, and 360 teams' 6,000 games
  16 s and 630 MB.
