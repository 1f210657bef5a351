Games
short.csv: Elks 0, Owls 4
a.csv: Owls 5, Elks 2
disputed.csv: Owls 3, Elks 2
stray.csv: Owls 0, Elks 1

Problems in the logs
short.csv: line 15: Owls: the final score is 4, but the plays add up to 2
disputed.csv: line 14: Elks: Moore acts or leaves while on the bench, so none of its players in period 1 is established
stray.csv: line 13: Elks: no earlier personal foul at this clock time awards this free throw, so its free throws for personal fouls at that time count for no player
Below, Doubt counts the games whose problems may have changed a row, and ? marks that row.

Elks players
Games  Doubt   Time  For  Against  +/-   Player
    1      3   0:00    0        0    0?  Silva
    4      3  30:00    2        7   -5?  Moore
    4      3  30:00    2        7   -5?  Novak
    4      3  30:00    2        7   -5?  Okafor
    4      3  30:00    2        7   -5?  Park
    4      3  30:00    2        7   -5?  Reyes

Elks lineups
Games  Doubt   Time  For  Against  +/-   Lineup
    3      3  30:00    2        7   -5?  Moore / Novak / Okafor / Park / Reyes
    2      2  10:00    3        3    0?  (five not established)
    4      2  40:00    5       10   -5?  Total

Owls players
Games  Doubt   Time  For  Against  +/-   Player
    4      2  34:00   10        2   +8?  Baker
    4      2  40:00   10        4   +6?  Adams
    4      2  40:00   10        4   +6?  Chen
    4      2  40:00   10        4   +6?  Diaz
    4      2  40:00   10        4   +6?  Evans
    1      2   6:00    0        2   -2?  Flynn

Owls lineups
Games  Doubt   Time  For  Against  +/-   Lineup
    4      2  34:00   10        2   +8?  Adams / Baker / Chen / Diaz / Evans
    1      2   6:00    0        2   -2?  Adams / Chen / Diaz / Evans / Flynn
    1      2   0:00    0        1   -1?  (five not established)
    4      2  40:00   10        5   +5?  Total
