Games
examples/season/a.csv: Owls 5, Elks 2
examples/season/gap.csv: Owls 2, Elks 3

Problems in the logs
examples/season/gap.csv: line 2: Owls: the log shows only 4 of the five who opened period 1: Adams (line 3), Chen (line 4), Diaz (line 5), Evans (line 6)
Below, Doubt counts the games whose problems may have changed a row, and ? marks that row.

Elks players
Games  Doubt   Time  For  Against  +/-   Player
    2      0  20:00    5        7   -2   Moore
    2      0  20:00    5        7   -2   Novak
    2      0  20:00    5        7   -2   Okafor
    2      0  20:00    5        7   -2   Park
    2      0  20:00    5        7   -2   Reyes

Elks lineups
Games  Doubt   Time  For  Against  +/-   Lineup
    2      0  20:00    5        7   -2   Moore / Novak / Okafor / Park / Reyes
    2      0  20:00    5        7   -2   Total

Owls players
Games  Doubt   Time  For  Against  +/-   Player
    2      0  17:00    7        2   +5   Evans
    1      1   4:00    5        0   +5?  Baker
    2      0  20:00    7        5   +2   Adams
    2      0  20:00    7        5   +2   Chen
    2      0  20:00    7        5   +2   Diaz
    1      1   6:00    0        2   -2?  Flynn
    1      0   3:00    0        3   -3   Gray

Owls lineups
Games  Doubt   Time  For  Against  +/-   Lineup
    1      1   4:00    5        0   +5?  Adams / Baker / Chen / Diaz / Evans
    1      1   6:00    0        2   -2?  Adams / Chen / Diaz / Evans / Flynn
    1      0  10:00    2        3   -1   (five not established)
    2      0  20:00    7        5   +2   Total
