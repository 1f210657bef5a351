Games
a.csv: Owls 5, Elks 2
gap.csv: Owls 2, Elks 3 (left out for Owls)

Problems in the logs
gap.csv: line 2: Owls: the log shows only 4 of the five who opened period 1: Adams (line 3), Chen (line 4), Diaz (line 5), Evans (line 6)

Elks players
Games  Doubt   Time  For  Against  +/-   Player
    2      0  20:00    5        7   -2   Moore
    2      0  20:00    5        7   -2   Novak
    2      0  20:00    5        7   -2   Okafor
    2      0  20:00    5        7   -2   Park
    2      0  20:00    5        7   -2   Reyes

Elks lineups
Games  Doubt   Time  For  Against  +/-   Lineup
    2      0  20:00    5        7   -2   Moore / Novak / Okafor / Park / Reyes
    2      0  20:00    5        7   -2   Total

Owls players
Games  Doubt   Time  For  Against  +/-   Player
    1      0   4:00    5        0   +5   Baker
    1      0  10:00    5        2   +3   Adams
    1      0  10:00    5        2   +3   Chen
    1      0  10:00    5        2   +3   Diaz
    1      0  10:00    5        2   +3   Evans
    1      0   6:00    0        2   -2   Flynn

Owls lineups
Games  Doubt   Time  For  Against  +/-   Lineup
    1      0   4:00    5        0   +5   Adams / Baker / Chen / Diaz / Evans
    1      0   6:00    0        2   -2   Adams / Chen / Diaz / Evans / Flynn
    1      0  10:00    5        2   +3   Total
