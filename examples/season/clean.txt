Games
short.csv: Elks 0, Owls 4 (left out for Elks and Owls)
gap.csv: Owls 2, Elks 3 (left out for Owls)
disputed.csv: Owls 3, Elks 2 (left out for Elks)
lone.csv: Owls 2, Hawks 3 (left out for Hawks)

Problems in the logs
short.csv: line 15: Owls: the final score is 4, but the plays add up to 2
gap.csv: line 2: Owls: the log shows only 4 of the five who opened period 1: Adams (line 3), Chen (line 4), Diaz (line 5), Evans (line 6)
disputed.csv: line 14: Elks: Moore acts or leaves while on the bench, so none of its players in period 1 is established
lone.csv: line 2: Hawks: the log shows none of the five who opened period 1

Owls players
Games  Doubt     Time  For  Against  +/-   Player
    2      0  10:03.4    5        2   +3   Evans
    2      0    20:00    5        5    0   Adams
    2      0    20:00    5        5    0   Baker
    2      0    20:00    5        5    0   Chen
    2      0    20:00    5        5    0   Diaz
    1      0   9:56.6    0        3   -3   Lee, J.

Owls lineups
Games  Doubt     Time  For  Against  +/-   Lineup
    2      0  10:03.4    5        2   +3   Adams / Baker / Chen / Diaz / Evans
    1      0   9:56.6    0        3   -3   Adams / Baker / Chen / Diaz / Lee, J.
    2      0    20:00    5        5    0   Total

Elks players
Games  Doubt   Time  For  Against  +/-   Player
    1      0  10:00    3        2   +1   Moore
    1      0  10:00    3        2   +1   Novak
    1      0  10:00    3        2   +1   Okafor
    1      0  10:00    3        2   +1   Park
    1      0  10:00    3        2   +1   Reyes

Elks lineups
Games  Doubt   Time  For  Against  +/-   Lineup
    1      0  10:00    3        2   +1   Moore / Novak / Okafor / Park / Reyes
    1      0  10:00    3        2   +1   Total
