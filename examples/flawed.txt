Final: Owls 9, Elks 5

Problems in the log
line 14: Owls: the log shows only 3 of the five who opened period 2: Adams (line 15), Baker (line 16), Chen (line 19)
line 18: Elks: Moore acts or leaves while on the bench, so none of its players in period 2 is established
line 20: Elks: Silva comes in while on the court, so none of its players in period 2 is established
line 21: Elks: the log shows none of the five who opened period 3
Below, ? stands for an unknown player, or marks a figure that these problems may have changed.

Stints
Period   From    To  Team   Time  For  Against  +/-   On court
1       10:00  6:00  Owls   4:00    3        2   +1   Adams / Baker / Chen / Diaz / Evans
                     Elks   4:00    2        3   -1   Moore / Novak / Okafor / Park / Reyes
1        6:00  0:00  Owls   6:00    2        0   +2   Adams / Chen / Diaz / Evans / Flynn
                     Elks   6:00    0        2   -2   Moore / Novak / Okafor / Park / Reyes
2       10:00  8:00  Owls   2:00    2        0   +2   Adams / Baker / Chen / ? / ?
                     Elks   2:00    0        2   -2   ? (disputed)
2        8:00  5:00  Owls   3:00    0        3   -3   Adams / Baker / Chen / ? / ?
                     Elks   3:00    3        0   +3   ? (disputed)
2        5:00  0:00  Owls   5:00    0        0    0   Adams / Baker / Chen / ? / ?
                     Elks   5:00    0        0    0   ? (disputed)
3        5:00  1:00  Owls   4:00    2        0   +2   Adams / Baker / Chen / Diaz / Evans
                     Elks   4:00    0        2   -2   ? / ? / ? / ? / ?
3        1:00  0:00  Owls   1:00    0        0    0   Adams / Baker / Diaz / Evans / Flynn
                     Elks   1:00    0        0    0   ? / ? / ? / ? / ?
Total                Owls  25:00    9        5   +4
                     Elks  25:00    5        9   -4

Owls players
 Time  For  Against  +/-   Player
15:00    7        2   +5?  Diaz
15:00    7        2   +5?  Evans
25:00    9        5   +4   Adams
24:00    9        5   +4   Chen
19:00    7        5   +2   Baker
 7:00    2        0   +2?  Flynn

Owls lineups
 Time  For  Against  +/-   Lineup
 8:00    5        2   +3?  Adams / Baker / Chen / Diaz / Evans
 6:00    2        0   +2   Adams / Chen / Diaz / Evans / Flynn
 1:00    0        0    0   Adams / Baker / Diaz / Evans / Flynn
10:00    2        3   -1   (five not established)

Elks players
 Time  For  Against  +/-   Player
 0:00    0        0    0?  Silva
10:00    2        5   -3?  Moore
10:00    2        5   -3?  Novak
10:00    2        5   -3?  Okafor
10:00    2        5   -3?  Park
10:00    2        5   -3?  Reyes

Elks lineups
 Time  For  Against  +/-   Lineup
10:00    2        5   -3?  Moore / Novak / Okafor / Park / Reyes
15:00    3        4   -1   (five not established)
