Final: Owls 5, Elks 2

Problems in the log
line 17: Owls: Baker is on the court after being ejected at line 14, so none of its players in period 2 is established
Below, ? stands for an unknown player, or marks a figure that these problems may have changed.

Stints
Period   From    To  Team   Time  For  Against  +/-   On court
1       10:00  6:00  Owls   4:00    3        0   +3   Adams / Baker / Chen / Diaz / Evans
                     Elks   4:00    0        3   -3   Moore / Novak / Okafor / Park / Reyes
1        6:00  0:00  Owls   6:00    0        2   -2   Adams / Chen / Diaz / Evans / Flynn
                     Elks   6:00    2        0   +2   Moore / Novak / Okafor / Park / Reyes
2       10:00  0:00  Owls  10:00    2        0   +2   ? (disputed)
                     Elks  10:00    0        2   -2   Moore / Novak / Okafor / Park / Reyes
Total                Owls  20:00    5        2   +3
                     Elks  20:00    2        5   -3

Owls players
 Time  For  Against  +/-   Player
 4:00    3        0   +3?  Baker
10:00    3        2   +1?  Adams
10:00    3        2   +1?  Chen
10:00    3        2   +1?  Diaz
10:00    3        2   +1?  Evans
 6:00    0        2   -2?  Flynn

Owls lineups
 Time  For  Against  +/-   Lineup
 4:00    3        0   +3?  Adams / Baker / Chen / Diaz / Evans
 6:00    0        2   -2?  Adams / Chen / Diaz / Evans / Flynn
10:00    2        0   +2   (five not established)

Elks players
 Time  For  Against  +/-   Player
20:00    2        5   -3   Moore
20:00    2        5   -3   Novak
20:00    2        5   -3   Okafor
20:00    2        5   -3   Park
20:00    2        5   -3   Reyes

Elks lineups
 Time  For  Against  +/-   Lineup
20:00    2        5   -3   Moore / Novak / Okafor / Park / Reyes
