Final: Owls 3, Elks 2

Problems in the log
line 15: Owls: the log shows only 4 of the five who opened period 2: Adams (line 16), Chen (line 17), Diaz (line 18), Evans (line 19)
Below, ? stands for an unknown player, or marks a figure that these problems may have changed.

Stints
Period   From    To  Team   Time  For  Against  +/-   On court
1       10:00  5:00  Owls   5:00    3        0   +3   Adams / Baker / Chen / Diaz / Evans
                     Elks   5:00    0        3   -3   Moore / Novak / Okafor / Park / Reyes
1        5:00  0:00  Owls   5:00    0        0    0   Adams / Chen / Diaz / Evans / Flynn
                     Elks   5:00    0        0    0   Moore / Novak / Okafor / Park / Reyes
2       10:00  4:00  Owls   6:00    0        2   -2   Adams / Chen / Diaz / Evans / ?
                     Elks   6:00    2        0   +2   Moore / Novak / Okafor / Park / Reyes
2        4:00  0:00  Owls   4:00    0        0    0   Adams / Baker / Chen / Diaz / ?
                     Elks   4:00    0        0    0   Moore / Novak / Okafor / Park / Reyes
Total                Owls  20:00    3        2   +1
                     Elks  20:00    2        3   -1

Owls players
 Time  For  Against  +/-   Player
 9:00    3        0   +3   Baker
20:00    3        2   +1   Adams
20:00    3        2   +1   Chen
20:00    3        2   +1   Diaz
16:00    3        2   +1   Evans
 5:00    0        0    0?  Flynn

Owls lineups
 Time  For  Against  +/-   Lineup
 5:00    3        0   +3   Adams / Baker / Chen / Diaz / Evans
 5:00    0        0    0?  Adams / Chen / Diaz / Evans / Flynn
10:00    0        2   -2   (five not established)

Elks players
 Time  For  Against  +/-   Player
20:00    2        3   -1   Moore
20:00    2        3   -1   Novak
20:00    2        3   -1   Okafor
20:00    2        3   -1   Park
20:00    2        3   -1   Reyes

Elks lineups
 Time  For  Against  +/-   Lineup
20:00    2        3   -1   Moore / Novak / Okafor / Park / Reyes
