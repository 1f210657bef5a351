Final: Owls 13, Elks 11

Stints
Period   From    To  Team   Time  For  Against  +/-   On court
1       10:00  6:05  Owls   3:55    5        2   +3   Adams / Baker / Chen / Diaz / Evans
                     Elks   3:55    2        5   -3   Moore / Novak / Okafor / Park / Reyes
1        6:05  0:00  Owls   6:05    0        5   -5   Adams / Chen / Diaz / Evans / Flynn
                     Elks   6:05    5        0   +5   Moore / Okafor / Park / Reyes / Silva
2       10:00  5:00  Owls   5:00    5        1   +4   Adams / Baker / Chen / Evans / Gray
                     Elks   5:00    1        5   -4   Moore / Novak / Okafor / Park / Reyes
2        5:00  0:00  Owls   5:00    3        3    0   Adams / Baker / Chen / Diaz / Evans
                     Elks   5:00    3        3    0   Moore / Novak / Okafor / Park / Reyes
Total                Owls  20:00   13       11   +2
                     Elks  20:00   11       13   -2

Owls players
 Time  For  Against  +/-   Player
13:55   13        6   +7   Baker
 5:00    5        1   +4   Gray
20:00   13       11   +2   Adams
20:00   13       11   +2   Chen
20:00   13       11   +2   Evans
15:00    8       10   -2   Diaz
 6:05    0        5   -5   Flynn

Owls lineups
Time  For  Against  +/-   Lineup
5:00    5        1   +4   Adams / Baker / Chen / Evans / Gray
8:55    8        5   +3   Adams / Baker / Chen / Diaz / Evans
6:05    0        5   -5   Adams / Chen / Diaz / Evans / Flynn

Elks players
 Time  For  Against  +/-   Player
 6:05    5        0   +5   Silva
20:00   11       13   -2   Moore
20:00   11       13   -2   Okafor
20:00   11       13   -2   Park
20:00   11       13   -2   Reyes
13:55    6       13   -7   Novak

Elks lineups
 Time  For  Against  +/-   Lineup
 6:05    5        0   +5   Moore / Okafor / Park / Reyes / Silva
13:55    6       13   -7   Moore / Novak / Okafor / Park / Reyes
