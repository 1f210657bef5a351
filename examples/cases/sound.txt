Final: Owls 6, Elks 7

Stints
Period    From      To  Team    Time  For  Against  +/-   On court
1        10:00    6:00  Owls    4:00    4        3   +1   Adams / Baker / Chen / Diaz / Evans
                        Elks    4:00    3        4   -1   Moore / Novak / Okafor / Park / Reyes
1         6:00    0:00  Owls    6:00    0        1   -1   Adams / Chen / Diaz / Evans / Flynn
                        Elks    6:00    1        0   +1   Moore / Okafor / Park / Reyes / Silva
2         5:00  0:45.5  Owls  4:14.5    2        0   +2   Adams / Baker / Chen / Evans / Gray
                        Elks  4:14.5    0        2   -2   Moore / Novak / Okafor / Park / Silva
2       0:45.5    0:00  Owls  0:45.5    0        3   -3   Adams / Baker / Chen / Diaz / Gray
                        Elks  0:45.5    3        0   +3   Moore / Novak / Okafor / Park / Silva
Total                   Owls   15:00    6        7   -1
                        Elks   15:00    7        6   +1

Owls players
   Time  For  Against  +/-   Player
14:14.5    6        4   +2   Evans
   9:00    6        6    0   Baker
  15:00    6        7   -1   Adams
  15:00    6        7   -1   Chen
   6:00    0        1   -1   Flynn
   5:00    2        3   -1   Gray
10:45.5    4        7   -3   Diaz

Owls lineups
  Time  For  Against  +/-   Lineup
4:14.5    2        0   +2   Adams / Baker / Chen / Evans / Gray
  4:00    4        3   +1   Adams / Baker / Chen / Diaz / Evans
  6:00    0        1   -1   Adams / Chen / Diaz / Evans / Flynn
0:45.5    0        3   -3   Adams / Baker / Chen / Diaz / Gray

Elks players
 Time  For  Against  +/-   Player
11:00    4        2   +2   Silva
15:00    7        6   +1   Moore
15:00    7        6   +1   Okafor
15:00    7        6   +1   Park
10:00    4        4    0   Reyes
 9:00    6        6    0   Novak

Elks lineups
Time  For  Against  +/-   Lineup
6:00    1        0   +1   Moore / Okafor / Park / Reyes / Silva
5:00    3        2   +1   Moore / Novak / Okafor / Park / Silva
4:00    3        4   -1   Moore / Novak / Okafor / Park / Reyes
