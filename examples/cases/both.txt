Final: Owls 0, Elks 2

Problems in the log
line 2: Owls: the log shows only 4 of the five who opened period 1: Adams (line 3), Baker (line 4), Chen (line 5), Diaz (line 6)
line 14: Owls: its substitution at this time may belong after this play by its opponent Novak, who's on the bench, so none of its players in period 1 is established
line 14: Elks: Novak acts or leaves while on the bench, so none of its players in period 1 is established
line 27: Owls: this substitution for Hill may be its own, and not its disputed opponent's, so none of its players in period 2 is established
line 27: Elks: 6 players act or leave without being subbed in, so none of its players in period 2 is established: Moore (line 21), Novak (line 22), Okafor (line 23), Park (line 24), Reyes (line 25), Hill (line 27)
Below, ? stands for an unknown player, or marks a figure that these problems may have changed.

Stints
Period   From    To  Team   Time  For  Against  +/-   On court
1       10:00  6:00  Owls   4:00    0        0    0   ? (disputed)
                     Elks   4:00    0        0    0   ? (disputed)
1        6:00  0:00  Owls   6:00    0        2   -2   ? (disputed)
                     Elks   6:00    2        0   +2   ? (disputed)
2       10:00  5:00  Owls   5:00    0        0    0   ? (disputed)
                     Elks   5:00    0        0    0   ? (disputed)
2        5:00  0:00  Owls   5:00    0        0    0   ? (disputed)
                     Elks   5:00    0        0    0   ? (disputed)
Total                Owls  20:00    0        2   -2
                     Elks  20:00    2        0   +2

Owls players
Time  For  Against  +/-   Player
0:00    0        0    0?  Adams
0:00    0        0    0?  Baker
0:00    0        0    0?  Chen
0:00    0        0    0?  Diaz
0:00    0        0    0?  Evans
0:00    0        0    0?  Flynn

Owls lineups
 Time  For  Against  +/-   Lineup
20:00    0        2   -2   (five not established)

Elks players
Time  For  Against  +/-   Player
0:00    0        0    0?  Hill
0:00    0        0    0?  Moore
0:00    0        0    0?  Novak
0:00    0        0    0?  Okafor
0:00    0        0    0?  Park
0:00    0        0    0?  Reyes
0:00    0        0    0?  Silva

Elks lineups
 Time  For  Against  +/-   Lineup
20:00    2        0   +2   (five not established)
