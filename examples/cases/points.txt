Final: Owls 1, Elks 2

Problems in the log
line 13: Owls: not all the free throws for this foul are taken at its clock time, so its free throws for personal fouls at that time count for no player
line 15: Elks: no earlier technical foul at this clock time awards this free throw, so its free throws for technical fouls at that time count for no player
line 17: Elks: the final score is 2, but the plays add up to 0
Below, ? stands for an unknown player, or marks a figure that these problems may have changed.

Stints
Period   From    To  Team   Time  For  Against  +/-   On court
1       10:00  0:00  Owls  10:00    0        0    0?  Adams / Baker / Chen / Diaz / Evans
                     Elks  10:00    0        0    0?  Moore / Novak / Okafor / Park / Reyes
1        6:00  6:00  Owls   0:00    1        0   +1?  ? (disputed)
                     Elks   0:00    0        1   -1?  ? (disputed)
Total                Owls  10:00    1        0   +1?
                     Elks  10:00    0        1   -1?

Owls players
 Time  For  Against  +/-   Player
10:00    0        0    0?  Adams
10:00    0        0    0?  Baker
10:00    0        0    0?  Chen
10:00    0        0    0?  Diaz
10:00    0        0    0?  Evans

Owls lineups
 Time  For  Against  +/-   Lineup
10:00    0        0    0?  Adams / Baker / Chen / Diaz / Evans
 0:00    1        0   +1?  (five not established)

Elks players
 Time  For  Against  +/-   Player
10:00    0        0    0?  Moore
10:00    0        0    0?  Novak
10:00    0        0    0?  Okafor
10:00    0        0    0?  Park
10:00    0        0    0?  Reyes

Elks lineups
 Time  For  Against  +/-   Lineup
10:00    0        0    0?  Moore / Novak / Okafor / Park / Reyes
 0:00    0        1   -1?  (five not established)
