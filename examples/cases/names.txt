Games
names.csv: Owls 7, Elks 2

Problems in the logs
names.csv: line 14: Owls: Adams and J. Adams are on the court together, but --rename makes them one player, so their five isn't established
names.csv: line 18: Owls: Adams and J. Adams are on the court together or change places, but --rename makes them one player, so its players and lineups are in doubt
names.csv: line 44: Owls: J. Adams is on the court, but --rename makes them the player who was ejected at line 42, so their five isn't established
Below, Doubt counts the games whose problems may have changed a row, and ? marks that row.

Elks players
Games  Doubt   Time  For  Against  +/-   Player
    1      0  30:00    2        7   -5   Moore
    1      0  30:00    2        7   -5   Novak
    1      0  30:00    2        7   -5   Okafor
    1      0  30:00    2        7   -5   Park
    1      0  30:00    2        7   -5   Reyes

Elks lineups
Games  Doubt   Time  For  Against  +/-   Lineup
    1      0  30:00    2        7   -5   Moore / Novak / Okafor / Park / Reyes
    1      0  30:00    2        7   -5   Total

Owls players
Games  Doubt   Time  For  Against  +/-   Player
    1      1  28:00    7        0   +7?  Baker
    1      1  30:00    7        2   +5?  Chen
    1      1  30:00    7        2   +5?  Diaz
    1      1  30:00    7        2   +5?  Evans
    1      1  22:00    5        2   +3?  Adams
    1      1   5:00    0        0    0?  Flynn

Owls lineups
Games  Doubt   Time  For  Against  +/-   Lineup
    1      1  20:00    5        0   +5?  Adams / Baker / Chen / Diaz / Evans
    1      1   5:00    0        0    0?  Baker / Chen / Diaz / Evans / Flynn
    1      0   5:00    2        2    0   (five not established)
    1      0  30:00    7        2   +5   Total
