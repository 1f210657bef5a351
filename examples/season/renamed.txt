Games
examples/season/a.csv: Owls 5, Elks 2
examples/season/initial.csv: Bees 5, OWLS 2

Owls players
Games  Doubt     Time  For  Against  +/-   Player
    2      0  19:29.5    7        5   +2   Evans
    2      0    14:00    7        5   +2   Baker
    2      0    20:00    7        7    0   Adams
    2      0    20:00    7        7    0   Chen
    2      0    20:00    7        7    0   Diaz
    1      0     6:00    0        2   -2   Flynn
    1      0   0:30.5    0        2   -2   Gray

Owls lineups
Games  Doubt     Time  For  Against  +/-   Lineup
    2      0  13:29.5    7        3   +4   Adams / Baker / Chen / Diaz / Evans
    1      0     6:00    0        2   -2   Adams / Chen / Diaz / Evans / Flynn
    1      0   0:30.5    0        2   -2   Adams / Baker / Chen / Diaz / Gray
    2      0    20:00    7        7    0   Total

Bees players
Games  Doubt   Time  For  Against  +/-   Player
    1      0  10:00    5        2   +3   J. Adams
    1      0  10:00    5        2   +3   Quinn
    1      0  10:00    5        2   +3   Ross
    1      0  10:00    5        2   +3   Shaw
    1      0  10:00    5        2   +3   Tate

Bees lineups
Games  Doubt   Time  For  Against  +/-   Lineup
    1      0  10:00    5        2   +3   J. Adams / Quinn / Ross / Shaw / Tate
    1      0  10:00    5        2   +3   Total

Elks players
Games  Doubt   Time  For  Against  +/-   Player
    1      0  10:00    2        5   -3   Moore
    1      0  10:00    2        5   -3   Novak
    1      0  10:00    2        5   -3   Okafor
    1      0  10:00    2        5   -3   Park
    1      0  10:00    2        5   -3   Reyes

Elks lineups
Games  Doubt   Time  For  Against  +/-   Lineup
    1      0  10:00    2        5   -3   Moore / Novak / Okafor / Park / Reyes
    1      0  10:00    2        5   -3   Total
