#!/usr/bin/env python3
"""Runs a league's 1,230 full games through the built program, $PROGRAM."""
import collections
import csv
import os
import random
import subprocess
import time

rng = random.Random(1)
teams = [f"Team {n}" for n in range(30)]
margins = collections.Counter()


def write_game(path, has_gaps):
    """Writes about 500 rows. A gap is a fifth player who stays on all period and is never named."""
    pair = rng.sample(teams, 2)
    points = collections.Counter()
    rows = ["period,clock,team,event,player,detail"]
    for period in range(1, 5):
        rows.append(f"{period},12:00,,start,,")
        on_court = 4 if has_gaps and period > 2 else 5
        squads = {team: rng.sample([f"Jokić-Smith {n}" for n in range(15)], 14) for team in pair}
        for team in pair:
            rows += [f"{period},12:00,{team},on,{name}," for name in squads[team][:on_court]]
        for seconds in range(714, 0, -6):
            team = rng.choice(pair)
            squad, on, off = squads[team], rng.randrange(on_court), rng.randrange(5, 14)
            start = f"{period},{seconds // 60}:{seconds % 60:02},{team}"
            event = rng.choice(["sub", "made", "made", "missed", "missed", "rebound", "assist"])
            detail = {"sub": squad[off], "made": 2}.get(event, "")
            rows.append(f"{start},{event},{squad[on]},{detail}")
            if event == "sub":
                squad[on], squad[off] = squad[off], squad[on]
            elif event == "made":
                points[team] += 2
    for team, other in (pair, pair[::-1]):
        rows.append(f"4,0:00,{team},final,,{points[team]}")
        margins[team] += points[team] - points[other]
    with open(path, "w", encoding="utf-8") as file:
        file.write("\n".join(rows))


for has_gaps in (False, True):
    margins.clear()
    paths = [f"{n}.csv" for n in range(1230)]
    for path in paths:
        write_game(path, has_gaps)

    began = time.monotonic()
    command = [os.environ["PROGRAM"], "--season", "--csv"] + paths
    done = subprocess.run(command, capture_output=True, encoding="utf-8", timeout=50)
    print(f"gaps: {has_gaps}, {time.monotonic() - began:.1f} s")
    assert done.returncode == int(has_gaps), done.stderr

    rows = list(csv.DictReader(done.stdout.splitlines()))
    totals = [row for row in rows if row["kind"] == "total"]
    assert {row["team"]: int(row["plus_minus"]) for row in totals} == dict(margins)
    assert sum(int(row["seconds"]) for row in totals) == 1230 * 2 * 48 * 60
    assert any(row["doubt"] != "0" for row in rows) == has_gaps

# Every team renames a player to a new name, and another to a teammate, which clashes in most games.
pairs = ["Jokić-Smith 0=Jo", "Jokić-Smith 1=Jokić-Smith 2"]
renames = [f"--rename={team}:{pair}" for team in teams for pair in pairs]
began = time.monotonic()
done = subprocess.run(command + renames, capture_output=True, encoding="utf-8", timeout=50)
print(f"renamed, {time.monotonic() - began:.1f} s")
assert done.returncode == 1 and "--rename makes them one player" in done.stderr

renamed = list(csv.DictReader(done.stdout.splitlines()))
assert [row for row in renamed if row["kind"] == "total"] == totals
shown = {row[f"player{n}"] for row in renamed for n in range(1, 6)}
assert "Jo" in shown and not shown & {"Jokić-Smith 0", "Jokić-Smith 1"}
