#!/usr/bin/env python3
"""Runs logs hundreds of times the size of a real game through the built program, $PROGRAM."""
import os
import subprocess


def run(rows, periods, points):
    finals = [f"{periods},0:00,A,final,,{points}", f"{periods},0:00,B,final,,0"]
    log = "\n".join(["period,clock,team,event,player,detail"] + rows + finals)
    done = subprocess.run(
        [os.environ["PROGRAM"], "-"], input=log, capture_output=True, text=True, timeout=50
    )
    assert done.stderr == "", done.stderr
    return done.returncode, {" ".join(line.split()) for line in done.stdout.splitlines()}


def many_periods(openers):
    rows = []
    for period in range(1, 5001):
        rows.append(f"{period},5:00,,start,,")
        rows += [f"{period},5:00,{team},on,p{n}," for team in "AB" for n in range(openers)]
        rows += [f"{period},2:00,B,foul,p0,2", f"{period},2:00,A,sub,p1,sub{period % 10}"]
        rows += [f"{period},2:00,A,free_throw,p0,made"] * 2
    return run(rows, 5000, 10000)


code, lines = many_periods(5)
assert code == 0 and "15000:00 10000 0 +10000 p1" in lines

code, lines = many_periods(4)
assert code == 1 and "25000:00 10000 0 +10000 (five not established)" in lines

# One period in which every basket is by a new player, with and without their substitutions.
start = ["1,12:00,,start,,"] + [f"1,12:00,{team},on,p{n}," for team in "AB" for n in range(5)]
rows = []
for n in range(4, 30004):
    rows += [f"1,6:00,A,sub,p{n},p{n + 1}", f"1,6:00,A,made,p{n + 1},2"]

code, lines = run(start + rows, 1, 60000)
assert code == 0 and "12:00 60000 0 +60000 p0" in lines

code, lines = run(start + rows[1::2], 1, 60000)
assert code == 1 and "0:00 0 0 0? p0" in lines

# Each period's foul is logged after both teams' substitutions, which disputes both teams.
rows = []
for period in range(1, 5001):
    rows.append(f"{period},5:00,,start,,")
    rows += [f"{period},5:00,{team},on,{team}{n}," for team in "AB" for n in range(5)]
    rows += [f"{period},2:00,{team},sub,{team}0,{team}5" for team in "AB"]
    rows += [f"{period},2:00,B,foul,B0,1", f"{period},2:00,A,free_throw,A1,made"]

code, lines = run(rows, 5000, 5000)
assert code == 1 and "25000:00 5000 0 +5000 (five not established)" in lines
