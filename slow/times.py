#!/usr/bin/env python3
"""Holds many awkward districts to README.md's times. It takes several minutes, so the gate doesn't
run it. Run it as `stet build && PROGRAM=$PWD/tmp/main slow/times.py`.

Each number of pipes left is the most that's acceptable. They came from a planner that took no
shortcuts, and minutes for each district."""
import os
import sys
import tempfile

sys.path.insert(0, os.path.join(os.path.dirname(os.path.abspath(__file__)), "..", "test"))
import districts
from stopwatch import expect_plan

workplace = tempfile.TemporaryDirectory()
os.chdir(workplace.name)

for seed, most_left in enumerate([98, 59, 65, 45, 88, 59, 69, 54, 97, 64, 73, 44, 58, 59, 72]):
    districts.mostly_flushed(f"mostly_flushed{seed}", 28, seed)
    expect_plan(f"mostly_flushed{seed}", "", 15, most_left)

expect_plan("mostly_flushed3", "--day 480", 25, 276)
expect_plan("mostly_flushed1", "--day 240 --top-speed 10", 25, 321)
districts.mostly_flushed("wider", 32, seed=0)
expect_plan("wider", "", 15, 110)

for seed, most_left in [(1, 745), (2, 739)]:
    districts.town(f"sources{seed}", 28, seed)
    expect_plan(f"sources{seed}", "--day 480", 25, most_left, districts.corners(28))

for seed, most_left in [(1, 998), (2, 1006), (3, 960), (4, 986)]:
    districts.town(f"trunks{seed}", 28, seed)
    districts.add_trunks(f"trunks{seed}", 28)
    expect_plan(f"trunks{seed}", "--day 480", 25, most_left)

expect_plan("trunks4", "--day 480 --top-speed 12", 25, 1018)
expect_plan("trunks4", "--day 480", 25, 979, sources=["J406"])
expect_plan("trunks4", "--day 480", 25, 586, districts.corners(28))

districts.town("city", 51, seed=4)
expect_plan("city", "--day 480", 60, 4865)
districts.add_trunks("city", 51)
expect_plan("city", "--day 480", 120, 3805)
