#!/usr/bin/env python3
"""Divides districts of 1,500 pipes or more into days, and checks the printed sheets and cards."""
import districts
from crew import follow_cards
from workday import Workday

# Eight hours are enough for every flush that this one has, and for several on most days.
districts.roads("rural", 40, 0.1, hydrant_share=0.6, valve_share=0.85, broken_share=0.05)
crew = follow_cards("rural", workday=Workday(480, stride=10))
assert len(crew.clean) == 1544, len(crew.clean)
assert len(crew.flushes) > 6 * len(crew.evening_turns), len(crew.evening_turns)

# Every road of this one has a main, so far from the source a flush needs more than a day's turns.
districts.roads("grid", 28, 1, hydrant_share=0.6)
crew = follow_cards("grid", workday=Workday(480, day_water=100_000, stride=20))
assert 480 < len(crew.clean) < len(crew.pipes), len(crew.clean)

# Every way to this village's hydrant takes too many valves, but the road beside it takes none.
side = 13
links = [(a, a + 1) for a in range(side * side) if (a + 1) % side]
links += [(a, a + side) for a in range(side * side - side)]
pipes = [("Main", "Tank", "J0", 500, 6, 0, ""), ("Road", "J0", "Farm", 5000, 6, 4, "")]
pipes += [(f"P{n}", f"J{a}", f"J{b}", 200, 6, 5, "") for n, (a, b) in enumerate(links)]
valves = [(f"V{n}", f"P{n}", f"J{a}", "open", "no") for n, (a, _) in enumerate(links)]
districts.write("village", pipes, valves, [("H1", "Farm", 900), ("H2", f"J{side * side - 1}", 900)])
assert {"Main", "Road"} <= follow_cards("village", ["Tank"], workday=Workday(480)).clean
