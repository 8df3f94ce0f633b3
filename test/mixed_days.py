#!/usr/bin/env python3
"""Follows the printed cards for districts that have a bit of everything, in days of every length."""
import random

import districts
from crew import follow_cards
from workday import Workday

days = cards = 0
for seed, side in enumerate([2, 3, 4, 5, 6] * 60 + [14] * 4):
    folder, rng = f"mixed{seed}", random.Random(seed)
    sources = districts.mixed(folder, side, seed)
    workday = Workday(
        day=rng.choice([60, 90, 150, 240, 480, 1440]),
        day_water=rng.choice([None, None, 6000, 30_000]),
        card_time=rng.choice([0, 15, 15, 30]),
        valve_time=rng.choice([0, 3, 10, 10]),
    )
    crew = follow_cards(folder, sources, workday=workday)
    days += len(crew.evening_turns)
    cards += len(crew.flushes)

# Plans that did little, or only one card a day, would leave most of the rules untried.
assert days > 500 and cards > 2 * days, (days, cards)
