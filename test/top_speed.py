#!/usr/bin/env python3
"""Follows the printed cards for districts whose hydrants have to be throttled, with and without days."""
import random

import districts
from crew import follow_cards
from workday import Workday

cards = throttled = 0
for seed, side in enumerate([2, 3, 4, 5, 6] * 60 + [14] * 4):
    folder, rng = f"mixed{seed}", random.Random(seed)
    sources = districts.mixed(folder, side, seed)
    speed, top_speed = rng.choice([(5, 5.5), (5, 10), (5, 12.5), (2.5, 7.25), (2.5, 30)])
    workday = rng.choice([None, None, Workday(90), Workday(480, day_water=6000)])
    crew = follow_cards(folder, sources, speed, workday=workday, top_speed=top_speed)
    cards += len(crew.flushes)
    throttled += crew.throttled

# Plans that did little, or had only one kind of card, would break no rule either.
assert throttled > 1600 and cards - throttled > 700, (cards, throttled)

# With a hydrant at every junction, each pipe can have a card of its own, so none is lost.
districts.roads("large", 28, 1, diameters=(4, 6, 8), flow=1200)
crew = follow_cards("large", top_speed=10)
assert len(crew.clean) == len(crew.pipes) == 1512, len(crew.clean)
