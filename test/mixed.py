#!/usr/bin/env python3
"""Follows the printed cards for districts that have a bit of everything, at several targets."""
import collections

import districts
from crew import follow_cards

seen = collections.Counter()
dirty = flushed = 0
for seed, side in enumerate([2, 3, 4, 5, 6] * 40 + [14] * 4):
    folder = f"mixed{seed}"
    sources = districts.mixed(folder, side, seed)
    speed, turnovers = [(None, None), (2.5, 3), (6.25, 1)][seed % 3]
    crew = follow_cards(folder, sources, speed, turnovers)
    seen.update(crew.seen)
    dirty += len(crew.pipes.keys() - crew.clean_at_start)
    flushed += len(crew.clean - crew.clean_at_start)

# Plans that did little or nothing would break no rule either.
assert len(seen) == 5 and min(seen.values()) >= 20, seen
assert flushed > 0.78 * dirty, (flushed, dirty)
