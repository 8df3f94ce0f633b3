#!/usr/bin/env python3
"""Plans awkward districts of 1,512 pipes in the times that README.md gives."""
import districts
from stopwatch import expect_plan

districts.mostly_flushed("mostly_flushed", 28, seed=3)
expect_plan("mostly_flushed", "", seconds=15, most_left=45)

districts.town("town", 28, seed=4)
expect_plan("town", "--day 480", seconds=25, most_left=822, sources=districts.corners(28))
districts.add_trunks("town", 28)
expect_plan("town", "--day 480", seconds=25, most_left=986)
