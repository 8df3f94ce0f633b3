#!/usr/bin/env python3
"""Plans districts that are too large for the model, and checks the printed cards."""
import districts
from crew import flowing_pipes, follow_cards, table

# If every pipe has a valve that works, any pipe on a route to a hydrant can be flushed.
for number, (loop_share, hydrant_share) in enumerate([(0.1, 0.05), (0.5, 0.1), (1, 0.01)]):
    folder = f"valved{number}"
    districts.roads(folder, 18, loop_share, hydrant_share)
    outlets = [hydrant["at"] for hydrant in table(folder, "hydrants")]
    assert follow_cards(folder).clean == flowing_pipes(table(folder, "pipes"), outlets)

# A lone loop takes four turns at best, since the pipe that's closed has to be flushed too.
districts.roads("rural", 40, 0.1, hydrant_share=0.6, valve_share=0.85, broken_share=0.05)
pipe_count = len(table("rural", "pipes"))
crew = follow_cards("rural")
assert len(crew.clean) > 0.85 * pipe_count
assert crew.turns <= 5 * (pipe_count - (40 * 40 - 1)), crew.turns

# Most ways through this one have a 2-inch pipe, but nearly every hydrant has a wider one too.
districts.roads("narrow", 28, 1, hydrant_share=0.5, seed=2, diameters=(2, 4, 6, 8), flow=900)
crew = follow_cards("narrow")
assert sum(crew.usual_widths[each["at"]] > 2 for each in crew.hydrants.values()) > 350
assert len(crew.clean) > 0.95 * len(crew.pipes), len(crew.clean)
