#!/usr/bin/env python3
"""Plans districts that are too large for the model, and checks the printed cards."""
import csv
import os
import re
import subprocess
import sys

import districts

sys.setrecursionlimit(100_000)


def table(folder, name):
    with open(f"{folder}/{name}.csv") as file:
        return list(csv.DictReader(file))


def flowing_pipes(pipes, outlets):
    """The pipes on some route from J0 to an outlet. They'd lie on a loop with a pipe that led from
    the outlets back to J0, so this finds that pipe's biconnected component."""
    links = {"J0": [], "drain": []}
    drains = [{"pipe": ("drain", at), "from": at, "to": "drain"} for at in outlets]
    for pipe in pipes + drains:
        links.setdefault(pipe["from"], []).append((pipe["pipe"], pipe["to"]))
        links.setdefault(pipe["to"], []).append((pipe["pipe"], pipe["from"]))
    depth, low, parent = {"drain": 0}, {}, {}

    def visit(junction, arrived_by, level):
        depth[junction] = low[junction] = level
        for name, other in links[junction]:
            if other not in depth:
                parent[other] = junction
                visit(other, name, level + 1)
                low[junction] = min(low[junction], low[other])
            elif name != arrived_by:
                low[junction] = min(low[junction], depth[other])

    visit("J0", None, 1)
    flowing = {"J0"}
    for junction, above in parent.items():
        if above in flowing and low[junction] < depth[above]:
            flowing.add(junction)
    return {pipe["pipe"] for pipe in pipes if {pipe["from"], pipe["to"]} <= flowing}


def follow_cards(folder):
    """Does what the cards say, and returns the pipes that get flushed and the number of turns."""
    run = subprocess.run([os.environ["PROGRAM"], folder, "--source", "J0"], capture_output=True, text=True)
    summary, *cards = run.stdout.split("== CARD ")
    pipes = table(folder, "pipes")
    valves = {valve["valve"]: valve for valve in table(folder, "valves")}
    closed, clean, turns = set(), set(), 0
    for card in cards:
        stretch = set(re.findall(r"^(P\d+) ", card, re.M))
        for verb, thing, name, at in re.findall(r"(Open|Close) (valve|hydrant) (\w+).*? at (\w+)", card):
            if thing == "valve":
                assert valves[name]["broken"] == "no"
                assert (name in closed) == (verb == "Open")
                closed ^= {name}
                turns += 1
            else:
                shut = {valves[valve]["pipe"] for valve in closed}
                flowing = flowing_pipes([pipe for pipe in pipes if pipe["pipe"] not in shut], [at])
                assert stretch <= flowing <= clean | stretch, card
                clean |= stretch

    left = set(re.findall(r"^- (P\d+):", summary, re.M))
    assert not closed
    assert left == {pipe["pipe"] for pipe in pipes} - clean
    assert run.returncode == (1 if left else 0), run.stderr
    return clean, turns


# If every pipe has a valve that works, any pipe on a route to a hydrant can be flushed.
for number, (loop_share, hydrant_share) in enumerate([(0.1, 0.05), (0.5, 0.1), (1, 0.01)]):
    folder = f"valved{number}"
    districts.roads(folder, 18, loop_share, hydrant_share)
    outlets = [hydrant["at"] for hydrant in table(folder, "hydrants")]
    assert follow_cards(folder)[0] == flowing_pipes(table(folder, "pipes"), outlets)

# A lone loop takes four turns at best, since the pipe that's closed has to be flushed too.
districts.roads("rural", 40, 0.1, hydrant_share=0.6, valve_share=0.85, broken_share=0.05)
pipe_count = len(table("rural", "pipes"))
clean, turns = follow_cards("rural")
assert len(clean) > 0.85 * pipe_count
assert turns <= 5 * (pipe_count - (40 * 40 - 1)), turns
