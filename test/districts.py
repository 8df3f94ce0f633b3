"""Writes made-up districts for the scripts to plan."""
import os
import random


def write(folder, pipes, valves, hydrants):
    os.makedirs(folder)
    tables = {
        "pipes": ("pipe,from,to,length_ft,diameter_in,customers", pipes),
        "valves": ("valve,pipe,at,position,broken", valves),
        "hydrants": ("hydrant,at,flow_gpm", hydrants),
    }
    for name, (header, rows) in tables.items():
        with open(f"{folder}/{name}.csv", "w") as file:
            print(header, *(",".join(map(str, row)) for row in rows), sep="\n", file=file)


def roads(folder, side, loop_share, hydrant_share=1.0, valve_share=1.0, broken_share=0.0, seed=1):
    """Mains along a square of roads: a random tree, and a share of the roads that would close a
    loop. The source is J0."""
    rng = random.Random(seed)
    count = side * side
    links = [(a, a + 1) for a in range(count) if (a + 1) % side]
    links += [(a, a + side) for a in range(count - side)]
    rng.shuffle(links)
    parent = list(range(count))

    def root(junction):
        while parent[junction] != junction:
            parent[junction] = parent[parent[junction]]
            junction = parent[junction]
        return junction

    pipes, valves = [], []
    for a, b in links:
        root_a, root_b = root(a), root(b)
        if root_a == root_b and rng.random() >= loop_share:
            continue
        parent[root_a] = root_b
        name = f"P{len(pipes)}"
        pipes.append((name, f"J{a}", f"J{b}", rng.randrange(300, 1500), rng.choice([4, 6]), 5))
        if rng.random() < valve_share:
            is_broken = "yes" if rng.random() < broken_share else "no"
            valves.append((f"V{len(valves)}", name, f"J{rng.choice([a, b])}", "open", is_broken))

    hydrants = [(f"H{a}", f"J{a}", 600) for a in range(count) if rng.random() < hydrant_share]
    write(folder, pipes, valves, hydrants)
