"""Writes made-up districts for the scripts to plan."""
import csv
import os
import random


def write(folder, pipes, valves, hydrants):
    os.makedirs(folder)
    tables = {
        "pipes": ("pipe,from,to,length_ft,diameter_in,customers,flushed", pipes),
        "valves": ("valve,pipe,at,position,broken", valves),
        "hydrants": ("hydrant,at,flow_gpm", hydrants),
    }
    for name, (header, rows) in tables.items():
        with open(f"{folder}/{name}.csv", "w") as file:
            print(header, *(",".join(map(str, row)) for row in rows), sep="\n", file=file)


def mains(rng, side, loop_share):
    """Yields the ends of the mains along a square of roads: a random tree, and a share of the roads
    that would close a loop."""
    count = side * side
    links = [(a, a + 1) for a in range(count) if (a + 1) % side]
    links += [(a, a + side) for a in range(count - side)]
    rng.shuffle(links)
    parent = list(range(count))

    def root(junction):
        while parent[junction] != junction:
            parent[junction] = parent[parent[junction]]
            junction = parent[junction]
        return junction

    for a, b in links:
        root_a, root_b = root(a), root(b)
        if root_a == root_b and rng.random() >= loop_share:
            continue
        parent[root_a] = root_b
        yield a, b


def roads(folder, side, loop_share, hydrant_share=1.0, valve_share=1.0, broken_share=0.0, seed=1,
          diameters=(4, 6), flow=600):
    """A plain district, with every valve open and nothing flushed. The source is J0."""
    rng = random.Random(seed)
    pipes, valves = [], []
    for a, b in mains(rng, side, loop_share):
        name = f"P{len(pipes)}"
        length, diameter = rng.randrange(300, 1500), rng.choice(diameters)
        pipes.append((name, f"J{a}", f"J{b}", length, diameter, 5, ""))
        if rng.random() < valve_share:
            is_broken = "yes" if rng.random() < broken_share else "no"
            valves.append((f"V{len(valves)}", name, f"J{rng.choice([a, b])}", "open", is_broken))

    places = [a for a in range(side * side) if rng.random() < hydrant_share]
    hydrants = [(f"H{a}", f"J{a}", flow) for a in places]
    write(folder, pipes, valves, hydrants)


def change_pipes(folder, change):
    with open(f"{folder}/pipes.csv") as file:
        pipes = list(csv.DictReader(file))
    with open(f"{folder}/pipes.csv", "w") as file:
        writer = csv.DictWriter(file, pipes[0].keys())
        writer.writeheader()
        writer.writerows(pipe | change(pipe) for pipe in pipes)


def town(folder, side, seed):
    """A district with a main along every road."""
    roads(folder, side, 1, 0.3, valve_share=0.85, seed=seed, diameters=(4, 6, 6, 8), flow=900)


def add_trunks(folder, side):
    """Makes every fifth road's main a 12-inch trunk that's marked flushed."""

    def change(pipe):
        (y, x), (v, u) = (divmod(int(pipe[end][1:]), side) for end in ("from", "to"))
        is_trunk = (y == v and y % 5 == 0) or (x == u and x % 5 == 0)
        return {"diameter_in": 12, "flushed": "yes"} if is_trunk else {}

    change_pipes(folder, change)


def corners(side):
    return [f"J{a}" for a in (0, side - 1, side * side - side, side * side - 1)]


def mostly_flushed(folder, side, seed, share=0.8, diameters=(6, 8)):
    """A district with a main along every road, few valves, and scattered pipes marked flushed."""
    roads(folder, side, 1, 0.2, valve_share=0.6, seed=seed, diameters=diameters, flow=900)
    rng = random.Random(seed)
    change_pipes(folder, lambda _: {"flushed": "yes"} if rng.random() < share else {})


def mixed(folder, side, seed):
    """A district with valves that start closed, are broken or are doubled, pipes that start flushed,
    weak hydrants, and names that make a card's lines wrap. Returns its sources, one to three."""
    rng = random.Random(seed)
    junctions = [f"Corner {a} of the old county road" for a in range(side * side)]
    pipes, valves = [], []
    for a, b in mains(rng, side, rng.choice([0.2, 0.5, 1])):
        name, ends = f"Main {len(pipes)}", [junctions[a], junctions[b]]
        diameter = rng.choice([2.5, 4, 4, 6, 6, 6, 8])
        flushed = "yes" if rng.random() < 0.15 else rng.choice(["no", ""])
        pipes.append((name, *ends, rng.randrange(100, 1500), diameter, rng.randrange(20), flushed))
        for _ in range(rng.choice([0, 1, 1, 1, 1, 2])):
            position = "closed" if rng.random() < 0.12 else "open"
            is_broken = "yes" if rng.random() < 0.06 else "no"
            valves.append((f"Gate {len(valves)}", name, rng.choice(ends), position, is_broken))

    places = rng.choices(junctions, k=len(junctions))
    hydrants = [(f"Plug {n}", at, rng.choice([200, 600, 900, 1200])) for n, at in enumerate(places)]
    write(folder, pipes, valves, hydrants)
    return rng.sample(junctions, rng.choice([1, 2, 2, 3]))
