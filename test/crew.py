"""Does what the built program's cards say, knowing only the tables and the printed text."""
import collections
import csv
import heapq
import math
import os
import re
import subprocess
import sys

sys.setrecursionlimit(100_000)

# A flush that's been done, with the valves that were turned for it and the pipes that were clean.
Flush = collections.namedtuple("Flush", "rows outlet turned clean turns_so_far minutes gallons")


def table(folder, name):
    with open(f"{folder}/{name}.csv") as file:
        return list(csv.DictReader(file))


def names_where(rows, column, value):
    return {name for name, row in rows.items() if row[column] == value}


def number(text):
    return int(text.replace(",", ""))


def match(pattern, text):
    found = re.fullmatch(pattern, text)
    assert found, f"expected {pattern!r}, but got {text!r}"
    return found.groups()


def field(text, label):
    return re.search(rf"^{label}  +(.*)$", text, re.M)[1]


def flowing_pipes(pipes, outlets, sources=("J0",)):
    """The pipes on some route from a source to an outlet. They'd lie on a loop with a pipe that led
    from the outlets back to the sources, so this finds that pipe's biconnected component."""
    links = {"supply": [], "drain": []}
    feeds = [{"pipe": ("supply", at), "from": "supply", "to": at} for at in sources]
    drains = [{"pipe": ("drain", at), "from": at, "to": "drain"} for at in outlets]
    for pipe in feeds + pipes + drains:
        links.setdefault(pipe["from"], []).append((pipe["pipe"], pipe["to"]))
        links.setdefault(pipe["to"], []).append((pipe["pipe"], pipe["from"]))
    depth, low, parent = {"drain": 0}, {}, {}

    def visit(junction, arrived_by, level):
        depth[junction] = low[junction] = level
        for name, other in links[junction]:
            if other not in depth:
                parent[other] = junction
                visit(other, name, level + 1)
                low[junction] = min(low[junction], low[other])
            elif name != arrived_by:
                low[junction] = min(low[junction], depth[other])

    visit("supply", None, 1)
    flowing = {"supply"}
    for junction, above in parent.items():
        if above in flowing and low[junction] < depth[above]:
            flowing.add(junction)
    return {pipe["pipe"] for pipe in pipes if {pipe["from"], pipe["to"]} <= flowing}


class Crew:
    def __init__(self, folder, sources, speed, turnovers, top_speed):
        self.sources, self.speed, self.turnovers = sources, speed, turnovers
        self.top_speed = top_speed
        self.pipes = {row["pipe"]: row for row in table(folder, "pipes")}
        self.valves = {row["valve"]: row for row in table(folder, "valves")}
        self.hydrants = {row["hydrant"]: row for row in table(folder, "hydrants")}
        self.closed_at_start = names_where(self.valves, "position", "closed")
        self.clean_at_start = names_where(self.pipes, "flushed", "yes")
        self.closed, self.clean = set(self.closed_at_start), set(self.clean_at_start)
        self.turns = self.minutes = self.gallons = self.throttled = 0
        self.flushes = []
        self.evening_turns = []  # The turns so far, at the end of each day but the last.
        self.seen = set()  # The less usual things that the cards have called for.
        self.pipes_at = {}
        for pipe in self.pipes.values():
            for end in pipe["from"], pipe["to"]:
                self.pipes_at.setdefault(end, []).append(pipe)
        self.had_water = self.pipes_with_water()
        self.usual_widths = self.route_widths()

    def pipes_with_water(self, blocked=()):
        shut_ends = {(self.valves[name]["pipe"], self.valves[name]["at"]) for name in self.closed}
        reached, waiting, supplied = set(self.sources), list(self.sources), set()
        while waiting:
            junction = waiting.pop()
            for pipe in self.pipes_at[junction]:
                if (pipe["pipe"], junction) in shut_ends or pipe["pipe"] in blocked:
                    continue
                supplied.add(pipe["pipe"])
                other = pipe["to"] if pipe["from"] == junction else pipe["from"]
                if (pipe["pipe"], other) not in shut_ends and other not in reached:
                    reached.add(other)
                    waiting.append(other)
        return supplied

    def diameter(self, pipe):
        return float(self.pipes[pipe]["diameter_in"])

    def route_widths(self):
        """The width of the widest open route to each junction that has water."""
        shut = {self.valves[name]["pipe"] for name in self.closed}
        widths, waiting = {}, sorted((-math.inf, source) for source in self.sources)
        while waiting:
            negated, junction = heapq.heappop(waiting)
            if junction in widths:
                continue
            widths[junction] = -negated
            for pipe in self.pipes_at[junction]:
                if pipe["pipe"] not in shut:
                    other = pipe["to"] if pipe["from"] == junction else pipe["from"]
                    heapq.heappush(waiting, (max(negated, -self.diameter(pipe["pipe"])), other))
        return widths

    def check_width(self, stretch, outlet):
        width = self.route_widths()[outlet]
        if 2 * width <= max(map(self.diameter, stretch)):
            assert width >= self.usual_widths.get(outlet, math.inf), f"a {width}-inch route"
            self.seen.add("a narrow route that's no worse than usual")

    def gallons_a_foot(self, pipe):
        return math.pi * (self.diameter(pipe) / 2) ** 2 * 12 / 231

    def volume(self, pipe):
        return math.ceil(self.gallons_a_foot(pipe) * int(self.pipes[pipe]["length_ft"]))

    def flow_needed(self, pipe):
        return math.ceil(self.gallons_a_foot(pipe) * self.speed * 60)

    def true_speed(self, pipe, flow):
        return flow / self.gallons_a_foot(pipe) / 60

    def check_flow(self, rows, verb, flow, hydrant_flow):
        """The flow has to be the most that the hydrant gives and the top speed allows."""
        top = self.top_speed or math.inf
        assert flow <= hydrant_flow and (verb == "Expect") == (flow == hydrant_flow)
        for name, *_, shown, _ in rows:
            speed = self.true_speed(name, flow)
            assert speed * 0.999999 - 0.01 < float(shown) <= speed <= top
        if flow < hydrant_flow:
            assert any(self.true_speed(name, flow + 1) > top for name, *_ in rows)
            self.throttled += 1

    def turn(self, instruction):
        verb, name, pipe, at = match(r"(Open|Close) valve (.+), on (.+) at (.+)\.", instruction)
        valve = self.valves[name]
        assert (valve["pipe"], valve["at"], valve["broken"]) == (pipe, at, "no"), instruction
        assert (name in self.closed) == (verb == "Open"), instruction
        self.closed ^= {name}
        self.turns += 1
        if name in self.closed_at_start:
            self.seen.add("a valve that starts closed")
        assert self.had_water <= self.pipes_with_water(), instruction

    def check_path(self, rows, outlet):
        """The rows of a card's table have to be the water's only way on from a clean feed."""
        stretch = {row[0] for row in rows}
        junctions = [rows[0][1]] + [row[2] for row in rows]
        for (name, start, end, *_), previous in zip(rows, junctions):
            assert start == previous
            assert {start, end} == {self.pipes[name]["from"], self.pipes[name]["to"]}
        assert junctions[-1] == outlet and not set(junctions[1:]) & set(self.sources)

        shut = {self.valves[name]["pipe"] for name in self.closed}
        open_pipes = [pipe for name, pipe in self.pipes.items() if name not in shut]
        flowing = flowing_pipes(open_pipes, [outlet], self.sources)
        assert stretch <= flowing <= self.clean | stretch
        joining = {pipe["pipe"] for end in junctions[1:] for pipe in self.pipes_at[end]}
        assert joining & flowing == stretch

        feeding = {at for at in self.sources for pipe in self.pipes_at[at] if pipe["pipe"] in flowing}
        if len(feeding) > 1:
            self.seen.add("a feed from two sources")
        if (flowing - stretch) & self.clean_at_start:
            self.seen.add("a feed that starts flushed")
        if stretch & self.clean_at_start:
            self.seen.add("a stretch through a pipe that starts flushed")

    def flush(self, rows, opening, closing):
        """Returns the minutes and the gallons that it takes."""
        name, at, verb, gpm, needed = match(
            r"Open hydrant (.+) at (.+)\. (Expect|Throttle it to) (\S+) gpm; the stretch needs (\S+)\.",
            opening,
        )
        time, closed = match(r"Flush for (\S+) minutes?, then close hydrant (.+)\.", closing)
        flow, minutes = number(gpm), number(time)
        assert (at, closed) == (self.hydrants[name]["at"], name)
        self.check_flow(rows, verb, flow, int(self.hydrants[name]["flow_gpm"]))
        self.check_path(rows, at)

        stretch = [row[0] for row in rows]
        self.check_width(stretch, at)
        assert flow >= number(needed) == max(map(self.flow_needed, stretch))
        assert minutes == math.ceil(sum(map(self.volume, stretch)) * self.turnovers / flow)
        turned, clean = self.closed ^ self.closed_at_start, frozenset(self.clean)
        self.flushes.append(Flush(rows, at, turned, clean, self.turns, minutes, minutes * flow))
        self.clean.update(stretch)
        return minutes, minutes * flow

    def do_card(self, card):
        layout, checklist, figures = card.strip().split("\n\n")
        rows = [re.split("  +", line) for line in layout.splitlines()[2:]]
        numbered = enumerate(checklist.splitlines(), 1)
        steps = [match(rf"\[ \] {n}\. (.*)", line)[0] for n, line in numbered]
        [opening] = [n for n, step in enumerate(steps) if step.startswith("Open hydrant ")]
        for step in steps[:opening]:
            self.turn(step)
        minutes, gallons = self.flush(rows, steps[opening], steps[opening + 1])
        for step in steps[opening + 2 :]:
            self.turn(step)

        check_totals(figures, minutes, gallons)
        self.minutes += minutes
        self.gallons += gallons
        turned = self.closed ^ self.closed_at_start
        *states, ending = field(figures, "Valves after").split(", ")
        expected = [f"{name} {'closed' if name in self.closed else 'open'}" for name in turned]
        assert sorted(states) == sorted(expected)
        assert ending == ("until a later card" if turned else "all as they started")


def check_totals(text, minutes, gallons):
    assert number(field(text, "Flushing time").split()[0]) == minutes
    assert number(field(text, "Water used").split()[0]) == gallons


def follow_cards(folder, sources=("J0",), speed=None, turnovers=None, workday=None, top_speed=None):
    """Plans the district, does each card, and returns the crew as it is at the end."""
    options = [f"--source={source}" for source in sources]
    options += [f"--speed={speed}"] if speed else []
    options += [f"--turnovers={turnovers}"] if turnovers else []
    options += [f"--top-speed={top_speed}"] if top_speed else []
    options += workday.options() if workday else []
    run = subprocess.run([os.environ["PROGRAM"], folder, *options], capture_output=True, text=True)
    assert run.returncode in (0, 1), (folder, run.stderr)

    unwrapped = re.sub(r"\n +", " ", run.stdout)
    sheet_pattern = r"\n== DAY .*\n(?:.+\n){4}(?=\n== CARD (\d+) )"
    sheets = {int(found[1]): found[0] for found in re.finditer(sheet_pattern, unwrapped)}
    summary, *cards = re.sub(sheet_pattern, "", unwrapped).split("== CARD ")
    crew = Crew(folder, sources, speed or 5, turnovers or 2, top_speed)
    for position, card in enumerate(cards, 1):
        try:
            assert card.startswith(f"{position} OF {len(cards)} ")
            crew.do_card(card)
            if position + 1 in sheets:
                assert crew.closed == crew.closed_at_start
                crew.evening_turns.append(crew.turns)
        except AssertionError as error:
            raise AssertionError(f"{folder} {options}, card {card}") from error

    assert crew.closed == crew.closed_at_start, folder
    left = re.findall(r"^- (.+?): ", summary, re.M)
    assert sorted(left) == sorted(crew.pipes.keys() - crew.clean), folder
    assert run.returncode == (1 if left else 0), run.stderr

    counts = len(crew.clean - crew.clean_at_start), len(crew.clean_at_start), len(left)
    expected = "{:,} to flush, {:,} already flushed, {:,} left".format(*counts)
    assert field(summary, "Pipes") == expected
    assert number(field(summary, "Valve turns")) == crew.turns
    check_totals(summary, crew.minutes, crew.gallons)
    assert re.findall(r"^Top speed +(.*)", summary, re.M) == ([f"{top_speed} ft/s"] if top_speed else [])
    if workday:
        assert number(field(summary, "Days")) == len(sheets)
        workday.check(crew, sheets)
    else:
        assert not sheets and "\nDays " not in summary
    return crew
