"""Checks the days of a plan, once a crew has followed its cards."""
import copy
import dataclasses
import math

from crew import field, number


@dataclasses.dataclass
class Workday:
    day: int
    day_water: int = None
    card_time: int = 15
    valve_time: int = 10
    # The checks that take a search of the network are made on one day in this many.
    stride: int = 1

    def options(self):
        names = ["day", "day_water", "card_time", "valve_time"]
        given = {name.replace("_", "-"): getattr(self, name) for name in names}
        return [f"--{name}={value}" for name, value in given.items() if value is not None]

    def load(self, flushes, turns):
        work = sum(self.card_time + flush.minutes for flush in flushes) + self.valve_time * turns
        return work, sum(flush.gallons for flush in flushes)

    def allows(self, work, water):
        return work <= self.day and water <= (self.day_water or math.inf)

    def check(self, crew, sheets):
        """`sheets` has each sheet's text, by the number of the card that follows it."""
        assert (1 in sheets) == bool(crew.flushes)
        firsts, turn_counts = [*sheets, len(crew.flushes) + 1], [0, *crew.evening_turns, crew.turns]
        for index, (first, sheet) in enumerate(sheets.items()):
            last = firsts[index + 1] - 1
            flushes = crew.flushes[first - 1 : last]
            assert sheet.startswith(f"\n== DAY {index + 1} OF {len(sheets)} ="), sheet
            assert field(sheet, "Cards") == (f"{first} to {last}" if last > first else f"{first}")

            load = self.load(flushes, turn_counts[index + 1] - turn_counts[index])
            shown = [number(field(sheet, label).split()[0]) for label in ("Work time", "Water used")]
            assert tuple(shown) == load and self.allows(*load), sheet

            if last < len(crew.flushes):
                latest, following = flushes[-1], crew.flushes[last]
                turns = latest.turns_so_far - turn_counts[index]
                turns += len(latest.turned ^ following.turned) + len(following.turned)
                assert not self.allows(*self.load([*flushes, following], turns)), f"room in {sheet}"

            if index % self.stride == 0:
                assert field(sheet, "Notify") == whom_to_notify(crew, flushes), sheet
                for valve in set().union(*(flush.turned for flush in flushes)):
                    users = [flush for flush in reversed(flushes) if valve in flush.turned]
                    assert any(needs(crew, flush, valve) for flush in users), f"{valve} in {sheet}"


def as_it_was(crew, flush):
    then = copy.copy(crew)
    then.closed, then.clean, then.seen = crew.closed_at_start ^ flush.turned, flush.clean, set()
    return then


def needs(crew, flush, valve):
    """Whether the flush would have broken a rule if the valve had been left alone."""
    then = as_it_was(crew, flush)
    then.closed ^= {valve}
    try:
        then.check_path(flush.rows, flush.outlet)
        then.check_width([row[0] for row in flush.rows], flush.outlet)
    except AssertionError:
        return True
    return not crew.had_water <= then.pipes_with_water()


def whom_to_notify(crew, flushes):
    affected = set()
    for flush in flushes:
        then = as_it_was(crew, flush)
        affected |= then.pipes_with_water() - then.pipes_with_water({row[0] for row in flush.rows})

    counts = {name: int(pipe["customers"]) for name, pipe in crew.pipes.items() if name in affected}
    total, names = sum(counts.values()), [name for name, count in counts.items() if count]
    noun = "customer" if total == 1 else "customers"
    return f"{total:,} {noun} on {', '.join(names)}" if total else "nobody"
