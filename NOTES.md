# Notes

## Rules that must always hold
Comments in src/rules.stet cite these by number.

1. A stretch is never fed through a pipe that hasn't been flushed yet.
2. All of the hydrant's water goes through the whole stretch, with no way around.
3. A pipe counts as cleaned only if the card's flow reaches the required speed in its diameter. That
   flow is never more than the hydrant gives.
4. No crew is told to turn a broken valve.
5. Every valve is as it started when the plan ends, and with `--day`, when each day ends.
6. No customer's water is shut off, even between two turns.
7. No pipe is skipped silently: it's on a card, was already flushed, or is listed as left.
8. No pipe counts as cleaned by a flush whose water has only too narrow a way to the hydrant,
   throttled or not. README.md says what's too narrow.
9. Every row of a table is read, or the table is refused. A ditto mark is never taken for a name.
10. No day takes more work or water than allowed, putting the valves back included, and its sheet
    shows what its cards add up to.
11. With `--top-speed`, no card runs a pipe of its stretch faster than that. A hydrant is throttled
    no further than this takes, and never without the option.
12. A card's time and water are right for the flow that it tells the crew to use.
13. No pipe is left that has a sound flush with no valve turned. With `--day`, that's one that fits
    in a day.
14. A pipe that's left is never blamed on a limit that didn't stop it. A limit is only blamed if a
    flush that begins with the pipe was found and breaks it, or if the top speed is too low to scour
    the pipe at all. The day is blamed if it alone stopped such a flush, even one that's only too slow
    because it's throttled. Otherwise the pipe gets the reason that it would have without days. The
    same then goes for the top speed, and after that for a narrow pipe. The pipes that wait for it
    keep their own reasons.

## Other rules
These are the ones that neither SPEC.md nor README.md gives.

### Water
- One hydrant is open at a time, and water is taken to flow only on routes from a source to it.
- No source is ever shut off, and each can supply anyone. A dirty pipe between two sources counts as
  part of the feed unless it's closed. So if it has no working valve, nothing that they feed is
  flushed until it's marked flushed.
- If a main can't be flushed, such as a trunk too wide for any hydrant, the pipes that depend on it
  aren't flushed either. The operator can mark it as flushed if it was cleaned another way.

### Stretches
- A stretch may pass through clean pipes to reach a hydrant, so a pipe can be on several cards. They
  have to reach the speed too, or the sediment would settle there. One that turns no valve may also
  begin with clean pipes, if they throttle the hydrant and only that keeps it within a day's water.
- A stretch is as long as it takes to reach a hydrant that's strong enough, has a wide enough route
  and lets the flush fit in a day, whatever `--stretch` is. It only passes one that would be choked
  as a last resort, and may then run on to one that has the exception for a narrow route.
- Of several hydrants at a junction, the strongest is used, even if it has to be throttled, unless
  only a weaker one keeps within a day's water. That can happen because time is rounded up.
- The next stretch starts near the crew's latest work, and not at the pipe nearest the source. With
  `--day` it's the other way around, since that about halves the days that a looped district takes.

### Valves and days
- Between two flushes, valves are opened before any are closed.
- A day turns only valves that its own flushes need. One may stay turned across several cards, to save
  turning it twice, and goes back once the day is done with it, which may be before the last card.
- A flush is never split over days, or cut short. A day doesn't end if the next card's flush would
  still fit, counting the turns to set its valves and to put everything back.
- With `--day`, a valve that's closed may be far from the stretch, if that saves turning others. No
  time is counted for getting to it, beyond the valve time.

### Figures
- The customers that a flush affects are those on the stretch, and those whose water comes through
  it.
- Speeds are rounded down.

### Input
- The names of pipes, valves and hydrants may differ only in capitals or apostrophes. Any two names
  are the same if they differ only in the kind or number of spaces in a gap or at an end, in
  invisible characters, or in how an accent was typed. So they mean one junction, and two pipes,
  valves or hydrants with such names are refused as listed twice.
- The curly apostrophes are ‘, ’ and ʼ. A valve, a hydrant or a source has to spell its junction as
  pipes.csv does, capitals and apostrophes included.
- A number is refused if it's absurd: a length, flow or customer count over a million, or a diameter
  outside 0.25 to 240 inches.
- A `--top-speed` that's no more than `--speed` isn't refused. No flow can meet both, so every dirty
  pipe is listed as left.
