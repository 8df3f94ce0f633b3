# Reviews

## 2027-01-09, after `--top-speed`
One bug was found, and it's slowness. No card broke a rule.

### What was tried
- 150,000 random districts of up to 30 junctions, with parallel pipes, several sources, broken and
  closed valves, days and top speeds. test/crew.py followed every card, and nothing failed.
- Districts of up to 180 pipes, planned again with their rows shuffled, and with the finished pipes
  marked, to find missed pipes.
- About 90 odd tables and options: byte order marks, line endings, quotes, ditto marks, repeated
  headings, a file cut short, long names and the extreme numbers. Also a linked folder and a full disk.
- The time taken for about 6,000 districts of up to 1,512 pipes.

### Bug: a looped district that's mostly flushed takes minutes
**Input.** 1,512 pipes in loops, of 6 and 8 inches. 60% have a valve, a fifth of the junctions have a
hydrant, and 80% of the pipes, scattered at random, are marked flushed. From the project's top:

    PYTHONPATH=test python3 -B - <<'END'
    import districts, random
    districts.roads("tmp/slow", 28, 1, hydrant_share=0.2, valve_share=0.6, seed=3, diameters=(6, 8), flow=900)
    rng, (head, *rows) = random.Random(3), open("tmp/slow/pipes.csv").read().splitlines()
    rows = [row + ("yes" if rng.random() < 0.8 else "") for row in rows]
    print(head, *rows, sep="\n", file=open("tmp/slow/pipes.csv", "w"))
    END
    stet build && time tmp/main tmp/slow --source J0

**Right answer.** A plan in seconds. README.md says "up to 15 seconds for 2,000" pipes, and the same
district with nothing marked flushed takes 2.5 seconds, though it has five times as many to plan for.

**What it did.** It printed nothing for over three minutes (186 and 193 seconds in two runs), and
then a plan for 255 pipes.
- It isn't one unlucky seed. Seeds 0 to 14 took from 13 to 186 seconds, and eight took over 50. With
  nothing flushed, the same districts took from 1.5 to 7.4.
- A like district with 4-inch pipes too, and hydrants of mixed flows, took 280 seconds. With
  `--top-speed 10 --day 240` it took six minutes to plan 5 pipes, where README.md says up to 25 seconds.
- Marking just the pipes of a plan's first cards, as after finding a broken valve, stayed fast.

### For the owner to decide
README.md or NOTES.md allows each of these, and each was tried. They could hurt a user.
1. **A feed can run at over twice the top speed, and no card says so.** A 4-inch main from the source
   feeds a 6-inch one, with a 900 gpm hydrant at the end of each. At `--top-speed 10`, card 1 throttles
   to 391 gpm to spare the 4-inch main. Card 2 then draws 881 gpm through it, which is 22 ft/s. The
   ticket leaves feeds out since the water may divide, but here it has no other way. Should a card warn?
2. **One change of size can leave everything beyond it.** A 6-inch main from the source runs into a
   4-inch one, with no hydrant between. At `--top-speed 10` nothing is flushed. The pipes are listed as
   left, with a true reason. This is the open question in NOTES.md.
3. **A pipe can count as cleaned by a flow that can't arrive.** The only hydrant is on 20 feet of
   2-inch pipe. A card closes the 8-inch main, expects 800 gpm through a mile of 2-inch pipe, and counts
   the 6-inch pipe after it as cleaned. It exits with 0, and the card doesn't show the mile of pipe.
4. **A slip in a junction's name hides a loop.** Two 6-inch pipes run from the source to Mill, but one
   row says `Mil`. The other is counted as cleaned at 9.07 ft/s, when it would get half that. A ditto
   mark in `from` does the same if a spreadsheet saved it, as `""""`: only a bare one is refused. In
   both cases, the one sign was that the mistyped pipe was left.
5. **A valve that's normally closed is opened with no warning,** unless it's marked broken, and a blank
   `broken` cell means that it works. That could join two pressure zones, or fill a main under repair.
6. **A pipe that could be flushed is sometimes left.** In 54 of the districts that were planned again,
   well under 1%, the pipes left weren't the same. The worst left 45 of 180 pipes, or 55 with its rows
   in another order. Every pipe left was listed.

## 2027-01-09, a second look, mostly at `--day` and the pipes that are left
Three more bugs were found. No card broke a rule. The code hasn't changed, so the bug above stands.

### What was tried
- 8,000 districts of up to about 70 pipes with short days, against a search of every way to turn up
  to three valves. And 120 larger ones, planned again with some of their hydrants taken away.
- 6,000 districts planned with options that should change nothing, and with longer and longer days.
- The `Customers` line and the pipes' figures on every card of 3,000 districts, which the scripts'
  crew doesn't check. All were right.
- Timings of 31 shapes of about 2,000 pipes, with and without days and a top speed: chains, a ring,
  trunk mains, 12 sources, 26 diameters, and few or weak hydrants.
- About 60 more odd tables and options, such as thousands commas, shifted cells and blank rows.

Run each script from the project's top, after `stet build`.

### Bug 1: a looped village hides a flush that needs no valve, and nothing is planned
**Input.** A main from the tank comes to a fork. One way is a road with a hydrant at its end. The
other is a village of 13 by 13 junctions, with a hydrant at its far corner.

    PYTHONPATH=test python3 -B - <<'END'
    import districts
    n = 13
    links = [(a, a + 1) for a in range(n * n) if (a + 1) % n] + [(a, a + n) for a in range(n * n - n)]
    pipes = [("Main", "Tank", "J0", 500, 6, 0, ""), ("Road", "J0", "Farm", 5000, 6, 4, "")]
    pipes += [(f"P{i}", f"J{a}", f"J{b}", 200, 6, 5, "") for i, (a, b) in enumerate(links)]
    valves = [(f"V{i}", f"P{i}", f"J{a}", "open", "no") for i, (a, _) in enumerate(links)]
    districts.write("tmp/village", pipes, valves, [("H1", "Farm", 900), ("H2", f"J{n * n - 1}", 900)])
    END
    tmp/main tmp/village --source Tank --day 480

**Right answer.** At least a card for Main and Road at H1. It turns no valve, and takes 33 of the
day's 480 minutes. The program prints that card itself if H2 is deleted from hydrants.csv. README.md
says that a flush that doesn't fit is done "at another hydrant" if one is found.

**What it did.** It printed no cards, left all 314 pipes, and said `Main: the only way found to flush
it doesn't fit in a day`. NOTES.md allows a rare miss, but this one comes from the district's shape,
and with nothing finished, running it again can't help.
- It also happens with `n = 7` and `--day 240`, and with `n = 4` and `--day 120`.
- In 117 of the 8,000 districts, with days of 50 to 95 minutes, a pipe was left that fits in a day.
- In 11 of the 120, with days of 240 or 480, more was flushed once hydrants were taken away. The worst
  left 156 of 480 pipes, where no more than 118 had to be.

### Bug 2: with `--day`, trunk mains that are marked flushed make it take minutes
**Input.** 5,100 pipes in loops. Every fifth road has a 12-inch trunk. No hydrant can scour those, so
they're marked flushed, as NOTES.md advises.

    PYTHONPATH=test python3 -B - <<'END'
    import csv, districts
    n = 51
    districts.roads("tmp/trunks", n, 1, hydrant_share=0.3, valve_share=0.85, seed=4, diameters=(4, 6, 6, 8), flow=900)
    head, *rows = csv.reader(open("tmp/trunks/pipes.csv"))
    for row in rows:
        (y, x), (v, u) = divmod(int(row[1][1:]), n), divmod(int(row[2][1:]), n)
        if (y == v and y % 5 == 0) or (x == u and x % 5 == 0):
            row[4], row[6] = 12, "yes"
    with open("tmp/trunks/pipes.csv", "w") as file:
        csv.writer(file).writerows([head, *rows])
    END
    time tmp/main tmp/trunks --source J0 --day 480

**Right answer.** README.md says that with `--day`, 5,000 pipes "take about a minute", and 1,500 up to
25 seconds. The same district with no trunks takes 33 seconds.

**What it did.** It was stopped after nine minutes, unfinished.
- With `n = 28`, which is 1,512 pipes, it took 92 seconds, against 4 with no trunks. Seeds 1 to 3 took
  43 to 86.
- This may be akin to the first review's bug, but only a fifth of the pipes are flushed, and it needs
  `--day`. A like district of 1,984 pipes took 9 seconds without it, and 128 with it.
- Several sources do it too, with nothing flushed. 1,512 looped pipes took 34 to 49 seconds with four
  sources, against 4 or 5 with one. 1,984 with twelve were stopped at 90 seconds.

### Bug 3: a pipe is blamed on a limit that had nothing to do with it
**Input.** 15 pipes, cut down from a random district.

    PYTHONPATH=test python3 -B - <<'END'
    import districts
    rows = """A 60 61 878 4 yes 60, B 55 65 655 6 yes -, C 51 61 211 8 yes 61, D 50 51 764 4 yes 51,
    E 55 66 1081 6 yes -, F 35 66 1180 8 no 66, G 51 42 431 4 yes 51, H 65 91 1127 6 no -,
    I 35 42 1471 6 no 42, J 4 35 796 6 yes 35, K 50 60 375 6 no -, L 61 91 718 4 yes 91,
    M 42 35 1075 8 yes 42, N 61 42 886 4 yes 61, O 35 66 864 6 yes 66"""
    rows = [row.split() for row in rows.split(",")]
    pipes = [(*row[:5], 5, row[5]) for row in rows]
    valves = [(f"V{row[0]}", row[0], row[6], "open", "no") for row in rows if row[6] != "-"]
    districts.write("tmp/blame", pipes, valves, [("H1", 66, 900)])
    END
    for options in "" "--top-speed 100" "--day 1440 --card-time 0 --valve-time 0"; do
      tmp/main tmp/blame --source 4 $options | grep '^- '
    done

**Right answer.** A card for K, which the program prints if the other pipes are marked flushed. Failing
that, a reason that's true. NOTES.md blames the day's limits or the top speed only "if they alone
stopped a stretch". Neither did: K is left without them too, and its flush takes 13 minutes and runs
no pipe over 23 ft/s.

**What it did.** Each run left K, and said that the only way found to flush it "has a pipe too narrow
for the flow", then that it "would run a pipe over the top speed", and then that it "doesn't fit in a
day". The operator would ease a limit for nothing. It's rare: a limit that couldn't bind was blamed in
3 of the 6,000 districts.

### For the owner to decide
These add to the six above. README.md or NOTES.md allows each, and each was tried.
1. **The plan's own valves can send the water miles around.** The rule on narrow pipes ignores length,
   even when every pipe is 6 inches. In `districts.roads(folder, 17, 0.3, hydrant_share=0.3,
   diameters=(6,), flow=900)`, card 50's hydrant is normally 666 feet from the source. With 48 valves
   closed, its shortest way is 32,826 feet, and the card still expects 900 gpm and counts the stretch
   as cleaned. Even the 441 gpm that it needs would lose about 200 psi on the way. Should a card show
   how far its water comes?
2. **Without `--day`, much of a district stays shut off from its loops.** In a looped district of 420
   pipes, 178 valves stand closed at card 95 of 174, and that card needs only 79 of them. In one of
   1,984 pipes it's 743 at once, in a plan with 157 hours of flushing. That saves turns, but weakens
   the supply for a fire, and the summary doesn't mention it.
3. **A thousands comma can mark a dirty pipe as flushed.** The hand-typed row `A,T,M,1,200,6,1`, with
   no comma for its blank `flushed` cell, is read as 1 foot of 200-inch pipe that's already flushed,
   since `1` means yes. The run exits with 0. It takes both slips, and exactly one customer.
