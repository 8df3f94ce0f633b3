# Reviews

## 2027-01-09, after `--top-speed`
One bug was found, and it's slowness. No card broke a rule.

### What was tried
- 150,000 random districts of up to 30 junctions, with parallel pipes, several sources, broken and
  closed valves, days and top speeds. test/crew.py followed every card, and nothing failed.
- Districts of up to 180 pipes, planned again with their rows shuffled, and with the finished pipes
  marked, to find missed pipes.
- About 90 odd tables and options: byte order marks, line endings, quotes, ditto marks, repeated
  headings, a file cut short, long names and the extreme numbers. Also a linked folder and a full disk.
- The time taken for about 6,000 districts of up to 1,512 pipes.

### Bug: a looped district that's mostly flushed takes minutes
**Input.** 1,512 pipes in loops, of 6 and 8 inches. 60% have a valve, a fifth of the junctions have a
hydrant, and 80% of the pipes, scattered at random, are marked flushed. From the project's top:

    PYTHONPATH=test python3 -B - <<'END'
    import districts, random
    districts.roads("tmp/slow", 28, 1, hydrant_share=0.2, valve_share=0.6, seed=3, diameters=(6, 8), flow=900)
    rng, (head, *rows) = random.Random(3), open("tmp/slow/pipes.csv").read().splitlines()
    rows = [row + ("yes" if rng.random() < 0.8 else "") for row in rows]
    print(head, *rows, sep="\n", file=open("tmp/slow/pipes.csv", "w"))
    END
    stet build && time tmp/main tmp/slow --source J0

**Right answer.** A plan in seconds. README.md says "up to 15 seconds for 2,000" pipes, and the same
district with nothing marked flushed takes 2.5 seconds, though it has five times as many to plan for.

**What it did.** It printed nothing for over three minutes (186 and 193 seconds in two runs), and
then a plan for 255 pipes.
- It isn't one unlucky seed. Seeds 0 to 14 took from 13 to 186 seconds, and eight took over 50. With
  nothing flushed, the same districts took from 1.5 to 7.4.
- A like district with 4-inch pipes too, and hydrants of mixed flows, took 280 seconds. With
  `--top-speed 10 --day 240` it took six minutes to plan 5 pipes, where README.md says up to 25 seconds.
- Marking just the pipes of a plan's first cards, as after finding a broken valve, stayed fast.

### For the owner to decide
README.md or NOTES.md allows each of these, and each was tried. They could hurt a user.
1. **A feed can run at over twice the top speed, and no card says so.** A 4-inch main from the source
   feeds a 6-inch one, with a 900 gpm hydrant at the end of each. At `--top-speed 10`, card 1 throttles
   to 391 gpm to spare the 4-inch main. Card 2 then draws 881 gpm through it, which is 22 ft/s. The
   ticket leaves feeds out since the water may divide, but here it has no other way. Should a card warn?
2. **One change of size can leave everything beyond it.** A 6-inch main from the source runs into a
   4-inch one, with no hydrant between. At `--top-speed 10` nothing is flushed. The pipes are listed as
   left, with a true reason. This is the open question in NOTES.md.
3. **A pipe can count as cleaned by a flow that can't arrive.** The only hydrant is on 20 feet of
   2-inch pipe. A card closes the 8-inch main, expects 800 gpm through a mile of 2-inch pipe, and counts
   the 6-inch pipe after it as cleaned. It exits with 0, and the card doesn't show the mile of pipe.
4. **A slip in a junction's name hides a loop.** Two 6-inch pipes run from the source to Mill, but one
   row says `Mil`. The other is counted as cleaned at 9.07 ft/s, when it would get half that. A ditto
   mark in `from` does the same if a spreadsheet saved it, as `""""`: only a bare one is refused. In
   both cases, the one sign was that the mistyped pipe was left.
5. **A valve that's normally closed is opened with no warning,** unless it's marked broken, and a blank
   `broken` cell means that it works. That could join two pressure zones, or fill a main under repair.
6. **A pipe that could be flushed is sometimes left.** In 54 of the districts that were planned again,
   well under 1%, the pipes left weren't the same. The worst left 45 of 180 pipes, or 55 with its rows
   in another order. Every pipe left was listed.
