# flushplan

Plans a water district's yearly flushing. Working outward from the source, it chooses stretches of
main, and the valves to turn so that each is scoured by water from pipes that are already clean. It
prints a card for each stretch, and says why any pipe had to be left.

    stet release -o out/flushplan
    out/flushplan example --source Tank

Each card looks like this one:

    == CARD 1 OF 5 =================================================================
    Pipe     From    To       Feet  Inches  Ft/s  Customers
    River    Square  Bridge  1,400       6  7.03         12
    Mill-Rd  Bridge  Mill    1,100       6  7.03          9

    [ ] 1. Close valve V4, on Oak at Mill.
    [ ] 2. Open hydrant H3 at Mill. Expect 620 gpm; the stretch needs 441.
    [ ] 3. Flush for 12 minutes, then close hydrant H3.

    Flushing time  12 minutes
    Water used     7,440 gallons
    Customers      21 on the stretch, and 14 beyond it by way of Elm, Quarry
    Valves after   V4 closed, until a later card

## Input
The folder has three CSV files, as in example/. A junction is any name that a pipe ends at. To put a
valve or a hydrant partway along a pipe, split the pipe there. Other columns are ignored. Headings,
`open` and `closed` may have any capitals, and two headings that differ only in those are refused.
So is a cell that runs over more than one line, in any column, or a ditto mark (") typed by hand.
A name is refused if it has nothing but spaces and the marks `"` `'` `“` `”` `‘` `’` `ʼ` `〃`, however
it was saved. Names such as `6" Main` and `O'Hara` are good.

Spell a junction the same way in every row. Two junctions whose names differ only in capitals, or in
straight or curly apostrophes, are refused. Any other mistyped name is a new junction, which can hide
a loop from the plan. That includes a letter of another alphabet that looks the same, such as a
Cyrillic A for a Latin one.

| File | Columns | Notes |
|-|-|-|
| pipes.csv | `pipe`, `from`, `to`, `length_ft`, `diameter_in`, `customers`, and optionally `flushed` | Lengths are whole feet. `flushed` is `yes` for a pipe that's already clean. |
| valves.csv | `valve`, `pipe`, `at`, `position`, `broken` | `at` is one end of the pipe. `position` is `open` or `closed`. `broken` is `yes`, `no` or blank. Mark any valve that mustn't be touched as broken. |
| hydrants.csv | `hydrant`, `at`, `flow_gpm` | Give the flow that it delivers through a single main. Pressure isn't modeled. |

| Option | Default | Meaning |
|-|-|-|
| `--source JUNCTION` | required | Where clean water comes in. Repeat it for several sources. |
| `--speed FT/S` | 5 | The speed that scours a pipe. |
| `--top-speed FT/S` | none | The most speed in any pipe of a stretch, from 0.01 to 100. Hydrants are throttled to keep to it. |
| `--turnovers N` | 2 | How many times each stretch's water is replaced. |
| `--stretch FEET` | 2500 | How long a stretch may get by passing a hydrant that could have ended it. |
| `--day MINUTES` | none | The most work in a day, from 1 to 1440. It divides the plan into days, and the options below need it. |
| `--day-water GALLONS` | no limit | The most that the tank can spare in a day, from 1 to 100000000. |
| `--card-time MINUTES` | 15 | To get to a card's hydrant and set up, from 0 to 1440. |
| `--valve-time MINUTES` | 10 | For each valve turn, from 0 to 1440. |

If a crew finds a broken valve, put the other valves back. Mark that one broken, and give the
position that it's stuck in. Then mark the finished pipes flushed, and run it again.

It exits with 0 if every pipe is covered, 1 if the plan leaves some (as the example's does), 2 for
bad input and 3 if the output couldn't be written. It takes about a second for 700 pipes, up to 15
seconds for 2,000, and up to about two minutes for 5,000, with or without pipes marked flushed.

## Top speed
With `--top-speed`, a card's flow is the most whole gallons a minute that keeps every pipe of its
stretch at or under that speed, and never more than the hydrant gives. At 10 ft/s, that's 391 gpm for
a 4-inch pipe and 881 for a 6-inch one. If it's less than the hydrant's flow, the card says:

    [ ] 1. Open hydrant H1 at Mill. Throttle it to 391 gpm; the stretch needs 196.

- The card's speeds, time and water come from that flow, and so do the totals and the days.
- An already flushed pipe in the stretch counts. **Pipes that only feed the stretch don't,** since
  the water may divide among them. So a narrow feed can still run faster than the top speed.
- The flow still has to scour the stretch's widest pipe, so pipes of very different sizes can't share
  a stretch. They're flushed another way if one is found, and are otherwise listed as left, along
  with the pipes that they feed.
- That can leave much of a district. At the usual `--speed` of 5, a 6-inch pipe needs 441 gpm, so it
  can only share a stretch with a 4-inch one if the top speed is 11.26 or more. A hydrant where the
  size changes also mends it.

## Working days
With `--day`, each day ends with every valve as it started, and a sheet comes before its first card:

    == DAY 1 OF 3 ==================================================================
    Cards          1 to 2
    Work time      95 minutes
    Water used     18,490 gallons
    Notify         100 customers on Main-1, Main-2, Oak, Mill-Rd, River, Elm,
                   Ridge-1, Ridge-2, Quarry

- A day's work is the card time and flushing time of its cards, plus the valve time of every turn on
  them. Its work and water may equal the limits, but never pass them.
- `Notify` names each pipe that has customers on or beyond any of the day's stretches.
- A flush that doesn't fit in a day is done another way if one is found: with fewer valves, or from
  another end, or at another hydrant. Otherwise its pipe is listed as left.
- A flush that turns no valve is never missed. Where valves are needed, the search is limited. From
  each end of a pipe it tries the stretches shortest first, and gives up once six of them have needed
  more turns than a day allows. So it can miss a longer stretch that needs fewer.
- Each morning has to close off the dirty mains afresh, and in a district with many loops that can
  take most of a day. If nearly every road has a main, eight hours may only reach the pipes near the
  source. A longer day or a shorter valve time reaches more.

With `--day`, 1,500 pipes take 2 to 10 seconds, or up to 25 if they're all in loops, even with flushed
trunks or several sources. 5,000 take up to about a minute, or about two if they're all in loops and
a scattered 80% are marked flushed.

## Narrow pipes
A hydrant can't give its flow through a pipe that's much too narrow. The tables have no pressures, so
there's one simple rule:
- A route from a source to the hydrant is as wide as its narrowest pipe, in the feed or the stretch.
- During a flush, the widest open route has to be more than half as wide as the stretch's widest
  pipe. Exactly half is too narrow. Valves that earlier cards left turned count.
- It's also enough to be as wide as the widest open route that the hydrant had before any valve was
  turned, since its flow was measured that way. A hydrant that had no water then gets no exception.

A pipe is flushed another way if one is found, and is otherwise listed as left. The rule has limits:
- It ignores length, height, roughness and pressure. A mile of 4-inch pipe may feed a 6-inch stretch
  and still not deliver the flow, so the crew should measure it. And a foot of 3-inch pipe rules out
  a flush that might have worked.
- Narrow routes side by side don't add up.
- The exception ignores length too. A hydrant behind 20 feet of 2-inch pipe may be fed through a mile
  of it.

## How far it can be trusted
**Checked on every run, by a check that's proved.** The planner isn't proved. Its plan is followed
step by step before anything is printed, and the program stops if it breaks a rule. It's proved that
if cards are printed, then doing their steps in order keeps these rules, for the network that was
read and the speeds that were asked for:
- Water can get from a source to each flushing hydrant. Every open route to that hydrant goes through
  flushed pipes only, and then along the whole stretch.
- One of those routes is wide enough, by the rule under "Narrow pipes".
- A card's flow is no more than its hydrant gives, and reaches the required speed in each pipe of its
  stretch.
- With `--top-speed`, that flow runs no pipe of the stretch too fast. Feed pipes aren't checked.
- A hydrant is only throttled if a gallon a minute more would pass the top speed.
- No broken valve is turned, and every valve ends where it started.
- Every pipe that had water at the start still has an open way from a source after each step.

With `--day`, the cards are checked again, and it's proved that if they're printed:
- Every card is in exactly one day, and when a day ends, every valve is as it started.
- The work and water worked out for each day's sheet are what its cards add up to, with the turns
  that put valves back. They're within the limits that were asked for.

**Proved outright.**
- The cards hold exactly the checked plan's steps, in order. A card's checklist has one instruction
  for each turn, with the valve's name and whether to open or close it, and two for the flush, with
  the hydrant's name, the card's flow, whether to throttle it, and the minutes. It has no others.
- Each pipe that didn't start flushed and is on no card is listed as left, once, and no other is.
- A card's time is the fewest whole minutes that replace its stretch's water as often as asked, with
  each pipe's volume rounded up to a gallon. Its water is the card's flow for that time.
- The report is all that's printed on standard output, and the program exits with 0 just when no pipe
  is left. Neither is promised if it exits with 3, for output that couldn't be written.

**Where the proofs stop.**
- They begin with the network once it has been read, and end with the words of each instruction,
  before those are wrapped into lines.
- They leave out pressure and the customers' own use. A hydrant is taken to give the flow in its table.
- They don't say that a pipe is flushed whenever it could be: a plan that left every pipe would meet
  them. The check is proved not to call a flow too slow if it has a ten-millionth to spare, but the
  planner's choice of hydrants is only tested.
- They don't say that the check accepts every sound plan, or that the program always gets as far as
  printing one.

**Only tested.**
- Reading the tables, writing out numbers and wrapping the lines.
- The rest of what's printed: the summary, each card's table of pipes, where a valve or hydrant is,
  the flow that a stretch needs, the customers, the valves that it leaves turned, and how its totals
  are shown.
- Whom a day's sheet says to notify, and how it shows its figures.
- That a day doesn't end while the next card would fit, and turns only valves that it needs. Very
  rarely, some other setting of the valves would have let that card's flush fit.
- That the rule on narrow pipes refuses nothing more than it should.
- The name and reason on the line for a pipe that's left. The reasons are compared with a plain
  model's on thousands of small networks. If a reason says that the only way found breaks a limit,
  that flush really does. On 5,000 tangled networks, no limit is blamed that can't bind.
- That no pipe is left if it has a sound flush that turns no valve. A model looks for one on every
  route, in 2,000 networks, half of them with looped villages.
- The planner, which is a limited search where valves are needed. It keeps about eight routes to each
  junction, tries up to 100 more ways to feed a stretch, and has the limit under "Working days". It
  cleans every pipe that an exhaustive search can on thousands of small networks, at many speeds, top
  speeds, turnovers, stretch lengths and lengths of day. Without days, it also finds a flush that was
  planted in each of 60,000 larger ones, among shortcuts that are too wide or too narrow. But it does
  now and then leave a pipe that could be flushed, and then its reason says what was or wasn't
  "found". It aims for few valve turns without promising the fewest.

Scripts also follow the built program's printed cards as a crew would, and check every rule against
the tables. Their districts have up to 1,750 pipes, and one of 1,500 is full of narrow ones. The
smaller ones have valves that start closed, several sources and pipes that start flushed. They
check the days too, of 300 small districts and two of 1,500 pipes or more, and the throttled flows
of 300 small ones and one of 1,500. test/times.py holds three awkward districts to the times above,
and slow/times.py, which the gate doesn't run, holds many more.
