# flushplan

Plans a water district's yearly flushing. Working outward from the source, it chooses stretches of
main, and the valves to turn so that each is scoured by water from pipes that are already clean. It
prints a card for each stretch, and says why any pipe had to be left.

    stet release -o out/flushplan
    out/flushplan example --source Tank

Each card looks like this one:

    == CARD 1 OF 5 =================================================================
    Pipe     From    To       Feet  Inches  Ft/s  Customers
    River    Square  Bridge  1,400       6  7.03         12
    Mill-Rd  Bridge  Mill    1,100       6  7.03          9

    [ ] 1. Close valve V4, on Oak at Mill.
    [ ] 2. Open hydrant H3 at Mill. Expect 620 gpm; the stretch needs 441.
    [ ] 3. Flush for 12 minutes, then close hydrant H3.

    Flushing time  12 minutes
    Water used     7,440 gallons
    Customers      21 on the stretch, and 14 beyond it by way of Elm, Quarry
    Valves after   V4 closed, until a later card

## Input
The folder has three CSV files, as in example/. A junction is any name that a pipe ends at. To put a
valve or a hydrant partway along a pipe, split the pipe there. Other columns are ignored.

| File | Columns | Notes |
|-|-|-|
| pipes.csv | `pipe`, `from`, `to`, `length_ft`, `diameter_in`, `customers`, and optionally `flushed` | Lengths are whole feet. `flushed` is `yes` for a pipe that's already clean. |
| valves.csv | `valve`, `pipe`, `at`, `position`, `broken` | `at` is one end of the pipe. `position` is `open` or `closed`. `broken` is `yes`, `no` or blank. Mark any valve that mustn't be touched as broken. |
| hydrants.csv | `hydrant`, `at`, `flow_gpm` | Give the flow that it delivers through a single main. Pressure isn't modeled. |

| Option | Default | Meaning |
|-|-|-|
| `--source JUNCTION` | required | Where clean water comes in. Repeat it for several sources. |
| `--speed FT/S` | 5 | The speed that scours a pipe. |
| `--turnovers N` | 2 | How many times each stretch's water is replaced. |
| `--stretch FEET` | 2500 | How long a stretch may get by passing a hydrant that could have ended it. |

If a crew finds a broken valve, put the other valves back, mark that one broken and the finished
pipes flushed, and run it again.

It exits with 0 if every pipe is covered, 1 if the plan leaves some (as the example's does), 2 for
bad input and 3 if the output couldn't be written. It takes under a second for 700 pipes, a few
seconds for 2,000, and up to a minute for 5,000.

## How far it can be trusted
**Checked on every run.** Before anything is printed, the plan is followed step by step, and the
program stops if it breaks a rule. It's proved that in any plan that passes this check:
- Every open route from a source to a flushing hydrant is made of flushed pipes and then exactly the
  stretch. So no water comes through a dirty pipe, and none gets around the stretch.
- A pipe counts as clean only if it started so, or was in a stretch whose hydrant's flow reaches the
  required speed in its diameter.
- No broken valve is turned, and every valve ends where it started.

The same check makes sure that water reaches each hydrant, and that no turn cuts off a pipe that had
water. Those two parts are tested, and not proved.

**Proved outright.** The speed test accepts any flow that has a ten-millionth to spare. A flushing
time is the fewest whole minutes that give the turnovers of the volume that it's asked about.

**Only tested.** Reading the tables, copying the plan onto the cards, volumes, customer counts and
the list of pipes that are left. So is the planner, which is a limited search. It cleans every pipe
that an exhaustive search can on thousands of small networks, but that isn't guaranteed, and it aims
for few valve turns without promising the fewest.
