# flushplan

Once a year, a water district clears the sediment from its mains by opening hydrants, so that water
runs fast through a few pipes at a time. flushplan is a command that plans this work. You give it
tables of the district's pipes, valves and hydrants. It works outward from the source, and chooses
valves to close and hydrants to open so that each main is scoured by water from pipes that are
already clean. It prints a card for each flush, and says why any pipe had to be left.

Read [Limits](#limits) before you give a plan to a crew.

## Making a plan
From the project's top folder, build the program and plan the district in example/, whose water comes
in at Tank:

    stet release -o out/flushplan
    out/flushplan example --source Tank

It prints a summary, the pipes that are left, and then five cards. This is how it begins:

    == FLUSHING PLAN ===============================================================
    Pipes          8 to flush, 1 already flushed, 1 left
    Target         5 ft/s, for 2 turnovers of each stretch's water
    Cards          5, to be done in order
    Valve turns    8
    Flushing time  70 minutes
    Water used     34,170 gallons

    == PIPES LEFT UNFLUSHED ========================================================
    - Quarry: no stretch was found from it to a hydrant with enough flow (49 gpm or
      more)

    == CARD 1 OF 5 =================================================================
    Pipe     From    To       Feet  Inches  Ft/s  Customers
    River    Square  Bridge  1,400       6  7.03         12
    Mill-Rd  Bridge  Mill    1,100       6  7.03          9

    [ ] 1. Close valve V4, on Oak at Mill.
    [ ] 2. Open hydrant H3 at Mill. Expect 620 gpm; the stretch needs 441.
    [ ] 3. Flush for 12 minutes, then close hydrant H3.

    Flushing time  12 minutes
    Water used     7,440 gallons
    Customers      21 on the stretch, and 14 beyond it by way of Elm, Quarry
    Valves after   V4 closed, until a later card

The crew has to do the cards in order, since each relies on the pipes that earlier ones cleaned and
the valves that they left turned. If a crew finds a broken valve, put the other valves back. Mark that
one broken, and give the position that it's stuck in. Then mark the finished pipes flushed, and run
the program again.

The program exits with 0 if every pipe is covered, 1 if the plan leaves some (as the example's does),
2 for bad input and 3 if the output couldn't be written.

## The words that it uses
- A **junction** is any place where a pipe ends, and a **source** is a junction where clean water
  comes in.
- A **stretch** is the line of pipes that one card flushes. It ends at a hydrant, and all of that
  hydrant's water has to go through the whole of it. The first card's stretch is River and Mill-Rd.
- A stretch's **feed** is the pipes that bring water to it from a source. They have to be clean
  already, and the water may divide among them. The first card's feed is Trunk.
- A **turn** is opening or closing one valve. Every valve is put back, so using one takes two turns.
- A flow **scours** a pipe if it reaches the required speed there. Flows are in **gpm**, or US gallons
  a minute.
- A **turnover** is replacing all the water in a stretch once.
- A pipe is **left** if it's dirty and no card flushes it.

## The tables
The folder has three CSV files, as in example/. Any other columns in them are ignored.

| File | Columns | Notes |
|-|-|-|
| pipes.csv | `pipe`, `from`, `to`, `length_ft`, `diameter_in`, `customers`, and optionally `flushed` | `from` and `to` name junctions. `flushed` is `yes` for a pipe that's already clean, and `1` also means yes. |
| valves.csv | `valve`, `pipe`, `at`, `position`, `broken` | `at` is one end of the pipe. `position` is `open` or `closed`. `broken` is `yes` or `no`, and a blank means that the valve works. Mark any valve that mustn't be touched as broken. |
| hydrants.csv | `hydrant`, `at`, `flow_gpm` | Give the flow that the hydrant delivers through a single main. |

To put a valve or a hydrant partway along a pipe, split the pipe there. Headings, `open` and `closed`
may have any capitals. Spell a junction the same way in every row, and write numbers without commas.
[What the tables can hold](#what-the-tables-can-hold) says what's refused, and which slips aren't
caught.

## Options
| Option | Default | Meaning |
|-|-|-|
| `--source JUNCTION` | required | Where clean water comes in. Repeat it for several sources. |
| `--speed FT/S` | 5 | The speed that scours a pipe. |
| `--top-speed FT/S` | none | The most speed in any pipe of a stretch, from 0.01 to 100. Hydrants are throttled to keep to it. |
| `--turnovers N` | 2 | How many times each stretch's water is replaced. |
| `--stretch FEET` | 2500 | How long a stretch may get by passing a hydrant that could have ended it. |
| `--day MINUTES` | none | The most work in a day, from 1 to 1440. It divides the plan into days, and the options below need it. |
| `--day-water GALLONS` | no limit | The most that the tank can spare in a day, from 1 to 100000000. |
| `--card-time MINUTES` | 15 | The time to get to a card's hydrant and set up, from 0 to 1440. |
| `--valve-time MINUTES` | 10 | The time for each valve turn, from 0 to 1440. |

### Top speed
With `--top-speed`, a card's flow is the most whole gallons a minute that keeps every pipe of its
stretch at or under that speed, and never more than the hydrant gives. An already flushed pipe in the
stretch counts too. At 10 ft/s, that flow is 391 gpm for a 4-inch pipe and 881 for a 6-inch one. If
it's less than the hydrant's flow, the card tells the crew to throttle the hydrant, which means to
open it only partway:

    [ ] 1. Open hydrant H1 at Mill. Throttle it to 391 gpm; the stretch needs 196.

The card's speeds, time and water come from that flow, and so do the totals and the days.

### Working days
With `--day`, each day ends with every valve as it started, and a sheet comes before its first card.
This is the first sheet of `out/flushplan example --source Tank --day 120`:

    == DAY 1 OF 3 ==================================================================
    Cards          1 to 2
    Work time      95 minutes
    Water used     18,490 gallons
    Notify         100 customers on Main-1, Main-2, Oak, Mill-Rd, River, Elm,
                   Ridge-1, Ridge-2, Quarry

- A day's work is the card time and flushing time of its cards, plus the valve time of every turn on
  them. Its work and water may equal the limits, but never pass them.
- `Notify` names each pipe that has customers on or beyond any of the day's stretches.
- A flush that doesn't fit in a day is done another way if one is found: with fewer valves, or from
  another end, or at another hydrant. Otherwise its pipe is listed as left.

## Narrow pipes
A hydrant can't give its flow through a pipe that's much too narrow. The tables have no pressures, so
there's one simple rule:
- A route from a source to the hydrant is as wide as its narrowest pipe, in the feed or the stretch.
- During a flush, the widest open route has to be more than half as wide as the stretch's widest
  pipe. Exactly half is too narrow. Valves that earlier cards left turned count.
- As an exception, it's enough to be as wide as the widest open route that the hydrant had before any
  valve was turned, since its flow was measured that way. A hydrant that had no water then gets no
  exception.

If a flush would break the rule, its pipe is flushed another way if one is found, and is otherwise
listed as left.

## Limits

### A card's flow may not arrive
- Pressure and the customers' own use aren't modeled. A hydrant is taken to give the flow in its table.
- A card doesn't show how far its water comes, and closed valves can send it miles around.
- The rule on narrow pipes ignores length, height, roughness and pressure. A mile of 4-inch pipe may
  feed a 6-inch stretch and still not deliver the flow, so the crew should measure it.
- The rule's exception ignores length too. A hydrant behind 20 feet of 2-inch pipe may be fed through
  a mile of it.

### A plan can strain the district
- Without `--day`, many valves can stand closed at once, and the summary doesn't say how many. Each
  card lists the ones that it leaves turned.
- A valve that starts closed may be opened with no warning, unless it's marked broken. So mark one
  that has to stay closed, as at the edge of a pressure zone.
- `--top-speed` doesn't cover pipes that only feed the stretch, since the water may divide among them.
  So a narrow feed can still run faster than the top speed.

### A pipe that could be flushed may be left
- A flush that turns no valve is never missed, but where valves are needed, the search is limited. It
  keeps about eight routes to each junction, and tries up to 100 more ways to feed a stretch. So now
  and then it leaves a pipe that could be flushed, and then the reason says what was or wasn't
  "found". Running it again with the finished pipes marked often finds that pipe a flush.
- The order of the rows can change which pipes are left.
- The search aims for few valve turns, without promising the fewest.
- A foot of 3-inch pipe can rule out a flush that might have worked, and narrow routes side by side
  don't add up.
- With `--top-speed`, the flow still has to scour the stretch's widest pipe, so pipes of very different
  sizes can't share a stretch. They're flushed another way if one is found, and are otherwise listed
  as left, along with the pipes that they feed. That can leave much of a district. At the usual
  `--speed` of 5, a 6-inch pipe needs 441 gpm, so it can only share a stretch with a 4-inch one if the
  top speed is 11.26 or more. A hydrant where the size changes also mends it.
- With `--day`, the search tries the stretches from each end of a pipe shortest first, and gives up
  once six of them have needed more turns than a day allows. So it can miss a longer stretch that
  needs fewer.
- With `--day`, each morning has to close off the dirty mains afresh, and in a district with many
  loops that can take most of a day. If nearly every road has a main, eight hours may only reach the
  pipes near the source. A longer day or a shorter valve time reaches more.

### What the tables can hold
- Lengths are whole feet, and a diameter may have two decimals at most.
- Numbers mustn't have thousands commas, and that slip isn't always caught. The row `A,T,M,1,200,6,1`
  is read as one foot of 200-inch pipe that's already flushed, since `1` means yes.
- Two junctions whose names differ only in capitals, or in straight or curly apostrophes, are refused.
  Any other mistyped name is a new junction, which can hide a loop from the plan. That includes a
  letter of another alphabet that looks the same, such as a Cyrillic A for a Latin one.
- Two headings that differ only in capitals are refused. So is a cell that runs over more than one
  line, in any column, or a ditto mark (") typed by hand.
- A name is refused if it has nothing but spaces and the marks `"` `'` `“` `”` `‘` `’` `ʼ` `〃`, however
  it was saved. Names such as `6" Main` and `O'Hara` are good.

### How long it takes
- Without `--day`, it takes about a second for 700 pipes, up to 15 seconds for 2,000, and up to about
  two minutes for 5,000, with or without pipes marked flushed.
- With `--day`, 1,500 pipes take 2 to 10 seconds, or up to 25 if they're all in loops, even with
  flushed trunks or several sources. 5,000 take up to about a minute, or about two if they're all in
  loops and a scattered 80% are marked flushed.

## What's proved and what's only tested

### Checked on every run, by a check that's proved
The planner, which searches for the flushes, isn't proved. Its plan is followed step by step before
anything is printed, and the program stops if it breaks a rule. It's proved that if cards are printed,
then doing their steps in order keeps these rules, for the network that was read and the speeds that
were asked for:
- Water can get from a source to each flushing hydrant. Every open route to that hydrant goes through
  flushed pipes only, and then along the whole stretch.
- One of those routes is wide enough, by the rule under [Narrow pipes](#narrow-pipes).
- A card's flow is no more than its hydrant gives, and reaches the required speed in each pipe of its
  stretch.
- With `--top-speed`, that flow runs no pipe of the stretch too fast. Feed pipes aren't checked.
- A hydrant is only throttled if a gallon a minute more would pass the top speed.
- No broken valve is turned, and every valve ends where it started.
- Every pipe that had water at the start still has an open way from a source after each step.

With `--day`, the cards are checked again, and it's proved that if they're printed:
- Every card is in exactly one day, and when a day ends, every valve is as it started.
- The work and water worked out for each day's sheet are what its cards add up to, with the turns
  that put valves back. They're within the limits that were asked for.

### Proved outright
- The cards hold exactly the checked plan's steps, in order. A card's checklist has one instruction
  for each turn, with the valve's name and whether to open or close it, and two for the flush, with
  the hydrant's name, the card's flow, whether to throttle it, and the minutes. It has no others.
- Each pipe that didn't start flushed and is on no card is listed as left, once, and no other is.
- A card's time is the fewest whole minutes that replace its stretch's water as often as asked, with
  each pipe's volume rounded up to a gallon. Its water is the card's flow for that time.
- The report is all that's printed on standard output, and the program exits with 0 just when no pipe
  is left. Neither is promised if it exits with 3, for output that couldn't be written.

### Where the proofs stop
- They begin with the network once it has been read, and end with the words of each instruction,
  before those are wrapped into lines.
- They take each hydrant to give the flow in its table, as the planner does.
- They don't say that a pipe is flushed whenever it could be: a plan that left every pipe would meet
  them. The check is proved not to call a flow too slow if it has a ten-millionth to spare, but the
  planner's choice of hydrants is only tested.
- They don't say that the check accepts every sound plan, or that the program always gets as far as
  printing one.

### Only tested
- Tests cover reading the tables, writing out numbers and wrapping the lines.
- They cover the rest of what's printed: the summary, each card's table of pipes, where a valve or
  hydrant is, the flow that a stretch needs, the customers, the valves that a card leaves turned, and
  how its totals are shown. They also cover whom a day's sheet says to notify, and how it shows its
  figures.
- They check that a day doesn't end while the next card would fit, and turns only valves that it
  needs. Very rarely, some other setting of the valves would have let that card's flush fit.
- They check that the rule on narrow pipes refuses nothing more than it should.
- They check the name and reason on the line for a pipe that's left. The reasons are compared with a
  plain model's on thousands of small networks. If a reason says that the only way found breaks a
  limit, that flush really does. On 5,000 tangled networks, no limit is blamed that no flush could
  break.
- They check that no pipe is left if it has a sound flush that turns no valve. A model looks for one
  on every route, in 2,000 networks, half of them with looped villages.
- The planner cleans every pipe that an exhaustive search can on thousands of small networks, at many
  speeds, top speeds, turnovers, stretch lengths and lengths of day. Without days, it also finds a
  flush that was planted in each of 60,000 larger ones, among shortcuts that are too wide or too
  narrow.

Scripts also follow the built program's printed cards as a crew would, and check every rule against
the tables. Their districts have up to 1,750 pipes, and one of 1,500 is full of narrow ones. The
smaller ones have valves that start closed, several sources and pipes that start flushed. They
check the days too, of 300 small districts and two of 1,500 pipes or more, and the throttled flows
of 300 small ones and one of 1,500. test/times.py holds three awkward districts to the times above,
and slow/times.py, which has to be run by hand, holds many more.

## Changing the program
NOTES.md has the rules that a change must keep. `stet prove --thorough` proves the claims, and
`stet test --thorough --scripts` runs the tests and the scripts in test/.

In src/, main.stet reads the tables into the types of network.stet and district.stet. planner.stet
puts the flushes in order, and asks start_search.stet for each one. That takes its stretches from
stretches.stet, their feeds from feeds.stet, and their valves from isolation.stet or, with `--day`,
fitting.stet. plan.stet then checks the plan against rules.stet, and report.stet prints it.

A module's tests are beside it, and those that run the whole command are in src/command/, by subject.
model.tests is the slow model that the planner is compared with, and generators.tests makes up the
networks for that.
