# Crowding along a marathon

`marathon` places every runner on the course minute by minute, under each of several plans for starting in waves. It reports crowding, peak demand at the water tables and when roads can reopen, and recommends the least crowded plan that keeps to the road permits.

    stet build -o tmp/marathon
    tmp/marathon sample --runners 40000 > tmp/runners.csv
    tmp/marathon compare demo/race.json tmp/runners.csv

That works out about 90 million positions, in about 0.02 s. After tables for the stretches, water tables and roads, the report ends:

    Plan          Excess runner-minutes  Peak per m²  Last finish  Permits
    mass-start                  167,740         1.17        16:16  kept
    three-waves                  46,463         0.82        16:53  kept
    five-waves                    5,676         0.66        17:12  BROKEN
    slow-trickle                      0         0.41        18:03  BROKEN

    five-waves is ruled out: Park Drive reopens at 17:42, and its permit ends at 17:30.
    ...
    Recommended: three-waves

Two more commands print CSV about one plan: its figures for each minute, and every runner's place at one time.

    tmp/marathon timeline demo/race.json tmp/runners.csv --plan three-waves
    tmp/marathon positions demo/race.json tmp/runners.csv --plan three-waves --at 09:30

The exit code is 1 if every plan breaks a permit, 2 for bad input, and 3 if output was lost.

## Input
**The runners** are a CSV file. `finish` is the expected time from line to line, as H:MM or H:MM:SS. `fade` is the percentage of their opening speed that the runner has lost by the finish, from 0 to 99. It's 10 if the cell is empty or the column is missing. Other columns are ignored.

    bib,finish,fade
    101,3:12:30,6
    102,4:45,

**The race** is a JSON file such as [demo/race.json](demo/race.json). Places are whole meters from the start line, and times are HH:MM.

| Field | Holds |
|-|-|
| `name`, `length` | The length is 42195 if it's left out. |
| `comfortable_density` | Runners per m² above which a stretch is crowded, or 0.5 if it's left out. |
| `hills` | Optional. Each has `from`, `to` and a `grade` in percent, negative downhill. The rest is flat. |
| `stretches` | Where crowding is measured. Each has a `name`, `from`, `to` and a `width` in meters. |
| `water_tables` | Optional. Each has a `name` and `at`. |
| `roads` | Each has a `name`, `from`, `to` and `permit_until`, and may have `permit_from` and `cleanup_minutes`. |
| `plans` | Each has a `name`, the `runners_per_minute` that cross the start line, and `waves`. |

Waves are listed fastest first. Each has a `gun` time, and takes the remaining runners who expect to finish `under` a time. The last has no `under`, and takes the rest.

## The model
- **Pace.** A runner's effort falls steadily with time, by their fade, and they finish in exactly their expected time. Runners don't affect one another, so a high density shows where a jam would form, and not how it would spread.
- **Slope.** Each 1% uphill makes a meter take 3.3% more effort. Each 1% downhill saves 1.8%, down to -10%.
- **Crowding.** Each stretch is cut evenly into blocks of at most 50 m. Every minute, the runners that a block has no comfortable room for are added to the plan's *excess runner-minutes*. The lowest total wins.

## Speed
On four cores with AVX-512, `compare` takes about 0.25 s and 7 MB for 55,000 runners under 200 plans, which is nearly 3 billion positions. With only AVX2 it takes about 0.6 s. test/big-city.sh makes that load.

It still works out the position of every runner on the course at every minute. Runners who stay near each other are put in packs of 64 (src/packs.stet), and a pack can only be in a few blocks at a time (src/windows.stet). So its positions are compared with those blocks' edges in vectors, and counted as bits (src/sieve.stet). A field whose fades vary widely has longer packs, and can take twice the time.

`timeline` and `positions` use a simpler SIMD loop, which lists each runner's meter.

## What's proved, and what's tested
Proved, for every run that finishes:
- `compare` never recommends a plan whose closures, as it reports them, overrun a permit. If any plans keep their permits, it recommends one of them with the lowest score.
- Nobody moves backward, and everyone finishes exactly their expected time after they start.
- At every minute of `timeline`, the runners waiting, running and finished add up exactly to the field.
- The SIMD loop of `timeline` and `positions` puts every runner on the same whole meter as the plain version, which places one at a time. The two share each runner's pace and the table of the hills.
- In the plain comparison, which follows each plan's timeline, no runner is on a road at any second before its closing time, and they've all left it in time to clean up before it reopens. No command runs that comparison.

Only tested:
- `compare` gives the same figures as the plain comparison. So it's only tested that its own SIMD loop counts every runner in the block that has their plain position, and that no runner is on a road outside the closures that it reports.
- Positions are within about a meter of the exact formula, including for 40,003 runners in the built program.
- Start times, densities, scores and water demand, and that a closure is no longer than it has to be.
- Breaking ties, reading the files and printing the results. `compare` has a quicker reader and printer, which are tested against plain ones.

Indexes and sums that aren't proved safe are checked as the program runs.
