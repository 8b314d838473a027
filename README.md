# Crowding along a marathon

`marathon` helps a race's organizer choose how to start the field in waves. You give it the runners' expected times, the course's hills and narrow stretches, the road permits and a few plans for starting. It places every runner on the course minute by minute under each plan, and reports the crowding, the peak demand at the water tables and when the roads can reopen. Then it recommends the least crowded plan that keeps to the permits.

A race may also have [cut-offs](#cut-offs) and a time limit. Once you've [announced a plan](#an-announced-plan), the program can stay with that one unless another is much better.

## A first race
This is a whole race file, which you can copy from [demo/starter.json](demo/starter.json) and change. It has one narrow bridge, one water table, one road and three plans.

    {
      "name": "River Marathon",
      "length": 42195,
      "stretches": [{"name": "Old Bridge", "from": 3000, "to": 3400, "width": 4}],
      "water_tables": [{"name": "Halfway", "at": 21100}],
      "roads": [{"name": "Quay Road", "from": 2000, "to": 8000, "permit_until": "10:30"}],
      "plans": [
        {"name": "together", "runners_per_minute": 1000, "waves": [{"gun": "08:00"}]},
        {"name": "two-waves", "runners_per_minute": 600,
          "waves": [{"gun": "08:00", "under": "4:15"}, {"gun": "08:20"}]},
        {"name": "trickle", "runners_per_minute": 120, "waves": [{"gun": "08:00"}]}
      ]
    }

Run these commands in the project's folder. They build the program, make up a list of 10,000 runners, and compare the plans.

    stet build -o tmp/marathon
    tmp/marathon sample --runners 10000 > tmp/runners.csv
    tmp/marathon compare demo/starter.json tmp/runners.csv

The last one prints this report:

    River Marathon: 10,000 runners over 42,195 m

    Peak runners per m²       together      two-waves        trickle
    Old Bridge (4 m)     0.90 at 08:22  0.69 at 08:44  0.25 at 09:11

    Minutes over 0.50 per m²  together  two-waves  trickle
    Old Bridge (4 m)                19         20        0

    Water: peak runners a minute      together     two-waves      trickle
    Halfway                       149 at 10:09  149 at 10:05  92 at 11:04

    Roads close and reopen     together    two-waves      trickle
    Quay Road               08:05-09:33  08:05-09:52  08:05-10:46

    Plan       Excess runner-minutes  Peak per m²  Last finish  Permits
    together                   4,907         0.90        16:00  kept
    two-waves                  1,268         0.69        16:19  kept
    trickle                        0         0.25        17:13  BROKEN

    trickle is ruled out: Quay Road reopens at 10:46, and its permit ends at 10:30.

    Recommended: two-waves

A plan's score is its *excess runner-minutes*, which is the number of runners who have no comfortable room, added up over every minute. Here trickle is the least crowded, but it keeps Quay Road closed for too long, so two-waves is recommended.

Two more commands print CSV about one plan. `timeline` gives its figures for each minute, and `positions` gives every runner's place at one time.

    tmp/marathon timeline demo/starter.json tmp/runners.csv --plan two-waves
    tmp/marathon positions demo/starter.json tmp/runners.csv --plan two-waves --at 09:30

To guard spreadsheets, `positions` puts a `'` before a bib that could be taken for a formula, so it prints `-A` as `'-A`.

If every plan is ruled out, none is recommended and the exit code is 1. It's 2 for bad input, and 3 if output was lost. A closed pipe, as with `| head`, ends the program with 141.

## Input
**The runners** are a CSV file in UTF-8. `finish` is the expected time from line to line, as H:MM or H:MM:SS. H:MM only goes up to `12:59`. From `13:00` up it may be minutes and seconds, and is refused, so write `0:35:30` or `35:30:00`. `fade` is the percentage of their opening speed that the runner has lost by the finish, from 0 to 99. It's 10 if the cell is empty or the column is missing. Other columns are ignored. But a list that has `bib` and `finish` columns and no `fade` column is refused if another heading contains "fade", in capitals or not, as `fade %` does.

    bib,finish,fade
    101,3:12:30,6
    102,4:45,

Spaces at the ends of a cell don't count, and nor do quotes around it, so `" A "` is the bib A. But a space outside the quotes is refused, so there can't be one between a comma and a quote.

**The race** is a JSON file such as the one above, or the larger [demo/race.json](demo/race.json). Places are whole meters from the start line, and times are HH:MM on a 24-hour clock. The hours count on past noon and midnight, so the gun after one at 12:30 is at 13:00, and not 1:00, and the gun after one at 23:30 is at 24:10, and not 00:10.

| Field | Holds |
|-|-|
| `name`, `length` | The length is 42195 if it's left out. |
| `comfortable_density` | Runners per m² above which a stretch is crowded, or 0.5 if it's left out. |
| `hills` | Optional. Each has `from`, `to` and a `grade` in percent, negative downhill. The rest is flat. |
| `stretches` | Where crowding is measured. Each has a `name`, `from`, `to` and a `width` in meters. |
| `water_tables` | Optional. Each has a `name` and `at`. |
| `roads` | Each has a `name`, `from`, `to` and `permit_until`, and may have `permit_from`, `cleanup_minutes` and `sidewalk`, which is false if it's left out. |
| `time_limit` | Written like `finish`. It's optional, unless there are cut-offs. |
| `cutoffs` | Optional. Each has a `name`, a meter `at` from 1 to the length, and exactly one of `time` (HH:MM) and `after_last_start` (H:MM). |
| `plans` | Each has a `name`, the `runners_per_minute` that cross the start line, and `waves`. |
| `announced` | Optional. The exact name of the plan whose start times have gone out to the runners. |
| `change_margin` | A whole number of excess runner-minutes, from 0 up, or 0 if it's left out. It's refused without `announced`. |

Waves are listed fastest first. Each has a `gun` time, and takes the remaining runners who expect to finish `under` a time, which is written like `finish`. The last has no `under`, and takes the rest.

A wave crosses the start line fastest first, and equal times go in order of bib. The bib with fewer bytes goes first, and bibs of one length go in order of their bytes, so 9, A, B, 10. So the entry list's order changes no answer, though `positions` prints its rows in that order.

A race file is refused if its earliest and latest guns are more than 10 hours apart. Every gun of every plan counts, even if its wave takes nobody. Within the 10 hours, guns may fire in any order. So a time that's miswritten but leaves the guns within 10 hours isn't caught, and the times of permits and cut-offs aren't checked this way.

A plan's or a cut-off's name is refused if it's empty, if it's repeated in its list, or if it begins or ends with a space or a tab. Spaces inside it are fine, and the names of other things aren't checked.

## Cut-offs
Without cut-offs, every road waits for the last runner, so one walker of 9:30 rules out all four plans in demo/race.json. [demo/cutoffs.json](demo/cutoffs.json) is the same race, with `"sidewalk": true` on two of its roads, and these:

    "time_limit": "7:00",
    "cutoffs": [
      {"name": "Old Town", "at": 14000, "time": "12:10"},
      {"name": "Finish", "at": 42195, "after_last_start": "7:00"}
    ],

To try it with that walker:

    tmp/marathon sample --runners 40000 > tmp/with-walker.csv
    echo 'walker,9:30,' >> tmp/with-walker.csv
    tmp/marathon compare demo/cutoffs.json tmp/with-walker.csv

The report now ends:

    Moved to the sidewalk   mass-start  three-waves   five-waves  slow-trickle
    Old Town                0 at 12:10   0 at 12:10   1 at 12:10  743 at 12:10
    Finish                 89 at 15:27  86 at 16:04  86 at 16:23    0 at 17:14

    Plan          Excess runner-minutes  Peak per m²  Last finish  Moved  Permits  Time limit
    mass-start                  167,734         1.17        17:57     89  kept     kept
    three-waves                  46,464         0.82        18:34     86  kept     kept
    five-waves                    5,671         0.66        18:53     87  kept     kept
    slow-trickle                      0         0.41        19:44    743  BROKEN   BROKEN

    ...
    slow-trickle is ruled out: Old Town moves 651 who would finish within the time limit.

    Recommended: five-waves

- **When.** A cut-off's `time` is the same in every plan. `after_last_start` counts from when the plan's last runner crosses the start line, rounded up to a whole minute.
- **Who is moved.** At that minute, everyone short of its meter is moved to the sidewalk, wherever they are, even if they're still waiting. A runner whom `positions` shows on that meter is safe. A runner is moved once, by the earliest cut-off that they miss, or in a tie the first listed. They keep their start and pace, so they still count toward crowding, water and the last finish.
- **Roads** close as they do without cut-offs. One with a sidewalk begins its cleanup at the first whole minute when everyone has left it or been moved, but never before it closes. One without still waits for everybody.
- **The promise.** Everyone whose expected time is the `time_limit` or less is promised the road, and a plan that moves any of them is ruled out. Between plans with the same score, the one that moves fewer wins.

With cut-offs, `timeline` gains a `moved` column, which counts everyone moved up to and including that minute, even if they've since finished. `positions` gains `moved_by`, which has the cut-off's name from its minute on. With none, or an empty list, `time_limit` and `sidewalk` change nothing.

## An announced plan
Two similar plans can trade places each time the entry list changes. Once the start times have gone out, say which plan they're from, and how many excess runner-minutes aren't worth a change:

    "announced": "three-waves",
    "change_margin": 500,

`compare` makes its usual choice, and changes to it only if its score is lower than the announced plan's by more than the margin. Saving exactly the margin isn't enough, and nor is winning a tie. The report's last line says which happened, and nothing else that any command prints is affected.

With those two lines in the example of cut-offs above, five-waves saves 40,793, so the report ends:

    Recommended: five-waves (instead of three-waves)

With a margin of 40793 or more, it stays. The line is the same when the announced plan is the usual choice too:

    Recommended: three-waves (as announced)

**An announced plan that's ruled out never stays,** whatever the margin. If it overruns a permit or moves a runner who was promised the road, `compare` changes to its usual choice, even if that's more crowded. If every plan is ruled out, it recommends none.

## The model
- **Pace.** A runner's effort falls steadily with time, by their fade, and they finish in exactly their expected time. Runners don't affect one another, so a high density shows where a jam would form, and not how it would spread.
- **Slope.** Each 1% uphill makes a meter take 3.3% more effort. Each 1% downhill saves 1.8%, down to -10%. That's a coaches' rule of thumb, and wasn't fitted to any race.
- **Whole meters.** On a course of up to 100 km, nobody is placed short of a whole meter that the exact formula says they've reached, so a runner who's exactly at a cut-off is safe. They may be placed up to a meter ahead. On a longer course, they're within about a meter either way.
- **Crowding.** Each stretch is cut evenly into blocks of at most 50 m. Every minute, the runners that a block has no comfortable room for are added to the plan's *excess runner-minutes*. The lowest total wins, so a long, mild squeeze can score worse than a short, severe one. Nothing is counted between the minutes, so a wave that takes less than a minute to pass a short stretch can be missed there altogether.

## What you can rely on
The compiler proves some things for every race, and the rest is only tested. The proofs begin with the race and the runners as they were read, and end with the figures before they're printed. They hold whenever the program gives an answer. They're about the model above, so they can't tell you that real runners will keep to it.

### Proved
- **The recommended plan keeps to every permit.** No runner is on a road at any second before its permit begins. They've all left it, or been moved if it has a sidewalk, in time to clean up before the permit ends.
- **It keeps the promise.** Nobody who was promised the road misses a cut-off.
- **It's the least crowded plan that does both,** unless the announced plan stays. That happens just when the announced plan does both too, and no other that does scores lower by more than the margin. If any plan does both, one is recommended.
- **`compare`'s figures are what you'd get by counting the runners one by one** at each whole minute. That covers the scores, the crowded minutes, the peaks of density and water demand with their times, the last finish, and each cut-off's minute and counts.
- **A road is closed for the fewest whole minutes** that cover every runner whom it has to wait for, and then the cleanup.
- **Nobody is lost or counted twice.** At every minute, the runners waiting, running and finished add up exactly to the field that `compare` or `timeline` follows.
- **Nobody moves backward,** and everyone finishes exactly their expected time after they start. The fast loops that place many runners at once agree with the plain formula for one runner.
- **On a course of up to 100 km, nobody is placed short** of a whole meter that the exact formula has reached, or more than a meter ahead. So a cut-off there never moves a runner who has reached its meter by its minute.
- **The start is fair.** Every command works out start times by the same rule. Nobody starts before their gun or ahead of a faster runner in their wave, and the line never lets more than `runners_per_minute` through in 60 seconds.
- **No figures are printed if two guns are more than 10 hours apart,** and that check refuses no other race. Once the files have been accepted, `compare` refuses them only if a plan would still be starting runners after 99:59.

### Only tested
- Reading the two files is tested. That includes their other refusals and the words of each, and that every command accepts and refuses the same entry lists.
- Printing is tested. That includes the exit code, the report's last line, and that a race without cut-offs prints none of their tables or columns.
- It's tested that every command starts equal times in order of bib, so that the entry list's order changes no answer.
- It's tested which plan wins between equal scores when no announced plan stays, and that an announcement changes only the report's last line.
- Most of what `timeline` and `positions` print is only tested. That includes their following the named plan and the whole entry list, the minutes that they show, each count taken alone, the densities, the water demand, the `moved` and `moved_by` columns, and each row getting its own runner's place. So is their agreement with `compare` as a whole.
- The cost of a slope is tested, and so is being within about a meter on a course of over 100 km.

### Checked as the program runs
The proofs rest on two checks that are made on every run. One is that the bibs have been sorted, with none blank or repeated. The other is that the places where `compare` counts runners lose nothing to rounding. Indexes and sums that aren't proved safe are checked too. A failed check stops the program, and it isn't proved that none can fail.

## Speed
Speed is only measured by hand. On four cores with AVX-512, `compare` takes about 0.02 s for 40,000 runners in demo/race.json. It takes about 0.25 s and 8 MB for 55,000 runners under 200 plans, which is nearly 3 billion positions, or about 0.6 s with only AVX2. test/big-city.sh makes that load.

A list that isn't in order of bib takes about 2 ms and 1 MB more, and a field whose fades vary widely can take twice the time. Six cut-offs add about 30% to that load, however many roads have sidewalks, and up to about 70% for a race with no stretches to measure.

## A map of src/, for a programmer
Every command starts in main.stet, which is the only file that reads or prints. `sample` then runs only sample.stet. The other three read the race in race.stet, with the types in course.stet, crowding.stet, cutoffs.stet, waves.stet and times.stet.

**`compare`** works out the position of every runner on the course at every minute, but only keeps which part of the course they're in.

| Step | Files |
|-|-|
| It reads the runners, and puts them in order of bib. | forecasts.stet, bibs.stet. A rare or faulty list goes through runners.stet and start_list.stet. |
| It cuts the course into cells, at each block's edge and each water table. | course.stet, crowding.stet, cells.stet, formula.stet |
| It puts runners who stay near each other in packs of 64. | packs.stet, radix.stet |
| It follows each plan, on all cores. | outcomes.stet, sweep.stet |
| It starts the waves. The part of a pack that's in one wave is a squad. | waves.stet, squads.stet |
| It finds each squad's window, which is the few cells that it can be in. The sieve compares the squad with those cells' edges in vectors, and counts the runners as bits. | tally.stet, windows.stet, sieve.stet |
| It applies the cut-offs, and closes the roads. | cutoffs.stet, stragglers.stet, sweep.stet, roads.stet |
| It recommends a plan, and writes the report. | choice.stet, report.stet, grid.stet |

**`timeline` and `positions`** use a simpler SIMD loop, which lists each runner's meter.

| Step | Files |
|-|-|
| They read the runners. | runners.stet |
| They rank the runners, and start them. | start_list.stet, bibs.stet, waves.stet |
| They place the runners, and find who's moved. | course.stet, pace.stet, field.stet, cutoffs.stet |
| `timeline` counts them at each minute. | timeline.stet, census.stet, crowding.stet |
| They write the CSV. | exports.stet |

**No command runs these,** which only check the rest. Keep them apart from the code that they check, however alike they look. The same goes for any `spec fn` or `proof fn`.
- figures.stet defines each of `compare`'s figures by `Pace.position`, which places one runner at a time. exact.stet has the formula with no rounding.
- plain.stet has the plain version of `compare`, which the real one is tested against.
- proofs/ has the lemmas.
- A module's tests are in the .tests file beside it, and they share fixtures.tests. main.tests and end_to_end/ run whole commands, and the scripts in test/ run the built program.

A change has to pass `stet prove --thorough`, and then `stet test --thorough --scripts`. [NOTES.md](NOTES.md) has the rules that must always hold, and the smaller ones that this page leaves out.
