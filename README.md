# Crowding along a marathon

`marathon` places every runner on the course minute by minute, under each of several plans for starting in waves. It reports crowding, peak demand at the water tables and when roads can reopen, and recommends the least crowded plan that keeps to the road permits and, if the race has [cut-offs](#cut-offs), to its time limit. Once you've [announced a plan](#an-announced-plan), it can stay with that one unless another is much better.

    stet build -o tmp/marathon
    tmp/marathon sample --runners 40000 > tmp/runners.csv
    tmp/marathon compare demo/race.json tmp/runners.csv

That works out about 90 million positions, in about 0.02 s. After tables for the stretches, water tables and roads, the report ends:

    Plan          Excess runner-minutes  Peak per m²  Last finish  Permits
    mass-start                  167,734         1.17        16:16  kept
    three-waves                  46,464         0.82        16:53  kept
    five-waves                    5,671         0.66        17:12  BROKEN
    slow-trickle                      0         0.41        18:03  BROKEN

    five-waves is ruled out: Park Drive reopens at 17:42, and its permit ends at 17:30.
    ...
    Recommended: three-waves

Two more commands print CSV about one plan: its figures for each minute, and every runner's place at one time.

    tmp/marathon timeline demo/race.json tmp/runners.csv --plan three-waves
    tmp/marathon positions demo/race.json tmp/runners.csv --plan three-waves --at 09:30

To guard spreadsheets, `positions` puts a `'` before a bib that could be taken for a formula, so it prints `-A` as `'-A`.

If every plan is ruled out, none is recommended and the exit code is 1. It's 2 for bad input, and 3 if output was lost. A closed pipe, as with `| head`, ends the program with 141.

## Input
**The runners** are a CSV file in UTF-8. `finish` is the expected time from line to line, as H:MM or H:MM:SS. H:MM only goes up to `12:59`. From `13:00` up it may be minutes and seconds, and is refused, so write `0:35:30` or `35:30:00`. `fade` is the percentage of their opening speed that the runner has lost by the finish, from 0 to 99. It's 10 if the cell is empty or the column is missing. Other columns are ignored. But a list that has `bib` and `finish` columns and no `fade` column is refused if another heading contains "fade", in capitals or not, as `fade %` does.

    bib,finish,fade
    101,3:12:30,6
    102,4:45,

**The race** is a JSON file such as [demo/race.json](demo/race.json). Places are whole meters from the start line, and times are HH:MM on a 24-hour clock. The hours count on past noon and midnight, so the gun after one at 12:30 is at 13:00, and not 1:00, and the gun after one at 23:30 is at 24:10, and not 00:10.

| Field | Holds |
|-|-|
| `name`, `length` | The length is 42195 if it's left out. |
| `comfortable_density` | Runners per m² above which a stretch is crowded, or 0.5 if it's left out. |
| `hills` | Optional. Each has `from`, `to` and a `grade` in percent, negative downhill. The rest is flat. |
| `stretches` | Where crowding is measured. Each has a `name`, `from`, `to` and a `width` in meters. |
| `water_tables` | Optional. Each has a `name` and `at`. |
| `roads` | Each has a `name`, `from`, `to` and `permit_until`, and may have `permit_from`, `cleanup_minutes` and `sidewalk`, which is false if it's left out. |
| `time_limit` | Written like `finish`. It's optional, unless there are cut-offs. |
| `cutoffs` | Optional. Each has a `name`, a meter `at` from 1 to the length, and exactly one of `time` (HH:MM) and `after_last_start` (H:MM). |
| `plans` | Each has a `name`, the `runners_per_minute` that cross the start line, and `waves`. |
| `announced` | Optional. The exact name of the plan whose start times have gone out to the runners. |
| `change_margin` | A whole number of excess runner-minutes, from 0 up, or 0 if it's left out. It's refused without `announced`. |

Waves are listed fastest first. Each has a `gun` time, and takes the remaining runners who expect to finish `under` a time, which is written like `finish`. The last has no `under`, and takes the rest.

A wave crosses the start line fastest first, and equal times go in order of bib. The bib with fewer bytes goes first, and bibs of one length go in order of their bytes, so 9, A, B, 10. Spaces and quotes around a cell don't count. So the entry list's order changes no answer, though `positions` prints its rows in that order.

A race file is refused if its earliest and latest guns are more than 10 hours apart. Every gun of every plan counts, even if its wave takes nobody. Within the 10 hours, guns may fire in any order. So a time that's miswritten but leaves the guns within 10 hours isn't caught, and the times of permits and cut-offs aren't checked this way.

A plan's or a cut-off's name is refused if it's empty, if it's repeated in its list, or if it begins or ends with a space or a tab. Spaces inside it are fine, and the names of other things aren't checked.

## Cut-offs
Without cut-offs, every road waits for the last runner, so one walker of 9:30 rules out all four of the demo's plans. [demo/cutoffs.json](demo/cutoffs.json) is the same race, with `"sidewalk": true` on two of its roads, and these:

    "time_limit": "7:00",
    "cutoffs": [
      {"name": "Old Town", "at": 14000, "time": "12:10"},
      {"name": "Finish", "at": 42195, "after_last_start": "7:00"}
    ],

To try it with that walker:

    tmp/marathon sample --runners 40000 > tmp/with-walker.csv
    echo 'walker,9:30,' >> tmp/with-walker.csv
    tmp/marathon compare demo/cutoffs.json tmp/with-walker.csv

The report now ends:

    Moved to the sidewalk   mass-start  three-waves   five-waves  slow-trickle
    Old Town                0 at 12:10   0 at 12:10   1 at 12:10  743 at 12:10
    Finish                 89 at 15:27  86 at 16:04  86 at 16:23    0 at 17:14

    Plan          Excess runner-minutes  Peak per m²  Last finish  Moved  Permits  Time limit
    mass-start                  167,734         1.17        17:57     89  kept     kept
    three-waves                  46,464         0.82        18:34     86  kept     kept
    five-waves                    5,671         0.66        18:53     87  kept     kept
    slow-trickle                      0         0.41        19:44    743  BROKEN   BROKEN

    ...
    slow-trickle is ruled out: Old Town moves 651 who would finish within the time limit.

    Recommended: five-waves

- **When.** A cut-off's `time` is the same in every plan. `after_last_start` counts from when the plan's last runner crosses the start line, rounded up to a whole minute.
- **Who is moved.** At that minute, everyone short of its meter is moved to the sidewalk, wherever they are, even if they're still waiting. A runner whom `positions` shows on that meter is safe. A runner is moved once, by the earliest cut-off that they miss, or in a tie the first listed. They keep their start and pace, so they still count toward crowding, water and the last finish.
- **Roads** close as they do without cut-offs. One with a sidewalk begins its cleanup at the first whole minute when everyone has left it or been moved, but never before it closes. One without still waits for everybody.
- **The promise.** Everyone whose expected time is the `time_limit` or less is promised the road, and a plan that moves any of them is ruled out. Between plans with the same score, the one that moves fewer wins.

With cut-offs, `timeline` gains a `moved` column, which counts everyone moved up to and including that minute, even if they've since finished. `positions` gains `moved_by`, which has the cut-off's name from its minute on. With none, or an empty list, `time_limit` and `sidewalk` change nothing.

## An announced plan
Two similar plans can trade places each time the entry list changes. Once the start times have gone out, say which plan they're from, and how many excess runner-minutes aren't worth a change:

    "announced": "three-waves",
    "change_margin": 500,

`compare` makes its usual choice, and changes to it only if its score is lower than the announced plan's by more than the margin. Saving exactly the margin isn't enough, and nor is winning a tie. The report's last line says which happened, and nothing else that any command prints is affected.

With those two lines in the example of cut-offs above, five-waves saves 40,793, so the report ends:

    Recommended: five-waves (instead of three-waves)

With a margin of 40793 or more, it stays. The line is the same when the announced plan is the usual choice too:

    Recommended: three-waves (as announced)

**An announced plan that's ruled out never stays,** whatever the margin. If it overruns a permit or moves a runner who was promised the road, `compare` changes to its usual choice, even if that's more crowded. If every plan is ruled out, it recommends none.

## The model
- **Pace.** A runner's effort falls steadily with time, by their fade, and they finish in exactly their expected time. Runners don't affect one another, so a high density shows where a jam would form, and not how it would spread.
- **Slope.** Each 1% uphill makes a meter take 3.3% more effort. Each 1% downhill saves 1.8%, down to -10%. That's a coaches' rule of thumb, and wasn't fitted to any race.
- **Whole meters.** On a course of up to 100 km, nobody is placed short of a whole meter that the exact formula says they've reached, so a runner who's exactly at a cut-off is safe. They may be placed up to a meter ahead. On a longer course, they're within about a meter either way.
- **Crowding.** Each stretch is cut evenly into blocks of at most 50 m. Every minute, the runners that a block has no comfortable room for are added to the plan's *excess runner-minutes*. The lowest total wins, so a long, mild squeeze can score worse than a short, severe one. Nothing is counted between the minutes, so a wave that takes less than a minute to pass a short stretch can be missed there altogether.

## Speed
On four cores with AVX-512, `compare` takes about 0.25 s and 8 MB for 55,000 runners under 200 plans, which is nearly 3 billion positions. With only AVX2 it takes about 0.6 s. test/big-city.sh makes that load. A list that isn't in order of bib takes about 2 ms and 1 MB more.

It still works out the position of every runner on the course at every minute. Runners who stay near each other are put in packs of 64 (src/packs.stet), and a pack can only be in a few blocks at a time (src/windows.stet). So its positions are compared with those blocks' edges in vectors, and counted as bits (src/sieve.stet). A field whose fades vary widely has longer packs, and can take twice the time.

Cut-offs are applied to the same packs (src/stragglers.stet). Six of them add about 30% to the time for that load, however many roads have sidewalks, and up to about 70% for a race with no stretches to measure.

`timeline` and `positions` use a simpler SIMD loop, which lists each runner's meter.

## What's proved, and what's tested
The proofs begin with the race and the runners as they were read, and end with the figures before they're printed. They say what's true whenever the program gives an answer.

Wherever they speak of a runner's place, they mean the *plain position*: the whole meter that `Pace.position` works out, one runner at a time. **On a course of up to 100 km, it's proved that this is never short of a whole meter that the exact formula has reached, and never more than a meter ahead.** So a cut-off there never moves a runner who has reached its meter by its minute. src/exact.stet has that formula. It shares the cost of a slope with the program, so that cost is only tested, and so is being within about a meter on a longer course.

Proved of every command:
- Nothing is printed on standard output for a race file that has two guns more than 10 hours apart. The check of the guns refuses no other race.

Proved of the plan that `compare` recommends:
- It never overruns a permit. No runner is on a road at any second before its permit begins. They've all left it, or been moved if it has a sidewalk, in time to clean up before the permit ends.
- Nobody who was promised the road misses any cut-off.
- A plan is ruled out only for breaking a permit or that promise. If any plans are left, one of them is recommended.
- With nothing announced, it has the lowest score of those that are left.
- An announced plan stays if it isn't ruled out, and no plan that's left scores lower by more than the margin. Otherwise the recommended plan has the lowest score of those that are left. Either way, it's never more than the margin above that lowest score.

Proved of `compare`'s figures, under every plan:
- A road is closed for the fewest whole minutes that cover every runner on it, and then the cleanup. A road with a sidewalk doesn't wait to reopen for those who have been moved.
- At every minute, each runner who has started is counted exactly once, as finished or in the part of the course where they are. So with those who are waiting, they add up exactly to the field.
- Scores, crowded minutes, peak densities, peak water demand, the times of those peaks, the last finish, and each cut-off's minute and counts are what you'd get by counting the runners one by one at each whole minute. src/figures.stet defines each one.
- Once the files have been accepted, `compare` refuses them only if a plan would still be starting runners after 99:59.

Proved of the model and the other commands:
- Nobody moves backward, and everyone finishes exactly their expected time after they start.
- Every command works out start times by the same rule. Nobody starts before their gun or out of turn, and the line never lets more than `runners_per_minute` through in 60 seconds.
- The ranking that `timeline` and `positions` start runners by has everyone once, fastest first and then in order of bib. That rests on a check of the sorted bibs as the program runs. That `compare` puts its runners in the same order is only tested.
- At every minute of `timeline`, the runners waiting, running and finished add up exactly to the field that it follows. That this is the whole entry list is only tested.
- The SIMD loop of `timeline` and `positions` puts every runner on their plain position.
- The cut-off that those two find for a runner is the earliest that the runner misses, or in a tie the first listed. Turning that into the `moved` and `moved_by` columns is only tested.

Only tested:
- Reading the files, including the refusals of a fade heading, a name, a time limit, a sidewalk, a cut-off, an announced plan or a margin, and which guns and plans a refusal names.
- That `compare`, `timeline` and `positions` accept and refuse the same entry lists. `compare` has a quicker reader, which is tested against the other two's. Only its handling of a time and a fade's digits is proved.
- That the entry list's order changes no answer, and that `positions` gives each row its own runner's place.
- Printing the results, including the exit code and the report's last line, which names the recommended plan and says whether it's the announced one.
- Which plan wins between equal scores, unless the announced plan stays.
- That `compare` as a whole gives what following each plan's timeline does.
- The densities and water demand that `timeline` prints, and each of its three counts taken alone.
- That `timeline` and `positions` follow the plan that's named, and show the right minutes.
- That a race without cut-offs prints none of their tables or columns.
- That announcing a plan changes only the report's last line, and nothing in `timeline` or `positions`.

Speed is only measured by hand.

Checked as the program runs:
- That the places where `compare` counts runners lose nothing to rounding when they're stored as F32s. Its proofs rest on that.
- That the bibs have been sorted into order, with none blank or repeated. That any other list passes this check is only tested.
- Indexes and sums that aren't proved safe. A failed check stops the program, and it isn't proved that none can fail.
