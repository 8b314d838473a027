# Notes

## Rules that always hold
1. At every moment, the runners waiting, running and finished add up exactly to the field.
2. Nobody moves backward.
3. The SIMD loops put every runner on the same whole meter as the plain version does. `compare`'s only keeps which block that meter is in, and which water tables and roads it's past.
4. On a course of up to 100 km, nobody is placed short of a whole meter that the exact formula says they've reached, or more than a meter ahead. So a cut-off never moves a runner who has reached its meter by its minute.
5. A plan that overruns a road's closure permit, or moves a runner who was promised the road, is ruled out, and is never recommended. If any plans are left, the least crowded of them is recommended, unless the announced plan is among them and scores no more than `change_margin` above it. Then the announced plan is. An announcement changes nothing but that choice, on the last line of `compare`'s report.
6. No road reopens while a runner is on it, or has yet to reach it, unless it has a sidewalk and that runner has been moved.
7. A runner is moved at most once, by the earliest cut-off that they miss, and keeps their start and pace.
8. `compare`, `timeline` and `positions` accept and refuse the same entry lists. The same runners get the same report, the same timeline and the same places, in whatever order they're listed.
9. No figures are ever printed for a race file whose guns are more than 10 hours apart.
10. No `finish`, `under` or `time_limit` is read as 13 hours or more unless it's written with hours, minutes and seconds.

## Other rules
Runners and figures:
- A wave waits for one with an earlier gun to clear the line. A wave that takes nobody doesn't count toward a plan's last start.
- A runner is waiting up to and including the second that they start, and has finished from the second that they finish.
- A stretch or a road includes its `from` meter, and not its `to`.
- Water tables and roads miss nobody, even between the minutes.
- A density is rounded up to hundredths, a block's room is rounded down to whole runners, and the last finish is rounded up to a whole minute.
- A peak is given at the first time that it's reached. Water demand is for the minute that ends then.

Roads and the choice of a plan:
- A road closes at the last whole minute before the leader reaches it, even if the leader has been moved and the road has a sidewalk. Its cleanup begins at the first whole minute when it no longer waits for anyone, so it doesn't reopen between waves.
- A plan overruns a permit if the road reopens after the permit ends, counting the time to clean up. A runner who may reach the road before its permit begins rules a plan out too.
- Between plans that have the same score and move as many runners, the lower peak density wins, then the earlier last finish, then the one listed first.

Input:
- A heading may be in capitals, and have spaces around it. When a list is refused for a heading that contains "fade", the message gives the first one as it was written.
- When guns are too far apart, the message gives the earliest and the latest, each with the first listed plan that has it.
- Hours count on up to 99:59. A plan that would still be starting runners after that is bad input.
- A cut-off's `time` is read as a gun's is, and may be before the first gun or after the last finish. Its `after_last_start` is from 0:00 to 99:59, with no seconds.
- `announced` and `change_margin` can't be `null`. The margin is written in plain digits, as the file's other whole numbers are, and has to fit in a signed 64-bit integer.
- A plan's or a cut-off's name may begin or end with a no-break space.
- Also refused: a list with no runners, a blank or repeated bib, a second `bib`, `finish` or `fade` column, an unknown JSON field, anything past the finish, and hills or stretches that overlap. Roads may overlap.
- A course is at most 1,000 km, so that F32 can place runners to about a meter. A grade has one decimal place and is within ±100%. A width has two and is at most 10 km, and a comfortable density has two and is at most 10.
