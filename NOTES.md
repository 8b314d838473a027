# Notes

## Open questions
- **Should other blanks at the end of a plan's name be refused too?** Only spaces and tabs are. So a name that's pasted with a no-break space after it is accepted, and looks in the report like the same name without one.

## Rules that always hold
1. At every moment, the runners waiting, running and finished add up exactly to the field.
2. Nobody moves backward.
3. The SIMD loops put every runner on the same whole meter as the plain version does. `compare`'s only keeps which block that meter is in, and which water tables and roads it's past.
4. A plan that overruns a road's closure permit is never recommended.
5. No road reopens while a runner is on it, or has yet to reach it.
6. If any plan keeps to the permits, the least crowded of those is recommended.
7. No figures are ever printed for a race file whose guns are more than 10 hours apart.
8. `compare`, `timeline` and `positions` accept and refuse the same entry lists.

## Other rules
- A wave crosses the start line fastest first, and equal times go in the entry list's order.
- A wave waits for one with an earlier gun to clear the line.
- When guns are too far apart, the message gives the earliest and the latest, each with the first listed plan that has it.
- A heading may be in capitals, and have spaces around it. When a list is refused for a heading that contains "fade", the message gives the first one as it was written.
- A runner is waiting up to and including the second that they start, and has finished from the second that they finish.
- A stretch or a road includes its `from` meter, and not its `to`.
- Water tables and roads miss nobody, even between the minutes.
- A density is rounded up to hundredths, and a block's room is rounded down to whole runners.
- The last finish is rounded up to a whole minute.
- A peak is given at the first time that it's reached. Water demand is for the minute that ends then.
- A road closes at the last whole minute before the leader reaches it. Its cleanup begins at the first whole minute when everyone has left it. It doesn't reopen between waves.
- A plan overruns a permit if the road reopens after the permit ends, counting the time to clean up. A runner who may reach the road before its permit begins rules a plan out too.
- Between plans with the same score, the lower peak density wins, then the earlier last finish, then the one listed first.
- Hours count on past midnight, up to 99:59. A plan that would still be starting runners after that is bad input.
- Also refused: an empty field, a blank or repeated bib, a second `bib`, `finish` or `fade` column, a repeated plan name, an unknown JSON field, anything past the finish, and hills or stretches that overlap. Roads may overlap.
- A course is at most 1,000 km, so that F32 can place runners to about a meter. A grade has one decimal place and is within ±100%. A width has two and is at most 10 km, and a comfortable density has two and is at most 10.
