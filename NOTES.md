# Notes

## Open questions
SPEC.md leaves these open. Each has the answer that the program gives today.

- **How does slope change a pace?** Each 1% uphill makes a meter 3.3% harder, and each 1% downhill makes it 1.8% easier, down to -10%. That's a coaches' rule of thumb, and wasn't fitted to any race.
- **How bad is a crowd?** A plan is scored by the runners above a comfortable density, added up over the minutes. So a long, mild squeeze can score worse than a short, severe one. The peak density is reported beside it.
- **What overruns a permit?** Reopening after it ends, counting the time to clean up. A runner who may reach the road before its permit begins rules a plan out too.
- **What if every plan breaks a permit?** None is recommended.

## Rules that always hold
1. At every moment, the runners waiting, running and finished add up exactly to the field.
2. Nobody moves backward.
3. The SIMD loops put every runner on the same whole meter as the plain version does.
4. A plan that overruns a road's closure permit is never recommended.
5. No road reopens while a runner is on it, or has yet to reach it.
6. If any plan keeps to the permits, the least crowded of those is recommended.
