# Reviews

## 2027-01-09, at 764bfc4
**No bug was found.** All of this was run through the built program.

### What was tried
- 4,000 generated races against a separate model, written from README.md's rules. They had ties, empty waves, guns out of order, hills, cut-offs, sidewalks, and margins at the saving and one either side of it. Every figure in `compare`'s tables, its last line, `timeline` and `moved_by` agreed. On hills and at a meter's edge, the model took the meter from `positions`, after checking that it was within one of the exact formula's.
- About 60 odd entry lists and 6,000 randomly damaged ones. `compare` accepted and refused the same ones as the command that it was checked against, `positions` or `timeline`.
- About 45 odd race files, and names with control characters, wide letters and emoji.
- Files cut short, a link, a pipe, a full disk and a closed output.
- 2 million runners, 20,000 plans, 22,000 waves, 42,195 cut-offs, 42,195 stretches, and 1,000 km at ±100% with times up to 99:59. Nothing panicked or took over 8 s. Six cut-offs added at most 66% to `compare`'s time.
- README.md's two reports, the 16 examples and the ticket's 8 cases.

### For the owner to decide
README.md or NOTES.md allows each of these, but each could hurt a user.

1. **A runner who is exactly on a meter can be placed one short of it, and that can rule a plan out.** With the entry `1,1:40,0` (bib, finish, fade) and this race, the runner is exactly at 5,000 m at 08:50:

       {"name": "Ten", "length": 10000, "stretches": [], "roads": [], "time_limit": "1:40",
        "cutoffs": [{"name": "Half", "at": 5000, "after_last_start": "0:50"}],
        "plans": [{"name": "a", "runners_per_minute": 60, "waves": [{"gun": "08:00"}]}]}

   `positions` shows 4999, and `compare` says "Half moves 1 who would finish within the time limit", recommends nothing and exits with 1. In the same way, a road that ends at 5,000 m reopens at 08:51, and breaks a permit that ends at 08:50. It isn't a rare rounding: an even 0:10 over 1,000 m shows 99, 199, 299 and so on at every minute. It takes round figures and a start on a whole minute, such as a pacer at the time limit and a cut-off set at that pace. It isn't counted as a bug, since README.md allows about a meter, and the ticket for cut-offs goes by what `positions` shows. Should such a runner be safe?
2. **A miswritten time can still get a plan recommended that breaks a permit, with no warning.** The limit of 10 hours is the owner's own. These have runners of 3:00 and 5:00, and a road from 36,000 m to the finish. Each is recommended as written, and ruled out once it's corrected:
   - A gun at 23:30, and a `permit_from` of 02:30 for 26:30. The road closes at 26:02.
   - Guns at 10:30 (`under` 4:00) and 1:00 for 13:00, and a permit until 17:00. The road really reopens at 18:00.
   - A single gun at 00:10 for 24:10, and a permit until 29:00. The road really reopens at 29:11.
3. **A crowd between the minutes can be missed altogether.** The owner has accepted this before. Take the sample's 40,000, and a stretch 4 m wide from meter 5 to 45. Forty waves of about 1,000, two minutes apart at 2,000 a minute, show a peak of 0.00 and are recommended. A steady 500 a minute, which is a quarter of that flow, shows 1.11 and loses.
4. **An announced plan that's ruled out is dropped, whatever the margin.** In demo/race.json, announcing five-waves (5,676) with a margin of 1,000,000 gives three-waves (46,463), and the report names the broken permit. That follows SPEC.md, and is still the open question in NOTES.md.
5. **Two plans can look alike,** which the owner has also accepted. If the demo's three-waves is renamed "mass-start" with a no-break space after it, the last line seems to recommend the most crowded plan.
