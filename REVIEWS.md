# Reviews

## 2027-01-09, at 764bfc4
**No bug was found.** All of this was run through the built program.

### What was tried
- 4,000 generated races against a separate model, written from README.md's rules. They had ties, empty waves, guns out of order, hills, cut-offs, sidewalks, and margins at the saving and one either side of it. Every figure in `compare`'s tables, its last line, `timeline` and `moved_by` agreed. On hills and at a meter's edge, the model took the meter from `positions`, after checking that it was within one of the exact formula's.
- About 60 odd entry lists and 6,000 randomly damaged ones. `compare` accepted and refused the same ones as the command that it was checked against, `positions` or `timeline`.
- About 45 odd race files, and names with control characters, wide letters and emoji.
- Files cut short, a link, a pipe, a full disk and a closed output.
- 2 million runners, 20,000 plans, 22,000 waves, 42,195 cut-offs, 42,195 stretches, and 1,000 km at ±100% with times up to 99:59. Nothing panicked or took over 8 s. Six cut-offs added at most 66% to `compare`'s time.
- README.md's two reports, the 16 examples and the ticket's 8 cases.

### For the owner to decide
README.md or NOTES.md allows each of these, but each could hurt a user.

1. **A runner who is exactly on a meter can be placed one short of it, and that can rule a plan out.** With the entry `1,1:40,0` (bib, finish, fade) and this race, the runner is exactly at 5,000 m at 08:50:

       {"name": "Ten", "length": 10000, "stretches": [], "roads": [], "time_limit": "1:40",
        "cutoffs": [{"name": "Half", "at": 5000, "after_last_start": "0:50"}],
        "plans": [{"name": "a", "runners_per_minute": 60, "waves": [{"gun": "08:00"}]}]}

   `positions` shows 4999, and `compare` says "Half moves 1 who would finish within the time limit", recommends nothing and exits with 1. In the same way, a road that ends at 5,000 m reopens at 08:51, and breaks a permit that ends at 08:50. It isn't a rare rounding: an even 0:10 over 1,000 m shows 99, 199, 299 and so on at every minute. It takes round figures and a start on a whole minute, such as a pacer at the time limit and a cut-off set at that pace. It isn't counted as a bug, since README.md allows about a meter, and the ticket for cut-offs goes by what `positions` shows. Should such a runner be safe?
2. **A miswritten time can still get a plan recommended that breaks a permit, with no warning.** The limit of 10 hours is the owner's own. These have runners of 3:00 and 5:00, and a road from 36,000 m to the finish. Each is recommended as written, and ruled out once it's corrected:
   - A gun at 23:30, and a `permit_from` of 02:30 for 26:30. The road closes at 26:02.
   - Guns at 10:30 (`under` 4:00) and 1:00 for 13:00, and a permit until 17:00. The road really reopens at 18:00.
   - A single gun at 00:10 for 24:10, and a permit until 29:00. The road really reopens at 29:11.
3. **A crowd between the minutes can be missed altogether.** The owner has accepted this before. Take the sample's 40,000, and a stretch 4 m wide from meter 5 to 45. Forty waves of about 1,000, two minutes apart at 2,000 a minute, show a peak of 0.00 and are recommended. A steady 500 a minute, which is a quarter of that flow, shows 1.11 and loses.
4. **An announced plan that's ruled out is dropped, whatever the margin.** In demo/race.json, announcing five-waves (5,676) with a margin of 1,000,000 gives three-waves (46,463), and the report names the broken permit. That follows SPEC.md, and is still the open question in NOTES.md.
5. **Two plans can look alike,** which the owner has also accepted. If the demo's three-waves is renamed "mass-start" with a no-break space after it, the last line seems to recommend the most crowded plan.

## 2027-01-09, a second review, at e96c544
**No bug was found.** It's the same code as above, so this looked where that review didn't. All of it was run through the built program.

### What was tried
- **Other processors and core counts.** 4,000 generated races gave the same report from the usual build, from one with `--no-avx512` on one core, and from a `--dev` build on three. So did 160 of them from the usual build under valgrind, which hides AVX-512. ARM wasn't tried.
- **Fields that fill many packs.** Those races had 63 to 20,000 runners, times from 1 second to 99:59:59, fades of 0 and 99 side by side, up to 71 waves, and courses from 1 m to 1,000 km. Nothing panicked. For one plan in each, `compare`'s peaks, crowded minutes, water and last finish agreed with `timeline`. Its first road's closure and its cut-offs' counts agreed with `positions`, where they came before 99:59.
- **Changes that shouldn't matter.** Shifting every time of day, even past midnight, only shifted the report. Shuffling the hills, stretches and water tables, adding a flat hill, and crowding the bridge with water tables changed no score.
- **The command line:** odd values of `--at`, `--plan` and `--seed`, repeated options, swapped files, a folder, and the program's own output as its input.
- **What other programs write:** 35 entry lists with lone CRs, byte-order marks, semicolons, a second header, or bibs that look like formulas, and about 70 race files with exponents, extra decimals, nulls, repeated keys or invisible names. None was misread, apart from item 2 below. As a guard for spreadsheets, `positions` prints the bib `-A` as `'-A`, which README.md doesn't mention.
- **Other large shapes:** 16,000 columns, notes of 200 lines in every row, 42,196 water tables, 42,195 roads, and the big city with wild fades or with one time for everyone. Nothing took a second.

### For the owner to decide
These are in addition to the five above. README.md or NOTES.md allows each, but each could hurt a user.

1. **Sorting the entry list can change the recommended plan.** Equal times cross the line in the list's order, as NOTES.md says. That matters when entrants give round times, and the list is sorted by fade. Round the sample's times to the nearest quarter hour, and compare both orders under demo/cutoffs.json:

       tmp/marathon sample | awk -F, 'NR > 1 { split($2, t, ":")
         m = int((t[1] * 3600 + t[2] * 60 + t[3]) / 900 + 0.5) * 15
         printf "%s,%d:%02d,%s\n", $1, m / 60, m % 60, $3 }' > tmp/rows
       (echo bib,finish,fade; cat tmp/rows) > tmp/by-bib.csv
       (echo bib,finish,fade; sort -s -t, -k3,3n tmp/rows) > tmp/by-fade.csv

   | Order | three-waves | five-waves | Peak of five-waves | Recommended |
   |-|-|-|-|-|
   | By bib | 127,221 | 58,957 | 0.89 | five-waves |
   | By fade | 672,929 | 693,680 | 13.68 | three-waves |

   With times rounded to five minutes, five-waves wins in both orders, but scores 6,866 or 208,371. With times to the second, it's 5,676 or 5,712. README.md doesn't say that the order matters. Should the same runners get the same answer in any order?
2. **A time in minutes and seconds is read as hours, and a plan that breaks a permit can then be recommended.** README.md asks for H:MM or H:MM:SS, but a 10 km list usually has `35:30` beside `1:05:00`. Take those two runners, and this race:

       {"name": "Ten", "length": 10000, "stretches": [], "time_limit": "1:30",
        "roads": [{"name": "Quay", "from": 8000, "to": 10000, "sidewalk": true,
          "permit_from": "08:45", "permit_until": "10:00"}],
        "cutoffs": [{"name": "End", "at": 10000, "after_last_start": "1:30"}],
        "plans": [{"name": "a", "runners_per_minute": 60, "waves": [{"gun": "08:00"}]}]}

   The winner is taken for a walker of 35 hours, and is moved to the sidewalk. So Quay closes at 08:51, and the plan is recommended. The only hint is a last finish of 43:31. With `0:35:30`, Quay must close at 08:28, and the plan is ruled out. Should a time so far over the time limit be refused, or get a warning?
