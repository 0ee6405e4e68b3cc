# Reviews

## 2027-01-09, second review, at 4d2cac1
**One bug found.** The examples change the files in example/. *Evening* is 2027-03-06T20:00:00Z, *afternoon* is 2027-03-06T15:00:00Z, and *morning* is 2027-03-08T10:00:00Z.

### Bug: a season of 380 matches with one minimum takes up to two minutes, and is then overcharged or refused
**Input.**
- The contract has a tolerance of `{"deductible": 0}`, and one minimum: `{"name": "playoffs", "count": 8, "categories": ["playoff"]}`.
- The schedule has m1 to m23 (playoff, morning), m24 to m92 (derby, morning) and m93 to m380 (regular, evening).
- The delivery has the example's `as_of`, m93 to m380 in `played`, and 100 replacements, all accepted for any: r1 to r40 (playoff, afternoon), r41 to r60 (playoff, evening), r61 to r70 (playoff, evening, shared) and r71 to r100 (derby, morning, shared).

**The right answer** can be found by hand. Put `count` playoffs in playoff places, the shared ones first, and fill the other playoff places with derbies. The best of the rest go to the derbies' places. For counts of 8 and 11, I accepted each replacement for that place alone, and the program gave the figures below at once. They equal the floors that it reports, so no placing is better.

**What the program did,** with nothing else running:

| `count` | Right rebate | The program's answer | Time |
|-|-|-|-|
| 8 | 234,326.82 | 240,493.32, with "Too many placings to try them all" | 85 s |
| 9 | 240,493.32 | right | 113 s |
| 10 | 246,659.82 | right | under 0.1 s |
| 11 | 258,992.81 | refused: 308,324.77 is more than a tenth above the floor | 53 s |

Every count from 2 to 9 took over a minute, and counts of 4 to 6 and 11 to 15 were refused.

**Why it's a bug.** The warning and the refusal follow NOTES.md, but the time doesn't. It allows minutes to "the very largest seasons", and README.md promises "some seconds" short of about a thousand replacements under dozens of minimums. This has a hundred, of four kinds, under one. It's rare: I found it by aiming at minimums that cost credit, and none of 1,300 random late finishes of 380 matches took over 8 seconds. But larger ones with one minimum met it by chance: 41 seconds with 259 matches put off, and 223 seconds with 1,530.

### What I tried
I looked where the first review didn't: at minimums that can only just be met, and at the library as a caller gets it.
- About 800 seasons of 16 to 2,430 matches, raising their minimums step by step toward the most that can be met. Also about 18,000 seasons with one minimum and many ties, and 1,800 that finish late. None panicked.
- 5,000 seasons of 24 to 70 matches, each under three shuffles of the replacements' ids and the minimums' names. The verdicts agreed, and no loss was below another run's floor.
- About 120 odd values for acceptances, tolerances, clock times, offsets, zones and series. Also a byte order mark, pipes for files, swapped files, a negative Paid, and line breaks in names. None gave a wrong figure.
- The library: README.md's example compiles inside the project, and a small season gets the same answer at efforts from 0 to the largest.

### For the owner to decide
The first review's seven cases are still open. These are new, and the one that matters most is first.

1. **Valuing a season back at a notice's end can bill the service for a game after that end.** Set `cure_days` to 30 and `notice_served` to 2027-03-08. The refusal says to value the season at 2027-04-07T23:59:59+01:00, so set `as_of` to that. The service pays 240,000.00. That includes 1,200,000.00 for playoff-5, on 11 May, which reads "not needed" although playoff-4 hasn't kicked off yet. Without `series_ended_after`, which nobody could have known in April, the league pays 960,000.00. README.md warns that cancellations carry no dates, but not that a series' end has none. Should a game after the end be handed back even if it's not needed?
2. **No other project can import the library.** SPEC.md asks for a library, but `stet add` refuses the project's folder ("The source has no `rebates.stet`") and src/ ("None of the source's modules is marked `pub module`"). An import by path is refused as `outside-package`, and a release for Python has no exports. That leaves copying the source files into the caller's project, which README.md doesn't say. Should it be a package?
3. **A minimum's name can decide whether a season of 20 matches gets a statement.** Promise m1 to m10 (derby) and m11 to m20 (all_stars), all in the evening and all lost. Accept for any r1 to r5 (derby, evening), r6 to r10 (derby, morning), r11 to r20 (regular, evening) and r21 to r25 (regular, evening, shared). The minimums are "exclusive" (20, `exclusive_only`), "prime" (16 in that slot) and "derbies" (5 of that category). The first two plainly can't both be met, since only 15 of the 20 exclusive events are in prime time. But the season is refused, with "too many ways to share the replacements". Rename "derbies" to "top derbies", and it gets a statement at once, with a right to terminate. NOTES.md allows refusing a season that's too entangled. Should one this small count as that?
4. **A replacement for a match of no weight can be left out, though nothing competes with it.** Add a category "friendly" of weight 0, with a minimum of one. Promise "z-friendly" (evening), and accept "a-rematch" (friendly, evening) for it alone. The match reads "lost", the replacement isn't credited, and the minimum reads "missed". No money moves, and it needs another minimum to be missed too, so the verdict stands. But the service could cite a ground that isn't true. Should a replacement always take an empty place that it may fill?

## 2027-01-09, at 72045b0
**No bug found.**

### What I tried
All of it ran through the built program.
- 40,000 small random seasons, against a model of my own that tries every placing. They had promised matches as replacements, series, notices and ten zones, some of which change their clocks at midnight. All agreed but 27 in Havana, where the program's zone rules (2026f) and the model's older ones (2025b) differ.
- 2,000 seasons of 380 matches with up to ten minimums, most with a planted answer. About 430 more finished late, with a minimum for each club and up to 2,610 matches. None panicked, missed a planted answer or took over 3 seconds. A schedule of 100,000 matches took 5 seconds.
- About 100 odd values: repeated keys, nulls, exponents, years 0 and 9999, control characters and the largest amount. Also a file that's cut short, doubled or a folder, and a full disk. The last digits of a very fine time are dropped, so a nanosecond after a notice's end counts as at it.

### For the owner to decide
These follow NOTES.md, but could hurt a user. The one that matters most is first. The examples change the files in example/, and *the March season* has `cure_days` of 30, `notice_served` of 2027-03-08, `as_of` of 2027-03-10T12:00:00Z, no playoff-4 in `played` and no `series_ended_after`.

1. **Canceling a match after a notice's end can keep the league far more than the tolerance.** The ticket settled rule 16 on the understanding that it keeps "up to the tolerance more". But a spare replacement can fill the canceled place, which then neither loses nor is handed back. To the March season, add "gala" (playoff, 2027-03-01T20:00:00Z) and "x" (regular, 2027-03-02T20:00:00Z), both accepted for any. The league pays 360,000.00. Cancel playoff-4 too, and the service pays 840,000.00. It gets the same matches by the end, and is 1,200,000.00 worse off, against a tolerance of 300,000.00. Should a replacement count for a place that would have been handed back?
2. **A replacement that's only announced cures a notice, however far off it is.** Move south-derby to `canceled`, serve notice on 2027-06-01, and value at 2027-06-01T23:59:59+01:00. The contract has ended. Add an accepted derby on 2099-05-11T20:00:00+01:00, and the notice has lapsed, with a rebate that's 1,800,000.00 lower. Nor is there a first day: south-derby played on 2017-03-07T20:00:00Z reads "as promised". So a mistyped year passes in silence. Should dates have limits?
3. **A league can lower the rebate by delivering less.** Promise just two prime regular matches, both lost, with a minimum of two in prime time and no loss limit. Accept two shared prime replacements and two exclusive weekend ones for any place. The minimum takes the shared ones, and the rebate is 5,700,000.00. Withdraw one of those, and it's 2,100,000.00, though the service may then terminate. Should missing a minimum be able to save money?
4. **A match can read "still to come" when its own replacement entry says otherwise.** To the March season, add a replacement "playoff-4" (playoff, 2027-07-09T03:00:00Z, shared, accepted for itself alone). Its place loses nothing, and the only sign is `Replacement not credited: playoff-4`. With a kickoff of 2027-03-09T20:00:00Z, it has been played, and 1,200,000.00 is still handed back for it. README.md says to list it in `played` or `canceled` too. Should leaving that out be refused, as other contradictions are?
5. **A shared match turns exclusive as a replacement, unless its entry says otherwise.** Promise round-4 as shared, and put "round-4" (regular, 2027-04-20T20:00:00+01:00, accepted for round-3) in place of cup-tie. The rebate is 1,300,000.00, and with `is_exclusive` of false it's 1,607,692.31. Should the promise give the default?
6. **A game that wasn't needed can earn twice** (NOTES.md's second open question). Add "playoff-5" (playoff, 2027-05-11T20:00:00+01:00, accepted for any). It keeps its own 1,200,000.00 of the fee and fills round-4, so the rebate falls by 600,000.00.
7. **A season that finishes late can be refused.** I put off the last 92 of 380 matches, changed some of their hours, accepted them for any place and gave each club a minimum. Of 324 such seasons, 23 were refused for a loss more than a tenth above the floor. The message's advice works, but the other remedy in README.md, a larger `effort`, can't be given to the command. Should it have an option for that?
