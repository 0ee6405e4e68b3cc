# Reviews

## 2027-01-09, at 72045b0
**No bug found.**

### What I tried
All of it ran through the built program.
- 40,000 small random seasons, against a model of my own that tries every placing. They had promised matches as replacements, series, notices and ten zones, some of which change their clocks at midnight. All agreed but 27 in Havana, where the program's zone rules (2026f) and the model's older ones (2025b) differ.
- 2,000 seasons of 380 matches with up to ten minimums, most with a planted answer. About 430 more finished late, with a minimum for each club and up to 2,610 matches. None panicked, missed a planted answer or took over 3 seconds. A schedule of 100,000 matches took 5 seconds.
- About 100 odd values: repeated keys, nulls, exponents, years 0 and 9999, control characters and the largest amount. Also a file that's cut short, doubled or a folder, and a full disk. The last digits of a very fine time are dropped, so a nanosecond after a notice's end counts as at it.

### For the owner to decide
These follow NOTES.md, but could hurt a user. The one that matters most is first. The examples change the files in example/, and *the March season* has `cure_days` of 30, `notice_served` of 2027-03-08, `as_of` of 2027-03-10T12:00:00Z, no playoff-4 in `played` and no `series_ended_after`.

1. **Canceling a match after a notice's end can keep the league far more than the tolerance.** The ticket settled rule 16 on the understanding that it keeps "up to the tolerance more". But a spare replacement can fill the canceled place, which then neither loses nor is handed back. To the March season, add "gala" (playoff, 2027-03-01T20:00:00Z) and "x" (regular, 2027-03-02T20:00:00Z), both accepted for any. The league pays 360,000.00. Cancel playoff-4 too, and the service pays 840,000.00. It gets the same matches by the end, and is 1,200,000.00 worse off, against a tolerance of 300,000.00. Should a replacement count for a place that would have been handed back?
2. **A replacement that's only announced cures a notice, however far off it is.** Move south-derby to `canceled`, serve notice on 2027-06-01, and value at 2027-06-01T23:59:59+01:00. The contract has ended. Add an accepted derby on 2099-05-11T20:00:00+01:00, and the notice has lapsed, with a rebate that's 1,800,000.00 lower. Nor is there a first day: south-derby played on 2017-03-07T20:00:00Z reads "as promised". So a mistyped year passes in silence. Should dates have limits?
3. **A league can lower the rebate by delivering less.** Promise just two prime regular matches, both lost, with a minimum of two in prime time and no loss limit. Accept two shared prime replacements and two exclusive weekend ones for any place. The minimum takes the shared ones, and the rebate is 5,700,000.00. Withdraw one of those, and it's 2,100,000.00, though the service may then terminate. Should missing a minimum be able to save money?
4. **A match can read "still to come" when its own replacement entry says otherwise.** To the March season, add a replacement "playoff-4" (playoff, 2027-07-09T03:00:00Z, shared, accepted for itself alone). Its place loses nothing, and the only sign is `Replacement not credited: playoff-4`. With a kickoff of 2027-03-09T20:00:00Z, it has been played, and 1,200,000.00 is still handed back for it. README.md says to list it in `played` or `canceled` too. Should leaving that out be refused, as other contradictions are?
5. **A shared match turns exclusive as a replacement, unless its entry says otherwise.** Promise round-4 as shared, and put "round-4" (regular, 2027-04-20T20:00:00+01:00, accepted for round-3) in place of cup-tie. The rebate is 1,300,000.00, and with `is_exclusive` of false it's 1,607,692.31. Should the promise give the default?
6. **A game that wasn't needed can earn twice** (NOTES.md's second open question). Add "playoff-5" (playoff, 2027-05-11T20:00:00+01:00, accepted for any). It keeps its own 1,200,000.00 of the fee and fills round-4, so the rebate falls by 600,000.00.
7. **A season that finishes late can be refused.** I put off the last 92 of 380 matches, changed some of their hours, accepted them for any place and gave each club a minimum. Of 324 such seasons, 23 were refused for a loss more than a tenth above the floor. The message's advice works, but the other remedy in README.md, a larger `effort`, can't be given to the command. Should it have an option for that?
