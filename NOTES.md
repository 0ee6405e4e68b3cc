# Notes

## Open questions for the owner
Each has the answer that the program gives today.
- **Should an "if needed" game that's canceled have to agree with its replacement entry too?** The rule covers only a match that's in neither `played` nor `canceled`. But being canceled decides nothing for an undecided game. So one that's in `canceled`, and was staged early as a replacement for itself, still reads "if needed", and a final account hands it back. Listing it in `played` gives the right answer.
- **Which comes first if they clash: an answer in seconds, or the totals that a longer search would give?** Where up to 100 replacements can be placed, the search stops after some seconds, once it has followed its first lead to the end. So it can warn, or refuse, where minutes more would have settled the season. A larger season is given more time, and may take minutes.

## Rules that must always hold
1. One delivered match fills at most one promised place.
2. A replacement counts only where the service accepted it, and a final is replaced only by an event that the contract accepts as its equal.
3. A game that wasn't needed, because its series ended early, earns no rebate, and isn't billed if it's promised for after a notice's end.
4. A season that's delivered as promised earns no rebate and no right to terminate.
5. A loss within the tolerance earns no rebate. The rebate is never more than the loss, and the loss is never more than the fee.
6. Every cent of the rebate reaches the service exactly once, and no installment goes below zero. The remaining installments share it in proportion, and only what they can't absorb is refunded. Once a notice has ended the contract, the final account's balance is the only thing to pay.
7. The right to terminate arises when a minimum count is missed or the loss passes the agreed limit, and at no other time.
8. A search for the replacements' places that's cut short never decides the right to terminate, or whether a rebate is due. If either is in doubt, the season is refused.
9. The loss is the fee's share of the worth that wasn't delivered. No replacement is credited beyond its own worth, or its place's.
10. A conditional game causes no loss and no missed minimum until the records show that it was needed, or that its series was abandoned.
11. A slot that's worth at least as much never takes a match out of a minimum's hours.
12. No statement with a rebate has a loss more than a tenth above its `least_loss`.
13. The service never pays for what it hands back, and no worth is both lost and handed back.
14. Earned, the final rebate and what's handed back add up to the fee, and none is negative.
15. A notice ends the contract only if the right to terminate stands at the end.
16. The tolerance applies to every loss, even on a match after a notice's end.
17. A match earns the league no more under its own id than it would under a made-up one.
18. A season that's outside the limits on kickoffs or `rebate_received`, or whose records disagree, gets no statement.

## Other rules
- A conditional game is *undecided* unless its series has an end on record, or is abandoned, or it or a later game of that series has been played. That means listed in `played`, with a kickoff at or before `as_of`.
- Two promises may be the same game of a series, and playing one doesn't settle the other.
- Until its kickoff (the new one, if it has one), an undecided game reads "if needed". Even if it's moved, shared or canceled, it loses nothing, takes no replacement, and counts toward the minimums as promised. Once that kickoff has come, the season is refused.
- A game that a later played game shows was needed is owed like any other match.
- A match that's owed, and isn't listed as played, is lost once its kickoff has come, or once it's listed as canceled. A conditional game of an abandoned series is lost at once.
- Announced dates count, except for undecided games. A match or an accepted replacement with a kickoff after `as_of` is valued as announced, and counts toward the minimums. If it falls through, value the season again.
- A played match whose `kickoff` is null was played as promised. One that's put off with no new date belongs in `canceled`.
- A game that its series reached is still to come until its kickoff, even if the series' end is already on record.
- A promised match that's put off beyond the last day is lost, unless it's an undecided game. A replacement that the service accepted may be on any day within README.md's limits.
- A match that's better than promised doesn't offset another. Within one match, a better hour does offset lost exclusivity.
- A replacement with a promise's id is that match. It has to have the promise's category, and if it's also in `played`, the same moment of kickoff and the same exclusivity. That holds even if the service turned it down. What `played` leaves out is as promised, but a replacement is exclusive unless it says otherwise.
- Listing a match as a replacement doesn't change what became of its own place, or show that a conditional game was needed. While that place is delivered, still to come or "if needed", the season is refused if the match could fill a lost place, and otherwise the match isn't credited. It's refused, and not just left out, because without it the minimums may be out of reach, and the other replacements would then go where they earn the league more.
- A game that its series didn't need may be staged anyway, as a replacement, and is credited as it would be under a made-up id. Its own place still reads "not needed", and keeps its share of the fee unless a final account hands it back.
- If a replacement was accepted for several places, the program chooses: minimums first, and then the most credit. Minimums come first even if the loss then passes the limit.
- If the minimums can't all be met, the placing with the most credit says which are missed. So a statement can show one as missed that could have been met by itself.
- A season that's too entangled for the search to tell whether its minimums can be met is refused.
- A replacement only fills a lost place, and can't top up a downgraded match.
- A final's equal earns its own weight, so a lighter equal leaves a loss. Another event of the final's own category is always an equal.
- Equality runs one way and doesn't chain: only the categories in a final's own `equals` can replace it.
- A slot includes its start and not its end. One that runs past midnight belongs to the day it opened, one whose ends are the same lasts a whole day, and one with an empty list of days never opens.
- Where slots overlap, a minimum's hours are judged alike for promises, played matches and replacements. The statement names only the first covering slot, so a match that's moved within it reads "as promised", even if it leaves another slot that a minimum names.
- A minimum counts the promised places of its categories, if what fills each is of those categories or the place's equal, and meets its hours and exclusivity. So a derby in a regular match's place doesn't count as a derby.
- A missed minimum costs no money. It gives the right to terminate, which takes a notice to use. Losses earn a rebate whether or not the minimums are met.
- A series that ends early lowers a minimum only as far as it puts it out of reach. Its unneeded games keep their share of the fee, unless a final account hands them back.
- A loss has to pass the tolerance or the loss limit, and not just reach it. The limit applies to the loss before the tolerance.
- The total loss, the tolerance and the limit are each rounded once, to the cent, with half a cent going up. Odd cents of a split go to the largest remainders, and then to the earliest listed.
- A loss may be exactly a tenth above `least_loss`, and any way above it if there's no rebate. A rebate counts here even if it has already been received. If the tolerance lies between the two figures, the season is refused as too close to call, whatever the gap.
- Ids and the minimums' names, and not the order of the input, settle a tie between placings, and which one a search that's cut short finds. A match's own id does that as any other would, so there rule 17 is about a made-up id that sorts alike.
- A replacement that can fill no place, such as one that the service turned down, is listed as not credited and changes nothing else.
- An installment that's due on the day of the valuation, or earlier, is taken as paid.
- If the service has already received more than the rebate now is, the statement shows what it has to pay back.
- A notice's end is the moment at which the last second of its day begins, which is nearly always 23:59:59. If the clocks show that twice, it's the second time. A kickoff at the end isn't after it, and a kickoff or an `as_of` that's a fraction of a second later is.
- A notice is refused if it's dated after the day of the valuation, or if `as_of` is after its end. That comes before any refusal of the season's records.
- A season that's refused without a notice is refused with one, even if the final account wouldn't depend on the cause.
- A replacement that kicks off after the end can cure, but counts for nothing in the final account. The others are placed afresh there, for the most credit alone.
- A match that isn't lost and kicks off after the end, by its new kickoff if it has one, hands back its promised worth less what it loses. That includes a game that's "if needed" or "not needed". A lost match hands back nothing, whatever its date, even if a replacement fills its place.
- The lost and the handed-back worth are priced together and rounded once, and what's handed back is that less the final loss. The whole tolerance applies to the final loss, and none to what's handed back.
- In a forecast, an installment that's due between the valuation and the end isn't yet paid, so it's part of the balance. Paid is negative if the service has received more than it has paid. A balance of zero reads "Service pays".
- The final account lists a match only if one of its two figures is at least a cent.
- Once the contract has ended, the statement still shows the season's loss, its rebate and what was already received, and reads "No installments remain."
- Unknown fields, unknown or repeated names, records that contradict each other (such as a series that both ended and was abandoned), a schedule of no value and a minimum that the schedule itself doesn't meet are refused.
- A weight is at most 100,000,000, and a schedule's add up to about 900,000,000 at most, so that the arithmetic stays exact. A notice whose end is after the year 9999 is refused, and so is a balance above the largest amount, about 92 quadrillion.
