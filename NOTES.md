# Notes

## Rules that must always hold
1. One delivered match fills at most one promised place.
2. A replacement counts only where the service accepted it, and a final is replaced only by an event that the contract accepts as its equal.
3. A conditional game causes no loss and no missed minimum until the records show that it was needed, or that its series was abandoned. One that wasn't needed earns no rebate, and isn't billed if it's promised for after a notice's end.
4. A season that's delivered as promised earns no rebate and no right to terminate.
5. The loss is the fee's share of the worth that wasn't delivered, and is never more than the fee. No replacement is credited beyond its own worth, or its place's. The rebate is never more than the loss, and a loss within the tolerance earns none. The tolerance applies to every loss, even on a match after a notice's end.
6. Every cent of the rebate reaches the service exactly once, and no installment goes below zero. The remaining installments share it in proportion, and only what they can't absorb is refunded. Once a notice has ended the contract, the final account's balance is the only thing to pay.
7. The right to terminate arises when a minimum count is missed or the loss passes the agreed limit, and at no other time. A notice ends the contract only if that right stands at the end.
8. A search for the replacements' places that's cut short never decides the right to terminate, or whether a rebate is due, and never gives a rebate on a loss that's more than a tenth above `least_loss`. The season is refused instead. Exactly a tenth is allowed, and so is any gap if there's no rebate, but a rebate counts even if it has already been received. If the tolerance lies between the two figures, the refusal is "too close to call", whatever the gap.
9. A slot that's worth at least as much never takes a match out of a minimum's hours.
10. The service never pays for what it hands back, and no worth is both lost and handed back. Earned, the final rebate and what's handed back add up to the fee, and none is negative.
11. A match earns the league no more under its own id than it would under a made-up one that sorts alike.
12. A season that's outside the limits on kickoffs or `rebate_received`, or whose records disagree, gets no statement.

## Other rules
These are the ones that neither SPEC.md nor README.md gives.

### What became of a match
- A match that's owed, and isn't listed as played, is lost once its kickoff has come, or once it's listed as canceled. A conditional game of an abandoned series is lost at once.
- A played match whose `kickoff` is null was played as promised. One that's put off with no new date belongs in `canceled`.
- A match or an accepted replacement that's only announced counts toward the minimums, unless it's an undecided game. If it falls through, value the season again.
- A match that's better than promised doesn't offset another. Within one match, a better hour does offset lost exclusivity.

### Series
- A conditional game is *undecided* unless its series has an end on record, or is abandoned, or it or a later game of that series has been played. That means listed in `played`, with a kickoff at or before `as_of`. Two promises may be the same game of a series, and playing one doesn't settle the other.
- An undecided game reads "if needed" until its kickoff (the new one, if it has one). Even if it's moved, shared, canceled or put off beyond the last day, it loses nothing, takes no replacement, and counts toward the minimums as promised.
- A game that its series reached is owed like any other match. So it's still to come until its kickoff, even if the series' end is already on record.
- A game that its series didn't need may be staged anyway, as a replacement, and is credited as it would be under a made-up id. Its own place still reads "not needed", and keeps its share of the fee unless a final account hands it back.

### Replacements
- A replacement only fills a lost place, and can't top up a downgraded match. It may be on any day within README.md's limits.
- A final's equal earns its own weight, so a lighter equal leaves a loss. Another event of the final's own category is always an equal. Equality runs one way and doesn't chain: only the categories in a final's own `equals` can replace it.
- A replacement that can fill no place, such as one that the service turned down, is listed as not credited and changes nothing else.
- A replacement with a promise's id has to agree with that match's other records even if the service turned it down. What `played` leaves out is as promised, but a replacement is exclusive unless it says otherwise.
- Listing a match as a replacement doesn't change what became of its own place, or show that a conditional game was needed.
- The minimums come before the credit, even if the loss then passes the limit. If they can't all be met, the placing with the most credit says which are missed. So a statement can show one as missed that could have been met by itself.
- Ids and the minimums' names, and not the order of the input, settle a tie between placings, and which one a search that's cut short finds. A match's own id does that as any other would.

### Slots and minimums
- A slot includes its start and not its end. One that runs past midnight belongs to the day it opened, one whose ends are the same lasts a whole day, and one with an empty list of days never opens.
- Where slots overlap, the statement names only the first that covers a kickoff. So a match that's moved within it reads "as promised", even if it leaves another slot that a minimum names.
- A minimum counts the promised places of its categories, if what fills each is of those categories or the place's equal, and meets its hours and exclusivity. So a derby in a regular match's place doesn't count as a derby.
- A missed minimum costs no money. It gives the right to terminate, which takes a notice to use. Losses earn a rebate whether or not the minimums are met.

### Money
- A loss has to pass the tolerance or the loss limit, and not just reach it. The limit applies to the loss before the tolerance.
- The total loss, the tolerance and the limit are each rounded once, to the cent, with half a cent going up. Odd cents of a split go to the largest remainders, and then to the earliest listed.
- An installment that's due on the day of the valuation, or earlier, is taken as paid.

### Notice and the final account
- A notice's end is the moment at which the last second of its day begins, which is nearly always 23:59:59. If the clocks show that twice, it's the second time. A kickoff at the end isn't after it, and a kickoff or an `as_of` that's a fraction of a second later is.
- A replacement that kicks off after the end can cure, though it counts for nothing in the final account.
- A match is handed back by its new kickoff, if it has one, and that includes a game that's "if needed". A lost match hands back nothing, even if a replacement fills its place.
- The lost and the handed-back worth are priced together and rounded once, and what's handed back is that less the final loss.
- In a forecast, an installment that's due between the valuation and the end isn't yet paid, so it's part of the balance. Paid is negative if the service has received more than it has paid. A balance of zero reads "Service pays".
- The final account lists a match only if one of its two figures is at least a cent.
- Once the contract has ended, the statement shows the season's loss, its rebate and what was already received, and reads "No installments remain."

### Refusals
- Unknown fields, unknown or repeated names, records that contradict each other (such as a series that both ended and was abandoned), a promise for after the last day, a schedule of no value and a minimum that the schedule itself doesn't meet are refused.
- Of several faults, only the first is reported, in the order that src/refusals.stet gives. So a notice's dates come before the season's records. Those records are checked in full, even where the final account wouldn't depend on the fault.
- A weight is at most 100,000,000, and a schedule's add up to about 900,000,000 at most, so that the arithmetic stays exact. A notice whose end is after the year 9999 is refused, and so is a balance above the largest amount, about 92 quadrillion.
