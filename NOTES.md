# Notes

## Rules that must always hold
1. One delivered match fills at most one promised place.
2. A replacement counts only where the service accepted it, and a final is replaced only by an event that the contract accepts as its equal.
3. A game that wasn't needed, because its series ended early, earns no rebate.
4. A season that's delivered as promised earns no rebate and no right to terminate.
5. A loss within the tolerance earns no rebate. The rebate is never more than the loss, and the loss is never more than the fee.
6. Every cent of the rebate reaches the service exactly once, and no installment goes below zero.
7. The right to terminate arises when a minimum count is missed or the loss passes the agreed limit, and at no other time.
