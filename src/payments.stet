// How a rebate reaches the service.
import time
import ./amounts { Amount, Money, is_within_a_cent }

pub data Installment { due: time.Date, amount: Money }

// A remaining installment, with its part of the rebate taken off.
pub data Reduced { due: time.Date, amount: Money, credit: Amount, payable: Amount }

pub data Settlement {
  received: Money,  // what the service already had
  installments: List<Reduced>,
  refund: Money,    // what the installments are too small to absorb, which the service gets in cash
  clawback: Money,  // what the service pays back, if it had received more than the rebate now is
}

// Every cent of the rebate reaches the service once, and no installment goes below zero or up.
pub spec fn Settlement.pays_exactly(self, rebate: Money) -> Bool {
  credited = @installments.sum(reduced => reduced.credit.units)
  @received.units + credited + @refund.units - @clawback.units == rebate.units
    and every reduced in @installments {
      0 <= reduced.payable <= reduced.amount
        and reduced.payable.units + reduced.credit.units == reduced.amount.units
    }
}

// The installments after today absorb all that they can of what's owed, each in proportion to its
// amount. So there's cash only once they're all at zero, and money never goes both ways.
pub spec fn Settlement.spreads(
  self,
  rebate: Money,
  installments: [Installment],
  today: time.Date,
) -> Bool {
  opaque

  remaining = installments.filter(installment => installment.due > today)
  billed = remaining.sum(installment => installment.amount.units)
  owed = max(rebate.units - @received.units, 0)
  @refund.units == max(owed - billed, 0)
    and @clawback.units == max(@received.units - rebate.units, 0)
    and @installments.size == remaining.size
    and every at, reduced in @installments {
      reduced.due == remaining[at].due
        and reduced.amount == remaining[at].amount
        and if billed > 0 {
          is_within_a_cent(reduced.credit, min(owed, billed), reduced.amount.units, billed)
        }
    }
}

// Spreads what's still owed of a rebate over the installments that are due after today, in
// proportion to their amounts.
pub fn settle(
  rebate: Money,
  received: Money,
  installments: [Installment],
  today: time.Date,
) -> Settlement {
  claim result.pays_exactly(rebate) and result.received == received
  claim result.spreads(rebate, installments, today)

  // The league never has to find cash while the service still has something to pay.
  claim if result.refund > 0 {
    every reduced in result.installments { reduced.payable == 0 }
  }

  remaining = installments.filter(installment => installment.due > today)
  cents: List<Int> = remaining.map(installment => installment.amount.units)

  owed = max(rebate - received, 0)
  credited = min(owed, Amount.units(cents.sum()))
  credits = amounts.split(credited, cents)

  var reduced = List<Reduced>()
  for at, installment in remaining {
    Installment { due, amount } = installment
    reduced.push(Reduced { due, amount, credit: credits[at], payable: amount - credits[at] })
  }

  Settlement {
    received,
    installments: reduced,
    refund: owed - credited,
    clawback: max(received - rebate, 0),
  }
}

// An installment that's due today, or earlier, is taken as paid.
pub fn paid_by(installments: [Installment], today: time.Date) -> Amount {
  past = installments.filter(installment => installment.due <= today)
  Amount.units(past.sum(installment => installment.amount.units))
}
