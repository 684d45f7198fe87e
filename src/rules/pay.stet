// What the workshop owes one artisan.

import error
import sql { Row }
import ./amounts { Amount, Rate, Rupees, Total }
import ./batch { Correction, Outcome }

pub type Account {
  pub readonly earned: Total = 0,
  pub readonly advanced: Total = 0,
  pub readonly repaid: Total = 0,  // advances that the artisan has handed back
  pub readonly paid: Total = 0,
}
  claim @paid <= @earned
  claim @repaid <= @advanced

  // Only a slip's correction takes away pay that has been earned.
  claim every method except [correct_earning] { @earned >= old @earned }

  // Only its own correction undoes a payment.
  claim every method except [correct_payment] { @paid >= old @paid }

pub Account is Row

pub fn Account.new() -> Account {
  claim result.earned == 0 and result.advanced == 0 and result.repaid == 0 and result.paid == 0

  Account {}
}

// Credits the pieces that were accepted, and returns what they earned.
pub fn Account.earn(edit self, rate: Rate, outcome: Outcome) -> Rupees {
  claim fails == (old @earned + rate * outcome.accepted > 9_999_999_999_999.99)
  claim if fails { self == old self }
  claim if succeeds {
    result == rate * outcome.accepted
      and self == Account { ..old self, earned: old @earned + result }
  }

  amount: Rupees = rate * outcome.accepted
  @earned = added(@earned, amount)
  amount
}

// Takes back the pay for pieces that were accepted by mistake, and returns how much that was.
pub fn Account.correct_earning(edit self, rate: Rate, correction: Correction) -> Rupees {
  claim fails == (old @earned - rate * correction.accepted < old @paid)
  claim if fails { self == old self }
  claim if succeeds {
    result == rate * correction.accepted
      and self == Account { ..old self, earned: old @earned - result }
  }

  amount: Rupees = rate * correction.accepted
  if amount > @earned - @paid {
    fail error.conflict("only {@earned - @paid} is earned and not yet paid", code: "already_paid")
  }

  @earned -= amount
  amount
}

// Piece pay, less advances and what has been paid already.
pub fn Account.due(self) -> Rupees {
  claim result - @advance_outstanding() == @earned - (@advanced - @repaid) - @paid
  claim result >= 0 and @advance_outstanding() >= 0 and (result == 0 or @advance_outstanding() == 0)

  max(@balance(), 0)
}

// The part of the advances that later work still has to cover.
pub fn Account.advance_outstanding(self) -> Rupees { max(-@balance(), 0) }

fn Account.balance(self) -> Rupees { @earned + @repaid - @advanced - @paid }

pub fn Account.advance(edit self, amount: Amount) {
  claim fails == (old @advanced + amount > 9_999_999_999_999.99)
  claim if fails { self == old self }
  claim if succeeds {
    self == Account { ..old self, advanced: old @advanced + amount }
  }

  @advanced = added(@advanced, amount)
}

// The limit is all of the advances, and not just what's outstanding, so that an advance which was
// entered by mistake can be put right even after pay has covered it.
pub fn Account.repay(edit self, amount: Amount) {
  claim fails == (amount > old @advanced - old @repaid)
  claim if fails { self == old self }
  claim if succeeds { self == Account { ..old self, repaid: old @repaid + amount } }

  if amount > @advanced - @repaid {
    fail error.conflict("only {@advanced - @repaid} was advanced", code: "more_than_advanced")
  }

  @repaid += amount
}

pub fn Account.pay(edit self, amount: Amount) {
  claim fails == (amount > (old self).due())
  claim if fails { self == old self }
  claim if succeeds { self == Account { ..old self, paid: old @paid + amount } }

  // A payment never leaves the artisan with more cash than their work has earned.
  claim if succeeds { @paid + @advanced - @repaid <= @earned }

  if amount > @due() {
    fail error.conflict("only {@due()} is due", code: "more_than_due")
  }

  @paid += amount
}

pub fn Account.correct_payment(edit self, amount: Amount) {
  claim fails == (amount > old @paid)
  claim if fails { self == old self }
  claim if succeeds { self == Account { ..old self, paid: old @paid - amount } }

  if amount > @paid {
    fail error.conflict("only {@paid} was paid", code: "more_than_paid")
  }

  @paid -= amount
}

fn added(total: Total, amount: Rupees) -> Total {
  Total.of(total + amount)
    else fail error.conflict("the account can't hold that much", code: "account_full")
}
