// What the workshop owes one artisan.

import error
import sql { Row }
import ./amounts { Rate, Rupees, Total }
import ./batch { Outcome }

pub type Account { pub readonly earned: Total = 0 }
  // Nothing takes away pay that has been earned.
  claim every method { @earned >= old @earned }

pub Account is Row

pub fn Account.new() -> Account { Account {} }

// Credits the pieces that were accepted, and returns what they earned.
pub fn Account.earn(edit self, rate: Rate, outcome: Outcome) -> Rupees {
  claim fails == (old @earned + rate * outcome.accepted > 9_999_999_999_999.99)
  claim if fails { self == old self }
  claim if succeeds {
    result == rate * outcome.accepted
      and self == Account { ..old self, earned: old @earned + result }
  }

  amount: Rupees = rate * outcome.accepted
  @earned = added(@earned, amount)
  amount
}

fn added(total: Total, amount: Rupees) -> Total {
  Total.of(total + amount)
    else fail error.conflict("the account can't hold that much", code: "account_full")
}
