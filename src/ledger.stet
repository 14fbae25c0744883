// What each analyst has spent of a privacy budget.
pub module

import bytes { Bytes }
import maps

// An amount of privacy loss, in millionths of epsilon.
pub type Millionths = Int where it >= 0

pub type OverBudget {}

// `by_analyst` is in the order of each analyst's first charge.
pub type Ledger {
  pub readonly budget: Millionths,
  pub readonly total: Millionths = 0,
  pub readonly by_analyst: Map<Text, Millionths> = Map(),
}
  claim maps.sum(@by_analyst, spent => spent) == @total
  claim @total <= @budget

pub Ledger is Bytes

pub fn Ledger.new(budget: Millionths) -> Ledger {
  claim result.budget == budget and result.total == 0 and result.by_analyst.size == 0

  Ledger { budget }
}

// Someone who isn't in the ledger has spent nothing.
pub fn Ledger.spent_by(self, analyst: Str) -> Millionths { @by_analyst.get(analyst) else 0 }

// Even a charge of 0 gives the analyst a row.
pub fn Ledger.charge(edit self, analyst: Str, amount: Millionths) fails OverBudget {
  claim fails == (old @total + amount > @budget)
  claim if fails { identical(self, old self) }
  claim @budget == old @budget
  claim if succeeds { @total == old @total + amount }
  claim if succeeds {
    @by_analyst.get(analyst) == (old self).spent_by(analyst) + amount
  }

  claim every other: Text {
    other == analyst or @by_analyst.get(other) == (old @by_analyst).get(other)
  }

  if amount > @budget - @total { fail OverBudget {} }
  @by_analyst.get_or_insert(analyst, 0) += amount
  @total += amount
}
