// Follows each owner's installments from the case's own terms through each revision.
import ./balances { Balances }
import ./debt { Debts }
import ./installments { Installment, Terms }
import ./ownership { Name }
import ./problem { Problem }
import ./revision { Revision }

// A revision, with the balances and the debts that it left.
pub data Stage { revision: Revision, balances: Balances, debts: Debts }

pub type Plan = Map<Name, List<Installment>>

// Returns the installments of the debts that the last stage left, or else of the first ones.
pub fn plan_installments(first: Debts, terms: Terms, stages: [Stage]) -> Plan fails Problem {
  var plan = Plan()
  for owner, debt in first { plan[owner] = terms.installments(debt.owed) }
  for stage in stages {
    plan = replan(plan, stage.debts, stage.revision.installments) catch reason {
      fail stage.revision.refusal(reason)
    }
  }

  plan
}

fn replan(earlier: Plan, debts: Debts, terms: Terms) -> Plan fails Problem {
  var plan = Plan()
  for owner, debt in debts {
    plan[owner] = terms.resize(earlier.get(owner) else [], debt.owed)
  }

  plan
}
