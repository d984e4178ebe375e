// Follows each owner's installments from the case's own terms through each revision.
import time { Date }
import ./balances { Balances }
import ./debt { Debts, debt_of }
import ./installments { Installment, Terms, is_orderly, planned_cents }
import ./ownership { Name }
import ./problem { Problem }
import ./revision { Revision }

// A revision, with the balances and the debts that it left. A returned payment below it may shrink
// a debt further, but never one that it increased, so one cut to the installments does for both.
pub data Stage { revision: Revision, balances: Balances, debts: Debts }

pub type Plan = Map<Name, List<Installment>>

// Each owner's installments add up to their debt.
pub spec fn is_plan_for(plan: Plan, debts: Debts) -> Bool {
  (every _, installments in plan { is_orderly(installments) }) and every owner: Text {
    planned_cents(plan.get(owner) else []) == debt_of(owner, debts).owed.units
  }
}

pub spec fn is_on_terms(plan: Plan, terms: Terms) -> Bool {
  every _, installments in plan {
    every at, one in installments { terms.allows(at, installments.size, one.due, one.amount) }
  }
}

pub spec fn is_planned_from(plan: Plan, earliest: Date) -> Bool {
  every _, installments in plan {
    every one in installments { earliest <= one.due }
  }
}

pub spec fn terms_start_from(stages: [Stage], earliest: Date) -> Bool {
  every stage in stages { earliest <= stage.revision.installments.first_due }
}

pub spec fn latest_debts(first: Debts, stages: [Stage]) -> Debts { stages.last()?.debts else first }

// Returns the installments of the debts that the last stage left, or else of the first ones.
pub fn plan_installments(first: Debts, terms: Terms, stages: [Stage]) -> Plan fails Problem {
  claim if succeeds { is_plan_for(result, latest_debts(first, stages)) }
  claim if succeeds and stages.is_empty() { is_on_terms(result, terms) }
  claim if succeeds {
    every earliest: Date {
      if earliest <= terms.first_due and terms_start_from(stages, earliest) {
        is_planned_from(result, earliest)
      }
    }
  }

  var plan = Plan()
  for owner, debt in first { plan[owner] = terms.installments(debt.owed) }
  for stage in stages {
    plan = replan(plan, stage.debts, stage.revision.installments) catch reason {
      fail stage.revision.refusal(reason)
    }
  }

  plan
}

fn replan(earlier: Plan, debts: Debts, terms: Terms) -> Plan fails Problem {
  proved require every _, installments in earlier { is_orderly(installments) }
  claim if succeeds { is_plan_for(result, debts) }
  claim if succeeds {
    every earliest: Date {
      if earliest <= terms.first_due and is_planned_from(earlier, earliest) {
        is_planned_from(result, earliest)
      }
    }
  }

  var plan = Plan()
  for owner, debt in debts {
    plan[owner] = terms.resize(earlier.get(owner) else [], debt.owed)
  }

  plan
}
