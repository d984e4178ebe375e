// Follows each owner's installments from the case's own terms through each revision and return.
import time { Date }
import ./balances { Balances }
import ./debt { Debts, debt_of }
import ./installments { Installment, Terms, is_orderly, planned_cents, shorten }
import ./money { Amount }
import ./names { Name }
import ./problem { Problem }
import ./revision { Revision }

// A revision, with the balances and the debts that it left.
pub data Stage { revision: Revision, balances: Balances, debts: Debts }

// An entry that may have changed what a catch-up comes to. A returned payment does so only if it's
// set off against a refund that its owner is waiting for.
pub type Resettlement =
  | revised(Frozen<Stage>)  // held by pointer, since there may be very many of the other case
  | set_off(owner: Name, amount: Amount)  // which comes off their catch-up too

pub type Plan = Map<Name, List<Installment>>

// Each owner's installments add up to their debt.
pub spec fn is_plan_for(plan: Plan, debts: Debts) -> Bool {
  (every _, installments in plan { is_orderly(installments) }) and every owner: Text {
    planned_cents(plan.get(owner) else []) == debt_of(owner, debts).owed.units
  }
}

pub spec fn is_on_terms(plan: Plan, terms: Terms) -> Bool {
  every _, installments in plan {
    every at, one in installments { terms.allows(at, installments.size, one.due, one.amount) }
  }
}

pub spec fn is_planned_from(plan: Plan, earliest: Date) -> Bool {
  every _, installments in plan {
    every one in installments { earliest <= one.due }
  }
}

pub spec fn terms_start_from(resettlements: [Resettlement], earliest: Date) -> Bool {
  every one in resettlements {
    if one is :revised(stage) { earliest <= stage.revision.installments.first_due }
  }
}

// The cents that an owner's catch-up comes to, from their first debt through the resettlements.
spec fn owed_after(owner: Text, first: Debts, resettlements: [Resettlement]) -> Int {
  last = resettlements.last() else return debt_of(owner, first).owed.units
  before = owed_after(owner, first, resettlements[..resettlements.size - 1])
  match last {
    :revised(stage) => debt_of(owner, stage.debts).owed.units
    :set_off(payer, amount) => if owner == payer { max(before - amount.units, 0) } else { before }
  }
}

pub spec fn leads_to(first: Debts, resettlements: [Resettlement], last: Debts) -> Bool {
  every owner: Text {
    owed_after(owner, first, resettlements) == debt_of(owner, last).owed.units
  }
}

// Spreads the first debts on the case's own terms, and then follows each resettlement in turn.
pub fn plan_installments(first: Debts, terms: Terms, resettlements: [Resettlement]) -> Plan
    fails Problem {
  claim if succeeds {
    every last: Debts {
      if leads_to(first, resettlements, last) { is_plan_for(result, last) }
    }
  }

  claim if succeeds and resettlements.is_empty() { is_on_terms(result, terms) }
  claim if succeeds {
    every earliest: Date {
      if earliest <= terms.first_due and terms_start_from(resettlements, earliest) {
        is_planned_from(result, earliest)
      }
    }
  }

  var plan = Plan()
  for owner, debt in first { plan[owner] = terms.installments(debt.owed) }
  for at, resettlement in resettlements {
    invariant every owner: Text {
      planned_cents(plan.get(owner) else []) == owed_after(owner, first, resettlements[..at])
    }

    match resettlement {
      :revised(stage) => plan = replan(plan, stage)
      :set_off(owner, amount) => shorten(edit plan[owner], amount)
    }
  }

  plan
}

fn replan(earlier: Plan, stage: Stage) -> Plan fails Problem {
  proved require every _, installments in earlier { is_orderly(installments) }
  claim if succeeds { is_plan_for(result, stage.debts) }
  claim if succeeds {
    every earliest: Date {
      if earliest <= stage.revision.installments.first_due and is_planned_from(earlier, earliest) {
        is_planned_from(result, earliest)
      }
    }
  }

  terms = stage.revision.installments
  var plan = Plan()
  for owner, debt in stage.debts {
    plan[owner] = terms.resize(earlier.get(owner) else [], debt.owed) catch reason {
      fail stage.revision.refusal(reason)
    }
  }

  plan
}
