// Says, for claims, which ledger a whole journal leads to, and what more entries can't undo.
import ./balances { balance_of }
import ./debt { debt_of }
import ./journal { Entry, Posting }
import ./ledger { Ledger }

// The ledger that a journal leads to, or none if an entry is refused.
pub spec fn ledger_after(opening: Ledger, journal: [Entry]) -> Ledger? {
  entry = journal.last() else return opening
  recorded(try ledger_after(opening, journal[..journal.size - 1]), entry)
}

// How many runs were paid above the last entry that resettled the ledger, or 0 if none did.
pub spec fn runs_above_resettling(opening: Ledger, journal: [Entry]) -> Int {
  entry = journal.last() else return 0
  above = journal[..journal.size - 1]
  if ledger_after(opening, above) is some(ledger) and ledger.is_resettled_by(entry) {
    return ledger.runs.size
  }

  runs_above_resettling(opening, above)
}

// This gives `record` a form that a spec function can call.
fn recorded(ledger: Ledger, entry: Entry) -> Ledger? {
  var next = copy ledger
  next.record(entry) catch _ { return none }
  next
}

// However many entries are added, the earlier runs stay as they were.
pub proof fn runs_only_grow(opening: Ledger, journal: [Entry], longer: [Entry]) {
  require journal.is_prefix_of(longer)
  claim if ledger_after(opening, longer) returns some(later) {
    ledger_after(opening, journal) is some(earlier) and earlier.runs.is_prefix_of(later.runs)
  }

  if journal.size < longer.size { runs_only_grow(opening, journal, longer[..longer.size - 1]) }
}

// A return at the end of a journal changes no balance, and no other owner's debt or credit.
pub proof fn return_leaves_neighbors(
  opening: Ledger,
  journal: [Entry],
  longer: [Entry],
  returned: Posting,
) {
  require identical(longer, journal + [Entry.returned_payment(returned)])
  claim if ledger_after(opening, longer) returns some(later) {
    ledger_after(opening, journal) is some(earlier)
      and identical(later.balances, earlier.balances)
      and every owner: Text {
        if owner != returned.owner {
          debt_of(owner, later.debts) == debt_of(owner, earlier.debts)
            and balance_of(owner, later.credits.owed) == balance_of(owner, earlier.credits.owed)
        }
      }
  }
}
