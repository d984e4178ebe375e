// Revises the records once money has moved, and reassesses each version of them.
import json { Json }
import time { Date }
import ./balances { Balances, is_net_of, net, total_cents }
import ./installments { Terms }
import ./journal { Entry, has_revision }
import ./names { Spellings }
import ./problem { Problem }
import ./reassessment {
  Assessment, follows_owners, follows_shares, is_complete, net_cents, reassess, spares_the_exempt,
}
import ./records { Budget, Category, Records, Unit, add_owner, add_unit, add_year }

// Each unit, category or budget replaces the whole one with that name or year, or is added at the
// end. The rest of the records carries over.
pub data Revision {
  date: Date,
  installments: Terms,  // for any increase in a catch-up
  units: List<Unit> = [],
  categories: Map<Text, Category> = Map(),
  budgets: List<Budget> = [],
  look_back_months: Size? = none,
}

pub Revision is Json

internal fn Revision.refusal(self, take reason: Problem) -> Problem {
  :refused_revision(@date, reason)
}

internal fn Revision.check_terms(self, as_of: Date) fails Problem {
  @installments.check_start(as_of) catch reason { fail @refusal(reason) }

  // Otherwise an increase would be overdue before anyone was told of it.
  first_due = @installments.first_due
  if first_due < @date { fail @refusal(:due_before_revision(first_due)) }
}

// The records as first written or as a revision left them.
pub data Version {
  records: Records,
  balances: Balances,
  spellings: Spellings,  // of the owners in this version and in all earlier ones
}

// The assessments are large, so they're no part of the version that a ledger keeps.
pub data Assessed { version: Version, assessments: List<Assessment> }

// The assessments and the balances are all that `reassess` and `net` claim them to be.
spec fn Assessed.follows_records(self) -> Bool {
  records = @version.records
  records.has_distinct_units()
    and records.has_every_budget()
    and records.is_pooled_in(@assessments.map(one => one.pool))
    and is_net_of(@version.balances, @assessments)
    and total_cents(@version.balances) == 0
    and every one in @assessments {
      net_cents(one.units) == 0
        and spares_the_exempt(records, one)
        and records.limits(one.pool)
        and is_complete(records, one.pool, one.units)
        and follows_shares(records, one.pool, one.units)
        and follows_owners(records, one.pool, one.units)
    }
}

pub fn assess_first(records: Records) -> Assessed fails Problem { assess(records, Spellings()) }

pub fn assess_next(version: Version, revision: Revision) -> Assessed fails Problem {
  claim if succeeds { result.version.records.adds_only_reopened(version.records) }
  claim if succeeds { result.version.records.as_of == version.records.as_of }

  assess(revision.apply_to(version.records), copy version.spellings) catch reason {
    fail revision.refusal(reason)
  }
}

// Assesses the records as a journal last revised them. Its other entries play no part.
pub fn assess_latest(records: Records, journal: [Entry]) -> Assessed fails Problem {
  claim if succeeds { result.follows_records() }
  claim if succeeds and not has_revision(journal) { identical(result.version.records, records) }
  claim if succeeds {
    assess_first(records) returns first and revisions_add_only_reopened(first.version, journal)
  }

  claim if assess_first(records) returns first
      and version_after(first.version, journal) is some(version) {
    succeeds and identical(result.version, version)
  }

  var latest = assess_first(records)
  spec first = latest.version
  for at, entry in journal {
    invariant latest.follows_records()
    invariant revisions_add_only_reopened(first, journal[..at])
    invariant version_after(first, journal[..at]) is some(version)
      and identical(version, latest.version)

    proof stays_refused(first, journal, at + 1)
    if entry is :revision(revision) { latest = assess_next(latest.version, revision) }
  }

  latest
}

fn assess(take records: Records, take spellings: Spellings) -> Assessed fails Problem {
  claim if succeeds {
    result.follows_records() and identical(result.version.records, records)
  }

  owners = records.check()
  assessments = reassess(records)

  // A name is held to its earlier spelling, or its owner's payments would be left with a stranger.
  for _, owner in owners { add_owner(edit spellings, owner) }
  Assessed { version: Version { records, balances: net(assessments), spellings }, assessments }
}

// The revised records wouldn't show a repeat, since the second would have replaced the first.
fn Revision.check_repeats(self) fails Problem {
  var units = Set<Text>(), years = Set<Int>()
  for unit in @units { add_unit(edit units, unit.name) }
  for budget in @budgets { add_year(edit years, budget.year) }
}

fn Revision.apply_to(self, records: Records) -> Records fails Problem {
  @check_repeats()

  var units = Map.of(records.units, unit => (unit.name, unit))
  for unit in @units { units[unit.name] = unit }

  var budgets = Map.of(records.budgets, budget => (budget.year, budget))
  for budget in @budgets { budgets[budget.year] = budget }

  var categories = copy records.categories
  for name, category in @categories { categories[name] = category }

  revised = Records {
    ..records,
    look_back_months: @look_back_months else records.look_back_months,
    units: units.values(),
    categories,
    budgets: budgets.values(),
  }

  revised.check_additions(records)
  revised
}

// The version that a journal's revisions lead to, or none if one of them is refused.
pub spec fn version_after(first: Version, journal: [Entry]) -> Version? {
  claim if result is some(last) { last.records.as_of == first.records.as_of }

  entry = journal.last() else return first
  version = try version_after(first, journal[..journal.size - 1])
  if entry is :revision(revision) { next_version(version, revision) } else { version }
}

// Each revision is judged by the records as it leaves them, whatever a later one does.
pub spec fn revisions_add_only_reopened(first: Version, journal: [Entry]) -> Bool {
  every at, entry in journal {
    if entry is :revision(_) {
      version_after(first, journal[..at]) is some(before)
        and version_after(first, journal[..at + 1]) is some(after)
        and after.records.adds_only_reopened(before.records)
    }
  }
}

// This gives `assess_next` a form that a spec function can call.
pub fn next_version(version: Version, revision: Revision) -> Version? {
  assess_next(version, revision).version catch _ { return none }
}

proof fn stays_refused(first: Version, journal: [Entry], size: Int) {
  require 0 <= size <= journal.size
  claim if version_after(first, journal[..size]) is none { version_after(first, journal) is none }

  if size < journal.size { stays_refused(first, journal[..journal.size - 1], size) }
}
