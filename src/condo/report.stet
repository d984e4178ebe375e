// Lays out the corrections and the schedule as text, for the board to read.
import condo { Assessment, Corrections, Money, RefundRun, RevisionSummary, Schedule }
import printf
import unicode { Align }

type Row = List<Text>

// The first `left_columns` hold words, and the rest hold numbers. A table with no rows is left out.
fn section(title: Str, header: Row, left_columns: Size, rows: List<Row>) -> Text {
  if rows.is_empty() { return "" }
  alignments =
    List.filled_by(header.size, at => if at < left_columns { Align.left } else { Align.right })
  "{printf.replace_control_chars(title)}\n{unicode.format_table([header] + rows, alignments)}\n"
}

fn cells(amounts: [Money]) -> Row { amounts.map(amount => "{amount}") }

pub fn corrections_text(corrections: Corrections) -> Text {
  if corrections.assessments.is_empty() { return "No cost is inside the look-back limit.\n" }

  var text = ""
  for assessment in corrections.assessments { text += assessment_text(assessment) }

  rows = corrections.balances.map(
    (owner, balance) => [owner] + cells([max(balance, 0), max(-balance, 0)])
  )
  text + section("Balances, before any write-off", ["Owner", "Catch-up", "Refund"], 1, rows)
}

fn assessment_text(assessment: Assessment) -> Text {
  pool = assessment.pool
  filing = if pool.billed_as == pool.category { "" } else { " (billed as {pool.billed_as})" }
  days = "{pool.period.from} to {pool.period.last_day()}"
  title = "{pool.year} {pool.category}{filing}: {pool.reopened} of {pool.budgeted}, for {days}"

  var rows = List<Row>()
  for unit in assessment.units {
    for at, portion in unit.portions {
      owner = if portion.is_present_owner { portion.owner } else { "{portion.owner} (former)" }
      charges: Row = if at == 0 { cells([unit.billed, unit.corrected]) } else { ["", ""] }
      rows.push([unit.unit, owner] + charges + ["{portion.days}", "{portion.amount}"])
    }
  }

  section(title, ["Unit", "Owner", "Unit billed", "Corrected", "Days", "Difference"], 2, rows)
}

pub fn schedule_text(schedule: Schedule) -> Text {
  catch_ups = schedule.catch_ups.map(
    one => [one.owner] + cells([one.owed, one.paid, one.written_off, one.overdue])
  )
  installments = schedule.catch_ups.flat_map(
    one => one.installments.map(
      bill => [one.owner, "{bill.due}"] + cells([bill.amount, bill.outstanding])
    )
  )
  credits = schedule.credits.map(
    one => [one.owner] + cells([one.owed, one.refunded, one.forecast, one.unfunded])
  )

  section("Catch-ups", ["Owner", "Owed", "Paid", "Written off", "Overdue"], 1, catch_ups)
    + section("Installments", ["Owner", "Due", "Amount", "Outstanding"], 2, installments)
    + section("Refunds", ["Owner", "Owed", "Refunded", "Forecast", "Unfunded"], 1, credits)
    + runs_text("Refunds paid", schedule.paid_runs)
    + runs_text(
      "Refunds forecast, if the coming installments are paid on time",
      schedule.forecast_runs,
    )
    + revisions_text(schedule.revisions)
    + totals_text(schedule)
}

fn runs_text(title: Str, runs: [RefundRun]) -> Text {
  rows = runs.flat_map(
    run => run.refunds.map(refund => ["{run.date}", refund.owner] + cells([refund.amount]))
  )
  section(title, ["Date", "Owner", "Amount"], 2, rows)
}

fn revisions_text(revisions: [RevisionSummary]) -> Text {
  rows = revisions.flat_map(
    revision => revision.changes.map(
      change => ["{revision.date}", change.owner] + cells([change.before, change.after])
    )
  )
  section("Revisions", ["Date", "Owner", "Before", "After"], 2, rows)
}

fn totals_text(schedule: Schedule) -> Text {
  rows: List<Row> = [
    ["Collected", "{schedule.catch_ups.sum(one => one.paid)}"],
    ["Released from the reserve", "{schedule.released}"],
    ["Refunded", "{schedule.credits.sum(one => one.refunded)}"],
    ["Cash in hand", "{schedule.cash}"],
    ["Unfunded after the forecast", "{schedule.credits.sum(one => one.unfunded)}"],
    ["Left for the reserve after the forecast", "{schedule.surplus}"],
  ]
  "Totals on {schedule.on}\n{unicode.format_table(rows, [:left, :right])}"
}
