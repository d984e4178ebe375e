import ./helpers { day }
import ./installments { Terms }

fn Debt.outstanding_in_thirds(self) -> List<Money> {
  installments = Terms { first_due: day("2026-02-01"), count: 3 }.installments(@owed)
  @bills(installments).map(bill => bill.outstanding)
}

test "payments settle the first installments, and write-offs cancel the next" {
  var debt = Debt.new(300)
  expect debt.pay(110) and debt.outstanding_in_thirds() == [0, 90, 100]
  expect debt.write_off(120) and debt.outstanding_in_thirds() == [0, 0, 70]
  expect debt.pay(30) and debt.outstanding_in_thirds() == [0, 0, 40] and debt.written_off == 120
}

test "no more can be paid or written off than is left" {
  var debt = Debt.new(300)
  expect debt.pay(100) and not debt.pay(200.01) and not debt.write_off(200.01)
  expect debt.write_off(200) and not debt.write_off(0.01)
}

test "money that was written off can still be recovered" {
  var debt = Debt.new(300)
  expect debt.write_off(200) and debt.pay(250)
  expect debt.written_off == 50 and debt.outstanding() == 0
}

test "a write-off stands up to what a revision leaves unpaid, and the rest lapses for good" {
  var debt = Debt.new(300)
  expect debt.pay(100) and debt.write_off(150)
  expect debt.settled(500) == Debt { owed: 600, paid: 100, written_off: 150 }
  expect debt.settled(40) == Debt { owed: 140, paid: 100, written_off: 40 }
  expect debt.settled(40).settled(200) == Debt { owed: 300, paid: 100, written_off: 40 }
}
