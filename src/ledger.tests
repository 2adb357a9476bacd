import ./samples { sample_line, sample_order }

const tea = LineId { order: "A", line: "1" }

fn ledger_with(order: Order = sample_order()) -> Ledger {
  var ledger = Ledger.new()
  ledger.add_order(order)
  ledger
}

test "refunds add up to what was paid, and no further" {
  var ledger = ledger_with(Order { ..sample_order(), coupon_cents: 500 })
  ledger.record_refund(tea, 1000)
  expect ledger.record_refund(tea, 501) fails :more_than_paid
  expect ledger.record_refund(tea, Int.max_value()) fails :more_than_paid
  expect ledger.record_refund(LineId { ..tea, line: "2" }, 1) fails :unknown_line
  ledger.record_refund(tea, 500)
  expect ledger.accounts[tea].refunded_cents == 1500
}

test "sending an order again doesn't reset its refunds" {
  var ledger = ledger_with()
  ledger.record_refund(tea, 300)
  expect ledger.add_order(sample_order()) fails :repeated_order
  expect ledger.accounts[tea].refunded_cents == 300
}

test "an order that's refused can be corrected and sent again" {
  var ledger = Ledger.new()
  expect ledger.add_order(Order {
    ..sample_order(),
    lines: [sample_line(), sample_line()],
  }) fails :repeated_line

  expect ledger.add_order(Order { ..sample_order(), coupon_cents: 9999 }) fails :coupon_too_large
  ledger.add_order(sample_order())
  expect ledger.accounts.keys() == [tea]
}
