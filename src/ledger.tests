import ./names { Names }
import ./offers { Offer }
import ./orders { Line }
import ./samples { day, mixed_order, sample_line, sample_offer, sample_order, sample_policy }

const tea = LineId { order: "A", line: "1" }
const mug = LineId { order: "A", line: "2" }

fn ledger_with(order: Order = sample_order()) -> Ledger {
  var ledger = Ledger.new()
  ledger.add_order(order)
  ledger
}

test "refunds add up to what was paid, and no further" {
  var ledger = ledger_with(Order { ..sample_order(), coupon_cents: 500 })
  ledger.record_refund(tea, 1000)
  expect ledger.record_refund(tea, 501) fails :more_than_paid
  expect ledger.record_refund(tea, Int.max_value()) fails :more_than_paid
  expect ledger.record_refund(LineId { ..tea, line: "2" }, 1) fails :unknown_line
  ledger.record_refund(tea, 500)
  expect ledger.accounts[tea].refunded_cents == 1500
}

test "sending an order again doesn't reset its refunds" {
  var ledger = ledger_with()
  ledger.record_refund(tea, 300)
  expect ledger.add_order(sample_order()) fails :repeated_order
  expect ledger.accounts[tea].refunded_cents == 300
}

test "an order that's refused can be corrected and sent again" {
  var ledger = Ledger.new()
  expect ledger.add_order(Order {
    ..sample_order(),
    lines: [sample_line(), sample_line()],
  }) fails :repeated_line

  expect ledger.add_order(Order { ..sample_order(), coupon_cents: 9999 }) fails :coupon_too_large
  ledger.add_order(sample_order())
  expect ledger.accounts.keys() == [tea]
}

// Tea, which was bought at $10 a box, goes to $8, then $9, then $5, and is then given away.
fn falling_prices() -> History {
  History.new([(2, 800), (4, 900), (6, 500), (12, 0)].map(((start, price_cents)) => Offer {
    ..sample_offer(),
    id: "day {start}",
    price_cents,
    starts_at: day(start),
    ends_at: day(start + 2),
  }))
}

fn Ledger.refund_on(edit self, day_number: Int, id: LineId = tea) -> Cents {
  @settle(id, day(day_number), sample_policy(), falling_prices()).refund_cents
}

test "repeated claims pay only the further drop" {
  var ledger = ledger_with()
  for (day_number, refund) in [(1, 0), (2, 400), (2, 0), (5, 0), (7, 600), (20, 1000), (20, 0)] {
    expect ledger.refund_on(day_number) == refund
  }

  expect ledger.accounts[tea].refunded_cents == 2000
}

test "a claim that arrives out of order takes nothing back, and isn't paid again" {
  var ledger = ledger_with()
  expect ledger.refund_on(7) == 1000
  expect ledger.refund_on(2) == 0
  expect ledger.refund_on(7) == 0
}

test "earlier refunds and coupons come off what's due" {
  var ledger = ledger_with(Order { ..sample_order(), coupon_cents: 100 })
  ledger.record_refund(tea, 350)
  expect ledger.refund_on(2) == 0
  expect ledger.refund_on(7) == 550
  expect ledger.refund_on(12) == 1000
}

test "each line has its own refunds" {
  var ledger = ledger_with(Order {
    ..sample_order(),
    lines: [sample_line(), Line { ..sample_line(), id: "2" }],
  })

  expect ledger.refund_on(2) == 400
  expect ledger.refund_on(2, LineId { ..tea, line: "2" }) == 400
}

// From day 2, tea is $8 a box and a mug is $12.
fn tea_and_mug_sale() -> History {
  History.new([
    sample_offer(),
    Offer { ..sample_offer(), id: "mugs", product: "mug", pack_size: 1, price_cents: 1200 },
  ])
}

test "each line is compared with the offers for its own product" {
  ledger = ledger_with(mixed_order())
  (line, offer, refund_cents) = each(("1", "sale", 400), ("2", "mugs", 300))
  decision =
    ledger.preview(LineId { order: "A", line }, day(2), sample_policy(), tea_and_mug_sale())
  expect decision.best?.offer == offer
  expect decision.refund_cents == refund_cents
  expect decision.rejected == []
}

test "each line has its own category's window and exclusions" {
  ledger = ledger_with(mixed_order())
  history = tea_and_mug_sale()
  brief = Policy { ..sample_policy(), category_window_days: Map.of_pairs([("kitchen", 2)]) }
  expect ledger.preview(mug, day(8), brief, history).rejected[0].reasons == [:after_window]
  expect ledger.preview(mug, day(9), brief, history) fails Refusal.too_late
  expect ledger.preview(tea, day(9), brief, history).refund_cents == 400

  no_food = Policy { ..sample_policy(), excluded_categories: Names(["food"]) }
  expect ledger.preview(tea, day(2), no_food, history) fails Refusal.excluded_goods
  expect ledger.preview(mug, day(2), no_food, history).refund_cents == 300
}

test "each line's refunds stop at its own part of the order's charge" {
  var ledger = ledger_with(Order { ..mixed_order(), coupon_cents: 600, delivery_cents: 120 })
  for (line, paid_cents) in [("1", 1840), ("2", 1380), ("3", 2300)] {
    id = LineId { order: "A", line }
    ledger.record_refund(id, paid_cents)
    expect ledger.record_refund(id, 1) fails :more_than_paid
  }
}

// The buyer paid $45 for all their tea, and the least that this offer sells is six boxes for $48.
test "a minimum that would have cost the buyer more earns no refund" {
  history = History.new([Offer { ..sample_offer(), min_packs: 6 }])
  decision = ledger_with(mixed_order()).preview(tea, day(2), sample_policy(), history)
  expect decision.refund_cents == 0
  expect decision.best is none
  expect decision.rejected[0].reasons == [:below_minimum]
}

test "a preview shows what settling would do" {
  var ledger = ledger_with()
  preview = ledger.preview(tea, day(7), sample_policy(), falling_prices())
  expect ledger.settle(tea, day(7), sample_policy(), falling_prices()) == preview
}

test "a claim outside the promise is refused" {
  var ledger = ledger_with()
  no_food = Policy { ..sample_policy(), excluded_categories: Names(["food"]) }
  expect ledger.settle(tea, day(2), no_food, falling_prices()) fails Refusal.excluded_goods
  expect ledger.refund_on(2, LineId { ..tea, order: "B" }) fails Refusal.unknown_line
  expect ledger.refund_on(-1) fails Refusal.before_purchase
  expect ledger.refund_on(21) fails Refusal.too_late
}
