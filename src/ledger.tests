import ./names { Names }
import ./offers { Offer }
import ./orders { Line }
import ./rejections { Rejection }
import ./samples {
  boxes, day, mixed_order, offer_at, order_of, sample_line, sample_offer, sample_order,
  sample_policy,
}
import ./shop { Shop, line_id }

const tea = "1"
const mug = "2"

test "refunds add up to what was paid, and no further" {
  var ledger = Shop.new(order: Order { ..sample_order(), coupon_cents: 500 }).ledger
  ledger.record_refund(line_id(tea), 1000)
  expect ledger.record_refund(line_id(tea), 501) fails :more_than_paid
  expect ledger.record_refund(line_id(tea), Int.max_value()) fails :more_than_paid
  expect ledger.record_refund(line_id("2"), 1) fails :unknown_line
  ledger.record_refund(line_id(tea), 500)
  expect ledger.accounts[line_id(tea)].refunded_cents == 1500
}

test "sending an order again doesn't reset its refunds" {
  var ledger = Shop.new(order: sample_order()).ledger
  ledger.record_refund(line_id(tea), 300)
  expect ledger.add_order(sample_order()) fails :repeated_order
  expect ledger.accounts[line_id(tea)].refunded_cents == 300
}

test "an order that's refused can be corrected and sent again" {
  var ledger = Ledger.new()
  expect ledger.add_order(order_of([sample_line(), sample_line()])) fails :repeated_line
  expect ledger.add_order(Order { ..sample_order(), coupon_cents: 9999 }) fails :coupon_too_large
  ledger.add_order(sample_order())
  expect ledger.accounts.keys() == [line_id(tea)]
}

// Tea, which was bought at $10 a box, goes to $8, then $9, then $5, and is then given away.
fn falling_prices(order: Order = sample_order()) -> Shop {
  offers = [(2, 800), (4, 900), (6, 500), (12, 0)].map(((start, price_cents)) => Offer {
    ..sample_offer(),
    id: "day {start}",
    price_cents,
    starts_at: day(start),
    ends_at: day(start + 2),
  })

  Shop.new(offers, order, sample_policy())
}

test "repeated claims pay only the further drop" {
  var shop = falling_prices()
  for (day_number, refund) in [(1, 0), (2, 400), (2, 0), (5, 0), (7, 600), (20, 1000), (20, 0)] {
    expect shop.ask(on: day_number).refund_cents == refund
  }

  expect shop.ledger.accounts[line_id(tea)].refunded_cents == 2000
}

test "a claim that arrives out of order takes nothing back, and isn't paid again" {
  var shop = falling_prices()
  expect shop.ask(on: 7).refund_cents == 1000
  expect shop.ask(on: 2).refund_cents == 0
  expect shop.ask(on: 7).refund_cents == 0
}

test "earlier refunds and coupons come off what's due" {
  var shop = falling_prices(Order { ..sample_order(), coupon_cents: 100 })
  shop.ledger.record_refund(line_id(tea), 350)
  expect shop.ask(on: 2).refund_cents == 0
  expect shop.ask(on: 7).refund_cents == 550
  expect shop.ask(on: 12).refund_cents == 1000
}

test "each line has its own refunds" {
  var shop = falling_prices(order_of([sample_line(), Line { ..sample_line(), id: "2" }]))
  expect shop.ask(on: 2).refund_cents == 400
  expect shop.ask("2", on: 2).refund_cents == 400
}

// From day 2, tea is $8 a box and a mug is $12.
fn tea_and_mug_sale() -> Shop {
  mugs = Offer { ..sample_offer(), id: "mugs", product: "mug", pack_size: 1, price_cents: 1200 }
  Shop.new([sample_offer(), mugs], mixed_order(), sample_policy())
}

test "each line is compared with the offers for its own product" {
  (line, offer, refund_cents) = each((tea, "sale", 400), (mug, "mugs", 300))
  decision = tea_and_mug_sale().preview(line, on: 2)
  expect decision.best?.offer == offer
  expect decision.refund_cents == refund_cents
  expect decision.rejected == []
}

test "each line has its own category's window and exclusions" {
  var shop = tea_and_mug_sale()
  shop.policy = Policy { ..sample_policy(), category_window_days: Map.of_pairs([("kitchen", 2)]) }
  expect shop.preview(mug, on: 8).rejected[0].reasons == [:after_window]
  expect shop.preview(mug, on: 9) fails Refusal.too_late
  expect shop.preview(tea, on: 9).refund_cents == 400

  shop.policy = Policy { ..sample_policy(), excluded_categories: Names(["food"]) }
  expect shop.preview(tea, on: 2) fails Refusal.excluded_goods
  expect shop.preview(mug, on: 2).refund_cents == 300
}

test "a category's window can be longer than the usual one" {
  offers = [
    Offer { ..offer_at(800), starts_at: day(20) },
    Offer { ..offer_at(700), id: "later", starts_at: day(30) },
  ]
  order = order_of([boxes("food", 4), Line { ..boxes("gifts", 4), category: "gifts" }])
  var shop = Shop.new(offers, order, Policy { window_days: 14, grace_days: 2 })
  shop.policy.category_window_days["food"] = 30
  decision = shop.ask("food", on: 25)
  expect decision.refund_cents == 800
  expect decision.rejected
    == [Rejection { offer: "later", total_cents: 2800, reasons: [:after_window] }]
  expect shop.ask("gifts", on: 25) fails Refusal.too_late
  expect shop.ask("food", on: 31).refund_cents == 0
  expect shop.ask("food", on: 32) fails Refusal.too_late
}

test "each line's refunds stop at its own part of the order's charge" {
  order = Order { ..mixed_order(), coupon_cents: 600, delivery_cents: 120 }
  var ledger = Shop.new(order: order).ledger
  for (line, paid_cents) in [("1", 1840), ("2", 1380), ("3", 2300)] {
    id = line_id(line)
    ledger.record_refund(id, paid_cents)
    expect ledger.record_refund(id, 1) fails :more_than_paid
  }
}

// The buyer paid $45 for all their tea, and the least that this offer sells is six boxes for $48.
test "a minimum that would have cost the buyer more earns no refund" {
  decision = Shop.new([Offer { ..sample_offer(), min_packs: 6 }], mixed_order()).preview(on: 2)
  expect decision.refund_cents == 0
  expect decision.best is none
  expect decision.rejected[0].reasons == [:below_minimum]
}

test "a preview shows what settling would do" {
  var shop = falling_prices()
  preview = shop.preview(on: 7)
  expect shop.ask(on: 7) == preview
}

test "a claim outside the promise is refused" {
  var shop = falling_prices()
  elsewhere = LineId { order: "B", line: tea }
  expect shop.ledger.settle(elsewhere, day(2), shop.policy, shop.history) fails Refusal.unknown_line
  expect shop.ask(on: -1) fails Refusal.before_purchase
  expect shop.ask(on: 21) fails Refusal.too_late
  shop.policy.excluded_categories = Names(["food"])
  expect shop.ask(on: 2) fails Refusal.excluded_goods
}
