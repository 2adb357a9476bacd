// Returns, and the claims that come before and after them.
import ./accounts { LineId, Return }
import ./decisions { Decision, Together }
import ./ledger { RefundError }
import ./names { Names }
import ./offers { Charge, Offer }
import ./orders { Cost, Line, Order }
import ./refusals { Refusal }
import ./rejections { Rejection }
import ./samples { boxes, day, offer_at, order_of, stock_on }
import ./shop { Shop, line_id }
import ./stock { StockHistory }

// What's due, what was refunded before, and what was paid.
fn figures(decision: Decision) -> (Int, Int, Int) {
  (decision.refund_cents, decision.already_refunded_cents, decision.paid_cents)
}

test "a claim after a return pays the drop on the kept packs" {
  var shop = Shop.new()
  expect shop.send_back(1) == Return { refund_cents: 1000, value_cents: 1000, kept_packs: 3 }
  decision = shop.ask()
  expect figures(decision) == (600, 0, 3000) and decision.kept_packs == 3
  expect decision.best is some(best) and (best.packs, best.total_cents) == (3, 2400)
  expect shop.ask().refund_cents == 0
}

test "a return after a claim doesn't pay the drop again" {
  var shop = Shop.new([offer_at(800), Offer { ..offer_at(700), id: "later", starts_at: day(6) }])
  first = shop.ask()
  expect first.refund_cents == 800 and first.kept_packs is none
  expect shop.send_back(1) == Return { refund_cents: 800, value_cents: 1000, kept_packs: 3 }
  expect figures(shop.ask()) == (0, 600, 3000)
  expect shop.ask(on: 7).refund_cents == 300
  expect shop.send_back(3, on: 8).refund_cents == 2100
  expect shop.ledger.accounts[line_id("1")].refunded_cents == 4000
  expect shop.ask(on: 9) fails Refusal.all_returned
}

test "a claim after a return has the kept packs' coupon and delivery" {
  order = Order { ..order_of([boxes("1", 3)]), coupon_cents: 100, delivery_cents: 500 }
  var shop = Shop.new([Offer { ..offer_at(800), delivery: :as_ordered }], order)
  shop.ledger.record_refund(line_id("1"), 250)
  expect shop.send_back(1).refund_cents == 1049
  decision = shop.ask()
  expect decision.cost == Cost { shelf_cents: 2000, coupon_cents: 66, delivery_cents: 333 }
  expect figures(decision) == (168, 166, 2267) and decision.best?.total_cents == 1933
}

fn free_delivery_from_3000() -> Shop {
  charge = Charge { cents: 499, free_from_cents: 3000 }
  Shop.new([Offer { ..offer_at(800), delivery: :charged(charge) }])
}

test "a return can lose the offer's free delivery" {
  var shop = free_delivery_from_3000()
  expect shop.preview().refund_cents == 800
  _ = shop.send_back(1)
  decision = shop.ask()
  expect decision.refund_cents == 101 and decision.best?.total_cents == 2899
}

test "a return can leave the offer no cheaper once it's delivered" {
  var shop = free_delivery_from_3000()
  _ = shop.send_back(2)
  decision = shop.ask()
  expect decision.refund_cents == 0
  expect decision.rejected == [Rejection { offer: "sale", total_cents: 2099, reasons: [:delivery] }]
}

test "a return counts against the next claim, even one with an earlier date" {
  var shop = Shop.new()
  expect shop.send_back(1, on: 9).refund_cents == 1000
  decision = shop.ask(on: 5)
  expect decision.refund_cents == 600 and decision.kept_packs == 3

  var emptied = Shop.new()
  expect emptied.send_back(4, on: 9).refund_cents == 4000
  expect emptied.ask(on: 5) fails Refusal.all_returned
}

fn minimum_and_limit() -> Shop {
  Shop.new([
    Offer { ..offer_at(700), id: "A", min_packs: 4 },
    Offer { ..offer_at(900), id: "B", max_packs: 3 },
  ])
}

test "a minimum and a limit go by the kept packs" {
  var shop = minimum_and_limit()
  _ = shop.send_back(1)
  decision = shop.ask()
  expect decision.refund_cents == 300 and decision.best?.offer == "B"
  expect decision.rejected
    == [Rejection { offer: "A", total_cents: 2100, reasons: [:below_minimum] }]
}

test "a drop that the kept packs wouldn't have earned isn't taken back" {
  var shop = minimum_and_limit()
  first = shop.ask()
  expect first.refund_cents == 1200 and first.best?.offer == "A"
  expect first.rejected == [Rejection { offer: "B", total_cents: 3600, reasons: [:above_limit] }]
  expect shop.send_back(1).refund_cents == 700
  second = shop.ask()
  expect figures(second) == (0, 900, 3000) and second.best?.offer == "B"
}

fn three_alike_lines() -> Shop {
  Shop.new(
    [Offer { ..offer_at(800), id: "A", min_packs: 2 }, Offer { ..offer_at(900), id: "B" }],
    order_of([boxes("1"), boxes("2"), boxes("3")]),
  )
}

test "a line with nothing kept leaves its joint purchase" {
  var shop = three_alike_lines()
  expect shop.send_back(1, "3").refund_cents == 1000
  first = shop.ask("1")
  expect first.refund_cents == 200 and first.kept_packs is none
  expect first.together == Together { lines: 2, paid_cents: 2000, share_cents: 200 }
  expect shop.send_back(1, "1").refund_cents == 800
  second = shop.ask("2")
  expect second.refund_cents == 100 and second.best?.offer == "B" and second.together is none
  expect second.rejected == [Rejection { offer: "A", total_cents: 800, reasons: [:below_minimum] }]
}

test "a line that was only refunded in full stays in its joint purchase" {
  var shop = three_alike_lines()
  for line in ["2", "3"] { shop.ledger.record_refund(line_id(line), 1000) }
  decision = shop.ask()
  expect decision.refund_cents == 200 and decision.best?.offer == "A"
  expect decision.together?.lines == 3
}

test "stock has to cover the kept packs of the order's product, whatever else comes back" {
  order = order_of([
    boxes("1", 2),
    Line { ..boxes("2"), pack_size: 5 },
    Line { ..boxes("3", 9), product: "jam" },
  ])
  var shop = Shop.new([Offer { ..offer_at(800), stock: StockHistory([stock_on(0, 2)]) }], order)
  shop.ledger.add_order(Order { ..order, id: "B" })
  _ = shop.ledger.settle_return(LineId { order: "B", line: "2" }, 1, day(5))
  _ = shop.send_back(9, "3")
  expect shop.ask().rejected[0].reasons == [:out_of_stock]
  _ = shop.send_back(1, "2")
  expect figures(shop.ask()) == (400, 0, 2000)
}

test "a return is refused only for its line, its date or its packs" {
  var shop = Shop.new()
  shop.policy.excluded_products = Names(["tea"])
  expect shop.send_back(5, "2", on: -1) fails Refusal.unknown_line
  expect shop.send_back(5, on: -1) fails Refusal.before_purchase
  expect shop.send_back(1, on: 40).refund_cents == 1000
  expect shop.send_back(4, on: 40) fails Refusal.too_many_packs
  expect shop.send_back(3, on: 40).refund_cents == 3000
  expect shop.ask() fails Refusal.excluded_goods
}

test "the window still runs from the purchase, and its refusals come before all_returned" {
  var shop = Shop.new()
  _ = shop.send_back(1, on: 13)
  expect shop.ask(on: 14) fails Refusal.too_late
  _ = shop.send_back(3, on: 0)
  expect shop.ask(on: -1) fails Refusal.before_purchase
  expect shop.ask(on: 14) fails Refusal.too_late
}

test "a return's preview shows what settling it would do" {
  var shop = Shop.new()
  _ = shop.ask()
  preview = shop.ledger.preview_return(line_id("1"), 3, day(5))
  expect shop.send_back(3) == preview
}

test "what an earlier return paid beyond its due counts against later claims" {
  var shop = Shop.new([offer_at(700)])
  shop.ledger.record_refund(line_id("1"), 800)
  shop.ledger.record_return(line_id("1"), 1, 1000)
  expect figures(shop.ask()) == (100, 800, 3000)
}

test "a restocking fee is never paid later" {
  var shop = Shop.new()
  shop.ledger.record_return(line_id("1"), 1, 900)
  expect shop.ask().refund_cents == 600
  expect shop.ask().refund_cents == 0
  expect shop.send_back(3).refund_cents == 2400
}

test "the store may make up a shortfall, but no more" {
  var shop = Shop.new()
  shop.ledger.record_return(line_id("1"), 4, 3900)
  expect shop.ledger.record_refund(line_id("1"), 101) fails :more_than_paid
  shop.ledger.record_refund(line_id("1"), 100)
  expect shop.ask() fails Refusal.all_returned
}

test "the refunds on the kept packs stop at what they cost" {
  var shop = Shop.new()
  shop.ledger.record_return(line_id("1"), 1, 0)
  if each(true, false) {
    shop.ledger.record_refund(line_id("1"), 3500)
  } else {
    shop.ledger.record_return(line_id("1"), 1, 3500)
  }

  decision = shop.ask()
  expect decision.already_refunded_cents == decision.paid_cents
  expect shop.send_back(2).refund_cents == 0
}

test "an earlier return that can't have happened is refused" {
  var shop = Shop.new()
  expect shop.ledger.record_return(line_id("2"), 1, 0) fails RefundError.unknown_line
  expect shop.ledger.record_return(line_id("1"), 5, 0) fails RefundError.too_many_packs
  expect shop.ledger.record_return(
    line_id("1"),
    1,
    each(4001, Int.max_value()),
  ) fails :more_than_paid
  expect figures(shop.ask()) == (800, 0, 4000)
}
