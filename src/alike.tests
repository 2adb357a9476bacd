// The same goods on several lines of an order are judged as one purchase.
import ./decisions { Decision, Together }
import ./offers { Charge, Offer }
import ./orders { Line, Order }
import ./rejections { Rejection }
import ./samples { boxes, day, offer_at, order_of }
import ./shop { Shop, line_id }

fn refunds(decisions: [Decision]) -> List<Int> { decisions.map(decision => decision.refund_cents) }

test "alike lines reach a minimum together" {
  offers = [
    Offer { ..offer_at(800), id: "A", min_packs: 4 },
    Offer { ..offer_at(700), id: "B", min_packs: 5 },
  ]
  decisions = Shop.new(offers, order_of([boxes("1", 2), boxes("2", 2)])).ask_all()
  expect refunds(decisions) == [400, 400]
  for decision in decisions {
    expect decision.paid_cents == 2000
    expect decision.together == Together { lines: 2, paid_cents: 4000, share_cents: 400 }
    expect decision.best is some(best)
      and (best.offer, best.packs, best.total_cents) == ("A", 4, 3200)
    expect decision.rejected
      == [Rejection { offer: "B", total_cents: 2800, reasons: [:below_minimum] }]
  }
}

test "alike lines fill a twin pack, whether or not the other is claimed" {
  twin = offer_at(1200, pack_size: 2)
  order = order_of([boxes("1"), boxes("2")])
  expect refunds(Shop.new([twin], order).ask_all()) == [400, 400]

  var shop = Shop.new([twin], order)
  decision = shop.ask("1")
  expect decision.best is some(best) and (best.packs, best.total_cents) == (1, 1200)
  expect shop.ledger.accounts.values().map(account => account.refunded_cents) == [400, 0]
}

test "alike lines reach free delivery together, or pay for it once" {
  (charge, refund, total) = each(
    (Charge { cents: 499, free_from_cents: 1500 }, 200, 1600),
    (Charge { cents: 300 }, 50, 1900),
  )
  offer = Offer { ..offer_at(800), delivery: :charged(charge) }
  decisions = Shop.new([offer], order_of([boxes("1"), boxes("2")])).ask_all()
  expect refunds(decisions) == [refund, refund]
  expect decisions.all(decision => decision.best?.total_cents == total)
}

test "an offer has to replace a free box too" {
  order = order_of([boxes("1"), Line { ..boxes("2"), coupon_cents: 1000 }])
  dearer = Shop.new([offer_at(800)], order).ask_all()
  expect refunds(dearer) == [0, 0]
  for decision in dearer {
    expect decision.best is none
    expect decision.together == Together { lines: 2, paid_cents: 1000, share_cents: 0 }
    expect decision.rejected
      == [Rejection { offer: "sale", total_cents: 1600, reasons: [:coupons] }]
  }

  cheaper = Shop.new([offer_at(400)], order).ask_all()
  expect refunds(cheaper) == [200, 0]
  for decision in cheaper {
    expect decision.best is some(best) and (best.packs, best.total_cents) == (2, 800)
  }
}

test "shares are rounded down, and a further drop pays what they've grown by" {
  offers = [
    offer_at(2000, pack_size: 3),
    Offer { ..offer_at(1999, pack_size: 3), id: "later", starts_at: day(6) },
  ]
  var shop = Shop.new(offers, order_of([boxes("1", 2), boxes("2")]))
  expect refunds(shop.ask_all()) == [666, 333]
  later = shop.ask_all(on: 7)
  expect later.map(decision => decision.together?.share_cents) == [667, 333]
  expect refunds(later) == [1, 0]
}

test "a coupon's odd cent changes what a line cost, but not its share" {
  order = Order { ..order_of([boxes("1"), boxes("2"), boxes("3")]), coupon_cents: 100 }
  decisions = Shop.new(order: order).ask_all()
  expect decisions.map(decision => decision.paid_cents) == [966, 967, 967]
  expect refunds(decisions) == [166, 166, 166]
}

test "an earlier refund counts only against its own line's share" {
  jam = Line { ..boxes("3"), product: "jam" }
  order = Order { ..order_of([boxes("1", 3), boxes("2"), jam]), delivery_cents: 500 }
  var shop = Shop.new([Offer { ..offer_at(800), delivery: :as_ordered }], order)
  shop.ledger.record_refund(line_id("2"), 500)
  decisions = shop.ask_all()
  expect decisions.map(each => (each.paid_cents, each.already_refunded_cents, each.refund_cents))
    == [(3300, 0, 600), (1100, 500, 0), (1100, 0, 0)]
  expect decisions[0].best is some(best) and (best.goods_cents, best.delivery_cents) == (3200, 400)
  expect decisions[1].together == Together { lines: 2, paid_cents: 4400, share_cents: 200 }
}

test "lines of different pack sizes stay apart, except for a limit" {
  order = order_of([
    Line { ..boxes("1"), pack_size: 500 },
    Line { ..boxes("2"), pack_size: 250, price_cents: 600 },
  ])
  offer = offer_at(800, pack_size: 500)
  decisions = Shop.new([offer], order).ask_all()
  expect refunds(decisions) == [200, 0]
  expect decisions[1].rejected[0].reasons == [:pack_size]
  expect decisions.all(decision => decision.together is none)

  limited = Shop.new([Offer { ..offer, max_packs: 1 }], order).ask_all()
  expect refunds(limited) == [0, 0]
  expect limited[0].rejected[0].reasons == [:above_limit]
}

test "lines of different categories or orders stay apart" {
  order = order_of([boxes("1"), Line { ..boxes("2"), category: "gifts" }])
  var shop = Shop.new([Offer { ..offer_at(800), min_packs: 2 }], order)
  shop.ledger.add_order(Order { ..order_of([boxes("1")]), id: "B" })
  expect refunds(shop.ask_all()) == [0, 0, 0]
}

test "lines at different prices share the drop by what was paid for them" {
  order =
    order_of([Line { ..boxes("1"), price_cents: 1500 }, Line { ..boxes("2"), price_cents: 500 }])
  expect refunds(Shop.new([offer_at(800)], order).ask_all()) == [300, 100]
  dearer = Shop.new([offer_at(1200)], order).ask_all()
  expect dearer.all(each => each.best is none and each.rejected == [])
}

test "alike lines that were all free get nothing" {
  order = order_of(["1", "2"].map(id => Line { ..boxes(id), price_cents: 0 }))
  expect refunds(Shop.new([offer_at(0)], order).ask_all()) == [0, 0]
}

test "the largest shares are exact" {
  order =
    order_of(["1", "2"].map(id => Line { ..boxes(id), price_cents: 4_000_000_000_000_000_000 }))
  var shop = Shop.new([offer_at(1_000_000_000_000_000_001, pack_size: 2)], order)
  expect refunds(shop.ask_all()) == [3_499_999_999_999_999_999, 3_499_999_999_999_999_999]
}
