import ./offers { Charge }
import ./orders { Order }
import ./samples {
  day, mixed_order, purchase_of, sample_offer, sample_order, sample_policy, stock_on,
}
import ./stock { StockHistory }

fn best(offers: [Offer], order: Order = sample_order()) -> Comparison? {
  policy = sample_policy()
  purchase = purchase_of(order)
  best_comparison(Inquiry { policy, purchase, claimed_at: day(20) }, offers)
}

fn priced(id: Str, price_cents: Cents) -> Offer { Offer { ..sample_offer(), id, price_cents } }

test "the best offer has the lowest delivered total of those that count" {
  offers = [
    priced("plain", 800),
    Offer { ..priced("posted", 600), delivery: :charged(Charge { cents: 500 }) },
    Offer { ..priced("fives", 450), pack_size: 5, delivery: :charged(Charge { cents: 100 }) },
    Offer { ..priced("bulk", 100), min_packs: 50 },
  ]
  expect best(offers) == Comparison {
    offer: "fives",
    seller: "rival",
    available_at: day(2),
    packs: 3,
    pack_size: 5,
    goods_cents: 1350,
    delivery_cents: 100,
    total_cents: 1450,
  }
}

test "a comparison has the line's own packs, and waits for stock for the whole order" {
  offer = Offer { ..sample_offer(), stock: StockHistory([stock_on(0, 5), stock_on(4, 6)]) }
  expect best([offer], mixed_order()) == Comparison {
    offer: "sale",
    seller: "rival",
    available_at: day(4),
    packs: 2,
    pack_size: 6,
    goods_cents: 1600,
    delivery_cents: 0,
    total_cents: 1600,
  }
}

test "a tie goes to the first offer" {
  expect best([priced("b", 800), priced("a", 800)])?.offer == "b"
}

test "an offer has to beat what was paid after coupons" {
  expect best([]) is none
  expect best([sample_offer()], Order { ..sample_order(), coupon_cents: 399 })?.offer == "sale"
  expect best([sample_offer()], Order { ..sample_order(), coupon_cents: 400 }) is none
}

test "an absurdly dear offer just loses" {
  expect best([priced("typo", Int.max_value()), sample_offer()])?.offer == "sale"
}
