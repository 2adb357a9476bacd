import ./comparison { best_comparison }
import ./names { Names }
import ./offers { Charge }
import ./orders { Order }
import ./samples { day, purchase_of, sample_offer, sample_order, sample_policy }
import ./stock { StockHistory }

fn rejected(offers: [Offer], order: Order = sample_order()) -> List<Rejection> {
  policy = sample_policy()
  purchase = purchase_of(order)
  inquiry = Inquiry { policy, purchase, claimed_at: day(20) }
  explain(inquiry, offers, best_comparison(inquiry, offers))
}

test "a low unit price can be undone by pack size, coupons or delivery" {
  expect rejected([Offer { ..sample_offer(), pack_size: 100, price_cents: 2000 }])
    == [Rejection { offer: "sale", total_cents: 2000, reasons: [:pack_size] }]
  expect rejected([sample_offer()], Order { ..sample_order(), coupon_cents: 400 })
    == [Rejection { offer: "sale", total_cents: 1600, reasons: [:coupons] }]
  expect rejected([Offer { ..sample_offer(), delivery: :charged(Charge { cents: 400 }) }])
    == [Rejection { offer: "sale", total_cents: 2000, reasons: [:delivery] }]
}

test "an offer's reasons are all given" {
  offer = Offer { ..sample_offer(), seller: "bazaar", min_packs: 3, stock: StockHistory([]) }
  expect rejected([offer], Order { ..sample_order(), coupon_cents: 500 })[0].reasons
    == [:excluded_seller, :below_minimum, :out_of_stock, :coupons]
}

test "the runner-up is explained, but not the winner or an offer that never looked cheaper" {
  offers = [
    Offer { ..sample_offer(), id: "same", price_cents: 1000 },
    Offer { ..sample_offer(), id: "second", price_cents: 900 },
    sample_offer(),
  ]
  expect rejected(offers) == [Rejection { offer: "second", total_cents: 1800, reasons: [:beaten] }]
}

test "free delivery alone makes an offer look cheaper" {
  offer = Offer { ..sample_offer(), price_cents: 1000, regions: Names(["south"]) }
  expect rejected([offer], Order { ..sample_order(), delivery_cents: 1 })
    == [Rejection { offer: "sale", total_cents: 2000, reasons: [:other_region] }]
}

test "a total beyond 64 bits is left out, and the reason is still given" {
  offer = Offer { ..sample_offer(), delivery: :charged(Charge { cents: Int.max_value() }) }
  expect rejected([offer]) == [Rejection { offer: "sale", total_cents: none, reasons: [:delivery] }]
}
