import ./orders { Order }
import ./samples { day, mixed_order, purchase_of, sample_offer, sample_order, stock_on }

// What the offer asks for the sample order's 12 units, whose delivery cost $3.
fn total(offer: Offer) -> i128 {
  offer.total_cents(purchase_of(Order { ..sample_order(), delivery_cents: 300 }).joint)
}

test "an offer costs the whole packs that cover what was bought" {
  expect total(sample_offer()) == 1600
  expect total(Offer { ..sample_offer(), pack_size: 5 }) == 2400
  expect total(Offer { ..sample_offer(), pack_size: 12 }) == 800
  expect total(Offer { ..sample_offer(), pack_size: 1000 }) == 800
}

test "delivery is added, unless the goods reach the threshold for free delivery" {
  charge = Charge { cents: 499 }
  expect total(Offer { ..sample_offer(), delivery: :as_ordered }) == 1900
  expect total(Offer { ..sample_offer(), delivery: :charged(charge) }) == 2099
  for (threshold, expected) in [(1600, 1600), (1601, 2099)] {
    delivery = Delivery.charged(Charge { ..charge, free_from_cents: threshold })
    expect total(Offer { ..sample_offer(), delivery }) == expected
  }
}

test "lines that aren't alike don't help each other to reach free delivery" {
  delivery = Delivery.charged(Charge { cents: 499, free_from_cents: 1601 })
  expect Offer { ..sample_offer(), delivery }.total_cents(purchase_of(mixed_order()).joint) == 2099
}

test "unit prices are compared without rounding" {
  purchase = purchase_of(sample_order()).joint
  drum = Offer { ..sample_offer(), pack_size: 6000, price_cents: 1_000_000 }
  expect not drum.looks_cheaper(purchase)
  expect Offer { ..drum, price_cents: 999_999 }.looks_cheaper(purchase)
}

test "an offer supplies packs only while it's advertised and has enough" {
  offer = Offer {
    ..sample_offer(),
    ends_at: day(9),
    stock: StockHistory([
      stock_on(0, 50),
      stock_on(2, 1),
      stock_on(4, 0),
      stock_on(6, 5),
      stock_on(9, 50),
    ]),
  }

  expect offer.first_supply(1, day(0), day(20)) == day(2)
  expect offer.first_supply(1, day(3), day(20)) == day(3)
  expect offer.first_supply(1, day(4), day(20)) == day(6)
  expect offer.first_supply(5, day(0), day(20)) == day(6)
  expect offer.first_supply(5, day(0), day(6)) == day(6)
  expect offer.first_supply(5, day(0), day(6) - 1us) is none
  expect offer.first_supply(6, day(0), day(20)) is none
  expect offer.first_supply(1, day(9), day(20)) is none
}

test "there's no stock until a level is recorded" {
  expect Offer { ..sample_offer(), stock: StockHistory([]) }.first_supply(1, day(0), day(20))
    is none
  expect Offer { ..sample_offer(), stock: StockHistory([stock_on(5, 1)]) }.first_supply(
    1,
    day(0),
    day(20),
  ) == day(5)
}
