// Ordinary values for tests to vary.
import ./names { Names }
import ./offers { Offer }
import ./orders { Buyer, Line, Order, Purchase }
import ./policy { Policy }
import ./stock { StockHistory, StockLevel }

// Midnight, that many days after 1 January 2027.
pub fn day(number: Int) -> Moment { Moment.from_seconds(1_798_761_600) + 24h * number }

// Two boxes of 6, at $10 each.
pub fn sample_line() -> Line {
  Line { id: "1", product: "tea", category: "food", pack_size: 6, packs: 2, price_cents: 1000 }
}

// Single boxes of tea, at $10 each.
pub fn boxes(id: Str, packs: Int = 1) -> Line { Line { ..sample_line(), id, pack_size: 1, packs } }

pub fn sample_order() -> Order {
  Order { id: "A", buyer: Buyer { region: "north" }, placed_at: day(0), lines: [sample_line()] }
}

pub fn order_of(take lines: List<Line>) -> Order { Order { ..sample_order(), lines } }

// The sample's tea, a $15 mug, and 20 more units of tea in one $25 box.
pub fn mixed_order() -> Order {
  mug = Line {
    id: "2",
    product: "mug",
    category: "kitchen",
    pack_size: 1,
    packs: 1,
    price_cents: 1500,
  }

  large_box = Line { ..sample_line(), id: "3", pack_size: 20, packs: 1, price_cents: 2500 }
  order_of([sample_line(), mug, large_box])
}

pub fn purchase_of(order: Order) -> Purchase { order.purchases()[0] }

pub fn stock_on(day_number: Int, packs: Int) -> StockLevel {
  StockLevel { at: day(day_number), packs }
}

// The same box as the sample line's, for $8 from day 2 on.
pub fn sample_offer() -> Offer {
  Offer {
    id: "sale",
    product: "tea",
    seller: "rival",
    pack_size: 6,
    price_cents: 800,
    delivery: :free,
    starts_at: day(2),
    stock: StockHistory([stock_on(-100, 1000)]),
  }
}

pub fn offer_at(price_cents: Int, pack_size: Int = 1) -> Offer {
  Offer { ..sample_offer(), pack_size, price_cents, starts_at: day(1) }
}

pub fn sample_policy() -> Policy {
  Policy {
    window_days: 14,
    grace_days: 7,
    excluded_sellers: Names(["bazaar"]),
    excluded_labels: Names(["clearance"]),
  }
}
