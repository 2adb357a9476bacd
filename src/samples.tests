// Ordinary values for tests to vary.
import ./orders { Buyer, Line, Order }

// Midnight, that many days after 1 January 2027.
pub fn day(number: Int) -> Moment { Moment.from_seconds(1_798_761_600) + 24h * number }

// Two boxes of 6, at $10 each.
pub fn sample_line() -> Line {
  Line { id: "1", product: "tea", category: "food", pack_size: 6, packs: 2, price_cents: 1000 }
}

pub fn sample_order() -> Order {
  Order { id: "A", buyer: Buyer { region: "north" }, placed_at: day(0), lines: [sample_line()] }
}
